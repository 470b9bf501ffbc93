import ./client { desk_with_draft, send_all }

test "a rollback undoes every adjustment since the savepoint, as often as it's asked" {
  var desk = desk_with_draft()
  before = desk.send("PROPOSE")
  desk.send_all(["SAVEPOINT first"])
  for price in [1, 2] {
    desk.send_all([
      "PRICE IVV {price}",
      "RAISE 9",
      "TARGET bonds:100",
      "KEEP lot:voo-new",
      "SELL bnd 7",
    ])
    expect desk.send("PROPOSE") != before

    desk.send_all(["ROLLBACK first"])
    expect desk.send("SALES") == "ERR state unproposed"
    expect desk.send("PROPOSE") == before
  }
}

test "savepoints nest" {
  var desk = desk_with_draft()
  desk.send_all(["SAVEPOINT a", "RAISE 100", "SAVEPOINT b", "RAISE 200", "SAVEPOINT c"])
  expect desk.send("SAVEPOINT b") == "ERR exists savepoint=b"

  desk.send_all(["ROLLBACK b"])
  expect desk.send("ROLLBACK c") == "ERR missing savepoint=c"

  desk.send_all(["RELEASE a"])
  expect desk.send("ROLLBACK b") == "ERR missing savepoint=b"
  expect desk.send("RELEASE a") == "ERR missing savepoint=a"
  expect desk.send("PROPOSE").contains("amount=100.00 ")
}

test "a rollback doesn't undo a refresh" {
  var desk = desk_with_draft()
  send_all(edit desk.state, ["PROTECT lee lot:voo-new"])
  desk.send_all(["SAVEPOINT a", "REFRESH", "ROLLBACK a", "PROPOSE"])
  expect desk.send("SALES").starts_with("OK 1\nlot=voo-old ")
}

test "a draft has room for 32 savepoints" {
  var desk = desk_with_draft()
  for i in 0..32 { desk.send_all(["SAVEPOINT s{i}"]) }

  expect desk.send("SAVEPOINT more") == "ERR full savepoints"
}
