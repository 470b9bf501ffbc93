import ./client { desk_after, desk_with_draft, send, send_all }

test "a rollback undoes every adjustment since the savepoint, as often as it's asked" {
  var desk = desk_with_draft()
  before = desk.send("PROPOSE")
  desk.send_all(["SAVEPOINT first"])
  for price in [1, 2] {
    desk.send_all([
      "PRICE IVV {price}",
      "RAISE 9",
      "TARGET bonds:100",
      "KEEP lot:voo-new",
      "SELL bnd 7",
    ])
    expect desk.send("PROPOSE") != before

    desk.send_all(["ROLLBACK first"])
    expect desk.send("SALES") == "ERR state unproposed"
    expect desk.send("PROPOSE") == before
  }
}

test "savepoints nest" {
  var desk = desk_with_draft()
  desk.send_all(["SAVEPOINT a", "RAISE 100", "SAVEPOINT b", "RAISE 200", "SAVEPOINT c"])
  expect desk.send("SAVEPOINT b") == "ERR exists savepoint=b"

  desk.send_all(["ROLLBACK b"])
  expect desk.send("ROLLBACK c") == "ERR missing savepoint=c"

  desk.send_all(["RELEASE a"])
  expect desk.send("ROLLBACK b") == "ERR missing savepoint=b"
  expect desk.send("RELEASE a") == "ERR missing savepoint=a"
  expect desk.send("PROPOSE").contains("amount=100.00 ")
}

test "a rollback doesn't undo a refresh" {
  var desk = desk_with_draft()
  send_all(edit desk.state, ["PROTECT lee lot:voo-new"])
  desk.send_all(["SAVEPOINT a", "REFRESH", "ROLLBACK a", "PROPOSE"])
  expect desk.send("SALES").starts_with("OK 1\nlot=voo-old ")
}

test "a draft that keeps a lot which has gone gets no proposal until it's put right" {
  var desk = desk_after([
    "HOUSEHOLD c",
    "SECURITY c X stocks",
    "LOT c gift joint X 2015-03-02 100 1000",
    "BEGIN c 2027-01-07",
    "PRICE X 100",
    "RAISE 1000",
    "TARGET stocks:100",
    "KEEP lot:gift",
    "SAVEPOINT s",
  ])
  expect send(edit desk.state, "UNLOT c gift") == "OK 0"
  expect send(edit desk.state, "LOT c gift2 joint X 2015-03-02 100 1200") == "OK 0"
  expect desk.send("REFRESH") == "OK 0"
  expect desk.send("PROPOSE") == "ERR missing scope=lot:gift"
  expect desk.send("COMMIT p") == "ERR state unproposed"

  desk.send_all(["UNKEEP lot:gift", "PROPOSE"])
  expect desk.send("SALES")
    == "OK 1\nlot=gift2 shares=10 price=100.0000 proceeds=1000.00 cost=120.00 gain=880.00 term=long"

  expect desk.send("ROLLBACK s") == "OK 0"
  expect desk.send("PROPOSE") == "ERR missing scope=lot:gift"
}

test "a draft has room for 32 savepoints" {
  var desk = desk_with_draft()
  for i in 0..32 { desk.send_all(["SAVEPOINT s{i}"]) }

  expect desk.send("SAVEPOINT more") == "ERR full savepoints"
}
