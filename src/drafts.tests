import ./client { colleague, desk_for, desk_with_draft }

test "a rollback undoes every adjustment since the savepoint, as often as it's asked" {
  var desk = desk_with_draft()
  before = desk.send("PROPOSE")
  desk.send_all(["SAVEPOINT first"])
  for price in [1, 2] {
    desk.send_all([
      "PRICE IVV {price}",
      "RAISE 9",
      "TARGET bonds:100",
      "KEEP lot:voo-new",
      "SELL bnd 7",
    ])
    expect desk.send("PROPOSE") != before

    desk.send_all(["ROLLBACK first"])
    expect desk.send("SALES") == "ERR state unproposed"
    expect desk.send("PROPOSE") == before
  }
}

test "savepoints nest" {
  var desk = desk_with_draft()
  desk.send_all(["SAVEPOINT a", "RAISE 100", "SAVEPOINT b", "RAISE 200", "SAVEPOINT c"])
  expect desk.send("SAVEPOINT b") == "ERR exists savepoint=b"

  desk.send_all(["ROLLBACK b"])
  expect desk.send("ROLLBACK c") == "ERR missing savepoint=c"

  desk.send_all(["RELEASE a"])
  expect desk.send("ROLLBACK b") == "ERR missing savepoint=b"
  expect desk.send("RELEASE a") == "ERR missing savepoint=a"
  expect desk.send("PROPOSE").contains("amount=100.00 ")
}

test "a rollback doesn't undo a refresh" {
  var desk = desk_with_draft()
  desk.send_all(["PROTECT lee lot:voo-new"], from: colleague)
  desk.send_all(["SAVEPOINT a", "REFRESH", "ROLLBACK a", "PROPOSE"])
  expect desk.send("SALES").starts_with("OK 1\nlot=voo-old ")
}

test "a draft that keeps a lot which has gone gets no proposal until it's put right" {
  var desk = desk_for("c", ["LOT c gift joint X 2015-03-02 100 1000"])
  desk.begin("c")
  desk.send_all(["RAISE 1000", "KEEP lot:gift", "SAVEPOINT s"])
  expect desk.send("UNLOT c gift", from: colleague) == "OK 0"
  expect desk.send("LOT c gift2 joint X 2015-03-02 100 1200", from: colleague) == "OK 0"
  expect desk.send("REFRESH") == "OK 0"
  expect desk.send("PROPOSE") == "ERR missing scope=lot:gift"
  expect desk.send("COMMIT p") == "ERR state unproposed"

  desk.send_all(["UNKEEP lot:gift", "PROPOSE"])
  expect desk.send("SALES")
    == "OK 1\nlot=gift2 shares=10 price=100.0000 proceeds=1000.00 cost=120.00 gain=880.00 term=long"

  expect desk.send("ROLLBACK s") == "OK 0"
  expect desk.send("PROPOSE") == "ERR missing scope=lot:gift"
}

test "a draft whose target names a class that has gone gets no proposal until it's put right" {
  var desk =
    desk_for("d", ["LOT d x joint X 2020-03-02 60 3000", "LOT d b joint B 2020-03-02 80 4000"])
  desk.begin("d")
  desk.send_all(["RAISE 1000", "TARGET stocks:60 bonds:40"])
  sales = """
    OK 2
    lot=b shares=8 price=50.0000 proceeds=400.00 cost=400.00 gain=0.00 term=long
    lot=x shares=6 price=100.0000 proceeds=600.00 cost=300.00 gain=300.00 term=long
    """
  desk.send_all(["SECURITY d X equity"], from: colleague)
  desk.send_all(["PROPOSE"])
  expect desk.send("SALES") == sales

  expect desk.send("REFRESH") == "OK 0"
  expect desk.send("PROPOSE") == "ERR missing class=stocks"

  desk.send_all(["TARGET equity:60 bonds:40", "PROPOSE"])
  expect desk.send("SALES") == sales
}

test "a target's class needs a security but no lot, even at 0 percent or after a rollback" {
  var desk = desk_with_draft()
  desk.send_all(["SECURITY lee GLD gold", "REFRESH", "TARGET stocks:100 gold:0", "SAVEPOINT s"])
  desk.send_all(["PROPOSE", "SECURITY lee GLD metals", "REFRESH", "TARGET stocks:100", "PROPOSE"])
  expect desk.send("ROLLBACK s") == "OK 0"
  expect desk.send("PROPOSE") == "ERR missing class=gold"
}

test "a draft has room for 32 savepoints" {
  var desk = desk_with_draft()
  for i in 0..32 { desk.send_all(["SAVEPOINT s{i}"]) }

  expect desk.send("SAVEPOINT more") == "ERR full savepoints"
}
