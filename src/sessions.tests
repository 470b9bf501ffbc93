import ./client { Desk, desk_with_draft, lee, send_all }

test "a proposal shows the cash, the gains and the mix" {
  var desk = desk_with_draft()
  desk.send_all(["RAISE 10000"])
  expect desk.send("PROPOSE") == """
    OK 3
    amount=10000.00 shortfall=0.00 sales=3 proceeds=10000.00 cost=8200.00 short_term_gain=-800.00 long_term_gain=2600.00
    class=bonds target=40.00 before=30.00 after=40.00 worth_after=4000.00
    class=stocks target=60.00 before=70.00 after=60.00 worth_after=6000.00
    """
}

test "a proposal for more than the household has shows the shortfall" {
  var desk = desk_with_draft()
  desk.send_all(["RAISE 20000.01", "TARGET stocks:100"])
  reply = desk.send("PROPOSE")
  expect reply.contains(" shortfall=0.01 sales=3 proceeds=20000.00 ")
  expect reply.contains("class=bonds target=0.00 before=30.00 after=0.00 worth_after=0.00")
}

test "a draft says what it still lacks" {
  var desk = Desk { state: lee() }
  for (line, lack) in [
    ("BEGIN lee 2027-01-07", "amount"),
    ("RAISE 5", "target"),
    ("TARGET bonds:100", "price=BND"),
    ("PRICE BND 50", "price=VOO"),
  ] {
    desk.send_all([line])
    expect desk.send("PROPOSE") == "ERR incomplete {lack}"
  }
}

test "a draft doesn't see a colleague's changes until it's refreshed" {
  var desk = desk_with_draft()
  before = desk.send("PROPOSE")
  send_all(edit desk.state, ["PROTECT lee account:joint", "PROTECT lee account:kim"])
  expect desk.send("PROPOSE") == before

  desk.send_all(["REFRESH"])
  expect desk.send("PROPOSE").contains(" shortfall=3000.00 sales=0 ")
}

test "a kept holding and a sale of the adviser's own can't stand together" {
  var desk = desk_with_draft()
  before = desk.send("PROPOSE")
  desk.send_all(["SELL bnd 1", "KEEP account:kim"])
  refusal = "ERR restricted lot=bnd reason=kept scope=account:kim"
  expect desk.send("PROPOSE") == refusal
  expect desk.send("SELL bnd 2") == refusal

  desk.send_all(["UNSELL bnd", "UNKEEP account:kim"])
  expect desk.send("PROPOSE") == before
}

test "a rejected command is told why, and leaves the draft as it was" {
  var desk = desk_with_draft()
  before = desk.send("PROPOSE")
  for (line, reply) in [
    ("BEGIN lee 2027-01-08", "ERR state draft-open"),
    ("PRICE VOO 101", "ERR pinned security=VOO"),
    ("PRICE GLD 1", "ERR missing security=GLD"),
    ("PRICE IVV -1", "ERR bad price"),
    ("RAISE 1000000000000.01", "ERR bad money"),
    ("TARGET", "ERR usage TARGET class:percent ..."),
    ("TARGET stocks", "ERR bad target"),
    ("TARGET stocks:60 bonds:39.99", "ERR bad target"),
    ("TARGET stocks:50 stocks:50", "ERR bad target"),
    ("TARGET stocks:110 bonds:-10", "ERR bad percent"),
    ("TARGET stocks:60 gold:40", "ERR missing class=gold"),
    ("KEEP lot:x", "ERR missing scope=lot:x"),
    ("UNKEEP lot:bnd", "ERR missing scope=lot:bnd"),
    ("SELL x 1", "ERR missing lot=x"),
    ("SELL bnd 120.0001", "ERR oversold lot=bnd"),
    ("UNSELL bnd", "ERR missing sale=bnd"),
    ("PROPOSE now", "ERR usage PROPOSE"),
  ] {
    expect desk.send(line) == reply
    expect desk.send("PROPOSE") == before
  }

  desk.send_all(["ABORT"])
  expect desk.send(each("ABORT", "REFRESH", "RAISE 1", "PROPOSE")) == "ERR state no-draft"
  expect desk.send("BEGIN ray 2027-01-07") == "ERR missing household=ray"
}
