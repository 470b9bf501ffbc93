import ./client { colleague, desk_after, desk_with_draft, lee_records }

test "a proposal shows the cash, the gains and the mix" {
  var desk = desk_with_draft()
  desk.send_all(["RAISE 10000"])
  expect desk.send("PROPOSE") == """
    OK 3
    amount=10000.00 shortfall=0.00 sales=3 proceeds=10000.00 cost=8200.00 short_term_gain=-800.00 long_term_gain=2600.00
    class=bonds target=40.00 before=30.00 after=40.00 worth_after=4000.00
    class=stocks target=60.00 before=70.00 after=60.00 worth_after=6000.00
    """
}

test "a proposal for more than the household has shows the shortfall" {
  var desk = desk_with_draft()
  desk.send_all(["RAISE 20000.01", "TARGET stocks:100"])
  reply = desk.send("PROPOSE")
  expect reply.contains(" shortfall=0.01 sales=3 proceeds=20000.00 ")
  expect reply.contains("class=bonds target=0.00 before=30.00 after=0.00 worth_after=0.00")
}

test "each lot has a reason, and each sale its figures" {
  var desk = desk_with_draft()
  desk.send_all(
    [
      "LOT lee first joint VOO 2021-01-01 5 450",
      "LOT lee gift joint VOO 2001-01-01 1 1",
      "LOT lee ira ira BND 2020-01-01 1 1",
      "LOT lee later joint BND 2027-06-01 1 1",
      "LOT lee small kim BND 2020-01-01 3 100",
      "PROTECT lee lot:gift",
      "BUY lee feb ira IVV 2027-02-01",
    ],
    from: colleague,
  )
  desk.send_all(["REFRESH", "RAISE 200", "KEEP account:ira", "SELL small 1", "PROPOSE"])
  expect desk.send("REASONS") == """
    OK 8
    lot=bnd class=bonds action=hold reason=mix
    lot=first class=stocks action=sell reason=least-gain rank=1
    lot=gift class=stocks action=hold reason=protected scope=lot:gift
    lot=ira class=bonds action=hold reason=kept scope=account:ira
    lot=later class=bonds action=hold reason=unbought
    lot=small class=bonds action=sell reason=fixed
    lot=voo-new class=stocks action=hold reason=waiting related=purchase:feb date=2027-02-01
    lot=voo-old class=stocks action=hold reason=more-gain rank=2
    """
  expect desk.send("SALES") == """
    OK 2
    lot=first shares=2 price=100.0000 proceeds=200.00 cost=180.00 gain=20.00 term=long
    lot=small shares=1 price=50.0000 proceeds=50.00 cost=33.33 gain=16.67 term=long
    """
}

test "reasons and sales come in pages, by the lot's name" {
  var desk = desk_with_draft()
  for i in 0..60 {
    desk.send_all(["LOT lee a{i.zero_pad(2)} kim BND 2020-01-01 1 {i}"])
  }

  desk.send_all(["REFRESH", "RAISE 23000", "PROPOSE"])
  listing = each("REASONS", "SALES")
  expect desk.send(listing).starts_with("OK 50 next=a49\nlot=a00 ")
  expect desk.send("{listing} a49").starts_with("OK 13\nlot=a50 ")
  expect desk.send("{listing} voo-old") == "OK 0"
}

test "a change to the draft withdraws its proposal" {
  var desk = desk_with_draft()
  desk.send_all(["PROPOSE", each("RAISE 1", "KEEP lot:bnd", "REFRESH")])
  expect desk.send(each("REASONS", "SALES")) == "ERR state unproposed"
}

test "a draft says what it still lacks" {
  var desk = desk_after(lee_records)
  for (line, lack) in [
    ("BEGIN lee 2027-01-07", "amount"),
    ("RAISE 5", "target"),
    ("TARGET bonds:100", "price=BND"),
    ("PRICE BND 50", "price=VOO"),
  ] {
    desk.send_all([line])
    expect desk.send("PROPOSE") == "ERR incomplete {lack}"
  }
}

test "a draft doesn't see a colleague's changes until it's refreshed" {
  var desk = desk_with_draft()
  before = desk.send("PROPOSE")
  desk.send_all(["PROTECT lee account:joint", "PROTECT lee account:kim"], from: colleague)
  expect desk.send("PROPOSE") == before

  desk.send_all(["REFRESH"])
  expect desk.send("PROPOSE").contains(" shortfall=3000.00 sales=0 ")
}

test "a kept holding and a sale of the adviser's own can't stand together" {
  var desk = desk_with_draft()
  before = desk.send("PROPOSE")
  desk.send_all(["SELL bnd 1", "KEEP account:kim"])
  refusal = "ERR restricted lot=bnd reason=kept scope=account:kim"
  expect desk.send("PROPOSE") == refusal
  expect desk.send("SELL bnd 2") == refusal

  desk.send_all(["UNSELL bnd", "UNKEEP account:kim"])
  expect desk.send("PROPOSE") == before
}

test "a rejected command is told why, and leaves the draft as it was" {
  var desk = desk_with_draft()
  before = desk.send("PROPOSE")
  for (line, reply) in [
    ("BEGIN lee 2027-01-08", "ERR state draft-open"),
    ("PRICE VOO 101", "ERR pinned security=VOO"),
    ("PRICE GLD 1", "ERR missing security=GLD"),
    ("PRICE IVV -1", "ERR bad price"),
    ("RAISE 1000000000000.01", "ERR bad money"),
    ("RAISE 5 after-tax", "ERR usage RAISE amount [net]"),
    ("TARGET", "ERR usage TARGET class:percent ..."),
    ("TARGET stocks", "ERR bad target"),
    ("TARGET stocks:60 bonds:39.99", "ERR bad target"),
    ("TARGET stocks:50 stocks:50", "ERR bad target"),
    ("TARGET stocks:110 bonds:-10", "ERR bad percent"),
    ("TARGET stocks:60 gold:40", "ERR missing class=gold"),
    ("KEEP lot:x", "ERR missing scope=lot:x"),
    ("UNKEEP lot:bnd", "ERR missing scope=lot:bnd"),
    ("SELL x 1", "ERR missing lot=x"),
    ("SELL bnd 120.0001", "ERR oversold lot=bnd"),
    ("UNSELL bnd", "ERR missing sale=bnd"),
    ("PROPOSE now", "ERR usage PROPOSE"),
  ] {
    expect desk.send(line) == reply
    expect desk.send("PROPOSE") == before
  }

  desk.send_all(["ABORT"])
  expect desk.send(each("ABORT", "REFRESH", "RAISE 1", "PROPOSE")) == "ERR state no-draft"
  expect desk.send("BEGIN ray 2027-01-07") == "ERR missing household=ray"
}
