import ./client { colleague, desk_after, lee_records }

test "securities and lots are listed by name" {
  var desk = desk_after(lee_records)
  desk.send_all(["SECURITY lee BND fixed-income AGG", "UNLOT lee voo-new"])
  expect desk.send("SECURITIES lee") == """
    OK 3
    security=BND class=fixed-income group=AGG
    security=IVV class=stocks group=SP500
    security=VOO class=stocks group=SP500
    """
  expect desk.send("LOTS lee bnd") == """
    OK 1
    lot=voo-old account=joint security=VOO bought=2019-03-01 shares=100 cost=4000.00 shares_left=100 cost_left=4000.00
    """
}

test "changing a security's class keeps its group, and so its waiting period" {
  var desk = desk_after([
    "HOUSEHOLD a",
    "SECURITY a VOO stocks SP500",
    "SECURITY a IVV stocks SP500",
    "LOT a v joint VOO 2026-06-01 40 4800",
    "BUY a feb ira IVV 2027-02-01",
    "SECURITY a IVV large",
    "SECURITY a BND bonds",
  ])
  expect desk.send("SECURITIES a") == """
    OK 3
    security=BND class=bonds group=BND
    security=IVV class=large group=SP500
    security=VOO class=stocks group=SP500
    """

  desk.send_all(["BEGIN a 2027-01-07", "PRICE VOO 100", "RAISE 1000", "TARGET stocks:100"])
  expect desk.send("PROPOSE").contains(" shortfall=1000.00 sales=0 ")
  expect desk.send("REASONS")
    == "OK 1\nlot=v class=stocks action=hold reason=waiting related=purchase:feb date=2027-02-01"

  desk.send_all(["SECURITY a IVV large IVV", "REFRESH"])
  expect desk.send("PROPOSE").contains(" short_term_gain=-200.00 ")
  expect desk.send("SALES").starts_with("OK 1\nlot=v shares=10 ")
}

test "a group can't be named after a security that's in another, as that wouldn't relate the two" {
  var desk = desk_after(["HOUSEHOLD g", "SECURITY g VOO stocks SP500"])
  expect desk.send("SECURITY g IVV stocks VOO") == "ERR exists security=VOO group=SP500"
  expect desk.send("SECURITIES g") == "OK 1\nsecurity=VOO class=stocks group=SP500"

  desk.send_all([
    "SECURITY g IVV stocks SP500",
    "LOT g v joint VOO 2020-03-02 100 15000",
    "BUY g feb joint IVV 2027-02-01",
  ])
  desk.send_all([
    "BEGIN g 2027-01-07", "PRICE VOO 100", "RAISE 1000", "TARGET stocks:100", "PROPOSE",
  ])
  expect desk.send("REASONS")
    == "OK 1\nlot=v class=stocks action=hold reason=waiting related=purchase:feb date=2027-02-01"

  expect desk.send("SECURITY g IVV bonds VOO") == "ERR exists security=VOO group=SP500"
  expect desk.send("SECURITIES g").lines()[1] == "security=IVV class=stocks group=SP500"
}

test "the security that a group is named after can't leave until the others have" {
  var desk = desk_after(["HOUSEHOLD h", "SECURITY h IVV stocks VOO"])
  expect desk.send("SECURITY h VOO stocks SP500") == "ERR exists security=IVV group=VOO"

  desk.send_all(["SECURITY h VOO stocks", "SECURITY h VOO stocks VOO"])
  expect desk.send("SECURITIES h")
    == "OK 2\nsecurity=IVV class=stocks group=VOO\nsecurity=VOO class=stocks group=VOO"
  expect desk.send("SECURITY h VOO stocks SP500") == "ERR exists security=IVV group=VOO"

  desk.send_all(["HOUSEHOLD other", "SECURITY other IVV stocks VOO"])
  desk.send_all(["SECURITY h IVV stocks SP500", "SECURITY h VOO stocks SP500"])
}

test "a listing comes in pages, and has only its own household's rows" {
  var desk = desk_after(lee_records)
  desk.send_all(["HOUSEHOLD le", "SECURITY le BND bonds"])
  for i in 0..100 {
    desk.send_all(["LOT le n{i.zero_pad(2)} joint BND 2020-01-01 1 1"])
  }

  expect desk.send("LOTS le").starts_with("OK 50 next=n49\nlot=n00 ")
  expect desk.send("LOTS le n49").starts_with("OK 50\nlot=n50 ")
  expect desk.send("LOTS le n99") == "OK 0"
}

test "protections are listed until they're lifted" {
  var desk = desk_after(lee_records)
  desk.send_all([
    "PROTECT lee account:kim",
    "PROTECT lee lot:voo-old",
    "PROTECT lee lot:voo-old",
    "PROTECT lee holding:joint:VOO",
    "UNPROTECT lee account:kim",
  ])
  expect desk.send("POLICY lee") == """
    OK 3
    waiting_days=30 applies_to=losses
    protected=lot:voo-old
    protected=holding:joint:VOO
    """
}

test "a new waiting period leaves the protections as they were" {
  var desk = desk_after(lee_records)
  desk.send_all(["PROTECT lee lot:bnd", "WAIT lee 61 everything"])
  expect desk.send("POLICY lee") == "OK 2\nwaiting_days=61 applies_to=everything\nprotected=lot:bnd"
}

test "the policy ends with the household's latest rates" {
  var desk = desk_after(lee_records)
  desk.send_all([
    "HOUSEHOLD ray",
    "RATES lee 37 15 25",
    "RATES lee 70 23.8 0",
    "PROTECT lee lot:bnd",
  ])
  expect desk.send("POLICY lee") == """
    OK 3
    waiting_days=30 applies_to=losses
    protected=lot:bnd
    short_rate=70.00 long_rate=23.80 withdrawal_rate=0.00
    """
  expect desk.send("POLICY ray") == "OK 1\nwaiting_days=30 applies_to=losses"
}

test "an account needs a lot of its household's to be given a kind" {
  var desk = desk_after(lee_records)
  desk.send_all(["HOUSEHOLD ray", "BUY lee feb ira IVV 2027-02-01"])
  expect desk.send("ACCOUNT lee ira deferred") == "ERR missing account=ira"
  expect desk.send("ACCOUNT ray kim deferred") == "ERR missing account=kim"

  desk.send_all(["ACCOUNT lee joint taxable", "ACCOUNT lee kim deferred", "ACCOUNT lee kim exempt"])
  expect desk.send("POLICY lee")
    == "OK 2\nwaiting_days=30 applies_to=losses\naccount=kim kind=exempt"
}

test "a planned purchase is listed with its adviser, until it's withdrawn" {
  var desk = desk_after(lee_records)
  desk.send_all(["BUY lee feb ira IVV 2027-02-01"], from: colleague)
  expect desk.send("BUY lee feb ira BND 2027-02-02") == "ERR exists purchase=feb"
  expect desk.send("PURCHASES lee")
    == "OK 1\npurchase=feb account=ira security=IVV date=2027-02-01 adviser=bo"

  desk.send_all(["UNBUY lee feb"])
  expect desk.send("PURCHASES lee") == "OK 0"
}

test "a rejected request is told why" {
  var desk = desk_after(lee_records)
  for (line, reply) in [
    ("LOTS", "ERR usage LOTS household [after]"),
    ("LOTS ray", "ERR missing household=ray"),
    ("SECURITY ray VOO stocks", "ERR missing household=ray"),
    ("SECURITY lee voo stocks", "ERR bad symbol"),
    ("LOT lee bnd kim BND 2020-01-01 1 1", "ERR exists lot=bnd"),
    ("LOT lee x kim GLD 2020-01-01 1 1", "ERR missing security=GLD"),
    ("LOT lee x kim BND 2020-02-30 1 1", "ERR bad date"),
    ("LOT lee x kim BND 2020-01-01 0 1", "ERR bad shares"),
    ("LOT lee x kim BND 2020-01-01 -1 1", "ERR bad shares"),
    ("LOT lee x kim BND 2020-01-01 1.00001 1", "ERR bad shares"),
    ("LOT lee x kim BND 2020-01-01 100000001 1", "ERR bad shares"),
    ("LOT lee x kim BND 2020-01-01 1 1.001", "ERR bad money"),
    ("LOT lee x kim BND 2020-01-01 1 -1", "ERR bad money"),
    ("UNLOT lee x", "ERR missing lot=x"),
    ("PROTECT lee VOO", "ERR bad scope"),
    ("PROTECT lee account:kym", "ERR missing scope=account:kym"),
    ("PROTECT lee holding:kim:VOO", "ERR missing scope=holding:kim:VOO"),
    ("UNPROTECT lee lot:bnd", "ERR missing scope=lot:bnd"),
    ("WAIT lee 3651 losses", "ERR bad days"),
    ("WAIT lee -1 losses", "ERR bad days"),
    ("WAIT lee 30 gains", "ERR bad sales"),
    ("RATES lee 37 15", "ERR usage RATES household short long withdrawal"),
    ("RATES lee 70.01 15 25", "ERR bad rate"),
    ("RATES lee 37 x 25", "ERR bad rate"),
    ("RATES lee 37 15 -1", "ERR bad rate"),
    ("RATES lee 37 15.001 25", "ERR bad rate"),
    ("RATES ray 37 15 25", "ERR missing household=ray"),
    ("ACCOUNT lee kim", "ERR usage ACCOUNT household name taxable|deferred|exempt"),
    ("ACCOUNT ray kim exempt", "ERR missing household=ray"),
    ("BUY lee x ira GLD 2027-02-01", "ERR missing security=GLD"),
    ("UNBUY lee x", "ERR missing purchase=x"),
  ] {
    expect desk.send(line) == reply
  }
}
