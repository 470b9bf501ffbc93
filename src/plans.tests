import ./accounts { Kind }
import ./amounts { Percent, Price, Shares, worth }
import ./client { colleague, desk_after, desk_for, desk_with_draft, lee_draft }
import ./helpers { field }
import ./taxes { Rate }

test "a commit records the plan, takes its shares and cost from the lots, and ends the draft" {
  var desk = desk_with_draft()
  desk.send_all(["PROPOSE"])
  shown = desk.send("SALES")
  plan = """
    OK 1
    plan=roof date=2027-01-07 adviser=ann amount=3000.00 sales=1 proceeds=3000.00 cost=3600.00 short_term_gain=-600.00 long_term_gain=0.00
    """
  expect desk.send("COMMIT roof") == plan
  expect desk.send("PLANS lee") == plan
  expect desk.send("PLAN lee roof") == shown
  expect desk.send("PLAN lee roof voo-new") == "OK 0"
  expect desk.send("PLAN lee car") == "ERR missing plan=car"
  expect desk.send("LOTS lee").contains(" shares=40 cost=4800.00 shares_left=10 cost_left=1200.00")
  expect desk.send("COMMIT again") == "ERR state no-draft"
  expect desk.send("UNLOT lee voo-new") == "ERR sold lot=voo-new"
}

test "the next plan has only what's left, and needs a name of its own" {
  var desk = desk_with_draft()
  desk.send_all(["PROPOSE", "COMMIT roof"])
  desk.send_all(lee_draft)
  expect desk.send("SELL voo-new 11") == "ERR oversold lot=voo-new"
  desk.send_all(["PROPOSE"])
  expect desk.send("COMMIT roof") == "ERR exists plan=roof"
  desk.send_all(["COMMIT car"])
  expect desk.send("LOTS lee").contains(" shares=40 cost=4800.00 shares_left=0 cost_left=0.00")
}

test "only a proposal that was shown, and raises the amount, can be committed" {
  var desk = desk_with_draft()
  desk.send_all(["PROPOSE", "RAISE 20000.01"])
  expect desk.send("COMMIT roof") == "ERR state unproposed"
  desk.send_all(["PROPOSE"])
  expect desk.send("COMMIT roof") == "ERR short shortfall=0.01"
}

test "what a colleague did meanwhile is checked at commit, and the draft can then be mended" {
  (requests, refusal): (List<Text>, Text) = each(
    (
      ["BUY lee feb ira IVV 2027-02-06"],
      "restricted lot=voo-new reason=waiting related=purchase:feb date=2027-02-06",
    ),
    (
      ["LOT lee dec ira VOO 2026-12-08 1 1"],
      "restricted lot=voo-new reason=waiting related=lot:dec date=2026-12-08",
    ),
    (
      ["BUY lee mar ira VOO 2027-03-01", "WAIT lee 60 losses"],
      "restricted lot=voo-new reason=waiting related=purchase:mar date=2027-03-01",
    ),
    (
      ["BUY lee jan ira BND 2027-01-09", "SECURITY lee BND bonds SP500"],
      "restricted lot=voo-new reason=waiting related=purchase:jan date=2027-01-09",
    ),
    (["PROTECT lee lot:voo-new"], "restricted lot=voo-new reason=protected scope=lot:voo-new"),
  )
  var desk = desk_with_draft()
  desk.send_all(["PROPOSE"])
  desk.send_all(requests, from: colleague)
  expect desk.send("COMMIT roof") == "ERR {refusal}"
  expect desk.send("PLANS lee", from: colleague) == "OK 0"

  desk.send_all(["REFRESH", "PROPOSE", "COMMIT roof"])
  expect desk.send("PLAN lee roof").starts_with("OK 1\nlot=voo-old ")
}

test "a lot that was removed or replaced meanwhile isn't sold" {
  var desk = desk_with_draft()
  desk.send_all(["PROPOSE"])
  for request in ["UNLOT lee voo-new", "LOT lee voo-new joint BND 2026-06-01 40 4800"] {
    desk.send_all([request], from: colleague)
    expect desk.send("COMMIT roof") == "ERR changed lot=voo-new"
  }
}

test "a colleague's change that doesn't bear on the sales doesn't stop the commit" {
  var desk = desk_with_draft()
  desk.send_all(["PROPOSE"])
  desk.send_all(
    [
      "BUY lee a ira BND 2027-01-07",
      "BUY lee b ira VOO 2027-02-07",
      "PROTECT lee lot:voo-old",
      "UNLOT lee bnd",
    ],
    from: colleague,
  )
  desk.send_all(["COMMIT roof"])
}

test "a purchase can't be planned within the waiting period of a committed loss" {
  var desk = desk_with_draft()
  desk.send_all(["PROPOSE", "COMMIT roof"])
  for day in ["2026-12-08", "2027-02-06"] {
    expect desk.send("BUY lee x ira IVV {day}")
      == "ERR restricted purchase=x reason=waiting plan=roof lot=voo-new date=2027-01-07"
  }

  desk.send_all([
    "BUY lee a ira IVV 2026-12-07",
    "BUY lee b ira IVV 2027-02-07",
    "BUY lee c ira BND 2027-01-07",
  ])
}

test "a committed gain holds up a purchase only if the household says so" {
  var desk = desk_with_draft()
  desk.send_all(["KEEP lot:voo-new", "PROPOSE", "COMMIT roof", "BUY lee a ira VOO 2027-01-08"])
  desk.send_all(["WAIT lee 30 everything"])
  expect desk.send("BUY lee b ira VOO 2027-01-08").starts_with("ERR restricted ")
}

test "a lot that was bought within the waiting period is recorded, with a warning" {
  var desk = desk_with_draft()
  desk.send_all(["PROPOSE", "COMMIT roof"])
  expect desk.send("LOT lee x ira IVV 2027-01-20 1 100")
    == "OK 1\nwarning=waiting plan=roof lot=voo-new date=2027-01-07"
  expect desk.send("LOTS lee voo-old").starts_with("OK 1\nlot=x ")
  expect desk.send("LOT lee y ira IVV 2027-02-07 1 100") == "OK 0"
}

type AnyLots = List<(Shares, Cash, Bool)> where it.size <= 6

test "with amounts of any size, a proposal that isn't short can be committed" (
  held: AnyLots,
  stock: Price,
  bond: Price,
  amount: Cash,
  stocks: Percent,
) {
  var desk = desk_after(["HOUSEHOLD h", "SECURITY h S stocks", "SECURITY h B bonds"])
  for i, (shares, cost, is_stock) in held {
    symbol = if is_stock { "S" } else { "B" }
    reply = desk.send("LOT h {i} own {symbol} 2020-01-01 {shares} {cost}")
    expect reply == if shares == 0 { "ERR bad shares" } else { "OK 0" }
  }

  desk.send_all([
    "BEGIN h 2027-01-07",
    "PRICE S {stock}",
    "PRICE B {bond}",
    "RAISE {amount}",
    "TARGET stocks:{stocks} bonds:{100 - stocks}",
  ])
  total = held.sum(((shares, _, is_stock)) => worth(shares, if is_stock { stock } else { bond }))
  if total > 1_000_000_000_000_000 {
    expect desk.send("PROPOSE") == "ERR range worth"
    return
  }

  desk.send_all(["PROPOSE"])
  expect desk.send("COMMIT all").starts_with(if total >= amount { "OK 1\n" } else { "ERR short " })
}

type AnyTaxedLots = List<(Shares, Cash, Kind, Bool)> where it.size <= 6

test "with amounts and rates of any size, a net proposal can be committed or sells everything" (
  held: AnyTaxedLots,
  price: Price,
  amount: Cash,
  rates: (Rate, Rate, Rate),
) {
  var desk = desk_for("h", ["RATES h {rates.0} {rates.1} {rates.2}"])
  for i, (shares, cost, kind, is_long) in held {
    if shares == 0 { continue }  // LOT refuses that, as the test above shows.
    bought = if is_long { "2020-01-01" } else { "2026-06-01" }
    desk.send_all([
      "LOT h {i} {kind.name} X {bought} {shares} {cost}",
      "ACCOUNT h {kind.name} {kind.name}",
    ])
  }

  desk.send_all([
    "BEGIN h 2027-01-07",
    "PRICE X {price}",
    "RAISE {amount} net",
    "TARGET stocks:100",
  ])
  total = held.sum(lot => worth(lot.0, price))
  if total > 1_000_000_000_000_000 {
    expect desk.send("PROPOSE") == "ERR range worth"
  } else if desk.summary().contains(" shortfall=0.00 ") {
    expect Money.read(field(desk.send("COMMIT all"), "net")) is some(net) and net >= amount
  } else {
    expect field(desk.summary(), "proceeds") == "{total}"
    expect desk.send("COMMIT all").starts_with("ERR short ")
  }
}
