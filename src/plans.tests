import ./amounts { Percent, Price, Shares, worth }
import ./books { Account, Class, Cover, Day, Holding, Kind, Rates, Slot, Ticker }
import ./client { colleague, desk_after, desk_for, desk_with_draft, lee_draft }
import ./helpers { field }
import ./model { Count, Model, Revision, Step }
import ./taxes { Rate }

test "a commit records the plan, takes its shares and cost from the lots, and ends the draft" {
  var desk = desk_with_draft()
  desk.send_all(["PROPOSE"])
  shown = desk.send("SALES")
  plan = """
    OK 1
    plan=roof date=2027-01-07 adviser=ann amount=3000.00 sales=1 proceeds=3000.00 cost=3600.00 short_term_gain=-600.00 long_term_gain=0.00
    """
  expect desk.send("COMMIT roof") == plan
  expect desk.send("PLANS lee") == plan
  expect desk.send("PLAN lee roof") == shown
  expect desk.send("PLAN lee roof voo-new") == "OK 0"
  expect desk.send("PLAN lee car") == "ERR missing plan=car"
  expect desk.send("LOTS lee").contains(" shares=40 cost=4800.00 shares_left=10 cost_left=1200.00")
  expect desk.send("COMMIT again") == "ERR state no-draft"
  expect desk.send("UNLOT lee voo-new") == "ERR sold lot=voo-new"
}

test "the next plan has only what's left, and needs a name of its own" {
  var desk = desk_with_draft()
  desk.send_all(["PROPOSE", "COMMIT roof"])
  desk.send_all(lee_draft)
  expect desk.send("SELL voo-new 11") == "ERR oversold lot=voo-new"
  desk.send_all(["PROPOSE"])
  expect desk.send("COMMIT roof") == "ERR exists plan=roof"
  desk.send_all(["COMMIT car"])
  expect desk.send("LOTS lee").contains(" shares=40 cost=4800.00 shares_left=0 cost_left=0.00")
}

test "only a proposal that was shown, and raises the amount, can be committed" {
  var desk = desk_with_draft()
  desk.send_all(["PROPOSE", "RAISE 20000.01"])
  expect desk.send("COMMIT roof") == "ERR state unproposed"
  desk.send_all(["PROPOSE"])
  expect desk.send("COMMIT roof") == "ERR short shortfall=0.01"
}

test "what a colleague did meanwhile is checked at commit, and the draft can then be mended" {
  (requests, refusal): (List<Text>, Text) = each(
    (
      ["BUY lee feb ira IVV 2027-02-06"],
      "restricted lot=voo-new reason=waiting related=purchase:feb date=2027-02-06",
    ),
    (
      ["LOT lee dec ira VOO 2026-12-08 1 1"],
      "restricted lot=voo-new reason=waiting related=lot:dec date=2026-12-08",
    ),
    (
      ["BUY lee mar ira VOO 2027-03-01", "WAIT lee 60 losses"],
      "restricted lot=voo-new reason=waiting related=purchase:mar date=2027-03-01",
    ),
    (
      ["BUY lee jan ira BND 2027-01-09", "SECURITY lee BND bonds SP500"],
      "restricted lot=voo-new reason=waiting related=purchase:jan date=2027-01-09",
    ),
    (["PROTECT lee lot:voo-new"], "restricted lot=voo-new reason=protected scope=lot:voo-new"),
  )
  var desk = desk_with_draft()
  desk.send_all(["PROPOSE"])
  desk.send_all(requests, from: colleague)
  expect desk.send("COMMIT roof") == "ERR {refusal}"
  expect desk.send("PLANS lee", from: colleague) == "OK 0"

  desk.send_all(["REFRESH", "PROPOSE", "COMMIT roof"])
  expect desk.send("PLAN lee roof").starts_with("OK 1\nlot=voo-old ")
}

test "a lot that was removed or replaced meanwhile isn't sold" {
  var desk = desk_with_draft()
  desk.send_all(["PROPOSE"])
  for request in ["UNLOT lee voo-new", "LOT lee voo-new joint BND 2026-06-01 40 4800"] {
    desk.send_all([request], from: colleague)
    expect desk.send("COMMIT roof") == "ERR changed lot=voo-new"
  }
}

test "a colleague's change that doesn't bear on the sales doesn't stop the commit" {
  var desk = desk_with_draft()
  desk.send_all(["PROPOSE"])
  desk.send_all(
    [
      "BUY lee a ira BND 2027-01-07",
      "BUY lee b ira VOO 2027-02-07",
      "PROTECT lee lot:voo-old",
      "UNLOT lee bnd",
    ],
    from: colleague,
  )
  desk.send_all(["COMMIT roof"])
}

test "a purchase can't be planned within the waiting period of a committed loss" {
  var desk = desk_with_draft()
  desk.send_all(["PROPOSE", "COMMIT roof"])
  for day in ["2026-12-08", "2027-02-06"] {
    expect desk.send("BUY lee x ira IVV {day}")
      == "ERR restricted purchase=x reason=waiting plan=roof lot=voo-new date=2027-01-07"
  }

  desk.send_all([
    "BUY lee a ira IVV 2026-12-07",
    "BUY lee b ira IVV 2027-02-07",
    "BUY lee c ira BND 2027-01-07",
  ])
}

test "a committed gain holds up a purchase only if the household says so" {
  var desk = desk_with_draft()
  desk.send_all(["KEEP lot:voo-new", "PROPOSE", "COMMIT roof", "BUY lee a ira VOO 2027-01-08"])
  desk.send_all(["WAIT lee 30 everything"])
  expect desk.send("BUY lee b ira VOO 2027-01-08").starts_with("ERR restricted ")
}

test "a lot that was bought within the waiting period is recorded, with a warning" {
  var desk = desk_with_draft()
  desk.send_all(["PROPOSE", "COMMIT roof"])
  expect desk.send("LOT lee x ira IVV 2027-01-20 1 100")
    == "OK 1\nwarning=waiting plan=roof lot=voo-new date=2027-01-07"
  expect desk.send("LOTS lee voo-old").starts_with("OK 1\nlot=x ")
  expect desk.send("LOT lee y ira IVV 2027-02-07 1 100") == "OK 0"
}

type Holdings = List<Holding> where 1 <= it.size <= 6
type Rounds = List<(Day, Cover, Step, Step)> where it.size <= 8

// Generated steps alone would seldom come to a commit, so each round has both advisers propose and
// commit, with the generated steps in between.
test "proposals, commits and purchases agree with a plain model" (
  holdings: Holdings,
  rounds: Rounds,
  cents: u8,
) {
  var model = Model(holdings)
  for (day, kept, first, second) in rounds {
    model.take_steps([
      :begin(:ann, :same, u16(cents) * 7, 30),
      :revise(:ann, :keep(kept)),
      :propose(:ann),
      :begin(:bo, day, u16(cents), 5),
      :revise(:bo, :keep(:lot(5))),
      :propose(:bo),
      first,
      :commit(:ann),
      second,
      :commit(:bo),
    ])
  }
}

fn taxed_model(holdings: [Holding], rates: Rates) -> Model {
  var model = Model(holdings)
  model.take_steps([:set_rates(rates), :set_kind(:ira, :deferred), :set_kind(:roth, :exempt)])
  model
}

type TaxedRounds = List<(Day, Slot, Bool, Step)> where it.size <= 6

// Bo's plan sells a lot that Ann keeps, so it can change her tax without changing her lots.
test "plans that share a year's tax agree with the plain model" (
  holdings: Holdings,
  rates: Rates,
  rounds: TaxedRounds,
  cents: u8,
) {
  var model = taxed_model(holdings, rates)
  amount = u16(cents) * 7
  for (day, slot, is_net, step) in rounds {
    model.take_steps([
      :begin(:ann, :after, 0, 30),
      :revise(:ann, if is_net { :raise_net(amount) } else { :raise(amount) }),
      :revise(:ann, :keep(:lot(slot))),
      :propose(:ann),
      :begin(:bo, day, 0, 5),
      :revise(:bo, :sell(slot, 4)),
      :propose(:bo),
      :commit(:bo),
      step,
      :commit(:ann),
    ])
  }
}

type Turns = List<(Revision, Revision, Step)> where it.size <= 10

// Ann's draft lasts through all the turns, so its savepoints pile up and its records grow stale.
test "a draft that's revised while a colleague works agrees with the plain model" (
  holdings: Holdings,
  turns: Turns,
  day: Day,
  cents: u8,
) {
  var model = Model(holdings)
  model.take_steps([
    :begin(:ann, day, u16(cents) * 7, 30),
    :revise(:ann, :savepoint(:x)),
    :begin(:bo, :same, u16(cents), 5),
    :propose(:bo),
  ])
  for (first, second, step) in turns {
    model.take_steps([:revise(:ann, first), :propose(:ann), :revise(:ann, second), step])
  }

  model.take_steps([:commit(:ann), :revise(:ann, :refresh), :propose(:ann), :commit(:ann)])
}

// The steps above seldom remove the very lot that a scope names.
test "lots that are recorded again under another name agree with the plain model" (
  holdings: Holdings,
  cover: Cover,
  new_name: Slot,
  cents: u16,
) {
  var model = Model(holdings)
  preserve = each(Step.protect(cover), Step.revise(:ann, :keep(cover)))
  model.take_steps([:begin(:ann, :after, cents, 30), preserve])
  for slot, holding in holdings {
    model.take_steps([
      :remove_lot(slot),
      :add_lot(new_name, holding),
      :propose(:ann),
      :revise(:ann, :refresh),
      :propose(:ann),
    ])
  }

  model.take_steps([:commit(:ann)])
}

type Renames = List<(Account, Account, Bool)> where it.size <= 6

// Generated steps seldom rename the very account that a scope names. In each round, one account
// gives up its name and another takes it.
test "accounts that are renamed under a draft agree with the plain model" (
  holdings: Holdings,
  rates: Rates,
  renames: Renames,
  step: Step,
  cents: u8,
) {
  var model = taxed_model(holdings, rates)
  Holding { account, ticker, .. } = holdings[0]
  cover = each(Cover.account(account), Cover.holding(account, ticker))
  model.take_steps([
    :buy(account, ticker, :before),
    :begin(:ann, :after, u16(cents) * 7, 30),
    each(Step.protect(cover), Step.revise(:ann, :keep(cover))),
    :revise(:ann, :savepoint(:x)),
    step,
  ])
  for (first, second, is_refreshed) in renames {
    model.take_steps([:rename(first, :spare), :rename(second, first)])
    if is_refreshed { model.take_steps([:revise(:ann, :refresh), :propose(:ann)]) }
  }

  model.take_steps([:revise(:ann, :rollback(:x)), :propose(:ann), :commit(:ann)])
}

type Shuffles = List<(Account, Account)> where it.size <= 3

// Generated steps seldom leave a lot looking as it did. Here the first lot's account is emptied,
// and the lot is recorded in any account, which is then given the first one's name.
test "a proposed lot that's moved between renamed accounts agrees with the plain model" (
  holdings: Holdings,
  kept: Cover,
  shuffles: Shuffles,
  moved_to: Account,
) {
  var model = Model(holdings)
  lot = holdings[0]
  model.take_steps([
    :begin(:ann, :after, 0, 30),
    :revise(:ann, :keep(kept)),
    :revise(:ann, :sell(0, 1)),
    :propose(:ann),
  ])
  for slot, holding in holdings {
    if holding.account == lot.account { model.take_steps([:remove_lot(slot)]) }
  }

  model.take_steps(shuffles.map(((from, to)) => Step.rename(from, to)))
  model.take_steps([
    :add_lot(0, Holding { ..lot, account: moved_to }),
    :rename(moved_to, lot.account),
    :commit(:ann),
  ])
}

type Moves = List<(Ticker, Class)> where it.size <= 4

test "a draft whose securities move to other classes agrees with the plain model" (
  holdings: Holdings,
  moves: Moves,
  cents: u16,
  stocks: Count,
) {
  var model = Model(holdings)
  model.take_steps([:begin(:ann, :after, cents, stocks), :revise(:ann, :savepoint(:x))])
  for (ticker, class) in moves {
    model.take_steps([:list_security(ticker, class, none), :propose(:ann)])
    for revision in [Revision.refresh, :target(stocks), :rollback(:x)] {
      model.take_steps([:revise(:ann, revision), :propose(:ann)])
    }
  }

  model.take_steps([:commit(:ann)])
}

type Listings = List<(Ticker, Class, Ticker?)> where it.size <= 12

test "securities that move between groups agree with the plain model" (listings: Listings) {
  var model = Model([])
  model.take_steps(
    listings.map(((ticker, class, group)) => Step.list_security(ticker, class, group))
  )
}

// One tenth of their worth, two tenths and so on, as far as a Step's amount goes.
fn tenths_of(holdings: [Holding]) -> List<u16> {
  total = holdings.sum(holding => holding.quarters * holding.ticker.price) / 4
  List.filled_by(10, i => total * (i + 1) / 10).filter_map(cents => u16.of(cents))
}

// The generated amounts above are often too small to reach a second class.
test "a proposal for each tenth of the household agrees with the plain model" (
  holdings: Holdings,
  stocks: Count,
  revision: Revision,
) {
  var model = Model(holdings)
  for cents in tenths_of(holdings) {
    model.take_steps([:begin(:ann, :after, cents, stocks), :revise(:ann, revision), :propose(:ann)])
  }
}

test "with rates and sheltered accounts, each tenth agrees with the plain model" (
  holdings: Holdings,
  rates: Rates,
  stocks: Count,
  revision: Revision,
) {
  var model = taxed_model(holdings, rates)
  for cents in tenths_of(holdings) {
    model.take_steps([:begin(:ann, :after, cents, stocks), :revise(:ann, revision), :propose(:ann)])
    model.take_steps([:revise(:ann, :raise_net(cents)), :propose(:ann)])
  }
}

// A Model names its lots by their places. Sorting by class keeps the order within each class.
test "what each class gives doesn't depend on what the other classes' lots are called" (
  holdings: Holdings,
  stocks: Count,
) {
  by_class = holdings.sorted_by(holding => holding.ticker.first_class.name)
  var named = Model(holdings), renamed = Model(by_class)
  for cents in tenths_of(holdings) {
    begin = Step.begin(:ann, :after, cents, stocks)
    named.take_steps([begin])
    renamed.take_steps([begin])
    expect named.send("PROPOSE") == renamed.send("PROPOSE")
  }
}

type AnyLots = List<(Shares, Cash, Bool)> where it.size <= 6

test "with amounts of any size, a proposal that isn't short can be committed" (
  held: AnyLots,
  stock: Price,
  bond: Price,
  amount: Cash,
  stocks: Percent,
) {
  var desk = desk_after(["HOUSEHOLD h", "SECURITY h S stocks", "SECURITY h B bonds"])
  for i, (shares, cost, is_stock) in held {
    symbol = if is_stock { "S" } else { "B" }
    reply = desk.send("LOT h {i} own {symbol} 2020-01-01 {shares} {cost}")
    expect reply == if shares == 0 { "ERR bad shares" } else { "OK 0" }
  }

  desk.send_all([
    "BEGIN h 2027-01-07",
    "PRICE S {stock}",
    "PRICE B {bond}",
    "RAISE {amount}",
    "TARGET stocks:{stocks} bonds:{100 - stocks}",
  ])
  total = held.sum(((shares, _, is_stock)) => worth(shares, if is_stock { stock } else { bond }))
  if total > 1_000_000_000_000_000 {
    expect desk.send("PROPOSE") == "ERR range worth"
    return
  }

  desk.send_all(["PROPOSE"])
  expect desk.send("COMMIT all").starts_with(if total >= amount { "OK 1\n" } else { "ERR short " })
}

type AnyTaxedLots = List<(Shares, Cash, Kind, Bool)> where it.size <= 6

test "with amounts and rates of any size, a net proposal can be committed or sells everything" (
  held: AnyTaxedLots,
  price: Price,
  amount: Cash,
  rates: (Rate, Rate, Rate),
) {
  var desk = desk_for("h", ["RATES h {rates.0} {rates.1} {rates.2}"])
  for i, (shares, cost, kind, is_long) in held {
    if shares == 0 { continue }  // LOT refuses that, as the test above shows.
    bought = if is_long { "2020-01-01" } else { "2026-06-01" }
    desk.send_all([
      "LOT h {i} {kind.name} X {bought} {shares} {cost}",
      "ACCOUNT h {kind.name} {kind.name}",
    ])
  }

  desk.send_all([
    "BEGIN h 2027-01-07",
    "PRICE X {price}",
    "RAISE {amount} net",
    "TARGET stocks:100",
  ])
  total = held.sum(lot => worth(lot.0, price))
  if total > 1_000_000_000_000_000 {
    expect desk.send("PROPOSE") == "ERR range worth"
  } else if desk.summary().contains(" shortfall=0.00 ") {
    expect Money.read(field(desk.send("COMMIT all"), "net")) is some(net) and net >= amount
  } else {
    expect field(desk.summary(), "proceeds") == "{total}"
    expect desk.send("COMMIT all").starts_with("ERR short ")
  }
}
