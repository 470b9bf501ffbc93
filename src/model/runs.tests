// Runs the server beside a plain model of the spec, on generated steps.
import ./books { Account, Class, Cover, Day, Holding, Rates, Slot, Ticker }
import ./drafts { Count, Revision }
import ./driver { Model, Step }

type Holdings = List<Holding> where 1 <= it.size <= 6
type Rounds = List<(Day, Cover, Step, Step)> where it.size <= 8

// Generated steps alone would seldom come to a commit, so each round has both advisers propose and
// commit, with the generated steps in between.
test "proposals, commits and purchases agree with a plain model" (
  holdings: Holdings,
  rounds: Rounds,
  cents: u8,
) {
  var model = Model(holdings)
  for (day, kept, first, second) in rounds {
    model.take_steps([
      :begin(:ann, :same, u16(cents) * 7, 30),
      :revise(:ann, :keep(kept)),
      :propose(:ann),
      :begin(:bo, day, u16(cents), 5),
      :revise(:bo, :keep(:lot(5))),
      :propose(:bo),
      first,
      :commit(:ann),
      second,
      :commit(:bo),
    ])
  }
}

fn taxed_model(holdings: [Holding], rates: Rates) -> Model {
  var model = Model(holdings)
  model.take_steps([:set_rates(rates), :set_kind(:ira, :deferred), :set_kind(:roth, :exempt)])
  model
}

type TaxedRounds = List<(Day, Slot, Bool, Step)> where it.size <= 6

// Bo's plan sells a lot that Ann keeps, so it can change her tax without changing her lots.
test "plans that share a year's tax agree with the plain model" (
  holdings: Holdings,
  rates: Rates,
  rounds: TaxedRounds,
  cents: u8,
) {
  var model = taxed_model(holdings, rates)
  amount = u16(cents) * 7
  for (day, slot, is_net, step) in rounds {
    model.take_steps([
      :begin(:ann, :after, 0, 30),
      :revise(:ann, if is_net { :raise_net(amount) } else { :raise(amount) }),
      :revise(:ann, :keep(:lot(slot))),
      :propose(:ann),
      :begin(:bo, day, 0, 5),
      :revise(:bo, :sell(slot, 4)),
      :propose(:bo),
      :commit(:bo),
      step,
      :commit(:ann),
    ])
  }
}

type Turns = List<(Revision, Revision, Step)> where it.size <= 10

// Ann's draft lasts through all the turns, so its savepoints pile up and its records grow stale.
test "a draft that's revised while a colleague works agrees with the plain model" (
  holdings: Holdings,
  turns: Turns,
  day: Day,
  cents: u8,
) {
  var model = Model(holdings)
  model.take_steps([
    :begin(:ann, day, u16(cents) * 7, 30),
    :revise(:ann, :savepoint(:x)),
    :begin(:bo, :same, u16(cents), 5),
    :propose(:bo),
  ])
  for (first, second, step) in turns {
    model.take_steps([:revise(:ann, first), :propose(:ann), :revise(:ann, second), step])
  }

  model.take_steps([:commit(:ann), :revise(:ann, :refresh), :propose(:ann), :commit(:ann)])
}

// The steps above seldom remove the very lot that a scope names.
test "lots that are recorded again under another name agree with the plain model" (
  holdings: Holdings,
  cover: Cover,
  new_name: Slot,
  cents: u16,
) {
  var model = Model(holdings)
  preserve = each(Step.protect(cover), Step.revise(:ann, :keep(cover)))
  model.take_steps([:begin(:ann, :after, cents, 30), preserve])
  for slot, holding in holdings {
    model.take_steps([
      :remove_lot(slot),
      :add_lot(new_name, holding),
      :propose(:ann),
      :revise(:ann, :refresh),
      :propose(:ann),
    ])
  }

  model.take_steps([:commit(:ann)])
}

type Renames = List<(Account, Account, Bool)> where it.size <= 6

// Generated steps seldom rename the very account that a scope names. In each round, one account
// gives up its name and another takes it.
test "accounts that are renamed under a draft agree with the plain model" (
  holdings: Holdings,
  rates: Rates,
  renames: Renames,
  step: Step,
  cents: u8,
) {
  var model = taxed_model(holdings, rates)
  Holding { account, ticker, .. } = holdings[0]
  cover = each(Cover.account(account), Cover.holding(account, ticker))
  model.take_steps([
    :buy(account, ticker, :before),
    :begin(:ann, :after, u16(cents) * 7, 30),
    each(Step.protect(cover), Step.revise(:ann, :keep(cover))),
    :revise(:ann, :savepoint(:x)),
    step,
  ])
  for (first, second, is_refreshed) in renames {
    model.take_steps([:rename(first, :spare), :rename(second, first)])
    if is_refreshed { model.take_steps([:revise(:ann, :refresh), :propose(:ann)]) }
  }

  model.take_steps([:revise(:ann, :rollback(:x)), :propose(:ann), :commit(:ann)])
}

type Shuffles = List<(Account, Account)> where it.size <= 3

// Generated steps seldom leave a lot looking as it did. Here the first lot's account is emptied,
// and the lot is recorded in any account, which is then given the first one's name.
test "a proposed lot that's moved between renamed accounts agrees with the plain model" (
  holdings: Holdings,
  kept: Cover,
  shuffles: Shuffles,
  moved_to: Account,
) {
  var model = Model(holdings)
  lot = holdings[0]
  model.take_steps([
    :begin(:ann, :after, 0, 30),
    :revise(:ann, :keep(kept)),
    :revise(:ann, :sell(0, 1)),
    :propose(:ann),
  ])
  for slot, holding in holdings {
    if holding.account == lot.account { model.take_steps([:remove_lot(slot)]) }
  }

  model.take_steps(shuffles.map(((from, to)) => Step.rename(from, to)))
  model.take_steps([
    :add_lot(0, Holding { ..lot, account: moved_to }),
    :rename(moved_to, lot.account),
    :commit(:ann),
  ])
}

type Moves = List<(Ticker, Class)> where it.size <= 4

test "a draft whose securities move to other classes agrees with the plain model" (
  holdings: Holdings,
  moves: Moves,
  cents: u16,
  stocks: Count,
) {
  var model = Model(holdings)
  model.take_steps([:begin(:ann, :after, cents, stocks), :revise(:ann, :savepoint(:x))])
  for (ticker, class) in moves {
    model.take_steps([:list_security(ticker, class, none), :propose(:ann)])
    for revision in [Revision.refresh, :target(stocks), :rollback(:x)] {
      model.take_steps([:revise(:ann, revision), :propose(:ann)])
    }
  }

  model.take_steps([:commit(:ann)])
}

type Listings = List<(Ticker, Class, Ticker?)> where it.size <= 12

test "securities that move between groups agree with the plain model" (listings: Listings) {
  var model = Model([])
  model.take_steps(
    listings.map(((ticker, class, group)) => Step.list_security(ticker, class, group))
  )
}

// One tenth of their worth, two tenths and so on, as far as a Step's amount goes.
fn tenths_of(holdings: [Holding]) -> List<u16> {
  total = holdings.sum(holding => holding.quarters * holding.ticker.price) / 4
  List.filled_by(10, i => total * (i + 1) / 10).filter_map(cents => u16.of(cents))
}

// The generated amounts above are often too small to reach a second class.
test "a proposal for each tenth of the household agrees with the plain model" (
  holdings: Holdings,
  stocks: Count,
  revision: Revision,
) {
  var model = Model(holdings)
  for cents in tenths_of(holdings) {
    model.take_steps([:begin(:ann, :after, cents, stocks), :revise(:ann, revision), :propose(:ann)])
  }
}

test "with rates and sheltered accounts, each tenth agrees with the plain model" (
  holdings: Holdings,
  rates: Rates,
  stocks: Count,
  revision: Revision,
) {
  var model = taxed_model(holdings, rates)
  for cents in tenths_of(holdings) {
    model.take_steps([:begin(:ann, :after, cents, stocks), :revise(:ann, revision), :propose(:ann)])
    model.take_steps([:revise(:ann, :raise_net(cents)), :propose(:ann)])
  }
}

// A Model names its lots by their places. Sorting by class keeps the order within each class.
test "what each class gives doesn't depend on what the other classes' lots are called" (
  holdings: Holdings,
  stocks: Count,
) {
  by_class = holdings.sorted_by(holding => holding.ticker.first_class.name)
  var named = Model(holdings), renamed = Model(by_class)
  for cents in tenths_of(holdings) {
    begin = Step.begin(:ann, :after, cents, stocks)
    named.take_steps([begin])
    renamed.take_steps([begin])
    expect named.send("PROPOSE") == renamed.send("PROPOSE")
  }
}
