// A plain model of the spec's rules, in whole numbers. It calls none of the server's code, and
// judges the server only by its replies. Days count from the day of the sales.
import ./client { send_all, send_in }
import ./helpers { date }
import ./sessions { Session }
import ./state { State }

// A and B are related stocks, and C is a bond. Prices are in cents.
table Ticker | group: Str | class: Str | price: Int {
  a          | "G"        | "stocks"   | 1_000
  b          | "G"        | "stocks"   | 333
  c          | "C"        | "bonds"    | 50
}

table Day  | offset: Int {
  long_ago | -400
  before   | -31
  first    | -30
  same     | 0
  last     | 30
  after    | 31
}

type Slot = Int where 0 <= it < 6
type Count = Int where 1 <= it <= 40
pub type Adviser = ann | bo

pub data Holding { ticker: Ticker, bought: Day, shares: Count, cents: u16 }

pub type Step =
  | propose(Adviser, cents: u16, stocks: Count, kept: Slot)
  | commit(Adviser)
  | buy(Ticker, Day)
  | withdraw_purchases
  | protect(Slot)
  | wait(days: Count, for_everything: Bool)

data ModelLot { holding: Holding, left: Int, cents_left: Int, is_protected: Bool = false }
data ModelSale { slot: Size, left_before: Int, shares: Int, cost: Int }
data ModelDraft { sales: List<ModelSale>, kept: Size, is_short: Bool }

pub type Model {
  lots: List<ModelLot>,
  purchases: List<(Ticker, Day)> = [],
  days: Int = 30,
  waits_for_everything: Bool = false,
  drafts: [ModelDraft?; 2] = [none, none],
  plan_count: Int = 0,
  state: State = State.new(),
  sessions: [Session; 2] = [Session("ann"), Session("bo")],
}

pub fn Model.new(holdings: [Holding]) -> Model {
  var model = Model {
    lots: holdings.map(holding => ModelLot {
      holding,
      left: holding.shares,
      cents_left: holding.cents,
    }),
  }

  send_all(edit model.state, ["HOUSEHOLD h"])
  for ticker in Ticker.all {
    model.expect_ok("SECURITY h {ticker.symbol()} {ticker.class} {ticker.group}")
  }

  for slot, each in holdings {
    model.expect_ok(
      "LOT h {slot} own {each.ticker.symbol()} {each.bought.text()} {each.shares} {dollars(each.cents)}"
    )
  }

  model
}

fn Ticker.symbol(self) -> Text { @name.upper_ascii() }

fn Day.text(self) -> Text {
  "{date("2027-01-07").plus_days(@offset) else panic("it's in range")}"
}

fn dollars(cents: Int) -> Text { "{cents / 100}.{(cents % 100).zero_pad(2)}" }

// Reads a field as a whole number, so money comes out in cents.
fn field(line: Str, name: Str) -> Int {
  value = line.words().filter_map(word => word.strip_prefix("{name}=")).first()
    else panic("no such field")
  value.replace(".", "").to_int() else panic("it isn't a number")
}

fn Model.send(edit self, line: Str, adviser: Adviser = :ann) -> Text {
  send_in(edit @sessions[Int(adviser)], edit @state, line)
}

fn Model.expect_ok(edit self, line: Str, adviser: Adviser = :ann) {
  expect @send(line, adviser) == "OK 0"
}

// ## The rules

fn Model.must_wait_for(self, lot: ModelLot, ticker: Ticker, day: Day) -> Bool {
  is_loss = lot.holding.shares * lot.holding.ticker.price < lot.holding.cents
  (is_loss or @waits_for_everything)
    and ticker.group == lot.holding.ticker.group
    and day.offset.abs() <= @days
}

fn Model.may_sell(self, slot: Size, kept: Size) -> Bool {
  lot = @lots[slot]
  for other_slot, other in @lots {
    if other_slot != slot and @must_wait_for(lot, other.holding.ticker, other.holding.bought) {
      return false
    }
  }

  slot != kept
    and not lot.is_protected
    and lot.holding.bought.offset <= 0
    and not @purchases.any(((ticker, day)) => @must_wait_for(lot, ticker, day))
}

// ## Steps

pub fn Model.take_step(edit self, step: Step) {
  match step {
    :propose(adviser, cents, stocks, kept) => @propose(adviser, cents, stocks, kept % @lots.size)
    :commit(adviser) => @commit(adviser)
    :buy(ticker, day) => {
      is_refused =
        @lots.any(lot => lot.left < lot.holding.shares and @must_wait_for(lot, ticker, day))
      reply = @send("BUY h {@purchases.size} other {ticker.symbol()} {day.text()}")
      expect reply.starts_with(if is_refused { "ERR restricted " } else { "OK 0" })
      if not is_refused { @purchases.push((ticker, day)) }
    }
    :withdraw_purchases => while @purchases.pop() is not none {
      @expect_ok("UNBUY h {@purchases.size}")
    }
    :protect(slot) => if slot < @lots.size {
      @expect_ok("PROTECT h lot:{slot}")
      @lots[slot].is_protected = true
    }
    :wait(days, for_everything) => {
      @expect_ok("WAIT h {days} {if for_everything { "everything" } else { "losses" }}")
      @days = days
      @waits_for_everything = for_everything
    }
  }

  listing = @send("LOTS h")
  for slot, line in listing.lines()[1..] {
    expect field(line, "shares_left") == @lots[slot].left
    expect field(line, "cost_left") == @lots[slot].cents_left
  }
}

fn Model.propose(edit self, adviser: Adviser, cents: Int, stocks: Int, kept: Size) {
  _ = @send("ABORT", adviser)
  @expect_ok("BEGIN h 2027-01-07", adviser)
  for ticker in Ticker.all {
    @expect_ok("PRICE {ticker.symbol()} {dollars(ticker.price)}", adviser)
  }

  for line in [
    "RAISE {dollars(cents)}",
    "TARGET stocks:{2 * stocks} bonds:{100 - 2 * stocks}",
    "KEEP lot:{kept}",
  ] {
    @expect_ok(line, adviser)
  }

  summary = @send("PROPOSE", adviser)
  listing = @send("SALES", adviser)
  var sales = List<ModelSale>(), raised = 0
  for line in listing.lines()[1..] {
    slot = field(line, "lot")
    shares = field(line, "shares")
    cost = field(line, "cost")
    lot = @lots[slot]
    expect @may_sell(slot, kept) and 0 < shares <= lot.left
    expect field(line, "proceeds") == shares * lot.holding.ticker.price
    expect (cost * lot.holding.shares - shares * lot.holding.cents).abs() < lot.holding.shares
    raised += shares * lot.holding.ticker.price
    sales.push(ModelSale { slot, left_before: lot.left, shares, cost })
  }

  // It raises the amount whenever that's possible, and is over by less than a share.
  var available = 0
  for slot, lot in @lots {
    if @may_sell(slot, kept) { available += lot.left * lot.holding.ticker.price }
  }

  expect if available < cents { raised == available } else { cents <= raised < cents + 1_000 }
  expect field(summary, "proceeds") == raised
    and field(summary, "shortfall") == max(cents - raised, 0)
  @expect_least_gain_first(sales, kept)
  @drafts[Int(adviser)] = ModelDraft { sales, kept, is_short: raised < cents }
}

// No lot is sold while one in its class with less gain for each dollar has shares to spare.
fn Model.expect_least_gain_first(self, sales: [ModelSale], kept: Size) {
  for sale in sales {
    sold = @lots[sale.slot]
    for slot, other in @lots {
      has_spare = other.left > sales.filter(each => each.slot == slot).sum(each => each.shares)
      if has_spare
          and @may_sell(slot, kept)
          and other.holding.ticker.class == sold.holding.ticker.class {
        expect sold.cents_left * other.left * other.holding.ticker.price
          >= other.cents_left * sold.left * sold.holding.ticker.price
      }
    }
  }
}

fn Model.commit(edit self, adviser: Adviser) {
  reply = @send("COMMIT {@plan_count}", adviser)
  draft = @drafts[Int(adviser)] else {
    expect reply == "ERR state no-draft"
    return
  }

  is_allowed = not draft.is_short
    and draft.sales.all(
      sale => @lots[sale.slot].left == sale.left_before and @may_sell(sale.slot, draft.kept)
    )
  expect reply.starts_with("OK") == is_allowed
  if not is_allowed { return }

  for sale in draft.sales {
    @lots[sale.slot].left -= sale.shares
    @lots[sale.slot].cents_left -= sale.cost
    expect @lots[sale.slot].left > 0 or @lots[sale.slot].cents_left == 0
  }

  @drafts[Int(adviser)] = none
  @plan_count += 1
}
