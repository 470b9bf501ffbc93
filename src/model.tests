// Takes each step both in the server and in a plain model of the spec (books.tests), and judges the
// server only by its replies.
import ./books { Books, Cover, Day, Held, Holding, Slot, Ticker, dollars, shares }
import ./client { send_in }
import ./sessions { Session }
import ./state { State }

type Count = Int where 1 <= it <= 40
pub type Adviser = ann | bo

pub type Step =
  | propose(Adviser, Day, cents: u16, stocks: Count, kept: Cover)
  | commit(Adviser)
  | add_lot(Slot, Holding)
  | remove_lot(Slot)
  | buy(Ticker, Day)
  | withdraw_purchases
  | protect(Cover)
  | lift_protections
  | wait(days: Count, for_everything: Bool)

// `lot` is as it was before the sale.
data ModelSale { slot: Slot, lot: Held, day: Day, quarters: Int }
data ModelDraft { day: Day, cents: Int, kept: Set<Cover>, sales: List<ModelSale> }

pub type Model {
  books: Books = Books {},
  drafts: [ModelDraft?; 2] = [none, none],
  committed: List<ModelSale> = [],
  plan_count: Int = 0,
  state: State = State.new(),
  sessions: [Session; 2] = [Session("ann"), Session("bo")],
}

pub fn Model.new(holdings: [Holding]) -> Model {
  var model = Model {}
  model.expect_ok("HOUSEHOLD h")
  for ticker in Ticker.all {
    model.expect_ok("SECURITY h {ticker.symbol()} {ticker.class} {ticker.group}")
  }

  for slot, holding in holdings { model.add_lot(slot, holding) }

  model
}

fn Model.send(edit self, line: Str, adviser: Adviser = :ann) -> Text {
  send_in(edit @sessions[Int(adviser)], edit @state, line)
}

fn Model.expect_ok(edit self, line: Str, adviser: Adviser = :ann) {
  expect @send(line, adviser) == "OK 0"
}

// The request has to succeed if `is_allowed`, which is returned, and otherwise get this code.
fn Model.attempt(
  edit self,
  line: Str,
  is_allowed: Bool,
  code: Str,
  adviser: Adviser = :ann,
) -> Bool {
  expect @send(line, adviser).starts_with(if is_allowed { "OK 0" } else { "ERR {code} " })
  is_allowed
}

fn listing(lines: [Text]) -> Text { (["OK {lines.size}"] + lines).join("\n") }

// ## The records

pub fn Model.take_step(edit self, step: Step) {
  match step {
    :propose(adviser, day, cents, stocks, kept) => @propose(adviser, day, cents, stocks, kept)
    :commit(adviser) => @commit(adviser)
    :add_lot(slot, holding) => {
      @remove_lot(slot)
      @add_lot(slot, holding)
    }
    :remove_lot(slot) => @remove_lot(slot)
    :buy(ticker, day) => {
      line = "BUY h {@books.purchases.size} other {ticker.symbol()} {day.text()}"
      if @attempt(line, not @follows_a_sale(ticker, day), "restricted") {
        @books.purchases.push((ticker, day))
      }
    }
    :withdraw_purchases => while @books.purchases.pop() is not none {
      @expect_ok("UNBUY h {@books.purchases.size}")
    }
    :protect(cover) => if @attempt(
      "PROTECT h {cover.text()}",
      @books.has_lot_in(cover),
      "missing",
    ) {
      @books.protected.add(cover)
    }
    :lift_protections => for cover in replace(edit @books.protected, Set()) {
      @expect_ok("UNPROTECT h {cover.text()}")
    }
    :wait(days, for_everything) => {
      @expect_ok("WAIT h {days} {if for_everything { "everything" } else { "losses" }}")
      @books.days = days
      @books.waits_for_everything = for_everything
    }
  }

  expect @send("LOTS h") == listing(@books.lots.map((slot, lot) => lot_line(slot, lot)).sorted())
}

fn lot_line(slot: Slot, lot: Held) -> Text {
  Holding { account, ticker, bought, quarters, cents } = lot.holding
  "lot={slot} account={account.name} security={ticker.symbol()} bought={bought.text()} "
    + "shares={shares(quarters)} cost={dollars(cents)} "
    + "shares_left={shares(lot.left)} cost_left={dollars(lot.cents_left)}"
}

fn Model.follows_a_sale(self, ticker: Ticker, day: Day) -> Bool {
  @committed.any(sale => @books.must_wait(sale.lot.holding, sale.day, ticker, day))
}

fn Model.add_lot(edit self, slot: Slot, holding: Holding) {
  Holding { account, ticker, bought, quarters, cents } = holding
  purchase = "{account.name} {ticker.symbol()} {bought.text()}"
  reply = @send("LOT h {slot} {purchase} {shares(quarters)} {dollars(cents)}")
  if @books.lots.has(slot) {
    expect reply == "ERR exists lot={slot}"
    return
  }

  expect reply.starts_with(if @follows_a_sale(ticker, bought) { "OK 1\nwarning=" } else { "OK 0" })
  @books.lots[slot] = Held { holding, left: quarters, cents_left: cents }
}

fn Model.remove_lot(edit self, slot: Slot) {
  is_sold = @committed.any(sale => sale.slot == slot)
  code = if is_sold { "sold" } else { "missing" }
  if @attempt("UNLOT h {slot}", @books.lots.has(slot) and not is_sold, code) {
    @books.lots.swap_remove(slot)
  }
}

// ## Sales

fn ModelSale.proceeds(self) -> Int { @lot.worth(@quarters) }
fn ModelSale.cost(self) -> Int { @lot.cost(@quarters) }
fn ModelSale.gain(self) -> Int { @proceeds() - @cost() }
fn ModelSale.is_long(self) -> Bool { @day.offset - @lot.holding.bought.offset > 365 }

fn ModelSale.line(self) -> Text {
  "lot={@slot} shares={shares(@quarters)} price={dollars(@lot.holding.ticker.price)}00 "
    + "proceeds={dollars(@proceeds())} cost={dollars(@cost())} gain={dollars(@gain())} "
    + "term={if @is_long() { "long" } else { "short" }}"
}

fn raised_by(sales: [ModelSale]) -> Int { sales.sum(sale => sale.proceeds()) }

fn totals(sales: [ModelSale]) -> Text {
  short = sales.filter(sale => not sale.is_long()).sum(sale => sale.gain())
  long = sales.filter(sale => sale.is_long()).sum(sale => sale.gain())
  "sales={sales.size} proceeds={dollars(raised_by(sales))} "
    + "cost={dollars(sales.sum(sale => sale.cost()))} "
    + "short_term_gain={dollars(short)} long_term_gain={dollars(long)}"
}

// ## Drafts

fn Model.propose(edit self, adviser: Adviser, day: Day, cents: Int, stocks: Int, cover: Cover) {
  _ = @send("ABORT", adviser)
  @expect_ok("BEGIN h {day.text()}", adviser)
  for ticker in Ticker.all {
    @expect_ok("PRICE {ticker.symbol()} {dollars(ticker.price)}", adviser)
  }

  @expect_ok("RAISE {dollars(cents)}", adviser)
  @expect_ok("TARGET stocks:{2 * stocks} bonds:{100 - 2 * stocks}", adviser)
  var kept = Set<Cover>()
  if @attempt("KEEP {cover.text()}", @books.has_lot_in(cover), "missing", adviser) {
    kept.add(cover)
  }

  summary = @send("PROPOSE", adviser)
  shown = @send("SALES", adviser)
  sales = shown.lines()[1..].map(line => {
    slot = books.slot_in(line)
    ModelSale { slot, lot: @books.lot(slot), day, quarters: books.quarters_in(line) }
  })

  expect shown == listing(sales.map(sale => sale.line()))
  for sale in sales {
    expect @books.may_sell(sale.slot, day, kept) and 0 < sale.quarters <= sale.lot.left
    expect sale.quarters % 4 == 0 or sale.quarters == sale.lot.left
  }

  // It raises the amount whenever that's possible, and is over by less than a share.
  raised = raised_by(sales)
  var available = 0
  for slot, lot in @books.lots {
    if @books.may_sell(slot, day, kept) { available += lot.worth(lot.left) }
  }

  expect if available < cents { raised == available } else { cents <= raised < cents + 1_000 }
  expect summary.lines()[1]
    == "amount={dollars(cents)} shortfall={dollars(max(cents - raised, 0))} {totals(sales)}"
  @expect_least_gain_first(sales, kept)
  @drafts[Int(adviser)] = ModelDraft { day, cents, kept, sales }
}

// No lot is sold while one in its class with less gain for each dollar has shares to spare.
fn Model.expect_least_gain_first(self, sales: [ModelSale], kept: Set<Cover>) {
  for ModelSale { lot: sold, day, .. } in sales {
    for slot, other in @books.lots {
      has_spare = other.left > sales.filter(each => each.slot == slot).sum(each => each.quarters)
      if has_spare
          and @books.may_sell(slot, day, kept)
          and other.holding.ticker.class == sold.holding.ticker.class {
        expect sold.cents_left * other.worth(other.left) >= other.cents_left * sold.worth(sold.left)
      }
    }
  }
}

fn Model.commit(edit self, adviser: Adviser) {
  reply = @send("COMMIT {@plan_count}", adviser)
  draft = @drafts[Int(adviser)] else {
    expect reply == "ERR state no-draft"
    return
  }

  sales = draft.sales
  is_allowed = raised_by(sales) >= draft.cents
    and sales.all(
      sale => @books.lots.get(sale.slot) == sale.lot
        and @books.may_sell(sale.slot, sale.day, draft.kept)
    )
  expect reply.starts_with("OK") == is_allowed
  if not is_allowed { return }

  plan = "plan={@plan_count} date={draft.day.text()} adviser={adviser.name}"
  expect reply == "OK 1\n{plan} amount={dollars(draft.cents)} {totals(sales)}"
  expect @send("PLAN h {@plan_count}") == listing(sales.map(sale => sale.line()))
  for sale in sales {
    left = sale.lot.left - sale.quarters
    cents_left = sale.lot.cents_left - sale.cost()
    expect left > 0 or cents_left == 0
    @books.lots[sale.slot] = Held { ..sale.lot, left, cents_left }
  }

  @committed.extend(sales)
  @drafts[Int(adviser)] = none
  @plan_count += 1
}
