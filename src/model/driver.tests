// Takes each step both in the server and in the plain model, and judges the server only by its
// replies. The model is in this folder's other files, which call none of the server's code:
// - books.tests has the records, and drafts.tests the sales and drafts.
// - choosing.tests has the rules for choosing sales.
// - wording.tests has the text of replies.
import ../client { Adviser, Desk, desk_after }
import ./books { Account, Books, Class, Cover, Day, Held, Holding, Kind, Rates, Slot, Ticker }
import ./choosing
import ./drafts {
  Count, ModelDraft, ModelSale, ModelTerms, Revision, raised_by, target_for, tax_on,
}
import ./wording { dollars, listing, shares }

pub type Step =
  | begin(Adviser, Day, cents: u16, stocks: Count)
  | revise(Adviser, Revision)
  | propose(Adviser)
  | commit(Adviser)
  | list_security(Ticker, Class, group: Ticker?)
  | add_lot(Slot, Holding)
  | remove_lot(Slot)
  | buy(Account, Ticker, Day)
  | withdraw_purchases
  | protect(Cover)
  | lift_protections
  | wait(days: Count, for_everything: Bool)
  | set_kind(Account, Kind)
  | set_rates(Rates)
  | rename(from: Account, to: Account)

pub type Model {
  books: Books = Books {},
  drafts: [ModelDraft?; 2] = [none, none],
  committed: List<ModelSale> = [],
  plan_count: Int = 0,
  desk: Desk,
}

// A and B begin as related securities.
pub fn Model.new(holdings: [Holding]) -> Model {
  var model = Model { desk: desk_after(["HOUSEHOLD h"]) }
  for ticker in Ticker.all {
    model.list_security(ticker, ticker.first_class, if ticker is :a { :b } else { none })
  }

  for slot, holding in holdings { model.add_lot(slot, holding) }

  model
}

pub fn Model.send(edit self, line: Str, adviser: Adviser = :ann) -> Text {
  @desk.send(line, adviser)
}

fn Model.expect_ok(edit self, line: Str, adviser: Adviser = :ann) {
  expect @send(line, adviser) == "OK 0"
}

// The request has to succeed if `is_allowed`, which is returned, and otherwise get this code.
fn Model.attempt(
  edit self,
  line: Str,
  is_allowed: Bool,
  code: Str,
  adviser: Adviser = :ann,
) -> Bool {
  expect @send(line, adviser).starts_with(if is_allowed { "OK 0" } else { "ERR {code} " })
  is_allowed
}

pub fn Model.take_steps(edit self, steps: [Step]) {
  for step in steps { @take_step(step) }
}

fn Model.take_step(edit self, step: Step) {
  match step {
    :begin(adviser, day, cents, stocks) => @begin(adviser, day, cents, stocks)
    :revise(adviser, revision) => @revise(adviser, revision)
    :propose(adviser) => @propose(adviser)
    :commit(adviser) => @commit(adviser)
    :list_security(ticker, class, group) => @list_security(ticker, class, group)
    :add_lot(slot, holding) => {
      @remove_lot(slot)
      @add_lot(slot, holding)
    }
    :remove_lot(slot) => @remove_lot(slot)
    :buy(account, ticker, day) => {
      line = "BUY h {@books.purchases.size} {account.name} {ticker.symbol()} {day.text()}"
      if @attempt(line, not @follows_a_sale(ticker, day), "restricted") {
        @books.purchases.push((account, ticker, day))
      }
    }
    :withdraw_purchases => while @books.purchases.pop() is not none {
      @expect_ok("UNBUY h {@books.purchases.size}")
    }
    :protect(cover) => if @attempt(
      "PROTECT h {cover.text()}",
      @books.has_lot_in(cover),
      "missing",
    ) {
      @books.protected.add(cover)
    }
    :lift_protections => for cover in replace(edit @books.protected, Set()) {
      @expect_ok("UNPROTECT h {cover.text()}")
    }
    :wait(days, for_everything) => {
      @expect_ok("WAIT h {days} {if for_everything { "everything" } else { "losses" }}")
      @books.days = days
      @books.waits_for_everything = for_everything
    }
    :set_rates(rates) => {
      @expect_ok("RATES h {dollars(rates.short)} {dollars(rates.long)} {dollars(rates.withdrawal)}")
      @books.rates = rates
    }
    :set_kind(account, kind) => {
      is_known = @books.has_lot_in(:account(account)) or @books.kind_of(account) != :taxable
      if @attempt("ACCOUNT h {account.name} {kind.name}", is_known, "missing") {
        @books.kinds[account] = kind
      }
    }
    :rename(from, to) => @rename(from, to)
  }

  expect @send("LOTS h") == listing(@books.lots.map(wording.lot_line).sorted())
  expect @send("SECURITIES h")
    == listing(Ticker.all.map(ticker => wording.security_line(@books, ticker)))
}

// ## Securities and lots

fn Model.list_security(edit self, ticker: Ticker, class: Class, group: Ticker?) {
  reply = @send("SECURITY h {ticker.symbol()} {class.name} {group?.symbol() else ""}")
  others = @books.securities_in_the_way(ticker, group)
  if not others.is_empty() {
    expect others.any(other => {
      reply == "ERR exists security={other.symbol()} group={@books.group_of(other).symbol()}"
    })

    return
  }

  expect reply == "OK 0"
  @books.classes[ticker] = class
  if group is some(given) { @books.groups[ticker] = given }
}

fn Model.follows_a_sale(self, ticker: Ticker, day: Day) -> Bool {
  @committed.any(sale => @books.must_wait(sale.lot.holding, sale.day, ticker, day))
}

fn Model.add_lot(edit self, slot: Slot, holding: Holding) {
  Holding { account, ticker, bought, quarters, cents } = holding
  purchase = "{account.name} {ticker.symbol()} {bought.text()}"
  reply = @send("LOT h {slot} {purchase} {shares(quarters)} {dollars(cents)}")
  if @books.lots.has(slot) {
    expect reply == "ERR exists lot={slot}"
    return
  }

  expect reply.starts_with(if @follows_a_sale(ticker, bought) { "OK 1\nwarning=" } else { "OK 0" })
  @books.lots[slot] = Held { holding, left: quarters, cents_left: cents }
}

fn Model.remove_lot(edit self, slot: Slot) {
  reply = @send("UNLOT h {slot}")
  if not @books.lots.has(slot) {
    expect reply == "ERR missing lot={slot}"
  } else if @committed.any(sale => sale.slot == slot) {
    expect reply == "ERR sold lot={slot}"
  } else if @books.protected.has(:lot(slot)) {
    expect reply == "ERR restricted lot={slot} reason=protected scope=lot:{slot}"
  } else {
    expect reply == "OK 0"
    @books.lots.swap_remove(slot)
  }
}

// ## Renames

fn Model.rename(edit self, from: Account, to: Account) {
  reply = @send("RENAME h {from.name} {to.name}")
  if not @books.is_in_use(from) {
    expect reply == "ERR missing account={from.name}"
  } else if @books.is_in_use(to) {
    expect reply == "ERR exists account={to.name}"
  } else if @books.protected.any(cover => cover.names(to)) {
    refusal = "ERR restricted account={to.name} reason=protected"
    expect @books.protected.any(
      cover => cover.names(to) and reply == "{refusal} scope={cover.text()}"
    )
  } else {
    expect reply == "OK 0"
    @books.rename(from, to)
    for edit open in @drafts {
      if edit open is some(draft) { draft.renames.push((from, to)) }
    }
  }

  expect @send("PURCHASES h") == listing(wording.purchase_lines(@books))

  policy = @send("POLICY h").lines().map(line => Text(line))
  expect policy.filter(line => line.starts_with("protected="))
    == @books.protected.map(cover => "protected={cover.text()}")
  expect policy.filter(line => line.starts_with("account=")) == wording.sheltered_lines(@books)
}

// ## Drafts

fn Model.begin(edit self, adviser: Adviser, day: Day, cents: Int, stocks: Count) {
  _ = @attempt("ABORT", @drafts[Int(adviser)] is not none, "state", adviser)
  @expect_ok("BEGIN h {day.text()}", adviser)
  for ticker in Ticker.all {
    @expect_ok("PRICE {ticker.symbol()} {dollars(ticker.price)}", adviser)
  }

  @expect_ok("RAISE {dollars(cents)}", adviser)
  @drafts[Int(adviser)] = ModelDraft {
    books: @books,
    committed: @committed,
    day,
    terms: ModelTerms { cents },
  }

  @revise(adviser, :target(stocks))
}

// Sends a request that needs a draft. Returns the reply and the draft, if the adviser has one.
fn Model.send_to_draft(edit self, line: Str, adviser: Adviser) -> (Text, ModelDraft)? {
  reply = @send(line, adviser)
  expect (reply == "ERR state no-draft") == (@drafts[Int(adviser)] is none)
  (reply, try @drafts[Int(adviser)])
}

fn Revision.line(self, records: Books) -> Text {
  match self {
    :raise(cents) => "RAISE {dollars(cents)}"
    :raise_net(cents) => "RAISE {dollars(cents)} net"
    :target(stocks) =>
      "TARGET" + target_for(records, stocks).map((class, part) => " {class.name}:{part}").join("")
    :keep(cover) => "KEEP {cover.text()}"
    :unkeep(cover) => "UNKEEP {cover.text()}"
    :sell(slot, quarters) => "SELL {slot} {shares(quarters)}"
    :unsell(slot) => "UNSELL {slot}"
    :savepoint(mark) => "SAVEPOINT {mark.name}"
    :rollback(mark) => "ROLLBACK {mark.name}"
    :release(mark) => "RELEASE {mark.name}"
    :refresh => "REFRESH"
  }
}

fn Model.revise(edit self, adviser: Adviser, revision: Revision) {
  line = revision.line(@drafts[Int(adviser)]?.books else @books)
  (reply, draft) = @send_to_draft(line, adviser) else return
  revised = draft.revised(revision, @books, @committed)
  expect (reply == "OK 0") == (revised is not none)
  if revised is not none { @drafts[Int(adviser)] = revised }
}

// ## Proposals

fn Model.propose(edit self, adviser: Adviser) {
  if @drafts[Int(adviser)] is some(draft) and draft.terms.is_net {
    @propose_net(adviser, draft)
  } else {
    @propose_gross(adviser)
  }
}

// The sales, the reasons and the mix are those that a copy of the adviser reaches by hand.
fn Model.propose_net(edit self, adviser: Adviser, draft: ModelDraft) {
  summary = @send("PROPOSE", adviser)
  if draft.books.rates is none {
    expect summary == "ERR incomplete rates"
    return
  }

  var by_hand = copy self
  found = by_hand.try_by_hand(adviser, draft)
  expected = by_hand.send("PROPOSE", adviser)
  for line in ["SALES", "REASONS"] { expect @send(line, adviser) == by_hand.send(line, adviser) }

  sales = found else {
    expect summary == expected
    return
  }

  expect summary == expected.replace(expected.lines()[1], wording.first_line(draft, sales))
  @drafts[Int(adviser)] = ModelDraft { ..draft, sales }
}

// Returns the last try's sales, or none if PROPOSE is refused.
fn Model.try_by_hand(edit self, adviser: Adviser, draft: ModelDraft) -> List<ModelSale>? {
  var cents = draft.terms.cents
  loop {
    @expect_ok("RAISE {dollars(cents)}", adviser)
    terms = ModelTerms { ..draft.terms, cents, is_net: false }
    @drafts[Int(adviser)] = ModelDraft { ..draft, terms, sales: none }
    @propose_gross(adviser)
    sales = try (try @drafts[Int(adviser)]).sales
    if draft.shortfall(sales) == 0 or raised_by(sales) < cents { return sales }
    cents = choosing.next_try(draft, sales)
  }
}

fn Model.propose_gross(edit self, adviser: Adviser) {
  (summary, draft) = @send_to_draft("PROPOSE", adviser) else return
  shown = ProposalReplies {
    summary,
    sales: @send("SALES", adviser),
    reasons: @send("REASONS", adviser),
  }

  if not draft.can_sell_fixed() or not wording.missing_names(draft).is_empty() {
    return shown.expect_refusal(draft)
  }

  sales = wording.read_sales(shown.sales, draft)
  choosing.expect_well_chosen(draft, sales)
  shown.expect_proposal(draft, sales)
  @drafts[Int(adviser)] = ModelDraft { ..draft, sales }
}

// The replies to PROPOSE, SALES and REASONS.
data ProposalReplies { summary: Text, sales: Text, reasons: Text }

fn ProposalReplies.expect_refusal(self, draft: ModelDraft) {
  expect @summary.starts_with("ERR ") and @sales == "ERR state unproposed"
  if draft.can_sell_fixed() {
    expect wording.missing_names(draft).any(detail => @summary == "ERR missing {detail}")
  }
}

fn ProposalReplies.expect_proposal(self, draft: ModelDraft, sales: [ModelSale]) {
  expect @summary.lines()[1] == wording.first_line(draft, sales)
  expect @summary.lines()[2..].join("\n") == wording.mix_lines(draft, sales).join("\n")
  expect @sales == listing(sales.map(wording.sale_line))

  reasons = @reasons.lines()[1..]
  expect reasons.map(line => wording.slot_in(line))
    == draft.books.lots.keys().filter(slot => draft.books.lot(slot).left > 0).sorted()
  for line in reasons {
    slot = wording.slot_in(line)
    decision = choosing.decision(draft, sales, slot)
    expect line.starts_with(wording.reason_start(draft, slot, decision))
  }
}

// ## Commits

fn Model.commit(edit self, adviser: Adviser) {
  (reply, draft) = @send_to_draft("COMMIT {@plan_count}", adviser) else return
  sales = draft.sales else {
    expect reply == "ERR state unproposed"
    return
  }

  is_allowed = draft.shortfall(sales) == 0
    and sales.all(sale => @books.lots.get(sale.slot) == sale.lot)
    and not sales.any(sale => draft.knew_by_another_name(sale.lot.holding.account))
    and sales.all(sale => @books.may_sell(sale.slot, sale.day, draft.terms.kept))
  if not is_allowed {
    expect ["short ", "changed lot=", "restricted "].any(why => reply.starts_with("ERR {why}"))
    return
  }

  moved = sales.filter(sale => @books.kind_of(sale.lot.holding.account) != sale.kind)
  if not moved.is_empty() {
    expect moved.any(sale => reply == "ERR changed account={sale.lot.holding.account.name}")
    return
  }

  if tax_on(sales, draft.day, @books, @committed) != draft.tax(sales) {
    expect reply == "ERR changed tax"
    return
  }

  expect reply == listing([wording.plan_line(@plan_count, adviser.name, draft, sales)])
  expect @send("PLAN h {@plan_count}") == listing(sales.map(wording.sale_line))
  for sale in sales {
    left = sale.lot.left - sale.quarters
    cents_left = sale.lot.cents_left - sale.cost()
    expect left > 0 or cents_left == 0
    @books.lots[sale.slot] = Held { ..sale.lot, left, cents_left }
  }

  @committed.extend(sales)
  @drafts[Int(adviser)] = none
  @plan_count += 1
}
