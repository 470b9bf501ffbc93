// The text of replies: the lines that the plain model expects, and how it reads the server's.
import ../helpers { field }
import ./books { Books, Held, Holding, Slot, Ticker }
import ./choosing { Decision }
import ./drafts { ModelDraft, ModelSale, gain_in, raised_by }

pub fn listing(lines: [Text]) -> Text { (["OK {lines.size}"] + lines).join("\n") }

pub fn dollars(cents: Int) -> Text {
  sign = if cents < 0 { "-" } else { "" }
  "{sign}{cents.abs() / 100}.{(cents.abs() % 100).zero_pad(2)}"
}

pub fn shares(quarters: Int) -> Text { "{quarters / 4}{["", ".25", ".5", ".75"][quarters % 4]}" }

// It has two decimal places, as money does.
fn percentage(portion: Int, whole: Int) -> Text {
  dollars(if whole == 0 { 0 } else { books.rounded(portion * 10_000, whole) })
}

// ## Records

pub fn security_line(records: Books, ticker: Ticker) -> Text {
  "security={ticker.symbol()} class={records.class_of(ticker).name} "
    + "group={records.group_of(ticker).symbol()}"
}

pub fn lot_line(slot: Slot, lot: Held) -> Text {
  Holding { account, ticker, bought, quarters, cents } = lot.holding
  "lot={slot} account={account.name} security={ticker.symbol()} bought={bought.text()} "
    + "shares={shares(quarters)} cost={dollars(cents)} "
    + "shares_left={shares(lot.left)} cost_left={dollars(lot.cents_left)}"
}

pub fn purchase_lines(records: Books) -> List<Text> {
  List
    .filled_by(records.purchases.size, i => {
      (account, ticker, day) = records.purchases[i]
      "purchase={i} account={account.name} security={ticker.symbol()} date={day.text()} adviser=ann"
    })
    .sorted()
}

pub fn sheltered_lines(records: Books) -> List<Text> {
  sheltered = records.kinds.filter((_, kind) => kind != :taxable)
  sheltered.map((account, kind) => "account={account.name} kind={kind.name}").sorted()
}

// ## Proposals and plans

// What the draft names and its records no longer have, as a refusal would give it.
pub fn missing_names(draft: ModelDraft) -> List<Text> {
  lots = draft.terms.kept.filter(cover => cover is :lot(_) and not draft.books.has_lot_in(cover))
  classes = draft.terms.target.keys().filter(class => not draft.books.classes.values().has(class))
  lots.map(cover => "scope={cover.text()}") + classes.map(class => "class={class.name}")
}

pub fn first_line(draft: ModelDraft, sales: [ModelSale]) -> Text {
  "amount={dollars(draft.terms.cents)} shortfall={dollars(draft.shortfall(sales))} {figures(draft, sales)}"
}

pub fn plan_line(name: Int, adviser: Str, draft: ModelDraft, sales: [ModelSale]) -> Text {
  "plan={name} date={draft.day.text()} adviser={adviser} amount={dollars(draft.terms.cents)} "
    + figures(draft, sales)
}

fn figures(draft: ModelDraft, sales: [ModelSale]) -> Text {
  tax = draft.tax(sales) else return totals(sales)
  basis = if draft.terms.is_net { "net" } else { "gross" }
  "{totals(sales)} tax={dollars(tax)} net={dollars(raised_by(sales) - tax)} raise={basis}"
}

fn totals(sales: [ModelSale]) -> Text {
  (short, long) = (gain_in(sales, "short"), gain_in(sales, "long"))
  "sales={sales.size} proceeds={dollars(raised_by(sales))} "
    + "cost={dollars(sales.sum(sale => sale.cost()))} "
    + "short_term_gain={dollars(short)} long_term_gain={dollars(long)}"
}

pub fn mix_lines(draft: ModelDraft, sales: [ModelSale]) -> List<Text> {
  lots = draft.books.lots.values()
  total = lots.sum(lot => lot.worth(lot.left))
  draft.whole_target().map((class, percent) => {
    before = draft.worth_in(class)
    after = before - draft.raised_in(sales, class)
    "class={class.name} target={percent}.00 before={percentage(before, total)} "
      + "after={percentage(after, total - raised_by(sales))} worth_after={dollars(after)}"
  })
}

pub fn sale_line(sale: ModelSale) -> Text {
  "lot={sale.slot} shares={shares(sale.quarters)} price={dollars(sale.lot.holding.ticker.price)}00 "
    + "proceeds={dollars(sale.proceeds())} cost={dollars(sale.cost())} gain={dollars(sale.gain())} "
    + "term={sale.term()}"
}

// It leaves out the scope or the purchase that a restricted lot's line goes on to name.
pub fn reason_start(draft: ModelDraft, slot: Slot, decision: Decision) -> Text {
  class = draft.class_of(draft.books.lot(slot))
  action = if decision.is_sold { "sell" } else { "hold" }
  start = "lot={slot} class={class.name} action={action} reason={decision.reason}"
  if decision.rank is some(rank) { "{start} rank={rank}" } else { start }
}

// ## Reading replies

// Takes just each sale's lot and shares from the reply to SALES, so its figures are the model's
// own.
pub fn read_sales(reply: Str, draft: ModelDraft) -> List<ModelSale> {
  reply.lines()[1..].map(line => {
    slot = slot_in(line)
    lot = draft.books.lot(slot)
    kind = draft.books.kind_of(lot.holding.account)
    ModelSale { slot, lot, kind, day: draft.day, quarters: quarters_in(line) }
  })
}

pub fn slot_in(line: Str) -> Slot {
  Slot.of(field(line, "lot").to_int() else panic("it isn't a number")) else panic("it isn't a slot")
}

fn quarters_in(line: Str) -> Int {
  count = field(line, "shares").to_float() else panic("it isn't a number")
  (count * 4.0).to_int() else panic("it's too large")
}
