// The plain model's records and restrictions, in whole numbers. Money is in cents, shares are in
// quarters, and days count from 2027-01-07.
import ../helpers { date }

// These are in the order of their names.
pub type Class = bonds | equity | gold | stocks

pub table Ticker | first_class: Class | price: Int {
  a              | :stocks            | 1_000
  b              | :stocks            | 333
  c              | :bonds             | 50
  d              | :gold              | 7
}

// No leap day falls between these.
pub table Day | offset: Int {
  long_ago    | -400
  over_a_year | -366
  a_year      | -365
  before      | -31
  first       | -30
  same        | 0
  last        | 30
  after       | 31
}

pub type Account = own | ira | roth | spare
pub type Kind = taxable | deferred | exempt
pub type Slot = Int where 0 <= it < 6  // a lot's name
pub type Quarters = Int where 1 <= it <= 160

pub data Holding { account: Account, ticker: Ticker, bought: Day, quarters: Quarters, cents: u16 }
pub data Held { holding: Holding, left: Int, cents_left: Int }
pub type Cover = lot(Slot) | account(Account) | security(Ticker) | holding(Account, Ticker)

pub type Rate = Int where 0 <= it <= 7_000  // in hundredths of a percent
pub data Rates { short: Rate, long: Rate, withdrawal: Rate }

pub data Books {
  classes: Map<Ticker, Class> = Map(),
  groups: Map<Ticker, Ticker> = Map(),  // the last that was given for each security
  lots: Map<Slot, Held> = Map(),
  protected: Set<Cover> = Set(),
  purchases: List<(Account, Ticker, Day)> = [],
  kinds: Map<Account, Kind> = Map(),  // the last that was given for each account
  rates: Rates? = none,
  days: Int = 30,
  waits_for_everything: Bool = false,
}

// ## The rules

// Half a cent rounds up.
pub fn rounded(numerator: Int, denominator: Int) -> Int {
  (2 * numerator + denominator) / (2 * denominator)
}

pub fn Held.worth(self, quarters: Int) -> Int { rounded(quarters * @holding.ticker.price, 4) }

// After any sale, all the shares sold so far bear their proportion of the original cost.
pub fn Held.cost(self, quarters: Int) -> Int {
  sold = @holding.quarters - @left + quarters
  rounded(sold * @holding.cents, @holding.quarters) - (@holding.cents - @cents_left)
}

pub fn Holding.is_long(self, day: Day) -> Bool { day.offset - @bought.offset > 365 }

// It's positive if this lot has the more cost for each dollar that it's worth, and 0 in a tie.
pub fn Holding.cost_lead(self, other: Holding) -> Int {
  Int(@cents) * other.quarters * other.ticker.price - Int(other.cents) * @quarters * @ticker.price
}

// 2027 begins six days before day 0.
pub fn Day.year(self) -> Int { 2027 + (@offset + 6).floor_div(365) }

// It's in ten-thousandths of a cent.
pub fn Rates.tax_on(self, short: Int, long: Int) -> Int {
  offset = if short.sign() == -long.sign() { min(short.abs(), long.abs()) } else { 0 }
  max(short - offset, 0) * @short + max(long - offset, 0) * @long
}

pub fn Books.lot(self, slot: Slot) -> Held { @lots.get(slot) else panic("there's no such lot") }

pub fn Books.class_of(self, ticker: Ticker) -> Class {
  @classes.get(ticker) else panic("that security isn't listed")
}

pub fn Books.group_of(self, ticker: Ticker) -> Ticker { @groups.get(ticker) else ticker }

// A SECURITY with this group is refused if there are any, and the refusal names one of them.
pub fn Books.securities_in_the_way(self, ticker: Ticker, group: Ticker?) -> List<Ticker> {
  given = group else return []
  if given == ticker or given == @group_of(ticker) { return [] }
  if @group_of(given) != given { return [given] }
  Ticker.all.filter(other => other != ticker and @group_of(other) == ticker)
}

pub fn Books.kind_of(self, account: Account) -> Kind { @kinds.get(account) else :taxable }

// It's positive if the first lot has the less tax for each dollar, and 0 in a tie.
pub fn Books.tax_lead(self, day: Day, lot: Holding, other: Holding) -> Int {
  @tax_on_all(day, other) * lot.quarters * lot.ticker.price
    - @tax_on_all(day, lot) * other.quarters * other.ticker.price
}

fn Books.tax_on_all(self, day: Day, lot: Holding) -> Int {
  rates = @rates else return 0
  if @kind_of(lot.account) != :taxable { return 0 }
  rate = if lot.is_long(day) { rates.long } else { rates.short }
  (lot.quarters * lot.ticker.price - 4 * Int(lot.cents)) * rate
}

fn Cover.takes_in(self, slot: Slot, lot: Held) -> Bool {
  match self {
    :lot(named) => named == slot
    :account(account) => account == lot.holding.account
    :security(ticker) => ticker == lot.holding.ticker
    :holding(account, ticker) => account == lot.holding.account and ticker == lot.holding.ticker
  }
}

pub fn Cover.names(self, account: Account) -> Bool {
  self == :account(account) or (self is :holding(named, _) and named == account)
}

pub fn Books.has_lot_in(self, cover: Cover) -> Bool {
  @lots.any((slot, lot) => cover.takes_in(slot, lot))
}

pub fn Books.must_wait(self, lot: Holding, sold: Day, ticker: Ticker, bought: Day) -> Bool {
  is_loss = rounded(lot.quarters * lot.ticker.price, 4) < lot.cents
  (is_loss or @waits_for_everything)
    and @group_of(ticker) == @group_of(lot.ticker)
    and (sold.offset - bought.offset).abs() <= @days
}

pub fn Books.may_sell(self, slot: Slot, day: Day, kept: Set<Cover>) -> Bool {
  @obstacle(slot, day, kept) is none
}

// Returns the word that REASONS has for it.
pub fn Books.obstacle(self, slot: Slot, day: Day, kept: Set<Cover>) -> Text? {
  lot = @lot(slot)
  if @protected.any(cover => cover.takes_in(slot, lot)) { return "protected" }
  if kept.any(cover => cover.takes_in(slot, lot)) { return "kept" }
  if lot.holding.bought.offset > day.offset { return "unbought" }

  var others = @purchases.map(((_, ticker, planned)) => (ticker, planned))
  for other_slot, other in @lots {
    if other_slot != slot { others.push((other.holding.ticker, other.holding.bought)) }
  }

  if others.any(((ticker, bought)) => @must_wait(lot.holding, day, ticker, bought)) {
    return "waiting"
  }

  none
}

pub fn Books.is_in_use(self, account: Account) -> Bool {
  @has_lot_in(:account(account))
    or @purchases.any(purchase => purchase.0 == account)
    or @kind_of(account) != :taxable
}

pub fn Books.rename(edit self, from: Account, to: Account) {
  for _, edit lot in @lots {
    if lot.holding.account == from { lot.holding.account = to }
  }

  for edit purchase in @purchases {
    if purchase.0 == from { purchase.0 = to }
  }

  @kinds[to] = @kind_of(from)
  @kinds[from] = :taxable
  rename_covers(edit @protected, from, to)
}

pub fn rename_covers(edit covers: Set<Cover>, from: Account, to: Account) {
  covers = Set.of(covers.map(cover => match cover {
    :account(account) if account == from => Cover.account(to)
    :holding(account, ticker) if account == from => Cover.holding(to, ticker)
    else => cover
  }))
}

// ## The protocol's words

pub fn Ticker.symbol(self) -> Text { @name.upper_ascii() }

pub fn Day.text(self) -> Text {
  "{date("2027-01-07").plus_days(@offset) else panic("it's in range")}"
}

pub fn Cover.text(self) -> Text {
  match self {
    :lot(slot) => "lot:{slot}"
    :account(account) => "account:{account.name}"
    :security(ticker) => "security:{ticker.symbol()}"
    :holding(account, ticker) => "holding:{account.name}:{ticker.symbol()}"
  }
}
