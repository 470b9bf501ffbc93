// Parses a line into a request. README.md describes the commands.
import time
import ./accounts { Kind }
import ./amounts { Cash, Money, Percent, Percentage, PerShare, Price, Quantity, Shares }
import ./households { Days, WaitingPeriod, WaitingSales }
import ./lots { Lot }
import ./names { Name, Symbol }
import ./renames { Rename }
import ./replies { Rejection }
import ./scopes { Scope }
import ./taxes { Rate, Rates }
import ./terms { Adjustment, Target }

pub type Request =
  | change(household: Name, Change)
  | query(household: Name, Query)
  | draft(DraftCommand)
  | commit(plan: Name)
  | blank

// A change to a household's saved records.
pub type Change =
  | create
  | set_security(symbol: Symbol, class: Name, group: Symbol?)
  | add_lot(Name, Lot)
  | remove_lot(Name)
  | protect(Scope)
  | unprotect(Scope)
  | set_waiting_period(WaitingPeriod)
  | set_rates(Rates)
  | set_kind(account: Name, kind: Kind)
  | rename_account(Rename)
  | add_purchase(name: Name, account: Name, symbol: Symbol, day: time.Date)
  | remove_purchase(Name)

pub type Query =
  | policy
  | securities(after: Symbol?)
  | lots(after: Name?)
  | purchases(after: Name?)
  | plans(after: Name?)
  | plan(Name, after: Name?)

pub type DraftCommand =
  | begin(household: Name, day: time.Date)
  | abort
  | refresh
  | adjust(Adjustment)
  | propose
  | sales(after: Name?)
  | reasons(after: Name?)
  | savepoint(Name)
  | rollback(Name)
  | release(Name)

table Verb   | arguments: Str {
  household  | "name"
  security   | "household symbol class [group]"
  securities | "household [after]"
  lot        | "household name account symbol date shares cost"
  unlot      | "household name"
  lots       | "household [after]"
  protect    | "household scope"
  unprotect  | "household scope"
  policy     | "household"
  wait       | "household days losses|everything"
  rates      | "household short long withdrawal"
  account    | "household name taxable|deferred|exempt"
  rename     | "household old new"
  buy        | "household name account symbol date"
  unbuy      | "household name"
  purchases  | "household [after]"
  begin      | "household date"
  abort      | ""
  refresh    | ""
  price      | "symbol price"
  raise      | "amount [net]"
  target     | "class:percent ..."
  keep       | "scope"
  unkeep     | "scope"
  sell       | "lot shares"
  unsell     | "lot"
  propose    | ""
  sales      | "[after]"
  reasons    | "[after]"
  savepoint  | "name"
  rollback   | "savepoint"
  release    | "savepoint"
  commit     | "name"
  plans      | "household [after]"
  plan       | "household name [after]"
}

// Reads `AUTH token`, which has to be a connection's first line.
pub fn parse_token(line: [u8]) -> Text? {
  [verb, token] = (try line.utf8()).words().list() else return none
  if verb.equals_no_case_ascii("auth") { token } else { none }
}

pub fn parse(line: [u8]) -> Request {
  // An unknown command closes the connection, and so loses the draft. Spaces alone never do that.
  claim if fails {
    any byte in line { byte != ' ' }
  }

  claim if succeeds {
    (result is :blank) == every byte in line { byte == ' ' }
  }

  if line.all(byte => byte == ' ') { return :blank }
  text = line.utf8() else fail Rejection(:unknown, "command")
  words = text.words().list()
  verb = parse_verb(words.first() else "") else fail Rejection(:unknown, "command")
  match (verb, words[1..]) {
    (:household, [name]) => :change(parse_name(name), :create)
    (:security, [household, symbol, class]) => parse_security(household, symbol, class, none)
    (:security, [household, symbol, class, group]) =>
      parse_security(household, symbol, class, group)
    (:securities, [household]) => :query(parse_name(household), :securities(none))
    (:securities, [household, after]) =>
      :query(parse_name(household), :securities(parse_symbol(after)))
    (:lot, [household, name, account, symbol, bought, shares, cost]) => {
      lot = Lot(
        parse_name(account),
        parse_symbol(symbol),
        parse_date(bought),
        parse_shares(shares),
        parse_cash(cost),
      )
      :change(parse_name(household), :add_lot(parse_name(name), lot))
    }
    (:unlot, [household, name]) => :change(parse_name(household), :remove_lot(parse_name(name)))
    (:lots, [household]) => :query(parse_name(household), :lots(none))
    (:lots, [household, after]) => :query(parse_name(household), :lots(parse_name(after)))
    (:protect, [household, scope]) => :change(parse_name(household), :protect(parse_scope(scope)))
    (:unprotect, [household, scope]) =>
      :change(parse_name(household), :unprotect(parse_scope(scope)))
    (:policy, [household]) => :query(parse_name(household), :policy)
    (:wait, [household, days, sales]) =>
      :change(parse_name(household), :set_waiting_period(parse_waiting_period(days, sales)))
    (:rates, [household, short, long, withdrawal]) =>
      :change(parse_name(household), :set_rates(parse_rates(short, long, withdrawal)))
    (:account, [household, name, kind]) =>
      :change(parse_name(household), :set_kind(parse_name(name), parse_kind(kind)))
    (:rename, [household, from, to]) => :change(
      parse_name(household),
      :rename_account(Rename { from: parse_name(from), to: parse_name(to) }),
    )
    (:buy, [household, name, account, symbol, day]) => :change(
      parse_name(household),
      :add_purchase(parse_name(name), parse_name(account), parse_symbol(symbol), parse_date(day)),
    )
    (:unbuy, [household, name]) =>
      :change(parse_name(household), :remove_purchase(parse_name(name)))
    (:purchases, [household]) => :query(parse_name(household), :purchases(none))
    (:purchases, [household, after]) => :query(parse_name(household), :purchases(parse_name(after)))
    (:begin, [household, day]) => :draft(:begin(parse_name(household), parse_date(day)))
    (:abort, []) => :draft(:abort)
    (:refresh, []) => :draft(:refresh)
    (:price, [symbol, price]) =>
      :draft(:adjust(:pin_price(parse_symbol(symbol), parse_price(price))))
    (:raise, [amount]) => :draft(:adjust(:raise(parse_cash(amount), :gross)))
    (:raise, [amount, "net"]) => :draft(:adjust(:raise(parse_cash(amount), :net)))
    (:target, [_, ..]) => :draft(:adjust(:target(parse_target(words[1..]))))
    (:keep, [scope]) => :draft(:adjust(:keep(parse_scope(scope))))
    (:unkeep, [scope]) => :draft(:adjust(:unkeep(parse_scope(scope))))
    (:sell, [lot, shares]) => :draft(:adjust(:sell(parse_name(lot), parse_shares(shares))))
    (:unsell, [lot]) => :draft(:adjust(:unsell(parse_name(lot))))
    (:propose, []) => :draft(:propose)
    (:sales, []) => :draft(:sales(none))
    (:sales, [after]) => :draft(:sales(parse_name(after)))
    (:reasons, []) => :draft(:reasons(none))
    (:reasons, [after]) => :draft(:reasons(parse_name(after)))
    (:savepoint, [name]) => :draft(:savepoint(parse_name(name)))
    (:rollback, [name]) => :draft(:rollback(parse_name(name)))
    (:release, [name]) => :draft(:release(parse_name(name)))
    (:commit, [name]) => :commit(parse_name(name))
    (:plans, [household]) => :query(parse_name(household), :plans(none))
    (:plans, [household, after]) => :query(parse_name(household), :plans(parse_name(after)))
    (:plan, [household, name]) => :query(parse_name(household), :plan(parse_name(name), none))
    (:plan, [household, name, after]) =>
      :query(parse_name(household), :plan(parse_name(name), parse_name(after)))
    else => fail Rejection(:usage, "{verb.name.upper_ascii()} {verb.arguments}".trim_end())
  }
}

fn parse_security(household: Str, symbol: Str, class: Str, group: Str?) -> Request {
  class_name = parse_name(class)
  given: Symbol? = if group is some(word) { parse_symbol(word) } else { none }
  :change(parse_name(household), :set_security(parse_symbol(symbol), class_name, given))
}

fn parse_waiting_period(days: Str, sales: Str) -> WaitingPeriod {
  number = days.parse_digits(10) else fail Rejection(:bad, "days")
  WaitingPeriod {
    days: Days.of(number) else fail Rejection(:bad, "days"),
    applies_to: WaitingSales.from_name(sales) else fail Rejection(:bad, "sales"),
  }
}

fn parse_rates(short: Str, long: Str, withdrawal: Str) -> Rates {
  Rates { short: parse_rate(short), long: parse_rate(long), withdrawal: parse_rate(withdrawal) }
}

// Each class is named once, and the percents add up to 100.
fn parse_target(words: [Str]) -> Target {
  var target: Target = Map(), total: Percentage = 0
  for word in words {
    (class, number) = word.cut(':')
    percent = parse_percent(number else fail Rejection(:bad, "target"))
    target[parse_name(class)] = percent
    total += percent
  }

  if target.size != words.size or total != 100 { fail Rejection(:bad, "target") }
  target
}

// ## Words

fn parse_verb(word: Str) -> Verb? { Verb.from_name(word.lower_ascii()) }

fn parse_name(word: Str) -> Name { Name.of(word) else fail Rejection(:bad, "name") }

fn parse_symbol(word: Str) -> Symbol { Symbol.of(word) else fail Rejection(:bad, "symbol") }

fn parse_scope(word: Str) -> Scope { Scope.read(word) else fail Rejection(:bad, "scope") }

fn parse_kind(word: Str) -> Kind { Kind.from_name(word) else fail Rejection(:bad, "kind") }

fn parse_date(word: Str) -> time.Date { time.Date.read(word) else fail Rejection(:bad, "date") }

fn parse_shares(word: Str) -> Shares {
  number = Quantity.read(word) else fail Rejection(:bad, "shares")
  if number == 0 { fail Rejection(:bad, "shares") }
  Shares.of(number) else fail Rejection(:bad, "shares")
}

fn parse_cash(word: Str) -> Cash {
  number = Money.read(word) else fail Rejection(:bad, "money")
  Cash.of(number) else fail Rejection(:bad, "money")
}

fn parse_price(word: Str) -> Price {
  number = PerShare.read(word) else fail Rejection(:bad, "price")
  Price.of(number) else fail Rejection(:bad, "price")
}

fn parse_percent(word: Str) -> Percent {
  number = Percentage.read(word) else fail Rejection(:bad, "percent")
  Percent.of(number) else fail Rejection(:bad, "percent")
}

fn parse_rate(word: Str) -> Rate {
  number = Percentage.read(word) else fail Rejection(:bad, "rate")
  Rate.of(number) else fail Rejection(:bad, "rate")
}
