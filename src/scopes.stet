// The ways to name a part of a household's holdings that mustn't be sold.
import ./lots { Lot }
import ./names { Name, Symbol }

pub const max_scopes = 1_000

pub type Scope =
  | lot(Name)
  | account(Name)
  | security(Symbol)
  | holding(account: Name, symbol: Symbol)

pub fn Scope.covers(self, name: Name, lot: Lot) -> Bool {
  // **Scopes.** A lot is covered by its own name, its account, its security, and that security in
  // that account, and by nothing else.
  claim result
    == (self == :lot(name)
      or self == :account(lot.account)
      or self == :security(lot.symbol)
      or self == :holding(lot.account, lot.symbol))

  match self {
    :lot(named) => named == name
    :account(account) => account == lot.account
    :security(symbol) => symbol == lot.symbol
    :holding(account, symbol) => account == lot.account and symbol == lot.symbol
  }
}

pub fn Scope.account_name(self) -> Name? {
  match self {
    :account(account) | :holding(account, _) => account
    :lot(_) | :security(_) => none
  }
}

// It's written as a client writes it, as in `holding:joint:VOO`.
pub Scope is Shown {
  fn text(self) -> Text {
    match self {
      :lot(name) => "lot:{name}"
      :account(account) => "account:{account}"
      :security(symbol) => "security:{symbol}"
      :holding(account, symbol) => "holding:{account}:{symbol}"
    }
  }
}

pub Scope is FromText {
  fn read(word: Str) -> Scope? {
    match word.split(':').list() {
      ["lot", name] => :lot(try Name.of(name))
      ["account", account] => :account(try Name.of(account))
      ["security", symbol] => :security(try Symbol.of(symbol))
      ["holding", account, symbol] => :holding(try Name.of(account), try Symbol.of(symbol))
      else => none
    }
  }
}

// Returns one of the scopes that covers this lot.
pub fn find_cover(scopes: Set<Scope>, name: Name, lot: Lot) -> Scope? {
  claim (result is none) == every scope in scopes { not scope.covers(name, lot) }
  claim if result is some(scope) { scopes.has(scope) and scope.covers(name, lot) }

  // Only four scopes can cover a lot, so there's no need to go through them all.
  if scopes.has(:lot(name)) { return :lot(name) }
  if scopes.has(:holding(lot.account, lot.symbol)) { return :holding(lot.account, lot.symbol) }
  if scopes.has(:security(lot.symbol)) { return :security(lot.symbol) }
  if scopes.has(:account(lot.account)) { return :account(lot.account) }
  none
}
