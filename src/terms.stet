// What an adviser states in a draft.
import time
import ./amounts { Cash, Percent, Price, Shares }
import ./households { Household }
import ./names { Name, Symbol }
import ./replies { Rejection }
import ./restrictions { Restrictions }
import ./scopes { Scope }

// Each asset class's part of the household's worth. A class that's left out has a target of 0.
pub type Target = Map<Name, Percent>

// Whether an amount is before or after tax.
pub type Basis = gross | net

pub data Terms {
  day: time.Date,  // of the sales
  prices: Map<Symbol, Price> = Map(),
  amount: Cash? = none,
  basis: Basis = :gross,
  target: Target? = none,
  kept: Set<Scope> = Set(),
  fixed: Map<Name, Shares> = Map(),  // the lots for which the adviser has chosen how much to sell
}

pub fn Terms.price_of(self, symbol: Symbol) -> Price {
  @prices.get(symbol) else fail Rejection(:incomplete, "price={symbol}")
}

// The records have each lot that's kept by its name, and a security in each class that the target
// names, even at 0 percent.
pub spec fn has_all_names(household: Household, terms: Terms) -> Bool {
  (every name: Name { not terms.kept.has(:lot(name)) or household.lots.has(name) })
    and if terms.target is some(target) {
      every class, _ in target {
        any _, security in household.securities { security.class == class }
      }
    }
}

// A name is checked when it's given, but a refresh or a rollback can leave it naming nothing.
pub fn Terms.check_names(self, household: Household) {
  claim succeeds == has_all_names(household, self)

  for scope in @kept {
    if scope is :lot(name) and not household.lots.has(name) {
      fail Rejection(:missing, "scope={scope}")
    }
  }

  if @target is some(target) { check_classes(target, household) }
}

fn check_classes(target: Target, household: Household) {
  known = Set.of(household.securities.map((_, security) => security.class))
  for class, _ in target {
    if not known.has(class) { fail Rejection(:missing, "class={class}") }
  }
}

pub type Adjustment =
  | pin_price(Symbol, Price)
  | raise(Cash, Basis)
  | target(Target)
  | keep(Scope)
  | unkeep(Scope)
  | sell(Name, Shares)
  | unsell(Name)

// The adjustment has been made as it was given, and nothing else has changed.
pub spec fn is_adjusted(before: Terms, after: Terms, adjustment: Adjustment) -> Bool {
  match adjustment {
    :pin_price(symbol, price) => identical(after, Terms { ..before, prices: after.prices })
      and every other: Symbol {
        after.prices.get(other)
          == if other == symbol { some(price) } else { before.prices.get(other) }
      }
    :raise(amount, basis) => identical(after, Terms { ..before, amount, basis })
    :target(target) => identical(after, Terms { ..before, target })
    :keep(scope) => has_set_kept(before, after, scope, true)
    :unkeep(scope) => has_set_kept(before, after, scope, false)
    :sell(name, shares) => has_set_fixed(before, after, name, shares)
    :unsell(name) => has_set_fixed(before, after, name, none)
  }
}

spec fn has_set_kept(before: Terms, after: Terms, scope: Scope, is_kept: Bool) -> Bool {
  identical(after, Terms { ..before, kept: after.kept })
    and after.kept.has(scope) == is_kept
    and every other: Scope {
      other == scope or after.kept.has(other) == before.kept.has(other)
    }
}

spec fn has_set_fixed(before: Terms, after: Terms, name: Name, shares: Shares?) -> Bool {
  identical(after, Terms { ..before, fixed: after.fixed })
    and after.fixed.get(name) == shares
    and every other: Name {
      other == name or after.fixed.get(other) == before.fixed.get(other)
    }
}

// Every name is checked against the household, so that a misspelled one isn't silently ignored.
pub fn Terms.adjust(edit self, adjustment: Adjustment, household: Household) {
  claim if succeeds { is_adjusted(old self, self, adjustment) }
  claim if fails { identical(self, old self) }

  // **Pinned prices.** No adjustment moves a price that has been given.
  claim every symbol, price in old @prices { @prices.get(symbol) == price }

  match adjustment {
    :pin_price(symbol, price) => {
      if not household.securities.has(symbol) { fail Rejection(:missing, "security={symbol}") }
      if @prices.get(symbol) is some(pinned) and pinned != price {
        fail Rejection(:pinned, "security={symbol}")
      }

      @prices[symbol] = price
    }
    :raise(amount, basis) => (@amount, @basis) = (amount, basis)
    :target(target) => {
      check_classes(target, household)
      @target = target
    }
    :keep(scope) => {
      if not household.lots.any((name, lot) => scope.covers(name, lot)) {
        fail Rejection(:missing, "scope={scope}")
      }

      if @kept.size >= scopes.max_scopes and not @kept.has(scope) {
        fail Rejection(:full, "scopes")
      }

      @kept.add(scope)
    }
    :unkeep(scope) => {
      if not @kept.has(scope) { fail Rejection(:missing, "scope={scope}") }
      @kept.swap_remove(scope)
    }
    :sell(name, shares) => {
      price = @price_of(household.lot(name).symbol)
      _ = Restrictions(household, @kept, @day).checked_sale(name, shares, price)
      @fixed[name] = shares
    }
    :unsell(name) => {
      if not @fixed.has(name) { fail Rejection(:missing, "sale={name}") }
      @fixed.swap_remove(name)
    }
  }
}
