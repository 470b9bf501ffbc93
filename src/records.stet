// Carries out the requests that change or list a household's saved records.
import server/store
import ./households { Purchase, listed_group }
import ./names { Name, Symbol }
import ./protocol { Change, Query }
import ./renames { Rename, scope_after }
import ./replies { Rejection, Reply }
import ./scopes { Scope }
import ./state { State, is_account_renamed }
import ./views

pub fn apply(edit state: State, adviser: Str, household: Name, change: Change) -> Reply {
  // A BUY is accepted only if it's clear of the committed sales, and is saved as it was given.
  claim if succeeds and change is :add_purchase(name, account, symbol, day) {
    (old state).is_clear_of_sales(household, symbol, day)
      and state.purchases.row((household, name)) == Purchase { account, symbol, day, adviser }
  }

  // A LOT is saved as it was given, and gets a warning exactly when it isn't clear of them.
  claim if succeeds and change is :add_lot(name, lot) {
    state.lots.row((household, name)) == lot
      and result.lines.is_empty() == state.is_clear_of_sales(household, lot.symbol, lot.bought)
  }

  // This says all that a RENAME does, so the claims below leave one out where it changes a name.
  claim if succeeds and change is :rename_account(rename) {
    is_account_renamed(old state, state, household, rename)
  }

  // **A protection stays with its account.** Undoing a RENAME would put it back as it was, and
  // meanwhile it covers just the lots that it did.
  claim if succeeds and change is :rename_account(rename) {
    every scope: Scope {
      if (old state).has_protection(household, scope) {
        state.has_protection(household, scope_after([rename], scope))
          and scope_after(
            [Rename { from: rename.to, to: rename.from }],
            scope_after([rename], scope),
          ) == scope
          and every name: Name {
            if (old state).lots.row((household, name)) is some(was) {
              state.lots.row((household, name)) is some(lot)
                and scope_after([rename], scope).covers(name, lot) == scope.covers(name, was)
            }
          }
      }
    }
  }

  claim change is :rename_account(_) or identical(state.renames, (old state).renames)

  // **Restrictions last.** A protection holds from its PROTECT until its own UNPROTECT, and a
  // planned purchase until its own UNBUY.
  claim if succeeds and change is :protect(scope) { state.has_protection(household, scope) }
  claim every owner: Name {
    every scope: Scope {
      if (old state).has_protection(owner, scope) {
        state.has_protection(owner, scope)
          or (owner == household and change == :unprotect(scope))
          or (succeeds and change is :rename_account(_))
      }
    }
  }

  claim every key: (Name, Name) {
    if (old state).purchases.row(key) is some(planned) {
      state.purchases.row(key) == planned
        or (key.0 == household and change == :remove_purchase(key.1))
        or (succeeds and change is :rename_account(_))
    }
  }

  // **What a sale has to wait for.** The waiting period, the groups and the lots are as their own
  // commands last left them.
  claim if succeeds and change is :set_waiting_period(waiting) {
    state.waiting_period(household) == waiting
  }

  claim every owner: Name {
    if (old state).waiting_period(owner) is some(waiting) {
      state.waiting_period(owner) == waiting
        or (owner == household and change is :set_waiting_period(_))
    }
  }

  claim if succeeds and change is :set_security(symbol, class, group) {
    state.securities.row((household, symbol)) is some(security)
      and security.class == class
      and (group is none or group == security.group)
  }

  claim every key: (Name, Symbol) {
    state.securities.row(key) == (old state).securities.row(key)
      or (change is :set_security(symbol, _, _) and key == (household, symbol))
  }

  // A security's group changes only when one is given for it. Until then it's its own symbol.
  claim every key: (Name, Symbol) {
    listed_group(key.1, state.securities.row(key))
        == listed_group(key.1, (old state).securities.row(key))
      or (change is :set_security(symbol, _, some(_)) and key == (household, symbol))
  }

  // **A group that's named after a security includes it.** Older records may break that rule, but
  // no request puts a security in such a group, or makes its group into one.
  claim every key: (Name, Symbol) {
    if state.securities.row(key) is some(security) and state.is_misnamed(key.0, security.group) {
      (old state).securities.row(key)?.group == security.group
        and (old state).is_misnamed(key.0, security.group)
    }
  }

  claim every key: (Name, Name) {
    if (old state).lots.row(key) is some(lot) {
      state.lots.row(key) == lot
        or (key.0 == household and change == :remove_lot(key.1) and lot.sold == 0)
        or (succeeds and change is :rename_account(_))
    }
  }

  // **A lot that's protected by its name stays.** Any other that's unsold can be removed.
  claim every key: (Name, Name) {
    if (old state).has_protection(key.0, :lot(key.1)) and (old state).lots.row(key) is some(lot) {
      state.lots.row(key) == lot
        or (change is :rename_account(rename)
          and state.lots.row(key) == lot.with_account(rename.to))
    }
  }

  claim if change is :remove_lot(name) and (old state).waiting_period(household) is not none {
    succeeds
      == ((old state).lots.row((household, name))?.sold == 0
        and not (old state).has_protection(household, :lot(name)))
  }

  // **Rates** are as the household's last RATES gave them.
  claim if succeeds and change is :set_rates(rates) { state.rates.row(household) == rates }
  claim every owner: Name {
    state.rates.row(owner) == (old state).rates.row(owner)
      or (owner == household and change is :set_rates(_))
  }

  // **An account's kind** is as its last ACCOUNT gave it, even once its lots have gone.
  claim if succeeds and change is :set_kind(account, kind) {
    state.kind_of(household, account) == kind
  }

  claim every key: (Name, Name) {
    state.sheltered.row(key) == (old state).sheltered.row(key)
      or (change is :set_kind(account, _) and key == (household, account))
      or (succeeds and change is :rename_account(_))
  }

  if change is not :create { state.check_household(household) }
  match change {
    :create => state.add_household(household)
    :set_security(symbol, class, group) => state.set_security(household, symbol, class, group)
    :add_lot(name, lot) => {
      state.add_lot(household, name, lot)

      // A lot has already been bought, so unlike a planned purchase it can't be refused.
      if state.sale_near(household, lot.symbol, lot.bought) is some(sale) {
        return Reply { lines: ["warning=waiting {sale.describe()}"] }
      }
    }
    :remove_lot(name) => state.remove_lot(household, name)
    :protect(scope) => state.protect(household, scope)
    :unprotect(scope) => state.unprotect(household, scope)
    :set_waiting_period(waiting) => state.set_waiting_period(household, waiting)
    :set_rates(rates) => state.set_rates(household, rates)
    :set_kind(account, kind) => state.set_kind(household, account, kind)
    :rename_account(rename) => state.rename_account(household, rename)
    :add_purchase(name, account, symbol, day) =>
      state.add_purchase(household, name, Purchase { account, symbol, day, adviser })
    :remove_purchase(name) => state.remove_purchase(household, name)
  }

  Reply {}
}

pub fn answer(state: State, household: Name, query: Query) -> Reply {
  state.check_household(household)
  match query {
    :policy => Reply {
      lines: views.policy(
        state.policy(household),
        state.rates.get(household),
        state.sheltered_accounts(household),
      ),
    }
    :securities(after) => list(state.securities, household, after, views.security)
    :lots(after) => list(state.lots, household, after, views.lot)
    :purchases(after) => list(state.purchases, household, after, views.purchase)
    :plans(after) => list(state.plans, household, after, views.plan)
    :plan(name, after) => list_sales(state, household, name, after)
  }
}

fn list_sales(state: State, household: Name, plan: Name, after: Name?) -> Reply {
  if not state.plans.has((household, plan)) { fail Rejection(:missing, "plan={plan}") }
  walk = state.sales.all().under((household, plan)).after(after.map(lot => (household, plan, lot)))
  replies.page(
    walk.limit(replies.page_size + 1).map(row => (row.key().2, row.value().sale)),
    views.sale,
  )
}

// Returns a page of one household's rows.
fn list<K: store.SavedKey + Shown, V: Copy + Owned>(
  rows: store.Table<(Name, K), V>,
  household: Name,
  after: K?,
  to_line: fn(K, V) -> Text,
) -> Reply {
  walk = rows.all().under(household).after(after.map(key => (household, key)))
  replies.page(walk.limit(replies.page_size + 1).map(row => (row.key().1, row.value())), to_line)
}
