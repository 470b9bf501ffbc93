// The saved records. Each method that edits them runs inside a change, which is discarded if the
// method fails.
import time
import server/saved_state
import server/store
import ./accounts { Kind, Shelter }
import ./drafts { Draft }
import ./households {
  Household, Policy, Purchase, Security, WaitingPeriod, is_within, listed_group, must_wait,
}
import ./lots { Lot, Sale }
import ./names { Name, Symbol }
import ./plans { Plan }
import ./renames { NewNames, Rename, is_name_taken, name_after }
import ./replies { Rejection }
import ./restrictions { Obstacle, is_outside }
import ./scopes { Scope }
import ./taxes { Rates, TaxYear }

const max_households = 100_000

// These quotas are for each household.
const max_securities = 2_000
const max_lots = 10_000
const max_purchases = 10_000
const max_sheltered_accounts = 1_000
const max_plans = 10_000
const max_sales = 100_000

pub type Lots = store.Table<(Name, Name), Lot>
type Purchases = store.Table<(Name, Name), Purchase>
type Sales = store.Table<(Name, Name, Name), CommittedSale>

// `lot` is the key of the lot that the shares came from.
pub data CommittedSale { lot: (Name, Name), sale: Sale }

// Every key begins with the household's name. A sale's goes on with its plan's and then its lot's.
pub type State {
  households: store.Table<Name, Policy> = store.Table(),
  pub readonly securities: store.Table<(Name, Symbol), Security> = store.Table(),
  pub readonly lots: Lots = store.Table(),
  pub readonly purchases: store.Table<(Name, Name), Purchase> = store.Table(),
  pub readonly plans: store.Table<(Name, Name), Plan> = store.Table(),
  pub readonly sales: store.Table<(Name, Name, Name), CommittedSale> = store.Table(),
  pub readonly rates: store.Table<Name, Rates> = store.Table(),
  pub readonly sheltered: store.Table<(Name, Name), Shelter> = store.Table(),  // by account

  // Each household's renames, numbered from 0. Only open drafts need them, so they aren't saved.
  pub readonly renames: store.Table<(Name, Int), Rename, store.Unsaved> = store.Table(),
}

pub State is store.Tables

pub const database = saved_state.Database<State>.new()

pub fn State.new() -> State { State {} }

pub State is saved_state.Stored {
  // This runs after every change, and nothing is saved if a rule is broken.
  fn rules(before: State, after: State, edit tx: saved_state.Tx) {
    plans_are_fixed = after.plans.all_old_rows(before.plans, _ => false)
      and after.sales.all_old_rows(before.sales, _ => false)
    kept_plans = tx.keeps_rule("a committed plan is never changed or removed", plans_are_fixed)
    proved require kept_plans

    shares_match = sales_match_lots(before, after, sale => sale.shares.units, lot => lot.sold.units)
    tx.guard_rule("a lot's sales add up to its sold shares", shares_match)

    costs_match = sales_match_lots(
      before,
      after,
      sale => sale.cost.units,
      lot => (lot.cost - lot.cost_left()).units,
    )
    tx.guard_rule("a lot's sales and its remaining shares add up to its cost", costs_match)

    protections_hold =
      after.sales.all_new_values(before.sales, row => row.lot, key => not before.is_protected(key))
    kept_protections = tx.keeps_rule("no sale is from a protected lot", protections_hold)
    proved require kept_protections
  }
}

fn sales_match_lots(
  before: State,
  after: State,
  of_sale: fn(Sale) -> Int,
  of_lot: fn(Lot) -> Int,
) -> Bool {
  after.sales.totals_match(
    before.sales,
    row => row.lot,
    row => of_sale(row.sale),
    after.lots,
    before.lots,
    of_lot,
  )
}

fn State.is_protected(self, key: (Name, Name)) -> Bool {
  (household, name) = key
  @households.get(household) is some(policy)
    and @lots.get(key) is some(lot)
    and scopes.find_cover(policy.protected, name, lot) is not none
}

// ## Households

pub fn State.policy(self, household: Name) -> Policy {
  @households.get(household) else fail Rejection(:missing, "household={household}")
}

pub fn State.check_household(self, household: Name) { _ = @policy(household) }

pub fn State.snapshot(self, household: Name, day: time.Date) -> Household {
  claim succeeds == (@households.row(household) is not none)

  // It has all of that household's records and nobody else's, so a check of it misses nothing.
  claim if succeeds {
    @households.row(household) == result.policy
      and (every symbol: Symbol {
        result.securities.get(symbol) == @securities.row((household, symbol))
      })
      and (every name: Name { result.lots.get(name) == @lots.row((household, name)) })
      and (every name: Name {
        result.purchases.get(name) == @purchases.row((household, name))
      })
      and (every account: Name {
        result.sheltered.get(account) == @sheltered.row((household, account))
      })
  }

  claim if succeeds { @is_tax_year(household, day.year, result.tax_year) }
  claim if succeeds { result.rename_count == @renames.count_in(:under(household)) }

  Household {
    policy: @policy(household),
    securities: rows_of(@securities, household),
    lots: rows_of(@lots, household),
    purchases: rows_of(@purchases, household),
    sheltered: @sheltered_accounts(household),
    tax_year: @tax_year(household, day.year),
    rename_count: @renames.count_under(household),
  }
}

fn rows_of<K: store.SavedKey + Key, V: Copy + Owned>(
  rows: store.Table<(Name, K), V>,
  household: Name,
) -> Map<K, V> {
  Map.of(rows.all().under(household).to_list(), ((key, row)) => (key.1, row))
}

pub fn State.add_household(edit self, household: Name) {
  if @households.has(household) { fail Rejection(:exists, "household={household}") }
  if @households.size() >= max_households { fail Rejection(:full, "households") }
  @households.insert(household, Policy {})
}

pub spec fn State.waiting_period(self, household: Name) -> WaitingPeriod? {
  @households.row(household)?.waiting
}

pub fn State.set_waiting_period(edit self, household: Name, waiting: WaitingPeriod) {
  @households.put(household, Policy { ..@policy(household), waiting })
}

pub spec fn State.has_protection(self, household: Name, scope: Scope) -> Bool {
  @households.row(household) is some(policy) and policy.protected.has(scope)
}

// A scope has to cover some lot, or a misspelled name would seem to protect what it doesn't.
pub fn State.protect(edit self, household: Name, scope: Scope) {
  covers_a_lot = @lots.all().under(household).any(row => scope.covers(row.key().1, row.value()))
  if not covers_a_lot { fail Rejection(:missing, "scope={scope}") }

  var policy = @policy(household)
  policy.protected.add(scope)
  if policy.protected.size > scopes.max_scopes { fail Rejection(:full, "scopes") }
  @households.put(household, policy)
}

pub fn State.unprotect(edit self, household: Name, scope: Scope) {
  var policy = @policy(household)
  if not policy.protected.has(scope) { fail Rejection(:missing, "scope={scope}") }
  policy.protected.retain(other => other != scope)
  @households.put(household, policy)
}

// ## Tax

pub fn State.set_rates(edit self, household: Name, rates: Rates) { @rates.put(household, rates) }

// It has the household's rates, and the gains of all of its plans in that year and no others.
spec fn State.is_tax_year(self, household: Name, year: Int, found: TaxYear?) -> Bool {
  committed = @plans.all().under(household).to_list()
  found?.rates == @rates.row(household)
    and if found is some(gains) {
      gains.short_term_gain == committed.sum(((_, plan)) => if plan.day.year == year {
        plan.totals.short_term_gain.units
      } else {
        0
      })
        and gains.long_term_gain == committed.sum(((_, plan)) => if plan.day.year == year {
          plan.totals.long_term_gain.units
        } else {
          0
        })
    }
}

fn State.tax_year(self, household: Name, year: Int) -> TaxYear? {
  claim @is_tax_year(household, year, result)

  var found = TaxYear { rates: try @rates.get(household), short_term_gain: 0, long_term_gain: 0 }
  for (_, plan) in @plans.all().under(household).to_list() {
    if plan.day.year != year { continue }
    found.short_term_gain += plan.totals.short_term_gain.units
    found.long_term_gain += plan.totals.long_term_gain.units
  }

  found
}

pub fn State.sheltered_accounts(self, household: Name) -> Map<Name, Shelter> {
  rows_of(@sheltered, household)
}

pub spec fn State.kind_of(self, household: Name, account: Name) -> Kind {
  if @sheltered.row((household, account)) is some(shelter) { shelter } else { :taxable }
}

// The account has to have a lot or be sheltered, or a misspelled name would seem to shelter what it
// doesn't.
pub fn State.set_kind(edit self, household: Name, account: Name, kind: Kind) {
  is_known = @sheltered.has((household, account))
    or @lots.all().under(household).any(row => row.value().account == account)
  if not is_known { fail Rejection(:missing, "account={account}") }

  shelter = Shelter.of(kind) else return @sheltered.remove((household, account))
  @sheltered.put((household, account), shelter)
  if @sheltered.count_under(household) > max_sheltered_accounts {
    fail Rejection(:full, "accounts")
  }
}

// ## Renaming an account

spec fn State.has_account(self, household: Name, account: Name) -> Bool {
  @kind_of(household, account) != :taxable
    or (any key: (Name, Name) { key.0 == household and @lots.row(key)?.account == account })
    or (any key: (Name, Name) {
      key.0 == household and @purchases.row(key)?.account == account
    })
}

fn State.is_in_use(self, household: Name, account: Name) -> Bool {
  claim result == @has_account(household, account)

  @sheltered.has((household, account))
    or @lots.all().under(household).any(row => row.value().account == account)
    or @purchases.all().under(household).any(row => row.value().account == account)
}

pub fn State.rename_account(edit self, household: Name, rename: Rename) {
  // No quota stops it, and neither accounts nor their protections are ever merged.
  claim succeeds
    == ((old @households).row(household) is not none
      and (old self).has_account(household, rename.from)
      and not (old self).has_account(household, rename.to)
      and every scope: Scope {
        not ((old self).has_protection(household, scope) and scope.account_name() == rename.to)
      })

  claim if succeeds { is_renamed(old self, self, household, rename) }
  claim if fails { identical(self, old self) }

  // Nothing is left under the old name, and no lot changes its kind or loses its protection.
  claim if succeeds { not @has_account(household, rename.from) }
  claim every key: (Name, Name) {
    if (old @lots).row(key) is some(was) {
      @lots.row(key) is some(lot)
        and @kind_of(key.0, lot.account) == (old self).kind_of(key.0, was.account)
    }
  }

  claim every key: (Name, Name) {
    if (old self).is_protected(key) { @is_protected(key) }
  }

  // It's added to the household's renames, for open drafts to find.
  spec number = (old @renames).count_in(:under(household))
  claim if succeeds {
    @renames.row((household, number)) == rename
      and @renames.differs_only_at(old @renames, (household, number))
      and @renames.count_in(:under(household)) == number + 1
  }

  Rename { from, to } = rename
  var policy = @policy(household)
  if not @is_in_use(household, from) { fail Rejection(:missing, "account={from}") }
  if @is_in_use(household, to) { fail Rejection(:exists, "account={to}") }

  // That protection would go with this account if it were renamed again.
  for scope in policy.protected {
    if scope.account_name() == to {
      fail Rejection(:restricted, "account={to} {Obstacle.protected(scope).describe()}")
    }
  }

  rename_lots(edit @lots, household, rename)
  rename_purchases(edit @purchases, household, rename)
  if @sheltered.get((household, from)) is some(shelter) {
    @sheltered.remove((household, from))
    @sheltered.insert((household, to), shelter)
  }

  // Under the old name, a protection would no longer cover the account's lots.
  policy.protected = scopes.rename_all(policy.protected, NewNames([rename]))
  @households.put(household, policy)
  @renames.insert((household, @renames.count_under(household)), rename)
}

// Returns the renames that a draft's records haven't taken up, oldest first.
pub fn State.renames_since(self, draft: Draft) -> List<Rename> {
  claim draft.household.rename_count + result.size
    == @renames.count_in(:under(draft.household_name))
  claim every i, rename in result {
    @renames.row((draft.household_name, draft.household.rename_count + i)) == rename
  }

  household = draft.household_name
  seen = draft.household.rename_count
  List.filled_by(@renames.count_under(household) - seen, i => {
    @renames.get((household, seen + i))
      else panic("renames are numbered in turn, and never removed")
  })
}

fn rename_lots(edit rows: Lots, household: Name, rename: Rename) {
  claim every key: (Name, Name) { rows.row(key) == lot_after(old rows, key, household, rename) }

  before = copy rows
  for row in before.all().under(household) {
    invariant every key: (Name, Name) {
      rows.row(key)
        == if _rest.rows_left().has(key) {
          (old rows).row(key)
        } else {
          lot_after(old rows, key, household, rename)
        }
    }

    lot = row.value()
    if lot.account == rename.from { rows.put(row.key(), lot.with_account(rename.to)) }
  }
}

fn rename_purchases(edit rows: Purchases, household: Name, rename: Rename) {
  claim every key: (Name, Name) {
    rows.row(key) == purchase_after(old rows, key, household, rename)
  }

  before = copy rows
  for row in before.all().under(household) {
    invariant every key: (Name, Name) {
      rows.row(key)
        == if _rest.rows_left().has(key) {
          (old rows).row(key)
        } else {
          purchase_after(old rows, key, household, rename)
        }
    }

    planned = row.value()
    if planned.account == rename.from {
      rows.put(row.key(), Purchase { ..planned, account: rename.to })
    }
  }
}

// **Renames.** The account's lots, purchases, kind and protections have its new name, and no other
// saved record changes, in this household or any other.
pub spec fn is_renamed(before: State, after: State, household: Name, rename: Rename) -> Bool {
  (every key: (Name, Name) {
    after.lots.row(key) == lot_after(before.lots, key, household, rename)
      and after.purchases.row(key) == purchase_after(before.purchases, key, household, rename)
  })
    and after.kind_of(household, rename.to) == before.kind_of(household, rename.from)
    and after.kind_of(household, rename.from) == :taxable
    and (every key: (Name, Name) {
      key == (household, rename.from)
        or key == (household, rename.to)
        or after.sheltered.row(key) == before.sheltered.row(key)
    })
    and after.households.differs_only_at(before.households, household)
    and before.households.row(household) is some(was)
    and after.households.row(household) is some(policy)
    and policy.waiting == was.waiting
    and scopes.are_renamed(was.protected, policy.protected, [rename])
    and identical(
      (after.securities, after.plans, after.sales, after.rates),
      (before.securities, before.plans, before.sales, before.rates),
    )
}

spec fn lot_after(before: Lots, key: (Name, Name), household: Name, rename: Rename) -> Lot? {
  lot = try before.row(key)
  if key.0 == household and lot.account == rename.from { lot.with_account(rename.to) } else { lot }
}

spec fn purchase_after(
  before: Purchases,
  key: (Name, Name),
  household: Name,
  rename: Rename,
) -> Purchase? {
  planned = try before.row(key)
  is_moved = key.0 == household and planned.account == rename.from
  if is_moved { Purchase { ..planned, account: rename.to } } else { planned }
}

// ## Securities and lots

fn State.check_security(self, household: Name, symbol: Symbol) {
  if not @securities.has((household, symbol)) { fail Rejection(:missing, "security={symbol}") }
}

// The group's name is the symbol of a listed security that isn't in it.
pub spec fn State.is_misnamed(self, household: Name, group: Symbol) -> Bool {
  @securities.row((household, group)) is some(namesake) and namesake.group != group
}

// With no group, a security keeps the one that it has, and a new one gets its own symbol.
pub fn State.set_security(edit self, household: Name, symbol: Symbol, class: Name, group: Symbol?) {
  present = @group_of(household, symbol)
  if group is some(given) and given != symbol and given != present {
    @check_new_group(household, symbol, given)
  }

  @securities.put((household, symbol), Security { class, group: group else present })
  if @securities.count_under(household) > max_securities { fail Rejection(:full, "securities") }
}

// A group that was named after a security outside it would seem to relate what it doesn't.
fn State.check_new_group(self, household: Name, symbol: Symbol, group: Symbol) {
  claim succeeds
    == (not @is_misnamed(household, group) and every key: (Name, Symbol) {
      key.0 != household or key.1 == symbol or @securities.row(key)?.group != symbol
    })

  if @securities.get((household, group)) is some(namesake) and namesake.group != group {
    fail Rejection(:exists, "security={group} group={namesake.group}")
  }

  for row in @securities.all().under(household) {
    other = row.key().1
    if row.value().group == symbol and other != symbol {
      fail Rejection(:exists, "security={other} group={symbol}")
    }
  }
}

pub fn State.add_lot(edit self, household: Name, name: Name, lot: Lot) {
  @check_security(household, lot.symbol)
  if @lots.has((household, name)) { fail Rejection(:exists, "lot={name}") }
  if @lots.count_under(household) >= max_lots { fail Rejection(:full, "lots") }
  @lots.insert((household, name), lot)
}

pub fn State.remove_lot(edit self, household: Name, name: Name) {
  lot = @lots.get((household, name)) else fail Rejection(:missing, "lot={name}")
  if lot.sold > 0 { fail Rejection(:sold, "lot={name}") }

  // Its shares could be recorded again under another name, which only a wider scope would cover.
  if @policy(household).protected.has(:lot(name)) {
    fail Rejection(:restricted, "lot={name} {Obstacle.protected(:lot(name)).describe()}")
  }

  @lots.remove((household, name))
}

// ## Planned purchases

pub fn State.add_purchase(edit self, household: Name, name: Name, purchase: Purchase) {
  // **Later purchases.** None is planned within the waiting period of a committed sale, and any
  // other is refused only for an unlisted security, its name or a lack of room.
  claim succeeds
    == ((old self).is_clear_of_sales(household, purchase.symbol, purchase.day)
      and (old @households).row(household) is not none
      and (old @securities).row((household, purchase.symbol)) is not none
      and (old @purchases).row((household, name)) is none
      and (old @purchases).count_in(:under(household)) < 10_000)
  claim if succeeds { @purchases.row((household, name)) == purchase }

  @check_security(household, purchase.symbol)
  if @purchases.has((household, name)) { fail Rejection(:exists, "purchase={name}") }
  if @purchases.count_under(household) >= max_purchases { fail Rejection(:full, "purchases") }
  if @sale_near(household, purchase.symbol, purchase.day) is some(sale) {
    fail Rejection(:restricted, "purchase={name} reason=waiting {sale.describe()}")
  }

  @purchases.insert((household, name), purchase)
}

pub fn State.remove_purchase(edit self, household: Name, name: Name) {
  if not @purchases.has((household, name)) { fail Rejection(:missing, "purchase={name}") }
  @purchases.remove((household, name))
}

// ## Plans

pub data NearbySale { plan: Name, lot: Name, day: time.Date }

pub fn NearbySale.describe(self) -> Text { "plan={@plan} lot={@lot} date={@day}" }

// The sale under this key would have had to wait for a purchase of this security on this day.
pub spec fn State.clashes(self, key: (Name, Name, Name), symbol: Symbol, day: time.Date) -> Bool {
  (household, plan_name, _) = key
  @households.row(household) is some(policy)
    and @plans.row((household, plan_name)) is some(plan)
    and @sales.row(key) is some(sold)
    and @lots.row(sold.lot) is some(lot)
    and is_within(policy.waiting, plan.day, day)
    and must_wait(policy.waiting, lot, sold.sale.price)
    and listed_group(lot.symbol, @securities.row((household, lot.symbol)))
      == listed_group(symbol, @securities.row((household, symbol)))
}

pub spec fn State.is_clear_of_sales(self, household: Name, symbol: Symbol, day: time.Date) -> Bool {
  every key: (Name, Name, Name) { key.0 != household or not @clashes(key, symbol, day) }
}

// Finds a committed sale that would have had to wait for a purchase of this security on this day.
pub fn State.sale_near(self, household: Name, symbol: Symbol, day: time.Date) -> NearbySale? {
  claim succeeds == (@households.row(household) is not none)
  claim if succeeds and result is none { @is_clear_of_sales(household, symbol, day) }
  claim if succeeds and result is some(found) {
    @clashes((household, found.plan, found.lot), symbol, day)
  }

  waiting = @policy(household).waiting
  group = @group_of(household, symbol)
  committed = @plans.all().under(household).to_list()
  for done, ((_, plan_name), plan) in committed {
    invariant every i in 0..done {
      every name: Name {
        not @clashes((household, committed[i].0.1, name), symbol, day)
      }
    }

    if not waiting.spans(plan.day, day) { continue }
    for row in @sales.all().under((household, plan_name)) {
      invariant every name: Name {
        _rest.rows_left().has((household, plan_name, name))
          or not @clashes((household, plan_name, name), symbol, day)
      }

      CommittedSale { lot: key, sale } = row.value()
      lot = @lots.get(key) else panic("a lot that was sold from is never removed")
      if @group_of(household, lot.symbol) == group and waiting.binds(lot, sale.price) {
        return NearbySale { plan: plan_name, lot: row.key().2, day: plan.day }
      }
    }
  }

  none
}

fn State.group_of(self, household: Name, symbol: Symbol) -> Symbol {
  claim result == listed_group(symbol, @securities.row((household, symbol)))

  @securities.get((household, symbol))?.group else symbol
}

// The check and the sales are in one change, so nothing that a colleague does can come between
// them.
pub fn State.commit(edit self, name: Name, adviser: Str, draft: Draft) -> Plan {
  spec unseen = (old self).renames_since(draft)
  claim if succeeds {
    plans.can_commit((old self).snapshot(draft.household_name, draft.terms.day), draft, unseen)
  }

  claim if succeeds {
    draft.proposal is some(shown)
      and are_taken((old self).lots, @lots, draft.household_name, shown.sales)
      and are_recorded((old self).sales, @sales, (draft.household_name, name), shown.sales)
  }

  // **The saved plan** is the one that's returned, and has the proposal's amount, totals and tax.
  claim if succeeds {
    @plans.row((draft.household_name, name)) == result
      and @plans.differs_only_at(old @plans, (draft.household_name, name))
      and result.day == draft.terms.day
      and result.adviser == adviser
      and draft.proposal is some(shown)
      and result.amount == shown.amount
      and result.totals == lots.totals(shown.sales.values())
      and result.tax == shown.tax
  }

  // **What the adviser asked for.** The plan raises the draft's amount, at its pinned prices.
  claim if succeeds {
    draft.terms.amount == result.amount and result.totals.proceeds >= result.amount
  }

  // If that amount is net, it's still there once the tax has been paid.
  claim if succeeds { result.basis == draft.terms.basis }
  claim if succeeds and draft.terms.basis is :net {
    result.tax is some(tax) and result.totals.proceeds - tax >= result.amount
  }

  claim if succeeds and result.tax is some(tax) { 0 <= tax <= result.totals.proceeds }

  claim if succeeds and draft.proposal is some(shown) {
    every lot_name, _ in shown.sales {
      @sales.row((draft.household_name, name, lot_name)) is some(saved)
        and @lots.row(saved.lot) is some(lot)
        and draft.terms.prices.get(lot.symbol) == saved.sale.price
    }
  }

  // A holding that was to be preserved comes through just as it was.
  claim every lot_name: Name {
    if (old @lots).row((draft.household_name, lot_name)) is some(lot)
        and (old @households).row(draft.household_name) is some(policy)
        and not (is_outside(policy.protected, lot_name, lot)
          and is_outside(draft.terms.kept, lot_name, lot)) {
      @lots.row((draft.household_name, lot_name)) == lot
    }
  }

  // **A kept account** does too, whatever it's called now. If another has taken its name meanwhile,
  // a refresh would move the keep, and until then it's `can_commit` that tells the two apart.
  claim every scope in draft.terms.kept {
    every lot_name: Name {
      if (old @lots).row((draft.household_name, lot_name)) is some(lot)
          and scope.account_name() is some(kept)
          and scopes.scope_after(unseen, scope).covers(lot_name, lot)
          and not is_name_taken(unseen, kept) {
        @lots.row((draft.household_name, lot_name)) == lot
      }
    }
  }

  // No other record changes, and a refusal changes nothing.
  claim identical(self, State { ..old self, lots: @lots, plans: @plans, sales: @sales })
  claim if fails { identical(self, old self) }

  // A proposal that passes the check is refused only if its name is taken or there's no room.
  claim if (old self).snapshot(draft.household_name, draft.terms.day) returns current {
    if plans.can_commit(current, draft, unseen) and draft.proposal is some(shown) {
      succeeds
        == ((old @plans).row((draft.household_name, name)) is none
          and (old @plans).count_in(:under(draft.household_name)) < 10_000
          and (old @sales).count_in(:under(draft.household_name)) + shown.sales.size <= 100_000)
    }
  }

  household = draft.household_name
  if @plans.has((household, name)) { fail Rejection(:exists, "plan={name}") }
  current = @snapshot(household, draft.terms.day)
  plans.check_draft(current, draft, @renames_since(draft))
  proof plans.tax_can_be_paid(current, draft, unseen)
  prove every scope in draft.terms.kept {
    if scope.account_name() is some(kept) {
      name_after(unseen, kept) == kept
        or is_name_taken(unseen, kept)
        or plans.had_another_name(draft, unseen, name_after(unseen, kept))
    }
  } by {
    if scope.account_name() is some(kept) { plans.account_is_followed(draft, unseen, kept) }
  }

  proposal = draft.proposed()
  if @plans.count_under(household) >= max_plans { fail Rejection(:full, "plans") }
  if @sales.count_under(household) + proposal.sales.size > max_sales {
    fail Rejection(:full, "sales")
  }

  prove every lot_name, _ in proposal.sales { not @is_protected((household, lot_name)) }
  take_from_lots(edit @lots, household, proposal.sales, draft.terms.day)
  record_sales(edit @sales, (household, name), proposal.sales)
  plan = Plan {
    day: draft.terms.day,
    adviser,
    amount: proposal.amount,
    totals: lots.totals(proposal.sales.values()),
    tax: proposal.tax,
    basis: proposal.basis,
  }

  @plans.insert((household, name), plan)
  plan
}

fn take_from_lots(edit rows: Lots, household: Name, sales: Map<Name, Sale>, day: time.Date) {
  proved require every name, sale in sales {
    rows.row((household, name)) is some(lot)
      and sale.shares <= lot.shares_left()
      and sale == lot.preview_sale(sale.shares, sale.price, day, sale.kind())
  }

  claim are_taken(old rows, rows, household, sales)

  for name, sale in sales {
    invariant every key: (Name, Name) {
      if key.0 == household and sales.get(key.1) is some(done) and not _rest.has(key.1) {
        is_taken((old rows).row(key), rows.row(key), done)
      } else {
        rows.row(key) == (old rows).row(key)
      }
    }

    var lot = rows.get((household, name)) else panic("the caller found this lot")
    _ = lot.sell(sale.shares, sale.price, day, sale.kind())
    rows.put((household, name), lot)
  }
}

fn record_sales(edit rows: Sales, plan: (Name, Name), sales: Map<Name, Sale>) {
  claim are_recorded(old rows, rows, plan, sales)

  (household, plan_name) = plan
  for name, sale in sales {
    invariant every key: (Name, Name, Name) {
      if (key.0, key.1) == plan and sales.get(key.2) is some(done) and not _rest.has(key.2) {
        (old rows).row(key) is none
          and rows.row(key) == CommittedSale { lot: (key.0, key.2), sale: done }
      } else {
        rows.row(key) == (old rows).row(key)
      }
    }

    rows.insert((household, plan_name, name), CommittedSale { lot: (household, name), sale })
  }
}

// **Saved sales.** Each sale is saved under its plan just as it was shown, and no other row
// changes.
spec fn are_recorded(
  before: Sales,
  after: Sales,
  plan: (Name, Name),
  sales: Map<Name, Sale>,
) -> Bool {
  every key: (Name, Name, Name) {
    if (key.0, key.1) == plan and sales.get(key.2) is some(sale) {
      before.row(key) is none and after.row(key) == CommittedSale { lot: (key.0, key.2), sale }
    } else {
      after.row(key) == before.row(key)
    }
  }
}

// **Exact sales.** Each lot loses just the shares and the cost that its sale shows, and a lot with
// no sale, in this household or any other, stays as it was.
spec fn are_taken(before: Lots, after: Lots, household: Name, sales: Map<Name, Sale>) -> Bool {
  every key: (Name, Name) {
    if key.0 == household and sales.get(key.1) is some(sale) {
      is_taken(before.row(key), after.row(key), sale)
    } else {
      after.row(key) == before.row(key)
    }
  }
}

spec fn is_taken(before: Lot?, after: Lot?, sale: Sale) -> Bool {
  before is some(was)
    and after is some(lot)
    and lots.is_same_purchase(was, lot)
    and lot.shares_left() + sale.shares == was.shares_left()
    and lot.cost_left() + sale.cost == was.cost_left()
}
