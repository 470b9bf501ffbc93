// The last check of a draft, against the household's records as they are when it's committed.
import time
import ./amounts { Cash, Money }
import ./drafts { Draft }
import ./households { Household, is_tax_for }
import ./lots { Sale, Totals }
import ./names { Name }
import ./planner
import ./renames { Rename, is_name_taken, name_after }
import ./replies { Rejection }
import ./restrictions { Restrictions, may_sell }
import ./taxes
import ./terms { Basis }

pub data Plan {
  day: time.Date,
  adviser: Text,
  amount: Cash,
  totals: Totals,
  tax: Money? = none,
  basis: Basis = :gross,
}

// The lot and its account are as the draft saw them, the lot has the shares, and no restriction
// forbids the sale. `unseen` is the renames since the draft read its records.
pub spec fn is_allowed(
  current: Household,
  draft: Draft,
  unseen: [Rename],
  name: Name,
  sale: Sale,
) -> Bool {
  current.lots.get(name) is some(lot)
    and draft.household.lots.get(name) == lot
    and not had_another_name(draft, unseen, lot.account)
    and sale.shares <= lot.shares_left()
    and may_sell(current, draft.terms.kept, draft.terms.day, name, lot, sale.price)
}

// The sale's figures are right for its lot, and the kind that its account has now.
spec fn has_right_figures(current: Household, day: time.Date, name: Name, sale: Sale) -> Bool {
  current.lots.get(name) is some(lot)
    and sale.shares <= lot.shares_left()
    and sale == lot.preview_sale(sale.shares, sale.price, day, current.kind_of(lot))
}

pub spec fn can_commit(current: Household, draft: Draft, unseen: [Rename]) -> Bool {
  draft.proposal is some(proposal)
    and planner.cents_toward_amount(proposal) >= proposal.amount.units
    and is_tax_for(current, proposal.sales, proposal.tax)
    and every name, sale in proposal.sales {
      is_allowed(current, draft, unseen, name, sale)
        and has_right_figures(current, draft.terms.day, name, sale)
    }
}

pub fn check_draft(current: Household, draft: Draft, unseen: [Rename]) {
  // **Commits.** A proposal passes exactly when it raises its amount, each sale is allowed now, and
  // its tax is right now.
  claim succeeds == can_commit(current, draft, unseen)

  proposal = draft.proposed()
  shortfall = proposal.shortfall()
  if shortfall > 0 { fail Rejection(:short, "shortfall={shortfall}") }

  restrictions = Restrictions(current, draft.terms.kept, draft.terms.day)
  old_names = follow_accounts(draft, unseen)
  for name, shown in proposal.sales {
    invariant every done, sale in proposal.sales {
      _rest.has(done) or is_allowed(current, draft, unseen, done, sale)
    }

    lot = current.lots.get(name) else fail Rejection(:changed, "lot={name}")
    is_renamed = old_names.get(lot.account)?.last() is some(was) and was != lot.account
    if draft.household.lots.get(name) != lot or is_renamed {
      fail Rejection(:changed, "lot={name}")
    }

    _ = restrictions.checked_sale(name, shown.shares, shown.price)
  }

  // A refusal of any sale comes before one of an account.
  for name, shown in proposal.sales {
    lot = current.lot(name)
    sale = lot.preview_sale(shown.shares, shown.price, draft.terms.day, current.kind_of(lot))
    if sale.kind() != shown.kind() { fail Rejection(:changed, "account={lot.account}") }
    if sale != shown {
      panic("the same lot, price, day and kind give the same sale")
    }
  }

  if current.tax_on(proposal.sales) != proposal.tax { fail Rejection(:changed, "tax") }
}

pub proof fn tax_can_be_paid(current: Household, draft: Draft, unseen: [Rename]) {
  require can_commit(current, draft, unseen)
  claim if draft.proposal is some(proposal) and proposal.tax is some(tax) {
    0 <= tax.units <= proposal.sales.values().sum(sale => sale.proceeds.units)
  }

  proposal = draft.proposal else return
  year = current.tax_year else return
  tax = proposal.tax else return
  taxes.tax_is_within_proceeds(year, proposal.sales.values(), tax)
}

// ## Accounts that have been renamed since the draft read its records

// The name is in use in the draft's records, or the draft keeps it even though it's now empty.
pub spec fn knows_account(draft: Draft, account: Name) -> Bool {
  draft.household.sheltered.has(account)
    or (any _, lot in draft.household.lots { lot.account == account })
    or (any _, planned in draft.household.purchases { planned.account == account })
    or (any scope in draft.terms.kept { scope.account_name() == account })
}

// The draft's names for the accounts that have this name now, in the order that they got it. All
// but the last are empty. One that the draft didn't know counts as the account whose name it's
// given, just as if its lots had been recorded under that name.
spec fn known_as(draft: Draft, unseen: [Rename], account: Name) -> [Name] {
  last = unseen.last() else return if knows_account(draft, account) { [account] } else { [] }
  earlier = unseen[..unseen.size - 1]
  before = known_as(draft, earlier, account)
  moved = known_as(draft, earlier, last.from).last() else return before
  left = if account == last.from { before[..before.size - 1] } else { before }
  if account == last.to { left + [moved] } else { left }
}

pub spec fn had_another_name(draft: Draft, unseen: [Rename], account: Name) -> Bool {
  known_as(draft, unseen, account).last() is some(was) and was != account
}

// Returns the draft's names for the accounts that it knew, under the names that they have now.
fn follow_accounts(draft: Draft, unseen: [Rename]) -> Map<Name, List<Name>> {
  claim every account: Name {
    (result.get(account) else []) == known_as(draft, unseen, account)
  }

  var old_names: Map<Name, List<Name>> =
    Map.of(known_accounts(draft), account => (account, [account]))
  for at, rename in unseen {
    invariant every account: Name {
      (old_names.get(account) else []) == known_as(draft, unseen[..at], account)
    }

    moved = old_names.get_or_insert(rename.from, []).pop() else continue
    old_names.get_or_insert(rename.to, []).push(moved)
  }

  old_names
}

fn known_accounts(draft: Draft) -> List<Name> {
  claim every account: Name { result.has(account) == knows_account(draft, account) }

  draft.household.sheltered.keys()
    + draft.household.lots.map((_, lot) => lot.account)
    + draft.household.purchases.map((_, planned) => planned.account)
    + draft.terms.kept.filter_map(scope => scope.account_name())
}

pub proof fn account_is_followed(draft: Draft, unseen: [Rename], account: Name) {
  require knows_account(draft, account)
  claim is_name_taken(unseen, account)
    or known_as(draft, unseen, name_after(unseen, account)).last() == account

  if unseen.is_empty() { return }
  account_is_followed(draft, unseen[..unseen.size - 1], account)
  renames.can_be_split(unseen, unseen.size - 1, account)
}
