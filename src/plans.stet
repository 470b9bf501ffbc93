// The last check of a draft, against the household's records as they are when it's committed.
import time
import ./amounts { Cash, Money }
import ./drafts { Draft }
import ./households { Household, is_tax_for }
import ./lots { Sale, Totals }
import ./names { Name }
import ./planner
import ./renames { Rename, name_after, takes_name_of }
import ./replies { Rejection }
import ./restrictions { Restrictions, may_sell }
import ./taxes
import ./terms { Basis }

pub data Plan {
  day: time.Date,
  adviser: Text,
  amount: Cash,
  totals: Totals,
  tax: Money? = none,
  basis: Basis = :gross,
}

// The lot and its account are as the draft saw them, the lot has the shares, and no restriction
// forbids the sale. `unseen` is the renames since the draft read its records.
pub spec fn is_allowed(
  current: Household,
  draft: Draft,
  unseen: [Rename],
  name: Name,
  sale: Sale,
) -> Bool {
  current.lots.get(name) is some(lot)
    and draft.household.lots.get(name) == lot
    and not had_another_name(draft, unseen, lot.account)
    and sale.shares <= lot.shares_left()
    and may_sell(current, draft.terms.kept, draft.terms.day, name, lot, sale.price)
}

// The sale's figures are right for its lot, and the kind that its account has now.
spec fn has_right_figures(current: Household, day: time.Date, name: Name, sale: Sale) -> Bool {
  current.lots.get(name) is some(lot)
    and sale.shares <= lot.shares_left()
    and sale == lot.preview_sale(sale.shares, sale.price, day, current.kind_of(lot))
}

pub spec fn can_commit(current: Household, draft: Draft, unseen: [Rename]) -> Bool {
  draft.proposal is some(proposal)
    and planner.cents_toward_amount(proposal) >= proposal.amount.units
    and is_tax_for(current, proposal.sales, proposal.tax)
    and every name, sale in proposal.sales {
      is_allowed(current, draft, unseen, name, sale)
        and has_right_figures(current, draft.terms.day, name, sale)
    }
}

pub fn check_draft(current: Household, draft: Draft, unseen: [Rename]) {
  // **Commits.** A proposal passes exactly when it raises its amount, each sale is allowed now, and
  // its tax is right now.
  claim succeeds == can_commit(current, draft, unseen)

  proposal = draft.proposed()
  shortfall = proposal.shortfall()
  if shortfall > 0 { fail Rejection(:short, "shortfall={shortfall}") }

  restrictions = Restrictions(current, draft.terms.kept, draft.terms.day)
  old_names = follow_accounts(draft, unseen)
  for name, shown in proposal.sales {
    invariant every done, sale in proposal.sales {
      _rest.has(done) or is_allowed(current, draft, unseen, done, sale)
    }

    lot = current.lots.get(name) else fail Rejection(:changed, "lot={name}")
    is_renamed = old_names.get(lot.account) is some(was) and was != lot.account
    if draft.household.lots.get(name) != lot or is_renamed {
      fail Rejection(:changed, "lot={name}")
    }

    _ = restrictions.checked_sale(name, shown.shares, shown.price)
  }

  // A refusal of any sale comes before one of an account.
  for name, shown in proposal.sales {
    lot = current.lot(name)
    sale = lot.preview_sale(shown.shares, shown.price, draft.terms.day, current.kind_of(lot))
    if sale.kind() != shown.kind() { fail Rejection(:changed, "account={lot.account}") }
    if sale != shown {
      panic("the same lot, price, day and kind give the same sale")
    }
  }

  if current.tax_on(proposal.sales) != proposal.tax { fail Rejection(:changed, "tax") }
}

pub proof fn tax_can_be_paid(current: Household, draft: Draft, unseen: [Rename]) {
  require can_commit(current, draft, unseen)
  claim if draft.proposal is some(proposal) and proposal.tax is some(tax) {
    0 <= tax.units <= proposal.sales.values().sum(sale => sale.proceeds.units)
  }

  proposal = draft.proposal else return
  year = current.tax_year else return
  tax = proposal.tax else return
  taxes.tax_is_within_proceeds(year, proposal.sales.values(), tax)
}

// ## Accounts that have been renamed since the draft read its records

// The name is in use in the draft's records, or the draft keeps it even though it's now empty.
pub spec fn knows_account(draft: Draft, account: Name) -> Bool {
  draft.household.sheltered.has(account)
    or (any _, lot in draft.household.lots { lot.account == account })
    or (any _, planned in draft.household.purchases { planned.account == account })
    or (any scope in draft.terms.kept { scope.account_name() == account })
}

// The draft's name for the account that has this name now. One that the draft didn't know counts as
// the account whose name it's given, just as if its lots had been recorded under that name.
spec fn known_as(draft: Draft, unseen: [Rename], account: Name) -> Name? {
  last = unseen.last() else return if knows_account(draft, account) { account } else { none }
  earlier = unseen[..unseen.size - 1]
  if account == last.to and known_as(draft, earlier, last.from) is some(was) { return was }
  if account == last.from { none } else { known_as(draft, earlier, account) }
}

pub spec fn had_another_name(draft: Draft, unseen: [Rename], account: Name) -> Bool {
  known_as(draft, unseen, account) is some(was) and was != account
}

// Returns the draft's name for each account that it knew, by the name that the account has now.
fn follow_accounts(draft: Draft, unseen: [Rename]) -> Map<Name, Name> {
  claim every account: Name { result.get(account) == known_as(draft, unseen, account) }

  var old_names = Map.of(known_accounts(draft), account => (account, account))
  for at, rename in unseen {
    invariant every account: Name {
      old_names.get(account) == known_as(draft, unseen[..at], account)
    }

    if old_names.swap_remove(rename.from) is some(was) { old_names[rename.to] = was }
  }

  old_names
}

fn known_accounts(draft: Draft) -> List<Name> {
  claim every account: Name { result.has(account) == knows_account(draft, account) }

  draft.household.sheltered.keys()
    + draft.household.lots.map((_, lot) => lot.account)
    + draft.household.purchases.map((_, planned) => planned.account)
    + draft.terms.kept.filter_map(scope => scope.account_name())
}

// An account that the draft knew is mistaken for another only if that one took its name.
pub proof fn account_is_followed(draft: Draft, unseen: [Rename], account: Name) {
  require knows_account(draft, account)
  claim known_as(draft, unseen, name_after(unseen, account)) is some(was)
    and name_after(unseen, was) == name_after(unseen, account)
    and (was == account or takes_name_of(unseen, was, account))

  if unseen.is_empty() { return }
  account_is_followed(draft, unseen[..unseen.size - 1], account)
  prove every name: Name {
    name_after(unseen, name)
      == name_after(unseen[unseen.size - 1..], name_after(unseen[..unseen.size - 1], name))
  } by {
    renames.can_be_split(unseen, unseen.size - 1, name)
  }

  old_name_leads_back(draft, unseen[..unseen.size - 1], unseen[unseen.size - 1].from)
}

proof fn old_name_leads_back(draft: Draft, unseen: [Rename], account: Name) {
  claim if known_as(draft, unseen, account) is some(was) { name_after(unseen, was) == account }

  last = unseen.last() else return
  was = known_as(draft, unseen, account) else return
  earlier = unseen[..unseen.size - 1]
  old_name_leads_back(draft, earlier, account)
  old_name_leads_back(draft, earlier, last.from)
  renames.can_be_split(unseen, unseen.size - 1, was)
}
