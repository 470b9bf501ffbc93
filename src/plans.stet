// The last check of a draft, against the household's records as they are when it's committed.
import time
import ./amounts { Cash, Money }
import ./drafts { Draft }
import ./households { Household, is_tax_for }
import ./lots { Sale, Totals }
import ./names { Name }
import ./planner
import ./renames { OldNames, Rename, name_before }
import ./replies { Rejection }
import ./restrictions { Restrictions, may_sell }
import ./taxes
import ./terms { Basis }

pub data Plan {
  day: time.Date,
  adviser: Text,
  amount: Cash,
  totals: Totals,
  tax: Money? = none,
  basis: Basis = :gross,
}

// The lot and its account are as the draft saw them, the lot has the shares, and no restriction
// forbids the sale. `unseen` is the renames since the draft read its records.
pub spec fn is_allowed(
  current: Household,
  draft: Draft,
  unseen: [Rename],
  name: Name,
  sale: Sale,
) -> Bool {
  current.lots.get(name) is some(lot)
    and draft.household.lots.get(name) == lot
    and name_before(draft.household, draft.terms.kept, unseen, lot.account) == lot.account
    and sale.shares <= lot.shares_left()
    and may_sell(current, draft.terms.kept, draft.terms.day, name, lot, sale.price)
}

// The sale's figures are right for its lot, and the kind that its account has now.
spec fn has_right_figures(current: Household, day: time.Date, name: Name, sale: Sale) -> Bool {
  current.lots.get(name) is some(lot)
    and sale.shares <= lot.shares_left()
    and sale == lot.preview_sale(sale.shares, sale.price, day, current.kind_of(lot))
}

pub spec fn can_commit(current: Household, draft: Draft, unseen: [Rename]) -> Bool {
  draft.proposal is some(proposal)
    and planner.cents_toward_amount(proposal) >= proposal.amount.units
    and is_tax_for(current, proposal.sales, proposal.tax)
    and every name, sale in proposal.sales {
      is_allowed(current, draft, unseen, name, sale)
        and has_right_figures(current, draft.terms.day, name, sale)
    }
}

pub fn check_draft(current: Household, draft: Draft, unseen: [Rename]) {
  // **Commits.** A proposal passes exactly when it raises its amount, each sale is allowed now, and
  // its tax is right now.
  claim succeeds == can_commit(current, draft, unseen)
  claim if succeeds { has_payable_tax(draft) } by { tax_can_be_paid(current, draft, unseen) }

  proposal = draft.proposed()
  shortfall = proposal.shortfall()
  if shortfall > 0 { fail Rejection(:short, "shortfall={shortfall}") }

  restrictions = Restrictions(current, draft.terms.kept, draft.terms.day)
  old_names = OldNames(draft.household, draft.terms.kept, unseen)
  for name, shown in proposal.sales {
    invariant every done, sale in proposal.sales {
      _rest.has(done) or is_allowed(current, draft, unseen, done, sale)
    }

    lot = current.lots.get(name) else fail Rejection(:changed, "lot={name}")
    if draft.household.lots.get(name) != lot or old_names.name_for(lot.account) != lot.account {
      fail Rejection(:changed, "lot={name}")
    }

    _ = restrictions.checked_sale(name, shown.shares, shown.price)
  }

  // A refusal of any sale comes before one of an account.
  for name, shown in proposal.sales {
    lot = current.lot(name)
    sale = lot.preview_sale(shown.shares, shown.price, draft.terms.day, current.kind_of(lot))
    if sale.kind() != shown.kind() { fail Rejection(:changed, "account={lot.account}") }
    if sale != shown {
      panic("the same lot, price, day and kind give the same sale")
    }
  }

  if current.tax_on(proposal.sales) != proposal.tax { fail Rejection(:changed, "tax") }
}

pub spec fn has_payable_tax(draft: Draft) -> Bool {
  if draft.proposal is some(proposal) and proposal.tax is some(tax) {
    0 <= tax.units <= proposal.sales.values().sum(sale => sale.proceeds.units)
  }
}

proof fn tax_can_be_paid(current: Household, draft: Draft, unseen: [Rename]) {
  require can_commit(current, draft, unseen)
  claim has_payable_tax(draft)

  proposal = draft.proposal else return
  year = current.tax_year else return
  tax = proposal.tax else return
  taxes.tax_is_within_proceeds(year, proposal.sales.values(), tax)
}
