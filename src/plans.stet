// The last check of a draft, against the household's records as they are when it's committed.
import time
import ./amounts { Cash, Money }
import ./drafts { Draft }
import ./households { Household, is_tax_for }
import ./lots { Sale, Totals }
import ./names { Name }
import ./planner
import ./replies { Rejection }
import ./restrictions { Restrictions, may_sell }
import ./taxes
import ./terms { Basis }

pub data Plan {
  day: time.Date,
  adviser: Text,
  amount: Cash,
  totals: Totals,
  tax: Money? = none,
  basis: Basis = :gross,
}

// The lot is as the draft saw it and has the shares, no restriction forbids the sale, and the
// sale's figures are right for that lot and the kind that its account has now.
pub spec fn is_allowed(current: Household, draft: Draft, name: Name, sale: Sale) -> Bool {
  current.lots.get(name) is some(lot)
    and draft.household.lots.get(name) == lot
    and sale.shares <= lot.shares_left()
    and may_sell(current, draft.terms.kept, draft.terms.day, name, lot, sale.price)
    and sale == lot.preview_sale(sale.shares, sale.price, draft.terms.day, current.kind_of(lot))
}

pub spec fn can_commit(current: Household, draft: Draft) -> Bool {
  draft.proposal is some(proposal)
    and planner.cents_toward_amount(proposal) >= proposal.amount.units
    and is_tax_for(current, proposal.sales, proposal.tax)
    and every name, sale in proposal.sales { is_allowed(current, draft, name, sale) }
}

pub fn check_draft(current: Household, draft: Draft) {
  // **Commits.** A proposal passes exactly when it raises its amount, each sale is allowed now, and
  // its tax is right now.
  claim succeeds == can_commit(current, draft)

  proposal = draft.proposed()
  shortfall = proposal.shortfall()
  if shortfall > 0 { fail Rejection(:short, "shortfall={shortfall}") }

  restrictions = Restrictions(current, draft.terms.kept, draft.terms.day)
  for name, shown in proposal.sales {
    if current.lots.get(name) != draft.household.lots.get(name) {
      fail Rejection(:changed, "lot={name}")
    }

    _ = restrictions.checked_sale(name, shown.shares, shown.price)
  }

  // A refusal of any sale comes before one of an account.
  for name, shown in proposal.sales {
    lot = current.lot(name)
    sale = lot.preview_sale(shown.shares, shown.price, draft.terms.day, current.kind_of(lot))
    if sale.kind() != shown.kind() { fail Rejection(:changed, "account={lot.account}") }
    if sale != shown {
      panic("the same lot, price, day and kind give the same sale")
    }
  }

  if current.tax_on(proposal.sales) != proposal.tax { fail Rejection(:changed, "tax") }
}

pub proof fn tax_can_be_paid(current: Household, draft: Draft) {
  require can_commit(current, draft)
  claim if draft.proposal is some(proposal) and proposal.tax is some(tax) {
    0 <= tax.units <= proposal.sales.values().sum(sale => sale.proceeds.units)
  }

  proposal = draft.proposal else return
  year = current.tax_year else return
  tax = proposal.tax else return
  taxes.tax_is_within_proceeds(year, proposal.sales.values(), tax)
}
