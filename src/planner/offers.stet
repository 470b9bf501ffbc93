// Checks a draft's terms, makes the adviser's own sales, and finds the lots that are left on offer.
part of planner

// Below this, no total that's worked out from a household's worth can overflow.
const max_household_worth: Money = 1_000_000_000_000_000

// A lot that may be sold, the sale of all that's left of it, and the rate on its gain, which is 0
// without rates.
data Offer { name: Name, lot: Lot, whole: Sale, rate: Rate }

fn Offer.turn(self) -> Int { @whole.kind().turn }

data Class { worth: Money = 0, raised: Money = 0, offers: List<Offer> = [] }

// What the offers could raise. `up_to_turn` leaves out the later kinds of account, and `cheap_for`
// leaves out the lots that are dear when that much cash is needed.
fn cash_on_offer(
  classes: Map<Name, Class>,
  up_to_turn: Int = last_turn,
  cheap_for: Money? = none,
) -> Money {
  claim result.units == total_cents_counted(classes.entry_list(), up_to_turn, cheap_for?.units)

  var cash: Money = 0
  for _, class in classes {
    invariant cash.units + total_cents_counted(_rest.entry_list(), up_to_turn, cheap_for?.units)
      == total_cents_counted(classes.entry_list(), up_to_turn, cheap_for?.units)

    cash += class.offers.sum(offer => {
      is_left_out =
        offer.turn() > up_to_turn or (cheap_for is some(needed) and offer.is_dear(needed))
      if is_left_out { 0 } else { offer.whole.proceeds }
    })
  }

  cash
}

// What doesn't depend on the cash to be raised. The proposal has only the adviser's own sales.
data Groundwork { proposal: Proposal, classes: Map<Name, Class>, target: Target }

fn prepare(household: Household, terms: Terms) -> Groundwork {
  claim if succeeds { is_ready(result, household, terms) }
  claim if is_complete(household, terms) {
    succeeds or (is_too_rich(household, terms) and fails Rejection { code: :range, .. })
  }

  amount = terms.amount else fail Rejection(:incomplete, "amount")
  target = terms.target else fail Rejection(:incomplete, "target")
  if terms.basis is :net and household.tax_year is none { fail Rejection(:incomplete, "rates") }
  terms.check_names(household)
  restrictions = Restrictions(household, terms.kept, terms.day)

  var proposal = Proposal {
    amount,
    basis: terms.basis,
    goal: amount,
    sales: fixed_sales(restrictions, terms),
  }

  surveyed = survey(edit proposal, restrictions, terms)
  classes = line_up(surveyed, target)
  proof offers_stay_sound(surveyed, classes, proposal.sales, household, terms)
  prove every needed: Int {
    every turn: Int {
      total_cents_counted(classes.entry_list(), turn, needed)
        == total_cents_counted(surveyed.entry_list(), turn, needed)
    }
  } by {
    order_keeps_cash(surveyed, classes, needed, turn)
  }

  Groundwork { proposal, classes, target }
}

fn fixed_sales(restrictions: Restrictions, terms: Terms) -> Map<Name, Sale> {
  proved require identical(restrictions.kept, terms.kept) and restrictions.day == terms.day

  claim if can_sell_fixed(restrictions.household, terms) { succeeds }
  claim if succeeds {
    (every name, shares in terms.fixed { result.get(name)?.shares == shares })
      and every name, sale in result {
        terms.fixed.has(name) and is_proper_sale(restrictions.household, terms, name, sale)
      }
  }

  claim if succeeds {
    cents_raised(result) == cents_fixed(terms.fixed.entry_list(), restrictions.household, terms)
  }

  var sales = Map<Name, Sale>()
  for name, shares in terms.fixed {
    invariant every key, _ in sales { not _rest.has(key) }
    invariant cents_raised(sales) + cents_fixed(_rest.entry_list(), restrictions.household, terms)
      == cents_fixed(terms.fixed.entry_list(), restrictions.household, terms)
    invariant every key, count in terms.fixed { _rest.has(key) or sales.get(key)?.shares == count }
    invariant every key, sale in sales {
      terms.fixed.has(key) and is_proper_sale(restrictions.household, terms, key, sale)
    }

    price = terms.price_of(restrictions.household.lot(name).symbol)
    sales[name] = restrictions.checked_sale(name, shares, price)
  }

  sales
}

// Values the lots, sorts them into classes, and gives each the reason that it has so far.
fn survey(edit proposal: Proposal, restrictions: Restrictions, terms: Terms) -> Map<Name, Class> {
  proved require identical(restrictions.kept, terms.kept) and restrictions.day == terms.day
  proved require every name: Name { proposal.sales.has(name) == terms.fixed.has(name) }

  claim identical(proposal, Proposal { ..old proposal, reasons: proposal.reasons })
  claim if has_prices(restrictions.household, terms) {
    succeeds
      or (is_too_rich(restrictions.household, terms) and fails Rejection { code: :range, .. })
  }

  claim if succeeds { are_proper(result, restrictions.household, terms) }
  claim if succeeds {
    every _, class in result { are_open(class.offers, proposal.sales, terms.day) }
  }

  claim if succeeds { are_apart(result) }
  claim if succeeds {
    every name, lot in restrictions.household.lots {
      if is_available(restrictions.household, terms, name, lot) {
        is_offered(result, restrictions.household, name, lot)
      }
    }
  }

  spec all_lots = restrictions.household.lots.entry_list()
  claim if succeeds {
    every needed: Int {
      every turn: Int {
        total_cents_counted(result.entry_list(), turn, needed)
          == cents_in_cheap_lots(all_lots, restrictions.household, terms, needed, turn)
      }
    }
  }

  var classes = Map<Name, Class>(), total: Money = 0
  for name, lot in restrictions.household.lots {
    invariant every needed: Int {
      every turn: Int {
        total_cents_counted(classes.entry_list(), turn, needed)
            + cents_in_cheap_lots(_rest.entry_list(), restrictions.household, terms, needed, turn)
          == cents_in_cheap_lots(all_lots, restrictions.household, terms, needed, turn)
      }
    }

    invariant identical(proposal, Proposal { ..old proposal, reasons: proposal.reasons })
    invariant total.units + cents_held(_rest.entry_list(), terms)
      == cents_held(restrictions.household.lots.entry_list(), terms)
    invariant are_proper(classes, restrictions.household, terms)
    invariant every _, class in classes {
      every offer in class.offers { not _rest.has(offer.name) }
    }

    invariant every _, class in classes { are_open(class.offers, proposal.sales, terms.day) }
    invariant every key, held in restrictions.household.lots {
      if not _rest.has(key) and is_available(restrictions.household, terms, key, held) {
        is_offered(classes, restrictions.household, key, held)
      }
    }

    if lot.shares_left() == 0 { continue }
    price = terms.price_of(lot.symbol)
    whole =
      lot.preview_sale(lot.shares_left(), price, terms.day, restrictions.household.kind_of(lot))
    prove whole.proceeds.units == cents_left_in(lot, terms)
    total += whole.proceeds
    if total > max_household_worth { fail Rejection(:range, "worth") }

    class_name = restrictions.household.class_of(name)
    spec before = classes
    edit class = classes.get_or_insert(class_name, Class {})
    class.worth += whole.proceeds
    proposal.reasons[name] = if proposal.sales.get(name) is some(sale) {
      class.raised += sale.proceeds
      :fixed
    } else if restrictions.obstacle(name, lot, price) is some(obstacle) {
      :restricted(obstacle)
    } else if whole.proceeds == 0 {
      :worthless
    } else {
      rate = restrictions.household.tax_year?.rates.for_gain(whole.term) else 0
      class.offers.push(Offer { name, lot, whole, rate })
      :not_needed
    }

    prove every needed: Int {
      every turn: Int {
        total_cents_counted(classes.entry_list(), turn, needed)
          == total_cents_counted(before.entry_list(), turn, needed)
            + if is_cheap_choice(restrictions.household, terms, name, lot, needed, turn) {
              whole.proceeds.units
            } else {
              0
            }
      }
    } by {
      one_class_changes(before, classes, class_name, needed, turn)
    }
  }

  classes
}
