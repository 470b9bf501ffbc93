// What a proposal has to be. The claims on `propose` are in these terms.
part of planner

// Its proceeds, less its tax if its amount is net.
pub spec fn cents_toward_amount(proposal: Proposal) -> Int {
  cents_raised(proposal.sales)
    - if proposal.basis is :net and proposal.tax is some(tax) { tax.units } else { 0 }
}

pub spec fn follows_terms(proposal: Proposal, household: Household, terms: Terms) -> Bool {
  terms.amount == proposal.amount
    and terms.basis == proposal.basis
    and has_rates_if_net(household, terms)
    and has_all_names(household, terms)
    and is_tax_for(household, proposal.sales, proposal.tax)
    and (every name, sale in proposal.sales { is_proper_sale(household, terms, name, sale) })
    and (every name, shares in terms.fixed { proposal.sales.get(name)?.shares == shares })
}

// The lot has the shares and may be sold, and the sale's figures are right at the pinned price.
pub spec fn is_proper_sale(household: Household, terms: Terms, name: Name, sale: Sale) -> Bool {
  household.lots.get(name) is some(lot)
    and terms.prices.get(lot.symbol) == sale.price
    and sale.shares <= lot.shares_left()
    and may_sell(household, terms.kept, terms.day, name, lot, sale.price)
    and sale == lot.preview_sale(sale.shares, sale.price, terms.day, household.kind_of(lot))
}

// It falls short of its goal only if it sells every share that's available. If the lots that aren't
// dear can raise what's needed, it chooses only those, and its surplus is at most twice that.
spec fn is_well_chosen(proposal: Proposal, household: Household, terms: Terms) -> Bool {
  sales = proposal.sales
  surplus = cents_raised(sales) - proposal.goal.units
  needed = proposal.goal.units - cents_fixed(terms.fixed.entry_list(), household, terms)
  cheap = cents_in_cheap_lots(household.lots.entry_list(), household, terms, needed, last_turn)
  (if surplus < 0 { sells_all_it_can(sales, household, terms) })
    and (if surplus > 0 { has_no_share_to_spare(sales, terms, surplus) })
    and (if cheap >= needed { chooses_no_dear_lot(sales, household, terms, needed) })
    and (if cheap >= needed > 0 { surplus <= 2 * needed })
    and uses_kinds_in_turn(sales, household, terms, needed, holds_dear: cheap >= needed)
}

spec fn is_last_try(proposal: Proposal) -> Bool {
  cents_toward_amount(proposal) >= proposal.amount.units
    or cents_raised(proposal.sales) < proposal.goal.units
}

// It's the least stop between the last try's proceeds and the sum due, or else that sum.
spec fn is_next_goal(goal: Int, tried: Proposal, household: Household, terms: Terms) -> Bool {
  tax = tried.tax else return false
  due = tried.amount.units + tax.units
  raised = cents_raised(tried.sales)
  raised < goal <= due
    and (goal == due or any last: Kind { goal == cents_at_stop(household, terms, due, last) })
    and every last: Kind {
      not (raised < cents_at_stop(household, terms, due, last) < goal)
    }
}

spec fn cents_at_stop(household: Household, terms: Terms, due: Int, last: Kind) -> Int {
  own = cents_fixed(terms.fixed.entry_list(), household, terms)
  own + cents_in_cheap_lots(household.lots.entry_list(), household, terms, due - own, last.turn)
}

// If the server chose any sales, one share fewer of one of them would fall short.
spec fn has_no_share_to_spare(sales: Map<Name, Sale>, terms: Terms, surplus: Int) -> Bool {
  (every name, _ in sales { terms.fixed.has(name) }) or any name, sale in sales {
    not terms.fixed.has(name) and is_under_last_share(surplus, sale)
  }
}

spec fn chooses_no_dear_lot(
  sales: Map<Name, Sale>,
  household: Household,
  terms: Terms,
  needed: Int,
) -> Bool {
  every name, lot in household.lots {
    if sales.has(name) and not terms.fixed.has(name) { not is_dear(lot, terms, needed) }
  }
}

// The server chooses no lot while it leaves available shares of an earlier kind of account, unless
// it holds those as dear.
spec fn uses_kinds_in_turn(
  sales: Map<Name, Sale>,
  household: Household,
  terms: Terms,
  needed: Int,
  holds_dear: Bool,
) -> Bool {
  every name, lot in household.lots {
    every earlier_name, earlier in household.lots {
      if sales.has(name)
          and not terms.fixed.has(name)
          and household.kind_of(earlier).turn < household.kind_of(lot).turn
          and is_available(household, terms, earlier_name, earlier)
          and not (holds_dear and is_dear(earlier, terms, needed)) {
        sales.get(earlier_name)?.shares == earlier.shares_left()
      }
    }
  }
}

// The lot may be sold and would raise something, and the adviser has left it to the server.
spec fn is_available(household: Household, terms: Terms, name: Name, lot: Lot) -> Bool {
  not terms.fixed.has(name)
    and terms.prices.get(lot.symbol) is some(price)
    and may_sell(household, terms.kept, terms.day, name, lot, price)
    and amounts.worth(lot.shares_left(), price) > 0
}

spec fn sells_all_it_can(sales: Map<Name, Sale>, household: Household, terms: Terms) -> Bool {
  every name, lot in household.lots {
    if is_available(household, terms, name, lot) { sales.get(name)?.shares == lot.shares_left() }
  }
}

// The proceeds of the adviser's own sales.
spec fn cents_fixed(fixed: [MapEntry<Name, Shares>], household: Household, terms: Terms) -> Int {
  fixed.sum(entry => if household.lots.get(entry.key) is some(lot) {
    cents_at_pinned_price(entry.value.units, lot, terms)
  } else {
    0
  })
}

// One share, or all that's left if that's less, would raise more than twice what's needed.
spec fn is_dear(lot: Lot, terms: Terms, needed: Int) -> Bool {
  cents_at_pinned_price(min(lot.shares.units - lot.sold.units, 10_000), lot, terms) > 2 * needed
}

// What the available lots that aren't dear could raise, in the kinds of account up to this turn.
spec fn cents_in_cheap_lots(
  held: [MapEntry<Name, Lot>],
  household: Household,
  terms: Terms,
  needed: Int,
  up_to_turn: Int,
) -> Int {
  held.sum(entry => {
    is_counted = is_cheap_choice(household, terms, entry.key, entry.value, needed, up_to_turn)
    if is_counted { cents_left_in(entry.value, terms) } else { 0 }
  })
}

spec fn is_cheap_choice(
  household: Household,
  terms: Terms,
  name: Name,
  lot: Lot,
  needed: Int,
  up_to_turn: Int,
) -> Bool {
  is_available(household, terms, name, lot)
    and not is_dear(lot, terms, needed)
    and household.kind_of(lot).turn <= up_to_turn
}

// It's less than the sale's last share, or part of a share, adds to its proceeds.
spec fn is_under_last_share(cents: Int, sale: Sale) -> Bool {
  cents < sale.proceeds.units - cents_without_last_share(sale.shares, sale.price)
}

spec fn cents_without_last_share(shares: Shares, price: Price) -> Int {
  ((shares.units - 1) / 10_000 * price.units + 50) / 100
}

// It has an amount, a target and the prices and rates that it needs, what it names is in the
// records, and the adviser's sales can be made.
spec fn is_complete(household: Household, terms: Terms) -> Bool {
  terms.amount is not none
    and terms.target is not none
    and has_prices(household, terms)
    and has_rates_if_net(household, terms)
    and has_all_names(household, terms)
    and can_sell_fixed(household, terms)
}

// It's worth more than 10^15.
spec fn is_too_rich(household: Household, terms: Terms) -> Bool {
  cents_held(household.lots.entry_list(), terms) > 100_000_000_000_000_000
}

spec fn cents_held(held: [MapEntry<Name, Lot>], terms: Terms) -> Int {
  held.sum(entry => cents_left_in(entry.value, terms))
}

spec fn cents_left_in(lot: Lot, terms: Terms) -> Int {
  claim result >= 0

  cents_at_pinned_price(lot.shares.units - lot.sold.units, lot, terms)
}

// What so many ten-thousandths of a share would raise at the pinned price.
spec fn cents_at_pinned_price(units: Int, lot: Lot, terms: Terms) -> Int {
  price = terms.prices.get(lot.symbol) else return 0
  (units * price.units + 500_000) / 1_000_000
}

spec fn has_prices(household: Household, terms: Terms) -> Bool {
  every _, lot in household.lots { lot.sold == lot.shares or terms.prices.has(lot.symbol) }
}

spec fn has_rates_if_net(household: Household, terms: Terms) -> Bool {
  terms.basis is :gross or household.tax_year is not none
}

spec fn can_sell_fixed(household: Household, terms: Terms) -> Bool {
  every name, shares in terms.fixed {
    household.lots.get(name) is some(lot)
      and terms.prices.get(lot.symbol) is some(price)
      and shares <= lot.shares_left()
      and may_sell(household, terms.kept, terms.day, name, lot, price)
  }
}

spec fn cents_raised(sales: Map<Name, Sale>) -> Int {
  sales.values().sum(sale => sale.proceeds.units)
}
