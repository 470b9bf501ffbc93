// What the planner's stages know of each other's work.
part of planner

// The offer is for all that's left of its lot, which would raise something.
spec fn is_sound(offer: Offer, day: time.Date) -> Bool {
  offer.whole.shares == offer.lot.shares_left()
    and offer.whole.proceeds > 0
    and is_part(offer.whole, offer, day)
}

spec fn is_part(sale: Sale, offer: Offer, day: time.Date) -> Bool {
  sale.shares <= offer.lot.shares_left()
    and sale.price == offer.whole.price
    and sale == offer.lot.preview_sale(sale.shares, sale.price, day, offer.whole.kind())
}

// No lot is offered twice, or has a sale yet.
spec fn are_open(offers: [Offer], sales: Map<Name, Sale>, day: time.Date) -> Bool {
  every offer in offers {
    is_sound(offer, day)
      and not sales.has(offer.name)
      and offers.count(other => other.name == offer.name) == 1
  }
}

// No lot is offered by two classes.
spec fn are_apart(classes: Map<Name, Class>) -> Bool {
  every name, class in classes {
    every other_name, other in classes {
      name == other_name or every a in class.offers {
        every b in other.offers { a.name != b.name }
      }
    }
  }
}

spec fn is_from(offers: [Offer], name: Name, sale: Sale, day: time.Date) -> Bool {
  any offer in offers { offer.name == name and is_part(sale, offer, day) }
}

spec fn are_sold_out(offers: [Offer], sales: Map<Name, Sale>) -> Bool {
  every offer in offers { sales.get(offer.name) == offer.whole }
}

spec fn is_same_try(a: Proposal, b: Proposal) -> Bool {
  (a.amount, a.basis, a.goal) == (b.amount, b.basis, b.goal)
}

// Each sale from before is still there, unaltered.
spec fn are_intact(before: Map<Name, Sale>, after: Map<Name, Sale>) -> Bool {
  every name, sale in before { after.get(name) == sale }
}

// A surplus of this many cents is less than the last share of one of the new sales raises.
spec fn is_within_a_share(cents: Int, before: Map<Name, Sale>, after: Map<Name, Sale>) -> Bool {
  cents <= 0
    or any name, sale in after { not before.has(name) and is_under_last_share(cents, sale) }
}

// The new sales are from these offers. They come to within a share of the goal, or else are all
// that the offers could raise.
spec fn are_chosen(
  classes: Map<Name, Class>,
  before: Map<Name, Sale>,
  after: Map<Name, Sale>,
  goal: Int,
  day: time.Date,
) -> Bool {
  are_intact(before, after)
    and (every name, sale in after {
      before.has(name) or any _, class in classes { is_from(class.offers, name, sale, day) }
    })
    and is_within_a_share(cents_raised(after) - goal, before, after)
    and (cents_raised(after) >= goal
      or every _, class in classes { are_sold_out(class.offers, after) })
    and cents_raised(after) >= min(goal, cents_raised(before) + total_cents_offered(classes))
}

spec fn are_everything(parts: [Money], classes: Map<Name, Class>) -> Bool {
  every j, entry in classes.entry_list() {
    j < parts.size and parts[j].units == cents_offered(entry.value.offers)
  }
}

// Each offer is of one of the household's lots that may be sold, and is in that lot's class.
spec fn are_proper(classes: Map<Name, Class>, household: Household, terms: Terms) -> Bool {
  every name, class in classes {
    every offer in class.offers {
      household.lots.get(offer.name) == offer.lot
        and household.securities.get(offer.lot.symbol)?.class == name
        and is_proper_sale(household, terms, offer.name, offer.whole)
    }
  }
}

spec fn is_offered(classes: Map<Name, Class>, household: Household, name: Name, lot: Lot) -> Bool {
  household.securities.get(lot.symbol) is some(security)
    and classes.get(security.class) is some(class)
    and any offer in class.offers { offer.name == name }
}

spec fn are_all_offered(classes: Map<Name, Class>, household: Household, terms: Terms) -> Bool {
  every name, lot in household.lots {
    if is_available(household, terms, name, lot) { is_offered(classes, household, name, lot) }
  }
}

// It has just the adviser's own sales, and an offer for each lot that's left to the server.
spec fn is_ready(groundwork: Groundwork, household: Household, terms: Terms) -> Bool {
  own = groundwork.proposal.sales
  classes = groundwork.classes
  terms.amount == groundwork.proposal.amount
    and terms.basis == groundwork.proposal.basis
    and has_rates_if_net(household, terms)
    and has_all_names(household, terms)
    and (every name, shares in terms.fixed { own.get(name)?.shares == shares })
    and (every name, sale in own {
      terms.fixed.has(name) and is_proper_sale(household, terms, name, sale)
    })
    and cents_raised(own) == cents_fixed(terms.fixed.entry_list(), household, terms)
    and are_proper(classes, household, terms)
    and are_apart(classes)
    and (every _, class in classes { are_open(class.offers, own, terms.day) })
    and are_all_offered(classes, household, terms)
    and every needed: Int {
      every turn: Int {
        total_cents_counted(classes.entry_list(), turn, needed)
          == cents_in_cheap_lots(household.lots.entry_list(), household, terms, needed, turn)
      }
    }
}

proof fn nothing_is_left(
  classes: Map<Name, Class>,
  sales: Map<Name, Sale>,
  household: Household,
  terms: Terms,
) {
  require are_proper(classes, household, terms)
  require every _, class in classes { are_sold_out(class.offers, sales) }
  require every _, class in classes {
    every offer in class.offers { is_sound(offer, terms.day) }
  }

  require are_all_offered(classes, household, terms)

  claim sells_all_it_can(sales, household, terms)
}

// Each class has only offers that it had before, and none of them more often.
spec fn are_among(after: Map<Name, Class>, before: Map<Name, Class>) -> Bool {
  every name, class in after {
    every offer in class.offers {
      before.get(name) is some(was)
        and was.offers.has(offer)
        and class.offers.count(other => other.name == offer.name)
          <= was.offers.count(other => other.name == offer.name)
    }
  }
}

proof fn offers_stay_sound(
  before: Map<Name, Class>,
  after: Map<Name, Class>,
  sales: Map<Name, Sale>,
  household: Household,
  terms: Terms,
) {
  require are_among(after, before) and are_proper(before, household, terms) and are_apart(before)
  require every _, class in before { are_open(class.offers, sales, terms.day) }

  claim are_proper(after, household, terms)
  claim are_apart(after)
  claim every _, class in after { are_open(class.offers, sales, terms.day) }
}
