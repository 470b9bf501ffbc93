// What the planner's stages know of each other's work.
part of planner

// The offer is for all that's left of its lot, which would raise something.
spec fn is_sound(offer: Offer, day: time.Date) -> Bool {
  offer.whole.shares == offer.lot.shares_left()
    and offer.whole.proceeds > 0
    and is_part(offer.whole, offer, day)
}

spec fn is_part(sale: Sale, offer: Offer, day: time.Date) -> Bool {
  sale.shares <= offer.lot.shares_left()
    and sale.price == offer.whole.price
    and sale == offer.lot.preview_sale(sale.shares, sale.price, day)
}

// No lot is offered twice, or has a sale yet.
spec fn are_open(offers: [Offer], sales: Map<Name, Sale>, day: time.Date) -> Bool {
  every offer in offers {
    is_sound(offer, day)
      and not sales.has(offer.name)
      and offers.count(other => other.name == offer.name) == 1
  }
}

// No lot is offered by two classes.
spec fn are_apart(classes: Map<Name, Class>) -> Bool {
  every name, class in classes {
    every other_name, other in classes {
      name == other_name or every a in class.offers {
        every b in other.offers { a.name != b.name }
      }
    }
  }
}

spec fn is_from(offers: [Offer], name: Name, sale: Sale, day: time.Date) -> Bool {
  any offer in offers { offer.name == name and is_part(sale, offer, day) }
}

spec fn are_sold_out(offers: [Offer], sales: Map<Name, Sale>) -> Bool {
  every offer in offers { sales.get(offer.name) == offer.whole }
}

spec fn are_kept(before: Map<Name, Sale>, after: Map<Name, Sale>) -> Bool {
  every name, sale in before { after.get(name) == sale }
}

// A surplus of this many cents is less than the last share of one of the new sales raises.
spec fn is_within_a_share(cents: Int, before: Map<Name, Sale>, after: Map<Name, Sale>) -> Bool {
  cents <= 0
    or any name, sale in after { not before.has(name) and is_under_last_share(cents, sale) }
}

spec fn cents_offered(offers: [Offer]) -> Int { offers.sum(offer => offer.whole.proceeds.units) }

spec fn are_everything(parts: [Money], classes: Map<Name, Class>) -> Bool {
  every j, entry in classes.entry_list() {
    j < parts.size and parts[j].units == cents_offered(entry.value.offers)
  }
}

// Each offer is of one of the household's lots that may be sold, and is in that lot's class.
spec fn are_proper(classes: Map<Name, Class>, household: Household, terms: Terms) -> Bool {
  every name, class in classes {
    every offer in class.offers {
      household.lots.get(offer.name) == offer.lot
        and household.securities.get(offer.lot.symbol)?.class == name
        and is_proper_sale(household, terms, offer.name, offer.whole)
    }
  }
}

spec fn is_offered(classes: Map<Name, Class>, household: Household, name: Name, lot: Lot) -> Bool {
  household.securities.get(lot.symbol) is some(security)
    and classes.get(security.class) is some(class)
    and any offer in class.offers { offer.name == name }
}

proof fn nothing_is_left(
  classes: Map<Name, Class>,
  sales: Map<Name, Sale>,
  household: Household,
  terms: Terms,
) {
  require are_proper(classes, household, terms)
  require every _, class in classes { are_sold_out(class.offers, sales) }
  require every _, class in classes {
    every offer in class.offers { is_sound(offer, terms.day) }
  }

  require every name, lot in household.lots {
    if is_available(household, terms, name, lot) { is_offered(classes, household, name, lot) }
  }

  claim sells_all_it_can(sales, household, terms)
}
