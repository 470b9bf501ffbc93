// What holds of the sales once the dear lots have been withdrawn.
part of planner

spec fn is_dear_offer(offer: Offer, needed: Int) -> Bool {
  (min(offer.whole.shares.units, 10_000) * offer.whole.price.units + 500_000) / 1_000_000
    > 2 * needed
}

spec fn has_no_dear_offer(classes: Map<Name, Class>, needed: Int) -> Bool {
  every _, class in classes {
    every offer in class.offers { not is_dear_offer(offer, needed) }
  }
}

spec fn lack_only_dear(before: Map<Name, Class>, after: Map<Name, Class>, needed: Int) -> Bool {
  every name, class in before {
    after.get(name) is some(left)
      and every offer in class.offers { is_dear_offer(offer, needed) or left.offers.has(offer) }
  }
}

proof fn sales_are_from_offers(
  classes: Map<Name, Class>,
  own: Map<Name, Sale>,
  sales: Map<Name, Sale>,
  household: Household,
  terms: Terms,
  needed: Int,
) {
  require are_proper(classes, household, terms)
  require every _, class in classes { are_open(class.offers, own, terms.day) }
  require every name, sale in sales {
    own.has(name) or any _, class in classes { is_from(class.offers, name, sale, terms.day) }
  }

  claim every name, sale in sales {
    own.has(name) or is_proper_sale(household, terms, name, sale)
  }

  claim if has_no_dear_offer(classes, needed) {
    every name, lot in household.lots {
      if sales.has(name) and not own.has(name) { not is_dear(lot, terms, needed) }
    }
  }
}

// The surplus is under one of the chosen shares, and none of those is dear.
proof fn surplus_is_modest(
  surplus: Int,
  own: Map<Name, Sale>,
  sales: Map<Name, Sale>,
  household: Household,
  terms: Terms,
  needed: Int,
) {
  require needed > 0 and is_within_a_share(surplus, own, sales)
  require every name, sale in sales {
    own.has(name)
      or (is_proper_sale(household, terms, name, sale)
        and household.lots.get(name) is some(lot)
        and not is_dear(lot, terms, needed))
  }

  claim surplus <= 2 * needed
}
