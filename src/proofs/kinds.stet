// Why settling the other kinds of account, and then choosing within one, uses them in turn.
part of planner

spec fn are_unsold(offers: [Offer], sales: Map<Name, Sale>) -> Bool {
  every offer in offers {
    not sales.has(offer.name) and offers.count(other => other.name == offer.name) == 1
  }
}

spec fn is_narrowed(before: [Offer], after: [Offer], kind: Kind) -> Bool {
  after == before.filter(offer => offer.turn() == kind.turn)
}

// Each class is left with just its offers of this kind.
spec fn are_narrowed(before: Map<Name, Class>, after: Map<Name, Class>, kind: Kind) -> Bool {
  (every name, _ in after { before.has(name) }) and every name, class in before {
    after.get(name) is some(left) and is_narrowed(class.offers, left.offers, kind)
  }
}

spec fn is_offered_before(offers: [Offer], name: Name, kind: Kind) -> Bool {
  any offer in offers { offer.name == name and offer.turn() < kind.turn }
}

spec fn are_sold_before(offers: [Offer], sales: Map<Name, Sale>, kind: Kind) -> Bool {
  every offer in offers {
    offer.turn() >= kind.turn or sales.get(offer.name) == offer.whole
  }
}

// The new sales are all of each offer of an earlier kind, and nothing else.
spec fn are_used_first(
  classes: Map<Name, Class>,
  before: Map<Name, Sale>,
  after: Map<Name, Sale>,
  kind: Kind,
) -> Bool {
  are_intact(before, after)
    and (every _, class in classes { are_sold_before(class.offers, after, kind) })
    and every name, _ in after {
      before.has(name) or any _, class in classes { is_offered_before(class.offers, name, kind) }
    }
}

// No offer has a sale unless each one of an earlier kind is sold whole.
spec fn are_in_turn(classes: Map<Name, Class>, sales: Map<Name, Sale>) -> Bool {
  every _, class in classes {
    every offer in class.offers {
      if sales.has(offer.name) {
        every _, other in classes { are_sold_before(other.offers, sales, offer.whole.kind()) }
      }
    }
  }
}

proof fn one_kind_stays_open(
  classes: Map<Name, Class>,
  narrowed: Map<Name, Class>,
  own: Map<Name, Sale>,
  settled: Map<Name, Sale>,
  kind: Kind,
  day: time.Date,
) {
  require are_apart(classes) and every _, class in classes { are_open(class.offers, own, day) }
  require are_narrowed(classes, narrowed, kind) and are_used_first(classes, own, settled, kind)

  claim are_among(narrowed, classes) and are_apart(narrowed)
  claim every _, class in narrowed { are_open(class.offers, settled, day) }

  prove are_among(narrowed, classes)

  prove every _, class in classes {
    every offer in class.offers { offer.turn() < kind.turn or not settled.has(offer.name) }
  }
}

// Selling the earlier kinds and then choosing within this one is a way to choose from all the
// offers.
proof fn kinds_add_up(
  classes: Map<Name, Class>,
  narrowed: Map<Name, Class>,
  own: Map<Name, Sale>,
  settled: Map<Name, Sale>,
  sales: Map<Name, Sale>,
  goal: Int,
  kind: Kind,
  day: time.Date,
) {
  require are_apart(classes) and every _, class in classes { are_open(class.offers, own, day) }
  require are_narrowed(classes, narrowed, kind) and are_used_first(classes, own, settled, kind)
  require cents_raised(settled) + total_cents_offered(narrowed)
    == cents_raised(own) + total_cents_counted(classes.entry_list(), kind.turn, none)
  require total_cents_counted(classes.entry_list(), kind.turn, none)
    >= min(goal - cents_raised(own), total_cents_offered(classes))
  require are_chosen(narrowed, settled, sales, goal, day)

  claim are_chosen(classes, own, sales, goal, day)
  claim are_in_turn(classes, sales)

  one_kind_stays_open(classes, narrowed, own, settled, kind, day)
  prove every _, class in narrowed {
    every offer in class.offers { offer.turn() == kind.turn }
  }

  prove every _, class in classes { are_sold_before(class.offers, sales, kind) }
  prove every _, class in classes {
    every offer in class.offers { offer.turn() <= kind.turn or not sales.has(offer.name) }
  }

  if cents_raised(sales) < goal { no_kind_is_later(classes, kind) }
}

// Each offer would raise something, so if these kinds have all the cash, they have all the offers.
proof fn no_kind_is_later(classes: Map<Name, Class>, kind: Kind) {
  require every _, class in classes {
    every offer in class.offers { offer.whole.proceeds > 0 }
  }

  require total_cents_counted(classes.entry_list(), kind.turn, none) >= total_cents_offered(classes)

  claim every _, class in classes {
    every offer in class.offers { offer.turn() <= kind.turn }
  }
}

// What holds of the offers holds of the lots, since each available lot has one unless it's held as
// dear.
proof fn earlier_kinds_are_sold_out(
  all: Map<Name, Class>,
  choices: Map<Name, Class>,
  own: Map<Name, Sale>,
  sales: Map<Name, Sale>,
  household: Household,
  terms: Terms,
  needed: Int,
  holds_dear: Bool,
) {
  require are_proper(all, household, terms) and are_proper(choices, household, terms)
  require every _, class in all { are_open(class.offers, own, terms.day) }
  require are_all_offered(all, household, terms)
  require if holds_dear { lack_only_dear(all, choices, needed) } else { identical(all, choices) }
  require every name, sale in sales {
    terms.fixed.has(name)
      or any _, class in choices { is_from(class.offers, name, sale, terms.day) }
  }

  require are_in_turn(choices, sales)

  claim uses_kinds_in_turn(sales, household, terms, needed, holds_dear)

  prove every _, class in choices {
    every offer in class.offers { offer.whole.kind() == household.kind_of(offer.lot) }
  }

  prove every name, lot in household.lots {
    if is_available(household, terms, name, lot)
        and not (holds_dear and is_dear(lot, terms, needed)) {
      any _, class in choices {
        any offer in class.offers {
          offer.name == name and offer.whole.shares == lot.shares_left()
        }
      }
    }
  }
}
