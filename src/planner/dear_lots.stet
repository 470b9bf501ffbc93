// A lot is dear if one share, or all that's left if that's less, would raise more than twice the
// cash that's needed. Any other lot is cheap.
part of planner

fn Offer.is_dear(self, needed: Money) -> Bool {
  claim result == is_dear_offer(self, needed.units)

  amounts.worth(min(@whole.shares, 1), @whole.price) > needed * 2
}

// Withdraws the dear lots' offers, if the others can raise what's needed. Those lots still count in
// their classes' worth.
fn hold_dear_lots(edit reasons: Map<Name, Reason>, edit classes: Map<Name, Class>, needed: Money) {
  claim are_among(classes, old classes) and lack_only_dear(old classes, classes, needed.units)
  claim if cents_in_other_offers((old classes).entry_list(), needed.units, :exempt)
      >= needed.units {
    has_no_dear_offer(classes, needed.units) and cents_on_offer(classes) >= needed.units
  } else {
    identical(classes, old classes)
  }

  others = offered_without_dear(classes, needed, :exempt)
  if others < needed { return }

  for _, edit class in classes {
    invariant cents_in_other_offers(classes.entry_list(), needed.units, :exempt) == others.units
    invariant every name, held in classes {
      _rest.has(name) or every offer in held.offers { not is_dear_offer(offer, needed.units) }
    }

    for offer in class.offers {
      if offer.is_dear(needed) { reasons[offer.name] = :dear }
    }

    spec before = class.offers
    class.offers.retain(offer => not offer.is_dear(needed))
    prove class.offers == before.filter(offer => not is_dear_offer(offer, needed.units))
    prove cents_unless_dear(class.offers, needed.units, :exempt)
      == cents_unless_dear(before, needed.units, :exempt)
  }

  prove every entry in classes.entry_list() {
    cents_offered(entry.value.offers)
      == cents_unless_dear(entry.value.offers, needed.units, :exempt)
  }
}

// What the lots that aren't dear could raise, in the kinds of account up to `last`.
fn offered_without_dear(classes: Map<Name, Class>, needed: Money, last: Kind) -> Money {
  claim result.units == cents_in_other_offers(classes.entry_list(), needed.units, last)

  var others: Money = 0
  for _, class in classes {
    invariant others.units + cents_in_other_offers(_rest.entry_list(), needed.units, last)
      == cents_in_other_offers(classes.entry_list(), needed.units, last)

    others += class.offers.sum(offer => if offer.turn() > last.turn or offer.is_dear(needed) {
      0
    } else {
      offer.whole.proceeds
    })
  }

  others
}
