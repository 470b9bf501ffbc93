// A lot is dear if one share, or all that's left if that's less, would raise more than twice the
// cash that's needed. Any other lot is cheap.
part of planner

fn Offer.is_dear(self, needed: Money) -> Bool {
  claim result == is_dear_offer(self, needed.units)

  amounts.worth(min(@whole.shares, 1), @whole.price) > needed * 2
}

// Withdraws the dear lots' offers, if the cheap ones can raise what's needed. Those lots still
// count in their classes' worth.
fn hold_dear_lots(edit reasons: Map<Name, Reason>, edit classes: Map<Name, Class>, needed: Money) {
  claim are_among(classes, old classes) and lack_only_dear(old classes, classes, needed.units)
  claim if total_cents_counted((old classes).entry_list(), last_turn, needed.units)
      >= needed.units {
    has_no_dear_offer(classes, needed.units) and total_cents_offered(classes) >= needed.units
  } else {
    identical(classes, old classes)
  }

  cheap = cash_on_offer(classes, cheap_for: needed)
  if cheap < needed { return }

  for _, edit class in classes {
    invariant total_cents_counted(classes.entry_list(), last_turn, needed.units) == cheap.units
    invariant every name, held in classes {
      _rest.has(name) or every offer in held.offers { not is_dear_offer(offer, needed.units) }
    }

    for offer in class.offers {
      if offer.is_dear(needed) { reasons[offer.name] = :dear }
    }

    spec before = class.offers
    class.offers.retain(offer => not offer.is_dear(needed))
    prove class.offers == before.filter(offer => not is_dear_offer(offer, needed.units))
    prove cents_counted(class.offers, last_turn, needed.units)
      == cents_counted(before, last_turn, needed.units)
  }

  prove every entry in classes.entry_list() {
    cents_offered(entry.value.offers) == cents_counted(entry.value.offers, last_turn, needed.units)
  }
}
