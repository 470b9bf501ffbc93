// The order in which a class's lots are sold: the least tax for each dollar, then the least gain,
// and then the oldest.
part of planner

// Puts the classes, with the target's, in the order of their names, and each one's offers in the
// order of their turns.
fn line_up(classes: Map<Name, Class>, target: Target) -> Map<Name, Class> {
  claim every name, class in classes {
    result.get(name) is some(sorted) and is_permutation(sorted.offers, class.offers)
  }

  claim are_among(result, classes)

  names = (classes.keys() + target.keys()).sorted()
  var lined_up = Map<Name, Class>()
  for i, name in names {
    invariant every j in 0..i { lined_up.has(names[j]) }
    invariant every key, sorted in lined_up {
      is_permutation(sorted.offers, (classes.get(key) else Class {}).offers)
    }

    var class = classes.get(name) else Class {}
    class.offers.sort_with(sells_before)
    lined_up[name] = class
  }

  lined_up
}

fn sells_before(a: Offer, b: Offer) -> Bool {
  // The least tax for each dollar goes first. Each side is multiplied by both lots' worth.
  spec a_worth = a.lot.shares.units * a.whole.price.units
  spec b_worth = b.lot.shares.units * b.whole.price.units
  spec a_tax = (a_worth - a.lot.cost.units * 1_000_000) * a.rate.units * b_worth
  spec b_tax = (b_worth - b.lot.cost.units * 1_000_000) * b.rate.units * a_worth
  claim result == (a_tax < b_tax or (a_tax == b_tax and gains_less(a, b)))

  // At one rate, less gain never means more tax.
  if a.rate == b.rate { return gains_less(a, b) }
  order = a.tax_times_worth(b).compare(b.tax_times_worth(a))
  if order != 0 { order < 0 } else { gains_less(a, b) }
}

// The exact tax on all of this lot's original shares, times the other's worth. It may not fit in an
// i128.
fn Offer.tax_times_worth(self, other: Offer) -> big.Integer {
  gain = @original_worth() - i128(@lot.cost.units) * amounts.worth_units_per_cent
  big.Integer.from_i128(gain * @rate.units).mul(big.Integer.from_i128(other.original_worth()))
}

fn Offer.original_worth(self) -> i128 { i128(@lot.shares.units) * @whole.price.units }

// More cost for each dollar raised means less gain. In a tie, the older lot goes first, since its
// gain is the likelier to be long-term.
fn gains_less(a: Offer, b: Offer) -> Bool {
  // At one price, the order depends only on what a share cost and when, and not on the lots' sizes.
  spec extra_cost = a.lot.cost.units * b.lot.shares.units - b.lot.cost.units * a.lot.shares.units
  claim if a.whole.price == b.whole.price and a.whole.price > 0 {
    result == (extra_cost > 0 or (extra_cost == 0 and a.lot.bought < b.lot.bought))
  }

  // These are exact, where a sale's cost and proceeds are rounded.
  a_cost = i128(a.lot.cost.units) * b.lot.shares.units * b.whole.price.units
  b_cost = i128(b.lot.cost.units) * a.lot.shares.units * a.whole.price.units
  if a_cost != b_cost { a_cost > b_cost } else { a.lot.bought < b.lot.bought }
}
