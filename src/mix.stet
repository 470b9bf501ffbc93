// Divides the cash to be raised among asset classes, so as to end near the target mix. It's like
// lowering a water level: each class gives the whole shares that leave it nearest the level, and
// the level comes down until they raise enough.
import ./amounts { Money, Quantity }
import ./lots { Sale }

part proofs/mix

pub data Supply {
  excess: Money,     // how far the class is over its target, which may be negative
  lots: List<Sale>,  // the sale of all of each lot that may be sold, in the order of their turns
}

// Keeping some of the first class's shares, and selling as much more of the second's, couldn't
// bring the mix closer.
spec fn are_balanced(first: Supply, first_part: Int, second: Supply, second_part: Int) -> Bool {
  every less: Int {
    every more: Int {
      if can_raise(first.lots, less)
          and can_raise(second.lots, more)
          and 0 < first_part - less
          and first_part - less == more - second_part {
        second.excess.units - second_part <= first.excess.units - less
      }
    }
  }
}

// Returns how much each class gives. Whole shares may come to more than is needed.
pub fn apportion(needed: Money, supplies: [Supply]) -> List<Money> {
  proved require are_priced(supplies)

  claim result.size == supplies.size
  claim every i in 0..result.size {
    0 <= result[i].units <= cents_in(supplies[i].lots)
      and can_raise(supplies[i].lots, result[i].units)
  }

  claim are_enough(supplies, result, needed)
  claim every i in 0..result.size {
    every j in 0..result.size {
      are_balanced(supplies[i], result[i].units, supplies[j], result[j].units)
    }
  }

  (level, enough) = highest_level(needed, supplies)
  var parts = enough

  // Several classes' shares may have come level at once, and then only some may be needed.
  var surplus = parts.sum() - needed
  if surplus <= 0 { return parts }
  for i, fewer in reverse parts_at(supplies, level + 0.01) {
    invariant parts.size == supplies.size and surplus >= 0 and parts.sum() == needed + surplus
    invariant are_nearly_level(supplies, parts, level)

    if parts[i] - fewer <= surplus {
      surplus -= parts[i] - fewer
      parts[i] = fewer
    }
  }

  parts
}

// Finds the highest level that raises enough, by bisection, and the parts at that level.
fn highest_level(needed: Money, supplies: [Supply]) -> (Money, List<Money>) {
  proved require are_priced(supplies)

  claim are_level(supplies, result.1, result.0) and are_enough(supplies, result.1, needed)

  // At `low`, every class gives all that it has.
  var low: Money = 0, high: Money = 0
  for i, supply in supplies {
    invariant every j in 0..i {
      low.units <= supplies[j].excess.units - cents_in(supplies[j].lots)
    }

    low = min(low, supply.excess - supply.lots.sum(lot => lot.proceeds))
    high = max(high, supply.excess)
  }

  var parts = parts_at(supplies, low)
  while low < high {
    middle = low + (high - low).div(2, :ceiling)
    fewer = parts_at(supplies, middle)
    if fewer.sum() >= needed {
      low = middle
      parts = fewer
    } else {
      high = middle - 0.01
    }
  }

  (low, parts)
}

// This is a loop because a proof can't see into a `map` of calls that might overflow.
fn parts_at(supplies: [Supply], level: Money) -> List<Money> {
  proved require are_priced(supplies)

  claim are_level(supplies, result, level)

  var parts = List<Money>()
  for supply in supplies { parts.push(nearest_part(supply.lots, supply.excess - level)) }

  parts
}

// Rounds the cash to what the lots can raise, if each is sold out before the next is begun.
fn nearest_part(lots: [Sale], cash: Money) -> Money {
  proved require every lot in lots { is_priced(lot) }

  claim is_nearest(lots, result.units, cash.units)

  var given: Money = 0, passed: Money = 0
  for i, lot in lots {
    // What's given so far is the answer for the lots so far.
    invariant is_nearest(lots[..i], given.units, cash.units)

    sold = nearest_sale(lot, cash - passed)
    proof one_more_lot(lots[..i], lot, given.units, sold.units, cash.units)
    given += sold
    passed += lot.proceeds
  }

  given
}

// Rounds the cash to what whole shares of the lot, or all of it, would raise. A tie rounds up.
fn nearest_sale(lot: Sale, cash: Money) -> Money {
  proved require is_priced(lot)

  claim is_nearest_sale(lot, result.units, cash.units)

  if cash <= 0 { return 0 }
  if cash >= lot.proceeds { return lot.proceeds }

  // A price's units are hundredths of a cent.
  count =
    cash.units.mul_div(100, lot.price.units, :floor) else panic("the lot is worth more than that")
  below = amounts.worth(Quantity(count), lot.price)
  above = amounts.worth(min(Quantity(count + 1), lot.shares), lot.price)
  prove below.units == cents_from_whole_shares(lot, count)
    and above.units == cents_from_whole_shares(lot, count + 1)
  if cash - below < above - cash { below } else { above }
}
