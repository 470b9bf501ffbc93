// Divides the cash to be raised among asset classes, so as to end as near the target mix as
// possible. It's like lowering a water level: the class that's furthest over its target gives
// first, and each of the others joins in when the level comes down to it.
import ./amounts { Money }

pub data Supply {
  excess: Money,     // how far the class is over its target, which may be negative
  available: Money,  // the worth of its lots that may be sold
} where available >= 0

// Returns how much each class gives.
pub fn apportion(needed: Money, supplies: [Supply]) -> List<Money> {
  require needed >= 0

  claim result.size == supplies.size
  claim every i in 0..result.size { 0 <= result[i] <= supplies[i].available }
  claim result.sum() == min(needed, supplies.sum(supply => supply.available))

  // Moving a cent from one class's part to another's couldn't bring the mix closer.
  claim every i in 0..result.size {
    every j in 0..result.size {
      if result[i] > 0 and result[j] < supplies[j].available {
        supplies[j].excess - result[j] <= supplies[i].excess - result[i] + 0.01
      }
    }
  }

  level = lowest_level(needed, supplies)
  var parts = supplies.map(supply => supply.given_at(level))

  // One level lower would be too much, so the last few cents come from just some of the classes.
  var rest = needed - parts.sum()
  for i, supply in supplies {
    invariant parts.size == supplies.size and rest >= 0 and parts.sum() + rest == needed
    invariant every j in 0..parts.size {
      share(supplies[j], level.units) <= parts[j].units <= share(supplies[j], level.units - 1)
    }

    invariant every j in i..parts.size { parts[j].units == share(supplies[j], level.units) }
    invariant rest == 0 or every j in 0..i { parts[j].units == share(supplies[j], level.units - 1) }

    if rest > 0 and supply.given_at(level - 0.01) > parts[i] {
      parts[i] += 0.01
      rest -= 0.01
    }
  }

  prove rest == 0 or parts.sum().units == total(supplies, level.units - 1)
  prove parts.sum() <= supplies.sum(supply => supply.available)
  parts
}

// What the class gives if no more than `level` of its excess is to remain.
fn Supply.given_at(self, level: Money) -> Money {
  claim result.units == share(self, level.units)

  (@excess - level).clamp(0, @available)
}

// This is a loop because a proof can't see into a `sum` of calls that might overflow.
fn raised_at(supplies: [Supply], level: Money) -> Money {
  claim result.units == total(supplies, level.units)

  var raised: Money = 0
  for supply in supplies { raised += supply.given_at(level) }

  raised
}

// Finds the lowest level that raises no more than is needed, by bisection.
fn lowest_level(needed: Money, supplies: [Supply]) -> Money {
  require needed >= 0

  claim total(supplies, result.units) <= needed.units
  claim is_as_low_as_needed(supplies, result.units, needed)

  var low = supplies.map(supply => supply.excess - supply.available).min() else return 0
  var high = supplies.map(supply => supply.excess).max() else return 0
  prove every supply in supplies { share(supply, high.units) == 0 }
  while low < high {
    // `high` never raises too much, and there's no need to go below `low`.
    invariant low <= high
      and total(supplies, high.units) <= needed.units
      and is_as_low_as_needed(supplies, low.units, needed)

    middle = low + (high - low).div(2, :floor)
    if raised_at(supplies, middle) <= needed { high = middle } else { low = middle + 0.01 }
  }

  low
}

// ## What proofs know of a level, in cents

spec fn share(supply: Supply, level: Int) -> Int {
  max(0, min(supply.excess.units - level, supply.available.units))
}

spec fn total(supplies: [Supply], level: Int) -> Int {
  supplies.sum(supply => share(supply, level))
}

// A cent lower would raise too much, or else every class already gives all that it has.
spec fn is_as_low_as_needed(supplies: [Supply], level: Int, needed: Money) -> Bool {
  total(supplies, level - 1) > needed.units
    or every supply in supplies { share(supply, level) == supply.available.units }
}
