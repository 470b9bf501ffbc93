// Divides the cash to be raised among asset classes, so as to end as near the target mix as
// possible. It's like lowering a water level: the class that's furthest over its target gives
// first, and each of the others joins in when the level comes down to it.
import ./amounts { Money }

pub data Supply {
  excess: Money,     // how far the class is over its target, which may be negative
  available: Money,  // the worth of its lots that may be sold
} where available >= 0

// Returns how much each class gives.
pub fn apportion(needed: Money, supplies: [Supply]) -> List<Money> {
  require needed >= 0

  claim result.size == supplies.size
  claim every i in 0..result.size { 0 <= result[i] <= supplies[i].available }
  tested claim result.sum() == min(needed, supplies.sum(supply => supply.available))

  // Moving a cent from one class's part to another's couldn't bring the mix closer.
  tested claim every i in 0..result.size {
    every j in 0..result.size {
      if result[i] > 0 and result[j] < supplies[j].available {
        supplies[j].excess - result[j] <= supplies[i].excess - result[i] + 0.01
      }
    }
  }

  level = lowest_level(needed, supplies)
  var parts = supplies.map(supply => supply.given_at(level))

  // One level lower would be too much, so the last few cents come from just some of the classes.
  var rest = needed - parts.sum()
  for i, supply in supplies {
    if rest > 0 and supply.given_at(level - 0.01) > parts[i] {
      parts[i] += 0.01
      rest -= 0.01
    }
  }

  parts
}

// What the class gives if no more than `level` of its excess is to remain.
fn Supply.given_at(self, level: Money) -> Money { (@excess - level).clamp(0, @available) }

// Finds the lowest level that raises no more than is needed, by bisection.
fn lowest_level(needed: Money, supplies: [Supply]) -> Money {
  var low = supplies.map(supply => supply.excess - supply.available).min() else return 0
  var high = supplies.map(supply => supply.excess).max() else return 0
  while low < high {
    middle = low + (high - low).div(2, :floor)
    if supplies.sum(supply => supply.given_at(middle)) <= needed {
      high = middle
    } else {
      low = middle + 0.01
    }
  }

  low
}
