import ./amounts { Price, Shares }

fn lot(shares: Shares, price: Price) -> Sale {
  Sale { shares, price, proceeds: amounts.worth(shares, price), cost: 0, term: :long }
}

// Each class has an excess, and that much available in shares of a cent each.
fn parts(needed: Money, supplies: [(Money, Money)]) -> List<Money> {
  apportion(needed, supplies.map(((excess, available)) => Supply {
    excess,
    lots: [lot(Quantity(available.units), 0.01)],
  }))
}

test "the class that's furthest over its target gives first" {
  expect parts(100, [(300, 900), (-200, 900)]) == [100, 0]
  expect parts(100, [(70, 900), (30, 900)]) == [70, 30]
  expect parts(100, [(120, 900), (60, 900), (-80, 900)]) == [80, 20, 0]
}

test "other classes make up for one that's held back, even if they're under target" {
  expect parts(100, [(300, 10), (-100, 900), (-100, 900)]) == [10, 45, 45]
}

test "a tie is split to the cent" {
  expect parts(1, [(5, 9), (5, 9), (5, 9)]) == [0.34, 0.33, 0.33]
}

test "a part is rounded to the nearest whole share, or to the end of a lot" {
  for (cash, rounded) in [
    (-5, 0),
    (4, 0),
    (5, 10),
    (22, 20),
    (23, 25),
    (74, 25),
    (75, 125),
    (999, 225),
  ] {
    expect nearest_part([lot(2.5, 10), lot(2, 100)], Money(cash)) == Money(rounded)
  }
}

test "if there isn't enough, every class gives all that it can" {
  expect parts(100, [(5, 9), (0, 0), (-5, 20)]) == [9, 0, 20]
  expect parts(100, []) == []
}

// The claims cover the calls that return. This looks for one that doesn't.
test "any amount can be apportioned" (needed: u16, classes: List<(i16, u8)>) {
  supplies = classes.map(((excess, available)) => (Money.units(excess), Money.units(available)))
  expect parts(Money.units(needed), supplies).size == classes.size
}
