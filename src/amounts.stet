// Exact amounts. Their ranges are checked where they're read, and keep a lot's worth within an Int.

pub type Money = Decimal(2)
pub type Cash = Money where 0 <= it <= 1_000_000_000_000

pub type Quantity = Decimal(4)
pub type Shares = Quantity where 0 <= it <= 100_000_000

pub type PerShare = Decimal(4)
pub type Price = PerShare where 0 <= it <= 10_000_000

// A share's units times a price's units are millionths of a cent.
pub const worth_units_per_cent = 1_000_000

pub fn worth(shares: Shares, price: Price) -> Money {
  // It's shares times price, to the nearest cent, and half a cent rounds up.
  claim -500_000 < result.units * 1_000_000 - shares.units * price.units <= 500_000

  cents = shares.units.mul_div(price.units, worth_units_per_cent, :half_up)
  Money.units(cents else panic("the ranges keep this under 10^17 cents"))
}

expect worth(3, 33.335) == 100.01
expect worth(0.0001, 49.9999) == 0
expect worth(100_000_000, 10_000_000) == 1_000_000_000_000_000

pub type Percentage = Decimal(2)
pub type Percent = Percentage where 0 <= it <= 100

pub fn part_of(whole: Money, percent: Percent) -> Money {
  claim -5_000 <= result.units * 10_000 - whole.units * percent.units <= 5_000

  whole.mul_div(percent.units, 10_000, :half_up) else panic("a part is no more than the whole")
}
