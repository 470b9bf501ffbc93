import ./helpers { date }

fn lot_of(shares: Shares, cost: Cash, bought: Str = "2020-01-01") -> Lot {
  Lot("joint", "VTI", date(bought), shares, cost)
}

test "a cost that doesn't divide evenly still adds up" {
  var lot = lot_of(3, 100), costs = List<Money>()
  for _ in 0..3 {
    costs.push(lot.sell(1, 50, date("2027-01-07"), :taxable).cost)
  }

  expect costs == [33.33, 33.34, 33.33]
  expect lot.shares_left() == 0 and lot.cost_left() == 0
}

test "many tiny sales don't shift the cost onto the last shares" {
  var lot = lot_of(1_000, 4)
  for _ in 0..500 { _ = lot.sell(1, 1, date("2027-01-07"), :taxable) }

  expect lot.cost_left() == 2
}

test "a sale shows its proceeds, cost and gain" {
  sale = lot_of(10, 1_000).preview_sale(2.5, 80.10, date("2027-01-07"), :taxable)
  expect sale == Sale { shares: 2.5, price: 80.10, proceeds: 200.25, cost: 250, term: :long }
  expect sale.gain() == -49.75
}

test "a lot is long-term once it has been held for more than a year" {
  for (bought, sold, term) in [
    ("2026-01-07", "2026-01-07", Term.short),
    ("2026-01-07", "2027-01-07", :short),
    ("2026-01-07", "2027-01-08", :long),
    ("2024-02-29", "2025-02-28", :short),
    ("2024-02-29", "2025-03-01", :long),
    ("2023-02-28", "2024-02-29", :long),
    ("0000-01-01", "9999-12-31", :long),
  ] {
    expect lot_of(1, 1, bought).term_on(date(sold)) == term
  }
}

test "a lot that breaks even isn't at a loss" {
  expect not lot_of(12.345, 12.35).is_at_a_loss(1)
  expect lot_of(12.345, 12.36).is_at_a_loss(1)
}
