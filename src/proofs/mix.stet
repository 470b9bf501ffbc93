// What proofs know of whole shares and levels, in cents.
part of mix

pub spec fn is_priced(lot: Sale) -> Bool { lot.proceeds == amounts.worth(lot.shares, lot.price) }

spec fn are_priced(supplies: [Supply]) -> Bool {
  every supply in supplies {
    every lot in supply.lots { is_priced(lot) }
  }
}

pub spec fn cents_in(lots: [Sale]) -> Int { lots.sum(lot => lot.proceeds.units) }

// What that many shares raise, or all of the lot if it has fewer.
spec fn cents_from_whole_shares(lot: Sale, count: Int) -> Int {
  (min(count * 10_000, lot.shares.units) * lot.price.units + 500_000) / 1_000_000
}

spec fn can_sell(lot: Sale, cents: Int) -> Bool {
  opaque
  cents == 0
    or cents == lot.proceeds.units
    or any count: Int { count >= 0 and cents == cents_from_whole_shares(lot, count) }
}

spec fn can_raise(lots: [Sale], cents: Int) -> Bool {
  opaque
  cents == 0 or any i in 0..lots.size { can_sell(lots[i], cents - cents_in(lots[..i])) }
}

// What's given is at least as near the cash as the other is, and is the larger in a tie.
spec fn is_as_near(given: Int, other: Int, cash: Int) -> Bool {
  (other >= given or given + other <= 2 * cash) and (other <= given or given + other > 2 * cash)
}

spec fn is_nearest_sale(lot: Sale, given: Int, cash: Int) -> Bool {
  can_sell(lot, given)
    and (cash > 0 or given == 0)
    and (cash < lot.proceeds.units or given == lot.proceeds.units)
    and every cents: Int {
      if can_sell(lot, cents) {
        0 <= cents <= lot.proceeds.units and is_as_near(given, cents, cash)
      }
    }
}

spec fn is_nearest(lots: [Sale], given: Int, cash: Int) -> Bool {
  can_raise(lots, given)
    and (cash < cents_in(lots) or given == cents_in(lots))
    and every cents: Int {
      if can_raise(lots, cents) {
        0 <= cents <= cents_in(lots) and is_as_near(given, cents, cash)
      }
    }
}

spec fn is_level(supply: Supply, given: Int, level: Int) -> Bool {
  is_nearest(supply.lots, given, supply.excess.units - level)
}

spec fn are_level(supplies: [Supply], parts: [Money], level: Money) -> Bool {
  parts.size == supplies.size
    and every i in 0..parts.size { is_level(supplies[i], parts[i].units, level.units) }
}

// They raise what's needed, or else every class gives all that it has.
spec fn are_enough(supplies: [Supply], parts: [Money], needed: Money) -> Bool {
  parts.size == supplies.size
    and (parts.sum() >= needed
      or every i in 0..parts.size { parts[i].units == cents_in(supplies[i].lots) })
}

spec fn are_nearly_level(supplies: [Supply], parts: [Money], level: Money) -> Bool {
  parts.size == supplies.size and every i in 0..parts.size {
    is_level(supplies[i], parts[i].units, level.units)
      or is_level(supplies[i], parts[i].units, level.units + 1)
  }
}

proof fn one_more_lot(lots: [Sale], lot: Sale, given: Int, sold: Int, cash: Int) {
  require is_nearest(lots, given, cash) and is_nearest_sale(lot, sold, cash - cents_in(lots))
  claim is_nearest(lots + [lot], given + sold, cash)

  spec all = lots + [lot]
  prove every i in 0..=lots.size { all[..i] == lots[..i] }
  prove cents_in(all) == cents_in(lots) + lot.proceeds.units
  prove all[lots.size] == lot and cents_in(all[..lots.size]) == cents_in(lots)
  prove every cents: Int {
    can_raise(all, cents) == (can_raise(lots, cents) or can_sell(lot, cents - cents_in(lots)))
  }
}
