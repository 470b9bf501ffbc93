// What offers add up to, and why neither gathering nor sorting them loses a cent.
part of planner

spec fn cents_offered(offers: [Offer]) -> Int { offers.sum(offer => offer.whole.proceeds.units) }

spec fn total_cents_offered(classes: Map<Name, Class>) -> Int {
  classes.entry_list().sum(entry => cents_offered(entry.value.offers))
}

// What the offers would raise, leaving out the same ones as `cash_on_offer` does.
spec fn cents_counted(offers: [Offer], up_to_turn: Int, cheap_for: Int?) -> Int {
  offers.sum(offer => {
    is_cheap = if cheap_for is some(needed) { not is_dear_offer(offer, needed) } else { true }
    if is_cheap and offer.turn() <= up_to_turn { offer.whole.proceeds.units } else { 0 }
  })
}

spec fn total_cents_counted(
  classes: [MapEntry<Name, Class>],
  up_to_turn: Int,
  cheap_for: Int?,
) -> Int {
  classes.sum(entry => cents_counted(entry.value.offers, up_to_turn, cheap_for))
}

// If just one class is added or changed, the total changes by as much as that class does.
proof fn one_class_changes(
  before: Map<Name, Class>,
  after: Map<Name, Class>,
  name: Name,
  needed: Int,
  turn: Int,
) {
  require after.has(name) and after.size == before.size + if before.has(name) { 0 } else { 1 }
  require every j, entry in before.entry_list() {
    after.entry_list()[j].key == entry.key and (entry.key == name or after.entry_list()[j] == entry)
  }

  claim total_cents_counted(after.entry_list(), turn, needed)
      - total_cents_counted(before.entry_list(), turn, needed)
    == cents_counted(after[name].offers, turn, needed)
      - cents_counted((before.get(name) else Class {}).offers, turn, needed)

  spec entries = before.entry_list()
  if entries.find_where(entry => entry.key == name) is some(at) {
    prove after.entry_list() == entries.with_item_at(at, after.entry_list()[at])
  } else {
    prove after.entry_list() == entries + [after.entry_list()[entries.size]]
  }
}

// Lining the offers up doesn't change what they could raise.
proof fn order_keeps_cash(
  before: Map<Name, Class>,
  after: Map<Name, Class>,
  needed: Int,
  turn: Int,
) {
  require every name, class in before {
    after.get(name) is some(sorted) and is_permutation(sorted.offers, class.offers)
  }

  require every _, class in after {
    every offer in class.offers { offer.whole.proceeds > 0 }
  }

  require are_among(after, before)

  claim total_cents_counted(after.entry_list(), turn, needed)
    == total_cents_counted(before.entry_list(), turn, needed)

  prove every name, class in before {
    after.get(name) is some(sorted)
      and cents_counted(sorted.offers, turn, needed) == cents_counted(class.offers, turn, needed)
  }

  each_class_is_counted(before.entry_list(), after.entry_list(), needed, turn)
  prove every name, class in after { before.has(name) or class.offers.size == 0 }
  each_class_is_counted(after.entry_list(), before.entry_list(), needed, turn)
}

// This pairs the classes off one at a time, since the two lists are in different orders.
proof fn each_class_is_counted(
  before: [MapEntry<Name, Class>],
  after: [MapEntry<Name, Class>],
  needed: Int,
  turn: Int,
) {
  require every j in 0..before.size {
    every i in 0..j { before[i].key != before[j].key }
  }

  require every entry in before {
    cents_counted(entry.value.offers, turn, needed) == 0
      or any other in after { is_match(entry, other, needed, turn) }
  }

  require every entry in after { cents_counted(entry.value.offers, turn, needed) >= 0 }

  claim total_cents_counted(after, turn, needed) >= total_cents_counted(before, turn, needed)

  final = before.last() else return
  at = after.find_where(other => is_match(final, other, needed, turn)) else {
    each_class_is_counted(before[..before.size - 1], after, needed, turn)
    return
  }

  each_class_is_counted(before[..before.size - 1], after.without(at), needed, turn)
}

spec fn is_match(
  a: MapEntry<Name, Class>,
  b: MapEntry<Name, Class>,
  needed: Int,
  turn: Int,
) -> Bool {
  a.key == b.key
    and cents_counted(a.value.offers, turn, needed) == cents_counted(b.value.offers, turn, needed)
}
