// What the planner's stages know of each other's work.
part of planner

// The offer is for all that's left of its lot, which would raise something.
spec fn is_sound(offer: Offer, day: time.Date) -> Bool {
  offer.whole.shares == offer.lot.shares_left()
    and offer.whole.proceeds > 0
    and is_part(offer.whole, offer, day)
}

spec fn is_part(sale: Sale, offer: Offer, day: time.Date) -> Bool {
  sale.shares <= offer.lot.shares_left()
    and sale.price == offer.whole.price
    and sale == offer.lot.preview_sale(sale.shares, sale.price, day, offer.whole.kind())
}

// No lot is offered twice, or has a sale yet.
spec fn are_open(offers: [Offer], sales: Map<Name, Sale>, day: time.Date) -> Bool {
  every offer in offers {
    is_sound(offer, day)
      and not sales.has(offer.name)
      and offers.count(other => other.name == offer.name) == 1
  }
}

// No lot is offered by two classes.
spec fn are_apart(classes: Map<Name, Class>) -> Bool {
  every name, class in classes {
    every other_name, other in classes {
      name == other_name or every a in class.offers {
        every b in other.offers { a.name != b.name }
      }
    }
  }
}

spec fn is_from(offers: [Offer], name: Name, sale: Sale, day: time.Date) -> Bool {
  any offer in offers { offer.name == name and is_part(sale, offer, day) }
}

spec fn are_sold_out(offers: [Offer], sales: Map<Name, Sale>) -> Bool {
  every offer in offers { sales.get(offer.name) == offer.whole }
}

spec fn is_same_try(a: Proposal, b: Proposal) -> Bool {
  (a.amount, a.basis, a.goal) == (b.amount, b.basis, b.goal)
}

spec fn are_kept(before: Map<Name, Sale>, after: Map<Name, Sale>) -> Bool {
  every name, sale in before { after.get(name) == sale }
}

// A surplus of this many cents is less than the last share of one of the new sales raises.
spec fn is_within_a_share(cents: Int, before: Map<Name, Sale>, after: Map<Name, Sale>) -> Bool {
  cents <= 0
    or any name, sale in after { not before.has(name) and is_under_last_share(cents, sale) }
}

// The new sales are from these offers. They come to within a share of the goal, or else are all
// that the offers could raise.
spec fn are_chosen(
  classes: Map<Name, Class>,
  before: Map<Name, Sale>,
  after: Map<Name, Sale>,
  goal: Int,
  day: time.Date,
) -> Bool {
  are_kept(before, after)
    and (every name, sale in after {
      before.has(name) or any _, class in classes { is_from(class.offers, name, sale, day) }
    })
    and is_within_a_share(cents_raised(after) - goal, before, after)
    and (cents_raised(after) >= goal
      or every _, class in classes { are_sold_out(class.offers, after) })
    and cents_raised(after) >= min(goal, cents_raised(before) + total_cents_offered(classes))
}

spec fn cents_offered(offers: [Offer]) -> Int { offers.sum(offer => offer.whole.proceeds.units) }

spec fn total_cents_offered(classes: Map<Name, Class>) -> Int {
  classes.entry_list().sum(entry => cents_offered(entry.value.offers))
}

// What the offers would raise, leaving out the same ones as `cash_on_offer` does.
spec fn cents_counted(offers: [Offer], up_to_turn: Int, cheap_for: Int?) -> Int {
  offers.sum(offer => {
    is_cheap = if cheap_for is some(needed) { not is_dear_offer(offer, needed) } else { true }
    if is_cheap and offer.turn() <= up_to_turn { offer.whole.proceeds.units } else { 0 }
  })
}

spec fn total_cents_counted(
  classes: [MapEntry<Name, Class>],
  up_to_turn: Int,
  cheap_for: Int?,
) -> Int {
  classes.sum(entry => cents_counted(entry.value.offers, up_to_turn, cheap_for))
}

spec fn are_everything(parts: [Money], classes: Map<Name, Class>) -> Bool {
  every j, entry in classes.entry_list() {
    j < parts.size and parts[j].units == cents_offered(entry.value.offers)
  }
}

// Each offer is of one of the household's lots that may be sold, and is in that lot's class.
spec fn are_proper(classes: Map<Name, Class>, household: Household, terms: Terms) -> Bool {
  every name, class in classes {
    every offer in class.offers {
      household.lots.get(offer.name) == offer.lot
        and household.securities.get(offer.lot.symbol)?.class == name
        and is_proper_sale(household, terms, offer.name, offer.whole)
    }
  }
}

spec fn is_offered(classes: Map<Name, Class>, household: Household, name: Name, lot: Lot) -> Bool {
  household.securities.get(lot.symbol) is some(security)
    and classes.get(security.class) is some(class)
    and any offer in class.offers { offer.name == name }
}

spec fn are_all_offered(classes: Map<Name, Class>, household: Household, terms: Terms) -> Bool {
  every name, lot in household.lots {
    if is_available(household, terms, name, lot) { is_offered(classes, household, name, lot) }
  }
}

// It has just the adviser's own sales, and an offer for each lot that's left to the server.
spec fn is_ready(groundwork: Groundwork, household: Household, terms: Terms) -> Bool {
  own = groundwork.proposal.sales
  classes = groundwork.classes
  terms.amount == groundwork.proposal.amount
    and terms.basis == groundwork.proposal.basis
    and has_rates_if_net(household, terms)
    and has_all_names(household, terms)
    and (every name, shares in terms.fixed { own.get(name)?.shares == shares })
    and (every name, sale in own {
      terms.fixed.has(name) and is_proper_sale(household, terms, name, sale)
    })
    and cents_raised(own) == cents_fixed(terms.fixed.entry_list(), household, terms)
    and are_proper(classes, household, terms)
    and are_apart(classes)
    and (every _, class in classes { are_open(class.offers, own, terms.day) })
    and are_all_offered(classes, household, terms)
    and every needed: Int {
      every turn: Int {
        total_cents_counted(classes.entry_list(), turn, needed)
          == cents_in_cheap_lots(household.lots.entry_list(), household, terms, needed, turn)
      }
    }
}

proof fn nothing_is_left(
  classes: Map<Name, Class>,
  sales: Map<Name, Sale>,
  household: Household,
  terms: Terms,
) {
  require are_proper(classes, household, terms)
  require every _, class in classes { are_sold_out(class.offers, sales) }
  require every _, class in classes {
    every offer in class.offers { is_sound(offer, terms.day) }
  }

  require are_all_offered(classes, household, terms)

  claim sells_all_it_can(sales, household, terms)
}

// Each class has only offers that it had before, and none of them more often.
spec fn are_among(after: Map<Name, Class>, before: Map<Name, Class>) -> Bool {
  every name, class in after {
    every offer in class.offers {
      before.get(name) is some(was)
        and was.offers.has(offer)
        and class.offers.count(other => other.name == offer.name)
          <= was.offers.count(other => other.name == offer.name)
    }
  }
}

proof fn offers_stay_sound(
  before: Map<Name, Class>,
  after: Map<Name, Class>,
  sales: Map<Name, Sale>,
  household: Household,
  terms: Terms,
) {
  require are_among(after, before) and are_proper(before, household, terms) and are_apart(before)
  require every _, class in before { are_open(class.offers, sales, terms.day) }

  claim are_proper(after, household, terms)
  claim are_apart(after)
  claim every _, class in after { are_open(class.offers, sales, terms.day) }
}

// ## Dear lots

spec fn is_dear_offer(offer: Offer, needed: Int) -> Bool {
  (min(offer.whole.shares.units, 10_000) * offer.whole.price.units + 500_000) / 1_000_000
    > 2 * needed
}

spec fn has_no_dear_offer(classes: Map<Name, Class>, needed: Int) -> Bool {
  every _, class in classes {
    every offer in class.offers { not is_dear_offer(offer, needed) }
  }
}

spec fn lack_only_dear(before: Map<Name, Class>, after: Map<Name, Class>, needed: Int) -> Bool {
  every name, class in before {
    after.get(name) is some(left)
      and every offer in class.offers { is_dear_offer(offer, needed) or left.offers.has(offer) }
  }
}

// If just one class is added or changed, the total changes by as much as that class does.
proof fn one_class_changes(
  before: Map<Name, Class>,
  after: Map<Name, Class>,
  name: Name,
  needed: Int,
  turn: Int,
) {
  require after.has(name) and after.size == before.size + if before.has(name) { 0 } else { 1 }
  require every j, entry in before.entry_list() {
    after.entry_list()[j].key == entry.key and (entry.key == name or after.entry_list()[j] == entry)
  }

  claim total_cents_counted(after.entry_list(), turn, needed)
      - total_cents_counted(before.entry_list(), turn, needed)
    == cents_counted(after[name].offers, turn, needed)
      - cents_counted((before.get(name) else Class {}).offers, turn, needed)

  spec entries = before.entry_list()
  if entries.find_where(entry => entry.key == name) is some(at) {
    prove after.entry_list() == entries.with_item_at(at, after.entry_list()[at])
  } else {
    prove after.entry_list() == entries + [after.entry_list()[entries.size]]
  }
}

// Lining the offers up doesn't change what they could raise.
proof fn order_keeps_cash(
  before: Map<Name, Class>,
  after: Map<Name, Class>,
  needed: Int,
  turn: Int,
) {
  require every name, class in before {
    after.get(name) is some(sorted) and is_permutation(sorted.offers, class.offers)
  }

  require every _, class in after {
    every offer in class.offers { offer.whole.proceeds > 0 }
  }

  require are_among(after, before)

  claim total_cents_counted(after.entry_list(), turn, needed)
    == total_cents_counted(before.entry_list(), turn, needed)

  prove every name, class in before {
    after.get(name) is some(sorted)
      and cents_counted(sorted.offers, turn, needed) == cents_counted(class.offers, turn, needed)
  }

  each_class_is_counted(before.entry_list(), after.entry_list(), needed, turn)
  prove every name, class in after { before.has(name) or class.offers.size == 0 }
  each_class_is_counted(after.entry_list(), before.entry_list(), needed, turn)
}

// This pairs the classes off one at a time, since the two lists are in different orders.
proof fn each_class_is_counted(
  before: [MapEntry<Name, Class>],
  after: [MapEntry<Name, Class>],
  needed: Int,
  turn: Int,
) {
  require every j in 0..before.size {
    every i in 0..j { before[i].key != before[j].key }
  }

  require every entry in before {
    cents_counted(entry.value.offers, turn, needed) == 0
      or any other in after { is_match(entry, other, needed, turn) }
  }

  require every entry in after { cents_counted(entry.value.offers, turn, needed) >= 0 }

  claim total_cents_counted(after, turn, needed) >= total_cents_counted(before, turn, needed)

  final = before.last() else return
  at = after.find_where(other => is_match(final, other, needed, turn)) else {
    each_class_is_counted(before[..before.size - 1], after, needed, turn)
    return
  }

  each_class_is_counted(before[..before.size - 1], after.without(at), needed, turn)
}

spec fn is_match(
  a: MapEntry<Name, Class>,
  b: MapEntry<Name, Class>,
  needed: Int,
  turn: Int,
) -> Bool {
  a.key == b.key
    and cents_counted(a.value.offers, turn, needed) == cents_counted(b.value.offers, turn, needed)
}

proof fn sales_are_from_offers(
  classes: Map<Name, Class>,
  own: Map<Name, Sale>,
  sales: Map<Name, Sale>,
  household: Household,
  terms: Terms,
  needed: Int,
) {
  require are_proper(classes, household, terms)
  require every _, class in classes { are_open(class.offers, own, terms.day) }
  require every name, sale in sales {
    own.has(name) or any _, class in classes { is_from(class.offers, name, sale, terms.day) }
  }

  claim every name, sale in sales {
    own.has(name) or is_proper_sale(household, terms, name, sale)
  }

  claim if has_no_dear_offer(classes, needed) {
    every name, lot in household.lots {
      if sales.has(name) and not own.has(name) { not is_dear(lot, terms, needed) }
    }
  }
}

// The surplus is under one of the chosen shares, and none of those is dear.
proof fn surplus_is_modest(
  surplus: Int,
  own: Map<Name, Sale>,
  sales: Map<Name, Sale>,
  household: Household,
  terms: Terms,
  needed: Int,
) {
  require needed > 0 and is_within_a_share(surplus, own, sales)
  require every name, sale in sales {
    own.has(name)
      or (is_proper_sale(household, terms, name, sale)
        and household.lots.get(name) is some(lot)
        and not is_dear(lot, terms, needed))
  }

  claim surplus <= 2 * needed
}

// ## Kinds of account

spec fn are_unsold(offers: [Offer], sales: Map<Name, Sale>) -> Bool {
  every offer in offers {
    not sales.has(offer.name) and offers.count(other => other.name == offer.name) == 1
  }
}

spec fn is_narrowed(before: [Offer], after: [Offer], kind: Kind) -> Bool {
  after == before.filter(offer => offer.turn() == kind.turn)
}

// Each class is left with just its offers of this kind.
spec fn are_narrowed(before: Map<Name, Class>, after: Map<Name, Class>, kind: Kind) -> Bool {
  (every name, _ in after { before.has(name) }) and every name, class in before {
    after.get(name) is some(left) and is_narrowed(class.offers, left.offers, kind)
  }
}

spec fn is_offered_before(offers: [Offer], name: Name, kind: Kind) -> Bool {
  any offer in offers { offer.name == name and offer.turn() < kind.turn }
}

spec fn are_sold_before(offers: [Offer], sales: Map<Name, Sale>, kind: Kind) -> Bool {
  every offer in offers {
    offer.turn() >= kind.turn or sales.get(offer.name) == offer.whole
  }
}

// The new sales are all of each offer of an earlier kind, and nothing else.
spec fn are_used_first(
  classes: Map<Name, Class>,
  before: Map<Name, Sale>,
  after: Map<Name, Sale>,
  kind: Kind,
) -> Bool {
  are_kept(before, after)
    and (every _, class in classes { are_sold_before(class.offers, after, kind) })
    and every name, _ in after {
      before.has(name) or any _, class in classes { is_offered_before(class.offers, name, kind) }
    }
}

// No offer has a sale unless each one of an earlier kind is sold whole.
spec fn are_in_turn(classes: Map<Name, Class>, sales: Map<Name, Sale>) -> Bool {
  every _, class in classes {
    every offer in class.offers {
      if sales.has(offer.name) {
        every _, other in classes { are_sold_before(other.offers, sales, offer.whole.kind()) }
      }
    }
  }
}

proof fn one_kind_stays_open(
  classes: Map<Name, Class>,
  narrowed: Map<Name, Class>,
  own: Map<Name, Sale>,
  settled: Map<Name, Sale>,
  kind: Kind,
  day: time.Date,
) {
  require are_apart(classes) and every _, class in classes { are_open(class.offers, own, day) }
  require are_narrowed(classes, narrowed, kind) and are_used_first(classes, own, settled, kind)

  claim are_among(narrowed, classes) and are_apart(narrowed)
  claim every _, class in narrowed { are_open(class.offers, settled, day) }

  prove are_among(narrowed, classes)

  prove every _, class in classes {
    every offer in class.offers { offer.turn() < kind.turn or not settled.has(offer.name) }
  }
}

// Selling the earlier kinds and then choosing within this one is a way to choose from all the
// offers.
proof fn kinds_add_up(
  classes: Map<Name, Class>,
  narrowed: Map<Name, Class>,
  own: Map<Name, Sale>,
  settled: Map<Name, Sale>,
  sales: Map<Name, Sale>,
  goal: Int,
  kind: Kind,
  day: time.Date,
) {
  require are_apart(classes) and every _, class in classes { are_open(class.offers, own, day) }
  require are_narrowed(classes, narrowed, kind) and are_used_first(classes, own, settled, kind)
  require cents_raised(settled) + total_cents_offered(narrowed)
    == cents_raised(own) + total_cents_counted(classes.entry_list(), kind.turn, none)
  require total_cents_counted(classes.entry_list(), kind.turn, none)
    >= min(goal - cents_raised(own), total_cents_offered(classes))
  require are_chosen(narrowed, settled, sales, goal, day)

  claim are_chosen(classes, own, sales, goal, day)
  claim are_in_turn(classes, sales)

  one_kind_stays_open(classes, narrowed, own, settled, kind, day)
  prove every _, class in narrowed {
    every offer in class.offers { offer.turn() == kind.turn }
  }

  prove every _, class in classes { are_sold_before(class.offers, sales, kind) }
  prove every _, class in classes {
    every offer in class.offers { offer.turn() <= kind.turn or not sales.has(offer.name) }
  }

  if cents_raised(sales) < goal { no_kind_is_later(classes, kind) }
}

// Each offer would raise something, so if these kinds have all the cash, they have all the offers.
proof fn no_kind_is_later(classes: Map<Name, Class>, kind: Kind) {
  require every _, class in classes {
    every offer in class.offers { offer.whole.proceeds > 0 }
  }

  require total_cents_counted(classes.entry_list(), kind.turn, none) >= total_cents_offered(classes)

  claim every _, class in classes {
    every offer in class.offers { offer.turn() <= kind.turn }
  }
}

// What holds of the offers holds of the lots, since each available lot has one unless it's held as
// dear.
proof fn earlier_kinds_are_sold_out(
  all: Map<Name, Class>,
  choices: Map<Name, Class>,
  own: Map<Name, Sale>,
  sales: Map<Name, Sale>,
  household: Household,
  terms: Terms,
  needed: Int,
  holds_dear: Bool,
) {
  require are_proper(all, household, terms) and are_proper(choices, household, terms)
  require every _, class in all { are_open(class.offers, own, terms.day) }
  require are_all_offered(all, household, terms)
  require if holds_dear { lack_only_dear(all, choices, needed) } else { identical(all, choices) }
  require every name, sale in sales {
    terms.fixed.has(name)
      or any _, class in choices { is_from(class.offers, name, sale, terms.day) }
  }

  require are_in_turn(choices, sales)

  claim uses_kinds_in_turn(sales, household, terms, needed, holds_dear)

  prove every _, class in choices {
    every offer in class.offers { offer.whole.kind() == household.kind_of(offer.lot) }
  }

  prove every name, lot in household.lots {
    if is_available(household, terms, name, lot)
        and not (holds_dear and is_dear(lot, terms, needed)) {
      any _, class in choices {
        any offer in class.offers {
          offer.name == name and offer.whole.shares == lot.shares_left()
        }
      }
    }
  }
}
