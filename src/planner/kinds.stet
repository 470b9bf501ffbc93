// Uses the kinds of account in turn. The server chooses within just one kind, once it has sold the
// earlier ones whole.
part of planner

fn use_kinds_in_turn(
  edit proposal: Proposal,
  edit classes: Map<Name, Class>,
  target: Target,
  day: time.Date,
) {
  proved require every _, class in classes { are_open(class.offers, proposal.sales, day) }
  proved require are_apart(classes) and cents_raised(proposal.sales) < proposal.goal.units

  claim is_same_try(proposal, old proposal)
  claim are_chosen(old classes, old proposal.sales, proposal.sales, proposal.goal.units, day)
  claim are_in_turn(old classes, proposal.sales)

  kind = kind_to_choose_from(classes, proposal.goal - proposal.proceeds())
  settle_other_kinds(edit proposal, edit classes, kind)
  spec settled = proposal.sales
  spec narrowed = classes
  proof one_kind_stays_open(old classes, narrowed, old proposal.sales, settled, kind, day)
  choose_sales(edit proposal, edit classes, target, day)
  proof kinds_add_up(
    old classes,
    narrowed,
    old proposal.sales,
    settled,
    proposal.sales,
    proposal.goal.units,
    kind,
    day,
  )
}

// It's the first kind that can raise what the earlier ones leave, or else the last that has offers.
fn kind_to_choose_from(classes: Map<Name, Class>, needed: Money) -> Kind {
  spec entries = classes.entry_list()
  claim if needed > 0 {
    total_cents_counted(entries, result.turn - 1, none) < needed.units
  }

  claim total_cents_counted(entries, result.turn, none)
    >= min(needed.units, total_cents_offered(classes))

  enough = min(needed, cash_on_offer(classes))
  prove every entry in entries {
    cents_counted(entry.value.offers, last_turn, none) == cents_offered(entry.value.offers)
  }

  if cash_on_offer(classes, up_to_turn: Kind.taxable.turn) >= enough { return :taxable }
  if cash_on_offer(classes, up_to_turn: Kind.deferred.turn) >= enough { return :deferred }
  :exempt
}

// Leaves just this kind on offer. Earlier kinds are sold whole, and later ones are held.
fn settle_other_kinds(edit proposal: Proposal, edit classes: Map<Name, Class>, kind: Kind) {
  proved require are_apart(classes)
  proved require every _, class in classes { are_unsold(class.offers, proposal.sales) }

  claim is_same_try(proposal, old proposal)
  claim are_narrowed(old classes, classes, kind)
  claim are_used_first(old classes, old proposal.sales, proposal.sales, kind)
  claim cents_raised(proposal.sales)
    == cents_raised(old proposal.sales)
      + total_cents_counted((old classes).entry_list(), kind.turn - 1, none)
  claim cents_raised(proposal.sales) + total_cents_offered(classes)
    == cents_raised(old proposal.sales)
      + total_cents_counted((old classes).entry_list(), kind.turn, none)

  spec entries = classes.entry_list()
  for i, name in classes.keys() {
    invariant is_same_try(proposal, old proposal) and are_intact(old proposal.sales, proposal.sales)
    invariant every key: Name { classes.has(key) == (old classes).has(key) }
    invariant every j in i..entries.size { classes.get(entries[j].key) == entries[j].value }
    invariant every j in i..entries.size { are_unsold(entries[j].value.offers, proposal.sales) }
    invariant every j in 0..i {
      classes.get(entries[j].key) is some(held)
        and is_narrowed(entries[j].value.offers, held.offers, kind)
    }

    invariant every j in 0..i {
      are_sold_before(entries[j].value.offers, proposal.sales, kind)
    }

    invariant every key, _ in proposal.sales {
      (old proposal.sales).has(key)
        or any _, held in old classes { is_offered_before(held.offers, key, kind) }
    }

    invariant cents_raised(proposal.sales)
      == cents_raised(old proposal.sales) + total_cents_counted(entries[..i], kind.turn - 1, none)
    invariant cents_raised(proposal.sales) + total_cents_offered(classes)
      == cents_raised(old proposal.sales)
        + total_cents_counted(entries[..i], kind.turn, none)
        + entries[i..].sum(entry => cents_offered(entry.value.offers))

    edit class = classes.get(name) else panic("that's one of its keys")
    settle_class(edit proposal, edit class, kind)
  }
}

fn settle_class(edit proposal: Proposal, edit class: Class, kind: Kind) {
  proved require are_unsold(class.offers, proposal.sales)

  claim is_same_try(proposal, old proposal) and are_intact(old proposal.sales, proposal.sales)
  claim is_narrowed(old class.offers, class.offers, kind)
  claim are_sold_before(old class.offers, proposal.sales, kind)
  claim every name, _ in proposal.sales {
    (old proposal.sales).has(name) or is_offered_before(old class.offers, name, kind)
  }

  claim cents_raised(proposal.sales)
    == cents_raised(old proposal.sales) + cents_counted(old class.offers, kind.turn - 1, none)
  claim cents_offered(class.offers) + cents_counted(old class.offers, kind.turn - 1, none)
    == cents_counted(old class.offers, kind.turn, none)

  prove every j in 0..class.offers.size {
    every i in 0..j { class.offers[i].name != class.offers[j].name }
  }

  for index, offer in class.offers {
    invariant are_sold_before(class.offers[..index], proposal.sales, kind)
    invariant every name, _ in proposal.sales {
      (old proposal.sales).has(name) or is_offered_before(class.offers, name, kind)
    }

    invariant every j in index..class.offers.size { not proposal.sales.has(class.offers[j].name) }
    invariant cents_raised(proposal.sales)
      == cents_raised(old proposal.sales)
        + cents_counted(class.offers[..index], kind.turn - 1, none)

    if offer.turn() < kind.turn {
      proposal.sales[offer.name] = offer.whole
      proposal.reasons[offer.name] = :used_first
      class.raised += offer.whole.proceeds
    } else if offer.turn() > kind.turn {
      proposal.reasons[offer.name] = :sheltered
    }
  }

  class.offers.retain(offer => offer.turn() == kind.turn)
}
