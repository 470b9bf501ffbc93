// Has the mix divide the cash among the classes, and sells each one's part in whole shares.
part of planner

fn choose_sales(
  edit proposal: Proposal,
  edit classes: Map<Name, Class>,
  target: Target,
  day: time.Date,
) {
  proved require every _, class in classes { are_open(class.offers, proposal.sales, day) }
  proved require are_apart(classes) and cents_raised(proposal.sales) < proposal.goal.units

  claim is_same_try(proposal, old proposal)
  claim are_chosen(old classes, old proposal.sales, proposal.sales, proposal.goal.units, day)

  worth_after = classes.values().sum(class => class.worth) - proposal.goal
  supplies = classes.map((name, class) => mix.Supply {
    excess: class.worth - class.raised - amounts.part_of(worth_after, target.get(name) else 0),
    lots: class.offers.map(offer => offer.whole),
  })

  needed = proposal.goal - proposal.proceeds()
  spec entries = classes.entry_list()
  prove every j in 0..entries.size {
    mix.cents_in(supplies[j].lots) == cents_offered(entries[j].value.offers)
  }

  parts = mix.apportion(needed, supplies)
  sell_parts(edit proposal, edit classes, parts, max(parts.sum() - needed, 0), day)
}

// The parts come to `surplus` more than is needed, so each class in turn keeps the shares that
// what's left of the surplus covers.
fn sell_parts(
  edit proposal: Proposal,
  edit classes: Map<Name, Class>,
  parts: [Money],
  surplus: Money,
  day: time.Date,
) {
  proved require every _, class in classes { are_open(class.offers, proposal.sales, day) }
  proved require are_apart(classes) and parts.size == classes.size
  proved require 0 <= surplus <= parts.sum()
  proved require every j, entry in classes.entry_list() {
    0 <= parts[j].units <= cents_offered(entry.value.offers)
  }

  claim is_same_try(proposal, old proposal) and are_intact(old proposal.sales, proposal.sales)
  claim every name, sale in proposal.sales {
    (old proposal.sales).has(name)
      or any _, class in old classes { is_from(class.offers, name, sale, day) }
  }

  spec goal = cents_raised((old proposal).sales) + parts.sum().units - surplus.units
  claim cents_raised(proposal.sales) >= goal
  claim is_within_a_share(cents_raised(proposal.sales) - goal, old proposal.sales, proposal.sales)
  claim if surplus == 0 and are_everything(parts, old classes) {
    every _, class in old classes { are_sold_out(class.offers, proposal.sales) }
  }

  var due = -surplus
  spec entries = classes.entry_list()
  spec is_short = surplus == 0 and are_everything(parts, classes)
  for i, name in classes.keys() {
    invariant every j in i..entries.size { classes.get(entries[j].key) == entries[j].value }
    invariant every j in i..entries.size { are_open(entries[j].value.offers, proposal.sales, day) }
    invariant is_same_try(proposal, old proposal) and are_intact(old proposal.sales, proposal.sales)
    invariant every key, sale in proposal.sales {
      (old proposal.sales).has(key)
        or any _, held in old classes { is_from(held.offers, key, sale, day) }
    }

    invariant due <= 0
    invariant cents_raised(proposal.sales) == cents_raised(old proposal.sales)
      or is_within_a_share(-due.units, old proposal.sales, proposal.sales)
    invariant cents_raised(proposal.sales) + due.units
      == cents_raised(old proposal.sales) + parts[..i].sum().units - surplus.units
    invariant if is_short { due == 0 }
    invariant if is_short {
      every j in 0..i { are_sold_out(entries[j].value.offers, proposal.sales) }
    }

    edit class = classes.get(name) else panic("that's one of its keys")
    due += parts[i]
    due -= sell_from_class(edit proposal, edit class, due, day)
  }
}

// Raises at least `due` if the class's offers allow it, and returns what was raised.
fn sell_from_class(
  edit proposal: Proposal,
  edit class: Class,
  due: Money,
  day: time.Date,
) -> Money {
  proved require are_open(class.offers, proposal.sales, day)

  claim is_same_try(proposal, old proposal) and are_intact(old proposal.sales, proposal.sales)
  claim every name, sale in proposal.sales {
    (old proposal.sales).has(name) or is_from(old class.offers, name, sale, day)
  }

  claim cents_raised(proposal.sales) == cents_raised(old proposal.sales) + result.units
  claim if due <= 0 {
    result == 0
  } else {
    is_within_a_share(result.units - due.units, old proposal.sales, proposal.sales)
  }

  claim min(due.units, cents_offered(old class.offers))
    <= result.units
    <= cents_offered(old class.offers)
  claim if due.units >= cents_offered(old class.offers) {
    are_sold_out(old class.offers, proposal.sales)
  }

  prove every j in 0..class.offers.size {
    every i in 0..j { class.offers[i].name != class.offers[j].name }
  }

  var raised: Money = 0
  for index, offer in class.offers {
    invariant is_same_try(proposal, old proposal) and are_intact(old proposal.sales, proposal.sales)
    invariant every name, sale in proposal.sales {
      (old proposal.sales).has(name) or is_from(old class.offers, name, sale, day)
    }

    invariant every j in index..class.offers.size { not proposal.sales.has(class.offers[j].name) }
    invariant cents_raised(proposal.sales) == cents_raised(old proposal.sales) + raised.units
    invariant if due <= 0 {
      raised == 0
    } else {
      is_within_a_share(raised.units - due.units, old proposal.sales, proposal.sales)
    }

    invariant min(due.units, cents_offered(class.offers[..index]))
      <= raised.units
      <= cents_offered(class.offers[..index])
    invariant if due.units >= cents_offered(class.offers) {
      are_sold_out(class.offers[..index], proposal.sales)
    }

    prove cents_offered(class.offers[..index]) + offer.whole.proceeds.units
      <= cents_offered(class.offers)
    rank = index + 1
    proposal.reasons[offer.name] = if raised < due {
      shares = offer.shares_to_raise(due - raised)
      sale = offer.lot.preview_sale(shares, offer.whole.price, day, offer.whole.kind())
      proposal.sales[offer.name] = sale
      raised += sale.proceeds
      :least_gain(rank)
    } else if due > 0 {
      :more_gain(rank)
    } else {
      :mix
    }
  }

  class.raised += raised
  raised
}

// Returns the fewest whole shares that raise the cash, or else all that are left.
fn Offer.shares_to_raise(self, cash: Money) -> Shares {
  proved require cash > 0 and @whole.proceeds == amounts.worth(@whole.shares, @whole.price)

  claim result <= @whole.shares
  claim min(cash, @whole.proceeds) <= amounts.worth(result, @whole.price) <= @whole.proceeds
  claim if cash < @whole.proceeds { cents_without_last_share(result, @whole.price) < cash.units }

  claim if cash >= @whole.proceeds { result == @whole.shares }

  if cash >= @whole.proceeds { return @whole.shares }

  // A price's units are hundredths of a cent. Half a cent less than the cash rounds up to it.
  count = (cash.units * 100 - 50).ceil_div(@whole.price.units)
  min(Quantity(count), @whole.shares)
}
