// A try chooses the sales whose proceeds reach one goal. A net amount may take several, since its
// tax is known only once the sales are.
part of planner

fn try_to_raise(
  goal: Money,
  take groundwork: Groundwork,
  household: Household,
  terms: Terms,
) -> Proposal {
  proved require is_ready(groundwork, household, terms)

  claim result.goal == goal and follows_terms(result, household, terms)
  claim is_well_chosen(result, household, terms)

  var proposal = take groundwork.proposal, classes = take groundwork.classes
  proposal.goal = goal
  if proposal.proceeds() < goal {
    needed = goal - proposal.proceeds()
    spec own = proposal.sales
    spec lined_up = classes
    hold_dear_lots(edit proposal.reasons, edit classes, needed)
    proof offers_stay_sound(lined_up, classes, own, household, terms)
    spec choices = classes
    use_kinds_in_turn(edit proposal, edit classes, groundwork.target, terms.day)
    proof sales_are_from_offers(choices, own, proposal.sales, household, terms, needed.units)
    spec holds_dear = cents_in_cheap_lots(
      household.lots.entry_list(),
      household,
      terms,
      needed.units,
      last_turn,
    ) >= needed.units
    proof earlier_kinds_are_sold_out(
      lined_up, choices, own, proposal.sales, household, terms, needed.units, holds_dear,
    )
    spec surplus = cents_raised(proposal.sales) - goal.units
    prove is_within_a_share(surplus, own, proposal.sales)
    prove every name: Name { own.has(name) == terms.fixed.has(name) }
    prove if surplus > 0 { has_no_share_to_spare(proposal.sales, terms, surplus) }
    prove if has_no_dear_offer(choices, needed.units) { surplus <= 2 * needed.units } by {
      surplus_is_modest(surplus, own, proposal.sales, household, terms, needed.units)
    }

    prove if surplus < 0 { sells_all_it_can(proposal.sales, household, terms) } by {
      nothing_is_left(lined_up, proposal.sales, household, terms)
    }
  }

  proposal.mix = classes.map((class, held) => ClassMix {
    class,
    target: groundwork.target.get(class) else 0,
    before: held.worth,
    after: held.worth - held.raised,
  })

  proposal.tax = household.tax_on(proposal.sales)
  proposal
}

// Past a stop, a try would sell a dear lot or a later kind of account. That may not be needed,
// since the lots before the stop may have losses that lower the tax.
fn next_goal(tried: Proposal, groundwork: Groundwork) -> Money {
  due = tried.proceeds_due()
  own = groundwork.proposal.proceeds()
  raised = tried.proceeds()
  var goal = due
  for kind in Kind.all {
    stop = own + cash_on_offer(groundwork.classes, up_to_turn: kind.turn, cheap_for: due - own)
    if raised < stop < goal { goal = stop }
  }

  goal
}
