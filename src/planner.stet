// Proposes sales. The kinds of account are used in turn. Within a kind, the mix decides how much
// each asset class gives, and within a class the lots with the least tax, and then the least gain,
// for each dollar go first. The same records and terms give the same proposal.
import big
import time
import ./accounts { Kind, last_turn }
import ./amounts { Cash, Money, Percent, Price, Quantity, Shares }
import ./households { Household, is_tax_for }
import ./lots { Lot, Sale }
import ./mix
import ./names { Name }
import ./replies { Rejection }
import ./restrictions { Obstacle, Restrictions, may_sell }
import ./taxes { Rate }
import ./terms { Basis, Target, Terms, has_all_names }

// After the rules, these are in the order that a proposal goes through them.
part planner/rules, planner/offers, planner/order, planner/tries
part planner/dear_lots, planner/kinds, planner/selling

part proofs/planner, proofs/sums, proofs/dear_lots, proofs/kinds

pub data Proposal {
  amount: Cash,
  basis: Basis,
  goal: Money,  // the proceeds that the sales were chosen to raise
  sales: Map<Name, Sale> = Map(),
  reasons: Map<Name, Reason> = Map(),  // for each lot that has shares left
  mix: List<ClassMix> = [],
  tax: Money? = none,  // if the household has rates
}

// Why a lot is sold, or isn't. A rank is its place among its class's lots that the server chose
// from.
pub type Reason =
  | fixed                  // The adviser chose this sale.
  | used_first             // All of its kind of account is sold, before a later kind.
  | least_gain(rank: Int)  // Its class gives cash, and this lot's turn came.
  | more_gain(rank: Int)   // The lots ahead of it raised its class's part.
  | mix                    // For the sake of the mix, other classes raise the cash.
  | not_needed             // The adviser's own sales raise the amount.
  | dear                   // A share would raise over twice what's needed, and others can raise it.
  | sheltered              // Earlier kinds of account raise the cash.
  | worthless              // It would raise nothing.
  | restricted(Obstacle)

pub data ClassMix { class: Name, target: Percent, before: Money, after: Money }

pub fn Proposal.proceeds(self) -> Money { @sales.values().sum(sale => sale.proceeds) }

pub fn Proposal.shortfall(self) -> Money {
  claim result.units == max(@amount.units - cents_toward_amount(self), 0)

  max(@proceeds_due() - @proceeds(), 0)
}

// What these sales have to raise, for the adviser to get the amount.
fn Proposal.proceeds_due(self) -> Money {
  match @basis {
    :gross => @amount
    :net => @amount + (@tax else panic("a net amount is proposed only with rates"))
  }
}

pub fn propose(household: Household, terms: Terms) -> Proposal {
  // **Proposals.** It's for the draft's amount, sells only what may be sold, at the pinned prices,
  // keeps the adviser's own sales exact, and has the tax on its sales.
  claim if succeeds { follows_terms(result, household, terms) }
  claim if succeeds { is_well_chosen(result, household, terms) }
  claim if succeeds and terms.basis is :gross { result.goal == result.amount }

  // It falls short of the amount, before or after tax, only if it sells every share that's
  // available.
  claim if succeeds and cents_toward_amount(result) < result.amount.units {
    sells_all_it_can(result.sales, household, terms)
  }

  // **Tries.** The first is for the amount, and each later one for the amount plus the last one's
  // tax, or for a stop on the way. They go on until the amount is reached or a try falls short, and
  // the last is proposed.
  claim before try_to_raise(goal, _, _, _) {
    (try_to_raise never called and terms.amount == goal)
      or (last try_to_raise returned tried
        and not is_last_try(tried)
        and is_next_goal(goal.units, tried, household, terms))
  }

  claim if succeeds {
    is_last_try(result) and last try_to_raise returned tried and identical(tried, result)
  }

  // A complete draft gets a proposal, unless the household is worth too much.
  claim if is_complete(household, terms) {
    succeeds or (is_too_rich(household, terms) and fails Rejection { code: :range, .. })
  }

  groundwork = prepare(household, terms)
  var goal: Money = groundwork.proposal.amount

  // A gross amount takes one try, which needs no copy of the groundwork.
  if terms.basis is :gross { return try_to_raise(goal, groundwork, household, terms) }
  loop {
    // Each goal is higher than the last, even if selling more lowers the tax.
    decreases Int.max_value() - goal.units

    proposal = try_to_raise(goal, groundwork, household, terms)
    if proposal.shortfall() == 0 or proposal.proceeds() < goal { return proposal }
    goal = next_goal(proposal, groundwork)
  }
}
