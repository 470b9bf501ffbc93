// Proposes sales. The kinds of account are used in turn. Within a kind, the mix decides how much
// each asset class gives, and within a class the lots with the least tax, and then the least gain,
// for each dollar go first. The same records and terms give the same proposal.
import big
import time
import ./accounts { Kind }
import ./amounts { Cash, Money, Percent, Price, Quantity, Shares }
import ./households { Household, is_tax_for }
import ./lots { Lot, Sale }
import ./mix
import ./names { Name }
import ./replies { Rejection }
import ./restrictions { Obstacle, Restrictions, may_sell }
import ./taxes { Rate }
import ./terms { Basis, Target, Terms, has_all_names }

part proofs/planner

// Below this, no total that's worked out from a household's worth can overflow.
const max_household_worth: Money = 1_000_000_000_000_000

pub data Proposal {
  amount: Cash,
  basis: Basis,
  goal: Money,  // the proceeds that the sales were chosen to raise
  sales: Map<Name, Sale> = Map(),
  reasons: Map<Name, Reason> = Map(),  // for each lot that has shares left
  mix: List<ClassMix> = [],
  tax: Money? = none,  // if the household has rates
}

// Why a lot is sold, or isn't. A rank is its place among its class's lots that the server chose
// from.
pub type Reason =
  | fixed                  // The adviser chose this sale.
  | used_first             // All of its kind of account is sold, before a later kind.
  | least_gain(rank: Int)  // Its class gives cash, and this lot's turn came.
  | more_gain(rank: Int)   // The lots ahead of it raised its class's part.
  | mix                    // For the sake of the mix, other classes raise the cash.
  | not_needed             // The adviser's own sales raise the amount.
  | dear                   // A share would raise over twice what's needed, and others can raise it.
  | sheltered              // Earlier kinds of account raise the cash.
  | worthless              // It would raise nothing.
  | restricted(Obstacle)

pub data ClassMix { class: Name, target: Percent, before: Money, after: Money }

pub fn Proposal.proceeds(self) -> Money { @sales.values().sum(sale => sale.proceeds) }

pub fn Proposal.shortfall(self) -> Money {
  claim result.units == max(@amount.units - cents_toward_amount(self), 0)

  max(@proceeds_due() - @proceeds(), 0)
}

// What these sales have to raise, for the adviser to get the amount.
fn Proposal.proceeds_due(self) -> Money {
  match @basis {
    :gross => @amount
    :net => @amount + (@tax else panic("a net amount is proposed only with rates"))
  }
}

// ## What a proposal has to be, as proofs use it

// Its proceeds, less its tax if its amount is net.
pub spec fn cents_toward_amount(proposal: Proposal) -> Int {
  cents_raised(proposal.sales)
    - if proposal.basis is :net and proposal.tax is some(tax) { tax.units } else { 0 }
}

pub spec fn follows_terms(proposal: Proposal, household: Household, terms: Terms) -> Bool {
  terms.amount == proposal.amount
    and terms.basis == proposal.basis
    and has_rates_if_net(household, terms)
    and has_all_names(household, terms)
    and is_tax_for(household, proposal.sales, proposal.tax)
    and (every name, sale in proposal.sales { is_proper_sale(household, terms, name, sale) })
    and (every name, shares in terms.fixed { proposal.sales.get(name)?.shares == shares })
}

// The lot has the shares and may be sold, and the sale's figures are right at the pinned price.
pub spec fn is_proper_sale(household: Household, terms: Terms, name: Name, sale: Sale) -> Bool {
  household.lots.get(name) is some(lot)
    and terms.prices.get(lot.symbol) == sale.price
    and sale.shares <= lot.shares_left()
    and may_sell(household, terms.kept, terms.day, name, lot, sale.price)
    and sale == lot.preview_sale(sale.shares, sale.price, terms.day, household.kind_of(lot))
}

// It falls short of its goal only if it sells every share that's available. If the lots that aren't
// dear can raise what's needed, it chooses only those, and its surplus is at most twice that.
spec fn is_well_chosen(proposal: Proposal, household: Household, terms: Terms) -> Bool {
  sales = proposal.sales
  surplus = cents_raised(sales) - proposal.goal.units
  needed = proposal.goal.units - cents_fixed(terms.fixed.entry_list(), household, terms)
  others = cents_without_dear(household.lots.entry_list(), household, terms, needed, :exempt)
  (if surplus < 0 { sells_all_it_can(sales, household, terms) })
    and (if surplus > 0 { has_no_share_to_spare(sales, terms, surplus) })
    and (if others >= needed { chooses_no_dear_lot(sales, household, terms, needed) })
    and (if others >= needed > 0 { surplus <= 2 * needed })
    and uses_kinds_in_turn(sales, household, terms, needed, holds_dear: others >= needed)
}

spec fn is_last_try(proposal: Proposal) -> Bool {
  cents_toward_amount(proposal) >= proposal.amount.units
    or cents_raised(proposal.sales) < proposal.goal.units
}

// It's the least stop between the last try's proceeds and the sum due, or else that sum.
spec fn is_next_goal(goal: Int, tried: Proposal, household: Household, terms: Terms) -> Bool {
  tax = tried.tax else return false
  due = tried.amount.units + tax.units
  raised = cents_raised(tried.sales)
  raised < goal <= due
    and (goal == due or any last: Kind { goal == cents_at_stop(household, terms, due, last) })
    and every last: Kind {
      not (raised < cents_at_stop(household, terms, due, last) < goal)
    }
}

spec fn cents_at_stop(household: Household, terms: Terms, due: Int, last: Kind) -> Int {
  own = cents_fixed(terms.fixed.entry_list(), household, terms)
  own + cents_without_dear(household.lots.entry_list(), household, terms, due - own, last)
}

// If the server chose any sales, one share fewer of one of them would fall short.
spec fn has_no_share_to_spare(sales: Map<Name, Sale>, terms: Terms, surplus: Int) -> Bool {
  (every name, _ in sales { terms.fixed.has(name) }) or any name, sale in sales {
    not terms.fixed.has(name) and is_under_last_share(surplus, sale)
  }
}

spec fn chooses_no_dear_lot(
  sales: Map<Name, Sale>,
  household: Household,
  terms: Terms,
  needed: Int,
) -> Bool {
  every name, lot in household.lots {
    if sales.has(name) and not terms.fixed.has(name) { not is_dear(lot, terms, needed) }
  }
}

// The server chooses no lot while it leaves available shares of an earlier kind of account, unless
// it holds those as dear.
spec fn uses_kinds_in_turn(
  sales: Map<Name, Sale>,
  household: Household,
  terms: Terms,
  needed: Int,
  holds_dear: Bool,
) -> Bool {
  every name, lot in household.lots {
    every earlier_name, earlier in household.lots {
      if sales.has(name)
          and not terms.fixed.has(name)
          and household.kind_of(earlier).turn < household.kind_of(lot).turn
          and is_available(household, terms, earlier_name, earlier)
          and not (holds_dear and is_dear(earlier, terms, needed)) {
        sales.get(earlier_name)?.shares == earlier.shares_left()
      }
    }
  }
}

// The lot may be sold and would raise something, and the adviser has left it to the server.
spec fn is_available(household: Household, terms: Terms, name: Name, lot: Lot) -> Bool {
  not terms.fixed.has(name)
    and terms.prices.get(lot.symbol) is some(price)
    and may_sell(household, terms.kept, terms.day, name, lot, price)
    and amounts.worth(lot.shares_left(), price) > 0
}

spec fn sells_all_it_can(sales: Map<Name, Sale>, household: Household, terms: Terms) -> Bool {
  every name, lot in household.lots {
    if is_available(household, terms, name, lot) { sales.get(name)?.shares == lot.shares_left() }
  }
}

// The proceeds of the adviser's own sales.
spec fn cents_fixed(fixed: [MapEntry<Name, Shares>], household: Household, terms: Terms) -> Int {
  fixed.sum(entry => if household.lots.get(entry.key) is some(lot) {
    cents_from(entry.value.units, lot, terms)
  } else {
    0
  })
}

// One share, or all that's left if that's less, would raise more than twice what's needed.
spec fn is_dear(lot: Lot, terms: Terms, needed: Int) -> Bool {
  cents_from(min(lot.shares.units - lot.sold.units, 10_000), lot, terms) > 2 * needed
}

// What the available lots that aren't dear could raise, in the kinds of account up to `last`.
spec fn cents_without_dear(
  held: [MapEntry<Name, Lot>],
  household: Household,
  terms: Terms,
  needed: Int,
  last: Kind,
) -> Int {
  held.sum(entry => cents_if_other(household, terms, entry.key, entry.value, needed, last))
}

spec fn cents_if_other(
  household: Household,
  terms: Terms,
  name: Name,
  lot: Lot,
  needed: Int,
  last: Kind,
) -> Int {
  is_other = is_available(household, terms, name, lot) and not is_dear(lot, terms, needed)
  if is_other and household.kind_of(lot).turn <= last.turn { cents_left_in(lot, terms) } else { 0 }
}

// It's less than the sale's last share, or part of a share, adds to its proceeds.
spec fn is_under_last_share(cents: Int, sale: Sale) -> Bool {
  cents < sale.proceeds.units - cents_without_last_share(sale.shares, sale.price)
}

spec fn cents_without_last_share(shares: Shares, price: Price) -> Int {
  ((shares.units - 1) / 10_000 * price.units + 50) / 100
}

// It has an amount, a target and the prices and rates that it needs, what it names is in the
// records, and the adviser's sales can be made.
spec fn is_complete(household: Household, terms: Terms) -> Bool {
  terms.amount is not none
    and terms.target is not none
    and has_prices(household, terms)
    and has_rates_if_net(household, terms)
    and has_all_names(household, terms)
    and can_sell_fixed(household, terms)
}

// It's worth more than 10^15.
spec fn is_too_rich(household: Household, terms: Terms) -> Bool {
  cents_held(household.lots.entry_list(), terms) > 100_000_000_000_000_000
}

spec fn cents_held(held: [MapEntry<Name, Lot>], terms: Terms) -> Int {
  held.sum(entry => cents_left_in(entry.value, terms))
}

spec fn cents_left_in(lot: Lot, terms: Terms) -> Int {
  claim result >= 0

  cents_from(lot.shares.units - lot.sold.units, lot, terms)
}

// What so many ten-thousandths of a share would raise at the pinned price.
spec fn cents_from(units: Int, lot: Lot, terms: Terms) -> Int {
  price = terms.prices.get(lot.symbol) else return 0
  (units * price.units + 500_000) / 1_000_000
}

spec fn has_prices(household: Household, terms: Terms) -> Bool {
  every _, lot in household.lots { lot.sold == lot.shares or terms.prices.has(lot.symbol) }
}

spec fn has_rates_if_net(household: Household, terms: Terms) -> Bool {
  terms.basis is :gross or household.tax_year is not none
}

spec fn can_sell_fixed(household: Household, terms: Terms) -> Bool {
  every name, shares in terms.fixed {
    household.lots.get(name) is some(lot)
      and terms.prices.get(lot.symbol) is some(price)
      and shares <= lot.shares_left()
      and may_sell(household, terms.kept, terms.day, name, lot, price)
  }
}

spec fn cents_raised(sales: Map<Name, Sale>) -> Int {
  sales.values().sum(sale => sale.proceeds.units)
}

// ## Choosing the sales

// A lot that may be sold, the sale of all that's left of it, and the rate on its gain, which is 0
// without rates.
data Offer { name: Name, lot: Lot, whole: Sale, rate: Rate }

data Class { worth: Money = 0, raised: Money = 0, offers: List<Offer> = [] }

// What doesn't depend on the cash to be raised. The proposal has only the adviser's own sales.
data Groundwork { proposal: Proposal, classes: Map<Name, Class>, target: Target }

pub fn propose(household: Household, terms: Terms) -> Proposal {
  // **Proposals.** It's for the draft's amount, sells only what may be sold, at the pinned prices,
  // keeps the adviser's own sales exact, and has the tax on its sales.
  claim if succeeds { follows_terms(result, household, terms) }
  claim if succeeds { is_well_chosen(result, household, terms) }
  claim if succeeds and terms.basis is :gross { result.goal == result.amount }

  // It falls short of the amount, before or after tax, only if it sells every share that's
  // available.
  claim if succeeds and cents_toward_amount(result) < result.amount.units {
    sells_all_it_can(result.sales, household, terms)
  }

  // **Tries.** The first is for the amount, and each later one for the amount plus the last one's
  // tax, or for a stop on the way. They go on until the amount is reached or a try falls short, and
  // the last is proposed.
  claim before try_to_raise(goal, _, _, _) {
    (try_to_raise never called and terms.amount == goal)
      or (last try_to_raise returned tried
        and not is_last_try(tried)
        and is_next_goal(goal.units, tried, household, terms))
  }

  claim if succeeds {
    is_last_try(result) and last try_to_raise returned tried and identical(tried, result)
  }

  // A complete draft gets a proposal, unless the household is worth too much.
  claim if is_complete(household, terms) {
    succeeds or (is_too_rich(household, terms) and fails Rejection { code: :range, .. })
  }

  groundwork = prepare(household, terms)
  var goal: Money = groundwork.proposal.amount

  // A gross amount takes one try, which needs no copy of the groundwork.
  if terms.basis is :gross { return try_to_raise(goal, groundwork, household, terms) }
  loop {
    // Each goal is higher than the last, even if selling more lowers the tax.
    decreases Int.max_value() - goal.units

    proposal = try_to_raise(goal, groundwork, household, terms)
    if proposal.shortfall() == 0 or proposal.proceeds() < goal { return proposal }
    goal = next_goal(proposal, groundwork)
  }
}

// Past a stop, a try would sell a dear lot or a later kind of account. That may not be needed,
// since the lots before the stop may have losses that lower the tax.
fn next_goal(tried: Proposal, groundwork: Groundwork) -> Money {
  due = tried.proceeds_due()
  own = groundwork.proposal.proceeds()
  raised = tried.proceeds()
  var goal = due
  for last in Kind.all {
    stop = own + offered_without_dear(groundwork.classes, due - own, last)
    if raised < stop < goal { goal = stop }
  }

  goal
}

fn prepare(household: Household, terms: Terms) -> Groundwork {
  claim if succeeds { is_ready(result, household, terms) }
  claim if is_complete(household, terms) {
    succeeds or (is_too_rich(household, terms) and fails Rejection { code: :range, .. })
  }

  amount = terms.amount else fail Rejection(:incomplete, "amount")
  target = terms.target else fail Rejection(:incomplete, "target")
  if terms.basis is :net and household.tax_year is none { fail Rejection(:incomplete, "rates") }
  terms.check_names(household)
  restrictions = Restrictions(household, terms.kept, terms.day)

  var proposal = Proposal {
    amount,
    basis: terms.basis,
    goal: amount,
    sales: fixed_sales(restrictions, terms),
  }

  surveyed = survey(edit proposal, restrictions, terms)
  classes = line_up(surveyed, target)
  proof offers_stay_sound(surveyed, classes, proposal.sales, household, terms)
  prove every needed: Int {
    every last: Kind {
      cents_in_other_offers(classes.entry_list(), needed, last)
        == cents_in_other_offers(surveyed.entry_list(), needed, last)
    }
  } by {
    order_keeps_cash(surveyed, classes, needed, last)
  }

  Groundwork { proposal, classes, target }
}

fn try_to_raise(
  goal: Money,
  take groundwork: Groundwork,
  household: Household,
  terms: Terms,
) -> Proposal {
  proved require is_ready(groundwork, household, terms)

  claim result.goal == goal and follows_terms(result, household, terms)
  claim is_well_chosen(result, household, terms)

  var proposal = take groundwork.proposal, classes = take groundwork.classes
  proposal.goal = goal
  if proposal.proceeds() < goal {
    needed = goal - proposal.proceeds()
    spec own = proposal.sales
    spec lined_up = classes
    hold_dear_lots(edit proposal.reasons, edit classes, needed)
    proof offers_stay_sound(lined_up, classes, own, household, terms)
    spec choices = classes
    use_kinds_in_turn(edit proposal, edit classes, groundwork.target, terms.day)
    proof sales_are_from_offers(choices, own, proposal.sales, household, terms, needed.units)
    spec holds_dear = cents_without_dear(
      household.lots.entry_list(),
      household,
      terms,
      needed.units,
      :exempt,
    ) >= needed.units
    proof earlier_kinds_are_sold_out(
      lined_up, choices, own, proposal.sales, household, terms, needed.units, holds_dear,
    )
    spec surplus = cents_raised(proposal.sales) - goal.units
    prove is_within_a_share(surplus, own, proposal.sales)
    prove every name: Name { own.has(name) == terms.fixed.has(name) }
    prove if surplus > 0 { has_no_share_to_spare(proposal.sales, terms, surplus) }
    prove if has_no_dear_offer(choices, needed.units) { surplus <= 2 * needed.units } by {
      surplus_is_modest(surplus, own, proposal.sales, household, terms, needed.units)
    }

    prove if surplus < 0 { sells_all_it_can(proposal.sales, household, terms) } by {
      nothing_is_left(lined_up, proposal.sales, household, terms)
    }
  }

  proposal.mix = classes.map((class, held) => ClassMix {
    class,
    target: groundwork.target.get(class) else 0,
    before: held.worth,
    after: held.worth - held.raised,
  })

  proposal.tax = household.tax_on(proposal.sales)
  proposal
}

fn fixed_sales(restrictions: Restrictions, terms: Terms) -> Map<Name, Sale> {
  proved require identical(restrictions.kept, terms.kept) and restrictions.day == terms.day

  claim if can_sell_fixed(restrictions.household, terms) { succeeds }
  claim if succeeds {
    (every name, shares in terms.fixed { result.get(name)?.shares == shares })
      and every name, sale in result {
        terms.fixed.has(name) and is_proper_sale(restrictions.household, terms, name, sale)
      }
  }

  claim if succeeds {
    cents_raised(result) == cents_fixed(terms.fixed.entry_list(), restrictions.household, terms)
  }

  var sales = Map<Name, Sale>()
  for name, shares in terms.fixed {
    invariant every key, _ in sales { not _rest.has(key) }
    invariant cents_raised(sales) + cents_fixed(_rest.entry_list(), restrictions.household, terms)
      == cents_fixed(terms.fixed.entry_list(), restrictions.household, terms)
    invariant every key, count in terms.fixed { _rest.has(key) or sales.get(key)?.shares == count }
    invariant every key, sale in sales {
      terms.fixed.has(key) and is_proper_sale(restrictions.household, terms, key, sale)
    }

    price = terms.price_of(restrictions.household.lot(name).symbol)
    sales[name] = restrictions.checked_sale(name, shares, price)
  }

  sales
}

// Values the lots, sorts them into classes, and gives each the reason that it has so far.
fn survey(edit proposal: Proposal, restrictions: Restrictions, terms: Terms) -> Map<Name, Class> {
  proved require identical(restrictions.kept, terms.kept) and restrictions.day == terms.day
  proved require every name: Name { proposal.sales.has(name) == terms.fixed.has(name) }

  claim identical(proposal, Proposal { ..old proposal, reasons: proposal.reasons })
  claim if has_prices(restrictions.household, terms) {
    succeeds
      or (is_too_rich(restrictions.household, terms) and fails Rejection { code: :range, .. })
  }

  claim if succeeds { are_proper(result, restrictions.household, terms) }
  claim if succeeds {
    every _, class in result { are_open(class.offers, proposal.sales, terms.day) }
  }

  claim if succeeds { are_apart(result) }
  claim if succeeds {
    every name, lot in restrictions.household.lots {
      if is_available(restrictions.household, terms, name, lot) {
        is_offered(result, restrictions.household, name, lot)
      }
    }
  }

  spec all_lots = restrictions.household.lots.entry_list()
  claim if succeeds {
    every needed: Int {
      every last: Kind {
        cents_in_other_offers(result.entry_list(), needed, last)
          == cents_without_dear(all_lots, restrictions.household, terms, needed, last)
      }
    }
  }

  var classes = Map<Name, Class>(), total: Money = 0
  for name, lot in restrictions.household.lots {
    invariant every needed: Int {
      every last: Kind {
        cents_in_other_offers(classes.entry_list(), needed, last)
            + cents_without_dear(_rest.entry_list(), restrictions.household, terms, needed, last)
          == cents_without_dear(all_lots, restrictions.household, terms, needed, last)
      }
    }

    invariant identical(proposal, Proposal { ..old proposal, reasons: proposal.reasons })
    invariant total.units + cents_held(_rest.entry_list(), terms)
      == cents_held(restrictions.household.lots.entry_list(), terms)
    invariant are_proper(classes, restrictions.household, terms)
    invariant every _, class in classes {
      every offer in class.offers { not _rest.has(offer.name) }
    }

    invariant every _, class in classes { are_open(class.offers, proposal.sales, terms.day) }
    invariant every key, held in restrictions.household.lots {
      if not _rest.has(key) and is_available(restrictions.household, terms, key, held) {
        is_offered(classes, restrictions.household, key, held)
      }
    }

    if lot.shares_left() == 0 { continue }
    price = terms.price_of(lot.symbol)
    whole =
      lot.preview_sale(lot.shares_left(), price, terms.day, restrictions.household.kind_of(lot))
    prove whole.proceeds.units == cents_left_in(lot, terms)
    total += whole.proceeds
    if total > max_household_worth { fail Rejection(:range, "worth") }

    class_name = restrictions.household.class_of(name)
    spec before = classes
    edit class = classes.get_or_insert(class_name, Class {})
    class.worth += whole.proceeds
    proposal.reasons[name] = if proposal.sales.get(name) is some(sale) {
      class.raised += sale.proceeds
      :fixed
    } else if restrictions.obstacle(name, lot, price) is some(obstacle) {
      :restricted(obstacle)
    } else if whole.proceeds == 0 {
      :worthless
    } else {
      rate = restrictions.household.tax_year?.rates.for_gain(whole.term) else 0
      class.offers.push(Offer { name, lot, whole, rate })
      :not_needed
    }

    prove every needed: Int {
      every last: Kind {
        cents_in_other_offers(classes.entry_list(), needed, last)
          == cents_in_other_offers(before.entry_list(), needed, last)
            + cents_if_other(restrictions.household, terms, name, lot, needed, last)
      }
    } by {
      one_class_changes(before, classes, class_name, needed, last)
    }
  }

  classes
}

// Puts the classes, with the target's, in the order of their names, and each one's offers in the
// order of their turns.
fn line_up(classes: Map<Name, Class>, target: Target) -> Map<Name, Class> {
  claim every name, class in classes {
    result.get(name) is some(sorted) and is_permutation(sorted.offers, class.offers)
  }

  claim are_among(result, classes)

  names = (classes.keys() + target.keys()).sorted()
  var lined_up = Map<Name, Class>()
  for i, name in names {
    invariant every j in 0..i { lined_up.has(names[j]) }
    invariant every key, sorted in lined_up {
      is_permutation(sorted.offers, (classes.get(key) else Class {}).offers)
    }

    var class = classes.get(name) else Class {}
    class.offers.sort_with(sells_before)
    lined_up[name] = class
  }

  lined_up
}

// Withdraws the dear lots' offers, if the others can raise what's needed. Those lots still count in
// their classes' worth.
fn hold_dear_lots(edit reasons: Map<Name, Reason>, edit classes: Map<Name, Class>, needed: Money) {
  claim are_among(classes, old classes) and lack_only_dear(old classes, classes, needed.units)
  claim if cents_in_other_offers((old classes).entry_list(), needed.units, :exempt)
      >= needed.units {
    has_no_dear_offer(classes, needed.units) and cents_on_offer(classes) >= needed.units
  } else {
    identical(classes, old classes)
  }

  others = offered_without_dear(classes, needed, :exempt)
  if others < needed { return }

  for _, edit class in classes {
    invariant cents_in_other_offers(classes.entry_list(), needed.units, :exempt) == others.units
    invariant every name, held in classes {
      _rest.has(name) or every offer in held.offers { not is_dear_offer(offer, needed.units) }
    }

    for offer in class.offers {
      if offer.is_dear(needed) { reasons[offer.name] = :dear }
    }

    spec before = class.offers
    class.offers.retain(offer => not offer.is_dear(needed))
    prove class.offers == before.filter(offer => not is_dear_offer(offer, needed.units))
    prove cents_unless_dear(class.offers, needed.units, :exempt)
      == cents_unless_dear(before, needed.units, :exempt)
  }

  prove every entry in classes.entry_list() {
    cents_offered(entry.value.offers)
      == cents_unless_dear(entry.value.offers, needed.units, :exempt)
  }
}

// What the lots that aren't dear could raise, in the kinds of account up to `last`.
fn offered_without_dear(classes: Map<Name, Class>, needed: Money, last: Kind) -> Money {
  claim result.units == cents_in_other_offers(classes.entry_list(), needed.units, last)

  var others: Money = 0
  for _, class in classes {
    invariant others.units + cents_in_other_offers(_rest.entry_list(), needed.units, last)
      == cents_in_other_offers(classes.entry_list(), needed.units, last)

    others += class.offers.sum(offer => if offer.turn() > last.turn or offer.is_dear(needed) {
      0
    } else {
      offer.whole.proceeds
    })
  }

  others
}

fn Offer.is_dear(self, needed: Money) -> Bool {
  claim result == is_dear_offer(self, needed.units)

  amounts.worth(min(@whole.shares, 1), @whole.price) > needed * 2
}

fn use_kinds_in_turn(
  edit proposal: Proposal,
  edit classes: Map<Name, Class>,
  target: Target,
  day: time.Date,
) {
  proved require every _, class in classes { are_open(class.offers, proposal.sales, day) }
  proved require are_apart(classes) and cents_raised(proposal.sales) < proposal.goal.units

  claim is_same_try(proposal, old proposal)
  claim are_chosen(old classes, old proposal.sales, proposal.sales, proposal.goal.units, day)
  claim are_in_turn(old classes, proposal.sales)

  kind = kind_to_choose_from(classes, proposal.goal - proposal.proceeds())
  settle_other_kinds(edit proposal, edit classes, kind)
  spec settled = proposal.sales
  spec narrowed = classes
  proof one_kind_stays_open(old classes, narrowed, old proposal.sales, settled, kind, day)
  choose_sales(edit proposal, edit classes, target, day)
  proof kinds_add_up(
    old classes,
    narrowed,
    old proposal.sales,
    settled,
    proposal.sales,
    proposal.goal.units,
    kind,
    day,
  )
}

// It's the first kind that can raise what the earlier ones leave, or else the last that has offers.
fn kind_to_choose_from(classes: Map<Name, Class>, needed: Money) -> Kind {
  spec entries = classes.entry_list()
  claim if needed > 0 { cents_up_to(entries, result.turn - 1) < needed.units }
  claim cents_up_to(entries, result.turn) >= min(needed.units, cents_on_offer(classes))

  enough = min(needed, offered_up_to(classes, :exempt))
  prove every entry in entries {
    cents_in_turns(entry.value.offers, 3) == cents_offered(entry.value.offers)
  }

  if offered_up_to(classes, :taxable) >= enough { return :taxable }
  if offered_up_to(classes, :deferred) >= enough { :deferred } else { :exempt }
}

// What this kind and the earlier ones could raise.
fn offered_up_to(classes: Map<Name, Class>, kind: Kind) -> Money {
  claim result.units == cents_up_to(classes.entry_list(), kind.turn)

  var offered: Money = 0
  for _, class in classes {
    offered += class.offers.sum(offer => if offer.turn() <= kind.turn {
      offer.whole.proceeds
    } else {
      0
    })
  }

  offered
}

// Leaves just this kind on offer. Earlier kinds are sold whole, and later ones are held.
fn settle_other_kinds(edit proposal: Proposal, edit classes: Map<Name, Class>, kind: Kind) {
  proved require are_apart(classes)
  proved require every _, class in classes { are_unsold(class.offers, proposal.sales) }

  claim is_same_try(proposal, old proposal)
  claim are_narrowed(old classes, classes, kind)
  claim are_used_first(old classes, old proposal.sales, proposal.sales, kind)
  claim cents_raised(proposal.sales)
    == cents_raised(old proposal.sales) + cents_up_to((old classes).entry_list(), kind.turn - 1)
  claim cents_raised(proposal.sales) + cents_on_offer(classes)
    == cents_raised(old proposal.sales) + cents_up_to((old classes).entry_list(), kind.turn)

  spec entries = classes.entry_list()
  for i, name in classes.keys() {
    invariant is_same_try(proposal, old proposal) and are_kept(old proposal.sales, proposal.sales)
    invariant every key: Name { classes.has(key) == (old classes).has(key) }
    invariant every j in i..entries.size { classes.get(entries[j].key) == entries[j].value }
    invariant every j in i..entries.size { are_unsold(entries[j].value.offers, proposal.sales) }
    invariant every j in 0..i {
      classes.get(entries[j].key) is some(held)
        and is_narrowed(entries[j].value.offers, held.offers, kind)
    }

    invariant every j in 0..i {
      are_sold_before(entries[j].value.offers, proposal.sales, kind)
    }

    invariant every key, _ in proposal.sales {
      (old proposal.sales).has(key)
        or any _, held in old classes { is_offered_before(held.offers, key, kind) }
    }

    invariant cents_raised(proposal.sales)
      == cents_raised(old proposal.sales) + cents_up_to(entries[..i], kind.turn - 1)
    invariant cents_raised(proposal.sales) + cents_on_offer(classes)
      == cents_raised(old proposal.sales)
        + cents_up_to(entries[..i], kind.turn)
        + entries[i..].sum(entry => cents_offered(entry.value.offers))

    edit class = classes.get(name) else panic("that's one of its keys")
    settle_class(edit proposal, edit class, kind)
  }
}

fn settle_class(edit proposal: Proposal, edit class: Class, kind: Kind) {
  proved require are_unsold(class.offers, proposal.sales)

  claim is_same_try(proposal, old proposal) and are_kept(old proposal.sales, proposal.sales)
  claim is_narrowed(old class.offers, class.offers, kind)
  claim are_sold_before(old class.offers, proposal.sales, kind)
  claim every name, _ in proposal.sales {
    (old proposal.sales).has(name) or is_offered_before(old class.offers, name, kind)
  }

  claim cents_raised(proposal.sales)
    == cents_raised(old proposal.sales) + cents_in_turns(old class.offers, kind.turn - 1)
  claim cents_offered(class.offers) + cents_in_turns(old class.offers, kind.turn - 1)
    == cents_in_turns(old class.offers, kind.turn)

  prove every j in 0..class.offers.size {
    every i in 0..j { class.offers[i].name != class.offers[j].name }
  }

  for index, offer in class.offers {
    invariant are_sold_before(class.offers[..index], proposal.sales, kind)
    invariant every name, _ in proposal.sales {
      (old proposal.sales).has(name) or is_offered_before(class.offers, name, kind)
    }

    invariant every j in index..class.offers.size { not proposal.sales.has(class.offers[j].name) }
    invariant cents_raised(proposal.sales)
      == cents_raised(old proposal.sales) + cents_in_turns(class.offers[..index], kind.turn - 1)

    if offer.turn() < kind.turn {
      proposal.sales[offer.name] = offer.whole
      proposal.reasons[offer.name] = :used_first
      class.raised += offer.whole.proceeds
    } else if offer.turn() > kind.turn {
      proposal.reasons[offer.name] = :sheltered
    }
  }

  class.offers.retain(offer => offer.turn() == kind.turn)
}

fn Offer.turn(self) -> Int { @whole.kind().turn }

fn choose_sales(
  edit proposal: Proposal,
  edit classes: Map<Name, Class>,
  target: Target,
  day: time.Date,
) {
  proved require every _, class in classes { are_open(class.offers, proposal.sales, day) }
  proved require are_apart(classes) and cents_raised(proposal.sales) < proposal.goal.units

  claim is_same_try(proposal, old proposal)
  claim are_chosen(old classes, old proposal.sales, proposal.sales, proposal.goal.units, day)

  worth_after = classes.values().sum(class => class.worth) - proposal.goal
  supplies = classes.map((name, class) => mix.Supply {
    excess: class.worth - class.raised - amounts.part_of(worth_after, target.get(name) else 0),
    lots: class.offers.map(offer => offer.whole),
  })

  needed = proposal.goal - proposal.proceeds()
  spec entries = classes.entry_list()
  prove every j in 0..entries.size {
    mix.cents_in(supplies[j].lots) == cents_offered(entries[j].value.offers)
  }

  parts = mix.apportion(needed, supplies)
  sell_parts(edit proposal, edit classes, parts, max(parts.sum() - needed, 0), day)
}

// The parts come to `surplus` more than is needed, so each class in turn keeps the shares that
// what's left of the surplus covers.
fn sell_parts(
  edit proposal: Proposal,
  edit classes: Map<Name, Class>,
  parts: [Money],
  surplus: Money,
  day: time.Date,
) {
  proved require every _, class in classes { are_open(class.offers, proposal.sales, day) }
  proved require are_apart(classes) and parts.size == classes.size
  proved require 0 <= surplus <= parts.sum()
  proved require every j, entry in classes.entry_list() {
    0 <= parts[j].units <= cents_offered(entry.value.offers)
  }

  claim is_same_try(proposal, old proposal) and are_kept(old proposal.sales, proposal.sales)
  claim every name, sale in proposal.sales {
    (old proposal.sales).has(name)
      or any _, class in old classes { is_from(class.offers, name, sale, day) }
  }

  spec goal = cents_raised((old proposal).sales) + parts.sum().units - surplus.units
  claim cents_raised(proposal.sales) >= goal
  claim is_within_a_share(cents_raised(proposal.sales) - goal, old proposal.sales, proposal.sales)
  claim if surplus == 0 and are_everything(parts, old classes) {
    every _, class in old classes { are_sold_out(class.offers, proposal.sales) }
  }

  var due = -surplus
  spec entries = classes.entry_list()
  spec is_short = surplus == 0 and are_everything(parts, classes)
  for i, name in classes.keys() {
    invariant every j in i..entries.size { classes.get(entries[j].key) == entries[j].value }
    invariant every j in i..entries.size { are_open(entries[j].value.offers, proposal.sales, day) }
    invariant is_same_try(proposal, old proposal) and are_kept(old proposal.sales, proposal.sales)
    invariant every key, sale in proposal.sales {
      (old proposal.sales).has(key)
        or any _, held in old classes { is_from(held.offers, key, sale, day) }
    }

    invariant due <= 0
    invariant cents_raised(proposal.sales) == cents_raised(old proposal.sales)
      or is_within_a_share(-due.units, old proposal.sales, proposal.sales)
    invariant cents_raised(proposal.sales) + due.units
      == cents_raised(old proposal.sales) + parts[..i].sum().units - surplus.units
    invariant if is_short { due == 0 }
    invariant if is_short {
      every j in 0..i { are_sold_out(entries[j].value.offers, proposal.sales) }
    }

    edit class = classes.get(name) else panic("that's one of its keys")
    due += parts[i]
    due -= sell_from_class(edit proposal, edit class, due, day)
  }
}

// Raises at least `due` if the class's offers allow it, and returns what was raised.
fn sell_from_class(
  edit proposal: Proposal,
  edit class: Class,
  due: Money,
  day: time.Date,
) -> Money {
  proved require are_open(class.offers, proposal.sales, day)

  claim is_same_try(proposal, old proposal) and are_kept(old proposal.sales, proposal.sales)
  claim every name, sale in proposal.sales {
    (old proposal.sales).has(name) or is_from(old class.offers, name, sale, day)
  }

  claim cents_raised(proposal.sales) == cents_raised(old proposal.sales) + result.units
  claim if due <= 0 {
    result == 0
  } else {
    is_within_a_share(result.units - due.units, old proposal.sales, proposal.sales)
  }

  claim min(due.units, cents_offered(old class.offers))
    <= result.units
    <= cents_offered(old class.offers)
  claim if due.units >= cents_offered(old class.offers) {
    are_sold_out(old class.offers, proposal.sales)
  }

  prove every j in 0..class.offers.size {
    every i in 0..j { class.offers[i].name != class.offers[j].name }
  }

  var raised: Money = 0
  for index, offer in class.offers {
    invariant is_same_try(proposal, old proposal) and are_kept(old proposal.sales, proposal.sales)
    invariant every name, sale in proposal.sales {
      (old proposal.sales).has(name) or is_from(old class.offers, name, sale, day)
    }

    invariant every j in index..class.offers.size { not proposal.sales.has(class.offers[j].name) }
    invariant cents_raised(proposal.sales) == cents_raised(old proposal.sales) + raised.units
    invariant if due <= 0 {
      raised == 0
    } else {
      is_within_a_share(raised.units - due.units, old proposal.sales, proposal.sales)
    }

    invariant min(due.units, cents_offered(class.offers[..index]))
      <= raised.units
      <= cents_offered(class.offers[..index])
    invariant if due.units >= cents_offered(class.offers) {
      are_sold_out(class.offers[..index], proposal.sales)
    }

    prove cents_offered(class.offers[..index]) + offer.whole.proceeds.units
      <= cents_offered(class.offers)
    rank = index + 1
    proposal.reasons[offer.name] = if raised < due {
      shares = offer.shares_to_raise(due - raised)
      sale = offer.lot.preview_sale(shares, offer.whole.price, day, offer.whole.kind())
      proposal.sales[offer.name] = sale
      raised += sale.proceeds
      :least_gain(rank)
    } else if due > 0 {
      :more_gain(rank)
    } else {
      :mix
    }
  }

  class.raised += raised
  raised
}

fn sells_before(a: Offer, b: Offer) -> Bool {
  // The least tax for each dollar goes first. Each side is multiplied by both lots' worth.
  spec a_worth = a.lot.shares.units * a.whole.price.units
  spec b_worth = b.lot.shares.units * b.whole.price.units
  spec a_tax = (a_worth - a.lot.cost.units * 1_000_000) * a.rate.units * b_worth
  spec b_tax = (b_worth - b.lot.cost.units * 1_000_000) * b.rate.units * a_worth
  claim result == (a_tax < b_tax or (a_tax == b_tax and gains_less(a, b)))

  // At one rate, less gain never means more tax.
  if a.rate == b.rate { return gains_less(a, b) }
  order = a.tax_times_worth(b).compare(b.tax_times_worth(a))
  if order != 0 { order < 0 } else { gains_less(a, b) }
}

// The exact tax on all of this lot's original shares, times the other's worth. It may not fit in an
// i128.
fn Offer.tax_times_worth(self, other: Offer) -> big.Integer {
  gain = @original_worth() - i128(@lot.cost.units) * amounts.units_per_cent
  big.Integer.from_i128(gain * @rate.units).mul(big.Integer.from_i128(other.original_worth()))
}

fn Offer.original_worth(self) -> i128 { i128(@lot.shares.units) * @whole.price.units }

// More cost for each dollar raised means less gain. In a tie, the older lot goes first, since its
// gain is the likelier to be long-term.
fn gains_less(a: Offer, b: Offer) -> Bool {
  // At one price, the order depends only on what a share cost and when, and not on the lots' sizes.
  spec dearer_by = a.lot.cost.units * b.lot.shares.units - b.lot.cost.units * a.lot.shares.units
  claim if a.whole.price == b.whole.price and a.whole.price > 0 {
    result == (dearer_by > 0 or (dearer_by == 0 and a.lot.bought < b.lot.bought))
  }

  // These are exact, where a sale's cost and proceeds are rounded.
  a_cost = i128(a.lot.cost.units) * b.lot.shares.units * b.whole.price.units
  b_cost = i128(b.lot.cost.units) * a.lot.shares.units * a.whole.price.units
  if a_cost != b_cost { a_cost > b_cost } else { a.lot.bought < b.lot.bought }
}

// Returns the fewest whole shares that raise the cash, or else all that are left.
fn Offer.shares_to_raise(self, cash: Money) -> Shares {
  proved require cash > 0 and @whole.proceeds == amounts.worth(@whole.shares, @whole.price)

  claim result <= @whole.shares
  claim min(cash, @whole.proceeds) <= amounts.worth(result, @whole.price) <= @whole.proceeds
  claim if cash < @whole.proceeds { cents_without_last_share(result, @whole.price) < cash.units }

  claim if cash >= @whole.proceeds { result == @whole.shares }

  if cash >= @whole.proceeds { return @whole.shares }

  // A price's units are hundredths of a cent. Half a cent less than the cash rounds up to it.
  count = (cash.units * 100 - 50).ceil_div(@whole.price.units)
  min(Quantity(count), @whole.shares)
}
