// Proposes sales. The mix decides how much each asset class gives, and within a class the lots with
// the least gain for each dollar go first. The same records and terms give the same proposal.
import time
import ./amounts { Cash, Money, Percent, Quantity, Shares }
import ./households { Household }
import ./lots { Lot, Sale }
import ./mix
import ./names { Name }
import ./replies { Rejection }
import ./restrictions { Obstacle, Restrictions }
import ./terms { Target, Terms }

// Below this, no total that's worked out from a household's worth can overflow.
const max_household_worth: Money = 1_000_000_000_000_000

pub data Proposal {
  amount: Cash,
  sales: Map<Name, Sale> = Map(),
  reasons: Map<Name, Reason> = Map(),  // for each lot that has shares left
  mix: List<ClassMix> = [],
}

// Why a lot is sold, or isn't. A rank is its place among its class's lots that may be sold.
pub type Reason =
  | fixed                  // The adviser chose this sale.
  | least_gain(rank: Int)  // Its class gives cash, and this lot's turn came.
  | more_gain(rank: Int)   // The lots ahead of it raised its class's part.
  | mix                    // Selling other classes ends nearer the target.
  | not_needed             // The adviser's own sales raise the amount.
  | worthless              // It would raise nothing.
  | restricted(Obstacle)

pub data ClassMix { class: Name, target: Percent, before: Money, after: Money }

pub fn Proposal.proceeds(self) -> Money { @sales.values().sum(sale => sale.proceeds) }

// A lot that may be sold, and the sale of all that's left of it.
data Offer { name: Name, lot: Lot, whole: Sale }

data Class { worth: Money = 0, raised: Money = 0, offers: List<Offer> = [] }

// If the lots that may be sold aren't worth the amount, the proposal sells them all.
pub fn propose(household: Household, terms: Terms) -> Proposal {
  amount = terms.amount else fail Rejection(:incomplete, "amount")
  target = terms.target else fail Rejection(:incomplete, "target")
  restrictions = Restrictions(household, terms.kept, terms.day)

  var proposal = Proposal { amount }
  for name, shares in terms.fixed {
    proposal.sales[name] =
      restrictions.checked_sale(name, shares, terms.price_of(household.lot(name).symbol))
  }

  var classes = survey(edit proposal, restrictions, terms)
  for name, _ in target { _ = classes.get_or_insert(name, Class {}) }

  if proposal.proceeds() < amount { choose_sales(edit proposal, edit classes, target, terms.day) }
  proposal.mix = classes.map((class, held) => ClassMix {
    class,
    target: target.get(class) else 0,
    before: held.worth,
    after: held.worth - held.raised,
  })

  proposal.mix.sort_by(row => row.class[..])
  proposal
}

// Values the lots, sorts them into classes, and gives each the reason that it has so far.
fn survey(edit proposal: Proposal, restrictions: Restrictions, terms: Terms) -> Map<Name, Class> {
  var classes = Map<Name, Class>(), total: Money = 0
  for name, lot in restrictions.household.lots {
    if lot.shares_left() == 0 { continue }
    price = terms.price_of(lot.symbol)
    whole = lot.preview_sale(lot.shares_left(), price, terms.day)
    total += whole.proceeds
    if total > max_household_worth { fail Rejection(:range, "worth") }

    edit class = classes.get_or_insert(restrictions.household.class_of(name), Class {})
    class.worth += whole.proceeds
    proposal.reasons[name] = if proposal.sales.get(name) is some(sale) {
      class.raised += sale.proceeds
      :fixed
    } else if restrictions.obstacle(name, lot, price) is some(obstacle) {
      :restricted(obstacle)
    } else if whole.proceeds == 0 {
      :worthless
    } else {
      class.offers.push(Offer { name, lot, whole })
      :not_needed
    }
  }

  classes
}

fn choose_sales(
  edit proposal: Proposal,
  edit classes: Map<Name, Class>,
  target: Target,
  day: time.Date,
) {
  worth_after = classes.values().sum(class => class.worth) - proposal.amount
  supplies = classes.map((name, class) => mix.Supply {
    excess: class.worth - class.raised - amounts.part_of(worth_after, target.get(name) else 0),
    available: class.offers.sum(offer => offer.whole.proceeds),
  })

  parts = mix.apportion(proposal.amount - proposal.proceeds(), supplies)

  // Whole shares raise a little too much, and that comes off the next class's part.
  var due: Money = 0
  for i, name in classes.keys() {
    edit class = classes.get(name) else panic("that's one of its keys")
    due += parts[i]
    due -= sell_from_class(edit proposal, edit class, due, day)
  }
}

// Raises at least `due` if the class's offers allow it, and returns what was raised.
fn sell_from_class(
  edit proposal: Proposal,
  edit class: Class,
  due: Money,
  day: time.Date,
) -> Money {
  class.offers.sort_with(sells_before)
  var raised: Money = 0
  for index, offer in class.offers {
    rank = index + 1
    proposal.reasons[offer.name] = if raised < due {
      sale = offer.lot.preview_sale(offer.shares_to_raise(due - raised), offer.whole.price, day)
      proposal.sales[offer.name] = sale
      raised += sale.proceeds
      :least_gain(rank)
    } else if due > 0 {
      :more_gain(rank)
    } else {
      :mix
    }
  }

  class.raised += raised
  raised
}

// More cost for each dollar raised means less gain. In a tie, the older lot goes first, since its
// gain is the likelier to be long-term.
fn sells_before(a: Offer, b: Offer) -> Bool {
  a_cost = i128(a.whole.cost.units) * b.whole.proceeds.units
  b_cost = i128(b.whole.cost.units) * a.whole.proceeds.units
  if a_cost != b_cost { a_cost > b_cost } else { a.lot.bought < b.lot.bought }
}

// Returns the fewest whole shares that raise the cash, or else all that are left.
fn Offer.shares_to_raise(self, cash: Money) -> Shares {
  if cash >= @whole.proceeds { return @whole.shares }

  // A price's units are hundredths of a cent.
  count = cash.units.mul_div(100, @whole.price.units, :ceiling)
    else panic("the lot is worth more than that")
  min(Quantity(count), @whole.shares)
}
