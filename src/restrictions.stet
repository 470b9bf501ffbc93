// Decides whether a lot may be sold on a given day. Proposals and commits both ask here.
import time
import ./amounts { Price, Shares }
import ./households { Household, Purchase, is_within, listed_group, must_wait }
import ./lots { Lot, Sale }
import ./names { Name, Symbol }
import ./replies { Rejection }
import ./scopes { Scope }

// Shares that the household bought, or plans to buy.
pub data Acquisition { source: Source, name: Name, group: Symbol, day: time.Date }
pub type Source = lot | purchase

// Why a lot can't be sold.
pub type Obstacle =
  | protected(Scope)      // by the household's policy
  | kept(Scope)           // by the draft
  | unbought              // The lot was bought after the day of the sale.
  | waiting(Acquisition)  // This related purchase is within the waiting period.

pub fn Obstacle.describe(self) -> Text {
  match self {
    :protected(scope) => "reason=protected scope={scope}"
    :kept(scope) => "reason=kept scope={scope}"
    :unbought => "reason=unbought"
    :waiting(related) =>
      "reason=waiting related={related.source.name}:{related.name} date={related.day}"
  }
}

// ## The rules, as proofs use them

pub spec fn is_outside(scopes: Set<Scope>, name: Name, lot: Lot) -> Bool {
  every scope in scopes { not scope.covers(name, lot) }
}

spec fn is_near(household: Household, sale: time.Date, purchase: time.Date) -> Bool {
  is_within(household.policy.waiting, sale, purchase)
}

spec fn are_related(household: Household, a: Symbol, b: Symbol) -> Bool {
  listed_group(a, household.securities.get(a)) == listed_group(b, household.securities.get(b))
}

// No other lot or planned purchase of a related security, in any account, is near the day.
pub spec fn is_clear_of_purchases(
  household: Household,
  day: time.Date,
  name: Name,
  lot: Lot,
) -> Bool {
  (every other_name, other in household.lots {
    other_name == name
      or not are_related(household, lot.symbol, other.symbol)
      or not is_near(household, day, other.bought)
  })
    and (every _, planned in household.purchases {
      not are_related(household, lot.symbol, planned.symbol)
        or not is_near(household, day, planned.day)
    })
}

pub spec fn may_sell(
  household: Household,
  kept: Set<Scope>,
  day: time.Date,
  name: Name,
  lot: Lot,
  price: Price,
) -> Bool {
  is_outside(household.policy.protected, name, lot)
    and is_outside(kept, name, lot)
    and lot.bought <= day
    and (not must_wait(household.policy.waiting, lot, price)
      or is_clear_of_purchases(household, day, name, lot))
}

// ## Checking lots

// A household's restrictions on one day. The purchases near that day are gathered once, by group,
// so that checking a lot doesn't take longer in a larger household.
pub type Restrictions {
  pub readonly household: read Household,
  pub readonly kept: read Set<Scope>,
  pub readonly day: time.Date,
  nearby: Map<Symbol, List<Acquisition>>,
}
  claim is_index(@nearby, @household, @day)

pub fn Restrictions.new(household: Household, kept: Set<Scope>, day: time.Date) -> Restrictions {
  Restrictions { household, kept, day, nearby: gather_nearby(household, day) }
}

// Works out a sale, or fails with the reason that it can't be made.
pub fn Restrictions.checked_sale(self, name: Name, shares: Shares, price: Price) -> Sale {
  claim succeeds
    == (@household.lots.get(name) is some(lot)
      and shares <= lot.shares_left()
      and may_sell(@household, @kept, @day, name, lot, price))
  claim if succeeds {
    @household.lots.get(name) is some(lot)
      and result == lot.preview_sale(shares, price, @day, @household.kind_of(lot))
  }

  lot = @household.lot(name)
  if shares > lot.shares_left() { fail Rejection(:oversold, "lot={name}") }
  if @obstacle(name, lot, price) is some(obstacle) {
    fail Rejection(:restricted, "lot={name} {obstacle.describe()}")
  }

  lot.preview_sale(shares, price, @day, @household.kind_of(lot))
}

pub fn Restrictions.obstacle(self, name: Name, lot: Lot, price: Price) -> Obstacle? {
  // **Restrictions.** A lot is held back exactly when one of the rules says so.
  claim (result is none) == may_sell(@household, @kept, @day, name, lot, price)

  if scopes.find_cover(@household.policy.protected, name, lot) is some(scope) {
    return :protected(scope)
  }

  if scopes.find_cover(@kept, name, lot) is some(scope) { return :kept(scope) }
  if lot.bought > @day { return :unbought }
  if not @household.policy.waiting.binds(lot, price) { return none }
  :waiting(try @related_purchase(name, lot))
}

fn Restrictions.related_purchase(self, name: Name, lot: Lot) -> Acquisition? {
  claim (result is none) == is_clear_of_purchases(@household, @day, name, lot)

  related = try @nearby.get(@household.group_of(lot.symbol))
  related.first_where(other => other.source is :purchase or other.name != name)
}

fn gather_nearby(household: Household, day: time.Date) -> Map<Symbol, List<Acquisition>> {
  claim is_index(result, household, day)

  by_group(acquisitions(household).filter(each => household.policy.waiting.spans(day, each.day)))
}

fn by_group(near: [Acquisition]) -> Map<Symbol, List<Acquisition>> {
  claim every each in near { is_listed(result, each) }
  claim every group, related in result {
    every each in related { each.group == group and near.has(each) }
  }

  near.group_by(each => each.group)
}

fn acquisitions(household: Household) -> List<Acquisition> {
  claim every name, lot in household.lots { result.has(of_lot(household, name, lot)) }
  claim every name, planned in household.purchases {
    result.has(of_purchase(household, name, planned))
  }

  claim every each in result { is_recorded(each, household) }

  household.lots.map((name, lot) => of_lot(household, name, lot))
    + household.purchases.map((name, planned) => of_purchase(household, name, planned))
}

fn of_lot(household: Household, name: Name, lot: Lot) -> Acquisition {
  Acquisition { source: :lot, name, group: household.group_of(lot.symbol), day: lot.bought }
}

fn of_purchase(household: Household, name: Name, planned: Purchase) -> Acquisition {
  Acquisition {
    source: :purchase,
    name,
    group: household.group_of(planned.symbol),
    day: planned.day,
  }
}

// ## What proofs know of the gathered purchases

// The index has every purchase that's near the day, under its group, and nothing else.
spec fn is_index(
  nearby: Map<Symbol, List<Acquisition>>,
  household: Household,
  day: time.Date,
) -> Bool {
  (every name, lot in household.lots {
    if is_near(household, day, lot.bought) { is_listed(nearby, of_lot(household, name, lot)) }
  })
    and (every name, planned in household.purchases {
      if is_near(household, day, planned.day) {
        is_listed(nearby, of_purchase(household, name, planned))
      }
    })
    and (every group, related in nearby {
      every each in related {
        each.group == group and is_near(household, day, each.day) and is_recorded(each, household)
      }
    })
}

spec fn is_listed(nearby: Map<Symbol, List<Acquisition>>, acquisition: Acquisition) -> Bool {
  nearby.get(acquisition.group) is some(related) and related.has(acquisition)
}

spec fn is_recorded(acquisition: Acquisition, household: Household) -> Bool {
  name = acquisition.name
  match acquisition.source {
    :lot => household.lots.get(name) is some(lot) and acquisition == of_lot(household, name, lot)
    :purchase => household.purchases.get(name) is some(planned)
      and acquisition == of_purchase(household, name, planned)
  }
}
