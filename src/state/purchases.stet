// Lots and planned purchases, and the committed sales that they may be too near.
part of state

// ## Lots

pub fn State.add_lot(edit self, household: Name, name: Name, lot: Lot) {
  @check_security(household, lot.symbol)
  if @lots.has((household, name)) { fail Rejection(:exists, "lot={name}") }
  if @lots.count_under(household) >= max_lots { fail Rejection(:full, "lots") }
  @lots.insert((household, name), lot)
}

pub fn State.remove_lot(edit self, household: Name, name: Name) {
  lot = @lots.get((household, name)) else fail Rejection(:missing, "lot={name}")
  if lot.sold > 0 { fail Rejection(:sold, "lot={name}") }

  // Its shares could be recorded again under another name, which only a wider scope would cover.
  if @policy(household).protected.has(:lot(name)) {
    fail Rejection(:restricted, "lot={name} {Obstacle.protected(:lot(name)).describe()}")
  }

  @lots.remove((household, name))
}

// ## Planned purchases

pub fn State.add_purchase(edit self, household: Name, name: Name, purchase: Purchase) {
  // **Later purchases.** None is planned within the waiting period of a committed sale, and any
  // other is refused only for an unlisted security, its name or a lack of room.
  claim succeeds
    == ((old self).is_clear_of_sales(household, purchase.symbol, purchase.day)
      and (old @households).row(household) is not none
      and (old @securities).row((household, purchase.symbol)) is not none
      and (old @purchases).row((household, name)) is none
      and (old @purchases).count_in(:under(household)) < 10_000)
  claim if succeeds { @purchases.row((household, name)) == purchase }

  @check_security(household, purchase.symbol)
  if @purchases.has((household, name)) { fail Rejection(:exists, "purchase={name}") }
  if @purchases.count_under(household) >= max_purchases { fail Rejection(:full, "purchases") }
  if @sale_near(household, purchase.symbol, purchase.day) is some(sale) {
    fail Rejection(:restricted, "purchase={name} reason=waiting {sale.describe()}")
  }

  @purchases.insert((household, name), purchase)
}

pub fn State.remove_purchase(edit self, household: Name, name: Name) {
  if not @purchases.has((household, name)) { fail Rejection(:missing, "purchase={name}") }
  @purchases.remove((household, name))
}

// ## Nearby sales, for which BUY is refused and LOT gets a warning

pub data NearbySale { plan: Name, lot: Name, day: time.Date }

pub fn NearbySale.describe(self) -> Text { "plan={@plan} lot={@lot} date={@day}" }

// The sale under this key would have had to wait for a purchase of this security on this day.
pub spec fn State.clashes(self, key: (Name, Name, Name), symbol: Symbol, day: time.Date) -> Bool {
  (household, plan_name, _) = key
  @households.row(household) is some(policy)
    and @plans.row((household, plan_name)) is some(plan)
    and @sales.row(key) is some(sold)
    and @lots.row(sold.lot) is some(lot)
    and is_within(policy.waiting, plan.day, day)
    and must_wait(policy.waiting, lot, sold.sale.price)
    and listed_group(lot.symbol, @securities.row((household, lot.symbol)))
      == listed_group(symbol, @securities.row((household, symbol)))
}

pub spec fn State.is_clear_of_sales(self, household: Name, symbol: Symbol, day: time.Date) -> Bool {
  every key: (Name, Name, Name) { key.0 != household or not @clashes(key, symbol, day) }
}

// Finds a committed sale that would have had to wait for a purchase of this security on this day.
pub fn State.sale_near(self, household: Name, symbol: Symbol, day: time.Date) -> NearbySale? {
  claim succeeds == (@households.row(household) is not none)
  claim if succeeds and result is none { @is_clear_of_sales(household, symbol, day) }
  claim if succeeds and result is some(found) {
    @clashes((household, found.plan, found.lot), symbol, day)
  }

  waiting = @policy(household).waiting
  group = @group_of(household, symbol)
  committed = @plans.all().under(household).to_list()
  for done, ((_, plan_name), plan) in committed {
    invariant every i in 0..done {
      every name: Name {
        not @clashes((household, committed[i].0.1, name), symbol, day)
      }
    }

    if not waiting.spans(plan.day, day) { continue }
    for row in @sales.all().under((household, plan_name)) {
      invariant every name: Name {
        _rest.rows_left().has((household, plan_name, name))
          or not @clashes((household, plan_name, name), symbol, day)
      }

      CommittedSale { lot: key, sale } = row.value()
      lot = @lots.get(key) else panic("a lot that was sold from is never removed")
      if @group_of(household, lot.symbol) == group and waiting.binds(lot, sale.price) {
        return NearbySale { plan: plan_name, lot: row.key().2, day: plan.day }
      }
    }
  }

  none
}
