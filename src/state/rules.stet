// The rules that every change to the saved records has to keep.
part of state

pub State is saved_state.Stored {
  // This runs after every change, and nothing is saved if a rule is broken.
  fn rules(before: State, after: State, edit tx: saved_state.Tx) {
    plans_are_fixed = after.plans.all_old_rows(before.plans, _ => false)
      and after.sales.all_old_rows(before.sales, _ => false)
    kept_plans = tx.keeps_rule("a committed plan is never changed or removed", plans_are_fixed)
    proved require kept_plans

    shares_match = sales_match_lots(before, after, sale => sale.shares.units, lot => lot.sold.units)
    tx.guard_rule("a lot's sales add up to its sold shares", shares_match)

    costs_match = sales_match_lots(
      before,
      after,
      sale => sale.cost.units,
      lot => (lot.cost - lot.cost_left()).units,
    )
    tx.guard_rule("a lot's sales and its remaining shares add up to its cost", costs_match)

    protections_hold =
      after.sales.all_new_values(before.sales, row => row.lot, key => not before.is_protected(key))
    kept_protections = tx.keeps_rule("no sale is from a protected lot", protections_hold)
    proved require kept_protections
  }
}

fn sales_match_lots(
  before: State,
  after: State,
  of_sale: fn(Sale) -> Int,
  of_lot: fn(Lot) -> Int,
) -> Bool {
  after.sales.totals_match(
    before.sales,
    row => row.lot,
    row => of_sale(row.sale),
    after.lots,
    before.lots,
    of_lot,
  )
}

fn State.is_protected(self, key: (Name, Name)) -> Bool {
  (household, name) = key
  @households.get(household) is some(policy)
    and @lots.get(key) is some(lot)
    and scopes.find_cover(policy.protected, name, lot) is not none
}
