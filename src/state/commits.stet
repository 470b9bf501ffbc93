// Saves a draft's proposal as a plan, and takes its sales from their lots.
part of state

// The check and the sales are in one change, so nothing that a colleague does can come between
// them.
pub fn State.commit(edit self, name: Name, adviser: Str, draft: Draft) -> Plan {
  // It succeeds just when the proposal passes the check, its name is free and there's room.
  spec unseen = (old self).renames_since(draft)
  claim if succeeds {
    plans.can_commit((old self).snapshot(draft.household_name, draft.terms.day), draft, unseen)
  }

  claim if (old self).snapshot(draft.household_name, draft.terms.day) returns current {
    if plans.can_commit(current, draft, unseen) { succeeds == (old self).can_add_plan(name, draft) }
  }

  claim if succeeds { is_committed(old self, self, name, draft, result) }
  claim if succeeds { is_plan_of(result, draft) and result.adviser == adviser }
  claim if succeeds { raises_amount(result, draft) }
  claim if succeeds { @has_pinned_prices(name, draft) }
  claim if succeeds { preserves_holdings(old self, self, draft) }
  claim if succeeds { preserves_kept_accounts(old self, self, draft, unseen) } by {
    renames.kept_names_lead_back(draft.household, draft.terms.kept, unseen)
  }

  // No other record changes, and a refusal changes nothing.
  claim identical(self, State { ..old self, lots: @lots, plans: @plans, sales: @sales })
  claim if fails { identical(self, old self) }

  household = draft.household_name
  if @plans.has((household, name)) { fail Rejection(:exists, "plan={name}") }
  current = @snapshot(household, draft.terms.day)
  plans.check_draft(current, draft, @renames_since(draft))
  proposal = draft.proposed()
  if @plans.count_under(household) >= max_plans { fail Rejection(:full, "plans") }
  if @sales.count_under(household) + proposal.sales.size > max_sales {
    fail Rejection(:full, "sales")
  }

  // The store's rule on protected lots rests on this.
  prove every lot_name, _ in proposal.sales { not @is_protected((household, lot_name)) }

  take_from_lots(edit @lots, household, proposal.sales, draft.terms.day)
  record_sales(edit @sales, (household, name), proposal.sales)
  plan = Plan {
    day: draft.terms.day,
    adviser,
    amount: proposal.amount,
    totals: lots.totals(proposal.sales.values()),
    tax: proposal.tax,
    basis: proposal.basis,
  }

  @plans.insert((household, name), plan)
  plan
}

fn take_from_lots(edit rows: Lots, household: Name, sales: Map<Name, Sale>, day: time.Date) {
  proved require every name, sale in sales {
    rows.row((household, name)) is some(lot)
      and sale.shares <= lot.shares_left()
      and sale == lot.preview_sale(sale.shares, sale.price, day, sale.kind())
  }

  claim are_taken(old rows, rows, household, sales)

  for name, sale in sales {
    invariant every key: (Name, Name) {
      if key.0 == household and sales.get(key.1) is some(done) and not _rest.has(key.1) {
        is_taken((old rows).row(key), rows.row(key), done)
      } else {
        rows.row(key) == (old rows).row(key)
      }
    }

    var lot = rows.get((household, name)) else panic("the caller found this lot")
    _ = lot.sell(sale.shares, sale.price, day, sale.kind())
    rows.put((household, name), lot)
  }
}

fn record_sales(edit rows: Sales, plan: (Name, Name), sales: Map<Name, Sale>) {
  claim are_recorded(old rows, rows, plan, sales)

  (household, plan_name) = plan
  for name, sale in sales {
    invariant every key: (Name, Name, Name) {
      if (key.0, key.1) == plan and sales.get(key.2) is some(done) and not _rest.has(key.2) {
        (old rows).row(key) is none
          and rows.row(key) == CommittedSale { lot: (key.0, key.2), sale: done }
      } else {
        rows.row(key) == (old rows).row(key)
      }
    }

    rows.insert((household, plan_name, name), CommittedSale { lot: (household, name), sale })
  }
}

// ## What a commit has to do, as its claims put it

spec fn State.can_add_plan(self, name: Name, draft: Draft) -> Bool {
  @plans.row((draft.household_name, name)) is none
    and @plans.count_in(:under(draft.household_name)) < 10_000
    and draft.proposal is some(shown)
    and @sales.count_in(:under(draft.household_name)) + shown.sales.size <= 100_000
}

// **What was shown.** The plan has the draft's date, and its proposal's amount, totals and tax.
spec fn is_plan_of(plan: Plan, draft: Draft) -> Bool {
  plan.day == draft.terms.day
    and draft.proposal is some(shown)
    and plan.amount == shown.amount
    and plan.totals == lots.totals(shown.sales.values())
    and plan.tax == shown.tax
}

// **What the adviser asked for.** The plan raises the draft's amount. If that's net, it's still
// there once the tax has been paid.
spec fn raises_amount(plan: Plan, draft: Draft) -> Bool {
  proceeds = plan.totals.proceeds
  draft.terms.amount == plan.amount
    and draft.terms.basis == plan.basis
    and proceeds >= plan.amount
    and (if plan.tax is some(tax) { 0 <= tax <= proceeds })
    and (if plan.basis is :net { plan.tax is some(tax) and proceeds - tax >= plan.amount })
}

// Each of the plan's sales is saved with the price that the draft pinned.
spec fn State.has_pinned_prices(self, name: Name, draft: Draft) -> Bool {
  draft.proposal is some(shown) and every lot_name, _ in shown.sales {
    @sales.row((draft.household_name, name, lot_name)) is some(saved)
      and @lots.row(saved.lot) is some(lot)
      and draft.terms.prices.get(lot.symbol) == saved.sale.price
  }
}

// **A holding that's protected or kept** comes through just as it was.
spec fn preserves_holdings(before: State, after: State, draft: Draft) -> Bool {
  every name: Name {
    if before.lots.row((draft.household_name, name)) is some(lot)
        and before.households.row(draft.household_name) is some(policy)
        and not (is_outside(policy.protected, name, lot)
          and is_outside(draft.terms.kept, name, lot)) {
      after.lots.row((draft.household_name, name)) == lot
    }
  }
}

// **A kept account** does too, whatever it's called now. If another has taken its name meanwhile
// (see renames.stet), it's `can_commit` that tells the two apart.
spec fn preserves_kept_accounts(
  before: State,
  after: State,
  draft: Draft,
  unseen: [Rename],
) -> Bool {
  every scope in draft.terms.kept {
    every name: Name {
      if before.lots.row((draft.household_name, name)) is some(lot)
          and scope.account_name() is some(kept)
          and scope_after(unseen, scope).covers(name, lot)
          and not is_name_taken(unseen, kept) {
        after.lots.row((draft.household_name, name)) == lot
      }
    }
  }
}

// **The saved plan** is the only new one, and the proposal's sales are taken and recorded with it.
spec fn is_committed(before: State, after: State, name: Name, draft: Draft, plan: Plan) -> Bool {
  key = (draft.household_name, name)
  after.plans.row(key) == plan
    and after.plans.differs_only_at(before.plans, key)
    and draft.proposal is some(shown)
    and are_taken(before.lots, after.lots, draft.household_name, shown.sales)
    and are_recorded(before.sales, after.sales, key, shown.sales)
}

// **Saved sales.** Each sale is saved under its plan just as it was shown, and no other row
// changes.
spec fn are_recorded(
  before: Sales,
  after: Sales,
  plan: (Name, Name),
  sales: Map<Name, Sale>,
) -> Bool {
  every key: (Name, Name, Name) {
    if (key.0, key.1) == plan and sales.get(key.2) is some(sale) {
      before.row(key) is none and after.row(key) == CommittedSale { lot: (key.0, key.2), sale }
    } else {
      after.row(key) == before.row(key)
    }
  }
}

// **Exact sales.** Each lot loses just the shares and the cost that its sale shows, and a lot with
// no sale, in this household or any other, stays as it was.
spec fn are_taken(before: Lots, after: Lots, household: Name, sales: Map<Name, Sale>) -> Bool {
  every key: (Name, Name) {
    if key.0 == household and sales.get(key.1) is some(sale) {
      is_taken(before.row(key), after.row(key), sale)
    } else {
      after.row(key) == before.row(key)
    }
  }
}

spec fn is_taken(before: Lot?, after: Lot?, sale: Sale) -> Bool {
  before is some(was)
    and after is some(lot)
    and lots.is_same_purchase(was, lot)
    and lot.shares_left() + sale.shares == was.shares_left()
    and lot.cost_left() + sale.cost == was.cost_left()
}
