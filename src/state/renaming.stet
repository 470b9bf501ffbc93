// Renames an account in the records. renames.stet has how scopes and drafts follow it.
part of state

spec fn State.has_account(self, household: Name, account: Name) -> Bool {
  @kind_of(household, account) != :taxable
    or (any key: (Name, Name) { key.0 == household and @lots.row(key)?.account == account })
    or (any key: (Name, Name) {
      key.0 == household and @purchases.row(key)?.account == account
    })
}

fn State.is_in_use(self, household: Name, account: Name) -> Bool {
  claim result == @has_account(household, account)

  @sheltered.has((household, account))
    or @lots.all().under(household).any(row => row.value().account == account)
    or @purchases.all().under(household).any(row => row.value().account == account)
}

pub fn State.rename_account(edit self, household: Name, rename: Rename) {
  // No quota stops it, and neither accounts nor their protections are ever merged.
  claim succeeds
    == ((old @households).row(household) is not none
      and (old self).has_account(household, rename.from)
      and not (old self).has_account(household, rename.to)
      and every scope: Scope {
        not ((old self).has_protection(household, scope) and scope.account_name() == rename.to)
      })

  claim if succeeds { is_account_renamed(old self, self, household, rename) }
  claim if fails { identical(self, old self) }

  // Nothing is left under the old name, and no lot changes its kind or loses its protection.
  claim if succeeds { not @has_account(household, rename.from) }
  claim every key: (Name, Name) {
    if (old @lots).row(key) is some(was) {
      @lots.row(key) is some(lot)
        and @kind_of(key.0, lot.account) == (old self).kind_of(key.0, was.account)
    }
  }

  claim every key: (Name, Name) {
    if (old self).is_protected(key) { @is_protected(key) }
  }

  // It's added to the household's renames, for open drafts to find.
  spec number = (old @renames).count_in(:under(household))
  claim if succeeds {
    @renames.row((household, number)) == rename
      and @renames.differs_only_at(old @renames, (household, number))
      and @renames.count_in(:under(household)) == number + 1
  }

  Rename { from, to } = rename
  var policy = @policy(household)
  if not @is_in_use(household, from) { fail Rejection(:missing, "account={from}") }
  if @is_in_use(household, to) { fail Rejection(:exists, "account={to}") }

  // That protection would go with this account if it were renamed again.
  for scope in policy.protected {
    if scope.account_name() == to {
      fail Rejection(:restricted, "account={to} {Obstacle.protected(scope).describe()}")
    }
  }

  rename_lots(edit @lots, household, rename)
  rename_purchases(edit @purchases, household, rename)
  if @sheltered.get((household, from)) is some(shelter) {
    @sheltered.remove((household, from))
    @sheltered.insert((household, to), shelter)
  }

  // Under the old name, a protection would no longer cover the account's lots.
  policy.protected = NewNames([rename]).scopes_for(policy.protected)
  @households.put(household, policy)
  @renames.insert((household, @renames.count_under(household)), rename)
}

// Returns the renames that a draft's records haven't taken up, oldest first.
pub fn State.renames_since(self, draft: Draft) -> List<Rename> {
  claim draft.household.rename_count + result.size
    == @renames.count_in(:under(draft.household_name))
  claim every i, rename in result {
    @renames.row((draft.household_name, draft.household.rename_count + i)) == rename
  }

  household = draft.household_name
  seen = draft.household.rename_count
  List.filled_by(@renames.count_under(household) - seen, i => {
    @renames.get((household, seen + i))
      else panic("renames are numbered in turn, and never removed")
  })
}

fn rename_lots(edit rows: Lots, household: Name, rename: Rename) {
  claim every key: (Name, Name) { rows.row(key) == lot_after(old rows, key, household, rename) }

  before = copy rows
  for row in before.all().under(household) {
    invariant every key: (Name, Name) {
      rows.row(key)
        == if _rest.rows_left().has(key) {
          (old rows).row(key)
        } else {
          lot_after(old rows, key, household, rename)
        }
    }

    lot = row.value()
    if lot.account == rename.from { rows.put(row.key(), lot.with_account(rename.to)) }
  }
}

fn rename_purchases(edit rows: Purchases, household: Name, rename: Rename) {
  claim every key: (Name, Name) {
    rows.row(key) == purchase_after(old rows, key, household, rename)
  }

  before = copy rows
  for row in before.all().under(household) {
    invariant every key: (Name, Name) {
      rows.row(key)
        == if _rest.rows_left().has(key) {
          (old rows).row(key)
        } else {
          purchase_after(old rows, key, household, rename)
        }
    }

    planned = row.value()
    if planned.account == rename.from {
      rows.put(row.key(), Purchase { ..planned, account: rename.to })
    }
  }
}

// **Renames.** The account's lots, purchases, kind and protections have its new name, and no other
// saved record changes, in this household or any other.
pub spec fn is_account_renamed(
  before: State,
  after: State,
  household: Name,
  rename: Rename,
) -> Bool {
  (every key: (Name, Name) {
    after.lots.row(key) == lot_after(before.lots, key, household, rename)
      and after.purchases.row(key) == purchase_after(before.purchases, key, household, rename)
  })
    and after.kind_of(household, rename.to) == before.kind_of(household, rename.from)
    and after.kind_of(household, rename.from) == :taxable
    and (every key: (Name, Name) {
      key == (household, rename.from)
        or key == (household, rename.to)
        or after.sheltered.row(key) == before.sheltered.row(key)
    })
    and after.households.differs_only_at(before.households, household)
    and before.households.row(household) is some(was)
    and after.households.row(household) is some(policy)
    and policy.waiting == was.waiting
    and scopes_have_followed(was.protected, policy.protected, [rename])
    and identical(
      (after.securities, after.plans, after.sales, after.rates),
      (before.securities, before.plans, before.sales, before.rates),
    )
}

spec fn lot_after(before: Lots, key: (Name, Name), household: Name, rename: Rename) -> Lot? {
  lot = try before.row(key)
  if key.0 == household and lot.account == rename.from { lot.with_account(rename.to) } else { lot }
}

spec fn purchase_after(
  before: Purchases,
  key: (Name, Name),
  household: Name,
  rename: Rename,
) -> Purchase? {
  planned = try before.row(key)
  is_moved = key.0 == household and planned.account == rename.from
  if is_moved { Purchase { ..planned, account: rename.to } } else { planned }
}
