// Follows accounts through their renames. An open draft still has the names that it read, so:
// - REFRESH asks NewNames what each name in a kept scope has become. RENAME asks the same for each
//   protection.
// - COMMIT asks OldNames what the draft called each account that it sells from.
//
// The two differ on purpose when an empty account's name is taken. Suppose that a draft keeps
// trust, which is empty while joint is renamed to trust and back:
// - NewNames follows the name, since a scope covers whichever account has it. The keep comes to
//   cover joint's lots, and then goes with them back to joint.
// - OldNames follows the accounts, and finds that each has its own name again. So a sale from joint
//   still commits, and a later rename of the real trust is still noticed.
import ./households { Household }
import ./lots { Lot }
import ./names { Name }
import ./scopes { Scope, find_cover }
import ./terms { Terms }

pub data Rename { from: Name, to: Name }

// ## From old names to new ones

// What an account is called after these renames, which are oldest first.
pub spec fn name_after(renames: [Rename], account: Name) -> Name {
  first = renames.first() else return account
  name_after(renames[1..], if account == first.from { first.to } else { account })
}

pub spec fn scope_after(renames: [Rename], scope: Scope) -> Scope {
  if scope is :account(account) { return :account(name_after(renames, account)) }
  if scope is :holding(account, symbol) { return :holding(name_after(renames, account), symbol) }
  scope
}

// Each scope has followed its account, and there are no others.
pub spec fn scopes_have_followed(before: Set<Scope>, after: Set<Scope>, renames: [Rename]) -> Bool {
  (every was in before { after.has(scope_after(renames, was)) })
    and (every scope in after {
      any was in before { scope == scope_after(renames, was) }
    })
}

// The kept scopes have followed their accounts, and nothing else has changed.
pub spec fn keeps_have_followed(before: Terms, after: Terms, renames: [Rename]) -> Bool {
  identical(after, Terms { ..before, kept: after.kept })
    and scopes_have_followed(before.kept, after.kept, renames)
    and if renames.is_empty() { identical(after, before) }
}

// **No rename uncovers a lot.**
pub proof fn lot_stays_covered(
  before: Set<Scope>,
  after: Set<Scope>,
  renames: [Rename],
  name: Name,
  lot: Lot,
) {
  require scopes_have_followed(before, after, renames) and find_cover(before, name, lot) is not none
  claim find_cover(after, name, lot.with_account(name_after(renames, lot.account))) is not none
}

// A series of renames, gathered so that looking up a name doesn't take longer if there are more.
pub type NewNames { by_old_name: Map<Name, Name> }

pub fn NewNames.new(renames: [Rename]) -> NewNames {
  claim every account: Name { result.name_for(account) == name_after(renames, account) }

  var names = NewNames { by_old_name: Map() }
  for at, rename in reverse renames {
    invariant every account: Name {
      names.name_for(account) == name_after(renames[at..], account)
    }

    names.by_old_name[rename.from] = names.name_for(rename.to)
  }

  names
}

pub fn NewNames.name_for(self, account: Name) -> Name { @by_old_name.get(account) else account }

fn NewNames.scope_for(self, scope: Scope) -> Scope {
  match scope {
    :account(account) => :account(@name_for(account))
    :holding(account, symbol) => :holding(@name_for(account), symbol)
    :lot(_) | :security(_) => scope
  }
}

pub fn NewNames.scopes_for(self, before: Set<Scope>) -> Set<Scope> {
  claim every was in before { result.has(@scope_for(was)) }
  claim every scope in result {
    any was in before { scope == @scope_for(was) }
  }

  Set.of(before.map(scope => @scope_for(scope)))
}

// ## From new names back to a draft's

// The name is in use in the draft's records, or the draft keeps it even though it's now empty.
spec fn knows_account(records: Household, kept: Set<Scope>, account: Name) -> Bool {
  records.sheltered.has(account)
    or (any _, lot in records.lots { lot.account == account })
    or (any _, planned in records.purchases { planned.account == account })
    or (any scope in kept { scope.account_name() == account })
}

// The draft's names for the accounts that have this name now, in the order that they got it. All
// but the last are empty. One that the draft didn't know counts as the account whose name it's
// given, just as if its lots had been recorded under that name.
spec fn known_as(records: Household, kept: Set<Scope>, renames: [Rename], account: Name) -> [Name] {
  last = renames.last()
    else return if knows_account(records, kept, account) { [account] } else { [] }
  earlier = renames[..renames.size - 1]
  before = known_as(records, kept, earlier, account)
  moved = known_as(records, kept, earlier, last.from).last() else return before
  left = if account == last.from { before[..before.size - 1] } else { before }
  if account == last.to { left + [moved] } else { left }
}

// What a draft with these records and kept scopes called the account that has this name now.
pub spec fn name_before(
  records: Household,
  kept: Set<Scope>,
  renames: [Rename],
  account: Name,
) -> Name {
  known_as(records, kept, renames, account).last() else account
}

// Each present name has a stack of the draft's names. The top one is for the account that has the
// name now, and any below it are for empty accounts that will get the name back.
pub type OldNames { by_new_name: Map<Name, List<Name>> }

pub fn OldNames.new(records: Household, kept: Set<Scope>, renames: [Rename]) -> OldNames {
  claim every account: Name {
    (result.by_new_name.get(account) else []) == known_as(records, kept, renames, account)
  }

  claim every account: Name {
    result.name_for(account) == name_before(records, kept, renames, account)
  }

  var by_new_name: Map<Name, List<Name>> =
    Map.of(known_accounts(records, kept), account => (account, [account]))
  for at, rename in renames {
    invariant every account: Name {
      (by_new_name.get(account) else []) == known_as(records, kept, renames[..at], account)
    }

    moved = by_new_name.get_or_insert(rename.from, []).pop() else continue
    by_new_name.get_or_insert(rename.to, []).push(moved)
  }

  OldNames { by_new_name }
}

pub fn OldNames.name_for(self, account: Name) -> Name {
  @by_new_name.get(account)?.last() else account
}

fn known_accounts(records: Household, kept: Set<Scope>) -> List<Name> {
  claim every account: Name { result.has(account) == knows_account(records, kept, account) }

  records.sheltered.keys()
    + records.lots.map((_, lot) => lot.account)
    + records.purchases.map((_, planned) => planned.account)
    + kept.filter_map(scope => scope.account_name())
}

// ## When the two agree

// One of these renames gives another account the name that this one has by then, which is possible
// only while this one is out of use.
pub spec fn is_name_taken(renames: [Rename], account: Name) -> Bool {
  last = renames.last() else return false
  earlier = renames[..renames.size - 1]
  last.to == name_after(earlier, account) or is_name_taken(earlier, account)
}

// Unless its name was taken, a kept account's new name leads back to the one that the draft keeps.
pub proof fn kept_names_lead_back(records: Household, kept: Set<Scope>, renames: [Rename]) {
  claim every scope in kept {
    if scope.account_name() is some(account) {
      is_name_taken(renames, account)
        or name_before(records, kept, renames, name_after(renames, account)) == account
    }
  } by {
    if scope.account_name() is some(account) {
      account_is_followed(records, kept, renames, account)
    }
  }
}

proof fn account_is_followed(
  records: Household,
  kept: Set<Scope>,
  renames: [Rename],
  account: Name,
) {
  require knows_account(records, kept, account)
  claim is_name_taken(renames, account)
    or known_as(records, kept, renames, name_after(renames, account)).last() == account

  if renames.is_empty() { return }
  account_is_followed(records, kept, renames[..renames.size - 1], account)
  can_be_split(renames, renames.size - 1, account)
}

proof fn can_be_split(renames: [Rename], at: Int, account: Name) {
  require 0 <= at <= renames.size
  claim name_after(renames, account)
    == name_after(renames[at..], name_after(renames[..at], account))

  if at > 0 {
    can_be_split(renames[1..], at - 1, name_after(renames[..1], account))
  }
}
