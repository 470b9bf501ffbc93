// New names for a household's accounts.
import ./names { Name }

pub data Rename { from: Name, to: Name }

// What an account is called after these renames, which are oldest first.
pub spec fn name_after(renames: [Rename], account: Name) -> Name {
  first = renames.first() else return account
  name_after(renames[1..], if account == first.from { first.to } else { account })
}

pub proof fn can_be_split(renames: [Rename], at: Int, account: Name) {
  require 0 <= at <= renames.size
  claim name_after(renames, account)
    == name_after(renames[at..], name_after(renames[..at], account))

  if at > 0 {
    can_be_split(renames[1..], at - 1, name_after(renames[..1], account))
  }
}

// One of these renames gives another account the name that this one has by then, which is possible
// only while this one is out of use.
pub spec fn is_name_taken(renames: [Rename], account: Name) -> Bool {
  last = renames.last() else return false
  earlier = renames[..renames.size - 1]
  last.to == name_after(earlier, account) or is_name_taken(earlier, account)
}

// A series of renames, gathered so that looking up a name doesn't take longer if there are more.
pub type NewNames { by_old_name: Map<Name, Name> }

pub fn NewNames.new(renames: [Rename]) -> NewNames {
  claim every account: Name { result.name_for(account) == name_after(renames, account) }

  var names = NewNames { by_old_name: Map() }
  for at, rename in reverse renames {
    invariant every account: Name {
      names.name_for(account) == name_after(renames[at..], account)
    }

    names.by_old_name[rename.from] = names.name_for(rename.to)
  }

  names
}

pub fn NewNames.name_for(self, account: Name) -> Name { @by_old_name.get(account) else account }
