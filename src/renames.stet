// New names for a household's accounts.
import ./names { Name }

pub data Rename { from: Name, to: Name }

// What each account is called after a series of renames.
pub type NewNames { by_old_name: Map<Name, Name> }

// The renames are oldest first.
pub fn NewNames.new(renames: [Rename]) -> NewNames {
  var names = NewNames { by_old_name: Map() }
  for rename in reverse renames { names.by_old_name[rename.from] = names.name_for(rename.to) }

  names
}

pub fn NewNames.name_for(self, account: Name) -> Name { @by_old_name.get(account) else account }
