// What a household holds, and the standing restrictions on selling it.
import ./names { Name, Symbol }
import ./scopes { Scope }

pub data Security {
  class: Name,    // its part of the investment mix, such as stocks or bonds
  group: Symbol,  // Buying any security in a group is related to selling any other.
}

// These restrictions bind every adviser's plans for the household.
pub data Policy { protected: Set<Scope> = Set() }
