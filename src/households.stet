// What a household holds, and the standing restrictions on selling it.
import ./names { Name, Symbol }

pub data Security {
  class: Name,    // its part of the investment mix, such as stocks or bonds
  group: Symbol,  // Buying any security in a group is related to selling any other.
}
