// What a household holds, and the standing restrictions on selling it.
import time
import ./names { Name, Symbol }
import ./scopes { Scope }

pub data Security {
  class: Name,    // its part of the investment mix, such as stocks or bonds
  group: Symbol,  // Buying any security in a group is related to selling any other.
}

// A purchase that an adviser intends to make. Only what it's of, and when, matter to a sale.
pub data Purchase { account: Name, symbol: Symbol, day: time.Date, adviser: Text }

pub type Days = Int where 0 <= it <= 3_650
pub type WaitingSales = losses | everything

// How far a sale has to be from a related purchase, whichever comes first.
pub data WaitingPeriod { days: Days = 30, applies_to: WaitingSales = :losses }

// These restrictions bind every adviser's plans for the household.
pub data Policy { waiting: WaitingPeriod = WaitingPeriod {}, protected: Set<Scope> = Set() }
