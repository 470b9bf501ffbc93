// How an account is taxed.

// The server sells from the kinds in the order of their turns.
pub table Kind | turn: Int {
  taxable      | 1
  deferred     | 2
  exempt       | 3
}

// The kinds up to this turn are all of the kinds.
pub const last_turn = Kind.exempt.turn

claim every kind: Kind { kind.turn <= last_turn }

pub type Shelter = Kind where it is not :taxable
