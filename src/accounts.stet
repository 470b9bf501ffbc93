// How an account is taxed.

// The server sells from the kinds in the order of their turns.
pub table Kind | turn: Int {
  taxable      | 1
  deferred     | 2
  exempt       | 3
}

pub type Shelter = Kind where it is not :taxable
