// How an account is taxed.

// The server sells from the kinds in this order.
pub type Kind = taxable | deferred | exempt

pub type Shelter = Kind where it is not :taxable
