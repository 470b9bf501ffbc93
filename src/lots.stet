// One purchase of shares, and how its cost divides as they're sold. Other modules can change a lot
// only by selling from it, or by renaming its account.
import time
import server/store
import ./accounts { Kind }
import ./amounts { Cash, Money, Price, Shares, worth }
import ./names { Name, Symbol }

pub type Lot {
  pub readonly account: Name,
  pub readonly symbol: Symbol,
  pub readonly bought: time.Date,
  pub readonly shares: Shares,  // as bought
  pub readonly cost: Cash,      // of all those shares
  pub readonly sold: Shares = 0,
} where shares > 0 and sold <= shares

pub Lot is store.Row

// A sheltered sale has its account's kind in place of a term.
pub type Term = short | long | deferred | exempt

pub data Sale { shares: Shares, price: Price, proceeds: Money, cost: Money, term: Term }

pub fn Sale.gain(self) -> Money {
  claim @cost + result == @proceeds

  @proceeds - @cost
}

// The kind that its account had when the sale was worked out.
pub fn Sale.kind(self) -> Kind {
  match @term {
    :short | :long => :taxable
    :deferred => :deferred
    :exempt => :exempt
  }
}

pub data Totals {
  sales: Size,
  proceeds: Money,
  cost: Money,
  short_term_gain: Money,
  long_term_gain: Money,
}

pub fn totals(sales: [Sale]) -> Totals {
  // **Totals.** Each sale is counted once, and its gain under its own term. A sheltered sale's gain
  // is in neither total.
  claim result.sales == sales.size
  claim result.proceeds == sales.sum(sale => sale.proceeds)
  claim result.cost == sales.sum(sale => sale.cost)
  claim result.long_term_gain
    == sales.sum(sale => if sale.term is :long { sale.proceeds - sale.cost } else { 0 })
  spec sheltered_gain =
    sales.sum(sale => if sale.term is :deferred | :exempt { sale.proceeds - sale.cost } else { 0 })
  claim result.cost + result.short_term_gain + result.long_term_gain + sheltered_gain
    == result.proceeds

  Totals {
    sales: sales.size,
    proceeds: sales.sum(sale => sale.proceeds),
    cost: sales.sum(sale => sale.cost),
    short_term_gain: sales.filter(sale => sale.term is :short).sum(sale => sale.gain()),
    long_term_gain: sales.filter(sale => sale.term is :long).sum(sale => sale.gain()),
  }
}

pub fn Lot.new(
  account: Name,
  symbol: Symbol,
  bought: time.Date,
  shares: Shares,
  cost: Cash,
) -> Lot {
  require shares > 0

  Lot { account, symbol, bought, shares, cost }
}

pub fn Lot.with_account(self, account: Name) -> Lot {
  claim result.account == account
  claim (result.symbol, result.bought, result.shares, result.cost, result.sold)
    == (@symbol, @bought, @shares, @cost, @sold)

  Lot { ..self, account }
}

// The two differ at most in how much has been sold.
pub spec fn is_same_purchase(a: Lot, b: Lot) -> Bool {
  (a.account, a.symbol, a.bought, a.shares, a.cost)
    == (b.account, b.symbol, b.bought, b.shares, b.cost)
}

pub fn Lot.shares_left(self) -> Shares {
  claim result + @sold == @shares

  @shares - @sold
}

// This is worked out from all the shares sold so far, so that the rounding of one sale after
// another can't build up.
pub fn Lot.cost_sold(self) -> Money {
  // The sold shares bear their proportion of the cost, to the nearest cent.
  claim -@shares.units
    < 2 * (result.units * @shares.units - @cost.units * @sold.units)
    <= @shares.units
  claim 0 <= result <= @cost

  @cost.mul_div(@sold.units, @shares.units, :half_up) else panic("a part is no more than the whole")
}

pub fn Lot.cost_left(self) -> Money {
  // **Exact cost.** Sold and remaining shares account for the original cost, and no cost stays
  // behind once the last share has gone.
  claim result >= 0 and result + @cost_sold() == @cost
  claim if @sold == 0 { result == @cost }
  claim if @sold == @shares { result == 0 }

  @cost - @cost_sold()
}

pub fn Lot.sell(edit self, shares: Shares, price: Price, day: time.Date, kind: Kind) -> Sale {
  require shares <= @shares_left()

  // A sale takes from the lot exactly the shares and the cost that it shows, and nothing else.
  claim result.shares == shares and @shares_left() == old @shares_left() - shares
  claim result.cost >= 0 and result.cost + @cost_left() == old @cost_left()
  claim identical(self, Lot { ..old self, sold: @sold })
  claim result.price == price and result.proceeds == worth(shares, price)
  claim result.kind() == kind
  claim (result.term is :long) == (kind is :taxable and is_past_anniversary(@bought, day))

  cost_before = @cost_sold()
  @sold += shares
  Sale {
    shares,
    price,
    proceeds: worth(shares, price),
    cost: @cost_sold() - cost_before,
    term: match kind {
      :taxable => @term_on(day)
      :deferred => :deferred
      :exempt => :exempt
    },
  }
}

// Returns what `sell` would, and leaves the lot as it is.
pub fn Lot.preview_sale(self, shares: Shares, price: Price, day: time.Date, kind: Kind) -> Sale {
  require shares <= @shares_left()

  // **A sale's figures.** Its cost is within a cent of its shares' proportion of the lot's.
  claim result.shares == shares and result.price == price
  claim result.proceeds == worth(shares, price)
  claim -@shares.units
    < result.cost.units * @shares.units - @cost.units * shares.units
    < @shares.units
  claim result.kind() == kind
  claim (result.term is :long) == (kind is :taxable and is_past_anniversary(@bought, day))

  var lot = copy self
  lot.sell(shares, price, day, kind)
}

// A lot is long-term from the day after its first anniversary.
fn Lot.term_on(self, day: time.Date) -> Term {
  is_long = (day.year - 1, day.month, day.day) > (@bought.year, @bought.month, @bought.day)
  if is_long { :long } else { :short }
}

spec fn is_past_anniversary(bought: time.Date, day: time.Date) -> Bool {
  months = 12 * (day.year - bought.year) + day.month - bought.month
  months > 12 or (months == 12 and day.day > bought.day)
}

// This goes by the whole lot as it was bought, so the answer doesn't depend on how a sale rounds.
pub fn Lot.is_at_a_loss(self, price: Price) -> Bool {
  claim result == is_below_cost(self, price)

  worth(@shares, price) < @cost
}

// The lot's exact worth is more than half a cent under its cost. Both are in millionths of a cent.
pub spec fn is_below_cost(lot: Lot, price: Price) -> Bool {
  lot.shares.units * price.units + 500_000 < lot.cost.units * 1_000_000
}

// No sale can show a loss of more than a cent's rounding unless its lot counts as being at a loss.
pub proof fn no_loss_is_overlooked(
  lot: Lot,
  shares: Shares,
  price: Price,
  day: time.Date,
  kind: Kind,
) {
  require shares <= lot.shares_left() and not lot.is_at_a_loss(price)
  claim lot.preview_sale(shares, price, day, kind).gain() >= -0.01

  // The sale's cost is within a cent of its proportion of the lot's, which the price covers.
  spec cost = lot.preview_sale(shares, price, day, kind).cost.units
  part_is_covered(lot.shares.units, lot.cost.units, shares.units, cost, price.units)
}

proof fn part_is_covered(whole: Int, whole_cost: Int, part: Int, part_cost: Int, price: Int) {
  require 0 <= part <= whole and whole > 0
  require (part_cost - 1) * whole < whole_cost * part
  require whole_cost * 1_000_000 <= whole * price + 500_000
  claim (part_cost - 1) * 1_000_000 < part * price + 500_000
}
