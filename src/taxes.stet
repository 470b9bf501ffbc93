// Estimates the tax on sales.
import ./amounts { Money, Percentage }
import ./lots { Sale, Term }

pub type Rate = Percentage where 0 <= it <= 70

// `short` and `long` are on gains, and `withdrawal` is on the whole proceeds of a deferred sale.
pub data Rates { short: Rate, long: Rate, withdrawal: Rate }

// A household's rates, and the gains of its committed plans in one calendar year. Those are in
// cents, since they can add up to more than Money holds.
pub data TaxYear { rates: Rates, short_term_gain: i128, long_term_gain: i128 }

// Cents times a rate's units are ten-thousandths of a cent.
const tax_units_per_cent = 10_000

// ## The rule, as proofs use it

// It's the exact tax to the nearest cent, and half a cent rounds up.
pub spec fn is_tax_on(year: TaxYear, sales: [Sale], tax: Money) -> Bool {
  -5_000 < tax.units * 10_000 - exact_tax(year, sales) <= 5_000
}

spec fn exact_tax(year: TaxYear, sales: [Sale]) -> Int {
  without = exact_gains_tax(year.rates, year.short_term_gain, year.long_term_gain)
  with_sales = exact_gains_tax(
    year.rates,
    year.short_term_gain + gain_in_term(sales, :short),
    year.long_term_gain + gain_in_term(sales, :long),
  )
  max(with_sales - without, 0) + proceeds_in_term(sales, :deferred) * year.rates.withdrawal.units
}

spec fn exact_gains_tax(rates: Rates, short: Int, long: Int) -> Int {
  if short + long <= 0 { return 0 }
  if short < 0 { return (short + long) * rates.long.units }
  if long < 0 { return (short + long) * rates.short.units }
  short * rates.short.units + long * rates.long.units
}

spec fn gain_in_term(sales: [Sale], term: Term) -> Int {
  sales.sum(sale => if sale.term == term { sale.proceeds.units - sale.cost.units } else { 0 })
}

spec fn proceeds_in_term(sales: [Sale], term: Term) -> Int {
  sales.sum(sale => if sale.term == term { sale.proceeds.units } else { 0 })
}

// A loss is never counted as cash to spend, and no sales are taxed more than they raise, whatever
// the year's other plans gained.
pub proof fn tax_is_within_proceeds(year: TaxYear, sales: [Sale], tax: Money) {
  require is_tax_on(year, sales, tax)
  require every sale in sales { sale.proceeds >= 0 and sale.cost >= 0 }
  claim 0 <= tax.units <= sales.sum(sale => sale.proceeds.units)

  spec short = proceeds_in_term(sales, :short)
  spec long = proceeds_in_term(sales, :long)
  spec withdrawn = proceeds_in_term(sales, :deferred)
  prove short >= 0 and long >= 0 and withdrawn >= 0
  prove gain_in_term(sales, :short) <= short and gain_in_term(sales, :long) <= long
  prove short + long + withdrawn <= sales.sum(sale => sale.proceeds.units)
  gains_add_at_most_the_top_rate(
    year.rates,
    year.short_term_gain,
    year.long_term_gain,
    gain_in_term(sales, :short),
    gain_in_term(sales, :long),
  )
}

proof fn gains_add_at_most_the_top_rate(
  rates: Rates,
  short: Int,
  long: Int,
  more_short: Int,
  more_long: Int,
) {
  claim exact_gains_tax(rates, short + more_short, long)
    <= exact_gains_tax(rates, short, long) + 7_000 * max(more_short, 0)
  claim exact_gains_tax(rates, short + more_short, long + more_long)
    <= exact_gains_tax(rates, short + more_short, long) + 7_000 * max(more_long, 0)
}

// ## Working it out

// A sheltered sale's gain isn't taxed.
pub fn Rates.for_gain(self, term: Term) -> Rate {
  match term {
    :short => @short
    :long => @long
    :deferred | :exempt => 0
  }
}

pub fn TaxYear.tax_on(self, sales: [Sale]) -> Money {
  // **Tax.** It's what the gains add to the year's tax, and the rate on what's withdrawn.
  claim is_tax_on(self, sales, result)

  sums = lots.totals(sales)
  prove sums.short_term_gain.units == gain_in_term(sales, :short)
  prove sums.long_term_gain.units == gain_in_term(sales, :long)
  before = @rates.gains_tax(@short_term_gain, @long_term_gain)
  after = @rates.gains_tax(
    @short_term_gain + sums.short_term_gain.units,
    @long_term_gain + sums.long_term_gain.units,
  )
  withdrawn = sales.filter(sale => sale.term is :deferred).sum(sale => sale.proceeds)
  exact = max(after - before, 0) + i128(withdrawn.units) * @rates.withdrawal.units
  Money.units(Int((exact + tax_units_per_cent / 2).floor_div(tax_units_per_cent)))
}

// A loss in either total is set against a gain in the other. The result isn't rounded.
fn Rates.gains_tax(self, short: i128, long: i128) -> i128 {
  claim result == exact_gains_tax(self, short, long)

  max(short + min(long, 0), 0) * @short.units + max(long + min(short, 0), 0) * @long.units
}
