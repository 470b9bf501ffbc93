// What a household holds, and the standing restrictions on selling it.
import time
import ./accounts { Kind, Shelter }
import ./amounts { Money, Price }
import ./lots { Lot, Sale }
import ./names { Name, Symbol }
import ./replies { Rejection }
import ./scopes { Scope }
import ./taxes { TaxYear }

pub data Security {
  class: Name,    // its part of the investment mix, such as stocks or bonds
  group: Symbol,  // Buying any security in a group is related to selling any other.
}

// Two securities are related if this is the same for both. A security is in a group of its own
// unless its listing puts it in another.
pub spec fn listed_group(symbol: Symbol, listing: Security?) -> Symbol {
  if listing is some(security) { security.group } else { symbol }
}

// A purchase that an adviser intends to make. Only what it's of, and when, matter to a sale.
pub data Purchase { account: Name, symbol: Symbol, day: time.Date, adviser: Text }

pub type Days = Int where 0 <= it <= 3_650
pub type WaitingSales = losses | everything

// How far a sale has to be from a related purchase, whichever comes first.
pub data WaitingPeriod { days: Days = 30, applies_to: WaitingSales = :losses }

// The period runs both ways, and includes its last day.
pub spec fn is_within(period: WaitingPeriod, sale: time.Date, purchase: time.Date) -> Bool {
  -period.days <= time.days_between(sale, purchase) <= period.days
}

pub spec fn must_wait(period: WaitingPeriod, lot: Lot, price: Price) -> Bool {
  match period.applies_to {
    :losses => lots.is_below_cost(lot, price)
    :everything => true
  }
}

pub fn WaitingPeriod.spans(self, sale: time.Date, purchase: time.Date) -> Bool {
  claim result == is_within(self, sale, purchase)

  time.days_between(sale, purchase).abs() <= @days
}

pub fn WaitingPeriod.binds(self, lot: Lot, price: Price) -> Bool {
  claim result == must_wait(self, lot, price)

  @applies_to is :everything or lot.is_at_a_loss(price)
}

// These restrictions bind every adviser's plans for the household.
pub data Policy { waiting: WaitingPeriod = WaitingPeriod {}, protected: Set<Scope> = Set() }

// One household's records, as they were at one moment. The Maps are in the order of their keys.
pub data Household {
  policy: Policy,
  securities: Map<Symbol, Security>,
  lots: Map<Name, Lot>,
  purchases: Map<Name, Purchase>,
  sheltered: Map<Name, Shelter>,  // by account
  tax_year: TaxYear?,             // for the year of the sales, if the household has rates
  rename_count: Int,              // since the server started
}

pub fn Household.lot(self, name: Name) -> Lot {
  @lots.get(name) else fail Rejection(:missing, "lot={name}")
}

pub fn Household.class_of(self, name: Name) -> Name {
  lot = @lots.get(name) else panic("the name is one of this household's lots")
  @securities.get(lot.symbol)?.class
    else panic("a lot's security is listed first, and never removed")
}

pub fn Household.group_of(self, symbol: Symbol) -> Symbol {
  claim result == listed_group(symbol, @securities.get(symbol))

  @securities.get(symbol)?.group else symbol
}

pub fn Household.kind_of(self, lot: Lot) -> Kind {
  if @sheltered.get(lot.account) is some(shelter) { shelter } else { :taxable }
}

// There's a tax just when the household has rates.
pub spec fn is_tax_for(household: Household, sales: Map<Name, Sale>, tax: Money?) -> Bool {
  year = household.tax_year else return tax is none
  tax is some(due) and taxes.is_tax_on(year, sales.values(), due)
}

pub fn Household.tax_on(self, sales: Map<Name, Sale>) -> Money? {
  claim is_tax_for(self, sales, result)

  (try @tax_year).tax_on(sales.values())
}
