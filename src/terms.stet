// What an adviser states in a draft.
import time
import ./amounts { Cash, Percent, Price, Shares }
import ./names { Name, Symbol }
import ./replies { Rejection }
import ./scopes { Scope }

// Each asset class's part of the household's worth. A class that's left out has a target of 0.
pub type Target = Map<Name, Percent>

pub data Terms {
  day: time.Date,  // of the sales
  prices: Map<Symbol, Price> = Map(),
  amount: Cash? = none,
  target: Target? = none,
  kept: Set<Scope> = Set(),
  fixed: Map<Name, Shares> = Map(),  // the lots for which the adviser has chosen how much to sell
}

pub fn Terms.price_of(self, symbol: Symbol) -> Price {
  @prices.get(symbol) else fail Rejection(:incomplete, "price={symbol}")
}
