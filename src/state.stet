// The saved records. Each method that edits them runs inside a change, which is discarded if the
// method fails.
import time
import server/saved_state
import server/store
import ./accounts { Kind, Shelter }
import ./drafts { Draft }
import ./households {
  Household, Policy, Purchase, Security, WaitingPeriod, is_within, listed_group, must_wait,
}
import ./lots { Lot, Sale }
import ./names { Name, Symbol }
import ./plans { Plan }
import ./renames { NewNames, Rename, is_name_taken, scope_after, scopes_have_followed }
import ./replies { Rejection }
import ./restrictions { Obstacle, is_outside }
import ./scopes { Scope }
import ./taxes { Rates, TaxYear }

part state/rules
part state/policies, state/securities, state/purchases, state/tax, state/renaming, state/commits

const max_households = 100_000

// These quotas are for each household.
const max_securities = 2_000
const max_lots = 10_000
const max_purchases = 10_000
const max_sheltered_accounts = 1_000
const max_plans = 10_000
const max_sales = 100_000

pub type Lots = store.Table<(Name, Name), Lot>
type Purchases = store.Table<(Name, Name), Purchase>
type Sales = store.Table<(Name, Name, Name), CommittedSale>

// `lot` is the key of the lot that the shares came from.
pub data CommittedSale { lot: (Name, Name), sale: Sale }

// Every key begins with the household's name. A sale's goes on with its plan's and then its lot's.
pub type State {
  households: store.Table<Name, Policy> = store.Table(),
  pub readonly securities: store.Table<(Name, Symbol), Security> = store.Table(),
  pub readonly lots: Lots = store.Table(),
  pub readonly purchases: store.Table<(Name, Name), Purchase> = store.Table(),
  pub readonly plans: store.Table<(Name, Name), Plan> = store.Table(),
  pub readonly sales: store.Table<(Name, Name, Name), CommittedSale> = store.Table(),
  pub readonly rates: store.Table<Name, Rates> = store.Table(),
  pub readonly sheltered: store.Table<(Name, Name), Shelter> = store.Table(),  // by account

  // Each household's renames, numbered from 0. Only open drafts need them, so they aren't saved.
  pub readonly renames: store.Table<(Name, Int), Rename, store.Unsaved> = store.Table(),
}

pub State is store.Tables

pub const database = saved_state.Database<State>.new()

pub fn State.new() -> State { State {} }

pub fn State.snapshot(self, household: Name, day: time.Date) -> Household {
  claim succeeds == (@households.row(household) is not none)

  // It has all of that household's records and nobody else's, so a check of it misses nothing.
  claim if succeeds {
    @households.row(household) == result.policy
      and (every symbol: Symbol {
        result.securities.get(symbol) == @securities.row((household, symbol))
      })
      and (every name: Name { result.lots.get(name) == @lots.row((household, name)) })
      and (every name: Name {
        result.purchases.get(name) == @purchases.row((household, name))
      })
      and (every account: Name {
        result.sheltered.get(account) == @sheltered.row((household, account))
      })
  }

  claim if succeeds { @is_tax_year(household, day.year, result.tax_year) }
  claim if succeeds { result.rename_count == @renames.count_in(:under(household)) }

  Household {
    policy: @policy(household),
    securities: rows_of(@securities, household),
    lots: rows_of(@lots, household),
    purchases: rows_of(@purchases, household),
    sheltered: @sheltered_accounts(household),
    tax_year: @tax_year(household, day.year),
    rename_count: @renames.count_under(household),
  }
}

fn rows_of<K: store.SavedKey + Key, V: Copy + Owned>(
  rows: store.Table<(Name, K), V>,
  household: Name,
) -> Map<K, V> {
  Map.of(rows.all().under(household).to_list(), ((key, row)) => (key.1, row))
}
