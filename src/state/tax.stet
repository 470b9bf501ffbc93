// A household's rates, its gains in a tax year, and its accounts' kinds.
part of state

pub fn State.set_rates(edit self, household: Name, rates: Rates) { @rates.put(household, rates) }

// It has the household's rates, and the gains of all of its plans in that year and no others.
spec fn State.is_tax_year(self, household: Name, year: Int, found: TaxYear?) -> Bool {
  committed = @plans.all().under(household).to_list()
  found?.rates == @rates.row(household)
    and if found is some(gains) {
      gains.short_term_gain == committed.sum(((_, plan)) => if plan.day.year == year {
        plan.totals.short_term_gain.units
      } else {
        0
      })
        and gains.long_term_gain == committed.sum(((_, plan)) => if plan.day.year == year {
          plan.totals.long_term_gain.units
        } else {
          0
        })
    }
}

fn State.tax_year(self, household: Name, year: Int) -> TaxYear? {
  claim @is_tax_year(household, year, result)

  var found = TaxYear { rates: try @rates.get(household), short_term_gain: 0, long_term_gain: 0 }
  for (_, plan) in @plans.all().under(household).to_list() {
    if plan.day.year != year { continue }
    found.short_term_gain += plan.totals.short_term_gain.units
    found.long_term_gain += plan.totals.long_term_gain.units
  }

  found
}

pub fn State.sheltered_accounts(self, household: Name) -> Map<Name, Shelter> {
  rows_of(@sheltered, household)
}

pub spec fn State.kind_of(self, household: Name, account: Name) -> Kind {
  if @sheltered.row((household, account)) is some(shelter) { shelter } else { :taxable }
}

// The account has to have a lot or be sheltered, or a misspelled name would seem to shelter what it
// doesn't.
pub fn State.set_kind(edit self, household: Name, account: Name, kind: Kind) {
  is_known = @sheltered.has((household, account))
    or @lots.all().under(household).any(row => row.value().account == account)
  if not is_known { fail Rejection(:missing, "account={account}") }

  shelter = Shelter.of(kind) else return @sheltered.remove((household, account))
  @sheltered.put((household, account), shelter)
  if @sheltered.count_under(household) > max_sheltered_accounts {
    fail Rejection(:full, "accounts")
  }
}
