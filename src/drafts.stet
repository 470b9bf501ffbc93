// One adviser's draft. It works from its own copy of the household's records, so what colleagues do
// doesn't move it.
import time
import ./households { Household }
import ./names { Name }
import ./planner { Proposal }
import ./replies { Rejection }
import ./terms { Adjustment, Terms }

pub type Draft {
  pub readonly household_name: Name,
  pub readonly household: Household,
  pub readonly terms: Terms,
  // Any change to the draft clears this, so it's always the one that the adviser was last shown.
  proposal: Proposal? = none,
}

pub fn Draft.new(household_name: Name, take household: Household, day: time.Date) -> Draft {
  Draft { household_name, household, terms: Terms { day } }
}

pub fn Draft.adjust(edit self, adjustment: Adjustment) {
  @terms.adjust(adjustment, @household)
  @proposal = none
}

// Takes up the household's latest records. The terms, and so the prices, stay as they are.
pub fn Draft.refresh(edit self, take household: Household) {
  @household = household
  @proposal = none
}

pub fn Draft.propose(edit self) { @proposal = planner.propose(@household, @terms) }

pub fn Draft.proposed(self) -> read Proposal fails Rejection {
  @proposal else fail Rejection(:state, "unproposed")
}
