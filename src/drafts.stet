// One adviser's draft. It works from its own copy of the household's records, so what colleagues do
// doesn't move it.
import time
import ./households { Household }
import ./names { Name }
import ./planner { Proposal }
import ./replies { Rejection }
import ./terms { Adjustment, Terms }

const max_savepoints = 32

data Savepoint { name: Name, terms: Terms }

pub type Draft {
  pub readonly household_name: Name,
  pub readonly household: Household,
  pub readonly terms: Terms,
  savepoints: List<Savepoint> = [],  // oldest first
  // Any change to the draft clears this, so it's always the one that the adviser was last shown.
  pub readonly proposal: Proposal? = none,
}

pub fn Draft.new(household_name: Name, take household: Household, day: time.Date) -> Draft {
  Draft { household_name, household, terms: Terms { day } }
}

pub fn Draft.adjust(edit self, adjustment: Adjustment) {
  @terms.adjust(adjustment, @household)
  @proposal = none
}

// Takes up the household's latest records. The terms, and so the prices, stay as they are.
pub fn Draft.refresh(edit self, take household: Household) {
  @household = household
  @proposal = none
}

pub fn Draft.propose(edit self) { @proposal = planner.propose(@household, @terms) }

pub fn Draft.proposed(self) -> read Proposal fails Rejection {
  @proposal else fail Rejection(:state, "unproposed")
}

// ## Savepoints

pub fn Draft.add_savepoint(edit self, name: Name) {
  if @savepoints.any(saved => saved.name == name) { fail Rejection(:exists, "savepoint={name}") }
  if @savepoints.size >= max_savepoints { fail Rejection(:full, "savepoints") }
  @savepoints.push(Savepoint { name, terms: @terms })
}

// As in SQL, this keeps the savepoint, and drops those that were made after it.
pub fn Draft.roll_back_to(edit self, name: Name) {
  index = @find_savepoint(name)
  @terms = @savepoints[index].terms
  @savepoints.truncate(index + 1)
  @proposal = none
}

// Drops the savepoint and those that were made after it. The terms stay as they are.
pub fn Draft.release(edit self, name: Name) { @savepoints.truncate(@find_savepoint(name)) }

fn Draft.find_savepoint(self, name: Name) -> Size {
  @savepoints.find_where(saved => saved.name == name)
    else fail Rejection(:missing, "savepoint={name}")
}
