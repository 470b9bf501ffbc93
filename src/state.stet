// The saved records. Each method that edits them runs inside a change, which is discarded if the
// method fails.
import server/saved_state
import server/store
import ./names { Name }
import ./replies { Rejection }

const max_households = 100_000

data Policy {}

pub type State { households: store.Table<Name, Policy> = store.Table() }

pub State is store.Tables

pub const database = saved_state.Database<State>.new()

pub State is saved_state.Stored {
  fn rules(_before: State, _after: State, edit _tx: saved_state.Tx) {}
}

pub fn State.add_household(edit self, household: Name) {
  if @households.has(household) { fail Rejection(:exists, "household={household}") }
  if @households.size() >= max_households { fail Rejection(:full, "households") }
  @households.insert(household, Policy {})
}
