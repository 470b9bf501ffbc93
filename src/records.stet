// Carries out the requests that change or list a household's saved records.
import ./names { Name }
import ./protocol { Change }
import ./replies { Reply }
import ./state { State }

pub fn apply(edit state: State, household: Name, change: Change) -> Reply {
  match change {
    :create => state.add_household(household)
  }

  Reply {}
}
