// One adviser's draft. It works from its own copy of the household's records, so what colleagues do
// doesn't move it.
import time
import ./households { Household }
import ./names { Name }
import ./planner { Proposal }
import ./renames { NewNames, Rename, keeps_have_followed }
import ./replies { Rejection }
import ./terms { Adjustment, Terms }

const max_savepoints = 32

data Savepoint { name: Name, terms: Terms }

pub type Draft {
  pub readonly household_name: Name,
  pub readonly household: Household,
  pub readonly terms: Terms,
  savepoints: List<Savepoint> = [],  // oldest first
  pub readonly proposal: Proposal? = none,
}
  // **No stale proposal.** It's always for the draft's present amount, prices and restrictions.
  claim if @proposal is some(proposal) { planner.follows_terms(proposal, @household, @terms) }
  // Any change to the terms or the records withdraws it, and only `propose` makes a new one.
  claim every method except [propose] { @proposal is none or is_as_shown(old self, self) }
  // A refusal changes nothing, and a draft never moves to another household or day.
  claim every method {
    if fails { identical(self, old self) }
  }
  claim every method {
    @household_name == old @household_name and @terms.day == old @terms.day
  }
  claim every saved in @savepoints { saved.terms.day == @terms.day }
  // A name means one savepoint, which only the savepoints' own commands and a refresh can alter.
  claim every j in 0..@savepoints.size {
    every i in 0..j { @savepoints[i].name != @savepoints[j].name }
  }
  claim every method except [add_savepoint, roll_back_to, release, refresh] {
    identical(@savepoints, old @savepoints)
  }
  // Only a refresh changes the draft's records, so a rollback doesn't undo one.
  claim every method except [refresh] { identical(@household, old @household) }

pub spec fn is_as_shown(shown: Draft, draft: Draft) -> Bool {
  identical(draft.proposal, shown.proposal)
    and identical(draft.terms, shown.terms)
    and identical(draft.household, shown.household)
}

pub fn Draft.new(household_name: Name, take household: Household, day: time.Date) -> Draft {
  Draft { household_name, household, terms: Terms { day } }
}

pub fn Draft.adjust(edit self, adjustment: Adjustment) {
  claim if succeeds { terms.is_adjusted(old @terms, @terms, adjustment) }

  @terms.adjust(adjustment, @household)
  @proposal = none
}

// Takes up the household's latest records, and the renames since the last ones. Kept scopes follow
// their accounts, even in savepoints. The other terms, and so the prices, stay as they are.
pub fn Draft.refresh(edit self, take household: Household, renames: [Rename]) {
  claim identical(@household, old household) and keeps_have_followed(old @terms, @terms, renames)
  claim @savepoints.size == old @savepoints.size
  claim every i, saved in old @savepoints {
    @savepoints[i].name == saved.name
      and keeps_have_followed(saved.terms, @savepoints[i].terms, renames)
  }

  if not renames.is_empty() {
    new_names = NewNames(renames)
    @terms.kept = new_names.scopes_for(@terms.kept)
    for edit saved in @savepoints { saved.terms.kept = new_names.scopes_for(saved.terms.kept) }
  }

  @household = household
  @proposal = none
}

pub fn Draft.propose(edit self) {
  claim identical(@terms, old @terms)

  // It's the planner's answer for this draft, so the planner's claims hold of it.
  claim before planner.propose(household, given) {
    identical(household, old @household) and identical(given, old @terms)
  }

  claim if succeeds {
    last planner.propose returned proposal and identical(@proposal, some(proposal))
  } else {
    planner.propose failed _
  }

  @proposal = planner.propose(@household, @terms)
}

pub fn Draft.proposed(self) -> read Proposal fails Rejection {
  @proposal else fail Rejection(:state, "unproposed")
}

// ## Savepoints

pub fn Draft.add_savepoint(edit self, name: Name) {
  claim succeeds == (not has_savepoint(old self, name) and old @savepoints.size < 32)
  claim if succeeds {
    identical(@savepoints[..], old @savepoints + [Savepoint { name, terms: @terms }])
  }

  claim is_as_shown(old self, self)

  if @savepoints.any(saved => saved.name == name) { fail Rejection(:exists, "savepoint={name}") }
  if @savepoints.size >= max_savepoints { fail Rejection(:full, "savepoints") }
  @savepoints.push(Savepoint { name, terms: @terms })
}

// As in SQL, this keeps the savepoint, and drops those that were made after it.
pub fn Draft.roll_back_to(edit self, name: Name) {
  claim succeeds == has_savepoint(old self, name)

  // **Rollbacks.** The terms are again just what they were when the savepoint was made.
  claim every i, saved in old @savepoints {
    if saved.name == name {
      identical(@terms, saved.terms) and identical(@savepoints[..], (old @savepoints)[..i + 1])
    }
  }

  index = @find_savepoint(name)
  @terms = @savepoints[index].terms
  @savepoints.truncate(index + 1)
  @proposal = none
}

// Drops the savepoint and those that were made after it. The terms stay as they are.
pub fn Draft.release(edit self, name: Name) {
  claim succeeds == has_savepoint(old self, name)
  claim every i, saved in old @savepoints {
    if saved.name == name { identical(@savepoints[..], (old @savepoints)[..i]) }
  }

  claim is_as_shown(old self, self)

  @savepoints.truncate(@find_savepoint(name))
}

spec fn has_savepoint(draft: Draft, name: Name) -> Bool {
  any saved in draft.savepoints { saved.name == name }
}

fn Draft.find_savepoint(self, name: Name) -> Size {
  @savepoints.find_where(saved => saved.name == name)
    else fail Rejection(:missing, "savepoint={name}")
}
