// Carries out the requests about a connection's draft. Only a commit changes the saved records.
import ./drafts { Draft }
import ./names { Name }
import ./protocol { DraftCommand }
import ./renames { keeps_have_followed }
import ./replies { Rejection, Reply }
import ./state { State }
import ./terms
import ./views

pub type Session { pub readonly adviser: Text, draft: Draft? = none }

pub fn Session.new(adviser: Str) -> Session { Session { adviser } }

fn Session.open_draft(edit self) -> edit Draft fails Rejection {
  edit draft = @draft else fail Rejection(:state, "no-draft")
  draft
}

pub fn Session.run(edit self, state: State, command: DraftCommand) -> Reply {
  // **What was shown.** A draft gets a proposal only from PROPOSE, whose reply is made from it.
  claim if @draft is some(draft) and draft.proposal is some(proposal) {
    if succeeds and command is :propose {
      result.lines == views.proposal(proposal)
    } else {
      (old @draft) is some(was) and drafts.is_as_shown(was, draft)
    }
  }

  claim if succeeds and command is :adjust(adjustment) {
    (old @draft) is some(was)
      and @draft is some(draft)
      and terms.is_adjusted(was.terms, draft.terms, adjustment)
  }

  // Each command does its own job, so the draft's claims hold of the requests that they're named
  // for.
  claim if succeeds {
    match command {
      :begin(household, day) => @draft is some(draft)
        and draft.household_name == household
        and identical(draft.terms, terms.Terms { day })
        and identical(draft.household, state.snapshot(draft.household_name, draft.terms.day))
      :abort => @draft is none
      :refresh => Draft.refresh returned _
        and @draft is some(draft)
        and identical(draft.household, state.snapshot(draft.household_name, draft.terms.day))
      :savepoint(name) => Draft.add_savepoint(_, name) returned _
      :rollback(name) => Draft.roll_back_to(_, name) returned _
      :release(name) => Draft.release(_, name) returned _
      :adjust(_) | :propose | :sales(_) | :reasons(_) => @draft is not none
    }
  }

  // Nothing that the adviser has stated, such as a holding to keep, is dropped by another command.
  claim if (old @draft) is some(was)
      and (fails or command is not (:abort | :adjust(_) | :rollback(_))) {
    @draft is some(draft)
      and if succeeds and command is :refresh {
        keeps_have_followed(was.terms, draft.terms, state.renames_since(was))
      } else {
        identical(draft.terms, was.terms)
      }
  }

  match command {
    :begin(household, day) => {
      if @draft is not none { fail Rejection(:state, "draft-open") }
      @draft = Draft(household, state.snapshot(household, day), day)
    }
    :abort => if @draft.take() is none { fail Rejection(:state, "no-draft") }
    :refresh => {
      edit draft = @open_draft()
      renames = state.renames_since(draft)
      draft.refresh(state.snapshot(draft.household_name, draft.terms.day), renames)
    }
    :adjust(adjustment) => @open_draft().adjust(adjustment)
    :savepoint(name) => @open_draft().add_savepoint(name)
    :rollback(name) => @open_draft().roll_back_to(name)
    :release(name) => @open_draft().release(name)
    :propose => {
      edit draft = @open_draft()
      draft.propose()
      return Reply { lines: views.proposal(draft.proposed()) }
    }
    :sales(after) => return page_by_lot(@open_draft().proposed().sales, after, views.sale)
    :reasons(after) => {
      edit draft = @open_draft()
      return page_by_lot(draft.proposed().reasons, after, (name, reason) => {
        views.reason(name, draft.household.class_of(name), reason)
      })
    }
  }

  Reply {}
}

// The draft stays open, since the change may yet fail to be saved. Call `end_draft` once it has
// been.
pub inline fn Session.commit(self, edit state: State, name: Name) -> Reply {
  // It's this connection's draft that's committed, and the reply is made from the saved plan.
  claim before State.commit(_, _, _, draft) { identical(some(draft), @draft) }
  claim if succeeds {
    State.commit returned _
      and @draft is some(draft)
      and state.plans.row((draft.household_name, name)) is some(plan)
      and plan.adviser == @adviser
      and result.lines == [views.plan(name, plan)]
  }

  draft = @draft else fail Rejection(:state, "no-draft")
  Reply { lines: [views.plan(name, state.commit(name, @adviser, draft))] }
}

pub fn Session.end_draft(edit self) { @draft = none }

fn page_by_lot<V: Copy>(rows: Map<Name, V>, after: Name?, to_line: fn(Name, V) -> Text) -> Reply {
  var later = rows.filter_map((name, row) => if after is some(last) and name <= last {
    none
  } else {
    (name, row)
  })

  later.sort_by(row => row.0[..])
  replies.page(later, to_line)
}
