// Carries out the requests about a connection's draft. None of them changes the saved records.
import ./drafts { Draft }
import ./protocol { DraftCommand }
import ./replies { Rejection, Reply }
import ./state { State }
import ./views

pub type Session { pub readonly adviser: Text, draft: Draft? = none }

pub fn Session.new(adviser: Str) -> Session { Session { adviser } }

fn Session.open_draft(edit self) -> edit Draft fails Rejection {
  edit draft = @draft else fail Rejection(:state, "no-draft")
  draft
}

pub fn Session.run(edit self, state: State, command: DraftCommand) -> Reply {
  match command {
    :begin(household, day) => {
      if @draft is not none { fail Rejection(:state, "draft-open") }
      @draft = Draft(household, state.snapshot(household), day)
    }
    :abort => if @draft.take() is none { fail Rejection(:state, "no-draft") }
    :refresh => {
      edit draft = @open_draft()
      draft.refresh(state.snapshot(draft.household_name))
    }
    :adjust(adjustment) => @open_draft().adjust(adjustment)
    :propose => {
      edit draft = @open_draft()
      draft.propose()
      return Reply { lines: views.proposal(draft.proposed()) }
    }
  }

  Reply {}
}
