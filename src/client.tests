// Sends requests as talk.stet would, but to a plain State, with no network and no disk.
import ./protocol
import ./records
import ./replies { Reply }
import ./state { State }

// Returns the reply, without its last line break. A rejected request's edits are discarded.
pub fn send(edit state: State, line: Str) -> Text {
  var edited = copy state
  reply = respond(edit edited, line) catch rejection { return rejection.encode().trim_end() }
  state = edited
  reply.encode().trim_end()
}

fn respond(edit state: State, line: Str) -> Reply {
  match protocol.parse(line) {
    :change(household, change) => records.apply(edit state, "ann", household, change)
    :query(household, query) => records.answer(state, household, query)
  }
}

// Sends requests that have to succeed.
pub fn send_all(edit state: State, lines: [Str]) {
  for line in lines {
    expect send(edit state, line).first_bytes(100).starts_with("OK")
  }
}

// The Lees hold stocks and bonds, in two accounts.
pub const lee_records: List<Text> = [
  "HOUSEHOLD lee",
  "SECURITY lee VOO stocks SP500",
  "SECURITY lee IVV stocks SP500",
  "SECURITY lee BND bonds",
  "LOT lee voo-old joint VOO 2019-03-01 100 4000",
  "LOT lee voo-new joint VOO 2026-06-01 40 4800",
  "LOT lee bnd kim BND 2022-05-02 120 5400",
]

pub fn lee() -> State {
  var state = State.new()
  for line in lee_records { send_all(edit state, [line]) }

  state
}
