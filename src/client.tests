// Sends requests as talk.stet would, but to a plain State, with no network and no disk.
import ./books { field }
import ./protocol
import ./records
import ./replies { Reply }
import ./sessions { Session }
import ./state { State }

// Returns the reply, without its last line break. A rejected request's edits to the State are
// discarded.
pub fn send_in(edit session: Session, edit state: State, line: Str) -> Text {
  var edited = copy state
  reply = respond(edit session, edit edited, line) catch rejection {
    return rejection.encode().trim_end()
  }

  state = edited
  reply.encode().trim_end()
}

// Sends a request on a new connection of Bo's.
pub fn send(edit state: State, line: Str) -> Text {
  var session = Session("bo")
  send_in(edit session, edit state, line)
}

fn respond(edit session: Session, edit state: State, line: Str) -> Reply {
  match protocol.parse(line) {
    :change(household, change) => records.apply(edit state, session.adviser, household, change)
    :query(household, query) => records.answer(state, household, query)
    :draft(command) => session.run(state, command)
    :commit(name) => {
      reply = session.commit(edit state, name)
      session.end_draft()
      reply
    }
    :blank => Reply {}
  }
}

// Sends requests that have to succeed.
pub fn send_all(edit state: State, lines: [Str]) {
  for line in lines {
    expect send(edit state, line).first_bytes(100).starts_with("OK")
  }
}

// The Lees hold stocks and bonds, in two accounts.
pub const lee_records: List<Text> = [
  "HOUSEHOLD lee",
  "SECURITY lee VOO stocks SP500",
  "SECURITY lee IVV stocks SP500",
  "SECURITY lee BND bonds",
  "LOT lee voo-old joint VOO 2019-03-01 100 4000",
  "LOT lee voo-new joint VOO 2026-06-01 40 4800",
  "LOT lee bnd kim BND 2022-05-02 120 5400",
]

pub fn lee() -> State {
  var state = State.new()
  for line in lee_records { send_all(edit state, [line]) }

  state
}

// At these prices the Lees have 14,000 in stocks and 6,000 in bonds, and voo-new is at a loss. A
// proposal sells 30 of its 40 shares.
pub const lee_draft: List<Text> = [
  "BEGIN lee 2027-01-07",
  "PRICE VOO 100",
  "PRICE BND 50",
  "RAISE 3000",
  "TARGET stocks:60 bonds:40",
]

// The records, and Ann's connection to them.
pub data Desk { state: State, session: Session = Session("ann") }

pub fn Desk.send(edit self, line: Str) -> Text { send_in(edit @session, edit @state, line) }

pub fn Desk.send_all(edit self, lines: [Str]) {
  for line in lines { expect @send(line).first_bytes(100).starts_with("OK") }
}

// Returns each sale of the proposal that follows these requests, as in "vti 25".
pub fn Desk.sales_after(edit self, requests: [Str]) -> List<Text> {
  @send_all(requests)
  @send_all(["PROPOSE"])
  @send("SALES").lines()[1..].map(line => "{field(line, "lot")} {field(line, "shares")}")
}

// Returns the first line of a new proposal.
pub fn Desk.summary(edit self) -> Text { @send("PROPOSE").lines()[1] }

pub fn desk_with_draft() -> Desk {
  var desk = Desk { state: lee() }
  for line in lee_draft { desk.send_all([line]) }

  desk
}

// Starts with no records, and sends requests that have to succeed.
pub fn desk_after(lines: [Str]) -> Desk {
  var desk = Desk { state: State.new() }
  desk.send_all(lines)
  desk
}

// Starts with a household in which X is stocks and B is bonds, and sends requests that have to
// succeed.
pub fn desk_for(household: Str, lines: [Str]) -> Desk {
  var desk = desk_after([
    "HOUSEHOLD {household}",
    "SECURITY {household} X stocks",
    "SECURITY {household} B bonds",
  ])
  desk.send_all(lines)
  desk
}

// Opens a draft for such a household, which lacks only an amount.
pub fn Desk.begin(edit self, household: Str, day: Str = "2027-01-07") {
  @send_all(["BEGIN {household} {day}", "PRICE X 100", "PRICE B 50", "TARGET stocks:100"])
}
