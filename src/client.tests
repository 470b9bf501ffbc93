// Sends requests as talk.stet would, but to a plain State, with no network and no disk.
import ./helpers { field }
import ./protocol
import ./records
import ./replies { Reply }
import ./sessions { Session }
import ./state { State }

pub type Adviser = ann | bo

// Ann sends each request, unless a test says that it's from her colleague.
pub const colleague = Adviser.bo

// The records, and each adviser's connection to them.
pub type Desk {
  pub state: State = State.new(),
  sessions: [Session; 2] = [Session("ann"), Session("bo")],
}

// Returns the reply, without its last line break. A rejected request's edits to the State are
// discarded.
pub fn Desk.send(edit self, line: Str, from: Adviser = :ann) -> Text {
  var edited = copy @state
  reply = respond(edit @sessions[Int(from)], edit edited, line) catch rejection {
    return rejection.encode().trim_end()
  }

  @state = edited
  reply.encode().trim_end()
}

fn respond(edit session: Session, edit state: State, line: Str) -> Reply {
  match protocol.parse(line) {
    :change(household, change) => records.apply(edit state, session.adviser, household, change)
    :query(household, query) => records.answer(state, household, query)
    :draft(command) => session.run(state, command)
    :commit(name) => {
      reply = session.commit(edit state, name)
      session.end_draft()
      reply
    }
    :blank => Reply {}
  }
}

// Sends requests that have to succeed.
pub fn Desk.send_all(edit self, lines: [Text], from: Adviser = :ann) {
  for line in lines { expect @send(line, from).first_bytes(100).starts_with("OK") }
}

// Returns each sale of the proposal that follows these requests, as in "vti 25".
pub fn Desk.sales_after(edit self, requests: [Text]) -> List<Text> {
  @send_all(requests)
  @send_all(["PROPOSE"])
  @send("SALES").lines()[1..].map(line => "{field(line, "lot")} {field(line, "shares")}")
}

// Returns the first line of a new proposal.
pub fn Desk.summary(edit self) -> Text { @send("PROPOSE").lines()[1] }

// Starts with no records, and sends requests that have to succeed.
pub fn desk_after(lines: [Text]) -> Desk {
  var desk = Desk {}
  desk.send_all(lines)
  desk
}

// ## The Lees

// The Lees hold stocks and bonds, in two accounts.
pub const lee_records: List<Text> = [
  "HOUSEHOLD lee",
  "SECURITY lee VOO stocks SP500",
  "SECURITY lee IVV stocks SP500",
  "SECURITY lee BND bonds",
  "LOT lee voo-old joint VOO 2019-03-01 100 4000",
  "LOT lee voo-new joint VOO 2026-06-01 40 4800",
  "LOT lee bnd kim BND 2022-05-02 120 5400",
]

// At these prices the Lees have 14,000 in stocks and 6,000 in bonds, and voo-new is at a loss. A
// proposal sells 30 of its 40 shares.
pub const lee_draft: List<Text> = [
  "BEGIN lee 2027-01-07",
  "PRICE VOO 100",
  "PRICE BND 50",
  "RAISE 3000",
  "TARGET stocks:60 bonds:40",
]

pub fn desk_with_draft() -> Desk { desk_after(lee_records + lee_draft) }

// ## A household for a test's own lots

// These requests add a household in which X is stocks and B is bonds.
pub fn records_for(household: Str) -> List<Text> {
  ["HOUSEHOLD {household}", "SECURITY {household} X stocks", "SECURITY {household} B bonds"]
}

// These open a draft for such a household, which lacks only an amount.
pub fn draft_for(household: Str, day: Str = "2027-01-07") -> List<Text> {
  ["BEGIN {household} {day}", "PRICE X 100", "PRICE B 50", "TARGET stocks:100"]
}

// Starts with such a household, and sends requests that have to succeed.
pub fn desk_for(household: Str, lines: [Text]) -> Desk {
  desk_after(records_for(household) + lines)
}

pub fn Desk.begin(edit self, household: Str) { @send_all(draft_for(household)) }
