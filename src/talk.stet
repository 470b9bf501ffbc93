// Handles one connection. A change gets its reply only once it's safely on disk.
import error
import net
import tasks
import server/auth_throttle
import server/config
import server/listener
import server/rules
import server/saved_state
import ./protocol { Request }
import ./records
import ./replies { Rejection, Reply }
import ./sessions { Session }
import ./state { database }

const max_line_size = 4_096
const sign_in_timeout = 30s

pub const options: listener.Options = listener.Options {
  idle_timeout: 30m,
  request_read_timeout: 30s,
  shutdown_timeout: 4s,
  files_per_connection: 0,

  // The largest draft holds about 15 MB with its proposal, and 55 MB with 32 savepoints too. A
  // connection isn't promised room for those savepoints.
  memory_per_connection: 16 << 20,
  limits: tasks.Limits { cpu: :per_slice(10s), memory: 128 << 20 },
}

pub fn handle_connection(edit connection: listener.Connection, tokens: config.Tokens) {
  adviser = sign_in(edit connection, tokens) else return connection.send("ERR closing auth\n")
  connection.send(Reply { lines: ["adviser={adviser}"] }.encode())
  var session = Session(adviser)
  loop {
    connection.mark_idle()  // A shutdown doesn't wait for a connection that is between requests.
    line = connection.read_line(max_line_size)
    reply = respond(edit session, protocol.parse(line)).encode() catch e {
      match e {
        Rejection(rejection) => {
          // The client may be speaking another protocol, so its later lines mustn't be run.
          if rejection.code is :unknown { return connection.send(rejection.encode()) }
          rejection.encode()
        }
        error.Error(failure) => {
          Log.line("can't save a change: {failure}")
          if failure.had_no_effect() { "ERR down unsaved\n" } else { "ERR down uncertain\n" }
        }
      }
    }

    connection.send(reply)
  }
}

// Reads the first line, and returns the name of the adviser whose token it gives.
fn sign_in(edit connection: listener.Connection, tokens: config.Tokens) -> Text? {
  connection.mark_idle()
  connection.idle_timeout = sign_in_timeout
  line = connection.read_line(max_line_size)
  connection.idle_timeout = options.idle_timeout
  match auth_throttle.verify_token_text(connection.socket, try protocol.parse_token(line), tokens) {
    // A name is shown in replies, where a space would end its field.
    :valid(adviser) => adviser.percent_encode()
    :invalid | :try_later => none
  }
}

fn respond(edit session: Session, request: Request) -> Reply {
  // **Private drafts.** Until its commit, nothing that's done to a draft is saved.
  claim if request is :draft(_) | :query(_, _) { saved_state.Database.change never called }

  // **A blank line** changes nothing, not even the proposal.
  claim if request is :blank {
    succeeds and identical(session, old session) and saved_state.Database.change never called
  }

  // A commit is a single change, and is confirmed only once the store has saved that.
  claim saved_state.Database.change.calls.size <= 1
  claim if succeeds and request is :commit(_) | :change(_, _) {
    saved_state.Database.change returned _
  }

  claim before Session.end_draft(_) { saved_state.Database.change returned _ }

  match request {
    :change(household, change) => database.change(
      rules.no_caller(),
      (state, _) => records.apply(edit state, session.adviser, household, change),
    )
    :query(household, query) => records.answer(database.state(), household, query)
    :draft(command) => session.run(database.state(), command)
    :commit(name) => {
      reply = database.change(rules.no_caller(), (state, _) => session.commit(edit state, name))
      session.end_draft()
      reply
    }
    :blank => Reply {}
  }
}

pub fn send_goodbye(socket: net.Conn, reason: listener.EndReason) {
  match reason {
    :full => _ = Net.write(socket, "ERR closing busy\n")
    :idle => _ = Net.write(socket, "ERR closing idle\n")
    :draining => _ = Net.write(socket, "ERR closing shutdown\n")
    :too_long => _ = Net.write(socket, "ERR closing long-line\n")
    :stopped(_) | :closed | :aborted => {}
  }
}
