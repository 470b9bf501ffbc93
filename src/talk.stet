// Handles one connection. A change gets its reply only once it's safely on disk.
import error
import net
import server/listener
import server/rules
import ./protocol { Request }
import ./records
import ./replies { Rejection, Reply }
import ./state { database }

const max_line_size = 4_096

pub const options: listener.Options = listener.Options {
  idle_timeout: 30m,
  request_read_timeout: 30s,
  shutdown_timeout: 4s,
  files_per_connection: 0,
}

pub fn handle_connection(edit connection: listener.Connection) {
  loop {
    connection.mark_idle()  // A shutdown doesn't wait for a connection that is between requests.
    line = connection.read_line(max_line_size)
    reply = respond(protocol.parse(line)).encode() catch e {
      match e {
        Rejection(rejection) => {
          // The client may be speaking another protocol, so its later lines mustn't be run.
          if rejection.code is :unknown { return connection.send(rejection.encode()) }
          rejection.encode()
        }
        error.Error(failure) => {
          Log.line("can't save a change: {failure}")
          if failure.had_no_effect() { "ERR down unsaved\n" } else { "ERR down uncertain\n" }
        }
      }
    }

    connection.send(reply)
  }
}

fn respond(request: Request) -> Reply {
  match request {
    :change(household, change) =>
      database.change(rules.no_caller(), (state, _) => records.apply(edit state, household, change))
  }
}

pub fn send_goodbye(socket: net.Conn, reason: listener.EndReason) {
  match reason {
    :full => _ = Net.write(socket, "ERR closing busy\n")
    :idle => _ = Net.write(socket, "ERR closing idle\n")
    :draining => _ = Net.write(socket, "ERR closing shutdown\n")
    :too_long => _ = Net.write(socket, "ERR closing long-line\n")
    :stopped(_) | :closed | :aborted => {}
  }
}
