// These tests run the real main on a simulated network, disk and clock.
import server/scenarios { close, power_loss, set_disk_fault, start, wait, write_bytes }

with scenarios

fn with_server(scenario: fn()) {
  tokens = "TOKENS=ann:{token_of("ann")},bo:{token_of("bo")}"
  scenarios.run(main, settings: ["--listen", "127.0.0.1:8090", tokens], () => {
    sign_in()
    scenario()
  })
}

fn token_of(adviser: Str) -> Text { "{adviser}-0123456789abcdef" }

// Opens a new connection for each adviser, under that adviser's name.
fn sign_in() {
  for adviser in ["ann", "bo"] {
    expect send(adviser, "AUTH {token_of(adviser)}") == "OK 1\nadviser={adviser}"
  }
}

fn restart_after_power_loss() {
  power_loss()
  start([])
  reconnect()
}

fn reconnect() {
  for adviser in ["ann", "bo"] { close(adviser) }

  sign_in()
}

// Sends a request on the named connection, which stays open. Returns the reply, which is empty if
// there wasn't one.
fn send(connection: Str, request: Str) -> Text {
  write_bytes(connection, "{request}\n", 10s).bytes().utf8_lossy().trim_end()
}

test "a household survives a power failure" {
  with_server(() => {
    expect send("ann", "HOUSEHOLD lee") == "OK 0"
    restart_after_power_loss()
    expect send("ann", "HOUSEHOLD lee") == "ERR exists household=lee"
  })
}

test "nothing runs until an adviser has signed in" {
  with_server(() => {
    first_line = each("HOUSEHOLD lee", "AUTH wrong-0123456789abcdef", "AUTH", "")
    reply = write_bytes("stranger", "{first_line}\nHOUSEHOLD lee\n", 1s)
    expect reply.bytes() == "ERR closing auth\n"
    expect reply.is_closed()
    expect send("ann", "HOUSEHOLD lee") == "OK 0"
  })
}

test "a stranger is dropped sooner than an idle adviser" {
  with_server(() => {
    expect write_bytes("stranger", "", 1m).bytes() == "ERR closing idle\n"
    wait(20m, jumps: 10)
    expect send("ann", "HOUSEHOLD lee") == "OK 0"
  })
}

test "a malformed command is refused, and the connection stays open" {
  with_server(() => {
    expect send("ann", "HOUSEHOLD") == "ERR usage HOUSEHOLD name"
    expect send("ann", "HOUSEHOLD Lee") == "ERR bad name"
    expect send("ann", "household  lee\r") == "OK 0"
  })
}

test "a line that isn't a command, or is too long, closes the connection" {
  with_server(() => {
    (line, answer) = each(
      ("HELLO", "ERR unknown command\n"),
      ("", "ERR unknown command\n"),
      ("x".repeat(5_000), "ERR closing long-line\n"),
    )
    reply = write_bytes("ann", "{line}\nHOUSEHOLD lee\n", 1s)
    expect reply.bytes() == answer
    expect reply.is_closed()
    expect send("bo", "HOUSEHOLD lee") == "OK 0"
  })
}

test "a change that can't be saved can be sent again" {
  with_server(() => {
    set_disk_fault(:full)
    expect send("ann", "HOUSEHOLD lee") == "ERR down unsaved"
    set_disk_fault(:ok)
    expect send("ann", "HOUSEHOLD lee") == "OK 0"
  })
}
