// These tests run the real main on a simulated network, disk and clock.
import server/scenarios { power_loss, set_disk_fault, start, write_bytes }

with scenarios

fn with_server(scenario: fn()) {
  scenarios.run(main, settings: ["--listen", "127.0.0.1:8090"], scenario)
}

// Sends a request on the named connection, which stays open. Returns the reply, which is empty if
// there wasn't one.
fn send(connection: Str, request: Str) -> Text {
  write_bytes(connection, "{request}\n", 10s).bytes().utf8_lossy().trim_end()
}

test "a household survives a power failure" {
  with_server(() => {
    expect send("before", "HOUSEHOLD lee") == "OK 0"
    power_loss()
    start([])
    expect send("after", "HOUSEHOLD lee") == "ERR exists household=lee"
  })
}

test "a malformed command is refused, and the connection stays open" {
  with_server(() => {
    expect send("ann", "HOUSEHOLD") == "ERR usage HOUSEHOLD name"
    expect send("ann", "HOUSEHOLD Lee") == "ERR bad name"
    expect send("ann", "household  lee\r") == "OK 0"
  })
}

test "a line that isn't a command, or is too long, closes the connection" {
  with_server(() => {
    (line, answer) = each(
      ("HELLO", "ERR unknown command\n"),
      ("", "ERR unknown command\n"),
      ("x".repeat(5_000), "ERR closing long-line\n"),
    )
    reply = write_bytes("ann", "{line}\nHOUSEHOLD lee\n", 1s)
    expect reply.bytes() == answer
    expect reply.is_closed()
    expect send("bo", "HOUSEHOLD lee") == "OK 0"
  })
}

test "a change that can't be saved can be sent again" {
  with_server(() => {
    set_disk_fault(:full)
    expect send("ann", "HOUSEHOLD lee") == "ERR down unsaved"
    set_disk_fault(:ok)
    expect send("ann", "HOUSEHOLD lee") == "OK 0"
  })
}
