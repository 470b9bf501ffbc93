// Runs the built server on real sockets and a real disk. It fills each quota, commits the largest
// plan, and checks that the plan outlasts a kill. PROGRAM and PORT are set by the test runner.
import exec
import net
import settings
import server/listener

const token: Literal = "0123456789abcdef0123"

unique type Client { socket: net.Conn, connection: listener.Connection }

fn connect(port: net.Port) -> Client {
  socket = net.connect("127.0.0.1", port)
  connection = listener.wrap_outgoing(socket.id(), 60s)
  var client = Client { socket, connection }
  _ = client.ask("AUTH {token}")
  client
}

fn Client.read_line(edit self) -> Text { @connection.read_line(4_096).utf8_lossy() }

// Returns the reply's lines, beginning with its OK.
fn Client.ask(edit self, request: Str) -> List<Text> {
  @connection.send("{request}\n")
  @read_reply()
}

fn Client.read_reply(edit self) -> List<Text> {
  head = @read_line()
  ["OK", count, ..] = head.words().list() else panic("a request was refused: {head}")
  var lines: List<Text> = [head]
  for _ in 0..(count.to_int() else panic("that's no count")) { lines.push(@read_line()) }

  lines
}

fn Client.ask_each(edit self, count: Size, request: fn(Int) -> Text) {
  for i in 0..count { _ = @ask(request(i)) }
}

fn Client.expect_full(edit self, request: Str, quota: Str) {
  @connection.send("{request}\n")
  reply = @read_line()
  if reply != "ERR full {quota}" { panic("{request} gave {reply}") }
}

// Follows a listing through all of its pages, and returns its lines.
fn Client.list(edit self, request: Str) -> List<Text> {
  var lines = List<Text>(), page = @ask(request)
  loop {
    lines.extend(page[1..])
    next = Text(page[0].cut('=').1 else return lines)
    page = @ask("{request} {next}")
  }
}

// Sends changes on many connections at once, so that they share the disk's syncs. A change may take
// several requests, each on a line of its own.
fn change_each(port: net.Port, count: Size, requests: fn(Int) -> Text) {
  var clients = List<Client>()
  for _ in 0..20 { clients.push(connect(port)) }
  for first in 0..count by 20 {
    batch = List.filled_by(min(20, count - first), i => requests(first + i))
    for i, change in batch { clients[i].connection.send("{change}\n") }

    for i, change in batch {
      for _ in change.lines() { _ = clients[i].read_reply() }
    }
  }
}

// Names are as long as they can be.
fn name(i: Int) -> Text { i.zero_pad(40) }
fn symbol(i: Int) -> Text { (i % 2_000).zero_pad(20) }

fn add_securities(port: net.Port, household: Str) {
  _ = connect(port).ask("HOUSEHOLD {household}")
  change_each(port, 2_000, i => "SECURITY {household} {symbol(i)} {name(i)}")
}

fn Client.begin(edit self, household: Str, price: Int, amount: Int) {
  _ = @ask("BEGIN {household} 2027-01-07")
  @ask_each(2_000, i => "PRICE {symbol(i)} {price}")
  _ = @ask("RAISE {amount}")
  _ = @ask("TARGET {name(0)}:100")
}

// Every other security is dear. That's 5,000 lots, of which 500 are protected.
fn Client.hold_dear_lots(edit self) {
  _ = @ask("BEGIN big 2027-01-07")
  @ask_each(2_000, i => "PRICE {symbol(i)} {if i % 2 == 0 { 10_000_000 } else { 50 }}")
  _ = @ask("RAISE 4000000")
  _ = @ask("TARGET {name(0)}:100")
  if not @ask("PROPOSE")[1].contains(" proceeds=4000000.00 ") { panic("a dear lot was sold") }
  held = @list("REASONS").count(line => line.ends_with(" reason=dear"))
  if held != 4_500 { panic("{held} lots were held as dear") }
  _ = @ask("ABORT")
}

fn commit_largest_plan(port: net.Port) {
  var client = connect(port)
  add_securities(port, "big")
  change_each(port, 10_000, i => "LOT big {name(i)} {name(i)} {symbol(i)} 2020-01-01 100 {i}")
  change_each(port, 10_000, i => "BUY big {name(i)} {name(i)} {symbol(i)} 2028-01-01")
  change_each(port, 1_000, i => "PROTECT big lot:{name(i)}")
  client.expect_full("SECURITY big MORE more", "securities")
  client.expect_full("LOT big more a {symbol(0)} 2020-01-01 1 1", "lots")
  client.expect_full("BUY big more a {symbol(0)} 2028-01-01", "purchases")
  client.expect_full("PROTECT big lot:{name(1_000)}", "scopes")

  client.hold_dear_lots()
  client.begin("big", 50, 45_000_000)
  client.ask_each(1_000, i => "KEEP lot:{name(i)}")
  client.expect_full("KEEP lot:{name(1_000)}", "scopes")
  client.ask_each(8_000, i => "SELL {name(2_000 + i)} 100")
  client.ask_each(32, i => "SAVEPOINT {name(i)}")
  _ = client.ask("PROPOSE")
  if client.list("REASONS").size != 10_000 { panic("a lot has no reason") }
  _ = client.ask("COMMIT all")
}

fn check_largest_plan(port: net.Port) {
  var client = connect(port)
  if client.list("PLAN big all").size != 9_000 { panic("the plan lost a sale") }
  sold_out = client.list("LOTS big").count(line => line.ends_with(" shares_left=0 cost_left=0.00"))
  if sold_out != 9_000 { panic("the lots don't match the plan") }
}

// Each of the first 50 plans sells a share of every class but the one in its target.
fn fill_with_plans(port: net.Port) {
  var client = connect(port)
  add_securities(port, "busy")
  change_each(port, 2_000, i => "LOT busy {name(i)} a {symbol(i)} 2020-01-01 100 1")
  for plan in 0..=50 {
    client.begin("busy", 1, 1_999)
    _ = client.ask("PROPOSE")
    if plan < 50 { _ = client.ask("COMMIT {plan}") }
  }

  client.expect_full("COMMIT more", "sales")
  _ = client.ask("BUY busy soon a {symbol(1)} 2027-01-08")
}

// The rates are about 70% and the shares are cheap, so the largest net amount takes nearly the most
// tries.
fn commit_largest_net_plan(port: net.Port) -> Text {
  var client = connect(port)
  add_securities(port, "taxed")
  change_each(port, 10_000, i => {
    bought = if i % 3 == 0 { "2026-06-01" } else { "2020-01-01" }
    "LOT taxed {name(i)} {name(i)} {symbol(i)} {bought} 85000000 {i}"
  })

  change_each(port, 1_000, i => "ACCOUNT taxed {name(i)} deferred")
  client.expect_full("ACCOUNT taxed {name(1_000)} exempt", "accounts")
  _ = client.ask("ACCOUNT taxed {name(0)} exempt")
  _ = client.ask("RATES taxed 70 69.99 70")
  if client.list("POLICY taxed").size != 1_002 { panic("the accounts don't match their quota") }

  client.begin("taxed", 4, 0)
  _ = client.ask("RAISE 1000000000000 net")
  _ = client.ask("PROPOSE")
  used = client.list("REASONS").count(line => line.ends_with(" reason=used-first"))
  if used != 9_000 { panic("{used} lots were used first") }
  client.ask("COMMIT net")[1]
}

// A plan that raises nothing has no sales, so only the quota on plans can stop these.
fn fill_with_empty_plans(port: net.Port) {
  var client = connect(port)
  _ = client.ask("HOUSEHOLD idle")
  _ = client.ask("SECURITY idle BND bonds")
  draft = "BEGIN idle 2027-01-07\nRAISE 0\nTARGET bonds:100\nPROPOSE"
  change_each(port, 10_000, i => "{draft}\nCOMMIT {name(i)}")
  for request in draft.lines() { _ = client.ask(request) }

  client.expect_full("COMMIT more", "plans")
  if client.list("PLANS idle").size != 10_000 { panic("the plans don't match their quota") }
}

// The household is at its quotas, and ira has 9,001 of the lots and all of the purchases.
fn rename_largest_account(port: net.Port) {
  var client = connect(port)
  accounts = List.filled_by(999, i => name(i)) + ["ira"]
  add_securities(port, "f")
  change_each(
    port,
    10_000,
    i => "LOT f {name(i)} {accounts[min(i, 999)]} {symbol(i)} 2020-01-01 1 1",
  )
  change_each(port, 10_000, i => "BUY f {name(i)} ira {symbol(i)} 2028-01-01")
  change_each(port, 1_000, i => "ACCOUNT f {accounts[i]} deferred")
  change_each(port, 1_000, i => "PROTECT f account:{accounts[i]}")
  client.begin("f", 50, 50)
  client.ask_each(1_000, i => "KEEP account:{accounts[i]}")
  client.ask_each(32, i => "SAVEPOINT {name(i)}")
  if client.ask("RENAME f ira sep") != ["OK 0"] { panic("the rename had a reply") }

  for request in ["UNPROTECT f account:sep", "REFRESH", "ROLLBACK {name(0)}"] {
    _ = client.ask(request)
  }

  if not client.ask("PROPOSE")[1].contains(" sales=0 ") { panic("a kept lot was sold") }
}

fn check_largest_account(port: net.Port) {
  var client = connect(port)
  for (listing, count) in [("LOTS", 9_001), ("PURCHASES", 10_000), ("POLICY", 1)] {
    lines = client.list("{listing} f")
    if lines.count(line => line.contains("account=sep ")) != count
        or lines.any(line => line.contains("ira")) {
      panic("{listing} doesn't match the rename")
    }
  }

  sheltered = client.list("POLICY f").count(line => line.ends_with(" kind=deferred"))
  if sheltered != 1_000 { panic("{sheltered} accounts are sheltered") }
}

// There are five households already.
fn fill_with_households(port: net.Port) {
  change_each(port, 100_000 - 5, i => "HOUSEHOLD {name(i)}")
  var client = connect(port)
  client.expect_full("HOUSEHOLD more", "households")
  _ = client.ask("SECURITY {name(0)} BND bonds")
}

fn start_server(port: net.Port) -> exec.Child {
  program = Env.get("PROGRAM") else panic("PROGRAM isn't set")
  command = exec.any_program(program, ["--listen", "127.0.0.1:{port}"])
  tokens = exec.EnvVar { name: "TOKENS", value: "ann:{token}" }
  :started(server) = exec.start(command, exec.Start {
    output: :pipe,
    error: :inherit,
    settings: [tokens],
  }) else panic("the server didn't start")

  if Exec.stream(server, :output)?.next() is none { panic("the server didn't start") }
  server
}

fn main() {
  port = settings.port("PORT") else panic("PORT isn't set")
  first = start_server(port)
  fill_with_empty_plans(port)
  fill_with_plans(port)
  commit_largest_plan(port)
  net_plan = commit_largest_net_plan(port)
  rename_largest_account(port)
  _ = exec.stop(first, :kill, 10s)

  second = start_server(port)
  check_largest_plan(port)
  check_largest_account(port)
  if connect(port).list("PLANS taxed") != [net_plan] { panic("the net plan has changed") }
  fill_with_households(port)
  if exec.stop(second, :term, 10s) is not :exited(0) { panic("the server didn't stop cleanly") }
}
