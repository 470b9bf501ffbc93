// These tests run the real main on a simulated network, disk and clock. They `ask` the server over
// a connection, where the other tests `send` to a Desk (client.tests).
import tasks
import server/scenarios { close, power_loss, set_disk_fault, start, wait, write_bytes }
import ./client { Desk, desk_after, draft_for, lee_draft, lee_records, records_for }

with scenarios

fn with_server(scenario: fn()) {
  tokens = "TOKENS=ann:{token_of("ann")},bo:{token_of("bo")}"
  scenarios.run(main, settings: ["--listen", "127.0.0.1:8090", tokens], () => {
    sign_in()
    scenario()
  })
}

fn token_of(adviser: Str) -> Text { "{adviser}-0123456789abcdef" }

// Opens a new connection for each adviser, under that adviser's name.
fn sign_in() {
  for adviser in ["ann", "bo"] {
    expect ask(adviser, "AUTH {token_of(adviser)}") == "OK 1\nadviser={adviser}"
  }
}

fn restart_after_power_loss() {
  power_loss()
  start([])
  reconnect()
}

fn reconnect() {
  for adviser in ["ann", "bo"] { close(adviser) }

  sign_in()
}

// Sends a request on the named connection, which stays open. Returns the reply, which is empty if
// there wasn't one.
fn ask(connection: Str, request: Str) -> Text {
  write_bytes(connection, "{request}\n", 10s).bytes().utf8_lossy().trim_end()
}

// Sends the requests together, and expects them all to succeed.
fn ask_all(connection: Str, requests: [Text]) {
  replies = ask(connection, requests.join("\n"))
  expect replies.lines().count(line => line.starts_with("OK ")) == requests.size
}

test "a household survives a power failure" {
  with_server(() => {
    expect ask("ann", "HOUSEHOLD lee") == "OK 0"
    restart_after_power_loss()
    expect ask("ann", "HOUSEHOLD lee") == "ERR exists household=lee"
  })
}

test "nothing runs until an adviser has signed in" {
  with_server(() => {
    first_line = each("HOUSEHOLD lee", "AUTH wrong-0123456789abcdef", "AUTH", "", " ")
    reply = write_bytes("stranger", "{first_line}\nHOUSEHOLD lee\n", 1s)
    expect reply.bytes() == "ERR closing auth\n"
    expect reply.is_closed()
    expect ask("ann", "HOUSEHOLD lee") == "OK 0"
  })
}

test "a stranger is dropped sooner than an idle adviser" {
  with_server(() => {
    expect write_bytes("stranger", "", 1m).bytes() == "ERR closing idle\n"
    wait(20m, jumps: 10)
    expect ask("ann", "HOUSEHOLD lee") == "OK 0"
  })
}

test "a malformed command is refused, and the connection stays open" {
  with_server(() => {
    expect ask("ann", "HOUSEHOLD") == "ERR usage HOUSEHOLD name"
    expect ask("ann", "HOUSEHOLD Lee") == "ERR bad name"
    expect ask("ann", "household  lee\r") == "OK 0"
  })
}

test "a line that isn't a command, or is too long, closes the connection" {
  with_server(() => {
    (line, answer) = each(
      ("HELLO", "ERR unknown command\n"),
      (" \t", "ERR unknown command\n"),
      ("x".repeat(5_000), "ERR closing long-line\n"),
    )
    reply = write_bytes("ann", "{line}\nHOUSEHOLD lee\n", 1s)
    expect reply.bytes() == answer
    expect reply.is_closed()
    expect ask("bo", "HOUSEHOLD lee") == "OK 0"
  })
}

test "a change that can't be saved can be sent again" {
  with_server(() => {
    set_disk_fault(:full)
    expect ask("ann", "HOUSEHOLD lee") == "ERR down unsaved"
    set_disk_fault(:ok)
    expect ask("ann", "HOUSEHOLD lee") == "OK 0"
  })
}

// ## Commits

fn propose(adviser: Str) { ask_all(adviser, lee_draft + ["PROPOSE"]) }

const unsold = " shares=40 cost=4800.00 shares_left=40 cost_left=4800.00"
const sold_once = " shares=40 cost=4800.00 shares_left=10 cost_left=1200.00"

test "a draft changes nothing for a colleague, and ends with its connection" {
  with_server(() => {
    ask_all("ann", lee_records)
    ask_all("ann", lee_draft + ["KEEP lot:voo-new", "SELL bnd 120", "PROPOSE"])
    propose("bo")
    expect ask("bo", "SALES").starts_with("OK 1\nlot=voo-new shares=30 ")
    expect ask("bo", "LOTS lee").contains(" shares=120 cost=5400.00 shares_left=120 ")

    reconnect()
    expect ask("ann", "COMMIT roof") == "ERR state no-draft"
    expect ask("ann", "PLANS lee") == "OK 0"
  })
}

test "a blank line keeps the draft, its savepoints and its proposal" {
  with_server(() => {
    expect ask("ann", "") == "OK 0"
    ask_all("ann", records_for("k") + ["LOT k x joint X 2020-03-02 100 9000"])
    ask_all("ann", draft_for("k") + ["RAISE 1000", "SAVEPOINT s"])
    expect ask("ann", "") == "OK 0"
    ask_all("ann", ["ROLLBACK s", "PROPOSE"])
    for line in ["   ", "\r"] { expect ask("ann", line) == "OK 0" }

    ask_all("ann", ["COMMIT p"])
    expect ask("bo", "PLAN k p").starts_with("OK 1\nlot=x shares=10 ")
  })
}

test "when two advisers sell the same shares at once, only one succeeds" {
  with_server(() => {
    ask_all("ann", lee_records)
    for adviser in ["ann", "bo"] { propose(adviser) }

    replies = simulate(
      only: [],
      () => tasks.map(["ann", "bo"], adviser => ask(adviser, "COMMIT {adviser}")),
    ).sorted()
    expect replies[0] == "ERR changed lot=voo-new" and replies[1].starts_with("OK 1\nplan=")
    expect ask("ann", "LOTS lee").contains(sold_once)
  })
}

test "when two advisers count on the same loss at once, only one succeeds" {
  with_server(() => {
    ask_all("ann", lee_records + ["RATES lee 37 15 25"] + lee_draft + ["PROPOSE", "COMMIT loss"])
    ask_all("ann", lee_draft + ["RAISE 0", "SELL voo-old 10", "PROPOSE"])
    ask_all("bo", lee_draft + ["RAISE 0", "SELL bnd 120", "PROPOSE"])
    replies = simulate(
      only: [],
      () => tasks.map(["ann", "bo"], adviser => ask(adviser, "COMMIT {adviser}")),
    ).sorted()
    expect replies[0] == "ERR changed tax"
      and replies[1].contains(" long_term_gain=600.00 tax=0.00 ")
    expect ask("ann", "PLANS lee").starts_with("OK 2\n")
  })
}

test "when a loss is committed just as a related purchase is planned, only one succeeds" {
  with_server(() => {
    ask_all("ann", lee_records)
    propose("ann")
    (commit, purchase) = simulate(
      only: [],
      () => tasks.all(
        () => ask("ann", "COMMIT roof"),
        () => ask("bo", "BUY lee feb ira IVV 2027-02-01"),
      ),
    )
    if purchase == "OK 0" {
      expect commit
        == "ERR restricted lot=voo-new reason=waiting related=purchase:feb date=2027-02-01"
    } else {
      expect commit.starts_with("OK 1\nplan=roof ")
      expect purchase
        == "ERR restricted purchase=feb reason=waiting plan=roof lot=voo-new date=2027-01-07"
    }
  })
}

test "when a lot is protected just as it's sold, the sale comes first or not at all" {
  with_server(() => {
    ask_all("ann", lee_records)
    propose("ann")
    (commit, once_protected) = simulate(
      only: [],
      () => tasks.all(
        () => ask("ann", "COMMIT roof"),
        () => ask("bo", "PROTECT lee account:joint\nLOTS lee"),
      ),
    )
    expect once_protected == "OK 0\n" + ask("bo", "LOTS lee")
    if once_protected.contains(unsold) {
      expect commit == "ERR restricted lot=voo-new reason=protected scope=account:joint"
    } else {
      expect commit.starts_with("OK 1\nplan=roof ")
    }
  })
}

test "when a lot is removed just as it's protected by its name, only one succeeds" {
  with_server(() => {
    ask_all("ann", lee_records)
    (protect, remove) = simulate(
      only: [],
      () => tasks.all(() => ask("ann", "PROTECT lee lot:bnd"), () => ask("bo", "UNLOT lee bnd")),
    )
    if remove == "OK 0" {
      expect protect == "ERR missing scope=lot:bnd"
    } else {
      expect protect == "OK 0" and remove == "ERR restricted lot=bnd reason=protected scope=lot:bnd"
    }
  })
}

test "a commit that can't be saved leaves the draft open, to be committed later" {
  with_server(() => {
    ask_all("ann", lee_records)
    propose("ann")
    set_disk_fault(:full)
    expect ask("ann", "COMMIT roof") == "ERR down unsaved"
    expect ask("bo", "LOTS lee").contains(unsold)

    set_disk_fault(:ok)
    expect ask("ann", "COMMIT roof").starts_with("OK 1\nplan=roof ")
  })
}

test "every kind of record survives a power failure" {
  with_server(() => {
    ask_all(
      "ann",
      lee_records + [
        "PROTECT lee holding:kim:BND",
        "WAIT lee 5 everything",
        "BUY lee feb ira IVV 2027-02-01",
      ],
    )
    propose("ann")
    ask_all("ann", ["COMMIT roof"])
    listings = "POLICY lee\nSECURITIES lee\nLOTS lee\nPURCHASES lee\nPLANS lee\nPLAN lee roof"
    before = ask("ann", listings)
    expect before.contains(sold_once)

    restart_after_power_loss()
    expect ask("bo", listings) == before
  })
}

test "a plan keeps its tax through new rates and a power failure" {
  with_server(() => {
    ask_all("ann", records_for("b") + ["LOT b x joint X 2020-03-02 200 10000", "RATES b 37 20 25"])
    ask_all("ann", draft_for("b") + ["RAISE 10000 net", "PROPOSE"])
    plan = """
      OK 1
      plan=p date=2027-01-07 adviser=ann amount=10000.00 sales=1 proceeds=11200.00 cost=5600.00 short_term_gain=0.00 long_term_gain=5600.00 tax=1120.00 net=10080.00 raise=net
      """
    expect ask("ann", "COMMIT p") == plan
    ask_all("bo", ["RATES b 0 0 0"])

    restart_after_power_loss()
    expect ask("bo", "PLANS b") == plan
  })
}

test "rates and kinds survive a power failure, and an account stays sheltered with no lots" {
  with_server(() => {
    ask_all("ann", records_for("g"))
    ask_all("ann", [
      "LOT g r roth X 2020-03-02 1 1",
      "LOT g i ira X 2020-03-02 1 1",
      "ACCOUNT g roth exempt",
      "ACCOUNT g ira deferred",
      "RATES g 70 23.8 0",
      "PROTECT g lot:i",
    ])
    expect ask("ann", "RATES g 70.01 15 25") == "ERR bad rate"
    expect ask("ann", "RATES g 37 x 25") == "ERR bad rate"
    expect ask("ann", "ACCOUNT g ira pension") == "ERR bad kind"
    expect ask("ann", "ACCOUNT g irs deferred") == "ERR missing account=irs"
    ask_all("ann", ["UNLOT g r"])

    restart_after_power_loss()
    policy = """
      waiting_days=30 applies_to=losses
      protected=lot:i
      short_rate=70.00 long_rate=23.80 withdrawal_rate=0.00
      account=ira kind=deferred
      """
    expect ask("bo", "POLICY g") == "OK 5\n{policy}\naccount=roth kind=exempt"
    expect ask("bo", "ACCOUNT g roth taxable") == "OK 0"
    expect ask("bo", "POLICY g") == "OK 4\n{policy}"
    expect ask("bo", "ACCOUNT g roth taxable") == "ERR missing account=roth"
  })
}

test "a lot that's protected by its name can't be removed until that protection is lifted" {
  with_server(() => {
    ask_all("ann", records_for("b"))
    ask_all("ann", [
      "LOT b gift joint X 2015-03-02 100 1000",
      "PROTECT b lot:gift",
      "PROTECT b account:joint",
    ])
    refusal = "ERR restricted lot=gift reason=protected scope=lot:gift"
    expect ask("bo", "UNLOT b gift") == refusal

    restart_after_power_loss()
    expect ask("bo", "UNLOT b gift") == refusal
    expect ask("bo", "LOTS b").starts_with("OK 1\nlot=gift ")

    ask_all("ann", ["UNPROTECT b lot:gift"])
    expect ask("bo", "UNLOT b gift") == "OK 0"
  })
}

// A commit that lost its connection may still be on its way to a slow disk, and could otherwise
// land between two listings.
fn reconnect_once_settled() {
  wait(10s)
  reconnect()
}

// This runs many times, each with a different fault inside `simulate`: a crash, a power loss, a
// full disk or a failed sync, at each write and sync in turn.
test "whatever fails, a plan is saved whole or not at all, and a confirmed one is kept" {
  with_server(() => {
    ask_all("ann", lee_records)
    propose("ann")
    reply = simulate(() => ask("ann", "COMMIT roof"))

    reconnect_once_settled()
    sales = ask("bo", "PLAN lee roof")
    lots = ask("bo", "LOTS lee")
    if sales == "ERR missing plan=roof" {
      expect lots.contains(unsold) and not reply.starts_with("OK")
    } else {
      expect sales.starts_with("OK 1\nlot=voo-new shares=30 ") and lots.contains(sold_once)
      expect reply != "ERR down unsaved"
    }
  })
}

const plan_queries: List<Text> = ["LOTS lee", "PLANS lee", "PLAN lee roof"]

fn listings_of(edit desk: Desk) -> Text { plan_queries.map(query => desk.send(query)).join("\n") }

fn server_listings() -> Text { ask("bo", plan_queries.join("\n")) }

// The plan is large enough for a failed write to leave just a part of it on the disk. A Desk, which
// has no disk, says what the records are without it and with it.
fn check_large_commit(commit: fn() -> Text) {
  lots = List.filled_by(40, i => "LOT lee {i.zero_pad(40)} ira VOO 2020-01-01 1.5 {200 + i}")
  draft = lee_draft + ["RAISE 16000", "PROPOSE"]
  var desk = desk_after(lee_records + lots + draft)
  before = listings_of(edit desk)
  confirmation = desk.send("COMMIT roof")
  after = listings_of(edit desk)
  expect confirmation.contains(" sales=43 ")

  with_server(() => {
    ask_all("ann", lee_records + lots + draft)

    // A server that's shutting down says so after its last reply.
    reply = Text(commit().trim_suffix("ERR closing shutdown").trim_end())

    reconnect_once_settled()
    found = server_listings()
    if reply == confirmation {
      expect found == after
    } else if reply == "ERR down unsaved" {
      expect found == before
    } else {
      expect reply == "" or reply == "ERR down uncertain"
      expect found == before or found == after
    }

    if found == before {
      ask_all("ann", draft)
      expect ask("ann", "COMMIT roof") == confirmation
    } else {
      propose("ann")
      expect ask("ann", "COMMIT roof") == "ERR exists plan=roof"
    }

    // If a failed sync left the plan only in the cache, this would lose it.
    ask_all("bo", ["HOUSEHOLD ray"])
    restart_after_power_loss()
    expect server_listings() == after
  })
}

test "whatever fails, a plan of many sales is saved whole, and just once if it's sent again" {
  check_large_commit(() => simulate(() => ask("ann", "COMMIT roof")))
}

test "a plan that's confirmed just as the server shuts down is kept" {
  check_large_commit(() => {
    (reply, _) = tasks.all(
      () => ask("ann", "COMMIT roof"),
      () => {
        wait(50ms)
        scenarios.send_sigterm()
      },
    )
    expect reply.starts_with("OK ") and reply.ends_with("\nERR closing shutdown")
    start([])
    reply
  })
}

// Drafts the plan again and commits it under the same name, without waiting for the first commit.
fn commit_again() -> Text {
  reconnect()
  propose("ann")
  reply = ask("ann", "COMMIT roof")
  expect ask("bo", "PLANS lee").starts_with("OK 1\nplan=roof ")
  expect ask("bo", "LOTS lee").contains(sold_once)
  reply
}

test "whatever fails, a commit that's sent again at once sells its shares just once" {
  with_server(() => {
    ask_all("ann", lee_records)
    propose("ann")
    first = simulate(() => ask("ann", "COMMIT roof"))
    second = commit_again()
    if second != "ERR exists plan=roof" {
      expect second.starts_with("OK 1\nplan=roof ") and not first.starts_with("OK")
    }
  })
}

test "a commit that lost its connection is saved later, and its name stops a second one" {
  with_server(() => {
    ask_all("ann", lee_records)
    propose("ann")
    set_disk_fault(:slow(2s))
    expect write_bytes("ann", "COMMIT roof\n", 50ms).bytes().is_empty()
    reconnect()
    expect ask("bo", "PLANS lee") == "OK 0"
    expect commit_again() == "ERR exists plan=roof"
  })
}

// An adviser takes `ERR exists` to mean that the plan is safe.
test "whatever fails, a commit is told that its plan exists only if that plan is kept" {
  with_server(() => {
    ask_all("ann", lee_records)
    for adviser in ["ann", "bo"] { propose(adviser) }

    replies = simulate(() => tasks.map(["ann", "bo"], adviser => ask(adviser, "COMMIT roof")))
    restart_after_power_loss()
    if replies.any(reply => reply.starts_with("OK") or reply.starts_with("ERR exists")) {
      expect ask("bo", "LOTS lee").contains(sold_once)
    }
  })
}

// ## Renames

const account_queries = "LOTS lee\nPURCHASES lee\nPOLICY lee"

test "whatever fails, a rename is saved whole or not at all, and a confirmed one is kept" {
  lots = List.filled_by(40, i => "LOT lee {i.zero_pad(40)} jiont VOO 2020-01-01 1.5 {200 + i}")
  others: List<Text> = [
    "BUY lee feb jiont BND 2027-02-01",
    "ACCOUNT lee jiont deferred",
    "PROTECT lee account:jiont",
  ]
  with_server(() => {
    ask_all("ann", lee_records + lots + others)
    before = ask("ann", account_queries)
    after = before.replace("jiont", "main")
    reply = simulate(() => ask("bo", "RENAME lee jiont main"))

    reconnect_once_settled()
    found = ask("ann", account_queries)
    if reply == "OK 0" {
      expect found == after
      restart_after_power_loss()
      expect ask("ann", account_queries) == after
    } else if reply == "ERR down unsaved" {
      expect found == before
    } else {
      expect reply == "" or reply == "ERR down uncertain"
      expect found == before or found == after
    }
  })
}

test "a kept scope follows the renames since a restart, but not one that wasn't saved" {
  with_server(() => {
    ask_all("ann", lee_records + ["RENAME lee joint first"])
    restart_after_power_loss()
    ask_all("ann", lee_draft + ["KEEP account:first"])
    expect ask("bo", "RENAME lee first second") == "OK 0"
    (fault, refusal) =
      each((scenarios.DiskFault.full, "unsaved"), (scenarios.DiskFault.error, "uncertain"))
    set_disk_fault(fault)
    expect ask("bo", "RENAME lee second third") == "ERR down {refusal}"

    set_disk_fault(:ok)
    wait(1m)
    ask_all("ann", ["HOUSEHOLD ray", "REFRESH"])
    expect ask("ann", "SELL voo-old 1")
      == "ERR restricted lot=voo-old reason=kept scope=account:second"
  })
}

test "an account stays kept if the draft is refreshed while its rename is being saved" {
  with_server(() => {
    ask_all("ann", lee_records + lee_draft + ["KEEP account:joint"])
    set_disk_fault(:slow(2s))
    expect write_bytes("bo", "RENAME lee joint main\n", 50ms).bytes().is_empty()
    for account in ["joint", "main"] {
      expect ask("ann", "REFRESH\nSELL voo-old 1")
        == "OK 0\nERR restricted lot=voo-old reason=kept scope=account:{account}"
      wait(10s)
    }
  })
}

test "when two accounts are given the same name at once, only one gets it" {
  with_server(() => {
    ask_all("ann", lee_records)
    before = ask("ann", "LOTS lee")
    (joint, kim) = simulate(
      only: [],
      () => tasks.all(
        () => ask("ann", "RENAME lee joint main"),
        () => ask("bo", "RENAME lee kim main"),
      ),
    )
    expect [joint, kim].sorted() == ["ERR exists account=main", "OK 0"]
    renamed = if joint == "OK 0" { "joint" } else { "kim" }
    expect ask("ann", "LOTS lee") == before.replace(renamed, "main")
  })
}

test "when an account is renamed just as it's sold from, the sale comes first or not at all" {
  with_server(() => {
    ask_all("ann", lee_records)
    propose("ann")
    (commit, rename) = simulate(
      only: [],
      () => tasks.all(() => ask("ann", "COMMIT roof"), () => ask("bo", "RENAME lee joint main")),
    )
    lots = ask("bo", "LOTS lee")
    expect rename == "OK 0" and lots.count(" account=main ") == 2
    if commit == "ERR changed lot=voo-new" {
      expect lots.contains(unsold)
    } else {
      expect commit.starts_with("OK 1\nplan=roof ") and lots.contains(sold_once)
    }
  })
}
