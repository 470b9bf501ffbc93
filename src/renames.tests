import ./client { Desk, colleague, desk_for }

fn listings(edit desk: Desk, household: Str) -> List<Text> {
  ["LOTS", "PURCHASES", "POLICY"].map(verb => desk.send("{verb} {household}"))
}

test "an account's lots and purchases take its new name, in its own household alone" {
  var desk = desk_for("a", [
    "LOT a x jiont X 2020-03-02 100 5000",
    "LOT a y jiont B 2021-03-02 10 400",
    "LOT a z trust B 2020-03-02 10 400",
    "BUY a feb jiont B 2027-02-01",
    "HOUSEHOLD ab",
    "SECURITY ab X stocks",
    "LOT ab x jiont X 2020-03-02 1 1",
    "BUY ab feb jiont X 2027-02-01",
    "ACCOUNT ab jiont exempt",
    "PROTECT ab account:jiont",
  ])
  others = listings(edit desk, "ab")
  expect desk.send("RENAME a jiont joint", from: colleague) == "OK 0"
  expect desk.send("LOTS a") == """
    OK 3
    lot=x account=joint security=X bought=2020-03-02 shares=100 cost=5000.00 shares_left=100 cost_left=5000.00
    lot=y account=joint security=B bought=2021-03-02 shares=10 cost=400.00 shares_left=10 cost_left=400.00
    lot=z account=trust security=B bought=2020-03-02 shares=10 cost=400.00 shares_left=10 cost_left=400.00
    """
  expect desk.send("PURCHASES a")
    == "OK 1\npurchase=feb account=joint security=B date=2027-02-01 adviser=ann"
  expect listings(edit desk, "ab") == others
}

test "sold lots are renamed too, and their plans and costs stay as they were" {
  var desk = desk_for("b", ["LOT b x first X 2020-03-02 3 100"])
  desk.begin("b")
  desk.send_all(["RAISE 100", "PROPOSE"])
  expect desk.send("COMMIT p").contains(" cost=33.33 ")
  plan = (desk.send("PLANS b"), desk.send("PLAN b p"))

  desk.send_all(["RENAME b first second"])
  expect desk.send("LOTS b") == """
    OK 1
    lot=x account=second security=X bought=2020-03-02 shares=3 cost=100.00 shares_left=2 cost_left=66.67
    """
  expect (desk.send("PLANS b"), desk.send("PLAN b p")) == plan

  desk.begin("b")
  desk.send_all(["RAISE 200", "PROPOSE"])
  expect desk.send("COMMIT q").contains(" cost=66.67 ")
  expect desk.send("RENAME b second first") == "OK 0"
  expect desk.send("LOTS b") == """
    OK 1
    lot=x account=first security=X bought=2020-03-02 shares=3 cost=100.00 shares_left=0 cost_left=0.00
    """
}

test "a renamed account keeps its kind, and its old name starts again as taxable" {
  var desk = desk_for("c", [
    "LOT c i ira X 2020-03-02 100 5000",
    "LOT c r roth X 2020-03-02 100 5000",
    "ACCOUNT c ira deferred",
    "ACCOUNT c roth exempt",
    "RATES c 37 15 25",
    "RENAME c ira sep",
  ])
  expect desk.send("POLICY c") == """
    OK 4
    waiting_days=30 applies_to=losses
    short_rate=37.00 long_rate=15.00 withdrawal_rate=25.00
    account=roth kind=exempt
    account=sep kind=deferred
    """
  expect desk.send("ACCOUNT c ira exempt") == "ERR missing account=ira"

  desk.begin("c")
  expect desk.sales_after(["RAISE 1000"]) == ["i 10"]
  expect desk.send("SALES").ends_with(" term=deferred")
  expect desk.summary().contains(" tax=250.00 ")

  expect desk.sales_after(["LOT c n ira X 2020-03-02 100 5000", "REFRESH"]) == ["n 10"]
  expect desk.send("SALES").ends_with(" term=long")
  expect desk.summary().contains(" tax=75.00 ")
}

test "a name is in use if it has a lot or a planned purchase, or is sheltered" {
  var desk = desk_for("d", [
    "LOT d x joint X 2020-03-02 1 1",
    "BUY d feb trust X 2027-02-01",
    "LOT d r roth X 2020-03-02 1 1",
    "ACCOUNT d roth exempt",
    "UNLOT d r",
  ])
  before = listings(edit desk, "d")
  for (line, reply) in [
    ("RENAME d joint", "ERR usage RENAME household old new"),
    ("RENAME d joint Joint", "ERR bad name"),
    ("RENAME nobody Joint main", "ERR bad name"),
    ("RENAME nobody joint main", "ERR missing household=nobody"),
    ("RENAME d jiont joint", "ERR missing account=jiont"),
    ("RENAME d joint joint", "ERR exists account=joint"),
    ("RENAME d joint trust", "ERR exists account=trust"),
    ("RENAME d joint roth", "ERR exists account=roth"),
  ] {
    expect desk.send(line) == reply
    expect listings(edit desk, "d") == before
  }

  expect desk.send("RENAME d trust estate") == "OK 0"
  expect desk.send("RENAME d roth hsa") == "OK 0"
  expect desk.send("PURCHASES d").contains(" account=estate ")
  expect desk.send("POLICY d") == "OK 2\nwaiting_days=30 applies_to=losses\naccount=hsa kind=exempt"
}

// Ann's draft raises 1,000, and would sell x before y.
fn desk_with_two_accounts() -> Desk {
  var desk =
    desk_for("e", ["LOT e x joint X 2020-03-02 100 9000", "LOT e y trust X 2020-03-02 100 1000"])
  desk.begin("e")
  desk.send_all(["RAISE 1000"])
  desk
}

test "a commit needs a refresh only if it sells from the renamed account" {
  var desk = desk_with_two_accounts()
  expect desk.sales_after([]) == ["x 10"]
  desk.send_all(["RENAME e joint main"], from: colleague)
  expect desk.send("COMMIT p") == "ERR changed lot=x"

  expect desk.sales_after(["REFRESH"]) == ["x 10"]
  desk.send_all(["RENAME e trust estate"], from: colleague)
  expect desk.send("COMMIT p").ends_with(" cost=900.00 short_term_gain=0.00 long_term_gain=100.00")
}

test "an account that has its name back doesn't stop a commit" {
  var desk = desk_with_two_accounts()
  desk.send_all(["PROPOSE", "RENAME e joint main", "RENAME e main joint", "COMMIT p"])
}

// ## Protections

test "a protection follows its account, and leaves the old name free" {
  (scope, renamed) = each(("account:joint", "account:main"), ("holding:joint:X", "holding:main:X"))
  var desk = desk_with_two_accounts()
  expect desk.sales_after(["PROTECT e {scope}", "RENAME e joint main", "REFRESH"]) == ["y 10"]
  expect desk.send("SELL x 1") == "ERR restricted lot=x reason=protected scope={renamed}"
  expect desk.sales_after(["LOT e n joint X 2020-03-02 100 5000", "REFRESH"]) == ["n 10"]

  expect desk.send("UNPROTECT e {scope}") == "ERR missing scope={scope}"
  expect desk.sales_after(["UNPROTECT e {renamed}", "REFRESH"]) == ["x 10"]
}

test "protections keep their places, and don't put a name in use" {
  var desk = desk_with_two_accounts()
  desk.send_all([
    "LOT e joint main B 2020-03-02 1 1",
    "PROTECT e account:joint",
    "PROTECT e holding:main:B",
    "PROTECT e account:main",
    "UNLOT e joint",
    "LOT e joint trust B 2020-03-02 1 1",
    "PROTECT e lot:joint",
  ])
  expect desk.send("RENAME e main other") == "ERR missing account=main"
  expect desk.send("RENAME e joint other") == "OK 0"
  expect desk.send("POLICY e") == """
    OK 5
    waiting_days=30 applies_to=losses
    protected=account:other
    protected=holding:main:B
    protected=account:main
    protected=lot:joint
    """
  expect desk.send("RENAME e other joint") == "OK 0"
}

test "no account can take the name of an empty one that's protected, and carry that away" {
  scope = each("account:trust", "holding:trust:X")
  var desk = desk_with_two_accounts()
  desk.send_all(["PROTECT e {scope}", "UNLOT e y"])
  before = listings(edit desk, "e")
  expect desk.send("RENAME e joint trust")
    == "ERR restricted account=trust reason=protected scope={scope}"
  expect desk.send("RENAME e trust joint") == "ERR missing account=trust"
  expect desk.send("RENAME e jiont trust") == "ERR missing account=jiont"
  expect listings(edit desk, "e") == before

  desk.send_all(["LOT e y trust X 2020-03-02 100 1000", "REFRESH", "PROPOSE"])
  expect desk.send("REASONS x")
    == "OK 1\nlot=y class=stocks action=hold reason=protected scope={scope}"
  expect desk.send("RENAME e joint trust") == "ERR exists account=trust"

  desk.send_all(["UNLOT e y", "UNPROTECT e {scope}"])
  expect desk.send("RENAME e joint trust") == "OK 0"
}

// ## Kept scopes

test "a kept scope follows its account at a refresh, even if it's given after the rename" {
  (scope, renamed) = each(("account:joint", "account:main"), ("holding:joint:X", "holding:main:X"))
  var desk = desk_with_two_accounts()
  expect desk.sales_after(["RENAME e joint main", "KEEP {scope}"]) == ["y 10"]
  expect desk.sales_after(["REFRESH"]) == ["y 10"]
  expect desk.send("SELL x 1") == "ERR restricted lot=x reason=kept scope={renamed}"

  expect desk.send("UNKEEP {scope}") == "ERR missing scope={scope}"
  expect desk.sales_after(["UNKEEP {renamed}"]) == ["x 10"]
}

test "a rollback to before a rename still keeps the account" {
  var desk = desk_with_two_accounts()
  desk.send_all(["KEEP account:joint", "SAVEPOINT s", "UNKEEP account:joint"])
  expect desk.sales_after(["RENAME e joint main", "REFRESH"]) == ["x 10"]
  expect desk.sales_after(["ROLLBACK s"]) == ["y 10"]
}

test "when two accounts swap names, the same one is kept, however often the draft is refreshed" {
  var desk = desk_with_two_accounts()
  desk.send_all(["KEEP account:joint"])
  desk.send_all(["RENAME e joint t", "RENAME e trust joint", "RENAME e t trust"], from: colleague)
  for _ in 0..2 {
    expect desk.sales_after(["REFRESH"]) == ["y 10"]
    expect desk.send("SELL x 1") == "ERR restricted lot=x reason=kept scope=account:trust"
  }
}

test "a renamed account is kept even if it has none of the lots that the draft saw" {
  var desk = desk_with_two_accounts()
  desk.send_all(["KEEP account:joint"])
  desk.send_all(
    [
      "UNLOT e x",
      "LOT e later joint X 2020-03-02 100 9000",
      "RENAME e joint main",
      "LOT e x joint X 2020-03-02 100 5000",
    ],
    from: colleague,
  )
  expect desk.sales_after(["REFRESH"]) == ["x 10"]
}

test "a kept scope isn't moved by an earlier rename, or by another household's" {
  var desk = desk_with_two_accounts()
  desk.send_all(["RENAME e joint main", "LOT e n joint X 2020-03-02 100 9500", "ABORT"])
  desk.begin("e")
  desk.send_all(["RAISE 1000", "KEEP account:joint"])
  desk.send_all(
    [
      "HOUSEHOLD f",
      "SECURITY f X stocks",
      "BUY f feb first X 2027-02-01",
      "RENAME f first joint",
      "RENAME f joint main",
    ],
    from: colleague,
  )
  expect desk.sales_after(["REFRESH"]) == ["x 10"]
}

test "two kept scopes that a refresh makes the same are one" {
  var desk = desk_with_two_accounts()
  desk.send_all(["KEEP account:joint", "KEEP account:trust"])
  desk.send_all(["UNLOT e y", "RENAME e joint trust"], from: colleague)
  desk.send_all(["REFRESH", "PROPOSE"])
  expect desk.send("REASONS")
    == "OK 1\nlot=x class=stocks action=hold reason=kept scope=account:trust"

  expect desk.send("UNKEEP account:joint") == "ERR missing scope=account:joint"
  expect desk.sales_after(["UNKEEP account:trust"]) == ["x 10"]
}

test "a KEEP of an account's old name is refused, and doesn't stop the commit that follows it" {
  var desk = desk_for("e", ["LOT e x trust X 2020-03-02 100 9000", "RENAME e trust estate"])
  desk.begin("e")
  expect desk.send("KEEP account:trust") == "ERR missing scope=account:trust"

  desk.send_all(["RAISE 1000", "PROPOSE", "COMMIT p"])
  expect desk.send("PLAN e p").starts_with("OK 1\nlot=x shares=10 ")
}

// ## Commits with no refresh

// Afterwards x looks just as it did, but it's in the account that was called trust.
const x_joins_trust: List<Text> = [
  "UNLOT e x",
  "LOT e x trust X 2020-03-02 100 9000",
  "RENAME e trust joint",
]

test "a commit doesn't sell from a kept account that has taken the name of the lot's old one" {
  var desk = desk_with_two_accounts()
  expect desk.sales_after(["KEEP account:trust"]) == ["x 10"]
  desk.send_all(x_joins_trust, from: colleague)
  expect desk.send("COMMIT p") == "ERR changed lot=x"
  expect desk.send("PLANS e") == "OK 0"

  desk.send_all(["REFRESH", "PROPOSE"])
  expect desk.send("REASONS") == """
    OK 2
    lot=x class=stocks action=hold reason=kept scope=account:joint
    lot=y class=stocks action=hold reason=kept scope=account:joint
    """
}

test "a sale from an account that the draft knew by another name needs a refresh, kept or not" {
  var desk = desk_with_two_accounts()
  expect desk.sales_after([]) == ["x 10"]
  desk.send_all(x_joins_trust, from: colleague)
  expect desk.send("COMMIT p") == "ERR changed lot=x"
  desk.send_all(["REFRESH", "PROPOSE", "COMMIT p"])
}

test "a draft knows an account with no lots if it's kept, is sheltered or has a planned purchase" {
  request = each(
    "KEEP account:trust",
    "KEEP holding:trust:X",
    "ACCOUNT e trust exempt",
    "BUY e feb trust B 2027-02-01",
  )
  var desk = desk_with_two_accounts()
  expect desk.sales_after([request, "UNLOT e y", "REFRESH"]) == ["x 10"]
  desk.send_all(x_joins_trust, from: colleague)
  expect desk.send("COMMIT p") == "ERR changed lot=x"
}

test "an account that the draft never knew counts as the one whose name it's given" {
  (requests, reply): (List<Text>, Text) = each(
    (["RENAME e typo joint"], "OK 1"),
    (["UNLOT e y", "RENAME e typo trust", "RENAME e trust joint"], "ERR changed lot=x"),
  )
  var desk = desk_with_two_accounts()
  expect desk.sales_after(["KEEP account:trust"]) == ["x 10"]
  desk.send_all(["UNLOT e x", "LOT e x typo X 2020-03-02 100 9000"], from: colleague)
  desk.send_all(requests, from: colleague)
  expect desk.send("COMMIT p").lines()[0] == reply
}

test "an account that takes an empty kept one's name and gives it back is kept only after a refresh" {
  var desk = desk_with_two_accounts()
  expect desk.sales_after(["KEEP account:trust"]) == ["x 10"]
  desk.send_all(["UNLOT e y", "RENAME e joint trust", "RENAME e trust joint"], from: colleague)
  if each(false, true) {
    desk.send_all(["REFRESH"])
    expect desk.send("SELL x 1") == "ERR restricted lot=x reason=kept scope=account:joint"
  } else {
    desk.send_all(["COMMIT p"])
  }
}

test "a draft still knows an empty account after another has taken its name and given it up" {
  var desk = desk_with_two_accounts()
  expect desk.sales_after(["KEEP account:trust"]) == ["x 10"]
  desk.send_all(["UNLOT e y", "RENAME e joint trust", "RENAME e trust joint"], from: colleague)
  desk.send_all(x_joins_trust, from: colleague)
  expect desk.send("COMMIT p") == "ERR changed lot=x"
}
