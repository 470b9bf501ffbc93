import ./client { desk_after, desk_for, lee_records }
import ./helpers { date }

// What stops the Lees from selling voo-new on 2027-01-07, after these requests? It cost 120 a
// share.
fn obstacle_after(requests: [Text], price: Price = 100, kept: Set<Scope> = Set()) -> Obstacle? {
  desk = desk_after(lee_records + requests)
  household = desk.state.snapshot("lee", date("2027-01-07"))
  lot = household.lots.get("voo-new") else panic("the Lees have that lot")
  Restrictions(household, kept, date("2027-01-07")).obstacle("voo-new", lot, price)
}

test "the waiting period runs both ways, and includes its last day" {
  for (day, must_wait) in [
    ("0000-01-01", false),
    ("2026-12-07", false),
    ("2026-12-08", true),
    ("2027-01-07", true),
    ("2027-02-06", true),
    ("2027-02-07", false),
    ("9999-12-31", false),
  ] {
    for request in ["BUY lee x ira IVV {day}", "LOT lee x kim VOO {day} 1 1"] {
      expect (obstacle_after([request]) is some(:waiting(_))) == must_wait
    }
  }
}

test "only a related purchase in the same household counts" {
  expect obstacle_after(["BUY lee x joint BND 2027-01-07"]) is none
  expect obstacle_after(["BUY lee x joint IVV 2027-01-07", "SECURITY lee IVV stocks IVV"]) is none
  expect obstacle_after([
    "HOUSEHOLD ray",
    "SECURITY ray VOO stocks SP500",
    "BUY ray x joint VOO 2027-01-07",
  ]) is none
}

test "a lot isn't held up by its own purchase, but is by a planned one of the same name" {
  expect obstacle_after(["WAIT lee 365 losses"]) is none
  expect obstacle_after(["WAIT lee 365 losses", "BUY lee voo-new ira VOO 2027-12-01"])
    == :waiting(Acquisition {
      source: :purchase,
      name: "voo-new",
      group: "SP500",
      day: date("2027-12-01"),
    })
}

test "two recent lots at a loss hold each other up, even if both would be sold" {
  var desk =
    desk_for("g", ["LOT g p joint X 2026-12-20 10 1200", "LOT g q joint X 2026-12-21 10 1300"])
  desk.begin("g")
  expect desk.sales_after(["RAISE 2000"]) == []
  expect desk.send("REASONS") == """
    OK 2
    lot=p class=stocks action=hold reason=waiting related=lot:q date=2026-12-21
    lot=q class=stocks action=hold reason=waiting related=lot:p date=2026-12-20
    """
  expect desk.send("COMMIT p") == "ERR short shortfall=2000.00"
}

test "a sale that isn't at a loss waits only if the household says so" {
  purchase = "BUY lee x ira IVV 2027-01-07"
  expect obstacle_after([purchase], price: 120) is none
  expect obstacle_after([purchase], price: 119.99) is some(:waiting(_))
  expect obstacle_after([purchase, "WAIT lee 0 everything"], price: 130) is some(:waiting(_))
}

test "a protected or kept lot is held back, and so is one that hasn't been bought yet" {
  expect obstacle_after(["PROTECT lee account:joint"]) == :protected(:account("joint"))
  expect obstacle_after([], kept: Set.of([Scope.security("VOO")])) == :kept(:security("VOO"))
  expect obstacle_after(["UNLOT lee voo-new", "LOT lee voo-new kim VOO 2027-01-08 1 1"])
    == :unbought
}
