import ./client { Desk, desk_for }

// Returns the first line of a proposal that has just these sales, and leaves its draft open.
fn Desk.sell(edit self, household: Str, sales: [Str]) -> Text {
  @begin(household)
  @send_all(["RAISE 0"])
  for sale in sales { @send_all(["SELL {sale}"]) }

  @summary()
}

test "a loss is set against a gain but not a withdrawal, and only the sum is rounded" {
  var desk = desk_for("d", [
    "LOT d s joint X 2026-06-01 10 700",
    "LOT d l joint X 2020-03-02 10 1100",
    "LOT d i ira B 2020-03-02 10 100",
    "ACCOUNT d ira deferred",
    "RATES d 37 15 25",
  ])
  expect desk.sell("d", ["s 10", "l 10"])
    .contains(" short_term_gain=300.00 long_term_gain=-100.00 tax=74.00 ")

  desk.send_all(["ABORT"])
  expect desk.sell("d", ["l 10", "i 10"]).contains(" long_term_gain=-100.00 tax=125.00 ")

  desk.send_all(["ABORT", "RATES d 37.01 15 25.02"])
  expect desk.sell("d", ["s 1", "i 0.2"]).ends_with(" tax=13.61 net=96.39 raise=gross")
}

test "sales that lower the year's tax get no credit, and a plan from before the rates counts" {
  var desk =
    desk_for("d", ["LOT d s joint X 2026-06-01 10 700", "LOT d l joint X 2020-03-02 10 1100"])
  _ = desk.sell("d", ["l 5"])
  desk.send_all(["COMMIT untaxed", "RATES d 37 15 25"])
  expect desk.sell("d", ["s 10"]).contains(" tax=92.50 ")
  desk.send_all(["COMMIT gain"])
  expect desk.sell("d", ["l 5"]).ends_with(" tax=0.00 net=500.00 raise=gross")
  expect desk.send("PLANS d").ends_with(" long_term_gain=-50.00")
}

test "a commit is refused only if the tax on its own sales has changed" {
  var desk = desk_for("d", ["LOT d l joint X 2020-03-02 10 500", "RATES d 37 15 25"])
  _ = desk.sell("d", ["l 10"])
  desk.send_all(["RATES d 37 14.99 25"])
  expect desk.send("COMMIT p") == "ERR changed tax"

  desk.send_all(["RATES d 0 15 0"])
  expect desk.send("COMMIT p").ends_with(" tax=75.00 net=925.00 raise=gross")
}

test "a commit is refused if it now has a tax where none was shown, even a tax of 0" {
  var desk = desk_for("d", [])
  _ = desk.sell("d", [])
  desk.send_all(["RATES d 0 0 0"])
  expect desk.send("COMMIT p") == "ERR changed tax"
}

test "a year's gains can add up to more than an Int holds" {
  var desk = desk_for("d", ["SECURITY d Z stocks", "RATES d 70 70 70"])
  for i in 0..100 {
    desk.send_all(["LOT d {i} joint Z 2020-03-02 100000000 0"])
    desk.begin("d")
    desk.send_all(["PRICE Z 10000000", "RAISE 0", "SELL {i} 100000000", "PROPOSE"])
    expect desk.send("COMMIT {i}").contains(" tax=700000000000000.00 ")
  }
}
