import ./client { Desk, colleague, desk_for }

// Returns the first line of a proposal that has just these sales, and leaves its draft open.
fn Desk.sell(edit self, household: Str, sales: [Str]) -> Text {
  @begin(household)
  @send_all(["RAISE 0"])
  for sale in sales { @send_all(["SELL {sale}"]) }

  @summary()
}

test "a loss is set against a gain but not a withdrawal, and only the sum is rounded" {
  var desk = desk_for("d", [
    "LOT d s joint X 2026-06-01 10 700",
    "LOT d l joint X 2020-03-02 10 1100",
    "LOT d i ira B 2020-03-02 10 100",
    "ACCOUNT d ira deferred",
    "RATES d 37 15 25",
  ])
  expect desk.sell("d", ["s 10", "l 10"])
    .contains(" short_term_gain=300.00 long_term_gain=-100.00 tax=74.00 ")

  desk.send_all(["ABORT"])
  expect desk.sell("d", ["l 10", "i 10"]).contains(" long_term_gain=-100.00 tax=125.00 ")

  desk.send_all(["ABORT", "RATES d 37.01 15 25.02"])
  expect desk.sell("d", ["s 1", "i 0.2"]).ends_with(" tax=13.61 net=96.39 raise=gross")
}

test "sales that lower the year's tax get no credit, and a plan from before the rates counts" {
  var desk =
    desk_for("d", ["LOT d s joint X 2026-06-01 10 700", "LOT d l joint X 2020-03-02 10 1100"])
  _ = desk.sell("d", ["l 5"])
  desk.send_all(["COMMIT untaxed", "RATES d 37 15 25"])
  expect desk.sell("d", ["s 10"]).contains(" tax=92.50 ")
  desk.send_all(["COMMIT gain"])
  expect desk.sell("d", ["l 5"]).ends_with(" tax=0.00 net=500.00 raise=gross")
  expect desk.send("PLANS d").ends_with(" long_term_gain=-50.00")
}

test "a commit is refused only if the tax on its own sales has changed" {
  var desk = desk_for("d", ["LOT d l joint X 2020-03-02 10 500", "RATES d 37 15 25"])
  _ = desk.sell("d", ["l 10"])
  desk.send_all(["RATES d 37 14.99 25"])
  expect desk.send("COMMIT p") == "ERR changed tax"

  desk.send_all(["RATES d 0 15 0"])
  expect desk.send("COMMIT p").ends_with(" tax=75.00 net=925.00 raise=gross")
}

test "a commit is refused if it now has a tax where none was shown, even a tax of 0" {
  var desk = desk_for("d", [])
  _ = desk.sell("d", [])
  desk.send_all(["RATES d 0 0 0"])
  expect desk.send("COMMIT p") == "ERR changed tax"
}

test "a year's gains can add up to more than an Int holds" {
  var desk = desk_for("d", ["SECURITY d Z stocks", "RATES d 70 70 70"])
  for i in 0..100 {
    desk.send_all(["LOT d {i} joint Z 2020-03-02 100000000 0"])
    desk.begin("d")
    desk.send_all(["PRICE Z 10000000", "RAISE 0", "SELL {i} 100000000", "PROPOSE"])
    expect desk.send("COMMIT {i}").contains(" tax=700000000000000.00 ")
  }
}

test "with rates, a long-term gain is sold before a smaller short-term one" {
  var desk = desk_for("a", [
    "LOT a new joint X 2026-06-01 100 8100",
    "LOT a old joint X 2020-03-02 100 8000",
  ])
  desk.begin("a")
  desk.send_all(["RAISE 5000 net"])
  expect desk.send("PROPOSE") == "ERR incomplete rates"
  expect desk.sales_after(["RAISE 5000"]) == ["new 50"]
  expect desk.summary().ends_with(" long_term_gain=0.00")

  desk.send_all(["RATES a 37 15 25"], from: colleague)
  expect desk.send("COMMIT p") == "ERR changed tax"
  expect desk.sales_after(["REFRESH"]) == ["old 50"]
  expect desk.summary()
    == "amount=5000.00 shortfall=0.00 sales=1 proceeds=5000.00 cost=4000.00 short_term_gain=0.00 "
      + "long_term_gain=1000.00 tax=150.00 net=4850.00 raise=gross"
  expect desk.send("REASONS") == """
    OK 2
    lot=new class=stocks action=hold reason=more-gain rank=2
    lot=old class=stocks action=sell reason=least-gain rank=1
    """

  expect desk.sales_after(["RATES a 0 0 0", "REFRESH"]) == ["new 50"]
  expect desk.summary().contains(" tax=0.00 ")
}

test "a loss has a negative tax, and in a tie the lot with less gain goes first" {
  (new_cost, old_cost, first) = each(
    ("110", "119.99", "new"),
    ("110", "120", "old"),
    ("90", "80", "new"),
    ("90", "80.01", "old"),
    ("100", "100", "old"),
  )
  var desk = desk_for("a", [
    "LOT a new joint X 2026-06-01 1 {new_cost}",
    "LOT a old joint X 2020-03-02 1 {old_cost}",
    "RATES a 40 20 25",
  ])
  desk.begin("a")
  expect desk.sales_after(["RAISE 100"]) == ["{first} 1"]
}

test "a cent of cost decides between the largest lots" {
  (old_cost, first) = each(("500000000000", "new"), ("500000000000.01", "old"))
  var desk = desk_for("a", [
    "SECURITY a Z stocks",
    "LOT a new joint Z 2026-06-01 100000000 999500000000",
    "LOT a old joint Z 2020-03-02 100000000 {old_cost}",
    "RATES a 70 69.93 0",
  ])
  desk.begin("a")
  expect desk.sales_after(["PRICE Z 5000000", "RAISE 5000000"]) == ["{first} 1"]
}
