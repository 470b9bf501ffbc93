import ../client { Desk, colleague, desk_for, draft_for }
import ../helpers { field }
import ../taxes { Rates }

test "a net amount has a shortfall if what's left after tax isn't enough" {
  var desk = desk_for("b", ["LOT b x joint X 2020-03-02 200 10000", "RATES b 37 20 25"])
  desk.begin("b")
  expect desk.sales_after(["RAISE 18000 net"]) == ["x 200"]
  expect desk.summary().starts_with("amount=18000.00 shortfall=0.00 ")
  expect desk.sales_after(["RAISE 18000.01 net"]) == ["x 200"]
  expect desk.send("COMMIT p") == "ERR short shortfall=0.01"

  expect desk.sales_after(["SAVEPOINT s", "RAISE 18000.01"]) == ["x 181"]
  expect desk.summary().ends_with(" tax=1810.00 net=16290.00 raise=gross")
  desk.send_all(["ROLLBACK s"])
  expect desk.summary().starts_with("amount=18000.01 shortfall=0.01 ")
}

test "a net plan is refused once a colleague has used up the year's loss" {
  var desk = desk_for("e", [
    "LOT e loss joint B 2020-03-02 100 7000",
    "LOT e g joint X 2020-03-02 100 5000",
    "LOT e h joint X 2021-03-02 40 2000",
    "RATES e 37 15 25",
  ])
  desk.begin("e")
  desk.send_all(["RAISE 5000", "SELL loss 100", "PROPOSE"])
  expect desk.send("COMMIT loss").contains(" long_term_gain=-2000.00 tax=0.00 ")

  desk.send_all(draft_for("e", "2028-01-03"))
  desk.send_all(["RAISE 4000"])
  expect desk.summary().contains(" tax=300.00 ")
  desk.send_all(["ABORT"])

  desk.begin("e")
  expect desk.sales_after(["RAISE 4000 net"]) == ["g 40"]
  expect desk.summary().contains(" tax=0.00 ")

  desk.send_all(draft_for("e", "2027-12-31"), from: colleague)
  desk.send_all(["RAISE 4000", "SELL h 40", "PROPOSE"], from: colleague)
  expect desk.send("COMMIT theirs", from: colleague).contains(" tax=0.00 ")
  expect desk.send("COMMIT mine") == "ERR changed tax"

  expect desk.sales_after(["REFRESH"]) == ["g 44"]
  expect desk.send("COMMIT mine").ends_with(" tax=330.00 net=4070.00 raise=net")
}

test "a sum due that can't be raised is no shortfall if the last lots' loss cancels the tax" {
  var desk = desk_for("h", [
    "LOT h gain joint B 2020-03-02 20 0",
    "LOT h loss joint X 2020-03-02 1 2000",
    "RATES h 50 50 50",
  ])
  desk.begin("h")
  expect desk.sales_after(["RAISE 1000 net"]) == ["gain 20", "loss 1"]
  expect desk.send("COMMIT p").ends_with(" tax=0.00 net=1100.00 raise=net")
}

test "the server raises the tax on the adviser's own sales" {
  var desk = desk_for("h", [
    "LOT h own joint X 2020-03-02 10 0",
    "LOT h even joint B 2020-03-02 100 5000",
    "RATES h 37 15 25",
  ])
  desk.begin("h")
  expect desk.sales_after(["RAISE 1000 net", "SELL own 10"]) == ["even 3", "own 10"]
}

test "whether a lot is dear goes by the last try" {
  var desk = desk_for("h", [
    "LOT h x joint X 2020-03-02 10 1000",
    "LOT h b joint B 2020-03-02 10 0",
    "RATES h 50 50 50",
  ])
  desk.begin("h")
  expect desk.sales_after(["TARGET bonds:100", "RAISE 40"]) == ["b 1"]
  expect desk.sales_after(["RAISE 40 net"]) == ["x 1"]
}

test "tries may pass the limit on an amount" {
  var desk = desk_for("h", [
    "SECURITY h Z stocks",
    "LOT h z joint Z 2020-03-02 100000000 0",
    "RATES h 70 70 70",
  ])
  desk.begin("h")
  expect desk.sales_after(["PRICE Z 100000", "RAISE 1000000000000 net"]) == ["z 33333334"]
  expect desk.send("COMMIT p").ends_with(" net=1000000020000.00 raise=net")
}

// x is sold first, and its gain is short-term. The loss on b cancels most of that.
fn desk_with_a_late_loss(more: [Text]) -> Desk {
  var desk = desk_for("n", [
    "SECURITY n D stocks",
    "LOT n x joint X 2026-06-01 100 2000",
    "LOT n b joint B 2020-03-02 40 8000",
    "RATES n 37 15 25",
  ])
  desk.send_all(more)
  desk.begin("n")
  desk.send_all(["PRICE D 700000", "TARGET bonds:100"])
  desk
}

test "a net amount sells no dear share when all of the other lots leave enough" {
  var desk = desk_with_a_late_loss(["LOT n d joint D 2020-03-02 1 100000"])
  requests: List<Text> =
    each(["RAISE 10000 net"], ["RAISE 10000 net", "SELL x 100"], ["RAISE 11260 net"])
  expect desk.sales_after(requests) == ["b 40", "x 100"]
  expect desk.summary().contains(" proceeds=12000.00 ")
  expect desk.summary().ends_with(" tax=740.00 net=11260.00 raise=net")
  expect desk.send("REASONS").lines()[2] == "lot=d class=stocks action=hold reason=dear"
}

test "a net amount sells a dear share when the other lots leave a cent too little" {
  var desk = desk_with_a_late_loss(["LOT n d joint D 2020-03-02 1 100000"])
  expect desk.sales_after(["RAISE 11260.01 net"]) == ["d 1"]
}

test "a net amount withdraws only what the taxable lots leave it short of" {
  var desk = desk_with_a_late_loss(["LOT n i ira X 2020-03-02 100 1000", "ACCOUNT n ira deferred"])
  expect desk.sales_after(["RAISE 10000 net"]) == ["b 40", "x 100"]
  expect desk.summary().contains(" tax=740.00 ")
  expect desk.send("REASONS").lines()[2] == "lot=i class=stocks action=hold reason=sheltered"

  expect desk.sales_after(["RAISE 11500 net"]) == ["b 40", "i 4", "x 100"]
  expect desk.summary().contains(" proceeds=12400.00 ")
  expect desk.send("COMMIT p").ends_with(" tax=840.00 net=11560.00 raise=net")
}

test "a net amount uses up each kind of account before the next, and holds a dear lot throughout" {
  var desk = desk_for("b", [
    "SECURITY b D stocks",
    "LOT b x joint X 2020-03-02 100 5000",
    "LOT b i ira X 2020-03-02 20 1000",
    "LOT b r roth X 2020-03-02 100 1000",
    "LOT b d joint D 2020-03-02 1 100000",
    "ACCOUNT b ira deferred",
    "ACCOUNT b roth exempt",
    "RATES b 37 20 25",
  ])
  desk.begin("b")
  desk.send_all(["PRICE D 700000"])
  held_as_dear = "lot=d class=stocks action=hold reason=dear"

  expect desk.sales_after(["RAISE 10500 net"]) == ["i 20", "x 100"]
  expect desk.summary().contains(" tax=1500.00 net=10500.00 ")
  expect desk.send("REASONS").contains(held_as_dear)
  expect desk.send("REASONS").contains("lot=r class=stocks action=hold reason=sheltered")

  expect desk.sales_after(["RAISE 10500.01 net"]) == ["i 20", "r 1", "x 100"]
  expect desk.summary().contains(" tax=1500.00 net=10600.00 ")
  expect desk.send("REASONS").contains(held_as_dear)
  expect desk.send("REASONS").contains("lot=i class=stocks action=sell reason=used-first")

  expect desk.sales_after(["RAISE 20500 net"]) == ["i 20", "r 100", "x 100"]
  expect desk.summary().contains(" tax=1500.00 net=20500.00 ")
  expect desk.send("REASONS").contains(held_as_dear)
}

// Four shares leave over half the price of one after any tax, so these lots are never dear below.
type ManyShares = Int where 4 <= it <= 200
type Hundreds = Int where 0 <= it <= 3  // so that large gains and large losses are both common
data CheapLot { kind: Kind, is_stock: Bool, is_long: Bool, shares: ManyShares, cost_each: Hundreds }
type CheapLots = List<CheapLot> where it.size <= 6

// This finds what's enough by the adviser's own sales, and knows nothing of the tries.
test "if the cheap lots of the first kinds leave enough, a net amount sells nothing else" (
  held: CheapLots,
  rates: Rates,
) {
  var desk = desk_for("h", [
    "SECURITY h D stocks",
    "LOT h dear taxable D 2020-03-02 1 0",
    "RATES h {rates.short} {rates.long} {rates.withdrawal}",
  ])
  last_kind = each(Kind.all)
  var enough = Map<Text, Int>()
  for i, CheapLot { kind, is_stock, is_long, shares, cost_each } in held {
    symbol = if is_stock { "X" } else { "B" }
    bought = if is_long { "2020-03-02" } else { "2026-06-01" }
    desk.send_all([
      "LOT h {i} {kind.name} {symbol} {bought} {shares} {shares * cost_each * 100}",
      "ACCOUNT h {kind.name} {kind.name}",
    ])
    if kind.turn <= last_kind.turn { enough["{i}"] = shares }
  }

  desk.begin("h")
  desk.send_all([
    "PRICE D 700000",
    each("TARGET bonds:100", "TARGET stocks:100"),
    "SAVEPOINT s",
    "RAISE 0",
  ])
  for name, shares in enough { desk.send_all(["SELL {name} {shares}"]) }

  net = field(desk.summary(), "net")
  sales = desk.sales_after(["ROLLBACK s", "RAISE {net} net"])
  expect sales.all(sale => enough.has(sale.cut(' ').0))
  expect desk.summary().contains(" shortfall=0.00 ")
}
