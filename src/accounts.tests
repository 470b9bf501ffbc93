import ./client { Desk, colleague, desk_for, desk_with_draft }

// There's 6,000 that's taxable, 4,000 that's deferred and 2,000 that's exempt.
fn desk_with_each_kind() -> Desk {
  var desk = desk_for("c", [
    "LOT c j joint X 2020-03-02 60 3000",
    "LOT c i ira B 2020-03-02 80 4400",
    "LOT c r roth X 2020-03-02 20 1900",
    "ACCOUNT c ira deferred",
    "ACCOUNT c roth exempt",
    "RATES c 37 15 25",
  ])
  desk.begin("c")
  desk.send_all(["TARGET stocks:60 bonds:40"])
  desk
}

test "sheltered lots are held if the taxable ones can raise the cash, whatever the mix" {
  var desk = desk_with_each_kind()
  expect desk.sales_after(["RAISE 6000"]) == ["j 60"]
  expect desk.summary().contains(" tax=450.00 ")
  expect desk.send("REASONS") == """
    OK 3
    lot=i class=bonds action=hold reason=sheltered
    lot=j class=stocks action=sell reason=least-gain rank=1
    lot=r class=stocks action=hold reason=sheltered
    """
}

test "a kind that can't raise the cash is sold whole, and the next gives the rest" {
  var desk = desk_with_each_kind()
  expect desk.sales_after(["RAISE 7000"]) == ["i 20", "j 60"]
  expect desk.send("SALES").contains(" gain=-100.00 term=deferred\n")
  expect desk.summary().ends_with(" long_term_gain=3000.00 tax=700.00 net=6300.00 raise=gross")
  expect desk.send("REASONS") == """
    OK 3
    lot=i class=bonds action=sell reason=least-gain rank=1
    lot=j class=stocks action=sell reason=used-first
    lot=r class=stocks action=hold reason=sheltered
    """

  expect desk.sales_after(["RAISE 7000 net"]) == ["i 39", "j 60"]
  expect desk.summary().contains(" tax=937.50 net=7012.50 ")

  expect desk.sales_after(["RAISE 10500"]) == ["i 80", "j 60", "r 5"]
  expect desk.send("SALES").ends_with(" term=exempt")
  expect desk.send("REASONS").ends_with(" rank=1")
  expect desk.summary().contains(" tax=1450.00 ")
}

test "the last kind that has lots to choose is chosen from, even if it falls short" {
  var desk = desk_with_each_kind()
  expect desk.sales_after(["RAISE 10500", "KEEP lot:r"]) == ["i 80", "j 60"]
  expect desk.send("REASONS").contains("lot=i class=bonds action=sell reason=least-gain rank=1\n")
  expect desk.sales_after(["RAISE 7000", "UNKEEP lot:r", "KEEP lot:i"]) == ["j 60", "r 10"]
}

test "the adviser can sell from any account" {
  var desk = desk_with_each_kind()
  expect desk.sales_after(["RAISE 1000", "SELL r 4"]) == ["j 6", "r 4"]
  expect desk.summary().contains(" tax=45.00 ")
  expect desk.sales_after(["RAISE 400"]) == ["r 4"]
  expect desk.send("REASONS").contains("lot=i class=bonds action=hold reason=not-needed\n")
}

test "a lot isn't judged dear again once a kind has been sold whole" {
  var desk = desk_with_each_kind()
  desk.send_all(["LOT c x ira X 2020-03-02 1 100", "REFRESH", "TARGET bonds:100"])
  expect desk.sales_after(["RAISE 6025"]) == ["j 60", "x 1"]
  expect desk.sales_after(["KEEP lot:x"]) == ["i 1", "j 60"]
}

test "sheltered lots go by least gain, whatever the rates" {
  var desk = desk_for("c", [
    "LOT c new ira X 2026-06-01 100 8100",
    "LOT c old ira X 2020-03-02 100 8000",
    "ACCOUNT c ira {each("deferred", "exempt")}",
    "RATES c 37 15 25",
  ])
  desk.begin("c")
  expect desk.sales_after(["RAISE 5000"]) == ["new 50"]
}

test "a commit is refused while an account that it sells from has another kind" {
  var desk = desk_for("f", [
    "SECURITY f BRK.A stocks",
    "LOT f brk joint BRK.A 2020-03-02 1 690000",
    "LOT f i ira X 2020-03-02 100 5000",
    "ACCOUNT f ira deferred",
  ])
  desk.begin("f")
  expect desk.sales_after(["PRICE BRK.A 700000", "RAISE 5000"]) == ["i 50"]
  expect desk.summary().ends_with(" short_term_gain=0.00 long_term_gain=0.00")
  expect desk.send("REASONS").contains("lot=brk class=stocks action=hold reason=dear\n")

  desk.send_all(["ACCOUNT f ira exempt"], from: colleague)
  expect desk.send("COMMIT p") == "ERR changed account=ira"

  desk.send_all(["ACCOUNT f ira deferred", "ACCOUNT f joint exempt"], from: colleague)
  desk.send_all(["COMMIT p", "ACCOUNT f ira taxable"])
  expect desk.send("PLAN f p").ends_with(" gain=2500.00 term=deferred")
}

test "every sale is checked before any account" {
  (account, lot) = each(("kim", "voo-old"), ("joint", "bnd"))
  var desk = desk_with_draft()
  desk.send_all(["RAISE 10000", "PROPOSE", "ACCOUNT lee {account} exempt", "PROTECT lee lot:{lot}"])
  expect desk.send("COMMIT p") == "ERR restricted lot={lot} reason=protected scope=lot:{lot}"

  desk.send_all(["UNPROTECT lee lot:{lot}"])
  expect desk.send("COMMIT p") == "ERR changed account={account}"
}
