import ./client { desk_for, desk_with_draft, send_all }

test "a commit is refused while an account that it sells from has another kind" {
  var desk = desk_for("f", [
    "SECURITY f BRK.A stocks",
    "LOT f brk joint BRK.A 2020-03-02 1 690000",
    "LOT f i ira X 2020-03-02 100 5000",
    "ACCOUNT f ira deferred",
  ])
  desk.begin("f")
  expect desk.sales_after(["PRICE BRK.A 700000", "RAISE 5000"]) == ["i 50"]
  expect desk.summary().ends_with(" short_term_gain=0.00 long_term_gain=0.00")
  expect desk.send("REASONS").contains("lot=brk class=stocks action=hold reason=dear\n")

  send_all(edit desk.state, ["ACCOUNT f ira exempt"])
  expect desk.send("COMMIT p") == "ERR changed account=ira"

  send_all(edit desk.state, ["ACCOUNT f ira deferred", "ACCOUNT f joint exempt"])
  desk.send_all(["COMMIT p", "ACCOUNT f ira taxable"])
  expect desk.send("PLAN f p").ends_with(" gain=2500.00 term=deferred")
}

test "every sale is checked before any account" {
  (account, lot) = each(("kim", "voo-old"), ("joint", "bnd"))
  var desk = desk_with_draft()
  desk.send_all(["RAISE 10000", "PROPOSE", "ACCOUNT lee {account} exempt", "PROTECT lee lot:{lot}"])
  expect desk.send("COMMIT p") == "ERR restricted lot={lot} reason=protected scope=lot:{lot}"

  desk.send_all(["UNPROTECT lee lot:{lot}"])
  expect desk.send("COMMIT p") == "ERR changed account={account}"
}
