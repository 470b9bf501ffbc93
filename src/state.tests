// These tests break each rule in `State.rules` on purpose, which the commands never do.
import ./amounts { Money, Shares }
import ./client { desk_after, desk_with_draft }
import ./helpers { date }

// Returns whether the rules allow this edit, once the plan "roof" has sold from voo-new, and bnd
// has been protected.
fn is_allowed(make_edit: fn(edit State)) -> Bool {
  var desk = desk_with_draft()
  desk.send_all(["PROPOSE", "COMMIT roof", "PROTECT lee lot:bnd"])

  var after = copy desk.state, tx = saved_state.fake_tx("", Moment.epoch())
  make_edit(edit after)
  saved_state.run_rules(desk.state, after, edit tx)
  tx.broken_rule is none
}

// Sells a share, and records a sale with these figures.
fn sell_one(edit state: State, name: Name, shares: Shares, cost: Money) {
  edit lot = state.lots.get_to_edit(("lee", name)) else panic("the Lees have that lot")
  sale = Sale { ..lot.sell(1, 100, date("2027-01-07"), :taxable), shares, cost }
  state.sales.insert(("lee", "car", name), CommittedSale { lot: ("lee", name), sale })
}

test "a sale has to show the shares and the cost that left its lot" {
  expect is_allowed(state => sell_one(edit state, "voo-old", 1, 40))
  expect not is_allowed(state => sell_one(edit state, "voo-old", 2, 40))
  expect not is_allowed(state => sell_one(edit state, "voo-old", 1, 39.99))
}

test "a protected lot can't be sold from" {
  expect not is_allowed(state => sell_one(edit state, "bnd", 1, 45))
}

test "a plan can't be removed, and nor can a lot that it sold from" {
  expect not is_allowed(state => state.plans.remove(("lee", "roof")))
  expect not is_allowed(state => state.lots.remove(("lee", "voo-new")))
  expect is_allowed(state => state.lots.remove(("lee", "voo-old")))
}

// Records that were saved before UNLOT heeded protections may have one whose lot has gone.
test "a protected lot that's missing or sold is refused for that, and not for its protection" {
  var desk = desk_with_draft()
  desk.send_all(["PROPOSE", "COMMIT roof", "PROTECT lee lot:voo-new", "PROTECT lee lot:bnd"])
  desk.state.lots.remove(("lee", "bnd"))
  expect desk.send("UNLOT lee voo-new") == "ERR sold lot=voo-new"
  expect desk.send("UNLOT lee bnd") == "ERR missing lot=bnd"
  expect desk.send("UNPROTECT lee lot:bnd") == "OK 0"
}

// Records that were saved before SECURITY checked its group may have one like this.
test "a group that's already named after a security outside it stays, and can be put right" {
  var desk = desk_after(["HOUSEHOLD h", "SECURITY h VOO stocks SP500"])
  desk.state.securities.put(("h", "IVV"), Security { class: "stocks", group: "VOO" })
  desk.send_all([
    "SECURITY h IVV equity",
    "SECURITY h IVV stocks VOO",
    "SECURITY h VOO stocks SP500",
  ])
  expect desk.send("SECURITIES h")
    == "OK 2\nsecurity=IVV class=stocks group=VOO\nsecurity=VOO class=stocks group=SP500"

  expect desk.send("SECURITY h SPY stocks VOO") == "ERR exists security=VOO group=SP500"
  expect desk.send("SECURITY h VOO stocks LARGE") == "ERR exists security=IVV group=VOO"
  desk.send_all([each("SECURITY h IVV stocks SP500", "SECURITY h VOO stocks VOO")])
}

test "a committed sale can't be edited, even if its shares and its cost still add up" {
  expect not is_allowed(state => {
    edit row = state.sales.get_to_edit(("lee", "roof", "voo-new")) else panic("roof has that sale")
    row.sale.price = 1
  })
}
