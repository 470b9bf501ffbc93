import ../client { desk_after }
import ../scopes { Scope }

test "a dear share is held if the other lots can raise the cash, and still counts in the mix" {
  var desk = desk_after([
    "HOUSEHOLD e",
    "SECURITY e BRK.A stocks",
    "SECURITY e VTI stocks",
    "LOT e brk joint BRK.A 2024-12-16 1 690000",
    "LOT e vti joint VTI 2020-12-21 1000 150000",
    "BEGIN e 2027-01-07",
    "PRICE BRK.A 700000",
    "PRICE VTI 200",
    "TARGET stocks:100",
  ])
  expect desk.sales_after(["RAISE 5000"]) == ["vti 25"]
  summary = desk.send("PROPOSE")
  expect summary.contains(" proceeds=5000.00 cost=3750.00 ")
  expect summary.ends_with(" worth_after=895000.00")
  expect desk.send("REASONS") == """
    OK 2
    lot=brk class=stocks action=hold reason=dear
    lot=vti class=stocks action=sell reason=least-gain rank=1
    """

  expect desk.sales_after(["RAISE 200000"]) == ["vti 1000"]
  expect desk.sales_after(["RAISE 200000.01"]) == ["brk 1"]
}

test "a share is dear at over twice the cash that the adviser's own sales leave to be raised" {
  var desk = desk_after([
    "HOUSEHOLD f",
    "SECURITY f A stocks",
    "SECURITY f B stocks",
    "LOT f a joint A 2020-03-02 2 1900",
    "LOT f b joint B 2020-03-02 100 2500",
    "LOT f c joint B 2021-03-02 10 100",
    "BEGIN f 2027-01-07",
    "PRICE A 1000",
    "PRICE B 50",
    "TARGET stocks:100",
  ])
  expect desk.sales_after(["RAISE 500"]) == ["a 1"]
  expect desk.sales_after(["RAISE 499.99"]) == ["b 10"]
  expect desk.sales_after(["RAISE 600", "SELL c 3"]) == ["b 9", "c 3"]
  expect desk.send("REASONS").contains("lot=a class=stocks action=hold reason=dear\n")

  expect desk.sales_after(["SELL a 1"]) == ["a 1", "c 3"]
  expect desk.send("REASONS") == """
    OK 3
    lot=a class=stocks action=sell reason=fixed
    lot=b class=stocks action=hold reason=not-needed
    lot=c class=stocks action=sell reason=fixed
    """
}

test "a dear share isn't sold for a part that cheaper ones can raise nearer the target" {
  proposal = propose_with_large_share(each("a", "z"), 10_000, stocks: 50)
  expect proposal.sold() == "bnd 120, more 80"
}

test "a share that's just short of dear is also passed over for the sake of the mix" {
  proposal = propose_with_large_share(each("a", "z"), 350_000, stocks: 50)
  expect proposal.sold() == "bnd 120, more 6880"
  expect proposal.reasons.values().has(:mix)
}

test "a dear share is held even if its class is the only one over its target" {
  proposal = propose_with_large_share("brk", 10_000, stocks: 0)
  expect proposal.sold() == "bnd 120, more 80" and proposal.reasons.get("brk") == :dear
  expect proposal.mix[1] == ClassMix { class: "stocks", target: 0, before: 700_000, after: 700_000 }
}

test "a lot with less than a share left is dear only if what's left is" {
  proposal = propose_after(["LOT lee sliver joint VOO 2020-01-01 0.5 900"], terms_for(25))
  expect proposal.sold() == "sliver 0.5" and proposal.reasons.get("voo-new") == :dear
}

test "lots that can't be sold don't count as raising the cash in a dear lot's place" {
  terms = Terms { ..terms_for(25), kept: Set.of([Scope.lot("bnd")]) }
  expect propose_after([], terms_for(25)).sold() == "bnd 1"
  expect propose_after([], terms).sold() == "voo-new 1"
}
