// Dear lots are tested in planner/dear_lots.tests, and net amounts in planner/tries.tests. Kinds of
// account are in accounts.tests, and the order of taxed lots is in taxes.tests.
import ./client { desk_after, desk_for, lee_records }
import ./helpers { date }
import ./scopes { Scope }

// At these prices the Lees have 14,000 in stocks and 6,000 in bonds. voo-new is at a loss.
fn terms_for(amount: Cash, stocks: Percent = 60) -> Terms {
  Terms {
    day: date("2027-01-07"),
    prices: Map.of_pairs([("VOO", 100), ("BND", 50)]),
    amount,
    target: Map.of_pairs([("stocks", stocks), ("bonds", 100 - stocks)]),
  }
}

fn propose_after(requests: [Text], terms: Terms) -> Proposal {
  desk = desk_after(lee_records + requests)
  propose(desk.state.snapshot("lee", terms.day), terms)
}

fn Proposal.sold(self) -> Text {
  @sales
    .map((name, sale) => "{name} {sale.shares.text().without_trailing_zeros()}")
    .sorted()
    .join(", ")
}

test "the class that's over its target is sold, beginning with the least gain" {
  proposal = propose_after([], terms_for(3_000))
  expect proposal.sold() == "voo-new 30"
  expect proposal.reasons
    == Map.of_pairs([("bnd", :mix), ("voo-new", :least_gain(1)), ("voo-old", :more_gain(2))])
}

test "a large enough sale lands on the target" {
  proposal = propose_after([], terms_for(10_000))
  expect proposal.sold() == "bnd 40, voo-new 40, voo-old 40"
  expect proposal.mix == [
    ClassMix { class: "bonds", target: 40, before: 6_000, after: 4_000 },
    ClassMix { class: "stocks", target: 60, before: 14_000, after: 6_000 },
  ]
}

test "a lot that's held back is passed over" {
  request = each("BUY lee x ira IVV 2027-01-20", "PROTECT lee lot:voo-new")
  expect propose_after([request], terms_for(3_000)).sold() == "voo-old 30"
}

test "restrictions come before the mix, and then before the amount" {
  kept = Set.of([Scope.account("joint")])
  expect propose_after([], Terms { ..terms_for(3_000), kept }).sold() == "bnd 60"
  expect propose_after([], Terms { ..terms_for(7_000), kept }).proceeds() == 6_000
}

test "sales are in whole shares, apart from the last of a lot" {
  expect propose_after([], terms_for(100.01)).sold() == "voo-new 2"
  odd = "LOT lee odd joint VOO 2020-01-01 1.5 900"
  expect propose_after([odd], terms_for(100)).sold() == "odd 1"
  expect propose_after([odd], terms_for(101)).sold() == "odd 1.5"
  expect propose_after([odd], terms_for(151)).sold() == "odd 1.5, voo-new 1"
}

test "shares whose proceeds round up to the amount are enough" {
  var terms = terms_for(100.01, stocks: 0)
  terms.prices["VOO"] = 33.335
  expect propose_after([], terms).sold() == "voo-new 3"
}

test "an amount that's less than any share sells just the one that leaves the mix nearest" {
  expect propose_after([], terms_for(10, stocks: 70)).sold() == "bnd 1"
}

// The Lees' only stock is one share, worth 700,000, and they have 709,900 in bonds.
fn propose_with_large_share(name: Str, amount: Cash, stocks: Percent) -> Proposal {
  var terms = terms_for(amount, stocks)
  terms.prices["VOO"] = 700_000
  propose_after(
    [
      "UNLOT lee voo-old",
      "UNLOT lee voo-new",
      "LOT lee {name} joint VOO 2010-01-01 1 100000",
      "LOT lee more kim BND 2010-01-01 14078 600000",
    ],
    terms,
  )
}

test "other classes aren't sold as well as a large share that raises the whole amount" {
  name = each("a", "z")
  expect propose_with_large_share(name, 600_000, stocks: 20).sold() == "{name} 1"
}

test "of two lots with the same gain, the older goes first" {
  twin = "LOT lee z-twin joint VOO 2021-01-01 10 1200"
  expect propose_after([twin], terms_for(500)).sold() == "z-twin 5"
}

test "the rounding of a lot's worth doesn't put a younger twin first" {
  var terms = terms_for(3_000)
  terms.prices["VOO"] = 100.01
  requests: List<Text> = ["UNLOT lee voo-new", "LOT lee twin joint VOO 2026-09-01 40.25 1610"]
  expect propose_after(requests, terms).sold() == "voo-old 30"
}

test "the adviser's own sales are exact, and count toward the amount and the mix" {
  var terms = terms_for(10_000)
  terms.fixed["voo-old"] = 60.5
  expect propose_after([], terms).sold() == "bnd 39, voo-new 20, voo-old 60.5"

  terms.amount = 6_050
  proposal = propose_after([], terms)
  expect proposal.sold() == "voo-old 60.5" and proposal.reasons.get("bnd") == :not_needed
  expect propose_after(["PROTECT lee security:VOO"], terms) fails Rejection {
    code: :restricted,
    ..,
  }

  expect propose_after(["UNLOT lee voo-old"], terms) fails Rejection { code: :missing, .. }
}

test "cheaper shares that are ranked ahead of a large one are sold even when it alone would do" {
  var desk = desk_for("a", [
    "SECURITY a D stocks",
    "LOT a x joint X 2020-03-02 99 9000",
    "LOT a d joint D 2020-03-02 1 10000",
  ])
  desk.begin("a")
  expect desk.sales_after(["PRICE D 15000", "RAISE 10000"]) == ["d 1", "x 99"]
  expect desk.summary().contains(" proceeds=24900.00 ")

  expect desk.sales_after(["KEEP lot:x"]) == ["d 1"]
  expect desk.summary().contains(" proceeds=15000.00 ")

  expect desk.sales_after(["UNKEEP lot:x", "SELL d 1"]) == ["d 1"]
  expect desk.summary().contains(" proceeds=15000.00 ")
  expect desk.send("REASONS d") == "OK 1\nlot=x class=stocks action=hold reason=not-needed"
}

test "a lot that's dated after the sale counts in the mix, though it can't be sold" {
  var desk = desk_for("c", [
    "LOT c x joint X 2020-03-02 100 5000",
    "LOT c b joint B 2020-03-02 200 5000",
    "LOT c z joint X 2027-06-01 1000 100000",
  ])
  desk.begin("c")
  expect desk.sales_after(["TARGET stocks:50 bonds:50", "RAISE 10000"]) == ["x 100"]
  expect desk.send("PROPOSE").ends_with(" before=91.67 after=90.91 worth_after=100000.00")
  expect desk.send("REASONS") == """
    OK 3
    lot=b class=bonds action=hold reason=mix
    lot=x class=stocks action=sell reason=least-gain rank=1
    lot=z class=stocks action=hold reason=unbought
    """
}

test "a worthless lot isn't sold" {
  var terms = terms_for(20_000)
  terms.prices["BND"] = 0
  proposal = propose_after([], terms)
  expect proposal.sold() == "voo-new 40, voo-old 100" and proposal.reasons.get("bnd") == :worthless
}

test "a household that's worth too much to add up is refused" {
  var terms = terms_for(1)
  terms.prices["VOO"] = 10_000_000
  expect propose_after(["LOT lee huge joint VOO 2020-01-01 100000000 1"], terms) fails Rejection {
    code: :range,
    ..,
  }
}
