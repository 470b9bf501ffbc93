// The plain model's rules for choosing sales. It judges the server's choice, and makes none itself.
import ./books { Class, Held, Holding, Kind, Slot }
import ./drafts { ModelDraft, ModelSale, raised_by }

// Judges the sales that were proposed for a gross amount.
pub fn expect_well_chosen(draft: ModelDraft, sales: [ModelSale]) {
  expect sales.all(sale => sale.quarters > 0 and draft.can_sell(sale.slot, sale.quarters))

  Breakdown { own, whole, chosen, needed } = draft.break_down(sales)
  expect Map.of(own, sale => (sale.slot, sale.quarters)) == draft.terms.fixed
  expect whole.size == draft.used_first().size and whole.all(sale => sale.quarters == sale.lot.left)
  expect chosen.all(sale => is_among(sale.slot, draft.choices()))
  draft.expect_enough(chosen, needed)
  draft.expect_nearest_mix(own + whole, chosen, needed)
  draft.expect_least_gain_first(chosen)
}

// A proposal's sales, by how they came to be made.
data Breakdown {
  own: List<ModelSale>,     // the adviser's
  whole: List<ModelSale>,   // from the kinds of account that are used up first
  chosen: List<ModelSale>,  // the rest
  needed: Int,              // what the rest have to raise
}

fn ModelDraft.break_down(self, sales: [ModelSale]) -> Breakdown {
  fixed = @terms.fixed
  used_first = @used_first()
  own = sales.filter(sale => fixed.has(sale.slot))
  whole = sales.filter(sale => is_among(sale.slot, used_first))
  chosen = sales.filter(sale => not fixed.has(sale.slot) and not is_among(sale.slot, used_first))
  Breakdown { own, whole, chosen, needed: max(@terms.cents - raised_by(own + whole), 0) }
}

// It raises what's needed whenever that's possible, in whole shares, and no class's last share
// could be spared.
fn ModelDraft.expect_enough(self, chosen: [ModelSale], needed: Int) {
  expect chosen.all(sale => sale.quarters % 4 == 0 or sale.quarters == sale.lot.left)
  due = min(needed, worth_of(@available()) - worth_of(@used_first()))
  expect due <= raised_by(chosen)
  for class in Class.all {
    in_class = chosen.filter(sale => @class_of(sale.lot) == class)
    last = in_class.max_by(sale => @rank(sale.slot)) else continue
    expect raised_by(chosen) - last.proceeds() + last.lot.worth((last.quarters - 1) / 4 * 4) < due
  }
}

// No lot is sold while one in its class with less tax, or then less gain, for each dollar has
// shares to spare.
fn ModelDraft.expect_least_gain_first(self, chosen: [ModelSale]) {
  for ModelSale { lot: sold, .. } in chosen {
    for (slot, other) in @choices() {
      has_spare = not chosen.any(sale => sale.slot == slot and sale.quarters == other.left)
      if has_spare and @class_of(other) == @class_of(sold) {
        expect @lead(sold.holding, other.holding) >= (0, 0)
      }
    }
  }
}

// ## The lots to choose from

// The lots that the server could choose.
fn ModelDraft.available(self) -> List<(Slot, Held)> {
  @books.lots
    .map((slot, lot) => (slot, lot))
    .filter(((slot, _)) => @can_sell(slot, 1) and not @terms.fixed.has(slot))
}

fn ModelDraft.needed(self) -> Int {
  @terms.cents - @terms.fixed.map((slot, quarters) => @books.lot(slot).worth(quarters)).sum()
}

// The available lots that aren't dear when this much cash is needed. A share is four quarters.
fn ModelDraft.cheap_lots(self, needed: Int) -> List<(Slot, Held)> {
  @available().filter(((_, lot)) => lot.worth(min(lot.left, 4)) <= 2 * needed)
}

// These leave out the dear lots if the cheap ones can raise the cash.
fn ModelDraft.candidates(self) -> List<(Slot, Held)> {
  needed = @needed()
  cheap = @cheap_lots(needed)
  if 0 < needed <= worth_of(cheap) { cheap } else { @available() }
}

// Returns the lots that are sold whole, and those that the server then chooses among.
fn ModelDraft.by_kind(self) -> (List<(Slot, Held)>, List<(Slot, Held)>) {
  candidates = @candidates()
  kinds = Kind.all
    .map(kind => candidates.filter(((_, lot)) => @books.kind_of(lot.holding.account) == kind))
    .filter(lots => not lots.is_empty())
  var used_first = List<(Slot, Held)>(), needed = @needed()
  for i, lots in kinds {
    worth = worth_of(lots)
    if worth >= needed or i == kinds.size - 1 { return (used_first, lots) }
    used_first.extend(lots)
    needed -= worth
  }

  ([], [])
}

fn ModelDraft.used_first(self) -> List<(Slot, Held)> { @by_kind().0 }

fn ModelDraft.choices(self) -> List<(Slot, Held)> { @by_kind().1 }

fn worth_of(lots: [(Slot, Held)]) -> Int { lots.sum(((_, lot)) => lot.worth(lot.left)) }

fn is_among(slot: Slot, lots: [(Slot, Held)]) -> Bool { lots.any(lot => lot.0 == slot) }

fn ModelDraft.lead(self, lot: Holding, other: Holding) -> (Int, Int) {
  (@books.tax_lead(@day, lot, other), lot.cost_lead(other))
}

// A lot's place among its class's choices.
fn ModelDraft.rank(self, slot: Slot) -> Int {
  lot = @books.lot(slot).holding
  @choices().count(((other_slot, Held { holding: other, .. })) => {
    @books.class_of(other.ticker) == @books.class_of(lot.ticker)
      and (@lead(lot, other), other.bought.offset, other_slot) <= ((0, 0), lot.bought.offset, slot)
  })
}

// ## The mix

// What each of a class's shares would raise, in the order that they'd be sold.
fn ModelDraft.shares_of(self, class: Class) -> List<Int> {
  var raises = List<Int>()
  for (_, lot) in @choices().sorted_by(choice => @rank(choice.0)) {
    if @class_of(lot) != class { continue }
    for sold in 0..lot.left by 4 {
      raises.push(lot.worth(min(sold + 4, lot.left)) - lot.worth(sold))
    }
  }

  raises
}

data ModelClass { name: Class, excess: Int, unsold: List<Int>, given: Int = 0 }

// How far the class would be over its target, halfway through selling its next share.
fn ModelClass.midway(self) -> Int? { @excess - @given - books.rounded(try @unsold.first(), 2) }

// Raises the cash a share at a time, each from the classes that are then furthest over their
// targets. The server may sell only those shares.
fn ModelDraft.expect_nearest_mix(self, settled: [ModelSale], chosen: [ModelSale], needed: Int) {
  lots = @books.lots.values()
  worth_after = max(lots.sum(lot => lot.worth(lot.left)) - @terms.cents, 0)
  var classes = @whole_target().map((name, percent) => ModelClass {
    name,
    excess: @worth_in(name) - @raised_in(settled, name) - books.rounded(worth_after * percent, 100),
    unsold: @shares_of(name),
  })

  while classes.sum(class => class.given) < needed {
    furthest = classes.filter_map(class => class.midway()).max() else break
    for edit class in classes {
      if class.midway() == furthest { class.given += class.unsold.remove(0) }
    }
  }

  for class in classes { expect @raised_in(chosen, class.name) <= class.given }
}

// ## Net amounts

// Returns the amount to try after these sales have left too little of a net amount.
pub fn next_try(draft: ModelDraft, sales: [ModelSale]) -> Int {
  due = draft.terms.cents + (draft.tax(sales) else panic("there are rates"))
  draft.stops(due).filter(stop => raised_by(sales) < stop < due).min() else due
}

fn ModelDraft.stops(self, due: Int) -> List<Int> {
  own = @terms.cents - @needed()
  cheap = @cheap_lots(due - own)
  taxable = cheap.filter(((_, lot)) => @books.kind_of(lot.holding.account) == :taxable)
  not_exempt = cheap.filter(((_, lot)) => @books.kind_of(lot.holding.account) != :exempt)
  [own + worth_of(taxable), own + worth_of(not_exempt), own + worth_of(cheap)]
}

// ## Reasons

// `reason` is the word that REASONS has for it.
pub data Decision { is_sold: Bool, reason: Text, rank: Int? = none }

// Says why a lot that has shares left is among these sales, or isn't.
pub fn decision(draft: ModelDraft, sales: [ModelSale], slot: Slot) -> Decision {
  Breakdown { chosen, needed, .. } = draft.break_down(sales)
  if draft.terms.fixed.has(slot) { return sell("fixed") }
  if draft.books.obstacle(slot, draft.day, draft.terms.kept) is some(word) { return hold(word) }
  if needed == 0 { return hold("not-needed") }
  if not is_among(slot, draft.candidates()) { return hold("dear") }
  if is_among(slot, draft.used_first()) { return sell("used-first") }
  if not is_among(slot, draft.choices()) { return hold("sheltered") }
  if draft.raised_in(chosen, draft.class_of(draft.books.lot(slot))) == 0 { return hold("mix") }

  is_sold = chosen.any(sale => sale.slot == slot)
  Decision {
    is_sold,
    reason: if is_sold { "least-gain" } else { "more-gain" },
    rank: draft.rank(slot),
  }
}

fn sell(reason: Str) -> Decision { Decision { is_sold: true, reason } }
fn hold(reason: Str) -> Decision { Decision { is_sold: false, reason } }
