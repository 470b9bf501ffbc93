// The plain model's sales and drafts: what a sale raises, and what each revision does to a draft.
import ./books { Account, Books, Class, Cover, Day, Held, Kind, Quarters, Slot, Ticker }

// ## Sales

// `lot` is as it was before the sale.
pub data ModelSale { slot: Slot, lot: Held, kind: Kind, day: Day, quarters: Int }

pub fn ModelSale.proceeds(self) -> Int { @lot.worth(@quarters) }

pub fn ModelSale.cost(self) -> Int { @lot.cost(@quarters) }

pub fn ModelSale.gain(self) -> Int { @proceeds() - @cost() }

pub fn ModelSale.term(self) -> Text {
  if @kind != :taxable { return @kind.name }
  if @lot.holding.is_long(@day) { "long" } else { "short" }
}

pub fn raised_by(sales: [ModelSale]) -> Int { sales.sum(sale => sale.proceeds()) }

pub fn gain_in(sales: [ModelSale], term: Str) -> Int {
  sales.filter(sale => sale.term() == term).sum(sale => sale.gain())
}

pub fn tax_on(sales: [ModelSale], day: Day, records: Books, committed: [ModelSale]) -> Int? {
  rates = try records.rates
  earlier = committed.filter(sale => sale.day.year() == day.year())
  both = earlier + sales
  added = rates.tax_on(gain_in(both, "short"), gain_in(both, "long"))
    - rates.tax_on(gain_in(earlier, "short"), gain_in(earlier, "long"))
  withdrawn = raised_by(sales.filter(sale => sale.kind == :deferred))
  books.rounded(max(added, 0) + withdrawn * rates.withdrawal, 10_000)
}

// ## Drafts

pub data ModelTerms {
  cents: Int,
  is_net: Bool = false,
  target: Map<Class, Int> = Map(),  // in percent
  kept: Set<Cover> = Set(),
  fixed: Map<Slot, Int> = Map(),
}

pub data ModelDraft {
  books: Books,                            // as they were at BEGIN or REFRESH
  committed: List<ModelSale>,              // by then
  renames: List<(Account, Account)> = [],  // since then
  day: Day,
  terms: ModelTerms,
  savepoints: List<(Mark, ModelTerms)> = [],
  sales: List<ModelSale>? = none,
}

pub fn ModelDraft.tax(self, sales: [ModelSale]) -> Int? { tax_on(sales, @day, @books, @committed) }

pub fn ModelDraft.shortfall(self, sales: [ModelSale]) -> Int {
  deducted = if @terms.is_net { @tax(sales) else panic("there are rates") } else { 0 }
  max(@terms.cents - (raised_by(sales) - deducted), 0)
}

pub fn ModelDraft.can_sell(self, slot: Slot, quarters: Int) -> Bool {
  @books.lots.get(slot) is some(lot)
    and quarters <= lot.left
    and @books.may_sell(slot, @day, @terms.kept)
}

pub fn ModelDraft.can_sell_fixed(self) -> Bool {
  @terms.fixed.all((slot, quarters) => @can_sell(slot, quarters))
}

pub fn ModelDraft.class_of(self, lot: Held) -> Class { @books.class_of(lot.holding.ticker) }

pub fn ModelDraft.raised_in(self, sales: [ModelSale], class: Class) -> Int {
  raised_by(sales.filter(sale => @class_of(sale.lot) == class))
}

pub fn ModelDraft.worth_in(self, class: Class) -> Int {
  @books.lots.values().filter(lot => @class_of(lot) == class).sum(lot => lot.worth(lot.left))
}

// The percent for each class that's held or named. One that the target leaves out has 0.
pub fn ModelDraft.whole_target(self) -> Map<Class, Int> {
  classes = Class.all.filter(class => @terms.target.has(class) or @worth_in(class) > 0)
  Map.of(classes, class => (class, @terms.target.get(class) else 0))
}

pub fn ModelDraft.knew_by_another_name(self, account: Account) -> Bool {
  (was, _) = @accounts_now().last_where(((_, now)) => now == account) else return false
  was != account
}

// Each account that the draft knew, with its present name. The latest to be renamed is last.
fn ModelDraft.accounts_now(self) -> List<(Account, Account)> {
  known = Account.all.filter(account => {
    @books.is_in_use(account) or @terms.kept.any(cover => cover.names(account))
  })

  var accounts = known.map(account => (account, account))
  for (from, to) in @renames {
    at = accounts.find_last_where(((_, now)) => now == from) else continue
    (was, _) = accounts.remove(at)
    accounts.push((was, to))
  }

  accounts
}

// ## Revisions

pub type Count = Int where 1 <= it <= 40

pub type Mark = x | y  // a savepoint's name

pub type Revision =
  | raise(cents: u16)
  | raise_net(cents: u16)
  | target(stocks: Count)
  | keep(Cover)
  | unkeep(Cover)
  | sell(Slot, Quarters)
  | unsell(Slot)
  | savepoint(Mark)
  | rollback(Mark)
  | release(Mark)
  | refresh

// It names the classes that A, C and D are now in, so it may leave out B's.
pub fn target_for(records: Books, stocks: Int) -> Map<Class, Int> {
  var target = Map<Class, Int>()
  for (ticker, percent) in [(Ticker.a, 2 * stocks), (Ticker.c, 80 - 2 * stocks), (Ticker.d, 20)] {
    target.get_or_insert(records.class_of(ticker), 0) += percent
  }

  target
}

// Returns none if the revision has to be refused.
pub fn ModelDraft.revised(
  self,
  revision: Revision,
  latest: Books,
  committed: [ModelSale],
) -> ModelDraft? {
  var draft = copy self
  match revision {
    :raise(cents) => draft.terms = ModelTerms { ..@terms, cents, is_net: false }
    :raise_net(cents) => draft.terms = ModelTerms { ..@terms, cents, is_net: true }
    :target(stocks) => draft.terms.target = target_for(@books, stocks)
    :keep(cover) => {
      if not @books.has_lot_in(cover) { return none }
      draft.terms.kept.add(cover)
    }
    :unkeep(cover) => if not draft.terms.kept.swap_remove(cover) { return none }
    :sell(slot, quarters) => {
      if not @can_sell(slot, quarters) { return none }
      draft.terms.fixed[slot] = quarters
    }
    :unsell(slot) => _ = try draft.terms.fixed.swap_remove(slot)
    :savepoint(mark) => {
      if @place_of(mark) is not none { return none }
      draft.savepoints.push((mark, @terms))
    }
    :rollback(mark) => {
      place = try @place_of(mark)
      draft.terms = @savepoints[place].1
      draft.savepoints.truncate(place + 1)
    }
    :release(mark) => draft.savepoints.truncate(try @place_of(mark))
    :refresh => {
      for (from, to) in @renames {
        books.rename_covers(edit draft.terms.kept, from, to)
        for edit saved in draft.savepoints { books.rename_covers(edit saved.1.kept, from, to) }
      }

      draft = ModelDraft { ..draft, books: latest, committed, renames: [] }
    }
  }

  if revision is not (:savepoint(_) | :release(_)) { draft.sales = none }
  draft
}

fn ModelDraft.place_of(self, mark: Mark) -> Size? {
  @savepoints.find_where(saved => saved.0 == mark)
}
