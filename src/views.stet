// The lines of replies. Each is a list of `field=value`, and no value has a space in it.
import ./accounts { Shelter }
import ./amounts { Money, Percentage, Quantity }
import ./households { Policy, Purchase, Security }
import ./lots { Lot, Sale, Totals }
import ./names { Name, Symbol }
import ./planner { Proposal, Reason }
import ./plans { Plan }
import ./taxes { Rates }
import ./terms { Basis }

pub fn policy(policy: Policy, rates: Rates?, sheltered: Map<Name, Shelter>) -> List<Text> {
  waiting = "waiting_days={policy.waiting.days} applies_to={policy.waiting.applies_to.name}"
  var lines = [waiting] + policy.protected.map(scope => "protected={scope}")
  if rates is some(Rates { short, long, withdrawal }) {
    lines.push("short_rate={short} long_rate={long} withdrawal_rate={withdrawal}")
  }

  lines + sheltered.map((account, kind) => "account={account} kind={kind.name}")
}

pub fn security(symbol: Symbol, listed: Security) -> Text {
  "security={symbol} class={listed.class} group={listed.group}"
}

pub fn lot(name: Name, held: Lot) -> Text {
  "lot={name} account={held.account} security={held.symbol} bought={held.bought} "
    + "shares={count(held.shares)} cost={held.cost} "
    + "shares_left={count(held.shares_left())} cost_left={held.cost_left()}"
}

pub fn purchase(name: Name, planned: Purchase) -> Text {
  "purchase={name} account={planned.account} security={planned.symbol} date={planned.day} "
    + "adviser={planned.adviser}"
}

// The first line has the cash, the gains and the tax, and each of the others has one class of the
// mix.
pub fn proposal(proposed: Proposal) -> List<Text> {
  sums = lots.totals(proposed.sales.values())
  shortfall = proposed.shortfall()
  worth_before = proposed.mix.sum(row => row.before)
  worth_after = proposed.mix.sum(row => row.after)
  classes = proposed.mix.map(row => {
    "class={row.class} target={row.target} before={percent(row.before, worth_before)} "
      + "after={percent(row.after, worth_after)} worth_after={row.after}"
  })

  ["amount={proposed.amount} shortfall={shortfall} {totals(sums, proposed.tax, proposed.basis)}"]
    + classes
}

pub fn sale(name: Name, sold: Sale) -> Text {
  "lot={name} shares={count(sold.shares)} price={sold.price} proceeds={sold.proceeds} "
    + "cost={sold.cost} gain={sold.gain()} term={sold.term.name}"
}

pub fn reason(name: Name, class: Name, why: Reason) -> Text {
  decision = match why {
    :fixed => "action=sell reason=fixed"
    :used_first => "action=sell reason=used-first"
    :least_gain(rank) => "action=sell reason=least-gain rank={rank}"
    :more_gain(rank) => "action=hold reason=more-gain rank={rank}"
    :mix => "action=hold reason=mix"
    :not_needed => "action=hold reason=not-needed"
    :dear => "action=hold reason=dear"
    :sheltered => "action=hold reason=sheltered"
    :worthless => "action=hold reason=worthless"
    :restricted(obstacle) => "action=hold {obstacle.describe()}"
  }

  "lot={name} class={class} {decision}"
}

pub fn plan(name: Name, committed: Plan) -> Text {
  "plan={name} date={committed.day} adviser={committed.adviser} amount={committed.amount} "
    + totals(committed.totals, committed.tax, committed.basis)
}

fn totals(sums: Totals, tax: Money?, basis: Basis) -> Text {
  gains = "sales={sums.sales} proceeds={sums.proceeds} cost={sums.cost} "
    + "short_term_gain={sums.short_term_gain} long_term_gain={sums.long_term_gain}"
  due = tax else return gains
  "{gains} tax={due} net={sums.proceeds - due} raise={basis.name}"
}

// Each class is 0% of a household that holds nothing.
fn percent(portion: Money, whole: Money) -> Percentage {
  if whole == 0 { return 0 }
  Percentage(100).mul_div(portion.units, whole.units, :half_up)
    else panic("a part is no more than the whole")
}

fn count(shares: Quantity) -> Text { shares.text().without_trailing_zeros() }
