// The lines of replies. Each is a list of `field=value`, and no value has a space in it.
import ./amounts { Quantity }
import ./households { Policy, Purchase, Security }
import ./lots { Lot }
import ./names { Name, Symbol }

pub fn policy(policy: Policy) -> List<Text> {
  waiting = "waiting_days={policy.waiting.days} applies_to={policy.waiting.applies_to.name}"
  [waiting] + policy.protected.map(scope => "protected={scope}")
}

pub fn security(symbol: Symbol, listed: Security) -> Text {
  "security={symbol} class={listed.class} group={listed.group}"
}

pub fn lot(name: Name, held: Lot) -> Text {
  "lot={name} account={held.account} security={held.symbol} bought={held.bought} "
    + "shares={count(held.shares)} cost={held.cost} "
    + "shares_left={count(held.shares_left())} cost_left={held.cost_left()}"
}

pub fn purchase(name: Name, planned: Purchase) -> Text {
  "purchase={name} account={planned.account} security={planned.symbol} date={planned.day} "
    + "adviser={planned.adviser}"
}

fn count(shares: Quantity) -> Text { shares.text().without_trailing_zeros() }
