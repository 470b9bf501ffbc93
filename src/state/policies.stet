// Households, and each one's waiting period and protections.
part of state

pub fn State.policy(self, household: Name) -> Policy {
  @households.get(household) else fail Rejection(:missing, "household={household}")
}

pub fn State.check_household(self, household: Name) { _ = @policy(household) }

pub fn State.add_household(edit self, household: Name) {
  if @households.has(household) { fail Rejection(:exists, "household={household}") }
  if @households.size() >= max_households { fail Rejection(:full, "households") }
  @households.insert(household, Policy {})
}

pub spec fn State.waiting_period(self, household: Name) -> WaitingPeriod? {
  @households.row(household)?.waiting
}

pub fn State.set_waiting_period(edit self, household: Name, waiting: WaitingPeriod) {
  @households.put(household, Policy { ..@policy(household), waiting })
}

pub spec fn State.has_protection(self, household: Name, scope: Scope) -> Bool {
  @households.row(household) is some(policy) and policy.protected.has(scope)
}

// A scope has to cover some lot, or a misspelled name would seem to protect what it doesn't.
pub fn State.protect(edit self, household: Name, scope: Scope) {
  covers_a_lot = @lots.all().under(household).any(row => scope.covers(row.key().1, row.value()))
  if not covers_a_lot { fail Rejection(:missing, "scope={scope}") }

  var policy = @policy(household)
  policy.protected.add(scope)
  if policy.protected.size > scopes.max_scopes { fail Rejection(:full, "scopes") }
  @households.put(household, policy)
}

pub fn State.unprotect(edit self, household: Name, scope: Scope) {
  var policy = @policy(household)
  if not policy.protected.has(scope) { fail Rejection(:missing, "scope={scope}") }
  policy.protected.retain(other => other != scope)
  @households.put(household, policy)
}
