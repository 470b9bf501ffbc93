// A household's securities, and the groups that relate them.
part of state

fn State.group_of(self, household: Name, symbol: Symbol) -> Symbol {
  claim result == listed_group(symbol, @securities.row((household, symbol)))

  @securities.get((household, symbol))?.group else symbol
}

fn State.check_security(self, household: Name, symbol: Symbol) {
  if not @securities.has((household, symbol)) { fail Rejection(:missing, "security={symbol}") }
}

// The group's name is the symbol of a listed security that isn't in it.
pub spec fn State.is_misnamed(self, household: Name, group: Symbol) -> Bool {
  @securities.row((household, group)) is some(namesake) and namesake.group != group
}

// With no group, a security keeps the one that it has, and a new one gets its own symbol.
pub fn State.set_security(edit self, household: Name, symbol: Symbol, class: Name, group: Symbol?) {
  present = @group_of(household, symbol)
  if group is some(given) and given != symbol and given != present {
    @check_new_group(household, symbol, given)
  }

  @securities.put((household, symbol), Security { class, group: group else present })
  if @securities.count_under(household) > max_securities { fail Rejection(:full, "securities") }
}

// A group that was named after a security outside it would seem to relate what it doesn't.
fn State.check_new_group(self, household: Name, symbol: Symbol, group: Symbol) {
  claim succeeds
    == (not @is_misnamed(household, group) and every key: (Name, Symbol) {
      key.0 != household or key.1 == symbol or @securities.row(key)?.group != symbol
    })

  if @securities.get((household, group)) is some(namesake) and namesake.group != group {
    fail Rejection(:exists, "security={group} group={namesake.group}")
  }

  for row in @securities.all().under(household) {
    other = row.key().1
    if row.value().group == symbol and other != symbol {
      fail Rejection(:exists, "security={other} group={symbol}")
    }
  }
}
