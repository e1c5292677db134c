// A party's stock of named resources, and who holds how much of it. This is a module of its own, so
// that nothing else can write the amounts.

import ./quoting { quoted }

pub type Amount = Int where it >= 0

// Amounts by the name of their resource. One that isn't listed is 0.
pub type Amounts = Map<Text, Amount>

pub type Stock { supplies: Map<Text, Supply> = Map(), holdings: Map<Text, Amounts> = Map() }
  // Nothing is lost or counted twice. What's left is never negative, so nothing is overdrawn.
  claim every resource: Text {
    taken_in_all(@holdings, resource) + supply_of(@supplies, resource).left
      == supply_of(@supplies, resource).total
  }

pub Stock is Equal

// `left` is kept so that looking for room doesn't have to add up the holdings.
data Supply { total: Amount = 0, left: Amount = 0 }

internal fn Stock.new() -> Stock {
  claim every resource: Text { result.total(resource) == 0 }
  claim every name: Text { not result.holds(name) }

  Stock {}
}

pub fn Stock.total(self, resource: Str) -> Amount { @supplies.get(resource)?.total else 0 }

pub fn Stock.left(self, resource: Str) -> Amount { @supplies.get(resource)?.left else 0 }

// How much of the resource all the names have taken.
pub fn Stock.held(self, resource: Str) -> Amount {
  claim result == taken_in_all(@holdings, resource)

  @total(resource) - @left(resource)
}

pub fn Stock.holds(self, name: Str) -> Bool { @holdings.has(name) }

// A release may change their order.
pub fn Stock.held_names(self) -> List<Text> {
  claim every name: Text { result.has(name) == @holds(name) }
  claim result.all_distinct(name => name)

  @holdings.keys()
}

// Returns what the name took, or none if it isn't held.
pub fn Stock.taken_by(self, name: Str) -> read Amounts? { @holdings.get(name) }

// Whether the name is held, and took just these amounts. One that isn't listed counts as 0.
internal fn Stock.holds_exactly(self, name: Str, usage: Amounts) -> Bool {
  taken = @holdings.get(name) else return false
  usage.all((resource, amount) => amount == (taken.get(resource) else 0))
    and taken.all((resource, amount) => amount == 0 or usage.has(resource))
}

internal fn Stock.has_room_for(self, usage: Amounts) -> Bool {
  usage.all((resource, amount) => amount <= @left(resource))
}

internal fn Stock.has_room_when_empty_for(self, usage: Amounts) -> Bool {
  usage.all((resource, amount) => amount <= @total(resource))
}

internal fn Stock.set_total(edit self, resource: Str, total: Amount) {
  proved require total >= @held(resource)
  claim every other: Text {
    @total(other) == if other == resource { total } else { (old self).total(other) }
  }

  claim identical(@holdings, old @holdings)

  @supplies[resource] = Supply { total, left: total - @held(resource) }
}

internal fn Stock.hold(edit self, name: Str, usage: Amounts) {
  proved require not @holds(name), @has_room_for(usage)
  claim has_taken(self, old self, name, usage)

  for resource, amount in usage {
    invariant every other: Text {
      taken = if _rest.has(other) { 0 } else { amount_of(usage, other) }
      supply_of(@supplies, other).total == supply_of(old @supplies, other).total
        and supply_of(@supplies, other).left == supply_of(old @supplies, other).left - taken
    }

    if amount > 0 { @supplies[resource].left -= amount }
  }

  @holdings[name] = usage
}

// Returns whether the name was held.
internal fn Stock.release(edit self, name: Str) -> Bool {
  claim result == (old self).holds(name)
  claim has_released(self, old self, name)

  taken = @holdings.swap_remove(name) else return false
  prove every resource: Text {
    taken_in_all(@holdings, resource) + amount_of(taken, resource)
      == taken_in_all(old @holdings, resource)
  }

  for resource, amount in taken {
    invariant every other: Text {
      returned = if _rest.has(other) { 0 } else { amount_of(taken, other) }
      supply_of(@supplies, other).total == supply_of(old @supplies, other).total
        and supply_of(@supplies, other).left == supply_of(old @supplies, other).left + returned
    }

    if amount > 0 { @supplies[resource].left += amount }
  }

  true
}

// This lets a caller print a stock, with its names quoted as text values are.
pub Stock is Shown {
  fn text(self) -> Text {
    totals = shown_map(@supplies, supply => "{supply.total}")
    holdings = shown_map(@holdings, taken => shown_map(taken, amount => "{amount}"))
    "Stock \{ totals: {totals}, holdings: {holdings} }"
  }
}

// This is how a Map prints itself, except that a Map leaves hidden characters in its keys.
fn shown_map<V>(map: Map<Text, V>, shown_value: fn(V) -> Text) -> Text {
  if map.is_empty() { return "Map \{}" }

  entries = map.map((name, value) => "{quoted(name)}: {shown_value(value)}")
  "Map \{ {entries.join(", ")} }"
}

// The claims above are written in terms of these definitions.

pub spec fn amount_of(amounts: Amounts, resource: Str) -> Int { amounts.get(resource) else 0 }

spec fn supply_of(supplies: Map<Text, Supply>, resource: Str) -> Supply {
  supplies.get(resource) else Supply {}
}

spec fn taken_in_all(holdings: Map<Text, Amounts>, resource: Str) -> Int {
  holdings.values().sum(taken => amount_of(taken, resource))
}

// Whether the only difference is that `after` also holds this name, with these amounts.
pub spec fn has_taken(after: Stock, before: Stock, name: Str, taken: Amounts) -> Bool {
  not before.holds(name)
    and (after.taken_by(name) is some(held) and identical(held, taken))
    and (every other: Text {
      other == name or identical(after.taken_by(other), before.taken_by(other))
    })
    and every resource: Text {
      after.total(resource) == before.total(resource)
        and after.left(resource) == before.left(resource) - amount_of(taken, resource)
    }
}

// Releasing a name undoes taking it.
pub spec fn has_released(after: Stock, before: Stock, name: Str) -> Bool {
  taken = before.taken_by(name) else return identical(after, before)
  has_taken(before, after, name, taken)
}

internal proof fn Stock.is_all_left_when_empty(self) {
  require every name: Text { not @holds(name) }
  claim every resource: Text { @left(resource) == @total(resource) }

  prove @holdings.is_empty() by { cases @holdings.size > 0 and @holds(@holdings.key_at(0)) }
}
