// The requests and offers that are matched, and the rule for whether two of them match.
part of matchmaker

// A request or an offer. One type serves for both, so that either can ask.
pub data Party {
  // Matching ignores this. But an offer holds a placed request by its name, so different requests
  // need different names.
  name: Text,
  attributes: Attributes = Map(),
  conditions: Set<Condition> = Set(),
  preferences: List<Preference> = [],
  marks: Set<Text> = Set(),
  tolerations: Set<Text> = Set(),
  stock: Stock = Stock(),
  // What it uses of a partner's stock.
  usage: Amounts = Map(),
}

pub data Preference { condition: Condition, weight: Int }

pub fn Party.new(name: Str) -> Party {
  claim result.name == name and result.attributes.is_empty() and result.preferences.is_empty()
  claim result.conditions.is_empty() and result.marks.is_empty() and result.tolerations.is_empty()
  claim result.usage.is_empty() and every resource: Text { result.stock.total(resource) == 0 }
  claim every held: Text { not result.stock.holds(held) }

  Party { name }
}

// Gives an attribute a value, in place of any that it had.
pub fn Party.set(edit self, name: Str, value: any ToValue) {
  claim @attributes.get(name) == value.to_value()
  claim every other: Text {
    other == name or @attributes.get(other) == (old @attributes).get(other)
  }

  claim identical(self, Party { ..old self, attributes: @attributes })

  @attributes[name] = value.to_value()
}

// Adds a condition that every partner has to meet.
pub fn Party.need(edit self, take condition: Condition) {
  claim has_added(@conditions, old @conditions, old condition)
  claim identical(self, Party { ..old self, conditions: @conditions })

  @conditions.put(condition)
}

// Adds the weight to the score of each partner that meets the condition. A negative weight moves
// those partners down the list, but never off it.
pub fn Party.prefer(edit self, take condition: Condition, weight: Int = 1) {
  claim @preferences == old @preferences + [Preference { condition: old condition, weight }]
  claim identical(self, Party { ..old self, preferences: @preferences })

  @preferences.push(Preference { condition, weight })
}

// Adds a warning mark, which every partner has to tolerate by name.
pub fn Party.mark(edit self, mark: Str) {
  claim has_added(@marks, old @marks, mark)
  claim identical(self, Party { ..old self, marks: @marks })

  @marks.add(mark)
}

pub fn Party.tolerate(edit self, mark: Str) {
  claim has_added(@tolerations, old @tolerations, mark)
  claim identical(self, Party { ..old self, tolerations: @tolerations })

  @tolerations.add(mark)
}

// A new key goes last, and one that's stated again keeps its place.
pub spec fn has_added<K: Key + Copy>(after: Set<K>, before: Set<K>, key: K) -> Bool {
  after.keys() == if before.has(key) { before.keys() } else { before.keys() + [key] }
}

// Whether each party meets the other's conditions, tolerates the other's marks and has room for all
// that the other uses.
pub fn is_match(a: Party, b: Party) -> Bool {
  claim result == are_partners(a, b)

  have_room(a, b) and a.accepts(b) and b.accepts(a)
}

fn Party.accepts(self, other: Party) -> Bool {
  @tolerations.has_all(other.marks)
    and @conditions.all(condition => condition.holds(@attributes, other.attributes))
}

// What it means for two parties to match, for the claims.
pub spec fn are_partners(a: Party, b: Party) -> Bool {
  accept_each_other(a, b) and fits(a.usage, b.stock) and fits(b.usage, a.stock)
}

pub spec fn accept_each_other(a: Party, b: Party) -> Bool {
  (every condition in a.conditions { is_met(condition, a.attributes, b.attributes) })
    and (every condition in b.conditions { is_met(condition, b.attributes, a.attributes) })
    and (every mark in a.marks { b.tolerations.has(mark) })
    and (every mark in b.marks { a.tolerations.has(mark) })
}
