// The requests and offers that are matched, and the rule for whether two of them match.
part of matchmaker

// A request or an offer. One type serves for both, so that either can ask.
pub data Party {
  // This is only a label for the caller. Conditions can't see it, and it needn't be unique.
  name: Text,
  attributes: Attributes = Map(),
  conditions: Set<Condition> = Set(),
  preferences: List<Preference> = [],
  marks: Set<Text> = Set(),
  tolerations: Set<Text> = Set(),
}

pub data Preference { condition: Condition, weight: Int }

pub fn Party.new(name: Str) -> Party { Party { name } }

// Gives an attribute a value, in place of any that it had.
pub fn Party.set(edit self, name: Str, value: any ToValue) { @attributes[name] = value.to_value() }

// Adds a condition that every partner has to meet.
pub fn Party.need(edit self, take condition: Condition) { @conditions.put(condition) }

// Adds the weight to the score of each partner that meets the condition. A negative weight moves
// those partners down the list, but never off it.
pub fn Party.prefer(edit self, take condition: Condition, weight: Int = 1) {
  @preferences.push(Preference { condition, weight })
}

// Adds a warning mark, which every partner has to tolerate by name.
pub fn Party.mark(edit self, mark: Str) { @marks.add(mark) }

pub fn Party.tolerate(edit self, mark: Str) { @tolerations.add(mark) }

// Whether each party meets the other's conditions and tolerates the other's marks.
pub fn is_match(a: Party, b: Party) -> Bool {
  claim result == are_partners(a, b)

  a.accepts(b) and b.accepts(a)
}

fn Party.accepts(self, other: Party) -> Bool {
  @tolerations.has_all(other.marks)
    and @conditions.all(condition => condition.holds(@attributes, other.attributes))
}

// What it means for two parties to match, for the claims.
pub spec fn are_partners(a: Party, b: Party) -> Bool {
  (every condition in a.conditions { is_met(condition, a.attributes, b.attributes) })
    and (every condition in b.conditions { is_met(condition, b.attributes, a.attributes) })
    and (every mark in a.marks { b.tolerations.has(mark) })
    and (every mark in b.marks { a.tolerations.has(mark) })
}
