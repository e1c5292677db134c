// The demands that keep a pair apart, and what it means to drop one.
part of matchmaker

// One thing that a match depends on. "My" is the asker's, and "their" is a candidate's. A mark is a
// demand that the other side tolerate it, and a use is one that it have room for that resource.
pub type Demand =
  | my_condition(Condition)
  | their_condition(Condition)
  | my_mark(Text)
  | their_mark(Text)
  | my_use(Text)
  | their_use(Text)

// A party can't just need less, so a use can't be dropped.
fn Demand.can_be_dropped(self) -> Bool { self is not :my_use(_) | :their_use(_) }

// Returns every demand that keeps the two apart, so it's empty if they match. Its order breaks ties
// among findings.
pub fn unmet_demands(asker: Party, candidate: Party) -> Set<Demand> {
  claim every demand: Demand { result.has(demand) == blocks(demand, asker, candidate) }
  claim result.is_empty() == are_partners(asker, candidate)
  claim result.keys() == blocking_demands(asker, candidate)

  var unmet = Set<Demand>()
  for condition in asker.conditions {
    invariant unmet.keys()
      == visited(asker.conditions, _rest)
        .map(stated => Demand.my_condition(stated))
        .filter(demand => blocks(demand, asker, candidate))
    invariant every demand: Demand {
      is_checked = demand is :my_condition(asked) and not _rest.has(asked)
      unmet.has(demand) == (is_checked and blocks(demand, asker, candidate))
    }

    if not condition.holds(asker.attributes, candidate.attributes) {
      unmet.put(:my_condition(condition))
    }
  }

  others = other_unmet_demands(asker, candidate)
  spec mine = unmet.keys()
  for demand in others {
    invariant unmet.keys() == mine + visited(others, _rest)
    invariant every other: Demand {
      unmet.has(other) == (blocks(other, asker, candidate) and not _rest.has(other))
    }

    unmet.add(demand)
  }

  proof only_demands_keep_a_pair_apart(asker, candidate)
  unmet
}

// Returns the demands that keep the two apart, other than the asker's conditions.
fn other_unmet_demands(asker: Party, candidate: Party) -> Set<Demand> {
  claim every demand: Demand {
    result.has(demand) == (demand is not :my_condition(_) and blocks(demand, asker, candidate))
  }

  claim result.keys() == other_blocking_demands(asker, candidate)

  var unmet = Set<Demand>()
  for condition in candidate.conditions {
    invariant unmet.keys()
      == visited(candidate.conditions, _rest)
        .map(stated => Demand.their_condition(stated))
        .filter(demand => blocks(demand, asker, candidate))
    invariant every demand: Demand {
      is_checked = demand is :their_condition(asked) and not _rest.has(asked)
      unmet.has(demand) == (is_checked and blocks(demand, asker, candidate))
    }

    if not condition.holds(candidate.attributes, asker.attributes) {
      unmet.put(:their_condition(condition))
    }
  }

  spec after_conditions = unmet.keys()
  for mark in asker.marks {
    invariant unmet.keys()
      == after_conditions
        + visited(asker.marks, _rest)
          .map(stated => Demand.my_mark(stated))
          .filter(demand => blocks(demand, asker, candidate))
    invariant every demand: Demand {
      is_checked =
        demand is :their_condition(_) or (demand is :my_mark(name) and not _rest.has(name))
      unmet.has(demand) == (is_checked and blocks(demand, asker, candidate))
    }

    if not candidate.tolerations.has(mark) { unmet.put(:my_mark(mark)) }
  }

  spec after_my_marks = unmet.keys()
  for mark in candidate.marks {
    invariant unmet.keys()
      == after_my_marks
        + visited(candidate.marks, _rest)
          .map(stated => Demand.their_mark(stated))
          .filter(demand => blocks(demand, asker, candidate))
    invariant every demand: Demand {
      is_checked = demand is :their_condition(_) | :my_mark(_)
        or (demand is :their_mark(name) and not _rest.has(name))
      unmet.has(demand) == (is_checked and blocks(demand, asker, candidate))
    }

    if not asker.tolerations.has(mark) { unmet.put(:their_mark(mark)) }
  }

  spec after_marks = unmet.keys()
  for resource, amount in asker.usage {
    invariant unmet.keys()
      == after_marks
        + asker.usage.keys()
          .first_items(max(asker.usage.size - _rest.size(), 0))
          .map(stated => Demand.my_use(stated))
          .filter(demand => blocks(demand, asker, candidate))
    invariant every demand: Demand {
      is_checked = demand is :their_condition(_) | :my_mark(_) | :their_mark(_)
        or (demand is :my_use(name) and not _rest.has(name))
      unmet.has(demand) == (is_checked and blocks(demand, asker, candidate))
    }

    if amount > candidate.stock.left(resource) { unmet.put(:my_use(resource)) }
  }

  spec after_my_uses = unmet.keys()
  for resource, amount in candidate.usage {
    invariant unmet.keys()
      == after_my_uses
        + candidate.usage.keys()
          .first_items(max(candidate.usage.size - _rest.size(), 0))
          .map(stated => Demand.their_use(stated))
          .filter(demand => blocks(demand, asker, candidate))
    invariant every demand: Demand {
      is_checked = demand is :their_condition(_) | :my_mark(_) | :their_mark(_) | :my_use(_)
        or (demand is :their_use(name) and not _rest.has(name))
      unmet.has(demand) == (is_checked and blocks(demand, asker, candidate))
    }

    if amount > asker.stock.left(resource) { unmet.put(:their_use(resource)) }
  }

  unmet
}

// Drops a demand. If it's the candidates that have to give way, only those that the asker gains do.
// A mark stays where it is, since its warning is still true, and the other side comes to tolerate
// it. Dropping a use changes nothing.
pub fn drop_demand(demand: Demand, edit asker: Party, edit candidates: [Party]) {
  claim candidates.size == old candidates.size

  // This demand no longer keeps a pair apart if one of them gave way. Otherwise every demand does
  // just as it did.
  claim every index, candidate in candidates {
    before = (old candidates)[index]
    is_dropped = demand is :my_condition(_) | :their_mark(_)
      or (not is_use(demand) and blocks_alone(demand, old asker, before))
    every other: Demand {
      blocks(other, asker, candidate)
        == (not (is_dropped and other == demand) and blocks(other, old asker, before))
    }
  }

  // Only the side that has to give way changes, and only in that one respect.
  claim match demand {
    :my_condition(condition) => has_dropped(asker, old asker, condition)
    :their_mark(mark) => has_come_to_tolerate(asker, old asker, mark)
    :their_condition(_) | :my_mark(_) | :my_use(_) | :their_use(_) => identical(asker, old asker)
  }

  claim every index, candidate in candidates {
    before = (old candidates)[index]
    is_gained = blocks_alone(demand, old asker, before)
    match demand {
      :their_condition(condition) if is_gained => has_dropped(candidate, before, condition)
      :my_mark(mark) if is_gained => has_come_to_tolerate(candidate, before, mark)
      else => identical(candidate, before)
    }
  }

  match demand {
    :my_condition(condition) => asker.drop_condition(condition)
    :their_condition(condition) => for edit candidate in candidates {
      if is_gained_without_condition(condition, asker, candidate) {
        candidate.drop_condition(condition)
      }
    }
    :my_mark(mark) => for edit candidate in candidates {
      if is_gained_by_tolerating(mark, asker, candidate) { candidate.tolerate(mark) }
    }
    :their_mark(mark) => asker.tolerate(mark)
    :my_use(_) | :their_use(_) => {}
  }
}

// Whether this condition of the candidate's is all that keeps the two apart. `unmet_demands` could
// tell, but it would copy and hash each condition that fails.
fn is_gained_without_condition(condition: Condition, asker: Party, candidate: Party) -> Bool {
  claim result == blocks_alone(:their_condition(condition), asker, candidate)

  proof each_demand_blocks_unless_met(asker, candidate)

  // `has` would hash all of a long condition for each candidate, where == stops at a difference.
  candidate.conditions.any(other => other == condition)
    and candidate.conditions.all(other => {
      other.holds(candidate.attributes, asker.attributes) == (other != condition)
    })
    and candidate.tolerations.has_all(asker.marks)
    and asker.accepts(candidate)
    and have_room(asker, candidate)
}

// Whether this mark of the asker's is all that keeps the two apart.
fn is_gained_by_tolerating(mark: Text, asker: Party, candidate: Party) -> Bool {
  claim result == blocks_alone(:my_mark(mark), asker, candidate)

  proof each_demand_blocks_unless_met(asker, candidate)
  asker.marks.has(mark)
    and asker.marks.all(other => candidate.tolerations.has(other) == (other != mark))
    and candidate.conditions.all(other => other.holds(candidate.attributes, asker.attributes))
    and asker.accepts(candidate)
    and have_room(asker, candidate)
}

// This keeps the order of the other conditions, since that breaks ties among findings.
fn Party.drop_condition(edit self, condition: Condition) {
  claim has_dropped(self, old self, condition)

  @conditions.retain(other => other != condition)
}

pub spec fn has_dropped(after: Party, before: Party, dropped: Condition) -> Bool {
  identical(after, Party { ..before, conditions: after.conditions })
    and after.conditions.keys() == before.conditions.keys().filter(other => other != dropped)
}

pub spec fn has_come_to_tolerate(after: Party, before: Party, mark: Text) -> Bool {
  identical(after, Party { ..before, tolerations: after.tolerations }) and every name: Text {
    after.tolerations.has(name) == (name == mark or before.tolerations.has(name))
  }
}

// Whether one of the two makes this demand, and the other doesn't meet it.
pub spec fn blocks(demand: Demand, asker: Party, candidate: Party) -> Bool {
  match demand {
    :my_condition(condition) => asker.conditions.has(condition)
      and not is_met(condition, asker.attributes, candidate.attributes)
    :their_condition(condition) => candidate.conditions.has(condition)
      and not is_met(condition, candidate.attributes, asker.attributes)
    :my_mark(mark) => asker.marks.has(mark) and not candidate.tolerations.has(mark)
    :their_mark(mark) => candidate.marks.has(mark) and not asker.tolerations.has(mark)
    :my_use(resource) => amount_of(asker.usage, resource) > candidate.stock.left(resource)
    :their_use(resource) => amount_of(candidate.usage, resource) > asker.stock.left(resource)
  }
}

pub spec fn is_use(demand: Demand) -> Bool { demand is :my_use(_) | :their_use(_) }

// The demands that keep the two apart: conditions, marks and then uses, the asker's before the
// candidate's, and otherwise as they were stated.
pub spec fn blocking_demands(asker: Party, candidate: Party) -> [Demand] {
  blocking_conditions(asker, candidate) + other_blocking_demands(asker, candidate)
}

spec fn blocking_conditions(asker: Party, candidate: Party) -> [Demand] {
  stated = asker.conditions.keys().map(condition => Demand.my_condition(condition))
  stated.filter(demand => blocks(demand, asker, candidate))
}

spec fn other_blocking_demands(asker: Party, candidate: Party) -> [Demand] {
  stated = candidate.conditions.keys().map(condition => Demand.their_condition(condition))
    + asker.marks.keys().map(mark => Demand.my_mark(mark))
    + candidate.marks.keys().map(mark => Demand.their_mark(mark))
    + asker.usage.keys().map(resource => Demand.my_use(resource))
    + candidate.usage.keys().map(resource => Demand.their_use(resource))
  stated.filter(demand => blocks(demand, asker, candidate))
}

// The keys that a loop over a Set has been through, in order.
spec fn visited<K: Key + Copy>(keys: Set<K>, rest: SpecSet<K>) -> [K] {
  keys.keys().first_items(max(keys.size - rest.size(), 0))
}

internal proof fn only_demands_keep_a_pair_apart(asker: Party, candidate: Party) {
  claim are_partners(asker, candidate)
    == every demand: Demand { not blocks(demand, asker, candidate) }

  each_demand_blocks_unless_met(asker, candidate)
}

proof fn each_demand_blocks_unless_met(asker: Party, candidate: Party) {
  claim every condition in asker.conditions {
    blocks(:my_condition(condition), asker, candidate)
      != is_met(condition, asker.attributes, candidate.attributes)
  }

  claim every condition in candidate.conditions {
    blocks(:their_condition(condition), asker, candidate)
      != is_met(condition, candidate.attributes, asker.attributes)
  }

  claim every mark in asker.marks {
    blocks(:my_mark(mark), asker, candidate) != candidate.tolerations.has(mark)
  }

  claim every mark in candidate.marks {
    blocks(:their_mark(mark), asker, candidate) != asker.tolerations.has(mark)
  }

  claim every resource, amount in asker.usage {
    blocks(:my_use(resource), asker, candidate) != (amount <= candidate.stock.left(resource))
  }

  claim every resource, amount in candidate.usage {
    blocks(:their_use(resource), asker, candidate) != (amount <= asker.stock.left(resource))
  }
}
