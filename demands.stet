// Finds the demands that keep a pair apart.
part of matchmaker

// One thing that a match depends on. "My" is the asker's, and "their" is a candidate's. A mark is a
// demand that the other side tolerate it, and a use is one that it have room for that resource.
pub type Demand =
  | my_condition(Condition)
  | their_condition(Condition)
  | my_mark(Text)
  | their_mark(Text)
  | my_use(Text)
  | their_use(Text)

// A party can't just need less, so a use can't be dropped.
fn Demand.can_be_dropped(self) -> Bool { self is not :my_use(_) | :their_use(_) }

// Returns every demand that keeps the two apart, so it's empty if they match. Its order breaks ties
// among findings.
pub fn unmet_demands(asker: Party, candidate: Party) -> Set<Demand> {
  claim every demand: Demand { result.has(demand) == blocks(demand, asker, candidate) }
  claim result.is_empty() == are_partners(asker, candidate)
  claim result.keys() == blocking_demands(asker, candidate)

  var unmet = Set<Demand>()
  for condition in asker.conditions {
    invariant unmet.keys()
      == visited(asker.conditions, _rest)
        .map(stated => Demand.my_condition(stated))
        .filter(demand => blocks(demand, asker, candidate))
    invariant every demand: Demand {
      is_checked = demand is :my_condition(asked) and not _rest.has(asked)
      unmet.has(demand) == (is_checked and blocks(demand, asker, candidate))
    }

    if not condition.holds(asker.attributes, candidate.attributes) {
      unmet.put(:my_condition(condition))
    }
  }

  others = other_unmet_demands(asker, candidate)
  spec mine = unmet.keys()
  for demand in others {
    invariant unmet.keys() == mine + visited(others, _rest)
    invariant every other: Demand {
      unmet.has(other) == (blocks(other, asker, candidate) and not _rest.has(other))
    }

    unmet.add(demand)
  }

  proof only_demands_keep_a_pair_apart(asker, candidate)
  unmet
}

// Returns the demands that keep the two apart, other than the asker's conditions.
fn other_unmet_demands(asker: Party, candidate: Party) -> Set<Demand> {
  claim every demand: Demand {
    result.has(demand) == (demand is not :my_condition(_) and blocks(demand, asker, candidate))
  }

  claim result.keys() == other_blocking_demands(asker, candidate)

  var unmet = Set<Demand>()
  for condition in candidate.conditions {
    invariant unmet.keys()
      == visited(candidate.conditions, _rest)
        .map(stated => Demand.their_condition(stated))
        .filter(demand => blocks(demand, asker, candidate))
    invariant every demand: Demand {
      is_checked = demand is :their_condition(asked) and not _rest.has(asked)
      unmet.has(demand) == (is_checked and blocks(demand, asker, candidate))
    }

    if not condition.holds(candidate.attributes, asker.attributes) {
      unmet.put(:their_condition(condition))
    }
  }

  spec after_conditions = unmet.keys()
  for mark in asker.marks {
    invariant unmet.keys()
      == after_conditions
        + visited(asker.marks, _rest)
          .map(stated => Demand.my_mark(stated))
          .filter(demand => blocks(demand, asker, candidate))
    invariant every demand: Demand {
      is_checked =
        demand is :their_condition(_) or (demand is :my_mark(name) and not _rest.has(name))
      unmet.has(demand) == (is_checked and blocks(demand, asker, candidate))
    }

    if not candidate.tolerations.has(mark) { unmet.put(:my_mark(mark)) }
  }

  spec after_my_marks = unmet.keys()
  for mark in candidate.marks {
    invariant unmet.keys()
      == after_my_marks
        + visited(candidate.marks, _rest)
          .map(stated => Demand.their_mark(stated))
          .filter(demand => blocks(demand, asker, candidate))
    invariant every demand: Demand {
      is_checked = demand is :their_condition(_) | :my_mark(_)
        or (demand is :their_mark(name) and not _rest.has(name))
      unmet.has(demand) == (is_checked and blocks(demand, asker, candidate))
    }

    if not asker.tolerations.has(mark) { unmet.put(:their_mark(mark)) }
  }

  spec after_marks = unmet.keys()
  for resource, amount in asker.usage {
    invariant unmet.keys()
      == after_marks
        + asker.usage.keys()
          .first_items(max(asker.usage.size - _rest.size(), 0))
          .map(stated => Demand.my_use(stated))
          .filter(demand => blocks(demand, asker, candidate))
    invariant every demand: Demand {
      is_checked = demand is :their_condition(_) | :my_mark(_) | :their_mark(_)
        or (demand is :my_use(name) and not _rest.has(name))
      unmet.has(demand) == (is_checked and blocks(demand, asker, candidate))
    }

    if amount > candidate.stock.left(resource) { unmet.put(:my_use(resource)) }
  }

  spec after_my_uses = unmet.keys()
  for resource, amount in candidate.usage {
    invariant unmet.keys()
      == after_my_uses
        + candidate.usage.keys()
          .first_items(max(candidate.usage.size - _rest.size(), 0))
          .map(stated => Demand.their_use(stated))
          .filter(demand => blocks(demand, asker, candidate))
    invariant every demand: Demand {
      is_checked = demand is :their_condition(_) | :my_mark(_) | :their_mark(_) | :my_use(_)
        or (demand is :their_use(name) and not _rest.has(name))
      unmet.has(demand) == (is_checked and blocks(demand, asker, candidate))
    }

    if amount > asker.stock.left(resource) { unmet.put(:their_use(resource)) }
  }

  unmet
}

// The keys that a loop over a Set has been through, in order.
spec fn visited<K: Key + Copy>(keys: Set<K>, rest: SpecSet<K>) -> [K] {
  keys.keys().first_items(max(keys.size - rest.size(), 0))
}
