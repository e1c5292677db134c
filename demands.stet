// Finds the demands that keep a pair apart.
part of matchmaker

// One thing that a match depends on. "My" is the asker's, and "their" is a candidate's. A mark is a
// demand that the other side tolerate it, and a use is one that it have room for that resource.
pub type Demand =
  | my_condition(Condition)
  | their_condition(Condition)
  | my_mark(Text)
  | their_mark(Text)
  | my_use(Text)
  | their_use(Text)

// Returns every demand that keeps the two apart, so it's empty if they match. Its order breaks ties
// among findings.
pub fn unmet_demands(asker: Party, candidate: Party) -> Set<Demand> {
  claim every demand: Demand { result.has(demand) == blocks(demand, asker, candidate) }
  claim result.is_empty() == are_partners(asker, candidate)
  claim result.keys() == blocking_demands(asker, candidate)

  // `add_unmet_conditions` could find these, but moving them from a List to the Set is slower.
  var unmet = Set<Demand>()
  spec stated = asker.conditions.keys().map(condition => Demand.my_condition(condition))
  for condition in asker.conditions {
    invariant unmet.keys()
      == visited(stated, _rest.size()).filter(demand => blocks(demand, asker, candidate))
    invariant every demand: Demand {
      unmet.has(demand)
        == (demand is :my_condition(asked)
          and not _rest.has(asked)
          and blocks(demand, asker, candidate))
    }

    if not condition.holds(asker.attributes, candidate.attributes) {
      unmet.put(:my_condition(condition))
    }
  }

  others = other_unmet_demands(asker, candidate)
  spec mine = unmet.keys()
  for index, demand in others {
    invariant unmet.keys() == mine + others[..index]
    invariant every other: Demand {
      unmet.has(other) == (mine.has(other) or others[..index].has(other))
    }

    unmet.add(demand)
  }

  proof only_demands_keep_a_pair_apart(asker, candidate)
  unmet
}

// Returns the demands that keep the two apart, other than the asker's conditions. Those are split
// off because they're the same for every candidate, so `explain` can count them by position. As
// Demands, all of a long condition would be copied and hashed for each candidate that fails it.
fn other_unmet_demands(asker: Party, candidate: Party) -> List<Demand> {
  claim every demand: Demand {
    result.has(demand) == (demand is not :my_condition(_) and blocks(demand, asker, candidate))
  }

  claim result == other_blocking_demands(asker, candidate)
  claim result.all_distinct(demand => demand)

  proof others_are_listed_once_each(asker, candidate)
  var unmet = List<Demand>()
  add_unmet_conditions(edit unmet, candidate, asker, condition => :their_condition(condition))
  add_untolerated_marks(edit unmet, asker, candidate, mark => :my_mark(mark))
  add_untolerated_marks(edit unmet, candidate, asker, mark => :their_mark(mark))
  add_uses_without_room(edit unmet, asker, candidate, resource => :my_use(resource))
  add_uses_without_room(edit unmet, candidate, asker, resource => :their_use(resource))
  unmet
}

// Each of these three checks one kind of demand that `maker` makes of `other`, and `as_demand` says
// whether that's the asker's demand or the candidate's.

fn add_unmet_conditions(
  edit unmet: List<Demand>,
  maker: Party,
  other: Party,
  as_demand: fn(Condition) -> Demand,
) {
  spec stated = maker.conditions.keys().map(as_demand)

  claim unmet == old unmet + unmet_among(stated, maker, other)

  for condition in maker.conditions {
    invariant unmet == old unmet + unmet_among(visited(stated, _rest.size()), maker, other)

    if not condition.holds(maker.attributes, other.attributes) { unmet.push(as_demand(condition)) }
  }
}

fn add_untolerated_marks(
  edit unmet: List<Demand>,
  maker: Party,
  other: Party,
  as_demand: fn(Text) -> Demand,
) {
  spec stated = maker.marks.keys().map(as_demand)

  claim unmet == old unmet + unmet_among(stated, maker, other)

  for mark in maker.marks {
    invariant unmet == old unmet + unmet_among(visited(stated, _rest.size()), maker, other)

    if not other.tolerations.has(mark) { unmet.push(as_demand(mark)) }
  }
}

fn add_uses_without_room(
  edit unmet: List<Demand>,
  maker: Party,
  other: Party,
  as_demand: fn(Text) -> Demand,
) {
  spec stated = maker.usage.keys().map(as_demand)

  claim unmet == old unmet + unmet_among(stated, maker, other)

  for resource, amount in maker.usage {
    invariant unmet == old unmet + unmet_among(visited(stated, _rest.size()), maker, other)

    if amount > other.stock.left(resource) { unmet.push(as_demand(resource)) }
  }
}

// The claims above are written in terms of these definitions, and those in blocking.stet.

// Those of `maker`'s demands that `other` doesn't meet.
spec fn unmet_among(demands: [Demand], maker: Party, other: Party) -> [Demand] {
  demands.filter(demand => match demand {
    :my_condition(_) | :my_mark(_) | :my_use(_) => blocks(demand, maker, other)
    :their_condition(_) | :their_mark(_) | :their_use(_) => blocks(demand, other, maker)
  })
}

// The items that a loop over a Set or a Map has been through, given all of them in order.
spec fn visited<T: Exact>(items: [T], unvisited_count: Int) -> [T] {
  items.first_items(max(items.size - unvisited_count, 0))
}
