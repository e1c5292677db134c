// What it means for a demand to keep a pair apart. The claims about finding, counting and dropping
// demands are written in terms of these definitions, and none of this is ever run.
part of matchmaker

// Whether one of the two makes this demand, and the other doesn't meet it.
pub spec fn blocks(demand: Demand, asker: Party, candidate: Party) -> Bool {
  match demand {
    :my_condition(condition) => asker.conditions.has(condition)
      and not is_met(condition, asker.attributes, candidate.attributes)
    :their_condition(condition) => candidate.conditions.has(condition)
      and not is_met(condition, candidate.attributes, asker.attributes)
    :my_mark(mark) => asker.marks.has(mark) and not candidate.tolerations.has(mark)
    :their_mark(mark) => candidate.marks.has(mark) and not asker.tolerations.has(mark)
    :my_use(resource) => amount_of(asker.usage, resource) > candidate.stock.left(resource)
    :their_use(resource) => amount_of(candidate.usage, resource) > asker.stock.left(resource)
  }
}

pub spec fn blocks_alone(demand: Demand, asker: Party, candidate: Party) -> Bool {
  blocks(demand, asker, candidate)
    and every other: Demand { other == demand or not blocks(other, asker, candidate) }
}

pub spec fn is_use(demand: Demand) -> Bool { demand is :my_use(_) | :their_use(_) }

// The demands that keep the two apart: conditions, marks and then uses, the asker's before the
// candidate's, and otherwise as they were stated.
pub spec fn blocking_demands(asker: Party, candidate: Party) -> [Demand] {
  blocking_conditions(asker, candidate) + other_blocking_demands(asker, candidate)
}

spec fn blocking_conditions(asker: Party, candidate: Party) -> [Demand] {
  stated = asker.conditions.keys().map(condition => Demand.my_condition(condition))
  stated.filter(demand => blocks(demand, asker, candidate))
}

spec fn other_blocking_demands(asker: Party, candidate: Party) -> [Demand] {
  stated = candidate.conditions.keys().map(condition => Demand.their_condition(condition))
    + asker.marks.keys().map(mark => Demand.my_mark(mark))
    + candidate.marks.keys().map(mark => Demand.their_mark(mark))
    + asker.usage.keys().map(resource => Demand.my_use(resource))
    + candidate.usage.keys().map(resource => Demand.their_use(resource))
  stated.filter(demand => blocks(demand, asker, candidate))
}

internal proof fn only_demands_keep_a_pair_apart(asker: Party, candidate: Party) {
  claim are_partners(asker, candidate)
    == every demand: Demand { not blocks(demand, asker, candidate) }

  each_demand_blocks_unless_met(asker, candidate)
}

proof fn each_demand_blocks_unless_met(asker: Party, candidate: Party) {
  claim every condition in asker.conditions {
    blocks(:my_condition(condition), asker, candidate)
      != is_met(condition, asker.attributes, candidate.attributes)
  }

  claim every condition in candidate.conditions {
    blocks(:their_condition(condition), asker, candidate)
      != is_met(condition, candidate.attributes, asker.attributes)
  }

  claim every mark in asker.marks {
    blocks(:my_mark(mark), asker, candidate) != candidate.tolerations.has(mark)
  }

  claim every mark in candidate.marks {
    blocks(:their_mark(mark), asker, candidate) != asker.tolerations.has(mark)
  }

  claim every resource, amount in asker.usage {
    blocks(:my_use(resource), asker, candidate) != (amount <= candidate.stock.left(resource))
  }

  claim every resource, amount in candidate.usage {
    blocks(:their_use(resource), asker, candidate) != (amount <= asker.stock.left(resource))
  }
}

proof fn others_are_listed_once_each(asker: Party, candidate: Party) {
  spec others = other_blocking_demands(asker, candidate)

  claim every demand: Demand {
    others.has(demand) == (demand is not :my_condition(_) and blocks(demand, asker, candidate))
  }

  claim others.all_distinct(demand => demand)

  spec stated = candidate.conditions.keys().map(condition => Demand.their_condition(condition))
    + asker.marks.keys().map(mark => Demand.my_mark(mark))
    + candidate.marks.keys().map(mark => Demand.their_mark(mark))
    + asker.usage.keys().map(resource => Demand.my_use(resource))
    + candidate.usage.keys().map(resource => Demand.their_use(resource))
  prove every demand in stated { demand is not :my_condition(_) }
  prove every demand: Demand {
    if blocks(demand, asker, candidate) { demand is :my_condition(_) or stated.has(demand) }
  }

  prove stated.all_distinct(demand => demand)
}
