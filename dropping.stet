// Drops a demand, by having one side give way on it.
part of matchmaker

// Drops a demand. If it's the candidates that have to give way, only those that the asker gains do.
// A mark stays where it is, since its warning is still true, and the other side comes to tolerate
// it. Dropping a use changes nothing.
pub fn drop_demand(demand: Demand, edit asker: Party, edit candidates: [Party]) {
  claim candidates.size == old candidates.size

  // This demand no longer keeps a pair apart if one of them gave way. Otherwise every demand does
  // just as it did.
  claim every index, candidate in candidates {
    before = (old candidates)[index]
    is_dropped = demand is :my_condition(_) | :their_mark(_)
      or (not is_use(demand) and blocks_alone(demand, old asker, before))
    every other: Demand {
      blocks(other, asker, candidate)
        == (not (is_dropped and other == demand) and blocks(other, old asker, before))
    }
  }

  // Only the side that has to give way changes, and only in that one respect.
  claim match demand {
    :my_condition(condition) => has_dropped(asker, old asker, condition)
    :their_mark(mark) => has_come_to_tolerate(asker, old asker, mark)
    :their_condition(_) | :my_mark(_) | :my_use(_) | :their_use(_) => identical(asker, old asker)
  }

  claim every index, candidate in candidates {
    before = (old candidates)[index]
    is_gained = blocks_alone(demand, old asker, before)
    match demand {
      :their_condition(condition) if is_gained => has_dropped(candidate, before, condition)
      :my_mark(mark) if is_gained => has_come_to_tolerate(candidate, before, mark)
      else => identical(candidate, before)
    }
  }

  match demand {
    :my_condition(condition) => asker.drop_condition(condition)
    :their_condition(condition) => for edit candidate in candidates {
      if is_gained_without_condition(condition, asker, candidate) {
        candidate.drop_condition(condition)
      }
    }
    :my_mark(mark) => for edit candidate in candidates {
      if is_gained_by_tolerating(mark, asker, candidate) { candidate.tolerate(mark) }
    }
    :their_mark(mark) => asker.tolerate(mark)
    :my_use(_) | :their_use(_) => {}
  }
}

// Whether this condition of the candidate's is all that keeps the two apart. `unmet_demands` could
// tell, but it would copy and hash each condition that fails.
fn is_gained_without_condition(condition: Condition, asker: Party, candidate: Party) -> Bool {
  claim result == blocks_alone(:their_condition(condition), asker, candidate)

  proof each_demand_blocks_unless_met(asker, candidate)

  // `has` would hash all of a long condition for each candidate, where == stops at a difference.
  candidate.conditions.any(other => other == condition)
    and candidate.conditions.all(other => {
      other.holds(candidate.attributes, asker.attributes) == (other != condition)
    })
    and candidate.tolerations.has_all(asker.marks)
    and asker.accepts(candidate)
    and have_room(asker, candidate)
}

// Whether this mark of the asker's is all that keeps the two apart.
fn is_gained_by_tolerating(mark: Text, asker: Party, candidate: Party) -> Bool {
  claim result == blocks_alone(:my_mark(mark), asker, candidate)

  proof each_demand_blocks_unless_met(asker, candidate)
  asker.marks.has(mark)
    and asker.marks.all(other => candidate.tolerations.has(other) == (other != mark))
    and candidate.conditions.all(other => other.holds(candidate.attributes, asker.attributes))
    and asker.accepts(candidate)
    and have_room(asker, candidate)
}

// This keeps the order of the other conditions, since that breaks ties among findings.
fn Party.drop_condition(edit self, condition: Condition) {
  claim has_dropped(self, old self, condition)

  @conditions.retain(other => other != condition)
}

// The claims above are written in terms of these definitions, and those in blocking.stet.

pub spec fn has_dropped(after: Party, before: Party, dropped: Condition) -> Bool {
  identical(after, Party { ..before, conditions: after.conditions })
    and after.conditions.keys() == before.conditions.keys().filter(other => other != dropped)
}

pub spec fn has_come_to_tolerate(after: Party, before: Party, mark: Text) -> Bool {
  identical(after, Party { ..before, tolerations: after.tolerations }) and every name: Text {
    after.tolerations.has(name) == (name == mark or before.tolerations.has(name))
  }
}
