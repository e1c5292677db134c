// Combines conditions into groups. Matching, printing, comparing and hashing all recurse, so a
// group takes in the parts of one of its own kind. Otherwise a condition that's grown one part at a
// time would be as deep as it's long.
part of matchmaker

// Holds if at least one of the conditions does, so it never holds if there are none.
pub fn any_of(take conditions: List<Condition>) -> Condition {
  claim result is :any_of(_)
  claim every mine: Attributes {
    every theirs: Attributes {
      is_met(result, mine, theirs) == any given in old conditions { is_met(given, mine, theirs) }
    }
  }

  claim if (old conditions).all(given => given is not :any_of(_)) {
    result == :any_of(old conditions)
  }

  :any_of(merged(:any_of, conditions))
}

pub fn all_of(take conditions: List<Condition>) -> Condition {
  claim result is :all_of(_)
  claim every mine: Attributes {
    every theirs: Attributes {
      is_met(result, mine, theirs) == every given in old conditions { is_met(given, mine, theirs) }
    }
  }

  claim if (old conditions).all(given => given is not :all_of(_)) {
    result == :all_of(old conditions)
  }

  :all_of(merged(:all_of, conditions))
}

type GroupKind = any_of | all_of

// Putting parts in front of a group moves all of its own, which takes quadratic time if it's done
// again and again. So a group is only moved until it has this many, and then becomes the last part
// of a new one. Groups that begin in that way are kept short, since there may be many of them.
const longest_moved = 20_000
const longest_moved_again = 1_000

// Returns the conditions, with each group of this kind replaced by its parts.
fn merged(kind: GroupKind, take conditions: List<Condition>) -> List<Condition> {
  claim mean_the_same(kind, result, old conditions)
  claim if not (old conditions).any(given => kind.includes(given)) { result == old conditions }

  if not conditions.any(condition => kind.includes(condition)) { return conditions }

  var parts = List<Condition>()
  for condition in take conditions {
    match take condition {
      :any_of(inner) if kind == :any_of and can_join(kind, parts, inner) => join(edit parts, inner)
      :all_of(inner) if kind == :all_of and can_join(kind, parts, inner) => join(edit parts, inner)
      other => parts.push(other)
    }
  }

  parts
}

fn can_join(kind: GroupKind, front: [Condition], back: [Condition]) -> Bool {
  is_nested = back.last() is some(last) and kind.includes(last)
  front.is_empty() or back.size < if is_nested { longest_moved_again } else { longest_moved }
}

fn GroupKind.includes(self, condition: Condition) -> Bool {
  if self == :any_of { condition is :any_of(_) } else { condition is :all_of(_) }
}

// The longer list is the one that's kept, since it probably has room to spare.
fn join(edit front: List<Condition>, take back: List<Condition>) {
  claim identical(front, old front + old back)

  if front.size >= back.size { return front.append(back) }

  back.replace_range(0, 0, front.take())
  front = back
}

// Whether a group of this kind holds for the same parties with either list as its parts.
spec fn mean_the_same(kind: GroupKind, a: [Condition], b: [Condition]) -> Bool {
  every mine: Attributes {
    every theirs: Attributes {
      is_group_met(kind, a, mine, theirs) == is_group_met(kind, b, mine, theirs)
    }
  }
}

spec fn is_group_met(
  kind: GroupKind,
  parts: [Condition],
  mine: Attributes,
  theirs: Attributes,
) -> Bool {
  match kind {
    :any_of => any condition in parts { is_met(condition, mine, theirs) }
    :all_of => every condition in parts { is_met(condition, mine, theirs) }
  }
}
