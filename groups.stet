// Combines conditions into groups. Matching, printing, comparing and hashing all recurse, so a
// group takes in the parts of one of its own kind. Otherwise a condition that's grown one part at a
// time would be as deep as it's long.
part of matchmaker

// Holds if at least one of the conditions does, so it never holds if there are none. An `any_of`
// among them is merged into the result, unless it's very long and has parts in front of it.
pub fn any_of(take conditions: List<Condition>) -> Condition {
  claim result is :any_of(_)
  claim every mine: Attributes {
    every theirs: Attributes {
      is_met(result, mine, theirs) == any given in old conditions { is_met(given, mine, theirs) }
    }
  }

  claim if (old conditions).all(given => given is not :any_of(_)) {
    result == :any_of(old conditions)
  }

  :any_of(merged(:any_of, conditions))
}

// Holds if all of the conditions do, so it always holds if there are none. An `all_of` among them
// is merged into the result, unless it's very long and has parts in front of it.
pub fn all_of(take conditions: List<Condition>) -> Condition {
  claim result is :all_of(_)
  claim every mine: Attributes {
    every theirs: Attributes {
      is_met(result, mine, theirs) == every given in old conditions { is_met(given, mine, theirs) }
    }
  }

  claim if (old conditions).all(given => given is not :all_of(_)) {
    result == :all_of(old conditions)
  }

  :all_of(merged(:all_of, conditions))
}

type GroupKind = any_of | all_of

// Returns none if the condition isn't a group.
fn Condition.group_kind(self) -> GroupKind? {
  match self {
    :any_of(_) => some(:any_of)
    :all_of(_) => some(:all_of)
    :compare(_) | :present(_) | :absent(_) => none
  }
}

// Returns the conditions, with each group of this kind replaced by its parts. The exception is a
// full group that has parts in front of it, which stays whole.
fn merged(kind: GroupKind, take conditions: List<Condition>) -> List<Condition> {
  claim mean_the_same(kind, result, old conditions)
  claim if (old conditions).all(given => given.group_kind() != kind) { result == old conditions }

  if conditions.all(condition => condition.group_kind() != kind) { return conditions }

  var parts = List<Condition>()
  for condition in take conditions {
    is_merged = condition.group_kind() == kind and (parts.is_empty() or not is_full(condition))
    match take condition {
      :any_of(inner) | :all_of(inner) if is_merged => join(edit parts, inner)
      other => parts.push(other)
    }
  }

  parts
}

// Whether a group is too long to put more parts in front of. That moves all of its own, which takes
// quadratic time if it's done again and again. So a full group becomes the last part of a new one,
// its wrapper. A wrapper is full much sooner, since a long condition may need many of them.
fn is_full(group: Condition) -> Bool {
  :any_of(parts) | :all_of(parts) = group else return false
  is_wrapper = parts.last() is some(last) and last.group_kind() == group.group_kind()
  parts.size >= if is_wrapper { 1_000 } else { 20_000 }
}

// The longer list is the one that's kept, since it probably has room to spare.
fn join(edit front: List<Condition>, take back: List<Condition>) {
  claim identical(front, old front + old back)

  if front.size >= back.size { return front.append(back) }

  back.replace_range(0, 0, front.take())
  front = back
}

// Whether a group of this kind holds for the same parties with either list as its parts.
spec fn mean_the_same(kind: GroupKind, a: [Condition], b: [Condition]) -> Bool {
  every mine: Attributes {
    every theirs: Attributes {
      is_group_met(kind, a, mine, theirs) == is_group_met(kind, b, mine, theirs)
    }
  }
}

spec fn is_group_met(
  kind: GroupKind,
  parts: [Condition],
  mine: Attributes,
  theirs: Attributes,
) -> Bool {
  match kind {
    :any_of => any condition in parts { is_met(condition, mine, theirs) }
    :all_of => every condition in parts { is_met(condition, mine, theirs) }
  }
}
