// Conditions that one party puts on the other's attributes.
part of matchmaker

pub type Attributes = Map<Text, Value>

// There's no "not", since it would turn a missing attribute into a comparison that's satisfied.
// Each operator has an opposite instead, and a missing attribute satisfies neither.
pub type Condition =
  | compare(Comparison)
  | present(Text)
  | absent(Text)
  | any_of(List<Condition>)
  | all_of(List<Condition>)

// Compares one of the other party's attributes with an operand.
pub data Comparison { attribute: Text, operator: Operator, operand: Operand }

// A fixed value, or the name of an attribute of the party that makes the condition.
pub type Operand = value(Value) | my(Text)

pub table Operator | symbol: Str {
  equals           | "=="
  differs_from     | "!="
  below            | "<"
  at_most          | "<="
  above            | ">"
  at_least         | ">="
  is_one_of        | "is one of"
  is_none_of       | "is none of"
  includes         | "includes"
  excludes         | "excludes"
}

// Whether the condition holds, when a party whose attributes are `mine` asks it of `theirs`.
pub fn Condition.holds(self, mine: Attributes, theirs: Attributes) -> Bool {
  claim result == is_met(self, mine, theirs)

  match self {
    :compare(comparison) => comparison.holds(mine, theirs)
    :present(name) => theirs.has(name)
    :absent(name) => not theirs.has(name)
    :any_of(conditions) => conditions.any(condition => condition.holds(mine, theirs))
    :all_of(conditions) => conditions.all(condition => condition.holds(mine, theirs))
  }
}

// What it means to meet a condition, for the claims.
pub spec fn is_met(condition: Condition, mine: Attributes, theirs: Attributes) -> Bool {
  match condition {
    :compare(comparison) => is_satisfied(comparison, mine, theirs)
    :present(name) => theirs.has(name)
    :absent(name) => not theirs.has(name)
    :any_of(conditions) => any inner in conditions { is_met(inner, mine, theirs) }
    :all_of(conditions) => every inner in conditions { is_met(inner, mine, theirs) }
  }
}

pub fn Comparison.holds(self, mine: Attributes, theirs: Attributes) -> Bool {
  claim result == is_satisfied(self, mine, theirs)

  // A missing attribute never satisfies a comparison, whichever party lacks it.
  claim if not theirs.has(@attribute) { not result }
  claim if @operand is :my(name) and not mine.has(name) { not result }

  actual = theirs.get(@attribute) else return false
  match @operand {
    :value(wanted) => @operator.holds(actual, wanted)
    :my(name) => mine.get(name) is some(wanted) and @operator.holds(actual, wanted)
  }
}

fn Operator.holds(self, actual: Value, wanted: Value) -> Bool {
  match self {
    :equals => is_equal(actual, wanted)
    :differs_from => is_different(actual, wanted)
    :below => actual.relation_to(wanted) is :less
    :at_most => actual.relation_to(wanted) is :less | :equal
    :above => actual.relation_to(wanted) is :greater
    :at_least => actual.relation_to(wanted) is :greater | :equal
    :is_one_of => is_among(actual, wanted)
    :is_none_of => differs_from_all(actual, wanted)
    :includes => is_among(wanted, actual)
    :excludes => differs_from_all(wanted, actual)
  }
}

fn is_equal(a: Value, b: Value) -> Bool { a.relation_to(b) is :equal | :same }

// This isn't the same as "not equal", since incomparable values are neither.
fn is_different(a: Value, b: Value) -> Bool { a.relation_to(b) is :less | :greater | :different }

fn is_among(value: Value, list: Value) -> Bool {
  list is :list(items) and items.any(item => is_equal(value, item))
}

fn differs_from_all(value: Value, list: Value) -> Bool {
  list is :list(items) and items.all(item => is_different(value, item))
}

// What each comparison means, as README.md gives it. These definitions call none of the code above,
// so that a slip there can't change them too.

pub spec fn is_satisfied(comparison: Comparison, mine: Attributes, theirs: Attributes) -> Bool {
  theirs.get(comparison.attribute) is some(actual) and match comparison.operand {
    :value(wanted) => compares(actual, comparison.operator, wanted)
    :my(name) => mine.get(name) is some(wanted) and compares(actual, comparison.operator, wanted)
  }
}

pub spec fn compares(actual: Value, operator: Operator, wanted: Value) -> Bool {
  match operator {
    :equals => are_equal(actual, wanted)
    :differs_from => are_different(actual, wanted)
    :below => are_numbers(actual, :less, wanted)
    :at_most => are_numbers(actual, :less, wanted) or are_numbers(actual, :equal, wanted)
    :above => are_numbers(actual, :greater, wanted)
    :at_least => are_numbers(actual, :greater, wanted) or are_numbers(actual, :equal, wanted)
    :is_one_of => wanted is :list(items) and any item in items { are_equal(actual, item) }
    :is_none_of => wanted is :list(items) and every item in items { are_different(actual, item) }
    :includes => actual is :list(items) and any item in items { are_equal(wanted, item) }
    :excludes => actual is :list(items) and every item in items { are_different(wanted, item) }
  }
}

// A list equals nothing, not even the same list.
spec fn are_equal(a: Value, b: Value) -> Bool {
  match a {
    :number(_) => are_numbers(a, :equal, b)
    :text(_) | :flag(_) => a == b
    :list(_) => false
  }
}

// Only values of the same kind differ, and a list differs from nothing.
spec fn are_different(a: Value, b: Value) -> Bool {
  match a {
    :number(_) => are_numbers(a, :less, b) or are_numbers(a, :greater, b)
    :text(_) => b is :text(_) and a != b
    :flag(_) => b is :flag(_) and a != b
    :list(_) => false
  }
}

spec fn are_numbers(a: Value, relation: Relation, b: Value) -> Bool {
  a is :number(left) and b is :number(right) and left.relation_to(right) == relation
}
