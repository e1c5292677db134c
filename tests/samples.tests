// A small world of attribute values, with a plain model of each comparison that's written from
// README.md. It shares nothing with the package but the names of the operators.
import matchmaker { Condition, Operand, Operator, ToValue, Value, my, their }
import ./cluster { only }

type Kind = number | nan | text | flag

// Items of one kind are equal if their ranks are, and a number's rank is twice its value.
table Item  | kind: Kind | rank: Int {
  one       | :number    | 2
  one_float | :number    | 2
  fraction  | :number    | 3
  two       | :number    | 4
  nan       | :nan       | 0
  digit     | :text      | 0
  lower     | :text      | 1
  upper     | :text      | 2
  yes       | :flag      | 0
  no        | :flag      | 1
}

pub type Sample = single(Item) | empty | list_of(Item) | pair(Item, Item) | nested(Item)

fn Item.value(self) -> Value {
  match self {
    :one => 1.to_value()
    :one_float => 1.0.to_value()
    :fraction => 1.5.to_value()
    :two => 2.to_value()
    :nan => (0.0 / 0.0).to_value()
    :digit => "1".to_value()
    :lower => "a".to_value()
    :upper => "A".to_value()
    :yes => true.to_value()
    :no => false.to_value()
  }
}

pub fn Sample.value(self) -> Value {
  if self is :single(item) { return item.value() }
  :list((@items() else []).map(item => item.value()))
}

// Returns none unless the sample is a list.
fn Sample.items(self) -> List<Sample>? {
  match self {
    :single(_) => none
    :empty => some([])
    :list_of(item) => some([:single(item)])
    :pair(first, second) => some([:single(first), :single(second)])
    :nested(item) => some([:list_of(item)])
  }
}

// How far a's rank is above b's, or none if they can't be compared.
fn gap(a: Sample, b: Sample) -> Int? {
  :single(left) = a else return none
  :single(right) = b else return none
  if left.kind == right.kind and left.kind != :nan { left.rank - right.rank } else { none }
}

pub fn Sample.passes(self, operator: Operator, wanted: Sample) -> Bool {
  distance = gap(self, wanted)
  excess = if self is :single(item) and item.kind == :number { distance } else { none }
  match operator {
    :equals => distance == 0
    :differs_from => distance is some(n) and n != 0
    :below => excess is some(n) and n < 0
    :at_most => excess is some(n) and n <= 0
    :above => excess is some(n) and n > 0
    :at_least => excess is some(n) and n >= 0
    :is_one_of => wanted.items() is some(items) and items.any(item => @passes(:equals, item))
    :is_none_of => wanted.items() is some(items) and items.all(item => @passes(:differs_from, item))
    :includes => wanted.passes(:is_one_of, self)
    :excludes => wanted.passes(:is_none_of, self)
  }
}

// Writes a comparison as a caller would.
pub fn written(name: Str, operator: Operator, operand: Operand) -> Condition {
  match operator {
    :equals => their(name).equals(operand)
    :differs_from => their(name).differs_from(operand)
    :below => their(name).below(operand)
    :at_most => their(name).at_most(operand)
    :above => their(name).above(operand)
    :at_least => their(name).at_least(operand)
    :is_one_of => their(name).is_one_of(operand)
    :is_none_of => their(name).is_none_of(operand)
    :includes => their(name).includes(operand)
    :excludes => their(name).excludes(operand)
  }
}

fn every_sample() -> List<Sample> {
  var samples: List<Sample> = [:empty]
  for item in Item.all {
    samples.append([:single(item), :list_of(item), :nested(item)])
    for second in Item.all { samples.push(:pair(item, second)) }
  }

  samples
}

test "every operator gives the model's answer for every two samples" {
  operator = each(Operator.all)
  samples = every_sample()
  relative = written("x", operator, my("y"))
  for wanted in samples {
    fixed = written("x", operator, :value(wanted.value()))
    mine = only("y", wanted.value())
    passing = samples.filter(actual => actual.passes(operator, wanted))
    expect samples.filter(actual => fixed.holds(Map(), only("x", actual.value()))) == passing
    expect samples.filter(actual => relative.holds(mine, only("x", actual.value()))) == passing
  }
}
