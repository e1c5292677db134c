import matchmaker { Comparison, Condition, Operator, ToValue, Value }
import matchmaker { all_of, any_of, my, their }
import ./cluster { only }

// Whether a party whose x has this value meets the condition.
fn meets(value: any ToValue, condition: Condition) -> Bool {
  condition.holds(Map(), only("x", value))
}

test "numbers are compared by value" (a: i8, b: i8) {
  limit = F64(b)
  expect meets(Int(a), their("x").equals(limit)) == (a == b)
  expect meets(Int(a), their("x").differs_from(limit)) == (a != b)
  expect meets(Int(a), their("x").below(limit)) == (a < b)
  expect meets(Int(a), their("x").at_most(limit)) == (a <= b)
  expect meets(Int(a), their("x").above(limit)) == (a > b)
  expect meets(Int(a), their("x").at_least(limit)) == (a >= b)
}

test "a limit is within at_most and at_least, and outside below and above" {
  expect meets(8, their("x").at_most(8)) and meets(8, their("x").at_least(8))
  expect not meets(8, their("x").below(8)) and not meets(8, their("x").above(8))
}

test "text and flags are equal or different, and have no order" {
  expect meets("arm", their("x").equals("arm")) and not meets("arm", their("x").equals("ARM"))
  expect meets("arm", their("x").differs_from("x86"))
  expect meets(true, their("x").equals(true)) and meets(true, their("x").differs_from(false))

  a = "a".to_value()
  expect not meets("b", their("x").above(a)) and not meets("a", their("x").at_least(a))
}

test "a value is looked for in a list" {
  expect meets("a", their("x").is_one_of(["a", "b"])) and meets(2, their("x").is_one_of([1.5, 2.0]))
  expect not meets("c", their("x").is_one_of(["a", "b"]))
  expect meets("c", their("x").is_none_of(["a", "b"]))
  expect not meets("b", their("x").is_none_of(["a", "b"]))

  nothing = List<Text>()
  expect not meets("a", their("x").is_one_of(nothing))
    and meets("a", their("x").is_none_of(nothing))
}

test "a list is searched for a value" {
  expect meets(["a", "b"], their("x").includes("b")) and not meets(["a"], their("x").includes("b"))
  expect meets(["a"], their("x").excludes("b")) and not meets(["a", "b"], their("x").excludes("b"))
}

test "a value of the wrong kind satisfies no comparison" {
  operator = each(Operator.all)
  operand = each("64".to_value(), ["64"].to_value(), true.to_value())
  condition = Condition.compare(Comparison { attribute: "x", operator, operand: :value(operand) })
  expect not meets(64, condition) and not meets([64], condition)
}

test "one item of the wrong kind spoils is_none_of and excludes, wherever it is" {
  (number, text) = (32.to_value(), "64".to_value())
  mixed = each([number, text], [text, number])
  expect not meets(64, their("x").is_none_of(mixed)) and not meets(mixed, their("x").excludes(64))

  // It doesn't hide an item that's equal.
  expect meets(32, their("x").is_one_of(mixed)) and meets(mixed, their("x").includes(32))
}

test "a single value isn't taken for a list" {
  expect not meets("cuda", their("x").includes("cuda"))
  expect not meets("cuda", their("x").is_one_of("cuda".to_value()))
  expect not meets("cuda", their("x").excludes("rdma"))
  expect not meets("cuda", their("x").is_none_of("rdma".to_value()))
}

test "two lists are neither equal nor different, even as items of a list" {
  other = each(["a"], ["b"]).to_value()
  expect not meets(["a"], their("x").equals(other))
  expect not meets(["a"], their("x").differs_from(other))
  expect not meets(["a"], their("x").is_one_of([other]))
  expect not meets(["a"], their("x").is_none_of([other]))
  expect not meets([["a"]], their("x").includes(other))
  expect not meets([["a"]], their("x").excludes(other))
}

test "an empty list has nothing in it, of any kind" (value: Value) {
  nothing = List<Value>()
  expect meets(value, their("x").is_none_of(nothing)) and meets(nothing, their("x").excludes(value))
  expect not meets(value, their("x").is_one_of(nothing))
  expect not meets(nothing, their("x").includes(value))
}

test "NaN doesn't even differ from a number" {
  expect not meets(0.0 / 0.0, their("x").differs_from(1))
  expect not meets(0.0 / 0.0, their("x").is_none_of([1]))
}

test "a missing attribute satisfies no comparison" (operator: Operator, value: Value) {
  fixed = Condition.compare(Comparison { attribute: "x", operator, operand: :value(value) })
  expect not fixed.holds(only("x", value), Map())

  relative = Condition.compare(Comparison { attribute: "x", operator, operand: my("x") })
  expect not relative.holds(only("x", value), Map()) and not relative.holds(Map(), only("x", value))
}

test "my attribute is read from my side, and theirs from theirs" {
  condition = their("x").above(my("x"))
  expect condition.holds(only("x", 1), only("x", 2))
    and not condition.holds(only("x", 2), only("x", 1))
}

test "an attribute can be required to be present or absent" {
  expect meets(false, their("x").is_present()) and not meets(false, their("y").is_present())
  expect meets(false, their("y").is_absent()) and not meets(false, their("x").is_absent())
}

test "conditions combine" {
  (yes, no) = (their("x").equals(1), their("y").differs_from(1))
  expect meets(1, any_of([no, yes])) and not meets(1, any_of([no, no]))
  expect meets(1, all_of([yes, yes])) and not meets(1, all_of([yes, no]))
  expect meets(1, any_of([no, all_of([yes, yes])]))
  expect meets(1, all_of([])) and not meets(1, any_of([]))
}

test "conditions can be combined from an array, a list or a slice, which the caller keeps" {
  array = [their("x").is_present(), their("y").is_present()]
  list: List<Condition> = [array[0], array[1]]
  expect any_of(array) == :any_of(list) and any_of(list) == any_of(list[..])
  expect all_of(array) == :all_of(list) and all_of(list) == all_of(list[..])
}
