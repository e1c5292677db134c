const two_to_the_53 = 1 << 53

fn int_to_float(a: Int, b: F64) -> Relation { Number.from_int(a).relation_to(Number.from_float(b)) }

test "Ints compare as Ints do" (a: Int, b: Int) {
  relation = Number.from_int(a).relation_to(Number.from_int(b))
  expect (relation == :less, relation == :equal, relation == :greater) == (a < b, a == b, a > b)
}

test "floats compare as floats do" (a: F64, b: F64) {
  relation = Number.from_float(a).relation_to(Number.from_float(b))
  expect (relation == :less, relation == :equal, relation == :greater) == (a < b, a == b, a > b)
}

test "an Int compares with a fraction by value" (a: i16, quarters: i16) {
  relation = int_to_float(a, F64(quarters) / 4.0)
  expect (relation == :less) == (Int(a) * 4 < quarters)
  expect (relation == :greater) == (Int(a) * 4 > quarters)
}

test "a large Int isn't rounded" {
  expect int_to_float(two_to_the_53 + 1, F64(two_to_the_53)) == :greater
  expect int_to_float(Int.min_value(), F64(Int.min_value())) == :equal
  expect int_to_float(Int.min_value(), -1e19) == :greater

  largest = Number.from_int(Int.max_value())
  rounded = Number.from_float(F64(Int.max_value()))
  expect largest.relation_to(rounded) == :less and rounded.relation_to(largest) == :greater
}

test "a whole float is the same number as its Int" {
  expect Number.from_float(2.0) == Number.from_int(2)
  expect Number.from_float(-0.0) == Number.from_int(0)
  expect Number.from_float(2.0).to_int() == 2 and Number.from_float(2.5).to_int() is none
}

test "infinity is above every Int, and NaN is comparable with nothing" {
  expect int_to_float(Int.max_value(), F64.infinity()) == :less

  nan = Number.from_float(0.0 / 0.0)
  expect nan.relation_to(nan) == :incomparable and int_to_float(0, 0.0 / 0.0) == :incomparable
}
