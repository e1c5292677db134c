const two_to_the_53 = 1 << 53

fn int_to_float(a: Int, b: F64) -> Relation { Number.from_int(a).relation_to(Number.from_float(b)) }

test "Ints compare as Ints do" (a: Int, b: Int) {
  relation = Number.from_int(a).relation_to(Number.from_int(b))
  expect (relation == :less, relation == :equal, relation == :greater) == (a < b, a == b, a > b)
}

test "floats compare as floats do" (a: F64, b: F64) {
  relation = Number.from_float(a).relation_to(Number.from_float(b))
  expect (relation == :less, relation == :equal, relation == :greater) == (a < b, a == b, a > b)
}

test "an Int compares with a fraction by value" (a: i16, quarters: i16) {
  relation = int_to_float(a, F64(quarters) / 4.0)
  expect (relation == :less) == (Int(a) * 4 < quarters)
  expect (relation == :greater) == (Int(a) * 4 > quarters)
}

test "a large Int isn't rounded" {
  expect int_to_float(two_to_the_53 + 1, F64(two_to_the_53)) == :greater
  expect int_to_float(Int.min_value(), F64(Int.min_value())) == :equal
  expect int_to_float(Int.min_value(), -1e19) == :greater

  largest = Number.from_int(Int.max_value())
  rounded = Number.from_float(F64(Int.max_value()))
  expect largest.relation_to(rounded) == :less and rounded.relation_to(largest) == :greater
}

// A float's exact value times 2^53, read from its bits. Its size has to be from 0.5 to 2^65.
fn scaled(float: F64) -> i128 {
  bits = float.bits()
  significand = i128((bits & ((1 << 52) - 1)) | (1 << 52))
  size = significand << (Int((bits >> 52) & 0x7ff) - 1022)
  if float < 0.0 { -size } else { size }
}

fn by_sign(excess: i128) -> Relation {
  if excess < 0 { :less } else if excess > 0 { :greater } else { :equal }
}

test "an Int compares exactly with the floats around each power of two" {
  for power in 0..=63 {
    for sign in [-1, 1] {
      center = (i128(1) << power) * sign
      for offset in [-1025, -1024, -513, -512, -2, -1, 0, 1, 2, 512, 513, 1024, 1025] {
        whole = Int.of(center + offset) else continue
        for step in 0..=4 {
          float = F64.from_bits((F64(sign) * 2.0.powi(power)).bits() + u64(step) - 2)
          excess = i128(whole) * two_to_the_53 - scaled(float)
          expect int_to_float(whole, float) == by_sign(excess)
          expect Number.from_float(float).relation_to(Number.from_int(whole)) == by_sign(-excess)
        }
      }
    }
  }
}

test "a large Int compares exactly with the floats next to it" (bits: u64, is_negative: Bool) {
  power = each(53..63)
  size = (1 << power) + Int((bits *% 0x9e3779b97f4a7c15) >> (64 - power))
  whole = if is_negative { -size } else { size }
  for step in 0..=2 {
    float = F64.from_bits(F64(whole).bits() + u64(step) - 1)
    excess = i128(whole) * two_to_the_53 - scaled(float)
    expect int_to_float(whole, float) == by_sign(excess)
    expect Number.from_float(float).relation_to(Number.from_int(whole)) == by_sign(-excess)
  }
}

test "a whole float is the same number as its Int" {
  expect Number.from_float(2.0) == Number.from_int(2)
  expect Number.from_float(-0.0) == Number.from_int(0)
  expect Number.from_float(2.0).to_int() == 2 and Number.from_float(2.5).to_int() is none
}

test "infinity is above every Int, and NaN is comparable with nothing" {
  expect int_to_float(Int.max_value(), F64.infinity()) == :less

  nan = Number.from_float(0.0 / 0.0)
  expect nan.relation_to(nan) == :incomparable and int_to_float(0, 0.0 / 0.0) == :incomparable
}
