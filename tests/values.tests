import matchmaker { Number, Operand, ToOperand, ToValue, Value }

// A value has to be the same whether it's an attribute or what one is compared with.
fn is_recorded_as<T: ToValue + ToOperand>(given: T, expected: Value) -> Bool {
  given.to_value() == expected and given.to_operand() == Operand.value(expected)
}

test "a number is recorded as it's given" (whole: Int, float: F64) {
  expect is_recorded_as(whole, :number(Number.from_int(whole)))
  expect is_recorded_as(float, :number(Number.from_float(float)))
}

test "text is recorded as it's given" (text: Text) {
  expect is_recorded_as(text, :text(text)) and is_recorded_as(text[..], :text(text))
}

test "text isn't trimmed, folded or read as another kind" {
  text = each(" Arm64\n", "É", "64", "true", "")
  expect is_recorded_as(text, :text(text)) and is_recorded_as(Text(text), :text(text))
}

test "a flag and a Value are recorded as they're given" (flag: Bool, value: Value) {
  expect is_recorded_as(flag, :flag(flag)) and is_recorded_as(value, value)
}

test "a list keeps its items, in order" (items: List<Value>, a: Value, b: Value) {
  expect is_recorded_as(items, :list(items)) and is_recorded_as(items[..], :list(items))
  expect is_recorded_as([a, b, a], :list([a, b, a]))
}
