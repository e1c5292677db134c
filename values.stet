// The values that attributes hold.
part of matchmaker

pub type Number = number.Number

pub type Value = number(Number) | text(Text) | flag(Bool) | list(List<Value>)

// Lets a caller write 64, 0.5, "arm64", true or ["cuda", "rdma"] wherever a Value is needed.
pub trait ToValue { to_value(self) -> Value }

pub Value is ToValue {
  fn to_value(self) -> Value { self }
}

pub Int is ToValue {
  fn to_value(self) -> Value { :number(Number.from_int(self)) }
}

pub F64 is ToValue {
  fn to_value(self) -> Value { :number(Number.from_float(self)) }
}

pub Str is ToValue {
  fn to_value(self) -> Value { :text(self) }
}

pub Text is ToValue {
  fn to_value(self) -> Value { :text(self) }
}

pub Bool is ToValue {
  fn to_value(self) -> Value { :flag(self) }
}

pub List<T: ToValue> is ToValue {
  fn to_value(self) -> Value { list_of(self) }
}

pub Slice<T: ToValue> is ToValue {
  fn to_value(self) -> Value { list_of(self) }
}

pub Array<T: ToValue, n> is ToValue {
  fn to_value(self) -> Value { list_of(self) }
}

fn list_of<T: ToValue>(items: [T]) -> Value { :list(items.map(item => item.to_value())) }

// Only numbers have an order, since ordering text would put version "10" before version "9".
fn Value.relation_to(self, other: Value) -> Relation {
  match (self, other) {
    (:number(a), :number(b)) => a.relation_to(b)
    (:text(a), :text(b)) => if a == b { :same } else { :different }
    (:flag(a), :flag(b)) => if a == b { :same } else { :different }
    else => :incomparable
  }
}
