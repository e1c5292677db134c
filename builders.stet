// A short way to write conditions, as in their("memory_gb").at_least(my("memory_gb")).
part of matchmaker

// One of the other party's attributes. Its methods make conditions.
pub type TheirAttribute { name: Text }

pub fn their(name: Str) -> TheirAttribute { TheirAttribute { name } }

// Stands for an attribute of the party that makes the condition, as it is when they're matched.
pub fn my(name: Str) -> Operand { :my(name) }

pub fn TheirAttribute.is_present(self) -> Condition { :present(@name) }

pub fn TheirAttribute.is_absent(self) -> Condition { :absent(@name) }

pub fn TheirAttribute.equals(self, operand: any ToOperand of SingleKind) -> Condition {
  @compare(:equals, operand.to_operand())
}

pub fn TheirAttribute.differs_from(self, operand: any ToOperand of SingleKind) -> Condition {
  @compare(:differs_from, operand.to_operand())
}

pub fn TheirAttribute.below(self, limit: any ToOperand of NumberKind) -> Condition {
  @compare(:below, limit.to_operand())
}

pub fn TheirAttribute.at_most(self, limit: any ToOperand of NumberKind) -> Condition {
  @compare(:at_most, limit.to_operand())
}

pub fn TheirAttribute.above(self, limit: any ToOperand of NumberKind) -> Condition {
  @compare(:above, limit.to_operand())
}

pub fn TheirAttribute.at_least(self, limit: any ToOperand of NumberKind) -> Condition {
  @compare(:at_least, limit.to_operand())
}

pub fn TheirAttribute.is_one_of(self, list: any ToOperand of ListKind) -> Condition {
  @compare(:is_one_of, list.to_operand())
}

pub fn TheirAttribute.is_none_of(self, list: any ToOperand of ListKind) -> Condition {
  @compare(:is_none_of, list.to_operand())
}

// The attribute is a list that has this item.
pub fn TheirAttribute.includes(self, item: any ToOperand of SingleKind) -> Condition {
  @compare(:includes, item.to_operand())
}

// The attribute is a list, and each of its items differs from this one.
pub fn TheirAttribute.excludes(self, item: any ToOperand of SingleKind) -> Condition {
  @compare(:excludes, item.to_operand())
}

fn TheirAttribute.compare(self, operator: Operator, take operand: Operand) -> Condition {
  :compare(Comparison { attribute: @name, operator, operand })
}

// What an attribute can be compared with: a value, or my("name").
pub trait ToOperand {
  // Decides which comparisons take it. Value stands for a kind that's only known at run time.
  type Kind = Value
  to_operand(self) -> Operand
}

pub Operand is ToOperand {
  fn to_operand(self) -> Operand { self }
}

pub Value is ToOperand {
  fn to_operand(self) -> Operand { :value(@to_value()) }
}

pub Int is ToOperand {
  Kind = Number
  fn to_operand(self) -> Operand { :value(@to_value()) }
}

pub F64 is ToOperand {
  Kind = Number
  fn to_operand(self) -> Operand { :value(@to_value()) }
}

pub Str is ToOperand {
  Kind = Text
  fn to_operand(self) -> Operand { :value(@to_value()) }
}

pub Text is ToOperand {
  Kind = Text
  fn to_operand(self) -> Operand { :value(@to_value()) }
}

pub Bool is ToOperand {
  Kind = Bool
  fn to_operand(self) -> Operand { :value(@to_value()) }
}

pub List<T: ToValue> is ToOperand {
  Kind = List<Value>
  fn to_operand(self) -> Operand { :value(@to_value()) }
}

pub Slice<T: ToValue> is ToOperand {
  Kind = List<Value>
  fn to_operand(self) -> Operand { :value(@to_value()) }
}

pub Array<T: ToValue, n> is ToOperand {
  Kind = List<Value>
  fn to_operand(self) -> Operand { :value(@to_value()) }
}

// The kinds that each comparison takes. With any other, it could never hold.

pub trait NumberKind { else "Only numbers have an order." }

pub trait SingleKind {
  else "Compare with one item at a time, or use is_one_of or is_none_of."
}

pub trait ListKind { else "Give a list, or use equals or differs_from." }

pub number.Number is NumberKind, SingleKind
pub Text is SingleKind
pub Bool is SingleKind
pub List<T> is ListKind
pub Value is NumberKind, SingleKind, ListKind
