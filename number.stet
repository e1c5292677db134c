// A number that came from an Int or an F64. Neither is rounded to the other's type, so ids above
// 2^53 stay distinct, and 2 equals 2.0.

pub type Number { form: Form }

pub Number is Equal

// A float is kept as its bits, since conditions are keys of Sets and an F64 can't be in a key.
type Form = whole(Int) | float_bits(u64)

// How one value stands to another. The first three are for numbers. Values that have no order are
// the `same` or `different`, and two that are `incomparable` are neither.
internal type Relation = less | equal | greater | same | different | incomparable

pub fn Number.from_int(whole: Int) -> Number { Number { form: :whole(whole) } }

pub fn Number.from_float(float: F64) -> Number {
  // This makes "at least 2" and "at least 2.0" the same condition.
  if float.to_int() is some(whole) and F64(whole) == float { return Number.from_int(whole) }

  Number { form: :float_bits(float.bits()) }
}

// Returns none unless the number is whole and fits in an Int.
pub fn Number.to_int(self) -> Int? {
  if @form is :whole(whole) { whole } else { none }
}

// Returns the nearest F64.
pub fn Number.to_float(self) -> F64 {
  match @form {
    :whole(whole) => F64(whole)
    :float_bits(bits) => F64.from_bits(bits)
  }
}

// NaN is incomparable with every number.
internal fn Number.relation_to(self, other: Number) -> Relation {
  match (@form, other.form) {
    (:whole(a), :whole(b)) => order(a, b)
    // Rounding an Int never carries it past a float. It can only land on one that's whole, and the
    // one such float that isn't kept as an Int is 2^63, which is above them all.
    (:whole(_), :float_bits(_)) if @to_float() == other.to_float() => :less
    (:float_bits(_), :whole(_)) if @to_float() == other.to_float() => :greater
    else => order(@to_float(), other.to_float())
  }
}

fn order<T: Ordered>(a: T, b: T) -> Relation {
  if a < b { :less } else if a > b { :greater } else if a == b { :equal } else { :incomparable }
}

pub Number is Shown {
  fn text(self) -> Text {
    match @form {
      :whole(whole) => "{whole}"
      :float_bits(bits) => "{F64.from_bits(bits)}"
    }
  }
}
