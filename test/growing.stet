// Grows a condition one part at a time, in each way that a caller might.
import matchmaker { Condition, all_of, any_of }

pub type Kind = any_of | all_of

// `alternating` adds at the end and switches kind each time, so the result is as deep as it's long.
pub type Growth = all_at_once | at_end | in_front | at_both_ends | alternating

pub fn Kind.group(self, take parts: List<Condition>) -> Condition {
  if self == :any_of { any_of(parts) } else { all_of(parts) }
}

fn Kind.other(self) -> Kind {
  if self == :any_of { :all_of } else { :any_of }
}

// The parts are numbered from 0, in the order in which they're added.
pub fn grown(kind: Kind, growth: Growth, size: Int, part: fn(Int) -> Condition) -> Condition {
  if growth == :all_at_once { return kind.group(List.filled_by(size, part)) }

  var whole = part(0)
  for number in 1..size {
    is_even = number % 2 == 0
    next_kind = if growth == :alternating and not is_even { kind.other() } else { kind }
    if growth == :in_front or (growth == :at_both_ends and is_even) {
      whole = next_kind.group([part(number), whole])
    } else {
      whole = next_kind.group([whole, part(number)])
    }
  }

  whole
}
