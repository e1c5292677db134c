// A caller that adds one alternative at a time makes a condition that's nested as deep as it's
// long. That should take about as long as giving them all at once.
import matchmaker { Condition, any_of, their }
import ./timing { confirm_speed, time_of }

const depth = 20_000

fn alternative(number: Int) -> Condition { their("host").equals(number) }

fn main() {
  at_once = time_of(() => _ = any_of(List.filled_by(depth, alternative)))
  one_at_a_time = time_of(() => {
    var allowed = any_of([])
    for number in 0..depth { allowed = any_of([allowed, alternative(number)]) }
  })

  confirm_speed("adding alternatives one at a time", one_at_a_time, at_once)
}
