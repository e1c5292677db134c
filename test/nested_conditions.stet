// A caller may make a condition by adding one part at a time, and if the kinds of group alternate,
// it's nested as deep as it's long. Whatever is done with it should take about as long as if the
// parts were given all at once.
import matchmaker { Condition, Party, all_of, any_of, drop_demand, explain, partners, their }
import ./timing { confirm_speed, time_of }

const depth = 20_000

type Shape = flat | any_at_end | any_at_start | all_at_end | all_at_start | alternating

fn part(number: Int) -> Condition {
  their("host").equals("machine-{number}.rack-7.north-hall.cluster.example.org")
}

fn Shape.condition(self) -> Condition {
  var whole = part(0)
  match self {
    :flat => whole = any_of(List.filled_by(depth, part))
    :any_at_end => for number in 1..depth { whole = any_of([whole, part(number)]) }
    :any_at_start => for number in 1..depth { whole = any_of([part(number), whole]) }
    :all_at_end => for number in 1..depth { whole = all_of([whole, part(number)]) }
    :all_at_start => for number in 1..depth { whole = all_of([part(number), whole]) }
    :alternating => for number in 1..depth {
      if number % 2 == 0 {
        whole = any_of([whole, part(number)])
      } else {
        whole = all_of([whole, part(number)])
      }
    }
  }

  whole
}

fn times_of_steps(shape: Shape) -> List<(Text, Duration)> {
  var job = Party("job"), machines = [Party("machine")]
  [
    ("building", time_of(() => job.need(shape.condition()))),
    ("matching", time_of(() => _ = partners(job, machines))),
    ("explaining", time_of(() => _ = explain(job, machines))),
    (
      "printing",
      time_of(() => {
        if "{explain(job, machines)}".count("host") != depth * 2 { panic("parts are missing") }
      }),
    ),
    (
      "dropping",
      time_of(() => {
        explanation = explain(job, machines)
        drop_demand(explanation.findings[0].demand, edit job, edit machines)
        if partners(job, machines).size != 1 { panic("no partner was gained") }
      }),
    ),
  ]
}

fn grown_in_front(size: Int) -> Condition {
  var whole = part(0)
  for number in 1..size { whole = any_of([part(number), whole]) }
  whole
}

// Moving every part for each one that's added would take minutes.
fn adding_in_front_is_not_quadratic() {
  short = time_of(() => _ = grown_in_front(depth))
  confirm_speed("adding 300,000 in front", time_of(() => _ = grown_in_front(300_000)), short)
}

fn main() {
  adding_in_front_is_not_quadratic()

  usual = times_of_steps(:flat)
  for shape in Shape.all {
    for index, (step, actual) in times_of_steps(shape) {
      confirm_speed("{step} {shape}", actual, usual[index].1)
    }
  }
}
