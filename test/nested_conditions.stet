// A caller may make a condition by adding one part at a time, and if the kinds of group alternate,
// it's nested as deep as it's long. Whatever is done with it should take about as long as if the
// parts were given all at once.
import matchmaker { Condition, Party, drop_demand, explain, partners, their }
import ./growing { Growth, Kind, grown }
import ./timing { confirm_speed, time_of }

const part_count = 20_000

const shapes: List<(Kind, Growth)> = [
  (:any_of, :all_at_once),
  (:any_of, :at_end),
  (:any_of, :in_front),
  (:all_of, :at_end),
  (:all_of, :in_front),
  (:any_of, :alternating),
]

fn part(number: Int) -> Condition {
  their("host").equals("machine-{number}.rack-7.north-hall.cluster.example.org")
}

fn times_of_steps(kind: Kind, growth: Growth) -> List<(Text, Duration)> {
  var job = Party("job"), machines = [Party("machine")]
  [
    ("building", time_of(() => job.need(grown(kind, growth, part_count, part)))),
    ("matching", time_of(() => _ = partners(job, machines))),
    ("explaining", time_of(() => _ = explain(job, machines))),
    (
      "printing",
      time_of(() => {
        if "{explain(job, machines)}".count("host") != part_count * 2 { panic("parts are missing") }
      }),
    ),
    (
      "dropping",
      time_of(() => {
        explanation = explain(job, machines)
        drop_demand(explanation.findings[0].demand, edit job, edit machines)
        if partners(job, machines).size != 1 { panic("no partner was gained") }
      }),
    ),
  ]
}

// Moving every part for each one that's added would take minutes.
fn adding_in_front_is_not_quadratic() {
  short = time_of(() => _ = grown(:any_of, :in_front, part_count, part))
  long = time_of(() => _ = grown(:any_of, :in_front, 300_000, part))
  confirm_speed("adding 300,000 in front", long, short)
}

fn main() {
  adding_in_front_is_not_quadratic()

  usual = times_of_steps(:any_of, :all_at_once)
  for (kind, growth) in shapes {
    for index, (step, actual) in times_of_steps(kind, growth) {
      confirm_speed("{step} {kind}, grown {growth},", actual, usual[index].1)
    }
  }
}
