// A condition can be long, as a list of allowed hosts is. No call should pay for that length again
// at each candidate, except to look through the list.
import matchmaker { Condition, Party, all_of, any_of, drop_demand, explain, find, partners, their }
import ./timing { confirm_speed, time_of }

const pool_size = 100_000
const long = 10_000

fn machine(number: Int) -> Party {
  var party = Party("machine {number}")
  party.set("host", "machine-{number}.example.org")

  // A small Set is searched without hashing, so each machine has more conditions than that.
  for level in 0..12 { party.need(their("level").differs_from(level)) }
  party
}

fn new_job() -> Party {
  var job = Party("job")
  job.set("level", -1)
  job
}

fn explaining_an_allow_list_is_as_quick_as_matching_it() {
  machines = List.filled_by(pool_size, machine)

  // No machine has this attribute, so there's no need to look through the list.
  var job = new_job()
  job.need(their("rack").is_one_of(List.filled_by(5_000, number => "rack-{number}")))

  matching = time_of(() => if not partners(job, machines).is_empty() { panic("found a partner") })
  explaining = time_of(() => {
    if explain(job, machines).findings[0].gain != pool_size { panic("the gain is wrong") }
  })

  confirm_speed("explaining an allow list", explaining, matching)
}

// Each of these is settled at a glance, however long it is. Nobody has a rack.
type Shape = list | text | unmet_group | met_group

fn Shape.condition(self, size: Int) -> Condition {
  match self {
    :list => their("rack").is_one_of(List.filled_by(size, number => "rack-{number}"))
    :text => their("rack").equals("a long name ".repeat(size * 10))
    :unmet_group => all_of(List.filled_by(size, number => their("rack").above(number)))
    :met_group => any_of(List.filled(size, their("rack").is_absent()))
  }
}

type Role = asker_need | asker_preference | candidate_need

// Times each call that takes a pool, with one condition in the given role.
fn times_of_calls(condition: Condition, role: Role, pool: [Party]) -> List<(Text, Duration)> {
  var job = new_job(), machines = copy pool
  match role {
    :asker_need => job.need(condition)
    :asker_preference => job.prefer(condition)
    :candidate_need => machines[0].need(condition)
  }

  var marked = copy job
  marked.mark("new")
  [
    ("partners", time_of(() => _ = partners(job, machines))),
    ("explain", time_of(() => _ = explain(job, machines).suggestions())),
    ("find", time_of(() => _ = find(job, machines))),
    ("dropping a mark", time_of(() => drop_demand(:my_mark("new"), edit marked, edit machines))),
    (
      "dropping mine",
      time_of(() => drop_demand(:my_condition(condition), edit job, edit machines)),
    ),
    (
      "dropping theirs",
      time_of(() => drop_demand(:their_condition(condition), edit job, edit machines)),
    ),
  ]
}

fn no_call_pays_for_length_at_each_candidate() {
  pool = List.filled_by(pool_size, machine)
  for role in Role.all {
    usual = times_of_calls(Shape.list.condition(1), role, pool)
    for shape in Shape.all {
      for index, (call, actual) in times_of_calls(shape.condition(long), role, pool) {
        confirm_speed("{call}, with a long {shape} as {role},", actual, usual[index].1)
      }
    }
  }
}

fn main() {
  explaining_an_allow_list_is_as_quick_as_matching_it()
  no_call_pays_for_length_at_each_candidate()
}
