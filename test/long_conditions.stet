// A condition can be long, as a list of allowed hosts is. No call should pay for that length again
// at each candidate, except to look through the list.
import matchmaker { Party, explain, partners, their }

const pool_size = 200_000

fn time_of(work: fn()) -> Duration {
  start = Clock.monotonic()
  work()
  Clock.monotonic() - start
}

// The margin is wide, since the machine may be slow or busy.
fn confirm_speed(what: Str, actual: Duration, usual: Duration) {
  if actual > usual * 5 + 1s { panic("{what} took {actual}, where about {usual} should do") }
}

fn machine(number: Int) -> Party {
  var party = Party("machine {number}")
  party.set("host", "machine-{number}.example.org")
  party
}

fn explaining_an_allow_list_is_as_quick_as_matching_it() {
  machines = List.filled_by(pool_size, machine)

  // No machine has this attribute, so there's no need to look through the list.
  var job = Party("job")
  job.need(their("rack").is_one_of(List.filled_by(5_000, number => "rack-{number}")))

  matching = time_of(() => if not partners(job, machines).is_empty() { panic("found a partner") })
  explaining = time_of(() => {
    if explain(job, machines).findings[0].gain != pool_size { panic("the gain is wrong") }
  })

  confirm_speed("explaining an allow list", explaining, matching)
}

fn main() { explaining_an_allow_list_is_as_quick_as_matching_it() }
