// Matches and explains a pool in which every machine has a condition of its own, which would take
// far too long if either job were quadratic.
import matchmaker { Party, any_of, drop_demand, explain, my, partners, their }
import ./confirming { confirm }

const pool_size = 200_000

// Every other machine is too small, and each is reserved for its owner unless a job is urgent.
fn machine(number: Int) -> Party {
  var party = Party("machine {number}")
  party.set("memory_gb", if number % 2 == 0 { 32 } else { 128 })
  party.set("load", F64(number % 100) / 100.0)
  party.need(any_of([their("owner").equals(number), their("is_urgent").equals(true)]))
  party
}

fn main() {
  var machines = List.filled_by(pool_size, machine), job = Party("job")
  job.set("memory_gb", 64)
  job.need(their("memory_gb").at_least(my("memory_gb")))
  job.prefer(their("load").below(0.5))

  start = Clock.monotonic()
  explanation = explain(job, machines)
  suggestions = explanation.suggestions()
  explained = Clock.monotonic()
  confirm("findings", explanation.findings.size, pool_size + 1)
  confirm("suggestions", suggestions.size, pool_size / 2)

  short = explanation.shortened(pool_size / 2).shortened(2)
  confirm("findings that are kept", short.findings.size, 2)
  confirm("findings that are left out", short.left_out, pool_size - 1)
  confirm("suggestions after shortening", short.suggestions().size, pool_size / 2)

  drop_demand(suggestions[0].demand, edit job, edit machines)
  confirm("partners after the first suggestion", partners(job, machines).size, 1)

  job.set("is_urgent", true)
  resumed = Clock.monotonic()
  matches = partners(job, machines)
  matched = Clock.monotonic()
  confirm("partners", matches.size, pool_size / 2)
  confirm("preferred partners", matches.count(found => found.score == 1), pool_size / 4)

  drop_demand(explanation.findings[0].demand, edit job, edit machines)
  confirm("partners with any memory", partners(job, machines).size, pool_size)
  confirm("printed lines", "{explanation}".lines().size, pool_size + pool_size / 2 + 3)
  Console.print("explained in {explained - start}, and matched in {matched - resumed}")
}
