// Grows conditions one part at a time, and confirms that every call answers as it does for the
// single group. test/on_node.sh also runs this on Node, whose stack is much smaller.
import matchmaker { Condition, Match, Party, their }
import matchmaker { drop_demand, explain, partners, place }
import ./confirming { confirm }
import ./growing { Growth, Kind, grown }

// An `any_of` lists the hosts that are allowed, and an `all_of` those that are refused.
fn host_part(kind: Kind, number: Int) -> Condition {
  host = "h{number}"
  if kind == :any_of { their("host").equals(host) } else { their("host").differs_from(host) }
}

// These have the first host, the last, another and none.
fn four_machines(size: Int) -> List<Party> {
  var machines = List.filled(4, Party("machine"))
  for index, host in [Text("h0"), "h{size - 1}", "other"] { machines[index].set("host", host) }
  machines
}

fn positions(matches: [Match]) -> List<Int> { matches.map(found => Int(found.index)) }

fn confirm_need(condition: Condition, size: Int, accepted: List<Int>) {
  var job = Party("job"), machines = four_machines(size)
  job.need(condition)
  confirm("partners", positions(partners(job, machines)), accepted)

  explanation = explain(job, machines)
  removed = 4 - accepted.size
  confirm("findings", explanation.findings.map(found => (found.removed, found.gain)), [
    (removed, removed),
  ])

  // It's printed as a finding, and again as a suggestion.
  confirm("printed parts", "{explanation}".count("host"), size * 2)
  confirm("printed parts, once shortened", "{explanation.shortened(0)}".count("host"), size)

  [:placed(found)] = place([job], edit machines) else panic("the job wasn't placed")
  confirm("the job's machine", Int(found.index), accepted[0])

  drop_demand(explanation.suggestions()[0].demand, edit job, edit machines)
  confirm("partners after dropping", partners(job, machines).size, 4)
}

fn confirm_preference(condition: Condition, size: Int, accepted: List<Int>) {
  var job = Party("job")
  job.prefer(condition, 5)
  matches = partners(job, four_machines(size)).sorted_by(found => found.index)
  expected = List.filled_by(4, index => i128(if accepted.has(index) { 5 } else { 0 }))
  confirm("scores", matches.map(found => found.score), expected)
}

// Two candidates make the condition, so it's compared and hashed as well.
fn confirm_candidates_need(condition: Condition) {
  var asker = Party("no host"), candidates = List.filled(2, Party("job"))
  for edit candidate in candidates {
    // A small Set is searched without hashing, so each has more conditions than that.
    for level in 0..12 { candidate.need(their("level {level}").is_absent()) }
    candidate.need(condition)
  }

  confirm(
    "findings",
    explain(asker, candidates).findings.map(found => (found.removed, found.gain)),
    [(2, 2)],
  )
  drop_demand(:their_condition(condition), edit asker, edit candidates)
  confirm("partners after dropping", partners(asker, candidates).size, 2)
}

fn confirm_each_growth(size: Int) {
  for kind in Kind.all {
    accepted: List<Int> = if kind == :any_of { [0, 1] } else { [2] }
    for growth in [Growth.all_at_once, :at_end, :in_front, :at_both_ends] {
      Console.print("{kind} {size} hosts, {growth}")
      condition = grown(kind, growth, size, number => host_part(kind, number))
      confirm_need(condition, size, accepted)
      confirm_preference(condition, size, accepted)
      confirm_candidates_need(condition)
    }
  }
}

// Past 20,000, parts that are added in front go into further groups.
fn main() {
  for size in [20_000, 50_000] { confirm_each_growth(size) }
}
