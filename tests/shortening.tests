import matchmaker { Demand, Explanation, Finding, NegativeLimit, Party }
import matchmaker { drop_demand, explain, partners, their }
import ./cluster { machine, machine_for }

fn vision_job() -> Party {
  var party = Party("job")
  party.set("team", "vision")
  party.need(their("memory_gb").at_least(64))
  party
}

fn preemptible(memory_gb: Int) -> Party {
  var party = machine(memory_gb)
  party.mark("preemptible")
  party
}

fn oak() -> Party { machine_for("speech", 128) }
fn elm() -> Party { machine_for("speech", 32) }
fn ash() -> Party { preemptible(32) }
fn fir() -> Party { machine_for("ads", 32) }
fn yew() -> Party { machine(32) }

fn of_five() -> Explanation { explain(vision_job(), [oak(), elm(), ash(), fir(), yew()]) }

fn needs_64_gb() -> Demand { :my_condition(their("memory_gb").at_least(64)) }
fn only_for(team: Str) -> Demand { :their_condition(their("team").equals(team)) }

test "the findings that removed the most are kept, and the full explanation stays as it was" {
  full = of_five()
  short = full.shortened(2)
  expect short.candidate_count == 5 and short.left_out == 2
  expect short.findings == [
    Finding { demand: needs_64_gb(), removed: 4, gain: 1 },
    Finding { demand: only_for("speech"), removed: 2, gain: 1 },
  ]
  expect full.findings.size == 4 and full.left_out == 0 and full == of_five()
}

test "a tie at shortening's cut goes to the earlier finding" {
  ash_first = of_five().shortened(3)
  expect ash_first.findings.size == 3 and ash_first.left_out == 1
  expect ash_first.findings[2].demand == :their_mark("preemptible")

  fir_first = explain(vision_job(), [oak(), elm(), fir(), ash(), yew()]).shortened(3)
  expect fir_first.findings.size == 3 and fir_first.left_out == 1
  expect fir_first.findings[2].demand == only_for("ads")
}

test "a limit that has room for every finding changes nothing" {
  expect of_five().shortened(each(4, 5, Int.max_value())) == of_five()
}

test "a negative limit is refused" {
  limit = each(-1, Int.min_value())
  expect of_five().shortened(limit) fails NegativeLimit { .. }
  expect explain(Party("job"), []).shortened(limit) fails NegativeLimit { .. }
}

expect of_five().shortened(-1) fails NegativeLimit { limit: -1 }
expect "{NegativeLimit { limit: -1 }}" == "an explanation can't be shortened to -1 findings"

test "shortening again counts all that have been left out, and brings none back" {
  (first, second) = each((3, 2), (2, 10))
  twice = of_five().shortened(first).shortened(second)
  expect twice == of_five().shortened(2) and twice.left_out == 2
}

test "a limit of 0 leaves out every finding" {
  short = explain(vision_job(), [elm(), ash(), fir()]).shortened(0)
  expect short.findings.is_empty() and short.left_out == 4
}

test "a limit of 0 leaves out even a condition that had no candidate to remove" {
  short = explain(vision_job(), []).shortened(0)
  expect short.findings.is_empty() and short.left_out == 1
}

test "the findings that removed the most are kept even if a caller has rearranged them" {
  var rearranged = of_five()
  rearranged.findings.reverse()
  expect rearranged.shortened(3).findings.map(finding => finding.demand)
    == [needs_64_gb(), only_for("speech"), only_for("ads")]
}

test "a demand that's left out is still suggested, and gains what it says" {
  var request = vision_job(), machines = [elm(), fir(), preemptible(64)]
  short = explain(request, machines).shortened(1)
  expect short.findings == [Finding { demand: needs_64_gb(), removed: 2, gain: 0 }]
  expect short.left_out == 3

  suggestions = short.suggestions()
  expect suggestions == [Finding { demand: :their_mark("preemptible"), removed: 1, gain: 1 }]
  drop_demand(suggestions[0].demand, edit request, edit machines)
  expect partners(request, machines).size == 1
}

test "suggestions with equal gains keep their order, however they came to be left out" {
  full = explain(vision_job(), [yew(), oak(), preemptible(64), machine_for("ads", 64)])
  expect full.suggestions().size == 4
  expect full.shortened(each(0..=4)).shortened(each(0..=4)).suggestions() == full.suggestions()
}

test "the printed findings are followed by how many are left out" {
  full = of_five()
  short = each(full.shortened(2), full.shortened(3).shortened(2), full.shortened(2).shortened(10))
  expect "{short}" == """
    Candidates removed by each demand, out of 5:
      4  asker's condition: memory_gb >= 64
      2  candidate's condition: team == "speech"
      and 2 more
    Partners gained by dropping one demand:
      1  asker's condition: memory_gb >= 64
      1  candidate's condition: team == "speech"
    """
}

expect "{of_five().shortened(3)}".lines()[3..5]
  == ["  1  candidate's mark, not tolerated: preemptible", "  and 1 more"]

test "a shortened explanation with nothing left out prints as the full one does" {
  expect "{of_five().shortened(each(4, Int.max_value()))}" == "{of_five()}"
  expect "{explain(Party("job"), [yew()]).shortened(0)}" == "No demand removed a candidate."
}

test "an explanation with every finding left out doesn't say that no demand removed a candidate" {
  expect "{explain(vision_job(), [elm(), ash(), fir()]).shortened(0)}" == """
    Candidates removed by each demand, out of 3:
      and 4 more
    Dropping any one demand would gain no partner.
    """
}

expect "{explain(vision_job(), []).shortened(0)}" == "There are no candidates."

test "a shortened explanation doesn't say that no drop would help, when a left-out one would" {
  expect "{explain(vision_job(), [elm(), fir(), preemptible(64)]).shortened(1)}" == """
    Candidates removed by each demand, out of 3:
      2  asker's condition: memory_gb >= 64
      and 3 more
    Partners gained by dropping one demand:
      1  candidate's mark, not tolerated: preemptible
    """
}

test "the line that counts the left-out findings begins with two spaces, however wide the counts are" {
  machines = List.filled_by(100_000, index => {
    var party = machine(32)
    party.need(their("hours").at_most(index + 1))
    party
  })

  expect "{explain(vision_job(), machines).shortened(2)}" == """
    Candidates removed by each demand, out of 100000:
      100000  asker's condition: memory_gb >= 64
           1  candidate's condition: hours <= 1
      and 99999 more
    Dropping any one demand would gain no partner.
    """
}
