import matchmaker { Demand, Finding, Party, drop_demand, explain, partners, their }
import ./cluster { enough_memory, job, machine, machine_for }

test "a candidate counts under every demand that it fails, and as a gain only if that's one" {
  var marked = machine(64)
  marked.mark("preemptible")
  machines = [machine(8), machine_for("speech", 8), machine_for("speech", 16), marked]
  explanation = explain(job("vision", 64), machines)
  expect explanation.candidate_count == 4
  expect explanation.findings == [
    Finding { demand: :my_condition(enough_memory()), removed: 3, gain: 1 },
    Finding { demand: :their_condition(their("team").equals("speech")), removed: 2, gain: 0 },
    Finding { demand: :their_mark("preemptible"), removed: 1, gain: 1 },
  ]
}

test "the asker's conditions are reported even if they removed nobody" {
  unhurt = [Finding { demand: :my_condition(enough_memory()), removed: 0, gain: 0 }]
  expect explain(job("vision", 8), []).findings == unhurt
  expect explain(job("vision", 8), [machine_for("vision", 8)]).findings == unhurt
}

test "findings that removed equally many are in the order in which they came up" {
  var request = job("vision", 64), first = machine_for("speech", 64)
  request.need(their("rack").is_absent())
  request.mark("untrusted")
  first.mark("preemptible")
  first.mark("loud")

  var second = machine_for("ads", 8)
  second.set("rack", 7)
  second.tolerate("untrusted")
  expect explain(request, [first, second]).findings.map(finding => finding.demand) == [
    Demand.my_condition(enough_memory()),
    :my_condition(their("rack").is_absent()),
    :their_condition(their("team").equals("speech")),
    :my_mark("untrusted"),
    :their_mark("preemptible"),
    :their_mark("loud"),
    :their_condition(their("team").equals("ads")),
  ]
}

test "a condition that's stated twice is one demand" {
  var request = job("vision", 8)
  request.need(their("memory_gb").at_least(64))
  request.need(their("memory_gb").at_least(64.0))
  expect explain(request, [machine(8)]).findings.map(finding => finding.gain) == [1, 0]
}

test "a list in two orders is two demands" {
  conditions = [["speech", "ads"], ["ads", "speech"]].map(teams => their("team").is_one_of(teams))
  var request = Party("job"), machines = [Party("oak"), Party("elm")]
  request.set("team", "vision")
  for index, condition in conditions { machines[index].need(condition) }

  explanation = explain(request, machines)
  expected = conditions.map(condition => Finding {
    demand: :their_condition(condition),
    removed: 1,
    gain: 1,
  })

  expect explanation.findings == expected and explanation.suggestions() == expected
}

test "the asker's own mark can be what removes its candidates" {
  var request = job("vision", 8)
  request.mark("untrusted")
  expect explain(request, [machine(8), machine(8)]).findings[0]
    == Finding { demand: :my_mark("untrusted"), removed: 2, gain: 2 }
}

test "each suggestion gains what it says, and the largest gain comes first" {
  request = job("vision", 64)
  machines = [
    machine(8),
    machine_for("speech", 64),
    machine_for("speech", 64),
    machine_for("ads", 8),
    machine_for("ads", 9),
    machine(64),
  ]
  suggestions = explain(request, machines).suggestions()
  expect suggestions.map(finding => (finding.demand, finding.gain)) == [
    (Demand.their_condition(their("team").equals("speech")), 2),
    (Demand.my_condition(enough_memory()), 1),
  ]

  for suggestion in suggestions {
    var asker = copy request, candidates = copy machines
    drop_demand(suggestion.demand, edit asker, edit candidates)
    expect partners(asker, candidates).size == partners(request, machines).size + suggestion.gain
  }
}

test "suggestions with equal gains keep the order of the findings" {
  machines = [
    machine_for("speech", 64),
    machine_for("ads", 64),
    machine_for("search", 64),
    machine_for("search", 8),
  ]
  expect explain(job("vision", 64), machines).suggestions() == [
    Finding { demand: :their_condition(their("team").equals("search")), removed: 2, gain: 1 },
    Finding { demand: :their_condition(their("team").equals("speech")), removed: 1, gain: 1 },
    Finding { demand: :their_condition(their("team").equals("ads")), removed: 1, gain: 1 },
  ]
}

test "nothing is suggested if every candidate fails two demands" {
  expect explain(job("vision", 64), [machine_for("speech", 8)]).suggestions().is_empty()
}
