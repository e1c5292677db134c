import matchmaker { Demand, Finding, Party, drop_demand, explain, is_match, my, their }
import matchmaker { unmet_demands }
import ./cluster { enough_memory, having, job, machine, machine_for, partner_indexes }

// A job and a machine that are kept apart by one demand of each kind.
fn mismatched_pair() -> (Party, Party) {
  var request = job("vision", 64), offer = machine_for("speech", 8)
  request.mark("untrusted")
  offer.mark("preemptible")
  (request, offer)
}

fn demands_between_them() -> List<Demand> {
  [
    :my_condition(enough_memory()),
    :their_condition(their("team").equals("speech")),
    :my_mark("untrusted"),
    :their_mark("preemptible"),
  ]
}

test "every demand that keeps a pair apart is found" {
  (request, offer) = mismatched_pair()
  expect unmet_demands(request, offer).keys() == demands_between_them()
  expect unmet_demands(job("vision", 8), machine(8)).is_empty()
}

test "among several demands the asker gives way on one, and a candidate on none" {
  (request, offer) = mismatched_pair()
  demand = demands_between_them()[each(0..4)]
  var asker = request, candidates = [offer]
  drop_demand(demand, edit asker, edit candidates)
  expect unmet_demands(asker, candidates[0]).keys() == match demand {
    :my_condition(_) | :their_mark(_) => demands_between_them().filter(other => other != demand)
    :their_condition(_) | :my_mark(_) | :my_use(_) | :their_use(_) => demands_between_them()
  }
}

test "a candidate that would have to give way twice isn't gained" {
  (request, offer) = mismatched_pair()
  var asker = request, candidates = [copy offer]
  for demand in demands_between_them() + demands_between_them() {
    drop_demand(demand, edit asker, edit candidates)
  }

  expect candidates[0] == offer
  expect unmet_demands(asker, offer).keys() == demands_between_them()[1..3]
}

test "dropping every demand makes a match if the candidate's is last, and hides no warning" {
  var (asker, offer) = mismatched_pair()
  if each(true, false) { offer.tolerate("untrusted") } else { asker.set("team", "speech") }

  var candidates = [offer]
  for index in [0, 3, 1, 2] {
    drop_demand(demands_between_them()[index], edit asker, edit candidates)
  }

  expect is_match(asker, candidates[0])
  expect asker.marks.has("untrusted") and candidates[0].marks.has("preemptible")
}

test "a condition that both sides make is two demands" {
  var asker = Party("a"), candidate = Party("b")
  condition = their("licensed").equals(true)
  asker.need(condition)
  candidate.need(condition)

  var candidates = [candidate]
  drop_demand(:my_condition(condition), edit asker, edit candidates)
  expect unmet_demands(asker, candidates[0]).keys() == [Demand.their_condition(condition)]
}

test "dropping a demand changes nothing else about either side" {
  var (request, offer) = mismatched_pair()
  request.prefer(enough_memory(), 3)
  offer.prefer(their("team").equals("speech"), 4)
  offer.set("rack", 7)

  // The offer only gives way if nothing else keeps the two apart.
  demand = demands_between_them()[each(0..4)]
  if demand is :their_condition(_) | :my_mark(_) {
    offer.set("memory_gb", 64)
    request.tolerate("preemptible")
    if demand is :my_mark(_) { request.set("team", "speech") } else { offer.tolerate("untrusted") }
  }

  var asker = copy request, candidates = [copy offer]
  drop_demand(demand, edit asker, edit candidates)
  match demand {
    :my_condition(_) => request.conditions = Set()
    :their_condition(_) => offer.conditions = Set()
    :my_mark(_) => offer.tolerate("untrusted")
    :their_mark(_) => request.tolerate("preemptible")
    :my_use(_) | :their_use(_) => {}
  }

  expect asker == request and candidates[0] == offer
}

test "after a condition is dropped, the others are still reported in the order they were stated" {
  (a, b, c) = (their("a").is_present(), their("b").is_present(), their("c").is_present())
  var party = Party("picky")
  for condition in [a, b, c] { party.need(condition) }

  var asker = copy party, candidates = [party], lacks_only_a = Party("")
  for name in ["b", "c"] { lacks_only_a.set(name, true) }
  drop_demand(:my_condition(a), edit asker, edit candidates)
  drop_demand(:their_condition(a), edit lacks_only_a, edit candidates)
  expect explain(asker, candidates).findings.map(finding => finding.demand)
    == [Demand.my_condition(b), :my_condition(c), :their_condition(b), :their_condition(c)]
}

fn untrusted_job() -> Party {
  var request = Party("job")
  request.mark("untrusted")
  request
}

test "a machine that isn't gained keeps its protection from the next untrusted job" {
  (big, payroll) = (machine(128), machine(8))
  var request = untrusted_job(), machines = [big, copy payroll]
  request.need(their("memory_gb").at_least(64))
  suggestions = explain(request, machines).suggestions()
  expect suggestions == [Finding { demand: :my_mark("untrusted"), removed: 2, gain: 1 }]

  drop_demand(suggestions[0].demand, edit request, edit machines)
  expect partner_indexes(request, machines) == [0] and machines[1] == payroll
  expect partner_indexes(untrusted_job(), machines) == [0]
}

test "a machine that's too small keeps its condition, which shows in the next explanation" {
  (large, speech) = (their("memory_gb").at_least(64), their("team").equals("speech"))
  var request = Party("job"), machines = [256, 32, 64].map(size => machine_for("speech", size))
  request.set("team", "vision")
  request.need(large)
  expect explain(request, machines).findings[0]
    == Finding { demand: :their_condition(speech), removed: 3, gain: 2 }

  drop_demand(:their_condition(speech), edit request, edit machines)
  expect partner_indexes(request, machines) == [0, 2] and machines[1] == machine_for("speech", 32)
  explanation = explain(request, machines)
  expect explanation.suggestions().is_empty()
  expect explanation.findings == [
    Finding { demand: :my_condition(large), removed: 1, gain: 0 },
    Finding { demand: :their_condition(speech), removed: 1, gain: 0 },
  ]
}

test "a machine that drops a condition for one job is open to everyone" {
  var request = Party("job"), machines = [Party("payroll")]
  request.set("team", "vision")
  machines[0].need(their("team").equals("finance"))
  teamless = Party("stranger")
  expect not is_match(teamless, machines[0])

  suggestions = explain(request, machines).suggestions()
  expect suggestions.map(finding => finding.demand)
    == [Demand.their_condition(their("team").equals("finance"))]

  drop_demand(suggestions[0].demand, edit request, edit machines)
  expect is_match(request, machines[0]) and is_match(teamless, machines[0])
}

test "a machine that's already a partner keeps its condition" {
  fits = their("gpus").at_most(my("gpus"))
  var request = having("gpus", 4), machines = [having("gpus", 2), having("gpus", 8)]
  for edit offer in machines { offer.need(fits) }
  expect partner_indexes(request, machines) == [1]
  expect explain(request, machines).findings
    == [Finding { demand: :their_condition(fits), removed: 1, gain: 1 }]

  drop_demand(:their_condition(fits), edit request, edit machines)
  expect partner_indexes(request, machines) == [0, 1] and machines[1].conditions.has(fits)
  expect partner_indexes(having("gpus", 16), machines) == [0]
}

test "with no gain the candidates don't give way, but the asker does" {
  (huge, pool) = (their("memory_gb").at_least(512), [machine(128), machine(8)])
  var request = untrusted_job(), machines = copy pool
  request.need(huge)
  before = copy request
  drop_demand(:my_mark("untrusted"), edit request, edit machines)
  expect request == before and machines == pool

  expect explain(request, machines).suggestions().is_empty()
  drop_demand(:my_condition(huge), edit request, edit machines)
  expect request == untrusted_job() and machines == pool
  expect explain(request, machines).findings
    == [Finding { demand: :my_mark("untrusted"), removed: 2, gain: 2 }]

  drop_demand(:my_mark("untrusted"), edit request, edit machines)
  expect partner_indexes(request, machines) == [0, 1]
}

test "a partner isn't made to tolerate a mark that the asker doesn't have" {
  var request = job("vision", 8), machines = [machine(8)]
  drop_demand(:my_mark("untrusted"), edit request, edit machines)
  expect machines == [machine(8)]
}
