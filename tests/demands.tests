import matchmaker { Demand, Party, drop_demand, explain, is_match, my, their, unmet_demands }
import ./cluster { job, machine, machine_for }

// A job and a machine that are kept apart by one demand of each kind.
fn mismatched_pair() -> (Party, Party) {
  var request = job("vision", 64), offer = machine_for("speech", 8)
  request.mark("untrusted")
  offer.mark("preemptible")
  (request, offer)
}

fn demands_between_them() -> List<Demand> {
  [
    :my_condition(their("memory_gb").at_least(my("memory_gb"))),
    :their_condition(their("team").equals("speech")),
    :my_mark("untrusted"),
    :their_mark("preemptible"),
  ]
}

test "every demand that keeps a pair apart is found" {
  (request, offer) = mismatched_pair()
  expect unmet_demands(request, offer).keys() == demands_between_them()
  expect unmet_demands(job("vision", 8), machine(8)).is_empty()
}

test "dropping a demand leaves the others" {
  (request, offer) = mismatched_pair()
  demand = demands_between_them()[each(0..4)]
  var asker = request, candidates = [offer]
  drop_demand(demand, edit asker, edit candidates)
  expect unmet_demands(asker, candidates[0]).keys()
    == demands_between_them().filter(other => other != demand)
}

test "dropping every demand makes a match, and hides no warning" {
  (request, offer) = mismatched_pair()
  var asker = request, candidates = [offer]
  for demand in demands_between_them() { drop_demand(demand, edit asker, edit candidates) }
  expect is_match(asker, candidates[0])
  expect asker.marks.has("untrusted") and candidates[0].marks.has("preemptible")
}

test "a condition that both sides make is two demands" {
  var asker = Party("a"), candidate = Party("b")
  condition = their("licensed").equals(true)
  asker.need(condition)
  candidate.need(condition)

  var candidates = [candidate]
  drop_demand(:my_condition(condition), edit asker, edit candidates)
  expect unmet_demands(asker, candidates[0]).keys() == [Demand.their_condition(condition)]
}

test "dropping a demand changes nothing else about either side" {
  var (request, offer) = mismatched_pair()
  request.prefer(their("memory_gb").at_least(my("memory_gb")), 3)
  offer.prefer(their("team").equals("speech"), 4)
  offer.set("rack", 7)

  var asker = copy request, candidates = [copy offer]
  demand = demands_between_them()[each(0..4)]
  drop_demand(demand, edit asker, edit candidates)
  match demand {
    :my_condition(_) => request.conditions = Set()
    :their_condition(_) => offer.conditions = Set()
    :my_mark(_) => offer.tolerate("untrusted")
    :their_mark(_) => request.tolerate("preemptible")
  }

  expect asker == request and candidates[0] == offer
}

test "after a condition is dropped, the others are still reported in the order they were stated" {
  (a, b, c) = (their("a").is_present(), their("b").is_present(), their("c").is_present())
  var party = Party("picky")
  for condition in [a, b, c] { party.need(condition) }

  var asker = copy party, candidates = [party]
  drop_demand(:my_condition(a), edit asker, edit candidates)
  drop_demand(:their_condition(a), edit asker, edit candidates)
  expect explain(asker, candidates).findings.map(finding => finding.demand)
    == [Demand.my_condition(b), :my_condition(c), :their_condition(b), :their_condition(c)]
}
