import matchmaker { AmountError, Demand, Finding, Party }
import matchmaker { drop_demand, explain, is_match, partners, their, unmet_demands }
import ./cluster { partner_indexes, stocked, using }

test "an amount is 0 until it's stated, and stating it again replaces it" {
  amount = each(0, 64, Int.max_value())
  var party = Party("oak")
  expect party.stock.total("memory_gb") == 0 and party.stock.left("memory_gb") == 0

  for stated in [128, amount] {
    party.set_stock("memory_gb", stated)
    party.use("watts", stated)
  }

  expect party.stock.total("memory_gb") == amount and party.stock.left("memory_gb") == amount
  expect party.usage.size == 1 and party.usage["watts"] == amount
  expect party.stock.left("Memory_gb") == 0 and party.attributes.is_empty()
}

test "a negative amount is refused, and changes nothing" {
  (resource, amount) = (each("memory_gb", "gpus"), each(-1, Int.min_value()))
  var party = Party("oak")
  party.set_stock("memory_gb", 128)
  party.use("memory_gb", 1)
  before = copy party
  expect party.set_stock(resource, amount) fails :negative(_)
  expect party.use(resource, amount) fails :negative(_)
  expect party == before
}

expect "{AmountError.negative("memory gb")}" == `an amount of "memory gb" can't be negative`

expect "{AmountError.below_held("gpus", 2)}"
  == "the stock of gpus can't be less than the 2 that's held"

// A caller can write a party as a record.
expect Party { name: "oak" } == Party("oak")

test "a pair matches only if each has room for all that the other uses, whichever asks" {
  (memory_gb, watts) = (each(64, 65), each(10, 11))
  var request = using("job", memory_gb), offer = stocked("elm", 64)
  request.set_stock("watts", 10)
  offer.use("watts", watts)
  expected = memory_gb == 64 and watts == 10
  expect is_match(request, offer) == expected and is_match(offer, request) == expected
}

test "conditions and preferences don't see resources" {
  var request = Party("job"), offer = stocked("elm", 64)
  request.prefer(their("memory_gb").is_present())
  expect partners(request, [offer])[0].score == 0

  request.need(their("memory_gb").at_least(1))
  expect not is_match(request, offer)
}

test "the candidates' uses of one resource are one demand, whatever the amounts" {
  (oak, jobs) = (stocked("oak", 128), [128, 129, 300].map(amount => using("job", amount)))
  expect partner_indexes(oak, jobs) == [0]

  findings = explain(oak, jobs).findings
  expect findings == [Finding { demand: :their_use("memory_gb"), removed: 2, gain: 0 }]
  expect "{findings[0].demand}" == "candidate's use, no room: memory_gb"
}

test "uses come up after the marks, the asker's first, and in the order first stated" {
  var request = Party("job"), offer = Party("oak")
  for (resource, amount) in [("gpus", 0), ("disks", 1), ("cores", 0), ("gpus", 1)] {
    request.use(resource, amount)
    offer.use(resource, amount)
  }

  offer.mark("preemptible")
  expected: List<Demand> = [
    :their_mark("preemptible"),
    :my_use("gpus"),
    :my_use("disks"),
    :their_use("gpus"),
    :their_use("disks"),
  ]
  expect unmet_demands(request, offer).keys() == expected
  expect explain(request, [offer]).findings.map(finding => finding.demand) == expected
}

test "a candidate that lacks room isn't gained by dropping anything, and doesn't give way" {
  var request = using("job", 64), offer = stocked("ash", 32)
  if each(true, false) { request.mark("untrusted") } else { offer.need(their("x").is_present()) }

  findings = explain(request, [offer]).findings
  expect findings.map(finding => (finding.removed, finding.gain)) == [(1, 0), (1, 0)]

  var asker = copy request, candidates = [copy offer]
  for finding in findings { drop_demand(finding.demand, edit asker, edit candidates) }
  expect asker == request and candidates[0] == offer
}
