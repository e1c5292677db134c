import matchmaker { Party, is_match }
import ./cluster { job, machine, machine_for }

test "a pair matches only when both sides' conditions hold, whichever side asks" {
  team = each("vision", "speech")
  memory_gb = each(63, 64)
  (request, offer) = (job("vision", 64), machine_for(team, memory_gb))
  expected = team == "vision" and memory_gb == 64
  expect is_match(request, offer) == expected and is_match(offer, request) == expected
}

test "every mark has to be tolerated by name" {
  var request = job("vision", 8), offer = machine(8)
  offer.mark("preemptible")
  offer.mark("unpatched")
  request.tolerate("preemptible")
  request.tolerate("*")
  expect not is_match(request, offer) and not is_match(offer, request)

  request.tolerate("unpatched")
  expect is_match(request, offer) and is_match(offer, request)
}

test "a request can carry a mark too, and can't tolerate it for its partner" {
  var request = job("vision", 8), offer = machine(8)
  request.mark("untrusted")
  request.tolerate("untrusted")
  expect not is_match(request, offer)

  offer.tolerate("untrusted")
  expect is_match(request, offer)
}

test "setting an attribute again replaces it" {
  var offer = machine(8)
  offer.set("memory_gb", 4)
  expect not is_match(job("vision", 8), offer)
}

expect is_match(Party("a"), Party("b"))
