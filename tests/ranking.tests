import matchmaker { Match, Party, partners, their }
import ./cluster { job, machine, machine_for, partner_indexes }

test "partners are listed by the total weight of the preferences that they meet" {
  var request = job("vision", 8)
  request.prefer(their("memory_gb").at_least(16), 3)
  request.prefer(their("memory_gb").at_least(32), 2)
  request.prefer(their("memory_gb").at_least(64), -9)
  expect partners(request, [machine(64), machine(8), machine(4), machine(32), machine(16)]) == [
    Match { index: 3, score: 5, their_score: 0 },
    Match { index: 4, score: 3, their_score: 0 },
    Match { index: 1, score: 0, their_score: 0 },
    Match { index: 0, score: -4, their_score: 0 },
  ]
}

test "a preference weighs 1 unless it says otherwise, and counts each time that it's stated" {
  var request = job("vision", 8)
  request.prefer(their("memory_gb").above(8))
  expect partners(request, [machine(9)])[0].score == 1

  request.prefer(their("memory_gb").above(8))
  expect partners(request, [machine(9)])[0].score == 2
}

test "a tie goes to the partner that prefers the asker, and then to the earlier one" {
  var request = job("vision", 8), keen = machine(8)
  request.prefer(their("memory_gb").above(8))
  keen.prefer(their("team").equals("vision"), 1000)
  expect partner_indexes(request, [machine(8), keen, machine(8), machine(9), keen])
    == [3, 1, 4, 0, 2]
}

test "no preference outweighs a requirement" {
  var request = job("vision", 8), marked = machine(99)
  request.prefer(their("memory_gb").differs_from(8), Int.max_value())
  request.prefer(their("memory_gb").equals(8), Int.min_value())
  marked.mark("preemptible")
  expect partner_indexes(request, [machine(4), machine_for("speech", 99), marked, machine(8)])
    == [3]
}

test "a preference about a missing attribute counts for nothing" {
  var request = job("vision", 8)
  request.prefer(their("zone").differs_from("east"), 5)
  expect partners(request, [machine(8)])[0].score == 0
}

test "the largest weights add up exactly" {
  var request = job("vision", 8)
  for _ in 0..3 { request.prefer(their("memory_gb").above(8), Int.max_value()) }
  found = partners(request, [machine(8), machine(9)])
  expect found[0].index == 1 and found[0].score == i128(Int.max_value()) * 3
}

test "an offer can ask about requests" {
  jobs = [job("speech", 8), job("vision", 8), job("vision", 99)]
  expect partner_indexes(machine_for("vision", 16), jobs) == [1]
}

expect partners(job("vision", 8), []).is_empty()

test "an asker among its own candidates is treated like any other" {
  var request = job("vision", 8)
  expect partner_indexes(request, [machine(4), request]) == [1]

  request.mark("untrusted")
  expect partner_indexes(request, [machine(4), request]).is_empty()
}
