// Which offer a request is placed on. names.tests has what happens once its name is held.
import matchmaker { Finding, Party, Placement }
import matchmaker { drop_demand, explain, place, release, their }
import ./cluster { five_jobs, memory_left, oak_and_elm, placed_on, stocked, using }

test "a queue fills the offers, and a job that waits is told why" {
  var offers = oak_and_elm()
  queue = five_jobs()
  expect place(queue, edit offers)
    == [placed_on(0), :waiting, placed_on(0), placed_on(1), :unmatched]
  expect memory_left(offers) == [0, 0] and offers[0].stock.left("gpus") == 1
  expect offers[0].stock.held_names().sorted() == ["a", "c"]
  expect offers[0].stock.taken_by("a") == queue[0].usage

  explanation = explain(queue[1], offers)
  expect explanation.findings == [Finding { demand: :my_use("memory_gb"), removed: 2, gain: 0 }]
  expect "{explanation.findings[0].demand}" == "asker's use, no room: memory_gb"
  expect explanation.suggestions().is_empty()
}

test "dropping a condition opens only the offer that has room" {
  speech = their("team").equals("speech")
  var offers = oak_and_elm() + [stocked("ash", 32)], job = using("job", 64)
  expect place([using("earlier", 96)], edit offers) == [placed_on(0)]
  for edit offer in offers[..2] { offer.need(speech) }
  job.set("team", "vision")
  expect place([job], edit offers) == [Placement.unmatched]
  expect explain(job, offers).findings == [
    Finding { demand: :their_condition(speech), removed: 2, gain: 1 },
    Finding { demand: :my_use("memory_gb"), removed: 2, gain: 0 },
  ]

  var expected = copy offers
  job_before = copy job
  drop_demand(:my_use("memory_gb"), edit job, edit offers)
  expect job == job_before and offers == expected

  drop_demand(:their_condition(speech), edit job, edit offers)
  expected[1].conditions = Set()
  expect job == job_before and offers == expected
  expect place([job], edit offers) == [placed_on(1)]
}

test "an unmatched job isn't told which drop would let it wait for a busy offer" {
  var offers = [stocked("oak", 64)], job = using("job", 64)
  _ = place([using("earlier", 8)], edit offers)
  offers[0].mark("spot")
  expect place([job], edit offers) == [Placement.unmatched]

  explanation = explain(job, offers)
  mark = Finding { demand: :their_mark("spot"), removed: 1, gain: 0 }
  expect explanation.findings
    == [mark, Finding { demand: :my_use("memory_gb"), removed: 1, gain: 0 }]

  short = explanation.shortened(1)
  expect short.findings == [mark] and short.left_out == 1 and short.suggestions().is_empty()

  job.tolerate("spot")
  expect place([job], edit offers) == [Placement.waiting]
}

test "no preference outweighs a lack of room" {
  var offers = oak_and_elm(), queue = [96, 32, 33].map(amount => using("job {amount}", amount))
  for edit job in queue { job.prefer(their("zone").equals("west"), 1_000) }
  expect place(queue, edit offers) == [placed_on(0), placed_on(1, score: 1_000), :waiting]
  expect memory_left(offers) == [32, 32]
}

test "an offer's preferences break a tie" {
  var offers = oak_and_elm()
  offers[1].prefer(their("team").is_absent(), 7)
  expect place([using("a", 1)], edit offers) == [placed_on(1, their_score: 7)]
}

test "attributes aren't resources, and a job that uses nothing is still held" {
  var offers = [oak_and_elm()[1]], queue = [Party("gpu"), using("all", 64), Party("nothing")]
  offers[0].set("gpus", 8)
  offers[0].set("memory_gb", 64)
  queue[0].use("gpus", 1)
  queue[1].use("gpus", 0)
  queue[2].need(their("memory_gb").at_least(64))
  expect place(queue, edit offers) == [Placement.unmatched, placed_on(0), placed_on(0)]
  expect offers[0].stock.held_names().sorted() == ["all", "nothing"]
}

test "the largest amount fits once" {
  most = Int.max_value()
  var offers = [stocked("oak", most)]
  expect place([using("a", most), using("b", most)], edit offers) == [placed_on(0), :waiting]
  expect offers[0].stock.held("memory_gb") == most and memory_left(offers) == [0]
}

test "a placed request's own holding counts against it" {
  var offers = [stocked("elm", 64)]
  job = using("a", 64)
  _ = place([job], edit offers)
  expect explain(job, offers).findings
    == [Finding { demand: :my_use("memory_gb"), removed: 1, gain: 0 }]
}

test "a request needs room for what an offer uses, but doesn't come to hold it" {
  var offers = [using("scanner", 8)], queue = [stocked("a", 8)]
  expect place(queue, edit offers) == [placed_on(0)] and memory_left(queue) == [8]

  // No release from the offers could help a request that's full itself.
  queue[0].name = "b"
  expect place([using("other", 1)], edit queue) == [placed_on(0)]
  expect place(queue, edit offers) == [Placement.unmatched]
}

test "a large job waits at the front of the queue for as long as small ones keep arriving" {
  var offers = [stocked("oak", 64)]
  big = using("big", 64)
  _ = place([using("small 0", 8), using("small 1", 8)], edit offers)
  for round in 0..100 {
    expect release("small {round}", edit offers) == 1
    expect place([big, using("small {round + 2}", 8)], edit offers)
      == [Placement.waiting, placed_on(0)]
    expect memory_left(offers) == [48]
  }

  for name in ["small 100", "small 101"] { expect release(name, edit offers) == 1 }
  expect place([big], edit offers) == [placed_on(0)]
}

test "with no offers a request is unmatched, and an empty queue does nothing" {
  var nobody = List<Party>(), offers = oak_and_elm()
  expect place([Party("a")], edit nobody) == [Placement.unmatched]
  expect place([], edit offers).is_empty() and offers == oak_and_elm()
}
