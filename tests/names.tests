// An offer holds a request by its name, until the name is released.
import matchmaker { Party, Placement, place, release }
import ./cluster { five_jobs, memory_left, oak_and_elm, placed_on, stocked, using }

test "placing the same queue again changes nothing" {
  var offers = oak_and_elm()
  _ = place(five_jobs(), edit offers)
  before = copy offers
  expect place(five_jobs(), edit offers)
    == [Placement.already_placed(0), :waiting, :already_placed(0), :already_placed(1), :unmatched]
  expect offers == before
}

test "only the amounts decide whether a job is already placed, however they're stated" {
  var offers = oak_and_elm(oak_gb: 64, elm_gb: 1_024)
  var first = [using("a", 8), using("b", 8)]
  first[0].use("gpus", 1)
  expect place(first, edit offers) == [placed_on(0), placed_on(0)]
  offers[0].mark("draining")

  var same = [Party("a"), using("b", 8)]
  for (resource, amount) in [("gpus", 1), ("memory_gb", 8), ("disks", 0)] {
    same[0].use(resource, amount)
  }

  same[1].use("gpus", 0)
  expect place(same, edit offers) == [Placement.already_placed(0), :already_placed(0)]

  var different = [using("a", 8), using("b", 8)]
  different[1].use("gpus", 1)
  expect place(different, edit offers) == [Placement.name_in_use(0), :name_in_use(0)]
  expect memory_left(offers) == [48, 1_024] and offers[0].stock.left("gpus") == 1
}

test "a job that took 0 of something is already placed if it no longer states that" {
  var offers = oak_and_elm(oak_gb: 64, elm_gb: 1_024), queue = [Party("a"), Party("a")]
  queue[0].use("disks", 0)
  expect place(queue, edit offers) == [placed_on(0), :already_placed(0)]
}

test "a job isn't told that it's placed where less was set aside for it" {
  var offers = [stocked("oak", 64)]
  _ = place([using("train", 8)], edit offers)
  expect place([using("train", each(512, 500))], edit offers) == [Placement.name_in_use(0)]
}

test "a job whose name is in use takes nothing and holds up nobody, until the name is released" {
  var offers = oak_and_elm(oak_gb: 64, elm_gb: 1_024)
  queue = [8, 512, 4, 8].map(amount => using("train", amount)) + [using("index", 56)]
  expect place(queue, edit offers)
    == [placed_on(0), :name_in_use(0), :name_in_use(0), :already_placed(0), placed_on(0)]
  expect memory_left(offers) == [0, 1_024] and offers[1].stock.held_names().is_empty()

  _ = release("train", edit offers)
  expect place([queue[1]], edit offers) == [placed_on(1)]
}

test "a release gives back what was taken, and lets a waiting job in" {
  var offers = oak_and_elm(), queue = five_jobs()
  _ = place(queue, edit offers)
  _ = place(queue, edit offers)
  queue[0].use("memory_gb", 1)
  expect release("a", edit offers) == 1
  expect memory_left(offers) == [64, 0] and offers[0].stock.left("gpus") == 2
  expect release("a", edit offers) == 0

  expect release("c", edit offers) == 1
  expect place([queue[1]], edit offers) == [placed_on(0)] and memory_left(offers) == [32, 0]

  before = copy offers
  expect offers[0].set_stock("memory_gb", 95) fails :below_held("memory_gb", 96)
  expect offers == before

  offers[0].set_stock("memory_gb", 96)
  expect memory_left(offers) == [0, 0]
}

test "a name is held once, and is released wherever its offer now is" {
  var offers = oak_and_elm()
  expect place([using("x", 32), using("x", 16), using("x", 32), using("y", 96)], edit offers)
    == [placed_on(0), :name_in_use(0), :already_placed(0), placed_on(0)]
  expect memory_left(offers) == [0, 64]

  offers.reverse()
  expect release("x", edit offers) == 1 and memory_left(offers) == [64, 32]
}

test "if two offers hold a name, the first decides its placement, and a release frees both" {
  var offers = oak_and_elm()
  _ = place([using("x", 16)], edit offers[1..])
  _ = place([using("x", 100)], edit offers[..1])
  queue = [using("x", 100), using("x", 16), using("x", 1_000)]
  expect place(queue, edit offers)
    == [Placement.already_placed(0), :name_in_use(0), :name_in_use(0)]

  offers.reverse()
  expect place(queue, edit offers)
    == [Placement.name_in_use(0), :already_placed(0), :name_in_use(0)]

  offers.reverse()
  expect release("X", edit offers) == 0
  expect release("x", edit offers) == 2 and offers == oak_and_elm()
}
