// Fills one offer from a long queue and empties it again, which would take far too long if any call
// went through all that the offer holds for each request.
import matchmaker { Party, place, release }
import ./confirming { confirm }

const queue_size = 100_000

fn job(number: Int) -> Party {
  var party = Party("job {number}")
  party.use("slots", 1)
  party
}

fn main() {
  queue = List.filled_by(queue_size, number => job(number))
  var offers = [Party("oak")]
  offers[0].set_stock("slots", queue_size - 1)

  start = Clock.monotonic()
  first = place(queue, edit offers)
  placed = Clock.monotonic()
  confirm("placed", first.count(got => got is :placed(_)), queue_size - 1)
  confirm("whether the last is waiting", first[queue_size - 1] is :waiting, true)

  again = place(queue, edit offers)
  confirm("already placed", again.count(got => got is :already_placed(0)), queue_size - 1)

  releases = queue.sum(request => release(request.name, edit offers))
  confirm("releases", releases, queue_size - 1)
  confirm("slots left", Int(offers[0].stock.left("slots")), queue_size - 1)

  elapsed = Clock.monotonic() - start
  if elapsed >= 5s {
    panic("that took {elapsed}, where it should take less than 5 s")
  }

  Console.print("placed in {placed - start}, and done in {elapsed}")
}
