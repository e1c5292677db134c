// Fills one offer from a long queue and empties it again, which would take far too long if any call
// went through all that the offer holds for each request.
import matchmaker { Party, place, release }

const queue_size = 100_000

fn job(number: Int) -> Party {
  var party = Party("job {number}")
  party.use("slots", 1)
  party
}

fn confirm(what: Str, is_true: Bool) {
  if not is_true { panic("expected that {what}") }
}

fn main() {
  queue = List.filled_by(queue_size, number => job(number))
  var offers = [Party("oak")]
  offers[0].set_stock("slots", queue_size - 1)

  start = Clock.monotonic()
  first = place(queue, edit offers)
  placed = Clock.monotonic()
  confirm("all but the last are placed", first[..queue_size - 1].all(got => got is :placed(_)))
  confirm("the last is waiting", first[queue_size - 1] is :waiting)

  again = place(queue, edit offers)
  confirm("they stay placed", again.count(got => got is :already_placed(0)) == queue_size - 1)

  releases = queue.sum(request => release(request.name, edit offers))
  confirm("each is released once", releases == queue_size - 1)
  confirm("all the slots are back", offers[0].stock.left("slots") == queue_size - 1)

  elapsed = Clock.monotonic() - start
  confirm("all of that takes well within 10 s, and not {elapsed}", elapsed < 5s)
  Console.print("placed in {placed - start}, and done in {elapsed}")
}
