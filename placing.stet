// Places requests on offers, which hold what they use until they're released.
part of matchmaker

// What became of one request. `already_placed` and `name_in_use` have the position of the first
// offer that holds its name, and differ in whether that name took exactly what it uses. One that's
// `waiting` would have a partner if the offers held nothing.
pub type Placement = already_placed(Size) | name_in_use(Size) | placed(Match) | waiting | unmatched

// Gives each request in turn to its best partner among the offers, given what they have left.
pub fn place(queue: [Party], edit offers: [Party]) -> List<Placement> {
  claim any history: History { are_turns(history, queue, result, old offers, offers) }

  // Nothing is moved or evicted, and no request ends up without an offer that could take it.
  claim result.size == queue.size and have_only_filled(offers, old offers)
  claim every turn, request in queue { is_settled(result[turn], request, old offers, offers) }

  // If a request is told that it's placed or already placed, that offer holds exactly its uses.
  claim every turn, request in queue { is_safe_to_start(result[turn], request, offers) }

  var placements = List<Placement>()
  spec var so_far = History { states: [offers] }
  for turn, request in queue {
    invariant placements.size == turn and have_only_filled(offers, old offers)
    invariant are_turns(so_far, queue[..turn], placements, old offers, offers)
    invariant every earlier in 0..turn {
      is_settled(placements[earlier], queue[earlier], old offers, offers)
    }

    invariant every earlier in 0..turn {
      is_safe_to_start(placements[earlier], queue[earlier], offers)
    }

    spec before = offers
    placements.push(place_request(request, edit offers))
    prove have_only_filled(offers, before)

    // Filling an offer gains it no partner, so a request that had none at its turn still has none.
    // Saying so steadies the proof of `is_settled`, which would otherwise have to search for it.
    prove every earlier in queue[..turn] {
      every index, offer in offers {
        if are_partners(earlier, offer) { are_partners(earlier, before[index]) }
      }
    }

    spec so_far = History { states: so_far.states + [offers] }
  }

  placements
}

fn place_request(request: Party, edit offers: [Party]) -> Placement {
  claim is_turn(request, result, old offers, offers)

  if offers.find_where(offer => offer.stock.holds(request.name)) is some(index) {
    is_same = offers[index].stock.holds_exactly(request.name, request.usage)
    return if is_same { :already_placed(index) } else { :name_in_use(index) }
  }

  matches = partners(request, offers)
  if matches.first() is some(best) {
    offers[best.index].stock.hold(request.name, request.usage)
    return :placed(best)
  }

  if offers.any(offer => is_match_when_empty(request, offer)) { :waiting } else { :unmatched }
}

// Whether the two would match if the offer held nothing.
fn is_match_when_empty(request: Party, offer: Party) -> Bool {
  claim result == could_be_partners(request, offer)

  offer.stock.has_room_when_empty_for(request.usage)
    and request.stock.has_room_for(offer.usage)
    and request.accepts(offer)
    and offer.accepts(request)
}

// Frees what the name took from each offer that holds it, and returns how many did.
pub fn release(name: Str, edit offers: [Party]) -> Int {
  claim result == (old offers).count(offer => offer.stock.holds(name))
  claim offers.size == old offers.size
  claim every index, offer in offers {
    before = (old offers)[index]
    identical(offer, Party { ..before, stock: offer.stock })
      and has_released(offer.stock, before.stock, name)
  }

  var holders = 0
  for edit offer in offers {
    if offer.stock.release(name) { holders += 1 }
  }

  holders
}

// The claims above are written in terms of these definitions.

// The offers as they were at first, and then after each request's turn.
pub spec data History { states: List<List<Party>> }

// Whether each request has had its turn, starting from the offers as the one before it left them.
pub spec fn are_turns(
  history: History,
  queue: [Party],
  placements: [Placement],
  before: [Party],
  after: [Party],
) -> Bool {
  states = history.states
  placements.size == queue.size
    and states.size == queue.size + 1
    and identical(states[0], before)
    and identical(states[queue.size], after)
    and every turn, request in queue {
      is_turn(request, placements[turn], states[turn], states[turn + 1])
    }
}

pub spec fn is_turn(request: Party, placement: Placement, before: [Party], after: [Party]) -> Bool {
  is_right_placement(placement, request, before)
    and after.size == before.size
    and every index, offer in after {
      if placement is :placed(found) and found.index == index {
        identical(offer, Party { ..before[index], stock: offer.stock })
          and has_taken(offer.stock, before[index].stock, request.name, request.usage)
      } else {
        identical(offer, before[index])
      }
    }
}

pub spec fn is_right_placement(placement: Placement, request: Party, offers: [Party]) -> Bool {
  is_new = every offer in offers { not offer.stock.holds(request.name) }
  has_no_partner = every offer in offers { not are_partners(request, offer) }
  could_have_one = any offer in offers { could_be_partners(request, offer) }
  match placement {
    :already_placed(index) =>
      is_first_holder(index, request.name, offers) and has_set_aside(offers[index], request)
    :name_in_use(index) =>
      is_first_holder(index, request.name, offers) and not has_set_aside(offers[index], request)
    :placed(found) => is_new and is_first_partner(found, request, offers)
    :waiting => is_new and has_no_partner and could_have_one
    :unmatched => is_new and has_no_partner and not could_have_one
  }
}

pub spec fn is_first_holder(index: Size, name: Str, offers: [Party]) -> Bool {
  index < offers.size
    and offers[index].stock.holds(name)
    and every earlier in 0..index { not offers[earlier].stock.holds(name) }
}

pub spec fn is_first_partner(found: Match, request: Party, offers: [Party]) -> Bool {
  is_right_match(found, request, offers) and every other: Match {
    if is_right_match(other, request, offers) { not outranks(other, found) }
  }
}

// Whether all that has changed is that the offers hold more.
pub spec fn have_only_filled(after: [Party], before: [Party]) -> Bool {
  after.size == before.size
    and every index, offer in after { has_only_filled(offer, before[index]) }
}

pub spec fn has_only_filled(after: Party, before: Party) -> Bool {
  identical(after, Party { ..before, stock: after.stock })
    and (every name: Text {
      if before.stock.holds(name) {
        identical(after.stock.taken_by(name), before.stock.taken_by(name))
      }
    })
    and every resource: Text {
      after.stock.total(resource) == before.stock.total(resource)
        and after.stock.left(resource) <= before.stock.left(resource)
    }
}

// Whether a request is still where it was told, or still has no partner, once the whole queue has
// been placed. The amounts that are held for it are left to `is_safe_to_start`.
pub spec fn is_settled(
  placement: Placement,
  request: Party,
  before: [Party],
  after: [Party],
) -> Bool {
  match placement {
    :already_placed(index) | :name_in_use(index) =>
      index < after.size and after[index].stock.holds(request.name)
    :placed(found) => found.index < before.size
      and are_partners(request, before[found.index])
      and every index, offer in after { offer.stock.holds(request.name) == (index == found.index) }
    :waiting | :unmatched => every offer in after { not are_partners(request, offer) }
  }
}

// Whether the offer that a request is said to be on holds exactly its uses. One that's already
// placed may have stated them in another order, or with other amounts of 0.
pub spec fn is_safe_to_start(placement: Placement, request: Party, offers: [Party]) -> Bool {
  match placement {
    :placed(found) => found.index < offers.size
      and offers[found.index].stock.taken_by(request.name) is some(taken)
      and identical(taken, request.usage)
    :already_placed(index) => index < offers.size and has_set_aside(offers[index], request)
    :name_in_use(_) | :waiting | :unmatched => true
  }
}

// Whether the offer holds just what the request uses, under the request's name.
pub spec fn has_set_aside(offer: Party, request: Party) -> Bool {
  offer.stock.taken_by(request.name) is some(taken) and every resource: Text {
    amount_of(taken, resource) == amount_of(request.usage, resource)
  }
}

pub spec fn could_be_partners(request: Party, offer: Party) -> Bool {
  accept_each_other(request, offer)
    and fits(offer.usage, request.stock)
    and every resource, amount in request.usage { amount <= offer.stock.total(resource) }
}
