// Lists a party's partners in order of preference.
part of matchmaker

// `index` is the partner's position among the candidates. `score` is how much the asker prefers the
// partner, and `their_score` is the reverse. They're wide enough for any sum of weights.
pub data Match { index: Size, score: i128, their_score: i128 }

// Returns the candidates that match the asker, best first. Ties go to the one that prefers the
// asker more, and then to the earlier one.
pub fn partners(asker: Party, candidates: [Party]) -> List<Match> {
  // The list has every partner and nobody else, with the right scores.
  claim result.size == partner_count(asker, candidates)
  claim every found in result { is_right_match(found, asker, candidates) }
  claim every index, candidate in candidates {
    if are_partners(asker, candidate) {
      any found in result { found.index == index }
    }
  }

  claim every later in 0..result.size {
    every earlier in 0..later { outranks(result[earlier], result[later]) }
  }

  var matches = List<Match>()
  for index, candidate in candidates {
    invariant every found in matches { found.index < index }
    invariant every later in 0..matches.size {
      every earlier in 0..later { matches[earlier].index < matches[later].index }
    }

    if is_match(asker, candidate) {
      matches.push(Match {
        index,
        score: asker.score(candidate),
        their_score: candidate.score(asker),
      })
    }
  }

  matches.sort_with((a, b) => (b.score, b.their_score, a.index) < (a.score, a.their_score, b.index))
  matches
}

// Adds up the weights of the preferences that the other party meets.
fn Party.score(self, other: Party) -> i128 {
  claim result == preferred_weight(self, other)

  var total: i128 = 0
  for preference in @preferences {
    if preference.condition.holds(@attributes, other.attributes) { total += preference.weight }
  }

  total
}

// The claims above are written in terms of these definitions.

pub spec fn partner_count(asker: Party, candidates: [Party]) -> Int {
  candidates.count(candidate => are_partners(asker, candidate))
}

pub spec fn preferred_weight(judge: Party, other: Party) -> Int {
  judge.preferences.sum(preference => {
    if is_met(preference.condition, judge.attributes, other.attributes) {
      preference.weight
    } else {
      0
    }
  })
}

pub spec fn is_right_match(found: Match, asker: Party, candidates: [Party]) -> Bool {
  found.index < candidates.size
    and are_partners(asker, candidates[found.index])
    and found.score == preferred_weight(asker, candidates[found.index])
    and found.their_score == preferred_weight(candidates[found.index], asker)
}

// No match outranks itself, so a list in this order has no repeats.
pub spec fn outranks(a: Match, b: Match) -> Bool {
  if a.score != b.score { return a.score > b.score }
  if a.their_score != b.their_score { return a.their_score > b.their_score }
  a.index < b.index
}
