// Matches requests with offers when both sides have demands, and explains which demands leave a
// request with no partner. It also places a queue of requests on offers that can fill up.

pub module

import type_parts { Array, Slice }
import unicode
import ./number { Relation }
import ./quoting { quoted, shown_name }
import ./stock as stocks { amount_of, has_released, has_taken }

part values
part conditions
part builders
part groups
part parties
part resources
part ranking
part demands
part blocking
part dropping
part explanation
part suggestions
part shortening
part placing
part wording

pub type Outcome = matched(List<Match>) | unmatched(Explanation)

// Returns the asker's partners, best first, or else says why it has none.
pub fn find(asker: Party, candidates: [Party]) -> Outcome {
  claim match result {
    :matched(matches) => not matches.is_empty() and matches == partners(asker, candidates)
    :unmatched(explanation) =>
      partner_count(asker, candidates) == 0 and explanation == explain(asker, candidates)
  }

  matches = partners(asker, candidates)
  if matches.is_empty() { :unmatched(explain(asker, candidates)) } else { :matched(matches) }
}
