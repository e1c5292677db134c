// The rules that are about more than one call. This file is only here for its proofs, and the
// package's users can't import it.
import ./matchmaker { Comparison, Party, Preference, is_match }

pub proof fn either_side_gets_the_same_answer(a: Party, b: Party) {
  claim is_match(a, b) == is_match(b, a)
}

// Nobody is handed a partner whose warning they didn't agree to.
pub proof fn no_mark_is_overlooked(a: Party, b: Party, mark: Text) {
  require b.marks.has(mark), not a.tolerations.has(mark)
  claim not is_match(a, b) and not is_match(b, a)
}

// Nobody gets past a comparison by leaving the attribute out.
pub proof fn silence_passes_no_comparison(a: Party, b: Party, comparison: Comparison) {
  require a.conditions.has(:compare(comparison)), not b.attributes.has(comparison.attribute)
  claim not is_match(a, b) and not is_match(b, a)
}

// Whatever either side prefers, the pair matches or it doesn't. `partners` lists just those that
// do.
pub proof fn preferences_decide_no_match(
  a: Party,
  b: Party,
  for_a: List<Preference>,
  for_b: List<Preference>,
) {
  claim is_match(Party { ..a, preferences: for_a }, Party { ..b, preferences: for_b })
    == is_match(a, b)
}
