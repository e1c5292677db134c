// The rules that are about more than one call. This file is only here for its proofs, and the
// package's users can't import it.
import ./matchmaker { Attributes, Comparison, Demand, Operator, Party, Preference, ToValue, Value }
import ./matchmaker { Condition, Number, Operand, ToOperand, my, their }
import ./matchmaker { Stock, could_be_partners }
import ./matchmaker { ListKind, NumberKind, SingleKind }
import ./matchmaker {
  are_partners, blocks_alone, compares, gained_without, is_use, preferred_weight, removed_by,
}
import ./matchmaker { drop_demand, explain, is_match, partners, only_demands_keep_a_pair_apart }

pub proof fn either_side_gets_the_same_answer(a: Party, b: Party) {
  claim is_match(a, b) == is_match(b, a)
}

// Nobody is handed a partner whose warning they didn't agree to.
pub proof fn no_mark_is_overlooked(a: Party, b: Party, mark: Text) {
  require b.marks.has(mark), not a.tolerations.has(mark)
  claim not is_match(a, b) and not is_match(b, a)
}

// Nobody gets past a comparison by leaving the attribute out.
pub proof fn silence_passes_no_comparison(a: Party, b: Party, comparison: Comparison) {
  require a.conditions.has(:compare(comparison)), not b.attributes.has(comparison.attribute)
  claim not is_match(a, b) and not is_match(b, a)
}

// Nobody gets past a list of what's refused by giving text for another kind, such as "64" for 64.
pub proof fn disguise_passes_no_refusal(
  mine: Attributes,
  theirs: Attributes,
  name: Text,
  refused: List<Value>,
) {
  require theirs.get(name) is some(:text(_)), any item in refused { item is not :text(_) }
  claim not Comparison {
    attribute: name,
    operator: :is_none_of,
    operand: :value(:list(refused)),
  }.holds(mine, theirs)
}

// Nobody satisfies both a comparison and its opposite.
pub proof fn opposites_never_both_hold(
  comparison: Comparison,
  mine: Attributes,
  theirs: Attributes,
) {
  claim not comparison.holds(mine, theirs)
    or not Comparison { ..comparison, operator: opposite(comparison.operator) }.holds(mine, theirs)
}

spec fn opposite(operator: Operator) -> Operator {
  match operator {
    :equals => :differs_from
    :differs_from => :equals
    :below => :at_least
    :at_least => :below
    :above => :at_most
    :at_most => :above
    :is_one_of => :is_none_of
    :is_none_of => :is_one_of
    :includes => :excludes
    :excludes => :includes
  }
}

pub proof fn ints_compare_as_ints_do(a: Int, b: Int) {
  claim are_ordered(a.to_value(), b.to_value(), a < b, a == b, a > b)
}

// NaN is neither less, equal nor greater, so it doesn't even differ from a number.
pub proof fn floats_compare_as_floats_do(a: F64, b: F64) {
  claim are_ordered(a.to_value(), b.to_value(), a < b, a == b, a > b)
}

// An F64 holds each of these Ints exactly. number.tests tries the larger ones.
pub proof fn ints_compare_with_floats_by_value(a: Int, b: F64) {
  require -(1 << 53) <= a <= 1 << 53
  claim are_ordered(a.to_value(), b.to_value(), F64(a) < b, F64(a) == b, F64(a) > b)
  claim are_ordered(b.to_value(), a.to_value(), b < F64(a), b == F64(a), b > F64(a))
}

// Whether each operator on numbers gives the answer that follows from how a stands to b.
spec fn are_ordered(a: Value, b: Value, is_less: Bool, is_equal: Bool, is_greater: Bool) -> Bool {
  compares(a, :equals, b) == is_equal
    and compares(a, :differs_from, b) == (is_less or is_greater)
    and compares(a, :below, b) == is_less
    and compares(a, :at_most, b) == (is_less or is_equal)
    and compares(a, :above, b) == is_greater
    and compares(a, :at_least, b) == (is_greater or is_equal)
}

// What a caller gives is what's compared, as an attribute and in each comparison that takes it.
pub fn values_are_as_given(whole: Int, float: F64, text: Text, flag: Bool, value: Value) -> Bool {
  claim result

  is_item_given_as(whole, :number(Number.from_int(whole)))
    and is_limit_given_as(whole, :number(Number.from_int(whole)))
    and is_item_given_as(float, :number(Number.from_float(float)))
    and is_limit_given_as(float, :number(Number.from_float(float)))
    and is_item_given_as(text, :text(text))
    and is_item_given_as(text[..], :text(text))
    and is_item_given_as(flag, :flag(flag))
    and is_item_given_as(value, value)
    and is_limit_given_as(value, value)
    and is_list_given_as(value, value)
}

// A list keeps each of its items, in order.
pub fn lists_are_as_given(items: List<Value>, texts: List<Text>, a: Value, b: Value) -> Bool {
  claim result

  is_list_given_as(items, :list(items))
    and is_list_given_as(items[..], :list(items))
    and is_list_given_as([a, b, a], :list([a, b, a]))
    and is_list_given_as(texts, :list(texts.map(text => Value.text(text))))
}

fn is_item_given_as<T: ToValue + ToOperand of SingleKind>(given: T, expected: Value) -> Bool {
  is_set_as(given, expected)
    and their("x").equals(given) == compared(:equals, expected)
    and their("x").differs_from(given) == compared(:differs_from, expected)
    and their("x").includes(given) == compared(:includes, expected)
    and their("x").excludes(given) == compared(:excludes, expected)
}

fn is_limit_given_as(given: any ToOperand of NumberKind, expected: Value) -> Bool {
  their("x").below(given) == compared(:below, expected)
    and their("x").at_most(given) == compared(:at_most, expected)
    and their("x").above(given) == compared(:above, expected)
    and their("x").at_least(given) == compared(:at_least, expected)
}

fn is_list_given_as<T: ToValue + ToOperand of ListKind>(given: T, expected: Value) -> Bool {
  is_set_as(given, expected)
    and their("x").is_one_of(given) == compared(:is_one_of, expected)
    and their("x").is_none_of(given) == compared(:is_none_of, expected)
}

fn is_set_as(given: any ToValue, expected: Value) -> Bool {
  var party = Party("")
  party.set("x", given)
  party.attributes.get("x") == expected
}

fn compared(operator: Operator, value: Value) -> Condition {
  :compare(Comparison { attribute: "x", operator, operand: :value(value) })
}

// So at_least(64) and at_least(64.0) are one demand.
pub proof fn a_whole_float_is_its_int(whole: Int) {
  require -(1 << 53) <= whole <= 1 << 53
  claim F64(whole).to_value() == whole.to_value()
}

// Each way of writing a condition makes the one that it's named for. `any_of` and `all_of` have
// claims of their own.
pub proof fn conditions_are_as_written(name: Text, operator: Operator, operand: Operand) {
  claim Condition.compare(Comparison { attribute: name, operator, operand }) == match operator {
    :equals => their(name).equals(operand)
    :differs_from => their(name).differs_from(operand)
    :below => their(name).below(operand)
    :at_most => their(name).at_most(operand)
    :above => their(name).above(operand)
    :at_least => their(name).at_least(operand)
    :is_one_of => their(name).is_one_of(operand)
    :is_none_of => their(name).is_none_of(operand)
    :includes => their(name).includes(operand)
    :excludes => their(name).excludes(operand)
  }

  claim their(name).is_present() == :present(name) and their(name).is_absent() == :absent(name)
  claim my(name) == :my(name)
}

// No change to either side's preferences makes or breaks a match.
pub proof fn preferences_decide_no_match(
  a: Party,
  b: Party,
  for_a: List<Preference>,
  for_b: List<Preference>,
) {
  claim is_match(Party { ..a, preferences: for_a }, Party { ..b, preferences: for_b })
    == is_match(a, b)
}

// A preference that's given no weight adds 1 to the score.
pub fn weight_is_one_by_default(take party: Party, condition: Condition) -> Bool {
  claim result

  party.prefer(condition)
  party.preferences.last() is some(added) and added.weight == 1
}

// Dropping a suggested demand gains exactly the number of partners reported.
pub fn suggestion_gains_what_it_says(asker: Party, candidates: [Party], pick: Size) -> Bool {
  claim result

  suggestions = explain(asker, candidates).suggestions()
  suggestion = suggestions.get(pick) else return true
  suggestion.gain > 0
    and gain_from_dropping(suggestion.demand, asker, candidates) == suggestion.gain
}

// Nobody is left without a partner because a demand that they could have dropped went unmentioned.
pub fn helpful_demand_is_suggested(asker: Party, candidates: [Party], demand: Demand) -> Bool {
  claim result

  if gain_from_dropping(demand, asker, candidates) == 0 { return true }
  explain(asker, candidates).suggestions().any(suggestion => suggestion.demand == demand)
}

// Shortening never hides a way to gain a partner, and never makes one up.
pub fn shortening_keeps_the_suggestions(
  asker: Party,
  candidates: [Party],
  first: Size,
  second: Size,
) -> Bool {
  claim succeeds and result

  full = explain(asker, candidates)
  once = full.shortened(first)
  once.suggestions() == full.suggestions()
    and once.shortened(second).suggestions() == full.suggestions()
}

// Nobody is given a wrong count by a shortened explanation, and no finding goes uncounted.
pub fn shortening_keeps_the_counts(
  asker: Party,
  candidates: [Party],
  first: Size,
  second: Size,
) -> ProofOnly<Bool> {
  claim succeeds and result

  full = explain(asker, candidates)
  short = full.shortened(first).shortened(second)
  proof_only(
    short.findings.size + short.left_out == full.findings.size and every finding in short.findings {
      finding.removed == removed_by(finding.demand, asker, candidates)
        and finding.gain == gained_without(finding.demand, asker, candidates)
    }
  )
}

// Nobody loses a partner by following a suggestion, or finds that either side's score has moved.
pub fn dropping_costs_nothing(
  demand: Demand,
  asker: Party,
  candidates: [Party],
  pick: Size,
) -> ProofOnly<Bool> {
  require pick < candidates.size
  claim result

  var relaxed_asker = asker, relaxed = copy candidates
  drop_demand(demand, edit relaxed_asker, edit relaxed)

  proof_only(
    (not are_partners(asker, candidates[pick]) or are_partners(relaxed_asker, relaxed[pick]))
      and preferred_weight(relaxed_asker, relaxed[pick])
        == preferred_weight(asker, candidates[pick])
      and preferred_weight(relaxed[pick], relaxed_asker)
        == preferred_weight(candidates[pick], asker)
  )
}

// No candidate gives up a condition or a protection unless that makes it a new partner.
pub fn only_the_gained_give_way(
  demand: Demand,
  asker: Party,
  candidates: [Party],
  pick: Size,
) -> ProofOnly<Bool> {
  require pick < candidates.size
  claim result

  var relaxed_asker = asker, relaxed = copy candidates
  drop_demand(demand, edit relaxed_asker, edit relaxed)

  proof only_demands_keep_a_pair_apart(asker, candidates[pick])
  proof_only(
    identical(relaxed[pick], candidates[pick])
      or (not are_partners(asker, candidates[pick]) and are_partners(relaxed_asker, relaxed[pick]))
  )
}

// However a party came by its stock, it holds no more than that, and none of it is lost.
pub proof fn stock_adds_up(offer: Party, resource: Text) {
  claim 0 <= offer.stock.held(resource) <= offer.stock.total(resource)
  claim offer.stock.held(resource) + offer.stock.left(resource) == offer.stock.total(resource)
}

// Nobody is handed a partner that uses more than they have left.
pub proof fn nobody_is_overbooked(a: Party, b: Party, resource: Text) {
  require b.usage.get(resource) is some(amount) and amount > a.stock.left(resource)
  claim not is_match(a, b) and not is_match(b, a)
}

// A request waits for just those offers that really would match it, once they held nothing.
pub proof fn waiting_is_worthwhile(request: Party, offer: Party, emptied: Stock) {
  require every name: Text { not emptied.holds(name) }
  require every resource: Text { emptied.total(resource) == offer.stock.total(resource) }
  claim could_be_partners(request, offer) == is_match(request, Party { ..offer, stock: emptied })

  emptied.is_all_left_when_empty()
}

// Drops the demand for real, and matches again.
fn gain_from_dropping(demand: Demand, asker: Party, candidates: [Party]) -> Int {
  claim result == gained_without(demand, asker, candidates)

  var relaxed_asker = asker, relaxed = copy candidates
  drop_demand(demand, edit relaxed_asker, edit relaxed)

  // Every partner stays one, and the new ones are those that only this demand ruled out.
  prove every i in 0..candidates.size {
    Int(are_partners(relaxed_asker, relaxed[i]))
      == Int(are_partners(asker, candidates[i]))
        + Int(not is_use(demand) and blocks_alone(demand, asker, candidates[i]))
  } by {
    only_demands_keep_a_pair_apart(asker, candidates[i])
  }

  partners(relaxed_asker, relaxed).size - partners(asker, candidates).size
}
