// Counts what each demand costs an asker.
part of matchmaker

// `removed` counts the candidates that the demand rules out, whether or not others do too. `gain`
// counts those that it alone rules out, which become partners if it's dropped. A use can't be
// dropped, so its gain is 0.
pub data Finding { demand: Demand, removed: Int, gain: Int }

// The findings are for each of the asker's conditions, and every other demand that removed anyone.
// Those that removed the most come first, and ties keep the order in which they came up.
// Shortening leaves some out and counts them. Those that have a gain still have to be suggested, so
// they move to `left_out_with_gain`, in the same order.
pub data Explanation {
  candidate_count: Size,
  findings: List<Finding>,
  left_out: Size = 0,
  left_out_with_gain: List<Finding> = [],
}

// How many candidates a demand rules out, and how many of those no other demand does.
type Tally { removed: Int = 0, removed_alone: Int = 0 }

// Says how many candidates each demand removes, whether or not any partners are left.
pub fn explain(asker: Party, candidates: [Party]) -> Explanation {
  claim result.candidate_count == candidates.size
  claim result.left_out == 0 and result.left_out_with_gain.is_empty()
  claim every finding in result.findings {
    finding.removed == removed_by(finding.demand, asker, candidates)
      and finding.gain == gained_without(finding.demand, asker, candidates)
  }

  claim every demand: Demand {
    if is_worth_reporting(demand, asker, candidates) {
      any finding in result.findings { finding.demand == demand }
    }
  }

  claim every finding in result.findings { is_worth_reporting(finding.demand, asker, candidates) }
  claim result.findings.all_distinct(finding => finding.demand)
  claim result.findings.sorted((a, b) => a.removed > b.removed)
  claim every later in 0..result.findings.size {
    every earlier in 0..later {
      (a, b) = (result.findings[earlier], result.findings[later])
      a.removed != b.removed
        or appears_before(demands_as_they_come_up(asker, candidates), a.demand, b.demand)
    }
  }

  var findings = tally(asker, candidates).map((demand, counts) => Finding {
    demand,
    removed: counts.removed,
    gain: gain_from(demand, counts),
  })

  findings.sort_by_int(finding => -finding.removed)
  Explanation { candidate_count: candidates.size, findings }
}

// Dropping a demand gains the candidates that it alone rules out. But a party can't just need less,
// so a use can't be dropped, and gains nothing.
fn gain_from(demand: Demand, counts: Tally) -> Int {
  if demand is :my_use(_) | :their_use(_) { 0 } else { counts.removed_alone }
}

fn tally(asker: Party, candidates: [Party]) -> Map<Demand, Tally> {
  claim every demand: Demand { is_tallied(demand, result, asker, candidates) }
  claim result.keys() == demands_as_they_come_up(asker, candidates)

  var tallies = Map<Demand, Tally>()
  for condition in asker.conditions {
    invariant tallies.keys()
      == visited(asker.conditions.keys(), _rest.size()).map(asked => Demand.my_condition(asked))
    invariant every demand: Demand {
      is_listed =
        demand is :my_condition(asked) and asker.conditions.has(asked) and not _rest.has(asked)
      tallies.get(demand) == if is_listed { some(Tally {}) } else { none }
    }

    tallies[:my_condition(condition)] = Tally {}
  }

  for index, candidate in candidates {
    invariant every demand: Demand { is_tallied(demand, tallies, asker, candidates[..index]) }
    invariant tallies.keys() == demands_as_they_come_up(asker, candidates[..index])

    count_candidate(edit tallies, asker, candidate)
  }

  tallies
}

// Counts one candidate under each demand that rules it out.
fn count_candidate(edit tallies: Map<Demand, Tally>, asker: Party, candidate: Party) {
  proved require starts_with_conditions(tallies.keys(), asker)
  claim every demand: Demand {
    is_counted(
      demand,
      old tallies,
      tallies,
      blocks(demand, asker, candidate),
      blocks_alone(demand, asker, candidate),
    )
  }

  claim tallies.keys() == with_new((old tallies).keys(), blocking_demands(asker, candidate))

  failures =
    asker.conditions.map(condition => not condition.holds(asker.attributes, candidate.attributes))
  others = other_unmet_demands(asker, candidate)

  // Whether just one demand rules the candidate out.
  is_alone = failures.count(is_failed => is_failed) + others.size == 1

  prove failures.count(is_failed => is_failed) == failure_count(asker, candidate)
  proof only_demand_blocks_alone(others, asker, candidate)
  spec before = tallies.keys()
  prove every demand in blocking_conditions(asker, candidate) { before.has(demand) }
  prove with_new(before, blocking_demands(asker, candidate)) == with_new(before, others)
  count_conditions(edit tallies, asker, failures, is_alone)
  count_others(edit tallies, others, is_alone)
}

// The asker's conditions have the first tallies, and are found by position. `other_unmet_demands`
// says why.
fn count_conditions(
  edit tallies: Map<Demand, Tally>,
  asker: Party,
  failures: [Bool],
  is_alone: Bool,
) {
  proved require starts_with_conditions(tallies.keys(), asker),
    failures.size == asker.conditions.size
  claim every demand: Demand {
    is_counted(demand, old tallies, tallies, is_among_failures(demand, asker, failures), is_alone)
  }

  claim tallies.keys() == (old tallies).keys()

  for position, is_failed in failures {
    invariant tallies.keys() == (old tallies).keys()

    if is_failed { tallies.value_at(position).add_candidate(is_alone) }
  }
}

fn count_others(edit tallies: Map<Demand, Tally>, unmet: [Demand], is_alone: Bool) {
  proved require unmet.all_distinct(demand => demand)
  claim every demand: Demand {
    is_counted(demand, old tallies, tallies, unmet.has(demand), is_alone)
  }

  claim tallies.keys() == with_new((old tallies).keys(), unmet)

  for index, demand in unmet {
    invariant tallies.keys() == with_new((old tallies).keys(), unmet[..index])
    invariant every other: Demand {
      is_counted(other, old tallies, tallies, unmet[..index].has(other), is_alone)
    }

    tallies.get_or_insert(demand, Tally {}).add_candidate(is_alone)
  }
}

fn Tally.add_candidate(edit self, is_alone: Bool) {
  @removed += 1
  if is_alone { @removed_alone += 1 }
}

proof fn only_demand_blocks_alone(others: [Demand], asker: Party, candidate: Party) {
  require others.all_distinct(demand => demand)
  require every demand: Demand {
    others.has(demand) == (demand is not :my_condition(_) and blocks(demand, asker, candidate))
  }

  claim every demand: Demand {
    if blocks(demand, asker, candidate) {
      (failure_count(asker, candidate) + others.size == 1) == blocks_alone(demand, asker, candidate)
    }
  }

  spec all = blocking_conditions(asker, candidate) + others
  prove all.size == failure_count(asker, candidate) + others.size
  prove every demand: Demand { all.has(demand) == blocks(demand, asker, candidate) }
  prove all.all_distinct(demand => demand)
  prove if all.size > 1 {
    all[0] != all[1] and blocks(all[0], asker, candidate) and blocks(all[1], asker, candidate)
  }
}

spec fn failure_count(asker: Party, candidate: Party) -> Int {
  asker.conditions.keys().count(asked => not is_met(asked, asker.attributes, candidate.attributes))
}

spec fn is_among_failures(demand: Demand, asker: Party, failures: [Bool]) -> Bool {
  demand is :my_condition(asked)
    and asker.conditions.position(asked) is some(position)
    and position < failures.size
    and failures[position]
}

spec fn starts_with_conditions(demands: [Demand], asker: Party) -> Bool {
  asker.conditions.size <= demands.size and every position in 0..asker.conditions.size {
    demands[position] == :my_condition(asker.conditions.key_at(position))
  }
}

spec fn is_counted(
  demand: Demand,
  before: Map<Demand, Tally>,
  after: Map<Demand, Tally>,
  is_unmet: Bool,
  is_alone: Bool,
) -> Bool {
  was = before.get(demand) else Tally {}
  if not is_unmet { return after.get(demand) == before.get(demand) }
  after.get(demand) is some(now)
    and now.removed == was.removed + 1
    and now.removed_alone == was.removed_alone + Int(is_alone)
}

spec fn is_tallied(
  demand: Demand,
  tallies: Map<Demand, Tally>,
  asker: Party,
  candidates: [Party],
) -> Bool {
  counts = tallies.get(demand) else Tally {}
  tallies.has(demand) == is_worth_reporting(demand, asker, candidates)
    and counts.removed == removed_by(demand, asker, candidates)
    and counts.removed_alone == removed_only_by(demand, asker, candidates)
}

// The claims above are written in terms of these definitions, and those in blocking.stet.

pub spec fn removed_by(demand: Demand, asker: Party, candidates: [Party]) -> Int {
  candidates.count(candidate => blocks(demand, asker, candidate))
}

pub spec fn removed_only_by(demand: Demand, asker: Party, candidates: [Party]) -> Int {
  candidates.count(candidate => blocks_alone(demand, asker, candidate))
}

pub spec fn gained_without(demand: Demand, asker: Party, candidates: [Party]) -> Int {
  if is_use(demand) { 0 } else { removed_only_by(demand, asker, candidates) }
}

pub spec fn is_worth_reporting(demand: Demand, asker: Party, candidates: [Party]) -> Bool {
  (demand is :my_condition(condition) and asker.conditions.has(condition))
    or removed_by(demand, asker, candidates) > 0
}

// The asker's conditions, and then each other demand at the first candidate that it removes.
pub spec fn demands_as_they_come_up(asker: Party, candidates: [Party]) -> [Demand] {
  last =
    candidates.last() else return asker.conditions.keys().map(asked => Demand.my_condition(asked))
  earlier = demands_as_they_come_up(asker, candidates[..candidates.size - 1])
  with_new(earlier, blocking_demands(asker, last))
}

spec fn with_new(seen: [Demand], more: [Demand]) -> [Demand] {
  seen + more.filter(demand => not seen.has(demand))
}
