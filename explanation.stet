// Counts what each demand costs an asker.
part of matchmaker

// `removed` counts the candidates that the demand rules out, whether or not others do too. `gain`
// counts those that it alone rules out, which become partners if it's dropped.
pub data Finding { demand: Demand, removed: Int, gain: Int }

// The findings are for each of the asker's conditions, and every other demand that removed anyone.
// Those that removed the most come first, and ties keep the order in which they came up.
pub data Explanation { candidate_count: Size, findings: List<Finding> }

type Tally { removed: Int = 0, gain: Int = 0 }

// Says how many candidates each demand removes, whether or not any partners are left.
pub fn explain(asker: Party, candidates: [Party]) -> Explanation {
  claim result.candidate_count == candidates.size
  claim every finding in result.findings {
    finding.removed == removed_by(finding.demand, asker, candidates)
      and finding.gain == removed_only_by(finding.demand, asker, candidates)
  }

  claim every demand: Demand {
    if is_worth_reporting(demand, asker, candidates) {
      any finding in result.findings { finding.demand == demand }
    }
  }

  claim every finding in result.findings { is_worth_reporting(finding.demand, asker, candidates) }
  claim result.findings.all_distinct(finding => finding.demand)
  claim result.findings.sorted((a, b) => a.removed > b.removed)
  claim every later in 0..result.findings.size {
    every earlier in 0..later {
      (a, b) = (result.findings[earlier], result.findings[later])
      a.removed != b.removed
        or appears_before(demands_as_they_come_up(asker, candidates), a.demand, b.demand)
    }
  }

  var findings = tally(asker, candidates)
    .map((demand, counts) => Finding { demand, removed: counts.removed, gain: counts.gain })
  findings.sort_by_int(finding => -finding.removed)
  Explanation { candidate_count: candidates.size, findings }
}

// Returns the demands that would each gain some partners if dropped alone, largest gain first.
// Those with equal gains keep the order of the findings.
pub fn Explanation.suggestions(self) -> List<Finding> {
  claim every finding in result { finding.gain > 0 and @findings.has(finding) }
  claim every finding in @findings { finding.gain <= 0 or result.has(finding) }
  claim every i in 1..result.size { result[i - 1].gain >= result[i].gain }
  claim if @findings.all_distinct(finding => finding.demand) {
    result.all_distinct(finding => finding.demand)
  }

  claim every later in 0..result.size {
    every earlier in 0..later {
      result[earlier].gain != result[later].gain
        or appears_before(@findings, result[earlier], result[later])
    }
  }

  var helpful = @findings.filter(finding => finding.gain > 0)
  helpful.sort_with((a, b) => a.gain > b.gain)
  helpful
}

fn tally(asker: Party, candidates: [Party]) -> Map<Demand, Tally> {
  claim every demand: Demand { is_tallied(demand, result, asker, candidates) }
  claim result.keys() == demands_as_they_come_up(asker, candidates)

  var tallies = Map<Demand, Tally>()
  for condition in asker.conditions {
    invariant tallies.keys()
      == visited(asker.conditions, _rest).map(asked => Demand.my_condition(asked))
    invariant every demand: Demand {
      is_listed =
        demand is :my_condition(asked) and asker.conditions.has(asked) and not _rest.has(asked)
      tallies.get(demand) == if is_listed { some(Tally {}) } else { none }
    }

    tallies[:my_condition(condition)] = Tally {}
  }

  for index, candidate in candidates {
    invariant every demand: Demand { is_tallied(demand, tallies, asker, candidates[..index]) }
    invariant tallies.keys() == demands_as_they_come_up(asker, candidates[..index])

    unmet = unmet_demands(asker, candidate)
    proof only_demand_blocks_alone(unmet, asker, candidate)
    count_candidate(edit tallies, unmet)
  }

  tallies
}

// Counts one candidate, given the demands that rule it out.
fn count_candidate(edit tallies: Map<Demand, Tally>, unmet: Set<Demand>) {
  claim every demand: Demand {
    is_counted(demand, old tallies, tallies, unmet.has(demand), unmet.size == 1)
  }

  claim tallies.keys() == with_new((old tallies).keys(), unmet.keys())

  for demand in unmet {
    invariant tallies.keys() == with_new((old tallies).keys(), visited(unmet, _rest))
    invariant every other: Demand {
      is_counted(
        other,
        old tallies,
        tallies,
        unmet.has(other) and not _rest.has(other),
        unmet.size == 1,
      )
    }

    edit counts = tallies.get_or_insert(demand, Tally {})
    counts.removed += 1
    if unmet.size == 1 { counts.gain += 1 }
  }
}

proof fn only_demand_blocks_alone(unmet: Set<Demand>, asker: Party, candidate: Party) {
  require every demand: Demand { unmet.has(demand) == blocks(demand, asker, candidate) }
  claim every demand in unmet { (unmet.size == 1) == blocks_alone(demand, asker, candidate) }
}

spec fn is_counted(
  demand: Demand,
  before: Map<Demand, Tally>,
  after: Map<Demand, Tally>,
  is_unmet: Bool,
  is_alone: Bool,
) -> Bool {
  was = before.get(demand) else Tally {}
  if not is_unmet { return after.get(demand) == before.get(demand) }
  after.get(demand) is some(now)
    and now.removed == was.removed + 1
    and now.gain == was.gain + Int(is_alone)
}

spec fn is_tallied(
  demand: Demand,
  tallies: Map<Demand, Tally>,
  asker: Party,
  candidates: [Party],
) -> Bool {
  counts = tallies.get(demand) else Tally {}
  tallies.has(demand) == is_worth_reporting(demand, asker, candidates)
    and counts.removed == removed_by(demand, asker, candidates)
    and counts.gain == removed_only_by(demand, asker, candidates)
}

// The claims above are written in terms of these definitions.

pub spec fn removed_by(demand: Demand, asker: Party, candidates: [Party]) -> Int {
  candidates.count(candidate => blocks(demand, asker, candidate))
}

pub spec fn removed_only_by(demand: Demand, asker: Party, candidates: [Party]) -> Int {
  candidates.count(candidate => blocks_alone(demand, asker, candidate))
}

pub spec fn blocks_alone(demand: Demand, asker: Party, candidate: Party) -> Bool {
  blocks(demand, asker, candidate)
    and every other: Demand { other == demand or not blocks(other, asker, candidate) }
}

pub spec fn is_worth_reporting(demand: Demand, asker: Party, candidates: [Party]) -> Bool {
  (demand is :my_condition(condition) and asker.conditions.has(condition))
    or removed_by(demand, asker, candidates) > 0
}

// The asker's conditions, and then each other demand at the first candidate that it removes.
pub spec fn demands_as_they_come_up(asker: Party, candidates: [Party]) -> [Demand] {
  last =
    candidates.last() else return asker.conditions.keys().map(asked => Demand.my_condition(asked))
  earlier = demands_as_they_come_up(asker, candidates[..candidates.size - 1])
  with_new(earlier, blocking_demands(asker, last))
}

spec fn with_new(seen: [Demand], more: [Demand]) -> [Demand] {
  seen + more.filter(demand => not seen.has(demand))
}
