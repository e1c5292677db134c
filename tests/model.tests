// Compares the package with a plain model that's written from the spec. The world is small, so that
// generated parties often share attributes, conditions and marks.
import matchmaker { Condition, Demand, Finding, Operator, Party }
import matchmaker { all_of, any_of, drop_demand, explain, find, my, their }
import ./cluster { partner_indexes }
import ./samples { Sample, written }

type Level = Int where 0 <= it <= 2
type Warning = loud | slow
type Resource = cores | disks

// Each side has a level and a kit, and either may be missing. A kit is a value of any kind. Wishes
// about the level are granted more often, so that there are partners to put in order.
type Check =
  | at_least(Level)
  | other_than(Level)
  | above_mine
  | unknown
  | has_kit
  | kit_against(Operator, Sample)
  | kit_against_mine(Operator)

type Wish = just(Check) | either(Check, Check) | both(Check, Check)
type Trait = needs(Wish) | prefers(Wish, i8) | marked(Warning) | tolerates(Warning)
type Use { resource: Resource, amount: Level }

type Side {
  level: Level?,
  kit: Sample?,
  first: Trait?,
  second: Trait?,
  third: Trait?,
  cores: Level,
  disks: Level,
  first_use: Use?,
  second_use: Use?,
}

fn Side.traits(self) -> List<Trait> { [@first, @second, @third].filter_map(slot => slot) }

fn Side.stated_uses(self) -> List<Use> { [@first_use, @second_use].filter_map(slot => slot) }

fn Side.stock(self, resource: Resource) -> Int {
  if resource == :cores { @cores } else { @disks }
}

fn Side.used(self, resource: Resource) -> Int {
  @stated_uses().last_where(stated => stated.resource == resource)?.amount else 0
}

// The resources that this side uses more of than the other has.
fn Side.shortages(self, other: Side) -> List<Resource> {
  @stated_uses()
    .map(stated => stated.resource)
    .filter(resource => @used(resource) > other.stock(resource))
}

fn Side.is_content_with(self, other: Side) -> Bool {
  @complaints(other).is_empty() and @shortages(other).is_empty()
}

fn Side.is_passed(self, check: Check, other: Side) -> Bool {
  match check {
    :at_least(limit) => other.level is some(level) and level >= limit
    :other_than(unwanted) => other.level is some(level) and level != unwanted
    :above_mine => other.level is some(level) and @level is some(mine) and level > mine
    :unknown => other.level is none
    :has_kit => other.kit is not none
    :kit_against(operator, wanted) => other.kit is some(kit) and kit.passes(operator, wanted)
    :kit_against_mine(operator) =>
      other.kit is some(kit) and @kit is some(mine) and kit.passes(operator, mine)
  }
}

fn Side.is_granted(self, wish: Wish, other: Side) -> Bool {
  match wish {
    :just(check) => @is_passed(check, other)
    :either(a, b) => @is_passed(a, other) or @is_passed(b, other)
    :both(a, b) => @is_passed(a, other) and @is_passed(b, other)
  }
}

// The conditions and marks of this side that the other doesn't meet.
fn Side.complaints(self, other: Side) -> Set<Trait> {
  Set.of(@traits().filter(held => match held {
    :needs(wish) => not @is_granted(wish, other)
    :marked(warning) => not other.traits().has(:tolerates(warning))
    else => false
  }))
}

fn Side.score(self, other: Side) -> Int {
  @traits().sum(held => if held is :prefers(wish, weight) and @is_granted(wish, other) {
    Int(weight)
  } else {
    0
  })
}

fn model_partners(asker: Side, sides: [Side]) -> List<Int> {
  var found = List<Int>()
  for index, side in sides {
    if asker.is_content_with(side) and side.is_content_with(asker) { found.push(index) }
  }

  found.sorted_by(index => (-asker.score(sides[index]), -sides[index].score(asker)))
}

// The demands that each candidate fails, in the package's terms and in the order that NOTES.md
// gives.
fn model_failures(asker: Side, sides: [Side]) -> List<Set<Demand>> {
  sides.map(side => {
    (mine, theirs) = (asker.complaints(side), side.complaints(asker))
    var failed = Set<Demand>()
    for held in mine {
      if held is :needs(wish) { failed.put(:my_condition(wish.condition())) }
    }

    for held in theirs {
      if held is :needs(wish) { failed.put(:their_condition(wish.condition())) }
    }

    for held in mine {
      if held is :marked(warning) { failed.put(:my_mark(warning.name)) }
    }

    for held in theirs {
      if held is :marked(warning) { failed.put(:their_mark(warning.name)) }
    }

    for resource in asker.shortages(side) { failed.put(:my_use(resource.name)) }
    for resource in side.shortages(asker) { failed.put(:their_use(resource.name)) }
    failed
  })
}

fn model_findings(asker: Side, sides: [Side]) -> List<Finding> {
  failures = model_failures(asker, sides)
  var demands = List<Demand>()
  for held in asker.traits() {
    if held is :needs(wish) { demands.push_unique(:my_condition(wish.condition())) }
  }

  for failed in failures {
    for demand in failed { demands.push_unique(demand) }
  }

  findings = demands.map(demand => Finding {
    demand,
    removed: failures.count(failed => failed.has(demand)),
    gain: failures.count(
      failed => failed.keys() == [demand] and demand is not :my_use(_) | :their_use(_)
    ),
  })

  findings.sorted_by(finding => -finding.removed)
}

fn Check.condition(self) -> Condition {
  match self {
    :at_least(limit) => their("level").at_least(Int(limit))
    :other_than(unwanted) => their("level").differs_from(Int(unwanted))
    :above_mine => their("level").above(my("level"))
    :unknown => their("level").is_absent()
    :has_kit => their("kit").is_present()
    :kit_against(operator, wanted) => written("kit", operator, :value(wanted.value()))
    :kit_against_mine(operator) => written("kit", operator, my("kit"))
  }
}

fn Wish.condition(self) -> Condition {
  match self {
    :just(check) => check.condition()
    :either(a, b) => any_of([a.condition(), b.condition()])
    :both(a, b) => all_of([a.condition(), b.condition()])
  }
}

fn Side.party(self) -> Party {
  var party = Party("")
  if @level is some(level) { party.set("level", Int(level)) }
  if @kit is some(kit) { party.set("kit", kit.value()) }
  for resource in Resource.all { party.set_stock(resource.name, @stock(resource)) }
  for stated in @stated_uses() { party.use(stated.resource.name, stated.amount) }
  for held in @traits() {
    match held {
      :needs(wish) => party.need(wish.condition())
      :prefers(wish, weight) => party.prefer(wish.condition(), weight)
      :marked(warning) => party.mark(warning.name)
      :tolerates(warning) => party.tolerate(warning.name)
    }
  }

  party
}

type World { asker: Side, sides: List<Side> }

// Uses make partners rarer, so each world is also tried without them.
fn World.parties(self, has_uses: Bool) -> (Side, List<Side>) {
  if has_uses { return (@asker, @sides) }
  (@asker.without_uses(), @sides.map(side => side.without_uses()))
}

fn Side.without_uses(self) -> Side { Side { ..self, first_use: none, second_use: none } }

test "the partners and their order are the model's" (drawn: World) {
  (asker, sides) = drawn.parties(has_uses: each(true, false))
  expected = model_partners(asker, sides)
  match find(asker.party(), sides.map(side => side.party())) {
    :matched(matches) =>
      expect not expected.is_empty() and matches.map(found => Int(found.index)) == expected
    :unmatched(_) => expect expected.is_empty()
  }
}

test "the findings, the suggestions and their orders are the model's" (drawn: World) {
  (asker, sides) = drawn.parties(has_uses: each(true, false))
  expected = model_findings(asker, sides)
  explanation = explain(asker.party(), sides.map(side => side.party()))
  expect explanation.findings == expected
  expect explanation.suggestions()
    == expected.filter(finding => finding.gain > 0).sorted_by(finding => -finding.gain)
}

// Leaves out the finding that removed the fewest, the later one in a tie, until the rest fit.
fn model_shortened(take findings: List<Finding>, limit: Int) -> List<Finding> {
  while findings.size > limit {
    fewest = findings.map(finding => finding.removed).min()
    last = findings.find_last_where(finding => finding.removed == fewest) else panic("it has some")
    _ = findings.remove(last)
  }

  findings
}

test "shortening keeps the model's findings, and loses no suggestion" (drawn: World, again: u8) {
  (asker, sides) = drawn.parties(has_uses: each(true, false))
  all = model_findings(asker, sides)
  suggestions = all.filter(finding => finding.gain > 0).sorted_by(finding => -finding.gain)
  full = explain(asker.party(), sides.map(side => side.party()))
  for first in 0..=all.size + 1 {
    var expected = copy all, short = copy full
    for limit in [first, Int(again) % (all.size + 2)] {
      expected = model_shortened(expected, limit)
      short = short.shortened(limit)
      expect short.findings == expected and short.left_out == all.size - expected.size
      expect short.candidate_count == sides.size and short.suggestions() == suggestions
    }
  }
}

test "dropping a demand gains what was reported, and loses nobody" (drawn: World) {
  (asker, sides) = drawn.parties(has_uses: each(true, false))
  candidates = sides.map(side => side.party())
  before = model_partners(asker, sides)
  for finding in explain(asker.party(), candidates).findings {
    var relaxed_asker = asker.party(), relaxed = copy candidates
    drop_demand(finding.demand, edit relaxed_asker, edit relaxed)
    after = partner_indexes(relaxed_asker, relaxed)
    expect after.size == before.size + finding.gain
    expect after.filter(index => before.has(index)) == before
  }
}

// The model's candidate, once it has given way.
fn Side.giving_way(self, demand: Demand) -> Party {
  var party = @party()
  match demand {
    :their_condition(condition) => _ = party.conditions.swap_remove(condition)
    :my_mark(mark) => party.tolerate(mark)
    :my_condition(_) | :their_mark(_) | :my_use(_) | :their_use(_) => {}
  }

  party
}

test "a candidate gives way exactly if the demand is all that it fails" (drawn: World) {
  (asker, sides) = drawn.parties(has_uses: each(true, false))
  failures = model_failures(asker, sides)

  // Some of these remove nobody, and some are made by nobody.
  var demands = Set.of(Warning.all.map(warning => Demand.my_mark(warning.name)))
  demands.extend(model_findings(asker, sides).map(finding => finding.demand))
  for side in sides {
    for condition in side.party().conditions { demands.put(:their_condition(condition)) }
  }

  for demand in demands {
    var relaxed_asker = asker.party(), relaxed = sides.map(side => side.party())
    drop_demand(demand, edit relaxed_asker, edit relaxed)
    for index, side in sides {
      is_gained = failures[index].keys() == [demand]
      expect relaxed[index] == if is_gained { side.giving_way(demand) } else { side.party() }
    }
  }
}
