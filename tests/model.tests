// Compares the package with a plain model that's written from the spec. The world is small, so that
// generated parties often share attributes, conditions and marks.
import matchmaker { Condition, Demand, Party, drop_demand, explain, find, my, partners, their }

type Level = Int where 0 <= it <= 2
type Warning = loud | slow

// Each side has a single attribute, its level, which may be missing.
type Wish = at_least(Level) | other_than(Level) | above_mine | unknown
type Trait = needs(Wish) | prefers(Wish, i8) | marked(Warning) | tolerates(Warning)
type Side { level: Level?, first: Trait?, second: Trait?, third: Trait? }

fn Side.traits(self) -> List<Trait> { [@first, @second, @third].filter_map(slot => slot) }

fn Side.is_granted(self, wish: Wish, other: Side) -> Bool {
  level = other.level else return wish is :unknown
  match wish {
    :at_least(limit) => level >= limit
    :other_than(unwanted) => level != unwanted
    :above_mine => @level is some(mine) and level > mine
    :unknown => false
  }
}

// The conditions and marks of this side that the other doesn't meet.
fn Side.complaints(self, other: Side) -> Set<Trait> {
  Set.of(@traits().filter(held => match held {
    :needs(wish) => not @is_granted(wish, other)
    :marked(warning) => not other.traits().has(:tolerates(warning))
    else => false
  }))
}

fn Side.score(self, other: Side) -> Int {
  @traits().sum(held => if held is :prefers(wish, weight) and @is_granted(wish, other) {
    Int(weight)
  } else {
    0
  })
}

fn model_partners(asker: Side, sides: [Side]) -> List<Int> {
  var found = List<Int>()
  for index, side in sides {
    if asker.complaints(side).is_empty() and side.complaints(asker).is_empty() { found.push(index) }
  }

  found.sorted_by(index => (-asker.score(sides[index]), -sides[index].score(asker)))
}

// The demands that each candidate fails, in the package's terms.
fn model_failures(asker: Side, sides: [Side]) -> List<Set<Demand>> {
  sides.map(side => {
    var failed = Set<Demand>()
    for held in asker.complaints(side) {
      if held is :needs(wish) { failed.put(:my_condition(wish.condition())) }
      if held is :marked(warning) { failed.put(:my_mark(warning.name)) }
    }

    for held in side.complaints(asker) {
      if held is :needs(wish) { failed.put(:their_condition(wish.condition())) }
      if held is :marked(warning) { failed.put(:their_mark(warning.name)) }
    }

    failed
  })
}

fn Wish.condition(self) -> Condition {
  match self {
    :at_least(limit) => their("level").at_least(Int(limit))
    :other_than(unwanted) => their("level").differs_from(Int(unwanted))
    :above_mine => their("level").above(my("level"))
    :unknown => their("level").is_absent()
  }
}

fn Side.party(self) -> Party {
  var party = Party("")
  if @level is some(level) { party.set("level", Int(level)) }
  for held in @traits() {
    match held {
      :needs(wish) => party.need(wish.condition())
      :prefers(wish, weight) => party.prefer(wish.condition(), weight)
      :marked(warning) => party.mark(warning.name)
      :tolerates(warning) => party.tolerate(warning.name)
    }
  }

  party
}

test "the partners and their order are the model's" (asker: Side, sides: List<Side>) {
  expected = model_partners(asker, sides)
  match find(asker.party(), sides.map(side => side.party())) {
    :matched(matches) =>
      expect not expected.is_empty() and matches.map(found => Int(found.index)) == expected
    :unmatched(_) => expect expected.is_empty()
  }
}

test "each demand is reported once, with the model's counts" (asker: Side, sides: List<Side>) {
  failures = model_failures(asker, sides)
  var expected = Set<Demand>()
  for failed in failures { expected.add_all(failed) }
  for held in asker.traits() {
    if held is :needs(wish) { expected.put(:my_condition(wish.condition())) }
  }

  findings = explain(asker.party(), sides.map(side => side.party())).findings
  expect findings.size == expected.size
  expect Set.of(findings.map(finding => finding.demand)) == expected
  expect findings.map(finding => -finding.removed).is_sorted()
  for finding in findings {
    expect finding.removed == failures.count(failed => failed.has(finding.demand))
    expect finding.gain == failures.count(failed => failed.keys() == [finding.demand])
  }
}

test "dropping a demand gains what was reported, and loses nobody" (
  asker: Side,
  sides: List<Side>,
) {
  candidates = sides.map(side => side.party())
  before = model_partners(asker, sides)
  for finding in explain(asker.party(), candidates).findings {
    var relaxed_asker = asker.party(), relaxed = copy candidates
    drop_demand(finding.demand, edit relaxed_asker, edit relaxed)
    after = partners(relaxed_asker, relaxed).map(found => Int(found.index))
    expect after.size == before.size + finding.gain
    expect after.filter(index => before.has(index)) == before
  }
}
