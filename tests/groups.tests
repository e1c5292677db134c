import matchmaker { Condition, Party, all_of, any_of, explain, their }
import ./cluster { having, partner_indexes }

// `stet add` copies tests/ without test/, so this file can't share test/growing.stet.
type Kind = any_of | all_of
type Side = front | back

fn Kind.group(self, take parts: List<Condition>) -> Condition {
  if self == :any_of { any_of(parts) } else { all_of(parts) }
}

// The group with just these parts, written as a case so that nothing is merged.
fn as_written(kind: Kind, take parts: List<Condition>) -> Condition {
  if kind == :any_of { :any_of(parts) } else { :all_of(parts) }
}

fn has(number: Int) -> Condition { their("{number}").is_present() }

type Step { side: Side, numbers: List<u8>, is_grouped: Bool }

test "however a group is grown, it's the single group of its parts, in order" (
  kind: Kind,
  steps: List<Step>,
) {
  var whole = kind.group([]), expected = List<Condition>()
  for step in steps {
    parts = step.numbers.map(number => has(number))
    added: List<Condition> = if step.is_grouped { [kind.group(parts)] } else { parts }
    whole = kind.group(if step.side == :front { added + [whole] } else { [whole] + added })
    expected = if step.side == :front { parts + expected } else { expected + parts }
  }

  expect whole == as_written(kind, expected)
}

test "a grown condition prints like the single group, and is the same demand" {
  whole = any_of([has(1), any_of([any_of([has(2)]), has(3)])])
  expect "{whole}" == "any of (1 is present, 2 is present, 3 is present)"

  var job = Party("job")
  job.need(whole)
  job.need(any_of([has(1), has(2), has(3)]))
  expect explain(job, []).findings.size == 1
}

test "an empty group adds no parts, and a group of one isn't the same demand as its part" {
  gpu = their("gpu").is_present()
  var job = Party("job")
  for condition in [gpu, any_of([gpu]), any_of([any_of([]), gpu]), all_of([])] {
    job.need(condition)
  }

  explanation = explain(job, [Party("machine")])
  expect explanation.findings.map(finding => ("{finding.demand}", finding.removed)) == [
    ("asker's condition: gpu is present", 1),
    ("asker's condition: any of (gpu is present)", 1),
    ("asker's condition: all of ()", 0),
  ]
  expect explanation.suggestions().is_empty()
}

test "a group of the other kind stays a group, even if it's empty" {
  parts: List<Condition> = each([], [has(1), has(2)])
  expect any_of([any_of([has(0)]), all_of(parts)]) == :any_of([has(0), :all_of(parts)])
  expect all_of([all_of([has(0)]), any_of(parts)]) == :all_of([has(0), :any_of(parts)])
}

test "a part that's put in front of a group joins it, until there are 20,000" {
  parts = List.filled_by(20_001, has)
  full = any_of([parts[1], any_of(parts[2..])])
  is_joined = full == :any_of(copy parts[1..])
  is_nested = any_of([parts[0], full]) == :any_of([parts[0], full])
  is_joined_at_end = any_of([full, parts[0]]) == :any_of(parts[1..] + [parts[0]])
  expect is_joined and is_nested and is_joined_at_end
}

test "a group that ends with one of its own kind takes parts in front until it has 1,000" {
  (kind, last_kind, size) = (each(Kind.all), each(Kind.all), each(999, 1_000))
  parts = List.filled_by(size - 1, has) + [as_written(last_kind, [has(-1)])]
  whole = kind.group([has(-2), as_written(kind, parts)])
  is_expected = if size == 1_000 and last_kind == kind {
    whole == as_written(kind, [has(-2), as_written(kind, parts)])
  } else {
    whole == as_written(kind, [has(-2)] + parts)
  }

  expect is_expected
}

test "a full group is merged if only empty groups are in front of it" {
  kind = each(Kind.all)
  full = as_written(kind, List.filled_by(20_000, has))
  is_merged = kind.group([kind.group([]), full]) == full
  expect is_merged
}

test "growing in front starts a second group past 20,000 parts, and a third at 21,000" {
  (size, group_count) = each((20_000, 1), (20_001, 2), (20_999, 2), (21_000, 3))
  var whole = their("host").equals("h0")
  for number in 1..size { whole = any_of([their("host").equals("h{number}"), whole]) }
  expect "{whole}".count("any of") == group_count

  var job = Party("job")
  job.need(whole)
  machines = [having("host", "h0"), having("host", "h{size - 1}"), having("host", "other")]
  expect partner_indexes(job, machines) == [0, 1]
}
