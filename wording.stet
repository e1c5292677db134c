// How values, conditions and explanations read when they're printed.
part of matchmaker

// Text is quoted, so that a reader can see why "64" didn't satisfy a comparison with 64.
pub Value is Shown {
  fn text(self) -> Text {
    match self {
      :number(amount) => "{amount}"
      :text(text) => quoted(text)
      :flag(flag) => "{flag}"
      :list(items) => "[{items.map(item => "{item}").join(", ")}]"
    }
  }
}

pub Operand is Shown {
  fn text(self) -> Text {
    match self {
      :value(value) => "{value}"
      :my(name) => "its own {shown_name(name)}"
    }
  }
}

pub Condition is Shown {
  fn text(self) -> Text {
    var shown = ""
    write_condition(self, edit shown)
    shown
  }
}

// Every part is added to one Text, so that a nested part isn't copied again at each level.
fn write_condition(condition: Condition, edit shown: Text) {
  match condition {
    :compare(Comparison { attribute, operator, operand }) =>
      shown.add("{shown_name(attribute)} {operator.symbol} {operand}")
    :present(name) => shown.add("{shown_name(name)} is present")
    :absent(name) => shown.add("{shown_name(name)} is absent")
    :any_of(conditions) => write_group("any of", conditions, edit shown)
    :all_of(conditions) => write_group("all of", conditions, edit shown)
  }
}

fn write_group(title: Str, conditions: [Condition], edit shown: Text) {
  shown.add("{title} (")
  for index, condition in conditions {
    if index > 0 { shown.add(", ") }
    write_condition(condition, edit shown)
  }

  shown.add(")")
}

pub Demand is Shown {
  fn text(self) -> Text {
    match self {
      :my_condition(condition) => "asker's condition: {condition}"
      :their_condition(condition) => "candidate's condition: {condition}"
      :my_mark(mark) => "asker's mark, not tolerated: {shown_name(mark)}"
      :their_mark(mark) => "candidate's mark, not tolerated: {shown_name(mark)}"
      :my_use(resource) => "asker's use, no room: {shown_name(resource)}"
      :their_use(resource) => "candidate's use, no room: {shown_name(resource)}"
    }
  }
}

pub AmountError is Shown {
  fn text(self) -> Text {
    match self {
      :negative(resource) => "an amount of {shown_name(resource)} can't be negative"
      :below_held(resource, held) =>
        "the stock of {shown_name(resource)} can't be less than the {held} that's held"
    }
  }
}

pub NegativeLimit is Shown {
  fn text(self) -> Text { "an explanation can't be shortened to {@limit} findings" }
}

pub Explanation is Shown {
  fn text(self) -> Text {
    if @candidate_count == 0 { return "There are no candidates." }
    if @findings.is_empty() and @left_out == 0 { return "No demand removed a candidate." }

    var removals = ""
    if not @findings.is_empty() {
      removals.add("{count_table(@findings, finding => finding.removed)}\n")
    }

    if @left_out > 0 { removals.add("  and {@left_out} more\n") }

    suggestions = @suggestions()
    advice = if suggestions.is_empty() {
      "Dropping any one demand would gain no partner."
    } else {
      "Partners gained by dropping one demand:\n{count_table(suggestions, finding => finding.gain)}"
    }

    "Candidates removed by each demand, out of {@candidate_count}:\n{removals}{advice}"
  }
}

fn count_table(findings: [Finding], count: fn(Finding) -> Int) -> Text {
  rows: List<List<Text>> = findings.map(finding => ["  {count(finding)}", "{finding.demand}"])
  unicode.format_table(rows, [:right]).trim_end()
}
