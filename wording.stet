// How values, conditions and explanations read when they're printed.
part of matchmaker

// Text is quoted, so that a reader can see why "64" didn't satisfy a comparison with 64.
pub Value is Shown {
  fn text(self) -> Text {
    match self {
      :number(amount) => "{amount}"
      :text(text) => json.quote(text)
      :flag(flag) => "{flag}"
      :list(items) => "[{items.map(item => "{item}").join(", ")}]"
    }
  }
}

pub Operand is Shown {
  fn text(self) -> Text {
    match self {
      :value(value) => "{value}"
      :my(name) => "its own {name}"
    }
  }
}

pub Condition is Shown {
  fn text(self) -> Text {
    match self {
      :compare(Comparison { attribute, operator, operand }) =>
        "{attribute} {operator.symbol} {operand}"
      :present(name) => "{name} is present"
      :absent(name) => "{name} is absent"
      :any_of(conditions) => "any of ({conditions.map(inner => "{inner}").join(", ")})"
      :all_of(conditions) => "all of ({conditions.map(inner => "{inner}").join(", ")})"
    }
  }
}

pub Demand is Shown {
  fn text(self) -> Text {
    match self {
      :my_condition(condition) => "asker's condition: {condition}"
      :their_condition(condition) => "candidate's condition: {condition}"
      :my_mark(mark) => "asker's mark, not tolerated: {mark}"
      :their_mark(mark) => "candidate's mark, not tolerated: {mark}"
    }
  }
}

pub Explanation is Shown {
  fn text(self) -> Text {
    if @candidate_count == 0 { return "There are no candidates." }
    if @findings.is_empty() { return "No demand removed a candidate." }

    removals = count_table(@findings, finding => finding.removed)
    suggestions = @suggestions()
    advice = if suggestions.is_empty() {
      "Dropping any one demand would gain no partner."
    } else {
      "Partners gained by dropping one demand:\n{count_table(suggestions, finding => finding.gain)}"
    }

    "Candidates removed by each demand, out of {@candidate_count}:\n{removals}\n{advice}"
  }
}

// format_table also replaces control characters, so a party can't forge a line with a name.
fn count_table(findings: [Finding], count: fn(Finding) -> Int) -> Text {
  rows: List<List<Text>> = findings.map(finding => ["  {count(finding)}", "{finding.demand}"])
  unicode.format_table(rows, [:right]).trim_end()
}
