// Picks out the findings whose demands are worth dropping.
part of matchmaker

// Returns the demands that would each gain some partners if dropped alone, largest gain first.
// Those with equal gains keep the order of the findings. Shortening loses none of them.
pub fn Explanation.suggestions(self) -> List<Finding> {
  spec known = @findings + @left_out_with_gain

  claim every finding in result { finding.gain > 0 and known.has(finding) }
  claim every finding in known { finding.gain <= 0 or result.has(finding) }
  claim every i in 1..result.size { result[i - 1].gain >= result[i].gain }
  claim if known.all_distinct(finding => finding.demand) {
    result.all_distinct(finding => finding.demand)
  }

  claim every later in 0..result.size {
    every earlier in 0..later {
      result[earlier].gain != result[later].gain
        or appears_before(known, result[earlier], result[later])
    }
  }

  // Nothing else decides them, which is how shortening is proved to keep them.
  claim result == largest_gain_first(with_gain(@findings) + with_gain(@left_out_with_gain))

  largest_gain_first(with_gain(@findings) + with_gain(@left_out_with_gain))
}

fn largest_gain_first(take findings: List<Finding>) -> List<Finding> {
  findings.sort_with((a, b) => a.gain > b.gain)
  findings
}

fn with_gain(findings: [Finding]) -> List<Finding> { findings.filter(finding => finding.gain > 0) }
