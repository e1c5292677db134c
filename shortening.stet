// Shortens an explanation that has too many findings to show.
part of matchmaker

pub data NegativeLimit { limit: Int }

// Returns a copy that keeps just the `limit` findings that removed the most, and counts the rest as
// left out. A tie at the cut goes to the earlier finding.
pub fn Explanation.shortened(self, limit: Int) -> Explanation fails NegativeLimit {
  spec is_in_order = @findings.sorted((a, b) => a.removed > b.removed)

  claim fails == (limit < 0)
  claim if succeeds { result.candidate_count == @candidate_count }
  claim if succeeds { result.findings.size == min(limit, @findings.size) }
  claim if succeeds {
    result.findings.size + result.left_out == @findings.size + @left_out
  }

  claim if succeeds {
    every finding in result.findings { @findings.has(finding) }
  }

  claim if succeeds { result.findings.sorted((a, b) => a.removed > b.removed) }
  claim if succeeds {
    every finding in @findings {
      result.findings.has(finding)
        or every kept in result.findings { kept.removed >= finding.removed }
    }
  }

  claim if succeeds and is_in_order { result.findings == @findings[..result.findings.size] }
  claim if succeeds and is_in_order { result.suggestions() == @suggestions() }

  if limit < 0 { fail NegativeLimit { limit } }

  // They're already in this order, unless the caller has rearranged them.
  var ranked = copy @findings
  ranked.sort_with((a, b) => a.removed > b.removed)

  cut = min(limit, ranked.size)
  findings = copy ranked[..cut]
  left_out_with_gain = with_gain(ranked[cut..]) + @left_out_with_gain

  prove if is_in_order { identical(ranked, @findings) }
  prove identical(
    with_gain(findings) + with_gain(left_out_with_gain),
    with_gain(ranked) + with_gain(@left_out_with_gain),
  )
  Explanation {
    candidate_count: @candidate_count,
    findings,
    left_out: @left_out + (ranked.size - cut),
    left_out_with_gain,
  }
}
