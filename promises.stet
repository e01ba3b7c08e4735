// What the calls in repeat_visits.stet promise about a Finding or a failure. Their claims use these
// definitions, which are never compiled. rules.stet says which readings can all be true.

part of repeat_visits

// The readings as they're judged, in a field that has this margin.
pub spec fn with_margin(readings: [Reading], margin: Margin) -> [Reading] {
  if margin == 0 { return readings }
  readings.map(reading => Reading { ..reading, margin: reading.margin else margin })
}

// All that's promised of a Finding. A call that takes no confirmations has an empty list of them.
spec fn is_right(rule: Rule, readings: [Reading], confirmed: [Size], finding: Finding) -> Bool {
  is_best_keeping(rule, readings, confirmed, finding.kept)
    and is_accounted_for(readings, finding)
    and (every suspect in finding.suspects { is_explained(rule, readings, finding.kept, suspect) })
    and has_real_ties(rule, readings, confirmed, finding)
    and misses_no_tie(rule, readings, confirmed, finding)
    and marks_the_tied(rule, readings, confirmed, finding)
    and breaks_ties_low(rule, readings, confirmed, finding)
}

// The missing readings are those with no value, and the suspects are all the rest that aren't kept.
// Each is listed once, and in order.
spec fn is_accounted_for(readings: [Reading], finding: Finding) -> Bool {
  is_ascending(finding.missing)
    and is_ascending(finding.suspects.map(suspect => suspect.position))
    and every at: Size {
      finding.missing.has(at) == (at < readings.size and readings[at].value is none)
        and finding.suspects.any(suspect => suspect.position == at)
          == (at < readings.size and readings[at].value is not none and not finding.kept.has(at))
    }
}

// A suspect's range has just the values that would have fitted, and its own isn't one of them. An
// age's range runs from the least to the greatest whole age that would have.
spec fn is_explained(rule: Rule, readings: [Reading], kept: [Size], suspect: Suspect) -> Bool {
  reading = readings.get(suspect.position) else return false
  reading.value == suspect.value
    and not fits(rule, readings, kept, reading)
    and not suspect.expected.includes(suspect.value)
    and every value: Value {
      suspect.expected.includes(value) == is_in_range(rule, readings, kept, reading, value)
    }
}

// Each tie is what sets an equally good explanation apart from the one that's kept.
spec fn has_real_ties(
  rule: Rule,
  readings: [Reading],
  confirmed: [Size],
  finding: Finding,
) -> Bool {
  every tie in finding.ties {
    tie.kept.size > 0 and tie.suspects.size > 0 and any rival: List<Size> {
      is_best_keeping(rule, readings, confirmed, rival) and is_difference(tie, finding.kept, rival)
    }
  }
}

// Wherever an equally good explanation differs from what's kept, a tie says so.
spec fn misses_no_tie(
  rule: Rule,
  readings: [Reading],
  confirmed: [Size],
  finding: Finding,
) -> Bool {
  every rival: List<Size> {
    if is_best_keeping(rule, readings, confirmed, rival) {
      names_differences(finding.ties, finding.kept, rival)
    }
  }
}

// A suspect is tied exactly when a tie has it, which is when an equally good explanation keeps it.
spec fn marks_the_tied(
  rule: Rule,
  readings: [Reading],
  confirmed: [Size],
  finding: Finding,
) -> Bool {
  every suspect in finding.suspects {
    suspect.is_tied == finding.ties.any(tie => tie.suspects.has(suspect.position))
      and suspect.is_tied == any rival: List<Size> {
        is_best_keeping(rule, readings, confirmed, rival) and rival.has(suspect.position)
      }
  }
}

// Wherever an equally good explanation clashes with what's kept, the lower value is the kept one.
spec fn breaks_ties_low(
  rule: Rule,
  readings: [Reading],
  confirmed: [Size],
  finding: Finding,
) -> Bool {
  every rival: List<Size> {
    if is_best_keeping(rule, readings, confirmed, rival) {
      is_lower_in_clashes(rule, readings, finding.kept, rival)
    }
  }
}

// The failure names the first label, and a constant field never fails.
spec fn is_first_label(rule: Rule, readings: [Reading], bad: NotANumber) -> Bool {
  rule is not :constant
    and readings.find_where(reading => reading.value is some(:label(_))) == bad.position
}

spec fn has_bad_value(observations: [Observation], rule_of: pure fn(Str) -> Rule?) -> Bool {
  any observation in observations {
    any name, value in observation.values { refusal(rule_of(name), value) is not none }
  }
}

// The failure gives a true reason, for a value in the first observation that has a bad one.
spec fn is_first_bad(
  observations: [Observation],
  rule_of: pure fn(Str) -> Rule?,
  bad: BadValue,
) -> Bool {
  bad.position < observations.size
    and observations[bad.position].values.get(bad.field) is some(value)
    and refusal(rule_of(bad.field), value) == bad.reason
    and every at, observation in observations {
      every name, other in observation.values {
        at >= bad.position or refusal(rule_of(name), other) is none
      }
    }
}
