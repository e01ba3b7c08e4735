// Laws about confirmed readings, in terms of the harm that confirming must never do.

part of proved

// A confirmed reading is never a suspect, and no tie offers to blame one.
pub proof fn a_confirmed_reading_is_never_blamed(
  rule: Rule,
  readings: [Reading],
  confirmed: [Size],
  margin: Margin,
  at: Size,
) {
  require readings.size <= Size.max_items() and confirmed.size <= Size.max_items()
  require confirmed.has(at)
  claim if check_field_with_confirmed(rule, readings, confirmed, margin) returns finding {
    (finding.kept.has(at) or finding.missing.has(at))
      and (every suspect in finding.suspects { suspect.position != at })
      and every tie in finding.ties { not tie.kept.has(at) }
  }
}

// Confirming never makes the impossible pass: one history still explains all that's kept.
pub proof fn one_history_explains_what_is_confirmed(
  rule: Rule,
  readings: [Reading],
  confirmed: [Size],
  margin: Margin,
) {
  require readings.size <= Size.max_items() and confirmed.size <= Size.max_items()
  claim if check_field_with_confirmed(rule, readings, confirmed, margin) returns finding {
    has_a_history(rule, with_margin(readings, margin), finding.kept)
  }

  if check_field_with_confirmed(rule, readings, confirmed, margin) returns finding {
    consistent_has_history(rule, with_margin(readings, margin), finding.kept)
  }
}

// Confirmations are only refused if no history explains them all.
pub proof fn what_can_be_true_can_be_confirmed(
  rule: Rule,
  readings: [Reading],
  confirmed: [Size],
  margin: Margin,
  other: List<Size>,
) {
  spec judged = with_margin(readings, margin)

  require readings.size <= Size.max_items() and confirmed.size <= Size.max_items()
  require is_ascending(other) and has_a_history(rule, judged, other)

  claim if check_field_with_confirmed(rule, readings, confirmed, margin) fails CantConfirm(_) {
    not keeps_confirmed(judged, confirmed, other)
  }

  history_is_consistent(rule, judged, other)
}

// No set that has a history, and has all that's confirmed, has more trust than what's kept. If one
// has as much, the ties name every difference.
pub proof fn no_history_of_the_confirmed_explains_more(
  rule: Rule,
  readings: [Reading],
  confirmed: [Size],
  margin: Margin,
  other: List<Size>,
) {
  spec judged = with_margin(readings, margin)

  require readings.size <= Size.max_items() and confirmed.size <= Size.max_items()
  require is_ascending(other) and has_a_history(rule, judged, other)
  require keeps_confirmed(judged, confirmed, other)

  claim if check_field_with_confirmed(rule, readings, confirmed, margin) returns finding {
    total_trust(judged, other) <= total_trust(judged, finding.kept)
      and if total_trust(judged, other) == total_trust(judged, finding.kept) {
        names_differences(finding.ties, finding.kept, other)
      }
  }

  history_is_consistent(rule, judged, other)
}

// If every reading is within its margin of one history, none is blamed, whichever are confirmed.
pub proof fn confirming_blames_no_true_history(
  rule: Rule,
  readings: [Reading],
  confirmed: [Size],
  margin: Margin,
  present: List<Size>,
) {
  require readings.size <= Size.max_items() and confirmed.size <= Size.max_items()
  require every at: Size {
    if at < readings.size and readings[at].value is not none { present.has(at) }
  }

  require is_ascending(present) and has_a_history(rule, with_margin(readings, margin), present)
  claim if check_field_with_confirmed(rule, readings, confirmed, margin) returns finding {
    finding.suspects.is_empty()
  }

  spec judged = with_margin(readings, margin)
  history_is_consistent(rule, judged, present)
  if check_field_with_confirmed(rule, readings, confirmed, margin) returns finding
      and finding.suspects.first() is some(suspect) {
    // A suspect clashes with something that's kept, but this one can't.
    prove every at in finding.kept { present.has(at) }
    prove fits(rule, judged, finding.kept, judged[suspect.position])
  }
}
