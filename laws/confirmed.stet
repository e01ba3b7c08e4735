// Laws about confirmed readings, in terms of the harm that confirming must never do. The laws in
// histories.stet hold with confirmations too.

part of proved

// A confirmed reading is never a suspect, and no tie offers to blame one.
pub proof fn a_confirmed_reading_is_never_blamed(
  rule: Rule,
  readings: [Reading],
  confirmed: [Size],
  margin: Margin,
  at: Size,
) {
  require readings.size <= Size.max_items() and confirmed.size <= Size.max_items()
  require confirmed.has(at)
  claim if check_field_with_confirmed(rule, readings, confirmed, margin) returns finding {
    (finding.kept.has(at) or finding.missing.has(at))
      and (every suspect in finding.suspects { suspect.position != at })
      and every tie in finding.ties { not tie.kept.has(at) }
  }
}

// Confirmations are only refused if no history explains them all.
pub proof fn what_can_be_true_can_be_confirmed(
  rule: Rule,
  readings: [Reading],
  confirmed: [Size],
  margin: Margin,
  other: List<Size>,
) {
  spec judged = with_margin(readings, margin)

  require readings.size <= Size.max_items() and confirmed.size <= Size.max_items()
  require is_ascending(other) and has_a_history(rule, judged, other)

  claim if check_field_with_confirmed(rule, readings, confirmed, margin) fails CantConfirm(_) {
    not keeps_confirmed(judged, confirmed, other)
  }

  history_is_consistent(rule, judged, other)
}
