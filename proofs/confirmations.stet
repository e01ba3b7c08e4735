// Why the best explanations of what's left are the best of those that keep what's confirmed.

part of confirmations

pub proof fn best_of_what_is_left(
  rule: Rule,
  readings: [Reading],
  confirmed: [Size],
  left: [Reading],
  set: List<Size>,
) {
  require readings.size <= Size.max_items() and is_left(rule, readings, confirmed, left)
  require any best: List<Size> { is_best(rule, left, best) }
  claim is_best(rule, left, set) == is_best_keeping(rule, readings, confirmed, set)

  prove every other: List<Size> {
    total_trust(left, other) == total_trust(readings, other)
      and (if is_consistent(rule, left, other) { is_consistent(rule, readings, other) })
      and (if is_consistent(rule, readings, other) and keeps_confirmed(readings, confirmed, other) {
        is_consistent(rule, left, other)
      })
      and if is_best(rule, left, other) { keeps_confirmed(readings, confirmed, other) }
  } by {
    consistent_alike(rule, readings, confirmed, left, other)
    if is_best(rule, left, other) { best_keeps_confirmed(rule, readings, confirmed, left, other) }
  }
}

proof fn consistent_alike(
  rule: Rule,
  readings: [Reading],
  confirmed: [Size],
  left: [Reading],
  set: [Size],
) {
  require is_left(rule, readings, confirmed, left)
  claim total_trust(left, set) == total_trust(readings, set)
  claim if is_consistent(rule, left, set) { is_consistent(rule, readings, set) }
  claim if is_consistent(rule, readings, set) and keeps_confirmed(readings, confirmed, set) {
    is_consistent(rule, left, set)
  }
}

// A confirmed reading agrees with all that's left, so a best set has no reason to leave it out.
proof fn best_keeps_confirmed(
  rule: Rule,
  readings: [Reading],
  confirmed: [Size],
  left: [Reading],
  best: [Size],
) {
  require readings.size <= Size.max_items() and is_left(rule, readings, confirmed, left)
  require is_best(rule, left, best)
  claim keeps_confirmed(readings, confirmed, best)

  prove every at in confirmed { readings[at].value is none or best.has(at) } by {
    if readings[at].value is not none and not best.has(at) {
      best_leaves_no_room(rule, left, best, at)
    }
  }
}
