// Laws about the truth behind the readings. The other claims compare readings two at a time, and
// these show that it comes to the same as one true history passing within the margins of them all.

part of proved

// Makes either call for one field, so that each law here is about both.
fn answer(rule: Rule, readings: [Reading], confirmed: List<Size>?, margin: Margin) -> Finding {
  match confirmed {
    none => check_field(rule, readings, margin)
    some(positions) => check_field_with_confirmed(rule, readings, positions, margin)
  }
}

// If every reading is within its margin of one history that keeps the rule, none is blamed. So a
// true age never is, whenever the birth and the visits fall.
pub proof fn a_true_history_is_never_blamed(
  rule: Rule,
  readings: [Reading],
  confirmed: List<Size>?,
  margin: Margin,
  present: List<Size>,
) {
  spec judged = with_margin(readings, margin)

  require readings.size <= Size.max_items() and (confirmed else []).size <= Size.max_items()
  require is_ascending(present) and has_a_history(rule, judged, present)
  require every at: Size {
    if at < readings.size and readings[at].value is not none { present.has(at) }
  }

  claim if answer(rule, readings, confirmed, margin) returns finding { finding.suspects.is_empty() }

  history_is_consistent(rule, judged, present)
  if answer(rule, readings, confirmed, margin) returns finding
      and finding.suspects.first() is some(suspect) {
    // A suspect clashes with something that's kept, but this one can't.
    prove every at in finding.kept { present.has(at) }
    prove fits(rule, judged, finding.kept, judged[suspect.position])
  }
}

// One such history passes within the margin of every reading that's kept. So confirming never makes
// the impossible pass.
pub proof fn one_history_explains_what_is_kept(
  rule: Rule,
  readings: [Reading],
  confirmed: List<Size>?,
  margin: Margin,
) {
  require readings.size <= Size.max_items() and (confirmed else []).size <= Size.max_items()
  claim if answer(rule, readings, confirmed, margin) returns finding {
    has_a_history(rule, with_margin(readings, margin), finding.kept)
  }

  if answer(rule, readings, confirmed, margin) returns finding {
    consistent_has_history(rule, with_margin(readings, margin), finding.kept)
  }
}

// No set that has a history, and has all that's confirmed, has more trust than what's kept. If one
// has as much, the ties name every difference.
pub proof fn no_history_explains_more(
  rule: Rule,
  readings: [Reading],
  confirmed: List<Size>?,
  margin: Margin,
  other: List<Size>,
) {
  spec judged = with_margin(readings, margin)

  require readings.size <= Size.max_items() and (confirmed else []).size <= Size.max_items()
  require is_ascending(other) and has_a_history(rule, judged, other)
  require keeps_confirmed(judged, confirmed else [], other)

  claim if answer(rule, readings, confirmed, margin) returns finding {
    total_trust(judged, other) <= total_trust(judged, finding.kept)
      and if total_trust(judged, other) == total_trust(judged, finding.kept) {
        names_differences(finding.ties, finding.kept, other)
      }
  }

  history_is_consistent(rule, judged, other)
}

// The true value at each reading's moment, which needn't be one that a Number can hold. It's
// counted in parts, and so many of those make a millionth.
pub spec data History { values: List<Int>, parts: Int }

// One birth, one label or one History explains the readings at these positions.
spec fn has_a_history(rule: Rule, readings: [Reading], positions: [Size]) -> Bool {
  if rule is :age {
    return any born: Birth { explains_all(born, readings, positions) }
  }

  (rule is :constant and have_one_label(readings, positions))
    or any history: History { is_history(rule, readings, positions, history) }
}

spec fn have_one_label(readings: [Reading], positions: [Size]) -> Bool {
  every at in positions {
    at < readings.size and readings[at].value is some(:label(_)) and every other in positions {
      other < readings.size and readings[other].value == readings[at].value
    }
  }
}

spec fn is_history(rule: Rule, readings: [Reading], positions: [Size], history: History) -> Bool {
  history.parts > 0
    and history.values.size == readings.size
    and (every at in positions {
      at < readings.size and is_within_margin(readings[at], history.values[at], history.parts)
    })
    and every from in positions {
      every to in positions {
        elapsed = readings[to].at.micros() - readings[from].at.micros()
        elapsed < 0
          or keeps_rule(rule, history.values[to] - history.values[from], history.parts, elapsed)
      }
    }
}

spec fn is_within_margin(reading: Reading, value: Int, parts: Int) -> Bool {
  some(:number(number)) = reading.value else return false
  margin = margin_of(reading).units
  (number.units - margin) * parts <= value <= (number.units + margin) * parts
}

// Whether a true value can change by exactly so many parts in so many microseconds.
spec fn keeps_rule(rule: Rule, change: Int, parts: Int, elapsed: Int) -> Bool {
  match rule {
    :constant => change == 0
    :rising => change == 0 or (change > 0 and elapsed > 0)
    :advancing(pace) => {
      slack = pace.slack.units * pace.per.micros()
      due = pace.amount.units * elapsed
      (due - slack) * parts <= change * pace.per.micros() <= (due + slack) * parts
    }
    :limited(limits) => {
      scaled = change * limits.per.micros()
      (change == 0 or elapsed > 0)
        and (if limits.least is some(least) { scaled >= least.units * elapsed * parts })
        and (if limits.most is some(most) { scaled <= most.units * elapsed * parts })
    }
    :age => false
  }
}
