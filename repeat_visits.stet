// Checks repeated observations of one subject against rules about how each field can change, and
// finds the least trusted observations to set aside.

pub module

must only panic explicitly

import ./expected { expected_at }
import ./explanations { Explanations }
import ./rules { best_leaves_no_room, fits, is_best }

pub type Period = rules.Period

pub type Slack = rules.Slack

pub type Number = rules.Number
pub type Trust = rules.Trust
pub type Value = rules.Value
pub type Expected = expected.Expected
pub type Reading = rules.Reading
pub type Rule = rules.Rule
pub type Pace = rules.Pace
pub type Limits = rules.Limits

// What was found for one field. A position is an index in the list that was checked. Each one is in
// exactly one of kept, suspects and missing, and each of those is in ascending order.
pub data Finding { kept: List<Size>, suspects: List<Suspect>, missing: List<Size> }

pub data Suspect { position: Size, value: Value, expected: Expected }

// The reading at this position has a label, and its rule needs a number.
pub data NotANumber { position: Size }

NotANumber is Shown {
  fn text(self) -> Text {
    "reading {@position} is a label, but its rule needs a number"
  }
}

// Finds the most trusted set of one field's readings that can all be true. They may be in any
// order.
pub fn check_field(rule: Rule, readings: [Reading]) -> Finding fails NotANumber {
  claim fails == readings.any(reading => not rule.accepts(reading))

  // What's kept can all be true, and nothing else that can has more trust.
  claim if succeeds { is_best(rule, readings, result.kept) }

  // The missing readings are those with no value, and the suspects are all the rest.
  claim if succeeds {
    every at: Size {
      result.missing.has(at) == (at < readings.size and readings[at].value is none)
        and result.suspects.any(suspect => suspect.position == at)
          == (at < readings.size and readings[at].value is not none and not result.kept.has(at))
    }
  }

  // A suspect's range has just the values that would have fitted, and its own isn't one of them.
  claim if succeeds {
    every suspect in result.suspects { is_explained(rule, readings, result.kept, suspect) }
  }

  if readings.find_where(reading => not rule.accepts(reading)) is some(position) {
    fail NotANumber { position }
  }

  kept = Explanations.new(rule, readings).best()
  is_kept = Set.of(kept)
  var suspects = List<Suspect>(), missing = List<Size>()
  for position, reading in readings {
    value = reading.value else {
      missing.push(position)
      continue
    }

    if is_kept.has(position) { continue }
    proof best_leaves_no_room(rule, readings, kept, position)
    suspects.push(Suspect {
      position,
      value,
      expected: expected_at(rule, readings, kept, reading.at),
    })
  }

  Finding { kept, suspects, missing }
}

spec fn is_explained(rule: Rule, readings: [Reading], kept: [Size], suspect: Suspect) -> Bool {
  reading = readings.get(suspect.position) else return false
  reading.value == suspect.value
    and not suspect.expected.includes(suspect.value)
    and every value: Value {
      suspect.expected.includes(value)
        == fits(rule, readings, kept, Reading { at: reading.at, value })
    }
}
