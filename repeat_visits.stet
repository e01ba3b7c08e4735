// Checks repeated observations of one subject against rules about how each field can change, and
// finds the least trusted observations to set aside. promises.stet defines the terms in these
// calls' claims.

pub module

must not panic

part promises

import ./confirmations { best_of_what_is_left, is_true_of, rule_out }
import ./expected { decides_alike, deciding, expected_at }
import ./explanations { Explanations }
import ./marks { marks }
import ./rules {
  best_has_no_room, clash, fits, has_no_room, is_ascending, is_best, is_best_keeping, is_consistent,
  is_in_range, is_lower_in_clashes,
}
import ./ties { names_differences, find_ties, is_difference, tied_marks }

pub type Number = rules.Number
pub type Trust = rules.Trust
pub type Margin = rules.Margin
pub type Value = rules.Value
pub type Reading = rules.Reading
pub type Rule = rules.Rule
pub type Pace = rules.Pace
pub type Limits = rules.Limits
pub type Period = rules.Period
pub type Slack = rules.Slack
pub type Expected = expected.Expected
pub type Tie = ties.Tie
pub type CantConfirm = confirmations.CantConfirm

// Periods for a rate. A year is the calendar's average, of 365.2425 days.
pub const day: Period = 24h
pub const year: Period = 31_556_952s

// The rule for an age in whole years. Ages can all be true if one year of birth and one birthday
// give every one of them, going by the date in UTC.
pub const age_in_years: Rule = :age

// How a field can change, and how far its recorded numbers may be from the truth.
pub data Field { rule: Rule, margin: Margin = 0 }

// One visit to the subject, with its values by the names of their fields. A field that wasn't
// observed is left out.
pub data Observation { at: Moment, values: Map<Text, Value>, trust: Trust = 1 }

// What was found for one field. A position is an index in the list that was checked. Each one is in
// exactly one of kept, suspects and missing, and each of those is in ascending order.
pub data Finding { kept: List<Size>, suspects: List<Suspect>, missing: List<Size>, ties: List<Tie> }

// A suspect is tied if an equally good explanation keeps it, so the data alone doesn't convict it.
pub data Suspect { position: Size, value: Value, expected: Expected, is_tied: Bool }

// The observation at this position has a value that can't be checked.
pub data BadValue { position: Size, field: Text, reason: Reason }

// A field with no rule is refused, since a misspelled name would otherwise pass for missing data.
pub type Reason = no_rule | not_a_number

BadValue is Shown {
  fn text(self) -> Text {
    match @reason {
      :no_rule => "observation {@position} has the field {@field}, which has no rule"
      :not_a_number => "observation {@position} has a label for {@field}, which needs a number"
    }
  }
}

// The reading at this position has a label, and its rule needs a number.
pub data NotANumber { position: Size }

NotANumber is Shown {
  fn text(self) -> Text {
    "reading {@position} is a label, but its rule needs a number"
  }
}

// One field of the observation at this position is known to be right, to within its margin.
pub data Confirmation { position: Size, field: Text }

// This field's confirmations are refused. A field that has no rule has no readings to confirm.
pub data BadConfirmation { field: Text, reason: CantConfirm }

BadConfirmation is Shown {
  fn text(self) -> Text { "for the field {@field}, {@reason}" }
}

// Checks each field of one subject's observations, which may be in any order. The findings are in
// the same order as the fields.
pub fn check(fields: Map<Text, Rule>, observations: [Observation]) -> Map<Text, Finding>
    fails BadValue {
  claim terminates
  claim fails == has_bad_value(observations, name => fields.get(name))
  claim if fails BadValue(bad) { is_first_bad(observations, name => fields.get(name), bad) }

  // Every field has a finding, which depends on that field's values alone.
  claim if succeeds { result.keys() == fields.keys() }
  claim if succeeds {
    every name, rule in fields {
      result.get(name) == check_field(rule, readings_of(observations, name))
    }
  }

  refuse_bad_values(observations, name => fields.get(name))

  var findings = Map<Text, Finding>()
  for name, rule in fields {
    findings[name] = check_field(rule, readings_of(observations, name)) catch _ { never }
  }

  findings
}

// The same as `check`, for fields that may have margins.
pub fn check_with_margins(
  fields: Map<Text, Field>,
  observations: [Observation],
) -> Map<Text, Finding> fails BadValue {
  claim terminates
  claim fails == has_bad_value(observations, name => fields.get(name)?.rule)
  claim if fails BadValue(bad) {
    is_first_bad(observations, name => fields.get(name)?.rule, bad)
  }

  claim if succeeds { result.keys() == fields.keys() }
  claim if succeeds {
    every name, field in fields {
      result.get(name) == check_field(field.rule, readings_of(observations, name), field.margin)
    }
  }

  refuse_bad_values(observations, name => fields.get(name)?.rule)

  var findings = Map<Text, Finding>()
  for name, field in fields {
    readings = readings_of(observations, name)
    findings[name] = check_field(field.rule, readings, field.margin) catch _ { never }
  }

  findings
}

// The same as `check_with_margins`, but the confirmed readings are kept, however much trust is
// against them.
pub fn check_with_confirmed(
  fields: Map<Text, Field>,
  observations: [Observation],
  confirmed: [Confirmation],
) -> Map<Text, Finding> fails BadValue | BadConfirmation {
  claim terminates

  // It refuses the same values, and any confirmations that a field would refuse by itself.
  claim if fails BadValue(bad) {
    is_first_bad(observations, name => fields.get(name)?.rule, bad)
  }

  claim if fails BadConfirmation(bad) {
    positions = confirmed_in(confirmed, bad.field)
    match fields.get(bad.field) {
      some(field) => is_true_of(
        field.rule,
        with_margin(readings_of(observations, bad.field), field.margin),
        positions,
        bad.reason,
      )
      none => bad.reason is :no_reading(at) and positions.has(at)
    }
  }

  claim if succeeds {
    not has_bad_value(observations, name => fields.get(name)?.rule)
      and every each in confirmed { fields.has(each.field) }
  }

  // Every field has a finding, which depends on that field's values and confirmations alone.
  claim if succeeds { result.keys() == fields.keys() }
  claim if succeeds {
    every name, field in fields {
      check_field_with_confirmed(
        field.rule,
        readings_of(observations, name),
        confirmed_in(confirmed, name),
        field.margin,
      ) returns finding and result.get(name) == finding
    }
  }

  refuse_bad_values(observations, name => fields.get(name)?.rule)
  if confirmed.first_where(each => not fields.has(each.field)) is some(stray) {
    fail BadConfirmation { field: stray.field, reason: :no_reading(stray.position) }
  }

  var findings = Map<Text, Finding>()
  for name, field in fields {
    (readings, positions) = (readings_of(observations, name), confirmed_in(confirmed, name))
    findings[name] = check_field_with_confirmed(
      field.rule, readings, positions, field.margin,
    ) catch problem {
      CantConfirm(reason) = problem else never
      fail BadConfirmation { field: name, reason }
    }
  }

  findings
}

// The positions at which this field is confirmed.
fn confirmed_in(confirmed: [Confirmation], field: Str) -> List<Size> {
  claim every at: Size {
    result.has(at) == any each in confirmed { each.position == at and each.field == field }
  }

  confirmed.filter(each => each.field == field).map(each => each.position)
}

fn refuse_bad_values(observations: [Observation], rule_of: pure fn(Str) -> Rule?) fails BadValue {
  claim fails == has_bad_value(observations, rule_of)
  claim if fails BadValue(bad) { is_first_bad(observations, rule_of, bad) }

  for position, observation in observations {
    for field, value in observation.values {
      if refusal(rule_of(field), value) is some(reason) {
        fail BadValue { position, field, reason }
      }
    }
  }
}

fn refusal(rule: Rule?, value: Value) -> Reason? {
  claim match result {
    some(:no_rule) => rule is none
    some(:not_a_number) => value is :label(_) and rule is some(given) and given is not :constant
    none => rule is some(given) and (value is :number(_) or given is :constant)
  }

  given = rule else return :no_rule
  if given.accepts(value) { none } else { :not_a_number }
}

// One field's part of each observation, at the same positions.
pub fn readings_of(observations: [Observation], field: Str) -> List<Reading> {
  claim result.size == observations.size
  claim every at, reading in result {
    reading.at == observations[at].at
      and reading.value == observations[at].values.get(field)
      and reading.trust == observations[at].trust
      and reading.margin is none
  }

  observations.map(seen => Reading {
    at: seen.at,
    value: seen.values.get(field),
    trust: seen.trust,
  })
}

// Finds the most trusted set of one field's readings that can all be true. They may be in any
// order. The margin is the field's, and applies to each reading that has none of its own.
pub fn check_field(rule: Rule, readings: [Reading], margin: Margin = 0) -> Finding
    fails NotANumber {
  claim terminates
  claim never panics
  claim fails == readings.any(reading => not rule.accepts(reading.value))
  claim if fails NotANumber(bad) { is_first_label(rule, readings, bad) }
  claim if succeeds { is_right(rule, with_margin(readings, margin), [], result) }

  refuse_labels(rule, readings)
  judge(rule, readings, [], margin) catch _ { never }
}

// The same as `check_field`, but the readings at the confirmed positions are kept, however much
// trust is against them. It's a call of its own so that `check_field` has no new way to fail.
pub fn check_field_with_confirmed(
  rule: Rule,
  readings: [Reading],
  confirmed: [Size],
  margin: Margin = 0,
) -> Finding fails NotANumber | CantConfirm {
  spec judged = with_margin(readings, margin)

  claim terminates
  claim never panics
  claim fails
    == (readings.any(reading => not rule.accepts(reading.value)) or any first in confirmed {
      first >= readings.size or any second in confirmed { clash(rule, judged, first, second) }
    })

  claim if fails NotANumber(bad) { is_first_label(rule, readings, bad) }
  claim if fails CantConfirm(reason) { is_true_of(rule, judged, confirmed, reason) }
  claim if succeeds { is_right(rule, judged, confirmed, result) }

  // Confirming nothing, or only missing readings, changes nothing.
  claim if succeeds
      and (every at in confirmed { at < readings.size and readings[at].value is none }) {
    result == check_field(rule, readings, margin)
  }

  refuse_labels(rule, readings)
  if confirmed.first_where(at => at >= readings.size) is some(position) {
    fail CantConfirm.no_reading(position)
  }

  // With nothing left to confirm, this makes the very call that the last claim names.
  present = confirmed.filter(at => readings[at].value is not none)
  if present.is_empty() { return check_field(rule, readings, margin) }
  judge(rule, readings, present, margin)
}

// Takes the steps that both calls for one field share, once their input is known to be fit.
fn judge(rule: Rule, readings: [Reading], confirmed: [Size], margin: Margin) -> Finding
    fails CantConfirm {
  spec judged = with_margin(readings, margin)

  proved require every reading in readings { rule.accepts(reading.value) }
  proved require every at in confirmed { at < readings.size and readings[at].value is not none }
  claim terminates
  claim fails == any first in confirmed {
    any second in confirmed { clash(rule, judged, first, second) }
  }

  claim if fails CantConfirm(reason) { is_true_of(rule, judged, confirmed, reason) }
  claim if succeeds { is_right(rule, judged, confirmed, result) }

  // Readings are only copied if there's a margin to give them, or a confirmation to rule some out.
  widened = if margin > 0 { give_margin(readings, margin) } else { List<Reading>() }
  given: [Reading] = if margin > 0 { widened } else { readings }
  narrowed = if confirmed.is_empty() { List<Reading>() } else { rule_out(rule, given, confirmed) }
  left: [Reading] = if confirmed.is_empty() { given } else { narrowed }
  prove given == judged

  explained = Explanations.new(rule, left)
  kept = explained.best()
  found_ties = find_ties(explained)
  prove every set: List<Size> {
    is_best(rule, left, set) == is_best_keeping(rule, judged, confirmed, set)
  } by {
    best_of_what_is_left(rule, given, confirmed, left, set)
  }

  proof best_has_no_room(rule, given, confirmed, kept)
  report(rule, given, kept, found_ties)
}

// Lists each reading that isn't kept as a suspect or as missing.
fn report(
  rule: Rule,
  readings: [Reading],
  take kept: List<Size>,
  take found_ties: List<Tie>,
) -> Finding {
  proved require every reading in readings { rule.accepts(reading.value) }
  proved require is_consistent(rule, readings, kept) and has_no_room(rule, readings, kept)
  proved require every tie in found_ties {
    every at in tie.suspects { at < readings.size }
  }

  claim result.kept == old kept and result.ties == old found_ties
  claim is_accounted_for(readings, result)
  claim every suspect in result.suspects {
    is_explained(rule, readings, result.kept, suspect)
      and suspect.is_tied == result.ties.any(tie => tie.suspects.has(suspect.position))
  }

  is_kept = marks(kept, readings.size)
  is_tied = tied_marks(found_ties, readings.size)

  // This waits for the first suspect, since most fields have none.
  var bounding = List<Size>()
  var suspects = List<Suspect>(), missing = List<Size>()
  for position, reading in readings {
    invariant bounding.is_empty() or decides_alike(rule, readings, bounding, kept)

    value = reading.value else {
      missing.push(position)
      continue
    }

    if is_kept[position] { continue }
    if bounding.is_empty() { bounding = deciding(rule, readings, kept) }
    suspects.push(Suspect {
      position,
      value,
      expected: expected_at(rule, readings, bounding, reading),
      is_tied: is_tied[position],
    })
  }

  Finding { kept, suspects, missing, ties: found_ties }
}

fn refuse_labels(rule: Rule, readings: [Reading]) fails NotANumber {
  if readings.find_where(reading => not rule.accepts(reading.value)) is some(position) {
    fail NotANumber { position }
  }
}

fn give_margin(readings: [Reading], margin: Margin) -> List<Reading> {
  readings.map(reading => Reading { ..reading, margin: reading.margin else margin })
}
