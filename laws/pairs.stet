// Laws about readings taken two at a time.

part of proved

// If all the values can be true, nothing is blamed, however many gaps there are between them.
pub proof fn clean_data_is_never_blamed(rule: Rule, readings: [Reading]) {
  require readings.size <= Size.max_items()
  require every a in readings {
    every b in readings { a.value is none or b.value is none or agree(rule, a, b) }
  }

  claim if check_field(rule, readings) returns finding { finding.suspects.is_empty() }

  if check_field(rule, readings) returns finding and finding.suspects.first() is some(suspect) {
    // A suspect clashes with something that's kept, but this one can't.
    prove fits(rule, readings, finding.kept, readings[suspect.position])
  }
}

// What's kept has no species that changes, and no tree that shrinks by more than two margins.
pub proof fn nothing_impossible_is_kept(
  rule: Rule,
  readings: [Reading],
  earlier: Size,
  later: Size,
) {
  require earlier < readings.size and later < readings.size <= Size.max_items()
  require readings[earlier].at <= readings[later].at
  claim if check_field(rule, readings) returns finding
      and finding.kept.has(earlier)
      and finding.kept.has(later) {
    error = margin_of(readings[earlier]).units + margin_of(readings[later]).units
    match (readings[earlier].value, readings[later].value) {
      (some(:number(first)), some(:number(second))) => (if rule is :constant {
        (second.units - first.units).abs() <= error
      }) and if rule is :rising { first.units - second.units <= error }
      (first, second) => rule is :constant and first == second
    }
  }
}
