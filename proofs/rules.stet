// Facts that follow from the rules, which several modules' proofs use.

part of rules

pub proof fn agreement_is_mutual(rule: Rule, a: Reading, b: Reading) {
  about agree(rule, a, b)
  claim agree(rule, a, b) == agree(rule, b, a)
  claim not (is_lower(rule, a, b) and is_lower(rule, b, a))
}

// Nothing is left out of a best set unless it has to be.
pub proof fn best_leaves_no_room(rule: Rule, readings: [Reading], best: [Size], at: Size) {
  require is_best(rule, readings, best) and readings.size <= Size.max_items()
  require at < readings.size and readings[at].value is not none and not best.has(at)
  claim not fits(rule, readings, best, readings[at])

  best_has_no_room(rule, readings, [], best)
}

// Each reading that has a value, and isn't kept, clashes with one that is.
pub spec fn has_no_room(rule: Rule, readings: [Reading], kept: [Size]) -> Bool {
  every at, reading in readings {
    reading.value is none or kept.has(at) or not fits(rule, readings, kept, reading)
  }
}

// Nor is anything left out needlessly when some readings are confirmed.
pub proof fn best_has_no_room(rule: Rule, readings: [Reading], confirmed: [Size], best: [Size]) {
  require is_best_keeping(rule, readings, confirmed, best) and readings.size <= Size.max_items()
  claim has_no_room(rule, readings, best)

  prove every at, reading in readings {
    reading.value is none or best.has(at) or not fits(rule, readings, best, reading)
  } by {
    if reading.value is not none and not best.has(at) {
      pigeonhole_in_range(best + [at], position => position, 0, readings.size)

      spec larger = (best + [at]).sorted()

      // If the reading fitted, adding it would make a set with more trust.
      prove if fits(rule, readings, best, reading) { is_consistent(rule, readings, larger) }
    }
  }
}
