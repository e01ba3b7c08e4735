// Finds the best explanations of a field's readings. An explanation is the positions of the
// readings that it keeps, in ascending order.

import ./crossings { Crossings }
import ./exact { ExactSearch }
import ./placement { is_exact }
import ./rules { Reading, Rule, is_best, is_lower_in_clashes }

// Both answer the same three questions. The first is faster, but can't allow for a margin.
type Search = exact(ExactSearch) | margins(Crossings)

pub type Explanations { pub readonly rule: Rule, pub readonly readings: [Reading], search: Search }
  claim every reading in @readings { @rule.accepts(reading.value) }
  claim match @search {
    :exact(search) => search.rule == @rule and search.readings == @readings
    :margins(search) => search.rule == @rule and search.readings == @readings
  }

pub fn Explanations.new(rule: Rule, readings: [Reading]) -> Explanations {
  proved require every reading in readings { rule.accepts(reading.value) }
  claim result.rule == rule and result.readings == readings

  search: Search = if readings.all(reading => is_exact(rule, reading)) {
    :exact(ExactSearch.new(rule, readings))
  } else {
    :margins(Crossings.new(rule, readings))
  }

  Explanations { rule, readings, search }
}

// The explanation that's chosen. The readings that it leaves out are the suspects.
pub fn Explanations.best(self) -> [Size] {
  claim is_best(@rule, @readings, result) and keeps_lower(@rule, @readings, result)

  match @search {
    :exact(search) => search.best
    :margins(search) => search.best
  }
}

// The suspects that another best explanation may keep, from the lowest up.
pub fn Explanations.contenders(self) -> List<Size> {
  claim are_contending(@rule, @readings, @best(), result)

  match @search {
    :exact(search) => search.contenders()
    :margins(search) => search.contenders()
  }
}

// Returns a best explanation that keeps some of the wanted readings, if there is one. A caller who
// goes on asking for those that are left gets them all in a few explanations.
pub fn Explanations.best_with_any(self, is_wanted: [Bool]) -> List<Size>? {
  proved require is_wanted.size == @readings.size
  claim is_best_with_any(@rule, @readings, is_wanted, result)

  if not is_wanted.has(true) { return none }
  match @search {
    :exact(search) => search.best_with_any(is_wanted)
    :margins(search) => search.best_with_any(is_wanted)
  }
}

// Wherever a best set clashes with these readings, these have the lower value.
pub spec fn keeps_lower(rule: Rule, readings: [Reading], kept: [Size]) -> Bool {
  every other: List<Size> {
    if is_best(rule, readings, other) { is_lower_in_clashes(rule, readings, kept, other) }
  }
}

// None of these readings is kept, and they include every suspect that a best explanation keeps.
pub spec fn are_contending(
  rule: Rule,
  readings: [Reading],
  kept: [Size],
  positions: [Size],
) -> Bool {
  (every at in positions { at < readings.size and not kept.has(at) }) and every other: List<Size> {
    if is_best(rule, readings, other) {
      every at in other { kept.has(at) or positions.has(at) }
    }
  }
}

// The answer is a best set that keeps a wanted reading, or it's none and there's no such set.
pub spec fn is_best_with_any(
  rule: Rule,
  readings: [Reading],
  is_wanted: [Bool],
  answer: List<Size>?,
) -> Bool {
  match answer {
    some(kept) => is_best(rule, readings, kept) and any at in kept { is_wanted.get(at) == true }
    none => every other: List<Size> {
      if is_best(rule, readings, other) {
        every at in other { is_wanted.get(at) != true }
      }
    }
  }
}
