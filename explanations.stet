// Finds the best explanations of a field's readings. An explanation is the positions of the
// readings that it keeps, in ascending order.

part proofs/explanations

import ./crossings { Crossings }
import ./placement { is_exact, is_placement, place, shape_of }
import ./rules {
  Reading, Rule, agree, is_best, is_best_with_any, is_consistent, is_lower, is_lower_in_clashes,
  keeps_lower, total_trust,
}
import ./search/chains { Chains }
import ./search/points { Point, has_shape, is_heaviest, is_lowest, weight }
import ./search/windows { Windows }

// Chains and windows are faster, but only work on exact readings, which are points.
type Search = chains(Chains) | windows(Windows) | margins(Crossings)

pub type Explanations {
  pub readonly rule: Rule,
  pub readonly readings: [Reading],
  points: List<Point>,
  search: Search,
}
  claim @search is :margins(_) or is_placement(@rule, @readings, @points)
  claim every reading in @readings { @rule.accepts(reading.value) }
  claim match @search {
    :chains(chains) => chains.points == @points and shape_of(@rule) is :chain
    :windows(windows) => windows.points == @points and shape_of(@rule) == :window(windows.width)
    :margins(crossings) => crossings.rule == @rule and crossings.readings == @readings
  }

pub fn Explanations.new(rule: Rule, readings: [Reading]) -> Explanations {
  proved require every reading in readings { rule.accepts(reading.value) }
  claim result.rule == rule and result.readings == readings

  if not readings.all(reading => is_exact(rule, reading)) {
    crossings = Crossings.new(rule, readings)
    return Explanations { rule, readings, points: [], search: :margins(crossings) }
  }

  points = place(rule, readings)
  search: Search = match shape_of(rule) {
    :chain => :chains(Chains.new(points))
    :window(width) => :windows(Windows.new(points, width))
  }

  Explanations { rule, readings, points, search }
}

// The positions of the readings that a best explanation may keep, from the lowest up. Those that
// the chosen one keeps may be left out.
pub fn Explanations.contenders(self) -> List<Size> {
  claim every at in result { at < @readings.size }
  claim every other: List<Size> {
    if is_best(@rule, @readings, other) {
      every at in other { @best().has(at) or result.has(at) }
    }
  }

  picks = match @search {
    :chains(chains) => chains.contenders()
    :windows(windows) => windows.contenders()
    :margins(crossings) => return crossings.contenders()
  }

  positions = picks.map(pick => @points[pick].position)
  prove every other: List<Size> {
    if is_best(@rule, @readings, other) {
      every at in other { positions.has(at) }
    }
  } by {
    best_is_heaviest(@rule, @readings, @points, other)
  }

  positions
}

pub fn Explanations.best(self) -> List<Size> {
  claim is_best(@rule, @readings, result) and keeps_lower(@rule, @readings, result)

  picks = match @search {
    :chains(chains) => chains.heaviest()
    :windows(windows) => windows.heaviest()
    :margins(crossings) => return crossings.best
  }

  kept = @positions_of(picks)
  prove every other: List<Size> {
    if is_best(@rule, @readings, other) { is_lower_in_clashes(@rule, @readings, kept, other) }
  } by {
    lowest_is_lower(@rule, @readings, @points, picks, kept, other)
  }

  kept
}

// Returns a best explanation that keeps some of the wanted readings, if there is one. A caller who
// goes on asking for those that are left gets them all in a few explanations.
pub fn Explanations.best_with_any(self, is_wanted: [Bool]) -> List<Size>? {
  proved require is_wanted.size == @readings.size
  claim is_best_with_any(@rule, @readings, is_wanted, result)

  found = match @search {
    :chains(chains) => chains.heaviest_with_any(is_wanted)
    :windows(windows) => windows.heaviest_with_any(is_wanted)
    :margins(crossings) => return crossings.best_with_any(is_wanted)
  }

  picks = found else {
    prove every other: List<Size> {
      if is_best(@rule, @readings, other) {
        every at in other { is_wanted.get(at) != true }
      }
    } by {
      best_is_heaviest(@rule, @readings, @points, other)
    }

    return none
  }

  @positions_of(picks)
}

fn Explanations.positions_of(self, picks: [Size]) -> List<Size> {
  proved require @search is not :margins(_) and is_heaviest(shape_of(@rule), @points, picks)
  claim is_best(@rule, @readings, result)
  claim every pick in picks { result.has(@points[pick].position) }
  claim every at in result { picks.any(pick => @points[pick].position == at) }

  var positions = picks.map(pick => @points[pick].position)
  positions.sort()
  proof same_set(@rule, @readings, @points, picks, positions)
  prove every other: List<Size> {
    if is_consistent(@rule, @readings, other) {
      total_trust(@readings, other) <= weight(@points, picks)
    }
  } by {
    picks_match(@rule, @readings, @points, other)
  }

  positions
}
