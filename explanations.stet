// Finds the best explanations of a field's readings. An explanation is the positions of the
// readings that it keeps, in ascending order.

part proofs/explanations

import ./crossings { Crossings }
import ./placement { is_exact, is_placement, place, shape_of }
import ./rivals { Rivals }
import ./rules {
  Reading, Rule, agree, is_best, is_consistent, is_lower, is_lower_in_clashes, keeps_lower,
  total_trust,
}
import ./search/chains { Chains }
import ./search/points { Point, has_shape, is_heaviest, is_lowest, weight }
import ./search/windows { Windows }

// Chains and windows are faster, but only work on exact readings, which are points.
type Search = chains(Chains) | windows(Windows) | margins(Rivals)

pub type Explanations {
  pub readonly rule: Rule,
  pub readonly readings: [Reading],
  points: List<Point>,
  search: Search,
}
  claim @search is :margins(_) or is_placement(@rule, @readings, @points)
  claim every reading in @readings { @rule.accepts(reading.value) }
  claim match @search {
    :chains(chains) => chains.points == @points and shape_of(@rule) is :chain
    :windows(windows) => windows.points == @points and shape_of(@rule) == :window(windows.width)
    :margins(rivals) => rivals.crossings.rule == @rule and rivals.crossings.readings == @readings
  }

pub fn Explanations.new(rule: Rule, readings: [Reading]) -> Explanations {
  proved require every reading in readings { rule.accepts(reading.value) }
  claim result.rule == rule and result.readings == readings

  if not readings.all(reading => is_exact(rule, reading)) {
    rivals = Rivals.new(Crossings.new(rule, readings))
    return Explanations { rule, readings, points: [], search: :margins(rivals) }
  }

  points = place(rule, readings)
  search: Search = match shape_of(rule) {
    :chain => :chains(Chains.new(points))
    :window(width) => :windows(Windows.new(points, width))
  }

  Explanations { rule, readings, points, search }
}

// The positions of the readings that have values. A caller who tries `best_with` in this order, and
// skips the readings that it has already seen kept, reaches every disputed one in few explanations.
pub fn Explanations.covering_order(self) -> List<Size> {
  claim every at in result { at < @readings.size }
  claim every at, reading in @readings { reading.value is none or result.has(at) }

  match @search {
    :chains(chains) => chains.furthest_first().map(pick => @points[pick].position)
    :windows(_) => @points.map(point => point.position)
    :margins(rivals) => rivals.largest_first()
  }
}

pub fn Explanations.best(self) -> List<Size> {
  claim is_best(@rule, @readings, result) and keeps_lower(@rule, @readings, result)

  picks = match @search {
    :chains(chains) => chains.heaviest()
    :windows(windows) => windows.heaviest()
    :margins(rivals) => return rivals.crossings.best
  }

  kept = @positions_of(picks)
  prove every other: List<Size> {
    if is_best(@rule, @readings, other) { is_lower_in_clashes(@rule, @readings, kept, other) }
  } by {
    lowest_is_lower(@rule, @readings, @points, picks, kept, other)
  }

  kept
}

// Returns a best explanation that keeps this reading, if there is one.
pub fn Explanations.best_with(self, position: Size) -> List<Size>? {
  claim match result {
    some(kept) => is_best(@rule, @readings, kept) and kept.has(position)
    none => every other: List<Size> {
      if is_best(@rule, @readings, other) { not other.has(position) }
    }
  }

  if @search is :margins(rivals) { return rivals.best_with(position) }
  pick = try @points.find_where(point => point.position == position)
  found = match @search {
    :chains(chains) => chains.heaviest_with(pick)
    :windows(windows) => windows.heaviest_with(pick)
    :margins(_) => never
  }

  picks = found else {
    prove every other: List<Size> {
      if is_best(@rule, @readings, other) { not other.has(position) }
    } by {
      best_is_heaviest(@rule, @readings, @points, other)
    }

    return none
  }

  @positions_of(picks)
}

fn Explanations.positions_of(self, picks: [Size]) -> List<Size> {
  proved require @search is not :margins(_) and is_heaviest(shape_of(@rule), @points, picks)
  claim is_best(@rule, @readings, result)
  claim every pick in picks { result.has(@points[pick].position) }
  claim every at in result { picks.any(pick => @points[pick].position == at) }

  var positions = picks.map(pick => @points[pick].position)
  positions.sort()
  proof same_set(@rule, @readings, @points, picks, positions)
  prove every other: List<Size> {
    if is_consistent(@rule, @readings, other) {
      total_trust(@readings, other) <= weight(@points, picks)
    }
  } by {
    picks_match(@rule, @readings, @points, other)
  }

  positions
}
