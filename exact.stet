// Finds the best explanations of readings that have no margins. Each reading is a point, and an
// explanation is a chain or a window of them. explanations.stet says what each method answers.

part proofs/exact

import ./explanations { are_contending, is_best_with_any, keeps_lower }
import ./marks { marks }
import ./placement { is_exact, is_placement, place, shape_of }
import ./rules { Reading, Rule, is_best, is_consistent, is_lower_in_clashes, total_trust }
import ./search/chains { Chains }
import ./search/points { Point, Shape, has_shape, is_heaviest, is_lowest, weight }
import ./search/windows { Windows }

type PointSearch = chains(Chains) | windows(Windows)

fn PointSearch.points(self) -> [Point] {
  match self {
    :chains(chains) => chains.points
    :windows(windows) => windows.points
  }
}

spec fn PointSearch.shape(self) -> Shape {
  match self {
    :chains(_) => :chain
    :windows(windows) => :window(windows.width)
  }
}

pub type ExactSearch {
  pub readonly rule: Rule,
  pub readonly readings: [Reading],
  pub readonly best: List<Size>,
  search: PointSearch,
}
  claim is_best(@rule, @readings, @best) and keeps_lower(@rule, @readings, @best)
  claim is_placement(@rule, @readings, @search.points()) and @search.shape() == shape_of(@rule)

pub fn ExactSearch.new(rule: Rule, readings: [Reading]) -> ExactSearch {
  proved require every reading in readings {
    rule.accepts(reading.value) and is_exact(rule, reading)
  }

  claim result.rule == rule and result.readings == readings

  points = place(rule, readings)
  search: PointSearch = match shape_of(rule) {
    :chain => :chains(Chains.new(points))
    :window(width) => :windows(Windows.new(points, width))
  }

  picks = match search {
    :chains(chains) => chains.heaviest()
    :windows(windows) => windows.heaviest()
  }

  best = positions_of(rule, readings, search.points(), picks)
  prove every other: List<Size> {
    if is_best(rule, readings, other) { is_lower_in_clashes(rule, readings, best, other) }
  } by {
    lowest_is_lower(rule, readings, search.points(), picks, best, other)
  }

  ExactSearch { rule, readings, best, search }
}

pub fn ExactSearch.contenders(self) -> List<Size> {
  claim are_contending(@rule, @readings, @best, result)

  picks = match @search {
    :chains(chains) => chains.contenders()
    :windows(windows) => windows.contenders()
  }

  points = @search.points()
  var positions = picks.map(pick => points[pick].position)
  prove every other: List<Size> {
    if is_best(@rule, @readings, other) {
      every at in other { positions.has(at) }
    }
  } by {
    best_is_heaviest(@rule, @readings, points, other)
  }

  is_kept = marks(@best, @readings.size)
  positions.retain(at => not is_kept[at])
  positions
}

pub fn ExactSearch.best_with_any(self, is_wanted: [Bool]) -> List<Size>? {
  proved require is_wanted.size == @readings.size
  claim is_best_with_any(@rule, @readings, is_wanted, result)

  found = match @search {
    :chains(chains) => chains.heaviest_with_any(is_wanted)
    :windows(windows) => windows.heaviest_with_any(is_wanted)
  }

  picks = found else {
    prove every other: List<Size> {
      if is_best(@rule, @readings, other) {
        every at in other { is_wanted.get(at) != true }
      }
    } by {
      best_is_heaviest(@rule, @readings, @search.points(), other)
    }

    return none
  }

  positions_of(@rule, @readings, @search.points(), picks)
}

// The explanation that a heaviest set of points stands for. Only the claims use the first two.
fn positions_of(rule: Rule, readings: [Reading], points: [Point], picks: [Size]) -> List<Size> {
  proved require is_placement(rule, readings, points) and is_heaviest(shape_of(rule), points, picks)
  claim is_best(rule, readings, result)
  claim every pick in picks { result.has(points[pick].position) }
  claim every at in result { picks.any(pick => points[pick].position == at) }

  var positions = picks.map(pick => points[pick].position)
  positions.sort()
  proof same_set(rule, readings, points, picks, positions)
  prove every other: List<Size> {
    if is_consistent(rule, readings, other) {
      total_trust(readings, other) <= weight(points, picks)
    }
  } by {
    picks_match(rule, readings, points, other)
  }

  positions
}
