// A set of points and the readings that they stand for are equally consistent, and equally trusted.

part of exact

// From points to readings.
proof fn same_set(
  rule: Rule,
  readings: [Reading],
  points: [Point],
  picks: [Size],
  positions: [Size],
) {
  require is_placement(rule, readings, points) and has_shape(shape_of(rule), points, picks)
  require is_permutation(positions, picks.map(pick => points[pick].position))
  require positions.is_sorted()
  claim is_consistent(rule, readings, positions)
  claim total_trust(readings, positions) == weight(points, picks)
}

spec fn pick_of(points: [Point], position: Size) -> Size {
  Size.of(points.find_where(point => point.position == position) else 0) else 0
}

spec fn picks_of(points: [Point], positions: [Size]) -> [Size] {
  positions.map(position => pick_of(points, position)).sorted()
}

// From readings to points.
proof fn picks_match(rule: Rule, readings: [Reading], points: [Point], positions: [Size]) {
  require is_placement(rule, readings, points) and is_consistent(rule, readings, positions)
  require points.size <= Size.max_items() and positions.size <= Size.max_items()
  claim has_shape(shape_of(rule), points, picks_of(points, positions))
  claim weight(points, picks_of(points, positions)) == total_trust(readings, positions)

  spec picks = positions.map(position => pick_of(points, position))
  prove every at in positions {
    pick_of(points, at) < points.size and points[pick_of(points, at)].position == at
  }

  prove weight(points, picks) == total_trust(readings, positions)
}

proof fn best_is_heaviest(rule: Rule, readings: [Reading], points: [Point], best: [Size]) {
  require is_placement(rule, readings, points) and is_best(rule, readings, best)
  require points.size <= Size.max_items() and best.size <= Size.max_items()
  claim is_heaviest(shape_of(rule), points, picks_of(points, best))
  claim every at in best {
    picks_of(points, best).has(pick_of(points, at)) and points[pick_of(points, at)].position == at
  }

  picks_match(rule, readings, points, best)
  prove every other: List<Size> {
    if has_shape(shape_of(rule), points, other) {
      weight(points, other) <= total_trust(readings, best)
    }
  } by {
    same_set(rule, readings, points, other, other.map(pick => points[pick].position).sorted())
  }
}

proof fn lowest_is_lower(
  rule: Rule,
  readings: [Reading],
  points: [Point],
  picks: [Size],
  kept: [Size],
  other: [Size],
) {
  require is_placement(rule, readings, points) and is_best(rule, readings, other)
  require points.size <= Size.max_items() and other.size <= Size.max_items()
  require has_shape(shape_of(rule), points, picks) and is_lowest(shape_of(rule), points, picks)
  require every reading in readings { rule.accepts(reading.value) }
  require every at in kept { picks.any(pick => points[pick].position == at) }
  claim is_lower_in_clashes(rule, readings, kept, other)

  best_is_heaviest(rule, readings, points, other)
}
