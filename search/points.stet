// What the searches for chains and windows work on. They know nothing of dates or values: each
// exact reading has become a point, and its rule has become a shape that a consistent set of points
// must have. Readings with margins aren't points, and go to the search in stairs.stet instead.

// The range leaves room in an i128 for the difference of two coordinates.
pub type Coordinate = i128 where -(1 << 125) <= it <= 1 << 125
pub type Weight = Int where it > 0

// position is where the observation is in the caller's list.
pub data Point { position: Size, x: Coordinate, y: Coordinate, trust: Weight }

// Both searches take points in order of x. In a chain, y never rises from one point to the next. In
// a window, no two points' x are further apart than its width.
pub type Shape = chain | window(Coordinate)

pub spec fn is_sorted_by_x(points: [Point]) -> Bool {
  every j in 0..points.size {
    every i in 0..j { points[i].x <= points[j].x }
  }
}

pub spec fn can_follow(shape: Shape, earlier: Point, later: Point) -> Bool {
  match shape {
    :chain => earlier.y >= later.y
    :window(width) => later.x - earlier.x <= width
  }
}

// A set of points is given as their indexes, in ascending order.
pub spec fn has_shape(shape: Shape, points: [Point], picks: [Size]) -> Bool {
  (every pick in picks { pick < points.size }) and every j in 0..picks.size {
    every i in 0..j {
      picks[i] < picks[j] and can_follow(shape, points[picks[i]], points[picks[j]])
    }
  }
}

pub spec fn weight(points: [Point], picks: [Size]) -> Int {
  picks.sum(pick => if pick < points.size { points[pick].trust } else { 0 })
}

// No set of this shape weighs more than the limit.
pub spec fn is_limit(shape: Shape, points: [Point], limit: Int) -> Bool {
  every other: List<Size> {
    if has_shape(shape, points, other) { weight(points, other) <= limit }
  }
}

pub spec fn is_heaviest(shape: Shape, points: [Point], picks: [Size]) -> Bool {
  has_shape(shape, points, picks) and is_limit(shape, points, weight(points, picks))
}

// Wherever another heaviest set clashes with this one, this one has the earlier point. Only one
// heaviest set is like that, so this says how ties are broken.
pub spec fn is_lowest(shape: Shape, points: [Point], picks: [Size]) -> Bool {
  every other: List<Size> {
    if is_heaviest(shape, points, other) {
      every pick in picks { has_no_earlier_clash(shape, points, other, pick) }
    }
  }
}

pub spec fn has_no_earlier_clash(shape: Shape, points: [Point], other: [Size], pick: Size) -> Bool {
  pick < points.size and every other_pick in other {
    other_pick >= pick or can_follow(shape, points[other_pick], points[pick])
  }
}

// Whether the caller wants this point. The marks go by position.
pub fn is_marked(is_wanted: [Bool], point: Point) -> Bool { is_wanted.get(point.position) == true }

pub spec fn has_marked(points: [Point], is_wanted: [Bool], picks: [Size]) -> Bool {
  any pick in picks { pick < points.size and is_marked(is_wanted, points[pick]) }
}

// The answer is a heaviest set that has a wanted point, or it's none and there's no such set.
pub spec fn is_heaviest_with_any(
  shape: Shape,
  points: [Point],
  is_wanted: [Bool],
  answer: List<Size>?,
) -> Bool {
  match answer {
    some(picks) => is_heaviest(shape, points, picks) and has_marked(points, is_wanted, picks)
    none => every other: List<Size> {
      if is_heaviest(shape, points, other) { not has_marked(points, is_wanted, other) }
    }
  }
}

// No heaviest set has a point that isn't one of these.
pub spec fn are_contenders(shape: Shape, points: [Point], picks: [Size]) -> Bool {
  (every pick in picks { pick < points.size }) and every other: List<Size> {
    if is_heaviest(shape, points, other) {
      every pick in other { picks.has(pick) }
    }
  }
}
