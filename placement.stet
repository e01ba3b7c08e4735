// Turns readings into points, so that the sets of readings that keep a rule are exactly the sets of
// points that have its shape.
//
// A point is just where layout.stet puts a reading's value, so it's only for one that's exact.
// extents.stet widens that by the reading's margin.

part extents, layout, proofs/placement

import ./births { ages_agree, day_number, days_in_year, latest_birth }
import ./rules { Limits, Number, Period, Reading, Rule, Value, agree, allows, is_lower, margin_of }
import ./search/points { Coordinate, Point, Shape, can_follow, is_sorted_by_x }
import ./search/stairs { Spot, is_below }

// A margin has no effect on a label, or on a reading that's missing.
pub fn is_exact(rule: Rule, reading: Reading) -> Bool {
  rule.leeway(reading) == 0 or reading.value is not some(:number(_))
}

// Readings that agree make a window on a line, or a chain in a plane.
pub fn shape_of(rule: Rule) -> Shape {
  match space_for(rule) {
    :line(_, width) => :window(width)
    :plane(_, _) => :chain
  }
}

// Returns a point for each reading that has a value, in the order that the searches need.
pub fn place(rule: Rule, readings: [Reading]) -> List<Point> {
  proved require every reading in readings {
    rule.accepts(reading.value) and is_exact(rule, reading)
  }

  claim is_placement(rule, readings, result)

  layout = Layout.new(rule, readings)
  var points = List<Point>()
  for position, reading in readings {
    invariant every point in points {
      point.position < position and is_point(layout, readings, point)
    }

    invariant every j in 0..points.size {
      every i in 0..j { points[i].position != points[j].position }
    }

    invariant every at in 0..position {
      readings[at].value is none or points.any(point => point.position == at)
    }

    value = reading.value else continue
    (x, y) = layout.coordinates(value, reading.at)
    points.push(Point { position, x, y, trust: reading.trust.units })
  }

  points.sort_with((a, b) => a.x < b.x or (a.x == b.x and a.y > b.y))
  prove every j in 0..points.size {
    every i in 0..j { is_faithful(rule, readings, points[i], points[j]) }
  } by {
    placed_pair(layout, readings, points[i], points[j])
  }

  points
}

pub spec fn is_placement(rule: Rule, readings: [Reading], points: [Point]) -> Bool {
  is_sorted_by_x(points)
    and (every point in points {
      point.position < readings.size
        and readings[point.position].value is not none
        and point.trust == readings[point.position].trust.units
    })
    and (every at, reading in readings {
      reading.value is none or points.any(point => point.position == at)
    })
    and every j in 0..points.size {
      every i in 0..j {
        points[i].position != points[j].position
          and is_faithful(rule, readings, points[i], points[j])
      }
    }
}

// One point can follow another exactly when their readings agree. If they clash, the first is
// lower.
pub spec fn is_faithful(rule: Rule, readings: [Reading], a: Point, b: Point) -> Bool {
  a.position < readings.size
    and b.position < readings.size
    and can_follow(shape_of(rule), a, b) == agree(rule, readings[a.position], readings[b.position])
    and (can_follow(shape_of(rule), a, b)
      or is_lower(rule, readings[a.position], readings[b.position]))
}
