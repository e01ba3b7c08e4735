// Turns readings that have margins into extents, so that two readings clash exactly when one is
// wholly below the other.
//
// An extent reaches from a reading's coordinates by its margin, each way. On a line, it reaches
// further up by the line's width.

part of placement

// low is the least that the true value could be, and past is just above the most.
pub data Extent { low: Spot, past: Spot }

pub Extent is Ordered

// Returns each reading's extent, or none if it has no value.
pub fn extents_of(rule: Rule, readings: [Reading]) -> List<Extent?> {
  proved require every reading in readings { rule.accepts(reading.value) }
  claim are_extents(rule, readings, result)

  layout = Layout.new(rule, readings)
  extents = readings.map(reading => layout.extent_of(reading))
  prove every i, first in extents {
    every j, second in extents {
      if first is some(a) and second is some(b) { is_true_to(rule, readings[i], readings[j], a, b) }
    }
  } by {
    widened_pair(layout, readings[i], readings[j])
  }

  extents
}

fn Layout.extent_of(self, reading: Reading) -> Extent? {
  proved require @can_place(reading.value)
  claim (result is none) == (reading.value is none)

  value = try reading.value
  (x, y) = @coordinates(value, reading.at)
  leeway = if value is :number(_) { i128(@rule.leeway(reading)) } else { 0 }
  match @space {
    :line(axis, width) => Extent {
      low: Spot { x: x - leeway * axis.period, y },
      past: Spot { x: x + leeway * axis.period + width + 1, y },
    }
    :plane(across, up) => Extent {
      low: Spot { x: x - leeway * across.period, y: y - leeway * up.period },
      past: Spot { x: x + leeway * across.period + 1, y: y + leeway * up.period + 1 },
    }
  }
}

pub spec fn are_extents(rule: Rule, readings: [Reading], extents: [Extent?]) -> Bool {
  extents.size == readings.size
    and (every at, reading in readings { (extents[at] is none) == (reading.value is none) })
    and every i, first in extents {
      every j, second in extents {
        if first is some(a) and second is some(b) {
          is_true_to(rule, readings[i], readings[j], a, b)
        }
      }
    }
}

// Two readings agree unless one's extent is below the other's, and then that one is the lower.
pub spec fn is_true_to(rule: Rule, first: Reading, second: Reading, a: Extent, b: Extent) -> Bool {
  is_below(a.low, a.past)
    and agree(rule, first, second) == not (is_below(a.past, b.low) or is_below(b.past, a.low))
    and if is_below(a.past, b.low) { is_lower(rule, first, second) }
}
