// Rules out the readings that clash with a confirmed one. Those that are left all agree with every
// confirmed reading, so their best explanations keep the confirmed ones without being told to.

part proofs/confirmations

import ./placement { extents_of }
import ./rules {
  Reading, Rule, best_leaves_no_room, clash, fits, is_best, is_best_keeping, is_consistent,
  keeps_confirmed, total_trust,
}
import ./search/stairs { Spot, is_below, is_covered, stairs_over }

// Why some confirmations are refused. Both cases hold positions.
pub type CantConfirm =
  | no_reading(Size)   // The list has no such reading.
  | clash(Size, Size)  // Both are confirmed, but they can't both be true.

pub CantConfirm is Shown {
  fn text(self) -> Text {
    match self {
      :no_reading(position) => "there's no reading {position} to confirm"
      :clash(first, second) => "confirmed readings {first} and {second} can't both be true"
    }
  }
}

// Returns the readings, with the value taken out of each that clashes with a confirmed one.
pub fn rule_out(rule: Rule, readings: [Reading], confirmed: [Size]) -> List<Reading>
    fails CantConfirm {
  proved require every reading in readings { rule.accepts(reading.value) }
  proved require every at in confirmed { at < readings.size and readings[at].value is not none }
  claim terminates
  claim if fails CantConfirm(reason) {
    reason is :clash(_, _) and is_true_of(rule, readings, confirmed, reason)
  }

  claim if succeeds { is_left(rule, readings, confirmed, result) }

  // Two readings clash if one's extent is below the other's. A staircase for each side saves
  // comparing every reading with every confirmed one.
  extents = extents_of(rule, readings)
  sure = confirmed.map(at => extents[at] else never)
  floor = stairs_over(sure.map(extent => extent.low))
  ceiling = stairs_over(sure.map(extent => flipped(extent.past)))
  is_out = extents.map(
    found => found is some(extent)
      and (is_covered(floor, extent.past) or is_covered(ceiling, flipped(extent.low)))
  )

  if confirmed.find_where(at => is_out[at]) is some(first) {
    one = sure[first]
    second = sure.find_where(
      other => is_below(one.past, other.low) or is_below(other.past, one.low)
    ) else never
    fail :clash(confirmed[first], confirmed[second])
  }

  List.filled_by(readings.size, at => if is_out[at] {
    Reading { ..readings[at], value: none }
  } else {
    readings[at]
  })
}

pub spec fn is_true_of(
  rule: Rule,
  readings: [Reading],
  confirmed: [Size],
  reason: CantConfirm,
) -> Bool {
  match reason {
    :no_reading(at) => confirmed.has(at) and at >= readings.size
    :clash(first, second) =>
      confirmed.has(first) and confirmed.has(second) and clash(rule, readings, first, second)
  }
}

// The confirmed readings are all left, and so are just the others that agree with them.
pub spec fn is_left(rule: Rule, readings: [Reading], confirmed: [Size], left: [Reading]) -> Bool {
  left.size == readings.size
    and (every at in confirmed {
      at < readings.size and fits(rule, readings, confirmed, readings[at])
    })
    and every at, reading in readings {
      left[at]
        == if fits(rule, readings, confirmed, reading) {
          reading
        } else {
          Reading { ..reading, value: none }
        }
    }
}

// Turns the plane around, so that what was above is below.
fn flipped(spot: Spot) -> Spot { Spot { x: -1 - spot.x, y: -1 - spot.y } }
