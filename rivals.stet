// Chooses which best explanation to show for each suspect, when readings have margins.
//
// The lowest that keeps a suspect leaves unrelated ties alone. But it's often part of another
// suspect's, as when a count restarts, or is only one step on from the last, as in a drift. So each
// suspect is shown by the one of those that keeps it with the most others, and then is the highest.

import ./crossings { Crossings }
import ./rules { is_best }

// The lowest best explanation that keeps the reading at this position, and how many suspects it
// has.
data Rival { position: Size, count: Size }

pub type Rivals {
  pub readonly crossings: Crossings,
  order: List<Size>,
  largest: List<Rival?>,  // For each suspect that a best explanation keeps.
}
  claim @largest.size == @crossings.readings.size
  claim every at in @order { at < @largest.size }
  claim every at, reading in @crossings.readings { reading.value is none or @order.has(at) }
  claim every at, rival in @largest {
    if rival is some(found) { keeps(@crossings, found, at) } else { is_settled(@crossings, at) }
  }

pub fn Rivals.new(take crossings: Crossings) -> Rivals {
  claim result.crossings.rule == old crossings.rule
    and result.crossings.readings == old crossings.readings

  size = crossings.readings.size
  var is_kept = List.filled(size, false), largest = List<Rival?>.filled(size, none)
  for at in crossings.best { is_kept[at] = true }
  prove every at in 0..size { is_kept[at] == crossings.best.has(at) }
  order = crossings.lowest_first()
  for done, position in order {
    invariant largest.size == size and every at, rival in largest {
      if rival is some(found) { keeps(crossings, found, at) }
    }

    invariant every at in order[..done] { largest[at] is not none or is_settled(crossings, at) }

    if is_kept[position] { continue }
    kept = crossings.lowest_with(position) else continue
    suspects = kept.filter(at => not is_kept[at])
    offer(edit largest, Rival { position, count: suspects.size }, suspects)
  }

  Rivals { crossings, order, largest }
}

// Makes this the rival of each of its suspects that has no larger one.
fn offer(edit largest: List<Rival?>, rival: Rival, suspects: [Size]) {
  proved require every at in suspects { at < largest.size }
  claim largest.size == old largest.size and every at in suspects { largest[at] is not none }
  claim every at, now in largest {
    now == (old largest)[at] or (now == rival and suspects.has(at))
  }

  for at in suspects {
    if rival.count >= count_of(largest[at]) { largest[at] = rival }
  }
}

// The positions of the readings that have values. Those with the largest rivals come first.
pub fn Rivals.largest_first(self) -> List<Size> {
  claim every at in result { at < @crossings.readings.size }
  claim every at, reading in @crossings.readings { reading.value is none or result.has(at) }

  var ranked = @order.map(position => Rival { position, count: count_of(@largest[position]) })
  ranked.sort_with((a, b) => a.count > b.count)
  ranked.map(each => each.position)
}

// Returns a best explanation that keeps this reading, if there is one.
pub fn Rivals.best_with(self, position: Size) -> List<Size>? {
  spec rule = @crossings.rule
  spec readings = @crossings.readings

  claim match result {
    some(kept) => is_best(rule, readings, kept) and kept.has(position)
    none => every other: List<Size> {
      if is_best(rule, readings, other) { not other.has(position) }
    }
  }

  if @largest.get(position) is some(some(rival)) { return @crossings.lowest_with(rival.position) }
  if @crossings.best.has(position) { @crossings.best } else { none }
}

fn count_of(rival: Rival?) -> Size { rival?.count else 0 }

spec fn keeps(crossings: Crossings, rival: Rival, at: Int) -> Bool {
  rival.position < crossings.readings.size
    and crossings.lowest_with(rival.position) is some(kept)
    and kept.any(each => each == at)
}

// The reading is kept already, or no best explanation keeps it.
spec fn is_settled(crossings: Crossings, at: Int) -> Bool {
  crossings.best.any(each => each == at) or every other: List<Size> {
    if is_best(crossings.rule, crossings.readings, other) { not other.any(each => each == at) }
  }
}
