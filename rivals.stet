// Chooses which best explanation to show for each suspect, when readings have margins.
//
// The lowest that keeps a suspect leaves unrelated ties alone. But it's often part of another
// suspect's, as when a count restarts, or is only one step on from the last, as in a drift. So each
// suspect is shown by the one of those that keeps it with the most others, and then is the highest.

import ./crossings { Crossings }
import ./rules { is_best }

// The lowest best explanation that keeps the reading at this position, and how many suspects it
// has.
data Rival { position: Size, count: Int }

pub type Rivals {
  pub readonly crossings: Crossings,
  order: List<Size>,
  largest: List<Rival?>,  // For each suspect that a best explanation keeps.
}

pub fn Rivals.new(take crossings: Crossings) -> Rivals {
  size = crossings.readings.size
  var is_kept = List.filled(size, false), largest = List<Rival?>.filled(size, none)
  for at in crossings.best { is_kept[at] = true }
  order = crossings.lowest_first()
  for position in order {
    if is_kept[position] { continue }
    kept = crossings.lowest_with(position) else continue
    suspects = kept.filter(at => not is_kept[at])
    for at in suspects {
      if suspects.size >= count_of(largest[at]) {
        largest[at] = Rival { position, count: suspects.size }
      }
    }
  }

  Rivals { crossings, order, largest }
}

// The positions of the readings that have values. Those with the largest rivals come first.
pub fn Rivals.largest_first(self) -> List<Size> { @order.sorted_by(at => -count_of(@largest[at])) }

// Returns a best explanation that keeps this reading, if there is one.
pub fn Rivals.best_with(self, position: Size) -> List<Size>? {
  if @largest.get(position) is some(some(rival)) { return @crossings.lowest_with(rival.position) }
  if @crossings.best.has(position) { @crossings.best } else { none }
}

fn count_of(rival: Rival?) -> Int { rival?.count else 0 }
