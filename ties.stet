// Finds the explanations that are as good as the chosen one, but blame different readings. It gets
// from those to the ties in four steps:
// - A *rival* is another best explanation, with all the readings that it keeps.
// - A *swap* is just what differs: the kept readings that a rival blames, and the suspects that it
//   keeps in their place. One rival may settle many unrelated disputes at once.
// - A *part* is a piece of a swap that clashes with none of the rest, so it's a swap by itself.
// - A *tie* is a part that the user is told of, which it is if it names a suspect that no tie
//   before it does.

part splitting, proofs/splitting, proofs/ties

import ./explanations { Explanations, keeps_lower }
import ./marks { mark, marks, unmark }
import ./placement { Extent, are_extents, extents_of, shape_of }
import ./rules {
  Reading, Rule, agree, best_leaves_no_room, is_ascending, is_best, is_consistent, total_trust,
}
import ./search/stairs { Spot, is_below, is_covered, stairs_over }

// Blaming these kept readings, and keeping these suspects instead, explains the field just as well.
// Both are positions, in ascending order.
pub data Tie { kept: List<Size>, suspects: List<Size> }

// A swap or a part, which may yet be split or left out.
type Swap = Tie

// There can be exponentially many best explanations, so this doesn't list them all. It gives enough
// ties to name every reading that they disagree about.
pub fn find_ties(explanations: Explanations) -> List<Tie> {
  spec rule = explanations.rule
  spec readings = explanations.readings

  claim every tie in result { is_real(rule, readings, explanations.best(), tie) }
  claim every other: List<Size> {
    if is_best(rule, readings, other) { names_differences(result, explanations.best(), other) }
  }

  kept = explanations.best()
  contenders = explanations.contenders()
  ties = if contenders.is_empty() {
    List<Tie>()
  } else {
    swaps = find_swaps(explanations, contenders)
    parts = split_all(explanations.rule, explanations.readings, kept, swaps)
    largest_first(parts, contenders, explanations.readings.size)
  }

  prove every tie in ties { is_real(rule, readings, kept, tie) } by {
    swap_is_real(rule, readings, kept, tie)
  }

  prove every other: List<Size> {
    if is_best(rule, readings, other) { names_differences(ties, kept, other) }
  } by {
    prove every at in kept { other.has(at) or ties.any(tie => tie.kept.has(at)) } by {
      blame_is_covered(rule, readings, kept, ties, other, at)
    }
  }

  ties
}

// Asks for rivals until they've kept each contender that can be kept, and returns their swaps.
fn find_swaps(explanations: Explanations, contenders: [Size]) -> List<Swap> {
  spec rule = explanations.rule
  spec readings = explanations.readings

  proved require every at in contenders { at < readings.size and not explanations.best().has(at) }
  claim are_swaps(rule, readings, explanations.best(), result)
  claim every other: List<Size> {
    if is_best(rule, readings, other) {
      every at in other { not contenders.has(at) or names(result, at) }
    }
  }

  kept = explanations.best()
  size = explanations.readings.size
  is_kept = marks(kept, size)
  var is_wanted = marks(contenders, size), swaps = List<Swap>()
  while explanations.best_with_any(is_wanted) is some(rival) {
    invariant every at in contenders { is_wanted[at] or names(swaps, at) }
    decreases is_wanted.count(is_so => is_so)

    unmark(edit is_wanted, rival)
    swaps.push(difference(kept, is_kept, rival))
  }

  swaps
}

// Lists the parts as ties: those with the most suspects first, and then those whose suspects come
// first in the order. One is left out if those before it have all its suspects.
fn largest_first(take parts: List<Swap>, order: [Size], size: Size) -> List<Tie> {
  proved require every at in order { at < size }
  proved require every part in parts {
    every at in part.suspects { at < size }
  }

  claim every tie in result { tie.suspects.size > 0 and (old parts).has(tie) }
  claim every at: Size {
    if names(old parts, at) { names(result, at) }
  }

  var ranks = List.filled(size, 0)
  for rank, at in order { ranks[at] = rank }
  parts.sort_by(part => (0 - part.suspects.size, first_rank(ranks, part.suspects)))

  var ties = List<Tie>(), is_named = List.filled(size, false)
  spec sorted = parts
  for done, part in take parts {
    invariant is_named.size == size and every at: Size {
      if at < size and is_named[at] { names(ties, at) }
    }

    invariant every i in 0..done {
      every at in sorted[i].suspects { is_named[at] }
    }

    if part.suspects.all(at => is_named[at]) { continue }
    mark(edit is_named, part.suspects)
    ties.push(part)
  }

  ties
}

inline fn first_rank(ranks: [Int], positions: [Size]) -> Int {
  ranks[positions.min_by(at => ranks[at]) else return 0]
}

fn difference(kept: [Size], is_kept: [Bool], rival: [Size]) -> Swap {
  proved require every at in 0..is_kept.size { is_kept[at] == kept.has(at) }
  proved require every at in kept + rival { at < is_kept.size }
  claim is_difference(result, kept, rival)

  is_in_rival = marks(rival, is_kept.size)
  Swap {
    kept: kept.filter(at => not is_in_rival[at]),
    suspects: rival.filter(at => not is_kept[at]),
  }
}

// For each position below size, whether it's a suspect in one of these ties.
pub fn tied_marks(ties: [Tie], size: Size) -> List<Bool> {
  proved require every tie in ties {
    every at in tie.suspects { at < size }
  }

  claim result.size == size
  claim every at in 0..size { result[at] == ties.any(tie => tie.suspects.has(at)) }

  var is_tied = List.filled(size, false)
  for tie in ties { mark(edit is_tied, tie.suspects) }
  is_tied
}

// The tie is what sets some other best explanation apart from the one that's kept.
pub spec fn is_real(rule: Rule, readings: [Reading], kept: [Size], tie: Tie) -> Bool {
  tie.kept.size > 0 and tie.suspects.size > 0 and any rival: List<Size> {
    is_best(rule, readings, rival) and is_difference(tie, kept, rival)
  }
}

pub spec fn is_difference(tie: Tie, kept: [Size], rival: [Size]) -> Bool {
  tie.kept == kept.filter(at => not rival.has(at))
    and tie.suspects == rival.filter(at => not kept.has(at))
}

// Every reading that one explanation keeps and the other blames is named in a tie.
pub spec fn names_differences(ties: [Tie], kept: [Size], other: [Size]) -> Bool {
  (every at in other { kept.has(at) or ties.any(tie => tie.suspects.has(at)) })
    and every at in kept { other.has(at) or ties.any(tie => tie.kept.has(at)) }
}
