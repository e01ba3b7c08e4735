// Laws that say that missing readings, and the order of the list, change nothing.

part of proved

// A missing reading changes nothing about the others, wherever it's put in the list, whenever it's
// dated and however it's trusted.
pub proof fn a_gap_is_ignored(
  rule: Rule,
  readings: [Reading],
  padded: [Reading],
  gap: Size,
  margin: Margin,
) {
  require gap < padded.size <= Size.max_items() and padded[gap].value is none
  require readings == padded[..gap] + padded[gap + 1..]
  claim if check_field(rule, readings, margin) returns before
      and check_field(rule, padded, margin) returns after {
    every at in 0..readings.size {
      has_same_verdict(before, at, after, if at < gap { at } else { at + 1 })
    }
  }

  spec to = range_list(0, readings.size).map(at => Size(if at < gap { at } else { at + 1 }))
  spec back = range_list(0, padded.size).map(at => Size(if at <= gap { at } else { at - 1 }))
  gaps_and_order_are_ignored(rule, readings, padded, to, back, margin)
}

// If two lists have the same values, in any order and among any gaps, each gets the same verdict.
pub proof fn gaps_and_order_are_ignored(
  rule: Rule,
  first: [Reading],
  second: [Reading],
  to: [Size],
  back: [Size],
  margin: Margin,
) {
  require first.size <= Size.max_items() and second.size <= Size.max_items()
  require is_carried(first, second, to, back) and is_carried(second, first, back, to)
  claim if check_field(rule, first, margin) returns before
      and check_field(rule, second, margin) returns after {
    every at, reading in first {
      reading.value is none or has_same_verdict(before, at, after, to[at])
    }
  }

  spec one = with_margin(first, margin)
  spec two = with_margin(second, margin)
  prove is_carried(one, two, to, back) and is_carried(two, one, back, to)
  if check_field(rule, first, margin) returns before
      and check_field(rule, second, margin) returns after {
    prove every at in before.kept { after.kept.has(to[at]) } by {
      kept_stays_kept(rule, one, two, to, back, before.kept, after.kept, at)
    }

    prove every at in after.kept { before.kept.has(back[at]) } by {
      kept_stays_kept(rule, two, one, back, to, after.kept, before.kept, at)
    }

    prove every a in before.suspects {
      every b in after.suspects {
        if b.position == to[a.position] { are_alike(a, b) }
      }
    } by {
      if b.position == to[a.position] {
        tied_stays_tied(rule, one, two, to, back, a.position)
        tied_stays_tied(rule, two, one, back, to, b.position)
        same_values_fit(rule, one, two, to, back, before.kept, after.kept)

        // They're the same reading, so the same values are in both ranges.
        prove one[a.position] == two[b.position] and a.value == b.value
        prove every value: Value {
          is_in_range(rule, one, before.kept, one[a.position], value)
            == is_in_range(rule, two, after.kept, two[b.position], value)
        }
      }
    }
  }
}

// Each reading in the first list that has a value is also in the second, at the position that `to`
// gives, and `back` leads from there to where it was.
spec fn is_carried(first: [Reading], second: [Reading], to: [Size], back: [Size]) -> Bool {
  to.size == first.size and back.size == second.size and every at, reading in first {
    reading.value is none
      or (to[at] < second.size and second[to[at]] == reading and back[to[at]] == at)
  }
}

// Both are kept, or both are missing, or both are suspects with the same range, and tied alike.
spec fn has_same_verdict(before: Finding, at: Int, after: Finding, moved: Int) -> Bool {
  before.kept.any(kept => kept == at) == after.kept.any(kept => kept == moved)
    and before.missing.any(gap => gap == at) == after.missing.any(gap => gap == moved)
    and before.suspects.any(suspect => suspect.position == at)
      == after.suspects.any(suspect => suspect.position == moved)
    and every a in before.suspects {
      every b in after.suspects {
        if a.position == at and b.position == moved { are_alike(a, b) }
      }
    }
}

spec fn are_alike(a: Suspect, b: Suspect) -> Bool {
  a.value == b.value
    and a.is_tied == b.is_tied
    and every value: Value { a.expected.includes(value) == b.expected.includes(value) }
}
