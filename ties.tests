import ./rules { Margin, Number }
import ./tests/support/builders { daily }

fn parts_of(numbers: [Number], swap: Swap, margin: Margin = 0) -> List<Swap> {
  readings = daily(numbers).map(reading => Reading { ..reading, margin })
  split(extents_of(:rising, readings), swap)
}

test "swaps that are side by side come apart, from the lowest up" {
  expect parts_of([2, 1, 5, 6, 3, 4], Tie { kept: [1, 4, 5], suspects: [0, 2, 3] })
    == [Tie { kept: [1], suspects: [0] }, Tie { kept: [4, 5], suspects: [2, 3] }]
}

test "one clash holds a swap together, unless the margins settle it" {
  swap = Tie { kept: [2, 3], suspects: [0, 1] }
  expect parts_of([2, 4, 1, 3], swap) == [swap]

  both = Tie { kept: [1, 3], suspects: [0, 2] }
  expect parts_of([5, 1, 9, 4], both) == [both]
  expect parts_of([5, 1, 9, 4], both, margin: 0.5)
    == [Tie { kept: [1], suspects: [0] }, Tie { kept: [3], suspects: [2] }]
}

test "ties go from the largest down and then in order, without any that's inside another" {
  suspects: List<List<Size>> = [[1], [2], [4], [2, 3]]
  ties = suspects.map(some_suspects => Tie { kept: [0], suspects: some_suspects })
  expect largest_first(ties, [4, 3, 2, 1], 5).map(tie => tie.suspects) == [[2, 3], [4], [1]]
}
