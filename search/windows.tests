import ./points { Weight }

fn windows_of(xs_and_trusts: [(Int, Weight)], width: Int) -> Windows {
  require width >= 0
  require every i in 1..xs_and_trusts.size { xs_and_trusts[i - 1].0 <= xs_and_trusts[i].0 }

  points = List.filled_by(xs_and_trusts.size, at => {
    (x, trust) = xs_and_trusts[at]
    Point { position: at, x, y: 0, trust }
  })

  Windows.new(points, width)
}

test "no points make an empty window" { expect windows_of([], 0).heaviest() == [] }

test "a window with no width holds equal points" {
  expect windows_of([(1, 1), (2, 1), (2, 1), (3, 1)], 0).heaviest() == [1, 2]
}

test "a window includes both its edges, and near neighbors don't stretch it" {
  expect windows_of([(0, 1), (2, 1), (4, 1), (5, 1), (7, 1)], 3).heaviest() == [1, 2, 3]
}

test "one heavy point outweighs a crowd" {
  expect windows_of([(0, 1), (0, 1), (1, 1), (9, 4)], 1).heaviest() == [3]
}

test "of windows that weigh the same, the lowest is chosen" {
  expect windows_of([(0, 1), (1, 1), (2, 1)], 1).heaviest() == [0, 1]
}

fn Windows.heaviest_with(self, picks: [Size]) -> List<Size>? {
  @heaviest_with_any(List.filled_by(@points.size, at => picks.has(at)))
}

test "the lowest wanted point is given the highest of the heaviest windows that have it" {
  windows = windows_of([(0, 1), (1, 1), (2, 1), (9, 1)], 1)
  expect windows.heaviest_with([0, 2]) == [0, 1] and windows.heaviest_with([1]) == [1, 2]
  expect windows.contenders() == [0, 1, 2] and windows.heaviest_with([3]) is none
}
