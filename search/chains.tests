import ./points { Weight }

// Each y is negated, so that a chain of these numbers never falls.
fn chains_of(ys_and_trusts: [(Int, Weight)]) -> Chains {
  Chains.new(List.filled_by(ys_and_trusts.size, at => {
    (y, trust) = ys_and_trusts[at]
    Point { position: at, x: at, y: -y, trust }
  }))
}

test "no points make an empty chain" { expect chains_of([]).heaviest() == [] }

test "a chain may stay level, and skips a point that's out of line" {
  expect chains_of([(1, 1), (9, 1), (2, 1), (2, 1), (3, 1)]).heaviest() == [0, 2, 3, 4]
}

test "one heavy point outweighs a longer chain" {
  expect chains_of([(1, 1), (9, 4), (2, 1), (2, 1), (3, 1)]).heaviest() == [0, 1]
}

test "of chains that weigh the same, the one with the lowest indexes is chosen" {
  expect chains_of([(2, 1), (1, 1), (3, 1), (5, 1), (4, 1)]).heaviest() == [0, 2, 3]
}

test "totals can be larger than an Int" {
  most = Int.max_value()
  expect chains_of([(5, most), (6, most), (1, most), (2, most), (3, 1)]).heaviest() == [2, 3, 4]
}

fn Chains.heaviest_with(self, picks: [Size]) -> List<Size>? {
  @heaviest_with_any(List.filled_by(@points.size, at => picks.has(at)))
}

test "a point that's in no heaviest chain has none" {
  chains = chains_of([(1, 1), (9, 1), (2, 1), (3, 1)])
  expect chains.contenders() == [0, 2, 3] and chains.heaviest_with([1]) is none
}

test "the chain that strays furthest from the heaviest comes first" {
  chains = chains_of([(3, 1), (1, 1), (4, 1), (2, 1), (5, 1), (3, 1)])
  expect chains.heaviest() == [0, 2, 4] and chains.heaviest_with([5]) == [1, 3, 5]
  expect chains.heaviest_with([1, 3, 5]) == [1, 3, 5]
}

test "a heaviest chain takes in the wanted points, and leaves the other ties alone" {
  chains = chains_of([(2, 1), (1, 1), (4, 1), (3, 1), (6, 1), (5, 1)])
  expect chains.heaviest() == [0, 2, 4]
  expect chains.heaviest_with([3]) == [0, 3, 4] and chains.heaviest_with([1, 5]) == [1, 2, 5]
}

test "of wanted points that clash, the chain has the highest" {
  chains = chains_of([(3, 1), (2, 1), (1, 1), (6, 1), (5, 1), (4, 1)])
  expect chains.heaviest_with([1, 2, 4]) == [2, 4] and chains.heaviest_with([1, 4, 5]) == [1, 5]
}

type Height = Int where 0 <= it <= 5
type Light = Int where 1 <= it <= 2
type Drawn = List<(Height, Light)> where it.size <= 8

fn subsets_of(picks: [Size]) -> List<List<Size>> {
  var subsets: List<List<Size>> = [[]]
  for pick in picks { subsets.append(subsets.map(subset => subset + [pick])) }
  subsets
}

// If no heaviest chain has two of some points, it takes a chain for each, so no fewer would do.
test "asking again for the points that are left covers them with the fewest chains" (drawn: Drawn) {
  chains = chains_of(drawn.map(((y, trust)) => (Int(y), Weight(trust))))
  rising = subsets_of(List.filled_by(drawn.size, at => at))
    .filter(picks => picks.map(pick => drawn[pick].0).is_sorted())
  most = rising.map(picks => picks.sum(pick => Int(drawn[pick].1))).max()
  heaviest = rising.filter(picks => picks.sum(pick => Int(drawn[pick].1)) == most)
  var wanted = chains.contenders().filter(pick => not chains.heaviest().has(pick))
  apart = subsets_of(wanted)
    .filter(picks => heaviest.all(chain => picks.count(pick => chain.has(pick)) <= 1))

  var count = 0
  while chains.heaviest_with(wanted) is some(chain) {
    wanted.retain(pick => not chain.has(pick))
    count += 1
  }

  expect wanted.is_empty() and count == apart.map(picks => picks.size).max()
}
