import random

fn stakes_of(drawn: [(Int, Int, Int)]) -> List<Stake> {
  var stakes = drawn.map(((x, y, worth)) => Stake { spot: Spot { x, y }, worth })
  stakes.sort_with((a, b) => is_before(a, b))
  stakes
}

fn steps_for(drawn: [(Int, Int, Int)]) -> List<(i128, i128)> {
  best_stairs(stakes_of(drawn)).steps.map(step => (step.x, step.y))
}

test "a gain is only covered if it's worth more than the losses below it" {
  expect steps_for([]) == []
  expect steps_for([(1, 1, 2), (1, 1, -2)]) == []
  expect steps_for([(1, 1, 3), (0, 1, -2), (0, 2, -9), (2, 0, -9)]) == [(1, 1)]
}

test "two gains can share the cost of one loss" {
  expect steps_for([(0, 0, -3), (1, 2, 2), (2, 1, 2)]) == [(2, 1), (1, 2)]
}

test "a total can be larger than an Int" {
  most = Int.max_value()
  losses = [(0, 0, -most), (0, 0, -most)]
  expect steps_for(losses + [(1, 1, most), (2, 2, most), (3, 3, 1)]) == [(3, 3)]
}

type Place = Int where 0 <= it <= 4
type Worth = Int where -3 <= it <= 3
type Drawn = List<(Place, Place, Worth)> where it.size <= 8

test "the stairs cover just what every best choice of steps does" (drawn: Drawn) {
  stakes = stakes_of(drawn.map(((x, y, worth)) => (Int(x), Int(y), Int(worth))))
  var choices: List<List<Bool>> = [List.filled(stakes.size, false)]
  for step in stakes {
    choices.append(
      choices.map(
        covered => List.filled_by(
          stakes.size,
          at => covered[at]
            or (stakes[at].spot.x <= step.spot.x and stakes[at].spot.y <= step.spot.y),
        )
      )
    )
  }

  worths = choices.map(
    covered => List
      .filled_by(stakes.size, at => if covered[at] { stakes[at].worth } else { 0 })
      .sum()
  )

  most = worths.max()
  steps = best_stairs(stakes).steps
  for at, stake in stakes {
    is_needed =
      List.filled_by(choices.size, n => worths[n] != most or choices[n][at]).all(is_so => is_so)
    expect is_covered(steps, stake.spot) == is_needed
  }
}

test "a loss that outweighs the gains above it is avoided" {
  stairs = best_stairs(stakes_of([(0, 0, -1), (1, 1, 2), (2, 2, -3), (3, 3, 2)]))
  expect stairs.avoided.map(loss => loss.spot) == [Spot { x: 2, y: 2 }]
}

test "the stairs over some spots cover just what's below one of them" (drawn: Drawn) {
  steps = stairs_over(drawn.map(((x, y, _)) => Spot { x, y }))
  spot = Spot { x: each(0..=5), y: each(0..=5) }
  expect is_covered(steps, spot) == drawn.any(((x, y, _)) => spot.x <= x and spot.y <= y)
}

// There are enough losses to fill many blocks, and enough gains to empty them again.
test "a gain always takes the highest loss that's no higher, however many there are" (seed: u64) {
  var rng = random.new(seed), losses = Losses { blocks: [] }, heights = List<i128>()
  range = 1 + rng.below(400)
  for step in 0..2000 {
    spot = Spot { x: 0, y: rng.below(range) }
    if rng.below(2000) >= step {
      losses.add(Stake { spot, worth: -1 })
      heights.push(spot.y)
      continue
    }

    highest = heights.filter(height => height <= spot.y).max()
    expect losses.take_highest(spot, 1).loss?.y == highest
    if highest is some(height) { _ = heights.swap_remove(heights.find(height) else never) }
  }

  expect losses.list().map(loss => loss.spot.y) == heights.sorted().reversed()
}
