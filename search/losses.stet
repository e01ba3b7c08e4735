// Holds the losses that are still to be paired off, from the highest y down.
//
// They're in blocks, so that adding or removing one only moves a few others. In a single list, a
// field that hardly changes would take time that grows with the square of its size.

part of stairs

const block_size = 64

type Losses { blocks: List<List<Stake>> }
  claim every block in @blocks { block.size > 0 and are_losses(block) }
  claim every j in 0..@blocks.size {
    every i in 0..j { lowest_of(@blocks[i]) >= @blocks[j][0].spot.y }
  }

fn Losses.add(edit self, loss: Stake) {
  proved require loss.worth < 0
  claim every spot: Spot {
    if @has(spot) { spot == loss.spot or (old self).has(spot) }
  }

  claim every steps: List<Spot> {
    @worth(steps) == (old self).worth(steps) + worth_to(steps, loss)
  }

  if @blocks.is_empty() {
    @blocks.push([loss])
    return
  }

  index = min(@blocks.partition_point(block => lowest_of(block) >= loss.spot.y), @blocks.size - 1)
  edit block = @blocks[index]
  block.insert(block.partition_point(other => other.spot.y >= loss.spot.y), loss)
  if block.size < 2 * block_size { return }
  lower = block.split_off(block_size)
  @blocks.insert(index + 1, lower)
}

// Pairs as much of a gain as it can with the highest loss that's no higher.
fn Losses.take_highest(edit self, gain: Spot, worth: i128) -> Pair {
  proved require worth > 0
  claim result.gain == gain and result.amount <= worth
  claim if result.loss is some(loss) { loss.y <= gain.y and (old self).has(loss) }
  claim every spot: Spot {
    if @has(spot) { not passes_over(result, spot) and (old self).has(spot) }
  }

  claim every steps: List<Spot> {
    @worth(steps)
      == (old self).worth(steps) + if is_lost(result, steps) { result.amount } else { 0 }
  }

  index = @blocks.partition_point(block => lowest_of(block) > gain.y)
  if index == @blocks.size { return Pair { gain, loss: none, amount: worth } }
  pair = take_from(edit @blocks[index], gain, worth)
  if @blocks[index].is_empty() { _ = @blocks.remove(index) }
  pair
}

// The same, within one block.
fn take_from(edit losses: List<Stake>, gain: Spot, worth: i128) -> Pair {
  proved require worth > 0 and are_losses(losses)
  claim are_losses(losses) and result.gain == gain and result.amount <= worth
  claim if result.loss is some(loss) {
    loss.y <= gain.y and any before in old losses { before.spot == loss }
  }

  claim every loss in losses {
    not passes_over(result, loss.spot) and any before in old losses { before.spot == loss.spot }
  }

  claim every steps: List<Spot> {
    total_worth(losses, steps)
      == total_worth(old losses, steps) + if is_lost(result, steps) { result.amount } else { 0 }
  }

  highest = losses.get(losses.partition_point(loss => loss.spot.y > gain.y))?.spot
    else return Pair { gain, loss: none, amount: worth }

  // Of those that are as high, the last is the cheapest to remove.
  at = losses.partition_point(loss => loss.spot.y >= highest.y) - 1
  pair = Pair { gain, loss: losses[at].spot, amount: min(worth, -losses[at].worth) }
  losses[at].worth += pair.amount
  if losses[at].worth == 0 { _ = losses.remove(at) }
  pair
}

fn Losses.list(self) -> List<Stake> {
  claim every loss in result { loss.worth < 0 and @has(loss.spot) }
  claim every steps: List<Spot> { total_worth(result, steps) == @worth(steps) }

  var all = List<Stake>()
  for block in @blocks { all.extend(block) }
  all
}

fn lowest_of(block: [Stake]) -> i128 {
  proved require block.size > 0

  block[block.size - 1].spot.y
}

spec fn Losses.has(self, spot: Spot) -> Bool {
  any block in @blocks {
    any loss in block { loss.spot == spot }
  }
}

spec fn Losses.worth(self, steps: [Spot]) -> Int { @blocks.sum(block => total_worth(block, steps)) }
