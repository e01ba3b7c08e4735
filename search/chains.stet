// Finds the heaviest chain: a subsequence of the points in which y never falls.

part proofs/chains

import ./points {
  Point, has_no_earlier_clash, has_shape, is_heaviest, is_heaviest_with, is_limit, is_lowest,
  weight,
}

// The heaviest chain that ends at some point: its weight, and the point before that one.
data Link { total: i128, previous: Size? }

// The chains that start at a point are found as those that end at it in the mirror image, where the
// points are in reverse order and upside down.
pub type Chains {
  pub readonly points: List<Point>,
  links: List<Link>,
  mirrored: List<Point>,
  mirrored_links: List<Link>,
  last: Size?,  // Where the heaviest chain ends.
}
  claim are_links(@points, @links) and are_links(@mirrored, @mirrored_links)
  claim is_mirror(@points, @mirrored)
  claim match @last {
    some(last) => last < @links.size and is_limit(:chain, @points, @links[last].total)
    none => @points.is_empty()
  }
  claim every at in 0..@points.size { is_lowest_link(@points, @links, at) }
  claim if @last is some(last) { is_first_peak(@links, last) }

pub fn Chains.new(take points: List<Point>) -> Chains {
  claim result.points == old points

  mirrored = points.reversed().map(point => Point { ..point, y: -point.y })

  // Both directions break ties toward the same side. So two heaviest chains differ only where they
  // have to, and ties that have nothing to do with each other are reported apart.
  links = find_links(points, :lowest_index)
  mirrored_links = find_links(mirrored, :highest_index)
  last = links.find_max_by(link => link.total)
  prove every other: List<Size> {
    if last is some(end) and has_shape(:chain, points, other) {
      weight(points, other) <= links[end].total
    }
  } by {
    link_is_limit(points, links, other)
  }

  Chains { points, links, mirrored, mirrored_links, last }
}

// Of several chains that weigh the same, this returns the one with the lowest indexes.
pub fn Chains.heaviest(self) -> List<Size> {
  claim is_heaviest(:chain, @points, result) and is_lowest(:chain, @points, result)

  picks = chain_to(@points, @links, @last else return [])
  prove every other: List<Size> {
    if is_heaviest(:chain, @points, other) {
      every at in 0..picks.size { has_no_earlier_clash(:chain, @points, other, picks[at]) }
    }
  } by {
    chain_is_lowest(@points, @links, picks, other, 0)
  }

  picks
}

// Returns the lowest of the heaviest chains that have this point, if any does.
pub fn Chains.heaviest_with(self, pick: Size) -> List<Size>? {
  require pick < @points.size
  claim is_heaviest_with(:chain, @points, pick, result)

  last = @last else never
  image = @points.size - 1 - pick
  total = @links[pick].total + @mirrored_links[image].total - @points[pick].trust
  if total < @links[last].total {
    spec best = chain_to(@points, @links, last)
    prove every other: List<Size> {
      if is_heaviest(:chain, @points, other) { not other.has(pick) }
    } by {
      if other.find(pick) is some(at) { through_is_limit(self, other, at) }
      prove weight(@points, best) <= weight(@points, other)
    }

    return none
  }

  before = chain_to(@points, @links, pick)
  images = chain_to(@mirrored, @mirrored_links, image)
  after = mirror(images, @points.size)
  proof mirror_is_chain(@mirrored, @points, images, after)
  before + after[1..]
}

// Every point's index. Those whose own chains have the most points outside the heaviest come first.
pub fn Chains.furthest_first(self) -> List<Size> {
  claim every pick in result { pick < @points.size }
  claim every pick in 0..@points.size { result.has(pick) }

  size = @points.size
  var is_outside = List.filled(size, true)
  for pick in @heaviest() { is_outside[pick] = false }
  before = count_along(@links, is_outside)
  after = count_along(@mirrored_links, is_outside.reversed()).reversed()
  var distances = List.filled_by(size, pick => Distance { pick, count: before[pick] + after[pick] })
  distances.sort_with((a, b) => a.count > b.count)
  distances.map(distance => distance.pick)
}

data Distance { pick: Size, count: Int }

// For each link, how many points are marked in the chain that ends there.
fn count_along(links: [Link], is_marked: [Bool]) -> List<Size> {
  proved require is_marked.size == links.size
  proved require every at, link in links {
    if link.previous is some(previous) { previous < at }
  }

  claim result.size == links.size

  var counts = List<Size>()
  for at, link in links {
    invariant counts.size == at and every count in counts { count <= at }

    earlier = if link.previous is some(previous) { counts[previous] } else { 0 }
    counts.push(if is_marked[at] { earlier + 1 } else { earlier })
  }

  counts
}

fn mirror(picks: [Size], size: Size) -> List<Size> {
  proved require every pick in picks { pick < size }
  claim are_images(picks, result, size)

  picks.reversed().map(pick => size - 1 - pick)
}

type Preference = lowest_index | highest_index

fn find_links(points: [Point], preference: Preference) -> List<Link> {
  claim are_links(points, result)
  claim if preference is :lowest_index {
    every at in 0..points.size { is_lowest_link(points, result, at) }
  }

  // All of links[lighter_from[i]..i] are lighter than links[i], so a search that has already done
  // as well as that link skips them. In clean data they go back to the start, and a suspect,
  // however heavy, only adds a step or two.
  var links = List<Link>(), lighter_from = List<Size>()
  for at, point in points {
    invariant links.size == at and are_lighter_runs(links, lighter_from)

    // Each link so far is the heaviest chain that ends at its point.
    invariant every i in 0..at { is_link(points, links, i) }

    var best = Link { total: 0, previous: none }, searched: Size = at
    while searched > 0 {
      invariant every i in searched..at {
        if points[i].y <= point.y { links[i].total <= best.total }
      }

      invariant match best.previous {
        none => best.total == 0
        some(i) => i < at and points[i].y <= point.y and best.total == links[i].total
      }

      invariant if preference is :lowest_index and best.previous is some(previous) {
        every i in searched..previous {
          if points[i].y <= point.y { links[i].total < best.total }
        }
      }

      decreases searched

      earlier = searched - 1
      total = links[earlier].total
      is_better = total > best.total or (total == best.total and preference is :lowest_index)
      if is_better and points[earlier].y <= point.y { best = Link { total, previous: earlier } }
      searched = if total <= best.total { lighter_from[earlier] } else { earlier }
    }

    best.total += point.trust
    lighter_from.push(start_of_lighter(links, lighter_from, best.total))
    links.push(best)
  }

  links
}

// Where the links that are all lighter than this total begin, going back from the last.
fn start_of_lighter(links: [Link], lighter_from: [Size], total: i128) -> Size {
  proved require are_lighter_runs(links, lighter_from)
  claim result <= links.size and every i in result..links.size { links[i].total < total }

  var start: Size = links.size
  while start > 0 and links[start - 1].total < total {
    decreases start

    start = lighter_from[start - 1]
  }

  start
}

fn chain_to(points: [Point], links: [Link], last: Size) -> List<Size> {
  proved require are_links(points, links) and last < points.size
  claim has_shape(:chain, points, result) and result.last() == last
  claim weight(points, result) == links[last].total
  claim every i in 1..result.size { links[result[i]].previous == result[i - 1] }
  claim terminates

  var picks: List<Size> = [last], at = last
  while links[at].previous is some(previous) {
    invariant at < points.size and picks.last() == at and picks[0] == last
    invariant has_shape(:chain, points, picks.reversed())
    invariant weight(points, picks) + links[at].total - points[at].trust == links[last].total
    invariant every i in 1..picks.size { links[picks[i - 1]].previous == picks[i] }
    decreases at

    picks.push(previous)
    at = previous
  }

  picks.reversed()
}
