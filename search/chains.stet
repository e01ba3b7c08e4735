// Finds the heaviest chain: a subsequence of the points in which y never rises.

part proofs/chains

import ./points {
  Point, are_contenders, has_no_earlier_clash, has_shape, is_heaviest, is_heaviest_with_any,
  is_limit, is_lowest, is_marked, weight,
}

// The heaviest chain that ends at some point: its weight, and the point before that one.
data Link { total: i128, previous: Size? }

// The chains that start at a point are found as those that end at it in the mirror image, where the
// points are in reverse order and upside down.
pub type Chains {
  pub readonly points: List<Point>,
  links: List<Link>,
  mirrored: List<Point>,
  mirrored_links: List<Link>,
  last: Size?,  // Where the heaviest chain ends.
}
  claim are_links(@points, @links) and are_links(@mirrored, @mirrored_links)
  claim is_mirror(@points, @mirrored)
  claim match @last {
    some(last) => last < @links.size and is_limit(:chain, @points, @links[last].total)
    none => @points.is_empty()
  }
  claim every at in 0..@points.size { is_lowest_link(@points, @links, at) }
  claim if @last is some(last) { is_first_peak(@links, last) }

pub fn Chains.new(take points: List<Point>) -> Chains {
  claim result.points == old points

  mirrored = points.reversed().map(point => Point { ..point, y: -point.y })

  // Both directions break ties toward the same side, so that two heaviest chains differ only where
  // they have to.
  links = find_links(points, :lowest_index)
  mirrored_links = find_links(mirrored, :highest_index)
  last = links.find_max_by(link => link.total)
  prove every other: List<Size> {
    if last is some(end) and has_shape(:chain, points, other) {
      weight(points, other) <= links[end].total
    }
  } by {
    link_is_limit(points, links, other)
  }

  Chains { points, links, mirrored, mirrored_links, last }
}

// Of several chains that weigh the same, this returns the one with the lowest indexes.
pub fn Chains.heaviest(self) -> List<Size> {
  claim is_heaviest(:chain, @points, result) and is_lowest(:chain, @points, result)

  picks = chain_to(@points, @links, @last else return [])
  prove every other: List<Size> {
    if is_heaviest(:chain, @points, other) {
      every at in 0..picks.size { has_no_earlier_clash(:chain, @points, other, picks[at]) }
    }
  } by {
    chain_is_lowest(@points, @links, picks, other, 0)
  }

  picks
}

// The points that are in some heaviest chain, in order.
pub fn Chains.contenders(self) -> List<Size> {
  claim are_contenders(:chain, @points, result)

  var picks = List<Size>()
  for pick in 0..@points.size {
    invariant every at in 0..pick {
      if @is_contender(at) { picks.has(at) }
    }

    if @is_contender(pick) { picks.push(pick) }
  }

  proof only_contenders_are_heaviest(self)
  picks
}

fn Chains.is_contender(self, pick: Size) -> Bool {
  proved require pick < @points.size

  onward = @mirrored_links[@points.size - 1 - pick].total - @points[pick].trust
  @links[pick].total + onward >= @links[@last else never].total
}

// Returns a heaviest chain that has a wanted point, if there is one.
//
// A caller asks again for the wanted points that are left, and each answer makes more ties, so the
// answers should be few. Only the wanted points that are in some heaviest chain matter here, and
// when two points clash, the later one is the higher.
//
// The answer is the lowest heaviest chain that passes below no wanted point. So it only misses one
// that's shut out by another, which means that every heaviest chain through the other passes above
// it. The caller thus peels the wanted points off in layers, from the top, and each point is shut
// out by one in the layer before. Following those back gives a point from every layer, and no two
// of them are in one heaviest chain. So no fewer answers could have them all.
pub fn Chains.heaviest_with_any(self, is_wanted: [Bool]) -> List<Size>? {
  claim is_heaviest_with_any(:chain, @points, is_wanted, result)

  proof only_contenders_are_heaviest(self)
  Trails { is_on_trail, last_wanted } = try @trails_from(is_wanted)

  // Up to that point, the chain keeps to the trails, which lift it just enough to reach each wanted
  // point. From there on there's none to reach, so it takes the lowest way.
  size = @points.size
  before = chain_by_way_of(@points, @links, last_wanted, is_on_trail)
  images = chain_to(@mirrored, @mirrored_links, size - 1 - last_wanted)
  after = mirror(images, size)
  proof mirror_is_chain(@mirrored, @points, images, after)
  before + after[1..]
}

// A trail is the lowest way onward from a wanted contender to the end of a heaviest chain.
// last_wanted is the last wanted point on the trail that ends highest.
data Trails { is_on_trail: List<Bool>, last_wanted: Size }

// Returns none if no contender is wanted.
fn Chains.trails_from(self, is_wanted: [Bool]) -> Trails? {
  claim match result {
    some(trails) =>
      trails.is_on_trail.size == @points.size and @can_start(is_wanted, trails.last_wanted)
    none => every at in 0..@points.size { not @can_start(is_wanted, at) }
  }

  // For each point on a trail, starts has the last wanted point that leads to it.
  size = @points.size
  var is_on_trail = List.filled(size, false), starts = List<Size>.filled(size, 0)
  var last_wanted: Size? = none
  for at, point in @points {
    invariant is_on_trail.size == size and starts.size == size and every i in 0..size {
      if is_on_trail[i] { @can_start(is_wanted, starts[i]) }
    }

    invariant match last_wanted {
      some(start) => @can_start(is_wanted, start)
      none => every i in 0..at { not @can_start(is_wanted, i) }
    }

    if is_marked(is_wanted, point) and @is_contender(at) {
      is_on_trail[at] = true
      starts[at] = at
    }

    if not is_on_trail[at] { continue }
    start = starts[at]
    last_wanted = start
    if @mirrored_links[size - 1 - at].previous is some(image) {
      is_on_trail[size - 1 - image] = true
      starts[size - 1 - image] = start
    }
  }

  Trails { is_on_trail, last_wanted: try last_wanted }
}

fn mirror(picks: [Size], size: Size) -> List<Size> {
  proved require every pick in picks { pick < size }
  claim are_images(picks, result, size)

  picks.reversed().map(pick => size - 1 - pick)
}

type Preference = lowest_index | highest_index

fn find_links(points: [Point], preference: Preference) -> List<Link> {
  claim are_links(points, result)
  claim if preference is :lowest_index {
    every at in 0..points.size { is_lowest_link(points, result, at) }
  }

  // All of links[lighter_from[i]..i] are lighter than links[i], so a search that has already done
  // as well as that link skips them. In clean data they go back to the start, and a suspect,
  // however heavy, only adds a step or two.
  var links = List<Link>(), lighter_from = List<Size>()
  for at, point in points {
    invariant links.size == at and are_lighter_runs(links, lighter_from)

    // Each link so far is the heaviest chain that ends at its point.
    invariant every i in 0..at { is_link(points, links, i) }

    var best = Link { total: 0, previous: none }, searched: Size = at
    while searched > 0 {
      invariant every i in searched..at {
        if points[i].y >= point.y { links[i].total <= best.total }
      }

      invariant match best.previous {
        none => best.total == 0
        some(i) => i < at and points[i].y >= point.y and best.total == links[i].total
      }

      invariant if preference is :lowest_index and best.previous is some(previous) {
        every i in searched..previous {
          if points[i].y >= point.y { links[i].total < best.total }
        }
      }

      decreases searched

      earlier = searched - 1
      total = links[earlier].total
      is_better = total > best.total or (total == best.total and preference is :lowest_index)
      if points[earlier].y >= point.y and is_better { best = Link { total, previous: earlier } }
      searched = if total <= best.total { lighter_from[earlier] } else { earlier }
    }

    best.total += point.trust
    lighter_from.push(start_of_lighter(links, lighter_from, best.total))
    links.push(best)
  }

  links
}

// Where the links that are all lighter than this total begin, going back from the last.
fn start_of_lighter(links: [Link], lighter_from: [Size], total: i128) -> Size {
  proved require are_lighter_runs(links, lighter_from)
  claim result <= links.size and every i in result..links.size { links[i].total < total }

  var start: Size = links.size
  while start > 0 and links[start - 1].total < total {
    decreases start

    start = lighter_from[start - 1]
  }

  start
}

// The heaviest chain that ends at this point and follows the links.
fn chain_to(points: [Point], links: [Link], last: Size) -> List<Size> {
  proved require are_links(points, links) and last < points.size
  claim is_heaviest_to(points, links, last, result)
  claim every i in 1..result.size { links[result[i]].previous == result[i - 1] }
  claim terminates

  var picks: List<Size> = [last], at = last
  while links[at].previous is some(linked) {
    invariant leads_back(points, links, last, picks, at)
    invariant every i in 1..picks.size { links[picks[i - 1]].previous == picks[i] }
    decreases at

    at = linked
    picks.push(at)
  }

  picks.reverse()
  picks
}

// A chain that ends at this point and is just as heavy, but goes by way of the preferred points.
fn chain_by_way_of(points: [Point], links: [Link], last: Size, is_preferred: [Bool]) -> List<Size> {
  proved require are_links(points, links) and last < points.size == is_preferred.size
  claim is_heaviest_to(points, links, last, result)
  claim terminates

  var picks: List<Size> = [last], at = last
  while links[at].previous is some(linked) {
    invariant leads_back(points, links, last, picks, at)
    decreases at

    at = step_back(points, links, is_preferred, at, linked)
    picks.push(at)
  }

  picks.reverse()
  picks
}

// The last preferred point that can stand in for the linked one, or else that one.
fn step_back(points: [Point], links: [Link], is_preferred: [Bool], at: Size, linked: Size) -> Size {
  proved require linked < at < points.size == links.size
  proved require is_preferred.size == points.size and points[linked].y >= points[at].y
  claim result < at and points[result].y >= points[at].y
  claim links[result].total == links[linked].total

  for other in reverse linked..at {
    if is_preferred[other]
        and links[other].total == links[linked].total
        and points[other].y >= points[at].y {
      return other
    }
  }

  linked
}
