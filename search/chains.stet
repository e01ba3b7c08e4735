// Finds the heaviest chain: a subsequence of the points in which y never falls.

import ./points { Point, has_shape, is_heaviest, weight }

// The heaviest chain that ends at some point: its weight, and the point before that one.
data Link { total: i128, previous: Size? }

pub type Chains { pub readonly points: List<Point>, links: List<Link> }
  claim are_links(@points, @links)

pub fn Chains.new(take points: List<Point>) -> Chains {
  claim result.points == old points

  links = find_links(points)
  Chains { points, links }
}

// Of several chains that weigh the same, this returns the one with the lowest indexes.
pub fn Chains.heaviest(self) -> List<Size> {
  claim is_heaviest(:chain, @points, result)

  last = @links.find_max_by(link => link.total) else return []
  prove every other: List<Size> {
    if has_shape(:chain, @points, other) { weight(@points, other) <= @links[last].total }
  } by {
    link_is_limit(@points, @links, other)
  }

  chain_to(@points, @links, last)
}

fn find_links(points: [Point]) -> List<Link> {
  claim are_links(points, result)

  // peaks[i] is the greatest total in links[..=i]. It ends a search as soon as nothing earlier can
  // do as well, which in clean data is after a step or two.
  var links = List<Link>(), peaks = List<i128>()
  for at, point in points {
    invariant links.size == at and peaks.size == at
    invariant every i in 0..at { is_link(points, links, i) }
    invariant every j in 0..at {
      every i in 0..j + 1 { links[i].total <= peaks[j] }
    }

    var best = Link { total: 0, previous: none }
    for earlier in reverse 0..at {
      invariant best.total >= 0
      invariant every i in earlier..at {
        if points[i].y <= point.y { links[i].total <= best.total }
      }

      invariant match best.previous {
        none => best.total == 0
        some(i) => i < at and points[i].y <= point.y and best.total == links[i].total
      }

      if peaks[earlier] < best.total { break }
      if points[earlier].y <= point.y and links[earlier].total >= best.total {
        best = Link { total: links[earlier].total, previous: earlier }
      }
    }

    best.total += point.trust
    peaks.push(max(peaks.last() else 0, best.total))
    links.push(best)
  }

  links
}

fn chain_to(points: [Point], links: [Link], last: Size) -> List<Size> {
  proved require are_links(points, links) and last < points.size
  claim has_shape(:chain, points, result) and result.last() == last
  claim weight(points, result) == links[last].total

  var picks: List<Size> = [last], at = last
  while links[at].previous is some(previous) {
    invariant at < points.size and picks.last() == at and picks[0] == last
    invariant has_shape(:chain, points, picks.reversed())
    invariant weight(points, picks) + links[at].total - points[at].trust == links[last].total
    decreases at

    picks.push(previous)
    at = previous
  }

  picks.reversed()
}

spec fn are_links(points: [Point], links: [Link]) -> Bool {
  links.size == points.size and every at in 0..points.size { is_link(points, links, at) }
}

// The link's total is reached by way of its previous point, and no other point offers more.
spec fn is_link(points: [Point], links: [Link], at: Int) -> Bool {
  if not (0 <= at < links.size <= points.size) { return false }
  before = links[at].total - points[at].trust
  is_reached = match links[at].previous {
    none => before == 0
    some(i) => i < at and points[i].y <= points[at].y and before == links[i].total
  }

  is_reached and 0 <= before <= at << 63 and every i in 0..at {
    if points[i].y <= points[at].y { links[i].total <= before }
  }
}

proof fn link_is_limit(points: [Point], links: [Link], picks: [Size]) {
  require are_links(points, links)
  claim if has_shape(:chain, points, picks) and picks.last() is some(last) {
    weight(points, picks) <= links[last].total
  }

  if picks.size > 1 { link_is_limit(points, links, picks[..picks.size - 1]) }
}
