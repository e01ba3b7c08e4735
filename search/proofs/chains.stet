// Why no chain weighs more than its links say, and why the lowest links make the lowest chain.

part of chains

spec fn are_links(points: [Point], links: [Link]) -> Bool {
  links.size == points.size and every at in 0..points.size { is_link(points, links, at) }
}

// The link's total is reached by way of its previous point, and no other point offers more.
spec fn is_link(points: [Point], links: [Link], at: Int) -> Bool {
  if not (0 <= at < links.size <= points.size) { return false }
  before = links[at].total - points[at].trust
  is_reached = match links[at].previous {
    none => before == 0
    some(i) => i < at and points[i].y >= points[at].y and before == links[i].total
  }

  is_reached and 0 <= before <= at << 63 and every i in 0..at {
    if points[i].y >= points[at].y { links[i].total <= before }
  }
}

// The picks are a chain that ends at the last point, and weighs what that point's link says.
spec fn is_heaviest_to(points: [Point], links: [Link], last: Size, picks: [Size]) -> Bool {
  last < links.size
    and has_shape(:chain, points, picks)
    and picks.last() == last
    and weight(points, picks) == links[last].total
}

// The picks are the end of such a chain, going back from the last point as far as this one.
spec fn leads_back(points: [Point], links: [Link], last: Size, picks: [Size], at: Size) -> Bool {
  at < points.size == links.size
    and last < links.size
    and picks.last() == at
    and picks[0] == last
    and has_shape(:chain, points, picks.reversed())
    and weight(points, picks) + links[at].total - points[at].trust == links[last].total
}

spec fn are_lighter_runs(links: [Link], lighter_from: [Size]) -> Bool {
  lighter_from.size == links.size and every at, from in lighter_from {
    from <= at and every i in from..at { links[i].total < links[at].total }
  }
}

proof fn link_is_limit(points: [Point], links: [Link], picks: [Size]) {
  require are_links(points, links)
  claim if has_shape(:chain, points, picks) and picks.last() is some(last) {
    weight(points, picks) <= links[last].total
  }

  if picks.size > 1 { link_is_limit(points, links, picks[..picks.size - 1]) }
}

spec fn is_mirror(points: [Point], mirrored: [Point]) -> Bool {
  mirrored.size == points.size and every at, point in points {
    mirrored[points.size - 1 - at].y == 0 - point.y
      and mirrored[points.size - 1 - at].trust == point.trust
  }
}

spec fn are_images(picks: [Size], images: [Size], size: Int) -> Bool {
  images.size == picks.size
    and every at, image in images { image + picks[picks.size - 1 - at] == size - 1 }
}

proof fn mirror_is_chain(points: [Point], mirrored: [Point], picks: [Size], images: [Size]) {
  require is_mirror(points, mirrored) and are_images(picks, images, points.size)
  require has_shape(:chain, points, picks)
  claim has_shape(:chain, mirrored, images) and weight(mirrored, images) == weight(points, picks)

  if picks.size > 0 {
    mirror_is_chain(points, mirrored, picks[..picks.size - 1], images[1..])
  }
}

// A chain splits at any of its points into one that ends there and one that starts there.
proof fn through_is_limit(chains: Chains, picks: [Size], at: Size) {
  require has_shape(:chain, chains.points, picks) and at < picks.size <= Size.max_items()
  require chains.points.size <= Size.max_items()
  claim weight(chains.points, picks) + chains.points[picks[at]].trust
    <= chains.links[picks[at]].total
      + chains.mirrored_links[chains.points.size - 1 - picks[at]].total

  spec images = mirror(picks[at..], chains.points.size)
  link_is_limit(chains.points, chains.links, picks[..at + 1])
  mirror_is_chain(chains.points, chains.mirrored, picks[at..], images)

  // The part that starts at the point ends there in the mirror image.
  link_is_limit(chains.mirrored, chains.mirrored_links, images)
}

proof fn only_contenders_are_heaviest(chains: Chains) {
  require chains.points.size <= Size.max_items()
  claim every other: List<Size> {
    if is_heaviest(:chain, chains.points, other) {
      every pick in other { chains.is_contender(pick) }
    }
  } by {
    prove every at, pick in other { chains.is_contender(pick) } by {
      through_is_limit(chains, other, at)
      prove weight(chains.points, chain_to(chains.points, chains.links, chains.last else 0))
        <= weight(chains.points, other)
    }
  }
}

// The point is wanted, and it's in a heaviest chain.
spec fn Chains.can_start(self, is_wanted: [Bool], pick: Size) -> Bool {
  pick < @points.size and is_marked(is_wanted, @points[pick]) and @is_contender(pick)
}

// No point before the link's previous one offers as much.
spec fn is_lowest_link(points: [Point], links: [Link], at: Int) -> Bool {
  if not (0 <= at < links.size <= points.size) { return false }
  previous = links[at].previous else return true
  previous < at and every i in 0..previous {
    if points[i].y >= points[at].y { links[i].total < links[previous].total }
  }
}

spec fn is_first_peak(links: [Link], last: Size) -> Bool {
  last < links.size
    and (every link in links { link.total <= links[last].total })
    and every i in 0..last { links[i].total < links[last].total }
}

// This works back from the end of the chain. An earlier point that clashes with one pick doesn't
// clash with the next, so the next pick's link passed it over, for having a smaller total.
proof fn chain_is_lowest(points: [Point], links: [Link], picks: [Size], other: [Size], from: Size) {
  require are_links(points, links)
    and every at in 0..points.size { is_lowest_link(points, links, at) }
  require has_shape(:chain, points, picks) and has_shape(:chain, points, other)
  require from < picks.size <= Size.max_items() and other.size <= Size.max_items()
  require every i in 1..picks.size { links[picks[i]].previous == picks[i - 1] }
  require is_first_peak(links, picks[picks.size - 1])
  require links[picks[picks.size - 1]].total <= weight(points, other)
  claim every at in from..picks.size { has_no_earlier_clash(:chain, points, other, picks[at]) }
  decreases picks.size - from

  if from + 1 < picks.size { chain_is_lowest(points, links, picks, other, from + 1) }

  lighter_points_cannot_clash(points, links, other, picks[from], 0)
}

// If a heaviest chain's points that are before the pick and below it all had smaller totals, then
// going by way of the pick would make a heavier chain. So it has no such points.
proof fn lighter_points_cannot_clash(
  points: [Point],
  links: [Link],
  other: [Size],
  pick: Size,
  from: Size,
) {
  require are_links(points, links) and has_shape(:chain, points, other) and pick < points.size
  require from <= other.size <= Size.max_items()
  require every link in links { link.total <= weight(points, other) }
  require every other_pick in other {
    if other_pick < pick and points[other_pick].y < points[pick].y {
      links[other_pick].total < links[pick].total
    }
  }

  claim every at in from..other.size { other[at] >= pick or points[other[at]].y >= points[pick].y }
  decreases other.size - from

  if from == other.size { return }
  lighter_points_cannot_clash(points, links, other, pick, from + 1)
  link_is_limit(points, links, other[..from + 1])
  if from + 1 < other.size { heaviest_meets_its_links(points, links, other, from + 1) }
}

// Each part of a heaviest chain, up to any of its points, is as heavy as that point's link.
proof fn heaviest_meets_its_links(points: [Point], links: [Link], picks: [Size], at: Size) {
  require are_links(points, links) and has_shape(:chain, points, picks)
  require at < picks.size <= Size.max_items()
  require every link in links { link.total <= weight(points, picks) }
  claim links[picks[at]].total <= weight(points, picks[..at + 1])
  decreases picks.size - at

  if at + 1 < picks.size { heaviest_meets_its_links(points, links, picks, at + 1) }
}
