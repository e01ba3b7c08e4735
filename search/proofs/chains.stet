// Why no chain weighs more than its links say.

part of chains

spec fn are_links(points: [Point], links: [Link]) -> Bool {
  links.size == points.size and every at in 0..points.size { is_link(points, links, at) }
}

// The link's total is reached by way of its previous point, and no other point offers more.
spec fn is_link(points: [Point], links: [Link], at: Int) -> Bool {
  if not (0 <= at < links.size <= points.size) { return false }
  before = links[at].total - points[at].trust
  is_reached = match links[at].previous {
    none => before == 0
    some(i) => i < at and points[i].y <= points[at].y and before == links[i].total
  }

  is_reached and 0 <= before <= at << 63 and every i in 0..at {
    if points[i].y <= points[at].y { links[i].total <= before }
  }
}

proof fn link_is_limit(points: [Point], links: [Link], picks: [Size]) {
  require are_links(points, links)
  claim if has_shape(:chain, points, picks) and picks.last() is some(last) {
    weight(points, picks) <= links[last].total
  }

  if picks.size > 1 { link_is_limit(points, links, picks[..picks.size - 1]) }
}

spec fn is_mirror(points: [Point], mirrored: [Point]) -> Bool {
  mirrored.size == points.size and every at, point in points {
    mirrored[points.size - 1 - at].y == 0 - point.y
      and mirrored[points.size - 1 - at].trust == point.trust
  }
}

spec fn are_images(picks: [Size], images: [Size], size: Int) -> Bool {
  images.size == picks.size
    and every at, image in images { image + picks[picks.size - 1 - at] == size - 1 }
}

proof fn mirror_is_chain(points: [Point], mirrored: [Point], picks: [Size], images: [Size]) {
  require is_mirror(points, mirrored) and are_images(picks, images, points.size)
  require has_shape(:chain, points, picks)
  claim has_shape(:chain, mirrored, images) and weight(mirrored, images) == weight(points, picks)

  if picks.size > 0 {
    mirror_is_chain(points, mirrored, picks[..picks.size - 1], images[1..])
  }
}

// A chain splits at any of its points into one that ends there and one that starts there.
proof fn through_is_limit(chains: Chains, picks: [Size], at: Size) {
  require has_shape(:chain, chains.points, picks) and at < picks.size <= Size.max_items()
  require chains.points.size <= Size.max_items()
  claim weight(chains.points, picks) + chains.points[picks[at]].trust
    <= chains.links[picks[at]].total
      + chains.mirrored_links[chains.points.size - 1 - picks[at]].total

  spec images = mirror(picks[at..], chains.points.size)
  link_is_limit(chains.points, chains.links, picks[..at + 1])
  mirror_is_chain(chains.points, chains.mirrored, picks[at..], images)

  // The part that starts at the point ends there in the mirror image.
  link_is_limit(chains.mirrored, chains.mirrored_links, images)
}
