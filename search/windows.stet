// Finds the heaviest window: a set of points whose x are all within some width of each other.

import ./points {
  Coordinate, Point, has_shape, are_contenders, is_heaviest, is_heaviest_with_any, is_lowest,
  is_marked, is_sorted_by_x, weight,
}

// The points from start up to end, which is left out.
data Span { start: Size, end: Size }

// spans has every window that weighs the most, in order of x.
pub type Windows {
  pub readonly points: List<Point>,
  pub readonly width: Coordinate,
  spans: List<Span>,
}
  claim @spans.is_empty() == @points.is_empty()
  claim every span in @spans {
    span.start <= span.end <= @points.size and is_heaviest(:window(@width), @points, indexes(span))
  }
  claim every other: List<Size> {
    if is_heaviest(:window(@width), @points, other) and other.size > 0 {
      @spans.any(span => is_within(other, span))
    }
  }
  claim every j in 0..@spans.size {
    every i in 0..j { @spans[i].start <= @spans[j].start }
  }
  claim is_sorted_by_x(@points)

pub fn Windows.new(take points: List<Point>, width: Coordinate) -> Windows {
  proved require width >= 0 and is_sorted_by_x(points)
  claim result.points == old points and result.width == width

  widest = widest_windows(points, width)
  most = widest.max_by(window => window.total)?.total else 0
  prove every other: List<Size> {
    if has_shape(:window(width), points, other) { weight(points, other) <= most }
  } by {
    if other.size > 0 { within_span(points, other, widest[other[0]].span) }
  }

  prove every start, window in widest {
    has_shape(:window(width), points, indexes(window.span))
      and weight(points, indexes(window.span)) == window.total
  } by {
    widest_is_window(points, width, start, window)
  }

  spans = widest.filter(window => window.total == most).map(window => window.span)
  prove every other: List<Size> {
    if is_heaviest(:window(width), points, other) and other.size > 0 {
      spans.any(span => is_within(other, span))
    }
  } by {
    // A heaviest set is inside the window that starts at its first point, so that's heaviest too.
    within_span(points, other, widest[other[0]].span)
  }

  Windows { points, width, spans }
}

// Of several windows that weigh the same, this returns the one with the lowest x.
pub fn Windows.heaviest(self) -> List<Size> {
  claim is_heaviest(:window(@width), @points, result)
  claim is_lowest(:window(@width), @points, result)

  list(@spans.first() else return [])
}

// The points that are in some heaviest window, in order.
pub fn Windows.contenders(self) -> List<Size> {
  claim are_contenders(:window(@width), @points, result)

  var picks = List<Size>(), reached: Size = 0
  for done, span in @spans {
    invariant every pick in picks { pick < @points.size }
    invariant every each in @spans[..done] { has_span(picks, each) }
    invariant done == @spans.size
      or has_span(picks, Span { start: @spans[done].start, end: reached })

    for pick in max(span.start, reached)..span.end {
      invariant has_span(picks, Span { start: span.start, end: max(reached, pick) })

      picks.push(pick)
    }

    reached = max(reached, span.end)
  }

  picks
}

// Returns a heaviest window that has a wanted point, if there is one. It's the highest that has the
// lowest such point, so that a caller covers them all with as few windows as it can.
pub fn Windows.heaviest_with_any(self, is_wanted: [Bool]) -> List<Size>? {
  claim is_heaviest_with_any(:window(@width), @points, is_wanted, result)

  for pick, point in @points {
    if not is_marked(is_wanted, point) { continue }
    span = @spans.last_where(each => each.start <= pick < each.end) else continue
    prove indexes(span)[pick - span.start] == pick
    return list(span)
  }

  none
}

data Window { span: Span, total: i128 }

// For each point, the window that starts there and takes in all that it can.
fn widest_windows(points: [Point], width: Coordinate) -> List<Window> {
  proved require width >= 0 and is_sorted_by_x(points)
  claim result.size == points.size
  claim every start, window in result { is_widest(points, width, start, window) }

  var windows = List<Window>(), end: Size = 0, total: i128 = 0
  for start, first in points {
    // The total slides along with the window.
    invariant total == points[start..end].sum(point => point.trust)

    while end < points.size and points[end].x - first.x <= width {
      invariant total == points[start..end].sum(point => point.trust)
      invariant start == end or points[end - 1].x - first.x <= width

      total += points[end].trust
      end += 1
    }

    windows.push(Window { span: Span { start, end }, total })
    total -= first.trust
  }

  windows
}

fn list(span: Span) -> List<Size> {
  require span.start <= span.end
  claim result == indexes(span)

  List.filled_by(span.end - span.start, offset => span.start + offset)
}

spec fn indexes(span: Span) -> [Size] { range_list(span.start, span.end).map(at => Size(at)) }

spec fn has_span(picks: [Size], span: Span) -> Bool {
  every pick: Size {
    if span.start <= pick < span.end { picks.has(pick) }
  }
}

spec fn is_within(picks: [Size], span: Span) -> Bool {
  every pick in picks { span.start <= pick < span.end }
}

spec fn is_widest(points: [Point], width: Int, start: Int, window: Window) -> Bool {
  end = window.span.end
  window.span.start == start
    and start < end <= points.size
    and points[end - 1].x - points[start].x <= width
    and (end == points.size or points[end].x - points[start].x > width)
    and window.total == points[start..end].sum(point => point.trust)
}

// Some of a span's points weigh no more than all of them.
proof fn within_span(points: [Point], picks: [Size], span: Span) {
  require span.start <= span.end <= points.size
  require is_within(picks, span)
  require every j in 0..picks.size {
    every i in 0..j { picks[i] < picks[j] }
  }

  claim weight(points, picks) <= points[span.start..span.end].sum(point => point.trust)

  if picks.last() is some(last) {
    within_span(points, picks[..picks.size - 1], Span { start: span.start, end: last })
  }
}

proof fn widest_is_window(points: [Point], width: Coordinate, start: Int, window: Window) {
  require is_sorted_by_x(points) and is_widest(points, width, start, window)
  claim has_shape(:window(width), points, indexes(window.span))
  claim weight(points, indexes(window.span)) == window.total
}
