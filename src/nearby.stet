// Finds the points that are along stretches, without comparing every point with every stretch.
import ./bounds { Bounds, bounds_of, corners_bound_area, holds }
import ./geometry { Point, band_width, bank_tolerance, dot, lies_along, power_of, turn }

part proofs/nearby

// The straight part of a line, from one of its points to the next.
pub data Stretch { start: Point, end: Point }

pub fn stretches_of(line: [Point]) -> List<Stretch> {
  claim every at in 1..line.size { result.has(Stretch { start: line[at - 1], end: line[at] }) }
  claim every stretch in result {
    any at in 1..line.size { stretch.start == line[at - 1] and stretch.end == line[at] }
  }

  var stretches = List<Stretch>()
  for at in 1..line.size {
    stretches.push(Stretch { start: line[at - 1], end: line[at] })
  }

  stretches
}

pub spec fn are_pairs_along(
  pairs: [(Point, Stretch)],
  points: [Point],
  stretches: [Stretch],
) -> Bool {
  (every (point, stretch) in pairs {
    points.has(point) and stretches.has(stretch) and lies_along(point, stretch.start, stretch.end)
  })
    and every point in points {
      every stretch in stretches {
        if lies_along(point, stretch.start, stretch.end) { pairs.has((point, stretch)) }
      }
    }
}

// With so few stretches, it's quicker to try them all than to narrow them down.
const few_stretches = 4

// Each point with each stretch that it's along. This halves the ground that the points are on,
// again and again, and keeps only the stretches that come near each half.
pub fn pairs_along(points: [Point], stretches: [Stretch]) -> List<(Point, Stretch)> {
  claim are_pairs_along(result, points, stretches)

  bounds = bounds_of(points) else return []
  near = stretches.filter(stretch => may_be_along(bounds, stretch))
  if near.size <= few_stretches or max(bounds.width(), bounds.length()) <= bank_tolerance {
    return compare_all(points, near)
  }

  pairs_along(points.filter(point => is_in_first_half(bounds, point)), near)
    + pairs_along(points.filter(point => not is_in_first_half(bounds, point)), near)
}

fn compare_all(points: [Point], stretches: [Stretch]) -> List<(Point, Stretch)> {
  claim are_pairs_along(result, points, stretches)

  var pairs = List<(Point, Stretch)>()
  for stretch in stretches {
    for point in points {
      if point.is_along(stretch.start, stretch.end) { pairs.push((point, stretch)) }
    }
  }

  pairs
}

fn is_in_first_half(bounds: Bounds, point: Point) -> Bool {
  Bounds { west, east, south, north } = bounds
  if bounds.width() > bounds.length() {
    2 * point.x < west + east
  } else {
    2 * point.y < south + north
  }
}

// No spot is along a stretch if they're all too far to one side of it, or all beyond its ends.
fn may_be_along(bounds: Bounds, stretch: Stretch) -> Bool {
  claim every point: Point {
    if holds(bounds, point) and lies_along(point, stretch.start, stretch.end) { result }
  } by {
    corners_bound_area(bounds, point, stretch.start, stretch.end)
    least_power(bounds, point, stretch.start, stretch.end)
  }

  Stretch { start: a, end: b } = stretch
  limit = band_width(a, b)
  offsets = bounds.corners().map(corner => turn(a, b, corner))
  offsets.any(offset => offset <= limit)
    and offsets.any(offset => offset >= -limit)
    and dot(nearest_to_middle(bounds, a, b), a, b) <= 0
}

fn nearest_to_middle(bounds: Bounds, a: Point, b: Point) -> Point {
  bounds.nearest_to((a.x + b.x) / 2, (a.y + b.y) / 2)
}
