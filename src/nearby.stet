// Finds the points that are along straight lines, without comparing every point with every line.
import ./bounds { Bounds, bounds_of, corners_bound_area, holds }
import ./geometry { Point, area_of, bank_tolerance, dot, lies_along, power_of, turn }

part proofs/nearby

pub data Line { start: Point, end: Point }

pub fn stretches_of(line: [Point]) -> List<Line> {
  claim every at in 1..line.size { result.has(Line { start: line[at - 1], end: line[at] }) }
  claim every stretch in result {
    any at in 1..line.size { stretch.start == line[at - 1] and stretch.end == line[at] }
  }

  var stretches = List<Line>()
  for at in 1..line.size { stretches.push(Line { start: line[at - 1], end: line[at] }) }
  stretches
}

pub spec fn are_pairs_along(pairs: [(Point, Line)], points: [Point], lines: [Line]) -> Bool {
  (every (point, line) in pairs {
    points.has(point) and lines.has(line) and lies_along(point, line.start, line.end)
  })
    and every point in points {
      every line in lines {
        if lies_along(point, line.start, line.end) { pairs.has((point, line)) }
      }
    }
}

// With so few lines, it's quicker to try them all than to narrow them down.
const few_lines = 4

// Each point with each line that it's along. This halves the ground that the points cover, again
// and again, and keeps only the lines that come near each half.
pub fn pairs_along(points: [Point], lines: [Line]) -> List<(Point, Line)> {
  claim are_pairs_along(result, points, lines)

  bounds = bounds_of(points) else return []
  near = lines.filter(line => may_be_along(bounds, line))
  if near.size <= few_lines or max(bounds.width(), bounds.length()) <= bank_tolerance {
    return compare_all(points, near)
  }

  pairs_along(points.filter(point => is_in_first_half(bounds, point)), near)
    + pairs_along(points.filter(point => not is_in_first_half(bounds, point)), near)
}

fn compare_all(points: [Point], lines: [Line]) -> List<(Point, Line)> {
  claim are_pairs_along(result, points, lines)

  var pairs = List<(Point, Line)>()
  for line in lines {
    for point in points {
      if point.is_along(line.start, line.end) { pairs.push((point, line)) }
    }
  }

  pairs
}

fn is_in_first_half(bounds: Bounds, point: Point) -> Bool {
  Bounds { west, east, south, north } = bounds
  if bounds.width() > bounds.length() {
    2 * point.x < west + east
  } else {
    2 * point.y < south + north
  }
}

// No spot is along a line if they're all too far to one side of it, or all beyond its ends.
fn may_be_along(bounds: Bounds, line: Line) -> Bool {
  claim every point: Point {
    if holds(bounds, point) and lies_along(point, line.start, line.end) { result }
  } by {
    corners_bound_area(bounds, point, line.start, line.end)
    least_power(bounds, point, line.start, line.end)
  }

  Line { start: a, end: b } = line
  limit = bank_tolerance * max((b.x - a.x).abs(), (b.y - a.y).abs())
  offsets = bounds.corners().map(corner => turn(a, b, corner))
  offsets.any(offset => offset <= limit)
    and offsets.any(offset => offset >= -limit)
    and dot(nearest_to_middle(bounds, a, b), a, b) <= 0
}

fn nearest_to_middle(bounds: Bounds, a: Point, b: Point) -> Point {
  bounds.nearest_to((a.x + b.x) / 2, (a.y + b.y) / 2)
}
