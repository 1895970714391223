// Finds the points that are along straight lines, without comparing every point with every line.
import ./geometry { Coordinate, Point, area_of, bank_tolerance, dot, lies_along, power_of, turn }

part proofs/nearby

pub data Line { start: Point, end: Point }

pub spec fn are_pairs_along(pairs: [(Point, Line)], points: [Point], lines: [Line]) -> Bool {
  (every (point, line) in pairs {
    points.has(point) and lines.has(line) and lies_along(point, line.start, line.end)
  })
    and every point in points {
      every line in lines {
        if lies_along(point, line.start, line.end) { pairs.has((point, line)) }
      }
    }
}

// With so few lines, it's quicker to try them all than to narrow them down.
const few_lines = 4

// Each point with each line that it's along. This halves the ground that the points cover, again
// and again, and keeps only the lines that come near each half.
pub fn pairs_along(points: [Point], lines: [Line]) -> List<(Point, Line)> {
  claim are_pairs_along(result, points, lines)

  bounds = bounds_of(points) else return []
  near = lines.filter(line => bounds.may_reach(line))
  if near.size <= few_lines or max(bounds.width(), bounds.length()) <= bank_tolerance {
    return compare_all(points, near)
  }

  pairs_along(points.filter(point => bounds.is_in_first_half(point)), near)
    + pairs_along(points.filter(point => not bounds.is_in_first_half(point)), near)
}

fn compare_all(points: [Point], lines: [Line]) -> List<(Point, Line)> {
  claim are_pairs_along(result, points, lines)

  var pairs = List<(Point, Line)>()
  for line in lines {
    for point in points {
      if point.is_along(line.start, line.end) { pairs.push((point, line)) }
    }
  }

  pairs
}

data Bounds { west: Coordinate, east: Coordinate, south: Coordinate, north: Coordinate }

spec fn holds(bounds: Bounds, point: Point) -> Bool {
  bounds.west <= point.x <= bounds.east and bounds.south <= point.y <= bounds.north
}

fn bounds_of(points: [Point]) -> Bounds? {
  claim if result is some(bounds) {
    every point in points { holds(bounds, point) }
  } else {
    points.is_empty()
  }

  first = try points.first()
  var bounds = Bounds { west: first.x, east: first.x, south: first.y, north: first.y }
  for point in points {
    bounds = Bounds {
      west: min(bounds.west, point.x),
      east: max(bounds.east, point.x),
      south: min(bounds.south, point.y),
      north: max(bounds.north, point.y),
    }
  }

  bounds
}

fn Bounds.width(self) -> Int { @east - @west }
fn Bounds.length(self) -> Int { @north - @south }

fn Bounds.is_in_first_half(self, point: Point) -> Bool {
  if @width() > @length() { 2 * point.x < @west + @east } else { 2 * point.y < @south + @north }
}

// No spot is along a line if they're all too far to one side of it, or all beyond its ends.
fn Bounds.may_reach(self, line: Line) -> Bool {
  claim every point: Point {
    if holds(self, point) and lies_along(point, line.start, line.end) { result }
  } by {
    corners_bound_area(self, point, line.start, line.end)
    least_power(self, point, line.start, line.end)
  }

  Line { start: a, end: b } = line
  limit = bank_tolerance * max((b.x - a.x).abs(), (b.y - a.y).abs())
  offsets = @corners().map(corner => turn(a, b, corner))
  offsets.any(offset => offset <= limit)
    and offsets.any(offset => offset >= -limit)
    and dot(@nearest_to_middle(a, b), a, b) <= 0
}

fn Bounds.corners(self) -> [Point; 4] {
  [
    Point { x: @west, y: @south, z: 0 },
    Point { x: @east, y: @south, z: 0 },
    Point { x: @west, y: @north, z: 0 },
    Point { x: @east, y: @north, z: 0 },
  ]
}

fn Bounds.nearest_to_middle(self, a: Point, b: Point) -> Point {
  x = min(max((a.x + b.x) / 2, @west), @east)
  y = min(max((a.y + b.y) / 2, @south), @north)
  Point { x, y, z: 0 }
}
