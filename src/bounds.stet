// Boxes on the map, which let a search pass over many points at once.
import ./geometry { Coordinate, Point, area_of, dot, power_of }

pub data Bounds { west: Coordinate, east: Coordinate, south: Coordinate, north: Coordinate }

pub spec fn holds(bounds: Bounds, point: Point) -> Bool {
  bounds.west <= point.x <= bounds.east and bounds.south <= point.y <= bounds.north
}

pub fn bounds_of(points: [Point]) -> Bounds? {
  claim if result is some(bounds) {
    every point in points { holds(bounds, point) }
  } else {
    points.is_empty()
  }

  first = try points.first()
  var bounds = Bounds { west: first.x, east: first.x, south: first.y, north: first.y }
  for point in points {
    bounds = Bounds {
      west: min(bounds.west, point.x),
      east: max(bounds.east, point.x),
      south: min(bounds.south, point.y),
      north: max(bounds.north, point.y),
    }
  }

  bounds
}

pub fn bounds_of_segment(a: Point, b: Point) -> Bounds {
  Bounds { west: min(a.x, b.x), east: max(a.x, b.x), south: min(a.y, b.y), north: max(a.y, b.y) }
}

// Whether all of this box is west of all of the other.
pub fn Bounds.is_west_of(self, other: Bounds) -> Bool { @east < other.west }
pub fn Bounds.is_south_of(self, other: Bounds) -> Bool { @north < other.south }

// Whether two boxes have no spot in common.
pub fn Bounds.misses(self, other: Bounds) -> Bool {
  @is_west_of(other) or other.is_west_of(self) or @is_south_of(other) or other.is_south_of(self)
}

pub fn Bounds.width(self) -> Int { @east - @west }
pub fn Bounds.length(self) -> Int { @north - @south }

// A point's x or its y, whichever way the box is longer.
pub fn Bounds.along_longer(self, point: Point) -> Int {
  if @width() > @length() { point.x } else { point.y }
}

pub fn Bounds.corners(self) -> [Point; 4] {
  [
    Point { x: @west, y: @south, z: 0 },
    Point { x: @east, y: @south, z: 0 },
    Point { x: @west, y: @north, z: 0 },
    Point { x: @east, y: @north, z: 0 },
  ]
}

pub fn Bounds.nearest_to(self, x: Int, y: Int) -> Point {
  Point { x: min(max(x, @west), @east), y: min(max(y, @south), @north), z: 0 }
}

pub fn square_distance(bounds: Bounds, point: Point) -> i128 {
  claim every inside: Point {
    if holds(bounds, inside) { result <= power_of(point, inside, inside) }
  }

  nearest = bounds.nearest_to(point.x, point.y)
  dot(point, nearest, nearest)
}

pub proof fn corners_bound_area(bounds: Bounds, p: Point, a: Point, b: Point) {
  claim if holds(bounds, p) {
    (any corner in bounds.corners() { area_of(a, b, corner) <= area_of(a, b, p) })
      and any corner in bounds.corners() { area_of(a, b, corner) >= area_of(a, b, p) }
  }
}
