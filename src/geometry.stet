// Exact geometry on whole millimeters. Everything here looks at the pond from above, so heights
// play no part.
import big

part proofs/geometry

// 10,000 km holds any UTM coordinate, and 10 km any height on land.
pub type Coordinate = Int where -10_000_000_000 <= it <= 10_000_000_000
pub type Height = Int where -10_000_000 <= it <= 10_000_000

// x runs east, y north and z up.
pub data Point { x: Coordinate, y: Coordinate, z: Height }

// How far from a bank a point may be, in millimeters, and still be on it. No crew can stand
// exactly on a line.
pub const bank_tolerance = 50

// The spec functions here are the terms that claims use. They share no code with the tests below
// them, so a slip in one of those can't change what a claim says.

// Twice the signed area of the triangle abc, by the shoelace formula.
pub spec fn area_of(a: Point, b: Point, c: Point) -> Int {
  opaque
  (a.x * b.y - b.x * a.y) + (b.x * c.y - c.x * b.y) + (c.x * a.y - a.x * c.y)
}

pub spec fn same_spot(a: Point, b: Point) -> Bool { a.x == b.x and a.y == b.y }

// Whether p is on the segment ab, counting its ends.
pub spec fn lies_on(p: Point, a: Point, b: Point) -> Bool {
  area_of(a, b, p) == 0
    and min(a.x, b.x) <= p.x <= max(a.x, b.x)
    and min(a.y, b.y) <= p.y <= max(a.y, b.y)
}

// Whether p is within 50 mm of the line ab, along x or along y, and isn't beyond its ends.
pub spec fn lies_along(p: Point, a: Point, b: Point) -> Bool {
  area_of(a, b, p).abs() <= 50 * max((b.x - a.x).abs(), (b.y - a.y).abs())
    and power_of(p, a, b) <= 0
}

// This is negative inside the circle that has ab as its diameter, and 0 on it.
pub spec fn power_of(p: Point, a: Point, b: Point) -> Int {
  opaque
  (p.x - a.x) * (p.x - b.x) + (p.y - a.y) * (p.y - b.y)
}

// Whether the segments ab and cd each have their ends on opposite sides of the other.
pub spec fn cut_each_other(a: Point, b: Point, c: Point, d: Point) -> Bool {
  (area_of(a, b, c) < 0 < area_of(a, b, d) or area_of(a, b, d) < 0 < area_of(a, b, c))
    and (area_of(c, d, a) < 0 < area_of(c, d, b) or area_of(c, d, b) < 0 < area_of(c, d, a))
}

// Whether the segment from a shot to a point touches the edge ab, except at that point itself.
pub spec fn blocks(a: Point, b: Point, shot: Point, point: Point) -> Bool {
  opaque
  cut_each_other(a, b, shot, point)
    or lies_on(shot, a, b)
    or (lies_on(a, shot, point) and not same_spot(a, point))
    or (lies_on(b, shot, point) and not same_spot(b, point))
}

// A closed ring never meets itself: no two edges cross, and a corner is only on its own two edges.
pub spec fn is_simple(ring: [Point]) -> Bool {
  every one in 0..ring.size {
    every other in 0..ring.size { one == other or stays_clear(ring, one, other) }
  }
}

pub spec fn stays_clear(ring: [Point], edge: Int, other: Int) -> Bool {
  require 0 <= edge < ring.size, 0 <= other < ring.size

  (a, b) = (ring[edge], ring[following(edge, ring.size)])
  (c, d) = (ring[other], ring[following(other, ring.size)])
  not cut_each_other(a, b, c, d) and (edge == following(other, ring.size) or not lies_on(a, c, d))
}

// The next position in a ring.
pub spec fn following(at: Int, size: Int) -> Int {
  if at + 1 == size { 0 } else { at + 1 }
}

pub fn Point.spot(self) -> (Int, Int) { (@x, @y) }

// Twice the area of the triangle abc. It's positive if c is to the left of the line from a to b,
// negative if it's to the right, and 0 if it's on that line.
pub fn turn(a: Point, b: Point, c: Point) -> i128 {
  claim result == area_of(a, b, c)

  i128(b.x - a.x) * (c.y - a.y) - i128(b.y - a.y) * (c.x - a.x)
}

// The dot product of the arrows from `corner` to a and to b.
pub fn dot(corner: Point, a: Point, b: Point) -> i128 {
  claim result == power_of(corner, a, b)

  i128(a.x - corner.x) * (b.x - corner.x) + i128(a.y - corner.y) * (b.y - corner.y)
}

// Whether this is on the segment ab, counting its ends.
pub fn Point.is_on(self, a: Point, b: Point) -> Bool {
  claim result == lies_on(self, a, b) by { between_ends(self, a, b) }

  turn(a, b, self) == 0 and dot(self, a, b) <= 0
}

// How far the band of a bank's tolerance goes on each side of the line ab, in the units of `turn`.
// A point at the band's edge makes this turn with a and b.
pub fn band_width(a: Point, b: Point) -> Int {
  bank_tolerance * max((b.x - a.x).abs(), (b.y - a.y).abs())
}

// Whether this is on the segment ab, give or take the tolerance along x or along y.
pub fn Point.is_along(self, a: Point, b: Point) -> Bool {
  claim result == lies_along(self, a, b)

  dot(self, a, b) <= 0 and turn(a, b, self).abs() <= band_width(a, b)
}

// Whether this is in the counterclockwise triangle abc, counting its edges.
pub fn Point.is_within(self, a: Point, b: Point, c: Point) -> Bool {
  turn(a, b, self) >= 0 and turn(b, c, self) >= 0 and turn(c, a, self) >= 0
}

// Whether the segments ab and cd pass through each other. Touching doesn't count.
pub fn crosses(a: Point, b: Point, c: Point, d: Point) -> Bool {
  claim result == cut_each_other(a, b, c, d)

  turn(a, b, c).sign() * turn(a, b, d).sign() < 0
    and turn(c, d, a).sign() * turn(c, d, b).sign() < 0
}

// Whether this is strictly inside the circle through the counterclockwise triangle abc.
pub fn Point.is_in_circle(self, a: Point, b: Point, c: Point) -> Bool {
  claim result == (circle_determinant(self, a, b, c) > 0)

  // The sine of the sum of the two angles that face ab, here and at c, is negative.
  is_product_less(turn(a, b, c), dot(self, a, b), turn(a, b, self), dot(c, a, b))
}

// The textbook form of that test.
pub spec fn circle_determinant(p: Point, a: Point, b: Point, c: Point) -> Int {
  (ax, ay, bx, by, cx, cy) = (a.x - p.x, a.y - p.y, b.x - p.x, b.y - p.y, c.x - p.x, c.y - p.y)
  (ax * ax + ay * ay) * (bx * cy - cx * by)
    + (bx * bx + by * by) * (cx * ay - ax * cy)
    + (cx * cx + cy * cy) * (ax * by - bx * ay)
}

// Whether a * b < c * d. Only points that are thousands of kilometers apart need the slow way.
fn is_product_less(a: i128, b: i128, c: i128, d: i128) -> Bool {
  claim result == (a * b < c * d)

  if a.checked_mul(b) is some(left) and c.checked_mul(d) is some(right) { return left < right }
  wide_product(a, b).compare(wide_product(c, d)) < 0
}

fn wide_product(a: i128, b: i128) -> big.Integer {
  big.Integer.from_i128(a).mul(big.Integer.from_i128(b))
}
