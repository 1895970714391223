// Exact geometry on whole millimeters. Everything here looks at the pond from above, so heights
// play no part.
import big

// 10,000 km holds any UTM coordinate, and 10 km any height on land.
pub type Coordinate = Int where -10_000_000_000 <= it <= 10_000_000_000
pub type Height = Int where -10_000_000 <= it <= 10_000_000

// x runs east, y north and z up.
pub data Point { x: Coordinate, y: Coordinate, z: Height }

// How far from a bank a point may be, in millimeters, and still be on it. Rounding can move both
// the point and the bank's ends.
const bank_tolerance = 2

pub fn Point.spot(self) -> (Int, Int) { (@x, @y) }

// Twice the area of the triangle abc. It's positive if c is to the left of the line from a to b,
// negative if it's to the right, and 0 if it's on that line.
pub fn turn(a: Point, b: Point, c: Point) -> i128 {
  i128(b.x - a.x) * (c.y - a.y) - i128(b.y - a.y) * (c.x - a.x)
}

// The dot product of the arrows from `corner` to a and to b.
pub fn dot(corner: Point, a: Point, b: Point) -> i128 {
  i128(a.x - corner.x) * (b.x - corner.x) + i128(a.y - corner.y) * (b.y - corner.y)
}

// Whether this is on the segment ab, counting its ends.
pub fn Point.is_on(self, a: Point, b: Point) -> Bool {
  turn(a, b, self) == 0 and dot(self, a, b) <= 0
}

// Whether this is on the segment ab, give or take the tolerance along x or along y.
pub fn Point.is_along(self, a: Point, b: Point) -> Bool {
  extent = max((b.x - a.x).abs(), (b.y - a.y).abs())
  dot(self, a, b) <= 0 and turn(a, b, self).abs() <= bank_tolerance * extent
}

// Whether this is in the counterclockwise triangle abc, counting its edges.
pub fn Point.is_within(self, a: Point, b: Point, c: Point) -> Bool {
  turn(a, b, self) >= 0 and turn(b, c, self) >= 0 and turn(c, a, self) >= 0
}

// Whether the segments ab and cd pass through each other. Touching doesn't count.
pub fn crosses(a: Point, b: Point, c: Point, d: Point) -> Bool {
  turn(a, b, c).sign() * turn(a, b, d).sign() < 0
    and turn(c, d, a).sign() * turn(c, d, b).sign() < 0
}

// Whether this is strictly inside the circle through the counterclockwise triangle abc.
pub fn Point.is_in_circle(self, a: Point, b: Point, c: Point) -> Bool {
  claim result == (circle_determinant(self, a, b, c) > 0)

  // The sine of the sum of the two angles that face ab, here and at c, is negative.
  is_product_less(turn(a, b, c), dot(self, a, b), turn(a, b, self), dot(c, a, b))
}

// The textbook form of that test.
spec fn circle_determinant(p: Point, a: Point, b: Point, c: Point) -> Int {
  (ax, ay, bx, by, cx, cy) = (a.x - p.x, a.y - p.y, b.x - p.x, b.y - p.y, c.x - p.x, c.y - p.y)
  (ax * ax + ay * ay) * (bx * cy - cx * by)
    + (bx * bx + by * by) * (cx * ay - ax * cy)
    + (cx * cx + cy * cy) * (ax * by - bx * ay)
}

// Whether a * b < c * d. Only points that are thousands of kilometers apart need the slow way.
fn is_product_less(a: i128, b: i128, c: i128, d: i128) -> Bool {
  claim result == (a * b < c * d)

  if a.checked_mul(b) is some(left) and c.checked_mul(d) is some(right) { return left < right }
  wide_product(a, b).compare(wide_product(c, d)) < 0
}

fn wide_product(a: i128, b: i128) -> big.Integer {
  big.Integer.from_i128(a).mul(big.Integer.from_i128(b))
}

// Finds two edges of a closed ring that meet anywhere but at a corner that they share. Edge i
// starts at corner i.
pub fn find_contact(ring: [Point]) -> (Int, Int)? {
  require ring.size >= 3

  var spans = List.filled_by(ring.size, edge => {
    (a, b) = (ring[edge], ring[(edge + 1) % ring.size])
    Span {
      edge,
      west: min(a.x, b.x),
      east: max(a.x, b.x),
      south: min(a.y, b.y),
      north: max(a.y, b.y),
    }
  })

  spans.sort_by_int(span => span.west)
  for at, span in spans {
    for other in spans[at + 1..] {
      if other.west > span.east { break }
      if other.south > span.north or other.north < span.south { continue }
      if runs_into(ring, span.edge, other.edge) or runs_into(ring, other.edge, span.edge) {
        return (min(span.edge, other.edge), max(span.edge, other.edge))
      }
    }
  }

  none
}

// The box around one edge of a ring.
data Span { edge: Int, west: Int, east: Int, south: Int, north: Int }

// Whether an edge crosses another, or starts on one that isn't the edge before it.
fn runs_into(ring: [Point], edge: Int, other: Int) -> Bool {
  after_other = (other + 1) % ring.size
  (a, b, c, d) = (ring[edge], ring[(edge + 1) % ring.size], ring[other], ring[after_other])
  crosses(a, b, c, d) or (edge != after_other and a.is_on(c, d))
}
