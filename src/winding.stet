// Terms for claims about every spot of a pond, however fine, and about the loops that enclose it.
import ./geometry { Point, area_of, cut_each_other, following, is_simple, lies_on, stays_clear }

part proofs/winding

// The spot at (x / per, y / per), which needn't be a whole millimeter. To settle ties, it counts as
// being a hair west of there, and a far thinner hair north. So it's never on a line or at a corner.
pub spec data Spot { x: Int, y: Int, per: Int } where per > 0

// `per` times what `area_of` would give for the spot.
pub spec fn offset(a: Point, b: Point, spot: Spot) -> Int {
  opaque
  (b.x - a.x) * (spot.y - a.y * spot.per) - (b.y - a.y) * (spot.x - a.x * spot.per)
}

pub spec fn is_left(a: Point, b: Point, spot: Spot) -> Bool {
  offset(a, b, spot) > 0 or (offset(a, b, spot) == 0 and (b.y > a.y or (b.y == a.y and b.x > a.x)))
}

// Whether a spot is in the counterclockwise triangle abc.
pub spec fn covers(a: Point, b: Point, c: Point, spot: Spot) -> Bool {
  is_left(a, b, spot) and is_left(b, c, spot) and is_left(c, a, spot)
}

pub spec fn is_north(point: Point, spot: Spot) -> Bool { point.y * spot.per > spot.y }

// 1 if the edge ab passes due west of the spot going south, -1 if it does so going north, or
// else 0.
pub spec fn crossing(a: Point, b: Point, spot: Spot) -> Int {
  opaque
  if is_north(a, spot) == is_north(b, spot) { return 0 }
  if is_north(a, spot) { Int(offset(a, b, spot) > 0) } else { -Int(offset(a, b, spot) < 0) }
}

// How many times a closed ring goes counterclockwise around a spot.
pub spec fn winding(ring: [Point], spot: Spot) -> Int {
  range_list(0, ring.size).sum(edge => crossing(corner(ring, edge), corner(ring, edge + 1), spot))
}

// The position just past a ring's end is its start.
pub spec fn corner(ring: [Point], at: Int) -> Point {
  ring.get(at) else ring.first() else Point { x: 0, y: 0, z: 0 }
}

// A triangle's sides wind once around each spot that it covers, and not around any other.
pub proof fn triangle_winds_once(a: Point, b: Point, c: Point, spot: Spot) {
  require area_of(a, b, c) > 0
  claim crossing(a, b, spot) + crossing(b, c, spot) + crossing(c, a, spot)
    == Int(covers(a, b, c, spot))

  weights_of_spot(a, b, c, spot)
  prove area_of(a, b, c) * spot.per > 0
  per = spot.per
  (ay, by, cy) = (a.y * per - spot.y, b.y * per - spot.y, c.y * per - spot.y)
  prove (a.y < b.y) == (ay < by) and (b.y < c.y) == (by < cy) and (c.y < a.y) == (cy < ay)
  prove (a.y > b.y) == (ay > by) and (b.y > c.y) == (by > cy) and (c.y > a.y) == (cy > ay)
  product_sign(offset(b, c, spot), ay)
  product_sign(offset(c, a, spot), by)
  product_sign(offset(a, b, spot), cy)
}

// A loop that never meets itself goes around a spot once at most. This is the part of the Jordan
// curve theorem that rules out an overlap.
pub proof fn simple_ring_winds_once(ring: [Point], spot: Spot) {
  require ring.size >= 3, is_simple(ring)
  claim -1 <= winding(ring, spot) <= 1

  if range_list(0, ring.size).first_where(edge => passes_west(ring, edge, spot))
      is some(some_edge) {
    cut = cut_at(spot.y.floor_div(spot.per))
    finds_outermost(ring, spot, 1, some_edge, ring.size)
    nearest = outermost(ring, spot, 1, some_edge, ring.size)
    farthest = outermost(ring, spot, -1, some_edge, ring.size)
    beside_nearest(ring, spot, nearest, cut)
    beyond_farthest(ring, spot, farthest, cut)
    same_all_around(ring, nearest, cut)
    same_all_around(ring, farthest, cut)
  }
}
