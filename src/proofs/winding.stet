// Why a triangle, or any loop that never meets itself, winds at most once around a spot.
part of winding

pub proof fn product_sign(a: Int, b: Int) {
  claim (a * b > 0) == ((a > 0 and b > 0) or (a < 0 and b < 0))
  claim (a * b == 0) == (a == 0 or b == 0)
}

// A spot is the mean of a triangle's corners, each weighted by the offset from the side it faces.
pub proof fn weights_of_spot(a: Point, b: Point, c: Point, spot: Spot) {
  claim offset(b, c, spot) + offset(c, a, spot) + offset(a, b, spot) == area_of(a, b, c) * spot.per
  claim offset(b, c, spot) * (a.y * spot.per - spot.y)
      + offset(c, a, spot) * (b.y * spot.per - spot.y)
      + offset(a, b, spot) * (c.y * spot.per - spot.y)
    == 0
}

// ## A simple ring
// Cut the ring by a line from west to east. Edges that never cross keep their order along every cut
// that meets them both. So the winding just to the right of an edge is the same all along it, and
// it's also the same on both sides of a corner. It's therefore one number for the whole ring, and
// the westernmost edge shows that this is 0 or -1. Any spot is beside the nearest edge to its west.

// The cuts are tilted a little, so that no two corners are level.
const tilt = 40_000_000_000

spec fn rank(point: Point) -> Int { point.y * tilt + point.x }

// The cut between two whole millimeters of y.
spec fn cut_at(level: Int) -> Int { level * tilt + tilt / 2 }

spec fn bottom(ring: [Point], edge: Int) -> Point {
  (a, b) = (corner(ring, edge), corner(ring, edge + 1))
  if rank(a) < rank(b) { a } else { b }
}

spec fn top(ring: [Point], edge: Int) -> Point {
  (a, b) = (corner(ring, edge), corner(ring, edge + 1))
  if rank(a) < rank(b) { b } else { a }
}

// 1 if an edge goes down through a cut, -1 if it goes up through it, or else 0.
spec fn descent(ring: [Point], edge: Int, cut: Int) -> Int {
  Int(rank(corner(ring, edge)) > cut) - Int(rank(corner(ring, edge + 1)) > cut)
}

// Whether the rising segment cd is west of the rising segment ab, where both have begun.
spec fn starts_west(c: Point, d: Point, a: Point, b: Point) -> Bool {
  if rank(c) > rank(a) { return area_of(a, b, c) > 0 }
  if rank(c) < rank(a) { area_of(c, d, a) < 0 } else { area_of(a, b, d) > 0 }
}

// The same, where the first of them ends.
spec fn ends_west(c: Point, d: Point, a: Point, b: Point) -> Bool {
  if rank(d) < rank(b) { return area_of(a, b, d) > 0 }
  if rank(d) > rank(b) { area_of(c, d, b) < 0 } else { area_of(a, b, c) > 0 }
}

spec fn is_west(ring: [Point], other: Int, edge: Int) -> Bool {
  other != edge
    and starts_west(bottom(ring, other), top(ring, other), bottom(ring, edge), top(ring, edge))
}

// The winding just west of an edge, where a cut meets it.
spec fn west_of(ring: [Point], edge: Int, cut: Int) -> Int {
  range_list(0, ring.size).sum(other => share(ring, other, edge, cut))
}

spec fn share(ring: [Point], other: Int, edge: Int, cut: Int) -> Int {
  opaque
  if is_west(ring, other, edge) { descent(ring, other, cut) } else { 0 }
}

spec fn right_of(ring: [Point], edge: Int, cut: Int) -> Int {
  west_of(ring, edge, cut) + min(descent(ring, edge, cut), 0)
}

// Two rising segments that share some cut, and meet at most at one shared end.
spec fn are_side_by_side(c: Point, d: Point, a: Point, b: Point) -> Bool {
  max(rank(a), rank(c)) < min(rank(b), rank(d))
    and not cut_each_other(a, b, c, d)
    and (if rank(a) < rank(c) { area_of(a, b, c) != 0 })
    and (if rank(c) < rank(a) { area_of(c, d, a) != 0 })
    and (if rank(d) < rank(b) { area_of(a, b, d) != 0 })
    and (if rank(b) < rank(d) { area_of(c, d, b) != 0 })
    and (rank(a) != rank(c) or rank(b) != rank(d))
}

proof fn order_is_kept(c: Point, d: Point, a: Point, b: Point) {
  require are_side_by_side(c, d, a, b)
  claim starts_west(c, d, a, b) == ends_west(c, d, a, b)
  claim starts_west(c, d, a, b) != starts_west(a, b, c, d)

  (wa, wb, wc, wd) = (area_of(c, d, b), -area_of(c, d, a), -area_of(a, b, d), area_of(a, b, c))
  weight_signs(wa, wb, wc, wd, rank(a), rank(b), rank(c), rank(d))
  weight_signs(wc, wd, wa, wb, rank(c), rank(d), rank(a), rank(b))
}

proof fn weight_signs(wa: Int, wb: Int, wc: Int, wd: Int, a: Int, b: Int, c: Int, d: Int) {
  require wa + wb == wc + wd, wa * a + wb * b == wc * c + wd * d, max(a, c) < min(b, d)
  claim if a <= c and ((wd > 0 and (if d <= b { wc } else { wa }) > 0)) {
    wa > 0 and wb > 0 and wc > 0
  }

  claim if a <= c and ((wd < 0 and (if d <= b { wc } else { wa }) < 0)) {
    wa < 0 and wb < 0 and wc < 0
  }
}

proof fn corners_differ(ring: [Point], one: Int, other: Int) {
  require ring.size >= 3, is_simple(ring), 0 <= one < ring.size, 0 <= other < ring.size
  claim one == other or rank(ring[one]) != rank(ring[other])
}

proof fn on_line_between(p: Point, a: Point, b: Point) {
  claim area_of(b, a, p) == -area_of(a, b, p)
  claim if area_of(a, b, p) == 0 and min(rank(a), rank(b)) < rank(p) < max(rank(a), rank(b)) {
    lies_on(p, a, b)
  }

  product_sign(a.x - p.x, b.y - p.y)
}

// A corner that's level with part of an edge is to one side of it.
proof fn corner_is_beside(ring: [Point], at: Int, edge: Int) {
  require is_simple(ring), 0 <= at < ring.size, 0 <= edge < ring.size
  claim if rank(bottom(ring, edge)) < rank(ring[at]) < rank(top(ring, edge)) {
    area_of(bottom(ring, edge), top(ring, edge), ring[at]) != 0
  }

  on_line_between(ring[at], corner(ring, edge), corner(ring, edge + 1))
}

proof fn edges_keep_order(ring: [Point], other: Int, edge: Int, cut: Int) {
  require ring.size >= 3, is_simple(ring), 0 <= other < ring.size, 0 <= edge < ring.size
  require other != edge, descent(ring, other, cut) != 0, descent(ring, edge, cut) != 0
  claim are_side_by_side(bottom(ring, other), top(ring, other), bottom(ring, edge), top(ring, edge))
  claim is_west(ring, other, edge) != is_west(ring, edge, other)
  claim is_west(ring, other, edge)
    == ends_west(bottom(ring, other), top(ring, other), bottom(ring, edge), top(ring, edge))

  (edge_end, other_end) = (following(edge, ring.size), following(other, ring.size))
  (a, b, c, d) = (ring[edge], ring[edge_end], ring[other], ring[other_end])
  prove corner(ring, edge) == a and corner(ring, edge + 1) == b
  prove corner(ring, other) == c and corner(ring, other + 1) == d
  prove stays_clear(ring, edge, other)
  prove area_of(b, a, c) == -area_of(a, b, c) and area_of(b, a, d) == -area_of(a, b, d)
  prove area_of(d, c, a) == -area_of(c, d, a) and area_of(d, c, b) == -area_of(c, d, b)
  prove not cut_each_other(
    bottom(ring, edge),
    top(ring, edge),
    bottom(ring, other),
    top(ring, other),
  )
  corners_differ(ring, edge_end, other)
  corner_is_beside(ring, other, edge)
  corner_is_beside(ring, other_end, edge)
  corner_is_beside(ring, edge, other)
  corner_is_beside(ring, edge_end, other)
  order_is_kept(bottom(ring, other), top(ring, other), bottom(ring, edge), top(ring, edge))
}

// 1 for a corner that's between two cuts, and west of an edge.
spec fn swept(ring: [Point], at: Int, edge: Int, low: Int, high: Int) -> Int {
  point = corner(ring, at)
  Int(low < rank(point) <= high and area_of(bottom(ring, edge), top(ring, edge), point) > 0)
}

// Between two cuts, each corner that's west of the edge starts one edge and ends another.
proof fn same_along_edge(ring: [Point], edge: Int, low: Int, high: Int) {
  require ring.size >= 3, is_simple(ring), 0 <= edge < ring.size, low <= high
  require descent(ring, edge, low) != 0, descent(ring, edge, high) != 0
  claim west_of(ring, edge, low) == west_of(ring, edge, high)

  prove every other in 0..ring.size {
    share(ring, other, edge, low) - share(ring, other, edge, high)
      == swept(ring, other, edge, low, high) - swept(ring, other + 1, edge, low, high)
  } by {
    share_moves(ring, other, edge, low, high)
  }

  prove every count in 0..=ring.size {
    range_list(0, count).sum(other => share(ring, other, edge, low))
        - range_list(0, count).sum(other => share(ring, other, edge, high))
      == swept(ring, 0, edge, low, high) - swept(ring, count, edge, low, high)
  }
}

proof fn share_moves(ring: [Point], other: Int, edge: Int, low: Int, high: Int) {
  require ring.size >= 3, is_simple(ring), 0 <= other < ring.size, 0 <= edge < ring.size
  require low <= high, descent(ring, edge, low) != 0, descent(ring, edge, high) != 0
  claim share(ring, other, edge, low) - share(ring, other, edge, high)
    == swept(ring, other, edge, low, high) - swept(ring, other + 1, edge, low, high)

  corners_differ(ring, other, following(other, ring.size))
  (c, d) = (bottom(ring, other), top(ring, other))
  if low < rank(c) <= high {
    edges_keep_order(ring, other, edge, rank(c))
  } else if low < rank(d) <= high {
    edges_keep_order(ring, other, edge, rank(d) - 1)
  }
}

// The cut that meets an edge just next to one of its ends.
spec fn cut_by(end: Point, far_end: Point) -> Int {
  if rank(far_end) > rank(end) { rank(end) } else { rank(end) - 1 }
}

proof fn same_at_corner(ring: [Point], edge: Int, arriving: Int, leaving: Int) {
  require ring.size >= 3, is_simple(ring), 0 <= edge, edge + 1 < ring.size
  require arriving == cut_by(corner(ring, edge + 1), corner(ring, edge))
  require leaving == cut_by(corner(ring, edge + 1), corner(ring, edge + 2))
  claim descent(ring, edge, arriving) != 0 and descent(ring, edge + 1, leaving) != 0
  claim right_of(ring, edge, arriving) == right_of(ring, edge + 1, leaving)

  corners_differ(ring, edge, edge + 1)
  corners_differ(ring, edge + 1, following(edge + 1, ring.size))
  prove every other in 0..ring.size {
    if other != edge and other != edge + 1 {
      share(ring, other, edge, arriving) == share(ring, other, edge + 1, leaving)
    }
  } by {
    share_turns(ring, other, edge, arriving, leaving)
  }

  prove every count in 0..=ring.size {
    range_list(0, count).sum(other => share(ring, other, edge, arriving))
        - range_list(0, count).sum(other => share(ring, other, edge + 1, leaving))
      == (if count > edge + 1 { share(ring, edge + 1, edge, arriving) } else { 0 })
        - (if count > edge { share(ring, edge, edge + 1, leaving) } else { 0 })
  }

  if arriving == leaving { edges_keep_order(ring, edge, edge + 1, leaving) }
}

proof fn share_turns(ring: [Point], other: Int, edge: Int, arriving: Int, leaving: Int) {
  require ring.size >= 3, is_simple(ring), 0 <= edge, edge + 1 < ring.size
  require 0 <= other < ring.size, other != edge, other != edge + 1
  require arriving == cut_by(corner(ring, edge + 1), corner(ring, edge))
  require leaving == cut_by(corner(ring, edge + 1), corner(ring, edge + 2))
  require descent(ring, edge, arriving) != 0, descent(ring, edge + 1, leaving) != 0
  claim share(ring, other, edge, arriving) == share(ring, other, edge + 1, leaving)

  corners_differ(ring, other, edge + 1)
  corners_differ(ring, following(other, ring.size), edge + 1)
  if descent(ring, other, arriving) != 0 {
    edges_keep_order(ring, other, edge, arriving)
    edges_keep_order(ring, other, edge + 1, leaving)
    is_east = area_of(bottom(ring, other), top(ring, other), corner(ring, edge + 1)) < 0
    prove is_west(ring, other, edge) == is_east
    prove is_west(ring, other, edge + 1) == is_east
  }
}

proof fn same_all_around(ring: [Point], edge: Int, cut: Int) {
  require ring.size >= 3, is_simple(ring), 0 <= edge < ring.size, descent(ring, edge, cut) != 0
  claim right_of(ring, edge, cut) == right_of(ring, 0, cut_by(corner(ring, 0), corner(ring, 1)))
  decreases edge

  start = cut_by(corner(ring, edge), corner(ring, edge + 1))
  same_along_edge(ring, edge, min(start, cut), max(start, cut))
  if edge > 0 {
    arriving = cut_by(corner(ring, edge), corner(ring, edge - 1))
    same_at_corner(ring, edge - 1, arriving, start)
    same_all_around(ring, edge - 1, arriving)
  }
}

// ## The edges that pass west of a spot

spec fn passes_west(ring: [Point], edge: Int, spot: Spot) -> Bool {
  0 <= edge < ring.size and crossing(corner(ring, edge), corner(ring, edge + 1), spot) != 0
}

// Where the line ab is at y / per, as an x times `per` and the line's rise.
spec fn intercept(a: Point, b: Point, y: Int, per: Int) -> Int {
  opaque
  a.x * per * (b.y - a.y) + (b.x - a.x) * (y - a.y * per)
}

// This is positive if cd is west of ab at y / per.
spec fn gap(c: Point, d: Point, a: Point, b: Point, y: Int, per: Int) -> Int {
  intercept(a, b, y, per) * (d.y - c.y) - intercept(c, d, y, per) * (b.y - a.y)
}

// The gap between two edges, half way through the millimeter of y that a spot is in.
spec fn middle_gap(ring: [Point], other: Int, edge: Int, spot: Spot) -> Int {
  y = 2 * spot.y.floor_div(spot.per) + 1
  gap(bottom(ring, other), top(ring, other), bottom(ring, edge), top(ring, edge), y, 2)
}

proof fn gap_keeps_sign(c: Point, d: Point, a: Point, b: Point, y: Int, per: Int) {
  require starts_west(c, d, a, b), ends_west(c, d, a, b), are_side_by_side(c, d, a, b)
  require per > 0, max(a.y, c.y) * per <= y < min(b.y, d.y) * per
  claim gap(c, d, a, b, y, per) >= 0
  claim if max(a.y, c.y) * per < y { gap(c, d, a, b, y, per) > 0 }

  (low, high) = (max(a.y, c.y), min(b.y, d.y))
  prove low < high
  prove gap(c, d, a, b, c.y, 1) == area_of(a, b, c) * (d.y - c.y)
  prove gap(c, d, a, b, d.y, 1) == area_of(a, b, d) * (d.y - c.y)
  prove gap(c, d, a, b, a.y, 1) == -area_of(c, d, a) * (b.y - a.y)
  prove gap(c, d, a, b, b.y, 1) == -area_of(c, d, b) * (b.y - a.y)
  prove if a.x == c.x and a.y == c.y { area_of(a, b, c) == 0 }
  prove if b.x == d.x and b.y == d.y { area_of(a, b, d) == 0 }
  (first, last) = (gap(c, d, a, b, low, 1), gap(c, d, a, b, high, 1))
  prove first >= 0 and last >= 0 and first + last > 0
  gap_is_linear(c, d, a, b, y, per, low, high)
}

proof fn gap_is_linear(
  c: Point,
  d: Point,
  a: Point,
  b: Point,
  y: Int,
  per: Int,
  low: Int,
  high: Int,
) {
  claim gap(c, d, a, b, y, per) * (high - low)
    == gap(c, d, a, b, low, 1) * (high * per - y) + gap(c, d, a, b, high, 1) * (y - low * per)
}

proof fn crossing_of_edge(ring: [Point], edge: Int, spot: Spot, level: Int) {
  require level == spot.y.floor_div(spot.per)
  claim (descent(ring, edge, cut_at(level)) != 0)
    == (bottom(ring, edge).y <= level < top(ring, edge).y)
  claim crossing(corner(ring, edge), corner(ring, edge + 1), spot)
    == if offset(bottom(ring, edge), top(ring, edge), spot) < 0 {
      descent(ring, edge, cut_at(level))
    } else {
      0
    }

  (a, b) = (corner(ring, edge), corner(ring, edge + 1))
  north_of_level(a, spot)
  north_of_level(b, spot)
}

proof fn north_of_level(point: Point, spot: Spot) {
  claim is_north(point, spot) == (point.y > spot.y.floor_div(spot.per))
  claim is_north(point, spot) == (rank(point) > cut_at(spot.y.floor_div(spot.per)))
}

// Whatever is west of an edge that passes west of a spot does so too.
proof fn farther_west(ring: [Point], other: Int, edge: Int, spot: Spot) {
  require ring.size >= 3, is_simple(ring), 0 <= other < ring.size, passes_west(ring, edge, spot)
  require descent(ring, other, cut_at(spot.y.floor_div(spot.per))) != 0, is_west(ring, other, edge)
  claim passes_west(ring, other, spot) and middle_gap(ring, other, edge, spot) > 0

  level = spot.y.floor_div(spot.per)
  crossing_of_edge(ring, edge, spot, level)
  crossing_of_edge(ring, other, spot, level)
  edges_keep_order(ring, other, edge, cut_at(level))
  (c, d, a, b) = (bottom(ring, other), top(ring, other), bottom(ring, edge), top(ring, edge))
  gap_keeps_sign(c, d, a, b, 2 * level + 1, 2)
  north_of_level(if a.y < c.y { c } else { a }, spot)
  north_of_level(if b.y < d.y { b } else { d }, spot)
  gap_keeps_sign(c, d, a, b, spot.y, spot.per)
  gap_by_offsets(c, d, a, b, spot)
  product_sign(offset(a, b, spot), d.y - c.y)
}

proof fn gap_by_offsets(c: Point, d: Point, a: Point, b: Point, spot: Spot) {
  claim gap(c, d, a, b, spot.y, spot.per)
    == offset(a, b, spot) * (d.y - c.y) - offset(c, d, spot) * (b.y - a.y)
}

// Of `first` and the edges before `count` that pass west of a spot, the one that's farthest east if
// `way` is 1, or farthest west if it's -1.
spec fn outermost(ring: [Point], spot: Spot, way: Int, first: Int, count: Int) -> Int {
  decreases count

  if count <= 0 { return first }
  best = outermost(ring, spot, way, first, count - 1)
  if passes_west(ring, count - 1, spot) and is_past(ring, count - 1, best, spot, way) {
    count - 1
  } else {
    best
  }
}

spec fn is_past(ring: [Point], one: Int, other: Int, spot: Spot, way: Int) -> Bool {
  opaque
  if way > 0 {
    middle_gap(ring, other, one, spot) > 0
  } else {
    middle_gap(ring, one, other, spot) > 0
  }
}

spec fn is_outermost(ring: [Point], spot: Spot, way: Int, best: Int, count: Int) -> Bool {
  passes_west(ring, best, spot) and every edge in 0..count {
    not (passes_west(ring, edge, spot) and is_past(ring, edge, best, spot, way))
  }
}

proof fn finds_outermost(ring: [Point], spot: Spot, way: Int, first: Int, count: Int) {
  require passes_west(ring, first, spot), count >= 0
  claim is_outermost(ring, spot, way, outermost(ring, spot, way, first, count), count)
  decreases count

  if count > 0 {
    finds_outermost(ring, spot, way, first, count - 1)
    best = outermost(ring, spot, way, first, count - 1)
    if passes_west(ring, count - 1, spot) and is_past(ring, count - 1, best, spot, way) {
      prove every edge in 0..count - 1 {
        if passes_west(ring, edge, spot) and is_past(ring, edge, count - 1, spot, way) {
          is_past(ring, edge, best, spot, way)
        }
      } by {
        // An edge that's past the new best one would be past the old one too.
        if way > 0 {
          gaps_add(ring, best, count - 1, edge, spot)
        } else {
          gaps_add(ring, edge, count - 1, best, spot)
        }
      }
    }
  }
}

proof fn gaps_add(ring: [Point], west: Int, middle: Int, east: Int, spot: Spot) {
  require passes_west(ring, west, spot),
    passes_west(ring, middle, spot),
    passes_west(ring, east, spot)
  claim if middle_gap(ring, west, middle, spot) > 0 and middle_gap(ring, middle, east, spot) > 0 {
    middle_gap(ring, west, east, spot) > 0
  }

  level = spot.y.floor_div(spot.per)
  fractions_in_order(
    intercept(bottom(ring, west), top(ring, west), 2 * level + 1, 2),
    top(ring, west).y - bottom(ring, west).y,
    intercept(bottom(ring, middle), top(ring, middle), 2 * level + 1, 2),
    top(ring, middle).y - bottom(ring, middle).y,
    intercept(bottom(ring, east), top(ring, east), 2 * level + 1, 2),
    top(ring, east).y - bottom(ring, east).y,
  )
}

proof fn fractions_in_order(a: Int, a_per: Int, b: Int, b_per: Int, c: Int, c_per: Int) {
  require a_per > 0, b_per > 0, c_per > 0
  claim if b * a_per - a * b_per > 0 and c * b_per - b * c_per > 0 { c * a_per - a * c_per > 0 }
}

proof fn beside_nearest(ring: [Point], spot: Spot, edge: Int, cut: Int) {
  require ring.size >= 3, is_simple(ring), is_outermost(ring, spot, 1, edge, ring.size)
  require cut == cut_at(spot.y.floor_div(spot.per))
  claim descent(ring, edge, cut) != 0
  claim winding(ring, spot) == west_of(ring, edge, cut) + descent(ring, edge, cut)

  crossing_of_edge(ring, edge, spot, spot.y.floor_div(spot.per))
  prove every other in 0..ring.size {
    if other != edge {
      crossing(corner(ring, other), corner(ring, other + 1), spot) == share(ring, other, edge, cut)
    }
  } by {
    crossing_of_edge(ring, other, spot, spot.y.floor_div(spot.per))
    if descent(ring, other, cut) != 0 {
      edges_keep_order(ring, other, edge, cut)
      if is_west(ring, other, edge) { farther_west(ring, other, edge, spot) }
    }
  }

  sum_differs_at(
    range_list(0, ring.size),
    edge,
    other => crossing(corner(ring, other), corner(ring, other + 1), spot),
    other => share(ring, other, edge, cut),
  )
}

proof fn beyond_farthest(ring: [Point], spot: Spot, edge: Int, cut: Int) {
  require ring.size >= 3, is_simple(ring), is_outermost(ring, spot, -1, edge, ring.size)
  require cut == cut_at(spot.y.floor_div(spot.per))
  claim descent(ring, edge, cut) != 0 and west_of(ring, edge, cut) == 0

  crossing_of_edge(ring, edge, spot, spot.y.floor_div(spot.per))
  prove every other in 0..ring.size { share(ring, other, edge, cut) == 0 } by {
    if descent(ring, other, cut) != 0 and is_west(ring, other, edge) {
      farther_west(ring, other, edge, spot)
    }
  }
}
