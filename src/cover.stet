// What it means for triangles to cover a pond. These terms are only for claims, and call none of
// the code that checks or edits a mesh.
import ./geometry { Point, area_of, following, is_simple, lies_on }
import ./mesh { Mesh, Side, keeps_spots }
import ./winding {
  Spot, corner, covers, crossing, simple_ring_winds_once, triangle_winds_once, winding,
}

part proofs/cover

pub spec fn point_at(points: [Point], id: Int) -> Point {
  points.get(id) else Point { x: 0, y: 0, z: 0 }
}

// The point where a side starts.
pub spec fn start_of(mesh: Mesh, side: Int) -> Point {
  point_at(mesh.points, if mesh.sides.get(side) is some(found) { found.from } else { -1 })
}

pub spec fn triangle_area(mesh: Mesh, triangle: Int) -> Int {
  area_of(
    start_of(mesh, 3 * triangle),
    start_of(mesh, 3 * triangle + 1),
    start_of(mesh, 3 * triangle + 2),
  )
}

pub spec fn triangle_covers(mesh: Mesh, triangle: Int, spot: Spot) -> Bool {
  covers(
    start_of(mesh, 3 * triangle),
    start_of(mesh, 3 * triangle + 1),
    start_of(mesh, 3 * triangle + 2),
    spot,
  )
}

// No triangle is flat or folded over.
pub spec fn is_counterclockwise(mesh: Mesh) -> Bool {
  every triangle in 0..mesh.sides.size / 3 { triangle_area(mesh, triangle) > 0 }
}

// The same, but perhaps for the triangles of these sides.
pub spec fn folds_only(mesh: Mesh, sides: [Int]) -> Bool {
  every triangle in 0..mesh.sides.size / 3 {
    triangle_area(mesh, triangle) > 0 or any side in sides { side / 3 == triangle }
  }
}

// Twice the triangles' total area.
pub spec fn total_area(mesh: Mesh) -> Int {
  range_list(0, mesh.sides.size / 3).sum(triangle => triangle_area(mesh, triangle))
}

// How many triangles are over a spot.
pub spec fn layers(mesh: Mesh, spot: Spot) -> Int {
  range_list(0, mesh.sides.size / 3).sum(triangle => Int(triangle_covers(mesh, triangle, spot)))
}

// Something that can be added up around a loop: twice the area inside it, or how many times it
// winds around a spot.
pub spec type Measure = area | turns(Spot)

pub spec fn along(measure: Measure, a: Point, b: Point) -> Int {
  opaque
  match measure {
    :area => a.x * b.y - b.x * a.y
    :turns(spot) => crossing(a, b, spot)
  }
}

pub spec fn along_rim(measure: Measure, points: [Point], side: Side) -> Int {
  if side.twin is none {
    along(measure, point_at(points, side.from), point_at(points, side.to))
  } else {
    0
  }
}

pub spec fn around_rim(mesh: Mesh, measure: Measure) -> Int {
  mesh.sides.sum(side => along_rim(measure, mesh.points, side))
}

// The pond is all that the rim goes around. This doesn't depend on the triangles inside it.
pub spec fn is_in_pond(mesh: Mesh, spot: Spot) -> Bool { around_rim(mesh, :turns(spot)) != 0 }

pub spec fn spot_of(point: Point) -> Spot { Spot { x: point.x, y: point.y, per: 1 } }

// A point is neither inside the rim nor on it.
pub spec fn is_outside(mesh: Mesh, point: Point) -> Bool {
  not is_in_pond(mesh, spot_of(point)) and every side in mesh.sides {
    side.twin is not none
      or not lies_on(point, point_at(mesh.points, side.from), point_at(mesh.points, side.to))
  }
}

// One triangle is over each spot of the pond, and none is over any other spot.
pub spec fn covers_pond_once(mesh: Mesh) -> Bool {
  every spot: Spot { layers(mesh, spot) == Int(is_in_pond(mesh, spot)) }
}

// The rim goes around the same spots, and so around the same area.
pub spec fn has_same_pond(before: Mesh, after: Mesh) -> Bool {
  every measure: Measure { around_rim(after, measure) == around_rim(before, measure) }
}

// The rim runs from a to p to b, where it ran straight from a to b.
pub spec fn has_bent_rim(before: Mesh, after: Mesh, a: Point, p: Point, b: Point) -> Bool {
  every measure: Measure {
    around_rim(after, measure)
      == around_rim(before, measure)
        + along(measure, a, p)
        + along(measure, p, b)
        - along(measure, a, b)
  }
}

// The corners of a side's triangle, starting with the side's own ends.
pub spec fn corners_at(mesh: Mesh, side: Int) -> (Point, Point, Point) {
  (first, place) = (side - side % 3, side % 3)
  (
    start_of(mesh, side),
    start_of(mesh, if place == 2 { first } else { side + 1 }),
    start_of(mesh, if place == 0 { first + 2 } else { side - 1 }),
  )
}

// Both halves would be counterclockwise, if a triangle were cut from its apex to p.
pub spec fn halves_are_sound(mesh: Mesh, side: Int, p: Point) -> Bool {
  (a, b, c) = corners_at(mesh, side)
  area_of(a, p, c) > 0 and area_of(p, b, c) > 0
}

// Whether a point is in a side's triangle, counting its edges.
pub spec fn holds(mesh: Mesh, side: Int, p: Point) -> Bool {
  (a, b, c) = corners_at(mesh, side)
  area_of(a, b, p) >= 0 and area_of(b, c, p) >= 0 and area_of(c, a, p) >= 0
}

pub spec fn is_strictly_inside(mesh: Mesh, side: Int, p: Point) -> Bool {
  (a, b, c) = corners_at(mesh, side)
  area_of(a, b, p) > 0 and area_of(b, c, p) > 0 and area_of(c, a, p) > 0
}

// A side of the rim stands for its own twin here.
pub spec fn twin_of(mesh: Mesh, side: Int) -> Int {
  if mesh.sides.get(side)?.twin is some(twin) { twin } else { side }
}

// The two triangles at an edge make a convex shape, so a flip would fold neither.
pub spec fn is_convex_at(mesh: Mesh, side: Int) -> Bool {
  halves_are_sound(mesh, side, corners_at(mesh, twin_of(mesh, side)).2)
}

// Some sides that have no twin, none of them twice, each starting where the one before it ends.
pub spec fn is_rim_loop(sides: [Side], rim: [Int]) -> Bool {
  (every side in rim { 0 <= side < sides.size and sides[side].twin is none })
    and (every at, side in rim { sides[rim[following(at, rim.size)]].from == sides[side].to })
    and has_no_repeat(rim)
}

pub spec fn has_no_repeat(ids: [Int]) -> Bool {
  every j in 0..ids.size {
    every i in 0..j { ids[i] != ids[j] }
  }
}

// Such a loop that's the whole of the rim.
pub spec fn is_rim(sides: [Side], rim: [Int]) -> Bool {
  is_rim_loop(sides, rim) and rim.size == sides.count(side => side.twin is none)
}

// The same sides, in any order.
pub spec fn lists_rim(sides: [Side], rim: [Int]) -> Bool {
  (every side in rim { 0 <= side < sides.size and sides[side].twin is none })
    and has_no_repeat(rim)
    and rim.size == sides.count(side => side.twin is none)
}

// Inner edges cancel out, so the triangles add up to what the rim goes around.
pub proof fn triangles_fill_rim(mesh: Mesh, spot: Spot) {
  claim total_area(mesh) == around_rim(mesh, :area)
  claim if is_counterclockwise(mesh) { layers(mesh, spot) == around_rim(mesh, :turns(spot)) }

  triangles_add_up(mesh, :area)
  triangles_add_up(mesh, :turns(spot))
  prove every triangle in 0..mesh.sides.size / 3 {
    around_triangle(mesh, :area, triangle) == triangle_area(mesh, triangle)
  }

  if is_counterclockwise(mesh) {
    prove every triangle in 0..mesh.sides.size / 3 {
      around_triangle(mesh, :turns(spot), triangle) == Int(triangle_covers(mesh, triangle, spot))
    } by {
      triangle_winds_once(
        start_of(mesh, 3 * triangle),
        start_of(mesh, 3 * triangle + 1),
        start_of(mesh, 3 * triangle + 2),
        spot,
      )
    }
  }
}

// So no two triangles need to be compared, if the rim is one loop that never meets itself.
pub proof fn simple_rim_is_covered_once(mesh: Mesh, rim: [Int], ring: [Point]) {
  require is_rim(mesh.sides, rim), rim.size >= 3, is_simple(ring), ring.size == rim.size
  require every at, side in rim { ring[at] == start_of(mesh, side) }
  claim if is_counterclockwise(mesh) { covers_pond_once(mesh) }

  if is_counterclockwise(mesh) {
    prove every spot: Spot { layers(mesh, spot) == Int(is_in_pond(mesh, spot)) } by {
      triangles_fill_rim(mesh, spot)
      rim_winds_as_ring(mesh, rim, ring, spot)
      simple_ring_winds_once(ring, spot)
    }
  }
}

// An edit that keeps the pond, and folds no triangle, leaves no gap and makes no overlap.
pub proof fn same_pond_same_cover(before: Mesh, after: Mesh) {
  require has_same_pond(before, after)
  claim total_area(after) == total_area(before)
  claim if is_counterclockwise(before) and covers_pond_once(before) and is_counterclockwise(after) {
    covers_pond_once(after)
  }

  triangles_fill_rim(before, Spot { x: 0, y: 0, per: 1 })
  triangles_fill_rim(after, Spot { x: 0, y: 0, per: 1 })
  if is_counterclockwise(before) and covers_pond_once(before) and is_counterclockwise(after) {
    prove every spot: Spot { layers(after, spot) == Int(is_in_pond(after, spot)) } by {
      triangles_fill_rim(before, spot)
      triangles_fill_rim(after, spot)
    }
  }
}

pub proof fn bend_adds_sliver(before: Mesh, after: Mesh, a: Point, p: Point, b: Point) {
  require has_bent_rim(before, after, a, p, b)
  claim total_area(after) == total_area(before) + area_of(a, p, b)

  triangles_fill_rim(before, Spot { x: 0, y: 0, per: 1 })
  triangles_fill_rim(after, Spot { x: 0, y: 0, per: 1 })
}
