// What it means for triangles to cover a pond. These terms are only for claims, and call none of
// the code that checks or edits a mesh.
import ./geometry { Point, area_of, following, is_simple }
import ./mesh { Mesh, Side, SideId }
import ./winding {
  Spot, corner, covers, crossing, offset, simple_ring_winds_once, triangle_winds_once, winding,
}

part proofs/cover

pub spec fn point_at(points: [Point], id: Int) -> Point {
  points.get(id) else Point { x: 0, y: 0, z: 0 }
}

// The point where a side starts.
pub spec fn start_of(mesh: Mesh, side: Int) -> Point {
  point_at(mesh.points, if mesh.sides.get(side) is some(found) { found.from } else { -1 })
}

pub spec fn triangle_area(mesh: Mesh, triangle: Int) -> Int {
  area_of(
    start_of(mesh, 3 * triangle),
    start_of(mesh, 3 * triangle + 1),
    start_of(mesh, 3 * triangle + 2),
  )
}

pub spec fn triangle_covers(mesh: Mesh, triangle: Int, spot: Spot) -> Bool {
  covers(
    start_of(mesh, 3 * triangle),
    start_of(mesh, 3 * triangle + 1),
    start_of(mesh, 3 * triangle + 2),
    spot,
  )
}

// No triangle is flat or folded over.
pub spec fn is_counterclockwise(mesh: Mesh) -> Bool {
  every triangle in 0..mesh.sides.size / 3 { triangle_area(mesh, triangle) > 0 }
}

// Twice the triangles' total area.
pub spec fn total_area(mesh: Mesh) -> Int {
  range_list(0, mesh.sides.size / 3).sum(triangle => triangle_area(mesh, triangle))
}

// How many triangles are over a spot.
pub spec fn layers(mesh: Mesh, spot: Spot) -> Int {
  range_list(0, mesh.sides.size / 3).sum(triangle => Int(triangle_covers(mesh, triangle, spot)))
}

// Something that can be added up around a loop: twice the area inside it, or how many times it
// winds around a spot.
pub spec type Measure = area | turns(Spot)

pub spec fn along(measure: Measure, a: Point, b: Point) -> Int {
  opaque
  match measure {
    :area => a.x * b.y - b.x * a.y
    :turns(spot) => crossing(a, b, spot)
  }
}

pub spec fn along_rim(measure: Measure, points: [Point], side: Side) -> Int {
  if side.twin is none {
    along(measure, point_at(points, side.from), point_at(points, side.to))
  } else {
    0
  }
}

pub spec fn around_rim(mesh: Mesh, measure: Measure) -> Int {
  mesh.sides.sum(side => along_rim(measure, mesh.points, side))
}

// The pond is all that the rim goes around. This doesn't depend on the triangles inside it.
pub spec fn is_in_pond(mesh: Mesh, spot: Spot) -> Bool { around_rim(mesh, :turns(spot)) != 0 }

// One triangle is over each spot of the pond, and none is over any other spot.
pub spec fn covers_pond_once(mesh: Mesh) -> Bool {
  every spot: Spot { layers(mesh, spot) == Int(is_in_pond(mesh, spot)) }
}

// Some sides that have no twin, none of them twice, each starting where the one before it ends.
pub spec fn is_rim_loop(sides: [Side], rim: [SideId]) -> Bool {
  (every side in rim { side < sides.size and sides[side].twin is none })
    and (every at, side in rim { sides[rim[following(at, rim.size)]].from == sides[side].to })
    and has_no_repeat(rim)
}

pub spec fn has_no_repeat(ids: [SideId]) -> Bool {
  every j in 0..ids.size {
    every i in 0..j { ids[i] != ids[j] }
  }
}

// Such a loop that's the whole of the rim.
pub spec fn is_rim(sides: [Side], rim: [SideId]) -> Bool {
  is_rim_loop(sides, rim) and rim.size == sides.count(side => side.twin is none)
}

// Inner edges cancel out, so the triangles add up to what the rim goes around.
pub proof fn triangles_fill_rim(mesh: Mesh, spot: Spot) {
  claim total_area(mesh) == around_rim(mesh, :area)
  claim if is_counterclockwise(mesh) { layers(mesh, spot) == around_rim(mesh, :turns(spot)) }

  triangles_add_up(mesh, :area)
  triangles_add_up(mesh, :turns(spot))
  prove every triangle in 0..mesh.sides.size / 3 {
    around_triangle(mesh, :area, triangle) == triangle_area(mesh, triangle)
  }

  if is_counterclockwise(mesh) {
    prove every triangle in 0..mesh.sides.size / 3 {
      around_triangle(mesh, :turns(spot), triangle) == Int(triangle_covers(mesh, triangle, spot))
    } by {
      triangle_winds_once(
        start_of(mesh, 3 * triangle),
        start_of(mesh, 3 * triangle + 1),
        start_of(mesh, 3 * triangle + 2),
        spot,
      )
    }
  }
}

// So no two triangles need to be compared, if the rim is one loop that never meets itself.
pub proof fn simple_rim_is_covered_once(mesh: Mesh, rim: [SideId], ring: [Point]) {
  require is_rim(mesh.sides, rim), rim.size >= 3, is_simple(ring), ring.size == rim.size
  require every at, side in rim { ring[at] == start_of(mesh, side) }
  claim if is_counterclockwise(mesh) { covers_pond_once(mesh) }

  if is_counterclockwise(mesh) {
    prove every spot: Spot { layers(mesh, spot) == Int(is_in_pond(mesh, spot)) } by {
      triangles_fill_rim(mesh, spot)
      rim_winds_as_ring(mesh, rim, ring, spot)
      simple_ring_winds_once(ring, spot)
      prove layers(mesh, spot) >= 0
    }
  }
}
