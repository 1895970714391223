// Follows the straight way from one point of a mesh to another. The points that are exactly on it
// divide it into legs.
import ./geometry { Point, lies_on, turn }
import ./mesh { Mesh, PointId, SideId, next, previous }

// Why a line can't get to one of its points.
pub table Obstacle | message: Str {
  outside          | "the point is outside the pond"
  leaves_pond      | "the bank would leave the pond on its way to this point"
  crosses_bank     | "the bank would cross another on its way here, so add a point where they meet"
}

// A leg runs along an edge, or else across triangles. The first side that it crosses runs from the
// way's right to its left.
pub type Leg = along(side: SideId, reached: PointId) | across(first: SideId)

// A side joins two points, and the second is on the way from the first to the target.
pub spec fn leads_toward(mesh: Mesh, side: Int, from: Int, to: Int, target: Point) -> Bool {
  mesh.sides.get(side) is some(edge)
    and ((edge.from == from and edge.to == to) or (edge.from == to and edge.to == from))
    and mesh.points.get(from) is some(here)
    and mesh.points.get(to) is some(there)
    and lies_on(there, here, target)
}

// The leg that leaves a point for the target. `spokes` has the sides that start at that point.
pub fn next_leg(mesh: Mesh, spokes: [SideId], target: Point) -> Leg {
  claim if succeeds and result is :along(side, reached) {
    side < mesh.sides.size and any spoke in spokes {
      spoke < mesh.sides.size and leads_toward(mesh, side, mesh.sides[spoke].from, reached, target)
    }
  }

  claim never fails :outside

  for spoke in spokes {
    (a, b, c) = mesh.corners(spoke)
    if b.is_on(a, target) { return :along(spoke, mesh.sides[spoke].to) }
    if c.is_on(a, target) {
      return :along(previous(spoke), mesh.sides[previous(spoke)].from)
    }

    if turn(a, target, b) < 0 < turn(a, target, c) { return :across(next(spoke)) }
  }

  fail Obstacle.leaves_pond
}
