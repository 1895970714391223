// Puts one measured point into a mesh.
import ./delaunay
import ./geometry { Point, crosses, turn }
import ./locate { locate }
import ./mesh { Mesh, PointId, SideId, sides_of }

type Placement = corner(PointId) | edge(SideId) | triangle(SideId) | outside

// Returns the point's number, or none if it's outside the pond. A spot that was measured before
// takes the new height. The search starts at `near`, which is left ready for a point close by.
pub fn insert(edit mesh: Mesh, point: Point, edit near: SideId) -> PointId? {
  placement = match locate(mesh, point, near) {
    :inside(side) => {
      near = side
      place_inside(mesh, point, side)
    }
    :outside(rim) => place_outside(mesh, point, rim)
  }

  (new_point, first_new_side) = (mesh.points.size, mesh.sides.size)
  var disturbed = List<SideId>()
  match placement {
    :outside => return none
    :corner(corner) => {
      mesh.set_height(corner, point.z)
      return corner
    }
    :edge(side) => {
      disturbed.extend(sides_of(side))
      if mesh.sides[side].twin is some(twin) { disturbed.extend(sides_of(twin)) }
      mesh.divide_edge(side, point)
    }
    :triangle(side) => {
      disturbed.extend(sides_of(side))
      mesh.split_triangle(side, point)
    }
  }

  for side in first_new_side..mesh.sides.size { disturbed.push(side) }
  delaunay.relax(edit mesh, disturbed)
  new_point
}

fn place_inside(mesh: Mesh, point: Point, triangle: SideId) -> Placement {
  for side in sides_of(triangle) {
    corner = mesh.sides[side].from
    if mesh.points[corner].spot() == point.spot() { return :corner(corner) }
  }

  for side in sides_of(triangle) {
    (a, b) = mesh.ends(side)
    if point.is_on(a, b) or can_bend_bank(mesh, side, point) { return :edge(side) }
  }

  :triangle(triangle)
}

fn place_outside(mesh: Mesh, point: Point, rim: [SideId]) -> Placement {
  for side in rim {
    if can_bend_bank(mesh, side, point)
        and not rim.any(other => is_in_way(mesh, other, side, point)) {
      return :edge(side)
    }
  }

  :outside
}

// Whether a side is a bank that's close enough to run through the point, and no triangle would
// fold.
fn can_bend_bank(mesh: Mesh, side: SideId, point: Point) -> Bool {
  (a, b) = mesh.ends(side)
  if not mesh.sides[side].is_bank or not point.is_along(a, b) { return false }
  if mesh.sides[side].twin is some(twin) and not has_sound_halves(mesh, twin, point) {
    return false
  }

  has_sound_halves(mesh, side, point)
}

fn has_sound_halves(mesh: Mesh, side: SideId, point: Point) -> Bool {
  (a, b, c) = mesh.corners(side)
  turn(a, point, c) > 0 and turn(point, b, c) > 0
}

// Whether bending `side` out to the point would make it meet another side of the rim.
fn is_in_way(mesh: Mesh, other: SideId, side: SideId, point: Point) -> Bool {
  (a, b) = mesh.ends(side)
  (c, d) = mesh.ends(other)
  (c != a and c != b and c.is_within(a, point, b))
    or crosses(c, d, a, point)
    or crosses(c, d, point, b)
}
