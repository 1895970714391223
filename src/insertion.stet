// Puts one measured point into a mesh.
import ./delaunay
import ./geometry { Point, crosses, dot, turn }
import ./locate { Locator }
import ./mesh { Mesh, PointId, SideId, next, sides_of }

type Placement = corner(PointId) | edge(SideId) | triangle(SideId) | beside_rim(SideId) | outside

// Returns the point's number, or none if it's outside the pond. A spot that was measured before
// takes the new height.
pub fn insert(edit mesh: Mesh, point: Point, edit locator: Locator) -> PointId? {
  claim if result is some(id) { mesh.points.get(id) == point } else { mesh == old mesh }
  claim every id, other in old mesh.points {
    if result == id { other.spot() == point.spot() } else { mesh.points.get(id) == other }
  }

  placement = match locator.find(mesh, point) {
    :inside(side) => place_inside(mesh, point, side)
    :outside(rim) => place_outside(mesh, point, rim)
  }

  (new_point, first_new_side) = (mesh.points.size, mesh.sides.size)
  var disturbed = List<SideId>()
  match placement {
    :outside => return none
    :corner(corner) => {
      mesh.set_height(corner, point.z)
      return corner
    }
    :edge(side) => {
      disturbed.extend(sides_of(side))
      if mesh.sides[side].twin is some(twin) { disturbed.extend(sides_of(twin)) }
      mesh.divide_edge(side, point)
    }
    :triangle(side) => {
      disturbed.extend(sides_of(side))
      mesh.split_triangle(side, point)
    }
    :beside_rim(side) => {
      disturbed.extend(sides_of(side))
      add_rim_triangle(edit mesh, side, point)
    }
  }

  for side in first_new_side..mesh.sides.size { disturbed.push(side) }
  delaunay.relax(edit mesh, disturbed)
  new_point
}

fn place_inside(mesh: Mesh, point: Point, triangle: SideId) -> Placement {
  for side in sides_of(triangle) {
    corner = mesh.sides[side].from
    if mesh.points[corner].spot() == point.spot() { return :corner(corner) }
  }

  for side in sides_of(triangle) {
    (a, b) = mesh.ends(side)
    if point.is_on(a, b) or can_bend_bank(mesh, side, point) { return :edge(side) }
  }

  :triangle(triangle)
}

fn place_outside(mesh: Mesh, point: Point, rim: [SideId]) -> Placement {
  var candidates = List<(i128, SideId)>()
  for side in rim {
    (a, b) = mesh.ends(side)
    if turn(a, b, point) < 0 and is_on_bank(mesh, side, point) {
      candidates.push((dot(point, a, b), side))
    }
  }

  // The dot product is least for the side that the point is abreast of.
  for (_, side) in candidates.sorted() {
    if not rim.any(other => is_in_way(mesh, other, side, point)) { return :beside_rim(side) }
  }

  :outside
}

// Dividing the side could fold one half of its triangle. The flip makes that triangle whole again,
// with a new one between it and the point.
fn add_rim_triangle(edit mesh: Mesh, side: SideId, point: Point) {
  mesh.divide_edge(side, point)
  mesh.flip(next(side))
}

// This goes by the bank as it was first marked, or many small bends could move it far.
fn is_on_bank(mesh: Mesh, side: SideId, point: Point) -> Bool {
  bank = mesh.banks[mesh.sides[side].bank else return false]
  point.is_along(mesh.points[bank.start], mesh.points[bank.end])
}

// Whether a side is a bank edge that can run through the point without folding a triangle.
fn can_bend_bank(mesh: Mesh, side: SideId, point: Point) -> Bool {
  is_on_bank(mesh, side, point)
    and has_sound_halves(mesh, side, point)
    and (mesh.sides[side].twin.map(twin => has_sound_halves(mesh, twin, point)) else true)
}

fn has_sound_halves(mesh: Mesh, side: SideId, point: Point) -> Bool {
  (a, b, c) = mesh.corners(side)
  turn(a, point, c) > 0 and turn(point, b, c) > 0
}

// Whether bending `side` out to the point would make it meet another side of the rim.
fn is_in_way(mesh: Mesh, other: SideId, side: SideId, point: Point) -> Bool {
  (a, b) = mesh.ends(side)
  (c, d) = mesh.ends(other)
  (c != a and c != b and c.is_within(a, point, b))
    or crosses(c, d, a, point)
    or crosses(c, d, point, b)
}
