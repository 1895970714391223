// Puts one measured point into a mesh.
import ./cover {
  corners_at, halves_are_sound, holds, is_counterclockwise, is_outside, is_strictly_inside, twin_of,
}
import ./delaunay
import ./geometry { Point, area_of, crosses, dot, lies_on, on_edge_is_within, same_spot, turn }
import ./locate { Locator }
import ./mesh {
  Mesh, PointId, SideId, faces_twin, may_divide, next, rim_triangle_is_sound, sides_of,
}
import ./revision { is_revision, point_by_line, revisions_chain }

part proofs/insertion

type Placement = corner(PointId) | edge(SideId) | triangle(SideId) | beside_rim(SideId) | outside

// Returns the point's number, or none if it's outside the pond. A spot that was measured before
// takes the new height.
pub fn insert(edit mesh: Mesh, point: Point, edit locator: Locator) -> PointId? {
  claim if result is some(id) { mesh.points.get(id) == point } else { mesh == old mesh }
  claim every id, other in old mesh.points {
    if result == id { other.spot() == point.spot() } else { mesh.points.get(id) == other }
  }

  claim mesh.points.size == old mesh.points.size + Int(result == old mesh.points.size)
  claim mesh.banks == old mesh.banks
  claim if is_counterclockwise(old mesh) {
    is_counterclockwise(mesh)
      and is_revision(old mesh, mesh)
      and (result is not none or is_outside(old mesh, point))
  }

  placement = match locator.find(mesh, point) {
    :inside(side) => place_inside(mesh, point, side)
    :outside(rim) => place_outside(mesh, point, rim)
  }

  (new_point, first_new_side) = (mesh.points.size, mesh.sides.size)
  var disturbed = List<SideId>()
  match placement {
    :outside => return none
    :corner(corner) => {
      mesh.set_height(corner, point.z)
      return corner
    }
    :edge(side) => {
      disturbed.extend(sides_of(side))
      if mesh.sides[side].twin is some(twin) { disturbed.extend(sides_of(twin)) }
      mesh.divide_edge(side, point)
    }
    :triangle(side) => {
      disturbed.extend(sides_of(side))
      mesh.split_triangle(side, point)
    }
    :beside_rim(side) => {
      disturbed.extend(sides_of(side))
      add_rim_triangle(edit mesh, side, point)
    }
  }

  for side in first_new_side..mesh.sides.size { disturbed.push(side) }
  spec placed = mesh
  delaunay.relax(edit mesh, disturbed)
  proof if is_counterclockwise(old mesh) { revisions_chain(old mesh, placed, mesh) }
  new_point
}

// Whether a point can go in there, and fold no triangle and move no bank off its line.
spec fn is_fitting(mesh: Mesh, point: Point, placement: Placement) -> Bool {
  match placement {
    :corner(_) => true
    :edge(side) => may_divide(mesh, side, point)
      and halves_are_sound(mesh, side, point)
      and halves_are_sound(mesh, twin_of(mesh, side), point)
    :triangle(side) => is_strictly_inside(mesh, side, point)
    :beside_rim(side) => may_divide(mesh, side, point) and is_beyond_rim(mesh, side, point)
    :outside => is_outside(mesh, point)
  }
}

spec fn is_beyond_rim(mesh: Mesh, side: SideId, point: Point) -> Bool {
  side < mesh.sides.size
    and mesh.sides[side].twin is none
    and area_of(mesh.points[mesh.sides[side].from], mesh.points[mesh.sides[side].to], point) < 0
}

fn place_inside(mesh: Mesh, point: Point, triangle: SideId) -> Placement {
  claim result is not :outside
  claim if result is :corner(id) { id < mesh.points.size and same_spot(mesh.points[id], point) }
  claim if is_counterclockwise(mesh) and holds(mesh, triangle, point) {
    is_fitting(mesh, point, result)
  }

  for side in sides_of(triangle) {
    corner = mesh.sides[side].from
    if mesh.points[corner].spot() == point.spot() { return :corner(corner) }
  }

  proof if is_counterclockwise(mesh) and holds(mesh, triangle, point) {
    on_edge_or_inside(mesh, point, triangle)
  }

  for side in sides_of(triangle) {
    (a, b) = mesh.ends(side)
    if point.is_on(a, b) or can_bend_bank(mesh, side, point) { return :edge(side) }
  }

  :triangle(triangle)
}

fn place_outside(mesh: Mesh, point: Point, rim: [SideId]) -> Placement {
  proved require every side in rim { side < mesh.sides.size and mesh.sides[side].twin is none }
  claim result is :outside or (result is :beside_rim(_) and is_fitting(mesh, point, result))

  var candidates = List<(i128, SideId)>()
  for side in rim {
    invariant every (_, found) in candidates { is_fitting(mesh, point, :beside_rim(found)) }

    (a, b) = mesh.ends(side)
    if turn(a, b, point) < 0 and is_on_bank(mesh, side, point) {
      candidates.push((dot(point, a, b), side))
    }
  }

  // The dot product is least for the side that the point is abreast of.
  for (_, side) in candidates.sorted() {
    if not rim.any(other => is_in_way(mesh, other, side, point)) { return :beside_rim(side) }
  }

  :outside
}

// Dividing the side could fold one half of its triangle. The flip makes that triangle whole again,
// with a new one between it and the point.
fn add_rim_triangle(edit mesh: Mesh, side: SideId, point: Point) {
  claim mesh.points == old mesh.points + [point] and mesh.banks == old mesh.banks
  claim if is_counterclockwise(old mesh) and is_fitting(old mesh, point, :beside_rim(side)) {
    is_counterclockwise(mesh) and is_revision(old mesh, mesh)
  }

  mesh.divide_edge(side, point)
  spec divided = mesh
  mesh.flip(next(side))
  proof if is_counterclockwise(old mesh) and is_fitting(old mesh, point, :beside_rim(side)) {
    rim_triangle_is_sound(old mesh, divided, mesh, side, point)
    revisions_chain(old mesh, divided, mesh)
  }
}

// This goes by the bank as it was first marked, or many small bends could move it far.
fn is_on_bank(mesh: Mesh, side: SideId, point: Point) -> Bool {
  claim if result { may_divide(mesh, side, point) }

  bank = mesh.banks[mesh.sides[side].bank else return false]
  (start, end) = (mesh.points[bank.start], mesh.points[bank.end])
  proof point_by_line(point, start, end)
  point.is_along(start, end)
}

// Whether a side is a bank edge that can run through the point without folding a triangle.
fn can_bend_bank(mesh: Mesh, side: SideId, point: Point) -> Bool {
  claim if result { is_fitting(mesh, point, :edge(side)) }

  is_on_bank(mesh, side, point)
    and has_sound_halves(mesh, side, point)
    and (mesh.sides[side].twin.map(twin => has_sound_halves(mesh, twin, point)) else true)
}

fn has_sound_halves(mesh: Mesh, side: SideId, point: Point) -> Bool {
  claim result == halves_are_sound(mesh, side, point)

  (a, b, c) = mesh.corners(side)
  turn(a, point, c) > 0 and turn(point, b, c) > 0
}

// Whether bending `side` out to the point would make it meet another side of the rim.
fn is_in_way(mesh: Mesh, other: SideId, side: SideId, point: Point) -> Bool {
  (a, b) = mesh.ends(side)
  (c, d) = mesh.ends(other)
  (c != a and c != b and c.is_within(a, point, b))
    or crosses(c, d, a, point)
    or crosses(c, d, point, b)
}
