// Puts one measured point into a mesh.
import ./cover {
  corners_at, folds_only, halves_are_sound, holds, is_counterclockwise, is_outside,
  is_strictly_inside, twin_of,
}
import ./delaunay
import ./folding { flip_unchecked }
import ./geometry {
  Point, area_of, band_width, crosses, dot, lies_on, on_edge_is_within, same_spot, turn,
}
import ./locate { Locator }
import ./mesh {
  Mesh, PointId, SideId, division_folds_only, faces_twin, may_divide, next, previous,
  rim_triangle_is_sound, sides_of,
}
import ./revision { is_revision, point_by_line, revisions_chain }

part proofs/insertion

type Placement =
  | corner(PointId)
  | edge(SideId)
  | triangle(SideId)
  | beside_bank(SideId)  // in the pond, by a bank edge that can't just be divided
  | beside_rim(SideId)   // just outside the pond
  | outside

// Returns the point's number, or none if it's outside the pond. A spot that was measured before
// takes the new height. A caller who knows that the point is near no bank can save a search.
pub fn insert(
  edit mesh: Mesh,
  point: Point,
  edit locator: Locator,
  may_be_on_bank: Bool = true,
) -> PointId? {
  claim if result is some(id) { mesh.points.get(id) == point } else { mesh == old mesh }
  claim every id, other in old mesh.points {
    if result == id { other.spot() == point.spot() } else { mesh.points.get(id) == other }
  }

  claim mesh.points.size == old mesh.points.size + Int(result == old mesh.points.size)
  claim mesh.stretches == old mesh.stretches
  claim if is_counterclockwise(old mesh) {
    is_counterclockwise(mesh)
      and is_revision(old mesh, mesh)
      and (result is not none or is_outside(old mesh, point))
  }

  placement = match locator.find(mesh, point) {
    :inside(side) => place_inside(mesh, point, side, may_be_on_bank)
    :outside(rim) => place_outside(mesh, point, rim)
  }

  (new_point, first_new_side) = (mesh.points.size, mesh.sides.size)
  var disturbed = List<SideId>()
  match placement {
    :outside => return none
    :corner(corner) => {
      mesh.set_height(corner, point.z)
      return corner
    }
    :edge(side) => {
      disturbed.extend(sides_of(side))
      if mesh.sides[side].twin is some(twin) { disturbed.extend(sides_of(twin)) }
      mesh.divide_edge(side, point)
    }
    :triangle(side) => {
      disturbed.extend(sides_of(side))
      mesh.split_triangle(side, point)
    }
    :beside_bank(side) => disturbed = pull_bank(edit mesh, side, point)
    :beside_rim(side) => {
      disturbed.extend(sides_of(side))
      add_rim_triangle(edit mesh, side, point)
    }
  }

  for side in first_new_side..mesh.sides.size { disturbed.push(side) }
  spec placed = mesh
  delaunay.relax(edit mesh, disturbed)
  proof if is_counterclockwise(old mesh) { revisions_chain(old mesh, placed, mesh) }
  new_point
}

// Whether a point can go in there, and leave no triangle folded and no bank off its line.
spec fn is_fitting(mesh: Mesh, point: Point, placement: Placement) -> Bool {
  match placement {
    :corner(_) => true
    :edge(side) => may_divide(mesh, side, point)
      and halves_are_sound(mesh, side, point)
      and halves_are_sound(mesh, twin_of(mesh, side), point)
    :triangle(side) => is_strictly_inside(mesh, side, point)
    :beside_bank(side) => may_divide(mesh, side, point)
    :beside_rim(side) => may_divide(mesh, side, point) and is_beyond_rim(mesh, side, point)
    :outside => is_outside(mesh, point)
  }
}

spec fn is_beyond_rim(mesh: Mesh, side: SideId, point: Point) -> Bool {
  side < mesh.sides.size
    and mesh.sides[side].twin is none
    and area_of(mesh.points[mesh.sides[side].from], mesh.points[mesh.sides[side].to], point) < 0
}

fn place_inside(mesh: Mesh, point: Point, triangle: SideId, may_be_on_bank: Bool) -> Placement {
  claim result is not :outside
  claim if result is :corner(id) { id < mesh.points.size and same_spot(mesh.points[id], point) }
  claim if is_counterclockwise(mesh) and holds(mesh, triangle, point) {
    is_fitting(mesh, point, result)
  }

  for side in sides_of(triangle) {
    corner = mesh.sides[side].from
    if mesh.points[corner].spot() == point.spot() { return :corner(corner) }
  }

  proof if is_counterclockwise(mesh) and holds(mesh, triangle, point) {
    on_edge_or_inside(mesh, point, triangle)
  }

  var under: SideId? = none
  for side in sides_of(triangle) {
    (a, b) = mesh.ends(side)
    if point.is_on(a, b) { under = side }
  }

  if under is some(side) and mesh.sides[side].is_bank() { return :edge(side) }
  if may_be_on_bank and bank_beside(mesh, point, triangle) is some(side) {
    return if can_divide(mesh, side, point) { :edge(side) } else { :beside_bank(side) }
  }

  if under is some(side) { :edge(side) } else { :triangle(triangle) }
}

// The part of a side that a point can see, between the rays to two corners.
data View { side: SideId, right: Point, left: Point }

// Finds a bank edge that should run through the point, and that it can see the whole of. Slivers of
// triangles may lie in between, so this looks across the edges that aren't banks.
fn bank_beside(mesh: Mesh, point: Point, triangle: SideId) -> SideId? {
  claim if result is some(side) { may_divide(mesh, side, point) }

  var pending = sides_of(triangle).map(side => {
    (right, left) = mesh.ends(side)
    View { side, right, left }
  })

  while pending.pop() is some(View { side, right, left }) {
    if not passes_near(mesh, side, point) { continue }
    if mesh.sides[side].is_bank() {
      is_whole = mesh.ends(side) == (right, left)
      if is_whole and is_on_bank(mesh, side, point) and is_abreast(mesh, side, point) {
        return side
      }
    } else if mesh.sides[side].twin is some(twin) {
      apex = mesh.apex(twin)
      if turn(point, right, apex) <= 0 {
        pending.push(View { side: previous(twin), right, left })
      } else if turn(point, apex, left) <= 0 {
        pending.push(View { side: next(twin), right, left })
      } else {
        pending.push(View { side: next(twin), right, left: apex })
        pending.push(View { side: previous(twin), right: apex, left })
      }
    }
  }

  none
}

// A point and a bank edge can be off their line on opposite sides, which puts them 100 mm apart,
// or up to 150 mm along x or y. An edge that lies between them is no farther.
fn passes_near(mesh: Mesh, side: SideId, point: Point) -> Bool {
  (a, b) = mesh.ends(side)
  turn(a, b, point) <= 3 * band_width(a, b)
}

// Whether a point comes between a bank edge's ends, going along the bank. Dividing any other edge
// would make the bank run back on itself.
fn is_abreast(mesh: Mesh, side: SideId, point: Point) -> Bool {
  (start, end) = mesh.stretch_ends(mesh.sides[side]) else panic("the side is a bank edge")
  (a, b) = mesh.ends(side)
  (from, to) = (dot(start, end, a), dot(start, end, b))
  min(from, to) <= dot(start, end, point) <= max(from, to)
}

// Divides a bank edge at a point that `bank_beside` found it for. That folds the slivers in
// between, so their edges are flipped until the point has a sound fan of triangles. Returns the
// sides of all that have changed.
fn pull_bank(edit mesh: Mesh, side: SideId, point: Point) -> List<SideId> {
  claim mesh.points == old mesh.points + [point] and mesh.stretches == old mesh.stretches
  claim if is_counterclockwise(old mesh) and may_divide(old mesh, side, point) {
    is_counterclockwise(mesh) and is_revision(old mesh, mesh)
  }

  (twin, added) = (mesh.sides[side].twin, mesh.sides.size)
  (from, to) = mesh.ends(side)
  pull = Pull { from, to, point }
  mesh.divide_edge(side, point)
  var unchecked: List<SideId> = [previous(side), added], changed = List<SideId>()
  if twin is some(far) { unchecked.extend([far, added + 3]) }
  proof division_folds_only(old mesh, mesh, side, point, unchecked)
  spec divided = mesh

  // As in `add_rim_triangle`, this makes the triangle across the bank whole again.
  if twin is some(far) { flip_unchecked(edit mesh, next(far), edit unchecked) }

  while not unchecked.is_empty() {
    invariant is_revision(divided, mesh)
    invariant if is_counterclockwise(old mesh) { folds_only(mesh, unchecked) }

    // Each hand is put right before going on, so that it never has two folds in a row.
    one = unchecked.remove(unchecked.find_last_where(each => not pull.crosses(mesh, each)) else 0)
    changed.extend(sides_of(one))
    (a, b, c) = mesh.corners(one)
    proof faces_twin(mesh, one)
    spec earlier = mesh
    if turn(a, b, c) <= 0 {
      flip_unchecked(edit mesh, pull.side_to_flip(mesh, one), edit unchecked)
      proof revisions_chain(divided, earlier, mesh)
    }
  }

  proof if may_divide(old mesh, side, point) { revisions_chain(old mesh, divided, mesh) }
  changed
}

// A bank edge, and the point that it's being pulled to.
data Pull { from: Point, to: Point, point: Point }

// Which side of the line from the point to the edge's middle a corner is on. It's 1 for `to`'s.
fn Pull.hand(self, corner: Point) -> i128 {
  (turn(@point, @from, corner) + turn(@point, @to, corner)).sign()
}

// Whether a side's triangle has a corner on each hand.
fn Pull.crosses(self, mesh: Mesh, triangle: SideId) -> Bool {
  hands = sides_of(triangle).map(side => @hand(mesh.apex(side)))
  hands.has(1) and hands.has(-1)
}

// A folded triangle usually has an edge across the way, which has to go. If it's all on one hand,
// then its corner that's next to the bank's end is hidden behind the other, and is cut off from the
// point.
fn Pull.side_to_flip(self, mesh: Mesh, folded: SideId) -> SideId {
  claim result / 3 == folded / 3

  facing = sides_of(folded).first_where(side => mesh.apex(side) == @point)
    else panic("only the point's own triangles are folded")

  if @crosses(mesh, folded) { return facing }
  if @hand(mesh.ends(facing).0) > 0 { previous(facing) } else { next(facing) }
}

fn place_outside(mesh: Mesh, point: Point, rim: [SideId]) -> Placement {
  proved require every side in rim { side < mesh.sides.size and mesh.sides[side].twin is none }
  claim result is :outside or (result is :beside_rim(_) and is_fitting(mesh, point, result))

  var candidates = List<(Bool, i128, SideId)>()
  for side in rim {
    invariant every (_, _, found) in candidates { is_fitting(mesh, point, :beside_rim(found)) }

    (a, b) = mesh.ends(side)
    if turn(a, b, point) < 0 and is_on_bank(mesh, side, point) {
      candidates.push((not is_abreast(mesh, side, point), dot(point, a, b), side))
    }
  }

  // A side that the point is abreast of comes first, though a close neighbor may be nearer. The
  // others are tried too, since at a sharp corner, a point of the first outline's pond may have no
  // other way in.
  for (_, _, side) in candidates.sorted() {
    if not rim.any(other => is_in_way(mesh, other, side, point)) { return :beside_rim(side) }
  }

  :outside
}

// Dividing the side could fold one half of its triangle. The flip makes that triangle whole again,
// with a new one between it and the point.
fn add_rim_triangle(edit mesh: Mesh, side: SideId, point: Point) {
  claim mesh.points == old mesh.points + [point] and mesh.stretches == old mesh.stretches
  claim if is_counterclockwise(old mesh) and is_fitting(old mesh, point, :beside_rim(side)) {
    is_counterclockwise(mesh) and is_revision(old mesh, mesh)
  }

  mesh.divide_edge(side, point)
  spec divided = mesh
  mesh.flip(next(side))
  proof if is_counterclockwise(old mesh) and is_fitting(old mesh, point, :beside_rim(side)) {
    rim_triangle_is_sound(old mesh, divided, mesh, side, point)
    revisions_chain(old mesh, divided, mesh)
  }
}

// This goes by the stretch as it was first marked, or many small bends could move it far.
fn is_on_bank(mesh: Mesh, side: SideId, point: Point) -> Bool {
  claim if result { may_divide(mesh, side, point) }

  (start, end) = mesh.stretch_ends(mesh.sides[side]) else return false
  proof point_by_line(point, start, end)
  point.is_along(start, end)
}

// Whether an edge can run through the point without folding a triangle.
fn can_divide(mesh: Mesh, side: SideId, point: Point) -> Bool {
  claim if result and may_divide(mesh, side, point) { is_fitting(mesh, point, :edge(side)) }

  has_sound_halves(mesh, side, point)
    and (mesh.sides[side].twin.map(twin => has_sound_halves(mesh, twin, point)) else true)
}

fn has_sound_halves(mesh: Mesh, side: SideId, point: Point) -> Bool {
  claim result == halves_are_sound(mesh, side, point)

  (a, b, c) = mesh.corners(side)
  turn(a, point, c) > 0 and turn(point, b, c) > 0
}

// Whether bending `side` out to the point would make it meet another side of the rim.
fn is_in_way(mesh: Mesh, other: SideId, side: SideId, point: Point) -> Bool {
  (a, b) = mesh.ends(side)
  (c, d) = mesh.ends(other)
  (c != a and c != b and c.is_within(a, point, b))
    or crosses(c, d, a, point)
    or crosses(c, d, point, b)
}
