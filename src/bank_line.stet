// Marks a bank inside the pond, such as a dike or the foot of a slope, along a line of points.
import ./banks { is_in_stretch, is_straight_bank, keeps_bank_edges, lengthen, stays_straight_bank }
import ./cover { folds_only, is_counterclockwise }
import ./delaunay
import ./folding { flip_unchecked }
import ./geometry { Point, lies_on, on_way_in_turn, same_spot, turn }
import ./insertion { insert }
import ./joined { bank_points_on, is_joined }
import ./locate { Locator, spokes_of }
import ./mesh {
  MarkedStretch, Mesh, PointId, SideId, faces_twin, may_mark, next, previous, sides_of,
}
import ./nearby { Stretch }
import ./revision {
  adds_only_measured, is_revision, keeps_pond, keeps_unmeasured, may_leave_out, revisions_chain,
}
import ./surface { Surface }
import ./survey { has_one_height_per_spot }

part proofs/bank_line

pub table Obstacle | message: Str {
  outside          | "the point is outside the pond"
  leaves_pond      | "the bank would leave the pond on its way to this point"
  crosses_bank     | "the bank would cross another on its way here, so add a point where they meet"
}

// The position in the line of the point that couldn't be reached, and why.
pub data Blocked { at: Int, obstacle: Obstacle }

// The mesh has points at these two spots, which are part of one stretch, or of a row of stretches
// that meet exactly on the line between them.
pub spec fn is_banked(mesh: Mesh, a: Point, b: Point) -> Bool {
  any start, from in mesh.points {
    any end, to in mesh.points {
      same_spot(from, a) and same_spot(to, b) and is_straight_bank(mesh, start, end, end)
    }
  }
}

// Inserts each point, and joins it to the one before by bank edges, unless banks join them already.
pub fn mark(surface: Surface, line: [Point]) -> Surface {
  claim if succeeds {
    every at in 1..line.size { is_banked(result.mesh, line[at - 1], line[at]) }
  }

  claim if succeeds and has_one_height_per_spot(line) {
    every point in line { result.mesh.points.has(point) }
  }

  claim if succeeds {
    keeps_unmeasured(line, surface.mesh.points, result.mesh.points)
      and adds_only_measured(line, surface.mesh.points, result.mesh.points)
      and keeps_bank_edges(surface.mesh, result.mesh)
      and keeps_pond(surface.mesh, result.mesh)
  }

  claim if fails Blocked { at, obstacle } {
    0 <= at < line.size and if obstacle is :outside { may_leave_out(surface.mesh, line[at]) }
  }

  var mesh = copy surface.mesh, locator = Locator(), last: PointId? = none
  on_line = bank_points_on(surface.mesh, line)
  spec var ids = List<PointId>()
  for at, point in line {
    invariant is_counterclockwise(mesh) and is_revision(surface.mesh, mesh)
    invariant adds_only_measured(line, surface.mesh.points, mesh.points)
    invariant ids.size == at and last == ids.last() and are_at_spots(line, ids, mesh.points)

    spec earlier = mesh
    id = insert(edit mesh, point, edit locator) else fail Blocked { at, obstacle: :outside }
    if last is some(start) {
      spec inserted = mesh
      between = on_line.get(Stretch { start: line[at - 1], end: point }) else []
      if not is_joined(mesh, start, between, id, edit locator) {
        join(edit mesh, start, id, edit locator) catch obstacle { fail Blocked { at, obstacle } }
        proof revisions_chain(earlier, inserted, mesh)
      }
    }

    proof stay_joined(earlier, mesh, ids)
    spec ids = ids + [id]
    last = id
  }

  Surface.of_edited(mesh)
}

// The way to the next point that's exactly on a line. The first side that it crosses runs from the
// line's right to its left.
type Leg = along(side: SideId, reached: PointId) | across(first: SideId)

fn join(edit mesh: Mesh, start: PointId, end: PointId, edit locator: Locator) {
  proved require is_counterclockwise(mesh), start < mesh.points.size, end < mesh.points.size
  claim if succeeds {
    mesh.points == old mesh.points
      and is_counterclockwise(mesh)
      and is_revision(old mesh, mesh)
      and is_straight_bank(mesh, start, end, end)
  }

  claim never fails :outside

  var from = start, disturbed = List<SideId>()
  while from != end {
    spec earlier = mesh
    spokes = spokes_of(mesh, from, edit locator)
    match next_leg(mesh, spokes, mesh.points[end]) {
      :along(_, reached) => from = reached
      :across(first) => disturbed.append(clear_leg(edit mesh, first, mesh.points[end]))
    }

    proof revisions_chain(old mesh, earlier, mesh)
  }

  mark_way(edit mesh, start, end, edit locator)
  spec marked = mesh
  delaunay.relax(edit mesh, disturbed.flat_map(side => sides_of(side)))
  proof stays_straight(marked, mesh, start, end, end)
}

// Marks the edges that run straight from one point to another. A bank's tolerance narrows to
// nothing at its ends, so they make a single one, unless an edge is in an older bank already.
fn mark_way(edit mesh: Mesh, start: PointId, end: PointId, edit locator: Locator) {
  proved require is_counterclockwise(mesh), start < mesh.points.size, end < mesh.points.size
  claim if succeeds {
    mesh.points == old mesh.points
      and is_counterclockwise(mesh)
      and is_revision(old mesh, mesh)
      and is_straight_bank(mesh, start, end, end)
  }

  claim never fails :outside

  var from = start
  while from != end {
    invariant is_counterclockwise(mesh) and is_revision(old mesh, mesh)

    spec earlier = mesh
    (edges, reached) = next_edges(mesh, from, end, edit locator)
    if not mesh.sides[edges[0]].is_bank() {
      mesh.mark_stretch(MarkedStretch { start: from, end: reached }, edges)
    }

    proof revisions_chain(old mesh, earlier, mesh)
    proof stays_straight(earlier, mesh, start, end, from)
    prove mesh.sides[edges[0]].stretch is some(stretch)
      and is_in_stretch(mesh, stretch, from)
      and is_in_stretch(mesh, stretch, reached)
    proof lengthen(mesh, start, end, from, reached)
    from = reached
  }
}

// The next edge of a cleared way if it's marked, or else all those up to one that is, and the point
// that they reach.
fn next_edges(
  mesh: Mesh,
  start: PointId,
  end: PointId,
  edit locator: Locator,
) -> (List<SideId>, PointId) {
  proved require start < mesh.points.size, end < mesh.points.size, start != end
  claim if succeeds {
    (edges, reached) = result
    runs_toward(mesh, edges, start, reached, end)
      and ((edges.size == 1 and mesh.sides[edges[0]].is_bank())
        or every side in edges { may_mark(mesh, side, start, reached) })
  }

  claim never fails :outside

  var edges = List<SideId>(), from = start
  while from != end {
    :along(side, reached) = next_leg(mesh, spokes_of(mesh, from, edit locator), mesh.points[end])
      else panic("the way has been cleared")

    if mesh.sides[side].is_bank() {
      return if edges.is_empty() { ([side], reached) } else { (edges, from) }
    }

    proof one_more_edge(mesh, edges, side, start, from, reached, end)
    edges.push(side)
    from = reached
  }

  (edges, end)
}

fn next_leg(mesh: Mesh, spokes: [SideId], target: Point) -> Leg {
  claim if succeeds and result is :along(side, reached) {
    side < mesh.sides.size and any spoke in spokes {
      spoke < mesh.sides.size and leads_toward(mesh, side, mesh.sides[spoke].from, reached, target)
    }
  }

  claim never fails :outside

  for spoke in spokes {
    (a, b, c) = mesh.corners(spoke)
    if b.is_on(a, target) { return :along(spoke, mesh.sides[spoke].to) }
    if c.is_on(a, target) {
      return :along(previous(spoke), mesh.sides[previous(spoke)].from)
    }

    if turn(a, target, b) < 0 < turn(a, target, c) { return :across(next(spoke)) }
  }

  fail Obstacle.leaves_pond
}

// Flips the edges that a line crosses until one runs along it, and returns a side of each triangle
// that has changed. Some are folded on the way, since between two straight rows of points, flips
// that fold nothing would take time in the square of their length.
fn clear_leg(edit mesh: Mesh, first: SideId, target: Point) -> List<SideId> {
  proved require is_counterclockwise(mesh)
  claim if succeeds {
    mesh.points == old mesh.points and is_counterclockwise(mesh) and is_revision(old mesh, mesh)
  }

  claim never fails :outside

  // Each crossed edge in turn becomes a spoke of the line's origin.
  origin = mesh.apex(first)
  var side = first, on_right = 0, on_left = 0, changed = List<SideId>()
  loop {
    invariant mesh.points == old mesh.points
      and is_revision(old mesh, mesh)
      and folds_only(mesh, changed)

    twin = mesh.sides[side].twin else fail Obstacle.leaves_pond
    if mesh.sides[side].is_bank() { fail Obstacle.crosses_bank }
    offset = turn(origin, target, mesh.apex(twin))
    spec earlier = mesh
    flip_unchecked(edit mesh, side, edit changed)
    proof revisions_chain(old mesh, earlier, mesh)
    if offset == 0 { break }
    if offset > 0 {
      on_left += 1
    } else {
      on_right += 1
      side = previous(twin)
    }
  }

  last_on_right = cut_corners(edit mesh, previous(first), on_right, edit changed)
  _ = cut_corners(edit mesh, mesh.next_spoke(last_on_right), on_left, edit changed)
  for at, each in changed {
    invariant folds_only(mesh, changed[at..])

    (a, b, c) = mesh.corners(each)
    proof faces_twin(mesh, each)
    if turn(a, b, c) <= 0 { panic("no fold is left once the convex corners are cut off") }
  }

  changed
}

// Cuts off each convex corner among the tips of the `count` spokes after `start`, and returns the
// last that stays. An edge led from each tip to the line, so such a corner holds no other. What's
// left bulges toward the origin, which can see all of it.
fn cut_corners(edit mesh: Mesh, start: SideId, count: Int, edit changed: List<SideId>) -> SideId {
  claim mesh.points == old mesh.points and is_revision(old mesh, mesh)
  claim if folds_only(old mesh, old changed) { folds_only(mesh, changed) }

  var spoke = start, kept = 0
  for _ in 0..count {
    spoke = mesh.next_spoke(spoke)
    kept += 1

    // A flip puts the spoke before this one in its place.
    while kept > 0 and is_convex(mesh, spoke) {
      spec earlier = mesh
      flip_unchecked(edit mesh, spoke, edit changed)
      proof revisions_chain(old mesh, earlier, mesh)
      kept -= 1
    }
  }

  spoke
}

fn is_convex(mesh: Mesh, spoke: SideId) -> Bool {
  (right, tip, left) = mesh.ear(spoke)
  turn(right, tip, left) > 0
}
