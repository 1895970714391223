// Marks a bank inside the pond, such as a dike or the foot of a slope, along a line of points.
import ./banks {
  edge_is_in_bank, is_straight_bank, keeps_bank_edges, lengthen, stays_straight_bank,
}
import ./cover { is_convex_at, is_counterclockwise }
import ./delaunay
import ./geometry {
  Point, crosses, crossing_allows_flip, dot, is_product_less, lies_on, same_spot, turn,
}
import ./insertion { insert }
import ./locate { Locator, spokes_of }
import ./mesh { Bank, BankId, Mesh, PointId, SideId, faces_twin, next, previous, sides_of }
import ./nearby { Line, pairs_along, stretches_of }
import ./patch { adds_only_measured, has_one_height_per_spot, keeps_unmeasured, may_leave_out }
import ./revision { is_revision, keeps_pond, revisions_chain }
import ./surface { Surface }

part proofs/bank_line

pub table Obstacle | message: Str {
  outside          | "the point is outside the pond"
  leaves_pond      | "the bank would leave the pond on its way to this point"
  crosses_bank     | "the bank would cross another on its way here, so add a point where they meet"
}

// The position in the line of the point that couldn't be reached, and why.
pub data Blocked { at: Int, obstacle: Obstacle }

// The mesh has points at these two spots, and banks run straight from one to the other.
pub spec fn is_banked(mesh: Mesh, a: Point, b: Point) -> Bool {
  any start, from in mesh.points {
    any end, to in mesh.points {
      same_spot(from, a) and same_spot(to, b) and is_straight_bank(mesh, start, end, end)
    }
  }
}

// Inserts each point, and joins it to the one before by bank edges, unless banks join them already.
pub fn mark(surface: Surface, line: [Point]) -> Surface {
  claim if succeeds {
    every at in 1..line.size { is_banked(result.mesh, line[at - 1], line[at]) }
  }

  claim if succeeds and has_one_height_per_spot(line) {
    every point in line { result.mesh.points.has(point) }
  }

  claim if succeeds {
    keeps_unmeasured(line, surface.mesh.points, result.mesh.points)
      and adds_only_measured(line, surface.mesh.points, result.mesh.points)
      and keeps_bank_edges(surface.mesh, result.mesh)
      and keeps_pond(surface.mesh, result.mesh)
  }

  claim if fails Blocked { at, obstacle } {
    0 <= at < line.size and if obstacle is :outside { may_leave_out(surface.mesh, line[at]) }
  }

  var mesh = copy surface.mesh, locator = Locator(), last: PointId? = none
  on_line = bank_points_on(surface.mesh, line)
  spec var ids = List<PointId>()
  for at, point in line {
    invariant is_counterclockwise(mesh) and is_revision(surface.mesh, mesh)
    invariant adds_only_measured(line, surface.mesh.points, mesh.points)
    invariant ids.size == at and last == ids.last() and are_at_spots(line, ids, mesh.points)

    spec earlier = mesh
    id = insert(edit mesh, point, edit locator) else fail Blocked { at, obstacle: :outside }
    if last is some(start) {
      spec inserted = mesh
      between = on_line.get(Line { start: line[at - 1], end: point }) else []
      if not is_joined(mesh, start, between, id, edit locator) {
        join(edit mesh, start, id, edit locator) catch obstacle { fail Blocked { at, obstacle } }
        proof revisions_chain(earlier, inserted, mesh)
      }
    }

    proof stay_joined(earlier, mesh, ids)
    spec ids = ids + [id]
    last = id
  }

  Surface.of_edited(mesh)
}

// The points of banks that are exactly on each stretch of a line, from its start.
fn bank_points_on(mesh: Mesh, line: [Point]) -> Map<Line, List<PointId>> {
  ids = Map.of(
    mesh.sides.filter(side => side.is_bank()),
    side => (mesh.points[side.from], side.from),
  )
  pairs = pairs_along(ids.keys(), stretches_of(line))
  var found = Map<Line, List<PointId>>()
  for (point, stretch) in pairs.sorted_by(((point, stretch)) => dot(stretch.start, point, point)) {
    if point.is_on(stretch.start, stretch.end) { found.get_or_insert(stretch, []).push(ids[point]) }
  }

  found
}

// Whether two points are part of one bank, however it's been bent, or of a row of banks that meet
// at points between them. A stretch is saved as such a row if it ran along an older bank, or if an
// earlier version marked it through an old point.
fn is_joined(
  mesh: Mesh,
  start: PointId,
  between: [PointId],
  end: PointId,
  edit locator: Locator,
) -> Bool {
  at_end = banks_at(mesh, end, edit locator)
  if at_end.is_empty() { return false }

  var reached = Set.of(banks_at(mesh, start, edit locator))
  for point in between {
    banks = banks_at(mesh, point, edit locator)
    if banks.any(bank => reached.has(bank)) { reached.extend(banks) }
  }

  at_end.any(bank => reached.has(bank))
}

// One edge of the rim only has a side that ends at the point.
fn banks_at(mesh: Mesh, point: PointId, edit locator: Locator) -> List<BankId> {
  spokes = spokes_of(mesh, point, edit locator)
  (spokes + spokes.map(previous)).filter_map(side => mesh.sides[side].bank)
}

// The way to the next point that's exactly on a line. The first side that it crosses runs from the
// line's right to its left.
type Leg = along(side: SideId, reached: PointId) | across(first: SideId)

fn join(edit mesh: Mesh, start: PointId, end: PointId, edit locator: Locator) {
  proved require is_counterclockwise(mesh), start < mesh.points.size, end < mesh.points.size
  claim if succeeds {
    mesh.points == old mesh.points
      and is_counterclockwise(mesh)
      and is_revision(old mesh, mesh)
      and is_straight_bank(mesh, start, end, end)
  }

  claim never fails :outside

  var from = start, disturbed = Set<Size>()  // triangles
  while from != end {
    spec earlier = mesh
    spokes = spokes_of(mesh, from, edit locator)
    match next_leg(mesh, spokes, mesh.points[end]) {
      :along(_, reached) => from = reached
      :across(first) => {
        line = Line { start: mesh.points[from], end: mesh.points[end] }
        clear_leg(edit mesh, first, line, edit disturbed)
      }
    }

    proof revisions_chain(old mesh, earlier, mesh)
  }

  mark_way(edit mesh, start, end, edit locator)
  delaunay.relax(edit mesh, disturbed.keys().flat_map(triangle => sides_of(3 * triangle)))
}

// Marks the edges that run straight from one point to another. A bank's tolerance narrows to
// nothing at its ends, so they make a single one, unless an edge is in an older bank already.
fn mark_way(edit mesh: Mesh, start: PointId, end: PointId, edit locator: Locator) {
  var first = start, from = start, edges = List<SideId>()
  while from != end {
    :along(side, reached) = next_leg(mesh, spokes_of(mesh, from, edit locator), mesh.points[end])
      else panic("the way has been cleared")

    if mesh.sides[side].is_bank() {
      if first != from { mesh.mark_bank(Bank { start: first, end: from }, edges) }
      edges.clear()
      first = reached
    } else {
      edges.push(side)
    }

    from = reached
  }

  if first != end { mesh.mark_bank(Bank { start: first, end }, edges) }
}

fn next_leg(mesh: Mesh, spokes: [SideId], target: Point) -> Leg {
  claim if succeeds and result is :along(side, reached) {
    side < mesh.sides.size and any spoke in spokes {
      spoke < mesh.sides.size and leads_toward(mesh, side, mesh.sides[spoke].from, reached, target)
    }
  }

  claim never fails :outside

  for spoke in spokes {
    (a, b, c) = mesh.corners(spoke)
    if b.is_on(a, target) { return :along(spoke, mesh.sides[spoke].to) }
    if c.is_on(a, target) {
      return :along(previous(spoke), mesh.sides[previous(spoke)].from)
    }

    if turn(a, target, b) < 0 < turn(a, target, c) { return :across(next(spoke)) }
  }

  fail Obstacle.leaves_pond
}

// Returns the twin of a side that a new bank may pass through.
fn cross(mesh: Mesh, side: SideId) -> SideId {
  twin = mesh.sides[side].twin else fail Obstacle.leaves_pond
  if mesh.sides[side].is_bank() { fail Obstacle.crosses_bank }
  twin
}

// Flips the edges that a line crosses until one runs along it, and adds the flipped triangles to
// `disturbed`. Flipping any edge that can be flipped might go on forever. So think of the ground as
// a valley, which is level on the line's right and rises evenly on its left, and only flip an edge
// if that lowers the triangles. There's such an edge for as long as any bridges the valley. A flip
// can only make one of its neighbors, so this never has to go back more than a step.
fn clear_leg(edit mesh: Mesh, first: SideId, line: Line, edit disturbed: Set<Size>) {
  proved require is_counterclockwise(mesh)
  claim mesh.points == old mesh.points and is_counterclockwise(mesh) and is_revision(old mesh, mesh)
  claim never fails :outside

  var side = first
  loop {
    twin = cross(mesh, side)
    (behind, ahead) = (offset(line, mesh.apex(side)), offset(line, mesh.apex(twin)))
    if not (can_flip(mesh, side) and flip_lowers(mesh, side, line)) {
      if ahead == 0 { panic("some edge that bridges the valley can be lowered") }
      side = if ahead > 0 { next(twin) } else { previous(twin) }
      continue
    }

    spec earlier = mesh
    mesh.flip(side)
    proof revisions_chain(old mesh, earlier, mesh)
    disturbed.extend([side / 3, twin / 3])
    if behind != 0 {
      side = inner_twin(mesh, if behind > 0 { previous(side) } else { twin })
    } else if ahead == 0 {
      return
    } else if ahead < 0 {
      side = previous(twin)
    }
  }
}

// This is positive on the line's left.
fn offset(line: Line, point: Point) -> i128 { turn(line.start, line.end, point) }

// Whether a crossed side that can be flipped passes above the edge that would take its place. It
// does unless that's crossed too. Then each rises from 0 to its left end, which counts at their
// meeting by the area of the triangle that it's not in.
fn flip_lowers(mesh: Mesh, side: SideId, line: Line) -> Bool {
  (right, left, behind) = mesh.corners(side)
  ahead = mesh.apex(inner_twin(mesh, side))
  if offset(line, behind).sign() * offset(line, ahead).sign() >= 0 { return true }

  (high, low) = if offset(line, behind) > 0 { (behind, ahead) } else { (ahead, behind) }
  is_product_less(
    offset(line, high),
    turn(right, left, low).abs(),
    offset(line, left),
    turn(right, high, low).abs(),
  )
}

fn inner_twin(mesh: Mesh, side: SideId) -> SideId {
  mesh.sides[side].twin else panic("the rim isn't crossed")
}

fn can_flip(mesh: Mesh, side: SideId) -> Bool {
  claim if result and is_counterclockwise(mesh) { is_convex_at(mesh, side) }

  (a, b, c) = mesh.corners(side)
  twin = mesh.sides[side].twin else return false
  proof faces_twin(mesh, side)
  proof crossing_allows_flip(a, b, c, mesh.apex(twin))
  crosses(a, b, c, mesh.apex(twin))
}
