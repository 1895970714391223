// Marks a bank inside the pond, such as a dike or the foot of a slope, along a line of points.
import ./banks { is_in_stretch, is_straight_bank, keeps_bank_edges, lengthen, stays_straight_bank }
import ./clearing { clear_way }
import ./cover { is_counterclockwise }
import ./delaunay
import ./geometry { Point, lies_on, on_way_in_turn, same_spot }
import ./insertion { insert }
import ./joined { bank_points_on, is_joined }
import ./locate { Locator, spokes_of }
import ./mesh { MarkedStretch, Mesh, PointId, SideId, may_mark, sides_of }
import ./nearby { Stretch }
import ./revision {
  adds_only_measured, is_revision, keeps_pond, keeps_unmeasured, may_leave_out, revisions_chain,
}
import ./surface { Surface }
import ./survey { has_one_height_per_spot }
import ./way { Obstacle, leads_toward, next_leg }

part proofs/bank_line

// The position in the line of the point that couldn't be reached, and why.
pub data Blocked { at: Int, obstacle: Obstacle }

// The mesh has points at these two spots, which are part of one stretch, or of a row of stretches
// that meet exactly on the line between them.
pub spec fn is_banked(mesh: Mesh, a: Point, b: Point) -> Bool {
  any start, from in mesh.points {
    any end, to in mesh.points {
      same_spot(from, a) and same_spot(to, b) and is_straight_bank(mesh, start, end, end)
    }
  }
}

// Inserts each point, and joins it to the one before by bank edges, unless banks join them already.
pub fn mark(surface: Surface, line: [Point]) -> Surface {
  claim if succeeds {
    every at in 1..line.size { is_banked(result.mesh, line[at - 1], line[at]) }
  }

  claim if succeeds and has_one_height_per_spot(line) {
    every point in line { result.mesh.points.has(point) }
  }

  claim if succeeds {
    keeps_unmeasured(line, surface.mesh.points, result.mesh.points)
      and adds_only_measured(line, surface.mesh.points, result.mesh.points)
      and keeps_bank_edges(surface.mesh, result.mesh)
      and keeps_pond(surface.mesh, result.mesh)
  }

  claim if fails Blocked { at, obstacle } {
    0 <= at < line.size and if obstacle is :outside { may_leave_out(surface.mesh, line[at]) }
  }

  var mesh = copy surface.mesh, locator = Locator(), last: PointId? = none
  on_line = bank_points_on(surface.mesh, line)
  spec var ids = List<PointId>()
  for at, point in line {
    invariant is_counterclockwise(mesh) and is_revision(surface.mesh, mesh)
    invariant adds_only_measured(line, surface.mesh.points, mesh.points)
    invariant ids.size == at and last == ids.last() and are_at_spots(line, ids, mesh.points)

    spec earlier = mesh
    id = insert(edit mesh, point, edit locator) else fail Blocked { at, obstacle: :outside }
    if last is some(start) {
      spec inserted = mesh
      between = on_line.get(Stretch { start: line[at - 1], end: point }) else []
      if not is_joined(mesh, start, between, id, edit locator) {
        join(edit mesh, start, id, edit locator) catch obstacle { fail Blocked { at, obstacle } }
        proof revisions_chain(earlier, inserted, mesh)
      }
    }

    proof stay_joined(earlier, mesh, ids)
    spec ids = ids + [id]
    last = id
  }

  Surface.of_edited(mesh)
}

// Joins two points by a straight bank. That takes two walks along the way, one to clear it and one
// to mark it. A stretch is marked all at once, from a list of its sides. Flips renumber sides, and
// clearing a leg makes no claim about unmarked ones, so the list is only made once flips are over.
fn join(edit mesh: Mesh, start: PointId, end: PointId, edit locator: Locator) {
  proved require is_counterclockwise(mesh), start < mesh.points.size, end < mesh.points.size
  claim if succeeds {
    mesh.points == old mesh.points
      and is_counterclockwise(mesh)
      and is_revision(old mesh, mesh)
      and is_straight_bank(mesh, start, end, end)
  }

  claim never fails :outside

  disturbed = clear_way(edit mesh, start, end, edit locator)

  // A bank's tolerance narrows to nothing at a stretch's ends, so the edges make a single stretch,
  // unless one of them is in an older stretch already.
  var from = start
  while from != end {
    spec earlier = mesh
    (edges, reached) = next_edges(mesh, from, end, edit locator)
    if not mesh.sides[edges[0]].is_bank() {
      mesh.mark_stretch(MarkedStretch { start: from, end: reached }, edges)
    }

    proof revisions_chain(old mesh, earlier, mesh)
    proof stays_straight(earlier, mesh, start, end, from)
    prove mesh.sides[edges[0]].stretch is some(stretch)
      and is_in_stretch(mesh, stretch, from)
      and is_in_stretch(mesh, stretch, reached)
    proof lengthen(mesh, start, end, from, reached)
    from = reached
  }

  // This has to come last, or it could flip the way's edges back before they're marked.
  delaunay.relax(edit mesh, disturbed.flat_map(side => sides_of(side)))
}

// The next edge of a cleared way if it's marked, or else all those up to one that is, and the point
// that they reach.
fn next_edges(
  mesh: Mesh,
  start: PointId,
  end: PointId,
  edit locator: Locator,
) -> (List<SideId>, PointId) {
  proved require start < mesh.points.size, end < mesh.points.size, start != end
  claim if succeeds {
    (edges, reached) = result
    runs_toward(mesh, edges, start, reached, end)
      and ((edges.size == 1 and mesh.sides[edges[0]].is_bank())
        or every side in edges { may_mark(mesh, side, start, reached) })
  }

  claim never fails :outside

  var edges = List<SideId>(), from = start
  while from != end {
    :along(side, reached) = next_leg(mesh, spokes_of(mesh, from, edit locator), mesh.points[end])
      else panic("the way has been cleared")

    if mesh.sides[side].is_bank() {
      return if edges.is_empty() { ([side], reached) } else { (edges, from) }
    }

    proof one_more_edge(mesh, edges, side, start, from, reached, end)
    edges.push(side)
    from = reached
  }

  (edges, end)
}
