// Patches a whole survey into a surface.
import ./banks { keeps_bank_edges }
import ./geometry { Point }
import ./insertion { insert }
import ./locate { Locator }
import ./mesh { Mesh, PointId, keeps_spots }
import ./nearby { Stretch, pairs_along }
import ./outskirts { far_outside }
import ./point_order { insertion_order }
import ./revision {
  adds_only_measured, keeps_pond, keeps_unmeasured, may_leave_out, revisions_chain,
}
import ./surface { Surface }
import ./survey { has_one_height_per_spot }

// `point_ids` has the number that each measured point was given, or none if it's outside the pond.
pub data Patched { surface: Surface, point_ids: List<PointId?> }

// Each measured point that was given a number is found under it, at its height.
pub spec fn are_placed(survey: [Point], ids: [PointId?], after: [Point]) -> Bool {
  every at, point in survey {
    if at < ids.size and ids[at] is some(id) { after.get(id) == point }
  }
}

// If each spot has one height, the revised surface is the same whatever order the points come in.
pub fn patch(surface: Surface, points: [Point]) -> Patched {
  claim result.point_ids.size == points.size
  claim if has_one_height_per_spot(points) {
    are_placed(points, result.point_ids, result.surface.mesh.points)
  }

  claim keeps_spots(surface.mesh, result.surface.mesh)
  claim keeps_unmeasured(points, surface.mesh.points, result.surface.mesh.points)
  claim adds_only_measured(points, surface.mesh.points, result.surface.mesh.points)
  claim every at, point in points {
    if result.point_ids[at] is none { may_leave_out(surface.mesh, point) }
  }

  claim keeps_bank_edges(surface.mesh, result.surface.mesh)
  claim result.surface.mesh.stretches == surface.mesh.stretches
  claim keeps_pond(surface.mesh, result.surface.mesh)

  var mesh = copy surface.mesh, locator = Locator()
  var point_ids: List<PointId?> = List.filled(points.size, none)
  (order, is_far) = (insertion_order(points), far_outside(surface, points))
  by_banks = along_banks(surface.mesh, points)
  for done, at in order {
    invariant every tried in order[..done] {
      if point_ids[tried] is none { may_leave_out(surface.mesh, points[tried]) }
    }

    if is_far[at] { continue }
    spec earlier = mesh
    point_ids[at] = insert(edit mesh, points[at], edit locator, by_banks.has(points[at]))
    proof revisions_chain(surface.mesh, earlier, mesh)
  }

  Patched { surface: Surface.of_edited(mesh), point_ids }
}

// The points that are within the tolerance of some stretch. In a dense survey, looking around every
// point for a bank would take longer than inserting it.
fn along_banks(mesh: Mesh, points: [Point]) -> Set<Point> {
  stretches = mesh.stretches.map(stretch => Stretch {
    start: mesh.points[stretch.start],
    end: mesh.points[stretch.end],
  })

  Set.of(pairs_along(points, stretches).map(((point, _)) => point))
}
