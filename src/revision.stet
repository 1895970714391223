// What any run of edits has to leave alone. These terms are only for claims.
import ./banks {
  bank_edges_stay_kept, is_by_stretch, is_like, keeps_bank_edges, keeps_banks,
  keeps_or_divides_banks, one_edit_keeps_bank_edges, runs, stretches_follow_lines,
}
import ./cover { along, around_rim, has_bent_rim, has_same_pond, is_in_pond, point_at, spot_of }
import ./geometry { Point, area_of, lies_along, lies_on, power_of, same_spot }
import ./mesh { Mesh, Side, keeps_spots }
import ./winding { Spot, covers, crossing, offset, triangle_winds_once }

part proofs/revision

// `lies_along`, for any spot.
pub spec fn is_by_line(spot: Spot, a: Point, b: Point) -> Bool {
  opaque
  offset(a, b, spot).abs() <= 50 * max((b.x - a.x).abs(), (b.y - a.y).abs()) * spot.per
    and spot_power(spot, a, b) <= 0
}

spec fn spot_power(spot: Spot, a: Point, b: Point) -> Int {
  opaque
  Spot { x, y, per } = spot
  (x - a.x * per) * (x - b.x * per) + (y - a.y * per) * (y - b.y * per)
}

pub spec fn is_by_mark(mesh: Mesh, side: Side, spot: Spot) -> Bool {
  side.stretch is some(id)
    and mesh.stretches.get(id) is some(stretch)
    and is_by_line(spot, point_at(mesh.points, stretch.start), point_at(mesh.points, stretch.end))
}

// Whether a spot is within 50 mm of the outline that was first marked.
pub spec fn is_by_rim(mesh: Mesh, spot: Spot) -> Bool {
  any side in mesh.sides { side.twin is none and is_by_mark(mesh, side, spot) }
}

// The pond only grows or shrinks within 50 mm of its outline, and only if a point was added there.
pub spec fn keeps_pond(before: Mesh, after: Mesh) -> Bool {
  (every spot: Spot {
    is_by_rim(before, spot) or around_rim(after, :turns(spot)) == around_rim(before, :turns(spot))
  })
    and (has_same_pond(before, after) or any id in before.points.size..after.points.size {
      is_by_rim(before, spot_of(after.points[id]))
    })
}

// No other stretch has become part of the rim.
pub spec fn keeps_rim_stretches(before: Mesh, after: Mesh) -> Bool {
  every side in after.sides {
    if side.twin is none {
      any was in before.sides { was.twin is none and was.stretch == side.stretch }
    }
  }
}

pub spec fn is_revision(before: Mesh, after: Mesh) -> Bool {
  opaque
  keeps_spots(before, after)
    and keeps_bank_edges(before, after)
    and keeps_rim_stretches(before, after)
    and if stretches_follow_lines(before) {
      stretches_follow_lines(after) and keeps_pond(before, after)
    }
}

// An old point is unchanged unless its spot was measured again.
pub spec fn keeps_unmeasured(survey: [Point], before: [Point], after: [Point]) -> Bool {
  every id, point in before {
    after.get(id) == point or any new in survey { new.x == point.x and new.y == point.y }
  }
}

// Every point is an old one as it was, or one that was measured.
pub spec fn adds_only_measured(survey: [Point], before: [Point], after: [Point]) -> Bool {
  every id, point in after { before.get(id) == point or survey.has(point) }
}

// A point may only be left out if it's outside the pond, or within 50 mm of its outline, where
// other points can bend the rim past it.
pub spec fn may_leave_out(before: Mesh, point: Point) -> Bool {
  not is_in_pond(before, spot_of(point)) or is_by_rim(before, spot_of(point))
}

// Nothing has changed but the points that were measured.
pub spec fn only_measured_changes(before: Mesh, points: [Point], after: Mesh) -> Bool {
  keeps_unmeasured(points, before.points, after.points)
    and adds_only_measured(points, before.points, after.points)
    and keeps_bank_edges(before, after)
    and keeps_pond(before, after)
}
