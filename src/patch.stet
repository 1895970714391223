// Patches a whole survey into a surface.
import random
import ./banks { keeps_bank_edges }
import ./cover { is_in_pond, spot_of }
import ./geometry { Point }
import ./insertion { insert }
import ./locate { Locator }
import ./mesh { Mesh, PointId, keeps_spots }
import ./nearby { Stretch, pairs_along }
import ./outskirts { far_outside }
import ./revision { is_by_rim, keeps_pond, revisions_chain }
import ./surface { Surface }

// `point_ids` has the number that each measured point was given, or none if it's outside the pond.
pub data Patched { surface: Surface, point_ids: List<PointId?> }

pub spec fn has_one_height_per_spot(survey: [Point]) -> Bool {
  every a in survey {
    every b in survey {
      if a.x == b.x and a.y == b.y { a.z == b.z }
    }
  }
}

// Each measured point that was given a number is found under it, at its height.
pub spec fn are_placed(survey: [Point], ids: [PointId?], after: [Point]) -> Bool {
  every at, point in survey {
    if at < ids.size and ids[at] is some(id) { after.get(id) == point }
  }
}

// An old point is unchanged unless its spot was measured again.
pub spec fn keeps_unmeasured(survey: [Point], before: [Point], after: [Point]) -> Bool {
  every id, point in before {
    after.get(id) == point or any new in survey { new.x == point.x and new.y == point.y }
  }
}

// Every point is an old one as it was, or one that was measured.
pub spec fn adds_only_measured(survey: [Point], before: [Point], after: [Point]) -> Bool {
  every id, point in after { before.get(id) == point or survey.has(point) }
}

// A point may only be left out if it's outside the pond, or within 50 mm of its outline, where
// other points can bend the rim past it.
pub spec fn may_leave_out(before: Mesh, point: Point) -> Bool {
  not is_in_pond(before, spot_of(point)) or is_by_rim(before, spot_of(point))
}

// If each spot has one height, the revised surface is the same whatever order the points come in.
pub fn patch(surface: Surface, points: [Point]) -> Patched {
  claim result.point_ids.size == points.size
  claim if has_one_height_per_spot(points) {
    are_placed(points, result.point_ids, result.surface.mesh.points)
  }

  claim keeps_spots(surface.mesh, result.surface.mesh)
  claim keeps_unmeasured(points, surface.mesh.points, result.surface.mesh.points)
  claim adds_only_measured(points, surface.mesh.points, result.surface.mesh.points)
  claim every at, point in points {
    if result.point_ids[at] is none { may_leave_out(surface.mesh, point) }
  }

  claim keeps_bank_edges(surface.mesh, result.surface.mesh)
  claim result.surface.mesh.stretches == surface.mesh.stretches
  claim keeps_pond(surface.mesh, result.surface.mesh)

  var mesh = copy surface.mesh, locator = Locator()
  var point_ids: List<PointId?> = List.filled(points.size, none)
  (order, is_far) = (insertion_order(points), far_outside(surface, points))
  by_banks = along_banks(surface.mesh, points)
  for done, at in order {
    invariant every tried in order[..done] {
      if point_ids[tried] is none { may_leave_out(surface.mesh, points[tried]) }
    }

    if is_far[at] { continue }
    spec earlier = mesh
    point_ids[at] = insert(edit mesh, points[at], edit locator, by_banks.has(points[at]))
    proof revisions_chain(surface.mesh, earlier, mesh)
  }

  Patched { surface: Surface.of_edited(mesh), point_ids }
}

// The points that are within the tolerance of some stretch. In a dense survey, looking around every
// point for a bank would take longer than inserting it.
fn along_banks(mesh: Mesh, points: [Point]) -> Set<Point> {
  stretches = mesh.stretches.map(stretch => Stretch {
    start: mesh.points[stretch.start],
    end: mesh.points[stretch.end],
  })

  Set.of(pairs_along(points, stretches).map(((point, _)) => point))
}

// Inserting a survey line by line takes many flips for each point, and inserting it at random takes
// long walks. So it goes in random batches that double in size, each sorted to keep the walks
// short.
pub fn insertion_order(points: [Point]) -> List<Int> {
  claim every at in result { 0 <= at < points.size }
  claim every at in 0..points.size { result.has(at) }

  positions = List.filled_by(points.size, at => at)
  spec all = positions
  var order = positions.sorted_by(at => points[at].spot())
  var rng = random.new(1), end = order.size
  rng.shuffle(edit order)
  keys = points.map(z_order)
  while end > 0 {
    invariant is_permutation(order, all)

    order[end / 2..end].sort_by_int(at => keys[at])
    end /= 2
  }

  order
}

// A key that's mostly close for points that are close. It interleaves the low bits of x and y.
fn z_order(point: Point) -> Int {
  var key = 0
  for bit in reverse 0..31 {
    key = 4 * key + 2 * ((point.x >> bit) & 1) + ((point.y >> bit) & 1)
  }

  key
}
