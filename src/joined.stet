// Decides whether a bank joins two points of a line already, so that marking the line again
// doesn't double it.
import ./banks { is_in_stretch, is_straight_bank, lengthen }
import ./geometry { Point, dot }
import ./locate { Locator, spokes_of }
import ./mesh { Mesh, PointId, StretchId, previous }
import ./nearby { Stretch, pairs_along, stretches_of }

// The points of banks that are exactly on each stretch of a line, from its start.
pub fn bank_points_on(mesh: Mesh, line: [Point]) -> Map<Stretch, List<PointId>> {
  ids = Map.of(
    mesh.sides.filter(side => side.is_bank()),
    side => (mesh.points[side.from], side.from),
  )
  pairs = pairs_along(ids.keys(), stretches_of(line))
  var found = Map<Stretch, List<PointId>>()
  for (point, stretch) in pairs.sorted_by(((point, stretch)) => dot(stretch.start, point, point)) {
    if point.is_on(stretch.start, stretch.end) { found.get_or_insert(stretch, []).push(ids[point]) }
  }

  found
}

// Whether two points are part of one stretch, however it's been bent, or of a row of stretches that
// meet at points between them. A stretch is saved as such a row if it ran along an older bank, or
// if an earlier version marked it through an old point. `between` is from `bank_points_on`.
pub fn is_joined(
  mesh: Mesh,
  start: PointId,
  between: [PointId],
  end: PointId,
  edit locator: Locator,
) -> Bool {
  proved require start < mesh.points.size
  claim if result { is_straight_bank(mesh, start, end, end) }

  if stretches_at(mesh, end, edit locator).is_empty() { return false }

  // A point at which the row has reached each stretch.
  var reached = Map<StretchId, PointId>()
  for stretch in stretches_at(mesh, start, edit locator) { reached[stretch] = start }
  for point in between + [end] {
    invariant every stretch, from in reached {
      from < mesh.points.size
        and is_in_stretch(mesh, stretch, from)
        and is_straight_bank(mesh, start, end, from)
    }

    stretches = stretches_at(mesh, point, edit locator)
    from = stretches.filter_map(stretch => reached.get(stretch)).first() else continue
    if not mesh.points[point].is_on(mesh.points[from], mesh.points[end]) { continue }
    proof lengthen(mesh, start, end, from, point)
    if point == end { return true }
    for stretch in stretches { reached[stretch] = point }
  }

  false
}

// The stretches that a point is part of. One of its edges on the rim has no side that starts there,
// so this also looks at the sides that end there.
fn stretches_at(mesh: Mesh, point: PointId, edit locator: Locator) -> List<StretchId> {
  claim every stretch in result { is_in_stretch(mesh, stretch, point) }

  spokes = spokes_of(mesh, point, edit locator)
  (spokes + spokes.map(previous)).filter_map(side => mesh.sides[side].stretch)
}
