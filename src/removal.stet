// Takes floor points out of a mesh.
import ./banks { has_same_banks, keeps_banks }
import ./delaunay
import ./geometry { turn }
import ./locate { Locator, spokes_of }
import ./mesh { Mesh, PointId, SideId, has_points_but, sides_of }
import ./patch { insertion_order }

// None of the points may be part of a bank. The rest are numbered afresh, in the same order.
pub fn without(take mesh: Mesh, is_removed: [Bool]) -> Mesh {
  claim has_points_but(old mesh.points, is_removed, result.points)
  claim has_same_banks(old mesh, result)

  ids = List.filled_by(mesh.points.size, id => id).filter(id => is_removed[id])

  // Undoing a good order of insertion keeps the walks short, and each point's neighbors few.
  order = insertion_order(ids.map(id => mesh.points[id]))
  var locator = Locator()
  for _, at in reverse order { cut_out(edit mesh, ids[at], edit locator) }

  mesh.without_points(is_removed)
}

// Fills a point's place with Delaunay triangles of its neighbors.
fn cut_out(edit mesh: Mesh, point: PointId, edit locator: Locator) {
  claim mesh.points == old mesh.points and mesh.banks == old mesh.banks
  claim keeps_banks(old mesh.sides, mesh.sides) and keeps_banks(mesh.sides, old mesh.sides)

  spokes = spokes_of(mesh, point, edit locator)
  var spoke = spokes[0], count = spokes.size
  while count > 3 {
    if can_cut_ear(mesh, spoke) {
      if mesh.sides[spoke].is_bank() { panic("a floor point has no bank edge") }
      mesh.flip(spoke)
      count -= 1
    }

    spoke = mesh.next_spoke(spoke)
  }

  second = mesh.next_spoke(spoke)
  first = min(spoke, min(second, mesh.next_spoke(second)))
  mesh.merge_triangles(first)
  locator.move_to(first)

  // Every new triangle is in the place of one that was around the point.
  places = spokes.filter(side => side < mesh.sides.size)
  delaunay.relax(edit mesh, places.flat_map(side => sides_of(side)))
}

// Whether flipping a spoke would cut off a sound triangle, and not the point with it. The neighbors
// always have two such ears, and the point is inside one at most. It may be left on the new edge,
// as it has to be in a grid, since its own triangles are about to go.
fn can_cut_ear(mesh: Mesh, spoke: SideId) -> Bool {
  (point, _) = mesh.ends(spoke)
  (right, tip, left) = mesh.ear(spoke)
  turn(right, tip, left) > 0 and turn(point, right, left) >= 0
}
