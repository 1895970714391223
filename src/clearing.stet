// Clears the way for a new bank, by flipping the edges that cross it until edges run along it.
import ./cover { folds_only, is_counterclockwise }
import ./folding { flip_unchecked }
import ./geometry { Point, turn }
import ./locate { Locator, spokes_of }
import ./mesh { Mesh, PointId, SideId, faces_twin, previous }
import ./revision { is_revision, revisions_chain }
import ./way { Obstacle, next_leg }

// Afterward, edges run straight from one point to the other. Returns a side of each triangle that
// has changed.
pub fn clear_way(
  edit mesh: Mesh,
  start: PointId,
  end: PointId,
  edit locator: Locator,
) -> List<SideId> {
  proved require is_counterclockwise(mesh), start < mesh.points.size, end < mesh.points.size
  claim if succeeds {
    mesh.points == old mesh.points and is_counterclockwise(mesh) and is_revision(old mesh, mesh)
  }

  claim never fails :outside

  var from = start, changed = List<SideId>()
  while from != end {
    spec earlier = mesh
    spokes = spokes_of(mesh, from, edit locator)
    match next_leg(mesh, spokes, mesh.points[end]) {
      :along(_, reached) => from = reached
      :across(first) => changed.append(clear_leg(edit mesh, first, mesh.points[end]))
    }

    proof revisions_chain(old mesh, earlier, mesh)
  }

  changed
}

// Makes an edge of a leg that runs across triangles, and returns a side of each that has changed.
// Here the leg runs from its origin O to E, and `first` is the side from R0 to L0:
//
//        L0 ---- L1 ---- L2
//       /                  \
//      O - - - - - - - - - - E
//       \                  /
//        R0 ---- R1 ---- R2
//
// 1. `fan_out` flips each crossed edge into a spoke of O. Counterclockwise, the spokes then lead to
//    R0, R1, R2, E, L2, L1 and L0, so the leg is an edge. But where one of those points is hidden
//    from O behind another, a triangle of the fan is folded.
// 2. `unfold_fan` mends that, first on the right of the leg and then on its left.
//
// That takes two flips at most for each crossed edge. Between two straight rows of points, flips
// that fold nothing would take time in the square of the rows' length.
fn clear_leg(edit mesh: Mesh, first: SideId, target: Point) -> List<SideId> {
  proved require is_counterclockwise(mesh)
  claim if succeeds {
    mesh.points == old mesh.points and is_counterclockwise(mesh) and is_revision(old mesh, mesh)
  }

  claim never fails :outside

  var changed = List<SideId>()
  (on_right, on_left) = fan_out(edit mesh, first, target, edit changed)
  spec fanned = mesh
  last_on_right = unfold_fan(edit mesh, previous(first), on_right, edit changed)
  proof revisions_chain(old mesh, fanned, mesh)
  leg = mesh.next_spoke(last_on_right)
  _ = unfold_fan(edit mesh, leg, on_left, edit changed)
  for at, each in changed {
    invariant folds_only(mesh, changed[at..])

    (a, b, c) = mesh.corners(each)
    proof faces_twin(mesh, each)
    if turn(a, b, c) <= 0 { panic("no fold is left once the convex corners are cut off") }
  }

  changed
}

// Flips each edge that a leg crosses, in turn, which makes it a spoke from the leg's origin to the
// corner beyond. Returns how many of the new spokes are on the leg's right, and how many on its
// left.
fn fan_out(
  edit mesh: Mesh,
  first: SideId,
  target: Point,
  edit changed: List<SideId>,
) -> (Int, Int) {
  proved require folds_only(mesh, changed)
  claim if succeeds {
    mesh.points == old mesh.points and is_revision(old mesh, mesh) and folds_only(mesh, changed)
  }

  claim never fails :outside

  origin = mesh.apex(first)
  var crossed = first, on_right = 0, on_left = 0
  loop {
    twin = mesh.sides[crossed].twin else fail Obstacle.leaves_pond
    if mesh.sides[crossed].is_bank() { fail Obstacle.crosses_bank }
    offset = turn(origin, target, mesh.apex(twin))
    spec earlier = mesh
    flip_unchecked(edit mesh, crossed, edit changed)
    proof revisions_chain(old mesh, earlier, mesh)
    if offset == 0 { return (on_right, on_left) }

    // The leg goes on across the edge from the new tip to the point on its other hand. If the tip
    // is on the left, the flip has moved that edge into the place of the one that was crossed.
    if offset > 0 {
      on_left += 1
    } else {
      on_right += 1
      crossed = previous(twin)
    }
  }
}

// Unfolds the part of a fan that's on one hand of its leg, which is the `count` spokes that come
// after `start`. Returns the last of them that stays, or the spoke to `start`'s tip if none does.
//
// This goes along the spokes' tips as Graham's scan for a convex hull does. Where a tip sticks out,
// flipping its spoke cuts off the triangle of that tip and its two neighbors. The tip before may
// then stick out, so it's tried again. Such a triangle holds no other point, since an edge ran
// from every tip across the leg. The tips that stay bulge toward the origin, so it can see them
// all, and none of their triangles is folded.
fn unfold_fan(edit mesh: Mesh, start: SideId, count: Int, edit changed: List<SideId>) -> SideId {
  claim mesh.points == old mesh.points and is_revision(old mesh, mesh)
  claim if folds_only(old mesh, old changed) { folds_only(mesh, changed) }

  var spoke = start, kept = 0
  for _ in 0..count {
    spoke = mesh.next_spoke(spoke)
    kept += 1

    // A flip puts the spoke before this one in its place.
    while kept > 0 and tip_sticks_out(mesh, spoke) {
      spec earlier = mesh
      flip_unchecked(edit mesh, spoke, edit changed)
      proof revisions_chain(old mesh, earlier, mesh)
      kept -= 1
    }
  }

  spoke
}

// Whether a spoke's tip and those on either side of it make a counterclockwise triangle.
fn tip_sticks_out(mesh: Mesh, spoke: SideId) -> Bool {
  (right, tip, left) = mesh.ear(spoke)
  turn(right, tip, left) > 0
}
