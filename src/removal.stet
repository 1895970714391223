// Takes floor points out of a mesh.
import ./banks { has_same_banks, keeps_banks }
import ./delaunay
import ./geometry { dot, turn }
import ./locate { Locator, spokes_of }
import ./mesh { Mesh, PointId, SideId, has_points_but, sides_of }
import ./point_order { insertion_order }

// With so few neighbors, it's quicker to cut off any ears, and mend the triangles afterward.
const few_spokes = 16

// None of the points may be part of a bank. The rest are numbered afresh, in the same order.
pub fn without(take mesh: Mesh, is_removed: [Bool]) -> Mesh {
  claim has_points_but(old mesh.points, is_removed, result.points)
  claim has_same_banks(old mesh, result)

  ids = List.filled_by(mesh.points.size, id => id).filter(id => is_removed[id])

  // Undoing a good order of insertion keeps the walks short, and each point's neighbors few.
  order = insertion_order(ids.map(id => mesh.points[id]))
  var locator = Locator()
  for _, at in reverse order { cut_out(edit mesh, ids[at], edit locator) }

  mesh.without_points(is_removed)
}

// Fills a point's place with Delaunay triangles of its neighbors.
fn cut_out(edit mesh: Mesh, point: PointId, edit locator: Locator) {
  claim mesh.points == old mesh.points and mesh.stretches == old mesh.stretches
  claim keeps_banks(old mesh.sides, mesh.sides) and keeps_banks(mesh.sides, old mesh.sides)

  spokes = spokes_of(mesh, point, edit locator)
  var spoke = if spokes.size > few_spokes { thin_out(edit mesh, spokes) } else { spokes[0] }
  var count = min(spokes.size, few_spokes)
  while count > 3 {
    if can_cut_ear(mesh, spoke) {
      if mesh.sides[spoke].is_bank() { panic("a floor point has no bank edge") }
      mesh.flip(spoke)
      count -= 1
    }

    spoke = mesh.next_spoke(spoke)
  }

  second = mesh.next_spoke(spoke)
  first = min(spoke, min(second, mesh.next_spoke(second)))
  mesh.merge_triangles(first)
  locator.move_to(first)

  // Every new triangle is in the place of one that was around the point.
  places = spokes.filter(side => side < mesh.sides.size)
  delaunay.relax(edit mesh, places.flat_map(side => sides_of(side)))
}

// Cuts off ears until a point has few spokes, and returns one of those. The ear whose circle holds
// the point least deeply is a Delaunay triangle, as Devillers showed. Any other order could leave
// as many flips to do as the square of the number of spokes. Rounding only leaves a few.
fn thin_out(edit mesh: Mesh, spokes: [SideId]) -> SideId {
  claim mesh.points == old mesh.points and mesh.stretches == old mesh.stretches
  claim keeps_banks(old mesh.sides, mesh.sides) and keeps_banks(mesh.sides, old mesh.sides)

  point = mesh.sides[spokes[0]].from
  var ears = Heap.of(spokes.filter_map(spoke => ear_at(mesh, spoke)), is_shallower)
  var count = spokes.size
  loop {
    ear = ears.pop(is_shallower) else panic("a point's neighbors have an ear to cut off")

    // An earlier flip may have moved the spoke, or changed its ear.
    if mesh.sides[ear.spoke].from != point or ear_at(mesh, ear.spoke) != ear { continue }
    if mesh.sides[ear.spoke].is_bank() { panic("a floor point has no bank edge") }
    mesh.flip(ear.spoke)
    count -= 1
    if count == few_spokes { return ear.spoke }
    for beside in [ear.spoke, mesh.next_spoke(ear.spoke)] {
      if ear_at(mesh, beside) is some(changed) { ears.push(changed, is_shallower) }
    }
  }
}

// `depth` is the square of the radius of the ear's circle, less that of the point's distance from
// its center.
data Ear { spoke: SideId, depth: F64 }

fn is_shallower(one: Ear, other: Ear) -> Bool { one.depth < other.depth }

fn ear_at(mesh: Mesh, spoke: SideId) -> Ear? {
  if not can_cut_ear(mesh, spoke) { return none }
  (point, _) = mesh.ends(spoke)
  (right, tip, left) = mesh.ear(spoke)
  cotangent = F64(dot(left, right, tip)) / F64(turn(right, tip, left))
  Ear { spoke, depth: F64(turn(right, tip, point)) * cotangent - F64(dot(point, right, tip)) }
}

// Whether flipping a spoke would cut off a sound triangle, and not the point with it. The neighbors
// always have two such ears, and the point is inside one at most. It may be left on the new edge,
// as it has to be in a grid, since its own triangles are about to go.
fn can_cut_ear(mesh: Mesh, spoke: SideId) -> Bool {
  (point, _) = mesh.ends(spoke)
  (right, tip, left) = mesh.ear(spoke)
  turn(right, tip, left) > 0 and turn(point, right, left) >= 0
}
