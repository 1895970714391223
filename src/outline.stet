// Makes a pond's first surface from its outline.
import ./delaunay
import ./geometry { Point, find_contact, turn }
import ./mesh { Mesh, PointId }
import ./surface { Surface }

// An edge is named by the position of the corner that it starts at.
pub type OutlineError = too_few_corners | edges_meet(one: Int, other: Int)

// The corners go around the pond in either direction. The last may repeat the first.
pub fn triangulate(corners: [Point]) -> Surface {
  is_closed = corners.size > 1 and corners.first() == corners.last()
  ring = if is_closed { corners[..corners.size - 1] } else { corners }
  if ring.size < 3 { fail OutlineError.too_few_corners }
  if find_contact(ring) is some((one, other)) { fail OutlineError.edges_meet(one, other) }

  points = if is_clockwise(ring) { ring.reversed() } else { copy ring }
  fill(points) catch e {
    panic("a simple ring gives a sound surface, but {e.messages[0]}")
  }
}

fn fill(ring: [Point]) -> Surface {
  var mesh = Mesh.of_triangles(copy ring, clip_ears(ring))
  delaunay.relax_all(edit mesh)
  Surface(mesh)
}

// A simple ring turns the way that it winds at its westernmost corner.
fn is_clockwise(ring: [Point]) -> Bool {
  at = ring.find_min_by(corner => corner.spot()) else panic("a ring has corners")
  turn(ring[(at + ring.size - 1) % ring.size], ring[at], ring[(at + 1) % ring.size]) < 0
}

// Cuts off one corner at a time, wherever the triangle there holds no other corner.
fn clip_ears(ring: [Point]) -> List<[PointId; 3]> {
  var before: List<PointId> = List.filled_by(ring.size, at => (at + ring.size - 1) % ring.size)
  var after: List<PointId> = List.filled_by(ring.size, at => (at + 1) % ring.size)

  // If any corner is in the way of a cut, then so is one that isn't convex.
  blockers = after.filter(at => turn(ring[before[at]], ring[at], ring[after[at]]) <= 0)

  var triangles = List<[PointId; 3]>(), b: PointId = 0
  while triangles.size < ring.size - 2 {
    (a, c) = (before[b], after[b])
    is_ear = turn(ring[a], ring[b], ring[c]) > 0
      and blockers.all(
        at => at == a or at == b or at == c or not ring[at].is_within(ring[a], ring[b], ring[c])
      )
    if is_ear {
      triangles.push([a, b, c])
      after[a] = c
      before[c] = a
    }

    b = if is_ear { a } else { c }
  }

  triangles
}
