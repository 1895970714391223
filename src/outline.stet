// Makes a pond's first surface from its outline.
import ./contact { find_contact }
import ./cover {
  along, around_rim, around_triangle, has_no_repeat, is_in_pond, point_at, reverses,
  triangles_add_up,
}
import ./delaunay
import ./geometry { Point, following, turn }
import ./mesh { Mesh, PointId, has_triangles }
import ./surface { Surface }
import ./winding { Spot, corner, crossing, winding }

part proofs/outline

// An edge is named by the position of the corner that it starts at.
pub type OutlineError = too_few_corners | edges_meet(one: Int, other: Int)

// The corners go around the pond in either direction. The last may repeat the first.
pub fn triangulate(corners: [Point]) -> Surface {
  // The pond is just what the outline goes around, and its points are the outline's corners.
  claim if succeeds {
    every spot: Spot {
      is_in_pond(result.mesh, spot) == (winding(corners, spot) != 0)
    }
  }

  claim if succeeds {
    (every point in corners { result.mesh.points.has(point) })
      and every point in result.mesh.points { corners.has(point) }
  }

  is_closed = corners.size > 1 and corners.first() == corners.last()
  ring = if is_closed { corners[..corners.size - 1] } else { corners }
  if ring.size < 3 { fail OutlineError.too_few_corners }
  if find_contact(ring) is some((one, other)) { fail OutlineError.edges_meet(one, other) }

  points = if is_clockwise(ring) { ring.reversed() } else { copy ring }
  prove every spot: Spot {
    (winding(points, spot) == 0) == (winding(corners, spot) == 0)
  } by {
    reversed_winds_back(ring, spot)
    if is_closed { closing_adds_nothing(corners, spot) }
  }

  fill(points) catch e {
    panic("a simple ring gives a sound surface, but {e.messages[0]}")
  }
}

fn fill(ring: [Point]) -> Surface {
  require ring.size >= 3
  claim if succeeds {
    result.mesh.points == ring
      and every spot: Spot { around_rim(result.mesh, :turns(spot)) == winding(ring, spot) }
  }

  triangles = clip_ears(ring)
  var mesh = Mesh.of_triangles(copy ring, triangles)
  prove every spot: Spot { around_rim(mesh, :turns(spot)) == winding(ring, spot) } by {
    rim_is_ring(mesh, triangles, spot)
  }

  delaunay.relax_all(edit mesh)
  Surface(mesh)
}

// A simple ring turns the way that it winds at its westernmost corner.
fn is_clockwise(ring: [Point]) -> Bool {
  at = ring.find_min_by(corner => corner.spot()) else panic("a ring has corners")
  turn(ring[(at + ring.size - 1) % ring.size], ring[at], ring[(at + 1) % ring.size]) < 0
}

// Cuts off one corner at a time, wherever the triangle there holds no other corner.
fn clip_ears(ring: [Point]) -> List<[PointId; 3]> {
  require ring.size >= 3
  claim every spot: Spot { turns_of_all(ring, result, spot) == winding(ring, spot) }

  var before: List<PointId> = List.filled_by(ring.size, at => (at + ring.size - 1) % ring.size)
  var after: List<PointId> = List.filled_by(ring.size, at => (at + 1) % ring.size)

  // If any corner is in the way of a cut, then so is one that isn't convex.
  blockers = after.filter(at => turn(ring[before[at]], ring[at], ring[after[at]]) <= 0)

  var triangles = List<[PointId; 3]>(), b: PointId = 0
  spec var left = range_list(0, ring.size)
  prove every spot: Spot {
    turns_of_rest(ring, left, after, spot) == winding(ring, spot)
  } by {
    at_first(ring, after, spot)
  }

  while triangles.size < ring.size - 2 {
    invariant left.size + triangles.size == ring.size and left.size >= 2 and left[0] == b
    invariant are_linked(left, before, after, ring.size)
    invariant every spot: Spot {
      turns_of_all(ring, triangles, spot) + turns_of_rest(ring, left, after, spot)
        == winding(ring, spot)
    }

    spec (was_before, was_after) = (before, after)
    (a, c) = (before[b], after[b])
    is_ear = turn(ring[a], ring[b], ring[c]) > 0
      and blockers.all(
        at => at == a or at == b or at == c or not ring[at].is_within(ring[a], ring[b], ring[c])
      )
    if is_ear {
      triangles.push([a, b, c])
      after[a] = c
      before[c] = a
      proof cut_ear(ring, left, was_before, was_after, before, after)
    } else {
      proof move_on(ring, left, before, after)
    }

    spec left = if is_ear { without_ear(left) } else { rotated(left) }
    b = if is_ear { a } else { c }
  }

  prove every spot: Spot { turns_of_rest(ring, left, after, spot) == 0 } by {
    at_last(ring, left, before, after, spot)
  }

  triangles
}
