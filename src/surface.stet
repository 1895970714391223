// A mesh that's known to cover its pond exactly once, and to have all of its banks.
import ./banks {
  both_ends_are_reached, is_by_stretch, is_reached, odd_ones_go_together, start_is_reached,
  stretches_are_unbroken, stretches_follow_lines,
}
import ./contact { find_contact }
import ./cover {
  covers_pond_once, is_counterclockwise, simple_rim_is_covered_once, total_area, triangle_area,
}
import ./geometry { Point, turn }
import ./mesh { Defects, MarkedStretch, Mesh, PointId }

part proofs/surface

pub type Surface { pub readonly mesh: Mesh }
  // The triangles cover the pond without overlapping, and each point is a corner of one.
  claim @mesh.sides.size > 0 and is_counterclockwise(@mesh) and covers_pond_once(@mesh)
  claim every id in 0..@mesh.points.size {
    any side in @mesh.sides { side.from == id }
  }
  // Each stretch runs from end to end, within 50 mm of the line that was first marked.
  claim stretches_are_unbroken(@mesh) and stretches_follow_lines(@mesh)
  // It passes the checks that a file has to.
  claim cover_defects(@mesh).is_empty()
  claim bank_defects(@mesh).is_empty()

pub spec fn passes_checks(mesh: Mesh) -> Bool {
  cover_defects(mesh).is_empty() and bank_defects(mesh).is_empty()
}

pub fn Surface.new(take mesh: Mesh) -> Surface {
  claim if succeeds { result.mesh == mesh }
  claim succeeds == passes_checks(mesh)

  messages = cover_defects(mesh) + bank_defects(mesh)
  if not messages.is_empty() { fail Defects { messages } }
  Surface { mesh }
}

// Checks this program's own work, so that a bug can't reach a file.
pub fn Surface.of_edited(take mesh: Mesh) -> Surface {
  claim result.mesh == mesh

  Surface(mesh) catch e { panic("an edit spoiled the surface: {e.messages[0]}") }
}

pub spec fn is_deepest(mesh: Mesh, point: Point) -> Bool {
  mesh.points.has(point) and every other in mesh.points { point.z <= other.z }
}

pub spec fn is_brim(mesh: Mesh, point: Point) -> Bool {
  (any side in mesh.sides { side.twin is none and mesh.points[side.from] == point })
    and every side in mesh.sides { side.twin is not none or point.z <= mesh.points[side.from].z }
}

pub fn Surface.deepest(self) -> Point {
  claim is_deepest(@mesh, result)

  lowest(@mesh.points)
}

// The lowest point of the rim, where the pond overflows.
pub fn Surface.brim(self) -> Point {
  claim is_brim(@mesh, result)

  lowest(@mesh.sides.filter(side => side.twin is none).map(side => @mesh.points[side.from]))
}

fn lowest(points: [Point]) -> Point {
  claim points.has(result) and every point in points { result.z <= point.z }

  points.min_by(point => (point.z, point.spot())) else panic("a surface has a rim")
}

// Twice the pond's area, which is a whole number of square millimeters.
pub fn Surface.double_area(self) -> i128 {
  claim result == total_area(@mesh)

  var total: i128 = 0
  for triangle in 0..@mesh.triangle_count() {
    invariant total == range_list(0, triangle).sum(done => triangle_area(@mesh, done))

    (a, b, c) = @mesh.corners(3 * triangle)
    total += turn(a, b, c)
  }

  total
}

// If every triangle runs counterclockwise and twins run opposite ways, then the number of triangles
// over a spot is the number of times that the rim winds around it. So if the rim is one loop that
// never meets itself, there's no gap or overlap, and no two triangles need to be compared.
fn cover_defects(mesh: Mesh) -> List<Text> {
  claim if result.is_empty() {
    mesh.sides.size > 0
      and is_counterclockwise(mesh)
      and covers_pond_once(mesh)
      and every id in 0..mesh.points.size {
        any side in mesh.sides { side.from == id }
      }
  }

  if mesh.sides.is_empty() { return ["there are no triangles"] }
  triangle_defects(mesh) + rim_defects(mesh) + point_defects(mesh)
}

fn triangle_defects(mesh: Mesh) -> List<Text> {
  claim result.is_empty() == is_counterclockwise(mesh)

  var messages = List<Text>()
  for triangle in 0..mesh.triangle_count() {
    invariant messages.is_empty() == every done in 0..triangle { triangle_area(mesh, done) > 0 }

    (a, b, c) = mesh.corners(3 * triangle)
    area = turn(a, b, c)
    if area == 0 { messages.push("triangle {triangle} has no area") }
    if area < 0 {
      messages.push("triangle {triangle} is folded over: its corners run clockwise")
    }
  }

  messages
}

fn rim_defects(mesh: Mesh) -> List<Text> {
  claim if result.is_empty() and is_counterclockwise(mesh) { covers_pond_once(mesh) }

  rim = mesh.rim()
  if rim.size < 3 { return ["the rim encloses nothing"] }
  if rim.size != mesh.rim_size {
    return ["the rim isn't one loop: there's a hole, a slit or a separate piece"]
  }

  corners = rim.map(side => mesh.sides[side].from)
  ring = corners.map(corner => mesh.points[corner])
  (one, other) = find_contact(ring) else {
    proof simple_rim_is_covered_once(mesh, rim, ring)
    return []
  }

  ["the rim meets itself, on the edges that start at points {corners[one]} and {corners[other]}"]
}

fn point_defects(mesh: Mesh) -> List<Text> {
  claim if result.is_empty() {
    every id in 0..mesh.points.size {
      any side in mesh.sides { side.from == id }
    }
  }

  var is_used = List.filled(mesh.points.size, false), messages = List<Text>()
  for side in mesh.sides {
    invariant every id, used in is_used {
      if used {
        any each in mesh.sides { each.from == id }
      }
    }

    is_used[side.from] = true
  }

  for point in 0..is_used.size {
    if not is_used[point] { messages.push("point {point} is in no triangle") }
  }

  messages
}

fn bank_defects(mesh: Mesh) -> List<Text> {
  claim if result.is_empty() {
    stretches_are_unbroken(mesh) and stretches_follow_lines(mesh)
  }

  var edge_ends = List.filled(mesh.stretches.size, List<PointId>()), messages = List<Text>()
  for at, side in mesh.sides {
    invariant if messages.is_empty() { lists_ends(mesh, edge_ends, at) }
    invariant every id, ends in edge_ends { are_in_pairs(mesh, id, ends) }

    stretch = side.stretch else continue
    if side.twin is some(twin) and twin < at { continue }
    if stretch < edge_ends.size {
      proof one_more_pair(mesh, at, stretch, edge_ends[stretch])
      edge_ends[stretch].extend([side.from, side.to])
    } else {
      messages.push("triangle {at / 3}, side {at % 3}: its bank doesn't exist")
    }
  }

  for id, stretch in mesh.stretches {
    invariant if messages.is_empty() {
      lists_ends(mesh, edge_ends, mesh.sides.size) and every done in 0..id {
        is_reached(mesh.sides, done, mesh.stretches[done].start, mesh.stretches[done].end)
          and every point in edge_ends[done] { is_by_stretch(mesh, done, point) }
      }
    }

    if not is_unbroken(stretch, edge_ends[id]) {
      messages.push(
        "bank {id} doesn't run unbroken from point {stretch.start} to point {stretch.end}"
      )
      continue
    }

    proof end_is_reached(mesh, id, edge_ends[id])
    (start, end) = (mesh.points[stretch.start], mesh.points[stretch.end])
    if edge_ends[id].first_where(at => not mesh.points[at].is_along(start, end)) is some(stray) {
      messages.push("bank {id} strays from its line at point {stray}")
    }
  }

  messages
}

// Some edges lead from one end of a stretch to the other if those are the only points at which an
// odd number of them end.
fn is_unbroken(stretch: MarkedStretch, edge_ends: [PointId]) -> Bool {
  claim if result { only_ends_are_odd(stretch, edge_ends) }

  var odd = Set<PointId>()
  for at, point in edge_ends {
    invariant every each: PointId { odd.has(each) == (edge_ends[..at].count_of(each) % 2 == 1) }

    if odd.has(point) { odd.swap_remove(point) } else { odd.add(point) }
  }

  odd == Set.of([stretch.start, stretch.end])
}
