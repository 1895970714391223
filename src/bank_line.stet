// Marks a bank inside the pond, such as a dike or the foot of a slope, along a line of points.
import ./delaunay
import ./geometry { Point, crosses, dot, turn }
import ./insertion { insert }
import ./locate { Locator }
import ./mesh { Mesh, PointId, SideId, next, previous, sides_of }
import ./surface { Surface }

pub table Obstacle | message: Str {
  outside          | "the point is outside the pond"
  leaves_pond      | "the bank would leave the pond on its way to this point"
  crosses_bank     | "the bank would cross another on its way here, so add a point where they meet"
}

// The position in the line of the point that couldn't be reached, and why.
pub data Blocked { at: Int, obstacle: Obstacle }

// Inserts each point, and joins it to the one before by bank edges.
pub fn mark(surface: Surface, line: [Point]) -> Surface {
  var mesh = copy surface.mesh, locator = Locator(), last: PointId? = none
  for at, point in line {
    id = insert(edit mesh, point, edit locator) else fail Blocked { at, obstacle: :outside }
    if last is some(start) {
      join(edit mesh, start, id, edit locator) catch obstacle { fail Blocked { at, obstacle } }
    }

    last = id
  }

  Surface.of_edited(mesh)
}

// The way to the next point that's exactly on a line. Each side that it crosses runs from the
// line's right to its left.
type Stretch = along(side: SideId, reached: PointId) | across(sides: List<SideId>)

fn join(edit mesh: Mesh, start: PointId, end: PointId, edit locator: Locator) {
  var from = start, disturbed = List<SideId>()
  while from != end {
    spokes = spokes_of(mesh, from, edit locator)
    match next_stretch(mesh, spokes, mesh.points[end]) {
      :along(side, reached) => {
        mesh.mark_bank(side)
        from = reached
      }
      :across(sides) => {
        side = side_to_flip(mesh, sides, mesh.points[from], mesh.points[end])
        disturbed.extend(sides_of(side))
        disturbed.extend(sides_of(cross(mesh, side)))
        mesh.flip(side)
      }
    }
  }

  delaunay.relax(edit mesh, disturbed)
}

// The sides that start at a point.
fn spokes_of(mesh: Mesh, point: PointId, edit locator: Locator) -> List<SideId> {
  :inside(triangle) = locator.find(mesh, mesh.points[point]) else panic("a corner is in the pond")
  first = sides_of(triangle).first_where(side => mesh.sides[side].from == point)
    else panic("a triangle that holds a point of the mesh has it as a corner")

  var spokes: List<SideId> = [first], spoke = first
  while mesh.sides[previous(spoke)].twin is some(turned) {
    if turned == first { return spokes }
    spoke = turned
    spokes.push(spoke)
  }

  // That met the rim, so the rest are the other way around.
  spoke = first
  while mesh.sides[spoke].twin is some(twin) {
    spoke = next(twin)
    spokes.push(spoke)
  }

  spokes
}

fn next_stretch(mesh: Mesh, spokes: [SideId], target: Point) -> Stretch {
  for spoke in spokes {
    (a, b, c) = mesh.corners(spoke)
    if b.is_on(a, target) { return :along(spoke, mesh.sides[spoke].to) }
    if c.is_on(a, target) {
      return :along(previous(spoke), mesh.sides[previous(spoke)].from)
    }

    if turn(a, target, b) < 0 < turn(a, target, c) {
      return :across(crossed_sides(mesh, next(spoke), a, target))
    }
  }

  fail Obstacle.leaves_pond
}

fn crossed_sides(mesh: Mesh, first: SideId, origin: Point, target: Point) -> List<SideId> {
  var crossed = List<SideId>(), side = first
  loop {
    crossed.push(side)
    twin = cross(mesh, side)
    offset = turn(origin, target, mesh.apex(twin))
    if offset == 0 { return crossed }
    side = if offset > 0 { next(twin) } else { previous(twin) }
  }
}

// Returns the twin of a side that a new bank may pass through.
fn cross(mesh: Mesh, side: SideId) -> SideId {
  twin = mesh.sides[side].twin else fail Obstacle.leaves_pond
  if mesh.sides[side].is_bank() { fail Obstacle.crosses_bank }
  twin
}

// The point that's farthest to the left is a convex corner of the crossed triangles, so one of its
// crossed edges can be flipped. That leaves it with one fewer and brings in no new point, so the
// way is clear in the end. Flipping any edge that can be flipped might go on forever.
fn side_to_flip(mesh: Mesh, crossed: [SideId], origin: Point, target: Point) -> SideId {
  farthest = crossed.max_by(side => {
    (_, left) = mesh.ends(side)
    (turn(origin, target, left), dot(origin, target, left))
  }) else panic("some side is crossed")

  crossed.last_where(
    side => mesh.sides[side].to == mesh.sides[farthest].to and can_flip(mesh, side)
  ) else panic("a convex corner has an edge that can be flipped")
}

fn can_flip(mesh: Mesh, side: SideId) -> Bool {
  (a, b, c) = mesh.corners(side)
  mesh.sides[side].twin is some(twin) and crosses(a, b, c, mesh.apex(twin))
}
