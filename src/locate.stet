// Finds the triangle that a point falls in.
import ./geometry { Point, turn }
import ./mesh { Mesh, SideId, next, previous, sides_of }

// `inside` has a side of a triangle that holds the point, perhaps on an edge or at a corner.
pub type Location = inside(SideId) | outside(rim: List<SideId>)

// Walks toward the point, so it's quickest if `start` is near. The walk can be stopped by the rim
// of a pond that isn't convex, and banks can make it go in circles, so it has a fallback.
pub fn locate(mesh: Mesh, point: Point, start: SideId) -> Location {
  var side = start
  for _ in 0..mesh.triangle_count() {
    exit =
      sides_of(side).first_where(each => is_beyond(mesh, each, point)) else return :inside(side)
    side = mesh.sides[exit].twin else return search_from_rim(mesh, point, exit)
  }

  rim_side = mesh.sides.find_where(each => each.twin is none) else panic("a pond has a rim")
  search_from_rim(mesh, point, rim_side)
}

fn is_beyond(mesh: Mesh, side: SideId, point: Point) -> Bool {
  (a, b) = mesh.ends(side)
  turn(a, b, point) < 0
}

// A point of the pond is on the rim, or else can be reached by going due east from it.
fn search_from_rim(mesh: Mesh, point: Point, rim_side: SideId) -> Location {
  rim = mesh.rim_from(rim_side)
  for side in rim {
    (a, b) = mesh.ends(side)
    if point.is_on(a, b) { return :inside(side) }
    is_due_west = b.y <= point.y < a.y and turn(a, b, point) > 0
    if is_due_west and walk_east(mesh, point, side) is some(found) { return :inside(found) }
  }

  :outside(rim)
}

// Follows a line a hair north of the point, which therefore never hits a corner. Returns none if it
// leaves the pond before it gets there.
fn walk_east(mesh: Mesh, point: Point, entry: SideId) -> SideId? {
  var side = entry
  loop {
    (a, b, c) = mesh.corners(side)
    if point.is_within(a, b, c) { return side }
    side = try mesh.sides[if c.y > point.y { next(side) } else { previous(side) }].twin
  }
}
