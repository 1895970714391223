// Finds the triangle that a point falls in.
import ./geometry { Point, turn }
import ./mesh { Mesh, SideId, next, previous, sides_of }

// `inside` has a side of a triangle that holds the point, perhaps on an edge or at a corner.
pub type Location = inside(SideId) | outside(rim: List<SideId>)

// Remembers where the last point was and where the rim is, so that the next search is quick. The
// mesh may be edited between searches.
pub type Locator { near: SideId, rim: List<SideId> = [] }

pub fn Locator.new(near: SideId = 0) -> Locator { Locator { near } }

pub fn Locator.find(edit self, mesh: Mesh, point: Point) -> Location {
  found = walk_toward(mesh, point, @near) else @search_from_rim(mesh, point)
  @near = found else return :outside(@rim)
  :inside(@near)
}

// This can be stopped by the rim of a pond that isn't convex, and banks can make it go in circles.
fn walk_toward(mesh: Mesh, point: Point, start: SideId) -> SideId? {
  var side = start
  for _ in 0..mesh.triangle_count() {
    exit = sides_of(side).first_where(each => is_beyond(mesh, each, point)) else return side
    side = try mesh.sides[exit].twin
  }

  none
}

fn is_beyond(mesh: Mesh, side: SideId, point: Point) -> Bool {
  (a, b) = mesh.ends(side)
  turn(a, b, point) < 0
}

// A point of the pond is on the rim, or else can be reached by going due east from it.
fn Locator.search_from_rim(edit self, mesh: Mesh, point: Point) -> SideId? {
  if not is_whole_rim(mesh, @rim) { @rim = mesh.rim() }
  for side in @rim {
    (a, b) = mesh.ends(side)
    if point.is_on(a, b) { return side }
    is_due_west = b.y <= point.y < a.y and turn(a, b, point) > 0
    if is_due_west and walk_east(mesh, point, side) is some(found) { return found }
  }

  none
}

fn is_whole_rim(mesh: Mesh, sides: [SideId]) -> Bool {
  var last = sides.last() else return false
  for side in sides {
    if mesh.sides[side].twin is not none or mesh.sides[side].from != mesh.sides[last].to {
      return false
    }

    last = side
  }

  true
}

// Follows a line a hair north of the point, which therefore never hits a corner. Returns none if it
// leaves the pond before it gets there.
fn walk_east(mesh: Mesh, point: Point, entry: SideId) -> SideId? {
  var side = entry
  loop {
    (a, b, c) = mesh.corners(side)
    if point.is_within(a, b, c) { return side }
    side = try mesh.sides[if c.y > point.y { next(side) } else { previous(side) }].twin
  }
}
