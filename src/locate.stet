// Finds the triangle that a point falls in.
import ./cover {
  corners_at, has_no_repeat, holds, is_counterclockwise, is_in_pond, is_outside, is_unmatched,
  layers, lists_rim, only_rim_is_left, rim_has_every_side, spot_of, start_of, triangle_area,
  triangle_covers, triangles_fill_rim,
}
import ./geometry { Point, area_of, lies_on, on_edge_is_within, turn }
import ./mesh { Mesh, SideId, next, previous, sides_of }
import ./winding { crossing, offset, triangle_winds_once }

part proofs/locate

// `inside` has a side of a triangle that holds the point, perhaps on an edge or at a corner.
pub type Location = inside(SideId) | outside(rim: List<SideId>)

// Remembers where the last point was and where the rim is, so that the next search is quick. The
// mesh may be edited between searches.
pub type Locator { near: SideId, rim: List<SideId> = [] }
  claim has_no_repeat(@rim)

pub fn Locator.new(near: SideId = 0) -> Locator { Locator { near } }

// An edit that removes triangles has to say where to start the next search.
pub fn Locator.move_to(edit self, side: SideId) { @near = side }

pub fn Locator.find(edit self, mesh: Mesh, point: Point) -> Location {
  claim if is_counterclockwise(mesh) {
    match result {
      :inside(side) => side < mesh.sides.size and holds(mesh, side, point)
      :outside(_) => is_outside(mesh, point)
    }
  }

  claim if result is :outside(rim) { lists_rim(mesh.sides, rim) }

  found = walk_toward(mesh, point, @near) else @search_from_rim(mesh, point)
  @near = found else return :outside(@rim)
  :inside(@near)
}

// This can be stopped by the rim of a pond that isn't convex, and banks can make it go in circles.
fn walk_toward(mesh: Mesh, point: Point, start: SideId) -> SideId? {
  claim if result is some(found) { found < mesh.sides.size and holds(mesh, found, point) }

  var side = start
  for _ in 0..mesh.triangle_count() {
    exit = sides_of(side).first_where(each => is_beyond(mesh, each, point)) else return side
    side = try mesh.sides[exit].twin
  }

  none
}

fn is_beyond(mesh: Mesh, side: SideId, point: Point) -> Bool {
  (a, b) = mesh.ends(side)
  turn(a, b, point) < 0
}

// A point of the pond is on the rim, or else can be reached by going due east from it.
fn Locator.search_from_rim(edit self, mesh: Mesh, point: Point) -> SideId? {
  claim lists_rim(mesh.sides, @rim)
  claim if is_counterclockwise(mesh) {
    if result is some(found) {
      found < mesh.sides.size and holds(mesh, found, point)
    } else {
      is_outside(mesh, point)
    }
  }

  if not is_whole_rim(mesh, @rim) { @rim = whole_rim(mesh) }
  for side in @rim {
    (a, b) = mesh.ends(side)
    proof tests_of_side(mesh, point, side)
    if point.is_on(a, b) { return side }
    is_due_west = b.y <= point.y < a.y and turn(a, b, point) > 0
    if is_due_west and walk_east(mesh, point, side) is some(found) { return found }
  }

  proof all_dead_ends(mesh, point, @rim)
  none
}

// Following the rim is much quicker than looking at every side, and finds all of a surface's.
fn whole_rim(mesh: Mesh) -> List<SideId> {
  claim lists_rim(mesh.sides, result)

  rim = mesh.rim()
  if rim.size == mesh.rim_size { return rim }

  var all = List<SideId>()
  for at, side in mesh.sides {
    if side.twin is none { all.push(at) }
  }

  all
}

fn is_whole_rim(mesh: Mesh, sides: [SideId]) -> Bool {
  claim if result and has_no_repeat(sides) { lists_rim(mesh.sides, sides) }

  if sides.size != mesh.rim_size { return false }
  var last = sides.last() else return false
  if last >= mesh.sides.size { return false }
  for side in sides {
    if side >= mesh.sides.size { return false }
    if mesh.sides[side].twin is not none or mesh.sides[side].from != mesh.sides[last].to {
      return false
    }

    last = side
  }

  true
}

// Follows a line a hair north of the point, which therefore never hits a corner. Returns none if it
// leaves the pond before it gets there.
fn walk_east(mesh: Mesh, point: Point, entry: SideId) -> SideId? {
  claim if result is some(found) {
    found < mesh.sides.size and holds(mesh, found, point)
  } else {
    not leads_to(mesh, point, entry)
  }

  var side = entry
  loop {
    invariant if leads_to(mesh, point, entry) { leads_to(mesh, point, side) }

    (a, b, c) = mesh.corners(side)
    proof one_step(mesh, point, side)
    if point.is_within(a, b, c) { return side }
    side = try mesh.sides[if c.y > point.y { next(side) } else { previous(side) }].twin
  }
}

// The sides that start at a point.
pub fn spokes_of(mesh: Mesh, point: mesh.PointId, edit locator: Locator) -> List<SideId> {
  claim every spoke in result { spoke < mesh.sides.size and mesh.sides[spoke].from == point }

  :inside(triangle) = locator.find(mesh, mesh.points[point]) else panic("a corner is in the pond")
  first = sides_of(triangle).first_where(side => mesh.sides[side].from == point)
    else panic("a triangle that holds a point of the mesh has it as a corner")

  var spokes: List<SideId> = [first], spoke = first
  while mesh.sides[previous(spoke)].twin is some(turned) {
    invariant spokes.has(spoke)
      and every each in spokes { each < mesh.sides.size and mesh.sides[each].from == point }

    if turned == first { return spokes }
    spoke = turned
    spokes.push(spoke)
  }

  // That met the rim, so the rest are the other way around.
  spoke = first
  while mesh.sides[spoke].twin is some(twin) {
    invariant spoke < mesh.sides.size
      and mesh.sides[spoke].from == point
      and every each in spokes { each < mesh.sides.size and mesh.sides[each].from == point }

    spoke = next(twin)
    spokes.push(spoke)
  }

  spokes
}
