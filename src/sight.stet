// Finds the points of a survey that cover an old point: those that are within reach of it, and that
// no bank hides.
import ./bounds { Bounds }
import ./geometry { Height, Point, crosses, dot, turn }
import ./line_tree { LineTree }
import ./nearby { Line }

// In millimeters.
pub type Reach = Int where it > 0

// A shot is a floor point of the survey, and is kept as a line of no length. A wall is a bank edge.
pub type Sight { shots: LineTree?, walls: LineTree, reach: Reach }

pub fn Sight.new(shots: [Point], take walls: List<Line>, reach: Reach) -> Sight {
  require not walls.is_empty()

  dots = shots.map(shot => Line { start: shot, end: shot })
  Sight {
    shots: if dots.is_empty() { none } else { LineTree(dots) },
    walls: LineTree(walls),
    reach,
  }
}

// The height of the lowest shot that covers a point, or none if no shot does. The search ends early
// at any such shot that's no higher than `enough`.
pub fn Sight.lowest_cover(self, point: Point, enough: Height) -> Height? {
  var search = Search { point, enough }
  if @shots is some(shots) { @look_in(shots, edit search) }
  search.lowest
}

data Search { point: Point, enough: Height, lowest: Height? = none }

fn Search.needs(self, height: Height) -> Bool {
  lowest = @lowest else return true
  height < lowest and @enough < lowest
}

fn Sight.look_in(self, shots: LineTree, edit search: Search) {
  point = search.point
  if not search.needs(shots.low) or square_distance(shots.bounds, point) > i128(@reach) * @reach {
    return
  }

  for line in shots.lines {
    shot = line.start
    if not search.needs(shot.z) or dot(point, shot, shot) > i128(@reach) * @reach { continue }
    if wall_between(@walls, shot, point) is none { search.lowest = shot.z }
  }

  // The nearer shots are the likelier to be in sight.
  [one, other] = shots.halves else return
  first = Int(square_distance(other.bounds, point) < square_distance(one.bounds, point))
  @look_in(shots.halves[first], edit search)
  @look_in(shots.halves[1 - first], edit search)
}

fn square_distance(bounds: Bounds, point: Point) -> i128 {
  nearest = bounds.nearest_to(point.x, point.y)
  dot(point, nearest, nearest)
}

fn wall_between(walls: LineTree, shot: Point, point: Point) -> Line? {
  if not may_meet(walls.bounds, shot, point) { return none }
  for wall in walls.lines {
    if is_between(wall, shot, point) { return wall }
  }

  for half in walls.halves {
    if wall_between(half, shot, point) is some(wall) { return wall }
  }

  none
}

// A segment misses a box that's beyond its own, or all to one side of it.
fn may_meet(bounds: Bounds, a: Point, b: Point) -> Bool {
  if bounds.east < min(a.x, b.x) or max(a.x, b.x) < bounds.west { return false }
  if bounds.north < min(a.y, b.y) or max(a.y, b.y) < bounds.south { return false }
  corners = bounds.corners()
  corners.any(corner => turn(a, b, corner) <= 0) and corners.any(corner => turn(a, b, corner) >= 0)
}

fn is_between(wall: Line, shot: Point, point: Point) -> Bool {
  Line { start, end } = wall
  crosses(start, end, shot, point)
    or shot.is_on(start, end)
    or (start.is_on(shot, point) and start.spot() != point.spot())
    or (end.is_on(shot, point) and end.spot() != point.spot())
}
