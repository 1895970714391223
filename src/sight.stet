// Finds the points of a survey that cover an old point: those that are within reach of it, and that
// no bank hides.
import ./bounds { Bounds, bounds_of }
import ./geometry { Height, Point, dot }
import ./walls { Screen, Wall, Walls }

// In millimeters.
pub type Reach = Int where it > 0

// A shot is a floor point of the survey.
pub type Sight { shots: Shots?, walls: Walls, reach: Reach }

// Shots, in boxes within boxes. A leaf has points, and any other tree has two halves.
type Shots { bounds: Bounds, lowest: Height, points: List<Point>, halves: List<Shots> }

const leaf_size = 8

fn Shots.new(take points: List<Point>) -> Shots {
  bounds = bounds_of(points) else panic("there's a shot")
  lowest = points.map(point => point.z).min() else panic("there's a shot")
  if points.size <= leaf_size { return Shots { bounds, lowest, points, halves: [] } }

  points.sort_by_int(point => bounds.along_longer(point))
  middle = points.size / 2
  Shots {
    bounds,
    lowest,
    points: [],
    halves: [Shots(copy points[..middle]), Shots(copy points[middle..])],
  }
}

pub fn Sight.new(take shots: List<Point>, walls: [Wall], reach: Reach) -> Sight {
  Sight { shots: if shots.is_empty() { none } else { Shots(shots) }, walls: Walls(walls), reach }
}

// The height of the lowest shot that covers a point, or none if no shot does. The search ends early
// at any such shot that's no higher than `enough`.
pub fn Sight.lowest_cover(self, point: Point, enough: Height) -> Height? {
  var search = Search { point, enough }
  if @shots is some(shots) { @look_in(shots, edit search) }
  search.lowest
}

// `screen` is the last one that was in the way.
data Search { point: Point, enough: Height, lowest: Height? = none, screen: Screen? = none }

fn Search.needs(self, height: Height) -> Bool {
  lowest = @lowest else return true
  height < lowest and @enough < lowest
}

fn Search.is_screened(self, shot: Point) -> Bool {
  @screen is some(screen) and screen.hides(shot, @point)
}

fn Sight.look_in(self, shots: Shots, edit search: Search) {
  (point, square_reach) = (search.point, i128(@reach) * @reach)
  if not search.needs(shots.lowest)
      or square_distance(shots.bounds, point) > square_reach
      or shots.bounds.corners().all(corner => search.is_screened(corner)) {
    return
  }

  for shot in shots.points {
    if not search.needs(shot.z)
        or dot(point, shot, shot) > square_reach
        or search.is_screened(shot) {
      continue
    }

    if @walls.between(shot, point) is some(screen) {
      search.screen = screen
    } else {
      search.lowest = shot.z
    }
  }

  // The nearer shots are the likelier to be in sight.
  [one, other] = shots.halves else return
  first = Int(square_distance(other.bounds, point) < square_distance(one.bounds, point))
  @look_in(shots.halves[first], edit search)
  @look_in(shots.halves[1 - first], edit search)
}

fn square_distance(bounds: Bounds, point: Point) -> i128 {
  nearest = bounds.nearest_to(point.x, point.y)
  dot(point, nearest, nearest)
}
