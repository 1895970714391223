// Lands each shot of a survey on the old point that it was meant for.
import parallel
import ./bounds { square_distance }
import ./geometry { Point, dot }
import ./point_tree { PointTree }

// In millimeters.
pub type Tolerance = Int where 0 < it <= 1000

// Each shot keeps its height. One that's near enough to an old point moves to that point's spot.
pub fn land(shots: [Point], points: [Point], tolerance: Tolerance) -> List<Point> {
  require not points.is_empty()

  tree = PointTree(copy points)
  parallel.map(shots, shot => landing(shot, tree, tolerance))
}

fn landing(shot: Point, tree: PointTree, tolerance: Tolerance) -> Point {
  var search = Search { shot, square_limit: tolerance * tolerance }
  search.look_in(tree)
  Point { ..(search.nearest else shot), z: shot.z }
}

// The limit shrinks to the square of the distance to the nearest point so far.
data Search { shot: Point, square_limit: i128, nearest: Point? = none }

fn Search.look_in(edit self, tree: PointTree) {
  if square_distance(tree.bounds, @shot) > @square_limit { return }
  for point in tree.points { @consider(point) }

  // The nearer half is the likelier to shrink the limit.
  [one, other] = tree.halves else return
  first = Int(square_distance(other.bounds, @shot) < square_distance(one.bounds, @shot))
  @look_in(tree.halves[first])
  @look_in(tree.halves[1 - first])
}

fn Search.consider(edit self, point: Point) {
  square = dot(@shot, point, point)
  if square > @square_limit { return }
  if square == @square_limit and @nearest is some(rival) and rival.spot() <= point.spot() { return }
  @square_limit = square
  @nearest = point
}
