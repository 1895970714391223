// Lands each shot of a survey on the old point that it was meant for.
import parallel
import ./bounds { square_distance }
import ./geometry { Point, dot, power_of, same_spot }
import ./point_tree { PointTree }

// The number of `--snap`, in millimeters.
pub type SnapDistance = Int where 0 < it <= 1000

spec fn is_near(shot: Point, point: Point, distance: Int) -> Bool {
  power_of(shot, point, point) <= distance * distance
}

// The nearer point is preferred, and ties go to the least x and then y.
spec fn is_preferred(shot: Point, one: Point, other: Point) -> Bool {
  (square, other_square) = (power_of(shot, one, one), power_of(shot, other, other))
  square < other_square or (square == other_square and (one.x, one.y) <= (other.x, other.y))
}

spec fn is_landing(landed: Point, shot: Point, points: [Point], distance: Int) -> Bool {
  if not any point in points { is_near(shot, point, distance) } { return landed == shot }
  landed.z == shot.z and any stake in points {
    same_spot(landed, stake)
      and is_near(shot, stake, distance)
      and every other in points { is_preferred(shot, stake, other) }
  }
}

pub spec fn are_landings(landed: [Point], shots: [Point], points: [Point], distance: Int) -> Bool {
  landed.size == shots.size
    and every at, shot in shots { is_landing(landed[at], shot, points, distance) }
}

// A shot that's near an old point, but isn't exactly on one.
pub spec fn is_snapped(shot: Point, points: [Point], distance: Int) -> Bool {
  (any point in points { is_near(shot, point, distance) })
    and not any point in points { same_spot(shot, point) }
}

// Wherever the shots land, no old point moves on the map, and any new height is a near shot's.
pub spec fn spares_old_points(
  before: [Point],
  shots: [Point],
  distance: Int,
  after: [Point],
) -> Bool {
  every id, was in before {
    after.get(id) is some(now)
      and same_spot(now, was)
      and (now.z == was.z or any shot in shots { is_near(shot, was, distance) and shot.z == now.z })
  }
}

proof fn exact_shot_stays(landed: Point, shot: Point, points: [Point], distance: Int) {
  require is_landing(landed, shot, points, distance)
  claim (landed != shot) == is_snapped(shot, points, distance)

  prove every point: Point {
    if same_spot(shot, point) {
      power_of(shot, point, point) == 0
    } else {
      power_of(shot, point, point) > 0
    }
  }
}

// Each shot keeps its height. One that's near enough to an old point moves to that point's spot.
pub fn land(shots: [Point], points: [Point], distance: SnapDistance) -> List<Point> {
  require not points.is_empty()
  claim are_landings(result, shots, points, distance)
  claim every at, shot in shots { (result[at] != shot) == is_snapped(shot, points, distance) } by {
    exact_shot_stays(result[at], shot, points, distance)
  }

  claim every at, shot in shots {
    every point in points {
      if same_spot(result[at], point) { is_near(shot, point, distance) }
    }
  }

  tree = PointTree(copy points)
  parallel.map(shots, shot => landing(shot, tree, distance))
}

fn landing(shot: Point, tree: PointTree, distance: SnapDistance) -> Point {
  claim is_landing(result, shot, tree.all, distance)

  var search = NearestPointSearch { shot, square_limit: distance * distance }
  search.look_in(tree)
  Point { ..(search.nearest else shot), z: shot.z }
}

// Looks for the old point that's nearest to a shot. The limit shrinks to the square of the distance
// to the nearest so far.
data NearestPointSearch { shot: Point, square_limit: i128, nearest: Point? = none }

spec fn NearestPointSearch.is_sound(self) -> Bool {
  if @nearest is some(point) { @square_limit == power_of(@shot, point, point) }
}

// A point is beyond the limit, or no better than the one that was found.
spec fn NearestPointSearch.rules_out(self, point: Point) -> Bool {
  if @nearest is some(found) {
    is_preferred(@shot, found, point)
  } else {
    power_of(@shot, point, point) > @square_limit
  }
}

// It has stayed as it was, or gone on to one of these points that it hadn't ruled out.
spec fn NearestPointSearch.follows(self, was: NearestPointSearch, points: [Point]) -> Bool {
  @shot == was.shot
    and @is_sound()
    and (self == was
      or (@nearest is some(found) and points.has(found) and not was.rules_out(found)))
}

fn NearestPointSearch.look_in(edit self, tree: PointTree) {
  proved require @is_sound()
  claim @follows(old self, tree.all) and every point in tree.all { @rules_out(point) }

  if square_distance(tree.bounds, @shot) > @square_limit { return }
  for at, point in tree.points {
    invariant @follows(old self, tree.all) and every done in tree.points[..at] { @rules_out(done) }

    @consider(point)
  }

  (nearer, farther) = tree.halves_from(@shot) else return
  @look_in(nearer)
  @look_in(farther)
}

fn NearestPointSearch.consider(edit self, point: Point) {
  square = dot(@shot, point, point)
  if square > @square_limit { return }
  if square == @square_limit and @nearest is some(rival) and rival.spot() <= point.spot() { return }
  @square_limit = square
  @nearest = point
}
