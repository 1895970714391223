// Finds the shots that supersede an old point: those on the floor that are within reach of it, and
// that no bank hides.
import ./bounds { square_distance }
import ./edge_tree { BankEdge, EdgeTree, Screen, is_backed, is_hidden }
import ./geometry { Height, Point, dot, power_of }
import ./point_tree { PointTree }

// The number of `--replace`, in millimeters.
pub type Reach = Int where it > 0

// `shots` has just those of the survey that are on the floor.
pub type Sight { shots: PointTree?, edges: EdgeTree, reach: Reach }

// Whether this is one of the shots, at most the reach from a point, and not hidden from it.
pub spec fn Sight.supersedes(self, shot: Point, point: Point) -> Bool {
  @shots is some(shots) and shots.all.has(shot) and sees(@edges.all, @reach, shot, point)
}

pub spec fn sees(edges: [BankEdge], reach: Int, shot: Point, point: Point) -> Bool {
  power_of(point, shot, shot) <= reach * reach and not is_hidden(edges, shot, point)
}

pub fn Sight.new(take shots: List<Point>, edges: [BankEdge], reach: Reach) -> Sight {
  claim every shot: Point {
    every point: Point {
      result.supersedes(shot, point) == ((old shots).has(shot) and sees(edges, reach, shot, point))
    }
  }

  Sight {
    shots: if shots.is_empty() { none } else { PointTree(shots) },
    edges: EdgeTree(edges),
    reach,
  }
}

// The height of the lowest shot that supersedes a point, or none if no shot does. The search ends
// early at any such shot that's no higher than `enough`.
pub fn Sight.lowest_superseding(self, point: Point, enough: Height) -> Height? {
  claim if result is some(z) {
    any shot: Point { @supersedes(shot, point) and shot.z == z }
  }

  claim every shot: Point {
    if @supersedes(shot, point) { result is some(z) and z <= max(shot.z, enough) }
  }

  var search = LowestShotSearch { point, enough }
  if @shots is some(shots) { @look_in(shots, edit search) }
  search.lowest
}

// Looks for the lowest shot that supersedes a point. `screen` is the last one that was in the way.
data LowestShotSearch {
  point: Point,
  enough: Height,
  lowest: Height? = none,
  screen: Screen? = none,
}

fn LowestShotSearch.needs(self, height: Height) -> Bool {
  lowest = @lowest else return true
  height < lowest and @enough < lowest
}

// It has only gone on to lower shots that supersede the point, and to screens that stand for real
// bank edges.
spec fn LowestShotSearch.follows(
  self,
  was: LowestShotSearch,
  shots: [Point],
  sight: Sight,
) -> Bool {
  @point == was.point
    and @enough == was.enough
    and (if @screen is some(screen) { is_backed(screen, sight.edges.all) })
    and (@lowest == was.lowest
      or (@lowest is some(z) and was.needs(z) and any shot in shots {
        shot.z == z and sees(sight.edges.all, sight.reach, shot, @point)
      }))
}

spec fn LowestShotSearch.is_done_with(self, shots: [Point], sight: Sight) -> Bool {
  every shot in shots {
    not @needs(shot.z) or not sees(sight.edges.all, sight.reach, shot, @point)
  }
}

fn Sight.look_in(self, shots: PointTree, edit search: LowestShotSearch) {
  proved require if search.screen is some(screen) { is_backed(screen, @edges.all) }
  claim search.follows(old search, shots.all, self) and search.is_done_with(shots.all, self)

  (point, square_reach) = (search.point, i128(@reach) * @reach)
  if not search.needs(shots.lowest)
      or square_distance(shots.bounds, point) > square_reach
      or (search.screen is some(screen) and screen.hides_all(shots.bounds, point)) {
    return
  }

  for at, shot in shots.points {
    invariant search.follows(old search, shots.all, self)
      and search.is_done_with(shots.points[..at], self)

    if not search.needs(shot.z)
        or dot(point, shot, shot) > square_reach
        or (search.screen is some(screen) and screen.hides(shot, point)) {
      continue
    }

    if @edges.between(shot, point) is some(screen) {
      search.screen = screen
    } else {
      search.lowest = shot.z
    }
  }

  (nearer, farther) = shots.halves_from(point) else return
  @look_in(nearer, edit search)
  @look_in(farther, edit search)
}
