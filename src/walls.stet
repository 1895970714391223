// Finds a bank edge that's between a shot and an old point, without trying them all.
import ./bounds { Bounds, bounds_of, corners_bound_area, holds }
import ./geometry { Point, area_of, blocks, crosses, crossing_is_in_both, lies_on, turn }
import ./mesh { BankId }

part proofs/walls

// One edge of a bank.
pub data Wall { start: Point, end: Point, bank: BankId }

// Bank edges, in boxes within boxes. A leaf has one edge, and any other tree has two halves. It has
// a screen if its edges make one run.
pub type Walls {
  bounds: Bounds,
  wall: Wall?,
  halves: List<Walls>,
  screen: Screen?,
  pub readonly all: ProofOnly<List<Wall>>,
}
  claim every each: Wall {
    @all.has(each) == (@wall == each or any half in @halves { half.all.has(each) })
  }
  claim every each in @all { holds(@bounds, each.start) and holds(@bounds, each.end) }
  claim if @screen is some(screen) { is_screen_of(screen, @all) } else { @wall is none }

// A run of edges from `start` to `end`, taken as one thick, straight wall. None of its points makes
// a greater turn with those two than `width`. A dike has hundreds of edges within reach of a point,
// and thousands of shots behind them, which this hides all at once.
pub data Screen { start: Point, end: Point, width: i128 } where width >= 0

pub spec fn is_hidden(walls: [Wall], shot: Point, point: Point) -> Bool {
  any wall in walls { blocks(wall.start, wall.end, shot, point) }
}

// A screen hides no shot that the walls don't.
pub spec fn is_backed(screen: Screen, walls: [Wall]) -> Bool {
  every shot: Point {
    every point: Point {
      if screen.hides(shot, point) { is_hidden(walls, shot, point) }
    }
  }
}

pub fn Walls.new(walls: [Wall]) -> Walls {
  claim result.all == walls

  bounds = bounds_of(ends_of(walls)) else panic("a pond has a rim")
  if walls is [wall] {
    screen = Screen(wall.start, wall.end, walls)
    return Walls { bounds, wall, halves: [], screen, all: proof_only(walls) }
  }

  (first, second) = halved(walls, bounds)
  (one, other) = (Walls(first), Walls(second))
  screen = joined(one.screen, other.screen).map(((start, end)) => Screen(start, end, walls))
  Walls { bounds, wall: none, halves: [one, other], screen, all: proof_only(walls) }
}

fn ends_of(walls: [Wall]) -> List<Point> {
  claim every wall in walls { result.has(wall.start) and result.has(wall.end) }

  walls.map(wall => wall.start) + walls.map(wall => wall.end)
}

// A line's banks are numbered in order, so this keeps a dike's edges together, and apart from those
// of one that runs beside it.
fn halved(walls: [Wall], bounds: Bounds) -> (List<Wall>, List<Wall>) {
  claim every wall: Wall {
    walls.has(wall) == (result.0.has(wall) or result.1.has(wall))
  }

  banks = walls.map(wall => wall.bank)
  (some(first), some(last)) = (banks.min(), banks.max()) else panic("there are walls to halve")
  if first < last {
    middle = (first + last) / 2
    return (walls.filter(wall => wall.bank <= middle), walls.filter(wall => wall.bank > middle))
  }

  row = walls.sorted_by(wall => bounds.along_longer(wall.start) + bounds.along_longer(wall.end))
  (copy row[..row.size / 2], copy row[row.size / 2..])
}

// The far ends of two runs that meet.
fn joined(one: Screen?, other: Screen?) -> (Point, Point)? {
  (Screen { start: a, end: b, .. }, Screen { start: c, end: d, .. }) = (try one, try other)
  if b == c { return (a, d) }
  if b == d { return (a, c) }
  if a == c { return (b, d) }
  if a == d { return (b, c) }
  none
}

fn Screen.new(start: Point, end: Point, walls: [Wall]) -> Screen {
  claim result.start == start and result.end == end and is_within_width(result, walls)

  width =
    ends_of(walls).map(point => turn(start, end, point).abs()).max() else panic("a run has points")
  Screen { start, end, width }
}

// Whether the line from a shot to the point passes right through the screen, between its ends.
pub fn Screen.hides(self, shot: Point, point: Point) -> Bool {
  claim never panics

  (near, far) = (turn(@start, @end, point), turn(@start, @end, shot))
  if near > @width {
    far < -@width and turn(point, @start, shot) > 0 and turn(point, @end, shot) < 0
  } else {
    near < -@width
      and far > @width
      and turn(point, @start, shot) < 0
      and turn(point, @end, shot) > 0
  }
}

// What a screen hides from one point is a convex shape.
pub fn Screen.hides_all(self, bounds: Bounds, point: Point) -> Bool {
  claim every shot: Point {
    if result and holds(bounds, shot) { @hides(shot, point) }
  } by {
    corners_bound_area(bounds, shot, @start, @end)
    corners_bound_area(bounds, shot, point, @start)
    corners_bound_area(bounds, shot, point, @end)
  }

  bounds.corners().all(corner => @hides(corner, point))
}

// None if no edge is in the way. Otherwise it's a screen that's likely to hide the next shot too.
pub fn Walls.between(self, shot: Point, point: Point) -> Screen? {
  claim (result is not none) == is_hidden(@all, shot, point)
  claim if result is some(screen) { is_backed(screen, @all) }

  proof if @screen is some(screen) { screen_is_backed(screen, @all) }
  if not may_meet(@bounds, shot, point) { return none }
  if @screen is some(screen) and screen.hides(shot, point) { return screen }
  if @wall is some(wall) and is_between(wall, shot, point) { return @screen }
  for half in @halves {
    if half.between(shot, point) is some(screen) { return screen }
  }

  none
}

// A segment misses a box that's beyond its own, or all to one side of it.
fn may_meet(bounds: Bounds, a: Point, b: Point) -> Bool {
  claim every wall: Wall {
    if holds(bounds, wall.start)
        and holds(bounds, wall.end)
        and blocks(wall.start, wall.end, a, b) {
      result
    }
  } by {
    meeting_is_in_both(wall.start, wall.end, a, b)
    corners_bound_area(bounds, wall.start, a, b)
    corners_bound_area(bounds, wall.end, a, b)
  }

  if bounds.east < min(a.x, b.x) or max(a.x, b.x) < bounds.west { return false }
  if bounds.north < min(a.y, b.y) or max(a.y, b.y) < bounds.south { return false }
  corners = bounds.corners()
  corners.any(corner => turn(a, b, corner) <= 0) and corners.any(corner => turn(a, b, corner) >= 0)
}

fn is_between(wall: Wall, shot: Point, point: Point) -> Bool {
  claim result == blocks(wall.start, wall.end, shot, point)

  Wall { start, end, .. } = wall
  crosses(start, end, shot, point)
    or shot.is_on(start, end)
    or (start.is_on(shot, point) and start.spot() != point.spot())
    or (end.is_on(shot, point) and end.spot() != point.spot())
}
