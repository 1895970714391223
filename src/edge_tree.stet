// Finds a bank edge that's between a shot and an old point, without trying them all.
import ./bounds { Bounds, bounds_of, bounds_of_segment, corners_bound_area, holds }
import ./geometry { Point, area_of, blocks, crosses, crossing_is_in_both, lies_on, turn }
import ./mesh { StretchId }

part proofs/edge_tree

// One edge of a bank.
pub data BankEdge { start: Point, end: Point, stretch: StretchId }

// Bank edges, in boxes within boxes. A leaf has one edge, and any other tree has two halves. It has
// a screen if its edges make one run.
pub type EdgeTree {
  bounds: Bounds,
  edge: BankEdge?,
  halves: List<EdgeTree>,
  screen: Screen?,
  pub readonly all: ProofOnly<List<BankEdge>>,
}
  claim every each: BankEdge {
    @all.has(each) == (@edge == each or any half in @halves { half.all.has(each) })
  }
  claim every each in @all { holds(@bounds, each.start) and holds(@bounds, each.end) }
  claim if @screen is some(screen) { is_screen_of(screen, @all) } else { @edge is none }

// A run of edges from `start` to `end`, taken as one thick, straight edge. None of its points makes
// a greater turn with those two than `width`. A dike has hundreds of edges within reach of a point,
// and thousands of shots behind them, which this hides all at once.
pub data Screen { start: Point, end: Point, width: i128 } where width >= 0

pub spec fn is_hidden(edges: [BankEdge], shot: Point, point: Point) -> Bool {
  any edge in edges { blocks(edge.start, edge.end, shot, point) }
}

// A screen hides no shot that the edges don't.
pub spec fn is_backed(screen: Screen, edges: [BankEdge]) -> Bool {
  every shot: Point {
    every point: Point {
      if screen.hides(shot, point) { is_hidden(edges, shot, point) }
    }
  }
}

pub fn EdgeTree.new(edges: [BankEdge]) -> EdgeTree {
  claim result.all == edges

  bounds = bounds_of(ends_of(edges)) else panic("a pond has a rim")
  if edges is [edge] {
    screen = Screen(edge.start, edge.end, edges)
    return EdgeTree { bounds, edge, halves: [], screen, all: proof_only(edges) }
  }

  (first, second) = halved(edges, bounds)
  (one, other) = (EdgeTree(first), EdgeTree(second))
  screen = joined(one.screen, other.screen).map(((start, end)) => Screen(start, end, edges))
  EdgeTree { bounds, edge: none, halves: [one, other], screen, all: proof_only(edges) }
}

fn ends_of(edges: [BankEdge]) -> List<Point> {
  claim every edge in edges { result.has(edge.start) and result.has(edge.end) }

  edges.map(edge => edge.start) + edges.map(edge => edge.end)
}

// A line's stretches are numbered in order, so this keeps a dike's edges together, and apart from
// those of one that runs beside it.
fn halved(edges: [BankEdge], bounds: Bounds) -> (List<BankEdge>, List<BankEdge>) {
  claim every edge: BankEdge {
    edges.has(edge) == (result.0.has(edge) or result.1.has(edge))
  }

  stretches = edges.map(edge => edge.stretch)
  (some(first), some(last)) =
    (stretches.min(), stretches.max()) else panic("there are edges to halve")
  if first < last {
    middle = (first + last) / 2
    return (
      edges.filter(edge => edge.stretch <= middle),
      edges.filter(edge => edge.stretch > middle),
    )
  }

  row = edges.sorted_by(edge => bounds.along_longer(edge.start) + bounds.along_longer(edge.end))
  (copy row[..row.size / 2], copy row[row.size / 2..])
}

// The far ends of two runs that meet.
fn joined(one: Screen?, other: Screen?) -> (Point, Point)? {
  (Screen { start: a, end: b, .. }, Screen { start: c, end: d, .. }) = (try one, try other)
  if b == c { return (a, d) }
  if b == d { return (a, c) }
  if a == c { return (b, d) }
  if a == d { return (b, c) }
  none
}

fn Screen.new(start: Point, end: Point, edges: [BankEdge]) -> Screen {
  claim result.start == start and result.end == end and is_within_width(result, edges)

  width =
    ends_of(edges).map(point => turn(start, end, point).abs()).max() else panic("a run has points")
  Screen { start, end, width }
}

// Whether the line from a shot to the point passes right through the screen, between its ends.
pub fn Screen.hides(self, shot: Point, point: Point) -> Bool {
  claim never panics

  (near, far) = (turn(@start, @end, point), turn(@start, @end, shot))
  if near > @width {
    far < -@width and turn(point, @start, shot) > 0 and turn(point, @end, shot) < 0
  } else {
    near < -@width
      and far > @width
      and turn(point, @start, shot) < 0
      and turn(point, @end, shot) > 0
  }
}

// What a screen hides from one point is a convex shape.
pub fn Screen.hides_all(self, bounds: Bounds, point: Point) -> Bool {
  claim every shot: Point {
    if result and holds(bounds, shot) { @hides(shot, point) }
  } by {
    corners_bound_area(bounds, shot, @start, @end)
    corners_bound_area(bounds, shot, point, @start)
    corners_bound_area(bounds, shot, point, @end)
  }

  bounds.corners().all(corner => @hides(corner, point))
}

// None if no edge is in the way. Otherwise it's a screen that's likely to hide the next shot too.
pub fn EdgeTree.between(self, shot: Point, point: Point) -> Screen? {
  claim (result is not none) == is_hidden(@all, shot, point)
  claim if result is some(screen) { is_backed(screen, @all) }

  proof if @screen is some(screen) { screen_is_backed(screen, @all) }
  if not may_meet(@bounds, shot, point) { return none }
  if @screen is some(screen) and screen.hides(shot, point) { return screen }
  if @edge is some(edge) and is_between(edge, shot, point) { return @screen }
  for half in @halves {
    if half.between(shot, point) is some(screen) { return screen }
  }

  none
}

// A segment misses a box that's beyond its own, or all to one side of it.
fn may_meet(bounds: Bounds, a: Point, b: Point) -> Bool {
  claim every edge: BankEdge {
    if holds(bounds, edge.start)
        and holds(bounds, edge.end)
        and blocks(edge.start, edge.end, a, b) {
      result
    }
  } by {
    meeting_is_in_both(edge.start, edge.end, a, b)
    corners_bound_area(bounds, edge.start, a, b)
    corners_bound_area(bounds, edge.end, a, b)
  }

  if bounds.misses(bounds_of_segment(a, b)) { return false }
  corners = bounds.corners()
  corners.any(corner => turn(a, b, corner) <= 0) and corners.any(corner => turn(a, b, corner) >= 0)
}

fn is_between(edge: BankEdge, shot: Point, point: Point) -> Bool {
  claim result == blocks(edge.start, edge.end, shot, point)

  BankEdge { start, end, .. } = edge
  crosses(start, end, shot, point)
    or shot.is_on(start, end)
    or (start.is_on(shot, point) and start.spot() != point.spot())
    or (end.is_on(shot, point) and end.spot() != point.spot())
}
