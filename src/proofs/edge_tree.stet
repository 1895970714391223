// Why a line through a screen touches one of its edges, and one that misses a box touches none.
part of edge_tree

spec fn is_screen_of(screen: Screen, edges: [BankEdge]) -> Bool {
  is_run(edges, screen.start, screen.end) and is_within_width(screen, edges)
}

// Any line that has the two points on opposite sides also has the ends of one of the edges so.
spec fn is_run(edges: [BankEdge], start: Point, end: Point) -> Bool {
  every p: Point {
    every q: Point {
      if separates(p, q, start, end) {
        any edge in edges { separates(p, q, edge.start, edge.end) }
      }
    }
  }
}

spec fn separates(p: Point, q: Point, a: Point, b: Point) -> Bool {
  (area_of(p, q, a) < 0) != (area_of(p, q, b) < 0)
}

spec fn is_within_width(screen: Screen, edges: [BankEdge]) -> Bool {
  every edge in edges {
    area_of(screen.start, screen.end, edge.start).abs() <= screen.width
      and area_of(screen.start, screen.end, edge.end).abs() <= screen.width
  }
}

proof fn screen_is_backed(screen: Screen, edges: [BankEdge]) {
  require is_screen_of(screen, edges)
  claim is_backed(screen, edges)

  prove every shot: Point {
    every point: Point {
      if screen.hides(shot, point) { is_hidden(edges, shot, point) }
    }
  } by {
    screen_has_edge(screen, edges, shot, point)
  }
}

proof fn screen_has_edge(screen: Screen, edges: [BankEdge], shot: Point, point: Point) {
  require is_screen_of(screen, edges), screen.hides(shot, point)
  claim is_hidden(edges, shot, point)

  prove area_of(shot, point, screen.start) == area_of(point, screen.start, shot)
  prove area_of(shot, point, screen.end) == area_of(point, screen.end, shot)

  if edges.first_where(edge => separates(shot, point, edge.start, edge.end)) is some(edge) {
    meets_in_strip(screen.start, screen.end, screen.width, edge.start, edge.end, shot, point)
  }
}

// The edge cd meets the line through the shot and the point inside a strip, and they're on either
// side of that strip. So it meets the line between them.
proof fn meets_in_strip(
  a: Point,
  b: Point,
  width: Int,
  c: Point,
  d: Point,
  shot: Point,
  point: Point,
) {
  require separates(shot, point, c, d),
    area_of(a, b, c).abs() <= width,
    area_of(a, b, d).abs() <= width
  require min(area_of(a, b, shot), area_of(a, b, point)) < -width
  require max(area_of(a, b, shot), area_of(a, b, point)) > width
  claim blocks(c, d, shot, point)

  (wc, wd) = (area_of(shot, point, d), -area_of(shot, point, c))
  (ws, wp) = (-area_of(c, d, point), area_of(c, d, shot))
  (fc, fd, fs, fp) = (area_of(a, b, c), area_of(a, b, d), area_of(a, b, shot), area_of(a, b, point))

  // The spot where they meet is a weighted mean of c and d, and also of the shot and the point.
  prove wc + wd == ws + wp and wc * fc + wd * fd == ws * fs + wp * fp
  if wd > 0 {
    mean_is_between(wc, wd, ws, wp, fc, fd, fs, fp, width)
  } else {
    mean_is_between(-wc, -wd, -ws, -wp, fc, fd, fs, fp, width)
  }

  if wc == 0 { end_is_on_way(d, c, shot, point) }
  if wd == 0 { end_is_on_way(c, d, shot, point) }
}

proof fn mean_is_between(
  wc: Int,
  wd: Int,
  ws: Int,
  wp: Int,
  c: Int,
  d: Int,
  s: Int,
  p: Int,
  width: Int,
) {
  require wc >= 0, wd >= 0, wc + wd == ws + wp, wc + wd > 0, wc * c + wd * d == ws * s + wp * p
  require c.abs() <= width, d.abs() <= width, min(s, p) < -width, max(s, p) > width
  claim ws > 0 and wp > 0
}

proof fn end_is_on_way(end: Point, other: Point, shot: Point, point: Point) {
  require area_of(shot, point, end) == 0
  claim if min(area_of(end, other, shot), area_of(end, other, point)) < 0
      and max(area_of(end, other, shot), area_of(end, other, point)) > 0 {
    lies_on(end, shot, point) and (end.x != point.x or end.y != point.y)
  }

  (ws, wp) = (-area_of(end, other, point), area_of(end, other, shot))
  prove ws * (shot.x - end.x) + wp * (point.x - end.x) == 0
  prove ws * (shot.y - end.y) + wp * (point.y - end.y) == 0
}

// An edge that's in the way overlaps the segment's box, and isn't all to one side of it.
proof fn meeting_is_in_both(a: Point, b: Point, shot: Point, point: Point) {
  require blocks(a, b, shot, point)
  claim min(a.x, b.x) <= max(shot.x, point.x) and min(shot.x, point.x) <= max(a.x, b.x)
  claim min(a.y, b.y) <= max(shot.y, point.y) and min(shot.y, point.y) <= max(a.y, b.y)
  claim min(area_of(shot, point, a), area_of(shot, point, b)) <= 0
  claim max(area_of(shot, point, a), area_of(shot, point, b)) >= 0

  crossing_is_in_both(a, b, shot, point)
  crossing_is_in_both(shot, point, a, b)
  if lies_on(shot, a, b) {
    prove area_of(shot, point, a) * (b.x - shot.x) == area_of(shot, point, b) * (a.x - shot.x)
    prove area_of(shot, point, a) * (b.y - shot.y) == area_of(shot, point, b) * (a.y - shot.y)
  }
}
