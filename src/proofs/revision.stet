// Why each edit is a revision, and so is any run of them.
part of revision

pub proof fn revisions_chain(first: Mesh, second: Mesh, third: Mesh) {
  require is_revision(first, second), is_revision(second, third)
  claim is_revision(first, third)

  bank_edges_stay_kept(first, second, third)
  if stretches_follow_lines(first) {
    prove every spot: Spot {
      if is_by_rim(second, spot) { is_by_rim(first, spot) }
    } by {
      was_by_rim(first, second, spot)
    }
  }
}

pub proof fn was_by_rim(before: Mesh, after: Mesh, spot: Spot) {
  require is_revision(before, after), stretches_follow_lines(before)
  claim if is_by_rim(after, spot) { is_by_rim(before, spot) }

  if after.sides.first_where(side => side.twin is none and is_by_mark(after, side, spot))
        is some(side)
      and before.sides.first_where(was => was.twin is none and was.stretch == side.stretch)
        is some(was)
      and was.stretch is some(id) {
    stretch = before.stretches[id]
    same_line(
      spot,
      before.points[stretch.start],
      before.points[stretch.end],
      after.points[stretch.start],
      after.points[stretch.end],
    )
  }
}

proof fn same_line(spot: Spot, a: Point, b: Point, c: Point, d: Point) {
  require same_spot(a, c), same_spot(b, d)
  claim is_by_line(spot, a, b) == is_by_line(spot, c, d)
}

pub proof fn point_by_line(p: Point, a: Point, b: Point) {
  claim is_by_line(spot_of(p), a, b) == lies_along(p, a, b)
}

proof fn stays_by_stretch(before: Mesh, after: Mesh, stretch: Int, point: Int) {
  require keeps_spots(before, after), before.stretches.is_prefix_of(after.stretches)
  claim if is_by_stretch(before, stretch, point) { is_by_stretch(after, stretch, point) }
}

// An edit that divides no bank edge. It may mark inner edges as a new stretch.
pub proof fn whole_banks_revise(before: Mesh, after: Mesh) {
  require keeps_spots(before, after), after.points.size <= before.points.size + 1
  require before.stretches.is_prefix_of(after.stretches), has_same_pond(before, after)
  require keeps_banks(before.sides, after.sides)
  require every side in after.sides {
    if side.stretch is some(id) {
      (any was in before.sides { is_like(was, side) })
        or (side.twin is not none
          and is_by_stretch(after, id, side.from)
          and is_by_stretch(after, id, side.to))
    }
  }

  claim is_revision(before, after)

  if stretches_follow_lines(before) {
    prove every side in after.sides {
      if side.stretch is some(id) {
        is_by_stretch(after, id, side.from) and is_by_stretch(after, id, side.to)
      }
    } by {
      stays_by_stretch(before, after, side.stretch else -1, side.from)
    }
  }
}

// An edit that divides an edge at a point that's on it, or within 50 mm of its stretch's line.
pub proof fn division_revises(before: Mesh, after: Mesh, edge: Side, p: Point) {
  require before.sides.has(edge),
    after.points == before.points + [p],
    after.stretches == before.stretches
  require lies_on(p, before.points[edge.from], before.points[edge.to])
    or is_by_mark(before, edge, spot_of(p))
  require keeps_or_divides_banks(before, after)
  require if edge.twin is none {
    has_bent_rim(before, after, before.points[edge.from], p, before.points[edge.to])
  } else {
    has_same_pond(before, after)
  }

  require every side in after.sides {
    if side.stretch is not none {
      (any was in before.sides { is_like(was, side) }) or is_half(side, edge, before.points.size)
    }
  }

  claim is_revision(before, after)

  one_edit_keeps_bank_edges(before, after)
  prove keeps_rim_stretches(before, after)
  if stretches_follow_lines(before) {
    (a, b) = (before.points[edge.from], before.points[edge.to])
    if edge.stretch is some(id) {
      (start, end) =
        (before.points[before.stretches[id].start], before.points[before.stretches[id].end])
      point_by_line(p, start, end)
      if lies_on(p, a, b) { segment_lies_along(p, a, b, start, end) }
      if edge.twin is none {
        prove every spot: Spot {
          is_by_rim(before, spot)
            or around_rim(after, :turns(spot)) == around_rim(before, :turns(spot))
        } by {
          sliver_lies_along(spot, a, p, b, start, end)
        }
      }
    }

    prove every side in after.sides {
      if side.stretch is some(id) {
        is_by_stretch(after, id, side.from) and is_by_stretch(after, id, side.to)
      }
    }
  }
}

pub spec fn is_half(side: Side, edge: Side, middle: Int) -> Bool {
  runs(side, edge.from, middle, edge)
    or runs(side, middle, edge.to, edge)
    or runs(side, edge.to, middle, edge)
    or runs(side, middle, edge.from, edge)
}

// ## The spots within 50 mm of a line are a convex shape

proof fn sliver_lies_along(spot: Spot, a: Point, p: Point, b: Point, start: Point, end: Point) {
  require lies_along(a, start, end), lies_along(p, start, end), lies_along(b, start, end)
  claim is_by_line(spot, start, end)
    or along(:turns(spot), a, p) + along(:turns(spot), p, b) == along(:turns(spot), a, b)

  prove offset(b, a, spot) == -offset(a, b, spot)
    and offset(p, a, spot) == -offset(a, p, spot)
    and offset(b, p, spot) == -offset(p, b, spot)

  if area_of(a, p, b) > 0 {
    triangle_lies_along(spot, a, p, b, start, end)
  } else if area_of(a, p, b) < 0 {
    triangle_lies_along(spot, a, b, p, start, end)
  } else {
    flat_triangle_is_empty(a, p, b, spot)
  }
}

proof fn flat_triangle_is_empty(a: Point, b: Point, c: Point, spot: Spot) {
  require area_of(a, b, c) == 0
  claim crossing(a, b, spot) + crossing(b, c, spot) + crossing(c, a, spot) == 0

  (wa, wb, wc) = (offset(b, c, spot), offset(c, a, spot), offset(a, b, spot))
  (ay, by, cy) = (a.y * spot.per - spot.y, b.y * spot.per - spot.y, c.y * spot.per - spot.y)
  signs_differ(wa, wb, wc, ay, by, cy)
  signs_differ(wb, wc, wa, by, cy, ay)
  signs_differ(wc, wa, wb, cy, ay, by)
}

proof fn signs_differ(wa: Int, wb: Int, wc: Int, a: Int, b: Int, c: Int) {
  require wa + wb + wc == 0, wa * a + wb * b + wc * c == 0
  claim if a > max(b, c) or a < min(b, c) { (wb > 0) == (wc < 0) and (wb < 0) == (wc > 0) }
}

proof fn triangle_lies_along(spot: Spot, a: Point, b: Point, c: Point, start: Point, end: Point) {
  require lies_along(a, start, end), lies_along(b, start, end), lies_along(c, start, end)
  require area_of(a, b, c) > 0
  claim is_by_line(spot, start, end)
    or crossing(a, b, spot) + crossing(b, c, spot) + crossing(c, a, spot) == 0

  triangle_winds_once(a, b, c, spot)
  if covers(a, b, c, spot) {
    (wa, wb, wc) = (offset(b, c, spot), offset(c, a, spot), offset(a, b, spot))
    mean_lies_along(spot, a, b, c, wa, wb, wc, start, end)
  }
}

proof fn segment_lies_along(p: Point, a: Point, b: Point, start: Point, end: Point) {
  require lies_along(a, start, end), lies_along(b, start, end), lies_on(p, a, b)
  claim is_by_line(spot_of(p), start, end)

  if a.x != b.x {
    mean_lies_along(spot_of(p), a, b, b, (b.x - p.x).abs(), (a.x - p.x).abs(), 0, start, end)
  } else if a.y != b.y {
    mean_lies_along(spot_of(p), a, b, b, (b.y - p.y).abs(), (a.y - p.y).abs(), 0, start, end)
  }
}

proof fn mean_lies_along(
  spot: Spot,
  a: Point,
  b: Point,
  c: Point,
  wa: Int,
  wb: Int,
  wc: Int,
  start: Point,
  end: Point,
) {
  require lies_along(a, start, end), lies_along(b, start, end), lies_along(c, start, end)
  require wa >= 0, wb >= 0, wc >= 0, wa + wb + wc > 0
  require wa * (a.x * spot.per - spot.x)
      + wb * (b.x * spot.per - spot.x)
      + wc * (c.x * spot.per - spot.x)
    == 0
  require wa * (a.y * spot.per - spot.y)
      + wb * (b.y * spot.per - spot.y)
      + wc * (c.y * spot.per - spot.y)
    == 0
  claim is_by_line(spot, start, end)

  width = 50 * max((end.x - start.x).abs(), (end.y - start.y).abs())
  (xa, xb, xc) = (a.x * spot.per - spot.x, b.x * spot.per - spot.x, c.x * spot.per - spot.x)
  (ya, yb, yc) = (a.y * spot.per - spot.y, b.y * spot.per - spot.y, c.y * spot.per - spot.y)
  (dx, dy, here) = (end.x - start.x, end.y - start.y, offset(start, end, spot))
  seen_from_spot(spot, a, start, end, width)
  seen_from_spot(spot, b, start, end, width)
  seen_from_spot(spot, c, start, end, width)
  mean_is_below(wa, wb, wc, xa, xb, xc, ya, yb, yc, -dy, dx, width * spot.per - here)
  mean_is_below(wa, wb, wc, xa, xb, xc, ya, yb, yc, dy, -dx, width * spot.per + here)
  (mx, my) = (2 * spot.x - (start.x + end.x) * spot.per, 2 * spot.y - (start.y + end.y) * spot.per)
  mean_is_below(wa, wb, wc, xa, xb, xc, ya, yb, yc, mx, my, -spot_power(spot, start, end))
}

// Each limit on a point by a line is a straight one on the arrow to it from any spot.
proof fn seen_from_spot(spot: Spot, p: Point, start: Point, end: Point, width: Int) {
  require area_of(start, end, p).abs() <= width, power_of(p, start, end) <= 0
  claim {
    (x, y) = (p.x * spot.per - spot.x, p.y * spot.per - spot.y)
    (mx, my) =
      (2 * spot.x - (start.x + end.x) * spot.per, 2 * spot.y - (start.y + end.y) * spot.per)
    ((end.x - start.x) * y - (end.y - start.y) * x + offset(start, end, spot)).abs()
        <= width * spot.per
      and mx * x + my * y <= -spot_power(spot, start, end)
  }

  (x, y) = (p.x * spot.per - spot.x, p.y * spot.per - spot.y)
  (mx, my) = (2 * spot.x - (start.x + end.x) * spot.per, 2 * spot.y - (start.y + end.y) * spot.per)
  squares_only_add(
    mx * x + my * y + spot_power(spot, start, end),
    x,
    y,
    power_of(p, start, end),
    spot.per,
  )
}

proof fn squares_only_add(rest: Int, x: Int, y: Int, power: Int, per: Int) {
  require rest + x * x + y * y == power * per * per, power <= 0, per > 0
  claim rest <= 0
}

proof fn mean_is_below(
  wa: Int,
  wb: Int,
  wc: Int,
  xa: Int,
  xb: Int,
  xc: Int,
  ya: Int,
  yb: Int,
  yc: Int,
  u: Int,
  v: Int,
  limit: Int,
) {
  require wa >= 0, wb >= 0, wc >= 0, wa + wb + wc > 0
  require wa * xa + wb * xb + wc * xc == 0, wa * ya + wb * yb + wc * yc == 0
  require u * xa + v * ya <= limit, u * xb + v * yb <= limit, u * xc + v * yc <= limit
  claim limit >= 0

  mul_monotonic(u * xc + v * yc, limit, wc)
}
