// Facts about segments and triangles.
part of geometry

proof fn between_ends(p: Point, a: Point, b: Point) {
  claim lies_on(p, a, b) == (area_of(a, b, p) == 0 and power_of(p, a, b) <= 0)

  prove area_of(a, b, p) == (a.x - p.x) * (b.y - p.y) - (b.x - p.x) * (a.y - p.y)

  opposite_arrows(a.x - p.x, a.y - p.y, b.x - p.x, b.y - p.y)
}

proof fn opposite_arrows(ax: Int, ay: Int, bx: Int, by: Int) {
  claim if ax * by == bx * ay {
    (ax * bx + ay * by <= 0)
      == (min(ax, bx) <= 0 <= max(ax, bx) and min(ay, by) <= 0 <= max(ay, by))
  }
}

// If q is on the way from a to c, and r on the way from there, they come in that order, and what's
// on the way to q is on the way to r.
pub proof fn on_way_in_turn(a: Point, q: Point, r: Point, c: Point, p: Point) {
  require lies_on(q, a, c), lies_on(r, q, c)
  claim lies_on(r, a, c) and lies_on(q, a, r)
  claim if lies_on(p, a, q) { lies_on(p, a, r) }

  parallels(q.x - a.x, q.y - a.y, c.x - q.x, c.y - q.y, r.x - q.x, r.y - q.y)
  parallels(p.x - a.x, p.y - a.y, q.x - a.x, q.y - a.y, r.x - a.x, r.y - a.y)
}

proof fn parallels(ax: Int, ay: Int, bx: Int, by: Int, cx: Int, cy: Int) {
  claim if ax * by == ay * bx and bx * cy == by * cx and (bx != 0 or by != 0) { ax * cy == ay * cx }
}

// The spot where two segments cross is a weighted mean of the ends of each.
pub proof fn crossing_is_in_both(a: Point, b: Point, c: Point, d: Point) {
  claim if cut_each_other(a, b, c, d) {
    min(c.x, d.x) <= max(a.x, b.x) and min(c.y, d.y) <= max(a.y, b.y)
  }

  (wa, wb, wc, wd) = (area_of(c, d, b), -area_of(c, d, a), -area_of(a, b, d), area_of(a, b, c))
  prove wa + wb == wc + wd
  prove wa * a.x + wb * b.x == wc * c.x + wd * d.x
  prove wa * a.y + wb * b.y == wc * c.y + wd * d.y
}

pub proof fn rotates(a: Point, b: Point, c: Point) {
  claim area_of(b, c, a) == area_of(a, b, c) and area_of(c, a, b) == area_of(a, b, c)
  claim area_of(b, a, c) == -area_of(a, b, c)
}

// If the neighbor across ab has its corner d in the circle through abc, the four points are convex.
pub proof fn circle_allows_flip(a: Point, b: Point, c: Point, d: Point) {
  require area_of(a, b, c) > 0, area_of(b, a, d) > 0, circle_determinant(d, a, b, c) > 0
  claim area_of(a, d, c) > 0 and area_of(d, b, c) > 0

  (abc, bad) = (area_of(a, b, c), area_of(b, a, d))
  prove circle_determinant(d, a, b, c)
    == area_of(a, d, c) * power_of(a, b, b) - abc * power_of(a, d, d) - bad * power_of(a, c, c)
  prove circle_determinant(d, a, b, c)
    == area_of(d, b, c) * power_of(a, b, b) - abc * power_of(b, d, d) - bad * power_of(b, c, c)
  prove power_of(a, b, b) >= 0 and power_of(a, c, c) >= 0 and power_of(a, d, d) >= 0
  prove power_of(b, c, c) >= 0 and power_of(b, d, d) >= 0
}

pub proof fn on_edge_is_within(p: Point, a: Point, b: Point, c: Point) {
  require area_of(a, b, c) > 0, area_of(a, b, p) == 0
  claim lies_on(p, a, b) == (area_of(b, c, p) >= 0 and area_of(c, a, p) >= 0)
  claim if area_of(b, c, p) == 0 { same_spot(p, b) }
  claim if area_of(c, a, p) == 0 { same_spot(p, a) }

  (wa, wb) = (area_of(b, c, p), area_of(c, a, p))
  balances(wa, wb, a.x - p.x, b.x - p.x)
  balances(wa, wb, a.y - p.y, b.y - p.y)
}

proof fn balances(wa: Int, wb: Int, a: Int, b: Int) {
  require wa + wb > 0, wa * a + wb * b == 0
  claim if wa >= 0 and wb >= 0 { min(a, b) <= 0 <= max(a, b) }
  claim if a != b and min(a, b) <= 0 <= max(a, b) { wa >= 0 and wb >= 0 }
  claim (if wa == 0 { b == 0 }) and (if wb == 0 { a == 0 })
}
