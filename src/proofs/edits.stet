// Where each edit leaves each side, and what follows from that.
part of mesh

spec fn after_side(side: Int) -> Int {
  if side % 3 == 2 { side - 2 } else { side + 1 }
}

spec fn before_side(side: Int) -> Int {
  if side % 3 == 0 { side + 2 } else { side - 1 }
}

spec fn is_new_edge(side: Side, from: Int, to: Int) -> Bool {
  side.from == from and side.to == to and side.stretch is none and side.twin is not none
}

pub spec fn is_flip(before: Mesh, after: Mesh, ab: Int) -> Bool {
  (was, now) = (before.sides, after.sides)
  if not (0 <= ab < was.size and now.size == was.size) { return false }
  ba = was[ab].twin else return false
  (bc, ad) = (after_side(ab), after_side(ba))
  (c, d) = (was[bc].to, was[ad].to)
  after.points == before.points
    and after.stretches == before.stretches
    and ab / 3 != ba / 3
    and was[ab].stretch is none
    and is_like(now[ab], was[ad])
    and is_like(now[ba], was[bc])
    and is_new_edge(now[bc], d, c)
    and is_new_edge(now[ad], c, d)
    and every at, side in was {
      at == ab or at == ba or at == bc or at == ad or is_like(now[at], side)
    }
}

pub spec fn is_split(before: Mesh, after: Mesh, ab: Int, point: Point) -> Bool {
  (was, now, p, added) = (before.sides, after.sides, before.points.size, before.sides.size)
  if not (0 <= ab < added and now.size == added + 6) { return false }
  (bc, ca) = (after_side(ab), before_side(ab))
  (a, b, c) = (was[ab].from, was[bc].from, was[ca].from)
  after.points == before.points + [point]
    and after.stretches == before.stretches
    and is_new_edge(now[bc], b, p)
    and is_new_edge(now[ca], p, a)
    and is_like(now[added], was[bc])
    and is_new_edge(now[added + 1], c, p)
    and is_new_edge(now[added + 2], p, b)
    and is_like(now[added + 3], was[ca])
    and is_new_edge(now[added + 4], a, p)
    and is_new_edge(now[added + 5], p, c)
    and every at, side in was { at == bc or at == ca or is_like(now[at], side) }
}

// The triangle abc is now apc, and the new triangle bcp starts at side `added`.
spec fn is_halved(was: [Side], now: [Side], ab: Int, p: Int, added: Int) -> Bool {
  bc = after_side(ab)
  if not (0 <= min(ab, bc) and max(ab, bc) < was.size <= added and added + 2 < now.size) {
    return false
  }

  (a, b, c) = (was[ab].from, was[ab].to, was[bc].to)
  runs(now[ab], a, p, was[ab])
    and is_new_edge(now[bc], p, c)
    and is_like(now[added], was[bc])
    and is_new_edge(now[added + 1], c, p)
    and runs(now[added + 2], p, b, was[ab])
}

pub spec fn is_division(before: Mesh, after: Mesh, ab: Int, point: Point) -> Bool {
  (was, now, p, added) = (before.sides, after.sides, before.points.size, before.sides.size)
  if not (0 <= ab < added) { return false }
  ba = twin_of(before, ab)
  after.points == before.points + [point]
    and after.stretches == before.stretches
    and is_halved(was, now, ab, p, added)
    and (if was[ab].twin is none {
      now.size == added + 3 and now[after_side(ab)].twin is some(twin) and twin == added + 1
    } else {
      now.size == added + 6 and ab / 3 != ba / 3 and is_halved(was, now, ba, p, added + 3)
    })
    and every at, side in was {
      at == ab or at == ba or at == after_side(ab) or at == after_side(ba) or is_like(now[at], side)
    }
}

// What one side adds to a sum around the rim.
spec fn term(measure: Measure, points: [Point], sides: [Side], at: Int) -> Int {
  side = sides.get(at) else return 0
  along_rim(measure, points, side)
}

spec fn change(measure: Measure, before: Mesh, after: Mesh, at: Int) -> Int {
  term(measure, after.points, after.sides, at) - term(measure, after.points, before.sides, at)
}

// An edit changes such a sum by its changes at these old sides, and by at most six new ones.
proof fn rim_sum_changes(measure: Measure, before: Mesh, after: Mesh, changed: [Int]) {
  require keeps_spots(before, after), before.sides.size <= after.sides.size <= before.sides.size + 6
  require every j in 0..changed.size {
    0 <= changed[j] < before.sides.size and every i in 0..j { changed[i] != changed[j] }
  }

  require every at, side in before.sides { changed.has(at) or is_like(after.sides[at], side) }
  claim around_rim(after, measure) - around_rim(before, measure)
    == changed.sum(at => change(measure, before, after, at))
      + change(measure, before, after, before.sides.size)
      + change(measure, before, after, before.sides.size + 1)
      + change(measure, before, after, before.sides.size + 2)
      + change(measure, before, after, before.sides.size + 3)
      + change(measure, before, after, before.sides.size + 4)
      + change(measure, before, after, before.sides.size + 5)

  added = before.sides.size
  same_spots_same_shapes(before, after)
  changes_add_up(measure, before, after, added + 6)
  sum_of_few(changed, added, at => change(measure, before, after, at))
  prove every end in added + 1..=added + 6 {
    range_list(0, end).sum(at => change(measure, before, after, at))
      == range_list(0, end - 1).sum(at => change(measure, before, after, at))
        + change(measure, before, after, end - 1)
  }
}

proof fn changes_add_up(measure: Measure, before: Mesh, after: Mesh, count: Int) {
  require count >= 0
  claim range_list(0, count).sum(at => change(measure, before, after, at))
    == after.sides[..min(count, after.sides.size)].sum(
      side => along_rim(measure, after.points, side)
    )
      - before.sides[..min(count, before.sides.size)].sum(
        side => along_rim(measure, after.points, side)
      )
  decreases count

  if count > 0 { changes_add_up(measure, before, after, count - 1) }
}

proof fn sum_of_few(few: [Int], size: Int, value: fn(Int) -> Int) {
  require size >= 0,
    every j in 0..few.size {
      0 <= few[j] < size and every i in 0..j { few[i] != few[j] }
    }

  require every at in 0..size { few.has(at) or value(at) == 0 }
  claim range_list(0, size).sum(at => value(at)) == few.sum(at => value(at))

  sum_of_chosen(few, size, value)
}

proof fn after_flip(before: Mesh, after: Mesh, ab: Int) {
  require is_flip(before, after, ab)
  claim has_same_pond(before, after) and total_area(after) == total_area(before)
  claim if is_counterclockwise(before) and is_convex_at(before, ab) { is_counterclockwise(after) }
  claim keeps_banks(before.sides, after.sides) and keeps_banks(after.sides, before.sides)
  claim is_revision(before, after) by { whole_banks_revise(before, after) }

  ba = twin_of(before, ab)
  prove every measure: Measure { around_rim(after, measure) == around_rim(before, measure) } by {
    rim_sum_changes(measure, before, after, [ab, ba, after_side(ab), after_side(ba)])
  }

  same_pond_same_cover(before, after)
  flip_areas(before, after, ab)
}

// Every triangle of `before` has the area that it had, except perhaps these two.
spec fn keeps_other_triangles(before: Mesh, after: Mesh, one: Int, other: Int) -> Bool {
  every triangle in 0..before.sides.size / 3 {
    triangle == one
      or triangle == other
      or triangle_area(after, triangle) == triangle_area(before, triangle)
  }
}

proof fn other_triangles(before: Mesh, after: Mesh, one: Int, other: Int) {
  require before.points.is_prefix_of(after.points), before.sides.size <= after.sides.size
  require every at, side in before.sides {
    at / 3 == one or at / 3 == other or after.sides[at].from == side.from
  }

  claim keeps_other_triangles(before, after, one, other)
}

// The area of a side's triangle, from the side's ends and the end of the next.
proof fn area_by_ends(mesh: Mesh, side: Int) {
  require 0 <= side < mesh.sides.size
  claim corners_at(mesh, side)
    == (
      mesh.points[mesh.sides[side].from],
      mesh.points[mesh.sides[side].to],
      mesh.points[mesh.sides[after_side(side)].to],
    )
  claim triangle_area(mesh, side / 3)
    == area_of(corners_at(mesh, side).0, corners_at(mesh, side).1, corners_at(mesh, side).2)
}

proof fn flip_areas(before: Mesh, after: Mesh, ab: Int) {
  require is_flip(before, after, ab)
  claim keeps_other_triangles(before, after, ab / 3, twin_of(before, ab) / 3)
  claim {
    (a, b, c) = corners_at(before, ab)
    d = corners_at(before, twin_of(before, ab)).2
    triangle_area(after, ab / 3) == area_of(a, d, c)
      and triangle_area(after, twin_of(before, ab) / 3) == area_of(d, b, c)
  }

  ba = twin_of(before, ab)
  other_triangles(before, after, ab / 3, ba / 3)
  area_by_ends(before, ab)
  area_by_ends(before, ba)
  area_by_ends(after, ab)
  area_by_ends(after, ba)
  rotates(corners_at(before, ba).2, corners_at(before, ab).1, corners_at(before, ab).2)
}

proof fn after_split(before: Mesh, after: Mesh, ab: Int, p: Point) {
  require is_split(before, after, ab, p)
  claim has_same_pond(before, after) and total_area(after) == total_area(before)
  claim if is_counterclockwise(before) and is_strictly_inside(before, ab, p) {
    is_counterclockwise(after)
  }

  claim keeps_banks(before.sides, after.sides) and keeps_banks(after.sides, before.sides)
  claim is_revision(before, after) by { whole_banks_revise(before, after) }

  prove every measure: Measure { around_rim(after, measure) == around_rim(before, measure) } by {
    rim_sum_changes(measure, before, after, [after_side(ab), before_side(ab)])
  }

  same_pond_same_cover(before, after)
  split_areas(before, after, ab, p)
}

proof fn split_areas(before: Mesh, after: Mesh, ab: Int, p: Point) {
  require is_split(before, after, ab, p)
  claim if is_counterclockwise(before) and is_strictly_inside(before, ab, p) {
    is_counterclockwise(after)
  }

  (added, (a, b, c)) = (before.sides.size, corners_at(before, ab))
  other_triangles(before, after, ab / 3, ab / 3)
  area_by_ends(before, ab)
  area_by_ends(after, ab)
  prove triangle_area(after, ab / 3) == area_of(a, b, p)
  prove triangle_area(after, added / 3) == area_of(b, c, p)
  prove triangle_area(after, added / 3 + 1) == area_of(c, a, p)
}

proof fn after_division(before: Mesh, after: Mesh, ab: Int, p: Point) {
  require is_division(before, after, ab, p)
  claim divides_pond(before, after, ab, p)
  claim divides_one_edge(before, after, ab) and keeps_or_divides_banks(before, after)
  claim if may_divide(before, ab, p) { is_revision(before, after) } by {
    division_revises(before, after, before.sides[ab], p)
  }

  claim if is_counterclockwise(before)
      and halves_are_sound(before, ab, p)
      and halves_are_sound(before, twin_of(before, ab), p) {
    is_counterclockwise(after)
  }

  (a, b, _) = corners_at(before, ab)
  halves_stay_in_stretch(before, after, ab, p)
  area_by_ends(before, ab)
  if before.sides[ab].twin is some(ba) {
    prove every measure: Measure { around_rim(after, measure) == around_rim(before, measure) } by {
      rim_sum_changes(measure, before, after, [ab, ba, after_side(ab), after_side(ba)])
    }

    same_pond_same_cover(before, after)
  } else {
    prove every measure: Measure {
      around_rim(after, measure)
        == around_rim(before, measure)
          + along(measure, a, p)
          + along(measure, p, b)
          - along(measure, a, b)
    } by {
      rim_sum_changes(measure, before, after, [ab, after_side(ab)])
    }

    bend_adds_sliver(before, after, a, p, b)
  }

  ba = twin_of(before, ab)
  other_triangles(before, after, ab / 3, ba / 3)
  half_areas(before, after, ab, p, before.sides.size)
  if before.sides[ab].twin is not none { half_areas(before, after, ba, p, before.sides.size + 3) }
}

proof fn half_areas(before: Mesh, after: Mesh, ab: Int, p: Point, added: Int) {
  require after.points == before.points + [p], added % 3 == 0
  require is_halved(before.sides, after.sides, ab, before.points.size, added)
  claim {
    (a, b, c) = corners_at(before, ab)
    triangle_area(after, ab / 3) == area_of(a, p, c)
      and triangle_area(after, added / 3) == area_of(p, b, c)
  }

  area_by_ends(before, ab)
  area_by_ends(after, ab)
  rotates(p, corners_at(before, ab).1, corners_at(before, ab).2)
}

// The triangles on the two sides of an edge are abc and bad.
pub proof fn faces_twin(mesh: Mesh, side: SideId) {
  require side < mesh.sides.size
  claim corners_at(mesh, side)
    == (mesh.points[mesh.sides[side].from], mesh.points[mesh.sides[side].to], mesh.apex(side))
  claim {
    (a, b, c) = corners_at(mesh, side)
    triangle_area(mesh, side / 3) == area_of(a, b, c)
      and if mesh.sides[side].twin is some(twin) {
        corners_at(mesh, twin) == (b, a, mesh.apex(twin))
          and triangle_area(mesh, twin / 3) == area_of(b, a, mesh.apex(twin))
      }
  }

  area_by_ends(mesh, side)
  area_by_ends(mesh, twin_of(mesh, side))
}

proof fn halves_stay_in_stretch(before: Mesh, after: Mesh, ab: Int, p: Point) {
  require is_division(before, after, ab, p)
  claim divides_one_edge(before, after, ab)
  claim every side in after.sides {
    if side.stretch is not none {
      (any was in before.sides { is_like(was, side) })
        or is_half(side, before.sides[ab], before.points.size)
    }
  }
}

// Dividing the rim's edge ab at p, and flipping the new edge, adds the triangle apb to the old
// ones.
pub proof fn rim_triangle_is_sound(before: Mesh, divided: Mesh, after: Mesh, ab: Int, p: Point) {
  require is_division(before, divided, ab, p),
    before.sides[ab].twin is none,
    is_flip(divided, after, after_side(ab))
  require is_counterclockwise(before),
    area_of(before.points[before.sides[ab].from], before.points[before.sides[ab].to], p) < 0
  claim is_counterclockwise(after)

  (a, b, c) = corners_at(before, ab)
  area_by_ends(before, ab)
  other_triangles(before, divided, ab / 3, ab / 3)
  flip_areas(divided, after, after_side(ab))
  prove corners_at(divided, after_side(ab)) == (p, c, a)
  prove corners_at(divided, before.sides.size + 1) == (c, p, b)
  rotates(a, b, c)
  rotates(b, p, a)
}

// Wherever the point is, a division can only fold the halves that it makes.
pub proof fn division_folds_only(before: Mesh, after: Mesh, ab: Int, p: Point, halves: [Int]) {
  require is_division(before, after, ab, p)
  require halves.has(before_side(ab)), halves.has(before.sides.size)
  require if before.sides[ab].twin is some(ba) {
    halves.has(ba) and halves.has(before.sides.size + 3)
  }

  claim if is_counterclockwise(before) { folds_only(after, halves) }

  other_triangles(before, after, ab / 3, twin_of(before, ab) / 3)
}

// A flip can only fold its own two triangles.
pub proof fn flip_folds_only(before: Mesh, after: Mesh, ab: Int, others: [Int], all: [Int]) {
  require is_flip(before, after, ab), all == others + [ab, before_side(twin_of(before, ab))]
  claim if folds_only(before, others + [ab]) { folds_only(after, all) }

  flip_areas(before, after, ab)
}

// Nothing has changed, but that some of these edges are now in this stretch.
pub spec fn only_marks(before: [Side], after: [Side], edges: [SideId], stretch: StretchId) -> Bool {
  after.size == before.size and every at, side in before {
    after[at] == side
      or (after[at] == Side { ..side, stretch }
        and any edge in edges { edge == at or side.twin == edge })
  }
}

proof fn after_marking(before: Mesh, after: Mesh, stretch: MarkedStretch, edges: [SideId]) {
  require after.points == before.points, after.stretches == before.stretches + [stretch]
  require stretch.start < before.points.size, stretch.end < before.points.size
  require every side in edges { may_mark(before, side, stretch.start, stretch.end) }
  require only_marks(before.sides, after.sides, edges, before.stretches.size)
  claim keeps_banks(before.sides, after.sides) and has_same_pond(before, after)
  claim is_revision(before, after)
  claim if is_counterclockwise(before) { is_counterclockwise(after) }

  (start, end) = (before.points[stretch.start], before.points[stretch.end])
  prove every point in before.points {
    if lies_on(point, start, end) { lies_along(point, start, end) }
  }

  whole_banks_revise(before, after)
}
