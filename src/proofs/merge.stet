// Why the links stay mutual, and the banks stay, when triangles and points are taken out.
part of mesh

// The sides are those of a mesh, but for two triangles that none of the rest links to.
spec fn is_whole_but(sides: [Side], one: Int, other: Int) -> Bool {
  sides.size % 3 == 0 and every at, side in sides {
    at / 3 == one
      or at / 3 == other
      or (side.from != side.to
        and side.to == sides[after_side(at)].from
        and links_back(sides, at)
        and if side.twin is some(twin) {
          twin / 3 != one and twin / 3 != other
        } else {
          side.stretch is not none
        })
  }
}

// Apart from those two triangles, the sides have the bank edges of `whole`, and no new corner.
spec fn has_edges_but(whole: [Side], sides: [Side], one: Int, other: Int) -> Bool {
  opaque
  (every was in whole {
    if was.is_bank() {
      any at, side in sides { at / 3 != one and at / 3 != other and is_like(side, was) }
    }
  })
    and (every at, side in sides {
      at / 3 == one or at / 3 == other or any was in whole { is_like(was, side) }
    })
    and sides.count(side => side.twin is none)
        - rim_sides_of(sides, one)
        - rim_sides_of(sides, other)
      == whole.count(side => side.twin is none)
}

spec fn rim_sides_of(sides: [Side], triangle: Int) -> Int {
  is_rim_side(sides, 3 * triangle)
    + is_rim_side(sides, 3 * triangle + 1)
    + is_rim_side(sides, 3 * triangle + 2)
}

spec fn is_rim_side(sides: [Side], at: Int) -> Int {
  Int(sides.get(at) is some(side) and side.twin is none)
}

spec fn are_three_spokes(sides: [Side], pa: Int, pb: Int, pc: Int) -> Bool {
  pa / 3 < min(pb, pc) / 3
    and turns_to(sides, pa, pb)
    and turns_to(sides, pb, pc)
    and turns_to(sides, pc, pa)
}

spec fn turns_to(sides: [Side], spoke: Int, later: Int) -> Bool {
  0 <= spoke < sides.size
    and sides[spoke].stretch is none
    and sides.get(before_side(spoke))?.twin is some(twin)
    and twin == later
}

proof fn after_linking(was: [Side], now: [Side], pa: Int, pb: Int, pc: Int) {
  require is_whole_but(was, -1, -1), are_three_spokes(was, pa, pb, pc), now.size == was.size
  require every at, side in now {
    is_like(
      side,
      was[
        if at == pa { after_side(pc) } else if at == before_side(pa) { after_side(pb) } else { at }
      ],
    )
  }

  require now.count(side => side.twin is none)
    == was.count(side => side.twin is none)
      + is_rim_side(was, after_side(pb))
      + is_rim_side(was, after_side(pc))
  claim has_edges_but(was, now, max(pb, pc) / 3, min(pb, pc) / 3)
}

proof fn after_drop(was: [Side], now: [Side], triangle: Int, other: Int) {
  require -1 <= other < triangle < was.size / 3, was.size % 3 == 0, now.size == was.size - 3
  require every at, side in now {
    is_like(side, was[if at / 3 == triangle { now.size + at % 3 } else { at }])
  }

  require now.count(side => side.twin is none)
    == was.count(side => side.twin is none) - rim_sides_of(was, triangle)
  claim every whole: List<Side> {
    if has_edges_but(whole, was, triangle, other) { has_edges_but(whole, now, other, -1) }
  }
}

// The first so many sides have their points' new numbers, and nothing else has changed.
spec fn are_renumbered(was: [Side], now: [Side], new_ids: [PointId?], count: Int) -> Bool {
  now.size == was.size and every at, side in now {
    if at < count {
      side.twin == was[at].twin
        and side.stretch == was[at].stretch
        and new_ids.get(was[at].from) is some(some(from))
        and from == side.from
        and new_ids.get(was[at].to) is some(some(to))
        and to == side.to
    } else {
      side == was[at]
    }
  }
}

// A side links to a triangle that isn't one of these.
spec fn links_beyond(sides: [Side], at: Int, triangles: [Int]) -> Bool {
  0 <= at < sides.size
    and links_back(sides, at)
    and if sides[at].twin is some(twin) { not triangles.has(twin / 3) }
}

proof fn star_is_apart(sides: [Side], pa: Int, pb: Int, pc: Int) {
  require is_whole_but(sides, -1, -1), are_three_spokes(sides, pa, pb, pc)
  claim pb / 3 != pc / 3
  claim every spoke in [pa, pb, pc] {
    links_beyond(sides, after_side(spoke), [pa / 3, pb / 3, pc / 3])
  }

  corners_of(sides, pa)
  corners_of(sides, pb)
  corners_of(sides, pc)
}

proof fn corners_of(sides: [Side], at: Int) {
  require is_whole_but(sides, -1, -1), 0 <= at < sides.size
  claim every side in [at, after_side(at), before_side(at)] {
    0 <= side < sides.size
      and links_back(sides, side)
      and sides[side].from != sides[side].to
      and sides[side].to == sides[after_side(side)].from
  }
}

proof fn links_after_linking(was: [Side], now: [Side], pa: Int, pb: Int, pc: Int) {
  require is_whole_but(was, -1, -1), are_three_spokes(was, pa, pb, pc), now.size == was.size
  require every at, side in now {
    source = if at == pa {
      after_side(pc)
    } else if at == before_side(pa) {
      after_side(pb)
    } else {
      at
    }

    at / 3 == pb / 3
      or at / 3 == pc / 3
      or (is_like(side, was[source])
        and if was[source].twin is some(twin) {
          side.twin is some(new)
            and new
              == if twin == after_side(pc) {
                pa
              } else if twin == after_side(pb) {
                before_side(pa)
              } else {
                twin
              }
        })
  }

  claim is_whole_but(now, max(pb, pc) / 3, min(pb, pc) / 3)

  star_is_apart(was, pa, pb, pc)
  corners_of(was, pa)
  corners_of(was, pb)
  corners_of(was, pc)
}

proof fn last_is_apart(sides: [Side], triangle: Int, other: Int) {
  require -1 <= other < triangle < sides.size / 3 - 1, is_whole_but(sides, triangle, other)
  claim every at in [sides.size - 3, sides.size - 2, sides.size - 1] {
    links_beyond(sides, at, [sides.size / 3 - 1, triangle, other])
  }
}

proof fn count_without_last(sides: [Side]) {
  require sides.size >= 3, sides.size % 3 == 0
  claim sides[..sides.size - 3].count(side => side.twin is none)
    == sides.count(side => side.twin is none) - rim_sides_of(sides, sides.size / 3 - 1)
}

proof fn links_after_drop(was: [Side], now: [Side], triangle: Int, other: Int) {
  require -1 <= other < triangle < was.size / 3,
    is_whole_but(was, triangle, other),
    now.size == was.size - 3
  require every at, side in now {
    source = was[if at / 3 == triangle { now.size + at % 3 } else { at }]
    at / 3 == other
      or (is_like(side, source)
        and if source.twin is some(twin) {
          side.twin is some(new)
            and new == if twin >= now.size { 3 * triangle + twin % 3 } else { twin }
        })
  }

  claim is_whole_but(now, other, -1)
}

proof fn count_after_moving(was: [Side], now: [Side], triangle: Int) {
  require 0 <= triangle < was.size / 3 - 1, was.size % 3 == 0, now.size == was.size
  require every at, side in now {
    is_like(side, was[if at / 3 == triangle { was.size - 3 + at % 3 } else { at }])
  }

  claim now.count(side => side.twin is none) - rim_sides_of(now, now.size / 3 - 1)
    == was.count(side => side.twin is none) - rim_sides_of(was, triangle)

  (gap, last) = (3 * triangle, was.size - 3)
  moved = was
    .with_item_at(gap, was[last])
    .with_item_at(gap + 1, was[last + 1])
    .with_item_at(gap + 2, was[last + 2])
  same_rim_count(moved, now)
}

proof fn same_rim_count(one: [Side], other: [Side]) {
  require one.size == other.size, every at, side in one { is_like(side, other[at]) }
  claim one.count(side => side.twin is none) == other.count(side => side.twin is none)
}

proof fn after_merge(was: [Side], now: [Side], point_count: Int) {
  require has_edges_but(was, now, -1, -1), every side in was { side.from < point_count }
  claim every side in now { side.from < point_count }
  claim keeps_banks(was, now) and keeps_banks(now, was)
  claim now.count(side => side.twin is none) == was.count(side => side.twin is none)
}
