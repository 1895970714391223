// Lemmas about the paths that banks take.
part of banks

pub proof fn start_is_reached(sides: [Side], stretch: Int, start: Int) {
  claim is_reached(sides, stretch, start, start)
}

proof fn reached_in(sides: [Side], stretch: Int, from: Int, to: Int, steps: Steps) {
  require leads(sides, stretch, from, to, steps.count)
  claim is_reached(sides, stretch, from, to)
}

pub proof fn both_ends_are_reached(sides: [Side], stretch: Int, start: Int, at: Int) {
  require 0 <= at < sides.size, sides[at].stretch is some(id) and id == stretch
  claim is_reached(sides, stretch, start, sides[at].from)
    == is_reached(sides, stretch, start, sides[at].to)

  prove every steps: Steps {
    if leads(sides, stretch, start, sides[at].from, steps.count) {
      is_reached(sides, stretch, start, sides[at].to)
    }
  } by {
    one_more_step(sides, stretch, start, at, sides[at].from, sides[at].to, steps.count)
  }

  prove every steps: Steps {
    if leads(sides, stretch, start, sides[at].to, steps.count) {
      is_reached(sides, stretch, start, sides[at].from)
    }
  } by {
    one_more_step(sides, stretch, start, at, sides[at].to, sides[at].from, steps.count)
  }
}

proof fn one_more_step(
  sides: [Side],
  stretch: Int,
  start: Int,
  at: Int,
  near: Int,
  far: Int,
  steps: Int,
) {
  require 0 <= at < sides.size, sides[at].stretch is some(id) and id == stretch
  require (sides[at].from == near and sides[at].to == far)
    or (sides[at].to == near and sides[at].from == far)
  require leads(sides, stretch, start, near, steps)
  claim is_reached(sides, stretch, start, far)

  prove leads(sides, stretch, start, near, max(steps, 0))

  reached_in(sides, stretch, start, far, Steps { count: max(steps, 0) + 1 })
}

// If only two points come an odd number of times, any group that comes an even number of times in
// all has both of them or neither.
pub proof fn odd_ones_go_together(
  ends: [Size],
  one: Size,
  other: Size,
  is_in_group: fn(Int) -> Bool,
) {
  require every point: Size {
    (ends.count_of(point) % 2 == 1) == (point == one or point == other)
  }

  require ends.count(point => is_in_group(point)) % 2 == 0
  claim is_in_group(one) == is_in_group(other)

  if one != other { count_below(ends, one, other, is_in_group, (1 << 56) + 1) }
}

proof fn count_below(
  ends: [Size],
  one: Size,
  other: Size,
  is_in_group: fn(Int) -> Bool,
  limit: Int,
) {
  require every point: Size {
    (ends.count_of(point) % 2 == 1) == (point == one or point == other)
  }

  require one != other, 0 <= limit <= (1 << 56) + 1
  claim ends.count(point => point < limit and is_in_group(point)) % 2
    == (Int(one < limit and is_in_group(one)) + Int(other < limit and is_in_group(other))) % 2
  decreases limit

  if limit > 0 {
    count_below(ends, one, other, is_in_group, limit - 1)
    count_one_more(ends, is_in_group, limit - 1)
  }
}

proof fn count_one_more(ends: [Size], is_in_group: fn(Int) -> Bool, last: Size) {
  claim ends.count(point => point < last + 1 and is_in_group(point))
    == ends.count(point => point < last and is_in_group(point))
      + if is_in_group(last) { ends.count_of(last) } else { 0 }
}

pub proof fn one_edit_keeps_bank_edges(before: Mesh, after: Mesh) {
  require before.stretches.is_prefix_of(after.stretches)
  require (after.points.size == before.points.size and keeps_banks(before.sides, after.sides))
    or (after.points.size == before.points.size + 1 and keeps_or_divides_banks(before, after))
  claim keeps_bank_edges(before, after)
}

pub proof fn bank_edges_stay_kept(first: Mesh, second: Mesh, third: Mesh) {
  require keeps_bank_edges(first, second), keeps_bank_edges(second, third)
  require first.points.size <= second.points.size <= third.points.size
  claim keeps_bank_edges(first, third)

  prove every side in first.sides {
    if side.is_bank() {
      is_in_pieces(third, side.from, side.to, side, first.points.size)
    }
  } by {
    pieces_stay_kept(second, third, side.from, side.to, side, first.points.size)
  }
}

proof fn pieces_stay_kept(before: Mesh, after: Mesh, from: Int, to: Int, like: Side, first: Int) {
  require keeps_bank_edges(before, after), first <= before.points.size <= after.points.size
  require like.is_bank()
  claim if is_in_pieces(before, from, to, like, first) {
    is_in_pieces(after, from, to, like, first)
  }

  decreases before.points.size - first

  if first < before.points.size {
    pieces_stay_kept(before, after, from, to, like, first + 1)
    pieces_stay_kept(before, after, from, first, like, first + 1)
    pieces_stay_kept(before, after, first, to, like, first + 1)
  }
}

proof fn pieces_keep_ends(mesh: Mesh, from: Int, to: Int, like: Side, first: Int) {
  claim if like.stretch is some(stretch) and is_in_pieces(mesh, from, to, like, first) {
    is_in_stretch(mesh, stretch, from) and is_in_stretch(mesh, stretch, to)
  }

  decreases mesh.points.size - first

  if first < mesh.points.size {
    pieces_keep_ends(mesh, from, to, like, first + 1)
    pieces_keep_ends(mesh, from, first, like, first + 1)
    pieces_keep_ends(mesh, first, to, like, first + 1)
  }
}

proof fn stay_in_one_stretch(before: Mesh, after: Mesh, from: Int, to: Int) {
  require keeps_bank_edges(before, after), keeps_spots(before, after)
  claim if are_in_one_stretch(before, from, to) { are_in_one_stretch(after, from, to) }

  prove every side in before.sides {
    if side.stretch is some(stretch) {
      is_in_stretch(after, stretch, side.from) and is_in_stretch(after, stretch, side.to)
    }
  } by {
    pieces_keep_ends(after, side.from, side.to, side, before.points.size)
  }
}

proof fn stays_on_way(before: Mesh, after: Mesh, from: Int, to: Int, end: Int) {
  require keeps_bank_edges(before, after),
    keeps_spots(before, after),
    is_on_way(before, from, to, end)
  claim is_on_way(after, from, to, end)

  stay_in_one_stretch(before, after, from, to)
}

proof fn still_leads_straight(
  before: Mesh,
  after: Mesh,
  start: Int,
  end: Int,
  reached: Int,
  steps: Int,
) {
  require keeps_bank_edges(before, after), keeps_spots(before, after)
  claim if leads_straight(before, start, end, reached, steps) {
    leads_straight(after, start, end, reached, steps)
  }

  decreases steps

  if steps > 0 {
    prove every from in 0..before.points.size {
      if is_on_way(before, from, reached, end)
          and leads_straight(before, start, end, from, steps - 1) {
        is_on_way(after, from, reached, end) and leads_straight(after, start, end, from, steps - 1)
      }
    } by {
      stays_on_way(before, after, from, reached, end)
      still_leads_straight(before, after, start, end, from, steps - 1)
    }
  }
}

pub proof fn stays_straight_bank(before: Mesh, after: Mesh, start: Int, end: Int, reached: Int) {
  require keeps_bank_edges(before, after),
    keeps_spots(before, after),
    is_straight_bank(before, start, end, reached)
  claim is_straight_bank(after, start, end, reached)

  prove every steps: Steps {
    if leads_straight(before, start, end, reached, steps.count) {
      is_straight_bank(after, start, end, reached)
    }
  } by {
    still_leads_straight(before, after, start, end, reached, steps.count)
  }
}

proof fn straight_in(mesh: Mesh, start: Int, end: Int, reached: Int, steps: Steps) {
  claim if leads_straight(mesh, start, end, reached, steps.count) {
    is_straight_bank(mesh, start, end, reached)
  }
}

pub proof fn lengthen(mesh: Mesh, start: Int, end: Int, from: Int, to: Int) {
  require is_straight_bank(mesh, start, end, from),
    0 <= from < mesh.points.size,
    is_on_way(mesh, from, to, end)
  claim is_straight_bank(mesh, start, end, to)

  prove every steps: Steps {
    if leads_straight(mesh, start, end, from, steps.count) {
      is_straight_bank(mesh, start, end, to)
    }
  } by {
    prove leads_straight(mesh, start, end, from, max(steps.count, 0))
    straight_in(mesh, start, end, to, Steps { count: max(steps.count, 0) + 1 })
  }
}
