// Why a sum over the triangles is a sum around the rim.
part of cover

pub proof fn reverses(measure: Measure, a: Point, b: Point) {
  claim along(measure, b, a) == -along(measure, a, b)
}

spec fn along_side(mesh: Mesh, measure: Measure, side: Int) -> Int {
  found = mesh.sides.get(side) else return 0
  along(measure, point_at(mesh.points, found.from), point_at(mesh.points, found.to))
}

pub spec fn around_triangle(mesh: Mesh, measure: Measure, triangle: Int) -> Int {
  (a, b, c) = (
    start_of(mesh, 3 * triangle),
    start_of(mesh, 3 * triangle + 1),
    start_of(mesh, 3 * triangle + 2),
  )
  along(measure, a, b) + along(measure, b, c) + along(measure, c, a)
}

// Whether a side has no twin among the first `count` sides.
pub spec fn is_unmatched(sides: [Side], side: Int, count: Int) -> Bool {
  not (sides.get(side)?.twin is some(twin) and twin < count)
}

// If twins have opposite weights, only the rim is left of a sum over the triangles' sides.
pub proof fn only_rim_is_left(mesh: Mesh, weight: fn(Int) -> Int) {
  require every at, side in mesh.sides {
    if side.twin is some(twin) { weight(twin) == -weight(at) }
  }

  claim range_list(0, mesh.sides.size / 3)
      .sum(triangle => weight(3 * triangle) + weight(3 * triangle + 1) + weight(3 * triangle + 2))
    == range_list(0, mesh.sides.size)
      .sum(side => if is_unmatched(mesh.sides, side, mesh.sides.size) { weight(side) } else { 0 })

  three_sides_each(weight, mesh.sides.size / 3)
  twins_cancel(mesh, weight, mesh.sides.size)
}

proof fn twins_cancel(mesh: Mesh, weight: fn(Int) -> Int, count: Int) {
  require 0 <= count <= mesh.sides.size
  require every at, side in mesh.sides {
    if side.twin is some(twin) { weight(twin) == -weight(at) }
  }

  claim range_list(0, count).sum(side => weight(side))
    == range_list(0, count)
      .sum(side => if is_unmatched(mesh.sides, side, count) { weight(side) } else { 0 })
  decreases count

  if count > 0 {
    last = count - 1
    twins_cancel(mesh, weight, last)
    if mesh.sides[last].twin is some(twin) and twin < last {
      sum_differs_at(
        range_list(0, last),
        twin,
        side => if is_unmatched(mesh.sides, side, last) { weight(side) } else { 0 },
        side => if is_unmatched(mesh.sides, side, count) { weight(side) } else { 0 },
      )
    } else {
      sum_same(
        range_list(0, last),
        side => if is_unmatched(mesh.sides, side, last) { weight(side) } else { 0 },
        side => if is_unmatched(mesh.sides, side, count) { weight(side) } else { 0 },
      )
    }
  }
}

proof fn three_sides_each(weight: fn(Int) -> Int, count: Int) {
  require count >= 0
  claim range_list(0, count)
      .sum(triangle => weight(3 * triangle) + weight(3 * triangle + 1) + weight(3 * triangle + 2))
    == range_list(0, 3 * count).sum(side => weight(side))
  decreases count

  if count > 0 {
    three_sides_each(weight, count - 1)
    prove every end in 3 * count - 2..=3 * count {
      range_list(0, end).sum(side => weight(side))
        == range_list(0, end - 1).sum(side => weight(side)) + weight(end - 1)
    }
  }
}

pub proof fn triangles_add_up(mesh: Mesh, measure: Measure) {
  claim range_list(0, mesh.sides.size / 3).sum(triangle => around_triangle(mesh, measure, triangle))
    == around_rim(mesh, measure)

  only_rim_is_left(mesh, side => along_side(mesh, measure, side))
  prove every triangle in 0..mesh.sides.size / 3 {
    around_triangle(mesh, measure, triangle)
      == along_side(mesh, measure, 3 * triangle)
        + along_side(mesh, measure, 3 * triangle + 1)
        + along_side(mesh, measure, 3 * triangle + 2)
  }

  prove every count in 0..=mesh.sides.size {
    range_list(0, count).sum(side => if is_unmatched(mesh.sides, side, mesh.sides.size) {
      along_side(mesh, measure, side)
    } else {
      0
    }) == mesh.sides[..count].sum(side => along_rim(measure, mesh.points, side))
  }
}

// A sum over some positions, none of them twice, is a sum over all that skips the others.
pub proof fn sum_of_chosen(chosen: [Int], size: Int, term: fn(Int) -> Int) {
  require every at in chosen { 0 <= at < size }
  require has_no_repeat(chosen)
  claim chosen.sum(at => term(at))
    == range_list(0, size).sum(at => if any each in chosen { each == at } { term(at) } else { 0 })
  decreases chosen.size

  if chosen.last() is some(last) {
    rest = chosen[..chosen.size - 1]
    sum_of_chosen(rest, size, term)
    sum_differs_at(
      range_list(0, size),
      last,
      at => if any each in chosen { each == at } { term(at) } else { 0 },
      at => if any each in rest { each == at } { term(at) } else { 0 },
    )
  }
}

// A list of the rim's sides that's long enough leaves none out.
pub proof fn rim_has_every_side(sides: [Side], rim: [Int], side: Int) {
  require lists_rim(sides, rim), 0 <= side < sides.size, sides[side].twin is none
  claim any each in rim { each == side }

  sum_of_chosen(rim, sides.size, _ => 1)
  prove every count in 0..=sides.size {
    range_list(0, count).sum(at => if any each in rim { each == at } { 1 } else { 0 })
        + Int(side < count and not any each in rim { each == side })
      <= sides[..count].count(each => each.twin is none)
  }
}

proof fn rim_winds_as_ring(mesh: Mesh, rim: [Int], ring: [Point], spot: Spot) {
  require is_rim(mesh.sides, rim), ring.size == rim.size
  require every at, side in rim { ring[at] == start_of(mesh, side) }
  claim around_rim(mesh, :turns(spot)) == winding(ring, spot)

  measure = Measure.turns(spot)
  sum_of_chosen(rim, mesh.sides.size, at => along_side(mesh, measure, at))
  prove every at, side in mesh.sides {
    (side.twin is none) == any each in rim { each == at }
  } by {
    if side.twin is none { rim_has_every_side(mesh.sides, rim, at) }
  }

  prove every count in 0..=mesh.sides.size {
    range_list(0, count)
        .sum(at => if any each in rim { each == at } { along_side(mesh, measure, at) } else { 0 })
      == mesh.sides[..count].sum(side => along_rim(measure, mesh.points, side))
  }

  prove every at, side in rim {
    along_side(mesh, measure, side) == crossing(corner(ring, at), corner(ring, at + 1), spot)
  } by {
    prove corner(ring, at + 1) == ring[following(at, rim.size)]
  }
}

// Adding a point or changing a height doesn't move what was there.
pub proof fn same_spots_same_shapes(before: Mesh, after: Mesh) {
  require keeps_spots(before, after)
  claim every measure: Measure {
    before.sides.sum(side => along_rim(measure, after.points, side)) == around_rim(before, measure)
  }

  prove every measure: Measure {
    before.sides.sum(side => along_rim(measure, after.points, side)) == around_rim(before, measure)
  } by {
    prove every side in before.sides {
      along_rim(measure, after.points, side) == along_rim(measure, before.points, side)
    }
  }
}
