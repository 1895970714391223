// Why a sum over the triangles is a sum around the rim.
part of cover

pub proof fn reverses(measure: Measure, a: Point, b: Point) {
  claim along(measure, b, a) == -along(measure, a, b)

  if measure is :turns(spot) { prove offset(b, a, spot) == -offset(a, b, spot) }
}

spec fn along_side(mesh: Mesh, measure: Measure, side: Int) -> Int {
  found = mesh.sides.get(side) else return 0
  along(measure, point_at(mesh.points, found.from), point_at(mesh.points, found.to))
}

spec fn around_triangle(mesh: Mesh, measure: Measure, triangle: Int) -> Int {
  (a, b, c) = (
    start_of(mesh, 3 * triangle),
    start_of(mesh, 3 * triangle + 1),
    start_of(mesh, 3 * triangle + 2),
  )
  along(measure, a, b) + along(measure, b, c) + along(measure, c, a)
}

// A side counts here until its twin is among the first `count` sides too.
spec fn unmatched(mesh: Mesh, measure: Measure, side: Int, count: Int) -> Int {
  found = mesh.sides.get(side) else return 0
  if found.twin is some(twin) and twin < count { 0 } else { along_side(mesh, measure, side) }
}

proof fn twins_cancel(mesh: Mesh, measure: Measure, count: Int) {
  require 0 <= count <= mesh.sides.size
  claim range_list(0, count).sum(side => along_side(mesh, measure, side))
    == range_list(0, count).sum(side => unmatched(mesh, measure, side, count))
  decreases count

  if count > 0 {
    last = count - 1
    twins_cancel(mesh, measure, last)
    if mesh.sides[last].twin is some(twin) and twin < last {
      reverses(
        measure,
        point_at(mesh.points, mesh.sides[last].from),
        point_at(mesh.points, mesh.sides[last].to),
      )
      sum_differs_at(
        range_list(0, last),
        twin,
        side => unmatched(mesh, measure, side, last),
        side => unmatched(mesh, measure, side, count),
      )
    } else {
      sum_same(
        range_list(0, last),
        side => unmatched(mesh, measure, side, last),
        side => unmatched(mesh, measure, side, count),
      )
    }
  }
}

proof fn three_sides_each(mesh: Mesh, measure: Measure, count: Int) {
  require 0 <= 3 * count <= mesh.sides.size
  claim range_list(0, count).sum(triangle => around_triangle(mesh, measure, triangle))
    == range_list(0, 3 * count).sum(side => along_side(mesh, measure, side))
  decreases count

  if count > 0 {
    three_sides_each(mesh, measure, count - 1)
    prove around_triangle(mesh, measure, count - 1)
      == along_side(mesh, measure, 3 * count - 3)
        + along_side(mesh, measure, 3 * count - 2)
        + along_side(mesh, measure, 3 * count - 1)
    prove every end in 3 * count - 2..=3 * count {
      range_list(0, end).sum(side => along_side(mesh, measure, side))
        == range_list(0, end - 1).sum(side => along_side(mesh, measure, side))
          + along_side(mesh, measure, end - 1)
    }
  }
}

proof fn triangles_add_up(mesh: Mesh, measure: Measure) {
  claim range_list(0, mesh.sides.size / 3).sum(triangle => around_triangle(mesh, measure, triangle))
    == around_rim(mesh, measure)

  three_sides_each(mesh, measure, mesh.sides.size / 3)
  twins_cancel(mesh, measure, mesh.sides.size)
  prove every count in 0..=mesh.sides.size {
    range_list(0, count).sum(side => unmatched(mesh, measure, side, mesh.sides.size))
      == mesh.sides[..count].sum(side => along_rim(measure, mesh.points, side))
  }
}

// A sum over some positions, none of them twice, is a sum over all that skips the others.
pub proof fn sum_of_chosen(chosen: [Int], size: Int, term: fn(Int) -> Int) {
  require every at in chosen { 0 <= at < size }
  require has_no_repeat(chosen)
  claim chosen.sum(at => term(at))
    == range_list(0, size).sum(at => if any each in chosen { each == at } { term(at) } else { 0 })
  decreases chosen.size

  if chosen.last() is some(last) {
    rest = chosen[..chosen.size - 1]
    sum_of_chosen(rest, size, term)
    sum_differs_at(
      range_list(0, size),
      last,
      at => if any each in chosen { each == at } { term(at) } else { 0 },
      at => if any each in rest { each == at } { term(at) } else { 0 },
    )
  }
}

// A list of the rim's sides that's long enough leaves none out.
pub proof fn rim_has_every_side(sides: [Side], rim: [Int], side: Int) {
  require is_rim(sides, rim), 0 <= side < sides.size, sides[side].twin is none
  claim any each in rim { each == side }

  sum_of_chosen(rim, sides.size, _ => 1)
  prove rim.sum(_ => 1) == rim.size
  prove every count in 0..=sides.size {
    range_list(0, count).sum(at => if any each in rim { each == at } { 1 } else { 0 })
        + Int(side < count and not any each in rim { each == side })
      <= sides[..count].count(each => each.twin is none)
  }
}

proof fn rim_winds_as_ring(mesh: Mesh, rim: [Int], ring: [Point], spot: Spot) {
  require is_rim(mesh.sides, rim), ring.size == rim.size
  require every at, side in rim { ring[at] == start_of(mesh, side) }
  claim around_rim(mesh, :turns(spot)) == winding(ring, spot)

  measure = Measure.turns(spot)
  sum_of_chosen(rim, mesh.sides.size, at => along_side(mesh, measure, at))
  prove every at, side in mesh.sides {
    (side.twin is none) == any each in rim { each == at }
  } by {
    if side.twin is none { rim_has_every_side(mesh.sides, rim, at) }
  }

  prove every count in 0..=mesh.sides.size {
    range_list(0, count)
        .sum(at => if any each in rim { each == at } { along_side(mesh, measure, at) } else { 0 })
      == mesh.sides[..count].sum(side => along_rim(measure, mesh.points, side))
  }

  prove every at, side in rim {
    along_side(mesh, measure, side) == crossing(corner(ring, at), corner(ring, at + 1), spot)
  } by {
    prove corner(ring, at + 1) == ring[following(at, rim.size)]
  }

  prove every count in 0..=rim.size {
    rim[..count].sum(at => along_side(mesh, measure, at)) == range_list(0, count)
      .sum(edge => crossing(corner(ring, edge), corner(ring, edge + 1), spot))
  }
}

// A triangle has the same area from whichever side it's read.
pub proof fn area_at_side(mesh: Mesh, side: Int) {
  require side >= 0
  claim triangle_area(mesh, side / 3)
    == area_of(corners_at(mesh, side).0, corners_at(mesh, side).1, corners_at(mesh, side).2)

  (a, b, c) = corners_at(mesh, side)
  rotates(a, b, c)
}

// Adding a point or changing a height doesn't move what was there.
pub proof fn same_spots_same_shapes(before: Mesh, after: Mesh) {
  require keeps_spots(before, after)
  claim every measure: Measure {
    before.sides.sum(side => along_rim(measure, after.points, side)) == around_rim(before, measure)
  }

  prove every measure: Measure {
    before.sides.sum(side => along_rim(measure, after.points, side)) == around_rim(before, measure)
  } by {
    prove every side in before.sides {
      along_rim(measure, after.points, side) == along_rim(measure, before.points, side)
    } by {
      heights_are_ignored(
        measure,
        point_at(before.points, side.from),
        point_at(before.points, side.to),
        point_at(after.points, side.from),
        point_at(after.points, side.to),
      )
    }
  }
}

pub proof fn heights_are_ignored(measure: Measure, a: Point, b: Point, c: Point, d: Point) {
  claim if same_spot(a, c) and same_spot(b, d) { along(measure, a, b) == along(measure, c, d) }

  if measure is :turns(spot) and same_spot(a, c) and same_spot(b, d) {
    prove offset(a, b, spot) == offset(c, d, spot)
  }
}
