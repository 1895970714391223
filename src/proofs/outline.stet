// Why the triangles that are cut off an outline add up to it.
part of outline

spec fn step(ring: [Point], from: Int, to: Int, spot: Spot) -> Int {
  along(:turns(spot), point_at(ring, from), point_at(ring, to))
}

spec fn turns_of_one(ring: [Point], corners: [PointId; 3], spot: Spot) -> Int {
  step(ring, corners[0], corners[1], spot)
    + step(ring, corners[1], corners[2], spot)
    + step(ring, corners[2], corners[0], spot)
}

spec fn turns_of_all(ring: [Point], triangles: [[PointId; 3]], spot: Spot) -> Int {
  triangles.sum(corners => turns_of_one(ring, corners, spot))
}

spec fn step_after(ring: [Point], after: [PointId], at: Int, spot: Spot) -> Int {
  step(ring, at, after.get(at) else 0, spot)
}

// The winding of the corners that haven't been cut off yet.
spec fn turns_of_rest(ring: [Point], left: [Int], after: [PointId], spot: Spot) -> Int {
  left.sum(at => step_after(ring, after, at, spot))
}

spec fn are_linked(left: [Int], before: [PointId], after: [PointId], size: Int) -> Bool {
  before.size == size
    and after.size == size
    and has_no_repeat(left)
    and (every at in left { 0 <= at < size })
    and every i, at in left {
      after[at] == left[following(i, left.size)] and before[left[following(i, left.size)]] == at
    }
}

spec fn rotated(left: [Int]) -> [Int] {
  if left.size < 2 { left } else { left[1..] + [left[0]] }
}

spec fn without_ear(left: [Int]) -> [Int] {
  if left.size < 2 { left } else { [left[left.size - 1]] + left[1..left.size - 1] }
}

proof fn at_first(ring: [Point], after: [PointId], spot: Spot) {
  require after.size == ring.size, every at, next in after { next == following(at, ring.size) }
  claim turns_of_rest(ring, range_list(0, ring.size), after, spot) == winding(ring, spot)

  prove every at in 0..ring.size {
    step_after(ring, after, at, spot) == crossing(corner(ring, at), corner(ring, at + 1), spot)
  }
}

proof fn move_on(ring: [Point], left: [Int], before: [PointId], after: [PointId]) {
  require left.size >= 3, are_linked(left, before, after, ring.size)
  claim are_linked(rotated(left), before, after, ring.size)
  claim every spot: Spot {
    turns_of_rest(ring, rotated(left), after, spot) == turns_of_rest(ring, left, after, spot)
  }
}

proof fn cut_ear(
  ring: [Point],
  left: [Int],
  was_before: [PointId],
  was_after: [PointId],
  before: [PointId],
  after: [PointId],
) {
  require left.size >= 3, are_linked(left, was_before, was_after, ring.size)
  require after == was_after.with_item_at(left[left.size - 1], was_after[left[0]])
  require before == was_before.with_item_at(left[1], was_before[left[0]])
  claim are_linked(without_ear(left), before, after, ring.size)
  claim every spot: Spot {
    (a, b, c) = (left[left.size - 1], left[0], left[1])
    turns_of_rest(ring, without_ear(left), after, spot)
        + step(ring, a, b, spot)
        + step(ring, b, c, spot)
        + step(ring, c, a, spot)
      == turns_of_rest(ring, left, was_after, spot)
  } by {
    middle = left[1..left.size - 1]
    reverses(:turns(spot), point_at(ring, left[1]), point_at(ring, left[left.size - 1]))
    sum_same(
      middle,
      at => step_after(ring, after, at, spot),
      at => step_after(ring, was_after, at, spot),
    )
  }
}

proof fn at_last(ring: [Point], left: [Int], before: [PointId], after: [PointId], spot: Spot) {
  require left.size == 2, are_linked(left, before, after, ring.size)
  claim turns_of_rest(ring, left, after, spot) == 0

  reverses(:turns(spot), point_at(ring, left[0]), point_at(ring, left[1]))
}

proof fn rim_is_ring(mesh: Mesh, triangles: [[PointId; 3]], spot: Spot) {
  require has_triangles(mesh.sides, triangles)
  claim around_rim(mesh, :turns(spot)) == turns_of_all(mesh.points, triangles, spot)

  triangles_add_up(mesh, :turns(spot))
  prove every at, corners in triangles {
    around_triangle(mesh, :turns(spot), at) == turns_of_one(mesh.points, corners, spot)
  }
}

spec fn edge_turns(ring: [Point], edge: Int, spot: Spot) -> Int {
  crossing(corner(ring, edge), corner(ring, edge + 1), spot)
}

proof fn closing_adds_nothing(corners: [Point], spot: Spot) {
  require corners.size > 1, corners.first() == corners.last()
  claim winding(corners[..corners.size - 1], spot) == winding(corners, spot)
}

proof fn reversed_winds_back(ring: [Point], spot: Spot) {
  require ring.size > 0
  claim winding(ring.reversed(), spot) == -winding(ring, spot)

  (back, last) = (ring.reversed(), ring.size - 1)
  prove every edge in 0..ring.size {
    edge_turns(back, edge, spot)
      == -edge_turns(ring, if edge == last { last } else { last - 1 - edge }, spot)
  } by {
    reverses(:turns(spot), corner(back, edge), corner(back, edge + 1))
  }

  mirrored_sums(
    edge => edge_turns(back, edge, spot),
    edge => edge_turns(ring, edge, spot),
    last,
    last,
  )
}

proof fn mirrored_sums(one: fn(Int) -> Int, other: fn(Int) -> Int, size: Int, count: Int) {
  require 0 <= count <= size, every at in 0..size { one(at) == -other(size - 1 - at) }
  claim range_list(0, count).sum(at => one(at)) + range_list(0, size).sum(at => other(at))
    == range_list(0, size - count).sum(at => other(at))
  decreases count

  if count > 0 { mirrored_sums(one, other, size, count - 1) }
}
