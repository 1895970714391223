// Why some walk east from the rim reaches any point of the pond.
//
// Call a side a way in if it passes due west of the point, and a walk from it finds the point. A
// triangle that leads on to a way in has one of its own, and so does the triangle that covers the
// point, which leads on to none. So there are more ways in than inner edges can account for.
part of locate

spec data Steps { count: Int }

// Where a walk goes from a side's triangle, unless it leaves the pond.
spec fn beyond(mesh: Mesh, point: Point, side: Int) -> SideId? {
  (first, place) = (side - side % 3, side % 3)
  exit = if corners_at(mesh, side).2.y > point.y {
    if place == 2 { first } else { side + 1 }
  } else {
    if place == 0 { first + 2 } else { side - 1 }
  }

  mesh.sides.get(exit)?.twin
}

spec fn finds(mesh: Mesh, point: Point, side: Int, steps: Int) -> Bool {
  decreases steps

  holds(mesh, side, point)
    or (steps > 0
      and beyond(mesh, point, side) is some(twin)
      and finds(mesh, point, twin, steps - 1))
}

spec fn leads_to(mesh: Mesh, point: Point, side: Int) -> Bool {
  opaque
  any steps: Steps { finds(mesh, point, side, steps.count) }
}

proof fn found_in(mesh: Mesh, point: Point, side: Int, steps: Steps) {
  claim if finds(mesh, point, side, steps.count) { leads_to(mesh, point, side) }
}

proof fn one_step(mesh: Mesh, point: Point, side: Int) {
  claim leads_to(mesh, point, side)
    == (holds(mesh, side, point)
      or (beyond(mesh, point, side) is some(twin) and leads_to(mesh, point, twin)))

  found_in(mesh, point, side, Steps { count: 0 })
  if beyond(mesh, point, side) is some(twin) {
    prove every steps: Steps {
      if finds(mesh, point, twin, steps.count) { leads_to(mesh, point, side) }
    } by {
      prove finds(mesh, point, twin, max(steps.count, 0))
      found_in(mesh, point, side, Steps { count: max(steps.count, 0) + 1 })
    }

    prove every steps: Steps {
      if finds(mesh, point, side, steps.count) {
        holds(mesh, side, point) or leads_to(mesh, point, twin)
      }
    } by {
      found_in(mesh, point, twin, Steps { count: steps.count - 1 })
    }
  }
}

spec fn is_way_in(mesh: Mesh, point: Point, side: Int) -> Bool {
  (a, b, _) = corners_at(mesh, side)
  crossing(a, b, spot_of(point)) == 1 and leads_to(mesh, point, side)
}

spec fn is_dead_end(mesh: Mesh, point: Point, side: Int) -> Bool {
  (a, b, _) = corners_at(mesh, side)
  not lies_on(point, a, b) and not is_way_in(mesh, point, side)
}

proof fn crossing_of_point(a: Point, b: Point, point: Point) {
  claim offset(a, b, spot_of(point)) == area_of(a, b, point)
  claim (crossing(a, b, spot_of(point)) == 1) == (b.y <= point.y < a.y and area_of(a, b, point) > 0)
  claim crossing(a, b, spot_of(point))
    == Int(b.y <= point.y < a.y and area_of(a, b, point) > 0)
      - Int(a.y <= point.y < b.y and area_of(a, b, point) < 0)
  claim crossing(b, a, spot_of(point)) == -crossing(a, b, spot_of(point))
}

proof fn tests_of_side(mesh: Mesh, point: Point, side: SideId) {
  require side < mesh.sides.size
  claim {
    (a, b, _) = corners_at(mesh, side)
    a == mesh.points[mesh.sides[side].from]
      and b == mesh.points[mesh.sides[side].to]
      and (if is_way_in(mesh, point, side) { b.y <= point.y < a.y and area_of(a, b, point) > 0 })
      and (if is_counterclockwise(mesh) and lies_on(point, a, b) { holds(mesh, side, point) })
  }

  (a, b, c) = corners_at(mesh, side)
  if is_counterclockwise(mesh) and lies_on(point, a, b) { on_edge_is_within(point, a, b, c) }
}

// 1 for a way in, and -1 for the twin of one.
spec fn weight(mesh: Mesh, point: Point, side: Int) -> Int {
  opaque
  Int(is_way_in(mesh, point, side))
    - Int(mesh.sides.get(side)?.twin is some(twin) and is_way_in(mesh, point, twin))
}

proof fn weighs_enough(mesh: Mesh, point: Point, triangle: Int) {
  require 0 <= triangle < mesh.sides.size / 3, triangle_area(mesh, triangle) > 0
  claim weight(mesh, point, 3 * triangle)
      + weight(mesh, point, 3 * triangle + 1)
      + weight(mesh, point, 3 * triangle + 2)
    >= Int(triangle_covers(mesh, triangle, spot_of(point)))

  (a, b, c) = (
    start_of(mesh, 3 * triangle),
    start_of(mesh, 3 * triangle + 1),
    start_of(mesh, 3 * triangle + 2),
  )
  triangle_winds_once(a, b, c, spot_of(point))
  weight_of_side(mesh, point, 3 * triangle, a, b, c)
  weight_of_side(mesh, point, 3 * triangle + 1, b, c, a)
  weight_of_side(mesh, point, 3 * triangle + 2, c, a, b)
  one_step(mesh, point, 3 * triangle)
  one_step(mesh, point, 3 * triangle + 1)
  one_step(mesh, point, 3 * triangle + 2)
}

proof fn weight_of_side(mesh: Mesh, point: Point, side: SideId, a: Point, b: Point, c: Point) {
  require side < mesh.sides.size, corners_at(mesh, side) == (a, b, c)
  claim offset(a, b, spot_of(point)) == area_of(a, b, point)
  claim match crossing(a, b, spot_of(point)) {
    1 => b.y <= point.y < a.y and weight(mesh, point, side) == Int(leads_to(mesh, point, side))
    -1 => a.y <= point.y < b.y
      and weight(mesh, point, side)
        == -Int(mesh.sides[side].twin is some(twin) and leads_to(mesh, point, twin))
    0 => weight(mesh, point, side) == 0
    else => false
  }

  crossing_of_point(a, b, point)
}

proof fn all_dead_ends(mesh: Mesh, point: Point, rim: [Int]) {
  require lists_rim(mesh.sides, rim), every side in rim { is_dead_end(mesh, point, side) }
  claim if is_counterclockwise(mesh) { is_outside(mesh, point) }

  prove every at, side in mesh.sides {
    if side.twin is none {
      weight(mesh, point, at) == 0
        and not lies_on(point, mesh.points[side.from], mesh.points[side.to])
    }
  } by {
    rim_has_every_side(mesh.sides, rim, at)
  }

  if is_counterclockwise(mesh) { no_way_in(mesh, point) }
}

proof fn no_way_in(mesh: Mesh, point: Point) {
  require is_counterclockwise(mesh)
  require every at, side in mesh.sides {
    if side.twin is none { weight(mesh, point, at) == 0 }
  }

  claim not is_in_pond(mesh, spot_of(point))

  triangles_fill_rim(mesh, spot_of(point))
  only_rim_is_left(mesh, side => weight(mesh, point, side))
  sum_bounds(
    range_list(0, mesh.sides.size),
    side => if is_unmatched(mesh.sides, side, mesh.sides.size) {
      weight(mesh, point, side)
    } else {
      0
    },
    0,
    0,
  )
  prove every triangle in 0..mesh.sides.size / 3 {
    weight(mesh, point, 3 * triangle)
        + weight(mesh, point, 3 * triangle + 1)
        + weight(mesh, point, 3 * triangle + 2)
      >= Int(triangle_covers(mesh, triangle, spot_of(point)))
  } by {
    weighs_enough(mesh, point, triangle)
  }

  prove layers(mesh, spot_of(point)) == 0
}
