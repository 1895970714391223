// Why the points' fates are the ones that the rules give, and what follows from them.
part of replacement

spec fn is_place(mesh: Mesh, id: Int, place: Place) -> Bool {
  (place is :rim) == is_rim_point(mesh, id) and (place is not :floor) == is_bank_point(mesh, id)
}

spec fn is_sight_of(sight: Sight, mesh: Mesh, survey: [Point], reach: Int) -> Bool {
  every shot: Point {
    every point: Point {
      supersedes(mesh, survey, reach, shot, point)
        == (sight.supersedes(shot, point) and not is_measured(survey, point))
    }
  }
}

spec fn height_after(point: Point, fate: Fate) -> Int {
  if fate is :raised(z) { z } else { point.z }
}

spec fn is_fate(mesh: Mesh, survey: [Point], reach: Int, id: Int, fate: Fate) -> Bool {
  opaque
  (fate is :retired) == is_retired(mesh, survey, reach, id)
    and (fate is :left) == is_left(mesh, survey, reach, id)
    and (fate is :raised(_)) == is_raised(mesh, survey, reach, id)
    and is_new_height(mesh, survey, reach, id, height_after(point_at(mesh.points, id), fate))
}

spec fn are_fates(mesh: Mesh, survey: [Point], reach: Int, fates: [Fate]) -> Bool {
  fates.size == mesh.points.size
    and every id, fate in fates { is_fate(mesh, survey, reach, id, fate) }
}

// The first so many points have their new heights, and nothing else has changed.
spec fn has_new_heights(before: Mesh, after: Mesh, fates: [Fate], count: Int) -> Bool {
  after.sides == before.sides
    and after.stretches == before.stretches
    and after.points.size == before.points.size
    and fates.size == before.points.size
    and every id, point in before.points {
      same_spot(after.points[id], point)
        and after.points[id].z == if id < count { height_after(point, fates[id]) } else { point.z }
    }
}

proof fn fates_give_floor(
  mesh: Mesh,
  survey: [Point],
  reach: Int,
  fates: [Fate],
  raised: Mesh,
  is_gone: [Bool],
  after: [Point],
) {
  require are_fates(mesh, survey, reach, fates), has_new_heights(mesh, raised, fates, fates.size)
  require is_gone.size == fates.size, every id, fate in fates { is_gone[id] == (fate is :retired) }
  require has_points_but(raised.points, is_gone, after)
  claim has_new_floor(mesh, survey, reach, after)
  claim every point in mesh.points {
    if survey.has(point) { after.has(point) }
  }
}

proof fn fates_keep_banks(
  mesh: Mesh,
  survey: [Point],
  reach: Int,
  fates: [Fate],
  raised: Mesh,
  after: Mesh,
) {
  require are_fates(mesh, survey, reach, fates), has_new_heights(mesh, raised, fates, fates.size)
  require has_same_banks(raised, after)
  claim only_raises_inner_banks(mesh, after)

  prove every id, point in mesh.points {
    is_no_lower(point, raised.points[id], is_rim_point(mesh, id))
  }
}

proof fn fates_are_counted(mesh: Mesh, survey: [Point], reach: Int, fates: [Fate]) {
  require are_fates(mesh, survey, reach, fates)
  claim fates.count(fate => fate is :retired)
    == range_list(0, mesh.points.size).count(id => is_retired(mesh, survey, reach, id))
  claim fates.count(fate => fate is :left)
    == range_list(0, mesh.points.size).count(id => is_left(mesh, survey, reach, id))
  claim fates.count(fate => fate is :raised(_))
    == range_list(0, mesh.points.size).count(id => is_raised(mesh, survey, reach, id))
}

proof fn blocks_both_ways(a: Point, b: Point) {
  claim every shot: Point {
    every point: Point { blocks(a, b, shot, point) == blocks(b, a, shot, point) }
  }
}

spec fn is_listed(side: Side) -> Bool {
  side.is_bank() and (side.twin is none or side.from < side.to)
}

spec fn is_edge_of(mesh: Mesh, side: Side, edge: BankEdge) -> Bool {
  is_listed(side)
    and edge.start == point_at(mesh.points, side.from)
    and edge.end == point_at(mesh.points, side.to)
}

spec fn lists_bank_edges(mesh: Mesh, sides: [Side], edges: [BankEdge]) -> Bool {
  (every side in sides {
    if is_listed(side) {
      any edge in edges { is_edge_of(mesh, side, edge) }
    }
  })
    and every edge in edges {
      any side in sides { is_edge_of(mesh, side, edge) }
    }
}

// An edge that isn't listed is in the way just when its twin is.
proof fn edges_hide_as_banks(mesh: Mesh, edges: [BankEdge], shot: Point, point: Point) {
  require lists_bank_edges(mesh, mesh.sides, edges)
  claim is_hidden(edges, shot, point) == is_behind_bank(mesh, shot, point)

  if mesh.sides.find_where(
    side => side.is_bank()
      and blocks(point_at(mesh.points, side.from), point_at(mesh.points, side.to), shot, point)
  ) is some(at) {
    side = mesh.sides[at]
    blocks_both_ways(point_at(mesh.points, side.from), point_at(mesh.points, side.to))
    prove is_listed(side) or (side.twin is some(twin) and is_listed(mesh.sides[twin]))
  }
}

spec fn has_raises(raises: [Raise], points: [Point], fates: [Fate]) -> Bool {
  raises.size == fates.count(fate => fate is :raised(_))
    and (every id, fate in fates {
      if fate is :raised(_) {
        any raise in raises { raise.point == point_at(points, id) }
      }
    })
    and every raise in raises {
      any id, fate in fates {
        raise.point == point_at(points, id)
          and fate is :raised(z)
          and z == raise.point.z + raise.rise
      }
    }
}
