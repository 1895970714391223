// Why the part of a line that's been marked stays marked.
part of bank_line

// The first edge touches `start`, and the last touches a point that's on the way from there to
// `end`.
spec fn runs_toward(mesh: Mesh, edges: [SideId], start: Int, reached: Int, end: Int) -> Bool {
  edges.size > 0
    and touches(mesh, edges[0], start)
    and touches(mesh, edges[edges.size - 1], reached)
    and mesh.points.get(start) is some(here)
    and mesh.points.get(reached) is some(there)
    and mesh.points.get(end) is some(target)
    and lies_on(there, here, target)
}

spec fn touches(mesh: Mesh, side: Int, point: Int) -> Bool {
  mesh.sides.get(side) is some(edge) and (edge.from == point or edge.to == point)
}

proof fn one_more_edge(
  mesh: Mesh,
  edges: [SideId],
  side: SideId,
  start: PointId,
  from: PointId,
  to: PointId,
  end: PointId,
) {
  require start < mesh.points.size, end < mesh.points.size
  require if edges.is_empty() { from == start } else { runs_toward(mesh, edges, start, from, end) }
  require every each in edges { may_mark(mesh, each, start, from) }
  require leads_toward(mesh, side, from, to, mesh.points[end]), not mesh.sides[side].is_bank()
  claim runs_toward(mesh, edges + [side], start, to, end)
  claim every each in edges + [side] { may_mark(mesh, each, start, to) }

  (a, q, r, c) = (mesh.points[start], mesh.points[from], mesh.points[to], mesh.points[end])
  prove every point in mesh.points {
    if lies_on(point, a, q) { lies_on(point, a, r) }
  } by {
    on_way_in_turn(a, q, r, c, point)
  }
}

spec fn are_at_spots(line: [Point], ids: [PointId], points: [Point]) -> Bool {
  every at, id in ids {
    at < line.size and id < points.size and same_spot(points[id], line[at]) and line.has(points[id])
  }
}

spec fn are_joined(mesh: Mesh, ids: [PointId]) -> Bool {
  every at in 1..ids.size { is_straight_bank(mesh, ids[at - 1], ids[at], ids[at]) }
}

proof fn stays_straight(before: Mesh, after: Mesh, start: Int, end: Int, reached: Int) {
  require is_revision(before, after), is_straight_bank(before, start, end, reached)
  claim is_straight_bank(after, start, end, reached)

  stays_straight_bank(before, after, start, end, reached)
}

proof fn stay_joined(before: Mesh, after: Mesh, ids: [PointId]) {
  require is_revision(before, after), are_joined(before, ids)
  claim are_joined(after, ids)

  prove every at in 1..ids.size { is_straight_bank(after, ids[at - 1], ids[at], ids[at]) } by {
    stays_straight(before, after, ids[at - 1], ids[at], ids[at])
  }
}
