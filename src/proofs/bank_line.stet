// Why the part of a line that's been marked stays marked.
part of bank_line

// A side joins two points, and the second is on the way from the first to the target.
spec fn leads_toward(mesh: Mesh, side: Int, from: Int, to: Int, target: Point) -> Bool {
  mesh.sides.get(side) is some(edge)
    and ((edge.from == from and edge.to == to) or (edge.from == to and edge.to == from))
    and mesh.points.get(from) is some(here)
    and mesh.points.get(to) is some(there)
    and lies_on(there, here, target)
}

spec fn are_at_spots(line: [Point], ids: [PointId], points: [Point]) -> Bool {
  every at, id in ids {
    at < line.size and id < points.size and same_spot(points[id], line[at]) and line.has(points[id])
  }
}

spec fn are_joined(mesh: Mesh, ids: [PointId]) -> Bool {
  every at in 1..ids.size { is_straight_bank(mesh, ids[at - 1], ids[at], ids[at]) }
}

proof fn stays_straight(before: Mesh, after: Mesh, start: Int, end: Int, reached: Int) {
  require is_revision(before, after), is_straight_bank(before, start, end, reached)
  claim is_straight_bank(after, start, end, reached)

  stays_straight_bank(before, after, start, end, reached)
}

proof fn stay_joined(before: Mesh, after: Mesh, ids: [PointId]) {
  require is_revision(before, after), are_joined(before, ids)
  claim are_joined(after, ids)

  prove every at in 1..ids.size { is_straight_bank(after, ids[at - 1], ids[at], ids[at]) } by {
    stays_straight(before, after, ids[at - 1], ids[at], ids[at])
  }
}
