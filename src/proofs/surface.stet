// Why counting the edges at each point shows that a stretch is unbroken.
part of surface

// Each stretch's list has the ends of its edges among the first `count` sides.
spec fn lists_ends(mesh: Mesh, edge_ends: [List<PointId>], count: Int) -> Bool {
  every at, side in mesh.sides {
    if at < count and side.stretch is some(stretch) {
      stretch < edge_ends.size
        and edge_ends[stretch].has(side.from)
        and edge_ends[stretch].has(side.to)
    }
  }
}

// A stretch leads from its start to both ends of each of its edges, or to neither.
spec fn are_in_pairs(mesh: Mesh, stretch: Int, ends: [PointId]) -> Bool {
  opaque
  mesh.stretches.get(stretch) is some(marked)
    and ends.count(point => is_reached(mesh.sides, stretch, marked.start, point)) % 2 == 0
}

spec fn only_ends_are_odd(stretch: MarkedStretch, ends: [PointId]) -> Bool {
  every point: PointId {
    (ends.count_of(point) % 2 == 1) == (point == stretch.start or point == stretch.end)
  }
}

proof fn one_more_pair(mesh: Mesh, at: Int, stretch: Int, ends: [PointId]) {
  require 0 <= at < mesh.sides.size, mesh.sides[at].stretch is some(id) and id == stretch
  require are_in_pairs(mesh, stretch, ends)
  claim are_in_pairs(mesh, stretch, ends + [mesh.sides[at].from, mesh.sides[at].to])

  both_ends_are_reached(mesh.sides, stretch, mesh.stretches[stretch].start, at)
}

proof fn end_is_reached(mesh: Mesh, stretch: Int, ends: [PointId]) {
  require are_in_pairs(mesh, stretch, ends), only_ends_are_odd(mesh.stretches[stretch], ends)
  claim is_reached(mesh.sides, stretch, mesh.stretches[stretch].start, mesh.stretches[stretch].end)

  MarkedStretch { start, end } = mesh.stretches[stretch]
  start_is_reached(mesh.sides, stretch, start)
  odd_ones_go_together(ends, start, end, point => is_reached(mesh.sides, stretch, start, point))
}
