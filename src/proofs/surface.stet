// Why counting the edges at each point shows that a bank is unbroken.
part of surface

// Each bank's list has the ends of its edges among the first `count` sides.
spec fn lists_ends(mesh: Mesh, edge_ends: [List<PointId>], count: Int) -> Bool {
  every at, side in mesh.sides {
    if at < count and side.bank is some(bank) {
      bank < edge_ends.size and edge_ends[bank].has(side.from) and edge_ends[bank].has(side.to)
    }
  }
}

// A bank leads from its start to both ends of each of its edges, or to neither.
spec fn are_in_pairs(mesh: Mesh, bank: Int, ends: [PointId]) -> Bool {
  opaque
  mesh.banks.get(bank) is some(line)
    and ends.count(point => is_reached(mesh.sides, bank, line.start, point)) % 2 == 0
}

spec fn only_ends_are_odd(bank: Bank, ends: [PointId]) -> Bool {
  every point: PointId {
    (ends.count_of(point) % 2 == 1) == (point == bank.start or point == bank.end)
  }
}

proof fn one_more_pair(mesh: Mesh, at: Int, bank: Int, ends: [PointId]) {
  require 0 <= at < mesh.sides.size, mesh.sides[at].bank is some(id) and id == bank
  require are_in_pairs(mesh, bank, ends)
  claim are_in_pairs(mesh, bank, ends + [mesh.sides[at].from, mesh.sides[at].to])

  both_ends_are_reached(mesh.sides, bank, mesh.banks[bank].start, at)
}

proof fn end_is_reached(mesh: Mesh, bank: Int, ends: [PointId]) {
  require are_in_pairs(mesh, bank, ends), only_ends_are_odd(mesh.banks[bank], ends)
  claim is_reached(mesh.sides, bank, mesh.banks[bank].start, mesh.banks[bank].end)

  Bank { start, end } = mesh.banks[bank]
  start_is_reached(mesh.sides, bank, start)
  odd_ones_go_together(ends, start, end, point => is_reached(mesh.sides, bank, start, point))
}
