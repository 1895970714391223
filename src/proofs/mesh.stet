// Why a walk around the rim meets no side twice.
part of mesh

spec fn steps_to(mesh: Mesh, side: SideId, after: SideId) -> Bool {
  side < mesh.sides.size and mesh.next_on_rim(side) returns _ and mesh.next_on_rim(side) == after
}

// A walk from `first` has passed the sides in `rim`, and is now at `side`.
spec fn is_rim_walk(mesh: Mesh, rim: [SideId], side: SideId, first: SideId) -> Bool {
  side < mesh.sides.size
    and mesh.sides[side].twin is none
    and (rim.first() else side) == first
    and every at, each in rim {
      after = rim.get(at + 1) else side
      each < mesh.sides.size
        and after < mesh.sides.size
        and mesh.sides[each].twin is none
        and mesh.sides[after].from == mesh.sides[each].to
        and (at == 0 or each != first)
        and steps_to(mesh, each, after)
    }
}

// From a side that came twice, the walk would have got back to the first one sooner.
proof fn walk_has_no_repeat(mesh: Mesh, rim: [SideId], first: SideId) {
  require is_rim_walk(mesh, rim, first, first)
  claim has_no_repeat(rim)
}
