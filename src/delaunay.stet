import ./mesh { Mesh, SideId, keeps_banks, previous }

// Flips these edges, and those that each flip disturbs, until no triangle's circle holds its
// neighbor's corner, except across a bank. That joins each point to the points nearest to it.
pub fn relax(edit mesh: Mesh, take pending: List<SideId>) {
  claim mesh.points == old mesh.points
  claim keeps_banks(old mesh.sides, mesh.sides)

  while pending.pop() is some(side) {
    if mesh.sides[side].is_bank() { continue }
    twin = mesh.sides[side].twin else panic("only a bank is on the rim")
    (a, b, c) = mesh.corners(side)
    if not mesh.apex(twin).is_in_circle(a, b, c) { continue }

    mesh.flip(side)
    pending.extend([side, previous(side), twin, previous(twin)])
  }
}

pub fn relax_all(edit mesh: Mesh) {
  sides: List<SideId> = List.filled_by(mesh.sides.size, side => side)
  relax(edit mesh, sides)
}
