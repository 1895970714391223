import ./banks { keeps_banks }
import ./cover { has_same_pond, is_convex_at, is_counterclockwise }
import ./geometry { circle_allows_flip }
import ./mesh { Mesh, SideId, faces_twin, previous }
import ./revision { is_revision, whole_banks_revise }

// Flips these edges, and those that each flip disturbs, until no triangle's circle holds its
// neighbor's corner, except across a bank. That joins each point to the points nearest to it.
pub fn relax(edit mesh: Mesh, take pending: List<SideId>) {
  claim mesh.points == old mesh.points and mesh.stretches == old mesh.stretches
  claim keeps_banks(old mesh.sides, mesh.sides) and keeps_banks(mesh.sides, old mesh.sides)
  claim has_same_pond(old mesh, mesh)
  claim is_revision(old mesh, mesh) by { whole_banks_revise(old mesh, mesh) }
  claim if is_counterclockwise(old mesh) { is_counterclockwise(mesh) }

  while pending.pop() is some(side) {
    if mesh.sides[side].is_bank() { continue }
    twin = mesh.sides[side].twin else panic("only a bank is on the rim")
    (a, b, c) = mesh.corners(side)
    if not mesh.apex(twin).is_in_circle(a, b, c) { continue }

    prove if is_counterclockwise(mesh) { is_convex_at(mesh, side) } by {
      faces_twin(mesh, side)
      circle_allows_flip(a, b, c, mesh.apex(twin))
    }

    mesh.flip(side)
    pending.extend([side, previous(side), twin, previous(twin)])
  }
}

pub fn relax_all(edit mesh: Mesh) {
  claim mesh.points == old mesh.points and has_same_pond(old mesh, mesh)

  sides: List<SideId> = List.filled_by(mesh.sides.size, side => side)
  relax(edit mesh, sides)
}
