// Some edits are quicker or simpler if they may fold triangles over for a moment. They keep a list
// of those that might be folded, and have to check each one before they finish.
import ./cover { folds_only }
import ./mesh { Mesh, SideId, flip_folds_only, previous }
import ./revision { is_revision }

// Flips a side, even if that folds a triangle, and lists a side of each new one.
pub fn flip_unchecked(edit mesh: Mesh, side: SideId, edit unchecked: List<SideId>) {
  claim mesh.points == old mesh.points and mesh.stretches == old mesh.stretches
  claim is_revision(old mesh, mesh)
  claim if folds_only(old mesh, old unchecked + [side]) { folds_only(mesh, unchecked) }

  if mesh.sides[side].is_bank() { panic("no bank is in the way") }
  twin = mesh.sides[side].twin else panic("only a bank is on the rim")
  mesh.flip(side)
  unchecked.extend([side, previous(twin)])
  proof flip_folds_only(old mesh, mesh, side, old unchecked, unchecked)
}
