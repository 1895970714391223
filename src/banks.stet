// What it means for a mesh to have its banks. These terms are only for claims.
import ./geometry { lies_along }
import ./mesh { Mesh, Side }

part proofs/banks

// Each marked edge belongs to a bank, and its ends are within 2 mm of that bank's first line.
pub spec fn banks_follow_lines(mesh: Mesh) -> Bool {
  every side in mesh.sides {
    if side.bank is some(bank) {
      is_by_bank(mesh, bank, side.from) and is_by_bank(mesh, bank, side.to)
    }
  }
}

pub spec fn is_by_bank(mesh: Mesh, bank: Int, point: Int) -> Bool {
  mesh.banks.get(bank) is some(line)
    and mesh.points.get(line.start) is some(start)
    and mesh.points.get(line.end) is some(end)
    and mesh.points.get(point) is some(found)
    and lies_along(found, start, end)
}

// Each bank's own edges lead from one of its ends to the other.
pub spec fn banks_are_unbroken(mesh: Mesh) -> Bool {
  every id, bank in mesh.banks { is_reached(mesh.sides, id, bank.start, bank.end) }
}

spec data Steps { count: Int }

pub spec fn is_reached(sides: [Side], bank: Int, from: Int, to: Int) -> Bool {
  opaque
  any steps: Steps { leads(sides, bank, from, to, steps.count) }
}

// At most so many of a bank's edges lead from one point to the other, whichever way they run.
spec fn leads(sides: [Side], bank: Int, from: Int, to: Int, steps: Int) -> Bool {
  decreases steps

  from == to
    or (steps > 0 and any side in sides {
      side.bank is some(id)
        and id == bank
        and (side.from == to or side.to == to)
        and leads(sides, bank, from, if side.to == to { side.from } else { side.to }, steps - 1)
    })
}
