// The text that the commands print.
import ./mesh { Side }
import ./surface { Surface }
import ./surface_file { Contents }
import ./units { point_cells, square_meters }

pub fn summary(surface: Surface) -> Text {
  mesh = surface.mesh
  rim = mesh.sides.count(side => side.twin is none)
  inner_banks = mesh.sides.count(side => side.is_bank() and side.twin is not none) / 2
  parts = [
    mesh.points.size.with_noun("point", "points"),
    mesh.triangle_count().with_noun("triangle", "triangles"),
    rim.with_noun("rim edge", "rim edges"),
    inner_banks.with_noun("inner bank edge", "inner bank edges"),
    "{square_meters(surface.double_area() / 2)} m2",
  ]

  parts.join(", ")
}

// Lists the points, the triangles and the banks. A link such as 7:2 is to side 2 of triangle 7.
pub fn dump(contents: Contents) -> Text {
  var text = "point,x,y,z\n"
  for number, point in contents.points { text.add("{number},{point_cells(point)}\n") }

  text.add("\ntriangle,a,b,c,ab,bc,ca\n")
  for number, sides in contents.sides.chunks(3) {
    cells = sides.map(side => "{side.from}") + sides.map(link_cell)
    text.add("{number},{cells.join(",")}\n")
  }

  text.add("\nbank,start,end\n")
  for number, bank in contents.banks { text.add("{number},{bank.start},{bank.end}\n") }

  text
}

fn link_cell(side: Side) -> Text {
  link = if side.twin is some(twin) { "{twin / 3}:{twin % 3}" } else { "rim" }
  if side.bank is some(bank) { "{link} bank {bank}" } else { link }
}
