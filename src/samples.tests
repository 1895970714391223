// Ponds that the tests of several modules share.
import ./geometry { Coordinate, Height, Point }
import ./mesh { Mesh }

pub fn at(x: Coordinate, y: Coordinate, z: Height = 0) -> Point { Point { x, y, z } }

// A square meter, with sides 2 and 3 as its diagonal from point 0 to point 2.
pub fn square() -> Mesh {
  Mesh.of_triangles(
    [at(0, 0), at(1000, 0), at(1000, 1000), at(0, 1000)],
    [[0, 1, 2], [0, 2, 3]],
  ) catch _ {
    panic("the square is sound")
  }
}
