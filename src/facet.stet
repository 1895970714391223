// The brine that stands over one sloping triangle of the floor.
import ./brine { depth_over, one_wet, two_wet, volume_over }
import ./geometry { Height, Point, turn }

part proofs/facet

// Fractions are counted in billionths, so that sums of them are exact.
pub const scale = 1_000_000_000

// A volume is twice an area times three times a mean depth, in billionths. An area is doubled too.
pub const volume_per_liter = 6 * scale * 1_000_000
pub const area_per_square_millimeter = 2 * scale

pub type DoubleArea = i128 where 0 <= it <= 800_000_000_000_000_000_000

// A triangle's volume depends only on its area from above and on its corners' heights.
pub data Facet { double_area: DoubleArea, low: Height, middle: Height, high: Height }
  where low <= middle <= high

pub fn Facet.new(a: Point, b: Point, c: Point) -> Facet {
  claim every level: Height { volume_of(result, level) == volume_over(a, b, c, level) } by {
    same_as_cutting(result, level, level - a.z, level - b.z, level - c.z)
  }

  low = min(a.z, min(b.z, c.z))
  high = max(a.z, max(b.z, c.z))
  Facet { double_area: turn(a, b, c), low, middle: a.z + b.z + c.z - low - high, high }
}

// The volume over a facet, as proofs know it.
pub spec fn volume_of(facet: Facet, level: Int) -> Int {
  facet.double_area * depth_of(facet, level)
}

spec fn depth_of(facet: Facet, level: Int) -> Int {
  opaque
  Facet { low, middle, high, .. } = facet
  if level <= low { return 0 }
  if level >= high { return (3 * level - low - middle - high) * scale }
  if level <= middle { return wedge_of(level - low, middle - low, high - low) }
  (3 * level - low - middle - high) * scale + wedge_of(high - level, high - middle, high - low)
}

spec fn wedge_of(depth: Int, near: Int, far: Int) -> Int {
  if near * far > 0 { depth * depth * depth * scale / (near * far) } else { 0 }
}

pub fn Facet.volume(self, level: Height) -> i128 {
  claim result == volume_of(self, level)

  @double_area * @triple_depth(level)
}

// Three times the mean depth over the whole triangle, in billionths of a millimeter, rounded down.
fn Facet.triple_depth(self, level: Height) -> i128 {
  claim result == depth_of(self, level)

  if level <= @low { return 0 }
  corner_depths = i128(3 * level - @low - @middle - @high) * scale
  if level >= @high { return corner_depths }
  if level <= @middle { return wedge(level - @low, @middle - @low, @high - @low) }

  // The dry corner counted as a negative depth, so the ground that stands above the brine is added
  // back.
  corner_depths + wedge(@high - level, @high - @middle, @high - @low)
}

// The same measure of the pyramid that a level cuts off at `depth` from a corner, if the other two
// corners are `near` and `far` from it in height.
fn wedge(depth: Int, near: Int, far: Int) -> i128 {
  require 0 < depth <= near <= far
  claim result == wedge_of(depth, near, far)

  i128(depth) * depth * depth * scale / (near * far)
}

pub fn Facet.wet_area(self, level: Height) -> i128 {
  if level <= @low { return 0 }
  if level >= @high { return @double_area * scale }
  if level <= @middle {
    return @double_area * tip(level - @low, @middle - @low, @high - @low)
  }

  @double_area * (scale - tip(@high - level, @high - @middle, @high - @low))
}

// The share of the triangle that such a pyramid covers, in billionths.
fn tip(depth: Int, near: Int, far: Int) -> i128 { i128(depth) * depth * scale / (near * far) }
