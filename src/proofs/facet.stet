// Why the volume over a facet never falls, even though it's rounded.
part of facet

pub proof fn volume_never_falls(facet: Facet, lower: Int, higher: Int) {
  require lower <= higher
  claim 0 <= volume_of(facet, lower) <= volume_of(facet, higher)

  depth_never_falls(facet, min(lower, facet.low), lower)
  depth_never_falls(facet, lower, higher)
}

proof fn depth_never_falls(facet: Facet, lower: Int, higher: Int) {
  require lower <= higher
  claim depth_of(facet, lower) <= depth_of(facet, higher)
  decreases higher - lower

  if lower < higher {
    depth_never_falls(facet, lower + 1, higher)
    one_millimeter_up(facet, lower)
  }
}

proof fn one_millimeter_up(facet: Facet, level: Int) {
  claim depth_of(facet, level) <= depth_of(facet, level + 1)

  Facet { low, middle, high, .. } = facet
  if low <= level < middle {
    lower_formula(facet, level)
    lower_formula(facet, level + 1)
    wedge_grows(level - low, middle - low, high - low)  // The wet wedge gets deeper.
  } else if middle <= level < high {
    upper_formula(facet, level)
    upper_formula(facet, level + 1)                           // Each corner is a millimeter deeper,
    wedge_grows(high - level - 1, high - middle, high - low)  // and the wedge loses no more.
  }
}

// Each formula also holds at the ends of its range, so there's no jump from one to the next.
proof fn lower_formula(facet: Facet, level: Int) {
  require facet.low <= level <= facet.middle, facet.low < facet.middle
  claim depth_of(facet, level)
    == wedge_of(level - facet.low, facet.middle - facet.low, facet.high - facet.low)

  whole_wedge(facet.middle - facet.low)
}

proof fn upper_formula(facet: Facet, level: Int) {
  require facet.middle <= level <= facet.high, facet.middle < facet.high
  claim depth_of(facet, level)
    == (3 * level - facet.low - facet.middle - facet.high) * scale
      + wedge_of(facet.high - level, facet.high - facet.middle, facet.high - facet.low)

  whole_wedge(facet.high - facet.middle)
  if facet.low < facet.middle {
    wedges_meet(facet.middle - facet.low, facet.high - facet.middle)
  }
}

proof fn whole_wedge(rise: Int) {
  require rise > 0
  claim wedge_of(rise, rise, rise) == rise * scale
}

proof fn wedges_meet(below: Int, above: Int) {
  require below > 0, above > 0
  claim wedge_of(below, below, below + above)
    == (below - above) * scale + wedge_of(above, above, below + above)

  cancel(below, below * below * scale, below + above)
  cancel(above, above * above * scale, below + above)
  add_multiple(above * above * scale, (below - above) * scale, below + above)
}

// A wedge grows with its depth, but never faster than if it covered the whole triangle.
proof fn wedge_grows(depth: Int, near: Int, far: Int) {
  require 0 <= depth < near <= far
  claim wedge_of(depth, near, far)
    <= wedge_of(depth + 1, near, far)
    <= wedge_of(depth, near, far) + 3 * scale

  deeper = depth + 1
  (small, large) = (depth * depth * depth * scale, deeper * deeper * deeper * scale)
  quotient_grows(small, large, near * far)  // Rounding down keeps the order.
}

proof fn quotient_grows(small: Int, large: Int, divisor: Int) {
  require 0 <= small <= large, divisor > 0
  claim small / divisor <= large / divisor
}

proof fn add_multiple(number: Int, times: Int, divisor: Int) {
  require number >= 0, divisor > 0, number + times * divisor >= 0
  claim (number + times * divisor) / divisor == number / divisor + times
}

proof fn cancel(factor: Int, number: Int, divisor: Int) {
  require factor > 0, number >= 0, divisor > 0
  claim factor * number / (factor * divisor) == number / divisor
}

// The formulas give what cutting the triangle at the shoreline does.
proof fn same_as_cutting(facet: Facet, level: Int, a: Int, b: Int, c: Int) {
  require level - facet.low == max(a, max(b, c)), level - facet.high == min(a, min(b, c))
  require 3 * level - facet.low - facet.middle - facet.high == a + b + c
  claim depth_of(facet, level) == depth_over(a, b, c)

  from_corner(facet, level, a, b, c)
  from_corner(facet, level, b, c, a)
  from_corner(facet, level, c, a, b)
}

proof fn from_corner(facet: Facet, level: Int, a: Int, b: Int, c: Int) {
  require level - facet.low == max(a, max(b, c)), level - facet.high == min(a, min(b, c))
  require 3 * level - facet.low - facet.middle - facet.high == a + b + c
  claim if a > 0 and b <= 0 and c <= 0 { depth_of(facet, level) == one_wet(a, b, c) }
  claim if a > 0 and b > 0 and c <= 0 { depth_of(facet, level) == two_wet(a, b, c) }

  if a > 0 and b <= 0 and c <= 0 {
    one_wet_is_wedge(a, b, c)
  } else if a > 0 and b > 0 and c <= 0 {
    two_wet_lacks_wedge(a, b, c)
  }
}

proof fn one_wet_is_wedge(a: Int, b: Int, c: Int) {
  require a > 0, b <= 0, c <= 0
  claim one_wet(a, b, c) == wedge_of(a, a - b, a - c)
    and one_wet(a, b, c) == wedge_of(a, a - c, a - b)
}

proof fn two_wet_lacks_wedge(a: Int, b: Int, c: Int) {
  require a > 0, b > 0, c <= 0
  claim two_wet(a, b, c) == (a + b + c) * scale + wedge_of(-c, a - c, b - c)
  claim two_wet(a, b, c) == (a + b + c) * scale + wedge_of(-c, b - c, a - c)

  // The two wet triangles are the whole one, with the dry corner's wedge added back.
  prove b * (a - c) * (a + b) - c * a * a == -c * c * c + (a + b + c) * ((a - c) * (b - c))

  add_multiple(-c * c * c * scale, (a + b + c) * scale, (a - c) * (b - c))
}
