// How much brine a floor holds as the level rises.
import ./brine { volume_at, volume_over_triangle }
import ./facet {
  Facet, area_per_square_millimeter, scale, volume_never_falls, volume_of, volume_per_liter,
}
import ./geometry { Height }
import ./surface { Surface }

pub data Holding { level: Height, liters: i128, square_millimeters: i128 }

// The volumes over all the facets, added up and rounded to the nearest liter.
pub spec fn liters_of(facets: [Facet], level: Int) -> Int {
  (facets.sum(facet => volume_of(facet, level)) + volume_per_liter / 2) / volume_per_liter
}

pub proof fn liters_never_fall(facets: [Facet], lower: Int, higher: Int) {
  require lower <= higher
  claim 0 <= liters_of(facets, lower) <= liters_of(facets, higher)

  prove every facet in facets { 0 <= volume_of(facet, lower) <= volume_of(facet, higher) } by {
    volume_never_falls(facet, lower, higher)
  }
}

// One facet for each triangle, in order.
pub fn facets_of(surface: Surface) -> List<Facet> {
  claim result.size == surface.mesh.sides.size / 3
  claim every level: Height {
    result.sum(facet => volume_of(facet, level)) == volume_at(surface.mesh, level)
  }

  List.filled_by(surface.mesh.triangle_count(), triangle => facet_of(surface, triangle))
}

fn facet_of(surface: Surface, triangle: Size) -> Facet {
  claim every level: Height {
    volume_of(result, level) == volume_over_triangle(surface.mesh, triangle, level)
  }

  (a, b, c) = surface.mesh.corners(3 * triangle)
  Facet(a, b, c)
}

pub fn holdings(facets: [Facet], levels: [Height]) -> List<Holding> {
  require levels.is_sorted()
  claim result.size == levels.size
  claim every at, holding in result {
    holding.level == levels[at] and holding.liters == liters_of(facets, levels[at])
  }

  var flood = Flood(facets), table = List<Holding>()
  for at, level in levels {
    invariant table.size == at
    invariant every later in levels[at..] {
      flood.total(later) == facets.sum(facet => volume_of(facet, later))
    }

    flood.rise_to(level)
    flood.submerge(level)
    table.push(flood.holding(level))
  }

  table
}

// A rising level. Only the facets on the shore have to be worked out one by one, since two running
// sums stand for all that are fully under.
type Flood {
  dry: List<Facet>,
  shore: List<Facet> = [],
  sunk_area: i128 = 0,
  sunk_area_times_heights: i128 = 0,
}
  claim every j in 0..@dry.size {
    every i in 0..j { @dry[i].low >= @dry[j].low }
  }

spec fn Flood.total(self, level: Int) -> Int {
  @dry.sum(facet => volume_of(facet, level))
    + @shore.sum(facet => volume_of(facet, level))
    + (3 * level * @sunk_area - @sunk_area_times_heights) * scale
}

fn Flood.new(facets: [Facet]) -> Flood {
  claim every level: Height {
    result.total(level) == facets.sum(facet => volume_of(facet, level))
  }

  var dry = copy facets
  dry.sort_by_int(facet => -facet.low)
  Flood { dry }
}

// Moves the facets that the level has reached to the shore.
fn Flood.rise_to(edit self, level: Height) {
  claim every facet in @dry { facet.low >= level }
  claim every other: Height { @total(other) == (old self).total(other) }

  still_dry = @dry.partition_point(facet => facet.low >= level)
  @shore.append(@dry.split_off(still_dry))
}

// Moves the facets that the level has covered from the shore to the sums.
fn Flood.submerge(edit self, level: Height) {
  claim @dry == old @dry
  claim every later: Height {
    if later >= level { @total(later) == (old self).total(later) }
  }

  var at = 0
  while at < @shore.size {
    invariant every later: Height {
      if later >= level { @total(later) == (old self).total(later) }
    }

    if @shore[at].high > level {
      at += 1
      continue
    }

    sunk = @shore.swap_remove(at)
    @sunk_area += sunk.double_area
    @sunk_area_times_heights += sunk.double_area * (sunk.low + sunk.middle + sunk.high)
  }
}

fn Flood.holding(self, level: Height) -> Holding {
  proved require every facet in @dry { facet.low >= level }
  claim result.level == level
  claim result.liters == (@total(level) + volume_per_liter / 2) / volume_per_liter

  var volume = (3 * level * @sunk_area - @sunk_area_times_heights) * scale
  var area = @sunk_area * scale
  for facet in @shore {
    volume += facet.volume(level)
    area += facet.wet_area(level)
  }

  Holding {
    level,
    liters: (volume + volume_per_liter / 2) / volume_per_liter,
    square_millimeters: area / area_per_square_millimeter,
  }
}
