// Lets a survey that has been patched in replace the old floor that it covers.
import parallel
import ./geometry { Height, Point }
import ./mesh { Mesh }
import ./removal
import ./sight { Reach, Sight }
import ./surface { Surface }
import ./walls { Wall }

// A point of an inner bank as it was, and how many millimeters it was raised by.
pub data Raise { point: Point, rise: Int }

// What became of the old points. `left` counts those of the floor that weren't covered.
pub data OldPoints { retired: Int, raised: List<Raise>, left: Int }

pub data Replaced { surface: Surface, old_points: OldPoints }

type Place = floor | inner_bank | rim
type Fate = kept | left | retired | raised(Height)

const any_height: Height = 10_000_000

pub fn replace_floor(surface: Surface, survey: [Point], reach: Reach) -> Replaced {
  fates = fates_of(surface.mesh, survey, reach)
  old_points = OldPoints {
    retired: fates.count(fate => fate is :retired),
    raised: ranked_raises(surface.mesh.points, fates),
    left: fates.count(fate => fate is :left),
  }

  var mesh = copy surface.mesh
  for id, fate in fates {
    if fate is :raised(z) { mesh.set_height(id, z) }
  }

  revised = removal.without(mesh, fates.map(fate => fate is :retired))
  Replaced { surface: Surface.of_edited(revised), old_points }
}

fn fates_of(mesh: Mesh, survey: [Point], reach: Reach) -> List<Fate> {
  (places, spots) = (places_of(mesh), Set.of(survey.map(point => point.spot())))
  is_new = mesh.points.map(point => spots.has(point.spot()))
  var shots = List<Point>()
  for id, point in mesh.points {
    if is_new[id] and places[id] is :floor { shots.push(point) }
  }

  sight = Sight(shots, walls_of(mesh), reach)
  parallel.filled_by(mesh.points.size, id => {
    if is_new[id] { :kept } else { fate_of(mesh.points[id], places[id], sight) }
  })
}

fn fate_of(point: Point, place: Place, sight: Sight) -> Fate {
  match place {
    :floor => if sight.lowest_cover(point, any_height) is none { :left } else { :retired }
    :inner_bank => {
      if sight.lowest_cover(point, point.z) is some(z) and z > point.z { :raised(z) } else { :kept }
    }
    :rim => :kept
  }
}

fn places_of(mesh: Mesh) -> List<Place> {
  var places = List.filled(mesh.points.size, Place.floor)
  for side in mesh.sides {
    if side.twin is none {
      places[side.from] = :rim
    } else if side.is_bank() and places[side.from] is :floor {
      places[side.from] = :inner_bank
    }
  }

  places
}

// Each bank edge, once.
fn walls_of(mesh: Mesh) -> List<Wall> {
  var walls = List<Wall>()
  for side in mesh.sides {
    if side.bank is some(bank) and (side.twin is none or side.from < side.to) {
      walls.push(Wall { start: mesh.points[side.from], end: mesh.points[side.to], bank })
    }
  }

  walls
}

fn ranked_raises(points: [Point], fates: [Fate]) -> List<Raise> {
  var raises = List<Raise>()
  for id, fate in fates {
    if fate is :raised(z) {
      raises.push(Raise { point: points[id], rise: z - points[id].z })
    }
  }

  raises.sorted_by(raise => (-raise.rise, raise.point.x, raise.point.y))
}
