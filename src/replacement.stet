// Lets a survey that has been patched in replace the old floor that it supersedes.
import parallel
import ./banks { has_same_banks }
import ./cover { point_at }
import ./edge_tree { BankEdge, is_hidden }
import ./geometry { Height, Point, blocks, same_spot }
import ./mesh { Mesh, Side, has_points_but }
import ./removal
import ./replacement_rules {
  becomes, has_new_floor, is_bank_point, is_behind_bank, is_floor_shot, is_left, is_measured,
  is_new_height, is_no_lower, is_raised, is_retired, is_rim_point, only_raises_inner_banks,
  supersedes,
}
import ./sight { Reach, Sight }
import ./surface { Surface }

part proofs/replacement

// A point of an inner bank as it was, and how many millimeters it was raised by.
pub data Raise { point: Point, rise: Int }

// What became of the old points. `left` counts those of the floor that weren't superseded.
pub data OldPoints { retired: Int, raised: List<Raise>, left: Int }

pub data Replaced { surface: Surface, old_points: OldPoints }

type Place = floor | inner_bank | rim
type Fate = kept | left | retired | raised(Height)

const any_height: Height = 10_000_000

// The counts are right, and the list has just the raised points, each with its rise, in order.
pub spec fn accounts_for(found: OldPoints, patched: Mesh, survey: [Point], reach: Int) -> Bool {
  ids = range_list(0, patched.points.size)
  found.retired == ids.count(id => is_retired(patched, survey, reach, id))
    and found.left == ids.count(id => is_left(patched, survey, reach, id))
    and found.raised.size == ids.count(id => is_raised(patched, survey, reach, id))
    and lists_raises(found.raised, patched, survey, reach)
    and is_ranked(found.raised)
}

spec fn lists_raises(raises: [Raise], patched: Mesh, survey: [Point], reach: Int) -> Bool {
  (every id, point in patched.points {
    if is_raised(patched, survey, reach, id) {
      any raise in raises { raise.point == point }
    }
  })
    and every raise in raises {
      any id, point in patched.points {
        raise.point == point
          and is_raised(patched, survey, reach, id)
          and is_new_height(patched, survey, reach, id, point.z + raise.rise)
      }
    }
}

// The greatest rise comes first, and ties go by x and then y.
spec fn is_ranked(raises: [Raise]) -> Bool {
  every at in 1..raises.size {
    (one, other) = (raises[at - 1], raises[at])
    one.rise > other.rise
      or (one.rise == other.rise and (one.point.x, one.point.y) <= (other.point.x, other.point.y))
  }
}

// The survey has to be in the surface already.
pub fn replace_floor(surface: Surface, survey: [Point], reach: Reach) -> Replaced {
  claim has_new_floor(surface.mesh, survey, reach, result.surface.mesh.points)
  claim accounts_for(result.old_points, surface.mesh, survey, reach)

  // Whatever the rules say is superseded, no new measurement is lost, and no bank is weakened.
  claim every point in surface.mesh.points {
    if survey.has(point) { result.surface.mesh.points.has(point) }
  }

  claim only_raises_inner_banks(surface.mesh, result.surface.mesh)

  fates = fates_of(surface.mesh, survey, reach)
  proof fates_are_counted(surface.mesh, survey, reach, fates)
  old_points = OldPoints {
    retired: fates.count(fate => fate is :retired),
    raised: ranked_raises(surface.mesh.points, fates),
    left: fates.count(fate => fate is :left),
  }

  prove lists_raises(old_points.raised, surface.mesh, survey, reach)
  var mesh = copy surface.mesh
  for id, fate in fates {
    invariant has_new_heights(surface.mesh, mesh, fates, id)

    if fate is :raised(z) { mesh.set_height(id, z) }
  }

  spec raised = mesh
  is_gone = fates.map(fate => fate is :retired)
  revised = removal.without(mesh, is_gone)
  proof fates_give_floor(surface.mesh, survey, reach, fates, raised, is_gone, revised.points)
  proof fates_keep_banks(surface.mesh, survey, reach, fates, raised, revised)
  Replaced { surface: Surface.of_edited(revised), old_points }
}

fn fates_of(mesh: Mesh, survey: [Point], reach: Reach) -> List<Fate> {
  claim are_fates(mesh, survey, reach, result)

  (places, is_new) = (places_of(mesh), measured_among(mesh.points, survey))
  var shots = List<Point>()
  for id, point in mesh.points {
    invariant every shot: Point {
      shots.has(shot) == any done in 0..id {
        mesh.points[done] == shot and is_new[done] and places[done] is :floor
      }
    }

    if is_new[id] and places[id] is :floor { shots.push(point) }
  }

  sight = Sight(shots, bank_edges_of(mesh), reach)
  prove is_sight_of(sight, mesh, survey, reach)
  prove every id in 0..is_new.size {
    if is_new[id] { is_fate(mesh, survey, reach, id, :kept) }
  }

  parallel.filled_by(mesh.points.size, id => {
    if is_new[id] { :kept } else { fate_of(mesh.points[id], places[id], sight) }
  })
}

fn measured_among(points: [Point], survey: [Point]) -> List<Bool> {
  claim result.size == points.size
    and every id, point in points { result[id] == is_measured(survey, point) }

  spots = Set.of(survey.map(point => point.spot()))
  points.map(point => spots.has(point.spot()))
}

fn fate_of(point: Point, place: Place, sight: Sight) -> Fate {
  match place {
    :floor => if sight.lowest_superseding(point, any_height) is none { :left } else { :retired }
    :inner_bank => {
      if sight.lowest_superseding(point, point.z) is some(z) and z > point.z {
        :raised(z)
      } else {
        :kept
      }
    }
    :rim => :kept
  }
}

fn places_of(mesh: Mesh) -> List<Place> {
  claim result.size == mesh.points.size and every id, place in result { is_place(mesh, id, place) }

  var places = List.filled(mesh.points.size, Place.floor)
  for side in mesh.sides {
    if side.is_bank() {
      places[side.from] = :inner_bank
      places[side.to] = :inner_bank
    }
  }

  for side in mesh.sides {
    if side.twin is none {
      places[side.from] = :rim
      places[side.to] = :rim
    }
  }

  places
}

// Each bank edge, once.
fn bank_edges_of(mesh: Mesh) -> List<BankEdge> {
  claim every shot: Point {
    every point: Point {
      is_hidden(result, shot, point) == is_behind_bank(mesh, shot, point)
    }
  } by {
    edges_hide_as_banks(mesh, result, shot, point)
  }

  var edges = List<BankEdge>()
  for side in mesh.sides {
    if side.stretch is some(stretch) and (side.twin is none or side.from < side.to) {
      edges.push(BankEdge { start: mesh.points[side.from], end: mesh.points[side.to], stretch })
    }
  }

  edges
}

fn ranked_raises(points: [Point], fates: [Fate]) -> List<Raise> {
  require fates.size == points.size
  claim has_raises(result, points, fates) and is_ranked(result)

  var raises = List<Raise>()
  for id, fate in fates {
    invariant has_raises(raises, points, fates[..id])

    if fate is :raised(z) {
      raises.push(Raise { point: points[id], rise: z - points[id].z })
    }
  }

  raises.sorted_by(raise => (-raise.rise, raise.point.x, raise.point.y))
}
