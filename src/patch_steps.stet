// What the `patch` command does between loading and saving. It snaps the shots, inserts them, and
// replaces the old floor. Each option belongs to one step, which returns its own counts.
import ./geometry { Point }
import ./mesh { Mesh }
import ./patch { Patched, patch }
import ./replacement { OldPoints, accounts_for, replace_floor }
import ./replacement_rules { has_new_floor, only_raises_inner_banks }
import ./revision { may_leave_out, only_measured_changes }
import ./sight { Reach }
import ./snap { SnapDistance, are_landings, is_snapped, spares_old_points }
import ./surface { Surface }
import ./survey { Survey, find_conflict, has_one_height_per_spot }

pub data Options { skip_outside: Bool, snap_distance: SnapDistance?, reach: Reach? }

// What a step has to tell the user.
pub type Count =
  | points(added: Int, remeasured: Int, skipped_lines: List<Int>)
  | snapped(Int)
  | old_points(OldPoints)

// The counts are in the order in which they're printed.
pub data Outcome { surface: Surface, counts: List<Count> }

// Why a survey is refused, with the lines of its file that are at fault.
pub type Fault =
  | outside(lines: List<Int>)
  | two_heights(first_line: Int, second_line: Int, old_point: Point)

// With a snap distance, each shot lands by its rules, and the ones that moved are counted. `plain`
// is the mesh once the landed shots are in.
spec fn follows_snap(
  distance: Int?,
  before: Mesh,
  shots: [Point],
  landed: [Point],
  plain: Mesh,
  counts: [Count],
) -> Bool {
  millimeters =
    distance else return landed == shots and not counts.any(count => count is :snapped(_))
  moved = shots.count(shot => is_snapped(shot, before.points, millimeters))
  are_landings(landed, shots, before.points, millimeters)
    and spares_old_points(before.points, shots, millimeters, plain.points)
    and counts.has(:snapped(moved))
    and every count in counts {
      if count is :snapped(number) { number == moved }
    }
}

// With a reach, the old floor is replaced by its rules, and the old points are accounted for.
spec fn follows_replace(reach: Int?, plain: Surface, landed: [Point], outcome: Outcome) -> Bool {
  is_counted = outcome.counts.any(count => count is :old_points(_))
  millimeters = reach else return outcome.surface == plain and not is_counted
  has_new_floor(plain.mesh, landed, millimeters, outcome.surface.mesh.points)
    and only_raises_inner_banks(plain.mesh, outcome.surface.mesh)
    and is_counted
    and every count in outcome.counts {
      if count is :old_points(found) { accounts_for(found, plain.mesh, landed, millimeters) }
    }
}

pub fn run(take before: Surface, take survey: Survey, options: Options) -> Outcome {
  proved require has_one_height_per_spot(survey.points)

  // Unless it's told to skip some, every shot is in the surface, at the spot where it landed.
  claim if succeeds {
    last patch(before, landed) returned plain
      and follows_snap(
        options.snap_distance,
        before.mesh,
        old survey.points,
        landed,
        plain.surface.mesh,
        result.counts,
      )
      and only_measured_changes(before.mesh, landed, plain.surface.mesh)
      and follows_replace(options.reach, plain.surface, landed, result)
      and every point in landed {
        result.surface.mesh.points.has(point)
          or (options.skip_outside and may_leave_out(before.mesh, point))
      }
  }

  snapped = snap_shots(edit survey, before, options.snap_distance)
  patched = patch(before, survey.points)
  points = count_points(before, survey, patched, options.skip_outside)
  drop(before)  // Replacing takes the most memory, so this makes room for it.
  var surface = take patched.surface
  old_points = replace_old_floor(edit surface, survey.points, options.reach)
  Outcome { surface, counts: [points] + snapped + old_points }
}

// A point can't take two heights, and neither is chosen.
fn snap_shots(edit survey: Survey, before: Surface, distance: SnapDistance?) -> List<Count> {
  claim if fails {
    distance is some(millimeters) and any spots: List<Point> {
      are_landings(spots, old survey.points, before.mesh.points, millimeters)
        and not has_one_height_per_spot(spots)
    }
  }

  claim if succeeds and distance is some(millimeters) {
    are_landings(survey.points, old survey.points, before.mesh.points, millimeters)
      and has_one_height_per_spot(survey.points)
      and result == [
        :snapped(
          (old survey.points).count(shot => is_snapped(shot, before.mesh.points, millimeters))
        ),
      ]
  }

  millimeters = distance else return []
  landed = snap.land(survey.points, before.mesh.points, millimeters)
  if find_conflict(landed) is some((first, second)) {
    fail Fault.two_heights(survey.lines[first], survey.lines[second], landed[first])
  }

  var moved = 0
  for at, shot in survey.points {
    if landed[at] != shot { moved += 1 }
  }

  survey.points = landed
  [:snapped(moved)]
}

// Refuses a survey that has shots outside the pond, unless they may be skipped.
fn count_points(before: Surface, survey: Survey, patched: Patched, skip_outside: Bool) -> Count {
  outside = lines_outside(survey, patched)
  if not outside.is_empty() and not skip_outside { fail Fault.outside(outside) }
  added = patched.surface.mesh.points.size - before.mesh.points.size
  :points(added, survey.points.size - added - outside.size, outside)
}

fn lines_outside(survey: Survey, patched: Patched) -> List<Int> {
  claim result.size == patched.point_ids.count(id => id is none)

  var lines = List<Int>()
  for at, id in patched.point_ids {
    if id is none { lines.push(survey.lines[at]) }
  }

  lines
}

fn replace_old_floor(edit surface: Surface, shots: [Point], reach: Reach?) -> List<Count> {
  millimeters = reach else return []
  replaced = replace_floor(surface, shots, millimeters)
  surface = take replaced.surface
  [:old_points(take replaced.old_points)]
}
