// The commands that write a surface.
import cli
import io
import ./bank_line { is_banked }
import ./banks { keeps_bank_edges }
import ./cover { is_in_pond }
import ./disagreement { Disagreement, is_ranked, lists_disagreements }
import ./files { Refusal }
import ./geometry { Point }
import ./outline
import ./patch { Patched, patch }
import ./replacement { OldPoints, accounts_for, replace_floor }
import ./replacement_rules { has_new_floor, only_raises_inner_banks }
import ./report
import ./revision { adds_only_measured, keeps_pond, keeps_unmeasured, may_leave_out }
import ./sight { Reach }
import ./snap { SnapDistance, are_landings, is_snapped, spares_old_points }
import ./surface { Surface }
import ./survey { Survey, find_conflict, has_one_height_per_spot }
import ./units { spot_text }
import ./winding { Spot, winding }

// Nothing has changed but the points that were measured.
spec fn only_measured_changes(before: Surface, points: [Point], after: Surface) -> Bool {
  keeps_unmeasured(points, before.mesh.points, after.mesh.points)
    and adds_only_measured(points, before.mesh.points, after.mesh.points)
    and keeps_bank_edges(before.mesh, after.mesh)
    and keeps_pond(before.mesh, after.mesh)
}

pub fn new_surface(file: cli.File, out: cli.File) {
  claim if succeeds { files.save_surface returned _ }
  claim before files.save_surface(to, saved, inputs) {
    to == out
      and inputs.has(file)
      and last files.load_survey(file) returned corners
      and every spot: Spot {
        is_in_pond(saved.mesh, spot) == (winding(corners.points, spot) != 0)
      }
  }

  corners = files.load_survey(file)
  surface = outline.triangulate(corners.points) catch e {
    reason = match e {
      :too_few_corners => "an outline needs at least 3 corners"
      :edges_meet(one, other) => "the edges that start on lines {corners.lines[one]} and {corners.lines[other]} touch or cross"
    }

    fail Refusal(file, [reason])
  }

  save(out, surface, inputs: [file])
}

pub fn mark_bank(file: cli.File, line_file: cli.File, out: cli.File) {
  claim if succeeds { files.save_surface returned _ }
  claim before files.save_surface(to, saved, inputs) {
    to == out
      and inputs.has(file)
      and inputs.has(line_file)
      and last files.load_surface(file) returned before
      and last files.load_survey(line_file) returned line
      and only_measured_changes(before, line.points, saved)
      and (every point in line.points { saved.mesh.points.has(point) })
      and every at in 1..line.points.size {
        is_banked(saved.mesh, line.points[at - 1], line.points[at])
      }
  }

  // It reports just the old points that disagree with the line, and only once it has saved.
  claim if succeeds { print_disagreements called }
  claim before print_disagreements(found) {
    files.save_surface returned _
      and last files.load_surface(file) returned before
      and last files.load_survey(line_file) returned line
      and lists_disagreements(found, before.mesh.points, line.points)
      and is_ranked(found)
  }

  before = files.load_surface(file)
  line = files.load_survey(line_file)
  if Set.of(line.points).size < 2 { fail Refusal(line_file, ["a bank needs at least 2 points"]) }

  marked = bank_line.mark(before, line.points) catch blocked {
    fail Refusal(line_file, ["line {line.lines[blocked.at]}: {blocked.obstacle.message}"])
  }

  save(out, marked, inputs: [file, line_file])
  print_disagreements(disagreement.find(before.mesh.points, line.points))
}

fn print_disagreements(found: [Disagreement]) {
  for note in report.disagreement_notes(found) { io.print_error("note: {note}") }
}

pub fn patch_surface(
  file: cli.File,
  survey_file: cli.File,
  out: cli.File,
  skip_outside: Bool,
  snap_distance: SnapDistance?,
  reach: Reach?,
) -> Surface {
  // Unless it's told to skip some, every measured point is in the surface that it saves, at the
  // spot where it landed.
  claim before files.save_surface(to, saved, inputs) {
    to == out
      and inputs.has(file)
      and inputs.has(survey_file)
      and last files.load_surface(file) returned before
      and last files.load_survey(survey_file) returned survey
      and last patch(before, points) returned plain
      and (if snap_distance is some(near) {
        are_landings(points, survey.points, before.mesh.points, near)
          and spares_old_points(before.mesh.points, survey.points, near, plain.surface.mesh.points)
      } else {
        points == survey.points
      })
      and only_measured_changes(before, points, plain.surface)
      and (if reach is some(millimeters) {
        has_new_floor(plain.surface.mesh, points, millimeters, saved.mesh.points)
          and only_raises_inner_banks(plain.surface.mesh, saved.mesh)
      } else {
        saved == plain.surface
      })
      and every point in points {
        saved.mesh.points.has(point) or (skip_outside and may_leave_out(before.mesh, point))
      }
  }

  claim if succeeds {
    any files.save_surface(_, saved, _) returned _ { saved == result }
  }

  // It counts the snapped shots if it's given a snap distance, and only once it has saved.
  claim if succeeds and snap_distance is not none { print_snapped called }
  claim before print_snapped(count) {
    files.save_surface returned _
      and last files.load_surface(file) returned before
      and last files.load_survey(survey_file) returned survey
      and snap_distance is some(near)
      and count == survey.points.count(shot => is_snapped(shot, before.mesh.points, near))
  }

  // It accounts for the old points if it's given a reach, and only once it has saved.
  claim if succeeds and reach is not none { print_old_points called }
  claim before print_old_points(found) {
    files.save_surface returned _
      and last patch(_, points) returned plain
      and reach is some(millimeters)
      and accounts_for(found, plain.surface.mesh, points, millimeters)
  }

  before = files.load_surface(file)
  var survey = files.load_survey(survey_file), snapped: Int? = none
  if snap_distance is some(millimeters) {
    snapped = snap_survey(edit survey, survey_file, before, millimeters)
  }

  patched = patch(before, survey.points)
  outside = outside_messages(survey, patched)
  if not outside.is_empty() and not skip_outside {
    fail Refusal(survey_file, outside + ["to leave such points out, add --skip-outside"])
  }

  added = patched.surface.mesh.points.size - before.mesh.points.size
  remeasured = survey.points.size - added - outside.size
  var revised = take patched.surface, old_points: OldPoints? = none
  if reach is some(millimeters) {
    replaced = replace_floor(revised, survey.points, millimeters)
    revised = take replaced.surface
    old_points = take replaced.old_points
  }

  save(out, revised, inputs: [file, survey_file])
  for message in outside { io.print_error("skipped {survey_file.text()}: {message}") }
  io.print_error("points: {added} added, {remeasured} remeasured, {outside.size} skipped")
  if snapped is some(count) { print_snapped(count) }
  if old_points is some(found) { print_old_points(found) }
  revised
}

// Returns how many shots have moved. A point can't take two heights, and neither is chosen.
fn snap_survey(
  edit survey: Survey,
  file: cli.File,
  before: Surface,
  snap_distance: SnapDistance,
) -> Int {
  claim if fails {
    any spots: List<Point> {
      are_landings(spots, old survey.points, before.mesh.points, snap_distance)
        and not has_one_height_per_spot(spots)
    }
  }

  claim if succeeds {
    are_landings(survey.points, old survey.points, before.mesh.points, snap_distance)
      and has_one_height_per_spot(survey.points)
      and result
        == (old survey.points).count(shot => is_snapped(shot, before.mesh.points, snap_distance))
  }

  landed = snap.land(survey.points, before.mesh.points, snap_distance)
  if find_conflict(landed) is some((first, second)) {
    spot = spot_text(landed[first])
    fail Refusal(file, [
      "line {survey.lines[second]}: line {survey.lines[first]} gives another height for the old point at {spot}",
      "leave one of them out, or give --snap a shorter distance",
    ])
  }

  var moved = 0
  for at, shot in survey.points {
    if landed[at] != shot { moved += 1 }
  }

  survey.points = landed
  moved
}

fn print_snapped(count: Int) { io.print_error("shots: {count} snapped") }

fn print_old_points(found: OldPoints) {
  OldPoints { retired, raised, left } = found
  io.print_error("old points: {retired} retired, {raised.size} raised, {left} left on the floor")
  for note in report.raise_notes(raised) { io.print_error("note: {note}") }
}

fn outside_messages(survey: Survey, patched: Patched) -> List<Text> {
  claim result.size == patched.point_ids.count(id => id is none)

  var messages = List<Text>()
  for at, id in patched.point_ids {
    if id is none {
      messages.push("line {survey.lines[at]}: the point is outside the pond")
    }
  }

  messages
}

fn save(out: cli.File, surface: Surface, inputs: [cli.File]) {
  files.save_surface(out, surface, inputs)
  io.print_error("wrote {out.text()}: {report.summary(surface)}")
}
