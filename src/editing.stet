// The commands that write a surface.
import cli
import io
import ./bank_line
import ./files { Refusal }
import ./outline
import ./patch { Patched, patch }
import ./report
import ./surface { Surface }
import ./survey { Survey }

pub fn new_surface(file: cli.File, out: cli.File) {
  corners = files.load_survey(file)
  surface = outline.triangulate(corners.points) catch e {
    reason = match e {
      :too_few_corners => "an outline needs at least 3 corners"
      :edges_meet(one, other) => "the edges that start on lines {corners.lines[one]} and {corners.lines[other]} touch or cross"
    }

    fail Refusal(file, [reason])
  }

  save(out, surface, inputs: [file])
}

pub fn mark_bank(file: cli.File, line_file: cli.File, out: cli.File) {
  before = files.load_surface(file)
  line = files.load_survey(line_file)
  if Set.of(line.points).size < 2 { fail Refusal(line_file, ["a bank needs at least 2 points"]) }

  marked = bank_line.mark(before, line.points) catch blocked {
    fail Refusal(line_file, ["line {line.lines[blocked.at]}: {blocked.obstacle.message}"])
  }

  save(out, marked, inputs: [file, line_file])
}

pub fn patch_surface(
  file: cli.File,
  survey_file: cli.File,
  out: cli.File,
  skip_outside: Bool,
) -> Surface {
  before = files.load_surface(file)
  survey = files.load_survey(survey_file)
  patched = patch(before, survey.points)
  outside = outside_messages(survey, patched)
  if not outside.is_empty() and not skip_outside {
    fail Refusal(survey_file, outside + ["to leave such points out, add --skip-outside"])
  }

  save(out, patched.surface, inputs: [file, survey_file])
  for message in outside { io.print_error("skipped {survey_file.text()}: {message}") }

  added = patched.surface.mesh.points.size - before.mesh.points.size
  remeasured = survey.points.size - added - outside.size
  io.print_error("points: {added} added, {remeasured} remeasured, {outside.size} skipped")
  patched.surface
}

fn outside_messages(survey: Survey, patched: Patched) -> List<Text> {
  var messages = List<Text>()
  for at, id in patched.point_ids {
    if id is none {
      messages.push("line {survey.lines[at]}: the point is outside the pond")
    }
  }

  messages
}

fn save(out: cli.File, surface: Surface, inputs: [cli.File]) {
  files.save_surface(out, surface, inputs)
  io.print_error("wrote {out.text()}: {report.summary(surface)}")
}
