// The commands that write a surface.
import cli
import io
import ./bank_line { is_banked }
import ./cover { is_in_pond }
import ./disagreement { Disagreement, is_ranked, lists_disagreements }
import ./files { Refusal }
import ./outline
import ./patch_steps { Count }
import ./report
import ./revision { only_measured_changes }
import ./surface { Surface }
import ./winding { Spot, winding }

pub fn new_surface(file: cli.File, out: cli.File) {
  claim if succeeds { files.save_surface returned _ }
  claim before files.save_surface(to, saved, inputs) {
    to == out
      and inputs.has(file)
      and last files.load_survey(file) returned corners
      and every spot: Spot {
        is_in_pond(saved.mesh, spot) == (winding(corners.points, spot) != 0)
      }
  }

  corners = files.load_survey(file)
  surface = outline.triangulate(corners.points) catch e {
    reason = match e {
      :too_few_corners => "an outline needs at least 3 corners"
      :edges_meet(one, other) => "the edges that start on lines {corners.lines[one]} and {corners.lines[other]} touch or cross"
    }

    fail Refusal(file, [reason])
  }

  save(out, surface, inputs: [file])
}

pub fn mark_bank(file: cli.File, line_file: cli.File, out: cli.File) {
  claim if succeeds { files.save_surface returned _ }
  claim before files.save_surface(to, saved, inputs) {
    to == out
      and inputs.has(file)
      and inputs.has(line_file)
      and last files.load_surface(file) returned before
      and last files.load_survey(line_file) returned line
      and only_measured_changes(before.mesh, line.points, saved.mesh)
      and (every point in line.points { saved.mesh.points.has(point) })
      and every at in 1..line.points.size {
        is_banked(saved.mesh, line.points[at - 1], line.points[at])
      }
  }

  // It reports just the old points that disagree with the line, and only once it has saved.
  claim if succeeds { print_disagreements called }
  claim before print_disagreements(found) {
    files.save_surface returned _
      and last files.load_surface(file) returned before
      and last files.load_survey(line_file) returned line
      and lists_disagreements(found, before.mesh.points, line.points)
      and is_ranked(found)
  }

  before = files.load_surface(file)
  line = files.load_survey(line_file)
  if Set.of(line.points).size < 2 { fail Refusal(line_file, ["a bank needs at least 2 points"]) }

  marked = bank_line.mark(before, line.points) catch blocked {
    fail Refusal(line_file, ["line {line.lines[blocked.at]}: {blocked.obstacle.message}"])
  }

  save(out, marked, inputs: [file, line_file])
  print_disagreements(disagreement.find(before.mesh.points, line.points))
}

fn print_disagreements(found: [Disagreement]) { print_messages(report.disagreement_notes(found)) }

pub fn patch_surface(
  file: cli.File,
  survey_file: cli.File,
  out: cli.File,
  options: patch_steps.Options,
) -> Surface {
  // What it saves and counts is what `patch_steps.run` made of the two files.
  claim before files.save_surface(to, saved, inputs) {
    to == out
      and inputs.has(file)
      and inputs.has(survey_file)
      and last files.load_surface(file) returned before
      and last files.load_survey(survey_file) returned survey
      and last patch_steps.run(before, survey, options) returned outcome
      and saved == outcome.surface
  }

  claim if succeeds {
    print_counts called and any files.save_surface(_, saved, _) returned _ { saved == result }
  }

  claim before print_counts(counts, _) {
    files.save_surface returned _
      and last files.load_surface(file) returned before
      and last files.load_survey(survey_file) returned survey
      and last patch_steps.run(before, survey, options) returned outcome
      and counts == outcome.counts
  }

  before = files.load_surface(file)
  survey = files.load_survey(survey_file)
  outcome = patch_steps.run(before, survey, options) catch fault {
    fail Refusal(survey_file, report.fault_reasons(fault))
  }

  save(out, outcome.surface, inputs: [file, survey_file])
  print_counts(outcome.counts, survey_file)
  outcome.surface
}

fn print_counts(counts: [Count], survey_file: cli.File) {
  for count in counts {
    print_messages(report.count_messages(count, survey_file.text()))
  }
}

fn print_messages(messages: [Text]) {
  for message in messages { io.print_error(message) }
}

fn save(out: cli.File, surface: Surface, inputs: [cli.File]) {
  files.save_surface(out, surface, inputs)
  io.print_error(report.saved_message(out.text(), surface))
}
