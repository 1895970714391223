import cli
import io
import system { unquoted_line }
import ./files { Refusal }
import ./outline
import ./report

// Keeps the surveyed floors of evaporation ponds, and works out how much brine they hold.
type Command =
  | new(outline: cli.File, Output)  // make a surface from the corners of a pond's outline
  | check(surface: cli.File)        // check the links, and that the triangles cover the pond once
  | dump(surface: cli.File)         // list the points, triangles and links, even if they're wrong

data Output {
  out: cli.File,  // where to write the surface
}

Command is cli.Cli
Output is cli.Cli { out as "-o --out" }

const refused_code = 1
const io_code = 2

fn run(command: Command) {
  match command {
    :new(file, output) => new_surface(file, output.out)
    :check(file) => print("ok: {report.summary(files.load_surface(file))}\n")
    :dump(file) => print(report.dump(files.load_unchecked(file)))
  }
}

fn new_surface(file: cli.File, out: cli.File) {
  corners = files.load_survey(file)
  surface = outline.triangulate(corners.points) catch e {
    reason = match e {
      :too_few_corners => "an outline needs at least 3 corners"
      :edges_meet(one, other) => "the edges that start on lines {corners.lines[one]} and {corners.lines[other]} touch or cross"
    }

    fail Refusal(file, [reason])
  }

  files.save_surface(out, surface, inputs: [file])
  io.print_error("wrote {out.text()}: {report.summary(surface)}")
}

fn print(text: Str) { io.with_stdout(add => add(text)) }

fn report_refusal(refusal: Refusal) -> u8 {
  for reason in refusal.reasons {
    Log.line("brine: {unquoted_line(refusal.file)}: {unquoted_line(reason)}")
  }

  refused_code
}

fn main() -> u8 {
  command = cli.read<Command>("brine") catch e { return cli.report(e) }
  run(command) catch failure {
    return match failure {
      Refusal(refusal) => report_refusal(refusal)
      io.Error(e) => io.report(io_code, "brine: {e}")
    }
  }

  0
}
