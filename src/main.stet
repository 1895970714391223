import cli
import io
import system { unquoted_line }
import ./editing
import ./files { Refusal }
import ./report

// Keeps the surveyed floors of evaporation ponds, and works out how much brine they hold.
type Command =
  | new(outline: cli.File, Output)  // make a surface from the corners of a pond's outline
  | patch(surface: cli.File, survey: cli.File, PatchOptions)  // insert a survey's points
  | check(surface: cli.File)  // check the links, and that the triangles cover the pond once
  | dump(surface: cli.File)  // list the points, triangles and links, even if they're wrong

data Output {
  out: cli.File,  // where to write the surface
}

data PatchOptions {
  out: cli.File,       // where to write the revised surface
  skip_outside: Bool,  // leave out points that are outside the pond, instead of stopping
}

Command is cli.Cli
PatchOptions is cli.Cli { out as "-o --out" }
Output is cli.Cli { out as "-o --out" }

const refused_code = 1
const io_code = 2

fn run(command: Command) {
  match command {
    :new(file, output) => editing.new_surface(file, output.out)
    :patch(file, survey, options) =>
      editing.patch_surface(file, survey, options.out, options.skip_outside)
    :check(file) => print("ok: {report.summary(files.load_surface(file))}\n")
    :dump(file) => print(report.dump(files.load_unchecked(file)))
  }
}

fn print(text: Str) { io.with_stdout(add => add(text)) }

fn report_refusal(refusal: Refusal) -> u8 {
  for reason in refusal.reasons {
    Log.line("brine: {unquoted_line(refusal.file)}: {unquoted_line(reason)}")
  }

  refused_code
}

fn main() -> u8 {
  command = cli.read<Command>("brine") catch e { return cli.report(e) }
  run(command) catch failure {
    return match failure {
      Refusal(refusal) => report_refusal(refusal)
      io.Error(e) => io.report(io_code, "brine: {e}")
    }
  }

  0
}
