import cli
import io
import system { unquoted_line }
import ./files { Refusal }
import ./report

// Keeps the surveyed floors of evaporation ponds, and works out how much brine they hold.
type Command =
  | check(surface: cli.File)  // check the links, and that the triangles cover the pond once
  | dump(surface: cli.File)   // list the points, triangles and links, even if they're wrong

Command is cli.Cli

const refused_code = 1
const io_code = 2

fn run(command: Command) {
  match command {
    :check(file) => print("ok: {report.summary(files.load_surface(file))}\n")
    :dump(file) => print(report.dump(files.load_unchecked(file)))
  }
}

fn print(text: Str) { io.with_stdout(add => add(text)) }

fn report_refusal(refusal: Refusal) -> u8 {
  for reason in refusal.reasons {
    Log.line("brine: {unquoted_line(refusal.file)}: {unquoted_line(reason)}")
  }

  refused_code
}

fn main() -> u8 {
  command = cli.read<Command>("brine") catch e { return cli.report(e) }
  run(command) catch failure {
    return match failure {
      Refusal(refusal) => report_refusal(refusal)
      io.Error(e) => io.report(io_code, "brine: {e}")
    }
  }

  0
}
