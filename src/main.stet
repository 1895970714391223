import cli
import io
import system { unquoted_line }
import ./editing
import ./files { Refusal }
import ./geometry { Height }
import ./level_table { LevelTable }
import ./patch_steps
import ./pools
import ./report
import ./surface { Surface }
import ./units { Meters }

// Keeps the surveyed floors of evaporation ponds, and works out how much brine they hold.
type Command =
  // make a surface from the corners of a pond's outline
  | new(outline: cli.File, Output)
  // mark a bank inside the pond, along a line of points
  | bank(surface: cli.File, line: cli.File, Output)
  // insert a survey's points, and print the new table of volumes
  | patch(surface: cli.File, survey: cli.File, PatchOptions)
  // print the table of volume by level
  | volumes(surface: cli.File, TableOptions)
  // list the separate pools at one level
  | pools(surface: cli.File, level: Level)
  // check the links and banks, and that the triangles cover the pond once
  | check(surface: cli.File)
  // list the points, triangles and banks, even if they're wrong
  | dump(surface: cli.File)

// The command line's numbers are in meters. The modules that use them count in millimeters.
type Level = Meters where -10_000 <= it <= 10_000
type Step = Meters where it > 0
type Reach = Meters where it > 0
type SnapDistance = Meters where 0 < it <= 1

const default_step: Step = 0.01

data Output {
  out: cli.File,  // where to write the surface
}

data TableOptions {
  step: Step = default_step,  // the height between rows
  to: Level?,                 // the last row's level, instead of the brim
}

data PatchOptions {
  out: cli.File,              // where to write the revised surface
  skip_outside: Bool,         // leave out points that are outside the pond, instead of stopping
  snap: SnapDistance?,        // let a shot measure an old point again, if it's this near
  reach: Reach?,              // let the survey replace the old floor that's within this reach
  step: Step = default_step,  // the height between rows
  to: Level?,                 // the last row's level, instead of the brim
}

Command is cli.Cli
Output is cli.Cli { out as "-o --out" }
TableOptions is cli.Cli { step as "--step METERS", to as "--to LEVEL" }

PatchOptions is cli.Cli {
  out as "-o --out",
  snap as "--snap METERS",
  reach as "--replace METERS",
  step as "--step METERS",
  to as "--to LEVEL"
}

fn PatchOptions.for_steps(self) -> patch_steps.Options {
  patch_steps.Options {
    skip_outside: @skip_outside,
    snap_distance: @snap?.units,
    reach: @reach?.units,
  }
}

// The only way to change a file is to save a whole surface.
claim never uses files except [files.read, files.save_surface]

const refused_code = 1
const io_code = 2

fn run(command: Command) {
  match command {
    :new(file, output) => editing.new_surface(file, output.out)
    :bank(file, line, output) => editing.mark_bank(file, line, output.out)
    :patch(file, survey, options) => {
      revised = editing.patch_surface(file, survey, options.out, options.for_steps())
      print_volumes(revised, options.step, options.to)
    }
    :volumes(file, options) => print_volumes(files.load_surface(file), options.step, options.to)
    :pools(file, level) => print_pools(files.load_surface(file), level.units)
    :check(file) => print("ok: {report.summary(files.load_surface(file))}\n")
    :dump(file) => print(report.dump(files.load_unchecked(file)))
  }
}

fn print_volumes(surface: Surface, step: Step, top: Level?) {
  print(report.level_table(LevelTable(surface, step.units, top?.units)))
}

fn print_pools(surface: Surface, level: Height) {
  brim = surface.brim()
  if level > brim.z { io.print_error(report.overflow_note(brim)) }
  print(report.pool_list(pools.at_level(surface, level)))
}

fn print(text: Str) { io.with_stdout(add => add(text)) }

fn report_refusal(refusal: Refusal) -> u8 {
  for reason in refusal.reasons {
    Log.line("brine: {unquoted_line(refusal.file)}: {unquoted_line(reason)}")
  }

  refused_code
}

fn main() -> u8 {
  command = cli.read<Command>("brine") catch e { return cli.report(e) }
  run(command) catch failure {
    return match failure {
      Refusal(refusal) => report_refusal(refusal)
      io.Error(e) => io.report(io_code, "brine: {e}")
    }
  }

  0
}
