// The command: reads the two files, plans the job, tries it on the simulator and writes it out.
import cli
import io
import system
import ./artwork
import ./fields { BadFile }
import ./job
import ./listing
import ./machine
import ./picture
import ./raster
import ./simulator

// Turns artwork into timed sweeps for a laser engraver.
data Options {
  machine: cli.File,   // the engraver's bed, dot size, speed, acceleration and firing delay
  artwork: cli.File,   // the shapes to burn
  out: cli.File?,      // write the sweeps here, and not to standard output
  picture: cli.File?,  // draw the simulated burn in this SVG file
}

Options is cli.Cli {
  machine as "MACHINE", artwork as "ARTWORK", out as "-o --out", picture as "-p --picture"
}

table Trouble | exit_code: u8 {
  bad_input   | 1
  bad_command | 2
  output_lost | 3
}

data Failure { trouble: Trouble, message: Text }

fn run(options: Options) {
  for input in [options.machine, options.artwork] {
    refuse_to_overwrite(options.out, input)
    refuse_to_overwrite(options.picture, input)
  }

  refuse_to_overwrite(options.out, options.picture)
  engraver = load(options.machine, text => machine.parse(text))
  shapes = load(options.artwork, text => artwork.parse(text))
  wanted = raster.rasterize(shapes, engraver.dot)
  planned = job.plan(engraver, wanted) catch e {
    fail Failure { trouble: :bad_input, message: "{options.artwork.text()}: {e.message}" }
  }

  // A wrong job would spoil someone's wood, so nothing is written until it has been tried.
  burned = simulator.burn(engraver, planned) catch fault { panic("in the plan, {fault.message}") }
  if burned != wanted { panic("the plan doesn't burn the artwork") }

  if options.picture is some(file) {
    save(file.path(), add => picture.write(engraver, planned, burned, add))
  }

  save(options.out?.path(), add => listing.write(engraver, planned, add))
  io.print_error(listing.summary(engraver, planned))
}

fn refuse_to_overwrite(output: cli.File?, other: cli.File?) {
  (some(first), some(second)) = (output, other) else return

  is_same = is_same_place(first.path(), second.path()) catch e {
    fail Failure { trouble: :bad_command, message: e.unquoted() }
  }

  if is_same {
    fail Failure {
      trouble: :bad_command,
      message: "{first.text()} would overwrite {second.text()}",
    }
  }
}

// Names are only compared if neither file exists yet, since a pipe such as <(…) has no full name.
fn is_same_place(first: Path, second: Path) -> Bool {
  if io.exists(first) or io.exists(second) { return io.is_same_file(first, second) }
  io.is_within(first, second)
}

fn load<T: Owned>(file: cli.File, parse: fn(Str) -> T fails BadFile) -> T {
  text = io.read_text(file.path()) catch e {
    fail Failure { trouble: :bad_command, message: e.unquoted() }
  }

  parse(text) catch e {
    line = if e.line_number is some(number) { ":{number}" } else { "" }
    fail Failure { trouble: :bad_input, message: "{file.text()}{line}: {e.message}" }
  }
}

fn save(path: Path?, fill: fn(fn([u8]) fails io.Error) fails io.Error) {
  io.save_or_print(path, fill) catch e {
    fail Failure { trouble: :output_lost, message: e.unquoted() }
  }
}

fn main() -> u8 {
  options = cli.read<Options>("sweeps") catch e { return cli.report(e) }
  run(options) catch failure {
    return io.report(failure.trouble.exit_code, "sweeps: {system.unquoted_line(failure.message)}")
  }

  0
}
