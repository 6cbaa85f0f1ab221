// The command: reads the two files, plans the job, tries it on the simulator and writes it out.
part saving

import cli
import file_changes
import file_details
import io
import system { FileKind }
import ./artwork { Shape }
import ./fields { BadFile }
import ./job { Job, NoRoom, SeamPrice }
import ./listing
import ./machine { Machine }
import ./picture
import ./raster { Run, Spot }
import ./simulator
import ./sweep { Sweep }

// Turns artwork into timed sweeps for a laser engraver.
data Options {
  machine: cli.File,   // the engraver's bed, dot size, speed, acceleration and firing delay
  artwork: cli.File,   // the shapes to burn
  out: cli.File?,      // write the sweeps here, and not to standard output
  picture: cli.File?,  // draw the simulated burn in this SVG file
  split: SeamPrice?,   // share an island among passes, if each seam saves more than SECONDS
}

Options is cli.Cli {
  machine as "MACHINE",
  artwork as "ARTWORK",
  out as "-o --out",
  picture as "-p --picture",
  split as "--split SECONDS"
}

table Trouble | exit_code: u8 {
  bad_input   | 1
  bad_command | 2
  output_lost | 3
  no_reader   | 141
}

data Failure { trouble: Trouble, message: Text }

// The job that's listed burns each dot of the artwork once, at its power, and burns nothing else.
// It does so at full speed, in line with the dots and on the bed.
// - Reading the two files and writing the job as text are only tested.
claim before listing.write(engraver, planned, _) {
  last machine.parse returned described
    and described == engraver
    and last artwork.parse returned art
    and engraves(engraver, job.sweeps_of(planned.passes), art.shapes)
}

spec fn engraves(engraver: Machine, sweeps: [Sweep], shapes: [Shape]) -> Bool {
  (every each in sweeps { sweep.is_sound(engraver, each) }) and every spot: Spot {
    job.times_burned(engraver, sweeps, spot) == Int(raster.is_drawn(shapes, engraver.dot, spot))
  }
}

// If it has a list of seams, that has just those between its passes, which divide no stretch and
// stay out of the protected areas.
claim before listing.write(engraver, planned, _) {
  planned.split is none
    or (last artwork.parse returned art
      and last raster.rasterize(_, _, _) returned wanted
      and job.has_its_seams(engraver, planned, wanted.runs)
      and every area in art.protected {
        job.keeps_whole(engraver, area, wanted.runs, planned.layout.pass_of)
      })
}

// What's listed is a job that the simulator found to burn just the artwork's dots, and what's drawn
// is that job and that burn.
claim before listing.write(engraver, planned, _) { was_tried(engraver, planned) }

claim before picture.write(engraver, planned, burned, _) {
  was_tried(engraver, planned) and last simulator.burn returned found and found == burned
}

// No other job is tried once an output is written, so the picture and the sweeps are of the same
// one.
claim before simulator.burn(_, _) { picture.write never called and listing.write never called }

spec fn was_tried(engraver: Machine, planned: Job) -> Bool {
  last artwork.parse returned art
    and last raster.rasterize(drawn, dot, _) returned wanted
    and drawn == art.shapes
    and dot == engraver.dot
    and last simulator.burn(engraver, planned) returned burned
    and burned == wanted.runs
}

fn run(options: Options) {
  // Without `--split`, the job is the planner's. With it, that's the job to beat.
  claim before listing.write(engraver, planned, _) {
    last job.plan returned unsplit
      and if options.split is some(seconds) {
        job.is_worth_its_seams(engraver, planned, unsplit.job.passes, seconds)
      } else {
        planned == unsplit.job
      }
  }

  // A run that succeeds has a warning exactly when a shape holds no dot. One that fails has none.
  claim if succeeds {
    last machine.parse returned engraver
      and last artwork.parse returned art
      and (warn_of_thin called)
        == any shape in art.shapes { raster.is_too_thin(shape, engraver.dot) }
  } else {
    warn_of_thin never called
  }

  refuse_to_overwrite(options)
  engraver = load(options.machine, text => machine.parse(text))
  art = load(options.artwork, text => artwork.parse(text))
  wanted = job.wanted_dots(engraver, art.shapes) catch e { fail no_room(options.artwork, e) }
  first_thin_line = wanted.holds_dot.find(false).map(at => art.line_numbers[at])
  unsplit = job.plan(engraver, wanted.runs) catch e { fail no_room(options.artwork, e) }
  planned = if options.split is some(seconds) {
    job.split_up(engraver, wanted.runs, unsplit, art.protected, seconds)
  } else {
    take unsplit.job
  }

  try_and_write(options, engraver, planned, wanted.runs)
  if first_thin_line is some(line_number) {
    warn_of_thin(options.artwork, line_number, wanted.holds_dot.count(holds => not holds) - 1)
  }

  io.print_error(listing.summary(engraver, planned))
}

fn warn_of_thin(file: cli.File, line_number: Int, others: Int) {
  more = if others > 0 { " (and {others.with_commas()} more)" } else { "" }
  message = "{file.text()}:{line_number}: warning: this shape is too thin to hold a dot{more}"
  Log.line("sweeps: {system.unquoted_line(message)}")
}

fn no_room(file: cli.File, reason: NoRoom) -> Failure {
  Failure { trouble: :bad_input, message: "{file.text()}: {reason.message}" }
}

// A wrong job would spoil someone's wood, so nothing is written until it has been tried.
fn try_and_write(options: Options, engraver: Machine, planned: Job, wanted: [Run]) {
  burned = simulator.burn(engraver, planned) catch fault { panic("in the plan, {fault.message}") }
  if burned != wanted { panic("the plan doesn't burn the artwork") }

  save_outputs(
    options,
    draw: add => picture.write(engraver, planned, burned, add),
    list: add => listing.write(engraver, planned, add),
  )
}

fn load<T: Owned>(file: cli.File, parse: fn(Str) -> T fails BadFile) -> T {
  text = io.read_text(file.path()) catch e {
    fail Failure { trouble: :bad_command, message: e.unquoted() }
  }

  parse(text) catch e {
    line = if e.line_number is some(number) { ":{number}" } else { "" }
    fail Failure { trouble: :bad_input, message: "{file.text()}{line}: {e.message}" }
  }
}

fn main() -> u8 {
  options = cli.read<Options>("sweeps") catch e { return cli.report(e) }
  run(options) catch failure {
    if failure.trouble is :no_reader { return failure.trouble.exit_code }
    return io.report(failure.trouble.exit_code, "sweeps: {system.unquoted_line(failure.message)}")
  }

  0
}
