// The simulated engraver. It follows a job's sweeps and switching times, and finds what they burn.
// It shares no arithmetic with the code that planned them, so that it can catch a mistake there.
import ./job { Job }
import ./machine { Machine }
import ./raster { Run }
import ./sweep { Sweep }

pub table Fault  | message: Str {
  off_the_bed    | "the head leaves the bed"
  out_of_order   | "a switch comes before its sweep starts, or before the switch ahead of it"
  not_full_speed | "the beam is lit while the head isn't at full speed"
  out_of_line    | "a burn doesn't line up with the dots"
  burned_twice   | "a dot is burned twice"
}

const picometers_per_micron = 1_000_000

// Times are whole nanoseconds, in which the fastest head goes 0.01 µm. This is that in picometers.
const tolerance = 10_000

// Returns what's burned, in the same form as `raster.rasterize`.
pub fn burn(machine: Machine, job: Job) -> List<Run> fails Fault {
  var marks = List<Run>()
  for pass in job.passes {
    for each in pass.sweeps { follow(machine, each, edit marks) }
  }

  marks.sort_by_int(mark => mark.row * machine.width + mark.left)
  var burned = List<Run>()
  for mark in marks {
    if burned.last() is some(last) and last.row == mark.row and last.right > mark.left {
      fail :burned_twice
    }

    raster.add_run(edit burned, mark)
  }

  burned
}

fn follow(machine: Machine, sweep: Sweep, edit marks: List<Run>) fails Fault {
  // The head moves straight from one stop to the next, so it's on the bed if its stops are.
  if max(sweep.from, sweep.to) > machine.width or sweep.y > machine.height { fail :off_the_bed }
  if sweep.y % machine.dot != machine.dot / 2 { fail :out_of_line }

  // A speed in mm/s is also one in picometers per nanosecond.
  (speed, acceleration) = (machine.speed, machine.acceleration)
  full_speed_at = (1_000_000_000 * speed).ceil_div(acceleration)
  brakes_at = (sweep.to - sweep.from).abs() * picometers_per_micron / speed

  // The slow start leaves the head v² / 2a behind one that had been at full speed all along.
  heading = (sweep.to - sweep.from).sign()
  origin =
    sweep.from * picometers_per_micron - heading * (500_000_000 * speed * speed / acceleration)

  var last_switch = 0
  for pulse in sweep.pulses {
    if not (last_switch <= pulse.on < pulse.off) { fail :out_of_order }
    last_switch = pulse.off

    (lit, dark) = (pulse.on + 1000 * machine.delay, pulse.off + 1000 * machine.delay)
    if lit < full_speed_at or dark > brakes_at { fail :not_full_speed }
    first = boundary_at(machine, origin + heading * speed * lit)
    second = boundary_at(machine, origin + heading * speed * dark)
    marks.push(Run {
      row: sweep.y / machine.dot,
      left: min(first, second),
      right: max(first, second),
      power: pulse.power,
    })
  }
}

// Returns the column whose left side is at x, which is in picometers.
fn boundary_at(machine: Machine, x: Int) -> Int fails Fault {
  dot = machine.dot * picometers_per_micron
  column = (x + dot / 2) / dot
  if (x - column * dot).abs() > tolerance { fail :out_of_line }
  column
}
