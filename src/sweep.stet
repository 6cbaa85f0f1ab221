// Turns the runs of one row into a sweep of the head, with the times to switch the beam.
import ./artwork { Power }
import ./machine { Machine }
import ./motion { Distance, Position }
import ./raster { Run, Spot }

pub type Direction = rightward | leftward

// When to switch the beam on and off, in ns from the start of the sweep.
pub data Pulse { on: Int, off: Int, power: Power }

// The head starts at rest at `from`, and comes to rest at `to`.
pub data Sweep { y: Distance, from: Distance, to: Distance, pulses: List<Pulse> }

pub fn Direction.opposite(self) -> Direction {
  if self is :rightward { :leftward } else { :rightward }
}

pub fn Sweep.start(self) -> Position { Position { x: @from, y: @y } }

pub fn Sweep.end(self) -> Position { Position { x: @to, y: @y } }

// Whether the run's dots are on the bed, with room for the run-up on both sides.
pub fn fits(machine: Machine, run: Run) -> Bool {
  room = motion.run_up(machine)
  room <= run.left * machine.dot
    and run.right * machine.dot <= machine.width - room
    and 0 <= run.row
    and (run.row + 1) * machine.dot <= machine.height
}

// Where a sweep over the columns from `left` up to `right` starts and ends.
pub fn ends(
  machine: Machine,
  row: Int,
  left: Int,
  right: Int,
  direction: Direction,
) -> (Position, Position) {
  room = motion.run_up(machine)
  y = row * machine.dot + machine.dot / 2
  left_end = Position { x: left * machine.dot - room, y }
  right_end = Position { x: right * machine.dot + room, y }
  if direction is :rightward { (left_end, right_end) } else { (right_end, left_end) }
}

// The runs are those of one row, from left to right. The pulses are in the order of their times.
pub fn sweep_row(machine: Machine, runs: [Run], direction: Direction) -> Sweep {
  require runs.size > 0
  require every run in runs { fits(machine, run) }
  require every run in runs {
    runs[0].left <= run.left < run.right <= runs[runs.size - 1].right
  }

  proved require raster.is_in_order(runs)
  proved require every run in runs { run.row == runs[0].row }

  claim is_sound(machine, result)
  claim every spot: Spot {
    exposures(machine, result, spot) == raster.times_wanted(runs, spot)
  }

  claim every run in runs { is_along(machine, result, run.row) }
  claim result.pulses.size == runs.size
  claim every i in 0..runs.size {
    burns(
      machine,
      result.from,
      result.to,
      result.pulses[i],
      runs[if direction is :rightward { i } else { runs.size - 1 - i }],
    )
  }

  (start, end) = ends(machine, runs[0].row, runs[0].left, runs[runs.size - 1].right, direction)
  pulses = List.filled_by(runs.size, i => {
    run = runs[if direction is :rightward { i } else { runs.size - 1 - i }]
    pulse_for(machine, start.x, end.x, run)
  })

  sweep = Sweep { y: start.y, from: start.x, to: end.x, pulses }
  spec met = if direction is :rightward { runs } else { runs.reversed() }
  prove every i in 1..runs.size { sweep.pulses[i - 1].off <= sweep.pulses[i].on } by {
    in_turn(machine, start.x, end.x, sweep.pulses[i - 1], met[i - 1], sweep.pulses[i], met[i])
  }

  prove every i, pulse in sweep.pulses { burns(machine, start.x, end.x, pulse, met[i]) }
  proof burns_in_turn(machine, sweep, met)
  sweep
}

// Each switch is early by the firing delay. Both round toward the inside of the run, so that the
// beam is never lit outside it.
fn pulse_for(machine: Machine, from: Distance, to: Distance, run: Run) -> Pulse {
  require min(from, to) + motion.run_up(machine) <= run.left * machine.dot
  require run.left < run.right
  require run.right * machine.dot <= max(from, to) - motion.run_up(machine)
  claim burns(machine, from, to, result, run)

  (left, right) = (run.left * machine.dot, run.right * machine.dot)
  (near, far) = if from < to { (left - from, right - from) } else { (from - right, from - left) }
  lit = motion.arrival_time(machine, near, :ceiling)
  dark = motion.arrival_time(machine, far, :floor)
  proof after_run_up(machine, lit, near)
  proof before_braking(machine, dark, far, max(to - from, from - to))
  lag = 1000 * machine.delay
  Pulse { on: lit - lag, off: dark - lag, power: run.power }
}

// The time in µs to come from one place, make these sweeps in turn and go on to another.
pub spec fn time_along(machine: Machine, from: Position, sweeps: [Sweep], to: Position) -> Int {
  last = sweeps.last() else return motion.travel_time(machine, from, to)
  time_along(machine, from, sweeps[..sweeps.size - 1], Position { x: last.from, y: last.y })
    + motion.move_time(machine, (last.to - last.from).abs())
    + motion.travel_time(machine, Position { x: last.to, y: last.y }, to)
}

// The µs that the head stands still in a pass of these sweeps. It waits before the first, and
// before each whose row is more than 10 mm from the one before it, edge to edge.
pub spec fn time_waiting(machine: Machine, sweeps: [Sweep]) -> Int {
  claim result >= 1000 * machine.settle

  if sweeps.size < 2 { return 1000 * machine.settle }
  (before, last) = (sweeps[sweeps.size - 2], sweeps[sweeps.size - 1])
  time_waiting(machine, sweeps[..sweeps.size - 1])
    + if (last.y - before.y).abs() > machine.dot + 10_000 { 1000 * machine.settle } else { 0 }
}

// The sweep is on the bed, its switches are in order, and each pulse burns whole dots at full
// speed.
pub spec fn is_sound(machine: Machine, sweep: Sweep) -> Bool {
  opaque

  max(sweep.from, sweep.to) <= machine.width
    and sweep.y <= machine.height
    and (every i in 1..sweep.pulses.size { sweep.pulses[i - 1].off <= sweep.pulses[i].on })
    and every pulse in sweep.pulses {
      any run: Run { burns(machine, sweep.from, sweep.to, pulse, run) }
    }
}

// How many times the sweep burns this dot at this power.
pub spec fn exposures(machine: Machine, sweep: Sweep, spot: Spot) -> Int {
  opaque

  sweep.pulses.count(pulse => lights(machine, sweep, pulse, spot))
}

// Whether the beam is lit, at the spot's power, as the head passes the center of its dot. That's
// where the head is as far past one side of the dot as it's short of the other.
spec fn lights(machine: Machine, sweep: Sweep, pulse: Pulse, spot: Spot) -> Bool {
  left = spot.column * machine.dot
  near = if sweep.from < sweep.to { left - sweep.from } else { sweep.from - left - machine.dot }
  far = near + machine.dot
  (lit, dark) = (pulse.on + 1000 * machine.delay, pulse.off + 1000 * machine.delay)
  is_along(machine, sweep, spot.row)
    and pulse.power == spot.power
    and overshoot(machine, lit, near) + overshoot(machine, lit, far) <= 0
    and overshoot(machine, dark, near) + overshoot(machine, dark, far) >= 0
}

spec fn is_along(machine: Machine, sweep: Sweep, row: Int) -> Bool {
  row * machine.dot <= sweep.y < (row + 1) * machine.dot
}

// Whether this pulse, in a sweep from `from` to `to`, burns just this run. The beam responds a
// delay after each switch. It has to light within a nanosecond after the head comes to the run, and
// go dark within a nanosecond before the head leaves it, all at full speed.
spec fn burns(machine: Machine, from: Int, to: Int, pulse: Pulse, run: Run) -> Bool {
  lit = pulse.on + 1000 * machine.delay
  dark = pulse.off + 1000 * machine.delay
  near = if from < to { run.left * machine.dot - from } else { from - run.right * machine.dot }
  far = if from < to { run.right * machine.dot - from } else { from - run.left * machine.dot }
  pulse.power == run.power
    and 0 <= pulse.on < pulse.off
    and overshoot(machine, lit - 1, near) < 0 <= overshoot(machine, lit, near)
    and overshoot(machine, dark, far) <= 0 < overshoot(machine, dark + 1, far)
    and is_at_full_speed(machine, max(to - from, from - to), lit)
    and is_at_full_speed(machine, max(to - from, from - to), dark)
}

// Has the sign of how far past `distance` µm the head is after `time` ns. At full speed, it has
// gone v t - v² / 2a.
spec fn overshoot(machine: Machine, time: Int, distance: Int) -> Int {
  (v, a) = (machine.speed, machine.acceleration)
  2 * a * v * time - 1_000_000_000 * v * v - 2_000_000 * a * distance
}

// In a sweep of length d, the head reaches full speed at v / a, and starts to brake at d / v.
spec fn is_at_full_speed(machine: Machine, length: Int, time: Int) -> Bool {
  time * machine.acceleration >= 1_000_000_000 * machine.speed
    and time * machine.speed <= 1_000_000 * length
}

// No artwork is refused for room that isn't needed. However early in a sweep the beam is switched
// on, if it lights at full speed, then the head has gone the whole run-up, to the micrometer.
pub proof fn needs_the_run_up(machine: Machine, on: Int, distance: Int) {
  spec lit = on + 1000 * machine.delay

  require on >= 0, is_at_full_speed(machine, machine.width, lit)
  require overshoot(machine, lit, distance) <= 0

  claim distance >= motion.run_up(machine)
}

// Once the head is past the run-up, it's at full speed and the firing delay has gone by.
proof fn after_run_up(machine: Machine, time: Int, distance: Int) {
  require distance >= motion.run_up(machine), overshoot(machine, time, distance) >= 0
  claim time * machine.acceleration >= 1_000_000_000 * machine.speed
  claim time >= 1000 * machine.delay
}

// Until the head is within the run-up of the sweep's end, it hasn't begun to brake.
proof fn before_braking(machine: Machine, time: Int, distance: Int, length: Int) {
  require length - distance >= motion.run_up(machine), overshoot(machine, time, distance) <= 0
  claim time * machine.speed <= 1_000_000 * length
}

// `met` has the runs in the order that the head meets them.
proof fn burns_in_turn(machine: Machine, sweep: Sweep, met: [Run]) {
  require sweep.pulses.size == met.size
  require every i, run in met {
    is_along(machine, sweep, run.row) and burns(machine, sweep.from, sweep.to, sweep.pulses[i], run)
  }

  claim every spot: Spot {
    exposures(machine, sweep, spot) == raster.times_wanted(met, spot)
  } by {
    prove every i, run in met {
      lights(machine, sweep, sweep.pulses[i], spot) == run.has(spot)
    } by {
      lights_its_run(machine, sweep, sweep.pulses[i], run, spot)
    }
  }
}

proof fn lights_its_run(machine: Machine, sweep: Sweep, pulse: Pulse, run: Run, spot: Spot) {
  require is_along(machine, sweep, run.row), burns(machine, sweep.from, sweep.to, pulse, run)
  claim lights(machine, sweep, pulse, spot) == run.has(spot)
}

proof fn in_turn(
  machine: Machine,
  from: Int,
  to: Int,
  first: Pulse,
  early: Run,
  second: Pulse,
  late: Run,
) {
  require burns(machine, from, to, first, early), burns(machine, from, to, second, late)
  require if from < to { early.right <= late.left } else { late.right <= early.left }
  claim first.off <= second.on
}
