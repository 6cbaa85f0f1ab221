// Turns the runs of one row into a sweep of the head, with the times to switch the beam.
import ./artwork { Power }
import ./machine { Machine }
import ./motion { Distance, Position }
import ./raster { Run }

pub type Direction = rightward | leftward

// When to switch the beam on and off, in ns from the start of the sweep.
pub data Pulse { on: Int, off: Int, power: Power }

// The head starts at rest at `from`, and comes to rest at `to`.
pub data Sweep { y: Distance, from: Distance, to: Distance, pulses: List<Pulse> }

pub fn Direction.opposite(self) -> Direction {
  if self is :rightward { :leftward } else { :rightward }
}

pub fn Sweep.start(self) -> Position { Position { x: @from, y: @y } }

pub fn Sweep.end(self) -> Position { Position { x: @to, y: @y } }

// Whether the run's dots are on the bed, with room for the run-up on both sides.
pub fn fits(machine: Machine, run: Run) -> Bool {
  room = motion.run_up(machine)
  room <= run.left * machine.dot
    and run.right * machine.dot <= machine.width - room
    and 0 <= run.row
    and (run.row + 1) * machine.dot <= machine.height
}

// Where a sweep over the columns from `left` up to `right` starts and ends.
pub fn ends(
  machine: Machine,
  row: Int,
  left: Int,
  right: Int,
  direction: Direction,
) -> (Position, Position) {
  room = motion.run_up(machine)
  y = row * machine.dot + machine.dot / 2
  left_end = Position { x: left * machine.dot - room, y }
  right_end = Position { x: right * machine.dot + room, y }
  if direction is :rightward { (left_end, right_end) } else { (right_end, left_end) }
}

// The runs are those of one row, from left to right. The pulses are in the order of their times.
pub fn sweep_row(machine: Machine, runs: [Run], direction: Direction) -> Sweep {
  require runs.size > 0
  require every run in runs { fits(machine, run) }
  require every run in runs {
    runs[0].left <= run.left < run.right <= runs[runs.size - 1].right
  }

  claim result.from <= machine.width and result.to <= machine.width and result.y <= machine.height
  claim runs[0].row * machine.dot <= result.y < (runs[0].row + 1) * machine.dot
  claim result.pulses.size == runs.size
  claim every i in 0..runs.size {
    burns(
      machine,
      result.from,
      result.to,
      result.pulses[i],
      runs[if direction is :rightward { i } else { runs.size - 1 - i }],
    )
  }

  (start, end) = ends(machine, runs[0].row, runs[0].left, runs[runs.size - 1].right, direction)
  pulses = List.filled_by(runs.size, i => {
    run = runs[if direction is :rightward { i } else { runs.size - 1 - i }]
    pulse_for(machine, start.x, end.x, run)
  })

  Sweep { y: start.y, from: start.x, to: end.x, pulses }
}

// Each switch is early by the firing delay. Both round toward the inside of the run, so that the
// beam is never lit outside it.
fn pulse_for(machine: Machine, from: Distance, to: Distance, run: Run) -> Pulse {
  require min(from, to) + motion.run_up(machine) <= run.left * machine.dot
  require run.left < run.right
  require run.right * machine.dot <= max(from, to) - motion.run_up(machine)
  claim burns(machine, from, to, result, run)

  (left, right) = (run.left * machine.dot, run.right * machine.dot)
  (near, far) = if from < to { (left - from, right - from) } else { (from - right, from - left) }
  lit = motion.arrival_time(machine, near, :ceiling)
  dark = motion.arrival_time(machine, far, :floor)
  proof after_run_up(machine, lit, near)
  proof before_braking(machine, dark, far, max(to - from, from - to))
  lag = 1000 * machine.delay
  Pulse { on: lit - lag, off: dark - lag, power: run.power }
}

// Whether this pulse, in a sweep from `from` to `to`, burns just this run. The beam responds a
// delay after each switch. It has to light within a nanosecond after the head comes to the run, and
// go dark within a nanosecond before the head leaves it, all at full speed.
spec fn burns(machine: Machine, from: Int, to: Int, pulse: Pulse, run: Run) -> Bool {
  lit = pulse.on + 1000 * machine.delay
  dark = pulse.off + 1000 * machine.delay
  near = if from < to { run.left * machine.dot - from } else { from - run.right * machine.dot }
  far = if from < to { run.right * machine.dot - from } else { from - run.left * machine.dot }
  pulse.power == run.power
    and 0 <= pulse.on < pulse.off
    and overshoot(machine, lit - 1, near) < 0 <= overshoot(machine, lit, near)
    and overshoot(machine, dark, far) <= 0 < overshoot(machine, dark + 1, far)
    and is_at_full_speed(machine, max(to - from, from - to), lit)
    and is_at_full_speed(machine, max(to - from, from - to), dark)
}

// Has the sign of how far past `distance` µm the head is after `time` ns. At full speed, it has
// gone v t - v² / 2a.
spec fn overshoot(machine: Machine, time: Int, distance: Int) -> Int {
  (v, a) = (machine.speed, machine.acceleration)
  2 * a * v * time - 1_000_000_000 * v * v - 2_000_000 * a * distance
}

// In a sweep of length d, the head reaches full speed at v / a, and starts to brake at d / v.
spec fn is_at_full_speed(machine: Machine, length: Int, time: Int) -> Bool {
  time * machine.acceleration >= 1_000_000_000 * machine.speed
    and time * machine.speed <= 1_000_000 * length
}

// Once the head is past the run-up, it's at full speed and the firing delay has gone by.
proof fn after_run_up(machine: Machine, time: Int, distance: Int) {
  require distance >= motion.run_up(machine), overshoot(machine, time, distance) >= 0
  claim time * machine.acceleration >= 1_000_000_000 * machine.speed
  claim time >= 1000 * machine.delay
}

// Until the head is within the run-up of the sweep's end, it hasn't begun to brake.
proof fn before_braking(machine: Machine, time: Int, distance: Int, length: Int) {
  require length - distance >= motion.run_up(machine), overshoot(machine, time, distance) <= 0
  claim time * machine.speed <= 1_000_000 * length
}
