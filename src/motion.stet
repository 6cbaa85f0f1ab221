// How the head moves. Every move starts and ends at rest. Each axis speeds up at the machine's
// acceleration, holds its speed if there's room to reach it, and brakes as hard as it sped up.
import ./fields { max_length }
import ./machine { Machine }

// µm, along the bed or from its top left corner.
pub type Distance = Int where 0 <= it <= max_length

pub data Position { x: Distance, y: Distance }

// Where a job begins and ends.
pub const home = Position { x: 0, y: 0 }

// µm between two rows, edge to edge, that the head can cross without shaking the gantry.
const longest_step = 10_000

// Whether a move between two sweeps of a pass is a jump, which the head has to wait after.
pub fn is_jump(machine: Machine, from: Position, to: Position) -> Bool {
  (to.y - from.y).abs() - machine.dot > longest_step
}

// The room in µm that a sweep needs beyond its dots, at each end. It's enough to reach full speed,
// and to let a slow beam be switched on after the sweep has started.
pub fn run_up(machine: Machine) -> Int {
  claim 2 * machine.acceleration * result >= 1000 * machine.speed * machine.speed
  claim 0 < result <= 50_000_000_000

  (speed, acceleration) = (machine.speed, machine.acceleration)
  ramp = (500 * speed * speed).ceil_div(acceleration)

  // The head starts from rest, so in the delay it goes speed × delay, less the ramp.
  lag = (speed * machine.delay * acceleration - 500_000 * speed * speed).ceil_div(
    1000 * acceleration
  )
  max(ramp, lag)
}

// The time in µs, rounded up, for one axis to move this far.
pub fn move_time(machine: Machine, distance: Distance) -> Int {
  claim never panics
  claim 0 <= result <= 20_000_000_000
  claim can_go(machine, distance, result) and not can_go(machine, distance, result - 1)

  (speed, acceleration) = (machine.speed, machine.acceleration)
  if distance * acceleration >= 1000 * speed * speed {
    // distance / speed + speed / acceleration
    return (1000 * distance * acceleration + 1_000_000 * speed * speed).ceil_div(
      speed * acceleration
    )
  }

  // It's too short for full speed, so the time is the square root of 4 × distance / acceleration.
  square = (4_000_000_000 * distance).ceil_div(acceleration)
  root = square.isqrt()
  if root * root == square { root } else { root + 1 }
}

// Whether an axis can go `distance` µm in `time` µs, from rest to rest. In less time than its two
// ramps take, the farthest that it gets is a t² / 4. In more, that's v t - v² / a.
pub spec fn can_go(machine: Machine, distance: Int, time: Int) -> Bool {
  (v, a) = (machine.speed, machine.acceleration)
  if time < 0 { return false }
  if a * time < 2_000_000 * v { return 4_000_000_000 * distance <= a * time * time }
  1000 * a * distance <= a * v * time - 1_000_000 * v * v
}

// The axes move at the same time, so the one that has farther to go sets the time, in µs.
pub fn travel_time(machine: Machine, from: Position, to: Position) -> Int {
  claim never panics
  claim 0 <= result <= 20_000_000_000
  claim can_travel(machine, from, to, result) and not can_travel(machine, from, to, result - 1)

  move_time(machine, max((to.x - from.x).abs(), (to.y - from.y).abs()))
}

pub spec fn can_travel(machine: Machine, from: Position, to: Position, time: Int) -> Bool {
  can_go(machine, (to.x - from.x).abs(), time) and can_go(machine, (to.y - from.y).abs(), time)
}

// The time in ns at which the head has gone `distance` µm, if it's at full speed by then. That's
// distance / speed, and speed / (2 × acceleration) more for the slow start.
pub fn arrival_time(machine: Machine, distance: Distance, rounding: Round) -> Int {
  (2 * machine.acceleration * distance + 1000 * machine.speed * machine.speed).mul_div(
    1_000_000,
    2 * machine.acceleration * machine.speed,
    rounding,
  ) else panic("no move takes more than a few hours")
}
