// Turns the wanted runs into a whole job: sweeps in the order that the machine makes them.
import ./fields { millimeters }
import ./machine { Machine }
import ./motion { home }
import ./raster { Run }
import ./route { Route, Span }
import ./sweep { Sweep }

// Rows that are engraved together, back and forth.
pub data Pass { sweeps: List<Sweep> }

pub data Job { passes: List<Pass> }

// The artwork can't be burned at full speed without leaving the bed.
pub data NoRoom { message: Text }

// The runs are in the order that `raster.rasterize` gives.
pub fn plan(machine: Machine, runs: [Run]) -> Job {
  if runs.first_where(run => not sweep.fits(machine, run)) is some(run) {
    fail NoRoom { message: why_no_room(machine, run) }
  }

  if runs.is_empty() { return Job { passes: [] } }
  spans = runs
    .chunks_by(run => run.row)
    .map(row => Span { row: row[0].row, left: row[0].left, right: row[row.size - 1].right })
  best = route.quickest(machine, route.all_routes(machine, spans), home, home)
  Job { passes: [follow(machine, best, runs)] }
}

fn why_no_room(machine: Machine, run: Run) -> Text {
  (left, right) = (run.left * machine.dot, run.right * machine.dot)
  top = run.row * machine.dot
  place =
    "the artwork from x = {millimeters(left)} to {millimeters(right)} at y = {millimeters(top)}"
  if left < 0 or right > machine.width or top < 0 or top + machine.dot > machine.height {
    return "{place} goes off the bed"
  }

  room = millimeters(motion.run_up(machine))
  "{place} is too near the side of the bed: a sweep needs {room} mm of run-up at each end. "
    + "Move it in, or lower the speed"
}

fn follow(machine: Machine, route: Route, runs: [Run]) -> Pass {
  rows = runs.chunks_by(run => run.row)
  var sweeps =
    List.filled_by(rows.size, i => sweep.sweep_row(machine, rows[i], route.direction_of(i)))
  if route.is_upward { sweeps.reverse() }
  Pass { sweeps }
}

// The estimate in µs: every sweep and every move, from home and back.
pub fn Job.time(self, machine: Machine) -> Int {
  var head = home, time = 0
  for pass in @passes {
    for each in pass.sweeps {
      time += motion.travel_time(machine, head, each.start())
      time += motion.travel_time(machine, each.start(), each.end())
      head = each.end()
    }
  }

  time + motion.travel_time(machine, head, home)
}
