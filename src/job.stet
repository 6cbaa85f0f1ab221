// Turns the wanted runs into a whole job: sweeps in the order that the machine makes them.
import ./cuts
import ./fields { millimeters }
import ./grouping { Group }
import ./islands { Islands }
import ./machine { Machine }
import ./motion { home }
import ./raster { Run }
import ./route { Route }
import ./sweep { Sweep }

// Rows that are engraved together, back and forth.
pub data Pass { sweeps: List<Sweep> }

pub data Job {
  passes: List<Pass>,
  one_pass_time: Int,  // µs that it would take with no islands separated
}

// The artwork can't be burned at full speed without leaving the bed.
pub data NoRoom { message: Text }

// The runs are in the order that `raster.rasterize` gives.
pub fn plan(machine: Machine, runs: [Run]) -> Job {
  if runs.first_where(run => not sweep.fits(machine, run)) is some(run) {
    fail NoRoom { message: why_no_room(machine, run) }
  }

  if runs.is_empty() { return Job { passes: [], one_pass_time: 0 } }
  found = islands.find(runs, cuts.sweep_overhead(machine) / machine.dot)
  whole = grouping.as_one(machine, found.all)
  groups = grouping.separate(machine, found.all, whole)
  shares = runs_by_group(runs, found, groups)
  job = Job {
    passes: List.filled_by(groups.size, i => follow(machine, groups[i].route, shares[i])),
    one_pass_time: whole.route.time_between(machine, home, home),
  }

  // The groups were chosen from their routes. This adds up the sweeps that were really made.
  if job.passes.size > 1 and job.time(machine) >= job.one_pass_time {
    panic("separating the islands didn't shorten the job")
  }

  job
}

fn runs_by_group(runs: [Run], found: Islands, groups: [Group]) -> List<List<Run>> {
  var group_of_island = List.filled(found.all.size, 0)
  for index, group in groups {
    for member in group.members { group_of_island[member] = index }
  }

  var shares = List.filled(groups.size, List<Run>())
  for index, run in runs { shares[group_of_island[found.of_run[index]]].push(run) }
  shares
}

fn why_no_room(machine: Machine, run: Run) -> Text {
  (left, right) = (run.left * machine.dot, run.right * machine.dot)
  top = run.row * machine.dot
  place =
    "the artwork from x = {millimeters(left)} to {millimeters(right)} at y = {millimeters(top)}"
  if left < 0 or right > machine.width or top < 0 or top + machine.dot > machine.height {
    return "{place} goes off the bed"
  }

  room = millimeters(motion.run_up(machine))
  "{place} is too near the side of the bed: a sweep needs {room} mm of run-up at each end. "
    + "Move it in, or lower the speed"
}

fn follow(machine: Machine, route: Route, runs: [Run]) -> Pass {
  rows = runs.chunks_by(run => run.row)
  var sweeps =
    List.filled_by(rows.size, i => sweep.sweep_row(machine, rows[i], route.direction_of(i)))
  if route.is_upward { sweeps.reverse() }
  Pass { sweeps }
}

// The estimate in µs: every sweep and every move, from home and back.
pub fn Job.time(self, machine: Machine) -> Int {
  var head = home, time = 0
  for pass in @passes {
    for each in pass.sweeps {
      time += motion.travel_time(machine, head, each.start())
      time += motion.travel_time(machine, each.start(), each.end())
      head = each.end()
    }
  }

  time + motion.travel_time(machine, head, home)
}
