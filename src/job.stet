// Turns the wanted runs into a whole job: sweeps in the order that the machine makes them.
part proofs/job

import ./artwork { Area, Shape }
import ./fields { millimeters }
import ./machine { Machine }
import ./motion { Position, home }
import ./planner { Layout, Tries }
import ./protection
import ./raster { Block, Dots, Grid, Run, Spot }
import ./route { Route }
import ./seams { Seam }
import ./sweep { Sweep }

// Rows that are engraved together, back and forth.
pub data Pass { sweeps: List<Sweep> }

// Whether the head waits at the start of this sweep.
pub fn Pass.waits_before(self, machine: Machine, at: Size) -> Bool {
  at == 0 or motion.is_jump(machine, @sweeps[at - 1].end(), @sweeps[at].start())
}

pub data Job {
  passes: List<Pass>,
  one_pass_time: Int,  // µs that it would take with no islands separated
  layout: Frozen<Layout> = Frozen.of(Layout {}),
  split: Split? = none,
}

// The job without `--split`, and the planner's tries at it, which that option goes on from.
pub data Plan { job: Job, tries: Tries }

// What `--split` made of a job.
pub data Split {
  seams: List<Seam>,
  unsplit_time: Int,  // µs that it would take without the option
}

// The seconds that a seam has to save.
pub type SeamPrice = Int where 0 <= it <= 86_400

// The artwork can't be burned at full speed without leaving the bed.
pub data NoRoom { message: Text }

// The dots that the shapes ask for on this machine.
pub fn wanted_dots(machine: Machine, shapes: [Shape]) -> Dots {
  claim if fails {
    any spot: Spot {
      raster.is_drawn(shapes, machine.dot, spot) and is_off_the_bed(machine, spot)
    }
  }

  bed = Grid { columns: machine.width / machine.dot, rows: machine.height / machine.dot }
  raster.rasterize(shapes, machine.dot, bed) catch e {
    fail NoRoom { message: why_no_room(machine, e.run) }
  }
}

// The runs are in the order that `raster.rasterize` gives.
pub fn plan(machine: Machine, runs: [Run]) -> Plan {
  proved require raster.is_in_order(runs)
  claim fails == any run in runs { lacks_room(machine, run) }
  claim if succeeds { burns_just(machine, sweeps_of(result.job.passes), runs) }
  claim if succeeds { result.job.split is none }
  claim if succeeds {
    is_laid_out(machine, result.job.passes, runs, result.job.layout.pass_of)
  }

  // A job of several passes is quicker than any one pass over all the rows.
  // - That it beats `one_pass_time` holds because it's checked below.
  claim if succeeds and result.job.passes.size > 1 {
    time_of_job(machine, result.job.passes) < result.job.one_pass_time
  }

  claim if succeeds {
    every other: List<Sweep> {
      if route.is_one_pass(machine, other, route.rows_of(runs)) {
        result.job.one_pass_time <= route.pass_time(machine, home, other, home)
      }
    }
  }

  if runs.first_where(run => not sweep.fits(machine, run)) is some(run) {
    fail NoRoom { message: why_no_room(machine, run) }
  }

  (tries, one_pass_time) = planner.with_whole_islands(machine, runs)
  job = engrave(machine, runs, tries.best(), one_pass_time)

  // The groups were chosen from their routes. This adds up the sweeps that were really made.
  if job.passes.size > 1 and job.time(machine) >= job.one_pass_time {
    panic("separating the islands didn't shorten the job")
  }

  Plan { job, tries }
}

// Shares islands among passes, where that saves more than `seconds` for each seam. `unsplit` is
// what `plan` gave for these runs.
pub fn split_up(
  machine: Machine,
  runs: [Run],
  take unsplit: Plan,
  protected: [Area],
  seconds: SeamPrice,
) -> Job {
  proved require raster.is_in_order(runs), burns_just(machine, sweeps_of(unsplit.job.passes), runs)
  proved require is_laid_out(machine, unsplit.job.passes, runs, unsplit.job.layout.pass_of)
  claim burns_just(machine, sweeps_of(result.passes), runs)
  claim has_its_seams(machine, result, runs)

  // This holds because it's checked below.
  claim every area in protected { keeps_whole(machine, area, runs, result.layout.pass_of) }
  claim is_worth_its_seams(machine, result, old unsplit.job.passes, seconds)

  price = 1_000_000 * seconds
  blocks = protected.map(area => raster.block_of(area, machine.dot))
  unsplit_time = unsplit.job.time(machine)
  layout = planner.with_pieces(machine, runs, unsplit.tries, blocks, price).best()
  var job = engrave(machine, runs, layout, unsplit.job.one_pass_time)
  var found = seams.between_passes(runs, job.layout.pass_of)

  // This goes by the real sweeps and seams, whatever the planner expected of them.
  if unsplit_time - job.time(machine) <= price * found.size {
    job = take unsplit.job
    found = seams.between_passes(runs, job.layout.pass_of)
  }

  if not blocks.all(block => protection.is_spared(block, found)) {
    panic("a seam runs through a protected area")
  }

  prove every k, area in protected { keeps_whole(machine, area, runs, job.layout.pass_of) } by {
    stays_whole(machine, area, blocks[k], found, runs, job.layout.pass_of)
  }

  job.split = Split { seams: found, unsplit_time }
  job
}

fn engrave(machine: Machine, runs: [Run], take layout: Frozen<Layout>, one_pass_time: Int) -> Job {
  require layout.pass_of.size == runs.size
  proved require raster.is_in_order(runs)
  claim burns_just(machine, sweeps_of(result.passes), runs)
  claim is_laid_out(machine, result.passes, runs, result.layout.pass_of)
  claim result.one_pass_time == one_pass_time and result.split is none

  shares = runs_by_pass(runs, layout.pass_of, layout.routes.size)
  passes = List.filled_by(shares.size, i => follow(machine, layout.routes[i], shares[i]))
  proof one_for_each_share(machine, passes, shares, runs)
  Job { passes, one_pass_time, layout }
}

fn runs_by_pass(runs: [Run], pass_of: [Size], pass_count: Size) -> List<List<Run>> {
  proved require raster.is_in_order(runs)
  claim result.size == pass_count
  claim every i, run in runs { is_in_its_share(result, pass_of, i, run) }
  claim every share in result { raster.is_in_order(share) }
  claim every spot: Spot {
    result.sum(share => raster.times_wanted(share, spot)) == raster.times_wanted(runs, spot)
  }

  var shares = List.filled(pass_count, List<Run>())
  for index, run in runs {
    invariant every share in shares {
      every early in share {
        every late in runs[index..] { raster.comes_before(early, late) }
      }
    }

    invariant every i in 0..index { is_in_its_share(shares, pass_of, i, runs[i]) }

    // Each run goes to exactly one share, whatever the groups are.
    invariant every spot: Spot {
      shares.sum(share => raster.times_wanted(share, spot))
        == raster.times_wanted(runs[..index], spot)
    }

    shares[pass_of[index]].push(run)
  }

  shares
}

fn why_no_room(machine: Machine, run: Run) -> Text {
  (left, right) = (run.left * machine.dot, run.right * machine.dot)
  top = run.row * machine.dot
  place =
    "the artwork from x = {millimeters(left)} to {millimeters(right)} at y = {millimeters(top)}"
  if left < 0 or right > machine.width or top < 0 or top + machine.dot > machine.height {
    return "{place} goes off the bed"
  }

  room = millimeters(motion.run_up(machine))
  "{place} is too near the side of the bed: a sweep needs {room} mm of run-up at each end. "
    + "Move it in, or lower the speed"
}

fn follow(machine: Machine, way: Route, runs: [Run]) -> Pass {
  proved require raster.is_in_order(runs)
  claim burns_just(machine, result.sweeps, runs)
  claim cross_each_row_once(machine, result.sweeps)
  claim route.go_back_and_forth(
    machine,
    result.sweeps,
    route.rows_of(runs),
    way.is_upward,
    way.top_direction,
  )

  rows = runs.chunks_by(run => run.row)
  var sweeps =
    List.filled_by(rows.size, i => sweep.sweep_row(machine, rows[i], way.direction_of(i)))
  proof one_for_each_row(machine, sweeps, runs)
  proof on_their_own_rows(machine, sweeps, rows)
  if way.is_upward { sweeps.reverse() }
  Pass { sweeps }
}

// The estimate in µs: every sweep, move and wait, from home and back.
pub fn Job.time(self, machine: Machine) -> Int {
  claim result == time_of_job(machine, @passes)

  var head = home, time = 0
  for index, pass in @passes {
    spec earlier = sweeps_of(@passes[..index])

    invariant every to: Position {
      time + motion.travel_time(machine, head, to) == sweep.time_along(machine, home, earlier, to)
    }

    for at, each in pass.sweeps {
      spec done = earlier + pass.sweeps[..at]

      invariant every to: Position {
        time + motion.travel_time(machine, head, to) == sweep.time_along(machine, home, done, to)
      }

      time += motion.travel_time(machine, head, each.start())
      time += motion.travel_time(machine, each.start(), each.end())
      head = each.end()
    }
  }

  time + motion.travel_time(machine, head, home) + @passes.sum(pass => pass.time_waiting(machine))
}

fn Pass.time_waiting(self, machine: Machine) -> Int {
  claim result == sweep.time_waiting(machine, @sweeps)

  var time = machine.wait()
  for at in 1..@sweeps.size {
    if @waits_before(machine, at) { time += machine.wait() }
  }

  time
}

// The time in µs to make the sweeps from home and back, with each pass's waits.
pub spec fn time_of_job(machine: Machine, passes: [Pass]) -> Int {
  sweep.time_along(machine, home, sweeps_of(passes), home)
    + passes.sum(pass => sweep.time_waiting(machine, pass.sweeps))
}

spec fn is_off_the_bed(machine: Machine, spot: Spot) -> Bool {
  min(spot.row, spot.column) < 0
    or (spot.column + 1) * machine.dot > machine.width
    or (spot.row + 1) * machine.dot > machine.height
}

// Some of the run is above or below the bed, or nearer to a side than the run-up. This doesn't use
// `sweep.fits`, so that a slip there can't turn good artwork away unnoticed.
spec fn lacks_room(machine: Machine, run: Run) -> Bool {
  margin = min(run.left * machine.dot, machine.width - run.right * machine.dot)
  margin < motion.run_up(machine) or run.row < 0 or run.row >= machine.height / machine.dot
}

// Each run is burned in the pass that `pass_of` gives, and no pass sweeps a row twice.
pub spec fn is_laid_out(machine: Machine, passes: [Pass], runs: [Run], pass_of: [Size]) -> Bool {
  pass_of.size == runs.size
    and (every pass in passes { cross_each_row_once(machine, pass.sweeps) })
    and every i, run in runs {
      pass_of[i] < passes.size and every spot: Spot {
        if run.has(spot) { times_burned(machine, passes[pass_of[i]].sweeps, spot) > 0 }
      }
    }
}

spec fn cross_each_row_once(machine: Machine, sweeps: [Sweep]) -> Bool {
  every j, late in sweeps {
    every i in 0..j { (late.y - sweeps[i].y).abs() >= machine.dot }
  }
}

// No stretch is divided, and the seams that the job lists are those between its passes.
pub spec fn has_its_seams(machine: Machine, job: Job, runs: [Run]) -> Bool {
  is_laid_out(machine, job.passes, runs, job.layout.pass_of)
    and job.split is some(split)
    and seams.are_seams(split.seams, runs, job.layout.pass_of)
}

// Two touching dots that are both inside the area are in the same pass.
pub spec fn keeps_whole(machine: Machine, area: Area, runs: [Run], pass_of: [Size]) -> Bool {
  every i, first in runs {
    every j, second in runs {
      every a: Spot {
        every b: Spot {
          if first.has(a)
              and second.has(b)
              and seams.are_touching(a, b)
              and raster.is_in_area(area, machine.dot, a)
              and raster.is_in_area(area, machine.dot, b) {
            pass_of.get(i) == pass_of.get(j)
          }
        }
      }
    }
  }
}

// The job is exactly the unsplit one, or it's shorter by more than `seconds` for each seam. Either
// way it has the unsplit one's time, for the summary.
pub spec fn is_worth_its_seams(machine: Machine, job: Job, unsplit: [Pass], seconds: Int) -> Bool {
  before = time_of_job(machine, unsplit)
  after = time_of_job(machine, job.passes)
  job.split is some(split)
    and split.unsplit_time == before
    and (job.passes == unsplit or before - after > 1_000_000 * seconds * split.seams.size)
}

// All the sweeps, in the order that the machine makes them.
pub spec fn sweeps_of(passes: [Pass]) -> [Sweep] { passes.flat_map(pass => pass.sweeps) }

// The sweeps are sound, and burn each dot at each power as often as the runs have it.
pub spec fn burns_just(machine: Machine, sweeps: [Sweep], runs: [Run]) -> Bool {
  (every each in sweeps { sweep.is_sound(machine, each) }) and every spot: Spot {
    times_burned(machine, sweeps, spot) == raster.times_wanted(runs, spot)
  }
}

pub spec fn times_burned(machine: Machine, sweeps: [Sweep], spot: Spot) -> Int {
  sweeps.sum(each => sweep.exposures(machine, each, spot))
}
