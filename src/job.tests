import random
import ./artwork
import ./raster
import ./helpers { Drawing, nimble_machine, runs_of, shapes_of, shop_machine }
import ./simulator

fn paths(job: Job) -> List<List<(Int, Int, Int)>> {
  job.passes.map(pass => pass.sweeps.map(each => (Int(each.y), Int(each.from), Int(each.to))))
}

test "sweeps go back and forth, and pass over empty rows" {
  job = plan(shop_machine, runs_of(["111", "...", "111"], top: 10, left: 45))
  expect paths(job) == [[(10_500, 30_000, 63_000), (12_500, 63_000, 30_000)]]

  // 30 mm from home and back, two sweeps of 33 mm, and a step of 2 mm.
  expect job.time(shop_machine) == 2 * 200_000 + 2 * 210_000 + 51_640
}

test "no artwork takes no time" {
  job = plan(shop_machine, [])
  expect job.passes.is_empty() and job.time(shop_machine) == 0
}

test "artwork that fills the usable bed takes the head to both sides" {
  job = plan(shop_machine, [Run { row: 399, left: 15, right: 585, power: 1 }])
  expect paths(job) == [[(399_500, 0, 600_000)]]
}

// In a delay of 0.2 s, the head goes 15 mm as it speeds up, and 30 mm more at full speed.
test "a slow beam needs only the room that the head covers during its delay" {
  slow_beam = Machine { ..shop_machine, delay: 200_000 }
  runs = [Run { row: 0, left: 45, right: 555, power: 1 }]
  job = plan(slow_beam, runs)
  expect paths(job) == [[(500, 0, 600_000)]]
  expect simulator.burn(slow_beam, job) == runs
}

test "artwork with no room is refused" {
  (top, left, message) = each(
    (-1, 20, "the artwork from x = 20 to 22 at y = -1 goes off the bed"),
    (400, 20, "the artwork from x = 20 to 22 at y = 400 goes off the bed"),
    (0, 599, "the artwork from x = 599 to 601 at y = 0 goes off the bed"),
    (
      0,
      14,
      "the artwork from x = 14 to 16 at y = 0 is too near the side of the bed: a sweep needs 15 mm of run-up at each end. Move it in, or lower the speed",
    ),
  )

  _ = plan(shop_machine, runs_of(["11"], top, left)) catch e {
    expect e.message == message
    return
  }

  panic("it was accepted")
}

fn plan_text(text: Str) -> Job {
  plan(shop_machine, raster.rasterize(artwork.parse(text).shapes, 1000))
}

fn pulses_by_pass(job: Job) -> List<Int> {
  job.passes.map(pass => pass.sweeps.sum(each => each.pulses.size)).sorted()
}

// Another sweep costs as much as 71 mm of travel does.
test "tall islands are separated if the gap costs more than the extra run-ups" {
  expect pulses_by_pass(plan_text("rect 9 20 0 10 200\nrect 9 100 0 10 200")) == [400]
  expect pulses_by_pass(plan_text("rect 9 20 0 10 200\nrect 9 102 0 10 200")) == [200, 200]
}

test "distant islands stay together if separating them saves nothing" {
  // They share no rows, or a frame takes the head across them anyway.
  expect plan_text("rect 9 20 0 10 50\nrect 9 500 100 10 50").passes.size == 1
  frame = "rect 9 20 0 500 100\nrect 0 22 2 496 96\n"
  expect plan_text(frame + "rect 9 30 10 10 80\nrect 9 500 10 10 80").passes.size == 1
}

test "close islands share a pass, and distant ones get their own" {
  text = "rect 9 20 0 10 50\nrect 9 40 0 10 50\nrect 9 300 0 10 60\nrect 9 550 0 10 70"
  expect pulses_by_pass(plan_text(text)) == [60, 70, 100]
}

test "islands on alternate rows are separated, to save crossing between them" {
  var text = ""
  for i in 0..10 {
    text.add("rect 9 20 {2 * i} 5 1\nrect 9 500 {2 * i + 1} 5 1\n")
  }

  expect pulses_by_pass(plan_text(text)) == [10, 10]
}

// The four ways to sweep every row from end to end.
fn plain_passes(runs: [Run]) -> List<Pass> {
  var passes = List<Pass>()
  for rows in [runs.chunks_by(run => run.row), runs.chunks_by(run => run.row).reversed()] {
    for phase in 0..2 {
      sweeps = List.filled_by(rows.size, i => {
        sweep.sweep_row(
          nimble_machine,
          rows[i],
          if i % 2 == phase { :rightward } else { :leftward },
        )
      })

      passes.push(Pass { sweeps })
    }
  }

  passes
}

fn time_of(passes: [Pass]) -> Int { Job { passes, one_pass_time: 0 }.time(nimble_machine) }

fn burned_by(passes: [Pass]) -> List<Run> {
  simulator.burn(nimble_machine, Job { passes, one_pass_time: 0 })
}

// The planner's claims are about the rows that it notes for each group. This uses the real sweeps.
fn expect_every_separation_to_pay(job: Job) {
  time = job.time(nimble_machine)
  for late in 0..job.passes.size {
    for early in 0..late {
      for joined in plain_passes(burned_by([job.passes[early], job.passes[late]])) {
        for (kept, dropped) in [(early, late), (late, early)] {
          var changed = copy job.passes
          changed[kept] = joined
          changed.remove(dropped)
          expect time_of(changed) > time
        }
      }
    }
  }
}

fn expect_good_plan(runs: [Run]) -> Job {
  job = plan(nimble_machine, runs)
  expect simulator.burn(nimble_machine, job) == runs
  expect plain_passes(runs).map(pass => time_of([pass])).min() == job.one_pass_time
  if job.passes.size > 1 {
    expect job.time(nimble_machine) < job.one_pass_time
  } else {
    expect job.time(nimble_machine) == job.one_pass_time
  }

  expect_every_separation_to_pay(job)

  // No island is cut up.
  expect job.passes.sum(pass => islands.find(burned_by([pass]), 0).all.size)
    == islands.find(runs, 0).all.size
  job
}

test "a drawing is burned exactly, and separated only if that's quicker" (drawing: Drawing) {
  _ = expect_good_plan(raster.rasterize(shapes_of(drawing, 1000, 20_000), 1000))
}

// Generated drawings seldom have more than a few islands.
test "so is a scatter of many islands" (seed: u32) {
  var rng = random.new(seed), text = ""
  for _ in 0..rng.below(30) {
    text.add("rect 9 {1 + rng.below(100)} {rng.below(40)} {1 + rng.below(8)} {1 + rng.below(15)}\n")
  }

  _ = expect_good_plan(raster.rasterize(artwork.parse(text).shapes, 1000))
}

// Thin bars, so far apart that most of them are worth a pass.
fn wide_scatter(seed: u32) -> List<Run> {
  var rng = random.new(seed), text = ""
  for _ in 0..70 {
    text.add("rect 9 {1 + rng.below(590)} {rng.below(20)} {1 + rng.below(3)} {1 + rng.below(30)}\n")
  }

  raster.rasterize(artwork.parse(text).shapes, 1000) catch _ { panic("there's no grid") }
}

test "in a job of many passes, those far apart in the order pay for their separation too" {
  set_time_limit(120s)
  expect expect_good_plan(wide_scatter(each(23, 16))).passes.size > 33
}

test "so do those of any wide scatter" (seed: u32) {
  set_time_limit(120s)
  _ = expect_good_plan(wide_scatter(seed))
}

// A row of marks of one size, evenly spaced.
fn marks(count: Int, pitch: Int, height: Int) -> List<List<Run>> {
  List.filled_by(count, i => runs_of(List.filled(height, "1"[..]), top: 5, left: 10 + pitch * i))
}

fn planned_time(pieces: [List<Run>]) -> Int {
  expect_good_plan(pieces.flat_map(runs => runs).sorted_by(run => (run.row, run.left)))
    .time(nimble_machine)
}

// One pass over them would take 96 s.
test "a row of marks is separated, though no one cut would pay" {
  expect planned_time(marks(20, 25, 10)) < 35_000_000
}

// The search doesn't promise the best plan, so this uses fixed layouts, to notice if it gets worse.
test "no row of marks takes much longer than engraving each in turn" {
  pieces = marks(each(3, 8, 21, 36), each(2, 5, 16), each(1, 2, 3, 6, 15))
  in_turn = time_of(pieces.map(runs => plain_passes(runs)[0]))
  expect planned_time(pieces) <= in_turn * 105 / 100
}
