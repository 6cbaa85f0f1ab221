import random
import ./artwork { Artwork }
import ./helpers {
  Drawing, Level, Spread, nimble_machine, nimble_with, rasterized, runs_in, runs_of,
  runs_of_drawing, scatter, shapes_of, shop_machine, waited_for, wanted_power,
}
import ./islands
import ./machine { Acceleration, Settle, Speed }
import ./simulator

// It takes 0.1 s and 0.5 mm to reach full speed.
const slow_machine = Machine { ..shop_machine, speed: 10, acceleration: 100 }

// Its dots are 0.1 mm.
fn fine_machine(speed: Speed, acceleration: Acceleration) -> Machine {
  Machine { ..shop_machine, dot: 100, speed, acceleration }
}

fn paths(job: Job) -> List<List<(Int, Int, Int)>> {
  job.passes.map(pass => pass.sweeps.map(each => (Int(each.y), Int(each.from), Int(each.to))))
}

test "sweeps go back and forth, and pass over empty rows" {
  job = plan(shop_machine, runs_of(["111", "...", "111"], top: 10, left: 45)).job
  expect paths(job) == [[(10_500, 30_000, 63_000), (12_500, 63_000, 30_000)]]

  // 30 mm from home and back, two sweeps of 33 mm, and a step of 2 mm.
  expect job.time(shop_machine) == 2 * 200_000 + 2 * 210_000 + 51_640
}

test "no artwork takes no time" {
  machine = Machine { ..shop_machine, settle: each(0, 60_000) }
  job = plan(machine, []).job
  expect job.passes.is_empty() and job.time(machine) == 0
}

test "artwork that fills the usable bed takes the head to both sides" {
  job = plan(shop_machine, [Run { row: 399, left: 15, right: 585, power: 1 }]).job
  expect paths(job) == [[(399_500, 0, 600_000)]]
}

// In a delay of 0.2 s, the head goes 15 mm as it speeds up, and 30 mm more at full speed.
test "a slow beam needs only the room that the head covers during its delay" {
  slow_beam = Machine { ..shop_machine, delay: 200_000 }
  runs = [Run { row: 0, left: 45, right: 555, power: 1 }]
  job = plan(slow_beam, runs).job
  expect paths(job) == [[(500, 0, 600_000)]]
  expect simulator.burn(slow_beam, job) == runs
}

test "artwork with no room is refused" {
  (top, left, message) = each(
    (-1, 20, "the artwork from x = 20 to 22 at y = -1 goes off the bed"),
    (400, 20, "the artwork from x = 20 to 22 at y = 400 goes off the bed"),
    (0, 599, "the artwork from x = 599 to 601 at y = 0 goes off the bed"),
    (
      0,
      14,
      "the artwork from x = 14 to 16 at y = 0 is too near the side of the bed: a sweep needs 15 mm of run-up at each end. Move it in, or lower the speed",
    ),
  )

  _ = plan(shop_machine, runs_of(["11"], top, left)) catch e {
    expect e.message == message
    return
  }

  panic("it was accepted")
}

fn plan_text(text: Str) -> Job { plan(shop_machine, runs_in(text)).job }

fn pulses_by_pass(job: Job) -> List<Int> {
  job.passes.map(pass => pass.sweeps.sum(each => each.pulses.size)).sorted()
}

// Another sweep costs as much as 71 mm of travel does.
test "tall islands are separated if the gap costs more than the extra run-ups" {
  expect pulses_by_pass(plan_text("rect 9 20 0 10 200\nrect 9 100 0 10 200")) == [400]
  expect pulses_by_pass(plan_text("rect 9 20 0 10 200\nrect 9 102 0 10 200")) == [200, 200]
}

// Without waits, these bars take 25.6 s apart and 57.4 s together.
test "islands are separated only if that saves more than the extra wait" {
  runs = runs_in("rect 60 5 0 2 6\nrect 40 93 0 2 6")
  (settle, pass_count, milliseconds) =
    each((300, 2, 26_200), (31_799, 2, 89_198), (31_800, 1, 89_200), (60_000, 1, 117_400))

  machine = Machine { ..slow_machine, settle }
  job = plan(machine, runs).job
  expect job.passes.size == pass_count and job.time(machine) == 1000 * milliseconds
  expect job.one_pass_time == 1000 * (57_400 + settle)
}

test "distant islands stay together if separating them saves nothing" {
  // They share no rows, or a frame takes the head across them anyway.
  expect plan_text("rect 9 20 0 10 50\nrect 9 500 100 10 50").passes.size == 1
  frame = "rect 9 20 0 500 100\nrect 0 22 2 496 96\n"
  expect plan_text(frame + "rect 9 30 10 10 80\nrect 9 500 10 10 80").passes.size == 1
}

test "close islands share a pass, and distant ones get their own" {
  text = "rect 9 20 0 10 50\nrect 9 40 0 10 50\nrect 9 300 0 10 60\nrect 9 550 0 10 70"
  expect pulses_by_pass(plan_text(text)) == [60, 70, 100]
}

test "islands on alternate rows are separated, to save crossing between them" {
  var text = ""
  for i in 0..10 {
    text.add("rect 9 20 {2 * i} 5 1\nrect 9 500 {2 * i + 1} 5 1\n")
  }

  expect pulses_by_pass(plan_text(text)) == [10, 10]
}

// The four ways to sweep every row from end to end.
fn plain_passes(runs: [Run]) -> List<Pass> {
  var passes = List<Pass>()
  for rows in [runs.chunks_by(run => run.row), runs.chunks_by(run => run.row).reversed()] {
    for phase in 0..2 {
      sweeps = List.filled_by(rows.size, i => {
        sweep.sweep_row(
          nimble_machine,
          rows[i],
          if i % 2 == phase { :rightward } else { :leftward },
        )
      })

      passes.push(Pass { sweeps })
    }
  }

  passes
}

// This counts the waits itself, and leaves only the sweeps and moves to `Job.time`.
fn time_of(passes: [Pass], settle: Settle = 0) -> Int {
  wait_count = passes.sum(pass => waited_for(nimble_machine, pass.sweeps).size)
  Job { passes, one_pass_time: 0 }.time(nimble_machine) + wait_count * settle * 1000
}

fn burned_by(passes: [Pass]) -> List<Run> {
  simulator.burn(nimble_machine, Job { passes, one_pass_time: 0 })
}

// The unbroken lines of dots that a pass burns, all at one power.
fn stretches_in(pass: Pass) -> List<Run> { at_one_power(burned_by([pass])) }

fn at_one_power(runs: [Run]) -> List<Run> {
  var joined = List<Run>()
  for run in runs { raster.add_run(edit joined, Run { ..run, power: 1 }) }

  joined
}

// The seams between the stretches of two passes.
fn seams_of(first: [Run], second: [Run]) -> List<Seam> {
  var found = List<Seam>()
  for a in first {
    for b in second {
      seam = Seam { row: max(a.row, b.row), from: max(a.left, b.left), to: min(a.right, b.right) }
      if (a.row - b.row).abs() == 1 and seam.from <= seam.to { found.push(seam) }
    }
  }

  found
}

// The planner's claims are about the rows that it notes for each group. This uses the real sweeps.
fn expect_every_separation_to_pay(job: Job, settle: Settle, seconds: Int = 0) {
  time = job.time(nimble_with(settle))
  expect time == time_of(job.passes, settle)

  stretches = job.passes.map(pass => stretches_in(pass))
  for late in 0..job.passes.size {
    for early in 0..late {
      loss = 1_000_000 * seconds * seams_of(stretches[early], stretches[late]).size
      for joined in plain_passes(burned_by([job.passes[early], job.passes[late]])) {
        for (kept, dropped) in [(early, late), (late, early)] {
          var changed = copy job.passes
          changed[kept] = joined
          changed.remove(dropped)
          expect time_of(changed, settle) > time + loss
        }
      }
    }
  }
}

fn expect_good_plan(runs: [Run], settle: Settle = 0) -> Job {
  machine = nimble_with(settle)
  job = plan(machine, runs).job
  expect simulator.burn(machine, job) == runs

  // With no runs there's no pass to wait for.
  one_pass_times =
    plain_passes(runs).map(pass => time_of(if runs.is_empty() { [] } else { [pass] }, settle))
  expect one_pass_times.min() == job.one_pass_time
  if job.passes.size > 1 {
    expect job.time(machine) < job.one_pass_time
  } else {
    expect job.time(machine) == job.one_pass_time
  }

  expect_every_separation_to_pay(job, settle)

  // No island is cut up.
  expect job.passes.sum(pass => islands.find(burned_by([pass]), 0).all.size)
    == islands.find(runs, 0).all.size
  job
}

test "a drawing is burned exactly, and separated only if that's quicker" (drawing: Drawing) {
  _ = expect_good_plan(runs_of_drawing(drawing))
}

test "with any wait, a drawing is burned exactly and separated only if that's quicker" (
  drawing: Drawing,
  settle: Settle,
) {
  _ = expect_good_plan(runs_of_drawing(drawing), settle)
}

const crowded = Spread { count: 30, has_fewer: true, area: (100, 40), largest: (8, 15) }

// So far down the bed that its passes have jumps.
const tall = Spread { ..crowded, count: 25, area: (100, 200) }

// Thin bars, so far apart that most of them are worth a pass.
const wide = Spread { count: 70, area: (590, 20), largest: (3, 30) }

test "a scatter of many islands is burned exactly, and each separation pays" (seed: u32) {
  _ = expect_good_plan(scatter(seed, crowded))
}

test "with waits, a scatter's separations still pay, and there are often fewer" {
  var fewer = 0
  for seed in 0..60 {
    runs = scatter(u64(seed), crowded)
    count = expect_good_plan(runs, [100, 700, 2500][seed % 3]).passes.size
    if 1 < count < plan(nimble_machine, runs).job.passes.size { fewer += 1 }
  }

  expect fewer >= 10
}

test "a scatter whose passes have jumps is burned exactly, and each separation pays" (
  seed: u32,
  wait: Level,
) {
  _ = expect_good_plan(scatter(seed, tall), [1, 700, 4000, 60_000][wait])
}

test "in a job of many passes, those far apart in the order pay for their separation too" {
  set_time_limit(120s)
  expect expect_good_plan(scatter(each(23, 16), wide)).passes.size > 33
}

test "each separation pays in any wide scatter of thin bars" (seed: u32) {
  set_time_limit(120s)
  _ = expect_good_plan(scatter(seed, wide))
}

// A row of marks of one size, evenly spaced.
fn marks(count: Int, pitch: Int, height: Int) -> List<List<Run>> {
  List.filled_by(count, i => runs_of(List.filled(height, "1"[..]), top: 5, left: 10 + pitch * i))
}

fn planned_time(row: [List<Run>]) -> Int {
  expect_good_plan(row.flat_map(runs => runs).sorted_by(run => (run.row, run.left)))
    .time(nimble_machine)
}

// One pass over them would take 96 s.
test "a row of marks is separated, though no one cut would pay" {
  expect planned_time(marks(20, 25, 10)) < 35_000_000
}

// A pass for every mark would lose more in waits than it saves, and no one cut would pay.
test "with a wait, a row of clusters is separated a cluster at a time" {
  row = "1..1..1".pad_end(29, '.').repeat(20)
  runs = runs_of(List.filled(10, row[..]), top: 5, left: 10)
  expect expect_good_plan(runs, each(1000, 2000)).passes.size == 20
}

// The search doesn't promise the best plan, so this uses fixed layouts, to notice if it gets worse.
test "no row of marks takes much longer than engraving each in turn" {
  row = marks(each(3, 8, 21, 36), each(2, 5, 16), each(1, 2, 3, 6, 15))
  in_turn = time_of(row.map(runs => plain_passes(runs)[0]))
  expect planned_time(row) <= in_turn * 105 / 100
}

// Tries the rules of `--split` on what the simulator burns in each pass.
fn expect_good_split(art: Artwork, seconds: SeamPrice, settle: Settle = 0) -> Job {
  machine = nimble_with(settle)
  runs = rasterized(art.shapes)
  unsplit = plan(machine, runs)
  job = split_up(machine, runs, unsplit, art.protected, seconds)
  expect simulator.burn(machine, job) == runs

  sweeps = job.passes.flat_map(pass => pass.sweeps)
  expect sweeps.sum(each => stretches_in(Pass { sweeps: [each] }).size) == at_one_power(runs).size

  stretches = job.passes.map(pass => stretches_in(pass))
  var real = List<Seam>()
  for late, own in stretches {
    for other in stretches[..late] { real.append(seams_of(own, other)) }
  }

  real.sort_by(seam => (seam.row, seam.from))
  expect job.split == Split { seams: real, unsplit_time: time_of(unsplit.job.passes, settle) }
  expect job.passes == unsplit.job.passes
    or time_of(unsplit.job.passes, settle) - time_of(job.passes, settle)
      > 1_000_000 * seconds * real.size
  expect_every_separation_to_pay(job, settle, seconds)
  for area in art.protected { expect_to_be_whole(area, stretches) }

  job
}

fn expect_to_be_whole(area: Area, stretches: [List<Run>]) {
  rectangle = [Shape { power: 1, outline: :rectangle(area.corner, area.width, area.height) }]
  var pass_at = Map<(Int, Int), Int>()
  for pass, own in stretches {
    for run in own {
      for x in run.left..run.right {
        if wanted_power(rectangle, 1000, run.row, x) > 0 { pass_at[(x, run.row)] = pass }
      }
    }
  }

  for (x, y), pass in pass_at {
    for near in [(x + 1, y), (x - 1, y + 1), (x, y + 1), (x + 1, y + 1)] {
      if pass_at.get(near) is some(other) { expect other == pass }
    }
  }
}

test "a drawing is split only as the rules allow" (drawing: Drawing, is_free: Bool) {
  _ = expect_good_split(Artwork { shapes: shapes_of(drawing, 2000, 30_000) }, Int(not is_free))
}

// Frames, rings and bars that cross each other, with some protected areas.
fn tangle(seed: u32) -> Artwork {
  var rng = random.new(seed), text = ""
  for _ in 0..1 + rng.below(8) {
    (x, y, power) = (20 + rng.below(80), 15 + rng.below(20), 1 + rng.below(3))
    (width, height, radius) = (3 + rng.below(90), 3 + rng.below(25), 3 + rng.below(12))
    text.add(match rng.below(5) {
      0 =>
        "rect {power} {x} {y} {width} {height}\nrect 0 {x + 1} {y + 1} {width - 2} {height - 2}\n"
      1 => "circle {power} {x} {y} {radius}\ncircle 0 {x} {y} {radius - 1}\n"
      2 => "rect {power} {x} {y} {width} 1\nrect 9 {x + width} {y + 1} 1 {height}\n"
      3 => "rect {power} {x} {y} 2 {height}\n"
      else => "whole {x - 20}.5 {y - 5}.5 {width} {height}\n"
    })
  }

  artwork.parse(text) catch _ { panic("it's well formed") }
}

test "a tangle of hollow shapes is split only as the rules allow" (seed: u32, price: Level) {
  set_time_limit(120s)
  _ = expect_good_split(tangle(seed), [0, 1, 3, 10][price])
}

test "with waits, a tangle is split only as the rules allow" (
  seed: u32,
  price: Level,
  wait: Level,
) {
  set_time_limit(120s)
  _ = expect_good_split(tangle(seed), [0, 1, 3, 10][price], [1, 700, 4000, 20_000][wait])
}

test "the tests' tangles often get seams, and protected areas often move them" {
  var with_seams = 0, moved = 0
  for seed in 0..60 {
    art = tangle(u32(seed))
    job = expect_good_split(art, 1)
    if job.split is some(made) and made.seams.size > 0 { with_seams += 1 }
    if expect_good_split(Artwork { shapes: art.shapes }, 1).split != job.split { moved += 1 }
  }

  expect with_seams >= 20 and moved >= 5
}

test "a frame with protected corners gets its seams just outside them" {
  corners = "whole 0 0 30 15\nwhole 0 35 30 15\nwhole 90 0 30 15\nwhole 90 35 30 15\n"
  job = expect_good_split(artwork.parse("rect 9 10 5 100 40\nrect 0 12 7 96 36\n" + corners), 1)
  expect job.split is some(made) and made.seams.map(seam => Int(seam.row)) == [15, 35]
}

// Without waits, a seam at the top of this arch's right leg saves 32 s.
test "a seam has to save its price after the extra wait" {
  art = artwork.parse("rect 60 5 0 90 1\nrect 60 5 1 2 5\nrect 60 93 1 2 5\nwhole 0 0 50 12")
  runs = rasterized(art.shapes)
  (settle, seconds, pass_count) = each((1999, 30, 2), (2000, 30, 1), (31_999, 0, 2), (32_000, 0, 1))
  machine = Machine { ..slow_machine, settle }
  expect split_up(machine, runs, plan(machine, runs), art.protected, seconds).passes.size
    == pass_count
}

// Without waits, a seam at the top of the arch's right leg saves 32 s. It leaves that leg in a pass
// of its own, and the mark below is a jump from either.
test "the waits after jumps count on both sides of a seam's saving" {
  art = artwork.parse(
    "rect 60 5 0 90 1\nrect 60 5 1 2 5\nrect 60 93 1 2 5\nrect 60 5 30 2 2\nwhole 0 0 50 12"
  )

  runs = rasterized(art.shapes)
  machine = Machine { ..slow_machine, settle: 2000 }
  unsplit = plan(machine, runs)
  job = split_up(machine, runs, unsplit, art.protected, 1)
  expect unsplit.job.time(machine) == unsplit.job.time(slow_machine) + 2 * 2_000_000
  expect job.time(machine) == job.time(slow_machine) + 3 * 2_000_000
  expect job.split?.unsplit_time == unsplit.job.time(machine)
}

// Rectangles of this size, as in "1 2", for as far as they fit before x = 580.
fn row_of(size: Str, left: Int, y: Int, pitch: Int) -> Text {
  width = size.words().get(0)?.to_int() else panic("it's well formed")
  List
    .filled_by((580 - width - left) / pitch + 1, i => "rect 60 {left + pitch * i} {y} {size}\n")
    .join("")
}

fn time_for(machine: Machine, text: Str) -> Int {
  plan(machine, runs_in(text, machine.dot)).job.time(machine)
}

test "a dashed line doesn't slow the marks below it" {
  machine = fine_machine(100, 5000)
  expect time_for(machine, row_of("1 2", 20, 20, 28) + row_of("38 0.2", 20, 10, 40)) <= 46_600_000
}

fn expect_no_slower_than_in_turn(machine: Machine, jobs: [Text]) {
  expect time_for(machine, jobs.join("")) <= jobs.sum(text => time_for(machine, text))
}

// The rows are in any order down the bed.
test "rows of marks and dashes take no longer than their jobs in turn" (seed: u32) {
  set_time_limit(120s)
  var rng = random.new(seed), jobs = List<Text>(), y = rng.below(30)
  (speed, acceleration) = [(100, 5000), (50, 1000), (300, 3000)][rng.below(3)]
  machine = Machine { ..fine_machine(speed, acceleration), settle: [0, 0, 300][rng.below(3)] }
  for _ in 0..2 + rng.below(2) {
    is_dashes = rng.below(2) == 0
    width = 1 + rng.below(if is_dashes { 60 } else { 4 })
    height = if is_dashes { "0.{1 + rng.below(4)}" } else { "{1 + rng.below(3)}" }
    pitch = width + 2 + rng.below(if is_dashes { 12 } else { 60 })
    jobs.push(row_of("{width} {height}", 20 + rng.below(40), y, pitch))
    y += 4 + rng.below([1, 10, 150][rng.below(3)])
  }

  expect_no_slower_than_in_turn(machine, jobs)
}

test "a block of marks and a dashed line take no longer than their jobs in turn" {
  block = List.filled_by(5, i => row_of("1 2", 20, 20 + 4 * i, 28)).join("")
  dashes = row_of("38 0.2", 20, each(10, 50), 40)
  expect_no_slower_than_in_turn(fine_machine(100, 5000), [block, dashes])
}

test "marks and dashes with a tall bar or a stipple take no longer than their jobs in turn" {
  stipple = List.filled_by(20, i => row_of("1 0.2", 20, 100 + i, 2)).join("")
  expect_no_slower_than_in_turn(fine_machine(100, 5000), [
    row_of("1 2", 20, 20, 28),
    row_of("38 0.2", 20, 10, 40),
    each("rect 60 590 0 1 40\n", stipple),
  ])
}

test "with --split, marks, dashes and a frame take no longer than their jobs in turn" {
  machine = fine_machine(100, 5000)
  jobs: List<Text> = [
    row_of("1 2", 20, 20, 28),
    row_of("38 0.2", 20, 10, 40),
    "rect 70 30 40 540 30\nrect 0 31 41 538 28\n",
  ]

  times = (jobs + [jobs.join("")]).map(text => {
    runs = runs_in(text, machine.dot)
    split_up(machine, runs, plan(machine, runs), [], 10).time(machine)
  })

  expect times[3] <= times[..3].sum()
}
