// These tests run the real main on a simulated computer. Those of saving are in saving.tests.
import sim
import tasks
import server/scenarios { CommandResult, read_file, run_command, write_file }
import ./fields { millimeters }
import ./helpers { Drawing, runs_of, shapes_of, shop_machine, wanted_power }

// By default it's the machine of README.md, but with 1 mm dots, to keep the numbers easy.
fn machine_file(
  bed: Str = "600 400",
  dot: Str = "1",
  speed: Int = 300,
  acceleration: Int = 3000,
  delay: Int = 250,
) -> Text {
  "bed {bed}\ndot {dot}\nspeed {speed}\nacceleration {acceleration}\ndelay {delay}\n"
}

const coarse_machine = machine_file()
const fine_machine = machine_file(dot: "0.1")

// These take 0.1 s and 0.5 mm to reach full speed. The tall one has room for jumps.
const slow_small_machine = machine_file(bed: "100 12", speed: 10, acceleration: 100, delay: 1000)
const slow_tall_machine = machine_file(bed: "100 40", speed: 10, acceleration: 100, delay: 1000)

const square = "rect 60 5 0 2 2\n"
const two_rows = "rect 60 45 10 3 3\nrect 0 45 11 3 1\n"
const two_bars = "rect 60 5 0 2 6\nrect 40 93 0 2 6\n"
const far_blocks = "rect 50 15 0 30 100\nrect 50 555 0 30 100\n"
const covered_and_whole = "rect 30 5 0 1 1  # only covered\nwhole 20 0 0.2 0.2\nrect 60 5 0 2 2\n"
const thin_shapes = "rect 0 5.6 0 0.8 2\ncircle 90 20 5 0.7\npolygon 90 30 3.6 60 3.6 60 4.4\n"
const arch = "rect 60 5 0 90 1\nrect 60 5 1 2 5\nrect 60 93 1 2 5\n"

// It leaves only the top of the right leg for a seam.
const protected_arch = "whole 0 0 50 12\n{arch}whole 50 1 50 11\n"

const legend = """
  # sweep Y FROM TO   in mm
  # run ON OFF POWER  in microseconds from the start of the sweep, and in percent
  # time SECONDS      the estimate for the whole job

  """

const legend_with_wait = """
  # sweep Y FROM TO   in mm
  # run ON OFF POWER  in microseconds from the start of the sweep, and in percent
  # wait SECONDS      stand still at the start of the next sweep
  # time SECONDS      the estimate for the whole job

  """

const two_rows_listing = legend + """
  pass 1
  sweep 10.500 30.000 63.000
    run 99750.000 109750.000 60
  sweep 12.500 63.000 30.000
    run 99750.000 109750.000 60
  time 0.871640

  """

const two_rows_summary = "2 sweeps in 1 pass, about 0.9 s\n"
const too_thin = "warning: this shape is too thin to hold a dot"

// Runs a scene in which the file m is the machine, and the file a is the artwork.
fn with_files(engraver: Text, art: Text, scene: fn()) {
  scenarios.run(main, autostart: false, files: [("m", engraver), ("a", art)], scene)
}

fn refusal(exit_code: u8, message: Str) -> CommandResult {
  CommandResult { exit_code, stderr: "sweeps: {message}\n" }
}

// A plain job

// The listing of a job with one pass and no waits.
fn one_pass(sweeps: Str, seconds: Str) -> Text { "{legend}pass 1\n{sweeps}\ntime {seconds}\n" }

test "prints the sweeps, or saves them" with scenarios {
  with_files(coarse_machine, two_rows, () => {
    expect run_command("m a")
      == CommandResult { stdout: two_rows_listing, stderr: two_rows_summary }
    expect run_command("m a -o job") == CommandResult { stderr: two_rows_summary }
    expect read_file("job") == two_rows_listing
  })
}

test "draws the burn if asked" with scenarios {
  with_files(coarse_machine, two_rows, () => {
    expect run_command("m a -p burn.svg").stdout == two_rows_listing
    expect read_file("burn.svg") is some(svg) and svg.contains("'M45 10H48v1H45zM45 12H48v1H45z'")
  })
}

test "artwork may have every kind of shape, or none" with scenarios {
  art = "circle 40 30 5 4\npolygon 80 20 0 28 2.5 22 9\nrect 100 200 0 5 2\n"
  with_files(coarse_machine, art, () => {
    expect run_command("m a -p burn.svg").exit_code == 0
    write_file("a", "")
    expect run_command("m a").stderr == "0 sweeps in 0 passes, about 0.0 s\n"
  })
}

test "a later shape covers or erases an earlier one, however the lines end" with scenarios {
  art = "circle 40 7.5 2.5 2\r\nrect 90 7 1 3 1  # covers\rrect 0 7 2 1 1\nrect 40 6 5 3 1\n"
  with_files(slow_small_machine, art, () => {
    sweeps = """
      sweep 0.500 6.500 8.500
        run 99000.000 199000.000 40
      sweep 1.500 10.500 5.500
        run 99000.000 399000.000 90
        run 399000.000 499000.000 40
      sweep 2.500 4.500 10.500
        run 99000.000 299000.000 40
        run 399000.000 599000.000 40
      sweep 3.500 9.500 5.500
        run 99000.000 399000.000 40
      sweep 4.500 6.500 8.500
        run 99000.000 199000.000 40
      sweep 5.500 9.500 5.500
        run 99000.000 399000.000 40
      """

    expect run_command("m a") == CommandResult {
      stdout: one_pass(sweeps, "5.400000"),
      stderr: "6 sweeps in 1 pass, about 5.4 s\n",
    }
  })
}

test "a polygon that crosses itself is filled by the even-odd rule" with scenarios {
  with_files(slow_small_machine, "polygon 70 5 0 11 0 11 4 7 4 7 1 9 1 9 2 5 2\n", () => {
    sweeps = """
      sweep 0.500 4.500 11.500
        run 99000.000 699000.000 70
      sweep 1.500 11.500 4.500
        run 99000.000 299000.000 70
        run 499000.000 699000.000 70
      sweep 2.500 6.500 11.500
        run 99000.000 499000.000 70
      sweep 3.500 11.500 6.500
        run 99000.000 499000.000 70
      """

    expect run_command("m a") == CommandResult {
      stdout: one_pass(sweeps, "4.800000"),
      stderr: "4 sweeps in 1 pass, about 4.8 s\n",
    }
  })
}

test "a slow beam is switched on as its sweep starts, with the same room at both ends"
    with scenarios {
  with_files(machine_file(bed: "100 12", delay: 200_000), "rect 55 45 0 2 2\n", () => {
    sweeps = """
      sweep 0.500 0.000 92.000
        run 0.000 6666.666 55
      sweep 1.500 92.000 0.000
        run 0.000 6666.666 55
      """

    expect run_command("m a") == CommandResult {
      stdout: one_pass(sweeps, "0.920391"),
      stderr: "2 sweeps in 1 pass, about 0.9 s\n",
    }
  })
}

test "says what separating the islands saves" with scenarios {
  with_files(coarse_machine, far_blocks, () => {
    expect run_command("m a").stderr
      == "200 sweeps in 2 passes, about 1 min 11 s (3 min 34 s in one pass)\n"
  })
}

test "marks below a dashed line are planned by bands, with a split frame or without"
    with scenarios {
  marks = List.filled_by(20, i => "rect 60 {20 + 28 * i} 20 1 2\n").join("")
  dashes = List.filled_by(14, i => "rect 60 {20 + 40 * i} 10 38 0.2\n").join("")
  with_files(machine_file(dot: "0.1", speed: 100, acceleration: 5000), marks + dashes, () => {
    expect run_command("m a -o job").stderr.ends_with(", about 46.1 s (1 min 59 s in one pass)\n")
    write_file("a", "{marks}{dashes}rect 70 30 40 540 30\nrect 0 31 41 538 28\n")
    expect run_command("m a --split 10 -o job").stderr
      .ends_with(" with 2 seams, about 3 min 9 s (28 min 1 s without --split)\n")
  })
}

// Jobs that are refused

test "a refused job says why, and writes nothing" with scenarios {
  with_files(coarse_machine, two_rows, () => {
    expect run_command("a m -o job")
      == refusal(1, "a:1: expected bed, dot, speed, acceleration, delay or settle, not `rect`")
    write_file("empty", "")
    expect run_command("empty a -o job")
      == refusal(1, "empty: a line `bed WIDTH HEIGHT` is missing")
    write_file("low", "rect 50 20 399 2 2")
    expect run_command("m low -o job")
      == refusal(1, "low: the artwork from x = 20 to 22 at y = 400 goes off the bed")
    expect run_command("m x -o job") == refusal(2, "x: no such file or folder")
    expect read_file("job") is none
  })
}

test "artwork is refused if one dot is within the run-up, or below the bed" with scenarios {
  (engraver, shape, message) = each(
    (
      fine_machine,
      "rect 60 14.9 10 20 10\n",
      "from x = 14.9 to 34.9 at y = 10 is too near the side of the bed: a sweep needs 15 mm of run-up at each end. Move it in, or lower the speed",
    ),
    (
      machine_file(dot: "0.08"),
      "rect 60 15 10 20 10\n",
      "from x = 14.96 to 34.96 at y = 10 is too near the side of the bed: a sweep needs 15 mm of run-up at each end. Move it in, or lower the speed",
    ),
    (slow_small_machine, "rect 60 5 11 2 2\n", "from x = 5 to 7 at y = 12 goes off the bed"),
  )

  with_files(engraver, shape, () => {
    expect run_command("m a") == refusal(1, "a: the artwork {message}")
  })
}

// Exits with 102 if the tool needs more than a megabyte.
fn main_in_little_memory() -> u8 {
  tasks.isolated(limits: tasks.Limits { memory: 1 << 20 }, () => main()) catch _ { 102 }
}

// The bed has 100 rows.
fn expect_cheap_refusal(shapes: Str) {
  scenarios.run(main_in_little_memory, autostart: false, () => {
    write_file("m", machine_file(bed: "40 10", dot: "0.1", speed: 30))
    write_file("a", shapes)
    result = run_command("m a")
    expect result.exit_code == 1 and result.stderr.ends_with(" goes off the bed\n")
  })
}

test "a stripe that runs 10 m past the bed is refused in little memory" with scenarios {
  expect_cheap_refusal("rect 9 20 0 1 10000")
}

// Each of these has 100,000 runs or more.
test "any kind of shape, far past any side, is refused in little memory" with scenarios {
  (x, y) = (each(-10_000, 16, 50), each(-10_000, -5000, 0))
  expect_cheap_refusal(
    each(
      "rect 9 {x} {y} 1 10000",
      "circle 9 {x} {y} 10000",
      "polygon 9 {x} {y} {x + 1} 10000 {x + 9} 10000",
      List.filled_by(1000, i => "rect 9 {x + 4 * i} 0 1 10").join("\n"),
    )
  )
}

// Stands in for a planner with a bug: its job is sound, but burns a dot at the wrong power. A panic
// would end the test unless it's isolated.
fn main_with_wrong_plan() -> u8 {
  options = cli.read<Options>("sweeps") catch e { return cli.report(e) }
  planned = job.plan(shop_machine, runs_of(["112"], left: 45)).job catch _ { return 1 }
  wanted = runs_of(["111"], left: 45)
  tasks.isolated(() => try_and_write(options, shop_machine, planned, wanted)) catch e {
    return if e is tasks.StopReport(_) { 101 } else { 3 }
  }

  0
}

test "a job that doesn't burn the artwork is never written" with scenarios {
  sim.allow_panics(1)
  scenarios.run(main_with_wrong_plan, autostart: false, () => {
    result = run_command(each("m a", "m a -o job -p burn.svg"))
    expect result.exit_code == 101 and result.stdout == ""
    expect read_file("job") is none and read_file("burn.svg") is none
  })
}

// The warning of thin shapes

test "a thin line gets a warning, before the summary" with scenarios {
  with_files(fine_machine, "rect 50 100.06 200 0.08 50\n", () => {
    result = run_command("m a")
    expect result.stderr == "sweeps: a:1: {too_thin}\n0 sweeps in 0 passes, about 0.0 s\n"
    expect result.exit_code == 0 and result.stdout.ends_with("job\ntime 0.000000\n")
  })
}

test "the warning names the first thin shape and counts the others" with scenarios {
  with_files(slow_small_machine, covered_and_whole, () => {
    plain = run_command("m a")
    expect plain.stderr == "2 sweeps in 1 pass, about 2.1 s\n"
    write_file("a", covered_and_whole + thin_shapes)
    expect run_command("m a")
      == CommandResult { ..plain, stderr: "sweeps: a:4: {too_thin} (and 2 more)\n{plain.stderr}" }
    write_file("a", "# specks\r\n\r{covered_and_whole}" + "circle 90 20 5 0.7\n".repeat(1235))
    expect run_command("m a --split 1").stderr.lines()[0]
      == "sweeps: a:6: {too_thin} (and 1,234 more)"
  })
}

test "a run that fails has no warning" with scenarios {
  with_files(slow_small_machine, thin_shapes, () => {
    expect run_command("m a -o missing/job") == refusal(3, "missing/job: no such file or folder")
    write_file("a", "{thin_shapes}rect 50 20 11 2 2")
    expect run_command("m a")
      == refusal(1, "a: the artwork from x = 20 to 22 at y = 12 goes off the bed")
  })
}

fn line_for(shape: Shape) -> Text {
  words = match shape.outline {
    :rectangle(corner, width, height) =>
      "rect {shape.power} {place(corner)} {millimeters(width)} {millimeters(height)}"
    :circle(center, radius) => "circle {shape.power} {place(center)} {millimeters(radius)}"
    :polygon(corners) => "polygon {shape.power} {corners.map(corner => place(corner)).join(" ")}"
  }

  "{words}\n"
}

fn place(point: artwork.Point) -> Text { "{millimeters(point.x)} {millimeters(point.y)}" }

// Asks about each dot within 9 mm of the top left corner.
fn holds_a_dot(shape: Shape) -> Bool {
  for row in 0..9 {
    for column in 0..9 {
      if wanted_power([Shape { ..shape, power: 1 }], 1000, row, column) > 0 { return true }
    }
  }

  false
}

// These shapes are from an eighth of a dot to three dots across.
test "there's a warning exactly when a shape holds no dot" (drawing: Drawing) with scenarios {
  shapes = shapes_of(drawing, 125, 3000)
  var thin_lines = List<Int>()
  for at, shape in shapes {
    if not holds_a_dot(shape) { thin_lines.push(2 * at + 2) }
  }

  art = shapes.map(shape => "whole 1 1 0.1 0.1\n" + line_for(shape)).join("")
  with_files(slow_small_machine, art, () => {
    result = run_command("m a")
    lines = result.stderr.lines()
    expect result.exit_code == 0 and lines.size == 1 + min(thin_lines.size, 1)
    if thin_lines.first() is some(first) {
      others = if thin_lines.size > 1 { " (and {thin_lines.size - 1} more)" } else { "" }
      expect lines[0] == "sweeps: a:{first}: {too_thin}{others}"
    }
  })
}

// Waits

test "a mistake in settle is reported with its file and line" with scenarios {
  (lines, message) = each(
    ("settle 60001\n", "m:6: settle has to be a whole number from 0 to 60000, not `60001`"),
    ("settle 0\nsettle 0\n", "m:7: settle is given twice"),
    ("setle 500\n", "m:6: expected bed, dot, speed, acceleration, delay or settle, not `setle`"),
  )

  with_files("{slow_small_machine}{lines}", square, () => {
    expect run_command("m a") == refusal(1, message)
  })
}

test "settle 0 is the same as no line, and the picture shows no waits" with scenarios {
  with_files(slow_small_machine, two_bars, () => {
    plain = run_command("m a -p plain.svg")
    expect plain.stderr == "12 sweeps in 2 passes, about 25.6 s (57.4 s in one pass)\n"
    expect plain.stdout.ends_with("time 25.600000\n") and not plain.stdout.contains("wait")
    write_file("m", "{slow_small_machine}settle 0\n")
    expect run_command("m a -p zero.svg") == plain
    write_file("m", "{slow_small_machine}settle 300\n")
    expect run_command("m a -p waits.svg").exit_code == 0
    expect read_file("plain.svg") is some(svg)
      and read_file("zero.svg") == svg
      and read_file("waits.svg") == svg
  })
}

test "a job with no passes has no waits" with scenarios {
  with_files("{slow_small_machine}settle 60000\n", "# nothing yet\n", () => {
    expect run_command("m a") == CommandResult {
      stdout: "{legend_with_wait}time 0.000000\n",
      stderr: "0 sweeps in 0 passes, about 0.0 s\n",
    }
  })
}

test "the head waits before the first pass, and its runs count from after the wait" with scenarios {
  with_files("{slow_small_machine}settle 1500\n", square, () => {
    sweeps = """
      pass 1
      wait 1.500
      sweep 0.500 4.500 7.500
        run 99000.000 299000.000 60
      sweep 1.500 7.500 4.500
        run 99000.000 299000.000 60
      time 3.600000

      """

    expect run_command("m a") == CommandResult {
      stdout: "{legend_with_wait}{sweeps}",
      stderr: "2 sweeps in 1 pass, about 3.6 s\n",
    }
  })
}

// The six sweeps over one of those bars.
fn bar_sweeps(left: Str, right: Str, power: Int) -> Text {
  List
    .filled_by(6, row => {
      (from, to) = if row % 2 == 0 { (left, right) } else { (right, left) }
      "sweep {row}.500 {from} {to}\n  run 99000.000 299000.000 {power}\n"
    })
    .join("")
}

test "the head waits before each pass, and both of the summary's times count it" with scenarios {
  with_files("settle 300  # it hardly shakes\n{slow_small_machine}", two_bars, () => {
    first = "pass 1\nwait 0.300\n" + bar_sweeps("4.500", "7.500", 60)
    second = "pass 2\nwait 0.300\n" + bar_sweeps("92.500", "95.500", 40)
    expect run_command("m a") == CommandResult {
      stdout: "{legend_with_wait}{first}{second}time 26.200000\n",
      stderr: "12 sweeps in 2 passes, about 26.2 s (57.7 s in one pass)\n",
    }
  })
}

test "the head waits after it crosses the bed within a pass" with scenarios {
  with_files("{fine_machine}settle 1500\n", "rect 60 20 5 20 10\nrect 60 560 385 20 10\n", () => {
    result = run_command("m a")
    expect result.stdout.contains(" 60\nwait 1.500\nsweep 385.050 ")
    expect result.stderr == "200 sweeps in 1 pass, about 1 min 3 s\n"
  })
}

test "rows that are 11 mm apart have a wait between them, and 10 mm don't" with scenarios {
  art = "rect 60 5 0 2 2\nrect 60 5 12 2 2\nrect 60 5 25 2 2\n"
  with_files("{slow_tall_machine}settle 1500\n", art, () => {
    sweeps = """
      pass 1
      wait 1.500
      sweep 0.500 4.500 7.500
        run 99000.000 299000.000 60
      sweep 1.500 7.500 4.500
        run 99000.000 299000.000 60
      sweep 12.500 4.500 7.500
        run 99000.000 299000.000 60
      sweep 13.500 7.500 4.500
        run 99000.000 299000.000 60
      wait 1.500
      sweep 25.500 4.500 7.500
        run 99000.000 299000.000 60
      sweep 26.500 7.500 4.500
        run 99000.000 299000.000 60
      time 11.800000

      """

    expect run_command("m a") == CommandResult {
      stdout: "{legend_with_wait}{sweeps}",
      stderr: "6 sweeps in 1 pass, about 11.8 s\n",
    }

    write_file("m", slow_tall_machine)
    plain = run_command("m a").stdout
    expect plain.ends_with("time 8.800000\n") and not plain.contains("wait")
  })
}

test "a separation is judged with the waits after jumps" with scenarios {
  art = "rect 60 5 0 2 2\nrect 60 5 30 2 2\nrect 60 90 15 2 2\n"
  with_files("{slow_tall_machine}settle 60000\n", art, () => {
    expect run_command("m a -o job").stderr.contains(", about 3 min 24 s")
  })
}

// Splitting

test "a price that isn't a whole number from 0 to 86400 is refused" with scenarios {
  with_files(slow_small_machine, arch, () => {
    result = run_command(
      "m a --split {each("86401", "-1", "1.5", "ten", "10s", "", "99999999999999999999")}"
    )
    expect result.exit_code == 2 and result.stdout == "" and result.stderr.contains("--split")
  })
}

test "without --split, areas have no effect, but their mistakes are reported" with scenarios {
  with_files(slow_small_machine, arch, () => {
    plain = run_command("m a")
    expect plain.stderr == "6 sweeps in 1 pass, about 57.4 s\n"
    write_file("a", "{protected_arch}whole 500 500 10 10\n")
    expect run_command("m a") == plain
    write_file("a", "{arch}whole 5 0 0 6\n")
    expect run_command("m a") == refusal(
      1,
      "a:4: a size has to be from 0.001 to 10000 mm, with at most 3 decimals, not `0`",
    )
  })
}

test "a seam is counted, and listed just before the time" with scenarios {
  with_files(slow_small_machine, protected_arch, () => {
    result = run_command("m a --split 31")
    expect result.stderr
      == "11 sweeps in 2 passes with 1 seam, about 25.4 s (57.4 s without --split)\n"
    expect result.stdout.ends_with(" 60\n# seam 1.000 93.000 95.000\ntime 25.400000\n")
    expect result.stdout.count("seam") == 1
  })
}

test "seams are listed from the top and from the left, and may be at a corner" with scenarios {
  art = "rect 60 7 0 86 1\nrect 60 5 1 2 5\nrect 60 50 1 1 5\nrect 60 93 1 2 5\nrect 9 50 6 44 1\nwhole 50 0 1 12"
  with_files(slow_small_machine, art, () => {
    expect run_command("m a --split 1").stdout.lines().filter(line => line.starts_with("# seam"))
      == ["# seam 1.000 7.000 7.000", "# seam 1.000 93.000 93.000", "# seam 6.000 93.000 94.000"]
  })
}

test "the job stays as it is if a seam saves just its price, or is protected" with scenarios {
  (text, option) = each(
    (protected_arch, "--split 32"),
    (arch, "--split 86400"),
    ("{arch}whole -20 -20 200 200  # all of it\n", "--split 0"),
  )

  with_files(slow_small_machine, text, () => {
    result = run_command("m a {option}")
    expect result.stderr == "6 sweeps in 1 pass with 0 seams, about 57.4 s\n"
    expect result.stdout == run_command("m a").stdout
      and result.stdout.ends_with("time 57.400000\n")
  })
}

test "if --split saves nothing, the summary compares the job with one pass" with scenarios {
  with_files(coarse_machine, far_blocks, () => {
    expect run_command("m a --split 0").stderr
      == "200 sweeps in 2 passes with 0 seams, about 1 min 11 s (3 min 34 s in one pass)\n"
    write_file("a", "whole 1 1 1 1")
    expect run_command("m a --split 0").stderr == "0 sweeps in 0 passes with 0 seams, about 0.0 s\n"
  })
}

test "the times with and without --split count their own waits" with scenarios {
  with_files("{fine_machine}settle 3000\n", "rect 70 30 20 540 360\nrect 0 34 24 532 352\n", () => {
    expect run_command("m a --split 10 --out job.txt") == CommandResult {
      stderr: "7,120 sweeps in 2 passes with 2 seams, about 29 min 14 s (2 h 0 min 46 s without --split)\n",
    }
  })
}

test "the marks of a grid's many seams are see-through" with scenarios {
  bars = List.filled_by(21, i => {
    "rect 60 {100 + 5 * i} 100 0.3 100.3\nrect 60 100 {100 + 5 * i} 100.3 0.3\n"
  })

  with_files(machine_file(dot: "0.1", speed: 50, acceleration: 5000), bars.join(""), () => {
    seam_count = run_command("m a --split 1 -p burn.svg").stdout.count("# seam")
    svg = read_file("burn.svg") else panic("there's no picture")
    solid = svg.cut_text("<g fill='red'>").1 else panic("nothing is solid red")
    expect seam_count > 100 and solid.count("height='100'") == seam_count
    expect solid.count("<rect") == seam_count
  })
}
