import ./helpers {
  Drawing, Level, nimble_machine, nimble_with, runs_of, runs_of_drawing, waited_for,
}
import ./job { Pass }
import ./machine { Settle }
import ./raster { Run }
import ./sweep { Pulse, Sweep }

// Reads a number with this many decimals, as a count of its last place.
fn units(word: Str, decimals: Int) -> Int {
  (whole, some(fraction)) = word.cut('.') else panic("`{word}` has no point")
  expect fraction.size == decimals
  "{whole}{fraction}".to_int() else panic("`{word}` isn't a number")
}

fn expect_to_read_back(machine: Machine, runs: [Run]) {
  planned = job.plan(machine, runs).job
  var bytes = List<u8>()
  write(machine, planned, chunk => bytes.extend(chunk))

  var passes = List<Pass>(), times = List<Int>(), previous = ""
  var waits = List<(Int, Int, Int)>()  // each one's pass, the sweep that it precedes, and its ms
  for line in (bytes.utf8() else panic("it isn't text")).lines() {
    expect times.is_empty()
    match line.words().list() {
      ["#", ..] => {}
      ["pass", number] => {
        passes.push(Pass { sweeps: [] })
        expect number.to_int() == passes.size
      }
      ["wait", seconds] => {
        waits.push((passes.size - 1, passes[passes.size - 1].sweeps.size, units(seconds, 3)))
      }
      ["sweep", y, from, to] => {
        each = Sweep { y: units(y, 3), from: units(from, 3), to: units(to, 3), pulses: [] }
        passes[passes.size - 1].sweeps.push(each)
      }
      ["run", on, off, power] => {
        expect not previous.starts_with("wait")
        edit sweeps = passes[passes.size - 1].sweeps
        percent = power.to_int() else panic("`{power}` isn't a number")
        sweeps[sweeps.size - 1].pulses.push(Pulse {
          on: units(on, 3),
          off: units(off, 3),
          power: percent,
        })
      }
      ["time", seconds] => times.push(units(seconds, 6))
      else => panic("`{line}` isn't in the format")
    }

    previous = line
  }

  expect passes == planned.passes
  expect times == [planned.time(machine)]

  var due = List<(Int, Int, Int)>()
  for index, pass in passes {
    for at in waited_for(machine, pass.sweeps) { due.push((index, at, machine.settle)) }
  }

  expect waits == if machine.settle > 0 { due } else { [] }
  expect times[0]
    == planned.time(Machine { ..machine, settle: 0 }) + 1000 * waits.sum(wait => wait.2)
}

test "the text has the whole job, and ends with its time" (drawing: Drawing) {
  expect_to_read_back(nimble_machine, runs_of_drawing(drawing))
}

test "the text has the whole of a long pass, or of a crowded sweep" {
  set_time_limit(120s)
  is_one_row = each(true, false)
  runs = List.filled_by(100_001, i => {
    (row, left) = if is_one_row { (0, 1000 + 2 * i) } else { (i, 1000) }
    Run { row, left, right: left + 1, power: 1 + i % 100 }
  })

  expect_to_read_back(Machine { ..nimble_machine, dot: 1 }, runs)
}

test "each pass begins with a wait, which the time counts" (drawing: Drawing, settle: Settle) {
  expect_to_read_back(nimble_with(settle), runs_of_drawing(drawing))
}

test "each of several passes begins with its own wait" {
  machine = nimble_with(each(1, 50, 1001))
  runs = runs_of(List.filled(20, "1.........2.........3.........4"[..]), left: 10)
  expect job.plan(machine, runs).job.passes.size == 4
  expect_to_read_back(machine, runs)
}

type Dot = Int where 1 <= it <= 12_000
type Steps = List<(Level, Level)> where it.size <= 10

// Most steps are within a row of 10 mm, and some go far to the side.
test "there's a wait after each jump and no other step, whatever the dot" (
  dot: Dot,
  steps: Steps,
  settle: Settle,
) {
  var runs = List<Run>(), row = 0
  for (down, across) in steps {
    row += 1 + [0, max(10_000 / dot - 1, 0), 10_000 / dot, 10_000 / dot + 1][down]
    left = 200 + 100 * across
    runs.push(Run { row, left, right: left + 1, power: 9 })
  }

  expect_to_read_back(Machine { ..nimble_with(settle), width: 10_000_000, dot }, runs)
}
