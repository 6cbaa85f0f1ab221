// Writes a job's sweeps, waits and seams as text, and its time in words.
import ./job { Job }
import ./machine { Machine }

type Thousandths = Decimal(3)
type Seconds = Decimal(6)

pub fn write<E>(machine: Machine, job: Job, add: fn([u8]) fails E) {
  has_waits = machine.settle > 0
  add("# sweep Y FROM TO   in mm\n")
  add("# run ON OFF POWER  in microseconds from the start of the sweep, and in percent\n")
  if has_waits {
    add("# wait SECONDS      stand still at the start of the next sweep\n")
  }

  add("# time SECONDS      the estimate for the whole job\n")

  var lines = ""
  for index, pass in job.passes {
    add("pass {index + 1}\n")
    for at, each in pass.sweeps {
      lines.clear()
      if has_waits and pass.waits_before(machine, at) {
        lines.add("wait {thousandths(machine.settle)}\n")
      }

      lines.add("sweep {thousandths(each.y)} {thousandths(each.from)} {thousandths(each.to)}\n")
      for pulse in each.pulses {
        lines.add("  run {thousandths(pulse.on)} {thousandths(pulse.off)} {pulse.power}\n")
      }

      add(lines)
    }
  }

  if job.split is some(split) {
    for seam in split.seams {
      (y, from, to) = (seam.row * machine.dot, seam.from * machine.dot, seam.to * machine.dot)
      add("# seam {thousandths(y)} {thousandths(from)} {thousandths(to)}\n")
    }
  }

  add("time {Seconds.units(job.time(machine))}\n")
}

fn thousandths(count: Int) -> Thousandths { Thousandths.units(count) }

pub fn summary(machine: Machine, job: Job) -> Text {
  sweeps = job.passes.sum(pass => pass.sweeps.size).with_noun("sweep")
  passes = job.passes.size.with_noun("pass", "passes")
  seams = if job.split is some(split) { " with {split.seams.size.with_noun("seam")}" } else { "" }
  time = job.time(machine)
  estimate = "{sweeps} in {passes}{seams}, about {in_words(time)}"
  if job.split is some(split) and time < split.unsplit_time {
    return "{estimate} ({in_words(split.unsplit_time)} without --split)"
  }

  if job.passes.size <= 1 { return estimate }
  "{estimate} ({in_words(job.one_pass_time)} in one pass)"
}

// Rounds to a tenth of a second, or to a second if it's a minute or more.
fn in_words(microseconds: Int) -> Text {
  tenths = (microseconds + 50_000) / 100_000
  if tenths < 600 { return "{tenths / 10}.{tenths % 10} s" }
  seconds = (microseconds + 500_000) / 1_000_000
  rest = "{seconds / 60 % 60} min {seconds % 60} s"
  if seconds < 3600 { rest } else { "{seconds / 3600} h {rest}" }
}

test in_words {
  0              => "0.0 s"
  871_640        => "0.9 s"
  59_949_999     => "59.9 s"
  59_950_000     => "1 min 0 s"
  3_599_500_000  => "1 h 0 min 0 s"
  90_125_000_000 => "25 h 2 min 5 s"
}
