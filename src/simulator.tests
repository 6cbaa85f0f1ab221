import ./helpers { Drawing, rasterized, runs_of, shapes_of, shop_machine }
import ./job { NoRoom }

fn sample_runs() -> List<Run> { runs_of(["1122..3", ".44444."], top: 5, left: 15) }

fn sample_job() -> Job {
  job.plan(shop_machine, sample_runs()).job catch _ { panic("it fits") }
}

test "a planned job burns what was wanted" {
  expect burn(shop_machine, sample_job()) == sample_runs()
}

test "with more lag than was corrected for, the two directions shift apart" {
  runs = runs_of(["111111", "111111"], left: 30)
  var planned = job.plan(shop_machine, runs).job

  // Leave room to brake after the late burn.
  for edit each in planned.passes[0].sweeps { each.to += 3000 * (each.to - each.from).sign() }
  expect burn(Machine { ..shop_machine, delay: 10_250 }, planned)
    == runs_of(["......111111", "111111......"], left: 27)
  expect burn(Machine { ..shop_machine, delay: 251 }, planned) fails :out_of_line
}

test "each kind of bad job is caught" {
  fault = each(Fault.all)
  var damaged = sample_job()
  edit sweeps = damaged.passes[0].sweeps
  match fault {
    :off_the_bed => sweeps[0].to = 600_001
    :out_of_order => sweeps[0].pulses.swap(0, 1)
    :not_full_speed => if each(true, false) {
      sweeps[0].pulses[0].on -= 1
    } else {
      sweeps[0].to -= 1
    }
    :out_of_line => sweeps[1].y += 1
    :burned_twice => sweeps.push(sweeps[1])
  }

  _ = burn(shop_machine, damaged) catch e {
    expect e == fault
    return
  }

  panic("it wasn't caught")
}

test "a sweep can't start off the bed, or run below it" {
  var damaged = sample_job()
  edit first = damaged.passes[0].sweeps[0]
  if each(true, false) { first.from = 600_001 } else { first.y = 400_500 }
  expect burn(shop_machine, damaged) fails :off_the_bed
}

test "a pulse can't begin before its sweep, or end before it begins" {
  var damaged = sample_job()
  edit pulse = damaged.passes[0].sweeps[0].pulses[0]
  if each(true, false) { pulse.on = -1 } else { pulse.off = pulse.on }
  expect burn(shop_machine, damaged) fails :out_of_order
}

test "burns that share only one dot are caught" {
  var damaged = sample_job()
  damaged.passes.append(job.plan(shop_machine, runs_of(["22"], top: 6, left: 20)).job.passes)
  expect burn(shop_machine, damaged) fails :burned_twice
}

// The head goes 0.01 µm in 33 ns.
test "a burn may be a hundredth of a micrometer out of line, and no more" {
  runs = runs_of(["111"], left: 30)
  var planned = job.plan(shop_machine, runs).job
  edit pulse = planned.passes[0].sweeps[0].pulses[0]
  (late, early) = each((1, 0), (0, 1))
  (pulse.on, pulse.off) = (pulse.on + 33 * late, pulse.off - 33 * early)
  expect burn(shop_machine, planned) == runs

  edit again = planned.passes[0].sweeps[0].pulses[0]
  (again.on, again.off) = (again.on + late, again.off - early)
  expect burn(shop_machine, planned) fails :out_of_line
}

test "on any machine, a job burns what was wanted, or there's no room for it" (
  any_machine: Machine,
  drawing: Drawing,
) {
  machine = Machine {
    ..any_machine,
    width: 10_000_000,
    height: 10_000_000,
    dot: any_machine.dot % 5000 + 1,
  }

  runs = rasterized(shapes_of(drawing, machine.dot, 5_000_000), machine.dot)
  planned = job.plan(machine, runs).job catch NoRoom(_) {
    // The drawing is within 180 mm of the middle of the bed.
    (v, a) = (F64(machine.speed), F64(machine.acceleration))
    ramp = v * v / (2.0 * a)
    expect max(ramp, v * F64(machine.delay) / 1e6 - ramp) > 4800.0
    return
  }

  expect burn(machine, planned) == runs
}
