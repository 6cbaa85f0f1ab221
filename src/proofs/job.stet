// Lemmas that add up what a job's sweeps burn.
part of job

proof fn one_for_each_row(machine: Machine, sweeps: [Sweep], runs: [Run]) {
  spec rows = runs.chunks_by(run => run.row)

  require sweeps.size == rows.size
  require every i, each in sweeps {
    sweep.is_sound(machine, each) and every spot: Spot {
      sweep.exposures(machine, each, spot) == raster.times_wanted(rows[i], spot)
    }
  }

  claim burns_just(machine, sweeps, runs)

  prove every spot: Spot {
    times_burned(machine, sweeps, spot) == raster.times_wanted(runs, spot)
  } by {
    rows_add_up(runs, spot)
  }
}

proof fn rows_add_up(runs: [Run], spot: Spot) {
  claim runs.chunks_by(run => run.row).sum(row => raster.times_wanted(row, spot))
    == raster.times_wanted(runs, spot)

  if runs.size > 0 {
    rows_add_up(runs[runs.chunks_by(run => run.row)[0].size..], spot)
  }
}

proof fn one_for_each_share(machine: Machine, passes: [Pass], shares: [List<Run>], runs: [Run]) {
  require passes.size == shares.size
  require every i, pass in passes { burns_just(machine, pass.sweeps, shares[i]) }
  require every spot: Spot {
    shares.sum(share => raster.times_wanted(share, spot)) == raster.times_wanted(runs, spot)
  }

  claim burns_just(machine, sweeps_of(passes), runs)

  prove every spot: Spot {
    times_burned(machine, sweeps_of(passes), spot) == raster.times_wanted(runs, spot)
  } by {
    passes_add_up(machine, passes, spot)
  }
}

proof fn passes_add_up(machine: Machine, passes: [Pass], spot: Spot) {
  claim passes.sum(pass => times_burned(machine, pass.sweeps, spot))
    == times_burned(machine, sweeps_of(passes), spot)

  if passes.size > 0 { passes_add_up(machine, passes[..passes.size - 1], spot) }
}

spec fn is_in_its_share(shares: [List<Run>], pass_of: [Size], index: Int, run: Run) -> Bool {
  0 <= index < pass_of.size and pass_of[index] < shares.size and shares[pass_of[index]].has(run)
}

proof fn stays_whole(
  machine: Machine,
  area: Area,
  block: Block,
  found: [Seam],
  runs: [Run],
  pass_of: [Size],
) {
  require every spot: Spot {
    block.has(spot) == raster.is_in_area(area, machine.dot, spot)
  }

  require seams.are_seams(found, runs, pass_of)
  require every seam in found { not seams.runs_through(seam, block) }
  claim keeps_whole(machine, area, runs, pass_of)
}

spec fn go_down(rows: [[Run]]) -> Bool {
  every j, late in rows {
    late.size > 0 and every i in 0..j { rows[i].size > 0 and rows[i][0].row < late[0].row }
  }
}

proof fn on_their_own_rows(machine: Machine, sweeps: [Sweep], rows: [[Run]]) {
  require go_down(rows), sweeps.size == rows.size
  require every i, each in sweeps { each.y == rows[i][0].row * machine.dot + machine.dot / 2 }
  claim cross_each_row_once(machine, sweeps), cross_each_row_once(machine, sweeps.reversed())
}
