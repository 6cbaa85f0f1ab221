// Lemmas that add up what a job's sweeps burn.
part of job

proof fn one_for_each_row(machine: Machine, sweeps: [Sweep], runs: [Run]) {
  spec rows = runs.chunks_by(run => run.row)

  require sweeps.size == rows.size
  require every i, each in sweeps {
    sweep.is_sound(machine, each) and every spot: Spot {
      sweep.exposures(machine, each, spot) == raster.times_wanted(rows[i], spot)
    }
  }

  claim burns_just(machine, sweeps, runs)

  prove every spot: Spot {
    times_burned(machine, sweeps, spot) == raster.times_wanted(runs, spot)
  } by {
    rows_add_up(runs, spot)
  }
}

proof fn rows_add_up(runs: [Run], spot: Spot) {
  claim runs.chunks_by(run => run.row).sum(row => raster.times_wanted(row, spot))
    == raster.times_wanted(runs, spot)

  if runs.size > 0 {
    rows_add_up(runs[runs.chunks_by(run => run.row)[0].size..], spot)
  }
}

proof fn one_for_each_share(machine: Machine, passes: [Pass], shares: [List<Run>], runs: [Run]) {
  require passes.size == shares.size
  require every i, pass in passes { burns_just(machine, pass.sweeps, shares[i]) }
  require every spot: Spot {
    shares.sum(share => raster.times_wanted(share, spot)) == raster.times_wanted(runs, spot)
  }

  claim burns_just(machine, sweeps_of(passes), runs)

  prove every spot: Spot {
    times_burned(machine, sweeps_of(passes), spot) == raster.times_wanted(runs, spot)
  } by {
    passes_add_up(machine, passes, spot)
  }
}

proof fn passes_add_up(machine: Machine, passes: [Pass], spot: Spot) {
  claim passes.sum(pass => times_burned(machine, pass.sweeps, spot))
    == times_burned(machine, sweeps_of(passes), spot)

  if passes.size > 0 { passes_add_up(machine, passes[..passes.size - 1], spot) }
}
