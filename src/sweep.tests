import ./helpers { runs_of, shop_machine }

// At 300 mm/s, 3 mm takes 10 ms. The head comes to the first dot after 100 ms.
test "a row in each direction, worked by hand" {
  runs = runs_of(["111222...333333"], top: 4, left: 20)
  expect sweep_row(shop_machine, runs, :rightward) == Sweep {
    y: 4500,
    from: 5000,
    to: 50_000,
    pulses: [
      Pulse { on: 99_750_000, off: 109_750_000, power: 1 },
      Pulse { on: 109_750_000, off: 119_750_000, power: 2 },
      Pulse { on: 129_750_000, off: 149_750_000, power: 3 },
    ],
  }

  expect sweep_row(shop_machine, runs, :leftward) == Sweep {
    y: 4500,
    from: 50_000,
    to: 5000,
    pulses: [
      Pulse { on: 99_750_000, off: 119_750_000, power: 3 },
      Pulse { on: 129_750_000, off: 139_750_000, power: 2 },
      Pulse { on: 139_750_000, off: 149_750_000, power: 1 },
    ],
  }
}

test "a beam that's slower than the head gets a longer run-up" {
  sweep =
    sweep_row(Machine { ..shop_machine, delay: 200_000 }, runs_of(["111"], left: 45), :rightward)
  expect sweep.from == 0 and sweep.pulses == [Pulse { on: 0, off: 10_000_000, power: 1 }]
}

test "a run fits up to the run-up from each side, and up to the top and bottom" {
  expect fits(shop_machine, Run { row: each(0, 399), left: 15, right: 585, power: 1 })
  (row, left, right) = each((-1, 15, 585), (400, 15, 585), (0, 14, 585), (0, 15, 586))
  expect not fits(shop_machine, Run { row, left, right, power: 1 })
}
