import ./helpers { runs_of, shop_machine }

fn paths(job: Job) -> List<List<(Int, Int, Int)>> {
  job.passes.map(pass => pass.sweeps.map(each => (Int(each.y), Int(each.from), Int(each.to))))
}

test "sweeps go back and forth, and pass over empty rows" {
  job = plan(shop_machine, runs_of(["111", "...", "111"], top: 10, left: 45))
  expect paths(job) == [[(10_500, 30_000, 63_000), (12_500, 63_000, 30_000)]]

  // 30 mm from home and back, two sweeps of 33 mm, and a step of 2 mm.
  expect job.time(shop_machine) == 2 * 200_000 + 2 * 210_000 + 51_640
}

test "no artwork takes no time" {
  job = plan(shop_machine, [])
  expect job.passes.is_empty() and job.time(shop_machine) == 0
}

test "artwork that fills the usable bed takes the head to both sides" {
  job = plan(shop_machine, [Run { row: 399, left: 15, right: 585, power: 1 }])
  expect paths(job) == [[(399_500, 0, 600_000)]]
}

test "artwork with no room is refused" {
  (top, left, message) = each(
    (-1, 20, "the artwork from x = 20 to 22 at y = -1 goes off the bed"),
    (400, 20, "the artwork from x = 20 to 22 at y = 400 goes off the bed"),
    (0, 599, "the artwork from x = 599 to 601 at y = 0 goes off the bed"),
    (
      0,
      14,
      "the artwork from x = 14 to 16 at y = 0 is too near the side of the bed: a sweep needs 15 mm of run-up at each end. Move it in, or lower the speed",
    ),
  )

  _ = plan(shop_machine, runs_of(["11"], top, left)) catch e {
    expect e.message == message
    return
  }

  panic("it was accepted")
}
