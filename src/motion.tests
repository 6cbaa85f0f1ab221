import ./helpers { shop_machine }

test "the run-up is the distance to full speed, or the distance in the delay if that's more" {
  expect run_up(shop_machine) == 15_000
  expect run_up(Machine { ..shop_machine, acceleration: 7000 }) == 6429
  expect run_up(Machine { ..shop_machine, delay: 100_000 }) == 15_000
  expect run_up(Machine { ..shop_machine, delay: 110_001 }) == 18_001
}

test "moves, worked by hand" {
  expect move_time(shop_machine, 0) == 0
  expect move_time(shop_machine, 7500) == 100_000
  expect move_time(shop_machine, 30_000) == 200_000
  expect move_time(shop_machine, 330_000) == 1_200_000
  expect travel_time(shop_machine, Position { x: 7500, y: 30_000 }, home) == 200_000
  expect arrival_time(shop_machine, 45_000, :floor) == 200_000_000
}

test "a move's time agrees with the textbook" (machine: Machine, distance: Distance) {
  millimeters = F64(distance) / 1000.0
  peak_speed = min(F64(machine.speed), (millimeters * F64(machine.acceleration)).sqrt())
  ramps = 2.0 * peak_speed / F64(machine.acceleration)
  seconds = ramps + (millimeters - peak_speed * ramps / 2.0) / F64(machine.speed)
  expect -0.001 < F64(move_time(machine, distance)) - seconds * 1e6 < 1.001
}
