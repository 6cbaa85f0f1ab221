import ./helpers { nimble_machine, runs_of }

fn bands_in(picture: [Str], passes: [List<Size>] = []) -> List<List<Band>> {
  propose(nimble_machine, islands.find(runs_of(picture), 0).all, passes)
}

test "a band ends where no island goes on, even with no bare row" {
  expect bands_in(["1....1", ".....1", "..1..."]) == [[[0, 1], [2]]]
  expect bands_in(["1....1", "..1..1", "..1..."]).is_empty()
}

test "rows whose gaps line up are tried together too" {
  expect bands_in(["111111", "......", "1....1", "......", "1....1"])
    == [[[0], [1, 2], [3, 4]], [[0], [1, 2, 3, 4]]]
}

test "each pass's own bands are tried, if something tall ties them all together" {
  picture: List<Str> = ["111111....1", "..........1", "1....1....1"]
  expect bands_in(picture, [[0, 2, 3], [1]]) == [[[0], [2, 3], [1]]]
}

test "a stipple of many crowded rows isn't tried row by row" {
  (rows, is_tried) = each((3, true), (4, false))
  dots = "1.".repeat(500)
  picture = List.filled_by(2 * rows, i => if i % 2 == 0 { dots[..] } else { ""[..] })
  expect bands_in(picture).is_empty() != is_tried
}
