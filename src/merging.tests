import ./helpers { nimble_machine }

// Each of the 200 rows is 101 mm across, which takes 2.02 s at full speed.
test "a join is ruled out early if the head would have too far to go" {
  a = List.filled_by(200, row => Span { row, left: 10, right: 11 })
  b = List.filled_by(200, row => Span { row, left: 110, right: 111 })
  expect is_too_far(nimble_machine, a, b, 403_999_999)
  expect not is_too_far(nimble_machine, a, b, 404_000_000)
}
