import ./helpers { nimble_machine }

// A pass over one island, which is so tall that no trip costs as much as sweeping a wide gap beside
// it.
fn bar(member: Size, column: Int) -> Group {
  spans = List.filled_by(200, row => Span { row, left: column, right: column + 1 })
  Group { members: [member], spans, route: route.all_routes(nimble_machine, spans)[0] }
}

test "two passes that belong together are joined, however far apart in the order" {
  (before, apart) = (each(0, 3), each(1, 2, 9, 32, 34))

  // Only these two bars are close enough to share their sweeps.
  var groups = List.filled_by(38, i => bar(i, 10 + 15 * i))
  groups[before + apart] = bar(before + apart, 12 + 15 * before)
  expect join_some(nimble_machine, edit groups, 38, 0)
  expect groups.size == 37 and groups.any(group => group.members == [before, before + apart])
}
