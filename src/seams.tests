import ./helpers { Mark, runs_of, runs_of_grid }

test "a stretch goes on through changes of power, and ends at bare wood" {
  found = stretches_of(runs_of(["123.1", ".....", "....1"]))
  expect found.all.map(each => (each.row, each.left, each.right))
    == [(0, 0, 3), (0, 4, 5), (2, 4, 5)]
  expect found.of_run == [0, 0, 0, 1, 2]
}

test "a seam is as long as the stretches meet, and has no length at a corner" {
  runs = runs_of([".1221...", "111..1.1"])
  expect between_passes(runs, [0, 0, 0, 1, 1, 1])
    == [Seam { row: 1, from: 1, to: 3 }, Seam { row: 1, from: 5, to: 5 }]
  expect between_passes(runs, [0, 0, 0, 0, 0, 1]).is_empty()
  expect between_passes([], []).is_empty()
}

test "a stretch that's divided between passes is noticed" {
  stretches = stretches_of(runs_of(["123.1"]))
  expect undivided(stretches, [2, 2, 2, 0]) == [2, 0]
  expect undivided(stretches, [2, 0, 2, 0]) is none
}

test "the contacts are the pairs of stretches with dots that touch" (grid: [[Mark; 7]; 6]) {
  all = stretches_of(runs_of_grid(grid)).all
  var expected = List<Contact>()
  for upper, above in all {
    for lower, below in all {
      for x in above.left..above.right {
        is_touching = [x - 1, x, x + 1].any(near => below.left <= near < below.right)
        if below.row == above.row + 1 and is_touching {
          expected.push_unique(Contact { upper, lower })
        }
      }
    }
  }

  expect contacts_of(all) == expected.sorted_by(contact => (contact.upper, contact.lower))
}
