import ./helpers { Mark, runs_of, runs_of_grid }

test "corners and changes of power connect, and a ring doesn't take in what it surrounds" {
  expect find(runs_of(["12.1", "..3.", "....", "1..1"]), 0).of_run == [0, 0, 0, 0, 1, 2]
  expect find(runs_of(["11111", "1...1", "1.2.1", "1...1", "11111"]), 0).all.size == 2
  expect find([], 0).all.is_empty()
}

test "an island's spans reach across its hollows" {
  found = find(runs_of(["1..1", ".11."]), 0)
  expect found.all.map(island => island.spans)
    == [[Span { row: 0, left: 0, right: 4 }, Span { row: 1, left: 1, right: 3 }]]
}

test "islands that are close on some row form a cluster" {
  found = find(runs_of(["1..1..1...1", "...........", "..1........"]), 2)
  expect found.all.map(island => (island.cluster_extent.left, island.cluster_extent.right))
    == [(0, 7), (0, 7), (0, 7), (10, 11), (2, 3)]
}

test "the islands agree with spreading the lowest number among runs that touch" (
  grid: [[Mark; 7]; 6],
) {
  runs = runs_of_grid(grid)
  var labels = List.filled_by(runs.size, i => i), is_changing = true
  while is_changing {
    is_changing = false
    for i, a in runs {
      for j, b in runs {
        touch = (a.row - b.row).abs() <= 1 and a.left <= b.right and b.left <= a.right
        if touch and labels[j] < labels[i] {
          labels[i] = labels[j]
          is_changing = true
        }
      }
    }
  }

  found = find(runs, 0)
  expect found.of_run.map(island => found.of_run.find(island) else -1) == labels
}
