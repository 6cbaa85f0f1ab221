import ./helpers { Mark, runs_of, runs_of_grid }

// Draws the dots again, each with the letter of its piece. A gap of one dot is close.
fn lettered(picture: [Str], protected: [Block] = []) -> List<Text> {
  runs = runs_of(picture)
  found = find(runs, protected, 1)
  var rows = picture.map(row => copy row.bytes)
  for at, run in runs {
    rows[run.row][run.left..run.right].fill('a' + u8(found.of_run[at]))
  }

  rows.map(row => "{row.utf8_lossy()}")
}

const frame: List<Str> = ["11111", "11111", "1...2", "1...2", "1...2", "11111"]

test "a frame is four bars, each of which knows its neighbors" {
  expect lettered(frame) == ["aaaaa", "aaaaa", "b...c", "b...c", "b...c", "ddddd"]
  expect find(runs_of(frame), [], 1).all.map(piece => piece.neighbors)
    == [[1, 2], [0, 3], [0, 3], [1, 2]]
}

test "an island isn't divided around a narrow gap, or joined to another across one" {
  expect lettered(["111.1", "1.1.1", "111.1"]) == ["aaa.b", "a.a.b", "aaa.b"]
  expect lettered(["111111", "1.1..1", "1....1"]) == ["aaaaaa", "b.b..c", "b....c"]
}

test "a piece that would end in a protected area goes on to its edge" {
  expect lettered(frame, [Block { top: 0, bottom: 4, left: 0, right: 5 }])
    == ["aaaaa", "aaaaa", "a...a", "a...a", "b...c", "ddddd"]
  expect lettered(frame, [Block { top: 0, bottom: 6, left: 0, right: 1 }])
    == ["aaaaa", "aaaaa", "a...b", "a...b", "a...b", "aaaaa"]
}

test "two protected bars aren't tied together by a row on which they're close" {
  sides = [
    Block { top: 1, bottom: 3, left: 0, right: 1 },
    Block { top: 1, bottom: 3, left: 4, right: 5 },
  ]
  expect lettered(["11111", "1.1.1", "1...1"], sides) == ["aaaaa", "b.c.d", "b...d"]
}

test "a piece is part of one island, and skips no row" (grid: [[Mark; 9]; 7]) {
  runs = runs_of_grid(grid)
  found = find(runs, [], 1)
  island_of = islands.find(runs, 1).of_run
  expect found.of_run.map(piece => island_of[found.of_run.find(piece) else panic("it has a run")])
    == island_of
  for piece in found.all {
    for i, span in piece.spans { expect span.row == piece.spans[0].row + i }
  }
}
