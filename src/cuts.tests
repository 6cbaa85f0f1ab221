import ./helpers { pieces_in, runs_of, shop_machine }

// One more sweep costs it about as much as 4 dots do.
const nimble = Machine { ..shop_machine, speed: 100, acceleration: 10_000 }

fn cuts_of(picture: [Str]) -> List<Cut> {
  all = islands.find(runs_of(picture), 3).all
  spans = List.filled_by(picture.size, row => Span { row, left: 0, right: picture[0].size })
  propose(nimble, all, islands.positions(all), spans)
}

test "a sweep's overhead is its two run-ups and a step" {
  expect sweep_overhead(shop_machine) == (200_000 + 36_515) * 300 / 1000
}

test "one island can't be cut" { expect cuts_of(["1.1", "111"]).is_empty() }

test "the widest gap is tried, and so is halfway across" {
  expect cuts_of(["1.........1....1....1....1....1"])
    == [Cut { left: [0], right: [1, 2, 3, 4, 5] }, Cut { left: [0, 1, 2], right: [3, 4, 5] }]
}

test "a cut is tried that keeps a line of text whole" {
  expect cuts_of(["1..1..1..1..1", ".............", "..1.......1.."])
    .has(Cut { left: [5], right: [0, 1, 2, 3, 4, 6] })
}

test "strips are parted only by gaps of more than 4 dots that no island reaches across" {
  picture = [
    "..........1......1..........1",
    ".............................",
    "1....1............1111111....",
  ]

  all = islands.find(runs_of(picture.map(row => row[..])), 4).all
  expect strips(nimble, all, [0, 1, 2, 3, 4, 5], 2) == [[0, 3, 4], [1, 2, 5]]
  expect strips(nimble, all, [0, 1, 2, 3], 2) == [[3], [0], [1], [2]]
}

// The gaps are 9 and 5 dots. In 0.1 s the head could go 10 dots, which is 5 on each of two rows.
test "with a wait, a gap has to repay that too, over all the rows" {
  (settle, count) = each((19, 3), (20, 2), (99, 2), (100, 1))
  all = islands.find(runs_of(["1.........1.....1", "1.........1.....1"]), 4).all
  expect strips(Machine { ..nimble, settle }, all, [0, 1, 2], 2).size == count
}

fn cuts_through(picture: [Str], price: Size) -> List<Cut> {
  all = pieces_in(runs_of(picture), 4)
  spans = List.filled_by(picture.size, row => Span { row, left: 0, right: picture[0].size })
  propose(nimble, all, islands.positions(all), spans, price)
}

test "a narrower gap is chosen if the widest takes more seams than it's worth" {
  comb: List<Str> = ["11111111111111111111111111111111", "1......1.....1.........1.......1"]
  expect cuts_through(comb, 0)[0].right == [0, 4, 5]
  expect cuts_through(comb, 1_000_000)[0].right == [5]
}

test "a cut is tried that takes three sides of a frame from what it surrounds" {
  frame: List<Str> = [
    "11111111111111111", "1.......1.......1", "1...............1", "11111111111111111",
  ]
  inside: List<Str> = [frame[0], frame[2], frame[1], frame[2], frame[3]]
  expect cuts_through(inside, 1000).any(cut => cut.left == [0, 1, 4] or cut.right == [0, 2, 4])
}

test "a ruler's line doesn't keep its ticks in one strip" {
  all = pieces_in(runs_of(["1111111111111111", "1......1.1.....1"]), 4)
  expect strips(nimble, all, [0, 1, 2, 3], 2) == [[0, 1], [2], [3]]
}
