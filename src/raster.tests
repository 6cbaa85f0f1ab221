import ./artwork
import ./helpers { Drawing, runs_in, runs_of, shapes_of, wanted_power }

test "a later shape covers an earlier one, and power 0 erases" {
  expect runs_in("rect 1 0 0 6 3\nrect 2 4 1 4 1\nrect 0 1 1 2 1")
    == runs_of(["111111..", "1..12222", "111111.."])
}

test "a circle" {
  expect runs_in("circle 7 2.5 2.5 2.5") == runs_of([".777.", "77777", "77777", "77777", ".777."])
}

test "triangles that share an edge through the dots' centers leave no gap, in either order" {
  lower = "polygon 1 0 0 3 3 0 3\n"
  upper = "polygon 2 0 0 3 0 3 3\n"
  expect runs_in(each(lower + upper, upper + lower)) == runs_of(["222", "122", "112"])
}

test "shapes that miss every dot's center give no runs" {
  expect runs_in("rect 9 0.6 0 0.8 5\npolygon 9 0 0.5 4 0.5 9 0.5\ncircle 9 1 1 0.5").is_empty()
}

test "the largest shapes don't overflow" {
  text =
    "circle 1 10000 10000 10000\ncircle 2 -10000 -10000 10000\nrect 3 10000 10000 10000 10000\n"
      + "polygon 4 -10000 -10000 10000 10000 -10000 10000"
  expect_model(artwork.parse(text).shapes, each(1_000_000, 10_000_000), 21)
}

type SmallDot = Int where 1 <= it <= 5

test "the runs agree with asking about each dot" (drawing: Drawing, dot: SmallDot) {
  expect_model(shapes_of(drawing, 1, -12), dot, 25 / dot + 1)
}

// The shapes have to be within `reach` dots of the origin.
fn expect_model(shapes: [Shape], dot: Length, reach: Int) {
  var expected = List<Run>()
  for row in -reach..reach {
    powers = List.filled_by(2 * reach, i => wanted_power(shapes, dot, row, i - reach))
    var left = -reach
    for same in powers.chunks_by(power => power) {
      if same[0] > 0 {
        expected.push(Run { row, left, right: left + same.size, power: same[0] })
      }

      left += same.size
    }
  }

  expect rasterize(shapes, dot).runs == expected
}

test "a shape holds a dot even if it's covered, has no power or is off the bed" {
  text = "rect 9 1 1 1 1\nrect 0 0 0 3 3\ncircle 0 -50 -50 1\nrect 9 -9.4 0 0.8 5\n"
  dots = rasterize(artwork.parse(text).shapes, 1000, Grid { columns: 5, rows: 5 })
  expect dots == Dots { runs: [], holds_dot: [true, true, true, false] }
}
