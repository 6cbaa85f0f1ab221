import ./fields { BadFile }

fn problem(text: Str) -> BadFile? {
  _ = parse(text) catch e { return e }
  none
}

test "reads each kind of shape, in order" {
  expect parse("rect 60 1 2 3 4.5\ncircle 0 -1 2 0.25 # a hole\npolygon 100 0 0 1 0 0 2").shapes
    == [
      Shape { power: 60, outline: :rectangle(Point { x: 1000, y: 2000 }, 3000, 4500) },
      Shape { power: 0, outline: :circle(Point { x: -1000, y: 2000 }, 250) },
      Shape {
        power: 100,
        outline: :polygon([Point { x: 0, y: 0 }, Point { x: 1000, y: 0 }, Point { x: 0, y: 2000 }]),
      },
    ]
}

test "a file may have no shapes" { expect parse("# nothing yet\n") == Artwork {} }

test "a comment ends at a carriage return" {
  expect parse("rect 60 1 2 3 4 # first\rcircle 9 1 2 3\r").shapes.size == 2
}

test "a mistake is reported with its line" {
  (line, message) = each(
    ("star 1 2 3", "expected rect, circle, polygon or whole, not `star`"),
    ("rect", "expected `rect POWER X Y WIDTH HEIGHT`"),
    ("circle 50 1 2 3 4", "expected `circle POWER X Y RADIUS`"),
    ("polygon 50 0 0 1 1", "expected `polygon POWER X Y X Y X Y ...`"),
    ("polygon 50 0 0 1 1 2 0 3", "expected `polygon POWER X Y X Y X Y ...`"),
    ("circle 101 1 2 3", "power has to be a whole number from 0 to 100, not `101`"),
    (
      "circle 5 1 2 -3",
      "a size has to be from 0.001 to 10000 mm, with at most 3 decimals, not `-3`",
    ),
  )

  expect problem("rect 1 1 1 1 1\n{line}") == BadFile { line_number: 2, message }
}

test "protected areas may be anywhere in the file, and aren't shapes" {
  art = parse("whole -20 0.5 200 1  # all of it\nrect 60 1 2 3 4\nwhole 500 500 10 10")
  expect art.shapes == parse("rect 60 1 2 3 4").shapes
  expect art.protected == [
    Area { corner: Point { x: -20_000, y: 500 }, width: 200_000, height: 1000 },
    Area { corner: Point { x: 500_000, y: 500_000 }, width: 10_000, height: 10_000 },
  ]
}

test "an area's numbers are refused as a rectangle's are" {
  numbers = each("5 0 0 6", "5 0 1 -6", "x 0 0 6", "5 10000.001 1 1", "5 0 1.0001 1")
  expect problem("whole {numbers}") is some(e) and e == problem("rect 9 {numbers}")
  expect problem(each("whole", "whole 1 2 3", "whole 9 1 2 3 4"))
    == BadFile { line_number: 1, message: "expected `whole X Y WIDTH HEIGHT`" }
}
