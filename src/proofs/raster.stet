// What each stage of rasterizing knows about a dot, and the lemmas that lead from one to the next.
part of raster

spec fn EdgePath.is_left_of(self, dot: Length, spot: Spot) -> Bool {
  (x, y) = (center_of(spot.column, dot), center_of(spot.row, dot))
  match self {
    :upright(column) => column <= spot.column
    :slope(upper, lower) => is_past_line(upper, lower, x, y)
    :left_arc(center, radius) => x >= 2 * center.x or is_in_circle(center, radius, x, y)
    :right_arc(center, radius) => x >= 2 * center.x and not is_in_circle(center, radius, x, y)
  }
}

// How many of one shape's edges cross the spot's row to the left of it.
spec fn edges_passed(edges: [Edge], layer: Int, dot: Length, spot: Spot) -> Int {
  edges.count(
    edge => edge.layer == layer
      and edge.top <= spot.row < edge.bottom
      and edge.path.is_left_of(dot, spot)
  )
}

// A dot is inside a shape just if it's past an odd number of that shape's edges.
spec fn outlines(edges: [Edge], shapes: [Shape], dot: Length) -> Bool {
  every spot: Spot {
    every layer: Size {
      edges_passed(edges, layer, dot, spot) % 2
        == Int(layer < shapes.size and holds(shapes[layer].outline, dot, spot))
    }
  }
}

proof fn squares_keep_order(a: Int, b: Int) {
  require b >= 0
  claim if a.abs() <= b { a * a <= b * b } else { a * a >= (b + 1) * (b + 1) }
}

proof fn within_radius(center: Point, radius: Length, x: Int, y: Int) {
  claim if is_in_circle(center, radius, x, y) { (y - 2 * center.y).abs() <= 2 * radius }

  squares_keep_order(y - 2 * center.y, 2 * radius)
}

proof fn rounds_up(amount: Int, step: Int, count: Int) {
  require step > 0
  claim (amount.ceil_div(step) <= count) == (amount <= count * step)
}

spec fn Cover.has(self, column: Int) -> Bool { @left <= column < @right }

// Whether the uppermost cover over the spot's column has its power, and that isn't 0.
spec fn shows(covers: [Cover], shapes: [Shape], spot: Spot) -> Bool {
  spot.power > 0 and any cover in covers {
    cover.has(spot.column)
      and shapes.get(cover.layer)?.power == spot.power
      and every other in covers {
        if other.has(spot.column) { other.layer <= cover.layer }
      }
  }
}

// `open` has only covers that have begun, and all of those that haven't ended by `column`.
spec fn holds_those_begun(open: [Cover], begun: [Cover], column: Int) -> Bool {
  (every cover in open { begun.has(cover) }) and every cover in begun {
    cover.left <= column and (cover.right <= column or open.has(cover))
  }
}

proof fn uppermost_shows(
  covers: [Cover],
  shapes: [Shape],
  open: [Cover],
  next: Int,
  column: Int,
  uppermost: Cover,
  spot: Spot,
) {
  require 0 <= next <= covers.size, holds_those_begun(open, covers[..next], column)
  require open.has(uppermost), every cover in open { cover.layer <= uppermost.layer }
  require column <= spot.column < uppermost.right,
    every cover in covers[next..] { spot.column < cover.left }
  require uppermost.layer < shapes.size
  claim shows(covers, shapes, spot)
    == (spot.power > 0 and spot.power == shapes[uppermost.layer].power)

  prove covers.has(uppermost) and uppermost.has(spot.column)
  prove every other in covers {
    if other.has(spot.column) { other.layer <= uppermost.layer }
  }
}
