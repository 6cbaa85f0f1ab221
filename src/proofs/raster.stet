// What each stage of rasterizing knows about a dot, and the lemmas that lead from one to the next.
part of raster

spec fn EdgePath.is_left_of(self, dot: Length, spot: Spot) -> Bool {
  (x, y) = (center_of(spot.column, dot), center_of(spot.row, dot))
  match self {
    :upright(column) => column <= spot.column
    :slope(upper, lower) => is_past_line(upper, lower, x, y)
    :left_arc(center, radius) => x >= 2 * center.x or is_in_circle(center, radius, x, y)
    :right_arc(center, radius) => x >= 2 * center.x and not is_in_circle(center, radius, x, y)
  }
}

// How many of one shape's edges cross the spot's row to the left of it.
spec fn edges_passed(edges: [Edge], layer: Int, dot: Length, spot: Spot) -> Int {
  edges.count(
    edge => edge.layer == layer
      and edge.top <= spot.row < edge.bottom
      and edge.path.is_left_of(dot, spot)
  )
}

// A dot is inside a shape just if it's past an odd number of that shape's edges.
spec fn outlines(edges: [Edge], shapes: [Shape], dot: Length) -> Bool {
  every spot: Spot {
    every layer: Size {
      edges_passed(edges, layer, dot, spot) % 2
        == Int(layer < shapes.size and holds(shapes[layer].outline, dot, spot))
    }
  }
}

proof fn within_radius(center: Point, radius: Length, x: Int, y: Int) {
  claim if is_in_circle(center, radius, x, y) { (y - 2 * center.y).abs() <= 2 * radius }
}

spec fn Cover.has(self, column: Int) -> Bool { @left <= column < @right }

// Whether the uppermost cover over the spot's column has its power, and that isn't 0.
spec fn shows(covers: [Cover], shapes: [Shape], spot: Spot) -> Bool {
  spot.power > 0 and any cover in covers {
    cover.has(spot.column)
      and shapes.get(cover.layer)?.power == spot.power
      and every other in covers {
        if other.has(spot.column) { other.layer <= cover.layer }
      }
  }
}

// `open` has only covers that have begun, and all of those that haven't ended by `column`.
spec fn holds_those_begun(open: [Cover], begun: [Cover], column: Int) -> Bool {
  (every cover in open { begun.has(cover) }) and every cover in begun {
    cover.left <= column and (cover.right <= column or open.has(cover))
  }
}

spec fn covers_over(covers: [Cover], layer: Int, spot: Spot) -> Int {
  covers.count(cover => cover.layer == layer and cover.has(spot.column))
}

// On this row, a shape covers the dots that are past an odd number of its edges.
spec fn fill_between(covers: [Cover], edges: [Edge], row: Int, dot: Length) -> Bool {
  every spot: Spot {
    every layer: Size {
      if spot.row == row {
        covers_over(covers, layer, spot) == edges_passed(edges, layer, dot, spot) % 2
      }
    }
  }
}

// The covers have gained, for this layer, the columns that are past an odd number of the crossings.
spec fn adds_pairs(before: [Cover], after: [Cover], layer: Int, crossings: [Int]) -> Bool {
  every spot: Spot {
    every other: Size {
      covers_over(after, other, spot)
        == covers_over(before, other, spot)
          + if other == layer { crossings.count(at => at <= spot.column) % 2 } else { 0 }
    }
  }
}

proof fn one_more_pair(crossings: [Int], at: Int, column: Int) {
  require crossings.is_sorted(), 0 <= at, at % 2 == 0, at + 2 <= crossings.size
  claim crossings[..at + 2].count(each => each <= column) % 2
    == crossings[..at].count(each => each <= column) % 2
      + Int(crossings[at] <= column < crossings[at + 1])
}

proof fn one_more_shape(
  before: [Cover],
  after: [Cover],
  crossings: [Int],
  earlier: [Edge],
  own: [Edge],
  layer: Int,
  row: Int,
  dot: Length,
) {
  require fill_between(before, earlier, row, dot), adds_pairs(before, after, layer, crossings)
  require every edge in earlier { edge.layer < layer }
  require every edge in own { edge.layer == layer and edge.top <= row < edge.bottom }
  require every spot: Spot {
    if spot.row == row {
      crossings.count(at => at <= spot.column) == own.count(each => each.path.is_left_of(dot, spot))
    }
  }

  claim fill_between(after, earlier + own, row, dot)

  prove every spot: Spot { edges_passed(earlier, layer, dot, spot) == 0 }
}

// From this row down, the active edges stand for all those that have begun.
spec fn are_active(active: [Edge], begun: [Edge], row: Int, dot: Length) -> Bool {
  every spot: Spot {
    every layer: Size {
      if spot.row >= row {
        edges_passed(active, layer, dot, spot) == edges_passed(begun, layer, dot, spot)
      }
    }
  }
}

proof fn arrive(
  before: [Edge],
  after: [Edge],
  begun: [Edge],
  arrivals: [Edge],
  row: Int,
  dot: Length,
) {
  require are_active(before, begun, row, dot), is_permutation(after, before + arrivals)
  claim are_active(after, begun + arrivals, row, dot)
}

proof fn depart(active: [Edge], begun: [Edge], row: Int, dot: Length) {
  require are_active(active, begun, row, dot)
  claim are_active(active.filter(edge => edge.bottom > row + 1), begun, row + 1, dot)
}

// No shape holds a dot below the edges that have ended and above those that are still to begin.
proof fn blank_row(edges: [Edge], next: Int, shapes: [Shape], row: Int, dot: Length, spot: Spot) {
  require outlines(edges, shapes, dot), 0 <= next <= edges.size
  require next == 0 or (spot.row >= row and are_active([], edges[..next], row, dot))
  require every edge in edges[next..] { edge.top > spot.row }
  claim not is_drawn(shapes, dot, spot)
  claim every shape in shapes { not holds(shape.outline, dot, spot) }
}

// The spot has one cover from each shape that holds it, and no others.
spec fn covers_its_holders(covers: [Cover], shapes: [Shape], dot: Length, spot: Spot) -> Bool {
  every layer: Size {
    covers_over(covers, layer, spot)
      == Int(layer < shapes.size and holds(shapes[layer].outline, dot, spot))
  }
}

proof fn shows_what_is_drawn(
  covers: [Cover],
  active: [Edge],
  edges: [Edge],
  next: Int,
  shapes: [Shape],
  dot: Length,
  spot: Spot,
) {
  require outlines(edges, shapes, dot), 0 <= next <= edges.size
  require are_active(active, edges[..next], spot.row, dot),
    fill_between(covers, active, spot.row, dot)
  require every edge in edges[next..] { edge.top > spot.row }
  claim covers_its_holders(covers, shapes, dot, spot)
  claim shows(covers, shapes, spot) == is_drawn(shapes, dot, spot)

  prove covers_its_holders(covers, shapes, dot, spot)
  prove every cover in covers {
    if cover.has(spot.column) { covers_over(covers, cover.layer, spot) > 0 }
  }
}

// A run that the grid doesn't hold has one of its ends outside.
proof fn has_dot_outside(runs: [Run], run: Run, shapes: [Shape], dot: Length, grid: Grid) {
  require runs.has(run), run.left < run.right, not grid.holds(run)
  require every spot: Spot {
    if times_wanted(runs, spot) > 0 { is_drawn(shapes, dot, spot) }
  }

  claim draws_outside(shapes, dot, grid)

  spec end = Spot {
    row: run.row,
    column: if run.left < 0 { run.left } else { run.right - 1 },
    power: run.power,
  }

  prove times_wanted(runs, end) > 0
  prove is_drawn(shapes, dot, end)
}

// A shape that's marked holds a dot, and one that isn't holds none above `row`.
spec fn are_marked(marks: [Bool], shapes: [Shape], dot: Length, row: Int?) -> Bool {
  opaque

  marks.size == shapes.size and every layer, shape in shapes {
    if marks[layer] {
      not is_too_thin(shape, dot)
    } else {
      every spot: Spot {
        if row is some(end) and spot.row < end { not holds(shape.outline, dot, spot) }
      }
    }
  }
}

spec fn adds_marks(before: [Bool], after: [Bool], covers: [Cover]) -> Bool {
  after.size == before.size and every layer, mark in before {
    after[layer] == (mark or any cover in covers { cover.layer == layer })
  }
}

proof fn skip_blank_rows(
  marks: [Bool],
  edges: [Edge],
  next: Int,
  shapes: [Shape],
  reached: Int,
  row: Int,
  dot: Length,
) {
  require outlines(edges, shapes, dot), 0 <= next <= edges.size
  require are_marked(marks, shapes, dot, if next > 0 { reached } else { none })
  require next == 0 or row == reached or are_active([], edges[..next], reached, dot)
  require every edge in edges[next..] { edge.top >= row }
  claim are_marked(marks, shapes, dot, row)
}

proof fn mark_row(
  before: [Bool],
  after: [Bool],
  covers: [Cover],
  active: [Edge],
  edges: [Edge],
  next: Int,
  shapes: [Shape],
  row: Int,
  dot: Length,
) {
  require outlines(edges, shapes, dot), 0 <= next <= edges.size
  require are_active(active, edges[..next], row, dot), fill_between(covers, active, row, dot)
  require every edge in edges[next..] { edge.top > row }
  require every cover in covers { cover.left < cover.right }
  require are_marked(before, shapes, dot, row), adds_marks(before, after, covers)
  claim are_marked(after, shapes, dot, row + 1)

  prove every spot: Spot {
    if spot.row == row { covers_its_holders(covers, shapes, dot, spot) }
  } by {
    shows_what_is_drawn(covers, active, edges, next, shapes, dot, spot)
  }

  prove every cover in covers {
    if cover.layer < shapes.size { not is_too_thin(shapes[cover.layer], dot) }
  } by {
    spec end = Spot { row, column: cover.left, power: 0 }
    prove covers_over(covers, cover.layer, end) > 0
    prove holds(shapes[cover.layer].outline, dot, end)
  }
}

proof fn all_marked(marks: [Bool], edges: [Edge], shapes: [Shape], row: Int, dot: Length) {
  require outlines(edges, shapes, dot)
  require are_marked(marks, shapes, dot, if edges.size > 0 { row } else { none })
  require edges.is_empty() or are_active([], edges, row, dot)
  claim marks.size == shapes.size
  claim every layer, shape in shapes { marks[layer] != is_too_thin(shape, dot) }
}
