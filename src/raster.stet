// Turns shapes into runs of dots, a row at a time. The work follows the shapes' edges, so it
// doesn't grow with the area that they cover.
//
// A dot belongs to a shape if its center is inside. A center that's exactly on a straight edge goes
// to the shape to its right or below it, so shapes that share an edge leave no gap. One on a
// circle's rim is inside.
part drawn, proofs/raster

import ./artwork { Area, Outline, Point, Power, Shape }
import ./fields { Length, max_length }

// The number of a row or a column. Shapes may hang over the bed, so it may be negative.
pub type Cell = Int where -2 * max_length <= it <= 2 * max_length

// The dots of one row from column `left` up to, but not including, column `right`.
pub data Run { row: Cell, left: Cell, right: Cell, power: Power }

// One dot, at one power. Claims use it to ask how often that's wanted, and how often it's burned.
pub data Spot { row: Int, column: Int, power: Power }

pub spec fn Run.has(self, spot: Spot) -> Bool {
  @row == spot.row and @left <= spot.column < @right and @power == spot.power
}

pub spec fn times_wanted(runs: [Run], spot: Spot) -> Int { runs.count(run => run.has(spot)) }

// The runs go from top to bottom and from left to right. None is empty, and no two share a dot.
pub spec fn is_in_order(runs: [Run]) -> Bool {
  every j, late in runs {
    late.left < late.right and every i in 0..j { comes_before(runs[i], late) }
  }
}

pub spec fn comes_before(early: Run, late: Run) -> Bool {
  early.row < late.row or (early.row == late.row and early.right <= late.left)
}

// The runs to burn, and whether each shape holds a dot, even one that a later shape covers.
pub data Dots { runs: List<Run>, holds_dot: List<Bool> }

// The whole dots that a bed has room for.
pub data Grid { columns: Int, rows: Int }

// Some of this run is outside the grid.
pub data OffGrid { run: Run }

fn Grid.holds(self, run: Run) -> Bool {
  0 <= run.row < @rows and 0 <= run.left and run.right <= @columns
}

// A part of a shape's outline, which crosses the rows from `top` up to `bottom`, once each.
type Edge { layer: Size, top: Int, bottom: Int, path: EdgePath }
  claim @top < @bottom
  claim if @path is :slope(upper, lower) { upper.y < lower.y }

type EdgePath =
  | upright(column: Int)
  | slope(upper: Point, lower: Point)
  | left_arc(center: Point, radius: Length)
  | right_arc(center: Point, radius: Length)

// The columns of one row that the shape at position `layer` covers.
data Cover { left: Int, right: Int, layer: Size }

// The runs are from top to bottom and from left to right. None is empty or has power 0, and two
// that touch have different powers. Given a grid, it fails at the first row with a dot outside it,
// since a shape can have far more dots off the bed than would fit in memory.
pub fn rasterize(shapes: [Shape], dot: Length, bed: Grid? = none) -> Dots {
  claim if succeeds { is_in_order(result.runs) }
  claim if succeeds {
    every spot: Spot {
      times_wanted(result.runs, spot) == Int(is_drawn(shapes, dot, spot))
    }
  }

  claim if succeeds {
    result.holds_dot.size == shapes.size
      and every layer, shape in shapes { result.holds_dot[layer] != is_too_thin(shape, dot) }
  }

  claim if fails { bed is some(grid) and draws_outside(shapes, dot, grid) }

  edges = edges_from_top(shapes, dot)
  var runs = List<Run>(), active = List<Edge>(), next = 0, row = 0
  var covers = List<Cover>(), crossings = List<Int>(), open = Heap<Cover>()
  var holds_dot = List.filled(shapes.size, false)
  while next < edges.size or not active.is_empty() {
    invariant is_in_order(runs) and open.is_empty()
    invariant if next == 0 {
      runs.is_empty() and active.is_empty()
    } else {
      every edge in edges[next..] { edge.top >= row }
    }

    // The rows above `row` are finished, and `active` has the edges that go on below them.
    invariant are_active(active, edges[..next], row, dot)
    invariant every spot: Spot {
      times_wanted(runs, spot) == Int(next > 0 and spot.row < row and is_drawn(shapes, dot, spot))
    }

    invariant are_marked(holds_dot, shapes, dot, if next > 0 { row } else { none })

    spec reached = row

    if active.is_empty() { row = edges[next].top }
    proof skip_blank_rows(holds_dot, edges, next, shapes, reached, row, dot)
    prove every spot: Spot {
      if spot.row < row and (next == 0 or spot.row >= reached) { not is_drawn(shapes, dot, spot) }
    } by {
      blank_row(edges, next, shapes, reached, dot, spot)
    }

    spec waiting = active
    arrivals = edges[next..].partition_point(edge => edge.top == row)
    if arrivals > 0 {
      active.extend(edges[next..next + arrivals])
      active.sort_by_int(edge => edge.layer)
      proof arrive(waiting, active, edges[..next], edges[next..next + arrivals], row, dot)
      prove edges[..next] + edges[next..next + arrivals] == edges[..next + arrivals]
      next += arrivals
    }

    prove every edge in edges[next..] { edge.top > row }
    find_covers(active, row, dot, edit crossings, edit covers)
    prove every spot: Spot {
      if spot.row == row { shows(covers, shapes, spot) == is_drawn(shapes, dot, spot) }
    } by {
      shows_what_is_drawn(covers, active, edges, next, shapes, dot, spot)
    }

    spec marked = holds_dot
    mark_holders(covers, edit holds_dot)
    proof mark_row(marked, holds_dot, covers, active, edges, next, shapes, row, dot)
    row_start = runs.size
    paint(covers, shapes, row, edit open, edit runs)
    if bed is some(grid)
        and runs[row_start..].first_where(run => not grid.holds(run)) is some(run) {
      proof has_dot_outside(runs, run, shapes, dot, grid)
      fail OffGrid { run }
    }

    proof depart(active, edges[..next], row, dot)
    row += 1
    active.retain(edge => edge.bottom > row)
  }

  prove every spot: Spot {
    if next == 0 or spot.row >= row { not is_drawn(shapes, dot, spot) }
  } by {
    blank_row(edges, next, shapes, row, dot, spot)
  }

  proof all_marked(holds_dot, edges, shapes, row, dot)
  Dots { runs, holds_dot }
}

fn mark_holders(covers: [Cover], edit holds_dot: List<Bool>) {
  claim adds_marks(old holds_dot, holds_dot, covers)

  for cover in covers { holds_dot[cover.layer] = true }
}

fn edges_from_top(shapes: [Shape], dot: Length) -> List<Edge> {
  claim result.sorted((a, b) => a.top < b.top)
  claim outlines(result, shapes, dot)

  var edges = List<Edge>()
  for layer, shape in shapes {
    invariant outlines(edges, shapes[..layer], dot)

    add_outline(edit edges, layer, shape.outline, dot)
  }

  edges.sort_by_int(edge => edge.top)
  edges
}

fn add_outline(edit edges: List<Edge>, layer: Size, outline: Outline, dot: Length) {
  claim every spot: Spot {
    every other: Size {
      (edges_passed(edges, other, dot, spot) - edges_passed(old edges, other, dot, spot)) % 2
        == Int(other == layer and holds(outline, dot, spot))
    }
  }

  match outline {
    :rectangle(corner, width, height) => {
      (top, bottom) = (first_cell(corner.y, dot), first_cell(corner.y + height, dot))
      add_edge(edit edges, layer, top, bottom, :upright(first_cell(corner.x, dot)))
      add_edge(edit edges, layer, top, bottom, :upright(first_cell(corner.x + width, dot)))
    }
    :circle(center, radius) => {
      top = first_cell(center.y - radius, dot)
      bottom = (2 * (center.y + radius) - dot).floor_div(2 * dot) + 1
      add_edge(edit edges, layer, top, bottom, :left_arc(center, radius))
      add_edge(edit edges, layer, top, bottom, :right_arc(center, radius))
      prove every spot: Spot {
        if holds(outline, dot, spot) { top <= spot.row < bottom }
      } by {
        within_radius(center, radius, center_of(spot.column, dot), center_of(spot.row, dot))
      }
    }
    :polygon(corners) => for i, from in corners {
      invariant every spot: Spot {
        every other: Size {
          edges_passed(edges, other, dot, spot)
            == edges_passed(old edges, other, dot, spot)
              + if other == layer { sides_passed(corners, i, dot, spot) } else { 0 }
        }
      }

      add_side(edit edges, layer, from, corners[(i + 1) % corners.size], dot)
    }
  }
}

fn add_side(edit edges: List<Edge>, layer: Size, from: Point, to: Point, dot: Length) {
  claim every spot: Spot {
    every other: Size {
      edges_passed(edges, other, dot, spot)
        == edges_passed(old edges, other, dot, spot)
          + Int(other == layer and is_passed(from, to, dot, spot))
    }
  }

  (upper, lower) = if from.y < to.y { (from, to) } else { (to, from) }
  (top, bottom) = (first_cell(upper.y, dot), first_cell(lower.y, dot))
  add_edge(edit edges, layer, top, bottom, :slope(upper, lower))
}

fn add_edge(edit edges: List<Edge>, layer: Size, top: Int, bottom: Int, path: EdgePath) {
  proved require if top < bottom and path is :slope(upper, lower) { upper.y < lower.y }

  if top < bottom { edges.push(Edge { layer, top, bottom, path }) }
}

// The dots in the rows from `top` up to `bottom`, and the columns from `left` up to `right`.
pub data Block { top: Int, bottom: Int, left: Int, right: Int }

pub spec fn Block.has(self, spot: Spot) -> Bool {
  @top <= spot.row < @bottom and @left <= spot.column < @right
}

// The dots that a rectangle in the area's place would hold.
pub fn block_of(area: Area, dot: Length) -> Block {
  claim every spot: Spot { result.has(spot) == is_in_area(area, dot, spot) }

  Block {
    top: first_cell(area.corner.y, dot),
    bottom: first_cell(area.corner.y + area.height, dot),
    left: first_cell(area.corner.x, dot),
    right: first_cell(area.corner.x + area.width, dot),
  }
}

// Returns the first row or column whose center is at `position` or past it.
fn first_cell(position: Int, dot: Length) -> Int {
  claim every cell: Int { (result <= cell) == (2 * position <= center_of(cell, dot)) }

  (2 * position - dot).ceil_div(2 * dot)
}

// Returns the first column to the right of the edge. Lengths are doubled here, which makes the
// center of a dot a whole number.
fn EdgePath.crossing(self, row: Int, dot: Length) -> Int {
  proved require if self is :slope(upper, lower) { upper.y < lower.y }
  claim every spot: Spot {
    if spot.row == row { (result <= spot.column) == @is_left_of(dot, spot) }
  }

  y = (2 * row + 1) * dot
  match self {
    :upright(column) => column
    :slope(upper, lower) => {
      height = lower.y - upper.y
      column = ((2 * upper.x - dot) * height + (y - 2 * upper.y) * (lower.x - upper.x)).ceil_div(
        2 * dot * height
      )
      prove every spot: Spot {
        (column <= spot.column) == is_past_line(upper, lower, center_of(spot.column, dot), y)
      }

      column
    }
    :left_arc(center, radius) => {
      (2 * center.x - half_chord(center, radius, y) - dot).ceil_div(2 * dot)
    }
    :right_arc(center, radius) => {
      (2 * center.x + half_chord(center, radius, y) - dot).floor_div(2 * dot) + 1
    }
  }
}

// How far the circle reaches to each side of its center, at y. Both are doubled.
fn half_chord(center: Point, radius: Length, y: Int) -> Int {
  claim result >= 0
  claim every spot: Spot {
    every dot: Length {
      is_in_circle(center, radius, center_of(spot.column, dot), y)
        == ((center_of(spot.column, dot) - 2 * center.x).abs() <= result)
    }
  }

  down = y - 2 * center.y
  (4 * radius * radius - down * down).isqrt()
}

// Pairs up each shape's crossings, which is the even-odd rule, and sorts the covers from the left.
fn find_covers(
  active: [Edge],
  row: Int,
  dot: Length,
  edit crossings: List<Int>,
  edit covers: List<Cover>,
) {
  proved require crossings.is_empty(), active.sorted((a, b) => a.layer < b.layer)
  proved require every edge in active { edge.top <= row < edge.bottom }
  claim crossings.is_empty() and are_from_left(covers)
  claim fill_between(covers, active, row, dot)

  covers.clear()
  for i, edge in active {
    spec first = i - crossings.size

    invariant 0 <= first and (i < active.size or first == i)
    invariant every cover in covers { cover.left < cover.right }
    invariant every j in first..i { active[j].layer == active[i].layer }
    invariant first == 0 or i == active.size or active[first - 1].layer < active[i].layer
    invariant fill_between(covers, active[..first], row, dot)
    invariant every spot: Spot {
      if spot.row == row {
        crossings.count(at => at <= spot.column)
          == active[first..i].count(each => each.path.is_left_of(dot, spot))
      }
    }

    crossings.push(edge.path.crossing(row, dot))
    if i + 1 < active.size and active[i + 1].layer == edge.layer { continue }
    spec before = covers
    spec found = crossings
    add_covers(edit covers, edge.layer, edit crossings)
    proof one_more_shape(
      before,
      covers,
      found,
      active[..first],
      active[first..i + 1],
      edge.layer,
      row,
      dot,
    )
    prove active[..first] + active[first..i + 1] == active[..i + 1]
  }

  covers.sort_by_int(cover => cover.left)
}

// Uses up one shape's crossings of the row.
fn add_covers(edit covers: List<Cover>, layer: Size, edit crossings: List<Int>) {
  proved require every cover in covers { cover.left < cover.right }
  claim crossings.is_empty(), every cover in covers { cover.left < cover.right }
  claim adds_pairs(old covers, covers, layer, old crossings)

  if crossings.size > 2 or crossings[0] > crossings[1] { crossings.sort() }
  prove crossings.is_sorted()
  for at in 0..crossings.size by 2 {
    invariant every cover in covers { cover.left < cover.right }
    invariant at % 2 == 0
      and at <= crossings.size
      and adds_pairs(old covers, covers, layer, crossings[..at])

    cover = Cover { left: crossings[at], right: crossings[at + 1], layer }
    prove every spot: Spot {
      crossings[..at + 2].count(each => each <= spot.column) % 2
        == crossings[..at].count(each => each <= spot.column) % 2 + Int(cover.has(spot.column))
    } by {
      one_more_pair(crossings, at, spot.column)
    }

    if cover.left < cover.right { covers.push(cover) }
  }

  crossings.clear()
}

spec fn are_from_left(covers: [Cover]) -> Bool {
  every j, cover in covers {
    cover.left < cover.right and every i in 0..j { covers[i].left <= cover.left }
  }
}

// A heap may put either of two equals first. Of one shape's covers, that mustn't be one that has
// ended.
fn is_above(a: Cover, b: Cover) -> Bool {
  a.layer > b.layer or (a.layer == b.layer and a.right > b.right)
}

// Walks along the row, giving each dot the power of the uppermost shape there. `open` holds the
// covers that have begun, and drops one that has ended when it comes to the top.
fn paint(
  covers: [Cover],
  shapes: [Shape],
  row: Cell,
  edit open: Heap<Cover>,
  edit runs: List<Run>,
) {
  proved require are_from_left(covers), open.is_empty()
  proved require is_in_order(runs), every run in runs { run.row < row }
  claim open.is_empty()
  claim is_in_order(runs), every run in runs { run.row <= row }
  claim every spot: Spot {
    times_wanted(runs, spot)
      == times_wanted(old runs, spot) + Int(spot.row == row and shows(covers, shapes, spot))
  }

  var column = 0, next = 0
  while next < covers.size or not open.is_empty() {
    invariant if next == 0 {
      open.is_empty()
    } else {
      every cover in covers[next..] { column <= cover.left }
    }

    invariant every run in runs {
      run.row < row or (run.row == row and next > 0 and run.right <= column)
    }

    invariant holds_those_begun(open.items(), covers[..next], column)
    invariant every spot: Spot {
      times_wanted(runs, spot)
        == times_wanted(old runs, spot) + Int(
          spot.row == row and next > 0 and spot.column < column and shows(covers, shapes, spot)
        )
    }

    if open.is_empty() { column = covers[next].left }

    while next < covers.size and covers[next].left == column {
      invariant holds_those_begun(open.items(), covers[..next], column)
      invariant 0 <= next <= covers.size and is_heap(open.items(), is_above)
      invariant if open.peek() is some(cover) { column < cover.right and next > 0 }

      open.push(covers[next], is_above)
      next += 1
    }

    uppermost = open.peek() else panic("a cover was open, or has just begun")
    right = if next < covers.size {
      min(uppermost.right, covers[next].left)
    } else {
      uppermost.right
    }

    power = shapes[uppermost.layer].power
    prove every spot: Spot {
      if column <= spot.column < right {
        shows(covers, shapes, spot) == (spot.power == power and power > 0)
      }
    }

    if power > 0 { add_run(edit runs, Run { row, left: column, right, power }) }
    column = right
    while open.peek() is some(cover) and cover.right <= column { open.pop(is_above) }
  }
}

// Adds a run after the others, and joins it to the last one if it continues it.
pub fn add_run(edit runs: List<Run>, run: Run) {
  claim if is_in_order(old runs)
      and run.left < run.right
      and every early in old runs { comes_before(early, run) } {
    is_in_order(runs) and every each in runs {
      each.row < run.row or (each.row == run.row and each.right <= run.right)
    }
  }

  claim if is_in_order(old runs) and run.left < run.right {
    every spot: Spot {
      times_wanted(runs, spot) == times_wanted(old runs, spot) + Int(run.has(spot))
    }
  }

  if runs.last() is some(last)
      and (last.row, last.right, last.power) == (run.row, run.left, run.power) {
    runs[runs.size - 1].right = run.right
  } else {
    runs.push(run)
  }
}
