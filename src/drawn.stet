// Which dots the artwork asks for, a dot at a time. `rasterize` is proved against this, so it
// shares no arithmetic with it.
part of raster

// Whether the last shape that holds the spot's dot has its power, and that isn't 0.
pub spec fn is_drawn(shapes: [Shape], dot: Length, spot: Spot) -> Bool {
  spot.power > 0 and any layer in 0..shapes.size {
    holds(shapes[layer].outline, dot, spot)
      and shapes[layer].power == spot.power
      and every later in layer + 1..shapes.size { not holds(shapes[later].outline, dot, spot) }
  }
}

// Whether the shape holds no dot at all, on the bed or off it.
pub spec fn is_too_thin(shape: Shape, dot: Length) -> Bool {
  every spot: Spot { not holds(shape.outline, dot, spot) }
}

// Whether the center of the spot's dot is inside. All lengths are doubled.
spec fn holds(outline: Outline, dot: Length, spot: Spot) -> Bool {
  (x, y) = (center_of(spot.column, dot), center_of(spot.row, dot))
  match outline {
    :rectangle(corner, width, height) =>
      0 <= x - 2 * corner.x < 2 * width and 0 <= y - 2 * corner.y < 2 * height
    :circle(center, radius) => is_in_circle(center, radius, x, y)
    :polygon(corners) => sides_passed(corners, corners.size, dot, spot) % 2 == 1
  }
}

// Whether a rectangle in the area's place would hold the spot's dot.
pub spec fn is_in_area(area: Area, dot: Length, spot: Spot) -> Bool {
  holds(:rectangle(area.corner, area.width, area.height), dot, spot)
}

spec fn center_of(cell: Int, dot: Length) -> Int { (2 * cell + 1) * dot }

spec fn is_in_circle(center: Point, radius: Length, x: Int, y: Int) -> Bool {
  (across, down) = (x - 2 * center.x, y - 2 * center.y)
  across * across + down * down <= 4 * radius * radius
}

// How many of a polygon's first `count` sides are met on the way from the far left to the center of
// the spot's dot.
spec fn sides_passed(corners: [Point], count: Int, dot: Length, spot: Spot) -> Int {
  claim result >= 0

  if not (0 < count <= corners.size) { return 0 }
  sides_passed(corners, count - 1, dot, spot)
    + Int(is_passed(corners[count - 1], corners[count % corners.size], dot, spot))
}

// A side includes its upper end, and not its lower one.
spec fn is_passed(a: Point, b: Point, dot: Length, spot: Spot) -> Bool {
  (x, y) = (center_of(spot.column, dot), center_of(spot.row, dot))
  (2 * a.y <= y < 2 * b.y and is_past_line(a, b, x, y))
    or (2 * b.y <= y < 2 * a.y and is_past_line(b, a, x, y))
}

// Whether (x, y) is on the line or to its right.
spec fn is_past_line(upper: Point, lower: Point, x: Int, y: Int) -> Bool {
  (x - 2 * upper.x) * (lower.y - upper.y) >= (y - 2 * upper.y) * (lower.x - upper.x)
}

pub spec fn draws_outside(shapes: [Shape], dot: Length, grid: Grid) -> Bool {
  any spot: Spot {
    is_drawn(shapes, dot, spot)
      and not (0 <= spot.row < grid.rows and 0 <= spot.column < grid.columns)
  }
}
