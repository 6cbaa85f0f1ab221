// Small drawings for tests, and a plain model of which dots they ask for.
import random
import ./artwork { Outline, Point, Shape }
import ./fields { Length }
import ./islands { Island }
import ./machine { Machine, Settle }
import ./pieces
import ./raster { Run }
import ./sweep { Sweep }

// It takes 0.1 s and 15 mm to reach full speed. Its dots are 1 mm, to keep the numbers easy.
pub const shop_machine = Machine {
  width: 600_000,
  height: 400_000,
  dot: 1000,
  speed: 300,
  acceleration: 3000,
  delay: 250,
}

// It turns so quickly that it pays to skip a gap of a few dots.
pub const nimble_machine = Machine { ..shop_machine, speed: 50, acceleration: 10_000 }

pub fn nimble_with(settle: Settle) -> Machine { Machine { ..nimble_machine, settle } }

// With few places to choose from, shapes often overlap, touch and pass through a dot's center.
pub type Place = Int where 0 <= it <= 24
pub type Reach = Int where 1 <= it <= 12
pub type Level = Int where 0 <= it <= 3
pub type Corners = List<(Place, Place)> where it.size <= 4

pub type Figure =
  | rectangle(Place, Place, Reach, Reach)
  | circle(Place, Place, Reach)
  | polygon([(Place, Place); 3], more: Corners)

pub type Drawing = List<(Level, Figure)> where it.size <= 8

// Lays out a drawing with `unit` µm between places, and its first place at (`offset`, `offset`).
pub fn shapes_of(drawing: Drawing, unit: Int, offset: Int) -> List<Shape> {
  drawing.map(((level, figure)) => {
    outline: Outline = match figure {
      :rectangle(x, y, w, h) => :rectangle(place(x, y, unit, offset), w * unit, h * unit)
      :circle(x, y, radius) => :circle(place(x, y, unit, offset), radius * unit)
      :polygon(first, more) =>
        :polygon((first[..] + more).map(((x, y)) => place(x, y, unit, offset)))
    }

    Shape { power: level * 33, outline }
  })
}

fn place(x: Int, y: Int, unit: Int, offset: Int) -> Point {
  Point { x: offset + x * unit, y: offset + y * unit }
}

// The power of the last shape that holds the dot's center.
pub fn wanted_power(shapes: [Shape], dot: Int, row: Int, column: Int) -> Int {
  x = (2 * column + 1) * dot
  y = (2 * row + 1) * dot
  shapes.last_where(shape => holds(shape.outline, x, y))?.power else 0
}

// x and y are doubled.
fn holds(outline: Outline, x: Int, y: Int) -> Bool {
  match outline {
    :rectangle(corner, width, height) => {
      0 <= x - 2 * corner.x < 2 * width and 0 <= y - 2 * corner.y < 2 * height
    }
    :circle(center, radius) => {
      (x - 2 * center.x).pow(2) + (y - 2 * center.y).pow(2) <= (2 * radius).pow(2)
    }
    :polygon(corners) => {
      var is_inside = false
      for i, a in corners {
        b = corners[(i + 1) % corners.size]
        if (2 * a.y <= y) == (2 * b.y <= y) { continue }
        side = (b.x - a.x) * (y - 2 * a.y) - (b.y - a.y) * (x - 2 * a.x)
        if side.sign() == (b.y - a.y).sign() { is_inside = not is_inside }
      }

      is_inside
    }
  }
}

// The runs of an artwork file.
pub fn runs_in(text: Str, dot: Length = 1000) -> List<Run> {
  art = artwork.parse(text) catch e { panic("{e.message}") }
  rasterized(art.shapes, dot)
}

// The runs of a drawing with a 1 mm dot for each place, which leaves room for any run-up here.
pub fn runs_of_drawing(drawing: Drawing) -> List<Run> {
  rasterized(shapes_of(drawing, 1000, 20_000))
}

pub fn rasterized(shapes: [Shape], dot: Length = 1000) -> List<Run> {
  raster.rasterize(shapes, dot).runs catch _ { panic("there's no bed to go off") }
}

// How to scatter rectangles, in mm. Their top left corners are in an area that starts at the top of
// the bed.
pub data Spread {
  count: Int,
  has_fewer: Bool = false,  // whether the seed picks a count below that one
  left: Int = 1,
  area: (Int, Int),     // its width and height
  largest: (Int, Int),  // of a rectangle
}

// Generated drawings seldom have more than a few islands, so this makes many.
pub fn scatter(seed: u64, spread: Spread) -> List<Run> {
  var rng = random.new(seed), text = ""
  count = if spread.has_fewer { rng.below(spread.count) } else { spread.count }
  for _ in 0..count {
    text.add("rect 9 {spread.left + rng.below(spread.area.0)} {rng.below(spread.area.1)} ")
    text.add("{1 + rng.below(spread.largest.0)} {1 + rng.below(spread.largest.1)}\n")
  }

  runs_in(text)
}

// One dot of a generated grid. Half of them are bare.
pub type Mark = blank | also_blank | light | dark

pub fn runs_of_grid<width>(grid: [[Mark; width]]) -> List<Run> {
  lines = grid.map(marks => marks.map(mark => [".", ".", "1", "2"][Int(mark)]).join(""))
  runs_of(lines.map(line => line[..]))
}

// Reads runs from a picture, with a digit for each dot's power and "." for bare wood.
pub fn runs_of(rows: [Str], top: Int = 0, left: Int = 0) -> List<Run> {
  var runs = List<Run>()
  for y, line in rows {
    var x = left
    for same in line.bytes.chunks_by(byte => byte) {
      if same[0].to_digit(10) is some(power) {
        runs.push(Run { row: top + y, left: x, right: x + same.size, power: Int(power) })
      }

      x += same.size
    }
  }

  runs
}

// The pieces of a drawing with no protected areas.
pub fn pieces_in(runs: [Run], close_gap: Int) -> List<Island> {
  pieces.find(runs, [], close_gap).all
}

// Which of a pass's sweeps the head has to wait for: the first, and each that has more than 10 mm
// of other rows between it and the one before.
pub fn waited_for(machine: Machine, sweeps: [Sweep]) -> List<Int> {
  rows = sweeps.map(each => each.y / machine.dot)
  var found = List<Int>()
  for at, row in rows {
    if at == 0 or (max(row, rows[at - 1]) - min(row, rows[at - 1]) - 1) * machine.dot > 10_000 {
      found.push(at)
    }
  }

  found
}
