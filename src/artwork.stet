// Filled shapes with power levels, areas to keep seams out of, and the file that lists them.
// Lengths are in µm, from the top left corner of the bed.
import ./fields { BadLine, Coordinate, Length }

const max_power = 100

// A percentage of full power. A shape with power 0 leaves its area unburned.
pub type Power = Int where 0 <= it <= max_power

pub data Point { x: Coordinate, y: Coordinate }

pub type Outline =
  | rectangle(corner: Point, width: Length, height: Length)
  | circle(center: Point, radius: Length)
  | polygon(corners: List<Point>)

pub data Shape { power: Power, outline: Outline }

// A rectangle that no seam may run through. It burns and covers nothing.
pub data Area { corner: Point, width: Length, height: Length }

// The shapes are in the order of the file, in which later ones cover earlier ones.
pub data Artwork {
  shapes: List<Shape> = [],
  line_numbers: List<Int> = [],  // one for each shape
  protected: List<Area> = [],
}

table Kind | usage: Str {
  rect     | "rect POWER X Y WIDTH HEIGHT"
  circle   | "circle POWER X Y RADIUS"
  polygon  | "polygon POWER X Y X Y X Y ..."
}

pub fn parse(text: Str) -> Artwork {
  var art = Artwork {}
  fields.each_line(text, (line_number, name, values) => {
    if name == "whole" {
      art.protected.push(parse_area(values))
    } else {
      art.shapes.push(parse_shape(name, values))
      art.line_numbers.push(line_number)
    }
  })

  art
}

fn parse_area(values: [Str]) -> Area {
  [x, y, width, height] = values else fail BadLine { message: "expected `whole X Y WIDTH HEIGHT`" }
  Area { corner: point(x, y), width: fields.length(width), height: fields.length(height) }
}

fn parse_shape(name: Str, values: [Str]) -> Shape {
  kind = Kind.from_name(name)
    else fail BadLine { message: "expected rect, circle, polygon or whole, not `{name}`" }

  outline: Outline = match (kind, values) {
    (:rect, [_, x, y, width, height]) => {
      :rectangle(point(x, y), fields.length(width), fields.length(height))
    }
    (:circle, [_, x, y, radius]) => :circle(point(x, y), fields.length(radius))
    (:polygon, _) if values.size >= 7 and values.size % 2 == 1 => :polygon(points(values[1..]))
    else => fail BadLine { message: "expected `{kind.usage}`" }
  }

  Shape { power: fields.whole_number("power", values[0], 0, max_power), outline }
}

fn points(words: [Str]) -> List<Point> { words.chunks(2).map(pair => point(pair[0], pair[1])) }

fn point(x: Str, y: Str) -> Point { Point { x: fields.coordinate(x), y: fields.coordinate(y) } }
