// The ways to engrave some rows in one pass: back and forth, from the top or from the bottom.
import ./machine { Machine }
import ./motion { Position }
import ./raster { Cell }
import ./sweep { Direction }

// The columns that one sweep has to cross, from its first dot to just past its last.
pub data Span { row: Cell, left: Cell, right: Cell }

// The two are on the same row.
pub fn Span.with(self, other: Span) -> Span {
  Span { row: @row, left: min(@left, other.left), right: max(@right, other.right) }
}

pub data Route {
  is_upward: Bool,
  top_direction: Direction,  // that of the top row. The rows below it alternate.
  entry: Position,
  exit: Position,
  time: Int,  // µs from entry to exit
}

// The spans are from top to bottom, and have to fit on the bed.
pub fn all_routes(machine: Machine, spans: [Span]) -> [Route; 4] {
  rightward = downward(machine, spans, :rightward)
  leftward = downward(machine, spans, :leftward)
  [rightward, leftward, rightward.reversed(), leftward.reversed()]
}

fn downward(machine: Machine, spans: [Span], top_direction: Direction) -> Route {
  (entry, _) = sweep.ends(machine, spans[0].row, spans[0].left, spans[0].right, top_direction)
  var head = entry, time = 0, direction = top_direction
  for span in spans {
    (start, end) = sweep.ends(machine, span.row, span.left, span.right, direction)
    time += motion.travel_time(machine, head, start) + motion.travel_time(machine, start, end)
    head = end
    direction = direction.opposite()
  }

  Route { is_upward: false, top_direction, entry, exit: head, time }
}

// A path takes as long backward as forward.
fn Route.reversed(self) -> Route {
  Route {
    is_upward: not @is_upward,
    top_direction: @top_direction.opposite(),
    entry: @exit,
    exit: @entry,
    time: @time,
  }
}

// The direction of a sweep, counting from 0 at the top.
pub fn Route.direction_of(self, index: Size) -> Direction {
  if index % 2 == 0 { @top_direction } else { @top_direction.opposite() }
}

// The time to come from one place, follow the route and go on to another.
pub fn Route.time_between(self, machine: Machine, from: Position, to: Position) -> Int {
  claim result == @exact_time(machine, from, to)

  motion.travel_time(machine, from, @entry) + @time + motion.travel_time(machine, @exit, to)
}

pub spec fn Route.exact_time(self, machine: Machine, from: Position, to: Position) -> Int {
  motion.travel_time(machine, from, @entry) + @time + motion.travel_time(machine, @exit, to)
}

pub fn quickest(machine: Machine, routes: [Route; 4], from: Position, to: Position) -> Route {
  claim routes.has(result)
  claim every other in routes {
    result.exact_time(machine, from, to) <= other.exact_time(machine, from, to)
  }

  routes.min_by(route => route.time_between(machine, from, to)) else never
}
