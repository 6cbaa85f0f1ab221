// The ways to engrave some rows in one pass: back and forth, from the top or from the bottom.
part proofs/route

import ./machine { Machine }
import ./motion { Position }
import ./raster { Cell, Run }
import ./sweep { Direction, Sweep }

// The columns that one sweep has to cross, from its first dot to just past its last.
pub data Span { row: Cell, left: Cell, right: Cell }

// The two are on the same row.
pub fn Span.with(self, other: Span) -> Span {
  Span { row: @row, left: min(@left, other.left), right: max(@right, other.right) }
}

// The head goes at least this many dots sideways to sweep this span, coming from the one above.
pub fn Span.least_dots_after(self, above: Span?) -> Int {
  step = if above is some(other) {
    min((@left - other.left).abs(), (@right - other.right).abs())
  } else {
    0
  }

  step + max(@right - @left, 0)
}

// One pass over the spans goes at least this many dots sideways, as `takes_at_least` proves.
pub spec fn least_dots(spans: [Span]) -> Int {
  last = spans.last() else return 0
  earlier = spans[..spans.size - 1]
  least_dots(earlier) + last.least_dots_after(earlier.last())
}

// A span for each row that has runs. They're in the order that `raster.rasterize` gives.
pub fn spans_over(runs: [Run]) -> List<Span> {
  claim result == rows_of(runs)

  runs
    .chunks_by(run => run.row)
    .map(row => Span { row: row[0].row, left: row[0].left, right: row[row.size - 1].right })
}

pub spec fn rows_of(runs: [Run]) -> [Span] {
  runs
    .chunks_by(run => run.row)
    .map(row => Span { row: row[0].row, left: row[0].left, right: row[row.size - 1].right })
}

pub data Route {
  is_upward: Bool,
  top_direction: Direction,  // that of the top row. The rows below it alternate.
  entry: Position,
  exit: Position,
  time: Int,  // µs from reaching the entry to reaching the exit, so it has the waits
}

// The spans are from top to bottom, and have to fit on the bed.
pub fn all_routes(machine: Machine, spans: [Span]) -> [Route; 4] {
  claim every is_upward: Bool {
    every direction: Direction {
      result.any(route => route.is_upward == is_upward and route.top_direction == direction)
    }
  }

  claim every route in result { is_timed_for(machine, route, spans) }

  rightward = downward(machine, spans, :rightward)
  leftward = downward(machine, spans, :leftward)

  // The upward routes aren't timed, but take their times from the downward ones.
  proof times_backward(machine, rightward, rightward.reversed(), spans)
  proof times_backward(machine, leftward, leftward.reversed(), spans)
  [rightward, leftward, rightward.reversed(), leftward.reversed()]
}

fn downward(machine: Machine, spans: [Span], top_direction: Direction) -> Route {
  claim not result.is_upward and result.top_direction == top_direction
  claim is_timed_for(machine, result, spans)

  (entry, _) = sweep.ends(machine, spans[0].row, spans[0].left, spans[0].right, top_direction)
  var head = entry, time = machine.wait(), direction = top_direction
  for at, span in spans {
    invariant (direction == top_direction) == (at % 2 == 0)
      and (at > 0 or (head == entry and time == machine.wait()))
    invariant every sweeps: List<Sweep> {
      if at > 0 and go_back_and_forth(machine, sweeps, spans, false, top_direction) {
        are_timed(machine, sweeps[..at], entry, time, head) and head.y == sweeps[at - 1].y
      }
    }

    (start, end) = sweep.ends(machine, span.row, span.left, span.right, direction)
    wait = if motion.is_jump(machine, head, start) { machine.wait() } else { 0 }
    step = motion.travel_time(machine, head, start) + wait + motion.travel_time(machine, start, end)
    prove every sweeps: List<Sweep> {
      if go_back_and_forth(machine, sweeps, spans, false, top_direction) {
        are_timed(machine, sweeps[..at + 1], entry, time + step, end)
      }
    } by {
      one_more_sweep(machine, sweeps, at, entry, time, head)
    }

    time += step
    head = end
    direction = direction.opposite()
  }

  Route { is_upward: false, top_direction, entry, exit: head, time }
}

// A path takes as long backward as forward.
fn Route.reversed(self) -> Route {
  Route {
    is_upward: not @is_upward,
    top_direction: @top_direction.opposite(),
    entry: @exit,
    exit: @entry,
    time: @time,
  }
}

// The direction of a sweep, counting from 0 at the top.
pub fn Route.direction_of(self, index: Size) -> Direction {
  if index % 2 == 0 { @top_direction } else { @top_direction.opposite() }
}

// The time to come from one place, follow the route and go on to another.
pub fn Route.time_between(self, machine: Machine, from: Position, to: Position) -> Int {
  claim result == @exact_time(machine, from, to)

  motion.travel_time(machine, from, @entry) + @time + motion.travel_time(machine, @exit, to)
}

pub spec fn Route.exact_time(self, machine: Machine, from: Position, to: Position) -> Int {
  motion.travel_time(machine, from, @entry) + @time + motion.travel_time(machine, @exit, to)
}

pub fn quickest(machine: Machine, routes: [Route; 4], from: Position, to: Position) -> Route {
  claim routes.has(result)
  claim every other in routes {
    result.exact_time(machine, from, to) <= other.exact_time(machine, from, to)
  }

  routes.min_by(route => route.time_between(machine, from, to)) else never
}

// Whether the sweeps make one pass over the spans, from any of its four corners.
pub spec fn is_one_pass(machine: Machine, sweeps: [Sweep], spans: [Span]) -> Bool {
  any is_upward: Bool {
    any direction: Direction {
      go_back_and_forth(machine, sweeps, spans, is_upward, direction)
    }
  }
}

// Whether the sweeps make one pass over the spans: one for each, with a run-up at both ends, and in
// alternate directions.
pub spec fn go_back_and_forth(
  machine: Machine,
  sweeps: [Sweep],
  spans: [Span],
  is_upward: Bool,
  top_direction: Direction,
) -> Bool {
  sweeps.size == spans.size and every i, span in spans {
    crosses(
      machine,
      sweeps[if is_upward { spans.size - 1 - i } else { i }],
      span,
      (i % 2 == 0) == (top_direction is :rightward),
    )
  }
}

spec fn crosses(machine: Machine, each: Sweep, span: Span, is_rightward: Bool) -> Bool {
  left = span.left * machine.dot - motion.run_up(machine)
  right = span.right * machine.dot + motion.run_up(machine)
  each.y == span.row * machine.dot + machine.dot / 2
    and if is_rightward {
      each.from == left and each.to == right
    } else {
      each.from == right and each.to == left
    }
}

// The time in µs to come from one place, make one pass with its waits, and go on to another.
pub spec fn pass_time(machine: Machine, from: Position, sweeps: [Sweep], to: Position) -> Int {
  sweep.time_along(machine, from, sweeps, to) + sweep.time_waiting(machine, sweeps)
}

// Any sweeps that take this route over the spans take just the time that it says.
pub spec fn is_timed_for(machine: Machine, route: Route, spans: [Span]) -> Bool {
  every sweeps: List<Sweep> {
    if go_back_and_forth(machine, sweeps, spans, route.is_upward, route.top_direction) {
      are_timed(machine, sweeps, route.entry, route.time, route.exit)
    }
  }
}

pub spec fn are_timed(
  machine: Machine,
  sweeps: [Sweep],
  entry: Position,
  time: Int,
  exit: Position,
) -> Bool {
  every from: Position {
    every to: Position {
      pass_time(machine, from, sweeps, to)
        == motion.travel_time(machine, from, entry) + time + motion.travel_time(machine, exit, to)
    }
  }
}
