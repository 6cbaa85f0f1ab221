// Lemmas that tie a route's time to that of the sweeps which take it.
part of route

proof fn one_more_sweep(
  machine: Machine,
  sweeps: [Sweep],
  at: Int,
  entry: Position,
  time: Int,
  head: Position,
) {
  require 0 <= at < sweeps.size

  spec (start, end) = (sweeps[at].start(), sweeps[at].end())

  require if at == 0 {
    head == entry and start == entry and time == machine.wait()
  } else {
    are_timed(machine, sweeps[..at], entry, time, head) and head.y == sweeps[at - 1].y
  }

  spec wait = if motion.is_jump(machine, head, start) { machine.wait() } else { 0 }

  claim are_timed(
    machine,
    sweeps[..at + 1],
    entry,
    time
      + motion.travel_time(machine, head, start)
      + wait
      + motion.travel_time(machine, start, end),
    end,
  )
}

// The same path, from its other end.
spec fn backward(sweeps: [Sweep]) -> [Sweep] {
  sweeps.reversed().map(each => Sweep { ..each, from: each.to, to: each.from })
}

proof fn times_backward(machine: Machine, down: Route, up: Route, spans: [Span]) {
  require not down.is_upward, is_timed_for(machine, down, spans)
  require up.is_upward, up.top_direction != down.top_direction
  require up.entry == down.exit, up.exit == down.entry, up.time == down.time
  claim is_timed_for(machine, up, spans)

  prove every sweeps: List<Sweep> {
    if go_back_and_forth(machine, sweeps, spans, true, up.top_direction) {
      are_timed(machine, sweeps, up.entry, up.time, up.exit)
    }
  } by {
    prove are_timed(machine, backward(sweeps), down.entry, down.time, down.exit)
    same_waits_backward(machine, sweeps)
    prove every from: Position {
      every to: Position {
        sweep.time_along(machine, from, sweeps, to)
          == sweep.time_along(machine, to, backward(sweeps), from)
      }
    } by {
      same_time_backward(machine, from, sweeps, to)
    }
  }
}

proof fn same_time_backward(machine: Machine, from: Position, sweeps: [Sweep], to: Position) {
  claim sweep.time_along(machine, from, sweeps, to)
    == sweep.time_along(machine, to, backward(sweeps), from)

  if sweeps.last() is some(last) {
    spec earlier = sweeps[..sweeps.size - 1]
    same_time_backward(machine, from, earlier, last.start())
    prove backward(sweeps)[1..] == backward(earlier)
    starts_with_first(machine, to, backward(sweeps), from)
  }
}

proof fn starts_with_first(machine: Machine, from: Position, sweeps: [Sweep], to: Position) {
  require sweeps.size > 0

  spec first = sweeps[0]
  claim sweep.time_along(machine, from, sweeps, to)
    == motion.travel_time(machine, from, first.start())
      + motion.move_time(machine, (first.to - first.from).abs())
      + sweep.time_along(machine, first.end(), sweeps[1..], to)

  if sweeps.size > 1 {
    starts_with_first(machine, from, sweeps[..sweeps.size - 1], sweeps[sweeps.size - 1].start())
  }
}

proof fn same_waits_backward(machine: Machine, sweeps: [Sweep]) {
  claim sweep.time_waiting(machine, sweeps) == sweep.time_waiting(machine, backward(sweeps))

  if sweeps.size > 1 {
    spec earlier = sweeps[..sweeps.size - 1]
    same_waits_backward(machine, earlier)
    prove backward(sweeps)[1..] == backward(earlier)
    waits_from_first(machine, backward(sweeps))
  }
}

proof fn waits_from_first(machine: Machine, sweeps: [Sweep]) {
  require sweeps.size > 1
  claim sweep.time_waiting(machine, sweeps)
    == sweep.time_waiting(machine, sweeps[1..])
      + if motion.is_jump(machine, sweeps[0].end(), sweeps[1].start()) { machine.wait() } else { 0 }

  if sweeps.size > 2 { waits_from_first(machine, sweeps[..sweeps.size - 1]) }
}

// No pass over the spans is quicker than going `least_dots` at full speed.
pub proof fn takes_at_least(
  machine: Machine,
  sweeps: [Sweep],
  spans: [Span],
  from: Position,
  to: Position,
) {
  require is_one_pass(machine, sweeps, spans)
  claim 1000 * machine.dot * least_dots(spans)
    <= sweep.time_along(machine, from, sweeps, to) * machine.speed

  if go_back_and_forth(machine, sweeps, spans, false, :rightward) {
    downward_takes_at_least(machine, sweeps, spans, :rightward, from, to)
  } else if go_back_and_forth(machine, sweeps, spans, false, :leftward) {
    downward_takes_at_least(machine, sweeps, spans, :leftward, from, to)
  } else {
    spec direction: Direction = if go_back_and_forth(machine, sweeps, spans, true, :rightward) {
      :leftward
    } else {
      :rightward
    }

    same_time_backward(machine, from, sweeps, to)
    downward_takes_at_least(machine, backward(sweeps), spans, direction, to, from)
  }
}

proof fn downward_takes_at_least(
  machine: Machine,
  sweeps: [Sweep],
  spans: [Span],
  top_direction: Direction,
  from: Position,
  to: Position,
) {
  require go_back_and_forth(machine, sweeps, spans, false, top_direction)

  spec onward = if sweeps.last() is some(last) { (to.x - last.to).abs() } else { 0 }
  claim 1000 * (machine.dot * least_dots(spans) + onward)
    <= sweep.time_along(machine, from, sweeps, to) * machine.speed

  if sweeps.last() is some(last) {
    spec at = spans.size - 1
    spec length = (last.to - last.from).abs()
    spec step = if at > 0 { (last.from - sweeps[at - 1].to).abs() } else { 0 }
    spec is_rightward = (at % 2 == 0) == (top_direction is :rightward)
    downward_takes_at_least(machine, sweeps[..at], spans[..at], top_direction, from, last.start())
    prove machine.dot * spans[at].least_dots_after(spans[..at].last()) <= step + length by {
      if at > 0 {
        step_is_as_long(machine, sweeps[at - 1], spans[at - 1], last, spans[at], is_rightward)
      }
    }

    no_faster_than_full_speed(machine, length, motion.move_time(machine, length))
    no_faster_than_full_speed(machine, onward, motion.travel_time(machine, last.end(), to))
  }
}

proof fn step_is_as_long(
  machine: Machine,
  first: Sweep,
  above: Span,
  second: Sweep,
  span: Span,
  is_rightward: Bool,
) {
  require crosses(machine, first, above, not is_rightward),
    crosses(machine, second, span, is_rightward)
  claim machine.dot * min((span.left - above.left).abs(), (span.right - above.right).abs())
    <= (second.from - first.to).abs()
}

proof fn no_faster_than_full_speed(machine: Machine, distance: Int, time: Int) {
  require motion.can_go(machine, distance, time)
  claim 1000 * distance <= time * machine.speed
}

pub proof fn more_rows_go_farther(spans: [Span], count: Int) {
  require 0 <= count <= spans.size
  claim least_dots(spans[..count]) <= least_dots(spans)

  if count < spans.size { more_rows_go_farther(spans[..spans.size - 1], count) }
}
