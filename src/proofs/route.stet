// Lemmas that tie a route's time to that of the sweeps which take it.
part of route

proof fn one_more_sweep(
  machine: Machine,
  sweeps: [Sweep],
  at: Int,
  entry: Position,
  time: Int,
  head: Position,
) {
  require 0 <= at < sweeps.size

  spec (start, end) = (sweeps[at].start(), sweeps[at].end())

  require if at == 0 {
    head == entry and start == entry and time == 0
  } else {
    are_timed(machine, sweeps[..at], entry, time, head)
  }

  claim are_timed(
    machine,
    sweeps[..at + 1],
    entry,
    time + motion.travel_time(machine, head, start) + motion.travel_time(machine, start, end),
    end,
  )
}

// The same path, from its other end.
spec fn backward(sweeps: [Sweep]) -> [Sweep] {
  sweeps.reversed().map(each => Sweep { ..each, from: each.to, to: each.from })
}

proof fn times_backward(machine: Machine, down: Route, up: Route, spans: [Span]) {
  require not down.is_upward, is_timed_for(machine, down, spans)
  require up.is_upward, up.top_direction != down.top_direction
  require up.entry == down.exit, up.exit == down.entry, up.time == down.time
  claim is_timed_for(machine, up, spans)

  prove every sweeps: List<Sweep> {
    if go_back_and_forth(machine, sweeps, spans, true, up.top_direction) {
      are_timed(machine, sweeps, up.entry, up.time, up.exit)
    }
  } by {
    prove are_timed(machine, backward(sweeps), down.entry, down.time, down.exit)
    prove every from: Position {
      every to: Position {
        sweep.time_along(machine, from, sweeps, to)
          == sweep.time_along(machine, to, backward(sweeps), from)
      }
    } by {
      same_time_backward(machine, from, sweeps, to)
    }
  }
}

proof fn same_time_backward(machine: Machine, from: Position, sweeps: [Sweep], to: Position) {
  claim sweep.time_along(machine, from, sweeps, to)
    == sweep.time_along(machine, to, backward(sweeps), from)

  if sweeps.last() is some(last) {
    spec earlier = sweeps[..sweeps.size - 1]
    same_time_backward(machine, from, earlier, last.start())
    prove backward(sweeps)[1..] == backward(earlier)
    starts_with_first(machine, to, backward(sweeps), from)
  }
}

proof fn starts_with_first(machine: Machine, from: Position, sweeps: [Sweep], to: Position) {
  require sweeps.size > 0

  spec first = sweeps[0]
  claim sweep.time_along(machine, from, sweeps, to)
    == motion.travel_time(machine, from, first.start())
      + motion.move_time(machine, (first.to - first.from).abs())
      + sweep.time_along(machine, first.end(), sweeps[1..], to)

  if sweeps.size > 1 {
    starts_with_first(machine, from, sweeps[..sweeps.size - 1], sweeps[sweeps.size - 1].start())
  }
}
