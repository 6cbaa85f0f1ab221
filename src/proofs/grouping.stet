// How cutting and joining groups changes the time of the whole job.
part of grouping

// Either nothing has changed, or there are fewer groups. If seams are free, they take no longer.
spec fn is_joined_from(machine: Machine, groups: [Group], before: [Group], price: Int) -> Bool {
  groups == before
    or (0 < groups.size < before.size
      and (price > 0
        or total_time(machine, routes_of(groups)) <= total_time(machine, routes_of(before))))
}

spec fn pays_up_to(machine: Machine, groups: [Group], early: Int, end: Int, price: Int) -> Bool {
  every late in early + 1..min(end, groups.size) {
    separation_pays(machine, groups, early, late, price)
  }
}

spec fn exit_of(routes: [Route]) -> Position { routes.last()?.exit else home }

spec fn entry_of(routes: [Route]) -> Position { routes.first()?.entry else home }

// The time that doesn't depend on what comes between these two parts of a job.
spec fn time_outside(machine: Machine, earlier: [Route], later: [Route]) -> Int {
  total_time(machine, earlier + later)
    - motion.travel_time(machine, exit_of(earlier), entry_of(later))
}

proof fn splits(machine: Machine, earlier: [Route], middle: [Route], later: [Route]) {
  claim total_time(machine, earlier + middle + later)
    == time_outside(machine, earlier, later)
      + time_through(machine, exit_of(earlier), middle, entry_of(later))

  drops_earlier(machine, home, earlier, middle + later, later)
  drops_later(machine, exit_of(earlier), middle, later)
}

proof fn drops_earlier(machine: Machine, from: Position, earlier: [Route], a: [Route], b: [Route]) {
  spec head = earlier.last()?.exit else from
  claim time_through(machine, from, earlier + a, home)
      - time_through(machine, from, earlier + b, home)
    == time_through(machine, head, a, home) - time_through(machine, head, b, home)

  if earlier.size > 0 { drops_earlier(machine, earlier[0].exit, earlier[1..], a, b) }
}

proof fn drops_later(machine: Machine, from: Position, middle: [Route], later: [Route]) {
  claim time_through(machine, from, middle + later, home)
      - time_through(machine, from, middle, entry_of(later))
    == time_through(machine, entry_of(later), later, home)
      - motion.travel_time(machine, entry_of(later), entry_of(later))

  if middle.size > 0 { drops_later(machine, middle[0].exit, middle[1..], later) }
}

// What the job gains if `middle` takes the place of the routes from `start` up to `end`.
spec fn change(machine: Machine, routes: [Route], start: Int, end: Int, middle: [Route]) -> Int {
  require 0 <= start <= end <= routes.size

  (from, to) = (exit_of(routes[..start]), entry_of(routes[end..]))
  time_through(machine, from, middle, to) - time_through(machine, from, routes[start..end], to)
}

proof fn replaces(machine: Machine, routes: [Route], start: Int, end: Int, middle: [Route]) {
  require 0 <= start <= end <= routes.size
  claim total_time(machine, routes[..start] + middle + routes[end..])
    == total_time(machine, routes) + change(machine, routes, start, end, middle)

  splits(machine, routes[..start], middle, routes[end..])
  splits(machine, routes[..start], routes[start..end], routes[end..])
}

proof fn joins(machine: Machine, routes: [Route], kept: Int, dropped: Int, joined: Route) {
  require kept != dropped, 0 <= kept < routes.size, 0 <= dropped < routes.size

  spec early = min(kept, dropped)
  claim total_time(machine, routes.with_item_at(kept, joined).without(dropped))
      - total_time(machine, routes)
    == if (kept - dropped).abs() == 1 {
      change(machine, routes, early, early + 2, [joined])
    } else {
      change(machine, routes, kept, kept + 1, [joined])
        + change(machine, routes, dropped, dropped + 1, [])
    }

  // Unless the two are neighbors, replacing one leaves the other's surroundings as they were.
  if (kept - dropped).abs() > 1 {
    replaces(machine, routes.with_item_at(kept, joined), dropped, dropped + 1, [])
  }
}

// Every single pass over the spans takes longer than `time` to get from one place to the other.
spec fn takes_longer(
  machine: Machine,
  spans: [Span],
  from: Position,
  to: Position,
  time: Int,
) -> Bool {
  every sweeps: List<Sweep> {
    if route.is_one_pass(machine, sweeps, spans) {
      route.pass_time(machine, from, sweeps, to) > time
    }
  }
}

proof fn all_take_longer(machine: Machine, spans: [Span], from: Position, to: Position, time: Int) {
  require 1000 * machine.dot * route.least_dots(spans) > (time - machine.wait()) * machine.speed
  claim takes_longer(machine, spans, from, to, time)

  prove every sweeps: List<Sweep> {
    if route.is_one_pass(machine, sweeps, spans) {
      route.pass_time(machine, from, sweeps, to) > time
    }
  } by {
    route.takes_at_least(machine, sweeps, spans, from, to)
  }
}

proof fn cannot_join(
  machine: Machine,
  groups: [Group],
  kept: Int,
  dropped: Int,
  from: Position,
  to: Position,
  room: Int,
  loss: Int,
) {
  require 0 <= kept < groups.size, 0 <= dropped < groups.size
  require takes_longer(
    machine,
    merging.merge_of(groups[min(kept, dropped)].spans, groups[max(kept, dropped)].spans),
    from,
    to,
    room + loss,
  )
  require every joined: Route {
    total_time(machine, routes_of(groups).with_item_at(kept, joined).without(dropped))
        - total_time(machine, routes_of(groups))
      == time_through(machine, from, [joined], to) - room
  }

  claim join_is_slower(machine, groups, kept, dropped, loss)
}
