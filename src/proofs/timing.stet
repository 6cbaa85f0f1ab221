// How putting other routes in the place of some changes the time of the whole job.
part of timing

spec fn exit_of(routes: [Route]) -> Position { routes.last()?.exit else home }

spec fn entry_of(routes: [Route]) -> Position { routes.first()?.entry else home }

// The time that doesn't depend on what comes between these two parts of a job.
spec fn time_outside(machine: Machine, earlier: [Route], later: [Route]) -> Int {
  total_time(machine, earlier + later)
    - motion.travel_time(machine, exit_of(earlier), entry_of(later))
}

pub proof fn splits(machine: Machine, earlier: [Route], middle: [Route], later: [Route]) {
  claim total_time(machine, earlier + middle + later)
    == time_outside(machine, earlier, later)
      + time_through(machine, exit_of(earlier), middle, entry_of(later))

  drops_earlier(machine, home, earlier, middle + later, later)
  drops_later(machine, exit_of(earlier), middle, later)
}

proof fn drops_earlier(machine: Machine, from: Position, earlier: [Route], a: [Route], b: [Route]) {
  spec head = earlier.last()?.exit else from
  claim time_through(machine, from, earlier + a, home)
      - time_through(machine, from, earlier + b, home)
    == time_through(machine, head, a, home) - time_through(machine, head, b, home)

  if earlier.size > 0 { drops_earlier(machine, earlier[0].exit, earlier[1..], a, b) }
}

proof fn drops_later(machine: Machine, from: Position, middle: [Route], later: [Route]) {
  claim time_through(machine, from, middle + later, home)
      - time_through(machine, from, middle, entry_of(later))
    == time_through(machine, entry_of(later), later, home)
      - motion.travel_time(machine, entry_of(later), entry_of(later))

  if middle.size > 0 { drops_later(machine, middle[0].exit, middle[1..], later) }
}

// What the job gains if `middle` takes the place of the routes from `start` up to `end`.
spec fn change(machine: Machine, routes: [Route], start: Int, end: Int, middle: [Route]) -> Int {
  require 0 <= start <= end <= routes.size

  (from, to) = (exit_of(routes[..start]), entry_of(routes[end..]))
  time_through(machine, from, middle, to) - time_through(machine, from, routes[start..end], to)
}

proof fn replaces(machine: Machine, routes: [Route], start: Int, end: Int, middle: [Route]) {
  require 0 <= start <= end <= routes.size
  claim total_time(machine, routes[..start] + middle + routes[end..])
    == total_time(machine, routes) + change(machine, routes, start, end, middle)

  splits(machine, routes[..start], middle, routes[end..])
  splits(machine, routes[..start], routes[start..end], routes[end..])
}

pub proof fn joins(machine: Machine, routes: [Route], kept: Int, dropped: Int, joined: Route) {
  require kept != dropped, 0 <= kept < routes.size, 0 <= dropped < routes.size

  spec early = min(kept, dropped)
  claim total_time(machine, routes.with_item_at(kept, joined).without(dropped))
      - total_time(machine, routes)
    == if (kept - dropped).abs() == 1 {
      change(machine, routes, early, early + 2, [joined])
    } else {
      change(machine, routes, kept, kept + 1, [joined])
        + change(machine, routes, dropped, dropped + 1, [])
    }

  // Unless the two are neighbors, replacing one leaves the other's surroundings as they were.
  if (kept - dropped).abs() > 1 {
    replaces(machine, routes.with_item_at(kept, joined), dropped, dropped + 1, [])
  }
}
