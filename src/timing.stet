// How long it takes to follow several routes in turn.
part proofs/timing

import ./machine { Machine }
import ./motion { Position, home }
import ./route { Route }

pub fn time_of_both(
  machine: Machine,
  first: Route,
  second: Route,
  from: Position,
  to: Position,
) -> Int {
  first.time_between(machine, from, second.entry) + second.time_between(machine, second.entry, to)
}

// The time of a whole job, from home and back.
pub spec fn total_time(machine: Machine, routes: [Route]) -> Int {
  time_through(machine, home, routes, home)
}

// The time to come from one place, follow each route in turn and go on to another.
pub spec fn time_through(machine: Machine, from: Position, routes: [Route], to: Position) -> Int {
  first = routes.first() else return motion.travel_time(machine, from, to)
  motion.travel_time(machine, from, first.entry)
    + first.time
    + time_through(machine, first.exit, routes[1..], to)
}
