// A group is the planner's outline of one pass: its islands, its spans, its route and its seams.
// With `--split`, its islands are pieces, and a seam between two groups counts as `price` µs.
import ./islands { Island }
import ./machine { Machine }
import ./motion { Position, home }
import ./route { Route, Span }
import ./sweep { Sweep }
import ./timing { time_through, total_time }

// The islands of one pass, as positions in the list of all islands, in rising order.
pub data Group {
  members: List<Size>,
  spans: List<Span>,
  route: Route,
  across: List<Size> = [],  // the piece on the other side of each of its seams
}

// The quickest single pass over these islands, from home and back. There has to be at least one,
// and together they have these spans.
pub fn as_one(
  machine: Machine,
  all: [Island],
  take members: List<Size>,
  take spans: List<Span>,
) -> Group {
  claim result.spans == old spans and route.is_timed_for(machine, result.route, result.spans)
  claim every sweeps: List<Sweep> {
    if route.is_one_pass(machine, sweeps, result.spans) {
      result.route.exact_time(machine, home, home) <= route.pass_time(machine, home, sweeps, home)
    }
  }

  quickest = route.quickest(machine, route.all_routes(machine, spans), home, home)
  group_of(all, members, spans, quickest)
}

pub fn group_of(
  all: [Island],
  take members: List<Size>,
  take spans: List<Span>,
  way: Route,
) -> Group {
  var neighbors = List<Size>()
  for member in members { neighbors.extend(all[member].neighbors) }

  Group { across: outside(members, neighbors), members, spans, route: way }
}

// The two groups as one pass, which has these spans and takes this route.
pub fn Group.with(self, other: Group, take spans: List<Span>, way: Route) -> Group {
  members = (@members + other.members).sorted()
  Group { across: outside(members, @across + other.across), members, spans, route: way }
}

// Those of `neighbors` that aren't among the members.
fn outside(members: [Size], neighbors: [Size]) -> List<Size> {
  neighbors.filter(piece => not is_among(members, piece))
}

fn is_among(members: [Size], piece: Size) -> Bool {
  members.get(members.partition_point(member => member < piece)) == piece
}

pub fn Group.seams_with(self, other: Group) -> Int {
  @across.count(piece => is_among(other.members, piece))
}

// What the seams between two groups have to save. If they're free there may be millions, so they
// aren't counted.
pub fn Group.toll(self, other: Group, price: Size) -> Int {
  claim result >= 0

  if price == 0 { 0 } else { price * @seams_with(other) }
}

// The time that the groups take, and the price of the seams among them. If they're only part of a
// job, `outer_seams` is how many they have with the rest of it.
pub fn cost_of(
  machine: Machine,
  groups: [Group],
  from: Position,
  to: Position,
  price: Size,
  outer_seams: Size = 0,
) -> Int {
  claim result >= time_through(machine, from, routes_of(groups), to)

  // A seam between two of them is listed by both.
  seam_count = Size((groups.sum(group => group.across.size) - outer_seams) / 2)
  time_of_all(machine, groups, from, to) + price * seam_count
}

pub fn time_of_all(machine: Machine, groups: [Group], from: Position, to: Position) -> Int {
  claim result == time_through(machine, from, routes_of(groups), to)

  var head = from, time = 0
  for at, group in groups {
    invariant time + time_through(machine, head, routes_of(groups)[at..], to)
      == time_through(machine, from, routes_of(groups), to)

    time += motion.travel_time(machine, head, group.route.entry) + group.route.time
    head = group.route.exit
  }

  time + motion.travel_time(machine, head, to)
}

// The groups take no longer than they did, and if there are more of them, they're quicker.
pub spec fn is_no_worse(machine: Machine, groups: [Group], before: [Group]) -> Bool {
  saving = total_time(machine, routes_of(before)) - total_time(machine, routes_of(groups))
  (groups.size > 0) == (before.size > 0)
    and if groups.size > before.size { saving > 0 } else { saving >= 0 }
}

pub spec fn routes_of(groups: [Group]) -> [Route] { groups.map(group => group.route) }
