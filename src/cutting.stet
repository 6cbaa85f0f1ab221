// Cuts a pass in two, or else into strips, for as long as that shortens the job. The cuts module
// proposes where, and this one decides by the real estimate.
import ./cuts
import ./grouping { Group, routes_of }
import ./islands { Island }
import ./machine { Machine }
import ./merging
import ./motion { Position, home }
import ./route { Route }
import ./timing { time_of_both, time_through }

// Takes the groups in the order to engrave them, and returns them so. A seam has to save `price`
// µs.
pub fn cut_up(
  machine: Machine,
  all: [Island],
  take pending: List<Group>,
  price: Size,
) -> List<Group> {
  claim grouping.is_no_worse(machine, result, old pending)

  // The job is always `done`, and then `pending` from its end. A cut leaves the other groups'
  // routes alone, so what it saves between its two neighbors, it saves on the whole job.
  var done = List<Group>()
  pending.reverse()
  while pending.pop() is some(group) {
    invariant grouping.is_no_worse(machine, done + pending.reversed(), old pending)

    from = done.last()?.route.exit else home
    to = pending.last()?.route.entry else home
    if quicker_parts(machine, all, group, from, to, price) is some(parts) {
      spec (earlier, later) = (routes_of(done), routes_of(pending.reversed()))
      proof timing.splits(machine, earlier, [group.route], later)
      proof timing.splits(machine, earlier, routes_of(parts), later)
      prove routes_of(done + (pending + [group]).reversed()) == earlier + [group.route] + later
      prove routes_of(done + (pending + parts.reversed()).reversed())
        == earlier + routes_of(parts) + later
      pending.append(parts.reversed())
    } else {
      done.push(group)
    }
  }

  done
}

// Returns the group's parts in the order to engrave them, if they're quicker than leaving it whole
// by more than the price of the seams between them.
fn quicker_parts(
  machine: Machine,
  all: [Island],
  group: Group,
  from: Position,
  to: Position,
  price: Size,
) -> List<Group>? {
  claim if result is some(parts) {
    parts.size > 0
      and time_through(machine, from, routes_of(parts), to)
        < time_through(machine, from, [group.route], to)
  }

  var best: List<Group>? = none, least = group.route.time_between(machine, from, to)
  if quicker_pair(machine, all, group, from, to, price) is some(pair) {
    if pair.first.seams_with(pair.second) == 0 { return [pair.first, pair.second] }
    least = pair.cost(machine, from, to, price)
    best = [pair.first, pair.second]
  }

  // Half of a row of short marks may save less than the trip to the other half, though it pays to
  // take the marks one by one. And the cut with the fewest seams takes just one bar off a grille,
  // which would be a slow way to part them all.
  strips = cuts.strips(machine, all, group.members, group.spans.size)
  if strips.size < 3 { return best }
  for order in [strips, strips.reversed()] {
    invariant least <= time_through(machine, from, [group.route], to)

    parts = in_turn(machine, all, order, from, to)
    cost = grouping.cost_of(machine, parts, from, to, price, outer_seams: group.across.size)
    if cost < least { (best, least) = (parts, cost) }
  }

  best
}

// A group for each strip, whose route suits where the head comes from and where it goes next.
fn in_turn(
  machine: Machine,
  all: [Island],
  strips: [List<Size>],
  from: Position,
  to: Position,
) -> List<Group> {
  claim result.size == strips.size

  spans = strips.map(members => merging.spans_of(all, members))
  routes = spans.map(own => route.all_routes(machine, own))
  var groups = List<Group>()
  for i, members in strips {
    head = groups.last()?.route.exit else from
    next = if i + 1 < strips.size { routes[i + 1][0].entry } else { to }
    groups.push(
      grouping.group_of(all, members, spans[i], route.quickest(machine, routes[i], head, next))
    )
  }

  groups
}

// Two groups, one after the other.
data Pair { first: Group, second: Group }

// Returns the best of the proposed cuts, if it costs less than leaving the group whole.
fn quicker_pair(
  machine: Machine,
  all: [Island],
  group: Group,
  from: Position,
  to: Position,
  price: Size,
) -> Pair? {
  claim if result is some(pair) {
    time_through(machine, from, [pair.first.route, pair.second.route], to)
      < time_through(machine, from, [group.route], to)
  }

  best = try cuts.propose(machine, all, group.members, group.spans, price)
    .map(cut => quickest_pair(machine, all, cut, from, to))
    .min_by(pair => pair.cost(machine, from, to, price))
  is_quicker = best.cost(machine, from, to, price) < group.route.time_between(machine, from, to)
  if is_quicker { best } else { none }
}

// Tries each side first, with each of their routes.
fn quickest_pair(
  machine: Machine,
  all: [Island],
  cut: cuts.Cut,
  from: Position,
  to: Position,
) -> Pair {
  left_spans = merging.spans_of(all, cut.left)
  right_spans = merging.spans_of(all, cut.right)
  left_routes = route.all_routes(machine, left_spans)
  right_routes = route.all_routes(machine, right_spans)
  var choices = List<(Int, Bool, Route, Route)>()
  for left in left_routes {
    for right in right_routes {
      choices.push((time_of_both(machine, left, right, from, to), true, left, right))
      choices.push((time_of_both(machine, right, left, from, to), false, left, right))
    }
  }

  (_, is_left_first, left_route, right_route) =
    choices.min_by(choice => choice.0) else panic("there are 32 choices")
  left = grouping.group_of(all, cut.left, left_spans, left_route)
  right = grouping.group_of(all, cut.right, right_spans, right_route)
  if is_left_first {
    Pair { first: left, second: right }
  } else {
    Pair { first: right, second: left }
  }
}

fn Pair.cost(self, machine: Machine, from: Position, to: Position, price: Size) -> Int {
  claim result >= time_through(machine, from, [@first.route, @second.route], to)

  time_of_both(machine, @first.route, @second.route, from, to) + @first.toll(@second, price)
}
