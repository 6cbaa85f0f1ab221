// Decides which islands to engrave together, and in what order. It starts with all of them in one
// pass, and cuts a pass in two for as long as that shortens the job.
import ./cuts
import ./islands { Island }
import ./machine { Machine }
import ./motion { Position, home }
import ./route { Route, Span }

// The islands of one pass, as positions in the list of all islands, in rising order.
pub data Group { members: List<Size>, route: Route }

// Two groups, one after the other.
data Pair { first: Group, second: Group }

// The quickest single pass over all the islands. There has to be at least one.
pub fn as_one(machine: Machine, all: [Island]) -> Group {
  group_of(machine, all, List.filled_by(all.size, i => Size(i)), home, home)
}

// Returns the passes in the order to engrave them.
pub fn separate(machine: Machine, all: [Island], take whole: Group) -> List<Group> {
  // The job is always `done`, and then `pending` from its end. A cut leaves the other groups'
  // routes alone, so what it saves between its two neighbors, it saves on the whole job.
  var done = List<Group>(), pending: List<Group> = [whole]
  while pending.pop() is some(group) {
    from = done.last()?.route.exit else home
    to = pending.last()?.route.entry else home
    if quicker_pair(machine, all, group, from, to) is some(pair) {
      pending.push(pair.second)
      pending.push(pair.first)
    } else {
      done.push(group)
    }
  }

  done
}

// Returns the best of the proposed cuts, if it's quicker than leaving the group whole.
fn quicker_pair(
  machine: Machine,
  all: [Island],
  group: Group,
  from: Position,
  to: Position,
) -> Pair? {
  claim if result is some(pair) {
    pair.time_between(machine, from, to) < group.route.time_between(machine, from, to)
  }

  best = try cuts.propose(machine, all, group.members, spans_of(all, group.members))
    .map(cut => quickest_pair(machine, all, cut, from, to))
    .min_by(pair => pair.time_between(machine, from, to))
  is_quicker = best.time_between(machine, from, to) < group.route.time_between(machine, from, to)
  if is_quicker { best } else { none }
}

// Tries each side first, with each of their routes.
fn quickest_pair(
  machine: Machine,
  all: [Island],
  cut: cuts.Cut,
  from: Position,
  to: Position,
) -> Pair {
  left_routes = route.all_routes(machine, spans_of(all, cut.left))
  right_routes = route.all_routes(machine, spans_of(all, cut.right))
  var choices = List<(Int, Bool, Route, Route)>()
  for left in left_routes {
    for right in right_routes {
      choices.push((time_of_both(machine, left, right, from, to), true, left, right))
      choices.push((time_of_both(machine, right, left, from, to), false, left, right))
    }
  }

  (_, is_left_first, left_route, right_route) =
    choices.min_by(choice => choice.0) else panic("there are 32 choices")
  left = Group { members: cut.left, route: left_route }
  right = Group { members: cut.right, route: right_route }
  if is_left_first {
    Pair { first: left, second: right }
  } else {
    Pair { first: right, second: left }
  }
}

fn Pair.time_between(self, machine: Machine, from: Position, to: Position) -> Int {
  time_of_both(machine, @first.route, @second.route, from, to)
}

fn time_of_both(
  machine: Machine,
  first: Route,
  second: Route,
  from: Position,
  to: Position,
) -> Int {
  first.time_between(machine, from, second.entry) + second.time_between(machine, second.entry, to)
}

fn group_of(
  machine: Machine,
  all: [Island],
  take members: List<Size>,
  from: Position,
  to: Position,
) -> Group {
  routes = route.all_routes(machine, spans_of(all, members))
  Group { members, route: route.quickest(machine, routes, from, to) }
}

// The sweeps of one pass over these islands, from top to bottom.
fn spans_of(all: [Island], members: [Size]) -> List<Span> {
  var spans = List<Span>()
  for member in members {
    // Islands come in order of their top rows and skip no rows, so the rows that this one shares
    // with those before it are the last ones in `spans`.
    own = all[member].spans
    rows_from_top = if spans.last() is some(last) { max(last.row + 1 - own[0].row, 0) } else { 0 }
    top = spans.size - rows_from_top
    shared_rows = min(rows_from_top, own.size)
    for i, span in own[..shared_rows] {
      edit wider = spans[top + i]
      wider.left = min(wider.left, span.left)
      wider.right = max(wider.right, span.right)
    }

    spans.extend(own[shared_rows..])
  }

  spans
}
