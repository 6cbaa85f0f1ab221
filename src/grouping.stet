// Decides which islands to engrave together, and in what order. It starts with all of them in one
// pass, and cuts a pass in two for as long as that shortens the job. Later cuts can leave an
// earlier one with nothing to show for it, so it then joins any two passes that do as well
// together.
import ./cuts
import ./islands { Island }
import ./machine { Machine }
import ./motion { Position, home }
import ./route { Route, Span }

// Trying every two passes would take quadratic time, so only those this near in the order are
// tried.
const join_reach = 32

// The islands of one pass, as positions in the list of all islands, in rising order.
pub data Group { members: List<Size>, spans: List<Span>, route: Route }

// Two groups, one after the other.
data Pair { first: Group, second: Group }

// The quickest single pass over all the islands. There has to be at least one.
pub fn as_one(machine: Machine, all: [Island]) -> Group {
  members = List.filled_by(all.size, i => Size(i))
  spans = spans_of(all, members)
  Group {
    members,
    spans,
    route: route.quickest(machine, route.all_routes(machine, spans), home, home),
  }
}

// Returns the passes in the order to engrave them.
pub fn separate(machine: Machine, all: [Island], take whole: Group) -> List<Group> {
  var groups = cut_up(machine, all, whole)
  while join_some(machine, edit groups) {}
  groups
}

fn cut_up(machine: Machine, all: [Island], take whole: Group) -> List<Group> {
  // The job is always `done`, and then `pending` from its end. A cut leaves the other groups'
  // routes alone, so what it saves between its two neighbors, it saves on the whole job.
  var done = List<Group>(), pending: List<Group> = [whole]
  while pending.pop() is some(group) {
    from = done.last()?.route.exit else home
    to = pending.last()?.route.entry else home
    if quicker_pair(machine, all, group, from, to) is some(pair) {
      pending.push(pair.second)
      pending.push(pair.first)
    } else {
      done.push(group)
    }
  }

  done
}

// Returns the best of the proposed cuts, if it's quicker than leaving the group whole.
fn quicker_pair(
  machine: Machine,
  all: [Island],
  group: Group,
  from: Position,
  to: Position,
) -> Pair? {
  claim if result is some(pair) {
    pair.time_between(machine, from, to) < group.route.time_between(machine, from, to)
  }

  best = try cuts.propose(machine, all, group.members, group.spans)
    .map(cut => quickest_pair(machine, all, cut, from, to))
    .min_by(pair => pair.time_between(machine, from, to))
  is_quicker = best.time_between(machine, from, to) < group.route.time_between(machine, from, to)
  if is_quicker { best } else { none }
}

// Tries each side first, with each of their routes.
fn quickest_pair(
  machine: Machine,
  all: [Island],
  cut: cuts.Cut,
  from: Position,
  to: Position,
) -> Pair {
  left_spans = spans_of(all, cut.left)
  right_spans = spans_of(all, cut.right)
  left_routes = route.all_routes(machine, left_spans)
  right_routes = route.all_routes(machine, right_spans)
  var choices = List<(Int, Bool, Route, Route)>()
  for left in left_routes {
    for right in right_routes {
      choices.push((time_of_both(machine, left, right, from, to), true, left, right))
      choices.push((time_of_both(machine, right, left, from, to), false, left, right))
    }
  }

  (_, is_left_first, left_route, right_route) =
    choices.min_by(choice => choice.0) else panic("there are 32 choices")
  left = Group { members: cut.left, spans: left_spans, route: left_route }
  right = Group { members: cut.right, spans: right_spans, route: right_route }
  if is_left_first {
    Pair { first: left, second: right }
  } else {
    Pair { first: right, second: left }
  }
}

fn Pair.time_between(self, machine: Machine, from: Position, to: Position) -> Int {
  time_of_both(machine, @first.route, @second.route, from, to)
}

fn time_of_both(
  machine: Machine,
  first: Route,
  second: Route,
  from: Position,
  to: Position,
) -> Int {
  first.time_between(machine, from, second.entry) + second.time_between(machine, second.entry, to)
}

// Goes through the job once, and returns whether it joined any groups.
fn join_some(machine: Machine, edit groups: List<Group>) -> Bool {
  count = groups.size
  var early = 0
  while early < groups.size {
    var late = early + 1
    while late < groups.size and late - early <= join_reach {
      if not join_if_no_slower(machine, edit groups, early, late) { late += 1 }
    }

    early += 1
  }

  groups.size < count
}

// The joined group takes the place of one of the two, and the head passes the other's by.
fn join_if_no_slower(machine: Machine, edit groups: List<Group>, early: Size, late: Size) -> Bool {
  spans = merged(groups[early].spans, groups[late].spans)
  routes = route.all_routes(machine, spans)
  for (kept, dropped) in [(early, late), (late, early)] {
    (from, to, allowed) = room_for_both(machine, groups, kept, dropped)
    best = route.quickest(machine, routes, from, to)
    if best.time_between(machine, from, to) <= allowed {
      members = (groups[early].members + groups[late].members).sorted()
      groups[kept] = Group { members, spans, route: best }
      groups.remove(dropped)
      return true
    }
  }

  false
}

// Returns where a joined group would be entered from and left for, and the time that it could take
// between those without making the job longer.
fn room_for_both(
  machine: Machine,
  groups: [Group],
  kept: Size,
  dropped: Size,
) -> (Position, Position, Int) {
  (early, late) = (min(kept, dropped), max(kept, dropped))
  if late == early + 1 {
    (from, to) = (surroundings(groups, early).0, surroundings(groups, late).1)
    return (from, to, time_of_both(machine, groups[early].route, groups[late].route, from, to))
  }

  (from, to) = surroundings(groups, kept)
  (from, to, groups[kept].route.time_between(machine, from, to) + detour(machine, groups, dropped))
}

// Where the head is before a group, and where it goes after it.
fn surroundings(groups: [Group], at: Size) -> (Position, Position) {
  (groups.get(at - 1)?.route.exit else home, groups.get(at + 1)?.route.entry else home)
}

// The time that the job would save by leaving a group out.
fn detour(machine: Machine, groups: [Group], at: Size) -> Int {
  (from, to) = surroundings(groups, at)
  groups[at].route.time_between(machine, from, to) - motion.travel_time(machine, from, to)
}

fn merged(a: [Span], b: [Span]) -> List<Span> {
  var spans = List<Span>(), next = 0
  for span in a {
    while next < b.size and b[next].row < span.row {
      spans.push(b[next])
      next += 1
    }

    if next < b.size and b[next].row == span.row {
      spans.push(span.with(b[next]))
      next += 1
    } else {
      spans.push(span)
    }
  }

  spans.extend(b[next..])
  spans
}

// The sweeps of one pass over these islands, from top to bottom.
fn spans_of(all: [Island], members: [Size]) -> List<Span> {
  var spans = List<Span>()
  for member in members {
    // Islands come in order of their top rows and skip no rows, so the rows that this one shares
    // with those before it are the last ones in `spans`.
    own = all[member].spans
    rows_from_top = if spans.last() is some(last) { max(last.row + 1 - own[0].row, 0) } else { 0 }
    top = spans.size - rows_from_top
    shared_rows = min(rows_from_top, own.size)
    for i, span in own[..shared_rows] { spans[top + i] = spans[top + i].with(span) }
    spans.extend(own[shared_rows..])
  }

  spans
}
