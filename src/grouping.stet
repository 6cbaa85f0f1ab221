// Decides which islands to engrave together, and in what order. It starts with all of them in one
// pass, and cuts a pass in two for as long as that shortens the job. Later cuts can leave an
// earlier one with nothing to show for it, so it then joins any two passes that do as well
// together.
part proofs/grouping

import ./cuts
import ./islands { Island }
import ./machine { Machine }
import ./motion { Position, home }
import ./route { Route, Span }
import ./sweep { Sweep }

// Passes this near in the order are joined first. They're fewer to try, and an early join with a
// far one can spoil a better one.
const near_reach = 32

// The islands of one pass, as positions in the list of all islands, in rising order.
pub data Group { members: List<Size>, spans: List<Span>, route: Route }

// Two groups, one after the other.
data Pair { first: Group, second: Group }

// The quickest single pass over all the islands, which together have these spans. There has to be
// at least one.
pub fn as_one(machine: Machine, island_count: Size, take spans: List<Span>) -> Group {
  claim result.spans == old spans and route.is_timed_for(machine, result.route, result.spans)
  claim every sweeps: List<Sweep> {
    if route.is_one_pass(machine, sweeps, result.spans) {
      result.route.exact_time(machine, home, home) <= sweep.time_along(machine, home, sweeps, home)
    }
  }

  quickest = route.quickest(machine, route.all_routes(machine, spans), home, home)
  Group { members: List.filled_by(island_count, i => Size(i)), spans, route: quickest }
}

// Returns the passes in the order to engrave them.
pub fn separate(machine: Machine, all: [Island], take whole: Group) -> List<Group> {
  claim result.size > 0 and is_no_loss(machine, result, old whole.route)
  claim every early in 0..result.size {
    every late in early + 1..result.size { separation_pays(machine, result, early, late) }
  }

  var groups = cut_up(machine, all, whole)
  while join_some(machine, edit groups, near_reach) {}
  while join_some(machine, edit groups, groups.size) {}

  groups
}

// The groups take no longer than one pass does, and if there are several, they're quicker.
spec fn is_no_loss(machine: Machine, groups: [Group], one_pass: Route) -> Bool {
  saving = time_through(machine, home, [one_pass], home) - total_time(machine, routes_of(groups))
  if groups.size > 1 { saving > 0 } else { saving >= 0 }
}

// Sweeping these two groups together, by any route and in the place of either, would take longer.
spec fn separation_pays(machine: Machine, groups: [Group], early: Int, late: Int) -> Bool {
  opaque

  0 <= early < late < groups.size
    and joined_routes(machine, groups[early], groups[late]) is some(choices)
    and every joined in choices {
      is_slower(machine, routes_of(groups), early, late, joined)
        and is_slower(machine, routes_of(groups), late, early, joined)
    }
}

spec fn is_slower(
  machine: Machine,
  routes: [Route],
  kept: Int,
  dropped: Int,
  joined: Route,
) -> Bool {
  0 <= kept < routes.size
    and 0 <= dropped < routes.size
    and total_time(machine, routes.with_item_at(kept, joined).without(dropped))
      > total_time(machine, routes)
}

fn joined_routes(machine: Machine, a: Group, b: Group) -> [Route; 4]? {
  route.all_routes(machine, merged(a.spans, b.spans))
}

spec fn routes_of(groups: [Group]) -> [Route] { groups.map(group => group.route) }

spec fn total_time(machine: Machine, routes: [Route]) -> Int {
  time_through(machine, home, routes, home)
}

// The time to come from one place, follow each route in turn and go on to another.
spec fn time_through(machine: Machine, from: Position, routes: [Route], to: Position) -> Int {
  first = routes.first() else return motion.travel_time(machine, from, to)
  motion.travel_time(machine, from, first.entry)
    + first.time
    + time_through(machine, first.exit, routes[1..], to)
}

fn cut_up(machine: Machine, all: [Island], take whole: Group) -> List<Group> {
  claim result.size > 0 and is_no_loss(machine, result, old whole.route)

  spec one_pass = whole.route

  // The job is always `done`, and then `pending` from its end. A cut leaves the other groups'
  // routes alone, so what it saves between its two neighbors, it saves on the whole job.
  var done = List<Group>(), pending: List<Group> = [whole]
  while pending.pop() is some(group) {
    invariant done.size + pending.size > 0
      and is_no_loss(machine, done + pending.reversed(), one_pass)

    from = done.last()?.route.exit else home
    to = pending.last()?.route.entry else home
    if quicker_pair(machine, all, group, from, to) is some(pair) {
      spec (earlier, later) = (routes_of(done), routes_of(pending.reversed()))
      proof splits(machine, earlier, [group.route], later)
      proof splits(machine, earlier, [pair.first.route, pair.second.route], later)
      prove routes_of(done + (pending + [group]).reversed()) == earlier + [group.route] + later
      prove routes_of(done + (pending + [pair.second, pair.first]).reversed())
        == earlier + [pair.first.route, pair.second.route] + later
      pending.push(pair.second)
      pending.push(pair.first)
    } else {
      done.push(group)
    }
  }

  done
}

// Returns the best of the proposed cuts, if it's quicker than leaving the group whole.
fn quicker_pair(
  machine: Machine,
  all: [Island],
  group: Group,
  from: Position,
  to: Position,
) -> Pair? {
  claim if result is some(pair) {
    time_through(machine, from, [pair.first.route, pair.second.route], to)
      < time_through(machine, from, [group.route], to)
  }

  best = try cuts.propose(machine, all, group.members, group.spans)
    .map(cut => quickest_pair(machine, all, cut, from, to))
    .min_by(pair => pair.time_between(machine, from, to))
  is_quicker = best.time_between(machine, from, to) < group.route.time_between(machine, from, to)
  if is_quicker { best } else { none }
}

// Tries each side first, with each of their routes.
fn quickest_pair(
  machine: Machine,
  all: [Island],
  cut: cuts.Cut,
  from: Position,
  to: Position,
) -> Pair {
  left_spans = spans_of(all, cut.left)
  right_spans = spans_of(all, cut.right)
  left_routes = route.all_routes(machine, left_spans)
  right_routes = route.all_routes(machine, right_spans)
  var choices = List<(Int, Bool, Route, Route)>()
  for left in left_routes {
    for right in right_routes {
      choices.push((time_of_both(machine, left, right, from, to), true, left, right))
      choices.push((time_of_both(machine, right, left, from, to), false, left, right))
    }
  }

  (_, is_left_first, left_route, right_route) =
    choices.min_by(choice => choice.0) else panic("there are 32 choices")
  left = Group { members: cut.left, spans: left_spans, route: left_route }
  right = Group { members: cut.right, spans: right_spans, route: right_route }
  if is_left_first {
    Pair { first: left, second: right }
  } else {
    Pair { first: right, second: left }
  }
}

fn Pair.time_between(self, machine: Machine, from: Position, to: Position) -> Int {
  time_of_both(machine, @first.route, @second.route, from, to)
}

fn time_of_both(
  machine: Machine,
  first: Route,
  second: Route,
  from: Position,
  to: Position,
) -> Int {
  first.time_between(machine, from, second.entry) + second.time_between(machine, second.entry, to)
}

// Goes through the job once, trying groups that are at most `reach` apart in the order. Returns
// whether it joined any.
fn join_some(machine: Machine, edit groups: List<Group>, reach: Size) -> Bool {
  claim result == (groups.size < old groups.size)
  claim is_joined_from(machine, groups, old groups)
  claim if not result {
    every early in 0..groups.size { pays_up_to(machine, groups, early, early + reach + 1) }
  }

  count = groups.size
  var early = 0
  while early < groups.size {
    invariant early >= 0 and is_joined_from(machine, groups, old groups)

    var late = early + 1
    while late < groups.size and late - early <= reach {
      invariant if groups.size == count {
        pays_up_to(machine, groups, early, late)
          and every done in 0..early { pays_up_to(machine, groups, done, done + reach + 1) }
      }

      if not join_if_no_slower(machine, edit groups, early, late) { late += 1 }
    }

    early += 1
  }

  groups.size < count
}

// The joined group takes the place of one of the two, and the head passes the other's by.
fn join_if_no_slower(machine: Machine, edit groups: List<Group>, early: Size, late: Size) -> Bool {
  proved require early < late < groups.size
  claim result == (groups.size < old groups.size)
  claim is_joined_from(machine, groups, old groups)
  claim result or separation_pays(machine, groups, early, late)

  spans = merged(groups[early].spans, groups[late].spans)
  routes = route.all_routes(machine, spans)
  for tried, (kept, dropped) in [(early, late), (late, early)] {
    invariant groups == old groups
    invariant every joined in routes {
      (tried < 1 or is_slower(machine, routes_of(groups), early, late, joined))
        and (tried < 2 or is_slower(machine, routes_of(groups), late, early, joined))
    }

    (from, to, allowed) = room_for_both(machine, groups, kept, dropped)
    best = route.quickest(machine, routes, from, to)
    prove every joined in routes {
      time_through(machine, from, [joined], to) == joined.exact_time(machine, from, to)
    }

    prove every joined in routes {
      is_slower(machine, routes_of(groups), kept, dropped, joined)
        == (joined.exact_time(machine, from, to) > allowed)
    }

    prove is_slower(machine, routes_of(groups), kept, dropped, best)
      == (best.exact_time(machine, from, to) > allowed)
    if best.time_between(machine, from, to) <= allowed {
      members = (groups[early].members + groups[late].members).sorted()
      groups[kept] = Group { members, spans, route: best }
      groups.remove(dropped)
      prove routes_of(groups) == routes_of(old groups).with_item_at(kept, best).without(dropped)
      return true
    }
  }

  false
}

// Returns where a joined group would be entered from and left for, and the time that it could take
// between those without making the job longer.
fn room_for_both(
  machine: Machine,
  groups: [Group],
  kept: Size,
  dropped: Size,
) -> (Position, Position, Int) {
  proved require kept != dropped, kept < groups.size, dropped < groups.size
  claim every joined: Route {
    total_time(machine, routes_of(groups).with_item_at(kept, joined).without(dropped))
        - total_time(machine, routes_of(groups))
      == time_through(machine, result.0, [joined], result.1) - result.2
  } by {
    joins(machine, routes_of(groups), kept, dropped, joined)
  }

  (early, late) = (min(kept, dropped), max(kept, dropped))
  if late == early + 1 {
    (from, to) = (surroundings(groups, early).0, surroundings(groups, late).1)
    return (from, to, time_of_both(machine, groups[early].route, groups[late].route, from, to))
  }

  (from, to) = surroundings(groups, kept)
  (from, to, groups[kept].route.time_between(machine, from, to) + detour(machine, groups, dropped))
}

// Where the head is before a group, and where it goes after it.
fn surroundings(groups: [Group], at: Size) -> (Position, Position) {
  (groups.get(at - 1)?.route.exit else home, groups.get(at + 1)?.route.entry else home)
}

// The time that the job would save by leaving a group out.
fn detour(machine: Machine, groups: [Group], at: Size) -> Int {
  (from, to) = surroundings(groups, at)
  groups[at].route.time_between(machine, from, to) - motion.travel_time(machine, from, to)
}

fn merged(a: [Span], b: [Span]) -> List<Span> {
  claim if go_down(a) and go_down(b) { go_down(result) and just_enclose(result, a, b) }

  var spans = List<Span>(), next = 0
  for at, span in a {
    while next < b.size and b[next].row < span.row {
      invariant if go_down(a) and go_down(b) { is_merged_so_far(spans, a, at, b, next) }

      spans.push(b[next])
      next += 1
    }

    if next < b.size and b[next].row == span.row {
      spans.push(span.with(b[next]))
      next += 1
    } else {
      spans.push(span)
    }
  }

  spans.extend(b[next..])
  spans
}

spec fn go_down(spans: [Span]) -> Bool {
  every j, span in spans {
    every i in 0..j { spans[i].row < span.row }
  }
}

// Each span of `a` and `b` is within one of `spans`, and those reach no farther than they must.
spec fn just_enclose(spans: [Span], a: [Span], b: [Span]) -> Bool {
  (every own in a { is_within(own, spans) })
    and (every own in b { is_within(own, spans) })
    and every span in spans {
      a.has(span) or b.has(span) or any one in a {
        any other in b {
          one.row == other.row
            and span == Span {
              row: one.row,
              left: min(one.left, other.left),
              right: max(one.right, other.right),
            }
        }
      }
    }
}

spec fn is_within(own: Span, spans: [Span]) -> Bool {
  any span in spans {
    span.row == own.row and span.left <= own.left and own.right <= span.right
  }
}

// The sweeps of one pass over these islands, from top to bottom.
fn spans_of(all: [Island], members: [Size]) -> List<Span> {
  var spans = List<Span>()
  for member in members {
    // Islands come in order of their top rows and skip no rows, so the rows that this one shares
    // with those before it are the last ones in `spans`.
    own = all[member].spans
    rows_from_top = if spans.last() is some(last) { max(last.row + 1 - own[0].row, 0) } else { 0 }
    top = spans.size - rows_from_top
    shared_rows = min(rows_from_top, own.size)
    for i, span in own[..shared_rows] { spans[top + i] = spans[top + i].with(span) }
    spans.extend(own[shared_rows..])
  }

  spans
}
