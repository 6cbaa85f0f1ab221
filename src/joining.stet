// Joins any two passes that do as well together. Later cuts can leave an earlier one with nothing
// to show for it.
part proofs/joining

import ./grouping { Group, routes_of }
import ./machine { Machine }
import ./merging
import ./motion { Position, home }
import ./route { Route, Span }
import ./sweep { Sweep }
import ./timing { time_of_both, time_through, total_time }

// Passes this near in the order are joined first. They're fewer to try, and an early join with a
// far one can spoil a better one.
const near_reach = 32

// A seam has to save `price` µs.
pub fn join_up(machine: Machine, edit groups: List<Group>, price: Size) {
  claim is_joined_from(machine, groups, old groups, price)
  claim all_pay(machine, groups, price)

  while join_some(machine, edit groups, near_reach, price) {}
  while join_some(machine, edit groups, groups.size, price) {}
}

// Goes through the job once, trying groups that are at most `reach` apart in the order. Returns
// whether it joined any.
fn join_some(machine: Machine, edit groups: List<Group>, reach: Size, price: Size) -> Bool {
  claim result == (groups.size < old groups.size)
  claim is_joined_from(machine, groups, old groups, price)
  claim if not result {
    every early in 0..groups.size { pays_up_to(machine, groups, early, early + reach + 1, price) }
  }

  count = groups.size
  var early = 0
  while early < groups.size {
    invariant early >= 0 and is_joined_from(machine, groups, old groups, price)

    var late = early + 1
    while late < groups.size and late - early <= reach {
      invariant if groups.size == count {
        pays_up_to(machine, groups, early, late, price)
          and every done in 0..early { pays_up_to(machine, groups, done, done + reach + 1, price) }
      }

      if not join_if_no_worse(machine, edit groups, early, late, price) { late += 1 }
    }

    early += 1
  }

  groups.size < count
}

// The joined group takes the place of one of the two, and the head passes the other's by.
fn join_if_no_worse(
  machine: Machine,
  edit groups: List<Group>,
  early: Size,
  late: Size,
  price: Size,
) -> Bool {
  proved require early < late < groups.size
  claim result == (groups.size < old groups.size)
  claim is_joined_from(machine, groups, old groups, price)
  claim result or separation_pays(machine, groups, early, late, price)

  loss = groups[early].toll(groups[late], price)
  for tried, (kept, dropped) in [(early, late), (late, early)] {
    invariant groups == old groups
    invariant tried < 1 or join_is_slower(machine, groups, early, late, loss)
    invariant tried < 2 or join_is_slower(machine, groups, late, early, loss)

    (from, to, room) = room_for_both(machine, groups, kept, dropped)
    allowed = room + loss
    (a, b) = (groups[early].spans[..], groups[late].spans[..])
    if merging.is_too_far(machine, a, b, allowed - machine.wait()) {
      proof all_take_longer(machine, merging.merge_of(a, b), from, to, allowed)
      proof cannot_join(machine, groups, kept, dropped, from, to, room, loss)
      continue
    }

    spans = merging.merged(a, b)
    best = route.quickest(machine, route.all_routes(machine, spans), from, to)
    if best.time_between(machine, from, to) <= allowed {
      prove time_through(machine, from, [best], to) == best.exact_time(machine, from, to)
      groups[kept] = groups[early].with(groups[late], spans, best)
      groups.remove(dropped)
      prove routes_of(groups) == routes_of(old groups).with_item_at(kept, best).without(dropped)
      return true
    }

    proof cannot_join(machine, groups, kept, dropped, from, to, room, loss)
  }

  false
}

// Returns where a joined group would be entered from and left for, and the time that it could take
// between those without making the job longer.
fn room_for_both(
  machine: Machine,
  groups: [Group],
  kept: Size,
  dropped: Size,
) -> (Position, Position, Int) {
  proved require kept != dropped, kept < groups.size, dropped < groups.size
  claim every joined: Route {
    total_time(machine, routes_of(groups).with_item_at(kept, joined).without(dropped))
        - total_time(machine, routes_of(groups))
      == time_through(machine, result.0, [joined], result.1) - result.2
  } by {
    timing.joins(machine, routes_of(groups), kept, dropped, joined)
  }

  (early, late) = (min(kept, dropped), max(kept, dropped))
  if late == early + 1 {
    (from, to) = (surroundings(groups, early).0, surroundings(groups, late).1)
    return (from, to, time_of_both(machine, groups[early].route, groups[late].route, from, to))
  }

  (from, to) = surroundings(groups, kept)
  (from, to, groups[kept].route.time_between(machine, from, to) + detour(machine, groups, dropped))
}

// Where the head is before a group, and where it goes after it.
fn surroundings(groups: [Group], at: Size) -> (Position, Position) {
  (groups.get(at - 1)?.route.exit else home, groups.get(at + 1)?.route.entry else home)
}

// The time that the job would save by leaving a group out.
fn detour(machine: Machine, groups: [Group], at: Size) -> Int {
  (from, to) = surroundings(groups, at)
  groups[at].route.time_between(machine, from, to) - motion.travel_time(machine, from, to)
}

// Every two of the groups pay for their separation.
pub spec fn all_pay(machine: Machine, groups: [Group], price: Int) -> Bool {
  every early in 0..groups.size {
    every late in early + 1..groups.size { separation_pays(machine, groups, early, late, price) }
  }
}

// Sweeping these two groups together, by any route and in the place of either, would lose more
// than the price of the seams between them.
spec fn separation_pays(
  machine: Machine,
  groups: [Group],
  early: Int,
  late: Int,
  price: Int,
) -> Bool {
  opaque

  if not (0 <= early < late < groups.size) { return false }
  loss = price * groups[early].seams_with(groups[late])
  join_is_slower(machine, groups, early, late, loss)
    and join_is_slower(machine, groups, late, early, loss)
}

// `joined` is the route that some real sweeps over both groups' rows take.
spec fn join_is_slower(
  machine: Machine,
  groups: [Group],
  kept: Int,
  dropped: Int,
  loss: Int,
) -> Bool {
  opaque

  0 <= kept < groups.size and 0 <= dropped < groups.size and every sweeps: List<Sweep> {
    every joined: Route {
      if route.is_one_pass(
        machine,
        sweeps,
        merging.merge_of(groups[min(kept, dropped)].spans, groups[max(kept, dropped)].spans),
      ) and route.are_timed(machine, sweeps, joined.entry, joined.time, joined.exit) {
        total_time(machine, routes_of(groups).with_item_at(kept, joined).without(dropped))
          > total_time(machine, routes_of(groups)) + loss
      }
    }
  }
}
