// How the joins come to leave only the separations that pay.
part of joining

// Either nothing has changed, or there are fewer groups. If seams are free, they take no longer.
spec fn is_joined_from(machine: Machine, groups: [Group], before: [Group], price: Int) -> Bool {
  groups == before
    or (0 < groups.size < before.size
      and (price > 0
        or total_time(machine, routes_of(groups)) <= total_time(machine, routes_of(before))))
}

spec fn pays_up_to(machine: Machine, groups: [Group], early: Int, end: Int, price: Int) -> Bool {
  every late in early + 1..min(end, groups.size) {
    separation_pays(machine, groups, early, late, price)
  }
}

// Every single pass over the spans takes longer than `time` to get from one place to the other.
spec fn takes_longer(
  machine: Machine,
  spans: [Span],
  from: Position,
  to: Position,
  time: Int,
) -> Bool {
  every sweeps: List<Sweep> {
    if route.is_one_pass(machine, sweeps, spans) {
      route.pass_time(machine, from, sweeps, to) > time
    }
  }
}

proof fn all_take_longer(machine: Machine, spans: [Span], from: Position, to: Position, time: Int) {
  require 1000 * machine.dot * route.least_dots(spans) > (time - machine.wait()) * machine.speed
  claim takes_longer(machine, spans, from, to, time)

  prove every sweeps: List<Sweep> {
    if route.is_one_pass(machine, sweeps, spans) {
      route.pass_time(machine, from, sweeps, to) > time
    }
  } by {
    route.takes_at_least(machine, sweeps, spans, from, to)
  }
}

proof fn cannot_join(
  machine: Machine,
  groups: [Group],
  kept: Int,
  dropped: Int,
  from: Position,
  to: Position,
  room: Int,
  loss: Int,
) {
  require 0 <= kept < groups.size, 0 <= dropped < groups.size
  require takes_longer(
    machine,
    merging.merge_of(groups[min(kept, dropped)].spans, groups[max(kept, dropped)].spans),
    from,
    to,
    room + loss,
  )
  require every joined: Route {
    total_time(machine, routes_of(groups).with_item_at(kept, joined).without(dropped))
        - total_time(machine, routes_of(groups))
      == time_through(machine, from, [joined], to) - room
  }

  claim join_is_slower(machine, groups, kept, dropped, loss)
}
