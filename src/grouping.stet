// Decides which islands to engrave together, and in what order. It starts with all of them in one
// pass, and cuts a pass in two, or else into strips, for as long as that shortens the job. Later
// cuts can leave an earlier one with nothing to show for it, so it then joins any two passes that
// do as well together. With `--split`, it goes on in the same way with the islands' pieces, and
// each seam counts as `price` µs. Either plan may then be bettered by starting again from bands.
import ./bands
import ./cutting
import ./islands { Island }
import ./joining
import ./machine { Machine }
import ./merging
import ./motion { Position, home }
import ./route { Route, Span }
import ./sweep { Sweep }
import ./timing { time_through, total_time }

// Trying to join more passes than this takes long enough to notice. So a plan by bands that has
// more is only taken up if it saves a tenth of the job.
const many_passes = 300

// The islands of one pass, as positions in the list of all islands, in rising order.
pub data Group {
  members: List<Size>,
  spans: List<Span>,
  route: Route,
  across: List<Size> = [],  // the piece on the other side of each of its seams
}

// The quickest single pass over these islands, from home and back. There has to be at least one,
// and together they have these spans.
pub fn as_one(
  machine: Machine,
  all: [Island],
  take members: List<Size>,
  take spans: List<Span>,
) -> Group {
  claim result.spans == old spans and route.is_timed_for(machine, result.route, result.spans)
  claim every sweeps: List<Sweep> {
    if route.is_one_pass(machine, sweeps, result.spans) {
      result.route.exact_time(machine, home, home) <= route.pass_time(machine, home, sweeps, home)
    }
  }

  quickest = route.quickest(machine, route.all_routes(machine, spans), home, home)
  group_of(all, members, spans, quickest)
}

// Returns the passes in the order to engrave them.
pub fn separate(machine: Machine, all: [Island], take whole: Group) -> List<Group> {
  claim result.size > 0 and is_no_loss(machine, result, old whole.route)
  claim joining.all_pay(machine, result, 0)

  regroup(machine, all, [whole], 0)
}

// Returns a quicker plan than `groups`, if going on from a plan by bands finds one.
pub fn by_bands(machine: Machine, all: [Island], groups: [Group], price: Size) -> List<Group>? {
  claim if result is some(better) {
    total_time(machine, routes_of(better)) < total_time(machine, routes_of(groups))
      and joining.all_pay(machine, better, price)
  }

  to_beat = cost_of(machine, groups, home, home, price)
  var best: List<Group>? = none, least = to_beat
  for parting in bands.propose(machine, all, groups.map(group => group.members)) {
    banded = parting.flat_map(band => plan_alone(machine, all, band, price))
    cost = cost_of(machine, banded, home, home, price)
    if cost < least and (banded.size <= many_passes or cost < to_beat - to_beat / 10) {
      (best, least) = (banded, cost)
    }
  }

  // A join may give up time to be rid of a seam.
  better = regroup(machine, all, try best, price)
  is_quicker = time_of_all(machine, better, home, home) < time_of_all(machine, groups, home, home)
  if is_quicker { better } else { none }
}

// Plans a band as if it were the whole job. Such plans in turn only leave out the trips home
// between them, so they're no slower than that many jobs.
fn plan_alone(machine: Machine, all: [Island], band: [Size], price: Size) -> List<Group> {
  whole = as_one(machine, all, copy band, merging.spans_of(all, band))
  if band.size <= bands.most_islands { regroup(machine, all, [whole], price) } else { [whole] }
}

// Goes on from passes that take these routes. `pass_of` has the one that each piece is in.
pub fn split(
  machine: Machine,
  pieces: [Island],
  pass_of: [Size],
  routes: [Route],
  price: Size,
) -> List<Group> {
  claim joining.all_pay(machine, result, price)

  var members = List.filled(routes.size, List<Size>())
  for piece, pass in pass_of { members[pass].push(piece) }

  start = List.filled_by(routes.size, i => {
    group_of(pieces, members[i], merging.spans_of(pieces, members[i]), routes[i])
  })

  regroup(machine, pieces, start, price)
}

fn regroup(machine: Machine, all: [Island], take start: List<Group>, price: Size) -> List<Group> {
  claim if price == 0 { is_no_worse(machine, result, old start) }
  claim joining.all_pay(machine, result, price)

  var groups = cutting.cut_up(machine, all, start, price)
  joining.join_up(machine, edit groups, price)
  groups
}

// The groups take no longer than they did, and if there are more of them, they're quicker.
pub spec fn is_no_worse(machine: Machine, groups: [Group], before: [Group]) -> Bool {
  saving = total_time(machine, routes_of(before)) - total_time(machine, routes_of(groups))
  (groups.size > 0) == (before.size > 0)
    and if groups.size > before.size { saving > 0 } else { saving >= 0 }
}

// The groups take no longer than one pass does, and if there are several, they're quicker.
spec fn is_no_loss(machine: Machine, groups: [Group], one_pass: Route) -> Bool {
  saving = time_through(machine, home, [one_pass], home) - total_time(machine, routes_of(groups))
  if groups.size > 1 { saving > 0 } else { saving >= 0 }
}

pub spec fn routes_of(groups: [Group]) -> [Route] { groups.map(group => group.route) }

// Those of `neighbors` that aren't among the members.
fn outside(members: [Size], neighbors: [Size]) -> List<Size> {
  neighbors.filter(piece => not is_among(members, piece))
}

fn is_among(members: [Size], piece: Size) -> Bool {
  members.get(members.partition_point(member => member < piece)) == piece
}

pub fn group_of(
  all: [Island],
  take members: List<Size>,
  take spans: List<Span>,
  way: Route,
) -> Group {
  var neighbors = List<Size>()
  for member in members { neighbors.extend(all[member].neighbors) }

  Group { across: outside(members, neighbors), members, spans, route: way }
}

// The two groups as one pass, which has these spans and takes this route.
pub fn Group.with(self, other: Group, take spans: List<Span>, way: Route) -> Group {
  members = (@members + other.members).sorted()
  Group { across: outside(members, @across + other.across), members, spans, route: way }
}

pub fn Group.seams_with(self, other: Group) -> Int {
  @across.count(piece => is_among(other.members, piece))
}

// What the seams between two groups have to save. If they're free there may be millions, so they
// aren't counted.
pub fn Group.toll(self, other: Group, price: Size) -> Int {
  claim result >= 0

  if price == 0 { 0 } else { price * @seams_with(other) }
}

// The time that the groups take, and the price of the seams among them. If they're only part of a
// job, `outer_seams` is how many they have with the rest of it.
pub fn cost_of(
  machine: Machine,
  groups: [Group],
  from: Position,
  to: Position,
  price: Size,
  outer_seams: Size = 0,
) -> Int {
  claim result >= time_through(machine, from, routes_of(groups), to)

  // A seam between two of them is listed by both.
  seam_count = Size((groups.sum(group => group.across.size) - outer_seams) / 2)
  time_of_all(machine, groups, from, to) + price * seam_count
}

pub fn time_of_all(machine: Machine, groups: [Group], from: Position, to: Position) -> Int {
  claim result == time_through(machine, from, routes_of(groups), to)

  var head = from, time = 0
  for at, group in groups {
    invariant time + time_through(machine, head, routes_of(groups)[at..], to)
      == time_through(machine, from, routes_of(groups), to)

    time += motion.travel_time(machine, head, group.route.entry) + group.route.time
    head = group.route.exit
  }

  time + motion.travel_time(machine, head, to)
}
