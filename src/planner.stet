// Decides which islands to engrave together, and in what order. These are its steps:
// 1. Find the islands, and put them all in one pass.
// 2. Cut up the passes, for as long as that shortens the job.
// 3. Join any two passes that do as well together.
// 4. As a second try, take each band across the bed through steps 2 and 3 alone, and then all of
//    their passes together. That replaces the first try if it's quicker.
// 5. With `--split`, divide the islands into pieces, and go through steps 2 to 4 with those.
import ./bands
import ./cuts
import ./cutting
import ./grouping { Group, routes_of }
import ./islands { Island, Islands }
import ./joining
import ./machine { Machine }
import ./merging
import ./motion { home }
import ./pieces
import ./raster { Block, Run }
import ./route { Route }
import ./timing { total_time }

// The route that each pass takes, and the pass that burns each of the wanted runs.
pub data Layout { routes: List<Route> = [], pass_of: List<Size> = [] }

// What a search found. The second try is only kept if it's quicker than the first. They're frozen
// so that a job can share one without a copy.
pub data Tries { first: Frozen<Layout>, by_bands: Frozen<Layout>? = none }

pub fn Tries.best(self) -> Frozen<Layout> { @by_bands else @first }

// Steps 1 to 4. It also returns the µs that the quickest single pass takes. The runs are in the
// order that `raster.rasterize` gives.
pub fn with_whole_islands(machine: Machine, runs: [Run]) -> (Tries, Int) {
  claim if runs.size > 0 { is_no_loss(machine, result.0, result.1) }

  if runs.is_empty() { return (Tries { first: Frozen.of(Layout {}) }, 0) }
  found = islands.find(runs, cuts.widest_close_gap(machine))
  whole = grouping.as_one(machine, found.all, islands.positions(found.all), route.spans_over(runs))
  one_pass_time = whole.route.time_between(machine, home, home)
  (search(machine, found, [whole], price: 0, tries_bands: true), one_pass_time)
}

// Step 5, in which a seam has to save `price` µs. `unsplit` is what the other steps found.
pub fn with_pieces(
  machine: Machine,
  runs: [Run],
  unsplit: Tries,
  protected: [Block],
  price: Size,
) -> Tries {
  found = pieces.find(runs, protected, cuts.widest_close_gap(machine))

  // This goes on from the first try, since splitting a plan by bands can end in a longer job.
  start = groups_in(found, unsplit.first.value)

  // A second try takes time, so it's only made where it helped the whole islands.
  search(machine, found, start, price, tries_bands: unsplit.by_bands is not none)
}

// Steps 2 to 4.
fn search(
  machine: Machine,
  found: Islands,
  take start: List<Group>,
  price: Size,
  tries_bands: Bool,
) -> Tries {
  claim before lay_out(_, groups) { joining.all_pay(machine, groups, price) }
  claim if price == 0 and old start.size == 1 {
    is_no_loss(machine, result, total_time(machine, routes_of(old start)))
  }

  first = regroup(machine, found.all, start, price)
  second = if tries_bands { second_try(machine, found.all, first, price) } else { none }
  Tries { first: lay_out(found, first), by_bands: second.map(groups => lay_out(found, groups)) }
}

// Steps 2 and 3. Returns the passes in the order to engrave them.
fn regroup(machine: Machine, all: [Island], take start: List<Group>, price: Size) -> List<Group> {
  claim if price == 0 { grouping.is_no_worse(machine, result, old start) }
  claim joining.all_pay(machine, result, price)

  var groups = cutting.cut_up(machine, all, start, price)
  joining.join_up(machine, edit groups, price)
  groups
}

// Step 4. Returns none unless it finds a quicker plan than `first`.
fn second_try(machine: Machine, all: [Island], first: [Group], price: Size) -> List<Group>? {
  claim if result is some(better) {
    total_time(machine, routes_of(better)) < total_time(machine, routes_of(first))
      and joining.all_pay(machine, better, price)
  }

  banded =
    try bands.cheaper_plan(machine, all, first, price, band => regroup(machine, all, [band], price))

  // A join may give up time to be rid of a seam, so this needn't be quicker.
  second = regroup(machine, all, banded, price)
  is_quicker = grouping.time_of_all(machine, second, home, home)
    < grouping.time_of_all(machine, first, home, home)
  if is_quicker { second } else { none }
}

fn lay_out(found: Islands, groups: [Group]) -> Frozen<Layout> {
  claim result.routes == routes_of(groups)

  var group_of_island = List<Size>.filled(found.all.size, 0)
  for index, group in groups {
    for member in group.members { group_of_island[member] = index }
  }

  Frozen.of(Layout {
    routes: groups.map(group => group.route),
    pass_of: found.of_run.map(island => group_of_island[island]),
  })
}

// The pieces in each of the layout's passes.
fn groups_in(found: Islands, layout: Layout) -> List<Group> {
  var pass_of_piece = List<Size>.filled(found.all.size, 0)
  for index, piece in found.of_run { pass_of_piece[piece] = layout.pass_of[index] }

  var members = List.filled(layout.routes.size, List<Size>())
  for piece, pass in pass_of_piece { members[pass].push(piece) }

  List.filled_by(members.size, i => {
    grouping.group_of(
      found.all,
      members[i],
      merging.spans_of(found.all, members[i]),
      layout.routes[i],
    )
  })
}

// The first try takes no longer than one pass does, and is quicker if it has several. Any second
// try is quicker still.
spec fn is_no_loss(machine: Machine, tries: Tries, one_pass_time: Int) -> Bool {
  (pass_count, time) = (tries.first.routes.size, total_time(machine, tries.first.routes))
  pass_count > 0
    and (if pass_count > 1 { time < one_pass_time } else { time <= one_pass_time })
    and if tries.by_bands is some(second) { total_time(machine, second.routes) < time }
}
