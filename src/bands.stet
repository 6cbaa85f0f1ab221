// Plans a job as bands across the bed, which share no rows. The cuts that the planner tries run the
// whole way down, so one band, such as a dashed line, can hide the gaps in another.
import ./cuts
import ./grouping { Group }
import ./islands { Island }
import ./machine { Machine }
import ./merging
import ./motion { home }

// Planning by bands is a second try, so it's kept cheap. A band with more islands than this is left
// as one pass. Bands aren't proposed if they have more in all, where none counts for over `crowd`.
// That leaves room for a photo or a dotted line beside some rows of marks.
const most_islands = 1000
const crowd = 300

// Trying to join more passes than this takes long enough to notice. So a plan by bands that has
// more is only taken up if it saves a tenth of the job.
const many_passes = 300

// A band lists its islands as positions in `all`, in rising order.
type Band = List<Size>

// Returns the cheapest plan by bands, if it costs less than the first plan. `regroup` is given a
// band as one pass, and plans it as if it were the whole job. Such plans in turn only leave out the
// trips home between them, so they're no slower than that many jobs.
pub fn cheaper_plan(
  machine: Machine,
  all: [Island],
  first: [Group],
  price: Size,
  regroup: fn(take Group) -> List<Group>,
) -> List<Group>? {
  to_beat = grouping.cost_of(machine, first, home, home, price)
  var best: List<Group>? = none, least = to_beat
  for parting in propose(machine, all, first.map(group => group.members)) {
    banded = parting.flat_map(band => {
      whole = grouping.as_one(machine, all, copy band, merging.spans_of(all, band))
      if band.size <= most_islands { regroup(whole) } else { [whole] }
    })

    cost = grouping.cost_of(machine, banded, home, home, price)
    if cost < least and (banded.size <= many_passes or cost < to_beat - to_beat / 10) {
      (best, least) = (banded, cost)
    }
  }

  best
}

// Returns up to three ways to part all the islands into bands. `passes` has the islands of each
// pass in the first plan.
fn propose(machine: Machine, all: [Island], passes: [List<Size>]) -> List<List<Band>> {
  var found = List<List<Band>>()
  thin = thinnest(all, islands.positions(all))
  if thin.size > 1 {
    thick = join_alike(machine, all, thin)
    found.push(thin)
    if thick.size > 1 { found.push_unique(thick) }
  }

  // Something tall may tie the bands together, and yet have a pass of its own.
  if passes.size > 1 {
    own = passes.flat_map(members => join_alike(machine, all, thinnest(all, members)))
    if own.size > passes.size { found.push(own) }
  }

  found.retain(bands => bands.sum(band => min(band.size, crowd)) <= most_islands)
  found
}

// The bands are from top to bottom, as the islands are.
fn thinnest(all: [Island], members: [Size]) -> List<Band> {
  var found = List<Band>(), last_row = 0
  for member in members {
    spans = all[member].spans
    if found.is_empty() or spans[0].row > last_row { found.push([]) }
    found[found.size - 1].push(member)
    last_row = max(last_row, spans[spans.size - 1].row)
  }

  found
}

// Joins each band to the one above if their gaps line up, as in a grid of marks, or if neither has
// any, as in a page of text.
fn join_alike(machine: Machine, all: [Island], bands: [Band]) -> List<Band> {
  counts = bands.map(band => strip_count(machine, all, band))
  var joined = List<Band>()
  for at, band in bands {
    is_alike = at > 0
      and counts[at] == counts[at - 1]
      and (counts[at] == 1 or counts[at] == strip_count(machine, all, bands[at - 1] + band))
    if not is_alike { joined.push([]) }
    joined[joined.size - 1].extend(band)
  }

  joined
}

// Waits are left out, or a band's few rows would make its gaps look too narrow to matter.
fn strip_count(machine: Machine, all: [Island], members: [Size]) -> Size {
  cuts.strips(Machine { ..machine, settle: 0 }, all, members, 1).size
}
