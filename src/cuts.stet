// Proposes ways to cut up a group of islands. These are guesses from a rough measure of time.
// It's the cutting module that decides, by the real estimate.
import ./islands { Extent, Island }
import ./machine { Machine }
import ./motion
import ./route { Span }

// Both sides have at least one island, and list them in rising order.
pub data Cut { left: List<Size>, right: List<Size> }

// How far the head could go, in µm, in the time that one more sweep spends on its run-ups and on
// stepping to the next row.
fn sweep_overhead(machine: Machine) -> Int {
  time =
    motion.move_time(machine, 2 * motion.run_up(machine)) + motion.move_time(machine, machine.dot)
  time * machine.speed / 1000
}

// The widest gap, in dots, that's quicker to sweep across than to leave out of a row. Leaving it
// out takes one more sweep, and `extra_cost` µm besides.
pub fn widest_close_gap(machine: Machine, extra_cost: Int = 0) -> Int {
  (sweep_overhead(machine) + extra_cost) / machine.dot
}

// What the search needs of an island. Sorting these, and not positions in the list of islands,
// saves most of its cache misses.
data Entry {
  member: Size,
  spans: [Span],
  top: Size,    // which of the group's sweeps its first row is in
  middle: Int,  // doubled, as is the next
  cluster_middle: Int,
}

// `members` are positions in `all`, in rising order, and `spans` are their sweeps as one pass.
// `price` is the µs that a seam has to save.
pub fn propose(
  machine: Machine,
  all: [Island],
  members: [Size],
  spans: [Span],
  price: Size = 0,
) -> List<Cut> {
  var cuts = List<Cut>()
  if members.size < 2 { return cuts }

  var order = entries_of(all, members, spans)
  order.sort_by_int(entry => entry.middle)
  cuts.push(cut_at(order, least_sweeping(machine, all, order, spans.size, price)))

  // Islands that share no rows save nothing in sweeps, but may save crossing from side to side.
  halfway = (order[0].middle + order[order.size - 1].middle) / 2
  on_the_left = order.partition_point(entry => entry.middle <= halfway)
  if on_the_left < order.size { cuts.push_unique(cut_at(order, on_the_left)) }

  // This order keeps a line of text whole, when the islands to part are above or below it.
  if not order.map(entry => entry.cluster_middle).is_sorted() {
    order.sort_by_int(entry => entry.cluster_middle)
    cuts.push_unique(cut_at(order, least_sweeping(machine, all, order, spans.size, price)))
  }

  // These keep a frame's top and bottom with one of its sides, and not with what it surrounds.
  if members.any(member => not all[member].neighbors.is_empty()) {
    order.sort_by_int(entry => all[entry.member].extent.left)
    cuts.push_unique(cut_at(order, least_sweeping(machine, all, order, spans.size, price)))
    order.sort_by_int(entry => all[entry.member].extent.right)
    cuts.push_unique(cut_at(order, least_sweeping(machine, all, order, spans.size, price)))
  }

  cuts
}

// Parts the islands at every gap that runs the whole way down, and is worth leaving out of a row.
// The strips are from left to right, and each lists its islands in rising order. A bridge doesn't
// close a gap, and goes in the strip at its left end. `row_count` is how many rows they're on.
pub fn strips(
  machine: Machine,
  all: [Island],
  members: [Size],
  row_count: Size,
) -> List<List<Size>> {
  // One more strip is one more wait, so each row has to save its share of that too.
  wait_per_row = machine.wait() * machine.speed / (1000 * row_count)
  close_gap = widest_close_gap(machine, extra_cost: wait_per_row)
  var order = copy members
  order.sort_by_int(member => all[member].extent.left)
  var found = List<List<Size>>(), right = 0
  for member in order {
    extent = all[member].extent
    if found.is_empty() or extent.left - right > close_gap { found.push([]) }
    found[found.size - 1].push(member)
    right = max(right, if is_bridge(all, member, close_gap) { extent.left } else { extent.right })
  }

  for edit strip in found { strip.sort_by_int(member => member) }

  found
}

// Whether a piece leads from one neighbor to a distant one, as the line above a ruler's ticks does.
fn is_bridge(all: [Island], member: Size, close_gap: Int) -> Bool {
  neighbors = all[member].neighbors
  first_end = neighbors.map(other => all[other].extent.right).min() else return false
  neighbors.any(other => all[other].extent.left - first_end > close_gap)
}

fn entries_of(all: [Island], members: [Size], spans: [Span]) -> List<Entry> {
  from all

  var entries = List<Entry>(), top = 0
  for member in members {
    island = all[member]
    while spans[top].row < island.spans[0].row { top += 1 }
    entries.push(Entry {
      member,
      spans: island.spans,
      top,
      middle: island.extent.left + island.extent.right,
      cluster_middle: island.cluster_extent.left + island.cluster_extent.right,
    })
  }

  entries
}

fn cut_at(order: [Entry], count: Int) -> Cut {
  Cut { left: members_of(order[..count]), right: members_of(order[count..]) }
}

fn members_of(entries: [Entry]) -> List<Size> {
  var members = entries.map(entry => entry.member)
  members.sort_by_int(member => member)
  members
}

// Returns how many islands to take from the front of `order`, so that the two sides sweep the
// least, counting each seam as its price. A tie goes to the most even cut, which keeps a regular
// pattern from being cut a column at a time.
fn least_sweeping(
  machine: Machine,
  all: [Island],
  order: [Entry],
  row_count: Size,
  price: Size,
) -> Int {
  front = running_lengths(machine, order, row_count)
  back = running_lengths(machine, order.reversed(), row_count)
  seam_length = i128(price * machine.speed / 1000)
  seams = if price > 0 { running_seams(all, order) } else { List.filled(order.size, 0) }
  var best = 1, best_score = (i128.max_value(), 0)
  for count in 1..order.size {
    length = seam_length * seams[count] + front[count] + back[order.size - count]
    score = (length, (2 * count - order.size).abs())
    if score < best_score { (best, best_score) = (count, score) }
  }

  best
}

// Item n is how many seams there would be between the first n islands and the rest.
fn running_seams(all: [Island], order: [Entry]) -> List<Int> {
  var places = Map<Size, Int>()
  for at, entry in order {
    if not all[entry.member].neighbors.is_empty() { places[entry.member] = at }
  }

  var counts: List<Int> = [0]
  for at, entry in order {
    change = all[entry.member].neighbors.sum(other => ((places.get(other) else at) - at).sign())
    counts.push(counts[at] + change)
  }

  counts
}

// Item n is the length in µm of the sweeps over the first n islands, with their overhead.
fn running_lengths(machine: Machine, order: [Entry], row_count: Size) -> List<Int> {
  overhead = sweep_overhead(machine)
  var swept = List<Extent?>.filled(row_count, none), length = 0
  var lengths: List<Int> = [0]
  for entry in order {
    for i, span in entry.spans {
      var extent = Extent { left: span.left, right: span.right }
      if swept[entry.top + i] is some(before) {
        extent = extent.with(before)
        length += (extent.width() - before.width()) * machine.dot
      } else {
        length += extent.width() * machine.dot + overhead
      }

      swept[entry.top + i] = extent
    }

    lengths.push(length)
  }

  lengths
}
