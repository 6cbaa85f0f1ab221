// Proposes ways to cut a group of islands in two. These are guesses from a rough measure of time.
// It's the grouping module that decides, by the real estimate.
import ./islands { Extent, Island }
import ./machine { Machine }
import ./motion
import ./route { Span }

// Both sides have at least one island, and list them in rising order.
pub data Cut { left: List<Size>, right: List<Size> }

// How far the head could go, in µm, in the time that one more sweep spends on its run-ups and on
// stepping to the next row. No narrower gap is worth leaving out of a row.
pub fn sweep_overhead(machine: Machine) -> Int {
  time =
    motion.move_time(machine, 2 * motion.run_up(machine)) + motion.move_time(machine, machine.dot)
  time * machine.speed / 1000
}

// `members` are positions in `all`, in rising order, and `spans` are their sweeps as one pass.
pub fn propose(machine: Machine, all: [Island], members: [Size], spans: [Span]) -> List<Cut> {
  var cuts = List<Cut>()
  if members.size < 2 { return cuts }

  var order = copy members
  order.sort_by_int(member => doubled_middle(all[member].extent))
  cuts.push(cut_at(order, least_sweeping(machine, all, order, spans)))

  // Islands that share no rows save nothing in sweeps, but may save crossing from side to side.
  halfway =
    (doubled_middle(all[order[0]].extent) + doubled_middle(all[order[order.size - 1]].extent)) / 2
  on_the_left = order.partition_point(member => doubled_middle(all[member].extent) <= halfway)
  if on_the_left < order.size { cuts.push_unique(cut_at(order, on_the_left)) }

  // This order keeps a line of text whole, when the islands to part are above or below it.
  order.sort_by_int(member => doubled_middle(all[member].cluster_extent))
  cuts.push_unique(cut_at(order, least_sweeping(machine, all, order, spans)))
  cuts
}

fn doubled_middle(extent: Extent) -> Int { extent.left + extent.right }

fn cut_at(order: [Size], count: Int) -> Cut {
  var cut = Cut { left: copy order[..count], right: copy order[count..] }
  cut.left.sort_by_int(member => member)
  cut.right.sort_by_int(member => member)
  cut
}

// Returns how many islands to take from the front of `order`, so that the two sides sweep the
// least. A tie goes to the most even cut, which keeps a regular pattern from being cut a column at
// a time.
fn least_sweeping(machine: Machine, all: [Island], order: [Size], spans: [Span]) -> Int {
  front = running_lengths(machine, all, order, spans)
  back = running_lengths(machine, all, order.reversed(), spans)
  var best = 1, best_score = (Int.max_value(), 0)
  for count in 1..order.size {
    score = (front[count] + back[order.size - count], (2 * count - order.size).abs())
    if score < best_score { (best, best_score) = (count, score) }
  }

  best
}

// Item n is the length in µm of the sweeps over the first n islands, with their overhead.
fn running_lengths(machine: Machine, all: [Island], order: [Size], spans: [Span]) -> List<Int> {
  overhead = sweep_overhead(machine)
  var swept = List<Extent?>.filled(spans.size, none), length = 0
  var lengths: List<Int> = [0]
  for member in order {
    island = all[member]
    top = spans.partition_point(span => span.row < island.spans[0].row)
    for i, span in island.spans {
      var extent = Extent { left: span.left, right: span.right }
      if swept[top + i] is some(before) {
        extent = extent.with(before)
        length += (extent.width() - before.width()) * machine.dot
      } else {
        length += extent.width() * machine.dot + overhead
      }

      swept[top + i] = extent
    }

    lengths.push(length)
  }

  lengths
}
