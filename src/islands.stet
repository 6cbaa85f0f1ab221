// Finds the islands: sets of dots that touch at a side or a corner, whatever their power.
import ./raster { Run }
import ./route { Span }

// With `--split`, the planner takes each piece of an island as an island with neighbors.
pub data Island {
  spans: List<Span>,  // one for each row from its top to its bottom
  extent: Extent,
  cluster_extent: Extent,  // with the islands that are close beside it, such as a word's letters
  neighbors: List<Size> = [],  // the piece across each seam that it could have
}

// The columns from `left` up to `right`.
pub data Extent { left: Int, right: Int }

// The islands are in the order of their first dots. `of_run` has each run's island.
pub data Islands { all: List<Island>, of_run: List<Size> }

pub fn Extent.width(self) -> Int { @right - @left }

pub fn Extent.with(self, other: Extent) -> Extent {
  Extent { left: min(@left, other.left), right: max(@right, other.right) }
}

// The runs are in the order that `raster.rasterize` gives. Islands are in one cluster if there's a
// row on which they're at most `close_gap` dots apart.
pub fn find(runs: [Run], close_gap: Int) -> Islands {
  gather(runs, touching_runs(runs).numbered(), close_gap)
}

// `of_run` numbers the islands in the order of their first dots. None of them may skip a row.
pub fn gather(runs: [Run], take of_run: List<Size>, close_gap: Int) -> Islands {
  var all = List<Island>()
  for index, run in runs {
    if of_run[index] == all.size {
      extent = Extent { left: run.left, right: run.right }
      all.push(Island { spans: [], extent, cluster_extent: extent })
    }

    all[of_run[index]].add(run)
  }

  var found = Islands { all, of_run }
  found.measure_clusters(runs, close_gap)
  found
}

// Each island's position in the list, which is how a group or a band names it.
pub fn positions(all: [Island]) -> List<Size> { List.filled_by(all.size, i => Size(i)) }

fn touching_runs(runs: [Run]) -> Sets {
  var sets = Sets(runs.size), above = 0
  for index, run in runs {
    if index > 0 and gap_between(runs[index - 1], run) == 0 { sets.join(index - 1, index) }

    // `above` moves along the row above, to the first run there that could touch this one.
    while (runs[above].row, runs[above].right) < (run.row - 1, run.left) { above += 1 }
    var other = above
    while runs[other].row < run.row and runs[other].left <= run.right {
      sets.join(other, index)
      other += 1
    }
  }

  sets
}

fn gap_between(earlier: Run, later: Run) -> Int? {
  if earlier.row == later.row { later.left - earlier.right } else { none }
}

fn Island.add(edit self, run: Run) {
  @extent = @extent.with(Extent { left: run.left, right: run.right })
  if @spans.last()?.row == run.row {
    @spans[@spans.size - 1].right = run.right
  } else {
    @spans.push(Span { row: run.row, left: run.left, right: run.right })
  }
}

fn Islands.measure_clusters(edit self, runs: [Run], close_gap: Int) {
  var clusters = Sets(@all.size)
  for index in 1..runs.size {
    if gap_between(runs[index - 1], runs[index]) is some(gap) and gap <= close_gap {
      clusters.join(@of_run[index - 1], @of_run[index])
    }
  }

  var extents = @all.map(island => island.extent)
  for index, island in @all {
    first = clusters.first_of(index)
    extents[first] = extents[first].with(island.extent)
  }

  for index in 0..@all.size {
    @all[index].cluster_extent = extents[clusters.first_of(index)]
  }
}

// Disjoint sets of numbers (union-find). Each is known by its lowest member.
pub type Sets { parents: List<Size> }

pub fn Sets.new(count: Size) -> Sets { Sets { parents: List.filled_by(count, i => Size(i)) } }

fn Sets.first_of(edit self, member: Size) -> Size {
  var at = member
  while @parents[at] != at {
    @parents[at] = @parents[@parents[at]]
    at = @parents[at]
  }

  at
}

pub fn Sets.join(edit self, a: Size, b: Size) {
  first = @first_of(a)
  second = @first_of(b)
  @parents[max(first, second)] = min(first, second)
}

// Returns each member's set. They're numbered from 0, in the order of their lowest members.
pub fn Sets.numbered(self) -> List<Size> {
  var numbers = List<Size>(), count = 0
  for member, parent in @parents {
    if parent == member {
      numbers.push(count)
      count += 1
    } else {
      numbers.push(numbers[parent])  // A parent is lower than its children.
    }
  }

  numbers
}
