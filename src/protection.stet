// Finds the seams that would run through a protected area, by parting two touching dots that are
// both inside it.
import ./raster { Block }
import ./seams { Seam }

// Says of each seam whether it runs through an area. The seams are from top to bottom. The work
// doesn't grow with the areas' sizes, or with how many of them overlap.
pub fn forbidden(areas: [Block], seams: [Seam]) -> List<Bool> {
  usable = areas.filter(area => area.left < area.right and area.top < area.bottom)
  by_top = usable.sorted_by(area => area.top)
  by_bottom = usable.sorted_by(area => area.bottom)

  // These count the sides of the areas that hold the rows on both sides of the seam.
  var lefts = Tally(usable.map(area => area.left)), rights = Tally(usable.map(area => area.right))
  var begun = 0, ended = 0
  seams.map(seam => {
    while by_top.get(begun) is some(area) and area.top < seam.row {
      lefts.add(area.left, 1)
      rights.add(area.right, 1)
      begun += 1
    }

    while by_bottom.get(ended) is some(area) and area.bottom <= seam.row {
      lefts.add(area.left, -1)
      rights.add(area.right, -1)
      ended += 1
    }

    // Some area starts before the seam's right end, and hasn't ended by its left one.
    lefts.count_below(seam.to) > rights.count_below(seam.from + 1)
  })
}

// How often each of some known values is present (a Fenwick tree).
type Tally { values: List<Int>, sums: List<Int> }

fn Tally.new(take values: List<Int>) -> Tally {
  values.sort()
  values.dedup()
  Tally { sums: List.filled(values.size, 0), values }
}

fn Tally.add(edit self, value: Int, change: Int) {
  var at = @values.partition_point(each => each < value)
  while at < @sums.size {
    @sums[at] += change
    at = at | (at + 1)
  }
}

fn Tally.count_below(self, limit: Int) -> Int {
  var end = @values.partition_point(each => each < limit), count = 0
  while end > 0 {
    count += @sums[end - 1]
    end = end & (end - 1)
  }

  count
}

// Whether none of the seams runs through the area. They're from top to bottom. This checks a
// finished job, so it shares nothing with `forbidden`.
pub fn is_spared(area: Block, found: [Seam]) -> Bool {
  claim if seams.are_sorted(found) {
    result == every seam in found { not seams.runs_through(seam, area) }
  }

  first = found.partition_point(seam => seam.row <= area.top)
  end = found.partition_point(seam => seam.row < area.bottom)
  area.left >= area.right
    or first >= end
    or found[first..end].all(seam => seam.to <= area.left or area.right <= seam.from)
}
