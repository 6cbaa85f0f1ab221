// Finds the stretches, where they touch, and which of those places are seams. A stretch is a whole
// unbroken line of dots to burn on one row, whatever their powers.
part proofs/seams

import ./raster { Block, Cell, Run, Spot }
import ./route { Span }

// The stretches are from top to bottom and from left to right. `of_run` has each run's stretch.
pub data Stretches { all: List<Span>, of_run: List<Size> }

// Two stretches that touch, on neighboring rows, as positions in the list of all stretches.
pub data Contact { upper: Size, lower: Size }

// Where two stretches meet: along the top of `row`, from the left side of column `from` to that of
// column `to`. At a corner, those are the same.
pub data Seam { row: Cell, from: Cell, to: Cell }

// The runs are in the order that `raster.rasterize` gives.
pub fn stretches_of(runs: [Run]) -> Stretches {
  claim if raster.is_in_order(runs) { are_stretches(result.all, result.of_run, runs) }

  var all = List<Span>(), of_run = List<Size>()
  for run in runs {
    if all.last() is some(last) and last.row == run.row and last.right == run.left {
      all[all.size - 1].right = run.right
    } else {
      all.push(Span { row: run.row, left: run.left, right: run.right })
    }

    of_run.push(all.size - 1)
  }

  Stretches { all, of_run }
}

// Returns them from top to bottom and from left to right.
pub fn contacts_of(stretches: [Span]) -> List<Contact> {
  claim if are_apart(stretches) {
    are_contacts(result, stretches, stretches.size, stretches.size)
  }

  var contacts = List<Contact>(), upper = 0, lower = 0
  while lower < stretches.size {
    invariant if are_apart(stretches) { are_contacts(contacts, stretches, upper, lower) }

    (above, below) = (stretches[upper], stretches[lower])
    if touch(above, below) { contacts.push(Contact { upper, lower }) }

    // Whichever ends first can't touch any later stretch on the other's row.
    if (above.row + 1, above.right) < (below.row, below.right) { upper += 1 } else { lower += 1 }
  }

  contacts
}

fn touch(upper: Span, lower: Span) -> Bool {
  upper.row + 1 == lower.row and upper.left <= lower.right and lower.left <= upper.right
}

// The seam that there would be, if the two stretches were in different passes.
pub fn Contact.seam(self, stretches: [Span]) -> Seam {
  (upper, lower) = (stretches[@upper], stretches[@lower])
  Seam { row: lower.row, from: max(upper.left, lower.left), to: min(upper.right, lower.right) }
}

// `pass_of` has each run's pass. The seams are from top to bottom and from left to right.
pub fn between_passes(runs: [Run], pass_of: [Size]) -> List<Seam> {
  claim if raster.is_in_order(runs) { are_seams(result, runs, pass_of) and are_sorted(result) }

  stretches = stretches_of(runs)
  pass_of_stretch = undivided(stretches, pass_of) else panic("a stretch is divided between passes")
  contacts_of(stretches.all)
    .filter(contact => pass_of_stretch[contact.upper] != pass_of_stretch[contact.lower])
    .map(contact => contact.seam(stretches.all))
}

// Returns each stretch's pass, if all of its runs are in that one.
fn undivided(stretches: Stretches, pass_of: [Size]) -> List<Size>? {
  claim if result is some(passes) {
    passes.size == stretches.all.size and go_with(pass_of, stretches.of_run, passes)
  }

  var passes = List<Size>.filled(stretches.all.size, 0)
  for run, stretch in stretches.of_run { passes[stretch] = pass_of[run] }

  if stretches.of_run.map(stretch => passes[stretch]) == pass_of { passes } else { none }
}

// If each run is burned in the pass that `pass_of` gives, then no stretch is divided, and these are
// all the seams, in order.
pub spec fn are_seams(found: [Seam], runs: [Run], pass_of: [Size]) -> Bool {
  any stretches: Stretches {
    any passes: List<Size> {
      are_stretches(stretches.all, stretches.of_run, runs)
        and go_with(pass_of, stretches.of_run, passes)
        and lists_seams(found, stretches.all, passes)
    }
  }
}

// Each run is within its stretch, no stretch has a bare dot, and there's one between any two.
spec fn are_stretches(all: [Span], of_run: [Size], runs: [Run]) -> Bool {
  are_apart(all)
    and of_run.size == runs.size
    and (every i, run in runs {
      all.get(of_run[i]) is some(own)
        and own.row == run.row
        and own.left <= run.left
        and run.right <= own.right
    })
    and every own in all {
      every column in own.left..own.right { is_wanted(runs, own.row, column) }
    }
}

spec fn is_wanted(runs: [Run], row: Int, column: Int) -> Bool {
  any run in runs { run.row == row and run.left <= column < run.right }
}

spec fn are_apart(all: [Span]) -> Bool {
  every j, late in all {
    late.left < late.right and every i in 0..j {
      all[i].row < late.row or (all[i].row == late.row and all[i].right < late.left)
    }
  }
}

// Each run is in the pass of its stretch.
spec fn go_with(pass_of: [Size], of_run: [Size], passes: [Size]) -> Bool {
  pass_of.size == of_run.size and every i, stretch in of_run { passes.get(stretch) == pass_of[i] }
}

spec fn lists_seams(found: [Seam], all: [Span], passes: [Size]) -> Bool {
  passes.size == all.size
    and are_sorted(found)
    and (every seam in found {
      any i, upper in all {
        any j, lower in all {
          passes[i] != passes[j] and meet(upper, lower) and is_where(seam, upper, lower)
        }
      }
    })
    and every i, upper in all {
      every j, lower in all {
        if passes[i] != passes[j] and meet(upper, lower) {
          any seam in found { is_where(seam, upper, lower) }
        }
      }
    }
}

// They're by row and then from the left, and none comes twice.
pub spec fn are_sorted(found: [Seam]) -> Bool {
  every j, late in found {
    every i in 0..j { (found[i].row, found[i].from) < (late.row, late.from) }
  }
}

// The last dot of each is at most one column short of the first dot of the other.
spec fn meet(upper: Span, lower: Span) -> Bool {
  lower.row - upper.row == 1
    and max(upper.left, lower.left) - min(upper.right - 1, lower.right - 1) <= 1
}

spec fn is_where(seam: Seam, upper: Span, lower: Span) -> Bool {
  seam.row == lower.row
    and seam.from == max(upper.left, lower.left)
    and seam.to == min(upper.right, lower.right)
}

pub spec fn runs_through(seam: Seam, area: Block) -> Bool {
  area.top < seam.row < area.bottom
    and area.left < area.right
    and area.left < seam.to
    and seam.from < area.right
}

// Whether the two dots are the same, or touch at a side or a corner.
pub spec fn are_touching(a: Spot, b: Spot) -> Bool {
  (a.row - b.row).abs() <= 1 and (a.column - b.column).abs() <= 1
}
