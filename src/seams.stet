// Finds the stretches, where they touch, and which of those places are seams. A stretch is a whole
// unbroken line of dots to burn on one row, whatever their powers.
import ./raster { Cell, Run }
import ./route { Span }

// The stretches are from top to bottom and from left to right. `of_run` has each run's stretch.
pub data Stretches { all: List<Span>, of_run: List<Size> }

// Two stretches that touch, on neighboring rows, as positions in the list of all stretches.
pub data Contact { upper: Size, lower: Size }

// Where two stretches meet: along the top of `row`, from the left side of column `from` to that of
// column `to`. At a corner, those are the same.
pub data Seam { row: Cell, from: Cell, to: Cell }

// The runs are in the order that `raster.rasterize` gives.
pub fn stretches_of(runs: [Run]) -> Stretches {
  var all = List<Span>(), of_run = List<Size>()
  for run in runs {
    if all.last() is some(last) and last.row == run.row and last.right == run.left {
      all[all.size - 1].right = run.right
    } else {
      all.push(Span { row: run.row, left: run.left, right: run.right })
    }

    of_run.push(all.size - 1)
  }

  Stretches { all, of_run }
}

// Returns them from top to bottom and from left to right.
pub fn contacts_of(stretches: [Span]) -> List<Contact> {
  var contacts = List<Contact>(), upper = 0, lower = 0
  while lower < stretches.size {
    (above, below) = (stretches[upper], stretches[lower])
    if touch(above, below) { contacts.push(Contact { upper, lower }) }

    // Whichever ends first can't touch any later stretch on the other's row.
    if (above.row + 1, above.right) < (below.row, below.right) { upper += 1 } else { lower += 1 }
  }

  contacts
}

fn touch(upper: Span, lower: Span) -> Bool {
  upper.row + 1 == lower.row and upper.left <= lower.right and lower.left <= upper.right
}

// The seam that there would be, if the two stretches were in different passes.
pub fn Contact.seam(self, stretches: [Span]) -> Seam {
  (upper, lower) = (stretches[@upper], stretches[@lower])
  Seam { row: lower.row, from: max(upper.left, lower.left), to: min(upper.right, lower.right) }
}

// `pass_of` has each run's pass. The seams are from top to bottom and from left to right.
pub fn between_passes(runs: [Run], pass_of: [Size]) -> List<Seam> {
  stretches = stretches_of(runs)
  pass_of_stretch = undivided(stretches, pass_of) else panic("a stretch is divided between passes")
  contacts_of(stretches.all)
    .filter(contact => pass_of_stretch[contact.upper] != pass_of_stretch[contact.lower])
    .map(contact => contact.seam(stretches.all))
}

// Returns each stretch's pass, if all of its runs are in that one.
fn undivided(stretches: Stretches, pass_of: [Size]) -> List<Size>? {
  var passes = List<Size>.filled(stretches.all.size, 0)
  for run, stretch in stretches.of_run { passes[stretch] = pass_of[run] }

  if stretches.of_run.map(stretch => passes[stretch]) == pass_of { passes } else { none }
}
