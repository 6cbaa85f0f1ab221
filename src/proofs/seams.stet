// How the search for contacts comes to find every seam once.
part of seams

// The contacts are in order, and are all those of the stretches before `upper` with the row below
// them, and of those before `lower` with the row above.
spec fn are_contacts(contacts: [Contact], all: [Span], upper: Int, lower: Int) -> Bool {
  (every each in contacts {
    each.upper < all.size
      and each.lower < all.size
      and each.upper <= upper
      and each.lower <= lower
      and each.upper + each.lower < upper + lower
      and meet(all[each.upper], all[each.lower])
  })
    and (every j, late in contacts {
      every i in 0..j {
        contacts[i].upper <= late.upper and contacts[i].lower <= late.lower and contacts[i] != late
      }
    })
    and every i, above in all {
      every j, below in all {
        if (i < upper or j < lower) and meet(above, below) {
          any each in contacts { each.upper == i and each.lower == j }
        }
      }
    }
}

// Two touching dots of an area are in one pass, if no seam runs through it.
pub proof fn stay_together(
  found: [Seam],
  runs: [Run],
  pass_of: [Size],
  area: Block,
  i: Int,
  j: Int,
  a: Spot,
  b: Spot,
) {
  require are_seams(found, runs, pass_of), every seam in found { not runs_through(seam, area) }
  require 0 <= i < runs.size, 0 <= j < runs.size, runs[i].has(a), runs[j].has(b)
  require are_touching(a, b), area.has(a), area.has(b)
  claim pass_of.size == runs.size and pass_of[i] == pass_of[j]
}
