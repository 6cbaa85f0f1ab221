// How the search for contacts comes to find every seam once.
part of seams

// The contacts are in order, and are all those of the stretches before `upper` with the row below
// them, and of those before `lower` with the row above.
spec fn are_contacts(contacts: [Contact], all: [Span], upper: Int, lower: Int) -> Bool {
  (every each in contacts {
    each.upper < all.size
      and each.lower < all.size
      and each.upper <= upper
      and each.lower <= lower
      and each.upper + each.lower < upper + lower
      and meet(all[each.upper], all[each.lower])
  })
    and (every j, late in contacts {
      every i in 0..j {
        contacts[i].upper <= late.upper and contacts[i].lower <= late.lower and contacts[i] != late
      }
    })
    and every i, above in all {
      every j, below in all {
        if (i < upper or j < lower) and meet(above, below) {
          any each in contacts { each.upper == i and each.lower == j }
        }
      }
    }
}
