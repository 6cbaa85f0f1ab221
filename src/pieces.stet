// Divides the islands into pieces, which `--split` may put in different passes. A piece ends where
// its island forks around a wide gap, or as near to there as the protected areas allow. So a frame
// is its four bars, and a letter is one piece.
import ./islands { Island, Sets }
import ./protection
import ./raster { Block, Run }
import ./route { Span }
import ./seams { Contact, Stretches }

// The pieces are in the order of their first dots, and so are the islands in `island_of`.
pub data Pieces { all: List<Island>, of_stretch: List<Size>, island_of: List<Size> }

// A gap of at most `close_gap` dots isn't worth leaving out of a row.
pub fn find(runs: [Run], stretches: Stretches, protected: [Block], close_gap: Int) -> Pieces {
  contacts = seams.contacts_of(stretches.all)
  island_of_stretch = connected(stretches.all.size, contacts)
  var sets = Sets(stretches.all.size)
  join_protected(edit sets, stretches.all, contacts, protected)
  join_close(edit sets, stretches.all, island_of_stretch, close_gap)
  join_stacked(edit sets, stretches.all, contacts)

  of_stretch = sets.numbered()
  var all = islands.gather(runs, stretches.of_run.map(at => of_stretch[at]), close_gap).all
  for contact in contacts {
    (upper, lower) = (of_stretch[contact.upper], of_stretch[contact.lower])
    if upper == lower { continue }
    all[upper].neighbors.push(lower)
    all[lower].neighbors.push(upper)
  }

  var island_of = List<Size>.filled(all.size, 0)
  for at, piece in of_stretch { island_of[piece] = island_of_stretch[at] }

  Pieces { all, of_stretch, island_of }
}

// Returns each stretch's island.
fn connected(stretch_count: Size, contacts: [Contact]) -> List<Size> {
  var sets = Sets(stretch_count)
  for contact in contacts { sets.join(contact.upper, contact.lower) }

  sets.numbered()
}

fn join_protected(edit sets: Sets, stretches: [Span], contacts: [Contact], protected: [Block]) {
  is_forbidden = protection.forbidden(protected, contacts.map(contact => contact.seam(stretches)))
  for at, contact in contacts {
    if is_forbidden[at] { sets.join(contact.upper, contact.lower) }
  }
}

// Joins each stretch to the one of its island that comes before it, if that's close on its row.
fn join_close(edit sets: Sets, stretches: [Span], island_of: [Size], close_gap: Int) {
  var latest = List<Size>()
  for at, stretch in stretches {
    island = island_of[at]
    if island == latest.size { latest.push(at) }
    before = stretches[latest[island]]
    if before.row == stretch.row and stretch.left - before.right <= close_gap {
      sets.join(latest[island], at)
    }

    latest[island] = at
  }
}

// The rows of a set of stretches, and which other sets it touches.
data Band { first_row: Int, last_row: Int, above: Touching = :nothing, below: Touching = :nothing }

type Touching = nothing | only(Size) | several

fn Touching.add(edit self, band: Size) {
  self = if self is :nothing or self == :only(band) { :only(band) } else { :several }
}

// Joins two sets if one ends where the other begins, and neither forks toward the other.
fn join_stacked(edit sets: Sets, stretches: [Span], contacts: [Contact]) {
  band_of = sets.numbered()
  var bands = List<Band>()
  for at, stretch in stretches {
    if band_of[at] == bands.size {
      bands.push(Band { first_row: stretch.row, last_row: stretch.row })
    }

    bands[band_of[at]].last_row = stretch.row
  }

  for contact in contacts {
    (upper, lower) = (band_of[contact.upper], band_of[contact.lower])
    if upper == lower { continue }
    bands[upper].below.add(lower)
    bands[lower].above.add(upper)
  }

  for contact in contacts {
    (upper, lower) = (bands[band_of[contact.upper]], bands[band_of[contact.lower]])
    if upper.below is :only(_) and lower.above is :only(_) and upper.last_row < lower.first_row {
      sets.join(contact.upper, contact.lower)
    }
  }
}
