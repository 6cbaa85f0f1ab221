// Divides the islands into pieces, which `--split` may put in different passes. A piece ends where
// its island forks around a wide gap, or as near to there as the protected areas allow. So a frame
// is its four bars, and a letter is one piece.
import ./islands { Islands, Sets }
import ./protection
import ./raster { Block, Run }
import ./route { Span }
import ./seams { Contact }

// The runs are in the order that `raster.rasterize` gives. A gap of at most `close_gap` dots isn't
// worth leaving out of a row.
pub fn find(runs: [Run], protected: [Block], close_gap: Int) -> Islands {
  stretches = seams.stretches_of(runs)
  contacts = seams.contacts_of(stretches.all)
  var sets = Sets(stretches.all.size)
  is_held = join_protected(edit sets, stretches.all, contacts, protected)
  join_close(edit sets, stretches.all, connected(stretches.all.size, contacts), is_held, close_gap)
  join_stacked(edit sets, stretches.all, contacts)

  piece_of = sets.numbered()
  var found = islands.gather(runs, stretches.of_run.map(at => piece_of[at]), close_gap)
  for contact in contacts {
    (upper, lower) = (piece_of[contact.upper], piece_of[contact.lower])
    if upper == lower { continue }
    found.all[upper].neighbors.push(lower)
    found.all[lower].neighbors.push(upper)
  }

  found
}

// Returns each stretch's island.
fn connected(stretch_count: Size, contacts: [Contact]) -> List<Size> {
  var sets = Sets(stretch_count)
  for contact in contacts { sets.join(contact.upper, contact.lower) }

  sets.numbered()
}

// Returns whether an area holds each stretch to another.
fn join_protected(
  edit sets: Sets,
  stretches: [Span],
  contacts: [Contact],
  protected: [Block],
) -> List<Bool> {
  is_forbidden = protection.forbidden(protected, contacts.map(contact => contact.seam(stretches)))
  var is_held = List.filled(stretches.size, false)
  for at, contact in contacts {
    if not is_forbidden[at] { continue }
    sets.join(contact.upper, contact.lower)
    is_held[contact.upper] = true
    is_held[contact.lower] = true
  }

  is_held
}

// Joins each stretch to the one of its island that comes before it, if that's close on its row.
// Those that an area holds are left out, or one row could tie two long protected bars together.
fn join_close(
  edit sets: Sets,
  stretches: [Span],
  island_of: [Size],
  is_held: [Bool],
  close_gap: Int,
) {
  var latest = List<Size>()
  for at, stretch in stretches {
    island = island_of[at]
    if island == latest.size { latest.push(at) }
    before = latest[island]
    is_close =
      stretches[before].row == stretch.row and stretch.left - stretches[before].right <= close_gap
    if is_close and not is_held[before] and not is_held[at] { sets.join(before, at) }
    latest[island] = at
  }
}

// The rows of a set of stretches, and which other sets it touches.
data Slab { first_row: Int, last_row: Int, above: Touching = :nothing, below: Touching = :nothing }

type Touching = nothing | only(Size) | several

fn Touching.add(edit self, slab: Size) {
  self = if self is :nothing or self == :only(slab) { :only(slab) } else { :several }
}

// Joins two sets if one ends where the other begins, and neither forks toward the other.
fn join_stacked(edit sets: Sets, stretches: [Span], contacts: [Contact]) {
  slab_of = sets.numbered()
  var slabs = List<Slab>()
  for at, stretch in stretches {
    if slab_of[at] == slabs.size {
      slabs.push(Slab { first_row: stretch.row, last_row: stretch.row })
    }

    slabs[slab_of[at]].last_row = stretch.row
  }

  for contact in contacts {
    (upper, lower) = (slab_of[contact.upper], slab_of[contact.lower])
    if upper == lower { continue }
    slabs[upper].below.add(lower)
    slabs[lower].above.add(upper)
  }

  for contact in contacts {
    (upper, lower) = (slabs[slab_of[contact.upper]], slabs[slab_of[contact.lower]])
    if upper.below is :only(_) and lower.above is :only(_) and upper.last_row < lower.first_row {
      sets.join(contact.upper, contact.lower)
    }
  }
}
