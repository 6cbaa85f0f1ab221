import ./artwork { Area, Point, Shape }
import ./helpers { Mark, Place, Reach, runs_of_grid, wanted_power }
import ./route { Span }

test "a seam may lie along an area's edge, or end at its side" {
  seam = Seam { row: 5, from: 10, to: 12 }
  (top, bottom, left, right, is_through) = each(
    (4, 6, 11, 12, true),
    (0, 9, 0, 11, true),
    (5, 9, 0, 20, false),
    (0, 5, 0, 20, false),
    (0, 9, 0, 10, false),
    (0, 9, 12, 20, false),
    (0, 9, 11, 11, false),
  )

  area = Block { top, bottom, left, right }
  expect forbidden([area], [seam]) == [is_through]
  expect is_spared(area, [seam]) != is_through
}

test "a corner is protected only by one area that holds both dots" {
  corner = [Seam { row: 1, from: 1, to: 1 }]
  left = Block { top: 0, bottom: 2, left: 0, right: 1 }
  expect forbidden([left, Block { ..left, left: 1, right: 2 }], corner) == [false]
  expect forbidden([Block { ..left, right: 2 }], corner) == [true]
}

fn parts_dots_of(area: Area, upper: Span, lower: Span) -> Bool {
  rectangle = [Shape { power: 1, outline: :rectangle(area.corner, area.width, area.height) }]
  for x in upper.left..upper.right {
    for near in max(x - 1, lower.left)..min(x + 2, lower.right) {
      if wanted_power(rectangle, 1000, upper.row, x) > 0
          and wanted_power(rectangle, 1000, lower.row, near) > 0 {
        return true
      }
    }
  }

  false
}

// With half a dot between places, edges often pass through centers, and some areas hold no dots.
test "the forbidden seams agree with trying every two dots" (
  grid: [[Mark; 9]; 9],
  places: List<(Place, Place, Reach, Reach)>,
) {
  all = seams.stretches_of(runs_of_grid(grid)).all
  areas = places.map(((x, y, w, h)) => {
    Area { corner: Point { x: 500 * (x - 4), y: 500 * (y - 4) }, width: 500 * w, height: 500 * h }
  })

  blocks = areas.map(area => raster.block_of(area, 1000))
  contacts = seams.contacts_of(all)
  found = contacts.map(contact => contact.seam(all))
  expect forbidden(blocks, found) == contacts.map(
    each => areas.any(area => parts_dots_of(area, all[each.upper], all[each.lower]))
  )
  expect blocks.map(block => is_spared(block, found)) == areas.map(
    area => not contacts.any(each => parts_dots_of(area, all[each.upper], all[each.lower]))
  )
}
