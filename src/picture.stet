// Draws the bed as an SVG file, with the simulated burn over a pale trace of where the head swept.
// Any seams are marked in red. It holds only numbers, so there's nothing to escape.
import ./artwork { Power }
import ./fields { millimeters }
import ./job { Job }
import ./machine { Machine }
import ./motion { Position, home }
import ./raster { Run }
import ./seams { Seam }

// Viewers leave hairline gaps between paths, but some refuse one that's megabytes long.
const items_per_path = 50_000

const wood = [226, 190, 138]
const charcoal = [36, 20, 10]

pub fn write<E>(machine: Machine, job: Job, burned: [Run], add: fn([u8]) fails E) {
  (width, height) = (machine.width, machine.height)
  add("<svg xmlns='http://www.w3.org/2000/svg' viewBox='0 0 {width} {height}' ")
  add("width='{millimeters(width)}mm' height='{millimeters(height)}mm'>\n")
  add("<rect width='{width}' height='{height}' fill='{shade(0)}'/>\n")
  write_sweeps(machine, job, add)
  write_burn(machine, burned, add)
  write_travel(machine, job, add)
  if job.split is some(split) and split.seams.size > 0 { write_seams(machine, split.seams, add) }
  add("</svg>\n")
}

fn write_sweeps<E>(machine: Machine, job: Job, add: fn([u8]) fails E) {
  for pass in job.passes {
    for some_sweeps in pass.sweeps.chunks(items_per_path) {
      add("<path stroke='#f1dcb8' stroke-width='{machine.dot}' d='")
      for each in some_sweeps { add("M{each.from} {each.y}H{each.to}") }
      add("'/>\n")
    }
  }
}

fn write_burn<E>(machine: Machine, burned: [Run], add: fn([u8]) fails E) {
  add("<g transform='scale({machine.dot})'>\n")
  for power, runs in burned.group_by(run => run.power) {
    for some_runs in runs.chunks(items_per_path) {
      var path = "<path fill='{shade(power)}' d='"
      for run in some_runs { path.add("M{run.left} {run.row}H{run.right}v1H{run.left}z") }
      path.add("'/>\n")
      add(path)
    }
  }

  add("</g>\n")
}

// A dashed line for each move from home, between passes and back.
fn write_travel<E>(machine: Machine, job: Job, add: fn([u8]) fails E) {
  pen = max(machine.width, machine.height).ceil_div(1000)
  add("<g stroke='#2f6fb0' stroke-width='{pen}' stroke-dasharray='{4 * pen}'>\n")
  var head = home
  for pass in job.passes {
    add(line(head, pass.sweeps[0].start()))
    head = pass.sweeps[pass.sweeps.size - 1].end()
  }

  if head != home { add(line(head, home)) }
  add("</g>\n")
}

// Each seam is a solid line, one dot thick, in a faint mark that's large enough to find. The
// opacity is the whole group's, so marks get no darker where they overlap.
fn write_seams<E>(machine: Machine, seams: [Seam], add: fn([u8]) fails E) {
  margin = max(machine.width, machine.height).ceil_div(200)
  add("<g fill='red' opacity='0.25'>\n")
  for seam in seams { add(box_around(machine, seam, 2 * margin)) }

  add("</g>\n<g fill='red'>\n")
  for seam in seams { add(box_around(machine, seam, machine.dot)) }

  add("</g>\n")
}

// A seam has no thickness, and at a corner no length, so this reaches past it on every side.
fn box_around(machine: Machine, seam: Seam, thickness: Int) -> Text {
  margin = F64(thickness) / 2.0
  (x, y) = (F64(seam.from * machine.dot) - margin, F64(seam.row * machine.dot) - margin)
  width = (seam.to - seam.from) * machine.dot + thickness
  "<rect x='{x}' y='{y}' width='{width}' height='{thickness}'/>\n"
}

fn line(from: Position, to: Position) -> Text { "<path d='M{from.x} {from.y}L{to.x} {to.y}'/>\n" }

// Even the lightest burn is a step darker than the wood, so that it shows.
fn shade(power: Power) -> Text {
  (part, whole) = (if power == 0 { 0 } else { power + 15 }, 115)
  var color = "#"
  for i in 0..3 {
    color.add((wood[i] + (charcoal[i] - wood[i]) * part / whole).hex(2))
  }

  color
}
