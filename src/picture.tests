import ./fields { Length }
import ./helpers { Drawing, Place, nimble_machine, runs_of, runs_of_drawing, shop_machine }

fn svg_of(planned: Job, runs: [Run], machine: Machine = shop_machine) -> Text {
  var svg = List<u8>()
  write(machine, planned, runs, chunk => svg.extend(chunk))
  svg.into_text() else panic("it isn't text")
}

test "a small burn" {
  runs = runs_of(["119", "...", "11."], top: 10, left: 45)
  expect svg_of(job.plan(shop_machine, runs).job, runs) == """
    <svg xmlns='http://www.w3.org/2000/svg' viewBox='0 0 600000 400000' width='600mm' height='400mm'>
    <rect width='600000' height='400000' fill='#e2be8a'/>
    <path stroke='#f1dcb8' stroke-width='1000' d='M30000 10500H63000M62000 12500H30000'/>
    <g transform='scale(1000)'>
    <path fill='#c8a779' d='M45 10H47v1H45zM45 12H47v1H45z'/>
    <path fill='#bb9b70' d='M47 10H48v1H47z'/>
    </g>
    <g stroke='#2f6fb0' stroke-width='600' stroke-dasharray='2400'>
    <path d='M0 0L30000 10500'/>
    <path d='M30000 12500L0 0'/>
    </g>
    </svg>

    """
}

test "more power is always darker" {
  for power in 0..100 { expect shade(power + 1) < shade(power) }
  expect shade(100) == "#24140a"
}

type Line = (Position, Position)

// What a viewer would show, in the order that it's drawn.
data Seen {
  trace: List<Line> = [],
  marks: List<(Int, Int, Int, Text)> = [],  // row, left, right and color
  dashes: List<Line> = [],
  longest_path: Int = 0,  // in items
}

const commands = ascii_set("MHLvz ")

// Each line of the file is a tag. The group that a path is in says what it shows.
fn look_at(svg: Str) -> Seen {
  var seen = Seen {}, group = svg[..0]
  for tag in svg.lines() {
    if tag.starts_with("<g ") or tag == "</g>" { group = tag }
    items = (attribute(tag, "d") else continue).split_text("M")
    seen.longest_path = max(seen.longest_path, items.size - 1)
    for item in items[1..] {
      n = item.split_in(commands).filter_map(word => word.to_int())
      if attribute(group, "transform") is not none {
        expect item == "{n[0]} {n[1]}H{n[2]}v1H{n[0]}z"
        seen.marks.push((n[1], n[0], n[2], attribute(tag, "fill") else panic("it has no color")))
      } else if attribute(group, "stroke-dasharray") is not none {
        expect item == "{n[0]} {n[1]}L{n[2]} {n[3]}"
        seen.dashes.push((Position { x: n[0], y: n[1] }, Position { x: n[2], y: n[3] }))
      } else {
        expect item == "{n[0]} {n[1]}H{n[2]}"
        seen.trace.push((Position { x: n[0], y: n[1] }, Position { x: n[2], y: n[1] }))
      }
    }
  }

  seen
}

fn attribute(tag: Str, name: Str) -> Str? {
  from tag

  (try tag.cut_text(" {name}='").1).cut('\'').0
}

fn expect_true_picture(machine: Machine, runs: [Run]) -> Seen {
  planned = job.plan(machine, runs).job
  svg = svg_of(planned, runs, machine)
  seen = look_at(svg)

  sweeps = planned.passes.flat_map(pass => pass.sweeps)
  expect seen.trace == sweeps.map(each => (each.start(), each.end()))
  expect seen.marks.sorted()
    == runs.map(run => (Int(run.row), Int(run.left), Int(run.right), shade(run.power)))

  // The head's path has a dashed line wherever it isn't in a pass.
  departures = [home] + planned.passes.map(pass => pass.sweeps[pass.sweeps.size - 1].end())
  arrivals = planned.passes.map(pass => pass.sweeps[0].start()) + [home]
  trip_count = if runs.is_empty() { 0 } else { departures.size }
  expect seen.dashes == List.filled_by(trip_count, i => (departures[i], arrivals[i]))
  seen
}

test "the picture shows every sweep, burn and trip of a job" (drawing: Drawing) {
  _ = expect_true_picture(nimble_machine, runs_of_drawing(drawing))
}

test "each of several passes has its trace, and a trip from the pass before it" {
  runs = runs_of(List.filled(20, "1.........2.........3.........4"[..]), left: 10)
  seen = expect_true_picture(nimble_machine, runs)
  expect seen.trace.size == 80 and seen.dashes.size == 5
}

test "what's too long for one path goes on in the next" {
  set_time_limit(120s)
  runs = List.filled_by(100_001, row => Run { row, left: 20_000, right: 20_001, power: 7 })
  expect expect_true_picture(Machine { ..shop_machine, dot: 1 }, runs).longest_path == 50_000
}

test "each seam has a red line on top, in a mark a hundredth of the bed across even at a corner" {
  runs = runs_of([".111", "11..1"], top: 10, left: 45)
  var planned = job.plan(shop_machine, runs).job
  plain = svg_of(planned, runs)
  planned.split = job.Split { seams: [], unsplit_time: 0 }
  expect svg_of(planned, runs) == plain

  found = [Seam { row: 11, from: 46, to: 47 }, Seam { row: 11, from: 49, to: 49 }]
  planned.split = job.Split { seams: found, unsplit_time: 0 }
  expect svg_of(planned, runs).strip_prefix(plain.trim_suffix("</svg>\n")) == """
    <g fill='red' opacity='0.25'>
    <rect x='43000' y='8000' width='7000' height='6000'/>
    <rect x='46000' y='8000' width='6000' height='6000'/>
    </g>
    <g fill='red'>
    <rect x='45500' y='10500' width='2000' height='1000'/>
    <rect x='48500' y='10500' width='1000' height='1000'/>
    </g>
    </svg>

    """
}

// Its left, top, right and bottom, in µm.
type Patch = (F64, F64, F64, F64)

// The rectangles of one red group, which a viewer blends with what's below as a whole.
data Layer { opacity: F64, patches: List<Patch> }

fn number(tag: Str, name: Str) -> F64? { try attribute(tag, name)?.to_float() }

fn red_layers(svg: Str) -> List<Layer> {
  var layers = List<Layer>(), is_red = false
  for tag in svg.lines() {
    if tag.starts_with("<g ") or tag == "</g>" {
      is_red = attribute(tag, "fill") == "red"
      if is_red {
        layers.push(Layer { opacity: number(tag, "opacity") else 1.0, patches: [] })
      }
    } else if is_red {
      [x, y, width, height] = ["x", "y", "width", "height"].filter_map(name => number(tag, name))
        else panic("`{tag}` isn't a rectangle")
      layers[layers.size - 1].patches.push((x, y, x + width, y + height))
    } else {
      expect not tag.contains("red")
    }
  }

  layers
}

type Seams = List<(Place, Place, Place)> where 1 <= it.size <= 12

test "only the seams' own lines are solid, and all else shows through three quarters" (
  places: Seams,
  dot: Length,
) {
  machine = Machine { ..shop_machine, dot }
  found = places.map(((row, from, length)) => Seam { row, from, to: from + length })
  planned = Job { passes: [], one_pass_time: 0, split: job.Split { seams: found, unsplit_time: 0 } }
  layers = red_layers(svg_of(planned, [], machine))

  var solid = List<Patch>(), faint = List<Patch>(), showing = 1.0
  for layer in layers {
    if layer.opacity == 1.0 {
      solid.extend(layer.patches)
    } else {
      faint.extend(layer.patches)
      showing *= 1.0 - layer.opacity
    }
  }

  expect solid == found.map(seam => around(seam, dot, F64(dot) / 2.0))
  expect faint == found.map(seam => around(seam, dot, 3000.0))
  expect 0.75 <= showing < 1.0
}

fn around(seam: Seam, dot: Int, margin: F64) -> Patch {
  (y, from, to) = (F64(seam.row * dot), F64(seam.from * dot), F64(seam.to * dot))
  (from - margin, y - margin, to + margin, y + margin)
}
