const sample = "bed 600 400.5\ndot 0.1\nspeed 300\nacceleration 3000\ndelay 250\n"

fn problem(text: Str) -> BadFile? {
  _ = parse(text) catch e { return e }
  none
}

test "reads every setting" {
  expect parse(sample) == Machine {
    width: 600_000,
    height: 400_500,
    dot: 100,
    speed: 300,
    acceleration: 3000,
    delay: 250,
    settle: 0,
  }
}

test "settle may be on any line" {
  (at, settle) = (each(0..=5), each(0, 1, 60_000))
  line = "settle {settle}"
  var lines = sample.lines()
  lines.insert(at, line)
  expect parse(lines.join("\n")) == Machine { ..parse(sample), settle }
}

test "order, comments, blank lines, CR LF and a byte-order mark don't matter" {
  text = "\u{feff}delay 250 # µs\r\n\r\n# Ours\n\tspeed  300\nacceleration 3000\ndot 0.100\n"
  expect parse(text + "bed 600 400.5") == parse(sample)
}

test "a mistake is reported with its line" {
  (line, message) = each(
    ("sped 3", "expected bed, dot, speed, acceleration, delay or settle, not `sped`"),
    ("bed 600", "expected `bed WIDTH HEIGHT`"),
    ("speed 0", "speed has to be a whole number from 1 to 10000, not `0`"),
    ("acceleration 0", "acceleration has to be a whole number from 1 to 1000000, not `0`"),
    ("delay -1", "delay has to be a whole number from 0 to 1000000, not `-1`"),
    ("settle", "expected `settle MILLISECONDS`"),
    ("settle 2 s", "expected `settle MILLISECONDS`"),
    ("settle -1", "settle has to be a whole number from 0 to 60000, not `-1`"),
    ("settle 1.5", "settle has to be a whole number from 0 to 60000, not `1.5`"),
    ("dot 0", "a size has to be from 0.001 to 10000 mm, with at most 3 decimals, not `0`"),
  )

  expect problem("\n{line}\n{sample}") == BadFile { line_number: 2, message }
}

test "a setting can't be repeated or left out" {
  expect problem(sample + "dot 0.2") == BadFile { line_number: 6, message: "dot is given twice" }
  expect problem(sample.replace("delay 250", ""))
    == BadFile { line_number: none, message: "a line `delay MICROSECONDS` is missing" }
}
