// The engraver, and the file that describes it.
import ./fields { BadFile, BadLine, Length }

const max_speed = 10_000
const max_acceleration = 1_000_000
const max_delay = 1_000_000
const max_settle = 60_000

pub type Speed = Int where 1 <= it <= max_speed
pub type Acceleration = Int where 1 <= it <= max_acceleration
pub type Delay = Int where 0 <= it <= max_delay
pub type Settle = Int where 0 <= it <= max_settle

pub data Machine {
  width: Length,  // of the bed, in µm
  height: Length,
  dot: Length,                 // the side of a square dot, which is also the distance between rows
  speed: Speed,                // mm/s
  acceleration: Acceleration,  // mm/s²
  delay: Delay,                // µs from switching the beam on or off until it responds
  settle: Settle = 0,          // ms that the head stands still before a pass or after a jump
}

// One wait, in µs as the other times of a job are.
pub fn Machine.wait(self) -> Int { 1000 * @settle }

table Setting  | usage: Str {
  bed          | "bed WIDTH HEIGHT"
  dot          | "dot SIZE"
  speed        | "speed MM_PER_SECOND"
  acceleration | "acceleration MM_PER_SECOND_SQUARED"
  delay        | "delay MICROSECONDS"
  settle       | "settle MILLISECONDS"
}

// No setting may be repeated. All but `settle` have to be given, since a guess would spoil the
// wood.
pub fn parse(text: Str) -> Machine {
  var machine = Machine { width: 1, height: 1, dot: 1, speed: 1, acceleration: 1, delay: 0 }
  var given = List<Setting>()
  fields.each_line(text, (_, name, values) => {
    setting = Setting.from_name(name) else fail BadLine {
      message: "expected bed, dot, speed, acceleration, delay or settle, not `{name}`",
    }

    if given.has(setting) { fail BadLine { message: "{name} is given twice" } }
    given.push(setting)
    machine.set(setting, values)
  })

  for setting in Setting.all {
    if setting is not :settle and not given.has(setting) {
      fail BadFile { line_number: none, message: "a line `{setting.usage}` is missing" }
    }
  }

  machine
}

fn Machine.set(edit self, setting: Setting, values: [Str]) {
  match (setting, values) {
    (:bed, [width, height]) => {
      @width = fields.length(width)
      @height = fields.length(height)
    }
    (:dot, [size]) => @dot = fields.length(size)
    (:speed, [word]) => @speed = fields.whole_number("speed", word, 1, max_speed)
    (:acceleration, [word]) => {
      @acceleration = fields.whole_number("acceleration", word, 1, max_acceleration)
    }
    (:delay, [word]) => @delay = fields.whole_number("delay", word, 0, max_delay)
    (:settle, [word]) => @settle = fields.whole_number("settle", word, 0, max_settle)
    else => fail BadLine { message: "expected `{setting.usage}`" }
  }
}
