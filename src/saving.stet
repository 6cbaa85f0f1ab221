// Saves the outputs, so that none replaces an input or the other output, and a failure never leaves
// a picture and sweeps of different jobs.
part of main

// Makes an output, by passing its bytes to the function that it's given.
type Contents = fn(fn([u8]) fails io.Error) fails io.Error

// What an output's name leads to before it's saved.
type Target =
  | stream  // such as a pipe or /dev/stdout, or a name that can't be looked up, which will fail
  | new_file
  | old_file(stat: io.Stat, backup: io.File?)  // An open file can be read even once it's replaced.

// Standard output matters for two reasons, and each applies to its own kinds of file. Two outputs
// would spoil a file or a pipe by sharing it, but not a terminal or /dev/null. And only a pipe or a
// socket has a reader that can go away.
const can_be_spoiled: [FileKind] = [:file, :pipe]
const can_lose_its_reader: [FileKind] = [:pipe, :socket]

// How much `send` gathers for one write, which is what a pipe usually holds.
const chunk_bytes = 64 * 1024

// Neither output may be an input, or the other output.
fn refuse_to_overwrite(options: Options) {
  {
    for input in [options.machine, options.artwork] {
      keep_apart(options.out, input)
      if options.picture is some(picture) { keep_apart(picture, input) }
    }

    if options.picture is some(picture) { keep_apart(options.out, picture) }
  } catch io.Error(e) {
    fail Failure { trouble: :bad_command, message: e.unquoted() }
  }
}

// An output of none is standard output.
fn keep_apart(output: cli.File?, other: cli.File) {
  (name, is_same) = if output is some(file) {
    (file.text(), is_same_place(file.path(), other.path()))
  } else {
    ("standard output", is_standard_output(other.path(), can_be_spoiled))
  }

  if is_same {
    fail Failure { trouble: :bad_command, message: "{name} would overwrite {other.text()}" }
  }
}

// Names are only compared if neither file exists yet, since a pipe such as <(…) has no full name.
// Saving to a link makes the file that it leads to.
fn is_same_place(first: Path, second: Path) -> Bool {
  if io.stat(first) is not none or io.stat(second) is not none {
    return io.is_same_file(first, second)
  }

  io.is_within(file_details.resolve_link(first), file_details.resolve_link(second))
}

// Whether the path leads to standard output, and that's one of these kinds of file.
fn is_standard_output(path: Path, kinds: [FileKind]) -> Bool {
  io.stat(path) is some(stat) and kinds.has(stat.kind) and io.is_same_file(path, "/dev/stdout")
}

// Unless both outputs are named, each is saved by itself, and the picture goes first.
fn save_outputs(options: Options, draw: Contents, list: Contents) {
  if options.picture is some(picture) and options.out is some(out) {
    return save_both(picture.path(), draw, out.path(), list)
  }

  if options.picture is some(picture) { save(picture.path(), draw) }
  save(options.out?.path(), list)
}

// A path of none is standard output.
fn save(path: Path?, fill: Contents) {
  io.save_or_print(path, fill) catch e { fail output_lost(e.unquoted()) }
}

fn output_lost(take message: Text) -> Failure { Failure { trouble: :output_lost, message } }

// If either can't be written, any file that the other names is left as it was. What has gone to a
// stream can't be taken back, so a file is written out before a stream is, and put in place after.
fn save_both(picture: Path, draw: Contents, sweeps: Path, list: Contents) {
  (picture_target, sweeps_target) = (target_of(picture), target_of(sweeps))
  match (picture_target, sweeps_target) {
    (:stream, :stream) => {
      send(picture, draw)
      send(sweeps, list)
    }
    (:stream, :new_file | :old_file(_, _)) => save_around(sweeps, list, () => send(picture, draw))
    (:new_file | :old_file(_, _), :stream) => save_around(picture, draw, () => send(sweeps, list))
    else => save_around(sweeps, list, () => io.save_or_print(picture, draw))
  } catch io.Error(e) {
    fail output_lost(e.unquoted() + undo(picture, picture_target) + undo(sweeps, sweeps_target))
  }
}

fn target_of(path: Path) -> Target {
  found = io.stat_no_follow(file_details.resolve_link(path)) catch _ { return :stream }
  stat = found else return :new_file
  if stat.kind is not (:file | :folder) { return :stream }

  // A file may be replaced even if it can't be read.
  :old_file(stat, io.open(path) catch _ { none })
}

// Writes a file out to the disk, and gives it its name only if `meanwhile` then succeeds.
fn save_around(path: Path, fill: Contents, meanwhile: fn() fails io.Error | Failure) {
  file_changes.save_by_writer(path, writer => {
    fill(bytes => writer.add(bytes))
    writer.sync()
    meanwhile()
  })
}

// Writes to a stream, as `save` would. But that ends the program at once if standard output loses
// its reader, which would leave the other output's unfinished file behind.
fn send(path: Path, fill: Contents) fails Failure {
  var waiting = List<u8>()
  {
    if not is_standard_output(path, can_lose_its_reader) { return save(path, fill) }

    fill(bytes => {
      waiting.extend(bytes)
      if waiting.size >= chunk_bytes { io.write_stdout(replace(edit waiting, [])) }
    })

    io.write_stdout(waiting)
  } catch io.Error(e) {
    fail Failure {
      trouble: if e.reason is :closed { :no_reader } else { :output_lost },
      message: e.unquoted(),
    }
  }
}

// A save can fail at its last step, when a file has been replaced already. This puts that one back.
// Returns what to add to the message.
fn undo(path: Path, before: Target) -> Text {
  is_as_it_was = put_back(path, before) catch _ { false }
  if is_as_it_was { "" } else { ", and {path.display()} couldn't be put back" }
}

// Returns false if the old file is lost. The new one is removed even so, as it's of another job.
fn put_back(path: Path, before: Target) -> Bool {
  if before is :stream { return true }
  now = io.stat(path) else return true
  if before is :old_file(stat, backup) {
    if stat.is_same_file(now) { return true }
    if backup is some(file) {
      {
        io.save_with(path, add => file.read_with(add))
        return true
      } catch _ {}
    }
  }

  if io.stat(path) == now { io.remove(file_details.resolve_link(path)) }
  before is :new_file
}
