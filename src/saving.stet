// Saves the outputs, so that a failure never leaves a picture and sweeps of different jobs.
part of main

// An output of none is standard output.
fn save(path: Path?, fill: fn(fn([u8]) fails io.Error) fails io.Error) {
  io.save_or_print(path, fill) catch e { fail output_lost(e.unquoted()) }
}

fn output_lost(take message: Text) -> Failure { Failure { trouble: :output_lost, message } }

// If either can't be written, any file that the other names is left as it was. What has gone to a
// stream can't be taken back, so a file is written out before a stream is, and put in place after.
fn save_both(
  picture: Path,
  draw: fn(fn([u8]) fails io.Error) fails io.Error,
  sweeps: Path,
  list: fn(fn([u8]) fails io.Error) fails io.Error,
) {
  (old_picture, old_sweeps) = (old_file(picture), old_file(sweeps))
  match (old_picture is not none, old_sweeps is not none) {
    (true, true) => save_around(sweeps, list, () => io.save_or_print(picture, draw))
    (false, true) => save_around(sweeps, list, () => send(picture, draw))
    (true, false) => save_around(picture, draw, () => send(sweeps, list))
    (false, false) => {
      send(picture, draw)
      send(sweeps, list)
    }
  } catch io.Error(e) {
    fail output_lost(e.unquoted() + undo(picture, old_picture) + undo(sweeps, old_sweeps))
  }
}

// Writes a file out to the disk, and gives it its name only if `meanwhile` then succeeds.
fn save_around(
  path: Path,
  fill: fn(fn([u8]) fails io.Error) fails io.Error,
  meanwhile: fn() fails io.Error | Failure,
) {
  file_changes.save_by_writer(path, writer => {
    fill(bytes => writer.add(bytes))
    writer.sync()
    meanwhile()
  })
}

// Writes to a stream, as `save` would. But that ends the program at once if standard output loses
// its reader, which would leave the other output's unfinished file behind.
fn send(path: Path, fill: fn(fn([u8]) fails io.Error) fails io.Error) fails Failure {
  var waiting = List<u8>()
  {
    has_reader = io.stat(path)?.kind is some(:pipe | :socket)
    if not (has_reader and io.is_same_file(path, "/dev/stdout")) { return save(path, fill) }

    fill(bytes => {
      waiting.extend(bytes)
      if waiting.size >= 1 << 16 { io.write_stdout(replace(edit waiting, [])) }
    })

    io.write_stdout(waiting)
  } catch io.Error(e) {
    fail Failure {
      trouble: if e.reason is :closed { :no_reader } else { :output_lost },
      message: e.unquoted(),
    }
  }
}

// What had an output's name before the run. An open file can still be read once it's replaced.
data OldFile { stat: io.Stat?, contents: io.File? }

// Returns none for a stream, such as a pipe or /dev/stdout, or a name that can't be looked up.
fn old_file(path: Path) -> OldFile? {
  stat = io.stat_no_follow(file_details.resolve_link(path)) catch _ { return none }
  if stat is some(found) and found.kind is not (:file | :folder) { return none }

  // A file may be replaced even if it can't be read.
  OldFile { stat, contents: io.open(path) catch _ { none } }
}

// A save can fail at its last step, when a file has been replaced already. This puts that one back.
// Returns what to add to the message.
fn undo(path: Path, before: OldFile?) -> Text {
  earlier = before else return ""
  is_as_it_was = put_back(path, earlier) catch _ { false }
  if is_as_it_was { "" } else { ", and {path.display()} couldn't be put back" }
}

// Returns false if the old file is lost. The new one is removed even so, as it's of another job.
fn put_back(path: Path, earlier: OldFile) -> Bool {
  now = io.stat(path) else return true
  if earlier.stat is some(stat) and stat.is_same_file(now) { return true }
  if earlier.contents is some(file) {
    {
      io.save_with(path, add => file.read_with(add))
      return true
    } catch _ {}
  }

  if io.stat(path) == now { io.remove(file_details.resolve_link(path)) }
  earlier.stat is none
}
