// These tests run the real main, with the machines and helpers of main.tests.
import system { FakeDisk }
import server/scenarios {
  check_all_or_nothing, read_file, remove_file, run_command, start_command, write_file,
}

const other_artwork = "rect 90 100 50 8 4\n"

// The fake disk also keeps files that were open when they lost their names, under a NUL.
fn all_files() -> Map<Text, List<u8>> {
  var files = scenarios.main_host().edit_disk(disk => copy disk.files)
  files.retain((name, _) => name.get(0) != 0)
  files
}

// Overwriting

test "an output can't replace an input, or be lost in silence" with scenarios {
  with_files(coarse_machine, two_rows, () => {
    expect run_command("m a -o ./a") == refusal(2, "./a would overwrite a")
    expect run_command("m a -p m") == refusal(2, "m would overwrite m")
    expect run_command("m a -o new -p ./new") == refusal(2, "new would overwrite ./new")
    expect read_file("a") == two_rows
    expect run_command("m a -o nowhere/job").exit_code == 3
  })
}

test "the picture can't replace the artwork, even if the sweeps could be saved" with scenarios {
  with_files(coarse_machine, two_rows, () => {
    expect run_command("m a -o job -p ./a") == refusal(2, "./a would overwrite a")
    expect read_file("a") == two_rows and read_file("job") is none
  })
}

// One output

test "whatever fails, a saved job is never cut short" with scenarios {
  with_files(coarse_machine, two_rows, () => check_all_or_nothing("m a -o job"))
}

test "a reader that goes away ends the tool with 141" with scenarios {
  with_files(coarse_machine, two_rows, () => {
    process = start_command("m a")
    process.close_output()
    expect process.wait_for_exit(1m) == 141
  })
}

// Both outputs or neither

test "if the sweeps can't be saved, the picture stays as it was" with scenarios {
  with_files(coarse_machine, two_rows, () => {
    if each(true, false) { expect run_command("m a -o job -p burn.svg").exit_code == 0 }
    write_file("a", other_artwork)
    write_file("folder/note", "")
    before = all_files()
    expect run_command("m a -o missing/job -p burn.svg")
      == refusal(3, "missing/job: no such file or folder")
    expect run_command("m a -o folder -p burn.svg") == refusal(3, "folder: it's a folder")
    expect all_files() == before
  })
}

// Saves both outputs over any that were there, on a disk that `spoil` has set to fail. Returns
// whether that worked, after checking that it saved all or changed nothing.
fn saves_both_or_neither(spoil: nonblocking fn(edit FakeDisk)) -> Bool {
  command = "m a -o job -p burn.svg"
  expect run_command(command).exit_code == 0
  after = all_files()
  for name in ["job", "burn.svg"] {
    if each(true, false) { write_file(name, "the old {name}") } else { remove_file(name) }
  }

  before = all_files()
  scenarios.main_host().edit_disk(spoil)
  code = run_command(command).exit_code
  expect (code == 0 and all_files() == after) or (code == 3 and all_files() == before)
  code == 0
}

test "whichever change to the disk fails, both outputs are saved or neither is" with scenarios {
  with_files(coarse_machine, other_artwork, () => {
    count = each(0..=20)
    is_saved = saves_both_or_neither(disk => { disk.failing_changes = [count] })
    expect is_saved or count < 20
  })
}

test "wherever the disk fills up, both outputs are saved or neither is" with scenarios {
  with_files(coarse_machine, other_artwork, () => {
    room = 100 * each(0..=12)
    is_saved = saves_both_or_neither(disk => { disk.free_bytes = room })
    expect (is_saved or room < 1200) and (not is_saved or room > 0)
  })
}

test "a file that can't be put back is removed, and the message says so" with scenarios {
  with_files(coarse_machine, two_rows, () => {
    var removed = 0
    for i in 0..20 * 8 {
      for name in ["job", "burn.svg"] { write_file(name, "old") }

      scenarios.main_host().edit_disk(disk => { disk.failing_changes = [i / 8, i % 8] })
      result = run_command("m a -o job -p burn.svg")
      scenarios.main_host().edit_disk(disk => { disk.failing_changes = [] })
      if result.exit_code == 0 { continue }
      for name in ["job", "burn.svg"] {
        is_lost = result.stderr.contains(", and {name} couldn't be put back")
        expect read_file(name) == "old" or (is_lost and read_file(name) is none)
        if read_file(name) is none { removed += 1 }
      }
    }

    expect removed > 0
  })
}
