#!/usr/bin/env python3
# Pairs each kind of output with each kind that can't be written. Such a run has to leave every file
# as it was, and add none. With two that can be written, it has to write both.
import itertools
import os
import resource
import signal
import subprocess
import tempfile
from pathlib import Path

from common import PROGRAM, files, make_folder

MACHINE = "bed 600 400\ndot 0.1\nspeed 300\nacceleration 3000\ndelay 250\n"
DOT, BAR = "rect 60 45 10 0.1 0.1\n", "rect 60 45 10 3 300\n"
FILES = ["old-{}", "new-{}", "link-to-old-{}", "link-to-new-{}"]
STREAMS = ["/dev/null", "/dev/stdout", "link-to-stdout", "/dev/fd/{fd}"]
UNRESOLVABLE = ["old-{}/below", "link-to-missing-{}"]
UNWRITABLE = ["missing/{}", "folder", "folder/", "/dev/full", *UNRESOLVABLE]


def run(sweeps, picture, art=DOT, prepare=None):
    """Returns the exit code, the files before and after, and what went to the streams."""
    texts, links = {"machine": MACHINE, "art": art}, {"link-to-stdout": "/dev/stdout"}
    for name in ["job", "burn"]:
        texts[f"old-{name}"] = f"the old {name}"
        links[f"link-to-old-{name}"] = f"old-{name}"
        links[f"link-to-new-{name}"] = f"new-{name}"
        links[f"link-to-missing-{name}"] = f"missing/{name}"

    top = make_folder(texts, links)
    before = files(top)
    with tempfile.NamedTemporaryFile("w+", dir=".") as stream:
        fd = stream.fileno()
        options = ["-o", sweeps.format("job", fd=fd), "-p", picture.format("burn", fd=fd)]
        done = subprocess.run(
            [PROGRAM, "machine", "art", *options],
            cwd=top, stdout=stream, stderr=subprocess.PIPE, pass_fds=[fd], preexec_fn=prepare,
        )
        assert done.returncode != 0 or done.stderr.count(b"\n") == 1, (options, done.stderr)
        return done.returncode, before, files(top), Path(stream.name).read_text()


def expect_no_change(expected_code, *case, **options):
    code, before, after, _ = run(*case, **options)
    assert (code, after) == (expected_code, before), (case, code, sorted(after))


for good, bad in itertools.product(FILES + STREAMS, UNWRITABLE):
    # If neither exists, both names are resolved at the start, to be sure that they differ.
    code = 2 if "new-" in good and bad in UNRESOLVABLE else 3
    expect_no_change(code, good, bad)
    expect_no_change(code, bad, good)

whole = run("new-{}", "new-{}", BAR)[2]
for case in itertools.product(FILES + STREAMS, repeat=2):
    if all(name in STREAMS for name in case):
        continue
    code, before, after, streamed = run(*case, BAR)
    written = [now[0] for name, now in after.items() if now != before.get(name)]
    due = [whole[file][0] for name, file in zip(case, ["new-job", "new-burn"]) if name != "/dev/null"]
    assert (code, sorted(written + [streamed] * bool(streamed))) == (0, sorted(due)), case


def no_room_past(size):
    def prepare():
        signal.signal(signal.SIGXFSZ, signal.SIG_IGN)
        resource.setrlimit(resource.RLIMIT_FSIZE, (size, size))
    return prepare


# Only the last byte of the longer output doesn't fit. That's the picture of a dot, and the sweeps
# of a bar.
for art in [DOT, BAR]:
    whole = run("new-{}", "new-{}", art)[2]
    longest = max(len(text) for text, _ in whole.values())
    for case in itertools.product(FILES, repeat=2):
        expect_no_change(3, *case, art, prepare=no_room_past(longest - 1))


def with_no_reader():
    reader, writer = os.pipe()
    os.close(reader)
    os.dup2(writer, 1)


for name, art in itertools.product(FILES, [DOT, BAR]):
    for stream in ["/dev/stdout", "/dev/./stdout", "/dev/fd/1", "link-to-stdout"]:
        expect_no_change(141, stream, name, art, prepare=with_no_reader)
        expect_no_change(141, name, stream, art, prepare=with_no_reader)

# One run waits for a slow reader while another saves the same picture. When the first then fails,
# it mustn't undo the second's work.
top = make_folder({"machine": MACHINE, "art": BAR, "other": DOT, "burn": "the old burn"})
os.mkfifo(top / "pipe")
slow = subprocess.Popen([PROGRAM, "machine", "art", "-o", "pipe", "-p", "burn"], cwd=top, stderr=subprocess.DEVNULL)
with open(top / "pipe") as pipe:
    pipe.read(1)
    subprocess.run([PROGRAM, "machine", "other", "-o", "job", "-p", "burn"], cwd=top, check=True, capture_output=True)
    saved = {name: file for name, file in files(top).items() if not name.startswith(".")}
assert (slow.wait(), files(top)) == (3, saved)
