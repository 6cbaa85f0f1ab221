#!/usr/bin/env python3
# Pairs each kind of output with each kind that can't be written. Such a run has to leave every file
# as it was, and add none. With two that can be written, it has to write both.
import itertools
import os
import resource
import signal
import subprocess
import tempfile
from pathlib import Path

PROGRAM = os.environ["PROGRAM"]
FILES = ["old-{}", "new-{}", "link-to-old-{}", "link-to-new-{}"]
STREAMS = ["/dev/null", "/dev/stdout", "link-to-stdout", "/dev/fd/{fd}"]
UNWRITABLE = ["missing/{}", "folder", "folder/", "old-{}/below", "/dev/full", "link-to-missing-{}"]


def files(top):
    """A file that has been replaced counts as changed, even if it has the same bytes."""
    found = (path for path in top.rglob("*") if path.is_file() and not path.is_symlink())
    return {path.name: (path.read_text(), path.stat().st_ino) for path in found}


def run(sweeps, picture, art="rect 60 45 10 3 1\n", prepare=None):
    """Returns the exit code, the files before and after, and what went to the streams."""
    top = Path(tempfile.mkdtemp(dir="."))
    (top / "folder").mkdir()
    (top / "machine").write_text("bed 600 400\ndot 0.1\nspeed 300\nacceleration 3000\ndelay 250\n")
    (top / "art").write_text(art)
    (top / "link-to-stdout").symlink_to("/dev/stdout")
    for name in ["job", "burn"]:
        (top / f"old-{name}").write_text(f"the old {name}")
        (top / f"link-to-old-{name}").symlink_to(f"old-{name}")
        (top / f"link-to-new-{name}").symlink_to(f"new-{name}")
        (top / f"link-to-missing-{name}").symlink_to(f"missing/{name}")

    before = files(top)
    with tempfile.NamedTemporaryFile("w+", dir=".") as stream:
        fd = stream.fileno()
        options = ["-o", sweeps.format("job", fd=fd), "-p", picture.format("burn", fd=fd)]
        done = subprocess.run(
            [PROGRAM, "machine", "art", *options],
            cwd=top, stdout=stream, stderr=subprocess.PIPE, pass_fds=[fd], preexec_fn=prepare,
        )
        assert done.stderr.count(b"\n") <= 1, (options, done.stderr)
        return done.returncode, before, files(top), Path(stream.name).read_text()


def expect_no_change(expected_code, *case, **options):
    code, before, after, _ = run(*case, **options)
    assert (code, after) == (expected_code, before), (case, code, sorted(after))


for good, bad in itertools.product(FILES + STREAMS, UNWRITABLE):
    expect_no_change(3, good, bad)
    expect_no_change(3, bad, good)

for case in itertools.product(FILES + STREAMS, repeat=2):
    if all(name in STREAMS for name in case):
        continue
    code, before, after, streamed = run(*case)
    written = [streamed] * bool(streamed) + [now[0] for name, now in after.items() if now != before.get(name)]
    ends = [end for name, end in zip(case, ["time", "</svg>"]) if name != "/dev/null"]
    assert code == 0, case
    assert sorted(text.splitlines()[-1].split()[0] for text in written) == sorted(ends), case


def no_room_past(size):
    def prepare():
        signal.signal(signal.SIGXFSZ, signal.SIG_IGN)
        resource.setrlimit(resource.RLIMIT_FSIZE, (size, size))
    return prepare


# Only the last byte of the longer output doesn't fit. That's the picture of a dot, and the sweeps
# of a bar.
for art in ["rect 60 45 10 0.1 0.1\n", "rect 60 45 10 3 300\n"]:
    whole = run("new-{}", "new-{}", art)[2]
    longest = max(len(text) for text, _ in whole.values())
    for case in itertools.product(FILES, repeat=2):
        expect_no_change(3, *case, art, prepare=no_room_past(longest - 1))


def with_no_reader():
    reader, writer = os.pipe()
    os.close(reader)
    os.dup2(writer, 1)


for name, art in itertools.product(FILES, ["rect 60 45 10 3 1\n", "rect 60 45 10 3 300\n"]):
    expect_no_change(141, "/dev/stdout", name, art, prepare=with_no_reader)
    expect_no_change(141, name, "/dev/stdout", art, prepare=with_no_reader)
