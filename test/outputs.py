#!/usr/bin/env python3
# Names the two outputs in many ways, as each other, as an input or as separate files. A run has to
# leave its inputs alone and save both outputs whole, or else refuse before it changes anything.
import itertools
import os
import subprocess
import tempfile
from pathlib import Path

PROGRAM = os.environ["PROGRAM"]
INPUTS = {
    "machine": "bed 600 400\ndot 1\nspeed 300\nacceleration 3000\ndelay 250\n",
    "art": "rect 60 45 10 3 1\n",
}
SPELLINGS = ["{}", "./{}", "folder/../{}", "link-to-{}", "folder/link-to-link-to-{}", "here/{}"]
STANDARD_OUTPUT = ">>"


def files(top):
    return {path.name: path.read_text() for path in top.iterdir() if path.is_file()}


def run(sweeps, sweeps_spelling, picture, picture_spelling, outputs_exist):
    """Returns the exit code, and the files before and after."""
    top = Path(tempfile.mkdtemp(dir="."))
    (top / "folder").mkdir()
    (top / "here").symlink_to(".")
    for name, text in INPUTS.items():
        (top / name).write_text(text)
    for name in {sweeps, picture}:
        (top / f"link-to-{name}").symlink_to(name)
        (top / f"folder/link-to-link-to-{name}").symlink_to(f"../link-to-{name}")
        if outputs_exist:
            (top / name).touch()

    command = [PROGRAM, "machine", "art", "-p", picture_spelling.format(picture)]
    is_printed = sweeps_spelling == STANDARD_OUTPUT
    if not is_printed:
        command += ["-o", sweeps_spelling.format(sweeps)]
    with open(top / sweeps if is_printed else os.devnull, "a") as stdout:
        before = files(top)
        code = subprocess.run(command, cwd=top, stdout=stdout, stderr=subprocess.DEVNULL).returncode
    return code, before, files(top)


_, _, whole = run("job", "{}", "burn", "{}", False)
assert whole["job"].startswith("# sweep") and whole["burn"].startswith("<svg")

wrong = []
for case in itertools.product(
    ["job", *INPUTS], [*SPELLINGS, STANDARD_OUTPUT], ["burn", "job", *INPUTS], SPELLINGS, [False, True]
):
    code, before, after = run(*case)
    if (case[0], case[2]) == ("job", "burn"):
        is_right = (code, after) == (0, whole)
    else:
        is_right = (code, after) == (2, before)
    if not is_right:
        wrong.append((case, code))

assert not wrong, f"{len(wrong)} runs went wrong, such as {wrong[0]}"
