#!/usr/bin/env python3
# Names the two outputs in many ways, as each other, as an input or as separate files. A run has to
# leave its inputs alone and save both outputs whole, or else refuse before it changes anything.
import itertools
import os
import subprocess

from common import PROGRAM, files, make_folder

INPUTS = {
    "machine": "bed 600 400\ndot 1\nspeed 300\nacceleration 3000\ndelay 250\n",
    "art": "rect 60 45 10 3 1\n",
}
SPELLINGS = ["{}", "./{}", "folder/../{}", "link-to-{}", "folder/link-to-link-to-{}", "here/{}"]
STANDARD_OUTPUT = ">>"


def texts(found):
    return {name: text for name, (text, _) in found.items()}


def run(sweeps, sweeps_spelling, picture, picture_spelling, outputs_exist):
    """Returns the exit code, and the files before and after."""
    links = {"here": "."}
    for name in ["job", "burn", *INPUTS]:
        links[f"link-to-{name}"] = name
        links[f"folder/link-to-link-to-{name}"] = f"../link-to-{name}"
    outputs = {sweeps: "", picture: ""} if outputs_exist else {}
    top = make_folder(outputs | INPUTS, links)

    command = [PROGRAM, "machine", "art", "-p", picture_spelling.format(picture)]
    is_printed = sweeps_spelling == STANDARD_OUTPUT
    if not is_printed:
        command += ["-o", sweeps_spelling.format(sweeps)]
    with open(top / sweeps if is_printed else os.devnull, "a") as stdout:
        before = files(top)
        code = subprocess.run(command, cwd=top, stdout=stdout, stderr=subprocess.DEVNULL).returncode
    return code, before, files(top)


whole = texts(run("job", "{}", "burn", "{}", False)[2])
assert whole["job"].startswith("# sweep") and whole["burn"].startswith("<svg")

wrong = []
for case in itertools.product(
    ["job", *INPUTS], [*SPELLINGS, STANDARD_OUTPUT], ["burn", "job", *INPUTS], SPELLINGS, [False, True]
):
    code, before, after = run(*case)
    if (case[0], case[2]) == ("job", "burn"):
        is_right = (code, texts(after)) == (0, whole)
    else:
        is_right = (code, after) == (2, before)
    if not is_right:
        wrong.append((case, code))

assert not wrong, f"{len(wrong)} runs went wrong, such as {wrong[0]}"
