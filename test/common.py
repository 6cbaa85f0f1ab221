# What the Python scripts here share. It has no #! line, so it isn't run as a test.
import os
import re
import tempfile
from collections import namedtuple
from pathlib import Path

PROGRAM = os.environ["PROGRAM"]

# Lengths are in mm. `wait` is the word on the line before the sweep, or "" if there's no wait.
Sweep = namedtuple("Sweep", "y start end wait runs")
Run = namedtuple("Run", "on off power")


def read_listing(listing):
    """Returns each pass's sweeps, and the estimate in seconds."""
    passes, wait = [], ""
    for word, *values in map(str.split, listing.splitlines()):
        assert word == "sweep" or not wait, "a wait isn't just before a sweep"
        if word == "pass":
            passes.append([])
        elif word == "wait":
            (wait,) = values
        elif word == "sweep":
            assert all(re.fullmatch(r"\d+\.\d{3}", value) for value in values), values
            passes[-1].append(Sweep(*map(float, values), wait, []))
            wait = ""
        elif word == "run":
            passes[-1][-1].runs.append(Run(float(values[0]), float(values[1]), int(values[2])))
        elif word != "#":
            assert word == "time", word
    assert word == "time", "the estimate isn't last"
    return passes, float(values[0])


def make_folder(texts, links={}):
    """Returns a new folder with these files and symbolic links, and a subfolder named "folder"."""
    top = Path(tempfile.mkdtemp(dir="."))
    (top / "folder").mkdir()
    for name, text in texts.items():
        (top / name).write_text(text)
    for name, target in links.items():
        (top / name).symlink_to(target)
    return top


def files(top):
    """Returns the text and the inode of each file below `top`, so one that has been replaced counts
    as changed, even if it has the same bytes. A link's text is its target."""
    found = {}
    for folder, folders, others in os.walk(top):
        for path in (Path(folder, name) for name in folders + others):
            if path.is_symlink() or path.is_file():
                text = os.readlink(path) if path.is_symlink() else path.read_text()
                found[str(path.relative_to(top))] = (text, path.lstat().st_ino)
    return found
