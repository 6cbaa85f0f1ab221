#!/usr/bin/env python3
# Runs the built program on artwork that --split has to do well on, at its real size, and compares
# the seams that it tells of with those in the sweeps that it prints.
import itertools
import re
import subprocess
import xml.etree.ElementTree as xml
from pathlib import Path

from common import PROGRAM, read_listing

SHOP, SLOW = (300, 3000), (50, 1000)
DOT, DELAY = 0.1, 250

FRAME = "rect 70 30 20 540 360\nrect 0 34 24 532 352\n"
DISC = "circle 50 300 200 40\n"
BARS = "rect 70 208.667 20 4 360\nrect 70 387.333 20 4 360\n"
RING = "circle 70 300 200 190\ncircle 0 300 200 185\n"
RULER = "rect 80 26.75 10 546.5 0.5\n" + "".join(
    f"rect 80 {26.75 + 14 * i} 10.5 0.5 4\n" for i in range(40)
)
CORNERS = "".join(f"whole {x} {y} 40 40\n" for x in (20, 540) for y in (10, 350))


def run(motion, art, *options):
    """Returns the sweeps and the summary."""
    Path("machine").write_text(
        f"bed 600 400\ndot {DOT}\ndelay {DELAY}\nspeed {motion[0]}\nacceleration {motion[1]}\n"
    )
    Path("art").write_text(art)
    command = [PROGRAM, "machine", "art", "-p", "burn.svg", *options]
    done = subprocess.run(command, capture_output=True, text=True, check=True)
    return done.stdout, done.stderr


def burned_rows(passes, speed, acceleration):
    """Returns the (left, right, pass) of each run, by its row. The artwork has no two powers that
    touch, so each run is a stretch."""
    rows = {}
    for number, sweeps in enumerate(passes):
        for y, start, end, _, runs in sweeps:
            for on, off, _ in runs:
                gone = (speed * ((t + DELAY) / 1e6 - speed / acceleration / 2) for t in (on, off))
                sides = sorted(round((start + (d if start < end else -d)) / DOT) for d in gone)
                rows.setdefault(int(y / DOT), []).append((*sides, number))
    return rows


def seams_in(rows):
    return sorted(
        (row, max(a[0], b[0]), min(a[1], b[1]))
        for row in rows
        for a, b in itertools.product(rows.get(row - 1, []), rows[row])
        if a[2] != b[2] and max(a[0], b[0]) <= min(a[1], b[1])
    )


def check(motion, art, price, most_seconds):
    """Returns the seams."""
    plain, plain_time = read_listing(run(motion, art)[0])
    listing, summary = run(motion, art, "--split", str(price))
    passes, time = read_listing(listing)
    assert time <= most_seconds, summary

    rows = burned_rows(passes, *motion)
    assert {row: sorted(run[:2] for run in runs) for row, runs in rows.items()} == {
        row: sorted(run[:2] for run in runs) for row, runs in burned_rows(plain, *motion).items()
    }

    seams = seams_in(rows)
    lines = ["# seam %.3f %.3f %.3f" % tuple(DOT * n for n in seam) for seam in seams]
    assert listing.splitlines()[-1 - len(seams) : -1] == lines
    assert listing.count("# seam") == len(seams)
    assert re.search(rf" with {len(seams)} seams, .* without --split\)", summary), summary
    assert plain_time - time > price * len(seams)

    layers = xml.parse("burn.svg").findall("{*}g[@fill='red']")
    assert [layer.get("opacity") for layer in layers] == ["0.25", None]
    for marks, margin in zip(layers, [3000, 50]):
        assert [[int(mark.get(side)) for side in ("x", "y", "width", "height")] for mark in marks] == [
            [100 * left - margin, 100 * row - margin, 100 * (right - left) + 2 * margin, 2 * margin]
            for row, left, right in seams
        ]
    return seams


assert len(check(SHOP, FRAME, 10, 30 * 60)) == 2
assert len(check(SHOP, FRAME + DISC, 10, 36 * 60)) == 2
assert len(check(SHOP, FRAME + BARS, 10, 57 * 60)) == 6
assert len(check(SHOP, RING, 10, 31 * 60)) == 2
assert len(check(SLOW, RULER, 1, 5 * 60 + 15)) == 39
assert [row for row, _, _ in check(SHOP, CORNERS + FRAME, 10, 43 * 60)] == [500, 3500]

assert run(SHOP, FRAME, "--split", "10")[1] == (
    "7,120 sweeps in 2 passes with 2 seams, about 29 min 8 s (2 h 0 min 43 s without --split)\n"
)
listing, summary = run(SHOP, FRAME, "--split", "3600")
assert summary == "3,600 sweeps in 1 pass with 0 seams, about 2 h 0 min 43 s\n"
assert listing == run(SHOP, FRAME)[0]
