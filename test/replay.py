#!/usr/bin/env python3
# Replays the sweeps that the built program prints, by textbook physics, and compares the dots with
# the artwork and the picture. The program's own simulator never sees the printed text.
import math
import random
import re
import subprocess
import xml.etree.ElementTree as xml

from common import PROGRAM, read_listing

WIDTH, HEIGHT, DOT = 600, 400, 0.5
COLUMNS, ROWS = 1200, 800


def move_time(distance, speed, acceleration):
    peak = min(speed, math.sqrt(distance * acceleration))
    return peak / acceleration + distance / peak if distance else 0


def write_artwork(rng):
    """Returns the wanted power of each dot."""
    wanted = {}
    with open("art", "w") as art:
        for _ in range(40):
            power = rng.choice([0, 1, 40, 100])
            left, top = rng.randrange(200, COLUMNS - 260), rng.randrange(ROWS - 150)
            width, height = rng.randint(1, 60), rng.randint(1, 150)
            print("rect", power, left * DOT, top * DOT, width * DOT, height * DOT, file=art)
            for row in range(top, top + height):
                wanted.update(((row, column), power) for column in range(left, left + width))
    return {dot: power for dot, power in wanted.items() if power}


def replay(passes, estimate, speed, acceleration, delay, settle):
    """Returns the power that each dot got."""
    burned, head, seconds, sweep_count = {}, (0, 0), 0, 0

    def travel(x, y):
        assert 0 <= x <= WIDTH and 0 <= y <= HEIGHT, "the head left the bed"
        return move_time(max(abs(x - head[0]), abs(y - head[1])), speed, acceleration)

    def column_at(microseconds):
        time, ramp = (microseconds + delay) / 1e6, speed / acceleration
        assert microseconds >= 0
        assert ramp - 1e-12 <= time <= duration - ramp + 1e-12, "lit below full speed"
        x = start + math.copysign(speed * ramp / 2 + speed * (time - ramp), end - start)
        assert abs(x - round(x / DOT) * DOT) < 1e-5, "out of line"
        return round(x / DOT)

    for sweeps in passes:
        for at, (y, start, end, wait, runs) in enumerate(sweeps):
            # There's a wait before each pass and after each jump, and there are no others.
            is_due = at == 0 or abs(y - sweeps[at - 1].y) - DOT > 10
            assert wait == ("%.3f" % (settle / 1000) if settle and is_due else "")

            seconds += travel(start, y) + float(wait or 0)
            head = (start, y)
            duration = travel(end, y)
            seconds += duration
            head = (end, y)
            sweep_count += 1
            for on, off, power in runs:
                for column in range(*sorted([column_at(on), column_at(off)])):
                    dot = (int(y / DOT), column)
                    assert dot not in burned, "burned twice"
                    burned[dot] = power

    # Each move is rounded up to a microsecond.
    assert -1e-7 < estimate - seconds - travel(0, 0) < (2 * sweep_count + 1) * 1e-6
    return burned


def pictured():
    """Returns the color of each dot that the picture shows as burned."""
    colors = {}
    for path in xml.parse("burn.svg").findall("{*}g[@transform]/{*}path"):
        for left, row, right in re.findall(r"M(\d+) (\d+)H(\d+)v1H\1z", path.get("d")):
            for column in range(int(left), int(right)):
                colors[int(row), column] = path.get("fill")
    return colors


def check_head_path(printed):
    """The pale trace is the printed sweeps, and dashed lines lead from one pass to the next."""
    passes = [[[round(1000 * mm) for mm in sweep[:3]] for sweep in sweeps] for sweeps in printed]

    def drawn(where, item):
        paths = xml.parse("burn.svg").findall(where)
        return [tuple(map(int, found)) for path in paths for found in re.findall(item, path.get("d"))]

    trace = drawn("{*}path", r"M(\d+) (\d+)H(\d+)")
    assert trace == [(start, y, end) for sweeps in passes for y, start, end in sweeps]

    stops = [(0, 0)]
    for sweeps in passes:
        stops += [(sweeps[0][1], sweeps[0][0]), (sweeps[-1][2], sweeps[-1][0])]
    stops.append((0, 0))
    dashes = drawn("{*}g[@stroke-dasharray]/{*}path", r"M(\d+) (\d+)L(\d+) (\d+)")
    assert dashes == [start + end for start, end in zip(stops[::2], stops[1::2])]


MOTIONS = [(300, 3000, 250, 0), (997, 7001, 0, 0), (70, 9000, 123457, 0), (70, 9000, 250, 2345)]

most_passes = most_jumps = 0
for seed, motion in enumerate(MOTIONS):
    with open("machine", "w") as machine:
        machine.write(f"bed {WIDTH} {HEIGHT}\ndot {DOT}\n")
        machine.write("speed %d\nacceleration %d\ndelay %d\nsettle %d\n" % motion)
    wanted = write_artwork(random.Random(seed))
    command = [PROGRAM, "machine", "art", "--picture", "burn.svg"]
    passes, estimate = read_listing(subprocess.check_output(command, text=True))
    assert replay(passes, estimate, *motion) == wanted
    check_head_path(passes)
    wait_count = sum(sweep.wait != "" for sweeps in passes for sweep in sweeps)
    assert motion[3] == 0 or wait_count >= 3, "too few passes to show the waits"
    most_passes = max(most_passes, len(passes))
    most_jumps = max(most_jumps, wait_count - len(passes))

    colors = pictured()
    assert colors.keys() == wanted.keys()
    shades = sorted({(wanted[dot], color) for dot, color in colors.items()})
    assert [power for power, _ in shades] == [1, 40, 100]
    assert shades[0][1] > shades[1][1] > shades[2][1]

assert most_passes >= 3, "no job had enough passes to show the trips between them"
assert most_jumps >= 1, "no job had a jump to wait after"
