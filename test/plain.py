#!/usr/bin/env python3
"""Compares the built program's ground and obstacles with a plain version's.

The other tests run vector code a lane at a time, on one core. This uses the real instructions and
threads, on a survey that takes several tiles and several pieces to read.
"""
import math
import os
import random
import subprocess

COLUMNS, ROWS = 613, 557
RADII = [1, 2, 4, 8, 16, 32, 64, 80]  # The default window is 40 m, and a cell is 25 cm.
FIRST_TOLERANCE = 41  # What the first step allows, in centimeters.


def make_survey():
    rng = random.Random(1)
    grid = [
        [150_000 + 3 * x + int(400 * math.sin(x / 63 + y / 81)) + rng.randrange(20) for x in range(COLUMNS)]
        for y in range(ROWS)
    ]
    for clump in range(400):
        left, top, size = rng.randrange(COLUMNS), rng.randrange(ROWS), rng.randrange(1, 140 if clump < 8 else 20)
        height = rng.randrange(2000)
        is_gap = clump % 10 == 0 and left < 300  # The eastern tiles have no gaps.
        for row in grid[top : top + size]:
            for x in range(left, min(left + size, COLUMNS)):
                row[x] = None if is_gap or row[x] is None else row[x] + height
    return grid


def slide(grid, radius, pick, neutral):
    def along(rows):
        return [[pick(row[max(x - radius, 0) : x + radius + 1]) for x in range(len(row))] for row in rows]

    filled = [[neutral if cell is None else cell for cell in row] for row in grid]
    picked = zip(*along(zip(*along(filled))))
    return [[None if was is None else now for was, now in zip(*rows)] for rows in zip(grid, picked)]


def plain_ground(survey):
    ground, before = [row[:] for row in survey], survey
    for previous, radius in zip([0] + RADII, RADII):
        allowed = 30 + math.ceil(30 * 1415 * (radius - previous) / 4000)
        after = slide(slide(survey, radius, min, math.inf), radius, max, -math.inf)
        for y in range(ROWS):
            for x in range(COLUMNS):
                if survey[y][x] is not None and before[y][x] - after[y][x] > allowed:
                    ground[y][x] = after[y][x]
        before = after
    return ground


def text(grid):
    header = f"ncols {COLUMNS}\nnrows {ROWS}\nxllcorner 0\nyllcorner 0\ncellsize 0.25\nNODATA_value -9999\n"
    rows = (" ".join("-9999" if cm is None else f"{cm / 100:.2f}" for cm in row) for row in grid)
    return header + "\n".join(rows) + "\n"


# It covers the whole survey from the west, and climbs 4 cm in each column.
APPROACH = "--from 0,70 --to 153.25,70 --width 200 --height 1500 --slope 16 --splay 0"


def plain_obstacles(survey, ground):
    """Yields the row, the column, whether it's vegetation and the heights of each cell to be listed."""
    for y, row in enumerate(survey):
        for x, surface in enumerate(row):
            limit = 150_000 + 4 * x
            if surface is None or surface > limit:
                heights = ["" if cm is None else f"{cm / 100:.2f}" for cm in (limit, surface, ground[y][x])]
                yield y + 1, x + 1, surface is not None and ground[y][x] <= limit, heights


def is_above_drop(survey, x, y):
    for east, south in [(1, 0), (-1, 0), (0, 1), (0, -1)]:
        for k in range(RADII[-1]):
            fall = survey[y + k * south][x + k * east] - survey[y + (k + 1) * south][x + (k + 1) * east]
            if fall > FIRST_TOLERANCE:
                return True
            if -fall > FIRST_TOLERANCE:
                break
    return False


survey = make_survey()
expected = plain_ground(survey)
assert expected != survey, "the survey should have growth to strip"
with open("survey.asc", "w") as file:
    file.write(text(survey))

# A file is read in pieces by all of the cores, and a pipe in order.
for name, piped in [("survey.asc", ""), ("-", text(survey))]:
    command = [os.environ["PROGRAM"], "ground", name]
    found = subprocess.run(command, input=piped, capture_output=True, text=True, check=True)
    assert found.stdout == text(expected), f"the ground from {name} differs from the plain version's"

    command = [os.environ["PROGRAM"], "obstacles", name, "--cells", *APPROACH.split()]
    found = subprocess.run(command, input=piped, capture_output=True, text=True)
    lines = (line.split(",") for line in found.stdout.splitlines()[1:])
    listed = [(int(line[2]), int(line[3]), line[4] == "vegetation", line[6:9]) for line in lines]
    assert found.returncode == 1, found.stderr
    assert len(listed) > 50_000, "the list should take several batches to write"
    assert listed == list(plain_obstacles(survey, expected)), f"the obstacles from {name} differ"

# The land itself pierces a lower slope, so some of it is ground.
command = [os.environ["PROGRAM"], "obstacles", "survey.asc", "--cells", *APPROACH.replace("1500", "1400").split()]
lines = (line.split(",") for line in subprocess.run(command, capture_output=True, text=True).stdout.splitlines())
solid = [line for line in lines if line[4] == "ground" or line[5] == "above a sharp drop"]
assert {line[4] for line in solid} == {"ground", "uncertain"}, "only some should be above a drop"
for line in solid:
    assert is_above_drop(survey, int(line[3]) - 1, int(line[2]) - 1) == (line[4] == "uncertain"), line
