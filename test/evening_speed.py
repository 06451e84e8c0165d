#!/usr/bin/env python3
"""Times the evening out of 10,000 villages, where the borders have a long way to move.

Each digest in GRIDS is that of the plan which comes of searching the whole territory for every cluster, so
it checks the quicker search in src/nearby.stet. If a change of the rules alters those plans, work the
digests out again, which takes about ten minutes:

1. Set `first_budget` in src/nearby.stet to 10_000, which turns the quicker search off, and run `stet build`.
2. In an empty folder, run this script with `--digests`, and with the full path of tmp/main in PROGRAM.
3. Copy the digests that it prints into GRIDS, and put `first_budget` back.
"""

import hashlib
import random
import sys

sys.dont_write_bytecode = True

from districts import grid, pair_up, winding
from program import run, run_within

SECONDS = 40  # README.md promises this.

# The width, the height, the depots, whether the first officer starts with it all, and the digest.
GRIDS = [
    (100, 100, [0, 9999], True, "9fd77026b0f0ec18"),
    (25, 400, [0, 9999], True, "899a2a08c7f8d6e6"),
    (10, 1000, [981, 1041, 1031], False, "13c7c428edbd69a6"),
]


def first_has_all(names, officers):
    """The current plan of a district that's being shared out for the first time."""
    return dict.fromkeys(names, officers[0][0]) | {depot: officer for officer, depot in officers}


def grid_sheets(width, height, depots, has_current):
    names = [f"V{at}" for at in range(width * height)]
    villages = [(name, 20 + at * at % 379, "") for at, name in enumerate(names)]
    officers = [(f"O{depot}", f"V{depot}") for depot in depots]
    current = first_has_all(names, officers) if has_current else None
    return villages, grid(width, height), officers, current


def digest_of(plan):
    return hashlib.sha256(" ".join(plan.values()).encode()).hexdigest()[:16]


def check_grid(width, height, depots, has_current, digest):
    new = run_within(f"{width} by {height}", SECONDS, *grid_sheets(width, height, depots, has_current))
    assert digest_of(new) == digest


def check_drawn(seed):
    """Shares out a strip or a square, with many roads or few, cooperatives or none, and rows in any order."""
    rng = random.Random(seed)
    width = [10, 25, 50, 100][seed % 4]
    names = [f"V{at}" for at in range(10_000)]
    roads = winding(width, len(names) // width, rng.choice([0.6, 0.9, 1]), rng)
    depots = ["V0", "V9999", *rng.sample(names[1:-1], rng.choice([0, 1, 6]))]
    cooperatives = pair_up([road for road in roads if set(road).isdisjoint(depots)], rng.choice([0, 1000]), rng)
    villages = [(name, rng.randrange(400), cooperatives.get(name, "")) for name in names]
    rng.shuffle(villages)
    officers = [(f"O{at}", depot) for at, depot in enumerate(depots)]
    run_within(f"seed {seed}", SECONDS, villages, roads, officers, first_has_all(names, officers))


if sys.argv[1:] == ["--digests"]:
    for *shape, _ in GRIDS:
        print(shape, digest_of(run(*grid_sheets(*shape)).plan))
else:
    for case in GRIDS:
        check_grid(*case)
    for seed in range(8):
        check_drawn(seed)
