#!/usr/bin/env python3
"""Times the evening out of 10,000 villages, where the borders have a long way to move."""

import hashlib
import random
import sys

sys.dont_write_bytecode = True

from timed import grid, pair_up, run, winding

SECONDS = 40  # README.md promises this.


def first_has_all(names, officers):
    """The current plan of a district that's being shared out for the first time."""
    return dict.fromkeys(names, officers[0][0]) | {depot: officer for officer, depot in officers}


def check_grid(width, height, depots, has_current, digest):
    """`digest` is that of the plan which comes of searching the whole territory for every cluster."""
    names = [f"V{at}" for at in range(width * height)]
    villages = [(name, 20 + at * at % 379, "") for at, name in enumerate(names)]
    officers = [(f"O{depot}", f"V{depot}") for depot in depots]
    current = first_has_all(names, officers) if has_current else None
    new = run(f"{width} by {height}", SECONDS, villages, grid(width, height), officers, current)
    assert hashlib.sha256(" ".join(new.values()).encode()).hexdigest().startswith(digest)


def check_drawn(seed):
    """Shares out a strip or a square, with many roads or few, cooperatives or none, and rows in any order."""
    rng = random.Random(seed)
    width = [10, 25, 50, 100][seed % 4]
    names = [f"V{at}" for at in range(10_000)]
    roads = winding(width, len(names) // width, rng.choice([0.6, 0.9, 1]), rng)
    depots = ["V0", "V9999", *rng.sample(names[1:-1], rng.choice([0, 1, 6]))]
    cooperatives = pair_up([road for road in roads if set(road).isdisjoint(depots)], rng.choice([0, 1000]), rng)
    villages = [(name, rng.randrange(400), cooperatives.get(name, "")) for name in names]
    rng.shuffle(villages)
    officers = [(f"O{at}", depot) for at, depot in enumerate(depots)]
    run(f"seed {seed}", SECONDS, villages, roads, officers, first_has_all(names, officers))


check_grid(100, 100, [0, 9999], has_current=True, digest="9fd77026b0f0ec18")
check_grid(25, 400, [0, 9999], has_current=True, digest="899a2a08c7f8d6e6")
check_grid(10, 1000, [981, 1041, 1031], has_current=False, digest="13c7c428edbd69a6")
for seed in range(8):
    check_drawn(seed)
