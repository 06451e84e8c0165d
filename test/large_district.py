#!/usr/bin/env python3
"""Runs the built program on large districts, and checks every rule against the printed report."""

import os
import random
import re
import subprocess
import sys
from collections import Counter
from pathlib import Path

sys.dont_write_bytecode = True
sys.path.insert(0, str(Path(__file__).resolve().parent.parent / "legacy"))

import territories


def make_district(side, officer_count, scatter):
    """A square of villages on winding roads. A cooperative's are up to `scatter` roads from its first."""
    rng = random.Random(1)
    count = side * side
    neighbours = [[] for _ in range(count)]
    roads = []
    for village in range(1, count):
        earlier = [village - 1] * (village % side > 0) + [village - side] * (village >= side)
        for other in earlier if rng.random() < 0.3 else [rng.choice(earlier)]:
            roads.append((village, other))
            neighbours[village].append(other)
            neighbours[other].append(village)

    depots = rng.sample(range(count), officer_count)
    cooperatives = [None] * count
    for cooperative, first in enumerate(rng.sample(range(count), count // 6)):
        if cooperatives[first] is not None:
            continue
        cooperatives[first] = cooperative
        for _ in range(3):
            village = first
            for _ in range(scatter):
                village = rng.choice([each for each in neighbours[village] if each not in depots] or [village])
            if cooperatives[village] is None:
                cooperatives[village] = cooperative

    sacks = [rng.randrange(400) for _ in range(count)]
    return territories.District(sacks, neighbours, cooperatives, depots), roads


def run_program(district, roads):
    """Returns the report's sections, each as rows of cells."""
    names = ["" if cooperative is None else cooperative for cooperative in district.cooperatives]
    sheets = {
        "villages.csv": [("village", "sacks", "cooperative"), *zip(range(len(names)), district.sacks, names)],
        "roads.csv": [("from", "to"), *roads],
        "officers.csv": [("officer", "depot"), *enumerate(district.depots)],
    }
    for name, rows in sheets.items():
        Path(name).write_text("".join(",".join(map(str, row)) + "\n" for row in rows))
    report = subprocess.check_output([os.environ["PROGRAM"], *sheets], text=True)
    return [[re.split("  +", line) for line in part.splitlines()[1:]] for part in report.split("\n\n")]


def is_valid(district, owners):
    reached = set(district.depots)
    waiting = list(reached)
    for village in waiting:
        for other in district.neighbours[village]:
            if owners[other] == owners[village] and other not in reached:
                reached.add(other)
                waiting.append(other)
    shares = {share for share in zip(district.cooperatives, owners) if share[0] is not None}
    return (
        all(owners[depot] == officer for officer, depot in enumerate(district.depots))
        and len(reached) == len(owners)
        and len(shares) == len(dict(shares))
    )


def loads(district, owners):
    totals = Counter()
    for owner, sacks in zip(owners, district.sacks):
        totals[owner] += sacks
    return [totals[officer] for officer in range(len(district.depots))]


def check(side, officer_count, scatter, is_old_valid):
    district, roads = make_district(side, officer_count, scatter)
    ([old_line], [new_line]), (_, *load_rows), (_, *change_rows), (_, *village_rows) = run_program(district, roads)

    listed = sorted((int(village), int(sacks), int(officer)) for officer, village, sacks, *_ in village_rows)
    assert [row[:2] for row in listed] == list(enumerate(district.sacks))
    new = [officer for _, _, officer in listed]
    old = territories.trade_borders(district, territories.grow(district))
    assert is_valid(district, new)
    assert is_valid(district, old) == is_old_valid == ("not valid" not in old_line)

    old_loads, new_loads = loads(district, old), loads(district, new)
    assert [tuple(map(int, row)) for row in load_rows] == list(
        zip(range(officer_count), district.depots, old_loads, new_loads)
    )
    assert [tuple(map(int, row)) for row in change_rows] == [
        row for row in zip(range(len(new)), district.sacks, old, new) if row[2] != row[3]
    ]

    old_gap, new_gap = max(old_loads) - min(old_loads), max(new_loads) - min(new_loads)
    assert old_line.startswith(f"Old plan: {old_gap:,} sacks") and new_line == f"New plan: {new_gap:,} sacks"
    assert new_gap < old_gap or not is_old_valid
    print(f"{len(new)} villages: the gap went from {old_gap} to {new_gap}")


check(side=100, officer_count=100, scatter=1, is_old_valid=True)
check(side=55, officer_count=50, scatter=4, is_old_valid=False)
