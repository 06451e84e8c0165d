#!/usr/bin/env python3
"""Runs the built program on large districts, and checks every rule against the printed report."""

import random
import re
import sys
from collections import Counter
from dataclasses import replace
from pathlib import Path

sys.dont_write_bytecode = True
sys.path.insert(0, str(Path(__file__).resolve().parent.parent / "legacy"))

import territories
from program import run


def make_district(side, officer_count, scatter):
    """A square of villages on winding roads. A cooperative's are up to `scatter` roads from its first."""
    rng = random.Random(1)
    count = side * side
    neighbours = [[] for _ in range(count)]
    roads = []
    for village in range(1, count):
        earlier = [village - 1] * (village % side > 0) + [village - side] * (village >= side)
        for other in earlier if rng.random() < 0.3 else [rng.choice(earlier)]:
            roads.append((village, other))
            neighbours[village].append(other)
            neighbours[other].append(village)

    depots = rng.sample(range(count), officer_count)
    cooperatives = [None] * count
    for cooperative, first in enumerate(rng.sample(range(count), count // 6)):
        if cooperatives[first] is not None:
            continue
        cooperatives[first] = cooperative
        for _ in range(3):
            village = first
            for _ in range(scatter):
                village = rng.choice([each for each in neighbours[village] if each not in depots] or [village])
            if cooperatives[village] is None:
                cooperatives[village] = cooperative

    sacks = [rng.randrange(400) for _ in range(count)]
    return territories.District(sacks, neighbours, cooperatives, depots), roads


def run_numbered(district, roads, current=None, options=()):
    """Names everything by its number. Returns the report's sections, each as rows of cells, and the saved plan."""
    names = ["" if cooperative is None else cooperative for cooperative in district.cooperatives]
    villages = zip(range(len(names)), district.sacks, names)
    answer = run(villages, roads, enumerate(district.depots), current, options)
    sections = [[re.split("  +", line) for line in part.splitlines()[1:]] for part in answer.report.split("\n\n")]
    return sections, [int(officer) for officer in answer.plan.values()]


def is_valid(district, owners):
    reached = set(district.depots)
    waiting = list(reached)
    for village in waiting:
        for other in district.neighbours[village]:
            if owners[other] == owners[village] and other not in reached:
                reached.add(other)
                waiting.append(other)
    shares = {share for share in zip(district.cooperatives, owners) if share[0] is not None}
    return (
        all(owners[depot] == officer for officer, depot in enumerate(district.depots))
        and len(reached) == len(owners)
        and len(shares) == len(dict(shares))
    )


def loads(district, owners):
    totals = Counter()
    for owner, sacks in zip(owners, district.sacks):
        totals[owner] += sacks
    return [totals[officer] for officer in range(len(district.depots))]


def check_next_season(district, roads, current, limit, held=()):
    """Alters the sacks by up to 30%, and checks that the report lists just the real handovers. Returns those."""
    rng = random.Random(2)
    district = replace(district, sacks=[round(sacks * rng.uniform(0.7, 1.3)) for sacks in district.sacks])
    listed = {village: owner for village, owner in enumerate(current) if owner is not None}
    options = ["--max-changes", str(limit), *(f"--hold={village}" for village in held)]
    (_, _, (_, *change_rows), _), new = run_numbered(district, roads, listed, options)

    assert is_valid(district, new)
    changed = [village for village, owner in enumerate(current) if owner != new[village]]
    assert [(int(row[0]), int(row[3])) for row in change_rows] == [(village, new[village]) for village in changed]
    assert set(held).isdisjoint(changed)
    assert 0 < sum(current[village] is not None for village in changed) <= limit
    if None not in current and is_valid(district, current):
        old_loads, new_loads = loads(district, current), loads(district, new)
        assert max(new_loads) - min(new_loads) <= max(old_loads) - min(old_loads)
    return changed


def check(side, officer_count, scatter, is_old_valid):
    district, roads = make_district(side, officer_count, scatter)
    sections, saved = run_numbered(district, roads)
    ([old_line], [new_line]), (_, *load_rows), (_, *change_rows), (_, *village_rows) = sections

    listed = sorted((int(village), int(sacks), int(officer)) for officer, village, sacks, *_ in village_rows)
    assert [row[:2] for row in listed] == list(enumerate(district.sacks))
    new = [officer for _, _, officer in listed]
    old = territories.trade_borders(district, territories.grow(district))
    assert is_valid(district, new)
    assert is_valid(district, old) == is_old_valid == ("not valid" not in old_line)

    old_loads, new_loads = loads(district, old), loads(district, new)
    assert [tuple(map(int, row)) for row in load_rows] == list(
        zip(range(officer_count), district.depots, old_loads, new_loads)
    )
    assert [tuple(map(int, row)) for row in change_rows] == [
        row for row in zip(range(len(new)), district.sacks, old, new) if row[2] != row[3]
    ]

    old_gap, new_gap = max(old_loads) - min(old_loads), max(new_loads) - min(new_loads)
    assert old_line.startswith(f"Old plan: {old_gap:,} sacks") and new_line == f"New plan: {new_gap:,} sacks"
    assert new_gap < old_gap or not is_old_valid
    print(f"{len(new)} villages: the gap went from {old_gap} to {new_gap}")

    assert saved == new
    moved = check_next_season(district, roads, new, limit=25)
    check_next_season(district, roads, new, limit=25, held=[*moved, *range(0, len(new), 3)])

    # One officer's rows are missing, and every 20th village is listed under a neighbour's officer.
    damaged = [new[village if village % 20 else district.neighbours[village][0]] for village in range(len(new))]
    damaged = [None if owner == 0 else owner for owner in damaged]
    moved = check_next_season(district, roads, damaged, limit=len(new) // 20)

    # The undamaged plan shows that all of these can be kept.
    held = [village for village in moved if damaged[village] == new[village]]
    check_next_season(district, roads, damaged, limit=len(new) // 20, held=held)


check(side=100, officer_count=100, scatter=1, is_old_valid=True)
check(side=55, officer_count=50, scatter=4, is_old_valid=False)
