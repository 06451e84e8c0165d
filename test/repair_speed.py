#!/usr/bin/env python3
"""Times repairs in which one cooperative costs an officer thousands of villages."""

import random
import sys

sys.dont_write_bytecode = True

from districts import grid, pair_up, winding
from program import run_within


def check_square(side, seconds):
    """Ama's square lies behind her J, which is now in a cooperative with Kofi's K."""
    square = [f"V{at}" for at in range(side * side)]
    rows = [(name, 10, "") for name in square]
    ends = [("A", 10, ""), ("J", 10, "Adom"), ("K", 10, "Adom"), ("B", 10, "")]
    roads = [("A", "J"), ("J", "K"), ("K", "B"), ("J", "V0"), *grid(side, side)]
    officers = [("Kofi", "B"), ("Ama", "A")]
    current = {"A": "Ama", "J": "Ama", "K": "Kofi", "B": "Kofi"} | dict.fromkeys(square, "Ama")
    for villages in rows + ends, ends + rows:
        title = f"a side of {side}, with {villages[0][0]} first"
        held = run_within(f"{title} and K held", seconds, villages, roads, officers, current, ["--hold", "K"])
        assert held == current | dict.fromkeys(["J", *square], "Kofi")
        assert run_within(title, seconds, villages, roads, officers, current) == current | {"K": "Ama"}


def check_drawn(seed):
    """Ama loses all that's behind her J, whatever its shape and its cooperatives, in rows of any order."""
    rng = random.Random(seed)
    width = rng.choice([10, 25, 55])
    lost = [f"V{at}" for at in range(3000 // width * width)]
    density = rng.choice([0.1, 0.5, 1])
    roads = winding(width, len(lost) // width, density, rng)
    cooperatives = pair_up(roads, rng.choice([0, 300]), rng)

    roads += [("A", "J"), ("J", "K"), ("K", "B"), ("J", "L"), ("J", "M"), ("M", rng.choice(lost))]
    lost += ["J", "M"]
    current = {"A": "Ama", "B": "Kofi", "K": "Kofi", "L": "Kofi"} | dict.fromkeys(lost, "Ama")

    # J is in K's cooperative, or is the only way to the rest of it, or to a village that's held.
    members, held = [("KJ", ["K"]), ("KL", ["K"]), ("", ["L"])][seed % 3]
    cooperatives |= dict.fromkeys(members, "Adom")
    villages = [(name, 10, cooperatives.get(name, "")) for name in current]

    # Kofi wins a tie for the cooperative, so holds that clash with his are lost.
    if members == "KJ":
        held += rng.sample(lost, 1000)
    for rows in villages, roads:
        rng.shuffle(rows)
    options = [f"--hold={name}" for name in held]
    new = run_within(f"seed {seed}", 10, villages, roads, [("Kofi", "B"), ("Ama", "A")], current, options)
    assert new == current | dict.fromkeys(lost, "Kofi")


check_square(55, seconds=5)
check_square(100, seconds=60)
for seed in range(18):
    check_drawn(seed)
