#!/usr/bin/env python3
"""Times repairs in which one cooperative costs an officer thousands of villages."""

import sys

sys.dont_write_bytecode = True

from timed import grid, run


def check_square(side, seconds):
    """Ama's square lies behind her J, which is now in a cooperative with Kofi's K."""
    square = [f"V{at}" for at in range(side * side)]
    rows = [(name, 10, "") for name in square]
    ends = [("A", 10, ""), ("J", 10, "Adom"), ("K", 10, "Adom"), ("B", 10, "")]
    roads = [("A", "J"), ("J", "K"), ("K", "B"), ("J", "V0"), *grid(side, side)]
    officers = [("Kofi", "B"), ("Ama", "A")]
    current = {"A": "Ama", "J": "Ama", "K": "Kofi", "B": "Kofi"} | dict.fromkeys(square, "Ama")
    for villages in rows + ends, ends + rows:
        title = f"a side of {side}, with {villages[0][0]} first"
        held = run(f"{title} and K held", seconds, villages, roads, officers, current, ["--hold", "K"])
        assert held == current | dict.fromkeys(["J", *square], "Kofi")
        assert run(title, seconds, villages, roads, officers, current) == current | {"K": "Ama"}


check_square(55, seconds=5)
check_square(100, seconds=60)
