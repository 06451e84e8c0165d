#!/usr/bin/env python3
"""Tests the old Python module by itself, including the two weaknesses that the command makes up for."""

import sys
import unittest
from pathlib import Path

sys.dont_write_bytecode = True
sys.path.insert(0, str(Path(__file__).resolve().parent.parent / "legacy"))

from territories import District, grow, trade_borders


def district(sacks, roads, depots, cooperatives=None):
    neighbours = [[] for _ in sacks]
    for a, b in roads:
        neighbours[a].append(b)
        neighbours[b].append(a)
    return District(sacks, neighbours, cooperatives or [None] * len(sacks), depots)


LINE = [(0, 1), (1, 2), (2, 3)]
FORK = [(0, 1), (1, 2), (1, 3)]


class Growth(unittest.TestCase):
    def test_the_lightest_officer_grows_first(self):
        self.assertEqual(grow(district([50, 10, 10, 10], LINE, [0, 3])), [0, 1, 1, 1])

    def test_an_adjoining_cooperative_is_taken_whole(self):
        self.assertEqual(grow(district([1] * 4, LINE, [0, 3], [None, 0, 0, None])), [0, 0, 0, 1])

    def test_a_scattered_cooperative_may_be_split(self):
        self.assertEqual(grow(district([1] * 4, LINE, [0, 3], [0, None, 0, None])), [0, 0, 1, 1])

    def test_a_village_needs_a_road_to_a_depot(self):
        with self.assertRaisesRegex(ValueError, "village 1"):
            grow(district([1, 1], [], [0]))


class Trading(unittest.TestCase):
    def test_a_border_village_goes_to_a_lighter_neighbour(self):
        self.assertEqual(trade_borders(district([5] * 4, LINE, [0, 3]), [0, 0, 0, 1]), [0, 0, 1, 1])

    def test_a_village_stays_with_its_cooperative(self):
        line = district([5] * 4, LINE, [0, 3], [None, 0, 0, None])
        self.assertEqual(trade_borders(line, [0, 0, 0, 1]), [0, 0, 0, 1])

    def test_a_village_stays_if_another_is_reached_through_it(self):
        self.assertEqual(trade_borders(district([50, 5, 5, 5], FORK, [0, 3]), [0, 0, 0, 1]), [0, 0, 0, 1])


unittest.main()
