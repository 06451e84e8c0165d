"""The Python side of old_planner.stet."""

import territories
from stet import OldPlans


def plan(sacks, neighbours, cooperatives, depots):
    district = territories.District(sacks, neighbours, cooperatives, depots)
    grown = territories.grow(district)
    return OldPlans(grown=grown, traded=territories.trade_borders(district, grown))
