"""The old territory planner: grow outward from the depots, then trade single border villages.

Villages and officers are numbered from 0. A plan is a list that gives each village's officer.

Territories always come out connected. A cooperative stays whole if its villages adjoin each other
and hold at most one depot, but a scattered one may be split.
"""

from collections import Counter, deque
from dataclasses import dataclass


@dataclass
class District:
    sacks: list[int]  # for each village
    neighbours: list[list[int]]  # for each village, those that are one road away
    cooperatives: list[int | None]  # for each village
    depots: list[int]  # for each officer, a village


def grow(district):
    """Returns the plan made by having the lightest officer take the nearest free village, in turn."""
    owners = [None] * len(district.sacks)
    loads = [0] * len(district.depots)
    frontiers = [deque() for _ in district.depots]

    def take(officer, first):
        """Takes a village, and as much of its cooperative as adjoins it."""
        cooperative = district.cooperatives[first]
        owners[first] = officer
        taken = [first]
        for village in taken:
            loads[officer] += district.sacks[village]
            for neighbour in district.neighbours[village]:
                if owners[neighbour] is not None:
                    continue
                if cooperative is not None and district.cooperatives[neighbour] == cooperative:
                    owners[neighbour] = officer
                    taken.append(neighbour)
                else:
                    frontiers[officer].append(neighbour)

    # All depots are marked first, so that none is taken as part of another's cooperative.
    for officer, depot in enumerate(district.depots):
        owners[depot] = officer
    for officer, depot in enumerate(district.depots):
        take(officer, depot)

    while growing := [officer for officer, frontier in enumerate(frontiers) if frontier]:
        officer = min(growing, key=loads.__getitem__)
        village = frontiers[officer].popleft()
        if owners[village] is None:
            take(officer, village)

    if None in owners:
        raise ValueError(f"village {owners.index(None)} has no road to a depot")
    return owners


def trade_borders(district, grown):
    """Returns the plan after handing single villages to lighter neighbours, while that evens them."""
    owners = list(grown)
    loads = [0] * len(district.depots)
    for village, officer in enumerate(owners):
        loads[officer] += district.sacks[village]

    tradable = _tradable_villages(district)
    has_traded = True
    while has_traded:
        has_traded = False
        for village in tradable:
            giver, sacks = owners[village], district.sacks[village]
            taker = min((owners[each] for each in district.neighbours[village]), key=loads.__getitem__)
            if 0 < sacks < loads[giver] - loads[taker] and not _cuts_territory(district, owners, village):
                owners[village] = taker
                loads[giver] -= sacks
                loads[taker] += sacks
                has_traded = True
    return owners


def _tradable_villages(district):
    """The villages that have no depot, and share a cooperative with no other."""
    depots, member_counts = set(district.depots), Counter(district.cooperatives)
    return [
        village
        for village, cooperative in enumerate(district.cooperatives)
        if village not in depots and (cooperative is None or member_counts[cooperative] == 1)
    ]


def _cuts_territory(district, owners, village):
    """Whether some other village reaches its depot only through this one."""
    officer = owners[village]
    reached = [district.depots[officer]]
    seen = {village, *reached}
    for current in reached:
        for neighbour in district.neighbours[current]:
            if owners[neighbour] == officer and neighbour not in seen:
                seen.add(neighbour)
                reached.append(neighbour)
    return any(owners[each] == officer and each not in seen for each in district.neighbours[village])
