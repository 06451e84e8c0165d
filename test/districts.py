"""Draws the roads and cooperatives of large districts."""


def grid(width, height):
    """The roads of a grid whose villages, V0, V1 and so on, are numbered row by row."""
    villages = range(width * height)
    across = [(f"V{at}", f"V{at - 1}") for at in villages if at % width]
    return across + [(f"V{at}", f"V{at - width}") for at in villages if at >= width]


def winding(width, height, density, rng):
    """Enough of a grid's roads to join it up, and each of the others with this probability."""
    roads = grid(width, height)
    rng.shuffle(roads)
    needed = dict(roads)
    return [(a, b) for a, b in roads if needed[a] == b or rng.random() < density]


def pair_up(roads, count, rng):
    """Makes a cooperative of the ends of up to `count` roads. Returns each member's cooperative."""
    cooperatives = {}
    for at, (a, b) in enumerate(rng.sample(roads, count)):
        if a not in cooperatives and b not in cooperatives:
            cooperatives |= {a: at, b: at}
    return cooperatives
