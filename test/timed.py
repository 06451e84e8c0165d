"""Writes sheets, and runs the built program on them within a limit on processor time."""

import os
import subprocess
from pathlib import Path


def grid(width, height):
    """The roads of a grid whose villages, V0, V1 and so on, are numbered row by row."""
    villages = range(width * height)
    across = [(f"V{at}", f"V{at - 1}") for at in villages if at % width]
    return across + [(f"V{at}", f"V{at - width}") for at in villages if at >= width]


def winding(width, height, density, rng):
    """Enough of a grid's roads to join it up, and each of the others with this probability."""
    roads = grid(width, height)
    rng.shuffle(roads)
    needed = dict(roads)
    return [(a, b) for a, b in roads if needed[a] == b or rng.random() < density]


def pair_up(roads, count, rng):
    """Makes a cooperative of the ends of up to `count` roads. Returns each member's cooperative."""
    cooperatives = {}
    for at, (a, b) in enumerate(rng.sample(roads, count)):
        if a not in cooperatives and b not in cooperatives:
            cooperatives |= {a: at, b: at}
    return cooperatives


def write_sheet(name, heading, rows):
    Path(name).write_text("".join(",".join(map(str, row)) + "\n" for row in [[heading], *rows]))


def children_time():
    times = os.times()
    return times.children_user + times.children_system


def run(title, seconds, villages, roads, officers, current=None, options=()):
    """Returns the new plan, as each village's officer."""
    write_sheet("v.csv", "village,sacks,cooperative", villages)
    write_sheet("r.csv", "from,to", roads)
    write_sheet("o.csv", "officer,depot", officers)
    command = [os.environ["PROGRAM"], "v.csv", "r.csv", "o.csv", "--save", "new.csv", *options]
    if current is not None:
        write_sheet("c.csv", "village,officer", current.items())
        command += ["--current", "c.csv"]
    Path("new.csv").unlink(missing_ok=True)

    # Other scripts run at the same time, so the clock only serves to stop a run that's far too slow.
    before = children_time()
    answer = subprocess.run(command, capture_output=True, text=True, timeout=3 * seconds)
    spent = children_time() - before
    assert answer.returncode == 0, answer.stderr
    print(f"{title}: {spent:.1f} s")
    assert spent <= seconds, f"{title} took over {seconds} s"
    return dict(line.split(",") for line in Path("new.csv").read_text().splitlines()[1:])
