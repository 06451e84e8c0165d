"""Writes a district's sheets, runs the built program on them, and reads back its answer."""

import os
import subprocess
from collections import namedtuple
from pathlib import Path

# `plan` is the saved sheet, as each village's officer. `seconds` is processor time.
Answer = namedtuple("Answer", "report plan seconds")


def write_sheet(name, heading, rows):
    Path(name).write_text("".join(",".join(map(str, row)) + "\n" for row in [[heading], *rows]))


def children_time():
    times = os.times()
    return times.children_user + times.children_system


def run(villages, roads, officers, current=None, options=(), timeout=None):
    """The first three are lists of rows, and `current` gives villages their officers. The run has to succeed."""
    write_sheet("v.csv", "village,sacks,cooperative", villages)
    write_sheet("r.csv", "from,to", roads)
    write_sheet("o.csv", "officer,depot", officers)
    command = [os.environ["PROGRAM"], "v.csv", "r.csv", "o.csv", "--save", "new.csv", *options]
    if current is not None:
        write_sheet("c.csv", "village,officer", current.items())
        command += ["--current", "c.csv"]
    Path("new.csv").unlink(missing_ok=True)

    before = children_time()
    process = subprocess.run(command, capture_output=True, text=True, timeout=timeout)
    seconds = children_time() - before
    assert process.returncode == 0, process.stderr
    rows = [line.split(",") for line in Path("new.csv").read_text().splitlines()[1:]]
    plan = dict(rows)
    assert len(plan) == len(rows)
    return Answer(process.stdout, plan, seconds)


def run_within(title, seconds, villages, roads, officers, current=None, options=()):
    """Returns the new plan, which has to take at most this much processor time."""
    # Other scripts run at the same time, so the clock only serves to stop a run that's far too slow.
    answer = run(villages, roads, officers, current, options, timeout=3 * seconds)
    print(f"{title}: {answer.seconds:.1f} s")
    assert answer.seconds <= seconds, f"{title} took over {seconds} s"
    return answer.plan
