"""What the scripts share: writing a log, running the built program, and reading its summary."""
import collections
import datetime
import os
import re
import subprocess

START = datetime.datetime(2027, 1, 4)  # A Monday.

ENTERS = ("outer break", "inner break", "outer clear", "inner clear")
LEAVES = ("inner break", "outer break", "inner clear", "outer clear")
TURNS_BACK = ("outer break", "inner break", "inner clear", "outer clear")

SECONDS_IN = {"h": 3600, "m": 60, "s": 1}

Totals = collections.namedtuple("Totals", "gatherings above peak")


def beams(signals, at, gap):
    """Returns an event for each signal, `gap` seconds apart. An event is a time and a signal."""
    return [(at + gap * index, signal) for index, signal in enumerate(signals)]


def log_of(events):
    """Writes the events in the order given. Their times are in seconds since START, in UTC."""
    return "".join(f"{stamp(at)} {signal}\n" for at, signal in events)


def stamp(seconds):
    return (START + datetime.timedelta(seconds=seconds)).isoformat(timespec="milliseconds") + "Z"


def run(log, capacity, *options, zone="UTC"):
    """Returns the report."""
    command = [os.environ["PROGRAM"], "--capacity", str(capacity), *options]
    env = {**os.environ, "TZ": zone}
    return subprocess.check_output(command, input=log, text=True, env=env, timeout=50)


def trusted(report):
    return totals(report, "Above capacity")


def reported(report):
    """Returns the trusted and uncertain totals together."""
    gatherings, above, peak = zip(trusted(report), totals(report, "Uncertain"))
    return Totals(sum(gatherings), sum(above), max(peak))


def totals(report, opening):
    """Reads the summary's line with this opening, which is left out if it has no gatherings."""
    line = re.search(f"^{opening}.*", report, re.M)
    if not line:
        return Totals(0, 0, 0)
    figures = re.search(r" ([\d,]+) gathering.* for (.*) in all.* peak: (\d+)", line[0])
    seconds = sum(int(part[:-1]) * SECONDS_IN[part[-1]] for part in figures[2].split())
    return Totals(int(figures[1].replace(",", "")), seconds, int(figures[3]))
