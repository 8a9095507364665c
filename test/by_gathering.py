#!/usr/bin/env python3
"""Runs --by-gathering on a log with 50,000 gatherings and 100,000 corrections."""
import datetime

from roomfull import ENTERS, LEAVES, START, run


def crossing(minute, signals, pace_ms=200):
    return [(f"{minute:02}:00.{n * pace_ms:03}", signal) for n, signal in enumerate(signals)]


# Each hour two people meet, and the beams are tripped once then and once in the empty room.
HOUR = [
    ("00:00", "motion moving"),
    *crossing(1, ENTERS),
    *crossing(2, ENTERS),
    *crossing(5, ENTERS, pace_ms=10),
    *crossing(10, LEAVES),
    *crossing(11, LEAVES),
    ("12:00", "motion still"),
    *crossing(30, LEAVES),
]


def main():
    hours = [START + datetime.timedelta(hours=n) for n in range(50_000)]
    stamps = [f"{hour:%Y-%m-%dT%H}" for hour in hours]
    log = "".join(f"{stamp}:{clock}Z {signal}\n" for stamp in stamps for clock, signal in HOUR)
    log = f"2027-01-03T23:00:00Z motion still\n{log}{stamps[-1]}:59:00Z motion moving\n"

    report = run(log, 2, "--by-gathering", zone="UTC0")
    _, gatherings, corrections, _ = report.split("\n\n")

    rows, outside = [], []
    for hour in hours:
        when = f"{hour:%a %Y-%m-%d %H}"
        rows.append(f"{when}:02:00 UTC  8m 00s            2               -")
        rows.append(f"  {when}:05:00.030 UTC  removed 1 entry: too quick for a person")
        outside.append(
            f"{when}:30:00.600 UTC  removed 1 exit  came while the room was known to be empty"
        )
    assert gatherings.splitlines()[2:] == rows
    assert corrections.splitlines()[2:] == outside


if __name__ == "__main__":
    main()
