#!/usr/bin/env python3
"""Simulates a room that's seldom empty, and compares the report with the whole truth.

The bounds record the accuracy that README.md gives. If they change, change it too.
"""
import collections
import datetime
import itertools
import os
import random
import re
import statistics
import subprocess

CAPACITY = 12
DAYS = 28
TRIALS = 20
PRAYER_HOURS = [6, 9, 13, 16, 19]
VISITORS_A_DAY = 300
START = datetime.datetime(2027, 1, 4)
BEAMS = {
    1: ["outer break", "inner break", "outer clear", "inner clear"],
    -1: ["inner break", "outer break", "inner clear", "outer clear"],
}
SECONDS_IN = {"h": 3600, "m": 60, "s": 1}

Totals = collections.namedtuple("Totals", "gatherings above peak")


def visits(rng, hours):
    """Yields when each person arrives and leaves. Lone visitors come between the given hours."""
    for midnight in range(0, DAYS * 86400, 86400):
        for hour in PRAYER_HOURS:
            begins = midnight + hour * 3600
            for _ in range(rng.randint(5, 22)):
                yield begins + rng.uniform(0, 300), begins + rng.uniform(900, 1200)
        for _ in range(VISITORS_A_DAY):
            arrives = midnight + rng.uniform(*hours) * 3600
            yield arrives, arrives + rng.uniform(120, 900)


def true_crossings(stays):
    """Yields each crossing's second and sign. People queue, so the doorway has one at a time."""
    free_from = 0
    for at, sign in sorted(pair for stay in stays for pair in zip(stay, [1, -1])):
        at = max(round(at), free_from)
        free_from = at + 1
        yield at, sign


def simulate(rng, hours, share_missed):
    """Returns the log, the true seconds above capacity and the true highest peak."""
    crossings = list(true_crossings(visits(rng, hours)))
    counts = list(itertools.accumulate(sign for _, sign in crossings))
    end = DAYS * 86400 + 3600
    next_times = [at for at, _ in crossings[1:]] + [end]
    events, above = [(-3600, "motion still"), (end, "motion still")], 0
    for (at, sign), inside, until in zip(crossings, counts, next_times):
        if rng.random() >= share_missed:
            events += [(at + index * 0.2, signal) for index, signal in enumerate(BEAMS[sign])]
        if inside == 0:
            events.append((at + 0.8, "motion still"))
        elif inside == sign:
            events.append((at + 0.8, "motion moving"))
        if inside > CAPACITY:
            above += until - at
    return "".join(f"{stamp(at)} {signal}\n" for at, signal in sorted(events)), above, max(counts)


def stamp(seconds):
    return (START + datetime.timedelta(seconds=seconds)).isoformat(timespec="milliseconds") + "Z"


def run(log, *options, capacity=CAPACITY):
    command = [os.environ["PROGRAM"], "--capacity", str(capacity), *options]
    return subprocess.check_output(command, input=log, text=True, env={**os.environ, "TZ": "UTC"})


def totals(report, opening):
    """Returns the figures in the summary's line with this opening, which is left out if they're zero."""
    line = re.search(f"^{opening}.*", report, re.M)
    if not line:
        return Totals(0, 0, 0)
    figures = re.search(r" ([\d,]+) gathering.* for (.*) in all.* peak: (\d+)", line[0])
    above = sum(int(part[:-1]) * SECONDS_IN[part[-1]] for part in figures[2].split())
    return Totals(int(figures[1].replace(",", "")), above, int(figures[3]))


def trusted(report):
    return totals(report, "Above capacity")


def reported(report):
    """Returns the trusted and uncertain totals together."""
    gatherings, above, peak = zip(trusted(report), totals(report, "Uncertain"))
    return Totals(sum(gatherings), sum(above), max(peak))


def summarize(title, shares):
    mean = statistics.mean(shares)
    print(f"{title}: {mean:.0%} of the overflow is reported ({min(shares):.0%} to {max(shares):.0%})")
    return mean


def check_perfect_counter(hours):
    log, true_above, true_peak = simulate(random.Random(0), hours, share_missed=0)
    _, above, peak = reported(run(log))
    assert (above, peak) == (true_above, true_peak)


def check_faulty_counter(hours, highest_mean):
    by_default, with_short_stillness = [], []
    for seed in range(TRIALS):
        log, true_above, _ = simulate(random.Random(seed), hours, share_missed=0.03)
        by_default.append(reported(run(log)).above / true_above)
        with_short_stillness.append(reported(run(log, "--still-for", "5m")).above / true_above)

    title = "Visitors from {}:00 to {}:00".format(*hours)
    assert 1 <= summarize(title, by_default) <= highest_mean
    assert 0.97 <= summarize(f"{title}, with --still-for 5m", with_short_stillness) <= 1.03


def main():
    for hours, highest_mean in [((5, 23), 1.15), ((0, 24), 1.55)]:
        check_perfect_counter(hours)
        check_faulty_counter(hours, highest_mean)


if __name__ == "__main__":
    main()
