#!/usr/bin/env python3
"""Simulates a room that's seldom empty, and compares the report with the whole truth.

The bounds record the accuracy that README.md gives. If they change, change it too.
"""
import collections
import itertools
import random
import statistics

from roomfull import ENTERS, LEAVES, beams, log_of, reported, run, trusted

CAPACITY = 12
DAYS = 28
TRIALS = 20
PRAYER_HOURS = [6, 9, 13, 16, 19]

Accuracy = collections.namedtuple("Accuracy", "reported trusted false_overflows")


def visits(rng, visitors, hours):
    """Yields when each person arrives and leaves. Lone visitors come between the given hours."""
    for midnight in range(0, DAYS * 86400, 86400):
        for hour in PRAYER_HOURS:
            begins = midnight + hour * 3600
            for _ in range(rng.randint(5, 22)):
                yield begins + rng.uniform(0, 300), begins + rng.uniform(900, 1200)
        for _ in range(visitors):
            arrives = midnight + rng.uniform(*hours) * 3600
            yield arrives, arrives + rng.uniform(120, 900)


def true_crossings(stays):
    """Yields each crossing's second and sign. People queue, so the doorway has one at a time."""
    free_from = 0
    for at, sign in sorted(pair for stay in stays for pair in zip(stay, [1, -1])):
        at = max(round(at), free_from)
        free_from = at + 1
        yield at, sign


def simulate(rng, visitors, hours, share_missed):
    """Returns the log, the true seconds above capacity and the true highest peak."""
    crossings = list(true_crossings(visits(rng, visitors, hours)))
    counts = list(itertools.accumulate(sign for _, sign in crossings))
    end = DAYS * 86400 + 3600
    next_times = [at for at, _ in crossings[1:]] + [end]
    events, above = [(-3600, "motion still"), (end, "motion still")], 0
    for (at, sign), inside, until in zip(crossings, counts, next_times):
        if rng.random() >= share_missed:
            events += beams(ENTERS if sign == 1 else LEAVES, at, 0.2)
        if inside == 0:
            events.append((at + 0.8, "motion still"))
        elif inside == sign:
            events.append((at + 0.8, "motion moving"))
        if inside > CAPACITY:
            above += until - at
    return log_of(sorted(events)), above, max(counts)


def summarize(title, shares):
    mean = statistics.mean(shares)
    print(f"  {title}: {mean:.0%} ({min(shares):.0%} to {max(shares):.0%})")
    return mean


def measure(title, trials, *options):
    """Returns the mean shares of the overflow that's reported and of the gatherings that are trusted,
    and by how many people each run overflows, as trusted, a room that just holds its true peak."""
    above, trusted_gatherings, trusted_above, false_overflows = [], [], [], []
    for log, true_above, true_peak in trials:
        report = run(log, CAPACITY, *options)
        whole, part = reported(report), trusted(report)
        above.append(whole.above / true_above)
        trusted_gatherings.append(part.gatherings / whole.gatherings)
        trusted_above.append(part.above / whole.above)
        excess = trusted(run(log, true_peak, *options)).peak - true_peak
        if excess > 0:
            false_overflows.append(excess)

    print(title, *options)
    share_reported = summarize("overflow that's reported", above)
    share_trusted = summarize("gatherings that are trusted", trusted_gatherings)
    summarize("reported overflow that's trusted", trusted_above)
    print(f"  false overflows that are trusted, in people: {false_overflows}")
    return Accuracy(share_reported, share_trusted, sorted(false_overflows))


def check_perfect_counter(visitors, hours):
    log, true_above, true_peak = simulate(random.Random(0), visitors, hours, share_missed=0)
    _, above, peak = reported(run(log, CAPACITY))
    assert (above, peak) == (true_above, true_peak)


def check_faulty_counter(visitors, hours, highest_mean, percent_trusted, false_overflows):
    trials = [
        simulate(random.Random(seed), visitors, hours, share_missed=0.03) for seed in range(TRIALS)
    ]
    title = "{} visitors from {}:00 to {}:00".format(visitors, *hours)
    both = by_default, with_short_stillness = (
        measure(title, trials),
        measure(title, trials, "--still-for", "5m"),
    )
    assert 1 <= by_default.reported <= highest_mean
    assert 0.97 <= with_short_stillness.reported <= 1.03
    assert [round(each.trusted * 100) for each in both] == percent_trusted
    assert [each.false_overflows for each in both] == false_overflows


def main():
    # The last two columns each have the figure by default, and then with the short stillness.
    for visitors, hours, highest_mean, percent_trusted, false_overflows in [
        (150, (5, 23), 1.05, [99, 100], [[1, 1, 1, 1, 2, 2, 2], [1]]),
        (300, (5, 23), 1.15, [4, 98], [[], [1, 1, 1, 1, 1, 3]]),
        (300, (0, 24), 1.55, [18, 100], [[], [1, 1, 1, 1, 1, 1]]),
    ]:
        check_perfect_counter(visitors, hours)
        check_faulty_counter(visitors, hours, highest_mean, percent_trusted, false_overflows)


if __name__ == "__main__":
    main()
