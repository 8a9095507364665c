#!/usr/bin/env python3
"""Simulates a year of a prayer room with a faulty counter, and compares the report with the truth.

Here the room empties between all prayers, which is the easy case. busy.py has the hard one.
"""
import datetime
import random
import re

from roomfull import ENTERS, LEAVES, START, TURNS_BACK, beams, log_of, reported, run, trusted

CAPACITY = 12
DAYS = 365
PRAYER_HOURS = [6, 9, 13, 16, 19]

rng = random.Random(1)


def passage(signals, at, seconds):
    return beams(signals, at, gap=seconds / (len(signals) - 1))


def file_through(signals, people, now):
    """Returns when the people really crossed, which of those times were missed, and the log."""
    times, missed, events = [], [], []
    while len(times) < people:
        now += rng.uniform(5, 40)
        luck = rng.random()
        if luck < 0.08 and len(times) + 2 <= people:  # Two people close together.
            times += [now, now]
            missed.append(now)
            events += passage(signals, now, rng.uniform(1.2, 3))
        elif luck < 0.12:  # A swinging bag.
            events += passage(rng.choice([ENTERS, LEAVES]), now, 0.1)
        elif luck < 0.20:
            events += passage(TURNS_BACK, now, 2)
        elif luck < 0.22:  # Someone who is missed altogether.
            times.append(now)
            missed.append(now)
        else:  # One person, who may dawdle. The log loses a line now and then.
            times.append(now)
            seconds = 2 if luck < 0.26 else rng.uniform(0.4, 1.2)
            events += [event for event in passage(signals, now, seconds) if rng.random() > 0.002]
    return times, missed, events


def simulate(days):
    """Returns the log, and each prayer's arrivals and departures by its hour: first all of them,
    and then without the misses that cancel."""
    events, everyone, detectable = [(0, "motion still")], {}, {}
    for hour in (day * 24 + hour for day in range(days) for hour in PRAYER_HOURS):
        people = rng.randint(5, 22)
        arrivals, missed_in, coming = file_through(ENTERS, people, hour * 3600)
        departures, missed_out, going = file_through(LEAVES, people, arrivals[-1] + 600)
        events += coming + going
        events += [(arrivals[0] + 2, "motion moving"), (departures[-1] + 20, "motion still")]
        everyone[hour] = (arrivals.copy(), departures.copy())

        # A missed entry and a missed exit cancel out, and leave no drift to correct.
        for arrival, departure in zip(missed_in, missed_out):
            arrivals.remove(arrival)
            departures.remove(departure)
        detectable[hour] = (arrivals, departures)

    events.append((days * 86400, "motion still"))
    return log_of(sorted(events)), everyone, detectable


def reported_peaks(report):
    peaks = {}
    for began, peak in re.findall(r"^\w+ (\S+ [\d:]+) UTC +[\dhm ]+s +(\d+)", report, re.M):
        hour = (datetime.datetime.fromisoformat(began) - START) // datetime.timedelta(hours=1)
        peaks[hour] = max(peaks.get(hour, 0), int(peak))
    return peaks


def compare(report, title, prayers):
    """Returns the share of peaks that are within one person, and of the overflow that's reported."""
    peaks = reported_peaks(report)
    errors = [peaks.get(hour, 0) - len(arrivals) for hour, (arrivals, _) in prayers.items()]
    close = sum(abs(error) <= 1 for error in errors) / len(errors)
    true_above = sum(
        departures[-CAPACITY - 1] - arrivals[CAPACITY]
        for arrivals, departures in prayers.values()
        if len(arrivals) > CAPACITY
    )
    share = reported(report).above / true_above
    print(f"{title}: {close:.1%} of peaks are within one, and {share:.1%} of the overflow is reported")
    return close, share


def main():
    log, everyone, detectable = simulate(DAYS)
    report = run(log, CAPACITY)
    assert reported_peaks(report).keys() <= everyone.keys(), "a gathering was made up"

    close, share = compare(report, "The whole truth", everyone)
    assert close >= 0.68
    assert 0.82 <= share <= 1

    close, share = compare(report, "Without the misses that cancel", detectable)
    assert close >= 0.85
    assert 0.9 <= share <= 1.05

    whole, part = reported(report), trusted(report)
    assert part.gatherings < whole.gatherings, "no gathering was uncertain"
    for title, share in [
        ("gatherings", part.gatherings / whole.gatherings),
        ("reported overflow", part.above / whole.above),
    ]:
        print(f"Trusted: {share:.1%} of the {title}")
        assert share >= 0.99


if __name__ == "__main__":
    main()
