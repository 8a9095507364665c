#!/usr/bin/env python3
"""Runs --overview on the longest log that there can be, and on a very full one."""
import datetime

from roomfull import ENTERS, LEAVES, run


def overview(log, zone):
    """Returns the lines of the three tables, with single spaces between their cells."""
    report = run(log, 1, "--overview", zone=zone)
    tables = "\n".join(report.split("\n\n")[1:4])
    return [" ".join(line.split()) for line in tables.splitlines()]


def check_ten_thousand_years():
    log = "".join(f"0000-01-01T00:00:00Z {signal}\n" for signal in ENTERS * 3)
    lines = overview(log + "9999-12-31T00:00:00Z motion moving\n", "UTC0")
    assert "Thu 0 of 521,775 - - 12522600h 00m 00s" in lines
    assert "Fri 0 of 521,774 - - 12522576h 00m 00s" in lines
    assert "1 0 of 3,652,424 0 - 87658176h 00m 00s" in lines


def check_a_thousand_crowded_days():
    """Each day 250 people arrive from 12:00 UTC and leave from 12:10, a second apart."""
    day = [("11:59:59", "motion moving")]
    for first, signals in [(0, ENTERS), (600, LEAVES)]:
        for second in range(first, first + 250):
            day += [(f"12:{second // 60:02}:{second % 60:02}", signal) for signal in signals]
    day.append(("12:15:00", "motion still"))
    dates = [str(datetime.date(2027, 1, 4) + datetime.timedelta(days=n)) for n in range(1000)]
    log = "".join(f"{date}T{clock}Z {signal}\n" for date in dates for clock, signal in day)
    log = f"{dates[0]}T11:00:00Z motion still\n{log}{dates[-1]}T13:00:00Z motion still\n"

    # This zone is always on summer time, so each search for its next change takes milliseconds.
    lines = overview(log, "EST5EDT,0/0,J365/25")
    assert "Mon 08:00 143 of 143 250 33h 38m 41s -" in lines
    assert "1 1,000 of 1,000 1,000 235h 16m 40s -" in lines
    assert lines[-2:] == [
        "250 0 of 1,000 0 - -",
        "For at most one overflow day in twenty, the room must hold 250 people.",
    ]


if __name__ == "__main__":
    check_ten_thousand_years()
    check_a_thousand_crowded_days()
