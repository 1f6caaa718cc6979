#!/usr/bin/env python3
"""Checks that a report in a crowded arc isn't slowed by band edges that make no difference to it.
For each way that this can come about, it runs two histories of one size that give the same report.
In one the neighbors all use the same channels, and in the other each has its own.

It also checks that an agenda there takes about as long as the report, however we're sliced."""
import json
import os
import resource
import subprocess

NEIGHBORS = 2000
CHANNELS_EACH = 8
WHOLE_BAND = ["0-40000"]
OURS = [f"OURS{number}" for number in range(5)]


def file(date, name, bands, position=0):
    return {"date": date, "event": "file", "filing": name, "position": position, "bands": bands}


def event(kind, name, **fields):
    return {"date": "2021-01-01", "event": kind, "filing": name, **fields}


def channels(plan):
    first = plan * CHANNELS_EACH
    return [f"{2 * number}-{2 * number + 1}" for number in range(first, first + CHANNELS_EACH)]


def lapsed(name, bands):
    return [file("2000-01-01", name, bands)]


def withdrawn(name, bands):
    return [file("2019-01-01", name, bands), event("amend", name, withdraw=bands)]


def filed_later(name, bands):
    return [file("2021-01-01", name, bands)]


def close_only_in_another_band(name, bands):
    return [file("2019-01-01", name, bands, position=5)]


def agreed(name, bands):
    agreements = [event("agree", name, neighbor=ours, bands=bands) for ours in OURS]
    return [file("2019-01-01", name, bands)] + agreements


def blocking_all_and_using_some(name, bands):
    return [file("2019-01-01", name, WHOLE_BAND), event("arrive", name, satellite=name, bands=bands)]


KINDS = [
    lapsed,
    withdrawn,
    filed_later,
    close_only_in_another_band,
    agreed,
    blocking_all_and_using_some,
]


def cpu_seconds():
    usage = resource.getrusage(resource.RUSAGE_CHILDREN)
    return usage.ru_utime + usage.ru_stime


def report(neighbor_events, plans, our_events=(), options=()):
    """Returns the report on our filings, and the seconds that it took."""
    history = [file("2020-01-01", name, WHOLE_BAND) for name in OURS] + list(our_events)
    for number in range(NEIGHBORS):
        history += neighbor_events(f"N{number}", channels(number % plans))
    with open("history.json", "w") as out:
        json.dump(history, out)

    command = [os.environ["PROGRAM"], "rules.json", "history.json", "--on", "2022-01-01", "--json"]
    command += options
    for name in OURS:
        command += ["--filing", name]
    started = cpu_seconds()
    rows = json.loads(subprocess.run(command, check=True, stdout=subprocess.PIPE).stdout)
    return rows, cpu_seconds() - started


with open("rules.json", "w") as out:
    deadlines = {"first_use_months": 84, "suspension_months": 36, "continuous_use_days": 90}
    spacing = [
        {"band": WHOLE_BAND[0], "within_degrees": 2},
        {"band": "40000-50000", "within_degrees": 7},
    ]
    json.dump({"deadlines": deadlines, "spacing": spacing}, out)

slow = []
for kind in KINDS:
    expected, usual_seconds = report(kind, plans=1)
    rows, seconds = report(kind, plans=NEIGHBORS)
    print(f"{kind.__name__}: {usual_seconds:.2f} s on one plan, {seconds:.2f} s on many")
    assert rows == expected and len(rows) == len(OURS)
    if seconds > 5 * usual_seconds + 0.2:
        slow.append(kind.__name__)

# A satellite splits each of our filings into 2,000 slices, with two different due dates.
carried = [band for plan in range(125) for band in channels(plan)]
sliced = [event("arrive", name, satellite="ours", bands=carried) for name in OURS]


def later_on_the_whole_band(name, _):
    return filed_later(name, WHOLE_BAND)


def blocking_one_channel(name, bands):
    return [file("2019-01-01", name, bands[:1])]


AGENDA_KINDS = [(lapsed, 0), (agreed, 0), (later_on_the_whole_band, 1), (blocking_one_channel, 1)]
for kind, rows_each in AGENDA_KINDS:
    _, usual_seconds = report(kind, NEIGHBORS, sliced)
    rows, seconds = report(kind, NEIGHBORS, sliced, ["--agenda"])
    print(f"{kind.__name__}: {usual_seconds:.2f} s for the report, {seconds:.2f} s for the agenda")
    assert sum(row["neighbor"] not in OURS for row in rows) == rows_each * NEIGHBORS * len(OURS)
    if seconds > 3 * usual_seconds + 0.3:
        slow.append(f"{kind.__name__}'s agenda")

assert not slow, slow
