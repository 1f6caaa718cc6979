#!/usr/bin/env python3
"""Checks that a spacing rule which reaches round the whole orbit only slows down the filings that
hold its band. Each history is run with the rule and without it."""
import json
import os
import resource
import subprocess

FILINGS = 2000
LOWS = [*range(3700, 4141, 40), *range(10700, 12661, 40), *range(17700, 20141, 40)]
TRANSPONDERS = [f"{low}-{low + 36}" for low in LOWS]
USUAL = {"3400-4200": 7, "10700-12750": 6, "17700-20200": 8}
L_BAND = "1525-1559"


def file(date, name, position, bands):
    return {"date": date, "event": "file", "filing": name, "position": position, "bands": bands}


REGISTER = [
    file(f"{2005 + i % 22}-01-10", f"F{i}", (180 * i - 180000) / 1000, TRANSPONDERS)
    for i in range(FILINGS)
]


def cpu_seconds():
    usage = resource.getrusage(resource.RUSAGE_CHILDREN)
    return usage.ru_utime + usage.ru_stime


def write(name, spacing, history):
    deadlines = {"first_use_months": 84, "suspension_months": 36, "continuous_use_days": 90}
    rules = [{"band": band, "within_degrees": arc} for band, arc in spacing.items()]
    with open(f"{name}.rules", "w") as out:
        json.dump({"deadlines": deadlines, "spacing": rules}, out)
    with open(f"{name}.history", "w") as out:
        json.dump(history, out)


def run(name, options):
    """Returns what the command prints, and the seconds that it took."""
    files = [f"{name}.rules", f"{name}.history"]
    command = [os.environ["PROGRAM"], *files, "--on", "2027-01-01", "--json", *options]
    started = cpu_seconds()
    listing = subprocess.run(command, check=True, stdout=subprocess.PIPE).stdout
    return listing, cpu_seconds() - started


def compare(title, *options):
    """Returns the usual listing and the wide rule's, having checked that they're about as quick."""
    usual_seconds = seconds = float("inf")
    for _ in range(3):  # On a busy machine, the best of a few runs is what counts.
        usual, took = run("usual", options)
        usual_seconds = min(usual_seconds, took)
        wide, took = run("wide", options)
        seconds = min(seconds, took)
        if seconds < 1.5 * usual_seconds:
            break
    print(f"{title}: {usual_seconds:.2f} s without the rule, {seconds:.2f} s with it")
    assert seconds < 1.5 * usual_seconds, title
    return usual, wide


def expect_no_difference(title):
    for listing, options in [("report", []), ("agenda", ["--agenda"])]:
        usual, wide = compare(f"{title}, {listing}", *options)
        assert wide == usual, title


def amend(filing, **bands):
    return {"date": "2026-06-01", "event": "amend", "filing": filing["filing"], **bands}


# In each of these, no two filings that are far apart both hold one of the bands.
given_up = [amend(each, **{verb: [L_BAND]}) for verb in ("add", "withdraw") for each in REGISTER]
huddle = [amend(each, add=[L_BAND]) for each in REGISTER[:36]]
KINDS = [
    ("nobody has the band", [L_BAND], []),
    ("it's between the transponders", ["3736-3740", "10736-10740"], []),
    ("everybody has withdrawn it", [L_BAND], given_up),
    ("a few close neighbors have it", [L_BAND], huddle),
]
for title, bands, events in KINDS:
    write("usual", {**USUAL, **({L_BAND: 7} if events else {})}, REGISTER + events)
    write("wide", {**USUAL, **dict.fromkeys(bands, 180)}, REGISTER + events)
    expect_no_difference(title)

write("usual", USUAL, REGISTER)
far_apart = [file("2025-01-01", "L1", 0, [L_BAND]), file("2026-01-01", "L2", 180, [L_BAND])]
write("wide", {**USUAL, L_BAND: 180}, REGISTER + far_apart)
usual, wide = map(json.loads, compare("two filings have it"))
assert [row for row in wide if row["band"] != L_BAND] == usual
assert [(row["next"], row["coordinate_with"]) for row in wide if row["filing"] == "L2"] == [
    ({"coordinate_and_use": "2033-01-01"}, ["L1"])
]
