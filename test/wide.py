#!/usr/bin/env python3
"""Checks that a spacing rule which reaches round the whole orbit only slows down the filings that
hold its band. Each history is run with the rule and without it."""
import json

from harness import Office, event, file

ON = "2027-01-01"
FILINGS = 2000
LOWS = [*range(3700, 4141, 40), *range(10700, 12661, 40), *range(17700, 20141, 40)]
TRANSPONDERS = [f"{low}-{low + 36}" for low in LOWS]
USUAL = {"3400-4200": 7, "10700-12750": 6, "17700-20200": 8}
L_BAND = "1525-1559"
REGISTER = [
    file(f"{2005 + i % 22}-01-10", f"F{i}", TRANSPONDERS, position=(180 * i - 180000) / 1000)
    for i in range(FILINGS)
]


def compare(title, usual_office, wide_office, *options):
    """Returns the usual listing and the wide rule's, having checked that they're about as quick."""
    usual_seconds = seconds = float("inf")
    for _ in range(3):  # On a busy machine, the best of a few runs is what counts.
        usual, took = usual_office.run(ON, *options)
        usual_seconds = min(usual_seconds, took)
        wide, took = wide_office.run(ON, *options)
        seconds = min(seconds, took)
        if seconds < 1.5 * usual_seconds:
            break
    print(f"{title}: {usual_seconds:.2f} s without the rule, {seconds:.2f} s with it")
    assert seconds < 1.5 * usual_seconds, title
    return usual, wide


def check_no_difference(title, wide_bands, events=()):
    history = REGISTER + list(events)
    usual_office = Office("usual", {**USUAL, **({L_BAND: 7} if events else {})}, history)
    wide_office = Office("wide", {**USUAL, **dict.fromkeys(wide_bands, 180)}, history)
    for listing, options in [("report", []), ("agenda", ["--agenda"])]:
        usual, wide = compare(f"{title}, {listing}", usual_office, wide_office, *options)
        assert wide == usual, title


def check_far_neighbors():
    far_apart = [file("2025-01-01", "L1", [L_BAND]), file("2026-01-01", "L2", [L_BAND], position=180)]
    usual_office = Office("usual", USUAL, REGISTER)
    wide_office = Office("wide", {**USUAL, L_BAND: 180}, REGISTER + far_apart)
    usual, wide = map(json.loads, compare("two filings have it", usual_office, wide_office))
    assert [row for row in wide if row["band"] != L_BAND] == usual
    assert [(row["next"], row["coordinate_with"]) for row in wide if row["filing"] == "L2"] == [
        ({"coordinate_and_use": "2033-01-01"}, ["L1"])
    ]


def amend(filing, **bands):
    return event("2026-06-01", "amend", filing=filing["filing"], **bands)


# In each of these, no two filings that are far apart both hold one of the bands.
given_up = [amend(each, **{verb: [L_BAND]}) for verb in ("add", "withdraw") for each in REGISTER]
huddle = [amend(each, add=[L_BAND]) for each in REGISTER[:36]]
check_no_difference("nobody has the band", [L_BAND])
check_no_difference("it's between the transponders", ["3736-3740", "10736-10740"])
check_no_difference("everybody has withdrawn it", [L_BAND], given_up)
check_no_difference("a few close neighbors have it", [L_BAND], huddle)

check_far_neighbors()
