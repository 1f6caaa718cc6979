#!/usr/bin/env python3
"""Checks that a report in a crowded arc isn't slowed by band edges that make no difference to it.
For each way that this can come about, it runs two histories of one size that give the same report.
In one the neighbors all use the same channels, and in the other each has its own.

It also checks that an agenda there takes about as long as the report, however we're sliced."""
from harness import Office, event, file

NEIGHBORS = 2000
CHANNELS_EACH = 8
WHOLE_BAND = ["0-40000"]
SPACING = {WHOLE_BAND[0]: 2, "40000-50000": 7}
OURS = [f"OURS{number}" for number in range(5)]


def in_2021(kind, name, **fields):
    return event("2021-01-01", kind, filing=name, **fields)


def channels(plan):
    first = plan * CHANNELS_EACH
    return [f"{2 * number}-{2 * number + 1}" for number in range(first, first + CHANNELS_EACH)]


def lapsed(name, bands):
    return [file("2000-01-01", name, bands)]


def withdrawn(name, bands):
    return [file("2019-01-01", name, bands), in_2021("amend", name, withdraw=bands)]


def filed_later(name, bands):
    return [file("2021-01-01", name, bands)]


def close_only_in_another_band(name, bands):
    return [file("2019-01-01", name, bands, position=5)]


def agreed(name, bands):
    agreements = [in_2021("agree", name, neighbor=ours, bands=bands) for ours in OURS]
    return [file("2019-01-01", name, bands)] + agreements


def blocking_all_and_using_some(name, bands):
    arrival = in_2021("arrive", name, satellite=name, bands=bands)
    return [file("2019-01-01", name, WHOLE_BAND), arrival]


def later_on_the_whole_band(name, _):
    return filed_later(name, WHOLE_BAND)


def blocking_one_channel(name, bands):
    return [file("2019-01-01", name, bands[:1])]


def crowd(neighbor_events, plans, our_events=()):
    history = [file("2020-01-01", name, WHOLE_BAND) for name in OURS] + list(our_events)
    for number in range(NEIGHBORS):
        history += neighbor_events(f"N{number}", channels(number % plans))
    return Office("crowd", SPACING, history)


def our_rows(office, *options):
    """Returns the rows for our filings, and the seconds that they took."""
    return office.rows("2022-01-01", *options, *(f"--filing={name}" for name in OURS))


def check_report(kind):
    expected, usual_seconds = our_rows(crowd(kind, plans=1))
    rows, seconds = our_rows(crowd(kind, plans=NEIGHBORS))
    print(f"{kind.__name__}: {usual_seconds:.2f} s on one plan, {seconds:.2f} s on many")
    assert rows == expected and len(rows) == len(OURS)
    assert seconds <= 5 * usual_seconds + 0.2, kind.__name__


def check_agenda(kind, rows_each):
    # A satellite splits each of our filings into 2,000 slices, with two different due dates.
    carried = [band for plan in range(125) for band in channels(plan)]
    sliced = [in_2021("arrive", name, satellite="ours", bands=carried) for name in OURS]
    office = crowd(kind, NEIGHBORS, sliced)
    _, usual_seconds = our_rows(office)
    rows, seconds = our_rows(office, "--agenda")
    print(f"{kind.__name__}: {usual_seconds:.2f} s for the report, {seconds:.2f} s for the agenda")
    assert sum(row["neighbor"] not in OURS for row in rows) == rows_each * NEIGHBORS * len(OURS)
    assert seconds <= 3 * usual_seconds + 0.3, f"{kind.__name__}'s agenda"


check_report(lapsed)
check_report(withdrawn)
check_report(filed_later)
check_report(close_only_in_another_band)
check_report(agreed)
check_report(blocking_all_and_using_some)
check_agenda(lapsed, rows_each=0)
check_agenda(agreed, rows_each=0)
check_agenda(later_on_the_whole_band, rows_each=1)
check_agenda(blocking_one_channel, rows_each=1)
