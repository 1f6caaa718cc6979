#!/usr/bin/env python3
"""Runs the built command on a history about the size of the world's geostationary register, and
checks that each filing's slices cover exactly what was filed, that the agenda agrees with the
report, and that extensions move just the deadlines that they should. An argument sets another size."""
import collections
import datetime
import random
import sys

from harness import Office, event, file

ON = "2027-01-01"
FILINGS = int(sys.argv[1]) if len(sys.argv) > 1 else 5000
PLANS = [(3400, 4200, 7), (10700, 12700, 6), (17700, 20200, 8)]
SPACING = {f"{low}-{high}": arc for low, high, arc in PLANS}
CHANNEL_MHZ = 50

rng = random.Random(1)


def channels(band):
    low, high = map(int, band.split("-"))
    return list(range(low, high, CHANNEL_MHZ))


def some_bands(count):
    bands = []
    for low, high, _ in rng.choices(PLANS, k=count):
        start = rng.randrange(low, high, CHANNEL_MHZ)
        bands.append(f"{start}-{min(high, start + CHANNEL_MHZ * rng.randint(1, 10))}")
    return bands


def date(day):
    return (datetime.date(2005, 1, 1) + datetime.timedelta(day)).isoformat()


def make_history():
    history = []
    filings = sorted((rng.uniform(-180, 180), rng.randrange(6000)) for _ in range(FILINGS))
    for number, (position, day) in enumerate(filings):
        name, bands = f"F{number}", some_bands(8)
        history.append(file(date(day), name, bands, round(position, 1)))
        for _ in range(3):
            amended = date(day + rng.randrange(2000))
            history.append(event(amended, "amend", filing=name, add=some_bands(1)))
        for satellite in (f"{name}a", f"{name}b"):
            came = day + rng.randrange(3000)
            carried = rng.sample(bands, 5)
            history += [
                event(date(came), "arrive", satellite=satellite, filing=name, bands=carried),
                event(date(came + rng.randrange(1, 5000)), "leave", satellite=satellite),
            ]
        for _ in range(20):
            other = (number + rng.randint(1, 100)) % FILINGS
            signed = date(max(day, filings[other][1]) + rng.randrange(2000))
            agreed = some_bands(3)
            history.append(event(signed, "agree", filing=name, neighbor=f"F{other}", bands=agreed))
    return history


def filed_channels(history):
    filed = collections.defaultdict(set)
    for each in history:
        if each["event"] in ("file", "amend"):
            for band in each.get("bands") or each["add"]:
                filed[each["filing"]].update(channels(band))
    return filed


def check_slices_cover_what_was_filed(history, report):
    reported = collections.defaultdict(list)
    for row in report:
        reported[row["filing"]] += channels(row["band"])
    assert reported == {name: sorted(numbers) for name, numbers in filed_channels(history).items()}


def check_agenda_agrees(report, agenda):
    # Each of these gives the channels on which one filing has to go to another.
    blocked, we_ask, they_ask = (collections.defaultdict(list) for _ in range(3))
    for row in report:
        for neighbor in row["coordinate_with"]:
            blocked[row["filing"], neighbor] += channels(row["band"])
    for row in agenda:
        if row["asks"] != "they":
            we_ask[row["filing"], row["neighbor"]] += channels(row["band"])
        if row["asks"] != "we":
            they_ask[row["neighbor"], row["filing"]] += channels(row["band"])
    assert we_ask == blocked and they_ask == blocked


def check_busiest_agenda_is_quick(office, agenda):
    [(busiest, _)] = collections.Counter(row["filing"] for row in agenda).most_common(1)
    report_seconds = min(office.run(ON, "--filing", busiest)[1] for _ in range(3))
    agenda_seconds = min(office.run(ON, "--filing", busiest, "--agenda")[1] for _ in range(3))
    print(f"{busiest}: {report_seconds:.2f} s for its report, {agenda_seconds:.2f} s for its agenda")
    assert agenda_seconds < 2 * report_seconds + 0.2


def by_channel(report):
    return {(row["filing"], channel): row for row in report for channel in channels(row["band"])}


def extended(row, until):
    """Returns the row with its deadline, if it has one, moved to no sooner than that day."""
    if isinstance(row["next"], str):
        return row
    [(action, dates)] = row["next"].items()
    if action == "keep_in_place":
        return {**row, "next": {action: {**dates, "deadline": max(dates["deadline"], until)}}}
    return {**row, "next": {action: max(dates, until)}}


def is_late(granted_rows):
    has_loss = any("lost" in row["standing"] for row in granted_rows)
    return has_loss and all(isinstance(row["next"], str) for row in granted_rows)


def make_extensions(history, report):
    """Returns extensions of the report's day, and the row that each channel should then have.
    Every filing gets some for a few channels, and one in three gets another for all of them. Where
    one would come too late, it's for channels that are still held."""
    extensions, expected = [], by_channel(report)
    for name, numbers in filed_channels(history).items():
        held = [low for low in sorted(numbers) if "lost" not in expected[name, low]["standing"]]
        for is_whole in (False, False, False, rng.randrange(3) == 0):
            until = f"{rng.randint(2027, 2031)}-06-30"
            extension = event(ON, "extend", filing=name, until=until)
            granted = numbers if is_whole else rng.choices(sorted(numbers), k=3)
            if is_late([expected[name, channel] for channel in granted]):
                if not held:
                    continue
                is_whole, granted = False, rng.choices(held, k=3)
            if not is_whole:
                extension["bands"] = [f"{low}-{low + CHANNEL_MHZ}" for low in granted]
            extensions.append(extension)
            for channel in granted:
                expected[name, channel] = extended(expected[name, channel], until)
    return extensions, expected


def check_extensions_move_just_their_deadlines(history, report):
    extensions, expected = make_extensions(history, report)
    found = by_channel(listed("extended report", Office("extended", SPACING, history + extensions)))
    assert found.keys() == expected.keys()
    assert all(row == {**expected[key], "band": row["band"]} for key, row in found.items())


def listed(title, office, *options):
    rows, seconds = office.rows(ON, *options)
    print(f"{title}: {len(rows)} rows, {seconds:.1f} s")
    return rows


def main():
    history = make_history()
    print(f"{len(history)} events")
    office = Office("large", SPACING, history)
    report = listed("report", office)
    agenda = listed("agenda", office, "--agenda")
    check_slices_cover_what_was_filed(history, report)
    check_agenda_agrees(report, agenda)
    check_busiest_agenda_is_quick(office, agenda)
    check_extensions_move_just_their_deadlines(history, report)


main()
