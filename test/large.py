#!/usr/bin/env python3
"""Runs the built command on a history about the size of the world's geostationary register, and
checks that each filing's slices cover exactly what was filed, that the agenda agrees with the
report, and that extensions move just the deadlines that they should. An argument sets another size."""
import collections
import datetime
import json
import os
import random
import subprocess
import sys
import time

FILINGS = int(sys.argv[1]) if len(sys.argv) > 1 else 5000
PLANS = [(3400, 4200, 7), (10700, 12700, 6), (17700, 20200, 8)]
CHANNEL_MHZ = 50

rng = random.Random(1)
history = []
filed = collections.defaultdict(set)


def channels(band):
    low, high = map(int, band.split("-"))
    return list(range(low, high, CHANNEL_MHZ))


def some_bands(count):
    bands = []
    for low, high, _ in rng.choices(PLANS, k=count):
        start = rng.randrange(low, high, CHANNEL_MHZ)
        bands.append(f"{start}-{min(high, start + CHANNEL_MHZ * rng.randint(1, 10))}")
    return bands


def record(day, event, **fields):
    date = datetime.date(2005, 1, 1) + datetime.timedelta(day)
    history.append({"date": date.isoformat(), "event": event, **fields})
    if event in ("file", "amend"):
        for band in fields.get("bands") or fields["add"]:
            filed[fields["filing"]].update(channels(band))


filings = sorted((rng.uniform(-180, 180), rng.randrange(6000)) for _ in range(FILINGS))
for number, (position, day) in enumerate(filings):
    name, bands = f"F{number}", some_bands(8)
    record(day, "file", filing=name, position=round(position, 1), bands=bands)
    for _ in range(3):
        record(day + rng.randrange(2000), "amend", filing=name, add=some_bands(1))
    for satellite in (f"{name}a", f"{name}b"):
        arrival = day + rng.randrange(3000)
        record(arrival, "arrive", satellite=satellite, filing=name, bands=rng.sample(bands, 5))
        record(arrival + rng.randrange(1, 5000), "leave", satellite=satellite)
    for _ in range(20):
        other = (number + rng.randint(1, 100)) % FILINGS
        signed = max(day, filings[other][1]) + rng.randrange(2000)
        record(signed, "agree", filing=name, neighbor=f"F{other}", bands=some_bands(3))

with open("history.json", "w") as out:
    json.dump(history, out)
with open("rules.json", "w") as out:
    deadlines = {"first_use_months": 84, "suspension_months": 36, "continuous_use_days": 90}
    spacing = [{"band": f"{low}-{high}", "within_degrees": arc} for low, high, arc in PLANS]
    json.dump({"deadlines": deadlines, "spacing": spacing}, out)


def run(*options):
    """Returns the rows that the command lists, and the seconds that it took."""
    started = time.monotonic()
    command = [os.environ["PROGRAM"], "rules.json", "history.json", "--on", "2027-01-01", "--json"]
    listing = subprocess.run([*command, *options], check=True, stdout=subprocess.PIPE).stdout
    seconds = time.monotonic() - started
    return json.loads(listing), seconds


rows, seconds = run()
reported = collections.defaultdict(list)
for row in rows:
    reported[row["filing"]] += channels(row["band"])
assert reported == {name: sorted(numbers) for name, numbers in filed.items()}
print(f"{len(history)} events, {len(rows)} slices, {seconds:.1f} s")

# Each of these gives the channels on which one filing has to go to another.
blocked, we_ask, they_ask = (collections.defaultdict(list) for _ in range(3))
for row in rows:
    for neighbor in row["coordinate_with"]:
        blocked[row["filing"], neighbor] += channels(row["band"])

agenda, seconds = run("--agenda")
for row in agenda:
    if row["asks"] != "they":
        we_ask[row["filing"], row["neighbor"]] += channels(row["band"])
    if row["asks"] != "we":
        they_ask[row["neighbor"], row["filing"]] += channels(row["band"])
assert we_ask == blocked and they_ask == blocked
print(f"{len(agenda)} rows in the agenda, {seconds:.1f} s")

[(busiest, _)] = collections.Counter(row["filing"] for row in agenda).most_common(1)
report_seconds = min(run("--filing", busiest)[1] for _ in range(3))
agenda_seconds = min(run("--filing", busiest, "--agenda")[1] for _ in range(3))
print(f"{busiest}: {report_seconds:.2f} s for its report, {agenda_seconds:.2f} s for its agenda")
assert agenda_seconds < 2 * report_seconds + 0.2


def by_channel(report):
    return {(row["filing"], channel): row for row in report for channel in channels(row["band"])}


def extended(row, until):
    """Returns the row with its deadline, if it has one, moved to no sooner than that day."""
    if isinstance(row["next"], str):
        return row
    [(action, dates)] = row["next"].items()
    if action == "keep_in_place":
        return {**row, "next": {action: {**dates, "deadline": max(dates["deadline"], until)}}}
    return {**row, "next": {action: max(dates, until)}}


def is_late(granted_rows):
    has_loss = any("lost" in row["standing"] for row in granted_rows)
    return has_loss and all(isinstance(row["next"], str) for row in granted_rows)


# On the report's day, every filing gets extensions for a few channels, and one in three gets
# another for all of them. Where one would come too late, it's for channels that are still held.
expected = by_channel(rows)
for name, numbers in filed.items():
    for is_whole in (False, False, False, rng.randrange(3) == 0):
        until = f"{rng.randint(2027, 2031)}-06-30"
        event = {"date": "2027-01-01", "event": "extend", "filing": name, "until": until}
        granted = numbers if is_whole else rng.choices(sorted(numbers), k=3)
        if is_late([expected[name, channel] for channel in granted]):
            held = [low for low in sorted(numbers) if "lost" not in expected[name, low]["standing"]]
            if not held:
                continue
            is_whole, granted = False, rng.choices(held, k=3)
        if not is_whole:
            event["bands"] = [f"{low}-{low + CHANNEL_MHZ}" for low in granted]
        history.append(event)
        for channel in granted:
            expected[name, channel] = extended(expected[name, channel], until)

with open("history.json", "w") as out:
    json.dump(history, out)

rows, seconds = run()
found = by_channel(rows)
assert found.keys() == expected.keys()
assert all(row == {**expected[key], "band": row["band"]} for key, row in found.items())
print(f"{len(history)} events with the extensions, {len(rows)} slices, {seconds:.1f} s")
