# Orbital Filing Upkeep

This program helps a spectrum office keep its geostationary satellite filings from lapsing. You give it
the office's rules and a history of what has happened, and it tells you how each filing stands and what
it needs next. It's a library, with a small command that drives it.

A **filing** is a claim to use some radio frequencies from one position in orbit. Each frequency has a
**priority date**, which is the day on which it was filed, or added to the filing by an amendment. A
**slice** is a range of a filing's frequencies that all stand alike. A filing splits into more slices as
their histories diverge, as when a satellite carries only part of it.

A slice needs two things to be protected:
- It has to be in use. A satellite that carries it has to arrive by a deadline, and then complete a
  **stay** of a set number of days. If the slice later has no satellite, it gets a new deadline for
  resuming. A deadline is the last day to act, and a slice that misses one **lapses**.
- It has to be coordinated. A **neighbor** is a filing that's close enough in orbit to interfere. The
  slice needs an agreement with each neighbor that holds its frequencies from the same priority date or
  an earlier one. That has no deadline, and never makes a slice lapse.

## Running a report
From the project's folder, build the command and run it on the example:

    stet build
    tmp/main examples/rules.json examples/history.json --on 2027-01-08

It prints a row for each slice:

    Filing    MHz          Priority    Standing                      Next action                                   Coordinate with
    NORDSAT   10950-11200  2017-03-01  protected                     none
    NORDSAT   11200-11450  2017-03-01  lost 2024-03-02 (never used)  file again
    AURORA    3700-4000    2020-09-15  suspended                     resume use by 2028-08-01
    AURORA    4000-4200    2020-09-15  pending                       bring into use by 2027-09-15
    AURORA    10950-11100  2020-09-15  protected                     none
    AURORA    11100-11200  2020-09-15  pending                       coordinate                                    NORDSAT
    AURORA    11200-11700  2020-09-15  protected                     none
    AURORA    11700-11900  2022-04-20  pending                       coordinate, and bring into use by 2029-04-20  MERIDIAN
    MERIDIAN  11700-12200  2021-02-01  pending                       bring into use by 2028-02-01

| Standing | Meaning |
|-|-|
| pending | It's held, but its first use or its coordination isn't complete. |
| protected | It's in use, and nobody is left to coordinate with. |
| suspended | It was in use, and no satellite has been back for long enough. |
| lost | It was never used, wasn't resumed in time, or was withdrawn. Only these slices block nobody. |

A stay that begins by the deadline may end after it. No day before the slice's priority date counts
toward a stay. While one is unfinished, the action gives two dates: the stay's last day, and the
deadline for first use or for resuming that would apply again if the stay were cut short.

    keep a satellite in place through 2027-04-04 (deadline 2027-01-10)

In JSON, that's `{"keep_in_place":{"through":"2027-04-04","deadline":"2027-01-10"}}`. The deadline is
always given. Once it has passed, cutting the stay short loses the slice that same day. The action is
due on the earlier of the two dates, even if that's before the report's day.

### Options
| Option | What it does |
|-|-|
| `--on DATE` | Reports on the end of that day. The default is today in UTC. |
| `--filing NAME` | Lists only that filing. It can be repeated. |
| `--due-by DATE` | Lists only the rows that are due by then, soonest first. Rows that are due on the same day keep the order that they'd have without it. |
| `--agenda` | Prints [the agenda](#the-agenda) in place of the slices. |
| `--with NAME` | Lists only the agenda's rows with that neighbor, in the same order. It can be repeated, and needs `--agenda`. |
| `--json` | Prints the rows as JSON. |

The command exits with 1 for a mistake in the rules or the history or an unknown `--filing` or `--with`,
with 2 for a wrong option or a file that can't be read, and with 3 if the report couldn't be written. If
its reader closes the pipe, as `head` does, it ends quietly with 141.

## The agenda
The report goes by slice, and `--agenda` goes by neighbor. This lists one filing's agenda:

    tmp/main examples/rules.json examples/history.json --on 2027-01-08 --agenda --filing AURORA

It prints:

    Filing  Neighbor  Apart  MHz          Asks  Due         They lapse
    AURORA  NORDSAT   3.2    11100-11200  we    -           -
    AURORA  MERIDIAN  4.3    11700-11900  we    2029-04-20  2028-02-02

A row is a band on which the filing and one neighbor have coordination outstanding, in either direction.

| Column | Meaning |
|-|-|
| Apart | The degrees between them, the short way round. |
| Asks | `we` if the filing has to coordinate with the neighbor, `they` if the neighbor has to coordinate with the filing, and `both` if each has to. |
| Due | The day on which our slice's next action is due, which `--due-by` goes by. It's `-` if that action has no date, or if only they ask. |
| They lapse | The day from which the neighbor's slice would be lost if nothing more happened. It's `-` if a satellite serves that slice, even on an unfinished stay, or if the day would be after the year 9999. |

Filings come in the report's order, and `--filing` never hides a neighbor. A filing's neighbors come
nearest first, and those equally far in the order that they were filed. A neighbor's bands rise, and
adjacent bands whose rows would be the same are one row. In JSON each `-` is `null`, and a row is

    {"filing":"AURORA","neighbor":"MERIDIAN","apart":4.3,"band":"11700-11900","asks":"we","due":"2029-04-20","they_lapse":"2028-02-02"}

## The input
A band is a range in MHz, such as `"3700-4200"`, exact to the hertz. Bands that only touch don't
overlap. A position is in degrees east, from -180 to 180, with up to three decimal places.

A filing's or a satellite's name can't be blank, or begin or end with a blank such as a space, a tab or
a no-break space.

**The rules** ([example](examples/rules.json)) have three `deadlines`, and a list for `spacing`.
- `first_use_months`: a satellite has to arrive within this time of a slice's priority date.
- `suspension_months`: one has to be back within this time of the last one leaving.
- `continuous_use_days`: either arrival counts only once the slice has been served for this long.
- `spacing`: filings that are `within_degrees` apart, or closer, have to coordinate in that `band`.

**The history** ([example](examples/history.json)) is a list of events, each with a `date`. It needn't
be sorted by date, but list one day's arrivals and departures in the order that they happened, and
likewise its amendments. A satellite leaves all its filings at once, so to move one, list its departure
first. A departure is refused if it's listed after an arrival of that satellite on the same day, at
any filing. An error counts events from 0.

| `event` | Its other fields |
|-|-|
| `file` | `filing`, `position`, `bands` |
| `amend` | `filing`, and bands to `add`, to `withdraw`, or both |
| `agree` | `filing`, `neighbor`, and `bands` unless it covers all that they share |
| `arrive` | `satellite`, `filing`, and the `bands` that it carries |
| `leave` | `satellite` |
| `extend` | `filing`, `until`, and `bands` unless it's about the whole filing |

An arrival is refused if none of its frequencies has been filed in that filing by the end of its day.
That day's amendments count, and so do frequencies that have been lost.

An extension records that the regulator has granted more time, and is dated the day of the decision.

    {"date": "2027-01-08", "event": "extend", "filing": "AURORA", "bands": ["4000-4100"], "until": "2028-06-30"}

From that day, `until` is the last day to bring those frequencies into use or to resume them, unless
their deadline is already later. It moves the deadline behind an unfinished stay too, but not the stay's
last day. It does nothing for a frequency that's in use, or that's lost by the end of the day of the
decision. An extension is refused as too late if it then covers a lost or withdrawn frequency, and none
that has a deadline, counting one behind a stay.

[NOTES.md](NOTES.md) has the finer rules.

## The library
The library is the folder src/upkeep. It reads no files and no clock. Copy the folder into your project,
and import its upkeep.stet. Rules and events are plain records, so they needn't come from JSON.
[examples/demo.stet](examples/demo.stet) is a whole program, whose core is:

    register = upkeep.replay(rules, history, Date { year: 2027, month: 1, day: 8 })
    report = register.report("AURORA") else panic("the example's history files AURORA")
    for slice in report.slices {
      Console.print("{slice.band} MHz is {slice.value.standing}. Next: {slice.value.next}")
    }

`slice.value.next.due()` returns the date that `--due-by` goes by. An unfinished stay is
`:keep_in_place(stay)`, with the dates `stay.through` and `stay.deadline`.

An extension is the event `:extend(upkeep.Extension { date, filing, until })`, with `bands` if it has any.

`register.agenda("AURORA")` returns that filing's agenda, or none if it hasn't been filed. It's a list
of `upkeep.AgendaItem`, in the command's order, whose fields are named as in the JSON.

## Limits
**What it can't record**
- The rules have no dates, so changing a period rewrites the past. If you shorten
  `suspension_months`, a slice that was resumed in time years ago may now be reported as lost.
- A satellite that really arrives and leaves on one day can't be recorded.

**Mistakes that it doesn't notice**
- Events after the report's day are ignored, so a mistyped year passes. An `until` that's too late is
  only put right by editing its event, since another extension can't bring a deadline forward.
- One filed frequency is enough for an arrival, so a mistyped band beside a right one isn't noticed.
  Nor is one in an agreement, which is accepted with no effect even if it covers nothing.
- Names are compared exactly as written. So "Nord 1", "NORD 1" and "Nord1" are three satellites, and so
  are names that only look the same. Each could protect its own position.

**Answers that may surprise you**
- An extension never brings back a lost slice. If it covers both lost frequencies and some that have a
  deadline, it's accepted, and nothing says that the lost ones were left out.
- An extension can keep a slice held, so that adding it again gives it no new dates. The slice may then
  have an earlier priority date and deadline than it would have had without the extension.
- A slice that has nobody to ask has no due date in the agenda, so `--agenda --due-by` leaves it out.
  Use the report to see every deadline.

**Time and memory**
- A register of 5,000 filings and 140,000 events takes about 2 seconds and 160 MB if its bands follow
  a common channel plan (test/large.py). Its whole agenda has a million rows, and takes about 3 seconds
  and up to 700 MB. One filing's agenda takes about as long as its report.
- If its bands follow no common plan, its report is far longer, at 170 MB of JSON, and takes about
  3 seconds and 1.1 GB.
- The whole agenda of a large, finely sliced register takes gigabytes, even with `--due-by`.
- Time grows with the square of the number of filings, and of the slices in one filing. A wide spacing
  rule adds no noticeable time for the filings that don't hold its band (test/wide.py).

## What's proved, and what's tested
`stet prove` checks the proofs, and `stet test --scripts` runs the tests.

The rules below are proved of the library's reports and agendas, for any rules and any history that it
accepts. One that compares two days' reports is for the days on which the history is accepted.

**Slices and coordination** ([slices.stet](src/upkeep/laws/slices.stet) and
[coordination.stet](src/upkeep/laws/coordination.stet))
- The register names just the filings that had been made by its day, and has a report on each.
- A filing's slices never overlap, and cover exactly what was filed or added by the report's day.
  Each has the date of an event that filed it, and a spacing rule that covers it.
- A held slice lists exactly the neighbors that hold the frequency from the same date or earlier,
  apart from those with which the history has an agreement about it, made on or after the slice's
  priority date. A slice that's reported as lost blocks nobody.
- An agreement that names no bands is about every frequency.
- A spacing rule for a band that nobody has filed changes no slice's dates, standing, action or
  neighbors. It's only tested that it changes no agenda, and no order in a list.
- Two neighbors are never both protected on one frequency, unless the history has an agreement about
  it that was made once both had their priority dates, and by the report's day.

**From one report to another** ([lifetime.stet](src/upkeep/laws/lifetime.stet))
- From one day to the next, a held slice stays held under the same priority date, even if an amendment
  adds it again. Just three things end it, and each always does:
  - it's withdrawn
  - the reported deadline for first use or for resuming passes with no stay under way
  - a stay is cut short after the deadline that was reported with it
- A slice that ends is either lost from that very day, or filed again with that day as its priority date.
- No lapse comes without warning. The previous day's report showed the deadline, and an action that
  was due on that day or sooner.
- A lost slice stays lost, with the same dates and cause, until it's filed again. It then has a
  newer priority date.

**Standings and dates** ([standings.stet](src/upkeep/laws/standings.stet))
- A held slice is protected just if nobody is left to coordinate with, and on each of the last
  `continuous_use_days` a satellite that carries it had arrived and hadn't left. Days before its
  priority date don't count.
- A held slice's next action, the dates in that action, and the choice of pending or suspended are
  those that the rules and the history call for. A deadline is the latest of its period's usual end
  and the `until` of each extension that has covered the frequency since that period began.
- If a held slice has a deadline, its action is due on or before it. An unfinished stay is due on the
  earlier of its two dates ([status.stet](src/upkeep/status.stet)).
- A withdrawn slice is lost from the date of an amendment that withdrew it.
- A lapsed slice is lost from the day after its deadline. If a stay was under way at the deadline, it's
  lost from the day that the stay was cut short.

**Extensions** ([extensions.stet](src/upkeep/laws/extensions.stet))
- A slice that keeps its priority date never has an earlier deadline than it was given the day before.
- Adding an extension to the end of the history's list, whatever its date, does this to the reports:
  - Before its own day, no date changes.
  - On its own day, each deadline in its filing and bands that's before `until` moves to `until`. No
    other date changes, and a slice that's lost stays lost.
  - Outside its filing and bands, no date ever changes. A neighbor may still have to coordinate with
    the extended slice for longer.

**Mistakes that are refused** ([mistakes.stet](src/upkeep/laws/mistakes.stet)). These hold of the events up
to the report's day.
- Each arrival carries a frequency that its filing had filed or added by the end of the arrival's day.
- No arrival is followed in the list by a departure of that satellite on that day. So at the end of
  that day, the filing has a satellite on each frequency that arrived.
- If the report for an extension's own day shows a frequency that it covers as lost, it also shows one
  that it covers with a deadline on or after `until`.

**The agenda** ([agendas.stet](src/upkeep/laws/agendas.stet) and [answers.stet](src/upkeep/answers.stet))
- An agenda shows one filing asking another on a frequency just if the first one's report lists the
  second there, whichever side's agenda it is.
- Neighbors come nearest first, and a neighbor's bands rise, so no frequency appears twice for one.
- Where we ask, Due is the day on which the report's action is due. Where only they ask, there's none.
- If the history has no later event, the neighbor holds the band until the day before "They lapse",
  and it's lost from that very day. With no such day and no later event, it's never lost.

**The list of what's due** ([main.stet](src/main.stet)). Of the rows that it's given, from the report
or the agenda, the filter behind `--due-by` keeps just those that are due by the day, soonest first.
It's only tested that the command gives it the right rows and day, that it reads the right due date
from each row, and that rows which are due together keep their order.

**No crash.** `replay`, `report` and `agenda` never panic, whatever the rules and the history, as long
as memory lasts.

**Where the proofs stop.** They start from rules and events that have been read, and end at a
report's or an agenda's values. They don't say that a valid history is accepted, that a call ends, or
that a list names each filing only once. They share the code's definitions of which frequencies a list
of bands has and of an event's date, and rely on Stet's own library, such as its calendar.

**These are only tested:** the other refusals, that nothing else is refused, the event and the message
that a refusal gives, joining equal slices or rows, the order of filings in a list and of neighbors
that are equally far, "They lapse" in a history that has later events, reading and writing JSON, and
the rest of the command, with its tables, options and exit codes. Besides the examples in the tests,
whole reports and agendas on random histories are compared with a model that follows each channel a
day at a time, under random periods and spacing. Refusals are compared with a second model.

**These are checked at run time,** as each value is read or built: a band rises, a position and a
spacing are in range, a period is at least 1, a name isn't blank and has no blank at either end, and
a filing, an arrival, an agreement or an extension's `bands` has at least one band.
