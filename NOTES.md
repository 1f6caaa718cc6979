# Notes

## Rules that must always hold
1. A filing's slices never overlap, and cover exactly what was filed.
2. Frequencies added by amendment take the amendment's date, and those already held keep theirs.
3. A lapsed slice stops blocking later filings from the day it lapses, and no sooner.
4. I'm told of every earlier neighbor that I still have to coordinate with, and two neighbors are
   never both protected on one frequency without an agreement.
5. I never lose a slice unless I withdraw it, or the previous day's report showed a deadline for it
   and that deadline has passed.
6. A lost slice stays lost. Only filing it again brings it back, with a new date and deadline. An
   extension never does.
7. In the report, `--due-by` never leaves out a held slice whose deadline is on or before the day that
   I give.
8. The agenda and the report agree. Before `--with` and `--due-by` narrow it, the agenda shows a filing
   asking a neighbor on a frequency just if that filing's report lists that neighbor there, whichever
   side's agenda I read. No frequency appears twice for one filing and neighbor.
9. "They lapse" comes true. If the history has no later event, the neighbor holds that band until the
   day before, and it's lost from that very day.
10. An extension moves no deadline outside its own filing and bands. Inside them, it never brings a
    deadline forward or changes a priority date, with one exception. It can keep a slice held, so that
    adding it again gives it no new dates, and the slice may then have an earlier priority date and
    deadline than it would have had.
11. A spacing rule for a band that nobody has filed changes no answer.

## Other rules
README.md gives most of what a user would notice. These are the rest.

**Days and deadlines**
- Within a day, new filings apply first, then arrivals and departures, then amendments, then
  agreements, and then extensions. Those of one kind apply in the order listed, with arrivals and
  departures as one kind. So one amendment may withdraw what another adds on the same day.
- Only the outcome of a day's moves counts, so a handover on one day leaves no gap. To change what a
  satellite carries, have it leave and arrive again on the same day.
- A departure's date is the first day without the satellite. The day of arrival counts as a day of use.
- A deadline in months ends on the same day of the month, or on the last day of a shorter month.
- Suspension begins by itself when a slice in use loses its last satellite. Its deadline replaces the
  one for first use, even if it's sooner.
- An extension moves only the deadlines that its frequencies have at the end of its day. That includes
  the one behind an unfinished stay, even if it has passed. A frequency that's suspended, added or
  filed again on a later day gets the usual period.

**Filings and satellites**
- A filing keeps its position, so a move to another takes a new filing.
- A satellite serves only the filings that it has arrived at, which have to share one position.
- An office's own filings coordinate with each other like any others.
- An agreement binds both filings, and covers only what both had filed by its date.
- Where spacing rules overlap, the widest applies.

**What's listed**
- Adjacent slices whose rows would be the same are reported as one.
- A withdrawn slice needs no action.
- The agenda's "They lapse" is given even if our own slice would lapse sooner.

**Refusals**
- Of several events that can't have happened, a refusal names the one that would apply first.
- Besides the cases in README.md, a history is refused if an event up to the report's day:
  - files a frequency that no spacing rule covers, or reuses a filing's name
  - names a filing that doesn't exist yet, or has a filing agree with itself
  - withdraws or extends a frequency that was never filed in that filing
  - both adds and withdraws a frequency
  - has an `until` before its own date
  - has a satellite arrive at a filing that it already serves, arrive at another position before it has
    left, or leave when it isn't in place
  - is so late that one of the rules' periods would run past the year 9999
- An extension that comes too late is refused with the lowest of its lost bands, as far as that was
  lost on one day.
- The blanks that a name can't begin or end with are Unicode's white space, and the zero-width U+200B
  to U+200D, U+2060 and U+FEFF. Such a name is refused as it's read, whatever its event's date.
- An unknown field in the JSON is an error. So is a null for an extension's `bands`.
- `--with` without `--agenda` is refused as a wrong option before any file is read.
