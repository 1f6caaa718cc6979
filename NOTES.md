# Notes

## Open questions about the spec
None.

## Rules that must always hold
1. A filing's slices never overlap, and cover exactly what was filed.
2. Frequencies added by amendment take the amendment's date, and those already held keep theirs.
3. A lapsed slice stops blocking later filings from the day it lapses, and no sooner.
4. I'm told of every earlier neighbor that I still have to coordinate with, and two neighbors are
   never both protected on one frequency without an agreement.
5. I never lose a slice unless I withdraw it, or the previous day's report showed a deadline for it
   and that deadline has passed.
6. A lost slice stays lost. Only filing it again brings it back, with a new date. An extension never
   does.
7. In the report, `--due-by` never leaves out a held slice whose deadline is on or before the day that
   I give.
8. The agenda and the report agree. Before `--with` and `--due-by` narrow it, the agenda shows a filing
   asking a neighbor on a frequency just if that filing's report lists that neighbor there, whichever
   side's agenda I read. No frequency appears twice for one filing and neighbor.
9. "They lapse" comes true. If the history has no later event, the neighbor holds that band until the
   day before, and it's lost from that very day.
10. An extension never brings a deadline forward, and never changes a priority date, with one
    exception. It can keep a slice held, so that adding it again gives it no new dates, and the slice
    may then have an earlier priority date and deadline than it would have had.
11. An extension moves no deadline outside its own filing and bands.
12. A spacing rule for a band that nobody has filed changes no answer.

## Other rules
- Within a day, new filings apply first, then arrivals and departures, then amendments, then
  agreements, and then extensions. Those of one kind apply in the order listed, with arrivals and
  departures as one kind.
- Two amendments of one day may add and withdraw the same frequency, and apply in the order listed.
- Only the outcome of a day's moves counts, so a handover on one day leaves no gap. To change what a
  satellite carries, have it leave and arrive again on the same day.
- A departure's date is the first day without the satellite. The day of arrival counts as a day of use.
- A deadline in months ends on the same day of the month, or on the last day of a shorter month.
- A deadline is the last day to act, so a slice lapses on the day after it.
- A satellite that arrives by the deadline may finish its stay after it. If it leaves too soon, the
  old deadline applies again, and if that has passed, the slice lapses on the day that it leaves.
- Suspension begins by itself when a slice in use loses its last satellite. No notice is needed.
- A suspension's deadline replaces the one for first use, even if it's sooner.
- From its date, an extension makes `until` the deadline for first use or for resuming, in its bands or
  else in the whole filing. A deadline that's already on or after `until` stays as it is.
- During an unfinished stay, an extension moves the deadline behind the stay, even one that has
  passed. It doesn't move the stay's last day.
- An extension only moves the deadlines that are running at the end of its day. It does nothing for a
  frequency that's in use or lost, even one that's lost on that very day. A frequency that's
  suspended, added or filed again on a later day gets the usual period.
- A satellite serves only the filings that it has arrived at. They have to share one position, and it
  leaves them all at once.
- If a satellite already carries a frequency that an amendment adds, its stay counts from the amendment.
- Withdrawn frequencies stay in the filing as lost, and need no action. A lost frequency that's added
  again starts afresh, with a new date and deadline.
- An amendment can't move a filing to another position. That takes a new filing.
- Filings of the same date each coordinate with the other.
- An office's own filings coordinate with each other like any others.
- Unfinished coordination doesn't make a slice lapse.
- An agreement binds both filings, and covers only what both had filed by its date. One that covers
  nothing is accepted, and has no effect.
- Where spacing rules overlap, the widest applies.
- Of several events that can't have happened, a refusal names the one that would apply first.
- A history is refused, with no report, if an event up to the report's day:
  - files a frequency that no spacing rule covers, or reuses a filing's name
  - names a filing that doesn't exist yet, or has a filing agree with itself
  - withdraws a frequency that was never filed, or both adds and withdraws one
  - extends a frequency that was never filed in that filing, or has an `until` before its own date
  - is an extension that, at the end of its day, covers a lost frequency and none that has a deadline.
    Withdrawn frequencies count as lost, and the deadline behind an unfinished stay as a deadline. The
    message gives the lowest of its lost bands, as far as that was lost on one day
  - has a satellite arrive with no frequency that the filing has filed by the end of that day. That
    day's amendments count, and so do lost frequencies
  - has a satellite arrive at a filing that it already serves, arrive at another position before it has
    left, or leave when it isn't in place
  - has a satellite leave, and is listed after an arrival of that satellite on that day, at any filing
  - is so late that one of the rules' periods would run past the year 9999
- The blanks that a name can't begin or end with are Unicode's white space, and the zero-width U+200B
  to U+200D, U+2060 and U+FEFF. Such a name is refused as it's read, whatever its event's date.
- An unknown field in the JSON is an error. So is a null for an extension's `bands`.
- Adjacent slices whose rows would be the same are reported as one. Those whose stays have different
  deadlines are reported apart.
- The agenda's "They lapse" is given even if our own slice would lapse sooner.
- In the agenda, neighbors that are equally far and were filed on one day come in the order listed.
- `--with` without `--agenda` is refused as a wrong option before any file is read.
- In a register of 5,000 filings, one filing's agenda takes about as long as its report.
