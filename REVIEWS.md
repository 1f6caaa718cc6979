# Reviews

## 2027-01-09, of 384ee58 (after "Record an extended deadline")
**No bug found.**

### What I tried
- 10,000 random histories with every kind of event, against a day-by-day model of my own. They had
  month ends, a leap day, many events on one day, positions around 180 and unsorted lists. Reports and
  agendas agreed on three days each, also under `--filing`, `--with` and `--due-by`.
- About 100 odd inputs: repeated, null and misspelled fields, odd dates, bands, positions and names,
  the years 0 and 9999, a byte order mark, other encodings, and files that were cut short, doubled or
  nested. Also pipes, the command's own output as its input, and closed output. Each was read rightly
  or refused.
- The library's demo, test/large.py (as fast as README.md says), 1.5 million extensions in a 150 MB
  history (1 s), and the shapes in 6 below.

### For the owner to decide
None of these goes against SPEC.md, and 1 to 5 follow rules that are written down, but each could hurt.
They use the example's rules. N is filed at 12 for 3700-4200 on 2020-01-10, so it's due on 2027-01-10.

1. **An extension that's decided after the lapse is accepted, and silently does nothing.** Extend N on
   2027-01-11 until 2028-06-30. That day it's "lost 2027-01-11 (never used)", with "file again" and exit
   code 0, and `--due-by` never lists the date that the regulator set. The same happens if a stay is cut
   short after the deadline, on the very day of the decision. The ticket says that decisions take
   months. Should it bring the slice back, or at least be refused? This is NOTES.md's open question.
2. **An extension can cancel a later refiling, and so leave an earlier deadline.** An amendment adds
   N's band again on 2027-03-01, which gives it that priority date and until 2034-03-01. Now also record
   an extension of 2027-01-08 until 2027-06-30. The amendment silently does nothing: N keeps 2020-01-10,
   is due on 2027-06-30, and is lost on 2027-07-01. NOTES.md says so, but its rule 10 ("never brings a
   deadline forward, and never changes a priority date") has no such exception. An office that refiled
   while it waited can meet this if it dates the extension before the lapse, to get around 1.
3. **A mistyped band in an arrival or an agreement is accepted.** A satellite arrives at N on 2026-02-01
   with "370-420". Nothing is said, and N is reported as lost from 2027-01-11. An extension with that
   band would be refused. Should an arrival or an agreement that covers nothing filed be refused too?
4. **A mistyped year is accepted.** An extension dated 2072-01-08 until 2028-06-30 isn't refused until
   2072, and N lapses as if it weren't there. One until 2082-06-30 isn't put right by a second one until
   2028-06-30, so N is shown as held after that. The first event has to be edited.
5. **`--agenda --due-by` can be empty just before a lapse.** M is filed at 13 for N's band on 2022-01-01.
   On 2027-01-01, `--agenda --due-by 2027-02-01` lists nothing, though N has nine days left, since N has
   nobody to ask. README.md warns of this, and the command doesn't.
6. **Extensions of many small bands make a whole register's agenda very large.** I filed 3400-4200 and
   10700-12700 at 5,000 random positions, and extended ten random 36 MHz bands of each to random dates.
   The report took 3 s, and one filing's agenda 0.1 s. The whole agenda was 1.6 GB of text, and took 32 s
   and 14 GB of memory. With a `--due-by` that kept nothing, it still took 12 s and 4.6 GB. Separately,
   4,000 extensions that each name a band spanning one filing's 4,000 slices took 20 s, against 1.4 s
   without `bands`. I doubt that an office has either history.
