# Reviews

## 2027-01-09, of 384ee58 (after "Record an extended deadline")
**No bug found.**

### What I tried
- 10,000 random histories with every kind of event, against a day-by-day model of my own. They had
  month ends, a leap day, many events on one day, positions around 180 and unsorted lists. Reports and
  agendas agreed on three days each, also under `--filing`, `--with` and `--due-by`.
- About 100 odd inputs: repeated, null and misspelled fields, odd dates, bands, positions and names,
  the years 0 and 9999, a byte order mark, other encodings, and files that were cut short, doubled or
  nested. Also pipes, the command's own output as its input, and closed output. Each was read rightly
  or refused.
- The library's demo, test/large.py (as fast as README.md says), 1.5 million extensions in a 150 MB
  history (1 s), and the shapes in 6 below.

### For the owner to decide
None of these goes against SPEC.md, and 1 to 5 follow rules that are written down, but each could hurt.
They use the example's rules. N is filed at 12 for 3700-4200 on 2020-01-10, so it's due on 2027-01-10.

1. **An extension that's decided after the lapse is accepted, and silently does nothing.** Extend N on
   2027-01-11 until 2028-06-30. That day it's "lost 2027-01-11 (never used)", with "file again" and exit
   code 0, and `--due-by` never lists the date that the regulator set. The same happens if a stay is cut
   short after the deadline, on the very day of the decision. The ticket says that decisions take
   months. Should it bring the slice back, or at least be refused? This is NOTES.md's open question.
2. **An extension can cancel a later refiling, and so leave an earlier deadline.** An amendment adds
   N's band again on 2027-03-01, which gives it that priority date and until 2034-03-01. Now also record
   an extension of 2027-01-08 until 2027-06-30. The amendment silently does nothing: N keeps 2020-01-10,
   is due on 2027-06-30, and is lost on 2027-07-01. NOTES.md says so, but its rule 10 ("never brings a
   deadline forward, and never changes a priority date") has no such exception. An office that refiled
   while it waited can meet this if it dates the extension before the lapse, to get around 1.
3. **A mistyped band in an arrival or an agreement is accepted.** A satellite arrives at N on 2026-02-01
   with "370-420". Nothing is said, and N is reported as lost from 2027-01-11. An extension with that
   band would be refused. Should an arrival or an agreement that covers nothing filed be refused too?
4. **A mistyped year is accepted.** An extension dated 2072-01-08 until 2028-06-30 isn't refused until
   2072, and N lapses as if it weren't there. One until 2082-06-30 isn't put right by a second one until
   2028-06-30, so N is shown as held after that. The first event has to be edited.
5. **`--agenda --due-by` can be empty just before a lapse.** M is filed at 13 for N's band on 2022-01-01.
   On 2027-01-01, `--agenda --due-by 2027-02-01` lists nothing, though N has nine days left, since N has
   nobody to ask. README.md warns of this, and the command doesn't.
6. **Extensions of many small bands make a whole register's agenda very large.** I filed 3400-4200 and
   10700-12700 at 5,000 random positions, and extended ten random 36 MHz bands of each to random dates.
   The report took 3 s, and one filing's agenda 0.1 s. The whole agenda was 1.6 GB of text, and took 32 s
   and 14 GB of memory. With a `--due-by` that kept nothing, it still took 12 s and 4.6 GB. Separately,
   4,000 extensions that each name a band spanning one filing's 4,000 slices took 20 s, against 1.4 s
   without `bands`. I doubt that an office has either history.

## 2027-01-09, of c5214e3 (a second review, of what the first left out)
**One bug, of speed. No wrong answer found.**

### Bug: one wide spacing rule makes a large report take minutes, even if nobody files its band
**Input.** Add `{"band": "1525-1559", "within_degrees": 180}` to the example's rules. That's how an
office would say that a band has to be coordinated at any distance. Report with `--on 2027-01-01` on
this history of 5,000 evenly spaced filings, each of which lists its 124 transponders:

    import json
    lows = [*range(3700, 4180, 40), *range(10700, 12700, 40), *range(17700, 20180, 40)]
    print(json.dumps([{"date": f"{2021 + i % 6}-01-10", "event": "file", "filing": f"F{i}",
                       "position": (i * 72 - 180000) / 1000,
                       "bands": [f"{low}-{low + 36}" for low in lows]} for i in range(5000)]))

**The right answer** is the same report as without that rule, in about the same time, since no filing
has a frequency in its band.

**The program** printed the same bytes, but took 9 to 17 times as long. Each time is of one run.

| History | Without the rule | With it |
|-|-|-|
| The one above | 17 s | 153 s |
| The same with `2005 + i % 22`, so that most have lapsed | 6 s | 86 s |
| That one with `--due-by 2027-01-05`, which lists nothing | 5 s | 87 s |
| test/large.py's history and rules, which README.md puts at about 2 seconds | 2 s | 25 s |

On the second history, one `--filing` still took 0.2 s, and a rule of 16 degrees in place of 180 took
9 s. README.md says that time grows with the filings and their slices, and doesn't mention the rules.

### What else I tried
- The library, copied into a new project as README.md says, with every kind of event built as a
  record. It built, proved and answered rightly, also for one hertz and at exactly the spacing across
  180. Its rules and events came back the same from JSON.
- Large rules. test/large.py's three rules, cut into 22, 149 and 530 equivalent ones, gave the same
  report in 3, 10 and 35 s. Also 10,000 agreements between one pair, 5,000 satellites at one filing, and
  one satellite at 2,000 filings, which each took under a second.
- Options that were repeated, empty, shortened or missing a value, files behind good, broken and
  looping links, a folder, and names with commas, dashes, escapes and wide or invisible characters.
- Two rules that meet: a stay of 89 or 90 days after an extension, an agreement and a refiling, a
  handover during a stay, moves and amendments of one day in each order, and a period that's changed.

### For the owner to decide
These follow rules that are written down, but each could hurt. As above, they use the example's rules,
and N is filed at 12 for 3700-4200 on 2020-01-10. Each satellite carries that whole band.

1. **Completing a stay can throw away an extension.** On 2026-01-01, N is extended until 2035-01-01. S
   arrives on 2026-02-01. If it leaves on 2026-05-01, after 89 days, N still has until 2035. If it leaves
   a day later, N is lost from 2029-05-03. Should a suspension keep the later date?
2. **Changing a period rewrites the past.** A filing of 2005-01-10 has a satellite from 2006-01-01 to
   2010-01-01, and another since 2012-07-01, so today it's protected. If the regulator now shortens
   suspensions and the office sets `suspension_months` to 24, it becomes "lost 2012-01-02 (not resumed)".
   Rules have no date from which they apply.
3. **A move that's listed in the wrong order is only caught if the position changes.** M is filed like
   N on 2020-02-01, and S has served N since 2021-01-01. For 2022-01-01, list S's arrival at M before its
   departure. S silently leaves both, and M is "lost 2027-02-02 (never used)". With M at 13, it's refused.
4. **Names that look alike are different names.** If "S" is in place at N, then "S ", with a trailing
   space, can arrive at a filing at 40, and one satellite protects both. "A" and "A " can both be filed,
   and look the same in the Filing column. Under "Coordinate with", "A, B" may be one filing or two.
