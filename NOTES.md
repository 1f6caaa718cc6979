# Notes

## Open questions about the spec
- **Which of two filings of the same date is the earlier?** Neither is put first: each has to
  coordinate with the other, so the order of the history's lines gives nobody priority.
- **Does unfinished coordination make a slice lapse?** Here it doesn't. Only a missed deadline for
  first use or for resuming use does. Such a slice stays pending, and still blocks later filings.
- **Do an office's own filings have to coordinate with each other?** Here they do, since the spec
  gives filings no owner. The office can record an agreement between them.
- **On which day does a slice lapse?** A deadline is the last day to act, so on the day after it.

## Rules that must always hold
1. A filing's slices never overlap, and cover exactly what was filed.
2. Frequencies added by amendment take the amendment's date, and those already held keep theirs.
3. A lapsed slice stops blocking later filings from the day it lapses, and no sooner.
4. I'm told of every earlier neighbor that I still have to coordinate with, and two neighbors are
   never both protected on one frequency without an agreement.
5. I never lose a slice unless I withdraw it or miss a deadline that the report gave me.
6. A lost slice stays lost. Only filing it again brings it back, with a new date.
