# Reviews

## 2027-01-08, at 41d656d (declining a rise)

**No bug found.** The cases for the owner, below, all follow the rules as they're written.

### What was tried
- 4,000 generated councils through all three commands, against a separate day-by-day model in exact
  fractions. They mixed deputies, groups, ties, a leap February, corrections of corrections, and every
  kind of amendment and waiver. Each month's difference, the earned, waived and paid totals, the payable
  posts and the rates agreed. Each date in a cause was the final one, and settling the lines left none.
  Which correction is named was only checked on cases made by hand.
- The ticket's cases, and declining where it meets cuts, the cap, acting posts and the 100 billion limit.
- Repeated, unknown and null fields; extreme amounts and dates; control characters and other scripts in
  names; a file that's empty, cut short, doubled, linked or not UTF-8; the output piped back in; a full disk.
- A period that runs to 9999, large councils with scattered dates, and README.md's steps for taking in a
  copy of the library, which work as written.

### For the owner to decide
Each is the example council with only the corrections given, and the likeliest to cost money come first.
"The award" is S1, an uplift of 5 from 2026-04-01. Waivers run from that day.

1. **Should a later list of amounts bring a declined rise back?** Bo Singh declines the award. S2 sets
   the Deputy Leader to 12600 from 2026-06-01, which only restates the rate. Bo is offered 50.00 for
   June, naming S2. A council that adopts its whole table each year would end every such waiver.
2. **Should an id be refused that differs from a canceled one only in case or outer spaces?** Bo declines
   the award, which is canceled and entered again as "s1" or "S1 ". He's offered the whole rise, 150.00,
   with no warning, since his waiver stays with the canceled "S1".
3. **Should `"declines": null` be refused?** As Bo's waiver beside the award, it's a full waiver, and he's
   asked to repay all of his 3,000.00.
4. **Should a statement warn of a vacancy that the period cuts short?** End A1 on 2026-06-10. Bo gets
   nothing for covering, but 666.67 with a `known_until` of 2026-07-31. The start has no such field:
   if A1 begins on 2026-04-15, he gets nothing for April, but 466.67 if the period begins in March.
5. **The open questions in NOTES.md both move money.**
   - A cut of 10% from 2026-04-01 was recorded in time, and Bo was paid 900.00 a month. If he declines
     the award, he has no line. If he declines the cut too, he's offered 45.00 a month, naming the award
     that he declined. That's against the wording of rule 14.
   - A6 is Di Evans's. S1 raises the Licensing Chair to 9000 from 2026-06-01, and she declines it. That
     post is now her best-paid and misses the cap, so a rise that she declined costs her June's 500.00.
6. **Should fixing an amendment's figures change other causes?** S1, a cap of 5 from 2026-04-01, was
   recorded in time. End A4 on 2026-05-31, and Flo Reid's 100.00 for June names A4. Cancel S1 and enter
   it again with the same cap and the Leader at 25200, and her line names S1, though the fix did nothing
   to her pay. It's README.md's guess, taking the moment when S1 stood canceled as what payroll followed.
7. **Should a payment be able to say which line it settles?** With the example's corrections and then
   the award, Bo's June has 1,000.00 for A1 and 100.00 for S1. Pay the 100.00, and S1's line is still
   listed, while A1's falls to 900.00. The total is right.
8. **Should names be refused that differ only in their inner spaces?** List "Ann Price" a second time,
   with a no-break space, and give A4 to that name. The schedule shows two payable posts for her.
9. **Is five to eight seconds "a few"?** Take the size of test/large.sh, with handovers on scattered days,
   100 corrections, four awards and ten members declining. It took 1.6 s, where that script's council
   took 0.4 s. With each award canceled and entered again it took 7 s, and with ten of the corrections
   correcting others, 6 to 8 s. Without declining, those two took 6 and 5 s.
