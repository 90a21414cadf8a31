# Reviews

## 2027-01-08, at 0973077 (a second look: causes, schedule rows and long terms)

**Two bugs, and neither changes what anyone is owed.** One is slowness, and the other is cosmetic.

### Bugs
1. **A term of yearly handovers, entered as they happened, takes minutes.** The council below has 120
   members, and 60 posts that change hands each year. Each new holder is added with no end, and is ended
   when the next takes over, which makes 480 corrections. As in test/large.sh, payroll acted on none.
   - Right: a statement in seconds. README.md says "A reshuffle of every post in every year, which is 480,
     takes about three seconds", and the worst time that it gives is 30. If each `add` has its `to` in
     place of the later `redate`, the same monthly amounts take 3.6 s.
   - Seen: `statement` took **146 s**, from `stet build`, with nothing else running.
   - Like councils, with deputies and group rules, took 73 s with all of a year's handovers on one day,
     and 42 s (against 3.3 s) with payroll just a month behind and four late awards. At half the size
     the worst was 10 s, and with every month paid rightly, under 1 s.

   ```python
   import json
   from datetime import date, timedelta
   day = lambda y, p, n=0: str(date(y, 1, 10) + timedelta(5 * p + n))
   held = lambda y, p: {"id": f"{y}/{p}", "member": f"M{(p + 17 * (y - 2023)) % 120}",
                        "role": {"post": f"P{p}"}, "from": day(y, p)}
   years, posts = range(2024, 2028), range(60)
   print(json.dumps({
     "scheme": {"cap": 40, "long_vacancy_days": 28, "groups": ["G"],
                "posts": [{"name": f"P{p}", "allowance": 12000} for p in posts]},
     "period": {"from": "2024-01-01", "to": "2027-12-31"},
     "members": [f"M{m}" for m in range(120)],
     "appointments": [held(2023, p) for p in posts] + [
       {"id": f"G{m}", "member": f"M{m}", "role": {"group": "G"}, "from": "2023-01-01"} for m in range(120)],
     "corrections": [c for y in years for p in posts for c in (
       {"change": "redate", "id": f"{y - 1}/{p}", "to": day(y, p, -1)}, {"change": "add", **held(y, p)})],
     "payments": [{"member": f"M{p}", "month": f"{y}-{m:02}", "amount": 1000}
                  for y in years for m in range(1, 13) for p in range(40)]}))
   ```

2. **A schedule splits a row where nothing that it shows has changed.** Take the example council, with
   its own corrections, and make the Opposition Leader's allowance 0.
   - Right: one row for Cy Okafor, from 2026-04-01 to 2026-06-30, since README.md says that a schedule's
     days are joined into the longest runs.
   - Seen: one row to 2026-04-30 and another from 2026-05-01, both "Opposition Leader, A3, 0.00, no
     allowance".

### What was tried
- 6,000 generated councils against a separate model of the causes, which the last review checked only by
  hand. Each line's amount, order and wording agreed, over 22,000 in all. They had waiting handovers,
  reused ids, amendments, waivers, and payments that were missed, halved or a penny out. The schedule's
  rows agreed too, but for 66 councils with bug 2.
- 500 more through a program that calls the library, checking the number of the correction named.
- About 50 odd spellings of dates, amounts, roles and corrections, such as spreadsheet dates, exponents,
  a byte-order mark and a `cancel` with a date. Each was read rightly or refused.
- Payments, waivers and corrections entered twice, late waivers, and two months settled in one sum.

### For the owner to decide
All follow the written rules. Each is the example council with only the corrections given.

1. **Should a deputy lose pay by covering?** Give the Licensing Chair 9000, with the Planning Chair as
   its deputy, and end A6 on 2026-05-31. The acting post is Di Evans's best-paid and misses the cap, so
   she's asked to repay June's 500.00, though she still holds her own chair.
2. **Should a waiver that's entered twice be refused?** With the example's own corrections, repeat Flo
   Reid's waiver exactly. The two add up, and her arrears of 100.00 vanish with no warning.
3. **Should a post count as vacant before it's created?** List a Mayor first, at 0, with the Deputy Leader
   as its deputy. Amend it to 30000 from 2026-06-01, and add Flo Reid to it from 2026-06-04. Bo Singh is
   offered 150.00 for three days, though a long vacancy is 28.
4. **Should the moment between a cancellation and its re-entry count as a version?** This is question 6
   below, for appointments. End A4 on 2026-05-31, then cancel A5 and add it again unchanged. Ed Novak's
   300.00 reads "A5: Ed Novak as Audit Chair was recorded late, from 2025-05-20", and not A4, though A5
   was recorded in time.

## 2027-01-08, at 41d656d (declining a rise)

**No bug found.** The cases for the owner, below, all follow the rules as they're written.

### What was tried
- 4,000 generated councils through all three commands, against a separate day-by-day model in exact
  fractions. They mixed deputies, groups, ties, a leap February, corrections of corrections, and every
  kind of amendment and waiver. Each month's difference, the earned, waived and paid totals, the payable
  posts and the rates agreed. Each date in a cause was the final one, and settling the lines left none.
  Which correction is named was only checked on cases made by hand.
- The ticket's cases, and declining where it meets cuts, the cap, acting posts and the 100 billion limit.
- Repeated, unknown and null fields; extreme amounts and dates; control characters and other scripts in
  names; a file that's empty, cut short, doubled, linked or not UTF-8; the output piped back in; a full disk.
- A period that runs to 9999, large councils with scattered dates, and README.md's steps for taking in a
  copy of the library, which work as written.

### For the owner to decide
Each is the example council with only the corrections given, and the likeliest to cost money come first.
"The award" is S1, an uplift of 5 from 2026-04-01. Waivers run from that day.

1. **Should a later list of amounts bring a declined rise back?** Bo Singh declines the award. S2 sets
   the Deputy Leader to 12600 from 2026-06-01, which only restates the rate. Bo is offered 50.00 for
   June, naming S2. A council that adopts its whole table each year would end every such waiver.
2. **Should an id be refused that differs from a canceled one only in case or outer spaces?** Bo declines
   the award, which is canceled and entered again as "s1" or "S1 ". He's offered the whole rise, 150.00,
   with no warning, since his waiver stays with the canceled "S1".
3. **Should `"declines": null` be refused?** As Bo's waiver beside the award, it's a full waiver, and he's
   asked to repay all of his 3,000.00.
4. **Should a statement warn of a vacancy that the period cuts short?** End A1 on 2026-06-10. Bo gets
   nothing for covering, but 666.67 with a `known_until` of 2026-07-31. The start has no such field:
   if A1 begins on 2026-04-15, he gets nothing for April, but 466.67 if the period begins in March.
5. **The open questions in NOTES.md both move money.**
   - A cut of 10% from 2026-04-01 was recorded in time, and Bo was paid 900.00 a month. If he declines
     the award, he has no line. If he declines the cut too, he's offered 45.00 a month, naming the award
     that he declined. That's against the wording of rule 14.
   - A6 is Di Evans's. S1 raises the Licensing Chair to 9000 from 2026-06-01, and she declines it. That
     post is now her best-paid and misses the cap, so a rise that she declined costs her June's 500.00.
6. **Should fixing an amendment's figures change other causes?** S1, a cap of 5 from 2026-04-01, was
   recorded in time. End A4 on 2026-05-31, and Flo Reid's 100.00 for June names A4. Cancel S1 and enter
   it again with the same cap and the Leader at 25200, and her line names S1, though the fix did nothing
   to her pay. It's README.md's guess, taking the moment when S1 stood canceled as what payroll followed.
7. **Should a payment be able to say which line it settles?** With the example's corrections and then
   the award, Bo's June has 1,000.00 for A1 and 100.00 for S1. Pay the 100.00, and S1's line is still
   listed, while A1's falls to 900.00. The total is right.
8. **Should names be refused that differ only in their inner spaces?** List "Ann Price" a second time,
   with a no-break space, and give A4 to that name. The schedule shows two payable posts for her.
9. **Is five to eight seconds "a few"?** Take the size of test/large.sh, with handovers on scattered days,
   100 corrections, four awards and ten members declining. It took 1.6 s, where that script's council
   took 0.4 s. With each award canceled and entered again it took 7 s, and with ten of the corrections
   correcting others, 6 to 8 s. Without declining, those two took 6 and 5 s.
