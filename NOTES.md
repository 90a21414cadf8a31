# Notes

There are no open questions about the spec.

## Rules that must always hold
1. No member draws two responsibility allowances for the same day, and the one that they draw is
   their best-paid by that day's scheme.
2. Paid posts never outnumber that day's cap, and a freed place goes to the next eligible post in that
   day's order.
3. A deputy is paid for a post only while it stands vacant, and only if the vacancy is long.
4. An amendment never changes what anyone earns for a day before its `from`.
5. Money that a member formally waived never comes back as arrears, even through an amendment. That
   includes a rise that they declined, whichever post a correction moves them to and whatever else they
   decline.
6. One more waiver never makes a member due more in any month, and never changes what another is due.
7. A `yearly` waiver that's entered twice is never taken twice.
8. Once the listed arrears and recoveries are settled, each member has had exactly what was due.
9. A month's payment is never set against part of that month.
10. A difference is only blamed on an appointment or an amendment whose correction moved that member's
    pay that way. So an amendment that was recorded in time and never corrected is never named, and nor
    is a correction that was withdrawn before payroll is taken to have acted on it.
11. Whatever a cause says about an appointment or an amendment is true of the record after every
    correction.
12. Where the corrections can be counted without giving a post a second holder, they are.
13. If a month was paid by the record as first entered, settling part of its difference never leaves
    the rest without a cause.
14. No two ids in an accepted file differ only in case or outer spaces.
15. Two rows of a schedule that differ only in their dates never run on from one day to the next.

## Other rules
These are the ones that neither SPEC.md nor README.md gives.

### Posts
- Of a member's two posts that pay the same, they draw the earlier in the scheme's order.
- A post with no allowance takes no capped place. A schedule doesn't say whether its holder meets its
  rule about party groups, so a spell's `is_eligible` is only false if its status is `not_eligible`.
- A holder who doesn't meet a post's rule about party groups draws nothing for it, but the post isn't
  vacant until their appointment ends. A group's size is the number of members recorded in it that day.
- A vacancy runs from one recorded holder to the next, even outside the period, and no amendment
  interrupts it. With no earlier holder it begins with the period, and with no later one it ends with
  the period or `known_until`.
- Once a vacancy has proved long, its deputy is promoted from the first day that they covered. They
  draw the vacant post's allowance at that post's position in the order, and have to meet its rule about
  party groups. Their own post doesn't become vacant.
- The record may give a post two holders, or a member two groups, until the last correction. While it
  does, a post's holders take places in the order in which they were entered.

### Money
- A day is worth a twelfth of the yearly allowance, divided by the days in that month.
- What a month earned and what's due for it are each rounded to a penny, with a half going up, and
  what was waived is the difference. So twelve months may differ from the yearly allowance, or from a
  yearly waiver, by a few pence.
- A waiver covers whichever post the member draws, and that post keeps its capped place. A full waiver
  covers any rise, and a `yearly` one is a fixed amount.
- What a member would have had without an amendment that they decline takes in its cap and order, and
  which of their posts would have paid best.
- Differences are by month. A member's arrears in one month and recovery in another are both listed.
- A member who earned nothing and was paid nothing is left out of the printed statement.

### Causes
- Where several corrections to one appointment count as one, its cause gives the dates that ended up
  different. A single correction gives those that it stated. An appointment that was added and then
  redated "was recorded late, from" its final first day.
- An id that's canceled and added again is one appointment. If it's now for another member or role, it
  "was recorded late".
- Where payroll followed a mistaken correction, its undoing reads "hasn't ended" or "was canceled".
- A post that's shared on any day, even one outside the period, makes a correction wait, and makes a
  version the less likely of two that fit. A member who is in two party groups does neither.

### What's accepted and refused
- A name has to be spelled as it's listed, and two listed names can't differ only in case. A `redate`,
  a `cancel` or a `declines` that misspells an id, even by its case, is refused as naming no such id.
- An amendment that changes nothing, such as an `uplift` of 0 or empty `allowances`, is accepted.
- A `redate` of an amendment is refused with any `to`, even `null`. A mistake in an amendment is refused
  even if that amendment is later canceled.
- A waiver's `declines` or `yearly` of `null` counts as left out, and a waiver with both is refused. A
  repeated full waiver or `declines` is accepted, but a repeated `yearly` is refused even if it's 0.
- A statement refuses a month in which more was recovered than paid. A schedule and `rates` don't look
  at the payments.
- An allowance, a waiver or a month's payments to one member can't exceed 100 billion, which keeps
  totals in range. An allowance past the limit is refused after any amendment, in any version of the
  record, even outside the period or if a later correction brings it back.
- Putting amendments right one at a time, or leaving out those that a member declines, can give a mix
  that no version of the record has. If that would take an allowance past the limit, it's counted at the
  limit. That can only affect which correction is named, and what a member who declines gives up.
