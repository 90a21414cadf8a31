# Notes

## Open questions
- Is the first line of the handover term, in case 6 of the ticket, meant to be arrears? The ticket says
  "arrears of 709.68", and also that the statement is exactly as it was. M0 was paid 1,000.00 for a month
  in which their post ended on the 9th, so it's a recovery, as it was before.

## Rules that must always hold
1. No member draws two responsibility allowances for the same day, and the one that they draw is
   their best-paid by that day's scheme.
2. Paid posts never outnumber that day's cap.
3. A freed place goes to the next eligible post in that day's order.
4. Money that a member formally waived never comes back as arrears, even through an amendment.
5. A deputy is paid for a post only while it stands vacant, and only if the vacancy is long.
6. Once the listed arrears and recoveries are settled, each member has had exactly what was due.
7. A difference is only blamed on an appointment or an amendment whose correction moved that member's
   pay that way. So an amendment that was recorded in time and never corrected is never named.
8. Whatever a cause says about an appointment or an amendment is true of the record after every
   correction.
9. A correction that was withdrawn before payroll acted on it is never blamed. README.md says how the
   version that payroll acted on is told.
10. A month's payment is never set against part of that month.
11. Where the corrections can be counted without giving a post a second holder, they are.
12. If a month was paid by the record as first entered, settling part of its difference never leaves
    the rest without a cause.
13. An amendment never changes what anyone earns for a day before its `from`.
14. A rise that a member declined never comes back as arrears, whichever post a correction moves
    them to, and whatever else they decline.
15. One member's declining never changes what another is due.
16. One more waiver never makes a member due more, in any month.
17. No two ids in an accepted file differ only in case or outer spaces.
18. A `yearly` waiver that's entered twice is never taken twice.
19. Two rows of a schedule that differ only in their dates never run on from one day to the next.

## Other rules
- Only responsibility allowances are covered, and not the basic allowance.
- A member whose best-paid post misses the cap draws nothing, and doesn't fall back to a lesser post.
- A waived allowance doesn't free a capped place. The post keeps it.
- Once a vacancy has proved long, its deputy is promoted from the first day that they covered.
- A post may be reserved for a party group, and may need that group to have a minimum size. A holder
  who doesn't qualify draws nothing for it, but the post isn't vacant until their appointment ends.
- A day is worth a twelfth of the yearly allowance, divided by the days in that month.
- Of a member's two posts that pay the same, they draw the earlier in the scheme's order.
- A post with no allowance takes no capped place. A schedule doesn't say whether its holder meets its
  rule about party groups, so a spell's `is_eligible` is only false if its status is `not_eligible`.
- A deputy who is promoted draws the vacant post's allowance at that post's place in the order, and
  has to meet its rule about party groups. Their own post doesn't become vacant.
- A vacancy runs from one recorded holder to the next, even outside the period. With no earlier
  holder it begins with the period, and with no later one it ends with the period or `known_until`.
- A group's size is the number of members recorded in it that day, so enter all of them.
- An amendment doesn't interrupt a vacancy, even if it takes the post's allowance to or from 0.
- An amendment that changes nothing, such as an `uplift` of 0 or empty `allowances`, is accepted.
- A waiver covers whichever post the member draws. Partial waivers that overlap add up. A full waiver
  covers any rise, and a `yearly` one stays its fixed amount.
- On each day, a member is due the least that they'd have had with none, some or all of the amendments
  that they decline that day left out. That takes in their caps and orders, and which of the member's
  posts would have paid best. A `yearly` waiver comes off what's left.
- A `declines` follows its id through every version of the record, and gives up nothing while the
  amendment is canceled or hasn't begun. It's refused if it also has a `yearly`, or if no amendment
  anywhere in the file has exactly that id.
- A repeated full waiver or `declines` is accepted. A repeated `yearly` is refused even if it's 0.
- A waiver's `declines` or `yearly` of `null` counts as left out, so one with neither is a full waiver.
- What a month earned and what's due for it are each rounded to a penny, with a half going up, and
  what was waived is the difference. So twelve months may differ from the yearly allowance, or from a
  yearly waiver, by a few pence.
- Differences are by month. A member's arrears in one month and recovery in another are both listed.
- An appointment's or an amendment's corrections count as one, which takes it from the version that
  the payment followed to how it finally stands. If that makes no difference to the month, it isn't
  named.
- A cause gives only final dates. Several corrections give those that ended up different, and a single
  one gives those that it stated. An appointment that was added and then redated "was recorded late,
  from" its final first day.
- Where payroll followed a mistaken correction, its undoing is named ("hasn't ended", "was canceled").
- An id that's canceled and added again is one appointment. If it's now for another member or role, it
  "was recorded late".
- A post that's shared on any day, even one outside the period, makes a correction wait, and makes a
  version the less likely of two that fit. A member who is in two party groups does neither.
- A difference that no correction explains, such as a missed payment or one that ignored a waiver, is
  listed as "not paid as recorded", with the appointments that were payable that month.
- A member who earned nothing and was paid nothing is left out of the printed statement.
- After every correction, a post may have one holder at a time, and a member one group. The record may
  clash before that, and then a post's holders take places in the order in which they were entered.
- A name has to be spelled as it's listed, and two listed names can't differ only in case. A `redate`,
  a `cancel` or a `declines` that misspells an id, even by its case, is refused as naming no such id.
- An appointment and an amendment can't share an id anywhere in the file.
- A `redate` of an amendment is refused with any `to`, even `null`. A mistake in an amendment is refused
  even if that amendment is later canceled.
- A statement refuses a payment for a month outside the period, and a month in which more was
  recovered than paid. A schedule and `rates` don't look at the payments.
- An allowance, a waiver or a month's payments to one member can't exceed 100 billion, which keeps
  totals in range. An allowance past the limit is refused after any amendment, in any version of the
  record, even outside the period or if a later correction brings it back.
- Putting amendments right one at a time, or leaving out those that a member declines, can give a mix
  that no version of the record has. If that would take an allowance past the limit, it's counted at the
  limit. That can only affect which correction is named, and what a member who declines gives up.
