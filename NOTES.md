# Notes

## Open questions
None.

## Rules that must always hold
1. No member draws two responsibility allowances for the same day, and the one that they draw is
   their best-paid.
2. Paid posts never outnumber the cap.
3. A freed place goes to the next eligible post in the scheme's order.
4. Money that a member formally waived never comes back as arrears.
5. A deputy is paid for a post only while it stands vacant, and only if the vacancy is long.
6. Once the listed arrears and recoveries are settled, each member has had exactly what was due.
7. A difference is only blamed on an appointment whose correction moved that member's pay that way.
8. Whatever a cause says about an appointment is true of the record after every correction.
9. A correction that was withdrawn before payroll acted on it is never blamed. README.md says how the
   version that payroll acted on is told.
10. A month's payment is never set against part of that month.
11. Where the corrections can be counted without giving a post a second holder, they are.
12. If a month was paid by the record as first entered, settling part of its difference never leaves
    the rest without a cause.

## Other rules
- Only responsibility allowances are covered, and not the basic allowance.
- A member whose best-paid post misses the cap draws nothing, and doesn't fall back to a lesser post.
- A waived allowance doesn't free a capped place. The post keeps it.
- Once a vacancy has proved long, its deputy is promoted from the first day that they covered.
- A post may be reserved for a party group, and may need that group to have a minimum size. A holder
  who doesn't qualify draws nothing for it, but the post isn't vacant until their appointment ends.
- A day is worth a twelfth of the yearly allowance, divided by the days in that month.
- Of a member's two posts that pay the same, they draw the earlier in the scheme's order.
- A post with no allowance takes no capped place.
- A deputy who is promoted draws the vacant post's allowance at that post's place in the order, and
  has to meet its rule about party groups. Their own post doesn't become vacant.
- A vacancy runs from one recorded holder to the next, even outside the period. With no earlier
  holder it begins with the period, and with no later one it ends with the period or `known_until`.
- A group's size is the number of members recorded in it that day, so enter all of them.
- A waiver covers whichever post the member draws. Partial waivers that overlap add up.
- What a month earned and what's due for it are each rounded to a penny, with a half going up, and
  what was waived is the difference. So twelve months may differ from the yearly allowance, or from a
  yearly waiver, by a few pence.
- Differences are by month. A member's arrears in one month and recovery in another are both listed.
- An appointment's corrections count as one, which takes it from the version that the payment followed
  to how it finally stands. If that makes no difference to the month, the appointment isn't named.
- A cause gives only final dates. Several corrections give those that ended up different, and a single
  one gives those that it stated. An appointment that was added and then redated "was recorded late,
  from" its final first day.
- Where payroll followed a mistaken correction, its undoing is named ("hasn't ended", "was canceled").
- An id that's canceled and added again is one appointment. If it's now for another member or role, it
  "was recorded late".
- A post that's shared on any day, even one outside the period, makes a correction wait, and makes a
  version the less likely of two that fit. A member who is in two party groups does neither.
- A difference that no correction explains, such as a missed payment or one that ignored a waiver, is
  listed as "not paid as recorded", with the appointments that were payable that month.
- A member who earned nothing and was paid nothing is left out of the printed statement.
- After every correction, a post may have one holder at a time, and a member one group. The record may
  clash before that, and then a post's holders take places in the order in which they were entered.
- A name has to be spelled as it's listed, and two listed names can't differ only in case. Nor can
  two appointments' ids, in any version of the record.
- A statement refuses a payment for a month outside the period, and a month in which more was
  recovered than paid. A schedule doesn't look at the payments.
- An allowance, a waiver or a month's payments to one member can't exceed 100 billion, which keeps
  totals in range.
