# Notes

## Open questions
SPEC.md is a short brief. These are the answers that the program gives today.

1. **Does a member whose best-paid post misses the cap fall back to a lesser post?** No: they draw
   "only their best-paid post", so they draw nothing. This can only arise if the scheme lists a
   lower-paid post ahead of a better-paid one, and then a promotion can cost a member their pay.
2. **Does a waived allowance free a capped place?** No. The post keeps its place.
3. **From when is a deputy promoted?** From the first day that they covered, once the vacancy has
   proved long, and not only from the day when it became long.
4. **What does a party group change?** A post may be reserved for a group, and may need that group
   to have a minimum size. A holder who doesn't qualify draws nothing for it, but the post isn't
   vacant until their appointment ends.
5. **What is a day worth?** A twelfth of the yearly allowance, divided by the days in that month, so
   that whole months match a monthly payroll. Some schemes divide by the days in the year.
6. **Is the basic allowance covered?** No, only responsibility allowances.

## Rules that must always hold
1. No member draws two responsibility allowances for the same day, and the one that they draw is
   their best-paid.
2. Paid posts never outnumber the cap.
3. A freed place goes to the next eligible post in the scheme's order.
4. Money that a member formally waived never comes back as arrears.
5. A deputy is paid for a post only while it stands vacant, and only if the vacancy is long.
6. Once the listed arrears and recoveries are settled, each member has had exactly what was due.
7. A difference is only blamed on an appointment whose correction moved that member's pay that way.
