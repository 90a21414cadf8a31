# Council allowances after reshuffles

A library that corrects councilors' responsibility allowances after backdated appointments, with a
small command that drives it. From the scheme, the posts held, corrected dates and past payments, it
works out each member's payable post day by day. Then it lists arrears and recoveries, each with the
appointment that caused it, which may be someone else's.

## The command

    stet build                                  # writes tmp/main
    tmp/main statement examples/council.json    # arrears and recoveries, and each member's totals
    tmp/main schedule examples/council.json     # each member's posts, and when each was payable

In the example, the Leader turns out to have resigned, and a party group to have lost a member:

    Member     Month     Arrears  Recovery  Cause
    Ann Price  2026-06            2,000.00  A1: Ann Price as Leader ended 2026-05-31
    Bo Singh   2026-06  1,000.00            A1: Ann Price as Leader ended 2026-05-31
    Cy Okafor  2026-05              600.00  G2: Ed Novak in group Green ended 2026-04-30
    …

A file of `-` is standard input. It exits with 1 for a mistake in the entries, 2 for a wrong command
line or a file that can't be read, and 3 if the output was lost.

## The entries

[examples/council.json](examples/council.json) is a whole file to start from. Fields marked ? may be
left out. `from` and `to` both include their day, and no `to` means that it hasn't ended.

| Field | What it holds |
|-|-|
| `scheme` | `cap` on paid posts; `long_vacancy_days`, the shortest vacancy that promotes a deputy; `groups`?, the party groups' names; and `posts`, in the order in which they take the capped places |
| a post | `name`; the yearly `allowance`; `deputy`?, the post whose holder covers it; and `reserved_for`?, a `group` with a `min_size`? |
| `period` | `from` and `to`, the days to work out; and `known_until`?, a later day to which open vacancies are known to have lasted |
| `members` | their names |
| `appointments` | as first recorded: `id`, `member`, `role`, `from` and `to`?. The role is `{"post": NAME}` or `{"group": NAME}` |
| `corrections`? | in the order learned. `"change": "redate"` takes an `id` and a new `from`, `to` or both, where `"to": null` takes the end away. `"add"` takes an appointment's fields, and `"cancel"` an `id` |
| `waivers`? | `member`, `from`, `to`?, and `yearly`?, the amount a year that's given up if it isn't all of it |
| `payments`? | `member`, the `month` that it was for, and `amount`, which is negative for a recovery |

Once a statement is settled, add its lines to `payments`, and they won't be listed again. One file
has one set of rates, so use a file for each period between changes to the scheme.
[NOTES.md](NOTES.md) has the finer rules, and any open questions.

## Which corrections are blamed

A correction may itself be corrected. A member's month is put down to what has changed since the
version of the record that its payment followed, and a cause gives only final dates.

**Payments don't say which version they followed.** So the library takes the latest version that fits
what the member was paid for that month, or that comes closest if none fits. If a mistaken correction
happens to give that very amount, payroll is taken to have followed it, and its undoing may be named.
This never affects what's owed. If no appointment is corrected more than once, the part of a payment
that fits no version may also be put down to an earlier correction.

## The library

Build a `Council` (src/council.stet), or read one with `council.from_json`. `statement.reconcile`
returns each member's account, and `schedule.spells` their posts as runs of days. Both are pure, and
fail with a `Problem` (src/problems.stet) if the entries are misspelled or contradict each other.

```stet
import ./council
import ./statement

pub fn print_balances(json: Str) {
  for account in statement.reconcile(council.from_json(json)) {
    Console.print("{account.member}: {account.arrears() - account.recoveries()}")
  }
}
```

## What's proved, and what's tested

Proved, for every call that returns:
- On no day is a member paid for two posts, and paid posts never outnumber the scheme's cap.
- Of a day's eligible posts, only each member's best-paid competes for a place. It goes unpaid only
  if earlier posts fill every place. Finding those posts, in the scheme's order, is only tested.
- A member who waived their whole allowance for a month is listed with no arrears for that month.
- Given a month's paid posts, what's due is less than a penny from the exact worth of what wasn't
  waived, even under partial waivers. That the statement uses the corrected posts is only tested.
- A month's differences add up to exactly what's due less what was paid, and all go the same way.
- Given what was due before and after each correction, none is blamed for more than it moved that
  member's pay, or in the other direction.
- A cause that names a correction is true of the record after every correction: its member, role and
  dates are the final ones, or the appointment that it calls canceled is gone. Its printed wording is
  only tested.
- Given what each version made due, the one that's picked is the latest that comes closest to what was
  paid. Choosing the appointment to name from there, and so never blaming a withdrawn correction, is
  only tested.

Only tested: promoting deputies, party groups, applying corrections, adding up payments and totals,
refusing bad entries, reading JSON and the printed reports. The schedule, the money and the causes are
compared with a plain day-by-day model on generated councils. Arithmetic is checked at run time where
it isn't proved to fit. A four-year term with 120 members, 60 posts and 100 corrections takes about a
second, or about eight if every one of those is corrected again.
