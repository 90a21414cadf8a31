# Council allowances after reshuffles

A library that corrects councilors' responsibility allowances after backdated appointments, with a
small command that drives it. From the scheme, the posts held, corrected dates and past payments, it
works out each member's payable post day by day. Then it lists arrears and recoveries, each with the
appointment that caused it, which may be someone else's, or the amendment to the scheme that did.

## The command

    stet build                                  # writes tmp/main
    tmp/main statement examples/council.json    # arrears and recoveries, and each member's totals
    tmp/main schedule examples/council.json     # each member's posts, and when each was payable
    tmp/main rates examples/council.json        # the cap and each post's allowance, for payroll

In the example, the Leader turns out to have resigned, and a party group to have lost a member:

    Member     Month     Arrears  Recovery  Cause
    Ann Price  2026-06            2,000.00  A1: Ann Price as Leader ended 2026-05-31
    Bo Singh   2026-06  1,000.00            A1: Ann Price as Leader ended 2026-05-31
    Cy Okafor  2026-05              600.00  G2: Ed Novak in group Green ended 2026-04-30
    …

A file of `-` is standard input. It exits with 1 for a mistake in the entries, 2 for a wrong command
line or a file that can't be read, and 3 if the output was lost.

## The entries

[examples/council.json](examples/council.json) is a whole file to start from. Fields marked ? may be
left out. `from` and `to` both include their day, and no `to` means that it hasn't ended.

| Field | What it holds |
|-|-|
| `scheme` | `cap` on paid posts; `long_vacancy_days`, the shortest vacancy that promotes a deputy; `groups`?, the party groups' names; and `posts`, in the order in which they take the capped places |
| a post | `name`; the yearly `allowance`; `deputy`?, the post whose holder covers it; and `reserved_for`?, a `group` with a `min_size`? |
| `period` | `from` and `to`, the days to work out; and `known_until`?, a later day to which open vacancies are known to have lasted |
| `members` | their names |
| `appointments` | as first recorded: `id`, `member`, `role`, `from` and `to`?. The role is `{"post": NAME}` or `{"group": NAME}` |
| `amendments`? | those recorded in time: `id`, `from`, and at least one of the four changes below |
| `corrections`? | in the order learned. `"change": "redate"` takes an `id` and a new `from`, `to` or both, where `"to": null` takes the end away. `"add"` takes an appointment's fields, `"amend"` an amendment's, and `"cancel"` an `id` |
| `waivers`? | `member`, `from` and `to`?. It gives up everything, unless it has either `yearly`?, an amount a year, or `declines`?, an amendment's id |
| `payments`? | `member`, the `month` that it was for, and `amount`, which is negative for a recovery |

`yearly` waivers that overlap add up. But every command refuses two with the same member, `from`, `to`
and amount, so if both are really meant, enter their sum.

Once a statement is settled, add its lines to `payments`, and they won't be listed again.

Payments are for whole months, so a statement's period has to begin on a month's first day and end on
a month's last. Any other is refused, with the dates of the whole months that cover it. A schedule and
`rates` take any period, and appointments, amendments, waivers and `known_until` take any day.

[NOTES.md](NOTES.md) has the finer rules, and any open questions.

## Amending the scheme

One file can cover a whole term. An amendment changes the scheme from its `from`, which may be inside
a month or outside the period. This correction is a pay award that's backdated to April:

    {"change": "amend", "id": "S1", "from": "2026-04-01", "uplift": 5}

| Field | What it changes |
|-|-|
| `uplift` | every post's allowance, by a percentage from -100 to 100 with at most two decimals. Each is rounded to a penny, with a half going up |
| `allowances` | the named posts' yearly amounts, as in `{"Leader": 27000}`. These override the same amendment's uplift. A post is created or abolished by moving its allowance from or to 0 |
| `cap` | the cap |
| `order` | the order in which posts take the capped places. It has every post's name once |

**Deputies, group rules and `long_vacancy_days` can't be amended.**

A day's scheme is the original, with each amendment that has begun applied in order of `from`. So
uplifts compound, and a late one carries through later uplifts, but not through amounts set later. Of
two from the same day, the one whose id was first entered goes first, even if it has since been entered
again. `redate` moves an amendment's `from`, and `cancel` withdraws it. To fix its figures, cancel it
and enter its id again. An id can't serve both an appointment and an amendment. **Spell it exactly:**
every command refuses two ids anywhere in the file that differ only in case or outer spaces, even if one
was canceled first. That goes for appointments too.

A schedule starts a new row where an allowance changes. `rates` shows the scheme after every
correction. It lists every post, in order, for each longest run of the period's days with the same cap,
order and allowances.

## Declining a rise

This waiver declines that award, whichever post Bo Singh turns out to have held:

    {"member": "Bo Singh", "from": "2026-04-01", "declines": "S1"}

On each day that it covers, the member is due what they'd have been due if the amendment had never been
made, and the rest counts as waived. That includes a capped place that the amendment gave them. The
schedule, the rates and everyone else's pay stay as they are. **Declining never makes a member due more
than they earned,** so declining a cut brings nothing back.

A member who declines several on one day is due the least that they'd have had with none, some or all
of them left out. So declining a cut as well as a rise doesn't bring the rise back.

**A member can decline at most ten different amendments on one day.** Every command refuses more. That
counts any day, in the period or not, and amendments that are canceled or haven't begun.

Other amendments still count, so a later uplift builds on the member's old rate. A `yearly` waiver comes
off what's left, and a month is still rounded once. The waiver follows its id if the amendment is
redated or entered again, and gives up nothing while that stands canceled or hasn't begun. The id has to
be that of an amendment somewhere in the file, spelled exactly.

## Which corrections are blamed

A correction may itself be corrected. A member's month is put down to what has changed since the
version of the record that its payment followed, and a cause gives only final dates.

**Payments don't say which version they followed, so that's a guess.** It never affects what's owed.
The library starts from the version that fits what the member was paid for that month, or that comes
closest. Of several, it takes the latest in which no post has two holders, or the latest of all if each
has such a post. If starting from the record as first entered leaves less of the month unexplained, it
starts there instead, so what's left of a part-settled difference keeps its cause.

Each member's payment is matched by itself. If a mistaken correction happens to give that amount, or
the closest to it, payroll is taken to have followed it, and its undoing may be named, even if other
members' payments show otherwise. That's likeliest for someone who was outside the cap and was paid
nothing. Give the example just three corrections, which end A4 on 2026-05-31, add a successor and
cancel them, and Ed Novak's arrears name that cancellation, and not A4.

Corrections count in the order entered, each appointment's as one, in the place of its last. But they
wait while the appointment, as it finally stands, would share its post with another holder on any day.
So a reshuffle can be entered from the minutes, new holders first. Each time, the earliest that needn't
wait counts next. Where a change of pay takes two appointments, the later in this order is named.

If every one must wait, as when two ids are canceled and added again with their posts swapped, the
earliest counts anyway. That post then has two holders for a while, who both take capped places, and
so it may be named for a loss that a later correction really caused.

An amendment's corrections count in the same way, but never wait. Their cause reads "S1: the scheme was
amended from 2026-04-01" or "S1: the amendment was canceled". One that was recorded in time and never
corrected is never named, so if payroll missed it, that's "not paid as recorded".

## The library

Build a `Council` (src/council.stet), or read one with `council.from_json`. `statement.reconcile`
returns each member's account, `schedule.spells` their posts as runs of days, and `rates.runs` the
scheme as runs of days. All are pure, and fail with a `Problem` (src/problems.stet) if the entries are
misspelled or contradict each other. A difference's `Cause` is `:correction` for an appointment,
`:amendment` for an amendment, or `:payment`.

The project isn't a package that `stet add` can take, so another project takes in a copy. With this
one in a folder named `allowances`, run these from the folder that holds it. For a project that you
already have, leave out the first line and use its name in place of `payroll`.

```sh
stet new payroll tool empty
mkdir -p payroll/src/allowances/proofs
cp allowances/src/*.stet payroll/src/allowances/
cp allowances/src/proofs/*.stet payroll/src/allowances/proofs/
rm payroll/src/allowances/main.stet
```

Then import its modules by path. Put this in payroll/src/main.stet:

```stet
import io
import ./allowances/council
import ./allowances/statement

fn main() {
  for account in statement.reconcile(council.from_json(io.read_stdin())) {
    Console.print("{account.member}: {account.arrears() - account.recoveries()}")
  }
}
```

These build it and run it on the example. Its first line is `Ann Price: -2000.00`.

```sh
cd payroll
stet build
tmp/main < ../allowances/examples/council.json
```

## What's proved, and what's tested

The proofs cover every answer that `rates.runs`, `schedule.spells` and `statement.reconcile` return for
a `Council`. They don't show that valid entries get an answer, and they stop short of reading JSON and
printing. Below, a *version* of the record is how it stood at first or after any one correction, and the
*final record* is the last version. "The rules" are the `spec fn`s, which are kept apart from the code.
Read `final_record`, `scheme_by`, `places_on`, `least_by` and `due_by` first.

Proved of the scheme:
- The rates give each day the scheme that the rules give it by the final record. A schedule and a
  statement use that same scheme.
- The rates' runs of days cover the period in order, and no two in a row have the same scheme.
- Each amendment that has begun applies once, in order of `from`.
- Entering, redating or canceling an amendment changes nobody's posts or allowances on a day before its
  `from`. For a redating, that's the earlier of its two dates.

Proved of a schedule:
- Each day shows the posts that the rules give it by the final record, and no others. That includes the
  rules about party groups.
- Its runs of days are the longest. No run is followed the next day by another with the same member,
  post, acting or not, appointment, allowance and status.
- On no day is a member paid for two posts, and paid posts never outnumber that day's cap.
- Only each member's best-paid eligible post competes for a place, and the places go to those posts in
  that day's order. One goes unpaid only if earlier posts fill every place.
- A deputy acts in a post exactly while it's vacant, if that vacancy is known to last at least
  `long_vacancy_days`. A day outside the period only counts if a holder is recorded beyond it, or if
  `known_until` reaches it.

Proved of a statement's amounts:
- What a month earned, and what's due after waivers, come from the schedule's days, each to the nearest
  penny. What was waived is the difference. What was paid is the sum of the member's payments for it.
- Once the lines are settled, each member has had exactly what was due for each month of the period.
- No month with earnings or pay is left out or repeated. A member's lines for a month are all arrears or
  all recoveries, and an account's `arrears` and `recoveries` are the totals of its lines.
- Waived money never comes back as arrears. They never take a member past what's due, and a correction
  only brings them if it raised the pay that wasn't waived. A month that's wholly waived has none.
- On each day, a member keeps the least that they'd have had with none, some or all of the amendments
  that they decline left out. Their other waivers come off that.
- So a member who declines an amendment all month is never due more than if it had never been made,
  whichever posts they hold and whatever else they decline. **That only covers the ids that they
  decline.** They're still due a rise that's entered again under another id, or that a later amendment's
  `allowances` include.
- One more waiver never makes a member due more, in any month.
- No change to one member's waivers alters what another is due.

Proved of a statement's causes (src/statement_rules.stet and src/counting.stet). What's said here of an
appointment holds for an amendment too. The *starting version* is the one that a payment is guessed to
have followed, as described above, so **none of this shows what payroll really did.**
- Appointments are put right one at a time from the starting version, in the order described above. A
  line only names a correction whose step moved the member's due that way, and at least that far.
- A month's lines are in that order, and name an appointment only once.
- No appointment shares its post as it's put right, if any order can avoid that.
- Only an appointment's last correction is named, and never if the appointment finally stands as it
  did in the starting version.
- If a member was paid just what some version made due, each line names a later correction, and none
  blames the payments. A version in which a post has two holders only counts here if no other kind fits.
- If a member has had what the first version made due, and then any part of the difference, no line
  blames the payments.
- A line that blames the payments lists the member's appointments that were payable that month.
- A cause that names a correction is true of the final record: its member, role and dates are the final
  ones, or the appointment that it calls canceled is gone.

Proved never to get an answer:
- From any of the three: an allowance past 100 billion in any version, two ids that differ only in case
  or outer spaces (as `unicode.name_key` compares them), a waiver that declines an id that's no
  amendment's, a repeated `yearly` waiver, or a member who declines more than ten amendments on one day.
- From a schedule or a statement: a final record in which a post has two holders at once, or a member
  two groups.
- From a statement: a period with part of a month, a waiver or a payment for an unlisted member, or a
  payment for a month outside the period.

Only tested:
- That valid entries are accepted.
- The other refusals, such as for a misspelled post or a correction to an unknown id, and every
  refusal's wording and dates.
- Reading JSON, the exit codes, and the printed reports, with their totals and their causes' wording.
- The order of a schedule's runs of days, and that runs which differ are printed differently.
- Which of its true dates a cause gives, whether it reads as added or redated, and what it gives
  besides the id for a canceled appointment or amendment.
- That a named correction gets its whole share, and how much is put down to a payment that fits no
  version.

The rates, the schedule, the money, the causes and the printed amounts are also compared with a plain
day-by-day model on generated councils. Arithmetic and indexes are checked at run time where they aren't
proved to fit.

## How long a statement takes

These are for a four-year term with 120 members and 60 posts. The time grows faster than the corrections
do.

| The term | Seconds |
|-|-|
| 100 corrections and a backdated uplift each year, even if ten members each decline some of those | under 1 |
| The same with 100 amendments, or with the corrections all entered twice | under 1 |
| 100 amendments, and ten members who each decline some of four | about 2 |
| 400 corrections, with many to the same appointments | 2 to 3 |
| Every post changes hands every year, and each new holder is added with their end | under 1 |
| The same, but each is added with no end and ended later, which is 480 corrections | about 2 |
| Those handovers with deputies and group rules, or all on one day | 2 to 3 |
| Those in another order each year, or with ten members who each decline some of four awards | about 4 |
| Those with payroll only a month behind, and four late awards | under 1 |
| Those with a deputy for every post, and payments that fit no version | about 9 |
| Those with a post that has two holders until the last correction | about 15 |

Each amendment that a member declines on a day doubles the work of finding what they're due. **At the
limit of ten,** declined for the whole of a term with 100 corrections, it takes about half a second for
one member, four seconds for ten, and 45 for all 120. One such member takes the term of handovers to
about six.
