# Council allowances after reshuffles

A committee clerk often learns of a resignation, a change of party group or a pay award after the
allowances have been paid. This program works out who was underpaid or overpaid as a result, and why.
It's a library, with a small command that drives it.

You give it the council's scheme, the posts that members held, your corrections and the past payments.
It works out which post each member should have been paid for on each day. A member draws only their
best-paid post, a deputy is promoted in a long vacancy, and the number of paid posts is capped, so one
member's resignation can change several others' pay. The program then lists each member's arrears and
recoveries by month, with the correction that caused each. It covers responsibility allowances, and not
the basic allowance.

## Getting a statement

All the entries go in one JSON file. In [examples/council.json](examples/council.json), April to June
have been paid, and the clerk has since entered two corrections. The Leader resigned at the end of May,
and the Green group lost a member at the end of April.

Run these commands in this folder. The first builds the program, and the second prints the statement.

```sh
stet build
tmp/main statement examples/council.json
```

```text
Member     Month     Arrears  Recovery  Cause
Ann Price  2026-06            2,000.00  A1: Ann Price as Leader ended 2026-05-31
Bo Singh   2026-06  1,000.00            A1: Ann Price as Leader ended 2026-05-31
Cy Okafor  2026-05              600.00  G2: Ed Novak in group Green ended 2026-04-30
Cy Okafor  2026-06              600.00  G2: Ed Novak in group Green ended 2026-04-30
Ed Novak   2026-05    300.00            G2: Ed Novak in group Green ended 2026-04-30
Ed Novak   2026-06    300.00            A1: Ann Price as Leader ended 2026-05-31
Flo Reid   2026-06    100.00            G2: Ed Novak in group Green ended 2026-04-30

Member       Earned  Waived      Paid   Arrears  Recoveries        Net
Ann Price  4,000.00    0.00  6,000.00      0.00    2,000.00  -2,000.00
Bo Singh   4,000.00    0.00  3,000.00  1,000.00        0.00   1,000.00
Cy Okafor    600.00    0.00  1,800.00      0.00    1,200.00  -1,200.00
Di Evans   1,500.00    0.00  1,500.00      0.00        0.00       0.00
Ed Novak     600.00    0.00      0.00    600.00        0.00     600.00
Flo Reid     200.00  100.00      0.00    100.00        0.00     100.00
```

Arrears are what the council owes a member, and a recovery is what a member owes the council. A cause
may be someone else's appointment. Here Bo Singh covered for the Leader in June, which freed a place
under the cap for Ed Novak. A difference that no correction explains, such as a missed payment, reads
"not paid as recorded", with the appointments that were payable that month. If there were none, it reads
"paid when no post was payable".

Two other commands read the same file. `schedule` lists each member's posts and says when each was
payable, with a new row wherever an allowance changes. `rates` gives payroll the cap and every post's
allowance, in order, for each run of days on which those stay the same.

```sh
tmp/main schedule examples/council.json
tmp/main rates examples/council.json
```

If the file's name is `-`, a command reads standard input. It exits with 1 for a mistake in the entries,
with 2 for a wrong command line or a file that can't be read, and with 3 if its output was lost.

## Settling a statement

Once you've paid the arrears and made the recoveries, add each line to the file's `payments`. Give the
month that the line was for, whenever the money changed hands, and make a recovery negative. Leave the
corrections where they are. These payments settle the statement above.

```json
{"member": "Ann Price", "month": "2026-06", "amount": -2000.00},
{"member": "Bo Singh", "month": "2026-06", "amount": 1000.00},
{"member": "Cy Okafor", "month": "2026-05", "amount": -600.00},
{"member": "Cy Okafor", "month": "2026-06", "amount": -600.00},
{"member": "Ed Novak", "month": "2026-05", "amount": 300.00},
{"member": "Ed Novak", "month": "2026-06", "amount": 300.00},
{"member": "Flo Reid", "month": "2026-06", "amount": 100.00}
```

[examples/settled.json](examples/settled.json) is the example with those added, and nothing is left to
list.

```sh
tmp/main statement examples/settled.json
```

```text
No arrears or recoveries.

Member       Earned  Waived      Paid  Arrears  Recoveries   Net
Ann Price  4,000.00    0.00  4,000.00     0.00        0.00  0.00
Bo Singh   4,000.00    0.00  4,000.00     0.00        0.00  0.00
Cy Okafor    600.00    0.00    600.00     0.00        0.00  0.00
Di Evans   1,500.00    0.00  1,500.00     0.00        0.00  0.00
Ed Novak     600.00    0.00    600.00     0.00        0.00  0.00
Flo Reid     200.00  100.00    100.00     0.00        0.00  0.00
```

## Writing your own file

Start from a copy of the example. In this table, a field that's marked ? may be left out. `from` and `to`
both include their day, and an entry with no `to` hasn't ended.

| Field | What it holds |
|-|-|
| `scheme` | It has the `cap` on paid posts, and the `posts` in the order in which they take the capped places. `long_vacancy_days` is the shortest vacancy that promotes a deputy, and `groups`? names the party groups. |
| a post | It has a `name` and a yearly `allowance`. Its `deputy`? is the post whose holder covers it. If it's `reserved_for`? a `group`, its holder has to be in that group, which may need a `min_size`?. |
| `period` | The days from `from` to `to` are worked out. `known_until`? is a later day to which open vacancies are known to have lasted. |
| `members` | This lists their names. |
| `appointments` | These are as you first recorded them, each with an `id`, `member`, `role`, `from` and `to`?. The role is `{"post": NAME}` or `{"group": NAME}`. Enter all of a group's members, since they decide its size. |
| `amendments`? | These are the changes to the scheme that you recorded in time. They're described below. |
| `corrections`? | These are in the order in which you learned of them. `"change": "redate"` takes an `id` and a new `from`, `to` or both, and `"to": null` takes the end away. `"add"` takes an appointment's fields, `"amend"` takes an amendment's, and `"cancel"` takes an `id`. |
| `waivers`? | Each has a `member`, `from` and `to`?. It gives up everything, unless it has a `yearly`? amount or `declines`? an amendment. |
| `payments`? | Each has a `member`, the `month` that it was for, and an `amount`. |

Payments are for whole months, so a statement's period has to begin on a month's first day and end on a
month's last. Any other is refused, with the dates of the whole months that cover it. `schedule` and
`rates` take any period, and every other date may be any day.

`yearly` waivers that overlap add up. Two with the same member, dates and amount are refused, so if both
are really meant, enter their sum.

Spell each id exactly. Two ids that differ only in case or outer spaces are refused, even if one was
canceled first. An id can't serve both an appointment and an amendment anywhere in the file.

[NOTES.md](NOTES.md) has the finer rules.

### Amending the scheme

One file can cover a whole term. An amendment changes the scheme from its `from`, which may be inside a
month or outside the period. This correction is a pay award that's backdated to April.

```json
{"change": "amend", "id": "S1", "from": "2026-04-01", "uplift": 5}
```

An amendment has at least one of these four fields. Deputies, group rules and `long_vacancy_days` can't
be amended.

| Field | What it does |
|-|-|
| `uplift` | It changes every allowance by a percentage from -100 to 100, with at most two decimals. Each is rounded to a penny, with a half going up. |
| `allowances` | It sets the named posts' yearly amounts, as in `{"Leader": 27000}`, and overrides the same amendment's uplift. To create or abolish a post, move its allowance from or to 0. |
| `cap` | It sets the cap. |
| `order` | It sets the order in which posts take the capped places, and has to name every post once. |

Amendments apply in order of `from`. So uplifts compound, and a late one carries through later uplifts,
but not through amounts that are set later. Of two from the same day, the one whose id was first entered
goes first, even if it has since been entered again. `redate` moves an amendment's `from`, and `cancel`
withdraws it. To fix its figures, cancel it and enter its id again.

### Declining a rise

This waiver declines that award, whichever post Bo Singh turns out to have held.

```json
{"member": "Bo Singh", "from": "2026-04-01", "declines": "S1"}
```

On each day that it covers, he's due what he'd have been due if the amendment had never been made, and
the rest counts as waived. That includes a capped place that the amendment gave him. The schedule, the
rates and everyone else's pay stay as they are. Other amendments still count, so a later uplift builds on
his old rate, and any `yearly` waiver comes off what's left.

Declining never makes a member due more than they earned, so declining a cut brings nothing back. A
member who declines several amendments on one day is due the least that they'd have had with none, some
or all of them left out. They may decline at most ten on any day. That counts days outside the period,
and amendments that are canceled or haven't begun.

The waiver follows its id if the amendment is redated or entered again, and gives up nothing while that
is canceled or hasn't begun. It covers only that id. So the member is due the rise again if it's entered
under another id, or if a later amendment's `allowances` include it.

## Limits to know about

- A post that's created by amending its allowance from 0 was vacant before that, so its deputy is paid
  for even a short gap before its first holder. To avoid this, record a holder for the day before it's
  created.
- A member whose best-paid post misses the cap doesn't fall back to a lesser one. So a deputy draws
  nothing if they cover a better-paid post that misses the cap. Nor does a member whose lesser post is
  raised past their own and misses it, even if they decline that rise.
- A vacancy that the period's start cuts short may not count as long. If no earlier holder is recorded,
  its days before the period aren't counted.
- Canceling an id and entering it again leaves a version of the record between the two, which payroll may
  be guessed to have followed. A line may then name that id, though it ended up as it began.
- A payment doesn't say which line it settles. If you settle just one of a member's lines for a month,
  the total that's left is right, but the money may come off another line.

## What's proved, and what's only tested

A proof covers every possible council, and a test covers only those that it tries. `stet prove` checks the
proofs, and `stet test --scripts` runs the tests. The proofs are about the answers that the library
returns. They don't show that valid entries get an answer, and they stop short of reading JSON and
printing.

A *version* of the record is how it stood at first or after any one correction, and the *final record* is
the last version. "The rules" are written out apart from the code, as `spec fn`s. To check them, read
`final_record`, `scheme_by`, `places_on`, `least_by` and `due_by` first.

These are proved of the scheme:
- The rates give each day the scheme that the rules give it by the final record. A schedule and a
  statement use that same scheme.
- The rates' runs of days cover the period in order, and no two in a row have the same scheme.
- Each amendment that has begun applies once, in order of `from`.
- Entering, redating or canceling an amendment changes nobody's posts or allowances on a day before its
  `from`. For a redating, that's the earlier of its two dates.

These are proved of a schedule:
- Each day shows the posts that the rules give it by the final record, and no others. That includes the
  rules about party groups.
- On no day is a member paid for two posts, and paid posts never outnumber that day's cap.
- Only each member's best-paid eligible post competes for a place, and the places go to those posts in
  that day's order. One goes unpaid only if earlier posts fill every place.
- A deputy acts in a post exactly while it's vacant, if that vacancy is known to last at least
  `long_vacancy_days`. A day outside the period only counts if a holder is recorded beyond it, or if
  `known_until` reaches it.
- No run of days is followed the next day by another that differs only in its dates.

These are proved of a statement's amounts:
- What a month earned, and what's due after waivers, come from the schedule's days, each to the nearest
  penny. What was waived is the difference, and what was paid is the sum of the month's payments.
- Once the lines are settled, each member has had exactly what was due for each month of the period.
- No month with earnings or pay is left out or repeated. A member's lines for a month are all arrears or
  all recoveries, and an account's `arrears` and `recoveries` are the totals of its lines.
- Waived money never comes back as arrears. Arrears never take a member past what's due, and a correction
  only brings them if it raised the pay that wasn't waived. A month that's wholly waived has none.
- On each day, a member keeps the least that they'd have had with none, some or all of the amendments
  that they decline left out. Their other waivers come off that.
- A member who declines an amendment all month is never due more than if that one had never been made,
  whichever posts they hold and whatever else they decline.
- One more waiver never makes a member due more, and no change to one member's waivers alters what
  another is due.

The next ones are proved of a statement's causes, and hold for amendments as well as appointments. The
*starting version* is the one that a payment is guessed to have followed, so **none of them shows what
payroll really did.** "Which corrections are blamed", below, describes that guess and the order.
- A cause that names a correction is true of the final record. Its member, role and dates are the final
  ones, or the appointment that it calls canceled is gone.
- Appointments are put right one at a time from the starting version. A line only names a correction
  whose step moved the member's due that way, and at least that far.
- A month's lines are in the order of those steps, and name an appointment only once.
- No appointment shares its post with another holder as it's put right, if any order can avoid that.
- Only an appointment's last correction is named, and never if the appointment finally stands as it did
  in the starting version.
- If a member was paid just what some version made due, each line names a later correction, and none
  blames the payments. A version with a shared post only counts here if no other kind fits.
- If a member has had what the first version made due, and then any part of the difference, no line
  blames the payments.
- A line that blames the payments lists the member's appointments that were payable that month.

These mistakes are proved never to get an answer:
- Nothing is answered if an allowance passes 100 billion in any version, or if two ids differ only in
  case or outer spaces, as `unicode.name_key` compares them. Nor is it if a waiver declines an id that's
  no amendment's, a `yearly` waiver is repeated, or a member declines more than ten amendments on one day.
- There's no schedule or statement if the final record has a shared post, or a member in two groups at
  once.
- There's no statement if the period has part of a month, a waiver or a payment is for an unlisted
  member, or a payment is for a month outside the period.

The rest is only tested:
- Tests show that valid entries are accepted, and that other mistakes, such as a misspelled post or a
  correction to an unknown id, are refused. They also check each refusal's wording and dates.
- They cover reading JSON, the exit codes and the printed reports, with their totals and wording.
- They check the order of a schedule's rows, and that runs of days which differ are printed differently.
- They check which of its true dates a cause gives, whether it reads as added or redated, and what it
  gives besides the id for a canceled appointment or amendment.
- They check that a named correction gets its whole share of a difference, and how much is put down to a
  payment that fits no version.

The tests also compare the rates, the schedule, the money, the causes and the printed amounts with a plain
day-by-day model, on generated councils. Arithmetic and indexes are checked at run time where they aren't
proved to fit.

## Calling the library

Build a `Council` (src/council.stet), or read one with `council.from_json`. `statement.reconcile`
returns each member's account, `schedule.spells` returns their posts as runs of days, and `rates.runs`
returns the scheme as runs of days. All three are pure, and fail with a `Problem` (src/problems.stet) if
the entries are misspelled or contradict each other. A difference's `Cause` is `:correction` for an
appointment, `:amendment` for an amendment, or `:payment`.

The project isn't a package that `stet add` can take, so another project takes in a copy. With this
one in a folder named `allowances`, run these from the folder that holds it. For a project that you
already have, leave out the first line and use its name in place of `payroll`.

```sh
stet new payroll tool empty
mkdir -p payroll/src/allowances/proofs
cp allowances/src/*.stet payroll/src/allowances/
cp allowances/src/proofs/*.stet payroll/src/allowances/proofs/
rm payroll/src/allowances/main.stet
```

Then import its modules by path. Put this in payroll/src/main.stet:

```stet
import io
import ./allowances/council
import ./allowances/statement

fn main() {
  for account in statement.reconcile(council.from_json(io.read_stdin())) {
    Console.print("{account.member}: {account.arrears() - account.recoveries()}")
  }
}
```

These build it and run it on the example. Its first line is `Ann Price: -2000.00`.

```sh
cd payroll
stet build
tmp/main < ../allowances/examples/council.json
```

## Which corrections are blamed

A month's difference is put down to what has changed since the version that its payment followed.
Payments don't say which that was, so it's a guess, which never affects what's owed. For each member and
month, the program takes the version whose due is closest to what was paid. Of several, it takes the
latest with no shared post, which is one that has two holders at once, or else the latest of all. It
starts from the first version instead if that leaves less unexplained. If a mistaken correction happens
to fit a payment, its undoing may be named, even if other members' payments show that payroll never
followed it.

From there, each id's corrections count as one, in the order in which their last was entered, and a cause
gives only final dates. Where a change of pay takes two ids, the later to count is named. An appointment
waits while it would share its post, as it finally stands, so a reshuffle can be entered from the minutes
with the new holders first. The earliest that needn't wait counts next, and an amendment never waits. If
every one must wait, the earliest counts anyway, and may be named for a loss that a later one really
caused.

An amendment's cause reads "S1: the scheme was amended from 2026-04-01" or "S1: the amendment was
canceled". If payroll missed one that was recorded in time, the line reads "not paid as recorded".

## How long a statement takes

A four-year term with 120 members, 60 posts and 100 corrections takes under a second. If every post
changes hands every year, which makes 480 corrections, it takes two to four seconds, and up to about 15
if a post is shared until the last correction or the payments fit no version. The time grows faster than
the number of corrections.

Each amendment that a member declines on a day doubles the work of finding what they're due. With ten
declined throughout that first term, it takes about half a second for one member, four seconds for ten,
and 45 seconds for all 120.

## Finding your way in the code

Each file in src/ begins by saying what it's for. Its longer proofs are in src/proofs/, and its tests are
beside it.

| To see | Read |
|-|-|
| the entries, and what's refused | council, checks, clashes, problems |
| the versions of the record | records, corrections |
| who is paid for what on a day | amendments, vacancies, holdings, places, days |
| what's due for a month | pay, declines, repricing, payments |
| the search for causes | statement, closest, counting, walks, explanations, causes |
| what makes that search fast | plans, shortcuts, reach, dues |
| the three reports | statement, statement_rules, schedule, rates, report, main |

src/model.tests is the plain model, and src/comparisons.tests checks the library against it. The model and
the `spec fn`s look like copies of the code on purpose. Keep them apart, so that one slip can't change
both.
