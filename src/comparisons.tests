// Checks the library on generated councils, against the plain model and against the rules that must
// always hold.
import random
import time { Date, YearMonth }
import ./council { Appointment, Council, Payment, Waiver }
import ./generators {
  as_payments, draw_amended, draw_amendment, draw_council, draw_declining, draw_declining_all,
  draw_payments, draw_quarter, draw_reshuffle, draw_second_thoughts, members, period_days,
  quarter_end, quarter_start,
}
import ./model {
  Line, Pence, Story, date, day_of, dues, entry_for, followed_version, lines_by_payment, named_by,
  paid_posts, range_of, scheme_on,
}
import ./money { Amount, Money }
import ./places { Status }
import ./rates
import ./report
import ./schedule
import ./statement { Account }

type Seat = Int where 0 <= it <= 3
type MonthOfPeriod = Int where 1 <= it <= 3

// ---- The schedule and the rates ----

// Who the schedule pays for what on this day, and how much a year.
fn paid_by(spells: [schedule.Spell], day: Int) -> List<(Text, Text, Amount)> {
  spells
    .filter(spell => spell.place.status == :paid and spell.from <= date(day) <= spell.to)
    .map(
      spell => (spell.place.holding.member, spell.place.holding.post, spell.place.holding.allowance)
    )
    .sorted()
}

// The same by the model.
fn paid_by_model(sample: Council, record: [Appointment], day: Int) -> List<(Text, Text, Amount)> {
  paid_posts(sample, record, day)
    .map((member, post) => (member, post.name, post.allowance))
    .sorted()
}

test "the schedule pays the same posts as the model, on every day" (seed: u64) {
  (sample, truth) = draw_council(seed)
  spells = schedule.spells(sample)
  for day in 0..period_days {
    expect paid_by(spells, day) == paid_by_model(sample, truth, day)
  }
}

test "an amended schedule pays the same posts and allowances as the model" (seed: u64) {
  story = draw_amended(seed)
  spells = schedule.spells(story.sample)
  finally = story.amended_by(story.latest().amendments)
  for day in quarter_start..=quarter_end {
    expect paid_by(spells, day) == paid_by_model(finally, story.latest().appointments, day)
  }
}

test "the printed schedule calls the same posts payable as the model, on every day" (seed: u64) {
  (sample, truth) = draw_council(seed)
  printed = report.schedule_text(schedule.spells(sample))
  rows = printed.lines().filter(row => row.ends_with("  payable")).map(row => row.words().list())
  for day in 0..period_days {
    today = "{date(day)}"
    actual = rows.filter(row => row[1] <= today <= row[2]).map(row => "{row[0]} {row[3]}")
    expected = paid_posts(sample, truth, day).map((member, post) => "{member} {post.name}")
    expect actual.sorted() == expected.sorted()
  }
}

test "no printed row runs on into one that differs only in its dates" (seed: u64) {
  printed = report.schedule_text(schedule.spells(draw_amended(seed).sample))
  rows = printed.lines()[1..].map(row => row.words().list())
  for row in rows {
    next_day = "{date(day_of(Date.parse(row[2]) else panic("it's a date")) + 1)}"
    expect not rows.any(
      other => other[0] == row[0] and other[1] == next_day and other[3..] == row[3..]
    )
  }
}

test "the rates are the model's, in the longest runs" (seed: u64) {
  story = draw_amended(seed)
  finally = story.amended_by(story.latest().amendments)
  days = range_of(quarter_start, quarter_end + 1)
  expected = days.chunks_by(day => scheme_on(finally, day)).map(run => rates.Run {
    from: date(run[0]),
    to: date(run[run.size - 1]),
    scheme: scheme_on(finally, run[0]),
  })

  expect rates.runs(story.sample) == expected
}

// ---- A statement's amounts ----

// The payments that would settle every difference.
fn settlement(accounts: [Account]) -> List<Payment> {
  accounts.flat_map(
    account => account.months.flat_map(entry => entry.differences.map(difference => Payment {
      member: account.member,
      month: entry.month,
      amount: difference.amount,
    }))
  )
}

test "settling a statement leaves each member with what the model says is due" (
  seed: u64,
  mispaid: List<(Seat, MonthOfPeriod, u16)>,
) {
  (drawn, truth) = draw_quarter(seed)
  var sample = drawn
  sample.payments = as_payments(dues(sample, sample.appointments))
  for (seat, month, pence) in mispaid {
    sample.payments.retain(each => each.member != members[seat] or each.month.month != month)
    sample.payments.push(Payment {
      member: members[seat],
      month: YearMonth { year: 2028, month },
      amount: Money.units(pence),
    })
  }

  sample.payments.extend(settlement(statement.reconcile(sample)))
  var had = Pence(), expected = dues(sample, truth)
  for each in sample.payments {
    had.get_or_insert((each.member, each.month), 0) += each.amount.units
  }

  had.retain((_, pence) => pence != 0)
  expected.retain((_, pence) => pence != 0)
  expect had == expected
  expect settlement(statement.reconcile(sample)).is_empty()
}

fn pence_in(figure: Str) -> Int {
  if figure.is_blank() { return 0 }
  figure.trim().replace(",", "").replace(".", "").to_int() else panic("it's a figure")
}

// What the table of differences lists for each member and month, read by where its columns are.
fn printed_differences(rows: [Str]) -> Pence {
  var listed = Pence()
  for row in rows[1..] {
    month_at = rows[0].cut_text("Month").0.size
    arrears_end = rows[0].cut_text("Arrears").0.size + "Arrears".size
    cause_at = rows[0].cut_text("Cause").0.size
    month = YearMonth.parse(row[month_at..month_at + 7]) else panic("it's a month")
    arrears = pence_in(row[month_at + 7..arrears_end])
    recovery = pence_in(row[arrears_end..cause_at])
    expect min(arrears, recovery) == 0 and max(arrears, recovery) > 0
    listed.get_or_insert((row[..month_at].trim(), month), 0) += arrears - recovery
  }

  listed
}

test "the printed statement lists and totals what the model says is owed" (seed: u64) {
  (drawn, truth) = draw_quarter(seed)
  paid = dues(drawn, drawn.appointments)
  due = dues(drawn, truth)
  var owed = due
  for key, pence in paid { owed.get_or_insert(key, 0) -= pence }
  owed.retain((_, pence) => pence != 0)

  accounts = statement.reconcile(Council { ..drawn, payments: as_payments(paid) })
  printed = report.statement_text(accounts)
  (differences, totals) = printed.cut_text("\n\n")
  expect printed_differences(differences.lines()) == owed

  rows = (totals else panic("there are two tables")).lines().map(row => row.words().list())
  for member in members {
    had = paid.filter((key, _) => key.0 == member).values().sum()
    gaps = owed.filter((key, _) => key.0 == member).values()
    row = rows.first_where(each => each[0] == member) else {
      expect had == 0 and gaps.is_empty()
      continue
    }

    figures = row[1..].map(figure => pence_in(figure))
    expect figures[0] - figures[1] == had + gaps.sum()
    expect figures[2..]
      == [had, gaps.sum(gap => max(gap, 0)), gaps.sum(gap => max(-gap, 0)), gaps.sum()]
  }
}

test "one more amendment changes no earlier day, and brings nothing to a member who waived it all" (
  seed: u64,
) {
  set_time_limit(120s)
  var sample = draw_amended(seed).sample, rng = random.new(seed / 5)
  late = draw_amendment(edit rng, "T")
  sample.waivers.push(Waiver { member: "Ann", from: late.from })
  sample.payments = settlement(statement.reconcile(sample))
  before = schedule.spells(sample)
  sample.corrections.push(:amend(late))
  after = schedule.spells(sample)
  for day in quarter_start..day_of(late.from) { expect paid_by(after, day) == paid_by(before, day) }

  for line in settlement(statement.reconcile(sample)) {
    expect line.member != "Ann" and line.month >= late.from.year_month()
  }
}

test "declining never adds to a member's due, and changes nothing for the others" (
  seed: u64,
  seat: Seat,
) {
  set_time_limit(120s)
  var story = draw_declining(seed)
  draw_payments(edit story, seed, story.due_by_version())
  var accepting = copy story.sample
  accepting.waivers.retain(each => each.member != members[seat] or each.declines is none)
  before = statement.reconcile(accepting)
  for at, account in statement.reconcile(story.sample) {
    if at != seat { expect account == before[at] }
    expect account.months.size == before[at].months.size
    for i, entry in account.months {
      expect entry.pay.earned == before[at].months[i].pay.earned
      expect entry.pay.due() <= before[at].months[i].pay.due()
    }
  }
}

test "no one waiver makes a member due more, in any month" (seed: u64) {
  sample = draw_declining_all(seed)
  with_all = statement.reconcile(sample)
  for at in 0..sample.waivers.size {
    var fewer = copy sample
    fewer.waivers.remove(at)
    for seat, account in statement.reconcile(fewer) {
      for i, entry in account.months {
        expect with_all[seat].months[i].pay.due() <= entry.pay.due()
      }
    }
  }
}

// ---- A statement's causes ----

fn lines_of(accounts: [Account], member: Str, month: YearMonth) -> List<Line> {
  account = accounts.first_where(each => each.member == member) else panic("each member has one")
  entry = account.months.first_where(each => each.month == month) else return []
  entry.differences.map(difference => Line {
    pence: difference.amount.units,
    cause: if difference.cause is :payment(_) { none } else { difference.cause },
  })
}

fn expect_lines_of_the_model(take drawn: Story, seed: u64) {
  var story = drawn
  due_by_version = story.due_by_version()
  draw_payments(edit story, seed, due_by_version)
  accounts = statement.reconcile(story.sample)
  expected = lines_by_payment(story, due_by_version)
  for at, payment in story.sample.payments {
    expect lines_of(accounts, payment.member, payment.month) == expected[at]
  }
}

test "when corrections are corrected, each line is the one that the model gives" (seed: u64) {
  set_time_limit(120s)
  expect_lines_of_the_model(draw_second_thoughts(seed), seed)
}

test "when the scheme is amended, each line is the one that the model gives" (seed: u64) {
  set_time_limit(120s)
  expect_lines_of_the_model(draw_amended(seed), seed)
}

test "when members decline amendments, each line is the one that the model gives" (seed: u64) {
  set_time_limit(120s)
  expect_lines_of_the_model(draw_declining(seed), seed)
}

fn expect_only_corrections_are_blamed(seed: u64) {
  var sample = draw_quarter(seed).0
  sample.payments = as_payments(dues(sample, sample.appointments))
  for account in statement.reconcile(sample) {
    for difference in account.months.flat_map(entry => entry.differences) {
      :correction(cause) = difference.cause else panic("a payment was blamed")
      expect cause.correction == sample.corrections[cause.number - 1]
      expect cause.appointment.id == named_by(cause.correction)
    }
  }
}

test "if payroll followed the first record, every difference names a corrected appointment" (
  seed: u64,
) {
  expect_only_corrections_are_blamed(seed)
}

test "only corrections are blamed if the first record has a member in one group twice" {
  expect_only_corrections_are_blamed(3073)
}

test "only corrections are blamed if the first record has more holders of one post than places" {
  expect_only_corrections_are_blamed(3858603631346972817)
}

fn expect_nothing_blamed_that_payroll_had(seed: u64) {
  var story = draw_second_thoughts(seed)
  due_by_version = story.due_by_version()
  draw_payments(edit story, seed, due_by_version)
  accounts = statement.reconcile(story.sample)
  for Payment { member, month, amount } in story.sample.payments {
    recorded = due_by_version.map(due => due.get((member, month)) else 0)
    if not recorded.has(amount.units) { continue }
    version = story.versions[followed_version(story, amount.units, recorded)]
    for line in lines_of(accounts, member, month) {
      some(:correction(cause)) = line.cause else panic("a payment that fits was blamed")
      id = cause.appointment.id
      expect entry_for(version.appointments, id) != entry_for(story.latest().appointments, id)
    }
  }
}

test "no appointment is blamed that stands as it did when payroll last agreed with the record" (
  seed: u64,
) {
  set_time_limit(120s)
  expect_nothing_blamed_that_payroll_had(seed)
}

test "nothing that payroll had is blamed if a later version fits too, but has a shared post" {
  expect_nothing_blamed_that_payroll_had(7141067967459596878)
}

test "a month that was paid by the first record and partly settled has a cause for the rest" (
  seed: u64,
) {
  story = draw_second_thoughts(seed)
  var sample = story.sample, rng = random.new(seed)
  sample.payments = as_payments(dues(sample, sample.appointments))
  for line in settlement(statement.reconcile(sample)) {
    part = Money.units(line.amount.units * rng.below(11) / 10)
    sample.payments.push(Payment { ..line, amount: part })
  }

  for account in statement.reconcile(sample) {
    for difference in account.months.flat_map(entry => entry.differences) {
      expect difference.cause is :correction(_)
    }
  }
}

test "handovers are put down to each member's own appointment, in whatever order they're entered" (
  seed: u64,
) {
  for account in statement.reconcile(draw_reshuffle(seed)) {
    for difference in account.months.flat_map(entry => entry.differences) {
      :correction(cause) = difference.cause else panic("a payment was blamed")
      expect cause.appointment.member == account.member
    }
  }
}

// ---- The generators reach the cases that those tests are for ----

test "the generated councils reach every status, and promote deputies" {
  places = range_of(0, 30)
    .flat_map(seed => schedule.spells(draw_council(u64(seed)).0))
    .map(spell => spell.place)
  expect Status.all.all(status => places.any(place => place.status == status))
  expect places.any(place => place.holding.is_acting and place.status == :paid)
}

test "the generated amendments are named, both as amended and as canceled" {
  var seen = Set<Bool>()
  for seed in 0..20 {
    var story = draw_amended(u64(seed))
    draw_payments(edit story, u64(seed), story.due_by_version())
    for entry in statement.reconcile(story.sample).flat_map(account => account.months) {
      for difference in entry.differences {
        if difference.cause is :amendment(amended) { seen.add(amended.is_canceled) }
      }
    }
  }

  expect seen.size == 2
}

test "the generated members who decline often give something up" {
  giving_up = range_of(0, 20).count(seed => {
    sample = draw_declining(u64(seed)).sample
    accepting = Council { ..sample, waivers: sample.waivers.filter(each => each.declines is none) }
    statement.reconcile(sample) != statement.reconcile(accepting)
  })

  expect giving_up >= 8
}
