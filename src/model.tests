// Checks the library against a slow, plain reading of the rules, on generated councils. The model
// counts in whole days and pence, and calls none of the library's functions.
import random
import time { Date, YearMonth }
import ./council { Appointment, Cancellation, Correction, Council, GroupRule, NewDates, Payment }
import ./council { Period, Post, Role, Scheme, Waiver }
import ./money { Amount, Money }
import ./places { Status }
import ./schedule
import ./statement { Account }

// Day 0 is 21 January 2028. The period is days 0 to 49, so it has a leap February and two part
// months.
const period_days = 50
const members: List<Text> = ["Ann", "Bo", "Cy", "Di"]
const groups: List<Text> = ["Red", "Blue"]

fn date(day: Int) -> Date {
  Date { year: 2028, month: 1, day: 21 }.plus_days(day) else panic("it's near 2028")
}

fn pick<T: Copy + Owned>(edit rng: random.Rng, choices: [T]) -> T {
  choices[rng.below(choices.size)]
}

fn pounds(edit rng: random.Rng) -> Amount {
  choices: List<Amount> = [0, 1_000, 1_000, 2_345.67, 9_000]
  pick(edit rng, choices)
}

fn draw_scheme(edit rng: random.Rng) -> Scheme {
  var posts = List<Post>()
  for index in 0..5 {
    var post = Post { name: "P{index}", allowance: pounds(edit rng) }
    if rng.below(2) == 0 { post.deputy = "P{(index + 1 + rng.below(4)) % 5}" }
    if rng.below(3) == 0 {
      post.reserved_for = GroupRule { group: pick(edit rng, groups), min_size: rng.below(4) }
    }

    posts.push(post)
  }

  Scheme { cap: rng.below(5), long_vacancy_days: rng.below(20), posts, groups }
}

// One appointment after another, with gaps, from before the period until after it.
fn draw_succession(
  edit rng: random.Rng,
  edit record: List<Appointment>,
  people: [Text],
  roles: [Role],
) {
  var from = rng.below(40) - 30
  while from < period_days + 10 and rng.below(8) > 0 {
    to = from + rng.below(40)
    is_open = rng.below(5) == 0
    record.push(Appointment {
      id: "A{record.size}",
      member: pick(edit rng, people),
      role: pick(edit rng, roles),
      from: date(from),
      to: if is_open { none } else { date(to) },
    })

    if is_open { return }
    from = to + 1 + rng.below(2) * rng.below(25)
  }
}

// Returns a council whose record has mistakes and the corrections to them, and the true
// appointments.
fn draw_council(seed: u64) -> (Council, List<Appointment>) {
  var rng = random.new(seed), truth = List<Appointment>()
  scheme = draw_scheme(edit rng)
  for post in scheme.posts {
    draw_succession(edit rng, edit truth, members, [:post(post.name)])
  }

  for member in members {
    draw_succession(edit rng, edit truth, [member], [:group("Red"), :group("Blue")])
  }

  known_until: Date? = if rng.below(2) == 0 { none } else { date(40 + rng.below(30)) }
  period = Period { from: date(0), to: date(period_days - 1), known_until }
  var sample = Council { scheme, period, members, appointments: [] }
  for actual in truth {
    mistaken = Appointment { ..actual, from: date(rng.below(60) - 10), to: none }
    match rng.below(12) {
      0 => sample.corrections.push(:add(actual))
      1 => {
        sample.appointments.push(mistaken)
        sample.corrections.push(:redate(NewDates {
          id: actual.id,
          from: actual.from,
          to: some(actual.to),
        }))
      }
      2 => {
        sample.appointments.extend([actual, Appointment { ..mistaken, id: "X{actual.id}" }])
        sample.corrections.push(:cancel(Cancellation { id: "X{actual.id}" }))
      }
      else => sample.appointments.push(actual)
    }
  }

  rng.shuffle(edit sample.corrections)
  for _ in 0..rng.below(4) {
    from = rng.below(60) - 20
    sample.waivers.push(Waiver {
      member: pick(edit rng, members),
      from: date(from),
      to: if rng.below(2) == 0 { none } else { date(from + rng.below(40)) },
      yearly: if rng.below(2) == 0 { none } else { pounds(edit rng) },
    })
  }

  (sample, truth)
}

fn holders(record: [Appointment], role: Role, day: Int) -> List<Text> {
  today = date(day)
  record
    .filter(each => each.role == role and each.from <= today and (each.to else today) >= today)
    .map(each => each.member)
}

// Walks out from a vacant day to the holders on either side.
fn vacancy_length(sample: Council, record: [Appointment], post: Str, day: Int) -> Int {
  is_held = range_of(-40, 80).map(each => not holders(record, :post(post), each).is_empty())
  first = if is_held[..day + 40].find_last_where(held => held) is some(at) { at - 39 } else { 0 }
  if is_held[day + 40..].find_where(held => held) is some(ahead) { return day + ahead - first }

  known = time.days_between(date(0), sample.period.known_until else date(0))
  max(known, period_days - 1) - first + 1
}

fn range_of(from: Int, end: Int) -> List<Int> { List.filled_by(end - from, i => from + i) }

// The post that each member is paid for on this day.
fn paid_posts(sample: Council, record: [Appointment], day: Int) -> Map<Text, Post> {
  var best = Map<Text, Post>(), queue = List<(Text, Post)>()
  for post in sample.scheme.posts {
    var people = holders(record, :post(post.name), day)
    if people.is_empty() and post.deputy is some(deputy) {
      if vacancy_length(sample, record, post.name, day) >= sample.scheme.long_vacancy_days {
        people = holders(record, :post(deputy), day)
      }
    }

    if post.reserved_for is some(rule) {
      group = Set.of(holders(record, :group(rule.group), day))
      people.retain(person => group.has(person) and group.size >= rule.min_size)
    }

    for person in people {
      queue.push((person, post))
      if post.allowance > (best.get(person)?.allowance else 0) { best[person] = post }
    }
  }

  var paid = Map<Text, Post>()
  for (person, post) in queue {
    if best.get(person) == post and paid.size < sample.scheme.cap { paid[person] = post }
  }

  paid
}

// What each member is due for each month, in pence.
fn dues(sample: Council, record: [Appointment]) -> Map<(Text, YearMonth), Int> {
  var earned = Map<(Text, YearMonth), Int>(), waived = Map<(Text, YearMonth), Int>()
  for day in 0..period_days {
    today = date(day)
    for member, post in paid_posts(sample, record, day) {
      given_up = sample.waivers
        .filter(
          each => each.member == member and each.from <= today and (each.to else today) >= today
        )
        .sum(each => (each.yearly else post.allowance).units)
      earned.get_or_insert((member, today.year_month()), 0) += post.allowance.units
      waived.get_or_insert((member, today.year_month()), 0) += min(given_up, post.allowance.units)
    }
  }

  var due = Map<(Text, YearMonth), Int>()
  for key, total in earned {
    parts = 12 * if key.1.month == 2 { 29 } else { 31 }
    due[key] = (total + parts / 2) / parts - ((waived.get(key) else 0) + parts / 2) / parts
  }

  due
}

fn as_payments(pence: Map<(Text, YearMonth), Int>) -> List<Payment> {
  pence.map((key, units) => Payment { member: key.0, month: key.1, amount: Money.units(units) })
}

// The payments that would settle every difference.
fn settlement(accounts: [Account]) -> List<Payment> {
  accounts.flat_map(
    account => account.months.flat_map(entry => entry.differences.map(difference => Payment {
      member: account.member,
      month: entry.month,
      amount: difference.amount,
    }))
  )
}

test "the schedule pays the same posts as the model, on every day" (seed: u64) {
  (sample, truth) = draw_council(seed)
  spells = schedule.spells(sample)
  for day in 0..period_days {
    actual = spells
      .filter(spell => spell.place.status == :paid and spell.from <= date(day) <= spell.to)
      .map(spell => (spell.place.holding.member, spell.place.holding.post))
    expected = paid_posts(sample, truth, day).map((member, post) => (member, post.name))
    expect actual.sorted() == expected.sorted()
  }
}

test "settling a statement leaves each member with what the model says is due" (
  seed: u64,
  mispaid: List<(Seat, MonthOfPeriod, u16)>,
) {
  (drawn, truth) = draw_council(seed)
  var sample = drawn
  sample.payments = as_payments(dues(sample, sample.appointments))
  for (seat, month, pence) in mispaid {
    sample.payments.retain(each => each.member != members[seat] or each.month.month != month)
    sample.payments.push(Payment {
      member: members[seat],
      month: YearMonth { year: 2028, month },
      amount: Money.units(pence),
    })
  }

  sample.payments.extend(settlement(statement.reconcile(sample)))
  var had = Map<(Text, YearMonth), Int>(), expected = dues(sample, truth)
  for each in sample.payments {
    had.get_or_insert((each.member, each.month), 0) += each.amount.units
  }

  had.retain((_, pence) => pence != 0)
  expected.retain((_, pence) => pence != 0)
  expect had == expected
  expect settlement(statement.reconcile(sample)).is_empty()
}

fn expect_only_corrections_are_blamed(seed: u64) {
  var sample = draw_council(seed).0
  sample.payments = as_payments(dues(sample, sample.appointments))
  for account in statement.reconcile(sample) {
    for difference in account.months.flat_map(entry => entry.differences) {
      :correction(cause) = difference.cause else panic("a payment was blamed")
      expect cause.correction == sample.corrections[cause.number - 1]
      expect cause.appointment.id == match cause.correction {
        :add(added) => added.id
        :redate(dates) => dates.id
        :cancel(canceled) => canceled.id
      }
    }
  }
}

test "if payroll followed the first record, every difference names a corrected appointment" (
  seed: u64,
) {
  expect_only_corrections_are_blamed(seed)
}

test "that holds if the first record has a member in one group twice" {
  expect_only_corrections_are_blamed(3073)
}

test "that holds if the first record has more holders of one post than there are places" {
  expect_only_corrections_are_blamed(3858603631346972817)
}

test "the generated councils reach every status, and promote deputies" {
  places = range_of(0, 30)
    .flat_map(seed => schedule.spells(draw_council(u64(seed)).0))
    .map(spell => spell.place)
  expect Status.all.all(status => places.any(place => place.status == status))
  expect places.any(place => place.holding.is_acting and place.status == :paid)
}

type Seat = Int where 0 <= it <= 3
type MonthOfPeriod = Int where 1 <= it <= 3
