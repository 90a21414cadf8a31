// Checks the library against a slow, plain reading of the rules, on generated councils. The model
// counts in whole days and pence, and calls none of the library's functions.
import random
import time { Date, YearMonth }
import ./council { Appointment, Correction, Council, GroupRule, NewDates, Payment }
import ./council { Allowances, Amendment, Period, Post, Role, Scheme, Uplift, Waiver }
import ./money { Amount, Money }
import ./places { Status }
import ./rates
import ./report
import ./samples { canceled }
import ./schedule
import ./statement { Account, Amended, Cause, Corrected }

// Day 0 is 21 January 2028. A schedule's period is days 0 to 49, so it has a leap February and two
// part months. A statement's has the whole of those months.
const period_days = 50
const members: List<Text> = ["Ann", "Bo", "Cy", "Di"]
const groups: List<Text> = ["Red", "Blue"]

fn date(day: Int) -> Date {
  Date { year: 2028, month: 1, day: 21 }.plus_days(day) else panic("it's near 2028")
}

fn day_of(when: Date) -> Int { time.days_between(date(0), when) }

fn pick<T: Copy + Owned>(edit rng: random.Rng, choices: [T]) -> T {
  choices[rng.below(choices.size)]
}

fn pounds(edit rng: random.Rng) -> Amount {
  choices: List<Amount> = [0, 1_000, 1_000, 2_345.67, 9_000]
  pick(edit rng, choices)
}

fn draw_scheme(edit rng: random.Rng) -> Scheme {
  var posts = List<Post>()
  for index in 0..5 {
    var post = Post { name: "P{index}", allowance: pounds(edit rng) }
    if rng.below(2) == 0 { post.deputy = "P{(index + 1 + rng.below(4)) % 5}" }
    if rng.below(3) == 0 {
      post.reserved_for = GroupRule { group: pick(edit rng, groups), min_size: rng.below(4) }
    }

    posts.push(post)
  }

  Scheme { cap: rng.below(5), long_vacancy_days: rng.below(20), posts, groups }
}

// One appointment after another, with gaps, from before the period until after it.
fn draw_succession(
  edit rng: random.Rng,
  edit record: List<Appointment>,
  people: [Text],
  roles: [Role],
) {
  var from = rng.below(40) - 30
  while from < period_days + 10 and rng.below(8) > 0 {
    to = from + rng.below(40)
    is_open = rng.below(5) == 0
    record.push(Appointment {
      id: "A{record.size}",
      member: pick(edit rng, people),
      role: pick(edit rng, roles),
      from: date(from),
      to: if is_open { none } else { date(to) },
    })

    if is_open { return }
    from = to + 1 + rng.below(2) * rng.below(25)
  }
}

// Returns a council whose record has mistakes and the corrections to them, and the true
// appointments.
fn draw_council(seed: u64) -> (Council, List<Appointment>) {
  var rng = random.new(seed), truth = List<Appointment>()
  scheme = draw_scheme(edit rng)
  for post in scheme.posts {
    draw_succession(edit rng, edit truth, members, [:post(post.name)])
  }

  for member in members {
    draw_succession(edit rng, edit truth, [member], [:group("Red"), :group("Blue")])
  }

  known_until: Date? = if rng.below(2) == 0 { none } else { date(40 + rng.below(30)) }
  period = Period { from: date(0), to: date(period_days - 1), known_until }
  var sample = Council { scheme, period, members, appointments: [] }
  for actual in truth {
    mistaken = Appointment { ..actual, from: date(rng.below(60) - 10), to: none }
    match rng.below(12) {
      0 => sample.corrections.push(:add(actual))
      1 => {
        sample.appointments.push(mistaken)
        sample.corrections.push(:redate(NewDates {
          id: actual.id,
          from: actual.from,
          to: some(actual.to),
        }))
      }
      2 => {
        sample.appointments.extend([actual, Appointment { ..mistaken, id: "X{actual.id}" }])
        sample.corrections.push(canceled("X{actual.id}"))
      }
      else => sample.appointments.push(actual)
    }
  }

  rng.shuffle(edit sample.corrections)
  for _ in 0..rng.below(4) {
    from = rng.below(60) - 20
    waiver = Waiver {
      member: pick(edit rng, members),
      from: date(from),
      to: if rng.below(2) == 0 { none } else { date(from + rng.below(40)) },
      yearly: if rng.below(2) == 0 { none } else { pounds(edit rng) },
    }

    // A yearly waiver that's repeated is refused.
    if waiver.yearly is none or not sample.waivers.has(waiver) { sample.waivers.push(waiver) }
  }

  (sample, truth)
}

// The same for whole months, which a statement needs.
fn draw_quarter(seed: u64) -> (Council, List<Appointment>) {
  (drawn, truth) = draw_council(seed)
  (Council { ..drawn, period: Period { ..drawn.period, from: date(-20), to: date(70) } }, truth)
}

fn holders(record: [Appointment], role: Role, day: Int) -> List<Text> {
  today = date(day)
  record
    .filter(each => each.role == role and each.from <= today and (each.to else today) >= today)
    .map(each => each.member)
}

// Walks out from a vacant day to the holders on either side.
fn vacancy_length(sample: Council, record: [Appointment], post: Str, day: Int) -> Int {
  is_held = range_of(-40, 80).map(each => not holders(record, :post(post), each).is_empty())
  last_held = is_held[..day + 40].find_last_where(held => held)
  first = if last_held is some(at) { at - 39 } else { day_of(sample.period.from) }
  if is_held[day + 40..].find_where(held => held) is some(ahead) { return day + ahead - first }

  day_of(max(sample.period.to, sample.period.known_until else sample.period.to)) - first + 1
}

fn range_of(from: Int, end: Int) -> List<Int> { List.filled_by(end - from, i => from + i) }

fn amend(edit scheme: Scheme, amendment: Amendment) {
  for edit post in scheme.posts {
    if amendment.uplift is some(percent) {
      exact = post.allowance.units * 10_000 + post.allowance.units * percent.units
      post.allowance = Money.units(exact / 10_000 + if exact % 10_000 >= 5_000 { 1 } else { 0 })
    }

    if amendment.allowances is some(listed) {
      for (name, amount) in listed.by_post {
        if name == post.name { post.allowance = amount }
      }
    }
  }

  if amendment.cap is some(cap) { scheme.cap = cap }
  if amendment.order is some(order) {
    scheme.posts.sort_by(post => order.find(post.name) else panic("every post is in the order"))
  }
}

// Goes through the days up to this one, and applies the sample's amendments as they begin.
fn scheme_on(sample: Council, day: Int) -> Scheme {
  var scheme = sample.scheme
  starts = sample.amendments.map(amendment => day_of(amendment.from))
  for today in (starts.min() else day)..=day {
    for at, start in starts {
      if start == today { amend(edit scheme, sample.amendments[at]) }
    }
  }

  scheme
}

// The post that each member is paid for on this day.
fn paid_posts(sample: Council, record: [Appointment], day: Int) -> Map<Text, Post> {
  scheme = scheme_on(sample, day)
  var best = Map<Text, Post>(), queue = List<(Text, Post)>()
  for post in scheme.posts {
    var people = holders(record, :post(post.name), day)
    if people.is_empty() and post.deputy is some(deputy) {
      if vacancy_length(sample, record, post.name, day) >= sample.scheme.long_vacancy_days {
        people = holders(record, :post(deputy), day)
      }
    }

    if post.reserved_for is some(rule) {
      group = Set.of(holders(record, :group(rule.group), day))
      people.retain(person => group.has(person) and group.size >= rule.min_size)
    }

    for person in people {
      queue.push((person, post))
      if post.allowance > (best.get(person)?.allowance else 0) { best[person] = post }
    }
  }

  var paid = Map<Text, Post>()
  for (person, post) in queue {
    if best.get(person) == post and paid.size < scheme.cap { paid[person] = post }
  }

  paid
}

// What each member is due for each month, in pence.
fn dues(sample: Council, record: [Appointment]) -> Map<(Text, YearMonth), Int> {
  var earned = Map<(Text, YearMonth), Int>(), waived = Map<(Text, YearMonth), Int>()
  for today in sample.period.from.through(sample.period.to) {
    for member, post in paid_posts(sample, record, day_of(today)) {
      waivers = sample.waivers.filter(
        each => each.member == member and each.from <= today and (each.to else today) >= today
      )
      var given_up = waivers
        .filter(each => each.declines is none)
        .sum(each => (each.yearly else post.allowance).units)
      declined = Set.of(waivers.filter_map(each => each.declines)).keys()
      var least = post.allowance
      for choice in 1..1 << declined.size {  // a bit for each that's left out
        never_made = Council {
          ..sample,
          amendments: sample.amendments.filter(
            each => not (declined.find(each.id) is some(bit) and ((choice >> bit) & 1) == 1)
          ),
        }

        least =
          min(least, paid_posts(never_made, record, day_of(today)).get(member)?.allowance else 0)
      }

      given_up += post.allowance.units - least.units
      earned.get_or_insert((member, today.year_month()), 0) += post.allowance.units
      waived.get_or_insert((member, today.year_month()), 0) += min(given_up, post.allowance.units)
    }
  }

  var due = Map<(Text, YearMonth), Int>()
  for key, total in earned {
    parts = 12 * if key.1.month == 2 { 29 } else { 31 }
    due[key] = (total - (waived.get(key) else 0) + parts / 2) / parts
  }

  due
}

fn as_payments(pence: Map<(Text, YearMonth), Int>) -> List<Payment> {
  pence.map((key, units) => Payment { member: key.0, month: key.1, amount: Money.units(units) })
}

// The payments that would settle every difference.
fn settlement(accounts: [Account]) -> List<Payment> {
  accounts.flat_map(
    account => account.months.flat_map(entry => entry.differences.map(difference => Payment {
      member: account.member,
      month: entry.month,
      amount: difference.amount,
    }))
  )
}

test "the schedule pays the same posts as the model, on every day" (seed: u64) {
  (sample, truth) = draw_council(seed)
  spells = schedule.spells(sample)
  for day in 0..period_days {
    actual = spells
      .filter(spell => spell.place.status == :paid and spell.from <= date(day) <= spell.to)
      .map(spell => (spell.place.holding.member, spell.place.holding.post))
    expected = paid_posts(sample, truth, day).map((member, post) => (member, post.name))
    expect actual.sorted() == expected.sorted()
  }
}

test "the printed schedule calls the same posts payable as the model, on every day" (seed: u64) {
  (sample, truth) = draw_council(seed)
  printed = report.schedule_text(schedule.spells(sample))
  rows = printed.lines().filter(row => row.ends_with("  payable")).map(row => row.words().list())
  for day in 0..period_days {
    today = "{date(day)}"
    actual = rows.filter(row => row[1] <= today <= row[2]).map(row => "{row[0]} {row[3]}")
    expected = paid_posts(sample, truth, day).map((member, post) => "{member} {post.name}")
    expect actual.sorted() == expected.sorted()
  }
}

test "settling a statement leaves each member with what the model says is due" (
  seed: u64,
  mispaid: List<(Seat, MonthOfPeriod, u16)>,
) {
  (drawn, truth) = draw_quarter(seed)
  var sample = drawn
  sample.payments = as_payments(dues(sample, sample.appointments))
  for (seat, month, pence) in mispaid {
    sample.payments.retain(each => each.member != members[seat] or each.month.month != month)
    sample.payments.push(Payment {
      member: members[seat],
      month: YearMonth { year: 2028, month },
      amount: Money.units(pence),
    })
  }

  sample.payments.extend(settlement(statement.reconcile(sample)))
  var had = Map<(Text, YearMonth), Int>(), expected = dues(sample, truth)
  for each in sample.payments {
    had.get_or_insert((each.member, each.month), 0) += each.amount.units
  }

  had.retain((_, pence) => pence != 0)
  expected.retain((_, pence) => pence != 0)
  expect had == expected
  expect settlement(statement.reconcile(sample)).is_empty()
}

fn pence_in(figure: Str) -> Int {
  if figure.is_blank() { return 0 }
  figure.trim().replace(",", "").replace(".", "").to_int() else panic("it's a figure")
}

// What the table of differences lists for each member and month, read by where its columns are.
fn printed_differences(rows: [Str]) -> Map<(Text, YearMonth), Int> {
  var listed = Map<(Text, YearMonth), Int>()
  for row in rows[1..] {
    month_at = rows[0].cut_text("Month").0.size
    arrears_end = rows[0].cut_text("Arrears").0.size + "Arrears".size
    cause_at = rows[0].cut_text("Cause").0.size
    month = YearMonth.parse(row[month_at..month_at + 7]) else panic("it's a month")
    arrears = pence_in(row[month_at + 7..arrears_end])
    recovery = pence_in(row[arrears_end..cause_at])
    expect min(arrears, recovery) == 0 and max(arrears, recovery) > 0
    listed.get_or_insert((row[..month_at].trim(), month), 0) += arrears - recovery
  }

  listed
}

test "the printed statement lists and totals what the model says is owed" (seed: u64) {
  (drawn, truth) = draw_quarter(seed)
  paid = dues(drawn, drawn.appointments)
  due = dues(drawn, truth)
  var owed = due
  for key, pence in paid { owed.get_or_insert(key, 0) -= pence }
  owed.retain((_, pence) => pence != 0)

  accounts = statement.reconcile(Council { ..drawn, payments: as_payments(paid) })
  printed = report.statement_text(accounts)
  (differences, totals) = printed.cut_text("\n\n")
  expect printed_differences(differences.lines()) == owed

  rows = (totals else panic("there are two tables")).lines().map(row => row.words().list())
  for member in members {
    had = paid.filter((key, _) => key.0 == member).values().sum()
    gaps = owed.filter((key, _) => key.0 == member).values()
    row = rows.first_where(each => each[0] == member) else {
      expect had == 0 and gaps.is_empty()
      continue
    }

    figures = row[1..].map(figure => pence_in(figure))
    expect figures[0] - figures[1] == had + gaps.sum()
    expect figures[2..]
      == [had, gaps.sum(gap => max(gap, 0)), gaps.sum(gap => max(-gap, 0)), gaps.sum()]
  }
}

fn expect_only_corrections_are_blamed(seed: u64) {
  var sample = draw_quarter(seed).0
  sample.payments = as_payments(dues(sample, sample.appointments))
  for account in statement.reconcile(sample) {
    for difference in account.months.flat_map(entry => entry.differences) {
      :correction(cause) = difference.cause else panic("a payment was blamed")
      expect cause.correction == sample.corrections[cause.number - 1]
      expect cause.appointment.id == named_by(cause.correction)
    }
  }
}

test "if payroll followed the first record, every difference names a corrected appointment" (
  seed: u64,
) {
  expect_only_corrections_are_blamed(seed)
}

test "that holds if the first record has a member in one group twice" {
  expect_only_corrections_are_blamed(3073)
}

test "that holds if the first record has more holders of one post than there are places" {
  expect_only_corrections_are_blamed(3858603631346972817)
}

test "the generated councils reach every status, and promote deputies" {
  places = range_of(0, 30)
    .flat_map(seed => schedule.spells(draw_council(u64(seed)).0))
    .map(spell => spell.place)
  expect Status.all.all(status => places.any(place => place.status == status))
  expect places.any(place => place.holding.is_acting and place.status == :paid)
}

// Each amendment by its id, in the order first entered. One that was canceled is none.
type Amendments = Map<Text, Amendment?>

// A council's entries, and its appointments and amendments before any correction and after each.
data Story { sample: Council, versions: List<List<Appointment>>, amendments: List<Amendments> }

// The sample with just these amendments, which are those that the model reads.
fn Story.amended_by(self, amendments: Amendments) -> Council {
  Council { ..@sample, amendments: amendments.filter_map((_, each) => each) }
}

fn Story.last_amendments(self) -> Amendments { @amendments[@amendments.size - 1] }

fn Story.due_by_version(self) -> List<Map<(Text, YearMonth), Int>> {
  List.filled_by(@versions.size, at => dues(@amended_by(@amendments[at]), @versions[at]))
}

fn entry_for(record: [Appointment], id: Str) -> Appointment? {
  record.first_where(each => each.id == id)
}

fn with_entry(record: [Appointment], id: Str, entry: Appointment?) -> List<Appointment> {
  kept = entry else return record.filter(each => each.id != id)
  if entry_for(record, id) is none { return record + [kept] }
  record.map(each => if each.id == id { kept } else { each })
}

fn named_by(correction: Correction) -> Text {
  match correction {
    :add(added) => added.id
    :amend(late) => late.id
    :redate(dates) => dates.id
    :cancel(cancellation) => cancellation.id
  }
}

fn Story.latest(self) -> List<Appointment> { @versions[@versions.size - 1] }

// The one correction that takes an appointment from `was` to `now`, giving just what differs.
fn change_between(id: Str, was: Appointment?, now: Appointment?) -> Correction? {
  if was == now { return none }
  after = now else return canceled(id)
  before = was else return :add(after)
  if (before.member, before.role) != (after.member, after.role) { return :add(after) }
  :redate(NewDates {
    id,
    from: if before.from == after.from { none } else { after.from },
    to: if before.to == after.to { none } else { some(after.to) },
  })
}

// Enters whatever corrections make the appointment stand like this.
fn Story.correct(edit self, id: Str, entry: Appointment?) {
  was = entry_for(@latest(), id)
  correction = change_between(id, was, entry) else return
  if correction is :add(_) and was is not none { @correct(id, none) }
  @sample.corrections.push(correction)
  @versions.push(with_entry(@latest(), id, entry))
  @amendments.push(@last_amendments())
}

// A council whose clerk gets a few appointments wrong again and again, before putting them right.
fn draw_second_thoughts(seed: u64) -> Story {
  (drawn, truth) = draw_quarter(seed)
  var rng = random.new(~seed)
  var story = Story {
    sample: Council { ..drawn, corrections: [] },
    versions: [drawn.appointments],
    amendments: [Map()],
  }

  var troubled = List<Appointment>()
  for _ in 0..min(3, truth.size) {
    actual = truth[rng.below(1 + rng.below(truth.size))]
    troubled.push(
      if rng.below(4) == 0 { Appointment { ..actual, id: "Y{actual.id}" } } else { actual }
    )
  }

  var steps = List<(Text, Appointment?)>()
  for correction in drawn.corrections {
    steps.push((named_by(correction), entry_for(truth, named_by(correction))))
  }

  for actual in troubled {
    for _ in 0..1 + rng.below(2) {
      day = date(rng.below(60) - 10)
      mistaken: Appointment? = match rng.below(6) {
        0 => none
        1 => Appointment { ..actual, member: pick(edit rng, members) }
        2 => Appointment { ..actual, from: min(day, actual.to else day) }
        3 => Appointment { ..actual, from: day, to: none }
        else => Appointment { ..actual, to: max(day, actual.from) }
      }

      steps.push((actual.id, mistaken))
    }

    steps.push((actual.id, entry_for(truth, actual.id)))
  }

  rng.shuffle(edit steps)
  for (id, entry) in steps { story.correct(id, entry) }
  for (id, _) in steps { story.correct(id, entry_for(truth, id)) }

  story
}

// Most begin on one of a few days, so that they often tie. Some are outside the period.
fn draw_start(edit rng: random.Rng) -> Date {
  date(if rng.below(3) == 0 { rng.below(120) - 40 } else { pick(edit rng, [-20, 11, 25]) })
}

fn draw_amendment(edit rng: random.Rng, id: Str) -> Amendment {
  uplifts: List<Uplift> = [-100, -12.5, 0, 2.5, 3.33, 50, 100]
  var order = List.filled_by(5, index => "P{index}")
  rng.shuffle(edit order)
  amounts = Allowances { by_post: order[..1 + rng.below(2)].map(name => (name, pounds(edit rng))) }
  fields = 1 + rng.below(15)  // a bit for each of the four
  Amendment {
    id,
    from: draw_start(edit rng),
    uplift: if (fields & 1) == 0 { none } else { pick(edit rng, uplifts) },
    allowances: if (fields & 2) == 0 { none } else { amounts },
    cap: if (fields & 4) == 0 { none } else { rng.below(5) },
    order: if (fields & 8) == 0 { none } else { order },
  }
}

// Enters one of three amendments late, or else redates or cancels it.
fn Story.correct_an_amendment(edit self, edit rng: random.Rng) {
  id = "S{rng.below(3)}"
  var amendments = @last_amendments()
  match amendments.get(id) else none {
    none => {
      late = draw_amendment(edit rng, id)
      @sample.corrections.push(:amend(late))
      amendments[id] = late
    }
    some(was) if rng.below(3) == 0 => {
      from = draw_start(edit rng)
      @sample.corrections.push(:redate(NewDates { id, from }))
      amendments[id] = Amendment { ..was, from }
    }
    else => {
      @sample.corrections.push(canceled(id))
      amendments[id] = none
    }
  }

  @versions.push(@latest())
  @amendments.push(amendments)
}

// Second thoughts about the appointments, with amendments and their corrections among them.
fn draw_amended(seed: u64) -> Story {
  plain = draw_second_thoughts(seed)
  var rng = random.new(seed / 3), in_time = Amendments()
  for index in reverse 0..rng.below(3) {
    in_time["S{index}"] = draw_amendment(edit rng, "S{index}")
  }

  var story = Story {
    sample: Council { ..plain.amended_by(in_time), corrections: [] },
    versions: [plain.versions[0]],
    amendments: [in_time],
  }

  places = List.filled_by(rng.below(8), _ => rng.below(plain.versions.size))
  for at in 0..plain.versions.size {
    for _ in 0..places.count(place => place == at) { story.correct_an_amendment(edit rng) }
    correction = plain.sample.corrections.get(at) else break
    story.correct(named_by(correction), entry_for(plain.versions[at + 1], named_by(correction)))
  }

  story
}

// The same with one more award, where members decline some of the amendments, often several at
// once.
fn draw_declining(seed: u64) -> Story {
  var story = draw_amended(seed), rng = random.new(seed / 7)
  award = Amendment { id: "R", from: draw_start(edit rng), uplift: 7.5 }
  var amendments = story.last_amendments()
  amendments[award.id] = award
  story.sample.corrections.push(:amend(award))
  story.versions.push(story.latest())
  story.amendments.push(amendments)
  for id, _ in story.last_amendments() {
    for _ in 0..rng.below(7) {
      from = draw_start(edit rng)
      story.sample.waivers.push(Waiver {
        member: pick(edit rng, members),
        from,
        to: if rng.below(2) == 0 { none } else { date(day_of(from) + rng.below(60)) },
        declines: id,
      })
    }
  }

  rng.shuffle(edit story.sample.waivers)
  story
}

// Each month's payroll follows some version of the record, and some payments fit none.
fn Story.pay(edit self, seed: u64, due_by_version: [Map<(Text, YearMonth), Int>]) {
  var rng = random.new(seed / 2)
  for month in @sample.period.months() {
    followed = due_by_version[rng.below(1 + rng.below(due_by_version.size))]
    for member in members {
      pence = if rng.below(5) == 0 {
        rng.below(40_000)
      } else {
        followed.get((member, month)) else 0
      }

      @sample.payments.push(Payment { member, month, amount: Money.units(pence) })
    }
  }
}

// Whether another appointment in the record has this one's post on any of its days.
fn shares_its_post(record: [Appointment], entry: Appointment?) -> Bool {
  own = entry else return false
  own.role is :post(_) and record.any(other => {
    is_apart = (other.to is some(to) and to < own.from) or (own.to is some(to) and to < other.from)
    other.id != own.id and other.role == own.role and not is_apart
  })
}

// Of the versions that fit what was paid, or that come closest, the latest in which no post has two
// holders, or else the latest.
fn followed_version(story: Story, paid: Int, due_by_version: [Int]) -> Int {
  misses = due_by_version.map(due => (due - paid).abs())
  closest = range_of(0, misses.size).filter(version => misses[version] == misses.min())
  closest.last_where(version => {
    not story.versions[version].any(each => shares_its_post(story.versions[version], each))
  }) else closest[closest.size - 1]
}

// What the corrections since this version did to an id, if anything. `number` is its last.
fn cause_since(story: Story, since: Int, id: Str, number: Int) -> Cause? {
  if story.last_amendments().get(id) is some(finally) {
    before = story.amendments[since].get(id) else none
    if before == finally { return none }
    amendment = finally else before else panic("they differ")
    return :amendment(Amended { number, amendment, is_canceled: finally is none })
  }

  was = entry_for(story.versions[since], id)
  now = entry_for(story.latest(), id)
  correction = try change_between(id, was, now)
  :correction(Corrected { number, correction, appointment: now else was else panic("they differ") })
}

// Each id's corrections since this version as one, in the order in which they count, with what's
// due once it's made.
fn merged_steps(story: Story, since: Int) -> List<(Cause, Map<(Text, YearMonth), Int>)> {
  ids = story.sample.corrections.map(named_by)
  var left = List<(Text, Cause)>()
  for at in since..ids.size {
    if ids[at + 1..].has(ids[at]) { continue }
    cause = cause_since(story, since, ids[at], at + 1) else continue
    left.push((ids[at], cause))
  }

  var amendments = story.last_amendments()
  for id, _ in story.last_amendments() {
    amendments[id] = story.amendments[since].get(id) else none
  }

  var steps = List<(Cause, Map<(Text, YearMonth), Int>)>(), record = story.versions[since]
  while not left.is_empty() {
    free = left.find_where(each => not shares_its_post(record, entry_for(story.latest(), each.0)))
    (id, cause) = left.remove(free else 0)
    if story.last_amendments().get(id) is some(finally) {
      amendments[id] = finally
    } else {
      record = with_entry(record, id, entry_for(story.latest(), id))
    }

    steps.push((cause, dues(story.amended_by(amendments), record)))
  }

  steps
}

// How much of the gap in a month's pay is there by every one of these versions.
fn lasting_gap(paid: Int, due_by_version: [Int]) -> Int {
  gaps = due_by_version.map(due => due - paid)
  if gaps.all(gap => gap > 0) or gaps.all(gap => gap < 0) {
    gaps.min_by(gap => gap.abs()) else 0
  } else {
    0
  }
}

// A line of a statement in pence, with no cause if it's put down to the payments.
data Line { pence: Int, cause: Cause? }

fn lines_of(accounts: [Account], member: Str, month: YearMonth) -> List<Line> {
  account = accounts.first_where(each => each.member == member) else panic("each member has one")
  entry = account.months.first_where(each => each.month == month) else return []
  entry.differences.map(difference => Line {
    pence: difference.amount.units,
    cause: if difference.cause is :payment(_) { none } else { difference.cause },
  })
}

fn expect_lines_of_the_model(take drawn: Story, seed: u64) {
  var story = drawn
  due_by_version = story.due_by_version()
  story.pay(seed, due_by_version)
  accounts = statement.reconcile(story.sample)
  var merged = Map<Int, List<(Cause, Map<(Text, YearMonth), Int>)>>()
  for Payment { member, month, amount } in story.sample.payments {
    recorded = due_by_version.map(due => due.get((member, month)) else 0)
    var expected = List<Line>()
    for since in [followed_version(story, amount.units, recorded), 0] {
      steps = merged.get_or_insert_by(since, () => merged_steps(story, since))
      levels = [recorded[since]] + steps.map(((_, due)) => due.get((member, month)) else 0)
      gaps = List.filled_by(levels.size, at => lasting_gap(amount.units, levels[at..]))
      if expected.last() is some(left) and left.pence.abs() <= gaps[0].abs() { continue }

      expected.clear()
      for at, (cause, _) in steps {
        expected.push(Line { pence: gaps[at + 1] - gaps[at], cause })
      }

      expected.push(Line { pence: gaps[0], cause: none })
    }

    expect lines_of(accounts, member, month) == expected.filter(line => line.pence != 0)
  }
}

test "when corrections are corrected, each line is the one that the model gives" (seed: u64) {
  set_time_limit(120s)
  expect_lines_of_the_model(draw_second_thoughts(seed), seed)
}

test "so it is when the scheme is amended too" (seed: u64) {
  set_time_limit(120s)
  expect_lines_of_the_model(draw_amended(seed), seed)
}

test "and when members decline amendments" (seed: u64) {
  set_time_limit(120s)
  expect_lines_of_the_model(draw_declining(seed), seed)
}

test "declining never adds to a member's due, and changes nothing for the others" (
  seed: u64,
  seat: Seat,
) {
  set_time_limit(120s)
  var story = draw_declining(seed)
  story.pay(seed, story.due_by_version())
  var accepting = copy story.sample
  accepting.waivers.retain(each => each.member != members[seat] or each.declines is none)
  before = statement.reconcile(accepting)
  for at, account in statement.reconcile(story.sample) {
    if at != seat { expect account == before[at] }
    expect account.months.size == before[at].months.size
    for i, entry in account.months {
      expect entry.pay.earned == before[at].months[i].pay.earned
      expect entry.pay.due() <= before[at].months[i].pay.due()
    }
  }
}

// A council with four amendments, each of which every member declines from some day.
fn draw_declining_all(seed: u64) -> Council {
  (drawn, truth) = draw_quarter(seed)
  var sample = Council { ..drawn, appointments: truth, corrections: [] }, rng = random.new(~seed)
  for index in 0..4 {
    sample.amendments.push(draw_amendment(edit rng, "S{index}"))
    for member in members {
      sample.waivers.push(Waiver { member, from: draw_start(edit rng), declines: "S{index}" })
    }
  }

  sample
}

test "no one waiver makes a member due more, in any month" (seed: u64) {
  sample = draw_declining_all(seed)
  with_all = statement.reconcile(sample)
  for at in 0..sample.waivers.size {
    var fewer = copy sample
    fewer.waivers.remove(at)
    for seat, account in statement.reconcile(fewer) {
      for i, entry in account.months {
        expect with_all[seat].months[i].pay.due() <= entry.pay.due()
      }
    }
  }
}

test "the generated members who decline often give something up" {
  giving_up = range_of(0, 20).count(seed => {
    sample = draw_declining(u64(seed)).sample
    accepting = Council { ..sample, waivers: sample.waivers.filter(each => each.declines is none) }
    statement.reconcile(sample) != statement.reconcile(accepting)
  })

  expect giving_up >= 8
}

// Who is paid for what on this day, and how much a year.
fn paid_by(spells: [schedule.Spell], day: Int) -> List<(Text, Text, Amount)> {
  spells
    .filter(spell => spell.place.status == :paid and spell.from <= date(day) <= spell.to)
    .map(
      spell => (spell.place.holding.member, spell.place.holding.post, spell.place.holding.allowance)
    )
    .sorted()
}

test "an amended schedule pays the same posts and allowances as the model" (seed: u64) {
  story = draw_amended(seed)
  spells = schedule.spells(story.sample)
  finally = story.amended_by(story.last_amendments())
  for day in -20..=70 {
    expected = paid_posts(finally, story.latest(), day)
    expect paid_by(spells, day)
      == expected.map((member, post) => (member, post.name, post.allowance)).sorted()
  }
}

test "no printed row runs on into one that differs only in its dates" (seed: u64) {
  printed = report.schedule_text(schedule.spells(draw_amended(seed).sample))
  rows = printed.lines()[1..].map(row => row.words().list())
  for row in rows {
    next_day = "{date(day_of(Date.parse(row[2]) else panic("it's a date")) + 1)}"
    expect not rows.any(
      other => other[0] == row[0] and other[1] == next_day and other[3..] == row[3..]
    )
  }
}

test "the rates are the model's, in the longest runs" (seed: u64) {
  story = draw_amended(seed)
  finally = story.amended_by(story.last_amendments())
  days = range_of(-20, 71)
  expected = days.chunks_by(day => scheme_on(finally, day)).map(run => rates.Run {
    from: date(run[0]),
    to: date(run[run.size - 1]),
    scheme: scheme_on(finally, run[0]),
  })

  expect rates.runs(story.sample) == expected
}

test "one more amendment changes no earlier day, and brings nothing to a member who waived it all" (
  seed: u64,
) {
  set_time_limit(120s)
  var sample = draw_amended(seed).sample, rng = random.new(seed / 5)
  late = draw_amendment(edit rng, "T")
  sample.waivers.push(Waiver { member: "Ann", from: late.from })
  sample.payments = settlement(statement.reconcile(sample))
  before = schedule.spells(sample)
  sample.corrections.push(:amend(late))
  after = schedule.spells(sample)
  for day in -20..day_of(late.from) { expect paid_by(after, day) == paid_by(before, day) }

  for line in settlement(statement.reconcile(sample)) {
    expect line.member != "Ann" and line.month >= late.from.year_month()
  }
}

test "the generated amendments are named, both as amended and as canceled" {
  var seen = Set<Bool>()
  for seed in 0..20 {
    var story = draw_amended(u64(seed))
    story.pay(u64(seed), story.due_by_version())
    for entry in statement.reconcile(story.sample).flat_map(account => account.months) {
      for difference in entry.differences {
        if difference.cause is :amendment(amended) { seen.add(amended.is_canceled) }
      }
    }
  }

  expect seen.size == 2
}

fn expect_nothing_blamed_that_payroll_had(seed: u64) {
  var story = draw_second_thoughts(seed)
  due_by_version = story.due_by_version()
  story.pay(seed, due_by_version)
  accounts = statement.reconcile(story.sample)
  for Payment { member, month, amount } in story.sample.payments {
    recorded = due_by_version.map(due => due.get((member, month)) else 0)
    if not recorded.has(amount.units) { continue }
    version = story.versions[followed_version(story, amount.units, recorded)]
    for line in lines_of(accounts, member, month) {
      some(:correction(cause)) = line.cause else panic("a payment that fits was blamed")
      id = cause.appointment.id
      expect entry_for(version, id) != entry_for(story.latest(), id)
    }
  }
}

test "no appointment is blamed that stands as it did when payroll last agreed with the record" (
  seed: u64,
) {
  set_time_limit(120s)
  expect_nothing_blamed_that_payroll_had(seed)
}

test "that holds if a later version fits too, but gives a post two holders" {
  expect_nothing_blamed_that_payroll_had(7141067967459596878)
}

test "a month that was paid by the first record and partly settled has a cause for the rest" (
  seed: u64,
) {
  story = draw_second_thoughts(seed)
  var sample = story.sample, rng = random.new(seed)
  sample.payments = as_payments(dues(sample, sample.appointments))
  for line in settlement(statement.reconcile(sample)) {
    part = Money.units(line.amount.units * rng.below(11) / 10)
    sample.payments.push(Payment { ..line, amount: part })
  }

  for account in statement.reconcile(sample) {
    for difference in account.months.flat_map(entry => entry.differences) {
      expect difference.cause is :correction(_)
    }
  }
}

// Five posts have a holder each. Some pass to a newcomer, and the halves of those handovers are
// entered in any order. An end may first be entered as a later day.
fn draw_reshuffle(seed: u64) -> Council {
  var rng = random.new(seed)
  var sample = Council {
    scheme: Scheme { cap: rng.below(6), long_vacancy_days: 0, posts: [] },
    period: Period { from: date(-20), to: date(70) },
    members: [],
    appointments: [],
  }

  var slips = List<Correction>()
  for index in 0..5 {
    sample.scheme.posts.push(Post { name: "P{index}", allowance: pounds(edit rng) })
    sample.members.extend(["Old {index}", "New {index}"])
    outgoing = Appointment {
      id: "O{index}",
      member: "Old {index}",
      role: :post("P{index}"),
      from: date(-30),
    }

    sample.appointments.push(outgoing)
    if rng.below(4) == 0 { continue }

    day = rng.below(80) - 20
    incoming = Appointment { ..outgoing, id: "N{index}", member: "New {index}", from: date(day) }
    sample.corrections.push(:add(incoming))
    sample.corrections.push(:redate(NewDates { id: outgoing.id, to: some(date(day - 1)) }))
    if rng.below(6) == 0 {
      slips.push(:redate(NewDates { id: outgoing.id, to: some(date(75)) }))
    }
  }

  rng.shuffle(edit sample.corrections)
  sample.corrections = slips + sample.corrections
  sample.payments = as_payments(dues(sample, sample.appointments))
  sample
}

test "handovers are put down to each member's own appointment, in whatever order they're entered" (
  seed: u64,
) {
  for account in statement.reconcile(draw_reshuffle(seed)) {
    for difference in account.months.flat_map(entry => entry.differences) {
      :correction(cause) = difference.cause else panic("a payment was blamed")
      expect cause.appointment.member == account.member
    }
  }
}

type Seat = Int where 0 <= it <= 3
type MonthOfPeriod = Int where 1 <= it <= 3
