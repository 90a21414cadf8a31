// A slow, plain reading of the rules, which comparisons.tests checks the library against. It counts
// in whole days and pence, and calls none of the library's functions.
import time { Date, YearMonth }
import ./council {
  Amendment, Appointment, Correction, Council, NewDates, Payment, Post, Role, Scheme,
}
import ./money { Money }
import ./samples { canceled }
import ./statement { Amended, Cause, Corrected }

// Day 0 is 21 January 2028, so the days around it include a leap February.
pub fn date(day: Int) -> Date {
  Date { year: 2028, month: 1, day: 21 }.plus_days(day) else panic("it's near 2028")
}

pub fn day_of(when: Date) -> Int { time.days_between(date(0), when) }

pub fn range_of(from: Int, end: Int) -> List<Int> { List.filled_by(end - from, i => from + i) }

// ---- Who is paid for what on a day ----

fn holders(record: [Appointment], role: Role, day: Int) -> List<Text> {
  today = date(day)
  record
    .filter(each => each.role == role and each.from <= today and (each.to else today) >= today)
    .map(each => each.member)
}

// These are the days on which the model looks for a vacancy's ends.
const first_day_searched = -40
const last_day_searched = 79

// Walks out from a vacant day to the holders on either side.
fn vacancy_length(sample: Council, record: [Appointment], post: Str, day: Int) -> Int {
  held = range_of(first_day_searched, last_day_searched + 1)
    .filter(each => not holders(record, :post(post), each).is_empty())
  first = if held.last_where(each => each < day) is some(before) {
    before + 1
  } else {
    day_of(sample.period.from)
  }

  if held.first_where(each => each > day) is some(after) { return after - first }

  day_of(max(sample.period.to, sample.period.known_until else sample.period.to)) - first + 1
}

fn amend(edit scheme: Scheme, amendment: Amendment) {
  for edit post in scheme.posts {
    if amendment.uplift is some(percent) {
      exact = post.allowance.units * 10_000 + post.allowance.units * percent.units
      post.allowance = Money.units(exact / 10_000 + if exact % 10_000 >= 5_000 { 1 } else { 0 })
    }

    if amendment.allowances is some(listed) {
      for (name, amount) in listed.by_post {
        if name == post.name { post.allowance = amount }
      }
    }
  }

  if amendment.cap is some(cap) { scheme.cap = cap }
  if amendment.order is some(order) {
    scheme.posts.sort_by(post => order.find(post.name) else panic("every post is in the order"))
  }
}

// Goes through the days up to this one, and applies the sample's amendments as they begin.
pub fn scheme_on(sample: Council, day: Int) -> Scheme {
  var scheme = sample.scheme
  starts = sample.amendments.map(amendment => day_of(amendment.from))
  for today in (starts.min() else day)..=day {
    for at, start in starts {
      if start == today { amend(edit scheme, sample.amendments[at]) }
    }
  }

  scheme
}

// The post that each member is paid for on this day.
pub fn paid_posts(sample: Council, record: [Appointment], day: Int) -> Map<Text, Post> {
  scheme = scheme_on(sample, day)
  var best = Map<Text, Post>(), queue = List<(Text, Post)>()
  for post in scheme.posts {
    var people = holders(record, :post(post.name), day)
    if people.is_empty() and post.deputy is some(deputy) {
      if vacancy_length(sample, record, post.name, day) >= sample.scheme.long_vacancy_days {
        people = holders(record, :post(deputy), day)
      }
    }

    if post.reserved_for is some(rule) {
      group = Set.of(holders(record, :group(rule.group), day))
      people.retain(person => group.has(person) and group.size >= rule.min_size)
    }

    for person in people {
      queue.push((person, post))
      if post.allowance > (best.get(person)?.allowance else 0) { best[person] = post }
    }
  }

  var paid = Map<Text, Post>()
  for (person, post) in queue {
    if best.get(person) == post and paid.size < scheme.cap { paid[person] = post }
  }

  paid
}

// ---- What's due for a month ----

// An amount for each member and month.
pub type Pence = Map<(Text, YearMonth), Int>

// What each member is due for each month.
pub fn dues(sample: Council, record: [Appointment]) -> Pence {
  var earned = Pence(), waived = Pence()
  for today in sample.period.from.through(sample.period.to) {
    for member, post in paid_posts(sample, record, day_of(today)) {
      waivers = sample.waivers.filter(
        each => each.member == member and each.from <= today and (each.to else today) >= today
      )
      var given_up = waivers
        .filter(each => each.declines is none)
        .sum(each => (each.yearly else post.allowance).units)
      declined = Set.of(waivers.filter_map(each => each.declines)).keys()
      var least = post.allowance
      for choice in 1..1 << declined.size {  // a bit for each that's left out
        never_made = Council {
          ..sample,
          amendments: sample.amendments.filter(
            each => not (declined.find(each.id) is some(bit) and ((choice >> bit) & 1) == 1)
          ),
        }

        least =
          min(least, paid_posts(never_made, record, day_of(today)).get(member)?.allowance else 0)
      }

      given_up += post.allowance.units - least.units
      earned.get_or_insert((member, today.year_month()), 0) += post.allowance.units
      waived.get_or_insert((member, today.year_month()), 0) += min(given_up, post.allowance.units)
    }
  }

  var due = Pence()
  for key, total in earned {
    parts = 12 * if key.1.month == 2 { 29 } else { 31 }
    due[key] = (total - (waived.get(key) else 0) + parts / 2) / parts
  }

  due
}

// ---- The versions of the record ----

// Each amendment by its id, in the order first entered. One that was canceled is none.
pub type Amendments = Map<Text, Amendment?>

// The record as it stood at first, or after a correction.
pub data Version { appointments: List<Appointment>, amendments: Amendments }

// A council's entries, and the version of its record before any correction and after each.
pub data Story { sample: Council, versions: List<Version> }

pub fn Story.latest(self) -> Version { @versions[@versions.size - 1] }

// The sample with just these amendments, which are those that the model reads.
pub fn Story.amended_by(self, amendments: Amendments) -> Council {
  Council { ..@sample, amendments: amendments.filter_map((_, each) => each) }
}

fn Story.dues_by(self, version: Version) -> Pence {
  dues(@amended_by(version.amendments), version.appointments)
}

pub fn Story.due_by_version(self) -> List<Pence> { @versions.map(version => @dues_by(version)) }

pub fn entry_for(record: [Appointment], id: Str) -> Appointment? {
  record.first_where(each => each.id == id)
}

pub fn with_entry(record: [Appointment], id: Str, entry: Appointment?) -> List<Appointment> {
  now = entry else return record.filter(each => each.id != id)
  if entry_for(record, id) is none { return record + [now] }
  record.map(each => if each.id == id { now } else { each })
}

pub fn named_by(correction: Correction) -> Text {
  match correction {
    :add(added) => added.id
    :amend(late) => late.id
    :redate(dates) => dates.id
    :cancel(cancellation) => cancellation.id
  }
}

// The one correction that takes an appointment from `was` to `now`, giving just what differs.
pub fn change_between(id: Str, was: Appointment?, now: Appointment?) -> Correction? {
  if was == now { return none }
  after = now else return canceled(id)
  before = was else return :add(after)
  if (before.member, before.role) != (after.member, after.role) { return :add(after) }
  :redate(NewDates {
    id,
    from: if before.from == after.from { none } else { after.from },
    to: if before.to == after.to { none } else { some(after.to) },
  })
}

// ---- Which corrections are blamed ----

// Whether another appointment in the record has this one's post on any of its days.
fn shares_its_post(record: [Appointment], entry: Appointment?) -> Bool {
  own = entry else return false
  own.role is :post(_) and record.any(other => {
    is_apart = (other.to is some(to) and to < own.from) or (own.to is some(to) and to < other.from)
    other.id != own.id and other.role == own.role and not is_apart
  })
}

fn Version.has_shared_post(self) -> Bool {
  @appointments.any(each => shares_its_post(@appointments, each))
}

// Of the versions that fit what was paid, or that come closest, the latest with no shared post, or
// else the latest.
pub fn followed_version(story: Story, paid: Int, due_by_version: [Int]) -> Int {
  misses = due_by_version.map(due => (due - paid).abs())
  closest = range_of(0, misses.size).filter(version => misses[version] == misses.min())
  closest.last_where(version => not story.versions[version].has_shared_post())
    else closest[closest.size - 1]
}

// What the corrections since this version did to an id, if anything. `number` is its last.
fn cause_since(story: Story, since: Int, id: Str, number: Int) -> Cause? {
  if story.latest().amendments.get(id) is some(finally) {
    before = story.versions[since].amendments.get(id) else none
    if before == finally { return none }
    amendment = finally else before else panic("they differ")
    return :amendment(Amended { number, amendment, is_canceled: finally is none })
  }

  was = entry_for(story.versions[since].appointments, id)
  now = entry_for(story.latest().appointments, id)
  correction = try change_between(id, was, now)
  :correction(Corrected { number, correction, appointment: now else was else panic("they differ") })
}

// Each id's corrections since this version as one, in the order in which they count, with what's
// due once it's made.
fn merged_steps(story: Story, since: Int) -> List<(Cause, Pence)> {
  ids = story.sample.corrections.map(named_by)
  var left = List<(Text, Cause)>()
  for at in since..ids.size {
    if ids[at + 1..].has(ids[at]) { continue }
    cause = cause_since(story, since, ids[at], at + 1) else continue
    left.push((ids[at], cause))
  }

  latest = story.latest()
  var so_far = story.versions[since], steps = List<(Cause, Pence)>()

  // An amendment has its turn by when its id was first entered, and not by when it counts.
  for id, _ in latest.amendments { _ = so_far.amendments.get_or_insert(id, none) }

  while not left.is_empty() {
    free = left.find_where(
      each => not shares_its_post(so_far.appointments, entry_for(latest.appointments, each.0))
    )
    (id, cause) = left.remove(free else 0)
    if latest.amendments.get(id) is some(finally) {
      so_far.amendments[id] = finally
    } else {
      so_far.appointments = with_entry(so_far.appointments, id, entry_for(latest.appointments, id))
    }

    steps.push((cause, story.dues_by(so_far)))
  }

  steps
}

// How much of the gap in a month's pay is there by every one of these versions.
fn lasting_gap(paid: Int, due_by_version: [Int]) -> Int {
  gaps = due_by_version.map(due => due - paid)
  if gaps.all(gap => gap > 0) or gaps.all(gap => gap < 0) {
    gaps.min_by(gap => gap.abs()) else 0
  } else {
    0
  }
}

// A line of a statement in pence, with no cause if it's put down to the payments.
pub data Line { pence: Int, cause: Cause? }

// The lines for the member and month of each of the story's payments, in the order of those.
pub fn lines_by_payment(story: Story, due_by_version: [Pence]) -> List<List<Line>> {
  var by_payment = List<List<Line>>(), steps_from = Map<Int, List<(Cause, Pence)>>()
  for Payment { member, month, amount } in story.sample.payments {
    recorded = due_by_version.map(due => due.get((member, month)) else 0)
    var lines = List<Line>()

    // The first record is started from instead, if that leaves less unexplained.
    for since in [followed_version(story, amount.units, recorded), 0] {
      steps = steps_from.get_or_insert_by(since, () => merged_steps(story, since))
      levels = [recorded[since]] + steps.map(((_, due)) => due.get((member, month)) else 0)
      gaps = List.filled_by(levels.size, at => lasting_gap(amount.units, levels[at..]))
      if lines.last() is some(left) and left.pence.abs() <= gaps[0].abs() { continue }

      lines.clear()
      for at, (cause, _) in steps { lines.push(Line { pence: gaps[at + 1] - gaps[at], cause }) }
      lines.push(Line { pence: gaps[0], cause: none })
    }

    by_payment.push(lines.filter(line => line.pence != 0))
  }

  by_payment
}
