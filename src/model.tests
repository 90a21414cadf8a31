// A slow, plain reading of the rules, which comparisons.tests checks the library against. It counts
// in whole days and pence, and calls none of the library's functions.
import time { Date, YearMonth }
import ./council { Amendment, Appointment, Correction, Council, NewDates, Post, Role, Scheme }
import ./money { Money }
import ./samples { canceled }
import ./statement { Amended, Cause, Corrected }

pub fn date(day: Int) -> Date {
  Date { year: 2028, month: 1, day: 21 }.plus_days(day) else panic("it's near 2028")
}

pub fn day_of(when: Date) -> Int { time.days_between(date(0), when) }

pub fn range_of(from: Int, end: Int) -> List<Int> { List.filled_by(end - from, i => from + i) }

// ---- Who is paid for what on a day ----

fn holders(record: [Appointment], role: Role, day: Int) -> List<Text> {
  today = date(day)
  record
    .filter(each => each.role == role and each.from <= today and (each.to else today) >= today)
    .map(each => each.member)
}

// Walks out from a vacant day to the holders on either side.
fn vacancy_length(sample: Council, record: [Appointment], post: Str, day: Int) -> Int {
  is_held = range_of(-40, 80).map(each => not holders(record, :post(post), each).is_empty())
  last_held = is_held[..day + 40].find_last_where(held => held)
  first = if last_held is some(at) { at - 39 } else { day_of(sample.period.from) }
  if is_held[day + 40..].find_where(held => held) is some(ahead) { return day + ahead - first }

  day_of(max(sample.period.to, sample.period.known_until else sample.period.to)) - first + 1
}

fn amend(edit scheme: Scheme, amendment: Amendment) {
  for edit post in scheme.posts {
    if amendment.uplift is some(percent) {
      exact = post.allowance.units * 10_000 + post.allowance.units * percent.units
      post.allowance = Money.units(exact / 10_000 + if exact % 10_000 >= 5_000 { 1 } else { 0 })
    }

    if amendment.allowances is some(listed) {
      for (name, amount) in listed.by_post {
        if name == post.name { post.allowance = amount }
      }
    }
  }

  if amendment.cap is some(cap) { scheme.cap = cap }
  if amendment.order is some(order) {
    scheme.posts.sort_by(post => order.find(post.name) else panic("every post is in the order"))
  }
}

// Goes through the days up to this one, and applies the sample's amendments as they begin.
pub fn scheme_on(sample: Council, day: Int) -> Scheme {
  var scheme = sample.scheme
  starts = sample.amendments.map(amendment => day_of(amendment.from))
  for today in (starts.min() else day)..=day {
    for at, start in starts {
      if start == today { amend(edit scheme, sample.amendments[at]) }
    }
  }

  scheme
}

// The post that each member is paid for on this day.
pub fn paid_posts(sample: Council, record: [Appointment], day: Int) -> Map<Text, Post> {
  scheme = scheme_on(sample, day)
  var best = Map<Text, Post>(), queue = List<(Text, Post)>()
  for post in scheme.posts {
    var people = holders(record, :post(post.name), day)
    if people.is_empty() and post.deputy is some(deputy) {
      if vacancy_length(sample, record, post.name, day) >= sample.scheme.long_vacancy_days {
        people = holders(record, :post(deputy), day)
      }
    }

    if post.reserved_for is some(rule) {
      group = Set.of(holders(record, :group(rule.group), day))
      people.retain(person => group.has(person) and group.size >= rule.min_size)
    }

    for person in people {
      queue.push((person, post))
      if post.allowance > (best.get(person)?.allowance else 0) { best[person] = post }
    }
  }

  var paid = Map<Text, Post>()
  for (person, post) in queue {
    if best.get(person) == post and paid.size < scheme.cap { paid[person] = post }
  }

  paid
}

// ---- What's due for a month ----

// What each member is due for each month, in pence.
pub fn dues(sample: Council, record: [Appointment]) -> Map<(Text, YearMonth), Int> {
  var earned = Map<(Text, YearMonth), Int>(), waived = Map<(Text, YearMonth), Int>()
  for today in sample.period.from.through(sample.period.to) {
    for member, post in paid_posts(sample, record, day_of(today)) {
      waivers = sample.waivers.filter(
        each => each.member == member and each.from <= today and (each.to else today) >= today
      )
      var given_up = waivers
        .filter(each => each.declines is none)
        .sum(each => (each.yearly else post.allowance).units)
      declined = Set.of(waivers.filter_map(each => each.declines)).keys()
      var least = post.allowance
      for choice in 1..1 << declined.size {  // a bit for each that's left out
        never_made = Council {
          ..sample,
          amendments: sample.amendments.filter(
            each => not (declined.find(each.id) is some(bit) and ((choice >> bit) & 1) == 1)
          ),
        }

        least =
          min(least, paid_posts(never_made, record, day_of(today)).get(member)?.allowance else 0)
      }

      given_up += post.allowance.units - least.units
      earned.get_or_insert((member, today.year_month()), 0) += post.allowance.units
      waived.get_or_insert((member, today.year_month()), 0) += min(given_up, post.allowance.units)
    }
  }

  var due = Map<(Text, YearMonth), Int>()
  for key, total in earned {
    parts = 12 * if key.1.month == 2 { 29 } else { 31 }
    due[key] = (total - (waived.get(key) else 0) + parts / 2) / parts
  }

  due
}

// ---- The versions of the record ----

// Each amendment by its id, in the order first entered. One that was canceled is none.
pub type Amendments = Map<Text, Amendment?>

// A council's entries, and its appointments and amendments before any correction and after each.
pub data Story { sample: Council, versions: List<List<Appointment>>, amendments: List<Amendments> }

pub fn Story.latest(self) -> List<Appointment> { @versions[@versions.size - 1] }

pub fn Story.last_amendments(self) -> Amendments { @amendments[@amendments.size - 1] }

// The sample with just these amendments, which are those that the model reads.
pub fn Story.amended_by(self, amendments: Amendments) -> Council {
  Council { ..@sample, amendments: amendments.filter_map((_, each) => each) }
}

pub fn Story.due_by_version(self) -> List<Map<(Text, YearMonth), Int>> {
  List.filled_by(@versions.size, at => dues(@amended_by(@amendments[at]), @versions[at]))
}

pub fn entry_for(record: [Appointment], id: Str) -> Appointment? {
  record.first_where(each => each.id == id)
}

pub fn with_entry(record: [Appointment], id: Str, entry: Appointment?) -> List<Appointment> {
  kept = entry else return record.filter(each => each.id != id)
  if entry_for(record, id) is none { return record + [kept] }
  record.map(each => if each.id == id { kept } else { each })
}

pub fn named_by(correction: Correction) -> Text {
  match correction {
    :add(added) => added.id
    :amend(late) => late.id
    :redate(dates) => dates.id
    :cancel(cancellation) => cancellation.id
  }
}

// The one correction that takes an appointment from `was` to `now`, giving just what differs.
pub fn change_between(id: Str, was: Appointment?, now: Appointment?) -> Correction? {
  if was == now { return none }
  after = now else return canceled(id)
  before = was else return :add(after)
  if (before.member, before.role) != (after.member, after.role) { return :add(after) }
  :redate(NewDates {
    id,
    from: if before.from == after.from { none } else { after.from },
    to: if before.to == after.to { none } else { some(after.to) },
  })
}

// ---- Which corrections are blamed ----

// Whether another appointment in the record has this one's post on any of its days.
fn shares_its_post(record: [Appointment], entry: Appointment?) -> Bool {
  own = entry else return false
  own.role is :post(_) and record.any(other => {
    is_apart = (other.to is some(to) and to < own.from) or (own.to is some(to) and to < other.from)
    other.id != own.id and other.role == own.role and not is_apart
  })
}

// Of the versions that fit what was paid, or that come closest, the latest in which no post has two
// holders, or else the latest.
pub fn followed_version(story: Story, paid: Int, due_by_version: [Int]) -> Int {
  misses = due_by_version.map(due => (due - paid).abs())
  closest = range_of(0, misses.size).filter(version => misses[version] == misses.min())
  closest.last_where(version => {
    not story.versions[version].any(each => shares_its_post(story.versions[version], each))
  }) else closest[closest.size - 1]
}

// What the corrections since this version did to an id, if anything. `number` is its last.
fn cause_since(story: Story, since: Int, id: Str, number: Int) -> Cause? {
  if story.last_amendments().get(id) is some(finally) {
    before = story.amendments[since].get(id) else none
    if before == finally { return none }
    amendment = finally else before else panic("they differ")
    return :amendment(Amended { number, amendment, is_canceled: finally is none })
  }

  was = entry_for(story.versions[since], id)
  now = entry_for(story.latest(), id)
  correction = try change_between(id, was, now)
  :correction(Corrected { number, correction, appointment: now else was else panic("they differ") })
}

// Each id's corrections since this version as one, in the order in which they count, with what's
// due once it's made.
pub fn merged_steps(story: Story, since: Int) -> List<(Cause, Map<(Text, YearMonth), Int>)> {
  ids = story.sample.corrections.map(named_by)
  var left = List<(Text, Cause)>()
  for at in since..ids.size {
    if ids[at + 1..].has(ids[at]) { continue }
    cause = cause_since(story, since, ids[at], at + 1) else continue
    left.push((ids[at], cause))
  }

  var amendments = story.last_amendments()
  for id, _ in story.last_amendments() {
    amendments[id] = story.amendments[since].get(id) else none
  }

  var steps = List<(Cause, Map<(Text, YearMonth), Int>)>(), record = story.versions[since]
  while not left.is_empty() {
    free = left.find_where(each => not shares_its_post(record, entry_for(story.latest(), each.0)))
    (id, cause) = left.remove(free else 0)
    if story.last_amendments().get(id) is some(finally) {
      amendments[id] = finally
    } else {
      record = with_entry(record, id, entry_for(story.latest(), id))
    }

    steps.push((cause, dues(story.amended_by(amendments), record)))
  }

  steps
}

// How much of the gap in a month's pay is there by every one of these versions.
pub fn lasting_gap(paid: Int, due_by_version: [Int]) -> Int {
  gaps = due_by_version.map(due => due - paid)
  if gaps.all(gap => gap > 0) or gaps.all(gap => gap < 0) {
    gaps.min_by(gap => gap.abs()) else 0
  } else {
    0
  }
}

// A line of a statement in pence, with no cause if it's put down to the payments.
pub data Line { pence: Int, cause: Cause? }
