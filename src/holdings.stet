// Works out who holds which post on a day.
part proofs/holdings

import time { Date, epoch_day }
import ./amendments {
  are_same_posts, has_distinct_names, is_same_post, is_unamended_after, quiet_day_keeps_scheme,
  scheme_by, scheme_on,
}
import ./clashes { are_apart }
import ./council { Amendment, Appointment, Council, Period, Post, Scheme, is_in_force }
import ./money { Amount }
import ./places { Holding, Place, Roster, places_of }
import ./records {
  Entry, amendments_in, appointments_in, entry_for, has_unique_ids, is_yet_to_begin, listed,
  with_entry,
}

pub spec fn holds(appointment: Appointment, post: Str, day: Int) -> Bool {
  appointment.role is :post(name) and name == post and is_in_force(appointment, day)
}

// Whether the post is known to have had no holder on this day. A day outside the period only counts
// if a holder is recorded beyond it, or if `known_until` reaches it.
spec fn is_vacant(period: Period, record: [Appointment], post: Str, day: Int) -> Bool {
  is_after_start = epoch_day(period.from) <= day
    or any each in record { each.is_to_post(post) and epoch_day(each.from) < day }
  is_before_end = day <= epoch_day(period.to)
    or day <= epoch_day(period.known_until else period.to)
    or any each in record { each.is_to_post(post) and epoch_day(each.from) > day }
  is_after_start and is_before_end and every each in record { not holds(each, post, day) }
}

spec fn is_vacant_through(
  period: Period,
  record: [Appointment],
  post: Str,
  first: Int,
  last: Int,
) -> Bool {
  every day in first..=last { is_vacant(period, record, post, day) }
}

// Whether this day is one of at least `long_vacancy_days` in a row on which the post is vacant.
pub spec fn is_long_vacant(council: Council, record: [Appointment], post: Str, day: Int) -> Bool {
  any run: Vacancy {
    run.first <= day <= run.last
      and run.last - run.first + 1 >= council.scheme.long_vacancy_days
      and is_vacant_through(council.period, record, post, run.first, run.last)
  }
}

pub spec fn is_in_period(period: Period, date: Date) -> Bool {
  epoch_day(period.from) <= epoch_day(date) <= epoch_day(period.to)
}

spec fn is_in_group(appointment: Appointment, group: Str, day: Int) -> Bool {
  appointment.role is :group(name) and name == group and is_in_force(appointment, day)
}

spec fn members_of(record: [Appointment], group: Str, day: Int) -> SpecSet<Text> {
  claim every member: Text {
    result.has(member)
      == any each in record { each.member == member and is_in_group(each, group, day) }
  }

  last = record.last() else return SpecSet<Text>()
  others = members_of(record[..record.size - 1], group, day)
  if is_in_group(last, group, day) { others.with_key(last.member) } else { others }
}

spec fn qualifies(record: [Appointment], post: Post, member: Text, day: Int) -> Bool {
  rule = post.reserved_for else return true
  group = members_of(record, rule.group, day)
  group.has(member) and group.size() >= rule.min_size
}

spec fn is_covered(council: Council, record: [Appointment], post: Post, day: Int) -> Bool {
  post.deputy is not none and is_long_vacant(council, record, post.name, day)
}

spec fn holding_of(
  council: Council,
  record: [Appointment],
  post: Post,
  holder: Appointment,
  day: Int,
) -> Holding {
  Holding {
    member: holder.member,
    post: post.name,
    appointment: holder.id,
    allowance: post.allowance,
    is_acting: is_covered(council, record, post, day),
    is_eligible: qualifies(record, post, holder.member, day),
  }
}

spec fn holders_of(record: [Appointment], post: Str, day: Int) -> [Appointment] {
  record.filter(each => holds(each, post, day))
}

// A post is filled by its holder, or in a long vacancy by its deputy.
pub spec fn holdings_of(
  council: Council,
  record: [Appointment],
  post: Post,
  day: Int,
) -> [Holding] {
  filled_from = if is_covered(council, record, post, day) {
    post.deputy else post.name
  } else {
    post.name
  }

  holders_of(record, filled_from, day).map(holder => holding_of(council, record, post, holder, day))
}

pub spec fn places_by(
  council: Council,
  appointments: [Appointment],
  scheme: Scheme,
  day: Int,
) -> [Place] {
  holdings = scheme.posts.flat_map(post => holdings_of(council, appointments, post, day))
  places_of(holdings, scheme.cap)
}

// The scheme that the rules give a day, by this record.
pub spec fn scheme_for(council: Council, record: [Entry], day: Int) -> Scheme {
  scheme_by(council.scheme, amendments_in(council, record), day)
}

// What the rules make of a day, by this record. Its posts compete in that day's order.
pub spec fn places_on(council: Council, record: [Entry], day: Int) -> [Place] {
  places_by(council, appointments_in(record), scheme_for(council, record, day), day)
}

// The yearly allowance of the post that this member is paid for among these places.
pub spec fn allowance_in(places: [Place], member: Str) -> Amount {
  paid = places.first_where(place => place.status == :paid and place.holding.member == member)
    else return 0
  paid.holding.allowance
}

// The yearly allowance that the rules give this member on the day, by this record.
pub spec fn allowance_by(council: Council, record: [Entry], member: Str, date: Date) -> Amount {
  allowance_in(places_on(council, record, epoch_day(date)), member)
}

// Entering, changing or canceling an amendment never changes a day before its `from`.
pub proof fn earlier_days_stay(
  council: Council,
  record: [Entry],
  id: Text,
  entry: Entry?,
  day: Int,
) {
  require has_unique_ids(record), if entry is some(now) { now.id() == id }
  require is_yet_to_begin(entry_for(record, id), day), is_yet_to_begin(entry, day)
  claim places_on(council, with_entry(record, id, entry), day) == places_on(council, record, day)

  records.later_amendment_keeps_the_rest(council, record, id, entry, day)
}

// A run of days in which nobody holds a post, as day numbers.
data Vacancy { first: Int, last: Int }

// The whole vacancy that this day falls in, which may reach outside the period. Returns none if
// somebody holds the post.
fn vacancy_at(period: Period, appointments: [Appointment], post: Str, day: Date) -> Vacancy? {
  claim (result is none) == appointments.any(each => each.is_to_post(post) and each.covers(day))
  claim (result is none) == any each in appointments { holds(each, post, epoch_day(day)) }

  // It's vacant throughout, and no longer.
  claim if is_in_period(period, day) and result is some(run) {
    run.first <= epoch_day(day) <= run.last
      and is_vacant_through(period, appointments, post, run.first, run.last)
      and not is_vacant(period, appointments, post, run.first - 1)
      and not is_vacant(period, appointments, post, run.last + 1)
  }

  var first: Int? = none, last: Int? = none
  for at, appointment in appointments {
    invariant every each in appointments[..at] {
      if each.is_to_post(post) {
        (last is some(end) and end < epoch_day(each.from))
          or (first is some(start) and each.to is some(to) and epoch_day(to) < start)
      }
    }

    invariant if first is some(start) {
      start <= epoch_day(day) and any each in appointments { holds(each, post, start - 1) }
    }

    invariant if last is some(end) {
      epoch_day(day) <= end and any each in appointments { holds(each, post, end + 1) }
    }

    if not appointment.is_to_post(post) { continue }
    if appointment.from > day {
      day_before = appointment.from.day_number() - 1
      last = min(day_before, last else day_before)
    } else if appointment.to is some(to) and to < day {
      day_after = to.day_number() + 1
      first = max(day_after, first else day_after)
    } else {
      return none
    }
  }

  Vacancy {
    first: first else period.from.day_number(),
    last: last else period.last_known_day().day_number(),
  }
}

// The post whose holder acts in this one on this day, if a long vacancy calls for that.
fn acting_deputy(council: Council, appointments: [Appointment], post: Post, day: Date) -> Text? {
  claim if is_in_period(council.period, day) {
    result
      == if is_long_vacant(council, appointments, post.name, epoch_day(day)) {
        post.deputy
      } else {
        none
      }
  }

  claim if result is not none {
    not appointments.any(each => each.is_to_post(post.name) and each.covers(day))
  }

  deputy = try post.deputy
  vacancy = try vacancy_at(council.period, appointments, post.name, day)
  if vacancy.last - vacancy.first + 1 >= council.scheme.long_vacancy_days { deputy } else { none }
}

// Whether this member meets the post's rule about party groups on this day.
fn is_eligible(appointments: [Appointment], post: Post, member: Str, day: Date) -> Bool {
  claim result == qualifies(appointments, post, member, epoch_day(day))

  rule = post.reserved_for else return true
  var group = Set<Str>()
  for at, appointment in appointments {
    spec so_far = members_of(appointments[..at], rule.group, epoch_day(day))

    invariant group.size == so_far.size()
      and every name: Text { group.has(name) == so_far.has(name) }

    if appointment.covers(day) and appointment.is_to_group(rule.group) {
      group.add(appointment.member)
    }
  }

  group.has(member) and group.size >= rule.min_size
}

// Those of the day's posts that are held or covered, in their order.
fn holdings_on(
  council: Council,
  appointments: [Appointment],
  posts: [Post],
  day: Date,
) -> List<Holding> {
  claim if is_in_period(council.period, day) {
    result == posts.flat_map(post => holdings_of(council, appointments, post, epoch_day(day)))
  }

  // Nobody acts in a post that somebody holds.
  claim every holding in result {
    if holding.is_acting {
      not appointments.any(each => each.is_to_post(holding.post) and each.covers(day))
    }
  }

  // Nor in one whose vacancy is short.
  claim every holding in result {
    if holding.is_acting and is_in_period(council.period, day) {
      is_long_vacant(council, appointments, holding.post, epoch_day(day))
    }
  }

  holders = appointments.filter(each => each.role is :post(_) and each.covers(day))
  var holdings = List<Holding>()
  for post in posts {
    invariant are_all_covering(appointments, holdings, day)

    spec earlier = holdings
    deputy = acting_deputy(council, appointments, post, day)
    filled_from = deputy else post.name
    proof holders_are_in_force(appointments, filled_from, day)
    for seen, appointment in holders {
      invariant are_all_covering(appointments, holdings, day)
      invariant if is_in_period(council.period, day) {
        holdings
          == earlier + holders_of(holders[..seen], filled_from, epoch_day(day))
            .map(holder => holding_of(council, appointments, post, holder, epoch_day(day)))
      }

      if not appointment.is_to_post(filled_from) { continue }
      holdings.push(Holding {
        member: appointment.member,
        post: post.name,
        appointment: appointment.id,
        allowance: post.allowance,
        is_acting: deputy is not none,
        is_eligible: is_eligible(appointments, post, appointment.member, day),
      })
    }
  }

  holdings
}

// Who holds what on this day, and who is paid, if these are its appointments and its scheme.
fn roster_on(council: Council, appointments: [Appointment], scheme: Scheme, day: Date) -> Roster {
  claim result.cap == scheme.cap
  claim if is_in_period(council.period, day) {
    result.places == places_by(council, appointments, scheme, epoch_day(day))
  }

  places.fill_places(holdings_on(council, appointments, scheme.posts, day), scheme.cap)
}

// The holdings of this post among a day's places, at the post's allowance.
spec fn holdings_at(places: [Place], post: Post) -> [Holding] {
  places
    .filter(place => place.holding.post == post.name)
    .map(place => Holding { ..place.holding, allowance: post.allowance })
}

pub spec fn places_under(places: [Place], scheme: Scheme) -> [Place] {
  places_of(scheme.posts.flat_map(post => holdings_at(places, post)), scheme.cap)
}

// Who would be paid what if this roster's day had another scheme. No amendment changes who fills a
// post, so this spares a second search of the appointments.
pub fn roster_under(roster: Roster, scheme: Scheme) -> Roster {
  claim result.places == places_under(roster.places, scheme)

  var holdings = List<Holding>()
  for at, post in scheme.posts {
    invariant holdings == scheme.posts[..at].flat_map(each => holdings_at(roster.places, each))

    spec earlier = holdings
    for seen, place in roster.places {
      invariant holdings == earlier + holdings_at(roster.places[..seen], post)

      if place.holding.post == post.name {
        holdings.push(Holding { ..place.holding, allowance: post.allowance })
      }
    }
  }

  places.fill_places(holdings, scheme.cap)
}

pub data Day {
  date: Date,
  roster: Frozen<Roster>,
  is_repeat: Bool = false,  // It's known to have the roster of the day before it in its list.
}

pub spec fn are_marked(days: [Day]) -> Bool {
  every i in 1..days.size {
    if days[i].is_repeat { days[i].roster.places == days[i - 1].roster.places }
  }
}

// The yearly allowance of the one post that this member is paid for on the day.
pub fn Day.allowance(self, member: Str) -> Amount { @roster.paid_post(member)?.allowance else 0 }

// Whether these are the rosters that the rules give for these dates, by this record.
pub spec fn are_days_by(council: Council, record: [Entry], dates: [Date], days: [Day]) -> Bool {
  days.size == dates.size and every i, day in days {
    day.date == dates[i] and day.roster.places == places_on(council, record, epoch_day(dates[i]))
  }
}

// The roster for each of these dates.
pub fn days_by(council: Council, take record: List<Entry>, dates: [Date]) -> List<Day> {
  claim result.size == dates.size and are_marked(result)
  claim every i, day in result {
    day.date == dates[i]
      and day.roster.cap == scheme_for(council, old record, epoch_day(day.date)).cap
  }

  claim if every date in dates { is_in_period(council.period, date) } {
    are_days_by(council, old record, dates, result)
  }

  spec whole = record
  amendments = records.amendments_of(council, record)
  appointments = records.appointments_of(record)
  var days = List<Day>()
  for at, date in dates {
    // The day before's roster is right, which is what lets it be reused.
    invariant if every each in dates { is_in_period(council.period, each) } {
      are_days_by(council, whole, dates[..at], days)
    }

    // A vacancy is long or short as a whole, so only a start, an end or an amendment can change
    // the roster.
    day = if days.last() is some(previous)
        and is_unchanged(appointments, amendments, previous.date, date) {
      proof quiet_day_keeps_places(council, whole, epoch_day(previous.date))
      Day { date, roster: previous.roster, is_repeat: true }
    } else {
      scheme = scheme_on(council.scheme, amendments, date)
      Day { date, roster: Frozen.of(roster_on(council, appointments, scheme, date)) }
    }

    days.push(day)
  }

  days
}

// Whether `date` is the day after `previous`, with the same appointments and amendments in force.
fn is_unchanged(
  appointments: [Appointment],
  amendments: [Amendment],
  previous: Date,
  date: Date,
) -> Bool {
  claim if result {
    epoch_day(date) == epoch_day(previous) + 1
      and is_quiet_after(appointments, epoch_day(previous))
      and is_unamended_after(amendments, epoch_day(previous))
  }

  time.days_between(previous, date) == 1
    and appointments.all(each => each.from != date and each.to != previous)
    and amendments.all(each => each.from != date)
}
