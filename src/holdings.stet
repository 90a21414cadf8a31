// Works out who holds which post on a day.
part proofs/holdings

import time { Date, epoch_day }
import ./amendments { scheme_by }
import ./clashes { are_apart, has_shared_post }
import ./council { Appointment, Council, Post, Scheme, holds, is_in_force, is_in_period }
import ./money { Amount }
import ./places { Holding, Place, Roster, places_of }
import ./records {
  Entry, amendments_in, appointments_in, entry_for, has_unique_ids, is_yet_to_begin, listed,
  with_entry,
}
import ./vacancies {
  acting_deputy, is_long_vacant, is_vacant, keeps_vacancies, long_vacancy_is_near,
  swap_keeps_vacancy,
}

spec fn is_in_group(appointment: Appointment, group: Str, day: Int) -> Bool {
  appointment.role is :group(name) and name == group and is_in_force(appointment, day)
}

pub spec fn members_of(record: [Appointment], group: Str, day: Int) -> SpecSet<Text> {
  claim every member: Text {
    result.has(member)
      == any each in record { each.member == member and is_in_group(each, group, day) }
  }

  last = record.last() else return SpecSet<Text>()
  others = members_of(record[..record.size - 1], group, day)
  if is_in_group(last, group, day) { others.with_key(last.member) } else { others }
}

spec fn qualifies(record: [Appointment], post: Post, member: Text, day: Int) -> Bool {
  rule = post.reserved_for else return true
  group = members_of(record, rule.group, day)
  group.has(member) and group.size() >= rule.min_size
}

spec fn is_covered(council: Council, record: [Appointment], post: Post, day: Int) -> Bool {
  post.deputy is not none and is_long_vacant(council, record, post.name, day)
}

spec fn holding_of(
  council: Council,
  record: [Appointment],
  post: Post,
  holder: Appointment,
  day: Int,
) -> Holding {
  Holding {
    member: holder.member,
    post: post.name,
    appointment: holder.id,
    allowance: post.allowance,
    is_acting: is_covered(council, record, post, day),
    is_eligible: qualifies(record, post, holder.member, day),
  }
}

pub spec fn holders_of(record: [Appointment], post: Str, day: Int) -> [Appointment] {
  record.filter(each => holds(each, post, day))
}

// A post is filled by its holder, or in a long vacancy by its deputy.
pub spec fn holdings_of(
  council: Council,
  record: [Appointment],
  post: Post,
  day: Int,
) -> [Holding] {
  filled_from = if is_covered(council, record, post, day) {
    post.deputy else post.name
  } else {
    post.name
  }

  holders_of(record, filled_from, day).map(holder => holding_of(council, record, post, holder, day))
}

pub spec fn places_by(
  council: Council,
  appointments: [Appointment],
  scheme: Scheme,
  day: Int,
) -> [Place] {
  holdings = scheme.posts.flat_map(post => holdings_of(council, appointments, post, day))
  places_of(holdings, scheme.cap)
}

// The scheme that the rules give a day, by this record.
pub spec fn scheme_for(council: Council, record: [Entry], day: Int) -> Scheme {
  scheme_by(council.scheme, amendments_in(council, record), day)
}

// What the rules make of a day, by this record. Its posts compete in that day's order.
pub spec fn places_on(council: Council, record: [Entry], day: Int) -> [Place] {
  places_by(council, appointments_in(record), scheme_for(council, record, day), day)
}

// The yearly allowance of the post that this member is paid for among these places.
pub spec fn allowance_in(places: [Place], member: Str) -> Amount {
  paid = places.first_where(place => place.status == :paid and place.holding.member == member)
    else return 0
  paid.holding.allowance
}

// The yearly allowance that the rules give this member on the day, by this record.
pub spec fn allowance_by(council: Council, record: [Entry], member: Str, date: Date) -> Amount {
  allowance_in(places_on(council, record, epoch_day(date)), member)
}

// Entering, changing or canceling an amendment never changes a day before its `from`.
pub proof fn earlier_days_stay(
  council: Council,
  record: [Entry],
  id: Text,
  entry: Entry?,
  day: Int,
) {
  require has_unique_ids(record), if entry is some(now) { now.id() == id }
  require is_yet_to_begin(entry_for(record, id), day), is_yet_to_begin(entry, day)
  claim places_on(council, with_entry(record, id, entry), day) == places_on(council, record, day)

  records.later_amendment_keeps_the_rest(council, record, id, entry, day)
}

// Whether this member meets the post's rule about party groups on this day.
fn is_eligible(appointments: [Appointment], post: Post, member: Str, day: Date) -> Bool {
  claim result == qualifies(appointments, post, member, epoch_day(day))

  rule = post.reserved_for else return true
  var group = Set<Str>()
  for at, appointment in appointments {
    spec so_far = members_of(appointments[..at], rule.group, epoch_day(day))

    invariant group.size == so_far.size()
      and every name: Text { group.has(name) == so_far.has(name) }

    if appointment.covers(day) and appointment.is_to_group(rule.group) {
      group.add(appointment.member)
    }
  }

  group.has(member) and group.size >= rule.min_size
}

// Those of the day's posts that are held or covered, in their order.
fn holdings_on(
  council: Council,
  appointments: [Appointment],
  posts: [Post],
  day: Date,
) -> List<Holding> {
  claim if is_in_period(council.period, day) {
    result == posts.flat_map(post => holdings_of(council, appointments, post, epoch_day(day)))
  }

  // Nobody acts in a post that somebody holds.
  claim every holding in result {
    if holding.is_acting {
      not appointments.any(each => each.is_to_post(holding.post) and each.covers(day))
    }
  }

  // Nor in one whose vacancy is short.
  claim every holding in result {
    if holding.is_acting and is_in_period(council.period, day) {
      is_long_vacant(council, appointments, holding.post, epoch_day(day))
    }
  }

  holders = appointments.filter(each => each.role is :post(_) and each.covers(day))
  var holdings = List<Holding>()
  for post in posts {
    invariant are_all_covering(appointments, holdings, day)

    spec earlier = holdings
    deputy = acting_deputy(council, appointments, post, day)
    filled_from = deputy else post.name
    proof holders_are_in_force(appointments, filled_from, day)
    for seen, appointment in holders {
      invariant are_all_covering(appointments, holdings, day)
      invariant if is_in_period(council.period, day) {
        holdings
          == earlier + holders_of(holders[..seen], filled_from, epoch_day(day))
            .map(holder => holding_of(council, appointments, post, holder, epoch_day(day)))
      }

      if not appointment.is_to_post(filled_from) { continue }
      holdings.push(Holding {
        member: appointment.member,
        post: post.name,
        appointment: appointment.id,
        allowance: post.allowance,
        is_acting: deputy is not none,
        is_eligible: is_eligible(appointments, post, appointment.member, day),
      })
    }
  }

  holdings
}

// Who holds what on this day, and who is paid, if these are its appointments and its scheme.
pub fn roster_on(
  council: Council,
  appointments: [Appointment],
  scheme: Scheme,
  day: Date,
) -> Roster {
  claim result.cap == scheme.cap
  claim if is_in_period(council.period, day) {
    result.places == places_by(council, appointments, scheme, epoch_day(day))
  }

  places.fill_places(holdings_on(council, appointments, scheme.posts, day), scheme.cap)
}
