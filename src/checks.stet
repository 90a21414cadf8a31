// Refuses entries that are misspelled or that contradict each other, since any answer worked out
// from them would pay the wrong people.
part proofs/checks

import time { Date }
import unicode
import ./amendments { has_distinct_names, has_full_order, has_full_orders, keeps_limit }
import ./clashes { has_no_clashes }
import ./corrections { final_record, record_after }
import ./council { Amendment, Appointment, Council, Period, Scheme, Waiver }
import ./declines { declined_ids }
import ./problems { Kind, Problem }
import ./records { amendments_in, appointments_in, first_record, has_unique_ids, without_repeats }

// Each amendment that a member declines on a day doubles the work of finding what they're due.
const max_declined = 10

// No two differ only in case or outer spaces.
spec fn are_unlike(names: [Text]) -> Bool {
  every j in 0..names.size {
    every i in 0..j { unicode.name_key(names[i]) != unicode.name_key(names[j]) }
  }
}

// Whether any appointment or amendment in the file has just this id, even one that's canceled.
spec fn is_entered(council: Council, id: Text) -> Bool {
  is_amendment_id(council, id)
    or (any each in council.appointments { each.id == id })
    or any correction in council.corrections { correction is :add(added) and added.id == id }
}

// No two ids in the file differ only in case or outer spaces, so a correction or a waiver can't
// mistake one for the other.
pub spec fn has_clear_ids(council: Council) -> Bool {
  every one: Text {
    every other: Text {
      if is_entered(council, one) and is_entered(council, other) and one != other {
        unicode.name_key(one) != unicode.name_key(other)
      }
    }
  }
}

// No version of the record takes an allowance past the limit.
pub spec fn is_within_limit(council: Council) -> Bool {
  every count in 0..=council.corrections.size {
    keeps_limit(council.scheme, amendments_in(council, record_after(council, count)))
  }
}

// Whether some amendment in the file has just this id.
spec fn is_amendment_id(council: Council, id: Text) -> Bool {
  (any each in council.amendments { each.id == id })
    or any correction in council.corrections { correction is :amend(late) and late.id == id }
}

// No waiver is passed over because the id that it declines is misspelled.
spec fn declines_only_amendments(council: Council) -> Bool {
  every waiver in council.waivers {
    if waiver.declines is some(id) { is_amendment_id(council, id) }
  }
}

// No amount is given up twice because its waiver was entered twice.
spec fn has_no_repeated_amount(waivers: [Waiver]) -> Bool {
  every j, later in waivers {
    every i in 0..j {
      first = waivers[i]
      later.yearly is none
        or (first.member, first.from, first.to, first.yearly)
          != (later.member, later.from, later.to, later.yearly)
    }
  }
}

spec fn declined_count(waivers: [Waiver], member: Str, date: Date) -> Int {
  without_repeats(declined_ids(waivers, member, date)).size
}

// Nobody declines more than ten different amendments on any day.
spec fn declines_few(waivers: [Waiver]) -> Bool {
  every member: Text {
    every date: Date { declined_count(waivers, member, date) <= 10 }
  }
}

// Each waiver means one thing, which can be worked out.
pub spec fn has_clear_waivers(council: Council) -> Bool {
  declines_only_amendments(council)
    and has_no_repeated_amount(council.waivers)
    and declines_few(council.waivers)
}

// Names that differ only in case or outer spaces are one name, or a member could draw under both.
fn check_distinct(kind: Kind, names: [Text]) {
  claim if succeeds { names.all_distinct(name => name) and are_unlike(names) }

  var seen = Set<Text>()
  for at, name in names {
    invariant every earlier in names[..at] { seen.has(unicode.name_key(earlier)) }

    if not seen.add(unicode.name_key(name)) { fail Problem.listed_twice(kind, name) }
  }
}

fn check_listed(kind: Kind, names: [Text], name: Str) {
  if not names.has(name) { fail Problem.unknown(kind, name) }
}

fn check_scheme(scheme: Scheme) {
  claim if succeeds { has_distinct_names(scheme.posts) }

  post_names = scheme.posts.map(post => post.name)
  check_distinct(:post, post_names)
  check_distinct(:group, scheme.groups)
  for post in scheme.posts {
    if post.deputy is some(deputy) {
      check_listed(:post, post_names, deputy)
      if deputy == post.name { fail Problem.own_deputy(post.name) }
    }

    if post.reserved_for is some(rule) { check_listed(:group, scheme.groups, rule.group) }
  }
}

fn check_appointment(council: Council, appointment: Appointment) {
  check_listed(:member, council.members, appointment.member)
  match appointment.role {
    :post(name) => if not council.scheme.posts.any(post => post.name == name) {
      fail Problem.unknown(:post, name)
    }
    :group(name) => check_listed(:group, council.scheme.groups, name)
  }
}

fn check_amendment(scheme: Scheme, amendment: Amendment) {
  claim if succeeds { has_full_order(scheme, amendment) }

  post_names = scheme.posts.map(post => post.name)
  if amendment.allowances is some(listed) {
    for (name, _) in listed.by_post { check_listed(:post, post_names, name) }
    check_distinct(:post, listed.by_post.map(each => each.0))
  }

  if amendment.order is some(order) {
    for name in order { check_listed(:post, post_names, name) }
    check_distinct(:post, order)
    if post_names.first_where(name => not order.has(name)) is some(missing) {
      fail Problem.left_out_of_order(amendment.id, missing)
    }
  }
}

// The id of each appointment in the file, even one that's canceled.
fn appointment_ids(council: Council) -> List<Text> {
  council.appointments.map(each => each.id)
    + council.corrections.filter_map(each => if each is :add(added) { added.id } else { none })
}

// A waiver that declines an id that's canceled would miss it if it came back spelled another way.
fn check_spellings(ids: [Text]) {
  claim if succeeds {
    every one in ids {
      every other in ids {
        one == other or unicode.name_key(one) != unicode.name_key(other)
      }
    }
  }

  var spellings = Map<Text, Text>()
  for at, id in ids {
    invariant every earlier in ids[..at] { spellings.get(unicode.name_key(earlier)) == earlier }

    first = spellings.get_or_insert(unicode.name_key(id), id)
    if first != id { fail Problem.spelled_two_ways(first, id) }
  }
}

// No id is both an appointment's and an amendment's, even if one of them is canceled first. A
// correction that adds an id that's in use is refused when it's applied.
fn check_ids(council: Council) {
  claim if succeeds {
    has_unique_ids(first_record(council)) and has_clear_ids(council)
  }

  of_appointments = appointment_ids(council)
  of_amendments = records.amendment_ids(council)
  check_spellings(of_appointments + of_amendments)
  if of_amendments.first_where(id => of_appointments.has(id)) is some(id) {
    fail Problem.serves_both(id)
  }

  check_distinct(:appointment, council.appointments.map(each => each.id))
  check_distinct(:amendment, records.as_first_recorded(council).map(each => each.id()))
}

// Payroll may have followed any version of the record, so each has to have possible allowances.
fn check_allowances(council: Council) {
  claim if succeeds { is_within_limit(council) }

  var record = records.as_first_recorded(council)
  amendments.check_limit(council.scheme, records.amendments_of(council, record))
  for at, correction in council.corrections {
    invariant record == record_after(council, at)

    corrections.apply(edit record, correction)
    amendments.check_limit(council.scheme, records.amendments_of(council, record))
  }
}

// A full waiver or a `declines` does no harm if it's repeated, but yearly amounts add up.
fn check_no_repeats(waivers: [Waiver]) {
  claim succeeds == has_no_repeated_amount(waivers)

  for at, waiver in waivers {
    if waiver.yearly is not none and waivers[..at].has(waiver) {
      fail Problem.waived_twice(waiver.member, waiver.from)
    }
  }
}

fn count_declined(waivers: [Waiver], member: Str, day: Date) -> Int {
  claim result == declined_count(waivers, member, day)

  var ids = List<Text>()
  for at, waiver in waivers {
    invariant ids == without_repeats(declined_ids(waivers[..at], member, day))

    if waiver.member == member and waiver.covers(day) and waiver.declines is some(id) {
      ids.push_unique(id)
    }
  }

  ids.size
}

// A member can only come to decline more on the first day of one of their waivers.
fn check_declined_counts(waivers: [Waiver]) {
  claim succeeds == declines_few(waivers)

  for waiver in waivers {
    if count_declined(waivers, waiver.member, waiver.from) > max_declined {
      fail Problem.declines_too_many(waiver.member, waiver.from)
    }
  }

  proof first_days_are_enough(waivers)
}

// Payments are for whole months, so they can't be set against a period that has only part of one.
pub fn check_whole_months(period: Period) {
  claim succeeds
    == (period.from.day == 1
      and period.to.day == time.days_in_month(period.to.year, period.to.month))

  from = period.from.year_month().first_day()
  to = period.to.year_month().last_day()
  if period.from != from or period.to != to { fail Problem.part_month(from, to) }
}

pub fn check_entries(council: Council) {
  claim if succeeds {
    council.members.all_distinct(name => name) and has_unique_ids(first_record(council))
  }

  claim if succeeds { has_no_clashes(appointments_in(final_record(council))) }
  claim if succeeds { has_clear_ids(council) and is_within_limit(council) }
  claim if succeeds { has_full_orders(council) and has_clear_waivers(council) }

  claim if succeeds {
    every each in appointments_in(final_record(council)) { council.members.has(each.member) }
  }

  claim if succeeds {
    every waiver in council.waivers { council.members.has(waiver.member) }
  }

  check_scheme(council.scheme)
  check_distinct(:member, council.members)
  check_ids(council)
  latest = corrections.corrected(council)
  for amendment in council.amendments { check_amendment(council.scheme, amendment) }
  for appointment in council.appointments { check_appointment(council, appointment) }
  for correction in council.corrections {
    if correction is :add(added) { check_appointment(council, added) }
    if correction is :amend(late) { check_amendment(council.scheme, late) }
  }

  check_allowances(council)
  amendment_ids = records.amendment_ids(council)
  for waiver in council.waivers {
    check_listed(:member, council.members, waiver.member)
    if waiver.declines is some(id) { check_listed(:amendment, amendment_ids, id) }
  }

  check_no_repeats(council.waivers)
  check_declined_counts(council.waivers)
  proof corrections.members_stay_listed(council, council.corrections.size)

  // Earlier versions of the record may clash, since that's what some corrections are there to mend.
  clashes.check_no_clashes(records.appointments_of(latest))
}
