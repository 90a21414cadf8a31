// Works out when a post is vacant, and whether that's for long enough to promote its deputy.
part proofs/vacancies

import time { Date, epoch_day }
import ./council { Appointment, Council, Period, Post, holds, is_in_period }
import ./records { listed }

// Whether the post is known to have had no holder on this day. A day outside the period only counts
// if a holder is recorded beyond it, or if `known_until` reaches it.
pub spec fn is_vacant(period: Period, record: [Appointment], post: Str, day: Int) -> Bool {
  is_after_start = epoch_day(period.from) <= day
    or any each in record { each.is_to_post(post) and epoch_day(each.from) < day }
  is_before_end = day <= epoch_day(period.to)
    or day <= epoch_day(period.known_until else period.to)
    or any each in record { each.is_to_post(post) and epoch_day(each.from) > day }
  is_after_start and is_before_end and every each in record { not holds(each, post, day) }
}

spec fn is_vacant_through(
  period: Period,
  record: [Appointment],
  post: Str,
  first: Int,
  last: Int,
) -> Bool {
  every day in first..=last { is_vacant(period, record, post, day) }
}

// Whether this day is one of at least `long_vacancy_days` in a row on which the post is vacant.
pub spec fn is_long_vacant(council: Council, record: [Appointment], post: Str, day: Int) -> Bool {
  any run: Vacancy {
    run.first <= day <= run.last
      and run.last - run.first + 1 >= council.scheme.long_vacancy_days
      and is_vacant_through(council.period, record, post, run.first, run.last)
  }
}

// A run of days in which nobody holds a post, as day numbers.
data Vacancy { first: Int, last: Int }

// The whole vacancy that this day falls in, which may reach outside the period. Returns none if
// somebody holds the post.
fn vacancy_at(period: Period, appointments: [Appointment], post: Str, day: Date) -> Vacancy? {
  claim (result is none) == appointments.any(each => each.is_to_post(post) and each.covers(day))
  claim (result is none) == any each in appointments { holds(each, post, epoch_day(day)) }

  // It's vacant throughout, and no longer.
  claim if is_in_period(period, day) and result is some(run) {
    run.first <= epoch_day(day) <= run.last
      and is_vacant_through(period, appointments, post, run.first, run.last)
      and not is_vacant(period, appointments, post, run.first - 1)
      and not is_vacant(period, appointments, post, run.last + 1)
  }

  var first: Int? = none, last: Int? = none
  for at, appointment in appointments {
    invariant every each in appointments[..at] {
      if each.is_to_post(post) {
        (last is some(end) and end < epoch_day(each.from))
          or (first is some(start) and each.to is some(to) and epoch_day(to) < start)
      }
    }

    invariant if first is some(start) {
      start <= epoch_day(day) and any each in appointments { holds(each, post, start - 1) }
    }

    invariant if last is some(end) {
      epoch_day(day) <= end and any each in appointments { holds(each, post, end + 1) }
    }

    if not appointment.is_to_post(post) { continue }
    if appointment.from > day {
      day_before = appointment.from.day_number() - 1
      last = min(day_before, last else day_before)
    } else if appointment.to is some(to) and to < day {
      day_after = to.day_number() + 1
      first = max(day_after, first else day_after)
    } else {
      return none
    }
  }

  Vacancy {
    first: first else period.from.day_number(),
    last: last else period.last_known_day().day_number(),
  }
}

// The post whose holder acts in this one on this day, if a long vacancy calls for that.
pub fn acting_deputy(
  council: Council,
  appointments: [Appointment],
  post: Post,
  day: Date,
) -> Text? {
  claim if is_in_period(council.period, day) {
    result
      == if is_long_vacant(council, appointments, post.name, epoch_day(day)) {
        post.deputy
      } else {
        none
      }
  }

  claim if result is not none {
    not appointments.any(each => each.is_to_post(post.name) and each.covers(day))
  }

  deputy = try post.deputy
  vacancy = try vacancy_at(council.period, appointments, post.name, day)
  if vacancy.last - vacancy.first + 1 >= council.scheme.long_vacancy_days { deputy } else { none }
}
