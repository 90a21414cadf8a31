// Why a vacancy is long or short as a whole, and only nearby days decide which.
part of vacancies

pub proof fn long_vacancy_spreads(
  council: Council,
  record: [Appointment],
  post: Str,
  day: Int,
  next: Int,
) {
  require day - 1 <= next <= day + 1, -1_000_000 <= next <= 3_000_000
  require is_long_vacant(council, record, post, day), is_vacant(council.period, record, post, next)
  claim is_long_vacant(council, record, post, next)

  prove every run: Vacancy {
    if run.first <= day <= run.last
        and run.last - run.first + 1 >= council.scheme.long_vacancy_days
        and is_vacant_through(council.period, record, post, run.first, run.last) {
      is_long_vacant(council, record, post, next)
    }
  } by {
    wider = Vacancy { first: min(run.first, next), last: max(run.last, next) }
    prove is_vacant_through(council.period, record, post, wider.first, wider.last)
  }
}

// Whether the appointment holds the post on this day, or shows that it was vacant outside the
// period.
pub spec fn bears_on(
  period: Period,
  appointment: Appointment?,
  post: Str,
  day: Int,
) -> (Bool, Bool, Bool) {
  each = appointment else return (false, false, false)
  (
    holds(each, post, day),
    each.is_to_post(post) and epoch_day(each.from) < day < epoch_day(period.from),
    each.is_to_post(post) and epoch_day(period.to) < day < epoch_day(each.from),
  )
}

// Whether the post is vacant on the same days near this one, with either in the record.
pub spec fn keeps_vacancies(
  council: Council,
  was: Appointment?,
  now: Appointment?,
  post: Str,
  day: Int,
) -> Bool {
  nearby = council.scheme.long_vacancy_days
  every near in day - nearby..=day + nearby {
    bears_on(council.period, was, post, near) == bears_on(council.period, now, post, near)
  }
}

pub proof fn long_vacancy_is_near(
  council: Council,
  one: [Appointment],
  other: [Appointment],
  post: Str,
  day: Int,
) {
  spec nearby = council.scheme.long_vacancy_days

  require -1_000_000 <= day <= 3_000_000, is_long_vacant(council, one, post, day)
  require every near in day - nearby..=day + nearby {
    is_vacant(council.period, one, post, near) == is_vacant(council.period, other, post, near)
  }

  claim is_long_vacant(council, other, post, day)

  prove every run: Vacancy {
    if run.first <= day <= run.last
        and run.last - run.first + 1 >= nearby
        and is_vacant_through(council.period, one, post, run.first, run.last) {
      is_long_vacant(council, other, post, day)
    }
  } by {
    cut = Vacancy { first: max(run.first, day - nearby), last: min(run.last, day + nearby) }
    prove is_vacant_through(council.period, other, post, cut.first, cut.last)
  }
}

pub proof fn swap_keeps_vacancy(
  period: Period,
  front: [Appointment],
  was: Appointment?,
  now: Appointment?,
  back: [Appointment],
  post: Str,
  day: Int,
) {
  require bears_on(period, was, post, day) == bears_on(period, now, post, day)
  claim is_vacant(period, front + listed(was) + back, post, day)
    == is_vacant(period, front + listed(now) + back, post, day)
}
