// Why one day's roster can stand for another's.
part of holdings

// Whether the same appointments are in force on the next day.
spec fn is_quiet_after(record: [Appointment], day: Int) -> Bool {
  every each in record { is_in_force(each, day) == is_in_force(each, day + 1) }
}

spec fn is_quiet_in_period(period: Period, record: [Appointment], day: Int) -> Bool {
  epoch_day(period.from) <= day < epoch_day(period.to) and is_quiet_after(record, day)
}

proof fn long_vacancy_spreads(
  council: Council,
  record: [Appointment],
  post: Str,
  day: Int,
  next: Int,
) {
  require day - 1 <= next <= day + 1, -1_000_000 <= next <= 3_000_000
  require is_long_vacant(council, record, post, day), is_vacant(council.period, record, post, next)
  claim is_long_vacant(council, record, post, next)

  prove every run: Vacancy {
    if run.first <= day <= run.last
        and run.last - run.first + 1 >= council.scheme.long_vacancy_days
        and is_vacant_through(council.period, record, post, run.first, run.last) {
      is_long_vacant(council, record, post, next)
    }
  } by {
    wider = Vacancy { first: min(run.first, next), last: max(run.last, next) }
    prove is_vacant_through(council.period, record, post, wider.first, wider.last)
  }
}

proof fn quiet_day_keeps_holdings(council: Council, record: [Appointment], post: Post, day: Int) {
  require is_quiet_in_period(council.period, record, day)
  claim holdings_of(council, record, post, day) == holdings_of(council, record, post, day + 1)

  prove is_vacant(council.period, record, post.name, day)
    == is_vacant(council.period, record, post.name, day + 1)

  if is_long_vacant(council, record, post.name, day) {
    long_vacancy_spreads(council, record, post.name, day, day + 1)
  }

  if is_long_vacant(council, record, post.name, day + 1) {
    long_vacancy_spreads(council, record, post.name, day + 1, day)
  }

  prove is_covered(council, record, post, day) == is_covered(council, record, post, day + 1)
  if post.reserved_for is some(rule) { quiet_day_keeps_group(record, rule.group, day) }
  prove every member: Text {
    qualifies(record, post, member, day) == qualifies(record, post, member, day + 1)
  }

  quiet_day_keeps_holders(record, post.name, day)
  quiet_day_keeps_holders(record, post.deputy else post.name, day)
}

proof fn quiet_day_keeps_holders(record: [Appointment], post: Str, day: Int) {
  require is_quiet_after(record, day)
  claim holders_of(record, post, day) == holders_of(record, post, day + 1)

  filter_same(record, each => holds(each, post, day), each => holds(each, post, day + 1))
}

proof fn quiet_day_keeps_group(record: [Appointment], group: Str, day: Int) {
  require is_quiet_after(record, day)
  claim identical(members_of(record, group, day), members_of(record, group, day + 1))
}

proof fn quiet_day_keeps_places(council: Council, record: [Appointment], day: Int) {
  claim if is_quiet_in_period(council.period, record, day) {
    places_on(council, record, day) == places_on(council, record, day + 1)
  }

  if is_quiet_in_period(council.period, record, day) {
    posts = council.scheme.posts
    prove every post in posts {
      holdings_of(council, record, post, day) == holdings_of(council, record, post, day + 1)
    } by {
      quiet_day_keeps_holdings(council, record, post, day)
    }

    flat_map_same(
      posts,
      post => holdings_of(council, record, post, day),
      posts,
      post => holdings_of(council, record, post, day + 1),
    )
  }
}

// Each place comes from an appointment in force, and nobody acts in a post unless it's long vacant.
pub proof fn place_is_from_record(council: Council, record: [Appointment], day: Int, place: Place) {
  require places_on(council, record, day).has(place)
  claim any each in record { each.member == place.holding.member }
  claim if place.holding.is_acting { is_long_vacant(council, record, place.holding.post, day) }

  prove any post in council.scheme.posts {
    holdings_of(council, record, post, day).has(place.holding)
  }
}
