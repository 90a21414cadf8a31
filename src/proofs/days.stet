// Why one day's roster can stand for the next day's.
part of days

// Whether the same appointments are in force on the next day.
spec fn is_quiet_after(record: [Appointment], day: Int) -> Bool {
  every each in record { is_in_force(each, day) == is_in_force(each, day + 1) }
}

spec fn is_quiet_in_period(period: Period, record: [Appointment], day: Int) -> Bool {
  epoch_day(period.from) <= day < epoch_day(period.to) and is_quiet_after(record, day)
}

proof fn quiet_day_keeps_holdings(council: Council, record: [Appointment], post: Post, day: Int) {
  require is_quiet_in_period(council.period, record, day)
  claim holdings_of(council, record, post, day) == holdings_of(council, record, post, day + 1)

  if is_long_vacant(council, record, post.name, day) {
    long_vacancy_spreads(council, record, post.name, day, day + 1)
  }

  if is_long_vacant(council, record, post.name, day + 1) {
    long_vacancy_spreads(council, record, post.name, day + 1, day)
  }

  if post.reserved_for is some(rule) { quiet_day_keeps_group(record, rule.group, day) }

  // Whoever fills the post is the same, be it the holder or the deputy.
  quiet_day_keeps_holders(record, post.name, day)
  quiet_day_keeps_holders(record, post.deputy else post.name, day)
}

proof fn quiet_day_keeps_holders(record: [Appointment], post: Str, day: Int) {
  require is_quiet_after(record, day)
  claim holders_of(record, post, day) == holders_of(record, post, day + 1)
}

proof fn quiet_day_keeps_group(record: [Appointment], group: Str, day: Int) {
  require is_quiet_after(record, day)
  claim identical(members_of(record, group, day), members_of(record, group, day + 1))
}

proof fn quiet_day_keeps_places(council: Council, record: [Entry], day: Int) {
  spec appointments = appointments_in(record)

  require is_unamended_after(amendments_in(council, record), day)

  claim scheme_for(council, record, day) == scheme_for(council, record, day + 1)
  claim if is_quiet_in_period(council.period, appointments, day) {
    places_on(council, record, day) == places_on(council, record, day + 1)
  }

  quiet_day_keeps_scheme(council.scheme, amendments_in(council, record), day)
  if is_quiet_in_period(council.period, appointments, day) {
    posts = scheme_for(council, record, day).posts
    prove every post in posts {
      holdings_of(council, appointments, post, day)
        == holdings_of(council, appointments, post, day + 1)
    } by {
      quiet_day_keeps_holdings(council, appointments, post, day)
    }

    same_holdings_same_places(
      council,
      appointments,
      appointments,
      scheme_for(council, record, day),
      day,
      day + 1,
    )
  }
}
