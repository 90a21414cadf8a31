// Why one roster can stand for another: the next day's, a reordered record's or another scheme's.
part of holdings

// Whether the same appointments are in force on the next day.
spec fn is_quiet_after(record: [Appointment], day: Int) -> Bool {
  every each in record { is_in_force(each, day) == is_in_force(each, day + 1) }
}

spec fn is_quiet_in_period(period: Period, record: [Appointment], day: Int) -> Bool {
  epoch_day(period.from) <= day < epoch_day(period.to) and is_quiet_after(record, day)
}

proof fn long_vacancy_spreads(
  council: Council,
  record: [Appointment],
  post: Str,
  day: Int,
  next: Int,
) {
  require day - 1 <= next <= day + 1, -1_000_000 <= next <= 3_000_000
  require is_long_vacant(council, record, post, day), is_vacant(council.period, record, post, next)
  claim is_long_vacant(council, record, post, next)

  prove every run: Vacancy {
    if run.first <= day <= run.last
        and run.last - run.first + 1 >= council.scheme.long_vacancy_days
        and is_vacant_through(council.period, record, post, run.first, run.last) {
      is_long_vacant(council, record, post, next)
    }
  } by {
    wider = Vacancy { first: min(run.first, next), last: max(run.last, next) }
    prove is_vacant_through(council.period, record, post, wider.first, wider.last)
  }
}

proof fn quiet_day_keeps_holdings(council: Council, record: [Appointment], post: Post, day: Int) {
  require is_quiet_in_period(council.period, record, day)
  claim holdings_of(council, record, post, day) == holdings_of(council, record, post, day + 1)

  if is_long_vacant(council, record, post.name, day) {
    long_vacancy_spreads(council, record, post.name, day, day + 1)
  }

  if is_long_vacant(council, record, post.name, day + 1) {
    long_vacancy_spreads(council, record, post.name, day + 1, day)
  }

  if post.reserved_for is some(rule) { quiet_day_keeps_group(record, rule.group, day) }

  // Whoever fills the post is the same, be it the holder or the deputy.
  quiet_day_keeps_holders(record, post.name, day)
  quiet_day_keeps_holders(record, post.deputy else post.name, day)
}

proof fn quiet_day_keeps_holders(record: [Appointment], post: Str, day: Int) {
  require is_quiet_after(record, day)
  claim holders_of(record, post, day) == holders_of(record, post, day + 1)
}

proof fn quiet_day_keeps_group(record: [Appointment], group: Str, day: Int) {
  require is_quiet_after(record, day)
  claim identical(members_of(record, group, day), members_of(record, group, day + 1))
}

pub proof fn same_holdings_same_places(
  council: Council,
  one: [Appointment],
  other: [Appointment],
  scheme: Scheme,
  day: Int,
  other_day: Int,
) {
  require every post in scheme.posts {
    holdings_of(council, one, post, day) == holdings_of(council, other, post, other_day)
  }

  claim places_by(council, one, scheme, day) == places_by(council, other, scheme, other_day)
}

proof fn quiet_day_keeps_places(council: Council, record: [Entry], day: Int) {
  spec appointments = appointments_in(record)

  require is_unamended_after(amendments_in(council, record), day)

  claim scheme_for(council, record, day) == scheme_for(council, record, day + 1)
  claim if is_quiet_in_period(council.period, appointments, day) {
    places_on(council, record, day) == places_on(council, record, day + 1)
  }

  quiet_day_keeps_scheme(council.scheme, amendments_in(council, record), day)
  if is_quiet_in_period(council.period, appointments, day) {
    posts = scheme_for(council, record, day).posts
    prove every post in posts {
      holdings_of(council, appointments, post, day)
        == holdings_of(council, appointments, post, day + 1)
    } by {
      quiet_day_keeps_holdings(council, appointments, post, day)
    }

    same_holdings_same_places(
      council,
      appointments,
      appointments,
      scheme_for(council, record, day),
      day,
      day + 1,
    )
  }
}

// Each place comes from an appointment in force, and nobody acts in a post unless it's long vacant.
pub proof fn place_is_from_record(council: Council, record: [Entry], day: Int, place: Place) {
  require places_on(council, record, day).has(place)
  claim any each in appointments_in(record) {
    each.member == place.holding.member and each.role is :post(_) and is_in_force(each, day)
  }

  claim if place.holding.is_acting {
    is_long_vacant(council, appointments_in(record), place.holding.post, day)
  }

  prove any post in scheme_for(council, record, day).posts {
    holdings_of(council, appointments_in(record), post, day).has(place.holding)
  }
}

// Whether no post has two holders on any day.
pub spec fn has_sole_holders(record: [Appointment]) -> Bool {
  every j in 0..record.size {
    every i in 0..j {
      record[j].role is not :post(_) or are_apart(record[i], record[j])
    }
  }
}

// Whether `other` has the same appointments as a record with sole holders, in any order.
pub spec fn is_reordering(other: [Appointment], record: [Appointment]) -> Bool {
  has_sole_holders(record)
    and (every j in 0..other.size {
      every i in 0..j { other[i] != other[j] }
    })
    and every each: Appointment { other.has(each) == record.has(each) }
}

proof fn has_one_holder(record: [Appointment], post: Str, day: Int) {
  require every j in 0..record.size {
    every i in 0..j {
      not (holds(record[i], post, day) and holds(record[j], post, day))
    }
  }

  claim holders_of(record, post, day).size <= 1

  if record.size > 0 { has_one_holder(record[..record.size - 1], post, day) }
}

proof fn order_keeps_holders(other: [Appointment], record: [Appointment], post: Str, date: Date) {
  spec day = epoch_day(date)

  require is_reordering(other, record)

  claim holders_of(other, post, day) == holders_of(record, post, day)

  prove every j in 0..record.size {
    every i in 0..j {
      not (holds(record[i], post, day) and holds(record[j], post, day))
    }
  }

  prove every a in other {
    every b in other {
      if holds(a, post, day) and holds(b, post, day) { a == b }
    }
  } by {
    prove record.has(a)
  }

  has_one_holder(record, post, day)
}

proof fn order_keeps_holdings(
  council: Council,
  other: [Appointment],
  record: [Appointment],
  post: Post,
  date: Date,
) {
  spec day = epoch_day(date)

  require is_reordering(other, record)

  claim holdings_of(council, other, post, day) == holdings_of(council, record, post, day)

  prove every each in other { record.has(each) }
  prove every each in record { other.has(each) }
  prove every any_day: Int {
    is_vacant(council.period, other, post.name, any_day)
      == is_vacant(council.period, record, post.name, any_day)
  }

  if post.reserved_for is some(rule) {
    prove members_of(other, rule.group, day) == members_of(record, rule.group, day)
  }

  // Whoever fills the post is the same, be it the holder or the deputy.
  order_keeps_holders(other, record, post.name, date)
  order_keeps_holders(other, record, post.deputy else post.name, date)
}

// The order of the entries makes no difference, unless a post has two holders.
pub proof fn order_keeps_places(council: Council, other: [Entry], record: [Entry], date: Date) {
  spec day = epoch_day(date)

  require has_sole_holders(appointments_in(record)), has_unique_ids(other), has_unique_ids(record)
  require every each: Entry { other.has(each) == record.has(each) }

  claim places_on(council, other, day) == places_on(council, record, day)

  records.order_keeps_amendments(council, other, record)
  records.appointments_are_entries(other)
  records.appointments_are_distinct(other)
  posts = scheme_for(council, record, day).posts
  prove every post in posts {
    holdings_of(council, appointments_in(other), post, day)
      == holdings_of(council, appointments_in(record), post, day)
  } by {
    order_keeps_holdings(council, appointments_in(other), appointments_in(record), post, date)
  }

  same_holdings_same_places(
    council,
    appointments_in(other),
    appointments_in(record),
    scheme_for(council, record, day),
    day,
    day,
  )
}

// The same as `holdings_at`, before the holdings have their places.
spec fn repriced(holdings: [Holding], post: Post) -> [Holding] {
  holdings
    .filter(each => each.post == post.name)
    .map(each => Holding { ..each, allowance: post.allowance })
}

proof fn places_keep_holdings(places: [Place], holdings: [Holding], post: Post) {
  require places.size == holdings.size, every i, place in places { place.holding == holdings[i] }
  claim holdings_at(places, post) == repriced(holdings, post)

  if places.size > 0 {
    places_keep_holdings(places[..places.size - 1], holdings[..places.size - 1], post)
  }
}

proof fn name_finds_holdings(
  council: Council,
  record: [Appointment],
  posts: [Post],
  name: Text,
  day: Int,
) {
  require has_distinct_names(posts)

  spec found = posts
    .flat_map(post => holdings_of(council, record, post, day))
    .filter(each => each.post == name)
  claim every post in posts {
    if post.name == name { found == holdings_of(council, record, post, day) }
  }

  claim if every post in posts { post.name != name } { found.is_empty() }

  if posts.last() is some(last) {
    name_finds_holdings(council, record, posts[..posts.size - 1], name, day)
    own = holdings_of(council, record, last, day)
    prove own.filter(each => each.post == name) == if last.name == name { own } else { [] }
  }
}

proof fn same_post_same_holders(
  council: Council,
  record: [Appointment],
  scheme: Scheme,
  post: Post,
  day: Int,
) {
  require has_distinct_names(scheme.posts), any each in scheme.posts { is_same_post(post, each) }
  claim holdings_at(places_by(council, record, scheme, day), post)
    == holdings_of(council, record, post, day)

  holdings = scheme.posts.flat_map(each => holdings_of(council, record, each, day))
  places_keep_holdings(places_by(council, record, scheme, day), holdings, post)
  name_finds_holdings(council, record, scheme.posts, post.name, day)
  if scheme.posts.first_where(each => is_same_post(post, each)) is some(same) {
    prove holdings_of(council, record, same, day)
        .map(each => Holding { ..each, allowance: post.allowance })
      == holdings_of(council, record, post, day)
  }
}

// A roster under another scheme with the same posts is the one that the appointments would give.
pub proof fn scheme_keeps_holders(
  council: Council,
  record: [Appointment],
  one: Scheme,
  other: Scheme,
  day: Int,
) {
  require are_same_posts(council.scheme.posts, one.posts),
    are_same_posts(council.scheme.posts, other.posts)
  claim places_under(places_by(council, record, one, day), other)
    == places_by(council, record, other, day)

  prove every post in other.posts {
    holdings_at(places_by(council, record, one, day), post)
      == holdings_of(council, record, post, day)
  } by {
    same_post_same_holders(council, record, one, post, day)
  }
}

// Whether each acting post among these holdings has no holder on the day.
spec fn are_all_covering(record: [Appointment], holdings: [Holding], date: Date) -> Bool {
  every holding in holdings {
    if holding.is_acting {
      not record.any(each => each.is_to_post(holding.post) and each.covers(date))
    }
  }
}

proof fn holders_are_in_force(record: [Appointment], post: Str, date: Date) {
  claim holders_of(
    record.filter(each => each.role is :post(_) and each.covers(date)),
    post,
    epoch_day(date),
  ) == holders_of(record, post, epoch_day(date))

  if record.size > 0 { holders_are_in_force(record[..record.size - 1], post, date) }
}

// Whether the two give the same member the same role on this day, or neither is in force.
pub spec fn are_alike_on(was: Appointment?, now: Appointment?, day: Int) -> Bool {
  if was is some(one) and is_in_force(one, day) {
    now is some(other)
      and is_in_force(other, day)
      and one.id == other.id
      and one.member == other.member
      and one.role == other.role
  } else {
    not (now is some(other) and is_in_force(other, day))
  }
}

// Whether the appointment holds the post on this day, or shows that it was vacant outside the
// period.
spec fn bears_on(
  period: Period,
  appointment: Appointment?,
  post: Str,
  day: Int,
) -> (Bool, Bool, Bool) {
  each = appointment else return (false, false, false)
  (
    holds(each, post, day),
    each.is_to_post(post) and epoch_day(each.from) < day < epoch_day(period.from),
    each.is_to_post(post) and epoch_day(period.to) < day < epoch_day(each.from),
  )
}

// Whether the post is vacant on the same days near this one, with either in the record.
pub spec fn keeps_vacancies(
  council: Council,
  was: Appointment?,
  now: Appointment?,
  post: Str,
  day: Int,
) -> Bool {
  nearby = council.scheme.long_vacancy_days
  every near in day - nearby..=day + nearby {
    bears_on(council.period, was, post, near) == bears_on(council.period, now, post, near)
  }
}

proof fn long_vacancy_is_near(
  council: Council,
  one: [Appointment],
  other: [Appointment],
  post: Str,
  day: Int,
) {
  spec nearby = council.scheme.long_vacancy_days

  require -1_000_000 <= day <= 3_000_000, is_long_vacant(council, one, post, day)
  require every near in day - nearby..=day + nearby {
    is_vacant(council.period, one, post, near) == is_vacant(council.period, other, post, near)
  }

  claim is_long_vacant(council, other, post, day)

  prove every run: Vacancy {
    if run.first <= day <= run.last
        and run.last - run.first + 1 >= nearby
        and is_vacant_through(council.period, one, post, run.first, run.last) {
      is_long_vacant(council, other, post, day)
    }
  } by {
    cut = Vacancy { first: max(run.first, day - nearby), last: min(run.last, day + nearby) }
    prove is_vacant_through(council.period, other, post, cut.first, cut.last)
  }
}

proof fn swap_keeps_vacancy(
  period: Period,
  front: [Appointment],
  was: Appointment?,
  now: Appointment?,
  back: [Appointment],
  post: Str,
  day: Int,
) {
  require bears_on(period, was, post, day) == bears_on(period, now, post, day)
  claim is_vacant(period, front + listed(was) + back, post, day)
    == is_vacant(period, front + listed(now) + back, post, day)
}

proof fn swap_keeps_group(
  front: [Appointment],
  was: Appointment?,
  now: Appointment?,
  back: [Appointment],
  group: Str,
  day: Int,
) {
  require are_alike_on(was, now, day)
  claim members_of(front + listed(was) + back, group, day)
    == members_of(front + listed(now) + back, group, day)
}

// Swapping one appointment for another that's like it on a day leaves that day's holdings as they
// were.
pub proof fn swap_keeps_holdings(
  council: Council,
  front: [Appointment],
  was: Appointment?,
  now: Appointment?,
  back: [Appointment],
  post: Post,
  date: Date,
) {
  spec day = epoch_day(date)
  spec one = front + listed(was) + back
  spec other = front + listed(now) + back

  require are_alike_on(was, now, day)
  require post.deputy is none or keeps_vacancies(council, was, now, post.name, day)

  claim holdings_of(council, one, post, day) == holdings_of(council, other, post, day)

  if post.deputy is not none {
    nearby = council.scheme.long_vacancy_days
    prove every near in day - nearby..=day + nearby {
      is_vacant(council.period, one, post.name, near)
        == is_vacant(council.period, other, post.name, near)
    } by {
      swap_keeps_vacancy(council.period, front, was, now, back, post.name, near)
    }

    if is_long_vacant(council, one, post.name, day) {
      long_vacancy_is_near(council, one, other, post.name, day)
    }

    if is_long_vacant(council, other, post.name, day) {
      long_vacancy_is_near(council, other, one, post.name, day)
    }
  }

  if post.reserved_for is some(rule) { swap_keeps_group(front, was, now, back, rule.group, day) }
  prove every member: Text {
    qualifies(one, post, member, day) == qualifies(other, post, member, day)
  }

  // Whoever fills the post is the same, be it the holder or the deputy.
  swap_keeps_holders(front, was, now, back, post.name, day)
  swap_keeps_holders(front, was, now, back, post.deputy else post.name, day)
}

proof fn swap_keeps_holders(
  front: [Appointment],
  was: Appointment?,
  now: Appointment?,
  back: [Appointment],
  post: Str,
  day: Int,
) {
  spec one = holders_of(front + listed(was) + back, post, day)
  spec other = holders_of(front + listed(now) + back, post, day)

  require are_alike_on(was, now, day)

  claim one.size == other.size and every i, holder in one {
    holder.id == other[i].id and holder.member == other[i].member
  }

  prove one
    == holders_of(front, post, day)
      + holders_of(listed(was), post, day)
      + holders_of(back, post, day)
  prove other
    == holders_of(front, post, day)
      + holders_of(listed(now), post, day)
      + holders_of(back, post, day)
}
