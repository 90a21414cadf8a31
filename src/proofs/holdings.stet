// Why a day's roster stays the same if the record is reordered, or is changed on other days.
part of holdings

pub proof fn same_holdings_same_places(
  council: Council,
  one: [Appointment],
  other: [Appointment],
  scheme: Scheme,
  day: Int,
  other_day: Int,
) {
  require every post in scheme.posts {
    holdings_of(council, one, post, day) == holdings_of(council, other, post, other_day)
  }

  claim places_by(council, one, scheme, day) == places_by(council, other, scheme, other_day)
}

// Each place comes from an appointment in force, and nobody acts in a post unless it's long vacant.
pub proof fn place_is_from_record(council: Council, record: [Entry], day: Int, place: Place) {
  require places_on(council, record, day).has(place)
  claim any each in appointments_in(record) {
    each.member == place.holding.member and each.role is :post(_) and is_in_force(each, day)
  }

  claim if place.holding.is_acting {
    is_long_vacant(council, appointments_in(record), place.holding.post, day)
  }

  prove any post in scheme_for(council, record, day).posts {
    holdings_of(council, appointments_in(record), post, day).has(place.holding)
  }
}

// Whether `other` has the same appointments, in any order, as a record with no shared post.
spec fn is_reordering(other: [Appointment], record: [Appointment]) -> Bool {
  (every j in 0..record.size {
    every i in 0..j {
      record[j].role is not :post(_) or are_apart(record[i], record[j])
    }
  })
    and (every j in 0..other.size {
      every i in 0..j { other[i] != other[j] }
    })
    and every each: Appointment { other.has(each) == record.has(each) }
}

proof fn has_one_holder(record: [Appointment], post: Str, day: Int) {
  require every j in 0..record.size {
    every i in 0..j {
      not (holds(record[i], post, day) and holds(record[j], post, day))
    }
  }

  claim holders_of(record, post, day).size <= 1

  if record.size > 0 { has_one_holder(record[..record.size - 1], post, day) }
}

proof fn order_keeps_holders(other: [Appointment], record: [Appointment], post: Str, date: Date) {
  spec day = epoch_day(date)

  require is_reordering(other, record)

  claim holders_of(other, post, day) == holders_of(record, post, day)

  prove every j in 0..record.size {
    every i in 0..j {
      not (holds(record[i], post, day) and holds(record[j], post, day))
    }
  }

  prove every a in other {
    every b in other {
      if holds(a, post, day) and holds(b, post, day) { a == b }
    }
  } by {
    prove record.has(a)
  }

  has_one_holder(record, post, day)
}

proof fn order_keeps_holdings(
  council: Council,
  other: [Appointment],
  record: [Appointment],
  post: Post,
  date: Date,
) {
  spec day = epoch_day(date)

  require is_reordering(other, record)

  claim holdings_of(council, other, post, day) == holdings_of(council, record, post, day)

  prove every each in other { record.has(each) }
  prove every each in record { other.has(each) }
  prove every any_day: Int {
    is_vacant(council.period, other, post.name, any_day)
      == is_vacant(council.period, record, post.name, any_day)
  }

  if post.reserved_for is some(rule) {
    prove members_of(other, rule.group, day) == members_of(record, rule.group, day)
  }

  // Whoever fills the post is the same, be it the holder or the deputy.
  order_keeps_holders(other, record, post.name, date)
  order_keeps_holders(other, record, post.deputy else post.name, date)
}

// The order of the entries makes no difference, unless a post is shared.
pub proof fn order_keeps_places(council: Council, other: [Entry], record: [Entry], date: Date) {
  spec day = epoch_day(date)

  require not has_shared_post(record), has_unique_ids(other), has_unique_ids(record)
  require every each: Entry { other.has(each) == record.has(each) }

  claim places_on(council, other, day) == places_on(council, record, day)

  records.order_keeps_amendments(council, other, record)
  records.appointments_are_entries(other)
  records.appointments_are_distinct(other)
  records.appointments_are_distinct(record)
  prove is_reordering(appointments_in(other), appointments_in(record))
  posts = scheme_for(council, record, day).posts
  prove every post in posts {
    holdings_of(council, appointments_in(other), post, day)
      == holdings_of(council, appointments_in(record), post, day)
  } by {
    order_keeps_holdings(council, appointments_in(other), appointments_in(record), post, date)
  }

  same_holdings_same_places(
    council,
    appointments_in(other),
    appointments_in(record),
    scheme_for(council, record, day),
    day,
    day,
  )
}

// Whether each acting post among these holdings has no holder on the day.
spec fn are_all_covering(record: [Appointment], holdings: [Holding], date: Date) -> Bool {
  every holding in holdings {
    if holding.is_acting {
      not record.any(each => each.is_to_post(holding.post) and each.covers(date))
    }
  }
}

proof fn holders_are_in_force(record: [Appointment], post: Str, date: Date) {
  claim holders_of(
    record.filter(each => each.role is :post(_) and each.covers(date)),
    post,
    epoch_day(date),
  ) == holders_of(record, post, epoch_day(date))

  if record.size > 0 { holders_are_in_force(record[..record.size - 1], post, date) }
}

// Whether the two give the same member the same role on this day, or neither is in force.
pub spec fn are_alike_on(was: Appointment?, now: Appointment?, day: Int) -> Bool {
  if was is some(one) and is_in_force(one, day) {
    now is some(other)
      and is_in_force(other, day)
      and one.id == other.id
      and one.member == other.member
      and one.role == other.role
  } else {
    not (now is some(other) and is_in_force(other, day))
  }
}

proof fn swap_keeps_group(
  front: [Appointment],
  was: Appointment?,
  now: Appointment?,
  back: [Appointment],
  group: Str,
  day: Int,
) {
  require are_alike_on(was, now, day)
  claim members_of(front + listed(was) + back, group, day)
    == members_of(front + listed(now) + back, group, day)
}

// Swapping one appointment for another that's like it on a day leaves that day's holdings as they
// were.
pub proof fn swap_keeps_holdings(
  council: Council,
  front: [Appointment],
  was: Appointment?,
  now: Appointment?,
  back: [Appointment],
  post: Post,
  date: Date,
) {
  spec day = epoch_day(date)
  spec one = front + listed(was) + back
  spec other = front + listed(now) + back

  require are_alike_on(was, now, day)
  require post.deputy is none or keeps_vacancies(council, was, now, post.name, day)

  claim holdings_of(council, one, post, day) == holdings_of(council, other, post, day)

  if post.deputy is not none {
    nearby = council.scheme.long_vacancy_days
    prove every near in day - nearby..=day + nearby {
      is_vacant(council.period, one, post.name, near)
        == is_vacant(council.period, other, post.name, near)
    } by {
      swap_keeps_vacancy(council.period, front, was, now, back, post.name, near)
    }

    if is_long_vacant(council, one, post.name, day) {
      long_vacancy_is_near(council, one, other, post.name, day)
    }

    if is_long_vacant(council, other, post.name, day) {
      long_vacancy_is_near(council, other, one, post.name, day)
    }
  }

  if post.reserved_for is some(rule) { swap_keeps_group(front, was, now, back, rule.group, day) }

  // Whoever fills the post is the same, be it the holder or the deputy.
  swap_keeps_holders(front, was, now, back, post.name, day)
  swap_keeps_holders(front, was, now, back, post.deputy else post.name, day)
}

proof fn swap_keeps_holders(
  front: [Appointment],
  was: Appointment?,
  now: Appointment?,
  back: [Appointment],
  post: Str,
  day: Int,
) {
  spec one = holders_of(front + listed(was) + back, post, day)
  spec other = holders_of(front + listed(now) + back, post, day)

  require are_alike_on(was, now, day)

  claim one.size == other.size and every i, holder in one {
    holder.id == other[i].id and holder.member == other[i].member
  }

  prove one
    == holders_of(front, post, day)
      + holders_of(listed(was), post, day)
      + holders_of(back, post, day)
  prove other
    == holders_of(front, post, day)
      + holders_of(listed(now), post, day)
      + holders_of(back, post, day)
}
