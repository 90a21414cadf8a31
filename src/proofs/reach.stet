// Why a day that a change doesn't reach has the same posts and pay.
part of reach

spec fn is_outside(days: Reach, date: Date) -> Bool {
  epoch_day(date) < days.first or days.last < epoch_day(date)
}

// Whether the two records have the same amendments begun by this day, and the same holders of each
// post.
spec fn are_alike(council: Council, one: [Entry], other: [Entry], day: Int) -> Bool {
  begun_by(amendments_in(council, one), day) == begun_by(amendments_in(council, other), day)
    and every post: Post {
      if is_among(post, council.scheme.posts) {
        holdings_of(council, appointments_in(one), post, day)
          == holdings_of(council, appointments_in(other), post, day)
      }
    }
}

proof fn unreached_is_alike(council: Council, was: Entry?, now: Entry?, post: Post, date: Date) {
  spec day = epoch_day(date)

  require is_in_period(council.period, date), is_outside(of_change(council, was, now), date)
  require if was is some(one) and now is some(other) { one.id() == other.id() }

  claim are_alike_on(appointment_in(was), appointment_in(now), day)
  claim if post.deputy is not none and is_among(post, council.scheme.posts) {
    keeps_vacancies(council, appointment_in(was), appointment_in(now), post.name, day)
  }
}

proof fn other_days_stay(council: Council, record: [Entry], id: Text, now: Entry?, date: Date) {
  spec day = epoch_day(date)
  spec was = entry_for(record, id)
  spec after = with_entry(record, id, now)

  require has_unique_ids(record), if now is some(entry) { entry.id() == id }
  require is_in_period(council.period, date), is_outside(of_change(council, was, now), date)

  claim are_alike(council, record, after, day)

  records.change_keeps_begun(council, record, id, now, day)
  records.change_is_a_swap(record, id, now)
  at = entries_before(record, id)
  prove every post: Post {
    if is_among(post, council.scheme.posts) {
      holdings_of(council, appointments_in(record), post, day)
        == holdings_of(council, appointments_in(after), post, day)
    }
  } by {
    unreached_is_alike(council, was, now, post, date)
    holdings.swap_keeps_holdings(
      council,
      appointments_in(record[..at]),
      appointment_in(was),
      appointment_in(now),
      appointments_in(record[min(at + 1, record.size)..]),
      post,
      date,
    )
  }
}

proof fn alike_keeps_least(
  council: Council,
  one: [Entry],
  other: [Entry],
  ids: [Text],
  member: Str,
  date: Date,
) {
  spec day = epoch_day(date)

  require are_alike(council, one, other, day), keeps_posts(council, one)

  claim least_by(council, one, ids, member, date) == least_by(council, other, ids, member, date)

  decreases ids.size

  if ids.last() is some(last) {
    others = ids[..ids.size - 1]
    records.leaving_out_keeps_the_rest(council, one, [last])
    records.leaving_out_keeps_the_rest(council, other, [last])
    records.all_but_keeps_begun(amendments_in(council, one), [last], day)
    records.all_but_keeps_begun(amendments_in(council, other), [last], day)
    alike_keeps_least(council, one, other, others, member, date)
    alike_keeps_least(
      council,
      leaving_out(one, [last]),
      leaving_out(other, [last]),
      others,
      member,
      date,
    )
  } else {
    scheme = scheme_for(council, one, day)
    amendments.scheme_keeps_posts(council.scheme, amendments_in(council, one), day)
    holdings.same_holdings_same_places(
      council,
      appointments_in(one),
      appointments_in(other),
      scheme,
      day,
      day,
    )
  }
}
