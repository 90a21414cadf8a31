// Why a day's roster and the amendments are enough to tell what a member declines.
part of declines

pub spec fn are_at_stake(council: Council, record: [Entry], amendments: [Amendment]) -> Bool {
  amendments == amendments_in(council, record)
    or every waiver in council.waivers { waiver.declines is none }
}

// The ids of those of the amendments that have begun, and that the member declines on the day.
spec fn declined_on(waivers: [Waiver], amendments: [Amendment], member: Str, date: Date) -> [Text] {
  amendments
    .filter(each => each.from <= date and declined_ids(waivers, member, date).has(each.id))
    .map(each => each.id)
}

// The same as `least_by`, from the day's roster and the member's allowance in it.
spec fn least_on(
  original: Scheme,
  amendments: [Amendment],
  ids: [Text],
  day: Day,
  member: Str,
  allowance: Amount,
) -> Amount {
  claim result <= allowance
  decreases ids.size

  last = ids.last() else return allowance
  others = ids[..ids.size - 1]
  fewer = amendments.filter(each => each.id != last)
  places = places_under(day.roster.places, scheme_by(original, fewer, epoch_day(day.date)))
  min(
    least_on(original, amendments, others, day, member, allowance),
    least_on(original, fewer, others, day, member, allowance_in(places, member)),
  )
}

// The same as `kept_by`, from the day's roster.
pub spec fn kept_on(council: Council, amendments: [Amendment], day: Day, member: Str) -> Amount {
  claim result <= day.allowance(member)

  declined = declined_on(council.waivers, amendments, member, day.date)
  least_on(council.scheme, amendments, declined, day, member, day.allowance(member))
}

pub spec fn are_declined(
  council: Council,
  amendments: [Amendment],
  days: [Day],
  member: Str,
  parts: [Amount],
) -> Bool {
  parts.size <= days.size and every i, declined in parts {
    declined.units
      == days[i].allowance(member).units - kept_on(council, amendments, days[i], member).units
  }
}

proof fn nothing_is_declined(waivers: [Waiver], amendments: [Amendment], member: Str, date: Date) {
  require every waiver in waivers { waiver.declines is none or waiver.member != member }
  claim declined_ids(waivers, member, date).is_empty()
  claim declined_on(waivers, amendments, member, date).is_empty()
}

spec fn is_quiet(council: Council, amendments: [Amendment], previous: Day, day: Day) -> Bool {
  epoch_day(day.date) == epoch_day(previous.date) + 1
    and (every each in amendments { epoch_day(each.from) != epoch_day(day.date) })
    and (every waiver in council.waivers {
      waiver.covers(previous.date) == waiver.covers(day.date)
    })
    and previous.roster.places == day.roster.places
}

proof fn quiet_day_keeps_part(
  council: Council,
  amendments: [Amendment],
  previous: Day,
  day: Day,
  member: Str,
) {
  require is_quiet(council, amendments, previous, day)
  claim previous.allowance(member) == day.allowance(member)
  claim kept_on(council, amendments, previous, member) == kept_on(council, amendments, day, member)

  declined = declined_on(council.waivers, amendments, member, day.date)
  quiet_day_keeps_declined(council.waivers, amendments, member, previous.date, day.date)
  quiet_day_keeps_least(
    council.scheme,
    amendments,
    declined,
    previous,
    day,
    member,
    day.allowance(member),
  )
}

proof fn quiet_day_keeps_declined(
  waivers: [Waiver],
  amendments: [Amendment],
  member: Str,
  previous: Date,
  date: Date,
) {
  require declined_ids(waivers, member, previous) == declined_ids(waivers, member, date)
  require every each in amendments { (each.from <= previous) == (each.from <= date) }
  claim declined_on(waivers, amendments, member, previous)
    == declined_on(waivers, amendments, member, date)

  if amendments.size > 0 {
    quiet_day_keeps_declined(waivers, amendments[..amendments.size - 1], member, previous, date)
  }
}

proof fn quiet_day_keeps_least(
  original: Scheme,
  amendments: [Amendment],
  ids: [Text],
  previous: Day,
  day: Day,
  member: Str,
  allowance: Amount,
) {
  require epoch_day(day.date) == epoch_day(previous.date) + 1,
    previous.roster.places == day.roster.places
  require every each in amendments { epoch_day(each.from) != epoch_day(day.date) }
  claim least_on(original, amendments, ids, previous, member, allowance)
    == least_on(original, amendments, ids, day, member, allowance)
  decreases ids.size

  if ids.last() is some(last) {
    others = ids[..ids.size - 1]
    fewer = amendments.filter(each => each.id != last)
    places = places_under(day.roster.places, scheme_by(original, fewer, epoch_day(day.date)))
    quiet_day_keeps_scheme(original, fewer, epoch_day(previous.date))
    quiet_day_keeps_least(original, amendments, others, previous, day, member, allowance)
    quiet_day_keeps_least(
      original,
      fewer,
      others,
      previous,
      day,
      member,
      allowance_in(places, member),
    )
  }
}

// Those of the ids whose leaving out gives the member the least.
pub spec fn costliest(
  council: Council,
  record: [Entry],
  ids: [Text],
  member: Str,
  date: Date,
) -> [Text] {
  claim every id in result { ids.has(id) }
  decreases ids.size

  last = ids.last() else return []
  others = ids[..ids.size - 1]
  fewer = leaving_out(record, [last])
  if least_by(council, record, others, member, date)
      <= least_by(council, fewer, others, member, date) {
    costliest(council, record, others, member, date)
  } else {
    costliest(council, fewer, others, member, date) + [last]
  }
}

// The least is what the member would have had without some of the ids.
pub proof fn least_is_reached(
  council: Council,
  record: [Entry],
  ids: [Text],
  member: Str,
  date: Date,
) {
  claim least_by(council, record, ids, member, date) == allowance_by(
    council,
    leaving_out(record, costliest(council, record, ids, member, date)),
    member,
    date,
  )
  decreases ids.size

  if ids.last() is some(last) {
    others = ids[..ids.size - 1]
    fewer = leaving_out(record, [last])
    rest = costliest(council, fewer, others, member, date)
    least_is_reached(council, record, others, member, date)
    least_is_reached(council, fewer, others, member, date)
    records.leaving_out_twice(record, [last], rest, rest + [last])
  }
}

// No choice among the ids gives less.
pub proof fn none_gives_less(
  council: Council,
  record: [Entry],
  ids: [Text],
  chosen: [Text],
  member: Str,
  date: Date,
) {
  require every id in chosen { ids.has(id) }
  claim least_by(council, record, ids, member, date)
    <= allowance_by(council, leaving_out(record, chosen), member, date)
  decreases ids.size

  if ids.last() is some(last) {
    others = ids[..ids.size - 1]
    if chosen.has(last) {
      rest = chosen.filter(id => id != last)
      none_gives_less(council, leaving_out(record, [last]), others, rest, member, date)
      records.leaving_out_twice(record, [last], rest, chosen)
    } else {
      none_gives_less(council, record, others, chosen, member, date)
    }
  }
}

// Having more to choose from never gives more. An amendment that hasn't begun is no choice.
pub proof fn more_ids_give_less(
  council: Council,
  record: [Entry],
  few: [Text],
  many: [Text],
  member: Str,
  date: Date,
) {
  spec day = epoch_day(date)

  require every each in begun_by(amendments_in(council, record), day) {
    if few.has(each.id) { many.has(each.id) }
  }

  claim least_by(council, record, many, member, date)
    <= least_by(council, record, few, member, date)

  worst = costliest(council, record, few, member, date)
  chosen = worst.filter(id => many.has(id))
  least_is_reached(council, record, few, member, date)
  none_gives_less(council, record, many, chosen, member, date)
  records.leaving_out_keeps_the_rest(council, record, worst)
  records.leaving_out_keeps_the_rest(council, record, chosen)
  same_choice_same_begun(amendments_in(council, record), worst, chosen, day)
  prove scheme_for(council, leaving_out(record, worst), day)
    == scheme_for(council, leaving_out(record, chosen), day)
}

proof fn same_choice_same_begun(amendments: [Amendment], one: [Text], other: [Text], day: Int) {
  require every each in amendments {
    if epoch_day(each.from) <= day { one.has(each.id) == other.has(each.id) }
  }

  claim begun_by(all_but(amendments, one), day) == begun_by(all_but(amendments, other), day)

  if amendments.size > 0 {
    same_choice_same_begun(amendments[..amendments.size - 1], one, other, day)
  }
}

// `fewer` is the record that gave the day, with any of its amendments left out.
proof fn least_follows_record(
  council: Council,
  record: [Entry],
  fewer: [Entry],
  ids: [Text],
  day: Day,
  member: Str,
) {
  spec date = epoch_day(day.date)
  spec amendments = amendments_in(council, fewer)

  require keeps_posts(council, record), keeps_posts(council, fewer)
  require appointments_in(fewer) == appointments_in(record)
  require day.roster.places == places_on(council, record, date)

  claim least_on(
    council.scheme,
    amendments,
    ids,
    day,
    member,
    allowance_by(council, fewer, member, day.date),
  ) == least_by(council, fewer, ids, member, day.date)

  decreases ids.size

  if ids.last() is some(last) {
    next = leaving_out(fewer, [last])
    records.leaving_out_keeps_the_rest(council, fewer, [last])
    prove amendments_in(council, next) == amendments.filter(each => each.id != last)
    roster_gives_places(council, record, next, date)
    least_follows_record(council, record, fewer, ids[..ids.size - 1], day, member)
    least_follows_record(council, record, next, ids[..ids.size - 1], day, member)
  }
}

proof fn roster_gives_places(council: Council, record: [Entry], other: [Entry], day: Int) {
  require keeps_posts(council, record), keeps_posts(council, other)
  require appointments_in(other) == appointments_in(record)
  claim places_under(places_on(council, record, day), scheme_for(council, other, day))
    == places_on(council, other, day)

  scheme_keeps_posts(council.scheme, amendments_in(council, record), day)
  scheme_keeps_posts(council.scheme, amendments_in(council, other), day)
  repricing.scheme_keeps_holders(
    council,
    appointments_in(record),
    scheme_for(council, record, day),
    scheme_for(council, other, day),
    day,
  )
}

// Given the right roster, `kept_on` gives what the rules do.
pub proof fn kept_follows_record(
  council: Council,
  record: [Entry],
  amendments: [Amendment],
  day: Day,
  member: Str,
) {
  spec date = epoch_day(day.date)

  require keeps_posts(council, record), are_at_stake(council, record, amendments)
  require day.roster.places == places_on(council, record, date)

  claim day.allowance(member) == allowance_by(council, record, member, day.date)
  claim kept_on(council, amendments, day, member) == kept_by(council, record, member, day.date)

  if amendments == amendments_in(council, record) {
    ids = declined_ids(council.waivers, member, day.date)
    begun = declined_on(council.waivers, amendments, member, day.date)
    least_follows_record(council, record, record, begun, day, member)
    more_ids_give_less(council, record, ids, begun, member, day.date)
    more_ids_give_less(council, record, begun, ids, member, day.date)
  } else {
    nothing_is_declined(council.waivers, amendments, member, day.date)
  }
}

// The order of the entries makes no difference, unless a post is shared.
pub proof fn order_keeps_declines(
  council: Council,
  other: [Entry],
  record: [Entry],
  member: Str,
  date: Date,
) {
  require not has_shared_post(record), has_unique_ids(other), has_unique_ids(record)
  require every each: Entry { other.has(each) == record.has(each) }

  claim kept_by(council, other, member, date) == kept_by(council, record, member, date)

  order_keeps_least(
    council,
    other,
    record,
    declined_ids(council.waivers, member, date),
    member,
    date,
  )
}

proof fn order_keeps_least(
  council: Council,
  other: [Entry],
  record: [Entry],
  ids: [Text],
  member: Str,
  date: Date,
) {
  require not has_shared_post(record), has_unique_ids(other), has_unique_ids(record)
  require every each: Entry { other.has(each) == record.has(each) }

  claim least_by(council, other, ids, member, date) == least_by(council, record, ids, member, date)
  decreases ids.size

  if ids.last() is some(last) {
    others = ids[..ids.size - 1]
    order_keeps_least(council, other, record, others, member, date)
    order_keeps_least(
      council,
      leaving_out(other, [last]),
      leaving_out(record, [last]),
      others,
      member,
      date,
    )
  } else {
    holdings.order_keeps_places(council, other, record, date)
  }
}
