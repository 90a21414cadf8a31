// Why what's due follows what a member keeps, and their own waivers alone.
part of pay

proof fn never_made_keeps_more(
  council: Council,
  record: [Entry],
  ids: [Text],
  member: Str,
  date: Date,
) {
  spec never_made = leaving_out(record, ids)

  require every id in ids { has_declined(council.waivers, member, date, id) }

  claim kept_by(council, record, member, date) <= kept_by(council, never_made, member, date)

  declined = declined_ids(council.waivers, member, date)
  worst = costliest(council, never_made, declined, member, date)
  declines.least_is_reached(council, never_made, declined, member, date)
  records.leaving_out_twice(record, ids, worst, ids + worst)
  declines.none_gives_less(council, record, declined, ids + worst, member, date)
}

proof fn one_more_leaves_less(
  council: Council,
  waivers: List<Waiver>,
  at: Int,
  record: [Entry],
  member: Str,
  date: Date,
) {
  spec low = kept_by(Council { ..council, waivers }, record, member, date)
  spec high = kept_by(council, record, member, date)

  require 0 <= at < waivers.size, waivers.without(at) == council.waivers

  claim max(0, low.units - given_up(waivers, member, date, low))
    <= max(0, high.units - given_up(council.waivers, member, date, high))

  few = declined_ids(council.waivers, member, date)
  many = declined_ids(waivers, member, date)
  declines.more_ids_give_less(council, record, few, many, member, date)
  less_leaves_less(council.waivers, member, date, low, high)
  prove given_up(council.waivers, member, date, low) <= given_up(waivers, member, date, low)
}

proof fn less_leaves_less(waivers: [Waiver], member: Str, date: Date, less: Amount, more: Amount) {
  require less <= more
  claim given_up(waivers, member, date, less) >= 0
  claim given_up(waivers, member, date, less) >= less.units
    or given_up(waivers, member, date, less) == given_up(waivers, member, date, more)

  if waivers.size > 0 {
    less_leaves_less(waivers[..waivers.size - 1], member, date, less, more)
  }
}

proof fn keeping_less_pays_less(
  council: Council,
  less: [Entry],
  more: [Entry],
  member: Str,
  month: YearMonth,
) {
  spec dates = council.period.days_of(month)

  require every date in dates {
    kept_by(council, less, member, date) <= kept_by(council, more, member, date)
  }

  claim due_by(council, less, member, month) <= due_by(council, more, member, month)
  claim due_by(council, more, member, month) <= earned_by(council, more, member, month)

  prove every date in dates {
    low = kept_by(council, less, member, date)
    high = kept_by(council, more, member, date)
    max(0, low.units - given_up(council.waivers, member, date, low))
      <= max(0, high.units - given_up(council.waivers, member, date, high))
  } by {
    less_leaves_less(
      council.waivers,
      member,
      date,
      kept_by(council, less, member, date),
      kept_by(council, more, member, date),
    )
  }
}

proof fn only_own_waivers_count(waivers: [Waiver], member: Str, date: Date, allowance: Amount) {
  spec own = waivers.filter(each => each.member == member)
  claim declined_ids(waivers, member, date) == declined_ids(own, member, date)
  claim given_up(waivers, member, date, allowance) == given_up(own, member, date, allowance)

  if waivers.size > 0 {
    only_own_waivers_count(waivers[..waivers.size - 1], member, date, allowance)
  }
}
