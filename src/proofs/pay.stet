// Why what's due follows what a member keeps, and their own waivers alone.
part of pay

proof fn same_ids_leave_out_the_same(record: [Entry], ids: [Text], same: [Text]) {
  require every id: Text { ids.has(id) == same.has(id) }
  claim leaving_out(record, ids) == leaving_out(record, same)
  claim leaving_out(leaving_out(record, same), ids) == leaving_out(record, same)
}

proof fn less_leaves_less(waivers: [Waiver], member: Str, date: Date, less: Amount, more: Amount) {
  require less <= more
  claim given_up(waivers, member, date, less) >= 0
  claim given_up(waivers, member, date, less) >= less.units
    or given_up(waivers, member, date, less) == given_up(waivers, member, date, more)

  if waivers.size > 0 {
    less_leaves_less(waivers[..waivers.size - 1], member, date, less, more)
  }
}

proof fn keeping_less_pays_less(
  council: Council,
  less: [Entry],
  more: [Entry],
  member: Str,
  month: YearMonth,
) {
  spec dates = council.period.days_of(month)

  require every date in dates {
    kept_by(council, less, member, date) <= kept_by(council, more, member, date)
  }

  claim due_by(council, less, member, month) <= due_by(council, more, member, month)
  claim due_by(council, more, member, month) <= earned_by(council, more, member, month)

  prove every date in dates {
    low = kept_by(council, less, member, date)
    high = kept_by(council, more, member, date)
    max(0, low.units - given_up(council.waivers, member, date, low))
      <= max(0, high.units - given_up(council.waivers, member, date, high))
  } by {
    less_leaves_less(
      council.waivers,
      member,
      date,
      kept_by(council, less, member, date),
      kept_by(council, more, member, date),
    )
  }
}

proof fn only_own_waivers_count(waivers: [Waiver], member: Str, date: Date, allowance: Amount) {
  spec own = waivers.filter(each => each.member == member)
  claim declined_ids(waivers, member, date) == declined_ids(own, member, date)
  claim given_up(waivers, member, date, allowance) == given_up(own, member, date, allowance)

  if waivers.size > 0 {
    only_own_waivers_count(waivers[..waivers.size - 1], member, date, allowance)
  }
}
