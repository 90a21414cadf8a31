// What it means for the dues that are remembered to be right.
part of dues

// Whether all that's remembered is what the rules give for this month.
pub spec fn are_remembered(council: Council, month: YearMonth, dues: Dues) -> Bool {
  dues.month == month and every stage, reckoning in dues.by_stage {
    is_reckoning(council, put_right(council, stage.base, stage.pending), month, reckoning)
  }
}

spec fn is_reckoning(
  council: Council,
  record: [Entry],
  month: YearMonth,
  reckoning: Reckoning,
) -> Bool {
  are_marked(reckoning.days)
    and reckoning.dues.size == council.members.size
    and every seat, member in council.members {
      due = due_by(council, record, member, month)
      due_on(council, reckoning.amendments, month, reckoning.days, member) == due
        and if reckoning.dues[seat] is some(known) { known.units == due } else { true }
    }
}

// Whether these ids include that of each of the member's posts in the month.
spec fn has_own_posts(ids: [Str], record: [Entry], member: Str, month: YearMonth) -> Bool {
  every entry in record {
    if gives_post(entry, member, month) { ids.has(entry.id()) }
  }
}

proof fn no_post_no_due(council: Council, record: [Entry], member: Str, month: YearMonth) {
  require every entry in record { not gives_post(entry, member, month) }
  claim due_by(council, record, member, month) == 0

  prove every date in council.period.days_of(month) {
    kept_by(council, record, member, date) == 0
  } by {
    prove month.first_day() <= date <= month.last_day()
    prove every place in places_on(council, record, epoch_day(date)) {
      place.holding.member != member
    } by {
      holdings.place_is_from_record(council, record, epoch_day(date), place)
    }
  }
}
