// What it means for the dues that are kept to be right.
part of dues

// Whether all that's kept is what the rules give for this month.
pub spec fn are_kept(council: Council, month: YearMonth, dues: Dues) -> Bool {
  dues.month == month
    and (every stage, kept in dues.by_stage { are_dues_at(council, month, stage, kept) })
    and if dues.last is some(last) { are_dues_on(council, month, last) } else { true }
}

spec fn are_dues_at(council: Council, month: YearMonth, stage: Stage, dues: [Amount]) -> Bool {
  dues.size == council.members.size and every seat, due in dues {
    due.units == due_by(
      council,
      put_right(council, stage.since, stage.pending),
      council.members[seat],
      month,
    )
  }
}

spec fn are_dues_on(council: Council, month: YearMonth, last: Reckoning) -> Bool {
  last.dues.size == council.members.size and every seat, due in last.dues {
    due.units == due_on(council, last.amendments, month, last.days, council.members[seat])
  }
}

spec fn is_version(
  council: Council,
  member: Str,
  month: YearMonth,
  count: Int,
  version: Version,
) -> Bool {
  version.due.units == due_by(council, record_after(council, count), member, month)
    and version.has_two_holders == has_shared_post(record_after(council, count))
}
