// What it means for the dues that are remembered to be right.
part of dues

// Whether all that's remembered is what the rules give for this month.
pub spec fn are_remembered(council: Council, month: YearMonth, dues: Dues) -> Bool {
  dues.month == month and every stage, reckoning in dues.by_stage {
    is_reckoning(council, put_right(council, stage.base, stage.pending), month, reckoning)
  }
}

spec fn is_reckoning(
  council: Council,
  record: [Entry],
  month: YearMonth,
  reckoning: Reckoning,
) -> Bool {
  are_marked(reckoning.days)
    and reckoning.dues.size == council.members.size
    and every seat, member in council.members {
      due = due_by(council, record, member, month)
      due_on(council, reckoning.amendments, month, reckoning.days, member) == due
        and if reckoning.dues[seat] is some(known) { known.units == due } else { true }
    }
}
