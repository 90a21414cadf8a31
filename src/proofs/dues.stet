// What it means for the dues that are kept to be right.
part of dues

// Whether all that's kept is what the rules give for this month.
pub spec fn are_kept(council: Council, month: YearMonth, dues: Dues) -> Bool {
  dues.month == month and every stage, kept in dues.by_stage {
    is_reckoning(council, put_right(council, stage.since, stage.pending), month, kept)
  }
}

spec fn is_reckoning(council: Council, record: [Entry], month: YearMonth, kept: Reckoning) -> Bool {
  are_marked(kept.days)
    and kept.dues.size == council.members.size
    and every seat, member in council.members {
      due = due_by(council, record, member, month)
      due_on(council, kept.amendments, month, kept.days, member) == due
        and if kept.dues[seat] is some(known) { known.units == due } else { true }
    }
}
