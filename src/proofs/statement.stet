// Why the lines that a month's gap is shared into keep a statement's rules.
part of statement

spec fn is_accepted(council: Council) -> Bool {
  has_unique_ids(council.appointments) and has_no_clashes(final_record(council))
}

// All that's claimed of one month of a member's account.
spec fn is_right(council: Council, member: Str, entry: MonthAccount) -> Bool {
  opaque

  has_true_amounts(council, member, entry)
    and settles(entry)
    and honors_waivers(council, member, entry)
    and returns_nothing_waived(council, member, entry)
    and owes_only_for_unwaived(council, member, entry)
    and has_true_causes(final_record(council), entry)
    and lists_payable(council, member, entry)
    and blames_fairly(council, member, entry)
    and blames_nothing_withdrawn(council, member, entry)
    and trusts_payroll(council, member, entry)
}

proof fn lines_go_one_way(entry: MonthAccount) {
  require settles(entry)
  claim listed_arrears(entry) == max(entry.pay.due().units - entry.paid.units, 0)
  claim listed_recoveries(entry) == max(entry.paid.units - entry.pay.due().units, 0)
}

proof fn arrears_are_unwaived(council: Council, member: Str, entry: MonthAccount) {
  require settles(entry), has_true_amounts(council, member, entry)
  require blames_fairly(council, member, entry)
  claim returns_nothing_waived(council, member, entry)
  claim owes_only_for_unwaived(council, member, entry)

  pay.due_is_unwaived(council, final_record(council), member, entry.month)
}

proof fn one_more_month(
  council: Council,
  member: Str,
  entries: [MonthAccount],
  months: [YearMonth],
  entry: MonthAccount,
) {
  require is_complete(council, member, entries, months), not months.has(entry.month)
  require settles(entry), has_true_amounts(council, member, entry)

  spec kept = if entry.pay.earned > 0 or entry.paid > 0 { entries + [entry] } else { entries }
  claim is_complete(council, member, kept, months + [entry.month])

  lines_go_one_way(entry)
  prove every each in entries { months.has(each.month) } by {
    prove entries.map(other => other.month).has(each.month)
  }

  prove listed_for(entries, entry.month) == 0
}

spec fn are_payable(ids: [Text], days: [Day], member: Str) -> Bool {
  every id: Text {
    ids.has(id) == any day in days { pays_for(day.roster.places, member, id) }
  }
}

spec fn lists_payable_on(days: [Day], member: Str, entry: MonthAccount) -> Bool {
  every difference in entry.differences {
    if difference.cause is :payment(mispaid) { are_payable(mispaid.appointments, days, member) }
  }
}

proof fn payable_follows_record(council: Council, member: Str, days: [Day], entry: MonthAccount) {
  spec dates = council.period.days_of(entry.month)

  require are_days_by(council, final_record(council), dates, days),
    lists_payable_on(days, member, entry)

  claim lists_payable(council, member, entry)
}
