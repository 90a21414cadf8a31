// Why the lines that a month's gap is shared into keep a statement's rules.
part of statement

spec fn is_accepted(council: Council) -> Bool {
  has_unique_ids(first_record(council)) and has_no_clashes(appointments_in(final_record(council)))
}

// All that's claimed of one month of a member's account.
spec fn is_right(council: Council, member: Str, entry: MonthAccount) -> Bool {
  opaque

  has_true_amounts(council, member, entry)
    and settles(entry)
    and honors_waivers(council, member, entry)
    and returns_nothing_waived(council, member, entry)
    and owes_only_for_unwaived(council, member, entry)
    and has_true_causes(final_record(council), entry)
    and lists_payable(council, member, entry)
    and blames_fairly(council, member, entry)
    and blames_nothing_withdrawn(council, member, entry)
    and trusts_payroll(council, member, entry)
    and explains_part_settled(council, member, entry)
}

proof fn lines_go_one_way(entry: MonthAccount) {
  require settles(entry)
  claim listed_arrears(entry) == max(entry.pay.due().units - entry.paid.units, 0)
  claim listed_recoveries(entry) == max(entry.paid.units - entry.pay.due().units, 0)
}

proof fn arrears_are_unwaived(council: Council, member: Str, entry: MonthAccount) {
  require settles(entry), has_true_amounts(council, member, entry)
  require blames_fairly(council, member, entry)
  claim returns_nothing_waived(council, member, entry)
  claim owes_only_for_unwaived(council, member, entry)

  pay.due_is_unwaived(council, final_record(council), member, entry.month)
}

proof fn one_more_month(
  council: Council,
  member: Str,
  entries: [MonthAccount],
  months: [YearMonth],
  entry: MonthAccount,
) {
  require is_complete(council, member, entries, months), not months.has(entry.month)
  require settles(entry), has_true_amounts(council, member, entry)

  spec listed = if entry.pay.earned > 0 or entry.paid > 0 { entries + [entry] } else { entries }
  claim is_complete(council, member, listed, months + [entry.month])

  lines_go_one_way(entry)
  prove every each in entries { months.has(each.month) } by {
    prove entries.map(other => other.month).has(each.month)
  }

  prove listed_for(entries, entry.month) == 0
}

spec fn are_payable(ids: [Text], days: [Day], member: Str) -> Bool {
  every id: Text {
    ids.has(id) == any day in days { pays_for(day.roster.places, member, id) }
  }
}

spec fn lists_payable_on(days: [Day], member: Str, entry: MonthAccount) -> Bool {
  every difference in entry.differences {
    if difference.cause is :payment(mispaid) { are_payable(mispaid.appointments, days, member) }
  }
}

proof fn payable_follows_record(council: Council, member: Str, days: [Day], entry: MonthAccount) {
  spec dates = council.period.days_of(entry.month)

  require are_days_by(council, final_record(council), dates, days),
    lists_payable_on(days, member, entry)

  claim lists_payable(council, member, entry)
}

// Whether this shares out the member's month among the steps from the version `since`.
spec fn explains(
  council: Council,
  member: Str,
  month: YearMonth,
  since: Int,
  explanation: Explanation,
) -> Bool {
  gap = due_caught_up(council, member, month, since, step_count(council, since))
    - paid_to(council.payments, member, month)
  explanation.unexplained.units == unexplained_from(council, member, month, since)
    and is_part_of(explanation.unexplained.units, gap)
    and explanation.shares.sum(share => share.amount.units) + explanation.unexplained.units == gap
    and every j, share in explanation.shares {
      before = due_caught_up(council, member, month, since, share.step)
      after = due_caught_up(council, member, month, since, share.step + 1)
      share.step < step_count(council, since)
        and share.amount != 0
        and is_part_of(share.amount.units, gap)
        and is_part_of(share.amount.units, after - before)
        and every i in 0..j { explanation.shares[i].step < share.step }
    }
}

spec fn is_line_of(council: Council, since: Int, share: Share, difference: Difference) -> Bool {
  difference.amount == share.amount
    and named_in(difference) is some(cause)
    and since < cause.number()
    and step_of(council, since, cause.number()) == share.step
    and is_last_word(council, cause)
    and is_true_of(final_record(council), cause)
}

// A line for each share, and then one for what's unexplained.
spec fn are_lines_of(
  council: Council,
  since: Int,
  explanation: Explanation,
  days: [Day],
  member: Str,
  differences: [Difference],
) -> Bool {
  differences.size == explanation.shares.size + (if explanation.unexplained == 0 { 0 } else { 1 })
    and every i, difference in differences {
      if i < explanation.shares.size {
        is_line_of(council, since, explanation.shares[i], difference)
      } else {
        difference.amount == explanation.unexplained
          and difference.cause is :payment(mispaid)
          and are_payable(mispaid.appointments, days, member)
      }
    }
}

// Once a due reaches what was paid, the earlier ones leave no more unexplained.
proof fn late_dues_are_enough(paid: Int, dues: [Int], late: [Int]) {
  require 0 < late.size <= dues.size, late == dues[dues.size - late.size..]
  require late.size == dues.size or is_part_of(paid - late[0], late[late.size - 1] - late[0])
  claim lasting_gap(paid, late) == lasting_gap(paid, dues)
}

// A payment that's between a version's due and the final one is wholly explained from there.
proof fn between_is_explained(council: Council, member: Str, month: YearMonth, since: Int) {
  require is_accepted(council), 0 <= since <= council.corrections.size

  spec first = due_by(council, record_after(council, since), member, month)
  spec last = due_by(council, final_record(council), member, month)
  claim if is_part_of(paid_to(council.payments, member, month) - first, last - first) {
    unexplained_from(council, member, month, since) == 0
  }

  counting.route_starts_at_version(council, since)
  counting.last_stage_pays_as_final(council, since, member, month)
  dues = dues_from(council, member, month, since)
  prove dues[0] == first and dues[step_count(council, since)] == last
}

proof fn withdrawn_moves_nothing(council: Council, member: Str, entry: MonthAccount) {
  require is_accepted(council), blames_fairly(council, member, entry)
  claim blames_nothing_withdrawn(council, member, entry)

  since = followed(council, member, entry.month)
  prove every difference in entry.differences {
    if named_in(difference) is some(cause) {
      entry_for(record_after(council, since), cause.id())
        != entry_for(final_record(council), cause.id())
    }
  } by {
    if named_in(difference) is some(named) {
      counting.undone_changes_nothing(council, since, named)
    }
  }
}

proof fn payroll_is_blamed_last(council: Council, member: Str, entry: MonthAccount) {
  spec since = followed(council, member, entry.month)

  require is_accepted(council), has_true_amounts(council, member, entry)
  require if unexplained_from(council, member, entry.month, since) == 0 {
    blames_only_after(entry, since)
  }

  claim trusts_payroll(council, member, entry)
  claim explains_part_settled(council, member, entry)

  closest = latest_closest(council, member, entry.month, council.corrections.size)
  between_is_explained(council, member, entry.month, closest)
  between_is_explained(council, member, entry.month, 0)
}

proof fn lines_follow_shares(
  council: Council,
  member: Str,
  days: [Day],
  explanation: Explanation,
  entry: MonthAccount,
) {
  spec since = followed(council, member, entry.month)

  require is_accepted(council), has_true_amounts(council, member, entry)
  require explains(council, member, entry.month, since, explanation)
  require are_lines_of(council, since, explanation, days, member, entry.differences)

  claim settles(entry)
  claim blames_fairly(council, member, entry)
  claim has_true_causes(final_record(council), entry) and lists_payable_on(days, member, entry)
  claim if unexplained_from(council, member, entry.month, since) == 0 {
    blames_only_after(entry, since)
  }

  counting.last_stage_pays_as_final(council, since, member, entry.month)
  prove entry.differences[..explanation.shares.size].sum(difference => difference.amount.units)
    == explanation.shares.sum(share => share.amount.units)
}

// The final rosters' pay, with the lines of the best explanation, keeps all the rules.
proof fn account_is_right(
  council: Council,
  amendments: [Amendment],
  member: Str,
  days: [Day],
  explanation: Explanation,
  entry: MonthAccount,
) {
  spec month = entry.month
  spec since = followed(council, member, month)

  require is_accepted(council),
    are_days_by(council, final_record(council), council.period.days_of(month), days)
  require entry.paid.units == paid_to(council.payments, member, month)
  require has_full_orders(council), are_at_stake(council, final_record(council), amendments)
  require is_pay_for(council, amendments, month, days, member, entry.pay)
  require if days.all(day => has_waived_all(council.waivers, member, day.date)) {
    entry.pay.due() == 0
  }

  require explains(council, member, month, since, explanation)
  require are_lines_of(council, since, explanation, days, member, entry.differences)

  claim is_right(council, member, entry)

  corrections.version_keeps_posts(council, council.corrections.size)
  pay.pay_follows_record(council, final_record(council), amendments, member, month, days)
  lines_follow_shares(council, member, days, explanation, entry)
  payable_follows_record(council, member, days, entry)
  arrears_are_unwaived(council, member, entry)
  withdrawn_moves_nothing(council, member, entry)
  payroll_is_blamed_last(council, member, entry)
}
