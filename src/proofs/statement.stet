// Why a month's history, which skips and shares versions of the record, gives the rules' amounts.
part of statement

spec fn is_accepted(council: Council) -> Bool {
  has_unique_ids(council.appointments) and has_no_clashes(final_record(council))
}

// All that's claimed of one month of a member's account.
spec fn is_right(council: Council, member: Str, entry: MonthAccount) -> Bool {
  opaque

  has_true_amounts(council, member, entry)
    and settles(entry)
    and honors_waivers(council, member, entry)
    and returns_nothing_waived(council, member, entry)
    and owes_only_for_unwaived(council, member, entry)
    and has_true_causes(final_record(council), entry)
    and lists_payable(council, member, entry)
    and blames_fairly(council, member, entry)
    and blames_nothing_withdrawn(council, member, entry)
    and trusts_payroll(council, member, entry)
}

spec fn is_of_month(council: Council, month: YearMonth, history: History) -> Bool {
  every days in history.versions {
    every day in days { council.period.days_of(month).has(day.date) }
  }
}

// The month's rosters once the corrections numbered up to `count` are made.
spec fn days_after(history: History, count: Int) -> [Day] {
  history.versions[history.causes.count(cause => cause.number <= count)]
}

// Whether the history has the right rosters at each step from the record after `since` corrections
// to the final one.
spec fn catches_up(council: Council, month: YearMonth, since: Int, history: History) -> Bool {
  are_numbered(history.causes, 0, council.corrections.size)
    and every count in since..=council.corrections.size {
      are_days_by(
        council,
        caught_up(council, since, count),
        council.period.days_of(month),
        days_after(history, count),
      )
    }
}

spec fn causes_up_to(causes: [Corrected], count: Int) -> Int {
  causes.count(cause => cause.number <= count)
}

// Whether a history with these parts has the right rosters at each step of these changes.
spec fn replays(
  council: Council,
  month: YearMonth,
  since: Int,
  changes: [Corrected],
  versions: [List<Day>],
  causes: [Corrected],
) -> Bool {
  versions.size == causes.size + 1 and every count in since..=council.corrections.size {
    are_days_by(
      council,
      replayed(record_after(council, since), changes, count),
      council.period.days_of(month),
      versions[causes_up_to(causes, count)],
    )
  }
}

proof fn replays_one_more(
  council: Council,
  month: YearMonth,
  since: Int,
  changes: [Corrected],
  versions: [List<Day>],
  causes: [Corrected],
  days: List<Day>,
) {
  require changes.size > 0, are_numbered(changes, since, council.corrections.size)

  spec last = changes[changes.size - 1]
  spec start = record_after(council, since)

  require replays(council, month, since, changes[..changes.size - 1], versions, causes)
  require every cause in causes { cause.number < last.number }
  require are_days_by(
    council,
    replayed(start, changes, last.number),
    council.period.days_of(month),
    days,
  )

  claim replays(council, month, since, changes, versions + [days], causes + [last])
  claim if days == versions[causes.size] {
    replays(council, month, since, changes, versions, causes)
  }

  prove every count in last.number..=council.corrections.size {
    replayed(start, changes, count) == replayed(start, changes, last.number)
      and causes_up_to(causes, count) == causes.size
  } by {
    corrections.replay_has_ended(start, changes, last.number, count)
  }
}

proof fn last_version_is_final(council: Council, month: YearMonth, since: Int, history: History) {
  require is_accepted(council),
    0 <= since <= council.corrections.size,
    catches_up(council, month, since, history)

  spec dates = council.period.days_of(month)
  claim are_days_by(council, final_record(council), dates, history.versions[history.causes.size])

  record = caught_up(council, since, council.corrections.size)
  corrections.catching_up_ends_at_final(council, since)
  prove every date in dates {
    places_on(council, record, epoch_day(date))
      == places_on(council, final_record(council), epoch_day(date))
  } by {
    holdings.order_keeps_places(council, record, final_record(council), date)
  }
}

proof fn lines_go_one_way(entry: MonthAccount) {
  require settles(entry)
  claim listed_arrears(entry) == max(entry.pay.due().units - entry.paid.units, 0)
  claim listed_recoveries(entry) == max(entry.paid.units - entry.pay.due().units, 0)
}

proof fn arrears_are_unwaived(council: Council, member: Str, entry: MonthAccount) {
  require settles(entry), has_true_amounts(council, member, entry)
  require blames_fairly(council, member, entry)
  claim returns_nothing_waived(council, member, entry)
  claim owes_only_for_unwaived(council, member, entry)

  pay.due_is_unwaived(council, final_record(council), member, entry.month)
}

proof fn one_more_month(
  council: Council,
  member: Str,
  entries: [MonthAccount],
  months: [YearMonth],
  entry: MonthAccount,
) {
  require is_complete(council, member, entries, months), not months.has(entry.month)
  require settles(entry), has_true_amounts(council, member, entry)

  spec kept = if entry.pay.earned > 0 or entry.paid > 0 { entries + [entry] } else { entries }
  claim is_complete(council, member, kept, months + [entry.month])

  lines_go_one_way(entry)
  prove every each in entries { months.has(each.month) } by {
    prove entries.map(other => other.month).has(each.month)
  }

  prove listed_for(entries, entry.month) == 0
}

// Whether the history has the right rosters for each version of the record as it was entered.
spec fn is_as_entered(council: Council, month: YearMonth, history: History) -> Bool {
  are_numbered(history.causes, 0, council.corrections.size)
    and every count in 0..=council.corrections.size {
      are_days_by(
        council,
        record_after(council, count),
        council.period.days_of(month),
        days_after(history, count),
      )
    }
}

proof fn causes_are_counted(causes: [Corrected], last: Int) {
  require are_numbered(causes, 0, last)
  claim causes_up_to(causes, last) == causes.size
  claim every count in 0..=last {
    every i, cause in causes { (i < causes_up_to(causes, count)) == (cause.number <= count) }
  }

  claim every i, cause in causes {
    causes_up_to(causes, cause.number - 1) == i and causes_up_to(causes, cause.number) == i + 1
  }
}

proof fn history_is_shared(
  council: Council,
  month: YearMonth,
  start: Int,
  since: Int,
  history: History,
) {
  require is_accepted(council), 0 <= start <= since <= council.corrections.size
  require every number in start + 1..=since { not is_corrected_again(council, number) }
  require catches_up(council, month, start, history)
  claim catches_up(council, month, since, history)

  prove every count in since..=council.corrections.size {
    caught_up(council, start, count) == caught_up(council, since, count)
  } by {
    corrections.catching_up_is_shared(council, start, since, count)
  }
}

proof fn followed_is_found(council: Council, member: Str, month: YearMonth, since: Int) {
  spec last = council.corrections.size

  require if has_repeats(council) {
    is_latest_closest(council, member, month, last, since)
  } else {
    since == 0
  }

  claim since == followed(council, member, month)
}

proof fn withdrawn_moves_nothing(council: Council, member: Str, entry: MonthAccount) {
  require is_accepted(council), blames_fairly(council, member, entry)
  claim blames_nothing_withdrawn(council, member, entry)

  since = followed(council, member, entry.month)
  prove every difference in entry.differences {
    if difference.cause is :correction(cause) {
      entry_for(record_after(council, since), cause.appointment.id)
        != entry_for(final_record(council), cause.appointment.id)
    }
  } by {
    if difference.cause is :correction(named) {
      corrections.undone_changes_nothing(council, since, named)
    }
  }
}

proof fn fitting_version_is_followed(council: Council, member: Str, entry: MonthAccount) {
  spec since = followed(council, member, entry.month)

  require is_accepted(council), entry.paid.units == paid_to(council.payments, member, entry.month)
  require every count in since..=council.corrections.size {
    if due_caught_up(council, member, entry.month, since, count) == entry.paid.units {
      blames_only_after(entry, count)
    }
  }

  claim trusts_payroll(council, member, entry)

  prove every count in 0..=council.corrections.size {
    if miss_after(council, member, entry.month, count) == 0 { blames_only_after(entry, count) }
  } by {
    if has_repeats(council) {
      prove due_caught_up(council, member, entry.month, since, since) == entry.paid.units
    } else {
      corrections.catching_up_is_shared(council, 0, count, count)
    }
  }
}

spec fn are_payable(ids: [Text], days: [Day], member: Str) -> Bool {
  every id: Text {
    ids.has(id) == any day in days { pays_for(day.roster.places, member, id) }
  }
}

spec fn lists_payable_on(days: [Day], member: Str, entry: MonthAccount) -> Bool {
  every difference in entry.differences {
    if difference.cause is :payment(mispaid) { are_payable(mispaid.appointments, days, member) }
  }
}

proof fn payable_follows_record(council: Council, member: Str, days: [Day], entry: MonthAccount) {
  spec dates = council.period.days_of(entry.month)

  require are_days_by(council, final_record(council), dates, days),
    lists_payable_on(days, member, entry)

  claim lists_payable(council, member, entry)
}

// What `month_account` claims of a history that catches up is enough for all the rules.
proof fn account_is_right(council: Council, member: Str, history: History, entry: MonthAccount) {
  spec month = entry.month
  spec since = followed(council, member, month)
  spec days = history.versions[history.causes.size]

  require is_accepted(council), catches_up(council, month, since, history)
  require entry.paid.units == paid_to(council.payments, member, month)
  require is_pay_for(month, days, council.waivers, member, entry.pay)
  require settles(entry),
    honors_waivers(council, member, entry),
    lists_payable_on(days, member, entry)
  require has_true_causes(final_record(council), entry), blames_fairly(council, member, entry)
  require every count in since..=council.corrections.size {
    if due_caught_up(council, member, month, since, count) == entry.paid.units {
      blames_only_after(entry, count)
    }
  }

  claim is_right(council, member, entry)

  last_version_is_final(council, month, since, history)
  pay.pay_follows_record(council, final_record(council), member, month, days, entry.pay)
  payable_follows_record(council, member, days, entry)
  arrears_are_unwaived(council, member, entry)
  withdrawn_moves_nothing(council, member, entry)
  fitting_version_is_followed(council, member, entry)
}
