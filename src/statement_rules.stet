// What a statement has to say, in the terms that `reconcile` claims. None of this is ever run.
part of statement

// The corrections that a line names, to an appointment or to an amendment.
spec fn named_in(difference: Difference) -> Named? {
  match difference.cause {
    :correction(corrected) => :appointment(corrected)
    :amendment(amended) => :amendment(amended)
    :payment(_) => none
  }
}

// The differences come to exactly the gap between what was paid and what's due, and none of them
// goes the other way.
spec fn settles(entry: MonthAccount) -> Bool {
  gap = entry.pay.due().units - entry.paid.units
  entry.differences.sum(difference => difference.amount.units) == gap
    and every difference in entry.differences { is_part_of(difference.amount.units, gap) }
}

// A member who gave up their whole allowance for the month is listed with no arrears for it.
spec fn honors_waivers(council: Council, member: Str, entry: MonthAccount) -> Bool {
  dates = council.period.days_of(entry.month)
  if every date in dates { has_waived_all(council.waivers, member, date) } {
    every difference in entry.differences { difference.amount <= 0 }
  } else {
    true
  }
}

spec fn listed_arrears(entry: MonthAccount) -> Int {
  entry.differences.sum(difference => max(difference.amount.units, 0))
}

spec fn listed_recoveries(entry: MonthAccount) -> Int {
  entry.differences.sum(difference => max(-difference.amount.units, 0))
}

// Arrears never take a member more than half a penny past the exact worth of what they didn't
// waive, whichever days and amounts their waivers cover.
spec fn returns_nothing_waived(council: Council, member: Str, entry: MonthAccount) -> Bool {
  exact = unwaived_by(council, final_record(council), member, entry.month)
  settled = entry.paid.units + listed_arrears(entry)
  listed_arrears(entry) == 0 or (2 * settled - 1) * parts_in(entry.month) <= 2 * exact
}

// A correction only brings arrears if it raised the part of the member's pay that they didn't
// waive.
spec fn owes_only_for_unwaived(council: Council, member: Str, entry: MonthAccount) -> Bool {
  since = followed(council, member, entry.month)
  every difference in entry.differences {
    if difference.amount > 0 and named_in(difference) is some(cause) {
      step = step_of(council, since, cause.number())
      unwaived_by(council, caught_up(council, since, step), member, entry.month)
        < unwaived_by(council, caught_up(council, since, step + 1), member, entry.month)
    }
  }
}

spec fn has_true_causes(record: [Entry], entry: MonthAccount) -> Bool {
  every difference in entry.differences {
    if named_in(difference) is some(cause) { is_true_of(record, cause) }
  }
}

spec fn pays_for(places: [Place], member: Str, id: Str) -> Bool {
  any place in places {
    place.status == :paid and place.holding.member == member and place.holding.appointment == id
  }
}

// A line that blames the payments gives just the appointments that were payable that month.
spec fn lists_payable(council: Council, member: Str, entry: MonthAccount) -> Bool {
  every difference in entry.differences {
    if difference.cause is :payment(mispaid) {
      every id: Text {
        mispaid.appointments.has(id) == any date in council.period.days_of(entry.month) {
          pays_for(places_on(council, final_record(council), epoch_day(date)), member, id)
        }
      }
    }
  }
}

// Its amounts are those that the rules give after every correction, and the member's payments.
spec fn has_true_amounts(council: Council, member: Str, entry: MonthAccount) -> Bool {
  entry.pay.earned.units == earned_by(council, final_record(council), member, entry.month)
    and entry.pay.due().units == due_by(council, final_record(council), member, entry.month)
    and entry.paid.units == paid_to(council.payments, member, entry.month)
}

// Every day of the month is among those that its pay is worked out from.
spec fn is_worked_out_whole(council: Council, month: YearMonth) -> Bool {
  every date: Date {
    if date.year_month() == month { council.period.days_of(month).has(date) }
  }
}

spec fn listed_for(entries: [MonthAccount], month: YearMonth) -> Int {
  entries.sum(entry => if entry.month == month {
    listed_arrears(entry) - listed_recoveries(entry)
  } else {
    0
  })
}

spec fn has_money(council: Council, member: Str, month: YearMonth) -> Bool {
  earned_by(council, final_record(council), member, month) > 0
    or paid_to(council.payments, member, month) > 0
}

// The entries are for those of these months in which the member earned or was paid anything. Once
// they're settled, the member has had exactly what was due, in those months and in the rest.
spec fn is_complete(
  council: Council,
  member: Str,
  entries: [MonthAccount],
  months: [YearMonth],
) -> Bool {
  entries.map(entry => entry.month) == months.filter(month => has_money(council, member, month))
    and every month in months {
      paid_to(council.payments, member, month) + listed_for(entries, month)
        == due_by(council, final_record(council), member, month)
    }
}

// The version up to `last` that fits what was paid, or that comes closest.
spec fn latest_closest(council: Council, member: Str, month: YearMonth, last: Int) -> Int {
  require last >= 0
  claim 0 <= result <= last
  claim every other in 0..=last { is_as_likely(council, member, month, result, other) }
  decreases last

  if last == 0 { return 0 }
  earlier = latest_closest(council, member, month, last - 1)
  if is_as_likely(council, member, month, last, earlier) { last } else { earlier }
}

// What the member is due by the version after `since` corrections, and after each step from there.
spec fn dues_from(council: Council, member: Str, month: YearMonth, since: Int) -> [Int] {
  range_list(0, step_count(council, since) + 1)
    .map(steps => due_caught_up(council, member, month, since, steps))
}

// The part of a member's month that's wrong by all of those.
spec fn unexplained_from(council: Council, member: Str, month: YearMonth, since: Int) -> Int {
  lasting_gap(paid_to(council.payments, member, month), dues_from(council, member, month, since))
}

// How many corrections a member's month isn't put down to, since its payment followed them.
spec fn followed(council: Council, member: Str, month: YearMonth) -> Int {
  claim 0 <= result <= council.corrections.size

  closest = latest_closest(council, member, month, council.corrections.size)
  from_closest = unexplained_from(council, member, month, closest)
  if unexplained_from(council, member, month, 0).abs() < from_closest.abs() { 0 } else { closest }
}

spec fn due_caught_up(
  council: Council,
  member: Str,
  month: YearMonth,
  since: Int,
  steps: Int,
) -> Int {
  due_by(council, caught_up(council, since, steps), member, month)
}

// Going from the version after `since` corrections to the final one, an entry at a time, the
// one that's named moved the member's pay that way, and at least that far.
spec fn moved_pay(
  council: Council,
  member: Str,
  month: YearMonth,
  since: Int,
  difference: Difference,
) -> Bool {
  cause = named_in(difference) else return true
  step = step_of(council, since, cause.number())
  before = due_caught_up(council, member, month, since, step)
  after = due_caught_up(council, member, month, since, step + 1)
  step >= 0
    and since < cause.number()
    and is_last_word(council, cause)
    and difference.amount != 0
    and is_part_of(difference.amount.units, after - before)
}

// Each line but the last names a correction, in the order in which they count and so only once.
spec fn is_in_order(council: Council, since: Int, differences: [Difference]) -> Bool {
  every j, later in differences {
    every i in 0..j {
      named_in(differences[i]) is some(first)
        and if named_in(later) is some(second) {
          step_of(council, since, first.number()) < step_of(council, since, second.number())
        } else {
          true
        }
    }
  }
}

spec fn blames_fairly(council: Council, member: Str, entry: MonthAccount) -> Bool {
  since = followed(council, member, entry.month)
  is_in_order(council, since, entry.differences) and every difference in entry.differences {
    moved_pay(council, member, entry.month, since, difference)
  }
}

// No entry is named that finally stands as it did in the version that the payment followed,
// whatever was done to it in between.
spec fn blames_nothing_withdrawn(council: Council, member: Str, entry: MonthAccount) -> Bool {
  as_followed = record_after(council, followed(council, member, entry.month))
  every difference in entry.differences {
    if named_in(difference) is some(cause) {
      entry_for(as_followed, cause.id()) != entry_for(final_record(council), cause.id())
    }
  }
}

spec fn blames_only_after(entry: MonthAccount, count: Int) -> Bool {
  every difference in entry.differences {
    named_in(difference) is some(cause) and cause.number() > count
  }
}

// If the member was paid just what some version made due, every line names a later correction. So
// neither payroll nor a correction that it caught up with is blamed. A version with a shared
// post only counts if no other fits.
spec fn trusts_payroll(council: Council, member: Str, entry: MonthAccount) -> Bool {
  last = council.corrections.size
  has_unshared_fit = any count in 0..=last {
    miss_after(council, member, entry.month, count) == 0
      and not has_shared_post(record_after(council, count))
  }

  every count in 0..=last {
    is_passed_over = has_unshared_fit and has_shared_post(record_after(council, count))
    if miss_after(council, member, entry.month, count) == 0 and not is_passed_over {
      blames_only_after(entry, count)
    }
  }
}

// If the member has had what the first record made due, and then any part of the difference from
// what's finally due, every line names a correction.
spec fn explains_part_settled(council: Council, member: Str, entry: MonthAccount) -> Bool {
  first = due_by(council, first_record(council), member, entry.month)
  if is_part_of(entry.paid.units - first, entry.pay.due().units - first) {
    every difference in entry.differences { named_in(difference) is not none }
  } else {
    true
  }
}
