// Turns a month's rosters into money, less what the member waived.
part proofs/pay

import time { Date, YearMonth }
import ./corrections { record_after }
import ./council { Amendment, Council, Waiver }
import ./days { Day, are_days_by, are_marked }
import ./declines { are_at_stake, costliest, declined_ids, kept_by, kept_on }
import ./holdings { allowance_by }
import ./money { Amount, Money }
import ./records { Entry, keeps_posts, leaving_out }

// What a member's posts earned in a month, and how much of that they gave up.
pub data Pay { earned: Amount, waived: Amount } where waived <= earned

pub fn Pay.due(self) -> Amount { @earned - @waived }

// The yearly pence that this member's full and `yearly` waivers give up on the day, which may be
// more than there is.
spec fn given_up(waivers: [Waiver], member: Str, date: Date, allowance: Amount) -> Int {
  waivers.sum(waiver => {
    is_in_force = waiver.member == member and waiver.from <= date and date <= (waiver.to else date)
    if is_in_force and waiver.declines is none { (waiver.yearly else allowance).units } else { 0 }
  })
}

// The yearly pence that this member earns on the day and hasn't given up.
pub spec fn unwaived(council: Council, amendments: [Amendment], day: Day, member: Str) -> Int {
  kept = kept_on(council, amendments, day, member)
  max(0, kept.units - given_up(council.waivers, member, day.date, kept))
}

pub spec fn has_waived_all(waivers: [Waiver], member: Str, date: Date) -> Bool {
  waivers.any(
    waiver => waiver.member == member
      and waiver.yearly is none
      and waiver.declines is none
      and waiver.covers(date)
  )
}

// Whether one of the member's waivers declines this id on the day.
spec fn has_declined(waivers: [Waiver], member: Str, date: Date, id: Text) -> Bool {
  any waiver in waivers {
    waiver.member == member and waiver.covers(date) and waiver.declines == id
  }
}

// A day is worth one of this many parts of the yearly allowance.
pub spec fn parts_in(month: YearMonth) -> Int { 12 * time.days_in_month(month.year, month.month) }

// What days with this total of yearly pence are worth, to the nearest penny, with a half going up.
spec fn worth(total: Int, month: YearMonth) -> Int {
  (2 * total + parts_in(month)) / (2 * parts_in(month))
}

pub spec fn earned_by(council: Council, record: [Entry], member: Str, month: YearMonth) -> Int {
  worth(
    council.period.days_of(month).sum(date => allowance_by(council, record, member, date).units),
    month,
  )
}

// The yearly pence that this member earns and hasn't given up, added up over the month's days.
pub spec fn unwaived_by(council: Council, record: [Entry], member: Str, month: YearMonth) -> Int {
  council.period.days_of(month).sum(date => {
    kept = kept_by(council, record, member, date)
    max(0, kept.units - given_up(council.waivers, member, date, kept))
  })
}

// What the rules make due to this member for the month, in pence, by this record.
pub spec fn due_by(council: Council, record: [Entry], member: Str, month: YearMonth) -> Int {
  worth(unwaived_by(council, record, member, month), month)
}

// Rounding adds at most half a penny to the exact worth of what wasn't waived.
pub proof fn due_is_unwaived(council: Council, record: [Entry], member: Str, month: YearMonth) {
  spec exact = unwaived_by(council, record, member, month)
  spec due = due_by(council, record, member, month)
  claim (2 * due - 1) * parts_in(month) <= 2 * exact < (2 * due + 1) * parts_in(month)
}

// A member who declines these amendments all month is never due more than if they'd never been
// made, whichever posts the record gives them and whatever else they decline.
pub proof fn declined_rise_stays_declined(
  council: Council,
  record: [Entry],
  member: Str,
  month: YearMonth,
  ids: [Text],
) {
  spec dates = council.period.days_of(month)
  spec never_made = leaving_out(record, ids)
  spec due = due_by(council, record, member, month)

  require every date in dates {
    every id in ids { has_declined(council.waivers, member, date, id) }
  }

  claim due <= due_by(council, never_made, member, month)
  claim due <= earned_by(council, never_made, member, month)

  prove every date in dates {
    kept_by(council, record, member, date) <= kept_by(council, never_made, member, date)
  } by {
    never_made_keeps_more(council, record, ids, member, date)
  }

  keeping_less_pays_less(council, record, never_made, member, month)
}

// On each day, a member keeps what they'd have had without some choice of the amendments that they
// decline, and no other choice gives less.
pub proof fn keeps_the_least(
  council: Council,
  record: [Entry],
  member: Str,
  date: Date,
  other_choice: [Text],
) {
  spec declined = declined_ids(council.waivers, member, date)
  spec choice = costliest(council, record, declined, member, date)
  spec kept = kept_by(council, record, member, date)

  require every id in other_choice { has_declined(council.waivers, member, date, id) }

  claim every id in choice { has_declined(council.waivers, member, date, id) }
  claim kept == allowance_by(council, leaving_out(record, choice), member, date)
  claim kept <= allowance_by(council, leaving_out(record, other_choice), member, date)

  declines.least_is_reached(council, record, declined, member, date)
  declines.none_gives_less(council, record, declined, other_choice, member, date)
}

// One more waiver, of any kind and anywhere in the list, never makes a member due more.
pub proof fn one_more_waiver_adds_nothing(
  council: Council,
  waivers: List<Waiver>,
  at: Int,
  count: Int,
  member: Str,
  month: YearMonth,
) {
  spec other = Council { ..council, waivers }

  require 0 <= at < waivers.size, waivers.without(at) == council.waivers

  claim due_by(other, record_after(other, count), member, month)
    <= due_by(council, record_after(council, count), member, month)

  record = record_after(council, count)
  prove every date in council.period.days_of(month) {
    low = kept_by(other, record, member, date)
    high = kept_by(council, record, member, date)
    max(0, low.units - given_up(waivers, member, date, low))
      <= max(0, high.units - given_up(council.waivers, member, date, high))
  } by {
    one_more_leaves_less(council, waivers, at, record, member, date)
  }
}

// No change to other members' waivers alters what this member is due, by any version of the record.
pub proof fn others_change_nothing(
  council: Council,
  waivers: List<Waiver>,
  count: Int,
  member: Str,
  month: YearMonth,
) {
  spec other = Council { ..council, waivers }

  require waivers.filter(each => each.member == member)
    == council.waivers.filter(each => each.member == member)

  claim due_by(other, record_after(other, count), member, month)
    == due_by(council, record_after(council, count), member, month)

  record = record_after(council, count)
  prove every date in council.period.days_of(month) {
    kept = kept_by(council, record, member, date)
    kept_by(other, record, member, date) == kept
      and given_up(waivers, member, date, kept) == given_up(council.waivers, member, date, kept)
  } by {
    allowance = kept_by(council, record, member, date)
    only_own_waivers_count(waivers, member, date, allowance)
    only_own_waivers_count(council.waivers, member, date, allowance)
  }
}

pub spec fn earned_on(month: YearMonth, days: [Day], member: Str) -> Int {
  worth(days.sum(day => day.allowance(member).units), month)
}

// What's due to this member for these days of the month, in pence.
pub spec fn due_on(
  council: Council,
  amendments: [Amendment],
  month: YearMonth,
  days: [Day],
  member: Str,
) -> Int {
  worth(days.sum(day => unwaived(council, amendments, day, member)), month)
}

pub spec fn is_pay_for(
  council: Council,
  amendments: [Amendment],
  month: YearMonth,
  days: [Day],
  member: Str,
  pay: Pay,
) -> Bool {
  pay.earned.units == earned_on(month, days, member)
    and pay.due().units == due_on(council, amendments, month, days, member)
}

// Given the right days, `month_pay` gives what the rules do.
pub proof fn pay_follows_record(
  council: Council,
  record: [Entry],
  amendments: [Amendment],
  member: Str,
  month: YearMonth,
  days: [Day],
) {
  spec dates = council.period.days_of(month)

  require are_days_by(council, record, dates, days)
  require keeps_posts(council, record), are_at_stake(council, record, amendments)

  claim earned_on(month, days, member) == earned_by(council, record, member, month)
  claim due_on(council, amendments, month, days, member) == due_by(council, record, member, month)

  prove every i, day in days {
    day.allowance(member) == allowance_by(council, record, member, dates[i])
      and kept_on(council, amendments, day, member) == kept_by(council, record, member, dates[i])
  } by {
    declines.kept_follows_record(council, record, amendments, day, member)
  }
}

// How much of a yearly allowance this member's full and `yearly` waivers give up on the day.
fn waived_part(waivers: [Waiver], member: Str, date: Date, allowance: Amount) -> Amount {
  claim result.units == min(allowance.units, given_up(waivers, member, date, allowance))
  claim if has_waived_all(waivers, member, date) { result == allowance }

  var left = allowance
  for waiver in waivers {
    if waiver.declines is none and waiver.member == member and waiver.covers(date) {
      left -= min(left, waiver.yearly else left)
    }
  }

  allowance - left
}

// What some days of a month are worth, given the total of their yearly allowances. Each month is a
// twelfth of a year, and half a penny rounds up.
fn pro_rata(total: Money, month: YearMonth) -> Amount {
  claim if total >= 0 { result.units == worth(total.units, month) }

  total.div(12 * time.days_in_month(month.year, month.month), :half_up)
}

// `days` are the days of `month` that fall in the period, and `amendments` are those at stake in
// the record that gave them.
pub fn month_pay(
  council: Council,
  amendments: [Amendment],
  month: YearMonth,
  days: [Day],
  member: Str,
) -> Pay {
  spec waivers = council.waivers
  require days.size <= 31
  proved require are_marked(days)
  claim is_pay_for(council, amendments, month, days, member, result)

  // What's due is within half a penny of the exact worth of the days' unwaived allowances.
  spec exact = days.sum(day => unwaived(council, amendments, day, member))
  claim (2 * result.due().units - 1) * parts_in(month) <= 2 * exact
  claim (2 * result.due().units + 1) * parts_in(month) > 2 * exact

  // A member who gave up everything is due nothing at all.
  claim if days.all(day => has_waived_all(waivers, member, day.date)) { result.due() == 0 }

  declined = declines.declined_parts(council, amendments, days, member)
  var earned: Money = 0, waived: Money = 0, allowance: Amount = 0
  for at, day in days {
    invariant earned.units - waived.units
      == days[..at].sum(each => unwaived(council, amendments, each, member))
    invariant if days.all(each => has_waived_all(waivers, member, each.date)) { earned == waived }
    invariant earned.units == days[..at].sum(each => each.allowance(member).units)
    invariant if at > 0 { allowance == days[at - 1].allowance(member) }

    if at == 0 or not day.is_repeat { allowance = day.allowance(member) }
    earned += allowance
    waived += declined[at]
      + waived_part(council.waivers, member, day.date, allowance - declined[at])
  }

  // What's due is rounded by itself, so that no change to the waived part can move it.
  gross = pro_rata(earned, month)
  Pay { earned: gross, waived: gross - pro_rata(earned - waived, month) }
}
