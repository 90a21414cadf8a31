// Turns a month's rosters into money, less what the member waived.
import time { Date, YearMonth }
import ./council { Waiver }
import ./holdings { Day }
import ./money { Amount, Money }

// What a member's posts earned in a month, and how much of that they gave up.
pub data Pay { earned: Amount, waived: Amount } where waived <= earned

pub fn Pay.due(self) -> Amount { @earned - @waived }

// The yearly pence that this member's notices give up on the day, which may be more than there is.
spec fn given_up(waivers: [Waiver], member: Str, date: Date, allowance: Amount) -> Int {
  waivers.sum(waiver => {
    is_in_force = waiver.member == member and waiver.from <= date and date <= (waiver.to else date)
    if is_in_force { (waiver.yearly else allowance).units } else { 0 }
  })
}

// The yearly pence that this member earns on the day and hasn't given up.
pub spec fn unwaived(day: Day, waivers: [Waiver], member: Str) -> Int {
  allowance = day.allowance(member)
  max(0, allowance.units - given_up(waivers, member, day.date, allowance))
}

pub spec fn has_waived_all(waivers: [Waiver], member: Str, date: Date) -> Bool {
  waivers.any(waiver => waiver.member == member and waiver.yearly is none and waiver.covers(date))
}

// How much of a yearly allowance this member has given up on the day.
fn waived_part(waivers: [Waiver], member: Str, date: Date, allowance: Amount) -> Amount {
  claim result.units == min(allowance.units, given_up(waivers, member, date, allowance))
  claim if has_waived_all(waivers, member, date) { result == allowance }

  var left = allowance
  for waiver in waivers {
    if waiver.member == member and waiver.covers(date) {
      left -= min(left, waiver.yearly else left)
    }
  }

  allowance - left
}

// What some days of a month are worth, given the total of their yearly allowances. Each month is a
// twelfth of a year, and half a penny rounds up.
fn pro_rata(total: Money, month: YearMonth) -> Amount {
  total.div(12 * time.days_in_month(month.year, month.month), :half_up)
}

// `days` are the days of `month` that fall in the period.
pub fn month_pay(month: YearMonth, days: [Day], waivers: [Waiver], member: Str) -> Pay {
  require days.size <= 31

  // What's due is less than a penny from the exact worth of the days' unwaived allowances.
  spec parts = 12 * time.days_in_month(month.year, month.month)
  claim (result.due().units - 1) * parts < days.sum(day => unwaived(day, waivers, member))
  claim (result.due().units + 1) * parts > days.sum(day => unwaived(day, waivers, member))

  // A member who gave up everything is due nothing at all.
  claim if days.all(day => has_waived_all(waivers, member, day.date)) { result.due() == 0 }

  var earned: Money = 0, waived: Money = 0
  for at, day in days {
    invariant earned.units - waived.units == days[..at].sum(each => unwaived(each, waivers, member))
    invariant if days.all(each => has_waived_all(waivers, member, each.date)) { earned == waived }

    allowance = day.allowance(member)
    earned += allowance
    waived += waived_part(waivers, member, day.date, allowance)
  }

  // The waived part is rounded by itself, so that rounding can't hand back a penny of it.
  Pay { earned: pro_rata(earned, month), waived: pro_rata(waived, month) }
}
