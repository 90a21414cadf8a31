// Adds up what each member has had for each month.
import time { YearMonth }
import ./council { Council }
import ./money { Amount, Money }
import ./problems { Problem }

pub type Payroll { totals: Map<(Text, YearMonth), Amount> }

pub fn Payroll.of(council: Council) -> Payroll {
  var pence = Map<(Text, YearMonth), i128>()
  for payment in council.payments {
    if not council.members.has(payment.member) { fail Problem.unknown(:member, payment.member) }
    if not council.period.months().has(payment.month) {
      fail Problem.paid_outside_period(payment.member, payment.month)
    }

    pence.get_or_insert((payment.member, payment.month), 0) += i128(payment.amount.units)
  }

  var totals = Map<(Text, YearMonth), Amount>()
  for (member, month), total in pence {
    // Otherwise a month that was waived in full could show arrears.
    if total < 0 { fail Problem.recovered_more_than_paid(member, month) }
    totals[(member, month)] = amount_of(total) else fail Problem.paid_too_much(member, month)
  }

  Payroll { totals }
}

fn amount_of(pence: i128) -> Amount? { Amount.of(Money.units(try Int.of(pence))) }

// What this member has had for the month, after any recoveries.
pub fn Payroll.paid(self, member: Str, month: YearMonth) -> Amount {
  @totals.get((member, month)) else 0
}
