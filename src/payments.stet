// Adds up what each member has had for each month.
import time { YearMonth }
import ./council { Council, Payment }
import ./money { Amount, Money }
import ./problems { Problem }

pub type Payroll { totals: Map<(Text, YearMonth), Amount> }

// The pence that this member has had for the month.
pub spec fn paid_to(payments: [Payment], member: Str, month: YearMonth) -> Int {
  payments.sum(payment => if payment.member == member and payment.month == month {
    payment.amount.units
  } else {
    0
  })
}

pub spec fn adds_up(payroll: Payroll, payments: [Payment]) -> Bool {
  every member: Text {
    every month: YearMonth {
      payroll.paid(member, month).units == paid_to(payments, member, month)
    }
  }
}

pub fn Payroll.of(council: Council) -> Payroll {
  claim if succeeds { adds_up(result, council.payments) }

  // No payment is left off the statement.
  claim if succeeds {
    every payment in council.payments {
      council.members.has(payment.member) and council.period.months().has(payment.month)
    }
  }

  var pence = Map<(Text, YearMonth), i128>()
  for at, payment in council.payments {
    invariant every member: Text {
      every month: YearMonth {
        (pence.get((member, month)) else 0) == paid_to(council.payments[..at], member, month)
      }
    }

    if not council.members.has(payment.member) { fail Problem.unknown(:member, payment.member) }
    if not council.period.months().has(payment.month) {
      fail Problem.paid_outside_period(payment.member, payment.month)
    }

    pence.get_or_insert((payment.member, payment.month), 0) += i128(payment.amount.units)
  }

  var totals = Map<(Text, YearMonth), Amount>()
  for (member, month), total in pence {
    invariant every key: (Text, YearMonth) {
      (totals.get(key) else 0).units == if _rest.has(key) { 0 } else { pence.get(key) else 0 }
    }

    // Otherwise a month that was waived in full could show arrears.
    if total < 0 { fail Problem.recovered_more_than_paid(member, month) }
    totals[(member, month)] = amount_of(total) else fail Problem.paid_too_much(member, month)
  }

  Payroll { totals }
}

fn amount_of(pence: i128) -> Amount? { Amount.of(Money.units(try Int.of(pence))) }

// What this member has had for the month, after any recoveries.
pub fn Payroll.paid(self, member: Str, month: YearMonth) -> Amount {
  @totals.get((member, month)) else 0
}
