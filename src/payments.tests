import ./council { Payment }
import ./samples { full_council, month, payment }

fn payroll(take payments: List<Payment>) -> Payroll {
  Payroll.of(Council { ..full_council(), payments })
}

test "a month's payments and recoveries add up, in any order" {
  totals = payroll([
    payment("Ann", "2026-04", -50),
    payment("Ann", "2026-05", 7),
    payment("Bo", "2026-04", 9),
    payment("Ann", "2026-04", 200.25),
  ])
  expect totals.paid("Ann", month("2026-04")) == 150.25
  expect totals.paid("Ann", month("2026-06")) == 0
}

test "a payment is to a member, for a month of the period" {
  expect payroll([payment("Flo", "2026-04", 1)]) fails Problem.unknown(:member, "Flo")
  outside = each("2026-03", "2026-07")
  expect payroll([payment("Ann", outside, 1)]) fails Problem.paid_outside_period(
    "Ann",
    month(outside),
  )
}

test "a month's total has to be a possible amount" {
  expect payroll([
    payment("Ann", "2026-04", 1),
    payment("Ann", "2026-04", -1.01),
  ]) fails Problem.recovered_more_than_paid("Ann", month("2026-04"))
  huge = payment("Ann", "2026-04", Money.units(Int.max_value()))
  expect payroll([huge, huge]) fails Problem.paid_too_much("Ann", month("2026-04"))
}
