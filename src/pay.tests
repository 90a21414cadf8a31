import ./places { Holding, fill_places }
import ./samples { date, small_council, waiver }

// Ann's pay for a post that she holds on these days of one month.
fn pay_for(allowance: Amount, from: Str, to: Str, waivers: [Waiver] = []) -> Pay {
  roster = fill_places([Holding { member: "Ann", post: "Leader", appointment: "A", allowance }], 1)
  days = date(from).through(date(to)).map(each => Day { date: each, roster: Frozen.of(roster) })
  month_pay(Council { ..small_council([]), waivers }, [], date(from).year_month(), days, "Ann")
}

fn april_due(allowance: Amount, waivers: [Waiver]) -> Amount {
  pay_for(allowance, "2026-04-01", "2026-04-30", waivers).due()
}

test "a whole month is a twelfth, however long it is" {
  expect pay_for(10_000, "2026-01-01", "2026-01-31").earned == 833.33
  expect pay_for(10_000, "2026-02-01", "2026-02-28").earned == 833.33
  expect pay_for(10_000, "2028-02-01", "2028-02-29").earned == 833.33
}

test "part of a month is paid by its days, and rounded once" {
  expect pay_for(10_000, "2026-04-01", "2026-04-01").earned == 27.78
  expect pay_for(10_000, "2026-04-01", "2026-04-10").earned == 277.78
  expect april_due(0.06, []) == 0.01
  expect april_due(0.05, []) == 0
}

test "a waiver covers only its own member and days" {
  expect april_due(3_600, [waiver("Ann", "2026-01-01")]) == 0
  expect april_due(3_600, [waiver("Ann", "2026-04-11", "2026-04-20")]) == 200
  expect april_due(3_600, [waiver("Bo", "2026-01-01"), waiver("Ann", "2026-05-01")]) == 300
}

test "partial waivers add up, as far as the whole allowance" {
  parts = ["2026-01-01", "2026-02-01", "2026-03-01"].map(from => waiver("Ann", from, yearly: 1_440))
  expect april_due(3_600, parts[..1]) == 180
  expect april_due(3_600, parts[..2]) == 60
  expect april_due(3_600, parts) == 0
}

test "what's left of an allowance pays just what an allowance of that size does" {
  expect pay_for(1_000, "2026-04-01", "2026-04-30", [waiver("Ann", "2026-01-01", yearly: 500)])
    == Pay { earned: 83.33, waived: 41.66 }

  left: Amount = each(500, 1_000)
  given_up: Amount = each(500, 1_000)
  expect april_due(left + given_up, [waiver("Ann", "2026-01-01", yearly: given_up)])
    == april_due(left, [])
}

test "the largest allowance fits" {
  expect pay_for(100_000_000_000, "2026-01-01", "2026-01-31").earned == 8_333_333_333.33
}
