import ./council { Amendment, Correction, GroupRule }
import ./problems { Problem }
import ./samples {
  appointed, award, canceled, date, declining, ended, full_council, joined, payment, set_to,
  started, waiver,
}

// The sample council in April and May, paid as it was first recorded.
fn paid_council(take changes: List<Correction>) -> Council {
  var sample = Council { ..full_council(), corrections: changes }
  sample.period.to = date("2026-05-31")
  for month in ["2026-04", "2026-05"] {
    sample.payments.push(payment("Ann", month, 2_000))
    sample.payments.push(payment("Bo", month, 1_000))
    sample.payments.push(payment("Cy", month, 500))
  }

  sample
}

// Each difference, with the id of the appointment or the amendment that caused it.
fn differences(sample: Council) -> List<Text> {
  var lines = List<Text>()
  for account in reconcile(sample) {
    for entry in account.months {
      for difference in entry.differences {
        cause = match difference.cause {
          :correction(corrected) => corrected.appointment.id
          :amendment(amended) => "amended({amended.amendment.id})"
          :payment(mispaid) => "mispaid({mispaid.appointments.join(" ")})"
        }

        lines.push("{account.member} {entry.month} {difference.amount} {cause}")
      }
    }
  }

  lines
}

test "nothing is owed if nothing changed" { expect differences(paid_council([])).is_empty() }

test "a resignation is the cause of the promotion and the refilled place that follow it" {
  sample = paid_council([ended("A", "2026-04-15")])
  expect differences(sample) == [
    "Ann 2026-04 -1000.00 A",
    "Ann 2026-05 -2000.00 A",
    "Bo 2026-04 500.00 A",
    "Bo 2026-05 1000.00 A",
    "Di 2026-04 150.00 A",
    "Di 2026-05 300.00 A",
  ]
  expect reconcile(sample).map(account => (account.arrears(), account.recoveries()))
    == [(0, 3_000), (1_500, 0), (0, 0), (450, 0), (0, 0)]
}

test "a handover is blamed on the same appointments, whichever half came to light first" {
  var sample =
    paid_council([ended("A", "2026-04-30"), :add(appointed("E", "Ed", "Leader", "2026-05-01"))])
  if each(false, true) { sample.corrections.reverse() }
  expect differences(sample) == ["Ann 2026-05 -2000.00 A", "Ed 2026-05 2000.00 E"]
}

test "a changed party group is the cause of what it costs others" {
  var sample = paid_council([ended("RE", "2026-04-30")])
  sample.scheme.posts[2].reserved_for = GroupRule { group: "Red", min_size: 2 }
  sample.appointments.push(joined("RC", "Cy", "Red", "2025-05-20"))
  sample.appointments.push(joined("RE", "Ed", "Red", "2025-05-20"))
  expect differences(sample) == ["Cy 2026-05 -500.00 RE", "Di 2026-05 300.00 RE"]
}

test "a month's difference may have several causes" {
  sample = paid_council([started("C", "2026-04-04"), ended("B", "2026-04-24")])
  expect differences(sample).last_items(3)
    == ["Di 2026-04 30.00 C", "Di 2026-04 60.00 B", "Di 2026-05 300.00 B"]
}

test "one appointment's corrections are one cause" {
  sample = paid_council([started("C", "2026-04-04"), ended("C", "2026-04-24")])
  expect differences(sample).first_items(2) == ["Cy 2026-04 -150.00 C", "Cy 2026-05 -500.00 C"]
}

test "the first record is started from if it leaves less unexplained than the closest version" {
  var sample = paid_council([ended("C", "2026-04-24"), ended("C", "2026-04-18")])
  sample.payments.push(payment("Cy", "2026-04", -90))
  expect differences(sample).first_items(2) == ["Cy 2026-04 -110.00 C", "Cy 2026-05 -500.00 C"]
}

test "only the corrections since the closest version are blamed if the first leaves no less unexplained" {
  var sample = paid_council([started("C", "2026-04-16"), started("C", "2026-04-07")])
  sample.payments.push(payment("Cy", "2026-04", -260))
  expect differences(sample).first_items(2)
    == ["Cy 2026-04 150.00 C", "Cy 2026-04 10.00 mispaid(C)"]
}

test "what's left of a recovery keeps its cause if no appointment is corrected twice" {
  var sample = paid_council([ended("C", "2026-04-30")])
  sample.payments.push(payment("Cy", "2026-05", -400))
  expect differences(sample) == ["Cy 2026-05 -100.00 C", "Di 2026-05 300.00 C"]
}

test "a small underpayment isn't put down to a correction that was withdrawn" {
  var sample = paid_council([started("C", "2026-05-01"), started("C", "2025-05-20")])
  sample.payments.push(payment("Cy", "2026-04", -10))
  expect differences(sample) == ["Cy 2026-04 10.00 mispaid(C)"]
}

test "waived money doesn't come back when a place is refilled or a deputy is promoted" {
  var sample = paid_council([canceled("A")])
  sample.waivers = [waiver("Di", "2026-01-01"), waiver("Bo", "2026-05-01", yearly: 12_000)]
  expect differences(sample)
    == ["Ann 2026-04 -2000.00 A", "Ann 2026-05 -2000.00 A", "Bo 2026-04 1000.00 A"]
}

test "a promotion brings no arrears if the member had waived all of those days" {
  var sample = paid_council([ended("A", "2026-05-03")])
  sample.waivers = [waiver("Bo", "2026-05-04")]
  sample.payments.retain(made => made.member != "Bo")
  sample.payments.extend([payment("Bo", "2026-04", 1_000), payment("Bo", "2026-05", 96.77)])
  expect differences(Council { ..sample, corrections: [] }).is_empty()
  expect differences(sample) == ["Ann 2026-05 -1806.45 A", "Di 2026-05 270.97 A"]
}

test "a promotion brings no arrears if the member waived the rise" {
  var sample = paid_council([ended("A", "2026-04-30")])
  sample.scheme.posts[0].allowance = 20_000
  sample.scheme.posts[1].allowance = 10_000
  sample.waivers = [waiver("Bo", "2026-05-01", yearly: 10_000)]
  sample.payments = [payment("Bo", "2026-04", 833.33), payment("Bo", "2026-05", 833.33)]
  expect reconcile(sample)[1].arrears() == 0
}

test "a waived post keeps its place, and what was paid for it is recovered" {
  var sample = paid_council([])
  sample.waivers = [waiver("Cy", "2026-05-01")]
  expect differences(sample) == ["Cy 2026-05 -500.00 mispaid(C)"]
}

test "a payment that no version of the record supports is listed as such" {
  var sample = paid_council([])
  sample.payments[0].member = "Ed"
  expect differences(sample) == ["Ann 2026-04 2000.00 mispaid(A)", "Ed 2026-04 -2000.00 mispaid()"]
}

test "an amendment that was recorded in time is never named" {
  var sample = paid_council([])
  sample.amendments = [set_to("S", "2026-05-01", "Planning", 7_200)]
  expect differences(sample) == ["Cy 2026-05 100.00 mispaid(C)"]
}

test "an amendment that's redated or canceled is named, apart from any appointment" {
  change: Correction = each(started("S", "2026-06-01"), canceled("S"))
  var sample = paid_council([change, ended("B", "2026-04-30")])
  sample.amendments = [set_to("S", "2026-05-01", "Planning", 7_200)]
  sample.payments.push(payment("Cy", "2026-05", 100))
  expect differences(sample)
    == ["Bo 2026-05 -1000.00 B", "Cy 2026-05 -100.00 amended(S)", "Di 2026-05 300.00 B"]
}

test "an amendment that was withdrawn before it was paid isn't named" {
  changes: List<Correction> = [:amend(award("S", "2026-04-01", 5)), canceled("S")]
  expect differences(paid_council(changes)).is_empty()
}

test "an amendment that's entered again as it was is only named if payroll followed its cancellation" {
  rise = set_to("S", "2026-05-01", "Planning", 7_200)
  var sample = paid_council([canceled("S"), :amend(rise)])
  sample.amendments = [rise]
  expect differences(sample) == ["Cy 2026-05 100.00 amended(S)"]

  sample.payments.push(payment("Cy", "2026-05", 90))
  expect differences(sample) == ["Cy 2026-05 10.00 mispaid(C)"]
}

test "a mix of amendments that no version has may pass the limit, and isn't refused" {
  var sample = paid_council([
    canceled("S"),
    :amend(award("T", "2026-05-01", 100)),
    :amend(set_to("S", "2026-05-01", "Planning", 6_600)),
  ])
  sample.amendments = [set_to("S", "2026-05-01", "Planning", 60_000_000_000)]
  sample.payments.push(payment("Cy", "2026-05", 4_999_999_500))
  expect differences(sample).last() == "Cy 2026-05 -4999998900.00 amended(S)"
}

test "a month with two rates is rounded once" {
  var sample = paid_council([])
  sample.scheme.posts[0].allowance = 0.10
  sample.amendments = [award("S", "2026-04-16", 10)]
  expect reconcile(sample)[0].months[0].pay.earned == 0.01
}

test "a period with part of a month is refused, with the whole months that cover it" {
  var sample = paid_council([])
  (from, to) =
    each(("2026-04-02", "2026-05-31"), ("2026-04-01", "2026-05-30"), ("2026-04-30", "2026-05-01"))
  sample.period.from = date(from)
  sample.period.to = date(to)
  expect reconcile(sample) fails Problem.part_month(date("2026-04-01"), date("2026-05-31"))
}

test "an appointment, a waiver and `known_until` may fall inside a month" {
  var sample = paid_council([started("C", "2026-04-16"), ended("C", "2026-05-01")])
  sample.period.known_until = date("2026-06-10")
  sample.waivers = [waiver("Cy", "2026-04-25", "2026-04-27")]
  expect reconcile(sample)[2].months.map(entry => (entry.pay.earned, entry.pay.waived))
    == [(250, 50), (16.13, 0)]
}

test "the calendar's last month can be worked out" {
  var sample = full_council()
  sample.period.to = date("9999-12-31")
  sample.period.from = date("9999-12-01")
  sample.corrections = [ended("A", "9999-12-31")]
  expect reconcile(sample)[0].arrears() == 2_000
}

test "a statement checks the entries first" {
  expect reconcile(paid_council([
    :add(appointed("E", "Ed", "Leader", "2026-05-01")),
  ])) fails Problem.two_holders("A", "E", date("2026-05-01"))
}

// What a member earned and waived in each month.
fn earned_and_waived(sample: Council, seat: Int) -> List<(Amount, Amount)> {
  reconcile(sample)[seat].months.map(entry => (entry.pay.earned, entry.pay.waived))
}

test "declining a cut, or the loss of a place, brings nothing back" {
  lower_cap = Amendment { id: "S", from: date("2026-05-01"), cap: 2 }
  cut = each(award("S", "2026-05-01", -10), lower_cap, Amendment {
    ..lower_cap,
    cap: none,
    order: ["Leader", "Deputy", "Audit", "Planning"],
  })

  sample = paid_council([:amend(cut)])
  expect reconcile(Council { ..sample, waivers: [declining("Cy", "S")] }) == reconcile(sample)
}

test "a member who declines a rise and a cut bears the cut, and has none of the rise" {
  var sample =
    paid_council([:amend(award("T", "2026-05-01", -2)), :amend(award("S", "2026-04-01", 5))])
  sample.waivers = [declining("Bo", "S"), declining("Bo", "T")]
  expect earned_and_waived(sample, 1) == [(1_050, 50), (1_029, 49)]

  sample.corrections[0] = :amend(award("T", "2026-05-01", -10))
  expect earned_and_waived(sample, 1) == [(1_050, 50), (945, 45)]
}

test "a member is due the post that would have paid best without the rise" {
  var sample = paid_council([:amend(set_to("S", "2026-05-01", "Audit", 9_000))])
  sample.appointments[3].member = "Cy"
  sample.waivers = [declining("Cy", "S")]
  expect earned_and_waived(sample, 2) == [(500, 0), (750, 250)]
}

test "a place that a declined amendment frees is given up, and goes to nobody else" {
  var sample = paid_council([:amend(set_to("S", "2026-05-01", "Planning", 0))])
  sample.waivers = [declining("Di", "S")]
  expect differences(sample) == ["Cy 2026-05 -500.00 amended(S)"]
  expect earned_and_waived(sample, 3) == [(300, 300)]
}

test "an amendment that's overridden still counts for a member who declines the override" {
  var sample = paid_council([:amend(set_to("S", "2026-03-01", "Deputy", 13_200))])
  sample.amendments = [set_to("T", "2026-04-01", "Deputy", 18_000)]
  sample.waivers = [declining("Bo", "T")]
  expect differences(sample) == ["Bo 2026-04 100.00 amended(S)", "Bo 2026-05 100.00 amended(S)"]
}

test "a rise is only given up once, and a full waiver still covers everything" {
  var sample = paid_council([:amend(award("S", "2026-04-01", 5))])
  sample.waivers = [declining("Bo", "S"), declining("Bo", "S"), waiver("Bo", "2026-05-01")]
  expect earned_and_waived(sample, 1) == [(1_050, 50), (1_050, 1_050)]
}

test "a declined rise that payroll paid is recovered, and the waiver isn't named" {
  var sample = paid_council([:amend(set_to("S", "2026-05-01", "Deputy", 12_600))])
  sample.waivers = [declining("Bo", "S")]
  sample.payments.push(payment("Bo", "2026-05", 50))
  expect differences(sample) == ["Bo 2026-05 -50.00 mispaid(B)"]
}

test "leaving out what's declined may pass the limit, and isn't refused" {
  var sample = paid_council([])
  sample.scheme.posts[0].allowance = 96_000_000_000
  sample.amendments = [award("S", "2026-04-01", -50), award("T", "2026-05-01", 100)]
  sample.waivers = [declining("Ann", "S")]
  expect earned_and_waived(sample, 0) == [(4_000_000_000, 0), (8_000_000_000, 0)]
}
