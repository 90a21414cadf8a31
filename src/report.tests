import ./council { Correction }
import ./samples { appointed, canceled, date, joined, payment, small_council }
import ./schedule
import ./statement { Mispaid }

fn cause_of(correction: Correction) -> Text {
  appointment = joined("G", "Ann", "Red", "2026-04-01")
  describe_cause(:correction(Corrected { number: 1, correction, appointment }))
}

test "each kind of cause is put into words" {
  expect cause_of(:add(joined("G", "Ann", "Red", "2026-04-01")))
    == "G: Ann in group Red was recorded late, from 2026-04-01"
  expect cause_of(:redate(NewDates { id: "G", from: date("2026-04-01"), to: some(none) }))
    == "G: Ann in group Red began 2026-04-01 and hasn't ended"
  expect cause_of(canceled("G")) == "G: Ann in group Red was canceled"
  expect describe_cause(:payment(Mispaid { appointments: ["A", "B"] }))
    == "A, B: not paid as recorded"
  expect describe_cause(:payment(Mispaid { appointments: [] })) == "paid when no post was payable"
}

test "a statement says so if there's nothing to settle" {
  var sample = small_council([appointed("A", "Ann", "Leader", "2026-06-01")])
  sample.payments = [payment("Ann", "2026-06", 2_000)]
  expect statement_text(statement.reconcile(sample)).lines() == [
    "No arrears or recoveries.",
    "",
    "Member    Earned  Waived      Paid  Arrears  Recoveries   Net",
    "Ann     2,000.00    0.00  2,000.00     0.00        0.00  0.00",
  ]
}

test "a schedule marks a post that's covered by a deputy" {
  sample = small_council([appointed("B", "Bo", "Deputy", "2026-06-01")])
  expect schedule_text(schedule.spells(sample)).lines() == [
    "Member  From        To          Post             Appointment     A year  Status",
    "Bo      2026-06-01  2026-06-30  Leader (acting)  B            24,000.00  payable",
    "Bo      2026-06-01  2026-06-30  Deputy           B            12,000.00  another post comes first",
  ]
}
