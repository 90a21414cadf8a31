import ./council { Appointment, NewDates }
import ./samples { appointed, canceled, date, ended, small_council, started }

fn after(take changes: List<Correction>) -> List<Appointment> {
  var council = small_council([appointed("A", "Ann", "Leader", "2026-04-10", "2026-05-10")])
  council.corrections = changes
  records.appointments_of(corrected(council))
}

test "a date that a correction leaves out stays as it was" {
  expect after([started("A", "2026-04-01")])
    == [appointed("A", "Ann", "Leader", "2026-04-01", "2026-05-10")]
  expect after([ended("A", "2026-04-10")])
    == [appointed("A", "Ann", "Leader", "2026-04-10", "2026-04-10")]
}

test "both dates can move past the old ones, and an end can be taken away" {
  moved = NewDates { id: "A", from: date("2026-06-01"), to: some(none) }
  expect after([:redate(moved)]) == [appointed("A", "Ann", "Leader", "2026-06-01")]
}

test "corrections apply in order" {
  late = appointed("B", "Bo", "Deputy", "2026-04-01")
  expect after([:add(late), ended("B", "2026-04-02"), canceled("A")])
    == [appointed("B", "Bo", "Deputy", "2026-04-01", "2026-04-02")]
}

test "a correction that can't apply is refused" {
  expect after([ended("B", "2026-04-02")]) fails Problem.unknown(:appointment, "B")
  expect after([canceled("B")]) fails Problem.unknown(:appointment, "B")
  expect after([ended("A", "2026-04-09")]) fails Problem.ends_before_it_begins("A")
  expect after([:add(appointed("A", "Bo", "Deputy", "2026-04-01"))]) fails Problem.listed_twice(
    :appointment,
    "A",
  )
}
