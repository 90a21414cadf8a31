import ./plans { Plan }
import ./samples { appointed, canceled, date, ended, small_council, started }

// These corrections to Ann's appointment "A", merged after the first `count`.
fn as_one(take changes: List<Correction>, count: Int = 0) -> List<Correction> {
  var council = small_council([appointed("A", "Ann", "Leader", "2026-04-10", "2026-05-10")])
  council.corrections = changes
  plan = Plan.of(council)
  plan.routes[count].steps.filter_map(step => {
    :appointment(cause) =
      try plan.cause(council, count, step.number) else panic("there are no amendments")
    cause.correction
  })
}

test "merged corrections give the dates that ended up different" {
  changes = [started("A", "2026-04-01"), ended("A", "2026-05-01"), started("A", "2026-04-10")]
  expect as_one(changes) == [ended("A", "2026-05-01")]
  expect as_one(changes, 1)
    == [:redate(NewDates { id: "A", from: date("2026-04-10"), to: some(date("2026-05-01")) })]
  expect as_one([ended("A", "2026-05-01"), ended("A", "2026-05-10")]).is_empty()
  expect as_one([ended("A", "2026-05-01"), canceled("A")]) == [canceled("A")]
}

test "an appointment's only correction keeps a date that it merely repeats" {
  both: Correction = :redate(NewDates { id: "A", from: date("2026-04-10"), to: some(none) })
  expect as_one([both]) == [both]
}

test "an id that's canceled and added again is compared with how it stood before" {
  expect as_one([canceled("A"), :add(appointed("A", "Ann", "Leader", "2026-04-10", "2026-05-10"))])
    .is_empty()
  expect as_one([canceled("A"), :add(appointed("A", "Ann", "Leader", "2026-04-10", "2026-05-01"))])
    == [ended("A", "2026-05-01")]

  other: Correction = :add(appointed("A", "Bo", "Leader", "2026-04-10", "2026-05-10"))
  expect as_one([canceled("A"), other]) == [other]
}
