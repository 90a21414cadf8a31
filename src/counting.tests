import ./council { Correction, NewDates }
import ./plans { Plan }
import ./samples { appointed, award, canceled, date, ended, full_council, joined, started }

// The numbers of these corrections to the sample council, as they count from the version `since`.
fn order_of(take changes: List<Correction>, since: Int = 0) -> List<Int> {
  plan = Plan.of(Council { ..full_council(), corrections: changes })
  plan.routes[since].steps.map(step => step.number)
}

fn ed_as(post: Str, from: Str, to: Str = "") -> Correction {
  :add(appointed("E", "Ed", post, from, to))
}

test "an appointment's corrections count once, when the last was entered" {
  changes = [ended("A", "2026-04-30"), ended("B", "2026-04-30"), ended("A", "2026-05-31")]
  expect order_of(changes) == [2, 3]
  expect order_of(changes, 2) == [3]
  expect order_of(changes, 3).is_empty()
}

test "a successor waits for the old holder's end, and no longer" {
  changes = [
    ed_as("Leader", "2026-06-01"),
    ended("C", "2026-05-31"),
    ended("A", "2026-05-31"),
    ended("D", "2026-05-31"),
  ]
  expect order_of(changes) == [2, 3, 1, 4]
}

test "one shared day is enough to wait, even outside the period" {
  expect order_of([ed_as("Leader", "2025-01-01", "2025-05-20"), started("A", "2025-05-21")])
    == [2, 1]
  expect order_of([ed_as("Leader", "2025-01-01", "2025-05-19"), started("A", "2025-05-21")])
    == [1, 2]
}

test "it's the appointment as it finally stands that waits" {
  changes = [
    ed_as("Leader", "2026-06-01"),
    :redate(NewDates { id: "E", from: date("2025-01-01"), to: some(date("2025-01-31")) }),
    ended("A", "2026-05-31"),
  ]
  expect order_of(changes) == [2, 3]
}

test "a party group isn't a post, and never waits" {
  changes: List<Correction> = [
    :add(joined("R", "Ann", "Red", "2026-01-01")),
    :add(joined("S", "Bo", "Red", "2026-01-01")),
    :add(joined("T", "Ann", "Blue", "2026-05-01")),
    ended("R", "2026-04-30"),
  ]
  expect order_of(changes, 1) == [2, 3, 4]
}

test "an amendment never waits, and its corrections count when the last was entered" {
  changes: List<Correction> = [
    :amend(award("S", "2026-04-01", 1)),
    ed_as("Leader", "2026-06-01"),
    :amend(award("T", "2026-04-01", 1)),
    started("S", "2026-05-01"),
    ended("A", "2026-05-31"),
  ]
  expect order_of(changes) == [3, 4, 5, 2]
}

test "if every correction must wait, the earliest counts" {
  changes = [
    canceled("C"),
    canceled("D"),
    :add(appointed("C", "Cy", "Audit", "2025-05-20")),
    :add(appointed("D", "Di", "Planning", "2025-05-20")),
    ended("A", "2026-05-31"),
  ]
  expect order_of(changes) == [5, 3, 4]
}

test "each version knows whether it has a shared post" {
  changes = [
    ed_as("Leader", "2026-06-01"),
    ended("B", "2026-04-30"),
    ended("A", "2026-05-31"),
    canceled("C"),
  ]
  expect Plan.of(Council { ..full_council(), corrections: changes }).routes
      .map(route => route.has_shared_post)
    == [false, true, true, false, false]
}
