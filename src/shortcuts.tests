import ./council { Correction }
import ./plans { Plan }
import ./samples { appointed, canceled, ended, full_council }

test "routes meet once they've put right what their versions differ in" {
  changes = [ended("A", "2026-04-30"), ended("A", "2026-05-31"), ended("B", "2026-04-30")]
  bases = Plan.of(Council { ..full_council(), corrections: changes }).shortcuts.by_route
    .map(along => along.bases)
  expect bases == [[0, 2], [1, 2], [2], []]
}

test "once a post may be shared, a route's stages have the earliest base" {
  changes: List<Correction> = [
    :add(appointed("E", "Ed", "Leader", "2026-06-01")),
    ended("B", "2026-04-30"),
    ended("A", "2026-05-31"),
  ]
  bases = Plan.of(Council { ..full_council(), corrections: changes }).shortcuts.by_route
    .map(along => along.bases)
  expect bases == [[0, 0, 0], [0, 0], [0], []]
}

test "a route's first stage is its version of the record" {
  sample = Council {
    ..full_council(),
    corrections: [
      :add(appointed("E", "Ed", "Leader", "2026-06-01")),
      canceled("B"),
      ended("A", "2026-04-30"),
      ended("A", "2026-05-31"),
    ],
  }

  plan = Plan.of(sample)
  count = each(0..5)
  expect plan.record_at(plan.shortcuts.by_route[count].first_stage)
    == corrections.version(sample, count)
}
