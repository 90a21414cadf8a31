import ./samples { appointed, award, date, full_council }

// The first and last days of the sample's period, April to June, that this change reaches.
fn reached(was: Entry?, now: Entry?) -> Text {
  sample = full_council()
  found = of_change(sample, was, now)
  days = sample.period.from.through(sample.period.to)
    .filter(day => found.first <= day.day_number() <= found.last)
  if days.is_empty() { "" } else { "{days[0]} {days[days.size - 1]}" }
}

fn cy_as(post: Str, from: Str, to: Str = "") -> Entry {
  :appointment(appointed("C", "Cy", post, from, to))
}

test "a redating reaches the days between its two dates" {
  was = cy_as("Audit", "2026-04-10", "2026-06-10")
  expect reached(was, cy_as("Audit", "2026-04-20", "2026-06-10")) == "2026-04-10 2026-04-19"
  expect reached(was, cy_as("Audit", "2026-04-10", "2026-05-31")) == "2026-06-01 2026-06-10"
  expect reached(was, cy_as("Audit", "2026-04-10")) == "2026-06-11 2026-06-30"
}

test "a change other than a redating reaches every day on which either entry is in force" {
  was = cy_as("Audit", "2026-04-10", "2026-06-10")
  now: Entry? = each(none, some(cy_as("Planning", "2026-04-10", "2026-06-10")))
  expect reached(was, now) == "2026-04-10 2026-06-10"
  expect reached(now, was) == "2026-04-10 2026-06-10"
  expect reached(none, :amendment(award("S", "2026-05-05", 1))) == "2026-05-05 2026-06-30"
}

test "a post with a deputy reaches a long vacancy further, and from anywhere outside the period" {
  expect reached(none, cy_as("Leader", "2026-05-15", "2026-05-16")) == "2026-04-17 2026-06-13"
  expect reached(none, cy_as("Leader", "2030-01-01")) == "2026-06-03 2026-06-30"
  expect reached(none, cy_as("Leader", "2020-01-01", "2020-12-31")) == "2026-04-01 2026-04-28"
  expect reached(none, cy_as("Audit", "2030-01-01")) == ""
}
