import ./samples { appointed, date, full_council, small_council }

// Who is paid for what on this day, as in "Ann: Leader, Bo: Deputy".
fn paid_on(council: Council, day: Str) -> Text {
  roster = roster_on(council, council.appointments, date(day))
  paid = roster.places.filter(place => place.status == :paid)
  paid.map(place => "{place.holding.member}: {place.holding.post}").join(", ")
}

test "an appointment includes its first and last days" {
  council = small_council([appointed("C", "Cy", "Planning", "2026-04-10", "2026-04-20")])
  expect paid_on(council, each("2026-04-09", "2026-04-21")) == ""
  expect paid_on(council, each("2026-04-10", "2026-04-20")) == "Cy: Planning"
}

test "the scheme gives the order, and not the list of appointments" {
  var council = full_council()
  council.appointments.reverse()
  expect paid_on(council, "2026-04-01") == "Ann: Leader, Bo: Deputy, Cy: Planning"
}

test "a resignation frees a place from the next day" {
  var council = full_council()
  council.appointments[2].to = date("2026-04-15")
  expect paid_on(council, "2026-04-15") == "Ann: Leader, Bo: Deputy, Cy: Planning"
  expect paid_on(council, "2026-04-16") == "Ann: Leader, Bo: Deputy, Di: Audit"
}
