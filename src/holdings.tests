import ./council { GroupRule }
import ./samples { appointed, date, full_council, joined, small_council }

// Who is paid for what on this day, as in "Ann: Leader, Bo: Deputy".
fn paid_on(council: Council, day: Str) -> Text {
  roster = roster_on(council, council.appointments, council.scheme, date(day))
  paid = roster.places.filter(place => place.status == :paid)
  paid.map(place => "{place.holding.member}: {place.holding.post}").join(", ")
}

test "an appointment includes its first and last days" {
  council = small_council([appointed("C", "Cy", "Planning", "2026-04-10", "2026-04-20")])
  expect paid_on(council, each("2026-04-09", "2026-04-21")) == ""
  expect paid_on(council, each("2026-04-10", "2026-04-20")) == "Cy: Planning"
}

test "the scheme gives the order, and not the list of appointments" {
  var council = full_council()
  council.appointments.reverse()
  expect paid_on(council, "2026-04-01") == "Ann: Leader, Bo: Deputy, Cy: Planning"
}

test "a resignation frees a place from the next day" {
  var council = full_council()
  council.appointments[2].to = date("2026-04-15")
  expect paid_on(council, "2026-04-15") == "Ann: Leader, Bo: Deputy, Cy: Planning"
  expect paid_on(council, "2026-04-16") == "Ann: Leader, Bo: Deputy, Di: Audit"
}

// Ann leaves on `last_day`, and Ed becomes Leader on `next_day`, or nobody does if that's empty.
fn leaderless(last_day: Str, next_day: Str) -> Council {
  var council = full_council()
  council.appointments[0].to = date(last_day)
  if not next_day.is_empty() {
    council.appointments.push(appointed("E", "Ed", "Leader", next_day))
  }

  council
}

const promoted = "Bo: Leader, Cy: Planning, Di: Audit"
const not_promoted = "Bo: Deputy, Cy: Planning, Di: Audit"

test "a deputy is promoted for the whole of a long vacancy" {
  council = leaderless("2026-04-30", "2026-05-29")
  expect paid_on(council, "2026-04-30") == "Ann: Leader, Bo: Deputy, Cy: Planning"
  expect paid_on(council, each("2026-05-01", "2026-05-28")) == promoted
  expect paid_on(council, "2026-05-29") == "Ed: Leader, Bo: Deputy, Cy: Planning"
}

test "a vacancy that's one day short isn't long" {
  expect paid_on(leaderless("2026-04-30", "2026-05-28"), "2026-05-27") == not_promoted
}

test "a vacancy's days outside the period count" {
  expect paid_on(leaderless("2026-03-01", "2026-04-02"), "2026-04-01") == promoted
  expect paid_on(leaderless("2026-06-29", "9999-12-31"), "2026-06-30") == promoted
}

test "an open vacancy counts only as far as it's known to have lasted" {
  var council = leaderless("2026-06-20", "")
  expect paid_on(council, "2026-06-21") == not_promoted
  council.period.known_until = date("2026-07-17")
  expect paid_on(council, "2026-06-21") == not_promoted
  council.period.known_until = date("2026-07-18")
  expect paid_on(council, "2026-06-21") == promoted
}

test "a post with no earlier holder is vacant from the start of the period" {
  var council = full_council()
  council.appointments[0].from = date("2026-04-28")
  expect paid_on(council, "2026-04-01") == not_promoted
  council.appointments[0].from = date("2026-04-29")
  expect paid_on(council, "2026-04-01") == promoted
}

test "a deputy is promoted only while they are the deputy" {
  var council = leaderless("2026-04-30", "")
  council.appointments[1].to = date("2026-05-05")
  expect paid_on(council, "2026-05-05") == promoted
  expect paid_on(council, "2026-05-06") == "Cy: Planning, Di: Audit"
}

test "a deputy who acts up leaves no vacancy behind" {
  var council = leaderless("2026-04-30", "")
  council.scheme.posts[1].deputy = "Audit"
  expect paid_on(council, "2026-05-01") == promoted
}

// Planning is reserved for a Red group of at least two, which is Cy and Ed.
fn with_red_planning() -> Council {
  var council = full_council()
  council.scheme.posts[2].reserved_for = GroupRule { group: "Red", min_size: 2 }
  council.appointments.push(joined("RC", "Cy", "Red", "2025-05-20"))
  council.appointments.push(joined("RE", "Ed", "Red", "2025-05-20"))
  council
}

test "a reserved post's place is freed if its holder leaves the group, or the group shrinks" {
  var council = with_red_planning()
  council.appointments[each(4, 5)].to = date("2026-04-15")
  expect paid_on(council, "2026-04-15") == "Ann: Leader, Bo: Deputy, Cy: Planning"
  expect paid_on(council, "2026-04-16") == "Ann: Leader, Bo: Deputy, Di: Audit"
}

test "a member who isn't eligible for their best-paid post draws their next best" {
  var council = with_red_planning()
  council.appointments[3].member = "Cy"
  council.appointments[5].role = :group("Blue")
  expect paid_on(council, "2026-04-01") == "Ann: Leader, Bo: Deputy, Cy: Audit"
}

test "a deputy has to meet the rule of the post that they cover" {
  var council = leaderless("2026-04-30", "")
  council.scheme.posts[0].reserved_for = GroupRule { group: "Red" }
  council.appointments.push(joined("RB", "Bo", "Red", "2026-05-10"))
  expect paid_on(council, "2026-05-09") == not_promoted
  expect paid_on(council, "2026-05-10") == promoted
}

test "a member who is entered twice in a group counts once" {
  var council = with_red_planning()
  council.appointments[5].member = "Cy"
  expect paid_on(council, "2026-04-01") == "Ann: Leader, Bo: Deputy, Di: Audit"
}
