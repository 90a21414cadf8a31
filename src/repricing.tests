import ./council { GroupRule }
import ./holdings { roster_on }
import ./samples { date, full_council }

test "a roster can be worked out again under another scheme's cap, order and allowances" {
  var council = full_council()
  council.appointments[0].to = date("2026-04-30")  // so that a deputy acts
  council.scheme.posts[2].reserved_for = each(none, some(GroupRule { group: "Red" }))
  council.scheme.posts[3].allowance = each(0, 3_600)
  var other = copy council.scheme
  other.cap = each(1, 4)
  other.posts[1].allowance = each(0, 30_000)
  other.posts[3].allowance = 4_000
  if each(false, true) { other.posts.reverse() }

  day = date("2026-05-01")
  roster = roster_on(council, council.appointments, council.scheme, day)
  expect roster_under(roster, other).places
    == roster_on(council, council.appointments, other, day).places
}
