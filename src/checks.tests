import ./council { Cancellation, GroupRule }
import ./samples { appointed, date, ended, full_council, joined, waiver }

// Why the sample council is refused after this change, or "" if it isn't.
fn refusal(change: fn(edit Council)) -> Text {
  var sample = full_council()
  change(edit sample)
  check_entries(sample) catch problem { return "{problem}" }
  ""
}

test "every name has to be listed" {
  expect refusal(_ => {}) == ""
  expect refusal(it => it.appointments[0].member = "Anne") == `there's no member "Anne"`
  expect refusal(it => it.appointments[0].role = :post("Mayor")) == `there's no post "Mayor"`
  expect refusal(it => it.appointments[0].role = :group("Gold")) == `there's no group "Gold"`
  expect refusal(it => it.waivers.push(waiver("ann", "2026-04-01"))) == `there's no member "ann"`
  expect refusal(it => it.scheme.posts[0].deputy = "Vice") == `there's no post "Vice"`
  expect refusal(it => it.scheme.posts[0].reserved_for = GroupRule { group: "Gold" })
    == `there's no group "Gold"`
  expect refusal(it => it.corrections.push(:add(joined("F", "Flo", "Red", "2026-04-01"))))
    == `there's no member "Flo"`
}

test "no name is listed twice, however it's typed" {
  expect refusal(it => it.members.push("ANN ")) == `the member "ANN " is listed twice`
  expect refusal(it => it.scheme.posts[3].name = "leader") == `the post "leader" is listed twice`
  expect refusal(it => it.scheme.groups.push("Red")) == `the group "Red" is listed twice`
  expect refusal(it => it.appointments[1].id = "A") == `the appointment "A" is listed twice`
}

test "an id that's added later can't be one that's in use, however it's typed" {
  id = each("A", "a", "A ")
  var sample = full_council()
  sample.corrections.push(:add(joined(id, "Ed", "Red", "2026-04-01")))
  expect check_entries(sample) fails Problem.listed_twice(:appointment, id)

  // The clerk may have meant the new one, and this would cancel the Leader.
  sample.corrections.push(:cancel(Cancellation { id: "A" }))
  expect check_entries(sample) fails Problem.listed_twice(:appointment, id)

  // Once it's canceled, the id is free.
  sample.corrections.reverse()
  check_entries(sample)
}

test "a post can't be its own deputy" {
  expect refusal(it => it.scheme.posts[0].deputy = "Leader") == `"Leader" is its own deputy`
}

test "a post has one holder at a time, once every correction is in" {
  var sample = full_council()
  sample.appointments.push(appointed("E", "Ed", "Leader", "2026-05-01"))
  sample.corrections.push(ended("A", "2026-05-01"))
  expect check_entries(sample) fails Problem.two_holders("A", "E", date("2026-05-01"))

  sample.corrections.push(ended("A", "2026-04-30"))
  check_entries(sample)
}

test "a member has one group at a time" {
  var sample = full_council()
  sample.appointments.push(joined("R", "Ann", "Red", "2025-05-20"))
  sample.corrections.push(:add(joined("BL", "Ann", "Blue", "2026-05-01")))
  expect check_entries(sample) fails Problem.two_groups("R", "BL", date("2026-05-01"))

  sample.corrections.push(ended("R", "2026-04-30"))
  check_entries(sample)
}
