import time { Date }
import ./council { Allowances, GroupRule, NewDates }
import ./samples {
  appointed, award, canceled, date, declining, ended, full_council, joined, set_to, started, waiver,
}

// Why the sample council is refused after this change, or "" if it isn't.
fn refusal(change: fn(edit Council)) -> Text {
  var sample = full_council()
  change(edit sample)
  check_entries(sample) catch problem { return "{problem}" }
  ""
}

test "every name has to be listed" {
  expect refusal(_ => {}) == ""
  expect refusal(it => it.appointments[0].member = "Anne") == `there's no member "Anne"`
  expect refusal(it => it.appointments[0].role = :post("Mayor")) == `there's no post "Mayor"`
  expect refusal(it => it.appointments[0].role = :group("Gold")) == `there's no group "Gold"`
  expect refusal(it => it.waivers.push(waiver("ann", "2026-04-01"))) == `there's no member "ann"`
  expect refusal(it => it.scheme.posts[0].deputy = "Vice") == `there's no post "Vice"`
  expect refusal(it => it.scheme.posts[0].reserved_for = GroupRule { group: "Gold" })
    == `there's no group "Gold"`
  expect refusal(it => it.corrections.push(:add(joined("F", "Flo", "Red", "2026-04-01"))))
    == `there's no member "Flo"`
}

test "no name is listed twice, however it's typed" {
  expect refusal(it => it.members.push("ANN ")) == `the member "ANN " is listed twice`
  expect refusal(it => it.scheme.posts[3].name = "leader") == `the post "leader" is listed twice`
  expect refusal(it => it.scheme.groups.push("Red")) == `the group "Red" is listed twice`
  expect refusal(it => it.appointments[1].id = "A") == `the appointment "A" is listed twice`
}

test "an id that's added later can't be one that's in use" {
  var sample = full_council()
  sample.corrections.push(:add(joined("A", "Ed", "Red", "2026-04-01")))
  expect check_entries(sample) fails Problem.listed_twice(:appointment, "A")

  // The clerk may have meant the new one, and this would cancel the Leader.
  sample.corrections.push(canceled("A"))
  expect check_entries(sample) fails Problem.listed_twice(:appointment, "A")

  // Once it's canceled, the id is free.
  sample.corrections.reverse()
  check_entries(sample)
}

// Enters an appointment or an amendment with this id, in time or late.
fn enter(edit sample: Council, id: Str, is_late: Bool) {
  match (each(false, true), is_late) {
    (false, false) => sample.appointments.push(joined(id, "Ed", "Red", "2026-04-01"))
    (false, true) => sample.corrections.push(:add(joined(id, "Ed", "Red", "2026-04-01")))
    (true, false) => sample.amendments.push(award(id, "2026-04-01", 1))
    (true, true) => sample.corrections.push(:amend(award(id, "2026-04-01", 1)))
  }
}

test "no id is spelled two ways, whatever each is for and even if either is canceled" {
  other = each("x", "X ", " x")
  var sample = full_council()
  for id in ["X", other] {
    enter(edit sample, id, is_late: each(false, true))
    if each(false, true) { sample.corrections.push(canceled(id)) }
  }

  check_entries(sample) catch :spelled_two_ways(first, second) {
    expect (first == "X" and second == other) or (first == other and second == "X")
    return
  }

  panic("it was accepted")
}

test "a post can't be its own deputy" {
  expect refusal(it => it.scheme.posts[0].deputy = "Leader") == `"Leader" is its own deputy`
}

test "a post has one holder at a time, once every correction is in" {
  var sample = full_council()
  sample.appointments.push(appointed("E", "Ed", "Leader", "2026-05-01"))
  sample.corrections.push(ended("A", "2026-05-01"))
  expect check_entries(sample) fails Problem.two_holders("A", "E", date("2026-05-01"))

  sample.corrections.push(ended("A", "2026-04-30"))
  check_entries(sample)
}

test "a member has one group at a time" {
  var sample = full_council()
  sample.appointments.push(joined("R", "Ann", "Red", "2025-05-20"))
  sample.corrections.push(:add(joined("BL", "Ann", "Blue", "2026-05-01")))
  expect check_entries(sample) fails Problem.two_groups("R", "BL", date("2026-05-01"))

  sample.corrections.push(ended("R", "2026-04-30"))
  check_entries(sample)
}

fn refusal_of(amendments: [Amendment]) -> Text { refusal(it => it.amendments.extend(amendments)) }

fn reordered(take order: List<Text>) -> Amendment {
  Amendment { id: "S", from: date("2026-05-01"), order }
}

test "an amendment's amounts are for listed posts, each once" {
  leader = set_to("S", "2026-05-01", "Leader", 1)
  expect refusal_of([leader]) == ""
  expect refusal_of([set_to("S", "2026-05-01", "leader", 1)]) == `there's no post "leader"`

  twice = Allowances { by_post: [("Leader", 1), ("Leader", 2)] }
  expect refusal_of([Amendment { ..leader, allowances: twice }])
    == `the post "Leader" is listed twice`
}

test "an order has every post once" {
  expect refusal_of([reordered(["Audit", "Planning", "Deputy", "Leader"])]) == ""
  expect refusal_of([reordered([])]) == `the order in "S" leaves out "Leader"`
  expect refusal_of([reordered(["Leader", "Deputy", "Planning"])])
    == `the order in "S" leaves out "Audit"`
  expect refusal_of([reordered(["Leader", "Deputy", "Planning", "Audit", "Audit"])])
    == `the post "Audit" is listed twice`
  expect refusal_of([reordered(["Leader", "Deputy", "Planning", "Audit", "Mayor"])])
    == `there's no post "Mayor"`
}

test "an amendment's id isn't another's, or an appointment's" {
  expect refusal_of([award("S", "2026-05-01", 1), award("S", "2026-06-01", 1)])
    == `the amendment "S" is listed twice`

  id = each("A", "E")
  var sample = Council { ..full_council(), amendments: [award(id, "2026-05-01", 1)] }
  sample.corrections.push(:add(joined("E", "Ed", "Red", "2026-04-01")))
  expect check_entries(sample) fails Problem.serves_both(id)
}

test "no allowance may pass the limit, even for a moment or after the period" {
  largest = set_to("S", "2026-05-01", "Audit", 100_000_000_000)
  rise = award("T", each("2026-05-01", "2030-01-01"), 0.01)
  expect refusal_of([largest]) == ""
  expect refusal_of([largest, rise, Amendment { ..rise, id: "U", uplift: -50 }])
    == `"T" takes the allowance of "Audit" over 100 billion`

  // An uplift that's overridden is never applied.
  expect refusal_of([largest, Amendment { ..rise, allowances: largest.allowances }]) == ""
}

test "the limit on allowances holds in every version of the record" {
  var sample = full_council()
  sample.amendments = [
    award("S", "2026-04-01", 1),
    set_to("T", "2026-05-01", "Audit", 100_000_000_000),
  ]
  check_entries(sample)

  sample.corrections = [started("S", "2026-06-01")]
  if each(false, true) { sample.corrections.push(started("S", "2026-04-01")) }
  expect check_entries(sample) fails Problem.raised_too_far("S", "Audit")
}

test "an amendment can't be given an end, or have one taken away" {
  var sample = Council { ..full_council(), amendments: [award("S", "2026-04-01", 1)] }
  to: Date? = each(some(date("2026-06-30")), none)
  sample.corrections = [:redate(NewDates { id: "S", from: date("2026-05-01"), to: some(to) })]
  expect check_entries(sample) fails Problem.amendment_given_end("S")
}

test "a late amendment is checked too, even if it's then canceled" {
  var sample = full_council()
  sample.corrections = [:amend(reordered([])), canceled("S")]
  expect check_entries(sample) fails Problem.left_out_of_order("S", "Leader")
}

test "an amendment's id is only free again for another amendment" {
  var sample = Council { ..full_council(), amendments: [award("S", "2026-04-01", 1)] }
  sample.corrections = [:amend(award("S", "2026-04-01", 2))]
  expect check_entries(sample) fails Problem.listed_twice(:amendment, "S")

  sample.corrections.insert(0, canceled("S"))
  check_entries(sample)

  sample.corrections[1] = :add(joined("S", "Ed", "Red", "2026-04-01"))
  expect check_entries(sample) fails Problem.serves_both("S")
}

test "a waiver may decline any amendment in the file, even one that's canceled" {
  var sample = Council { ..full_council(), amendments: [award("S", "2026-04-01", 1)] }
  sample.corrections = [canceled("S"), :amend(award("T", "2030-01-01", 2))]
  sample.waivers = [declining("Ann", each("S", "T"))]
  check_entries(sample)
}

// Ann declines S0 to S9 throughout 2030, and there's one more amendment. S0 is canceled, and the
// others never begin.
fn refusal_with_ten_declined(more: Waiver) -> Text {
  refusal(it => {
    it.amendments = List.filled_by(11, at => award("S{at}", "2040-01-01", 1))
    it.corrections = [canceled("S0")]
    it.waivers = List.filled_by(10, at => declining("Ann", "S{at}", "2030-01-01", "2030-12-31"))
    it.waivers.insert(5, more)
  })
}

test "the limit on what's declined counts any day, and any amendment in the file" {
  expect refusal_with_ten_declined(declining("Ann", "S10", "2030-12-31"))
    == `"Ann" declines more than ten amendments on 2030-12-31`
  expect refusal_with_ten_declined(declining("Ann", "S10", "2020-01-01", "2030-01-01"))
    == `"Ann" declines more than ten amendments on 2030-01-01`
}

test "the limit on what's declined only counts one member's different amendments on one day" {
  expect refusal_with_ten_declined(declining("Ann", "S10", "2031-01-01")) == ""
  expect refusal_with_ten_declined(declining("Ann", "S10", "2020-01-01", "2029-12-31")) == ""
  expect refusal_with_ten_declined(declining("Ann", "S9")) == ""
  expect refusal_with_ten_declined(declining("Bo", "S10")) == ""
  expect refusal_with_ten_declined(waiver("Ann", "2030-01-01")) == ""
}

test "a yearly waiver is only refused if another has the same member, dates and amount" {
  first = waiver("Ann", "2026-04-01", "2026-05-31", yearly: each(0, 600))
  other = each(
    Waiver { ..first, member: "Bo" },
    Waiver { ..first, from: date("2026-04-02") },
    Waiver { ..first, to: none },
    Waiver { ..first, yearly: 600.01 },
  )
  expect refusal(it => it.waivers = [first, other]) == ""
  expect check_entries(Council {
    ..full_council(),
    waivers: [first, other, first],
  }) fails Problem.waived_twice("Ann", date("2026-04-01"))
}

test "a full waiver or a `declines` may be repeated" {
  repeated = each(waiver("Ann", "2026-04-01"), declining("Ann", "S"))
  check_entries(Council {
    ..full_council(),
    amendments: [award("S", "2026-04-01", 1)],
    waivers: List.filled(11, repeated),
  })
}
