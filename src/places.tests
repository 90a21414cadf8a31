import ./money { Amount }

// Each pair is a member and the allowance of a post that they hold.
fn roster(held: [(Str, Amount)], cap: Size) -> Roster {
  holdings =
    held.map(((member, allowance)) => Holding { member, post: "Post", appointment: "A", allowance })
  fill_places(holdings, cap)
}

fn statuses(held: [(Str, Amount)], cap: Size) -> List<Status> {
  roster(held, cap).places.map(place => place.status)
}

test "places go in the scheme's order, whatever the posts pay" {
  expect statuses([("Ann", 1), ("Bo", 2), ("Cy", 3)], 2) == [:paid, :paid, :outside_cap]
}

test "a member's second post leaves its place to the next in order" {
  expect statuses([("Ann", 3), ("Ann", 2), ("Bo", 1)], 2) == [:paid, :has_other_post, :paid]
  expect statuses([("Ann", 2), ("Ann", 3), ("Bo", 1)], 2) == [:has_other_post, :paid, :paid]
}

test "of two posts that pay the same, the earlier is drawn" {
  expect statuses([("Ann", 2), ("Bo", 2), ("Ann", 2)], 1) == [:paid, :outside_cap, :has_other_post]
}

test "a member whose best-paid post misses the cap doesn't fall back to a lesser one" {
  expect statuses([("Ann", 1), ("Bo", 2), ("Ann", 3)], 1) == [:has_other_post, :paid, :outside_cap]
}

test "a post with no allowance takes no place" {
  expect statuses([("Ann", 0), ("Bo", 1)], 1) == [:no_allowance, :paid]
}

test "there may be no places, or no posts" {
  expect statuses([("Ann", 1)], 0) == [:outside_cap]
  expect statuses([], 3).is_empty()
}

test "a member's paid post can be looked up" {
  day = roster([("Ann", 2), ("Ann", 3), ("Bo", 1)], 1)
  expect day.paid_post("Ann")?.allowance == 3
  expect day.paid_post("Bo") is none
}
