import ./council { Uplift }
import ./samples { award, date, full_council, set_to }

fn sample_on(day: Str, amendments: [Amendment]) -> Scheme {
  scheme_on(full_council().scheme, amendments, date(day))
}

// The Leader's allowance, which starts at 24,000.
fn leader_on(day: Str, amendments: [Amendment]) -> Amount {
  sample_on(day, amendments).posts[0].allowance
}

// What these uplifts make of an allowance, one after another.
fn uplifted(allowance: Amount, uplifts: [Uplift]) -> Amount {
  awards = uplifts.map(uplift => award("U", "2026-04-01", uplift))
  leader_on("2026-04-01", [set_to("S", "2026-01-01", "Leader", allowance)] + awards)
}

test "an amendment begins on its day, and lasts" {
  amendments = [award("S", "2026-05-16", 5)]
  expect sample_on("2026-05-15", amendments) == full_council().scheme
  expect sample_on(each("2026-05-16", "9999-12-31"), amendments).posts.map(post => post.allowance)
    == [25_200, 12_600, 6_300, 3_780]
}

test "an uplift is rounded to a penny, with a half going up, even in a cut" {
  expect uplifted(0.10, [5]) == 0.11
  expect uplifted(0.10, [4.99]) == 0.10
  expect uplifted(0.10, [-5]) == 0.10
  expect uplifted(0.10, [-5.01]) == 0.09
  expect uplifted(24_000, [-100]) == 0
  expect uplifted(50_000_000_000, [100]) == 100_000_000_000
}

test "uplifts compound, and each is rounded in turn" {
  expect uplifted(1_000, [10, 10]) == 1_210
  expect uplifted(0.10, [4, 4, 4]) == 0.10
}

test "an amount overrides the same amendment's uplift" {
  both = Amendment { ..set_to("S", "2026-04-01", "Deputy", 100), uplift: 10 }
  expect sample_on("2026-04-01", [both]).posts.map(post => post.allowance)
    == [26_400, 100, 6_600, 3_960]
}

test "a late uplift carries through later uplifts, but not through amounts set later" {
  late = award("L", "2026-04-01", 10)
  expect leader_on("2026-06-01", [award("S", "2026-05-01", 50), late]) == 39_600
  expect leader_on("2026-06-01", [set_to("S", "2026-05-01", "Leader", 100), late]) == 100
}

test "two from the same day apply in the order given" {
  uplift = award("A", "2026-04-01", 10)
  amount = set_to("B", "2026-04-01", "Leader", 100)
  expect leader_on("2026-04-01", [uplift, amount]) == 100
  expect leader_on("2026-04-01", [amount, uplift]) == 110
}

test "a new cap and order last through an amendment that leaves them out" {
  order: List<Text> = ["Audit", "Leader", "Planning", "Deputy"]
  scheme = sample_on("2026-06-01", [
    Amendment { id: "S", from: date("2026-04-01"), cap: 0, order },
    award("T", "2026-05-01", 100),
  ])
  expect scheme.cap == 0 and scheme.posts.map(post => post.name) == order
  expect scheme.posts[1] == Post { name: "Leader", allowance: 48_000, deputy: "Deputy" }
}
