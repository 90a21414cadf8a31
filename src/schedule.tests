import ./council { Amendment, GroupRule }
import ./problems { Problem }
import ./samples { appointed, date, ended, full_council, joined, set_to }

fn describe(spell: Spell) -> Text {
  holding = spell.place.holding
  "{holding.member} {holding.post} {spell.from} {spell.to} {spell.place.status.name}"
}

test "a spell ends when its status changes, and a later one isn't joined to it" {
  var sample = full_council()
  sample.corrections = [
    ended("A", "2026-04-30"),
    :add(appointed("E", "Ed", "Leader", "2026-06-01")),
  ]
  expect spells(sample).map(describe) == [
    "Ann Leader 2026-04-01 2026-04-30 paid",
    "Bo Deputy 2026-04-01 2026-04-30 paid",
    "Bo Leader 2026-05-01 2026-05-31 paid",
    "Bo Deputy 2026-05-01 2026-05-31 has_other_post",
    "Bo Deputy 2026-06-01 2026-06-30 paid",
    "Cy Planning 2026-04-01 2026-06-30 paid",
    "Di Audit 2026-04-01 2026-04-30 outside_cap",
    "Di Audit 2026-05-01 2026-05-31 paid",
    "Di Audit 2026-06-01 2026-06-30 outside_cap",
    "Ed Leader 2026-06-01 2026-06-30 paid",
  ]
}

test "an amendment only ends the spells whose allowance or status it changes" {
  var sample = full_council()
  sample.amendments = [
    Amendment { ..set_to("S", "2026-05-16", "Leader", 27_000), cap: 4 },
    set_to("T", "2026-06-10", "Planning", 0),
  ]
  expect spells(sample).map(spell => "{describe(spell)} {spell.place.holding.allowance}") == [
    "Ann Leader 2026-04-01 2026-05-15 paid 24000.00",
    "Ann Leader 2026-05-16 2026-06-30 paid 27000.00",
    "Bo Deputy 2026-04-01 2026-06-30 paid 12000.00",
    "Cy Planning 2026-04-01 2026-06-09 paid 6000.00",
    "Cy Planning 2026-06-10 2026-06-30 no_allowance 0.00",
    "Di Audit 2026-04-01 2026-05-15 outside_cap 3600.00",
    "Di Audit 2026-05-16 2026-06-30 paid 3600.00",
  ]
}

test "a deputy draws each day's allowance, and an amendment doesn't interrupt the vacancy" {
  var sample = full_council()
  sample.appointments[0].to = date("2026-06-02")
  sample.amendments = [
    set_to("S", "2026-06-10", "Leader", 0),
    set_to("T", "2026-06-20", "Leader", 30_000),
  ]
  paid = spells(sample)
    .filter(spell => spell.place.holding.member == "Bo" and spell.place.status == :paid)
  expect paid.map(spell => "{spell.from} {spell.place.holding.allowance}")
    == ["2026-04-01 12000.00", "2026-06-03 24000.00", "2026-06-10 12000.00", "2026-06-20 30000.00"]
}

test "of two posts that come to pay the same, a member draws the earlier in that day's order" {
  var sample = full_council()
  sample.appointments[3].member = "Cy"
  sample.amendments = [
    set_to("S", "2026-05-01", "Audit", 6_000),
    Amendment {
      id: "T",
      from: date("2026-06-01"),
      order: ["Audit", "Leader", "Deputy", "Planning"],
    },
  ]
  expect spells(sample).filter(spell => spell.place.status == :paid).map(describe).last_items(2)
    == ["Cy Planning 2026-04-01 2026-05-31 paid", "Cy Audit 2026-06-01 2026-06-30 paid"]
}

test "a post with no allowance has one spell, whether or not its holder meets its group's rule" {
  var sample = full_council()
  sample.scheme.posts[2].reserved_for = GroupRule { group: "Red" }
  sample.scheme.posts[2].allowance = 0
  sample.appointments.push(joined("R", "Cy", "Red", "2026-05-01", "2026-05-31"))
  expect spells(sample).filter(spell => spell.place.holding.member == "Cy").map(describe)
    == ["Cy Planning 2026-04-01 2026-06-30 no_allowance"]
}

test "a schedule checks the entries first" {
  expect spells(Council { ..full_council(), members: [] }) fails Problem.unknown(:member, "Ann")
}
