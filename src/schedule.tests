import ./problems { Problem }
import ./samples { appointed, ended, full_council }

fn describe(spell: Spell) -> Text {
  holding = spell.place.holding
  "{holding.member} {holding.post} {spell.from} {spell.to} {spell.place.status.name}"
}

test "a spell ends when its status changes, and a later one isn't joined to it" {
  var sample = full_council()
  sample.corrections = [
    ended("A", "2026-04-30"),
    :add(appointed("E", "Ed", "Leader", "2026-06-01")),
  ]
  expect spells(sample).map(describe) == [
    "Ann Leader 2026-04-01 2026-04-30 paid",
    "Bo Deputy 2026-04-01 2026-04-30 paid",
    "Bo Leader 2026-05-01 2026-05-31 paid",
    "Bo Deputy 2026-05-01 2026-05-31 has_other_post",
    "Bo Deputy 2026-06-01 2026-06-30 paid",
    "Cy Planning 2026-04-01 2026-06-30 paid",
    "Di Audit 2026-04-01 2026-04-30 outside_cap",
    "Di Audit 2026-05-01 2026-05-31 paid",
    "Di Audit 2026-06-01 2026-06-30 outside_cap",
    "Ed Leader 2026-06-01 2026-06-30 paid",
  ]
}

test "entries are checked first" {
  expect spells(Council { ..full_council(), members: [] }) fails Problem.unknown(:member, "Ann")
}
