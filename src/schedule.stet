// Each member's posts day by day, after every correction.
import time { Date }
import ./checks
import ./corrections
import ./council { Council }
import ./holdings
import ./places { Place }

// A run of days on which a member held or covered a post, and its status stayed the same.
pub data Spell { from: Date, to: Date, place: Place }

// Returns the period's spells by member, in the order of the council's list, and then by date. It
// fails with a Problem if the entries can't be worked out.
pub fn spells(council: Council) -> List<Spell> {
  checks.check_entries(council)
  appointments = corrections.corrected(council)
  var found = List<Spell>(), running = List<Int>()  // the positions of yesterday's spells
  dates = council.period.from.through(council.period.to)
  for day in holdings.days_by(council, appointments, dates) {
    var today = List<Int>()
    for place in day.roster.places {
      if running.first_where(at => found[at].place == place) is some(at) {
        found[at].to = day.date
        today.push(at)
      } else {
        today.push(found.size)
        found.push(Spell { from: day.date, to: day.date, place })
      }
    }

    running = today
  }

  council.members.flat_map(member => found.filter(spell => spell.place.holding.member == member))
}
