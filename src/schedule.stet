// Each member's posts day by day, after every correction.
part proofs/schedule

import time { Date, epoch_day }
import ./checks { has_clear_ids, has_clear_waivers, is_within_limit }
import ./clashes { has_no_clashes }
import ./corrections { final_record }
import ./council { Council }
import ./days { Day, days_by }
import ./holdings { places_on, scheme_for }
import ./places { Holding, Place }
import ./records { Entry, appointments_in }
import ./vacancies { is_long_vacant }

// A run of days on which a member held or covered a post, and its allowance and status stayed the
// same. Its holding's `is_eligible` is only false if the status is `not_eligible`.
pub data Spell { from: Date, to: Date, place: Place }

// A post with no allowance has that status whether or not its holder meets its rule about party
// groups, so a change in that mustn't end a spell. The roster still has to know, for a member who
// declines the amendment that took the allowance away.
fn as_shown(place: Place) -> Place {
  claim look_alike(result, place)

  is_eligible = place.status != :not_eligible
  Place { ..place, holding: Holding { ..place.holding, is_eligible } }
}

spec fn covers(spell: Spell, day: Int) -> Bool {
  epoch_day(spell.from) <= day <= epoch_day(spell.to)
}

// Whether the spells that cover this day have these places, and no others.
spec fn shows(spells: [Spell], day: Int, places: [Place]) -> Bool {
  (every spell in spells {
    if covers(spell, day) {
      any place in places { spell.place == as_shown(place) }
    }
  })
    and every place in places {
      any spell in spells { covers(spell, day) and spell.place == as_shown(place) }
    }
}

// Whether a schedule's rows for the two would differ in nothing but their dates.
spec fn look_alike(one: Place, other: Place) -> Bool {
  one.status == other.status
    and one.holding.member == other.holding.member
    and one.holding.post == other.holding.post
    and one.holding.is_acting == other.holding.is_acting
    and one.holding.appointment == other.holding.appointment
    and one.holding.allowance == other.holding.allowance
}

// No spell begins on the day after one like it ends.
spec fn are_longest(spells: [Spell]) -> Bool {
  every one in spells {
    every other in spells {
      not (epoch_day(one.to) + 1 == epoch_day(other.from) and look_alike(one.place, other.place))
    }
  }
}

// A `member` of none stands for anyone.
spec fn is_paid_to(place: Place, member: Text?) -> Bool {
  place.status == :paid and (member is none or member == place.holding.member)
}

spec fn paid_spells(spells: [Spell], day: Int, member: Text?) -> Int {
  spells.count(spell => covers(spell, day) and is_paid_to(spell.place, member))
}

spec fn are_within(spells: [Spell], first: Int, last: Int) -> Bool {
  every spell in spells {
    first <= epoch_day(spell.from) <= epoch_day(spell.to) <= last
  }
}

spec fn keeps_limits(spells: [Spell], day: Int, cap: Int) -> Bool {
  paid_spells(spells, day, none) <= cap
    and every member: Text { paid_spells(spells, day, member) <= 1 }
}

spec fn acts_only_if_long_vacant(council: Council, record: [Entry], spell: Spell) -> Bool {
  not spell.place.holding.is_acting or every day in epoch_day(spell.from)..=epoch_day(spell.to) {
    is_long_vacant(council, appointments_in(record), spell.place.holding.post, day)
  }
}

// Gives each of the day's places a spell, which is one of those at `running` if it can be. Returns
// their positions.
fn add_day(edit found: List<Spell>, running: [Int], day: Day) -> List<Int> {
  spec date = epoch_day(day.date)
  proved require every spell in found { epoch_day(spell.from) <= epoch_day(spell.to) < date }
  proved require are_running(found, running, date - 1) and are_joined(found)

  claim is_carried_on(old found, found, date)
  claim shows(found, date, day.roster.places)
  claim every member: Text? {
    paid_spells(found, date, member) <= paid_places(day.roster.places, member)
  }

  claim are_running(found, result, date) and are_joined(found)

  var today = List<Int>()
  for seen, held in day.roster.places {
    invariant is_carried_on(old found, found, date) and are_running(found, today, date)
    invariant today.size == seen
      and every i, at in today { found[at].place == as_shown(day.roster.places[i]) }

    // A spell is only begun if none of yesterday's has its place.
    invariant every i in (old found).size..found.size {
      found[i].place == as_shown(found[i].place)
        and every at in running { found[at].place != found[i].place }
    }

    // Each paid place adds at most one paid spell.
    invariant every member: Text? {
      paid_spells(found, date, member) <= paid_places(day.roster.places[..seen], member)
    }

    place = as_shown(held)
    if running.first_where(at => found[at].place == place) is some(at) {
      found[at].to = day.date
      today.push(at)
    } else {
      today.push(found.size)
      found.push(Spell { from: day.date, to: day.date, place })
    }
  }

  proof joined_stays(old found, found, running, date)
  today
}

// Returns the period's spells by member, in the order of the council's list, and then by date. It
// fails with a Problem if the entries can't be worked out.
pub fn spells(council: Council) -> List<Spell> {
  spec first = epoch_day(council.period.from)
  spec last = epoch_day(council.period.to)

  // Each day of the period has the places that the rules give it, after every correction.
  claim if succeeds {
    every day in first..=last {
      shows(result, day, places_on(council, final_record(council), day))
    }
  }

  claim if succeeds {
    are_within(result, first, last) and has_no_clashes(appointments_in(final_record(council)))
  }

  claim if succeeds {
    is_within_limit(council) and has_clear_ids(council) and has_clear_waivers(council)
  }

  claim if succeeds { are_longest(result) }

  // Paid posts never outnumber the day's cap, and no member draws two allowances.
  claim if succeeds {
    every day in first..=last {
      keeps_limits(result, day, scheme_for(council, final_record(council), day).cap)
    }
  }

  // A deputy only acts in a post while it's vacant, and only if the vacancy is long.
  claim if succeeds {
    every spell in result {
      acts_only_if_long_vacant(council, final_record(council), spell)
    }
  }

  checks.check_entries(council)
  spec record = final_record(council)
  var found = List<Spell>(), running = List<Int>()  // the positions of yesterday's spells
  dates = council.period.from.through(council.period.to)
  for at, day in days_by(council, corrections.corrected(council), dates) {
    invariant are_within(found, first, first + at - 1)
    invariant are_running(found, running, first + at - 1) and are_joined(found)

    invariant every past in first..first + at {
      shows(found, past, places_on(council, record, past))
    }

    invariant every past in first..first + at {
      keeps_limits(found, past, scheme_for(council, record, past).cap)
    }

    spec before = found
    running = add_day(edit found, running, day)
    prove every past in first..first + at {
      shows(found, past, places_on(council, record, past))
        and keeps_limits(found, past, scheme_for(council, record, past).cap)
    } by {
      past_stays(
        before,
        found,
        first + at,
        past,
        places_on(council, record, past),
        scheme_for(council, record, past).cap,
      )
    }

    proof roster_keeps_limits(found, day)
  }

  prove every spell in found {
    council.members.has(spell.place.holding.member)
      and acts_only_if_long_vacant(council, record, spell)
  } by {
    spell_is_from_record(council, record, found, spell)
  }

  prove every day in first..=last {
    keeps_limits(grouped(council.members, found), day, scheme_for(council, record, day).cap)
  } by {
    grouping_keeps_limits(council.members, found, day, scheme_for(council, record, day).cap)
  }

  proof grouping_keeps_spells(council.members, found)

  council.members.flat_map(member => found.filter(spell => spell.place.holding.member == member))
}
