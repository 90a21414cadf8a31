// Why joining days into spells, and sorting them by member, loses and repeats nothing.
part of schedule

spec fn paid_places(places: [Place], member: Text?) -> Int {
  places.count(place => is_paid_to(place, member))
}

// Whether `after` only differs in that some spells go on to this day, or begin on it.
spec fn is_carried_on(before: [Spell], after: [Spell], day: Int) -> Bool {
  before.size <= after.size and every i, spell in after {
    if i < before.size {
      spell.place == before[i].place
        and spell.from == before[i].from
        and (spell.to == before[i].to
          or (epoch_day(before[i].to) == day - 1 and epoch_day(spell.to) == day))
    } else {
      epoch_day(spell.from) == day and epoch_day(spell.to) == day
    }
  }
}

// Whether these are the positions of the spells that end on this day.
spec fn are_running(spells: [Spell], positions: [Int], day: Int) -> Bool {
  (every at in positions { 0 <= at < spells.size and epoch_day(spells[at].to) == day })
    and every at, spell in spells {
      if epoch_day(spell.to) == day { positions.has(at) }
    }
}

spec fn are_joined(spells: [Spell]) -> Bool {
  are_longest(spells) and every spell in spells { spell.place == as_shown(spell.place) }
}

proof fn joined_stays(before: [Spell], after: [Spell], running: [Int], day: Int) {
  require is_carried_on(before, after, day),
    are_joined(before),
    are_running(before, running, day - 1)
  require every spell in before { epoch_day(spell.from) <= epoch_day(spell.to) < day }
  require every i in before.size..after.size {
    after[i].place == as_shown(after[i].place)
      and every at in running { after[at].place != after[i].place }
  }

  claim are_joined(after)
}

proof fn past_count_stays(before: [Spell], after: [Spell], day: Int, past: Int, member: Text?) {
  require is_carried_on(before, after, day), past < day
  claim paid_spells(after, past, member) == paid_spells(before, past, member)
  decreases after.size

  if after.size > 0 {
    past_count_stays(
      before[..min(before.size, after.size - 1)],
      after[..after.size - 1],
      day,
      past,
      member,
    )
  }
}

proof fn past_stays(
  before: [Spell],
  after: [Spell],
  day: Int,
  past: Int,
  places: [Place],
  cap: Int,
) {
  require is_carried_on(before, after, day), past < day
  require shows(before, past, places), keeps_limits(before, past, cap)
  claim shows(after, past, places), keeps_limits(after, past, cap)

  past_count_stays(before, after, day, past, none)
}

proof fn paid_at_most_once(places: [Place], member: Text) {
  require every i in 0..places.size {
    every j in 0..i {
      not (is_paid_to(places[i], member) and is_paid_to(places[j], member))
    }
  }

  claim paid_places(places, member) <= 1

  if places.size > 0 { paid_at_most_once(places[..places.size - 1], member) }
}

proof fn roster_keeps_limits(found: [Spell], day: Day) {
  require every member: Text? {
    paid_spells(found, epoch_day(day.date), member) <= paid_places(day.roster.places, member)
  }

  claim keeps_limits(found, epoch_day(day.date), day.roster.cap)

  prove every member: Text { paid_spells(found, epoch_day(day.date), member) <= 1 } by {
    paid_at_most_once(day.roster.places, member)
  }
}

spec fn spells_of(found: [Spell], member: Text) -> [Spell] {
  found.filter(spell => spell.place.holding.member == member)
}

spec fn grouped(members: [Text], found: [Spell]) -> [Spell] {
  members.flat_map(member => found.filter(spell => spell.place.holding.member == member))
}

spec fn paid_among(members: [Text], found: [Spell], day: Int, member: Text?) -> Int {
  found.count(
    spell => members.has(spell.place.holding.member)
      and covers(spell, day)
      and is_paid_to(spell.place, member)
  )
}

proof fn one_more_member(members: [Text], next: Text, found: [Spell], day: Int, member: Text?) {
  require not members.has(next)
  claim paid_among(members + [next], found, day, member)
    == paid_among(members, found, day, member) + paid_spells(spells_of(found, next), day, member)

  if found.size > 0 {
    one_more_member(members, next, found[..found.size - 1], day, member)
  }
}

proof fn grouping_adds_none(members: [Text], found: [Spell], day: Int, member: Text?) {
  require members.all_distinct(name => name)
  claim paid_spells(grouped(members, found), day, member) == paid_among(members, found, day, member)
  claim paid_among(members, found, day, member) <= paid_spells(found, day, member)

  if members.last() is some(last) {
    earlier = members[..members.size - 1]
    grouping_adds_none(earlier, found, day, member)
    one_more_member(earlier, last, found, day, member)
  }
}

proof fn grouping_keeps_limits(members: [Text], found: [Spell], day: Int, cap: Int) {
  require members.all_distinct(name => name), keeps_limits(found, day, cap)
  claim keeps_limits(grouped(members, found), day, cap)

  grouping_adds_none(members, found, day, none)
  prove every member: Text { paid_spells(grouped(members, found), day, member) <= 1 } by {
    grouping_adds_none(members, found, day, member)
  }
}

proof fn grouping_keeps_spells(members: [Text], found: [Spell]) {
  claim every spell in grouped(members, found) { found.has(spell) }
  claim every spell in found {
    if members.has(spell.place.holding.member) { grouped(members, found).has(spell) }
  }
}

proof fn spell_is_from_record(council: Council, record: [Entry], found: [Spell], spell: Spell) {
  spec first = epoch_day(spell.from)
  spec last = epoch_day(spell.to)

  require found.has(spell), first <= last
  require every day in first..=last { shows(found, day, places_on(council, record, day)) }

  claim any each in appointments_in(record) { each.member == spell.place.holding.member }
  claim acts_only_if_long_vacant(council, record, spell)

  spell_day_is_from_record(council, record, spell, first)
  prove every day in first..=last {
    if spell.place.holding.is_acting {
      is_long_vacant(council, appointments_in(record), spell.place.holding.post, day)
    }
  } by {
    spell_day_is_from_record(council, record, spell, day)
  }
}

proof fn spell_day_is_from_record(council: Council, record: [Entry], spell: Spell, day: Int) {
  require any place in places_on(council, record, day) { spell.place == as_shown(place) }
  claim any each in appointments_in(record) { each.member == spell.place.holding.member }
  claim if spell.place.holding.is_acting {
    is_long_vacant(council, appointments_in(record), spell.place.holding.post, day)
  }

  if places_on(council, record, day).first_where(each => spell.place == as_shown(each))
      is some(place) {
    holdings.place_is_from_record(council, record, day, place)
  }
}
