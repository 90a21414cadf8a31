// What a change does to a record, and what its appointments and amendments have to do with its
// entries.
part of records

pub proof fn with_entry_changes_one(record: [Entry], id: Text, entry: Entry?) {
  require has_unique_ids(record), if entry is some(now) { now.id() == id }

  spec after = with_entry(record, id, entry)
  claim has_unique_ids(after)
  claim every other: Text {
    entry_for(after, other) == if other == id { entry } else { entry_for(record, other) }
  }
}

// Changes to two ids can be made in either order, unless both add an entry.
pub proof fn changes_commute(
  record: [Entry],
  id: Text,
  entry: Entry?,
  other_id: Text,
  other: Entry?,
) {
  require has_unique_ids(record), id != other_id, entry is none or entry_for(record, id) is not none
  require if entry is some(now) { now.id() == id }, if other is some(now) { now.id() == other_id }
  claim with_entry(with_entry(record, id, entry), other_id, other)
    == with_entry(with_entry(record, other_id, other), id, entry)
}

pub proof fn appointments_are_entries(record: [Entry]) {
  claim every each: Appointment {
    appointments_in(record).has(each) == record.has(:appointment(each))
  }
}

pub proof fn appointments_are_distinct(record: [Entry]) {
  require has_unique_ids(record)

  spec appointments = appointments_in(record)
  claim every j in 0..appointments.size {
    every i in 0..j { appointments[i] != appointments[j] }
  }

  if record.size > 0 {
    appointments_are_distinct(record[..record.size - 1])
    appointments_are_entries(record[..record.size - 1])
  }
}

// The order of the entries makes no difference to that of the amendments.
pub proof fn order_keeps_amendments(council: Council, other: [Entry], record: [Entry]) {
  require has_unique_ids(other), has_unique_ids(record)
  require every each: Entry { other.has(each) == record.has(each) }
  claim amendments_in(council, other) == amendments_in(council, record)

  prove every id in without_repeats(ids_entered(council)) {
    amendment_in(other, id) == amendment_in(record, id)
  }
}

pub spec fn appointment_in(entry: Entry?) -> Appointment? {
  if entry is some(:appointment(held)) { held } else { none }
}

// The appointment, if there is one, as a list.
pub spec fn listed(appointment: Appointment?) -> [Appointment] {
  if appointment is some(each) { [each] } else { [] }
}

// How many entries come before this id's, or all of them if it has none.
pub spec fn entries_before(record: [Entry], id: Text) -> Int {
  record.find_where(each => each.id() == id) else record.size
}

pub proof fn change_is_a_swap(record: [Entry], id: Text, now: Entry?) {
  spec at = entries_before(record, id)
  spec front = appointments_in(record[..at])
  spec back = appointments_in(record[min(at + 1, record.size)..])
  claim appointments_in(record) == front + listed(appointment_in(entry_for(record, id))) + back
  claim appointments_in(with_entry(record, id, now)) == front + listed(appointment_in(now)) + back

  rest = record[min(at + 1, record.size)..]
  appointments_around(record, record[..at], entry_for(record, id), rest)
  appointments_around(with_entry(record, id, now), record[..at], now, rest)
}

proof fn appointments_around(record: [Entry], front: [Entry], entry: Entry?, back: [Entry]) {
  require record == if entry is some(each) { front + [each] + back } else { front + back }
  claim appointments_in(record)
    == appointments_in(front) + listed(appointment_in(entry)) + appointments_in(back)
}

// Whether this is no entry at all, or an amendment that begins after the day.
pub spec fn is_yet_to_begin(entry: Entry?, day: Int) -> Bool {
  entry is none or (entry is some(:amendment(amendment)) and day < epoch_day(amendment.from))
}

spec fn has_begun(entry: Entry?, day: Int) -> Bool {
  entry is some(:amendment(amendment)) and epoch_day(amendment.from) <= day
}

proof fn same_entries_same_begun(ids: [Text], one: [Entry], other: [Entry], day: Int) {
  require every id in ids {
    entry_for(one, id) == entry_for(other, id)
      or not (has_begun(entry_for(one, id), day) or has_begun(entry_for(other, id), day))
  }

  claim begun_by(ids.filter_map(id => amendment_in(one, id)), day)
    == begun_by(ids.filter_map(id => amendment_in(other, id)), day)

  if ids.size > 0 {
    same_entries_same_begun(ids[..ids.size - 1], one, other, day)
  }
}

pub proof fn change_keeps_begun(
  council: Council,
  record: [Entry],
  id: Text,
  entry: Entry?,
  day: Int,
) {
  require has_unique_ids(record), if entry is some(now) { now.id() == id }
  require not has_begun(entry_for(record, id), day), not has_begun(entry, day)

  spec after = with_entry(record, id, entry)
  claim begun_by(amendments_in(council, after), day)
    == begun_by(amendments_in(council, record), day)

  same_entries_same_begun(without_repeats(ids_entered(council)), after, record, day)
}

pub proof fn later_amendment_keeps_the_rest(
  council: Council,
  record: [Entry],
  id: Text,
  entry: Entry?,
  day: Int,
) {
  require has_unique_ids(record), if entry is some(now) { now.id() == id }
  require is_yet_to_begin(entry_for(record, id), day), is_yet_to_begin(entry, day)

  spec after = with_entry(record, id, entry)
  claim appointments_in(after) == appointments_in(record)
  claim begun_by(amendments_in(council, after), day)
    == begun_by(amendments_in(council, record), day)

  change_keeps_begun(council, record, id, entry, day)

  // An amendment is no appointment, so the same ones lie on either side of it.
  change_is_a_swap(record, id, entry)
}

// Whether each of the record's amendments keeps the scheme's posts, whatever others it's applied
// with.
pub spec fn keeps_posts(council: Council, record: [Entry]) -> Bool {
  has_distinct_names(council.scheme.posts) and every entry in record {
    if entry is :amendment(each) { has_full_order(council.scheme, each) }
  }
}

pub spec fn all_but(amendments: [Amendment], ids: [Text]) -> [Amendment] {
  amendments.filter(each => not ids.has(each.id))
}

pub proof fn all_but_keeps_begun(amendments: [Amendment], ids: [Text], day: Int) {
  claim begun_by(all_but(amendments, ids), day) == all_but(begun_by(amendments, day), ids)

  if amendments.size > 0 {
    all_but_keeps_begun(amendments[..amendments.size - 1], ids, day)
  }
}

proof fn leaving_out_one(record: [Entry], ids: [Text], id: Text) {
  claim if not ids.has(id) {
    entry_for(leaving_out(record, ids), id) == entry_for(record, id)
  }

  claim if ids.has(id) { amendment_in(leaving_out(record, ids), id) is none }

  if record.size > 0 { leaving_out_one(record[..record.size - 1], ids, id) }
}

proof fn leaving_out_in_turn(record: [Entry], ids: [Text], turns: [Text]) {
  claim turns.filter_map(id => amendment_in(leaving_out(record, ids), id))
    == all_but(turns.filter_map(id => amendment_in(record, id)), ids)

  if turns.last() is some(last) {
    leaving_out_in_turn(record, ids, turns[..turns.size - 1])
    leaving_out_one(record, ids, last)
  }
}

proof fn leaving_out_keeps_appointments(record: [Entry], ids: [Text]) {
  claim appointments_in(leaving_out(record, ids)) == appointments_in(record)

  if record.size > 0 {
    leaving_out_keeps_appointments(record[..record.size - 1], ids)
  }
}

pub proof fn leaving_out_twice(record: [Entry], first: [Text], second: [Text], both: [Text]) {
  require every id: Text { both.has(id) == (first.has(id) or second.has(id)) }
  claim leaving_out(leaving_out(record, first), second) == leaving_out(record, both)
}

// The other amendments keep their turns.
pub proof fn leaving_out_keeps_the_rest(council: Council, record: [Entry], ids: [Text]) {
  claim appointments_in(leaving_out(record, ids)) == appointments_in(record)
  claim amendments_in(council, leaving_out(record, ids))
    == all_but(amendments_in(council, record), ids)

  leaving_out_keeps_appointments(record, ids)
  leaving_out_in_turn(record, ids, without_repeats(ids_entered(council)))
}
