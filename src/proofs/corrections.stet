// Facts about the versions of a record.
part of corrections

pub proof fn members_stay_listed(council: Council, count: Int) {
  require every each in council.appointments { council.members.has(each.member) }
  require every correction in council.corrections {
    if correction is :add(added) { council.members.has(added.member) }
  }

  claim every each in record_after(council, count) { council.members.has(each.member) }
  decreases max(count, 0)

  if count > 0 { members_stay_listed(council, count - 1) }
}

proof fn with_entry_changes_one(record: [Appointment], id: Text, entry: Appointment?) {
  require has_unique_ids(record), if entry is some(now) { now.id == id }

  spec after = with_entry(record, id, entry)
  claim has_unique_ids(after)
  claim every other: Text {
    entry_for(after, other) == if other == id { entry } else { entry_for(record, other) }
  }
}

// What a correction makes of its appointment.
spec fn corrected_entry(record: [Appointment], correction: Correction) -> Appointment? {
  match correction {
    :add(added) => entry_for(record, added.id) else added
    :redate(dates) => if entry_for(record, dates.id) is some(was) {
      redated(was, dates)
    } else {
      none
    }
    :cancel(_) => none
  }
}

proof fn correction_changes_one(record: [Appointment], correction: Correction) {
  require has_unique_ids(record)

  spec id = id_of(correction)
  spec after = applied(record, correction)
  claim has_unique_ids(after)
  claim after == with_entry(record, id, entry_for(after, id))
  claim every other: Text {
    other == id or entry_for(after, other) == entry_for(record, other)
  }

  prove after == with_entry(record, id, corrected_entry(record, correction))
  with_entry_changes_one(record, id, corrected_entry(record, correction))
}

pub proof fn ids_stay_unique(council: Council, count: Int) {
  require has_unique_ids(council.appointments)
  claim has_unique_ids(record_after(council, count))
  decreases max(count, 0)

  if council.corrections.get(count - 1) is some(last) { ids_stay_unique(council, count - 1) }
}

proof fn settled_is_final(council: Council, id: Text, count: Int) {
  require has_unique_ids(council.appointments), 0 <= count <= council.corrections.size
  require is_settled(council, id, count)
  claim entry_for(record_after(council, count), id) == entry_for(final_record(council), id)
  decreases council.corrections.size - count

  if count < council.corrections.size {
    settled_is_final(council, id, count + 1)
    ids_stay_unique(council, count)
    correction_changes_one(record_after(council, count), council.corrections[count])
  }
}

proof fn caught_up_entry(council: Council, since: Int, count: Int, id: Text) {
  require has_unique_ids(council.appointments), 0 <= since <= count <= council.corrections.size
  claim has_unique_ids(caught_up(council, since, count))
  claim entry_for(caught_up(council, since, count), id)
    == if is_settled(council, id, count) {
      entry_for(final_record(council), id)
    } else {
      entry_for(record_after(council, since), id)
    }

  decreases count

  if count == since {
    ids_stay_unique(council, since)
    if is_settled(council, id, count) { settled_is_final(council, id, count) }
  } else {
    caught_up_entry(council, since, count - 1, id)
    last = id_of(council.corrections[count - 1])
    with_entry_changes_one(
      caught_up(council, since, count - 1),
      last,
      entry_for(final_record(council), last),
    )
  }
}

// From any version, catching up with every correction gives the final appointments, though perhaps
// in another order.
pub proof fn catching_up_ends_at_final(council: Council, since: Int) {
  require has_unique_ids(council.appointments), 0 <= since <= council.corrections.size

  spec record = caught_up(council, since, council.corrections.size)
  claim has_unique_ids(record) and has_unique_ids(final_record(council))
  claim every each: Appointment { record.has(each) == final_record(council).has(each) }

  ids_stay_unique(council, council.corrections.size)
  prove every each: Appointment { record.has(each) == final_record(council).has(each) } by {
    caught_up_entry(council, since, council.corrections.size, each.id)
  }
}

pub proof fn replay_has_ended(record: [Appointment], changes: [Corrected], count: Int, later: Int) {
  require count <= later, every change in changes { change.number <= count }
  claim replayed(record, changes, later) == replayed(record, changes, count)

  if changes.size > 0 {
    replay_has_ended(record, changes[..changes.size - 1], count, later)
  }
}

// Catching up from further back gives the same records, unless that takes in a correction that was
// itself corrected.
pub proof fn catching_up_is_shared(council: Council, start: Int, since: Int, count: Int) {
  require has_unique_ids(council.appointments),
    0 <= start <= since <= count <= council.corrections.size
  require every number in start + 1..=since { not is_corrected_again(council, number) }
  claim caught_up(council, start, count) == caught_up(council, since, count)
  decreases count

  if count > since {
    catching_up_is_shared(council, start, since, count - 1)
  } else if since > start {
    catching_up_is_shared(council, start, since - 1, since - 1)
    last = council.corrections[since - 1]
    settled_is_final(council, id_of(last), since)
    ids_stay_unique(council, since - 1)
    correction_changes_one(record_after(council, since - 1), last)
  }
}

// Catching up with a correction changes nothing if its appointment ends as it began.
pub proof fn undone_changes_nothing(council: Council, since: Int, cause: Corrected) {
  spec id = cause.appointment.id

  require has_unique_ids(council.appointments),
    0 <= since < cause.number,
    is_last_word(council, cause)

  claim if entry_for(record_after(council, since), id) == entry_for(final_record(council), id) {
    caught_up(council, since, cause.number) == caught_up(council, since, cause.number - 1)
  }

  caught_up_entry(council, since, cause.number - 1, id)
}
