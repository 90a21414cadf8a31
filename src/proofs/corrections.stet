// Facts about the versions of a record.
part of corrections

pub proof fn members_stay_listed(council: Council, count: Int) {
  require every each in council.appointments { council.members.has(each.member) }
  require every correction in council.corrections {
    if correction is :add(added) { council.members.has(added.member) }
  }

  claim every entry in record_after(council, count) {
    if entry is :appointment(each) { council.members.has(each.member) }
  }

  decreases max(count, 0)

  if count > 0 { members_stay_listed(council, count - 1) }
}

// What a correction makes of its id.
spec fn corrected_entry(record: [Entry], correction: Correction) -> Entry? {
  match correction {
    :add(added) => entry_for(record, added.id) else Entry.appointment(added)
    :amend(late) => entry_for(record, late.id) else Entry.amendment(late)
    :redate(dates) => if entry_for(record, dates.id) is some(was) {
      redated(was, dates)
    } else {
      none
    }
    :cancel(_) => none
  }
}

pub proof fn correction_changes_one(record: [Entry], correction: Correction) {
  require has_unique_ids(record)

  spec id = id_of(correction)
  spec after = applied(record, correction)
  claim has_unique_ids(after)
  claim after == with_entry(record, id, entry_for(after, id))
  claim every other: Text {
    other == id or entry_for(after, other) == entry_for(record, other)
  }

  prove after == with_entry(record, id, corrected_entry(record, correction))
  with_entry_changes_one(record, id, corrected_entry(record, correction))
}

pub proof fn ids_stay_unique(council: Council, count: Int) {
  require has_unique_ids(first_record(council))
  claim has_unique_ids(record_after(council, count))
  decreases max(count, 0)

  if council.corrections.get(count - 1) is some(last) { ids_stay_unique(council, count - 1) }
}

pub proof fn settled_is_final(council: Council, id: Text, count: Int) {
  require has_unique_ids(first_record(council)), 0 <= count <= council.corrections.size
  require is_settled(council, id, count)
  claim entry_for(record_after(council, count), id) == entry_for(final_record(council), id)

  untouched_stays(council, id, count, council.corrections.size)
}

pub proof fn version_keeps_posts(council: Council, count: Int) {
  require has_full_orders(council)
  claim keeps_posts(council, record_after(council, count))
  decreases max(count, 0)

  if count > 0 { version_keeps_posts(council, count - 1) }
}

pub proof fn untouched_stays(council: Council, id: Text, count: Int, later: Int) {
  require has_unique_ids(first_record(council)), 0 <= count <= later <= council.corrections.size
  require every i in count..later { id_of(council.corrections[i]) != id }
  claim entry_for(record_after(council, count), id) == entry_for(record_after(council, later), id)
  decreases later - count

  if count < later {
    untouched_stays(council, id, count + 1, later)
    ids_stay_unique(council, count)
    correction_changes_one(record_after(council, count), council.corrections[count])
  }
}
