// A version of the council's record is a list of entries, which corrections change by their ids.
part proofs/records

import time { epoch_day }
import ./amendments { begun_by, has_distinct_names, has_full_order }
import ./council { Amendment, Appointment, Council }

pub type Entry = appointment(Appointment) | amendment(Amendment)

pub fn Entry.id(self) -> Str {
  match self {
    :appointment(appointment) => appointment.id
    :amendment(amendment) => amendment.id
  }
}

pub spec fn has_unique_ids(record: [Entry]) -> Bool {
  every j in 0..record.size {
    every i in 0..j { record[i].id() != record[j].id() }
  }
}

// Where this id's entry is, if it has one.
pub spec fn position_of(record: [Entry], id: Str) -> Int? {
  record.find_where(each => each.id() == id)
}

pub spec fn entry_for(record: [Entry], id: Str) -> Entry? {
  at = position_of(record, id) else return none
  record[at]
}

// The record with this id standing as `entry`, or gone if that's none.
pub spec fn with_entry(record: [Entry], id: Str, entry: Entry?) -> [Entry] {
  match (position_of(record, id), entry) {
    (some(at), some(now)) => record.with_item_at(at, now)
    (some(at), none) => record.without(at)
    (none, some(now)) => record + [now]
    (none, none) => record
  }
}

// The record before any correction.
pub spec fn first_record(council: Council) -> [Entry] {
  council.appointments.map(each => Entry.appointment(each))
    + council.amendments.map(each => Entry.amendment(each))
}

pub spec fn appointments_in(record: [Entry]) -> [Appointment] {
  record.filter_map(entry => if entry is :appointment(each) { each } else { none })
}

// The ids of the amendments that were recorded in time, and then those of the late ones.
spec fn ids_entered(council: Council) -> [Text] {
  council.amendments.map(each => each.id)
    + council.corrections.filter_map(each => if each is :amend(late) { late.id } else { none })
}

pub spec fn without_repeats(ids: [Text]) -> [Text] {
  claim result.all_distinct(id => id) and every id: Text { result.has(id) == ids.has(id) }

  last = ids.last() else return []
  earlier = without_repeats(ids[..ids.size - 1])
  if earlier.has(last) { earlier } else { earlier + [last] }
}

spec fn amendment_in(record: [Entry], id: Str) -> Amendment? {
  if entry_for(record, id) is some(:amendment(amendment)) { amendment } else { none }
}

// The record's amendments, in the order in which their ids were first entered.
pub spec fn amendments_in(council: Council, record: [Entry]) -> [Amendment] {
  opaque

  without_repeats(ids_entered(council)).filter_map(id => amendment_in(record, id))
}

// The record as it would be if the amendments with these ids had never been made.
pub spec fn leaving_out(record: [Entry], ids: [Text]) -> [Entry] {
  record.filter(entry => not (entry is :amendment(each) and ids.has(each.id)))
}

pub fn entry_of(record: [Entry], id: Str) -> Entry? {
  claim result == entry_for(record, id)

  record.first_where(each => each.id() == id)
}

// Makes this id stand as `entry`, or removes it if that's none.
pub fn set_entry(edit record: List<Entry>, id: Str, entry: Entry?) {
  claim record == with_entry(old record, id, entry)

  at = record.find_where(each => each.id() == id) else {
    if entry is some(added) { record.push(added) }
    return
  }

  if entry is some(now) { record[at] = now } else { record.remove(at) }
}

pub fn as_first_recorded(council: Council) -> List<Entry> {
  claim result == first_record(council)

  var record = List<Entry>()
  for appointment in council.appointments { record.push(:appointment(appointment)) }
  for amendment in council.amendments { record.push(:amendment(amendment)) }

  record
}

pub fn appointments_of(take record: List<Entry>) -> List<Appointment> {
  claim result == appointments_in(old record)

  var appointments = List<Appointment>()
  appointments.reserve(record.size)
  for entry in take record {
    match take entry {
      :appointment(appointment) => appointments.push(appointment)
      :amendment(_) => {}
    }
  }

  appointments
}

// Each amendment's id, in the order first entered, even if it was then canceled.
pub fn amendment_ids(council: Council) -> List<Text> {
  claim result == without_repeats(ids_entered(council))
  claim every id in result { ids_entered(council).has(id) }

  var ids = List<Text>()
  for amendment in council.amendments { ids.push_unique(amendment.id) }
  for correction in council.corrections {
    if correction is :amend(late) { ids.push_unique(late.id) }
  }

  ids
}

// An id that's entered again keeps its first turn, so the record's own order won't do.
pub fn amendments_of(council: Council, record: [Entry]) -> List<Amendment> {
  claim result == amendments_in(council, record)

  var amendments = List<Amendment>()
  for id in amendment_ids(council) {
    if record.first_where(each => each.id() == id) is some(:amendment(amendment)) {
      amendments.push(amendment)
    }
  }

  amendments
}
