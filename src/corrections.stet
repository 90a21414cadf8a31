// Applies what the clerk learned later to the appointments and amendments as they were first
// recorded.
part proofs/corrections

import ./amendments { has_full_orders }
import ./council { Amendment, Appointment, Correction, Council, NewDates }
import ./problems { Problem }
import ./records {
  Entry, entry_for, first_record, has_unique_ids, keeps_posts, position_of, with_entry,
  with_entry_changes_one,
}

spec fn redated(entry: Entry, dates: NewDates) -> Entry {
  match entry {
    :appointment(was) => {
      from = dates.from else was.from
      to = if dates.to is some(new_end) { new_end } else { was.to }
      if from <= (to else from) { :appointment(Appointment { ..was, from, to }) } else { entry }
    }
    :amendment(was) => :amendment(Amendment { ..was, from: dates.from else was.from })
  }
}

// The record after one correction. The code refuses one that can't apply.
spec fn applied(record: [Entry], correction: Correction) -> [Entry] {
  match correction {
    :add(added) => if position_of(record, added.id) is none {
      record + [Entry.appointment(added)]
    } else {
      record
    }
    :amend(late) => {
      if position_of(record, late.id) is none { record + [Entry.amendment(late)] } else { record }
    }
    :redate(dates) => {
      at = position_of(record, dates.id) else return record
      record.with_item_at(at, redated(record[at], dates))
    }
    :cancel(canceled) => {
      at = position_of(record, canceled.id) else return record
      record.without(at)
    }
  }
}

// The record after the first `count` corrections.
pub spec fn record_after(council: Council, count: Int) -> [Entry] {
  decreases max(count, 0)

  last = council.corrections.get(count - 1) else return first_record(council)
  applied(record_after(council, count - 1), last)
}

// The record after every correction.
pub spec fn final_record(council: Council) -> [Entry] {
  record_after(council, council.corrections.size)
}

// Whether no correction after the first `count` is to this id.
pub spec fn is_settled(council: Council, id: Str, count: Int) -> Bool {
  every i, correction in council.corrections { i < count or id_of(correction) != id }
}

// Whether the correction with this number, from 1, is followed by another to the same id.
pub spec fn is_corrected_again(council: Council, number: Int) -> Bool {
  council.corrections.get(number - 1) is some(correction)
    and not is_settled(council, id_of(correction), number)
}

// The position of the entry that a correction is to, which has to exist.
fn position_to_correct(record: [Entry], id: Str) -> Int {
  record.find_where(each => each.id() == id) else fail Problem.unknown(:appointment, id)
}

fn redate(edit entry: Entry, dates: NewDates) {
  claim if succeeds { entry == redated(old entry, dates) }

  match edit entry {
    :appointment(appointment) => {
      from = dates.from else appointment.from
      to = if dates.to is some(new_end) { new_end } else { appointment.to }
      if to is some(last) and last < from { fail Problem.ends_before_it_begins(dates.id) }
      appointment = Appointment { ..appointment, from, to }
    }
    :amendment(amendment) => {
      if dates.to is not none { fail Problem.amendment_given_end(dates.id) }
      if dates.from is some(from) { amendment.from = from }
    }
  }
}

pub fn apply(edit record: List<Entry>, correction: Correction) {
  claim if succeeds { record == applied(old record, correction) }

  match correction {
    :add(added) => {
      if record.any(each => each.id() == added.id) {
        fail Problem.listed_twice(:appointment, added.id)
      }

      record.push(:appointment(added))
    }
    :amend(late) => {
      if record.any(each => each.id() == late.id) { fail Problem.listed_twice(:amendment, late.id) }
      record.push(:amendment(late))
    }
    :redate(dates) => redate(edit record[position_to_correct(record, dates.id)], dates)
    :cancel(canceled) => record.remove(position_to_correct(record, canceled.id))
  }
}

// The record after the first `count` corrections.
pub fn version(council: Council, count: Int) -> List<Entry> {
  claim if succeeds { result == record_after(council, count) }

  var record = records.as_first_recorded(council)
  for correction in council.corrections[..count] { apply(edit record, correction) }

  record
}

// The record after every correction.
pub fn corrected(council: Council) -> List<Entry> {
  claim if succeeds { result == final_record(council) }

  version(council, council.corrections.size)
}

pub fn id_of(correction: Correction) -> Str {
  match correction {
    :add(added) => added.id
    :amend(late) => late.id
    :redate(dates) => dates.id
    :cancel(canceled) => canceled.id
  }
}

// Whether the correction at this index is followed by another to the same id.
pub fn is_superseded(council: Council, index: Int) -> Bool {
  claim result == not is_settled(council, id_of(council.corrections[index]), index + 1)

  id = id_of(council.corrections[index])
  council.corrections[index + 1..].any(later => id_of(later) == id)
}
