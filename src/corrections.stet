// Applies what the clerk learned later to the appointments and amendments as they were first
// recorded.
part proofs/corrections

import ./checks { has_full_orders }
import ./council { Amendment, Appointment, Cancellation, Correction, Council, NewDates }
import ./problems { Problem }
import ./records { Entry, first_record, keeps_posts }

// What one or more corrections did to an appointment.
pub data Corrected {
  number: Int,               // the last one's place in the council's list, from 1
  correction: Correction,    // all of them as one
  appointment: Appointment,  // as they left it, or as it was before them if they canceled it
}

// What one or more corrections did to an amendment.
pub data Amended {
  number: Int,           // the last one's place in the council's list, from 1
  amendment: Amendment,  // as they left it, or as it was before them if they canceled it
  is_canceled: Bool,
}

// The corrections that a line of a statement names.
pub type Named = appointment(Corrected) | amendment(Amended)

pub spec fn Named.number(self) -> Int {
  match self {
    :appointment(corrected) => corrected.number
    :amendment(amended) => amended.number
  }
}

pub spec fn Named.id(self) -> Str {
  match self {
    :appointment(corrected) => corrected.appointment.id
    :amendment(amended) => amended.amendment.id
  }
}

spec fn redated(entry: Entry, dates: NewDates) -> Entry {
  match entry {
    :appointment(was) => {
      from = dates.from else was.from
      to = if dates.to is some(new_end) { new_end } else { was.to }
      if from <= (to else from) { :appointment(Appointment { ..was, from, to }) } else { entry }
    }
    :amendment(was) => :amendment(Amendment { ..was, from: dates.from else was.from })
  }
}

// The record after one correction. The code refuses one that can't apply.
spec fn applied(record: [Entry], correction: Correction) -> [Entry] {
  match correction {
    :add(added) => if place_of(record, added.id) is none {
      record + [Entry.appointment(added)]
    } else {
      record
    }
    :amend(late) => {
      if place_of(record, late.id) is none { record + [Entry.amendment(late)] } else { record }
    }
    :redate(dates) => {
      at = place_of(record, dates.id) else return record
      record.with_item_at(at, redated(record[at], dates))
    }
    :cancel(canceled) => {
      at = place_of(record, canceled.id) else return record
      record.without(at)
    }
  }
}

spec fn place_of(record: [Entry], id: Str) -> Int? { record.find_where(each => each.id() == id) }

// The record after the first `count` corrections.
pub spec fn record_after(council: Council, count: Int) -> [Entry] {
  decreases max(count, 0)

  last = council.corrections.get(count - 1) else return first_record(council)
  applied(record_after(council, count - 1), last)
}

// The record after every correction.
pub spec fn final_record(council: Council) -> [Entry] {
  record_after(council, council.corrections.size)
}

pub spec fn has_unique_ids(record: [Entry]) -> Bool {
  every j in 0..record.size {
    every i in 0..j { record[i].id() != record[j].id() }
  }
}

pub spec fn entry_for(record: [Entry], id: Str) -> Entry? {
  at = place_of(record, id) else return none
  record[at]
}

// The record with this id standing as `entry`, or gone if that's none.
pub spec fn with_entry(record: [Entry], id: Str, entry: Entry?) -> [Entry] {
  match (place_of(record, id), entry) {
    (some(at), some(now)) => record.with_item_at(at, now)
    (some(at), none) => record.without(at)
    (none, some(now)) => record + [now]
    (none, none) => record
  }
}

// Whether no correction after the first `count` is to this id.
pub spec fn is_settled(council: Council, id: Str, count: Int) -> Bool {
  every i, correction in council.corrections { i < count or id_of(correction) != id }
}

// Whether the correction with this number, from 1, is followed by another to the same id.
pub spec fn is_corrected_again(council: Council, number: Int) -> Bool {
  council.corrections.get(number - 1) is some(correction)
    and not is_settled(council, id_of(correction), number)
}

fn position(record: [Entry], id: Str) -> Int {
  record.find_where(each => each.id() == id) else fail Problem.unknown(:appointment, id)
}

fn redate(edit entry: Entry, dates: NewDates) {
  claim if succeeds { entry == redated(old entry, dates) }

  match edit entry {
    :appointment(appointment) => {
      from = dates.from else appointment.from
      to = if dates.to is some(new_end) { new_end } else { appointment.to }
      if to is some(last) and last < from { fail Problem.ends_before_it_begins(dates.id) }
      appointment = Appointment { ..appointment, from, to }
    }
    :amendment(amendment) => {
      if dates.to is not none { fail Problem.amendment_given_end(dates.id) }
      if dates.from is some(from) { amendment.from = from }
    }
  }
}

pub fn apply(edit record: List<Entry>, correction: Correction) {
  claim if succeeds { record == applied(old record, correction) }

  match correction {
    :add(added) => {
      if record.any(each => each.id() == added.id) {
        fail Problem.listed_twice(:appointment, added.id)
      }

      record.push(:appointment(added))
    }
    :amend(late) => {
      if record.any(each => each.id() == late.id) { fail Problem.listed_twice(:amendment, late.id) }
      record.push(:amendment(late))
    }
    :redate(dates) => redate(edit record[position(record, dates.id)], dates)
    :cancel(canceled) => record.remove(position(record, canceled.id))
  }
}

// The record after the first `count` corrections.
pub fn version(council: Council, count: Int) -> List<Entry> {
  claim if succeeds { result == record_after(council, count) }

  var record = records.as_first_recorded(council)
  for correction in council.corrections[..count] { apply(edit record, correction) }

  record
}

// The record after every correction.
pub fn corrected(council: Council) -> List<Entry> {
  claim if succeeds { result == final_record(council) }

  version(council, council.corrections.size)
}

pub fn id_of(correction: Correction) -> Str {
  match correction {
    :add(added) => added.id
    :amend(late) => late.id
    :redate(dates) => dates.id
    :cancel(canceled) => canceled.id
  }
}

// Whether the correction at this index is followed by another to the same id.
pub fn is_superseded(council: Council, index: Int) -> Bool {
  claim result == not is_settled(council, id_of(council.corrections[index]), index + 1)

  id = id_of(council.corrections[index])
  council.corrections[index + 1..].any(later => id_of(later) == id)
}

spec fn is_true_of_appointment(record: [Entry], cause: Corrected) -> Bool {
  named = cause.appointment
  match cause.correction {
    :add(added) => record.has(:appointment(named)) and added == named
    :amend(_) => false
    :redate(dates) => {
      record.has(:appointment(named))
        and dates.id == named.id
        and (dates.from is none or dates.from == named.from)
        and (dates.to is none or dates.to == some(named.to))
    }
    :cancel(canceled) => canceled.id == named.id and every each in record { each.id() != named.id }
  }
}

// Whether all that the cause says about its appointment or its amendment is so in this record.
pub spec fn is_true_of(record: [Entry], cause: Named) -> Bool {
  match cause {
    :appointment(corrected) => is_true_of_appointment(record, corrected)
    :amendment(amended) if amended.is_canceled => every each in record { each.id() != cause.id() }
    :amendment(amended) => record.has(:amendment(amended.amendment))
  }
}

// Whether the cause is numbered for a correction to its id, and no later one is to that.
pub spec fn is_last_word(council: Council, cause: Named) -> Bool {
  council.corrections.get(cause.number() - 1) is some(correction)
    and id_of(correction) == cause.id()
    and is_settled(council, cause.id(), cause.number())
}

// The correction that takes an appointment from `was` to `now`. It gives the dates that differ, and
// any that `stated` gives.
fn redating(was: Appointment, now: Appointment, stated: NewDates?) -> Correction {
  :redate(NewDates {
    id: now.id,
    from: if was.from != now.from or (stated is some(dates) and dates.from is not none) {
      now.from
    } else {
      none
    },
    to: if was.to != now.to or (stated is some(dates) and dates.to is not none) {
      some(now.to)
    } else {
      none
    },
  })
}

// One id's corrections since the first `count`, as one. `number` is the last of them, and they take
// it from `before` to `after`. Returns none if they leave it as it was.
pub fn merged(council: Council, count: Int, number: Int, before: Entry?, after: Entry?) -> Named? {
  if before == after { return none }
  appointment = match after else before else panic("the two differ") {
    :appointment(appointment) => appointment
    :amendment(amendment) => {
      return :amendment(Amended { number, amendment, is_canceled: after is none })
    }
  }

  last = council.corrections[number - 1]
  id = id_of(last)
  is_only = council.corrections[count..number - 1].all(earlier => id_of(earlier) != id)
  stated: NewDates? = if is_only and last is :redate(dates) { dates } else { none }
  correction: Correction = match (before, after) {
    (_, none) => :cancel(Cancellation { id })
    // An id that was canceled may have been used again, for another member or role.
    (some(:appointment(was)), _)
        if was.member == appointment.member and was.role == appointment.role => {
      redating(was, appointment, stated)
    }
    else => :add(appointment)
  }

  :appointment(Corrected { number, correction, appointment })
}

pub fn entry_of(record: [Entry], id: Str) -> Entry? {
  claim result == entry_for(record, id)

  record.first_where(each => each.id() == id)
}

// Makes this id stand as `entry`, or removes it if that's none.
pub fn set_entry(edit record: List<Entry>, id: Str, entry: Entry?) {
  claim record == with_entry(old record, id, entry)

  at = record.find_where(each => each.id() == id) else {
    if entry is some(added) { record.push(added) }
    return
  }

  if entry is some(now) { record[at] = now } else { record.remove(at) }
}
