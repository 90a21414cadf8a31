// Applies what the clerk learned later to the appointments as they were first recorded.
part proofs/corrections

import ./council { Appointment, Cancellation, Correction, Council, NewDates }
import ./problems { Problem }

// What one or more corrections did to an appointment.
pub data Corrected {
  number: Int,               // the last one's place in the council's list, from 1
  correction: Correction,    // all of them as one
  appointment: Appointment,  // as they left it, or as it was before them if they canceled it
}

spec fn redated(appointment: Appointment, dates: NewDates) -> Appointment {
  from = dates.from else appointment.from
  to = if dates.to is some(new_end) { new_end } else { appointment.to }
  if from <= (to else from) { Appointment { ..appointment, from, to } } else { appointment }
}

// The record after one correction. The code refuses one that can't apply.
spec fn applied(record: [Appointment], correction: Correction) -> [Appointment] {
  match correction {
    :add(added) => if place_of(record, added.id) is none { record + [added] } else { record }
    :redate(dates) => {
      at = place_of(record, dates.id) else return record
      record.with_item_at(at, redated(record[at], dates))
    }
    :cancel(canceled) => {
      at = place_of(record, canceled.id) else return record
      record.without(at)
    }
  }
}

spec fn place_of(record: [Appointment], id: Str) -> Int? {
  record.find_where(each => each.id == id)
}

// The record after the first `count` corrections.
pub spec fn record_after(council: Council, count: Int) -> [Appointment] {
  decreases max(count, 0)

  last = council.corrections.get(count - 1) else return council.appointments
  applied(record_after(council, count - 1), last)
}

// The record after every correction.
pub spec fn final_record(council: Council) -> [Appointment] {
  record_after(council, council.corrections.size)
}

pub spec fn has_unique_ids(record: [Appointment]) -> Bool {
  every j in 0..record.size {
    every i in 0..j { record[i].id != record[j].id }
  }
}

pub spec fn entry_for(record: [Appointment], id: Str) -> Appointment? {
  at = place_of(record, id) else return none
  record[at]
}

// The record with this appointment standing as `entry`, or gone if that's none.
pub spec fn with_entry(record: [Appointment], id: Str, entry: Appointment?) -> [Appointment] {
  match (place_of(record, id), entry) {
    (some(at), some(now)) => record.with_item_at(at, now)
    (some(at), none) => record.without(at)
    (none, some(now)) => record + [now]
    (none, none) => record
  }
}

// Whether no correction after the first `count` is to this appointment.
pub spec fn is_settled(council: Council, id: Str, count: Int) -> Bool {
  every i, correction in council.corrections { i < count or id_of(correction) != id }
}

// Whether the correction with this number, from 1, is followed by another to the same appointment.
pub spec fn is_corrected_again(council: Council, number: Int) -> Bool {
  council.corrections.get(number - 1) is some(correction)
    and not is_settled(council, id_of(correction), number)
}

fn position(appointments: [Appointment], id: Str) -> Int {
  appointments.find_where(each => each.id == id) else fail Problem.unknown(:appointment, id)
}

pub fn apply(edit appointments: List<Appointment>, correction: Correction) {
  claim if succeeds { appointments == applied(old appointments, correction) }

  match correction {
    :add(added) => {
      if appointments.any(each => each.id == added.id) {
        fail Problem.listed_twice(:appointment, added.id)
      }

      appointments.push(added)
    }
    :redate(dates) => {
      edit appointment = appointments[position(appointments, dates.id)]
      from = dates.from else appointment.from
      to = if dates.to is some(new_end) { new_end } else { appointment.to }
      if to is some(last) and last < from { fail Problem.ends_before_it_begins(dates.id) }
      appointment = Appointment { ..appointment, from, to }
    }
    :cancel(canceled) => appointments.remove(position(appointments, canceled.id))
  }
}

// The appointments after the first `count` corrections.
pub fn version(council: Council, count: Int) -> List<Appointment> {
  claim if succeeds { result == record_after(council, count) }

  var appointments = council.appointments
  for correction in council.corrections[..count] { apply(edit appointments, correction) }

  appointments
}

// The appointments after every correction.
pub fn corrected(council: Council) -> List<Appointment> {
  claim if succeeds { result == final_record(council) }

  version(council, council.corrections.size)
}

pub fn id_of(correction: Correction) -> Str {
  match correction {
    :add(added) => added.id
    :redate(dates) => dates.id
    :cancel(canceled) => canceled.id
  }
}

// Whether the correction at this index is followed by another to the same appointment.
pub fn is_superseded(council: Council, index: Int) -> Bool {
  claim result == not is_settled(council, id_of(council.corrections[index]), index + 1)

  id = id_of(council.corrections[index])
  council.corrections[index + 1..].any(later => id_of(later) == id)
}

// Whether all that the cause says about its appointment is so in this record.
pub spec fn is_true_of(record: [Appointment], cause: Corrected) -> Bool {
  named = cause.appointment
  match cause.correction {
    :add(added) => record.has(named) and added == named
    :redate(dates) => {
      record.has(named)
        and dates.id == named.id
        and (dates.from is none or dates.from == named.from)
        and (dates.to is none or dates.to == some(named.to))
    }
    :cancel(canceled) => canceled.id == named.id and every each in record { each.id != named.id }
  }
}

// Whether the cause is numbered for a correction to its appointment, and no later one is to that.
pub spec fn is_last_word(council: Council, cause: Corrected) -> Bool {
  council.corrections.get(cause.number - 1) is some(correction)
    and id_of(correction) == cause.appointment.id
    and is_settled(council, cause.appointment.id, cause.number)
}

// The correction that takes an appointment from `was` to `now`. It gives the dates that differ, and
// any that `stated` gives.
fn redating(was: Appointment, now: Appointment, stated: NewDates?) -> Correction {
  :redate(NewDates {
    id: now.id,
    from: if was.from != now.from or (stated is some(dates) and dates.from is not none) {
      now.from
    } else {
      none
    },
    to: if was.to != now.to or (stated is some(dates) and dates.to is not none) {
      some(now.to)
    } else {
      none
    },
  })
}

// One appointment's corrections since the first `count`, as one. `number` is the last of them, and
// they take it from `before` to `after`. Returns none if they leave it as it was.
pub fn merged(
  council: Council,
  count: Int,
  number: Int,
  before: Appointment?,
  after: Appointment?,
) -> Corrected? {
  if before == after { return none }
  last = council.corrections[number - 1]
  id = id_of(last)
  is_only = council.corrections[count..number - 1].all(earlier => id_of(earlier) != id)
  stated: NewDates? = if is_only and last is :redate(dates) { dates } else { none }
  correction: Correction = match (before, after) {
    (_, none) => :cancel(Cancellation { id })
    // An id that was canceled may have been used again, for another member or role.
    (some(was), some(now)) if was.member == now.member and was.role == now.role => {
      redating(was, now, stated)
    }
    (_, some(now)) => :add(now)
  }

  Corrected { number, correction, appointment: after else before else panic("the two differ") }
}

// Makes the appointment with this id stand as `entry`, or removes it if that's none.
pub fn set_entry(edit appointments: List<Appointment>, id: Str, entry: Appointment?) {
  claim appointments == with_entry(old appointments, id, entry)

  at = appointments.find_where(each => each.id == id) else {
    if entry is some(added) { appointments.push(added) }
    return
  }

  if entry is some(now) { appointments[at] = now } else { appointments.remove(at) }
}
