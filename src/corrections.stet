// Applies what the clerk learned later to the appointments as they were first recorded.
import ./council { Appointment, Correction, Council }
import ./problems { Problem }

fn position(appointments: [Appointment], id: Str) -> Int {
  appointments.find_where(each => each.id == id) else fail Problem.unknown(:appointment, id)
}

// Returns the appointment as the correction left it, or as it was if it's canceled.
pub fn apply(edit appointments: List<Appointment>, correction: Correction) -> Appointment {
  match correction {
    :add(added) => {
      if appointments.any(each => each.id == added.id) {
        fail Problem.listed_twice(:appointment, added.id)
      }

      appointments.push(added)
      added
    }
    :redate(dates) => {
      edit appointment = appointments[position(appointments, dates.id)]
      from = dates.from else appointment.from
      to = if dates.to is some(new_end) { new_end } else { appointment.to }
      if to is some(last) and last < from { fail Problem.ends_before_it_begins(dates.id) }
      appointment = Appointment { ..appointment, from, to }
      appointment
    }
    :cancel(canceled) => appointments.remove(position(appointments, canceled.id))
  }
}

// The appointments after every correction.
pub fn corrected(council: Council) -> List<Appointment> {
  var appointments = council.appointments
  for correction in council.corrections { _ = apply(edit appointments, correction) }
  appointments
}
