// A version of the council's record is a list of entries, which corrections change by their ids.
import ./council { Amendment, Appointment, Council }

pub type Entry = appointment(Appointment) | amendment(Amendment)

pub fn Entry.id(self) -> Str {
  match self {
    :appointment(appointment) => appointment.id
    :amendment(amendment) => amendment.id
  }
}

// The record before any correction.
pub spec fn first_record(council: Council) -> [Entry] {
  council.appointments.map(each => Entry.appointment(each))
    + council.amendments.map(each => Entry.amendment(each))
}

pub spec fn appointments_in(record: [Entry]) -> [Appointment] {
  record.filter_map(entry => if entry is :appointment(each) { each } else { none })
}

pub spec fn amendments_in(council: Council, record: [Entry]) -> [Amendment] {
  record.filter_map(entry => if entry is :amendment(each) { each } else { none })
}

pub fn as_first_recorded(council: Council) -> List<Entry> {
  claim result == first_record(council)

  var record = List<Entry>()
  for appointment in council.appointments { record.push(:appointment(appointment)) }
  for amendment in council.amendments { record.push(:amendment(amendment)) }

  record
}

pub fn appointments_of(record: [Entry]) -> List<Appointment> {
  claim result == appointments_in(record)

  var appointments = List<Appointment>()
  for entry in record {
    if entry is :appointment(appointment) { appointments.push(appointment) }
  }

  appointments
}

pub fn amendments_of(council: Council, record: [Entry]) -> List<Amendment> {
  claim result == amendments_in(council, record)

  var amendments = List<Amendment>()
  for entry in record {
    if entry is :amendment(amendment) { amendments.push(amendment) }
  }

  amendments
}
