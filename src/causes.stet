// The causes that a statement's lines name, each of which is one id's corrections merged into one.
import ./corrections { id_of, is_settled }
import ./council { Amendment, Appointment, Cancellation, Correction, Council, NewDates }
import ./records { Entry }

// What one or more corrections did to an appointment.
pub data Corrected {
  number: Int,               // the last one's position in the council's list, from 1
  correction: Correction,    // all of them as one
  appointment: Appointment,  // as they left it, or as it was before them if they canceled it
}

// What one or more corrections did to an amendment.
pub data Amended {
  number: Int,           // the last one's position in the council's list, from 1
  amendment: Amendment,  // as they left it, or as it was before them if they canceled it
  is_canceled: Bool,
}

// The corrections that a line of a statement names.
pub type Named = appointment(Corrected) | amendment(Amended)

pub spec fn Named.number(self) -> Int {
  match self {
    :appointment(corrected) => corrected.number
    :amendment(amended) => amended.number
  }
}

pub spec fn Named.id(self) -> Str {
  match self {
    :appointment(corrected) => corrected.appointment.id
    :amendment(amended) => amended.amendment.id
  }
}

spec fn is_true_of_appointment(record: [Entry], cause: Corrected) -> Bool {
  named = cause.appointment
  match cause.correction {
    :add(added) => record.has(:appointment(named)) and added == named
    :amend(_) => false
    :redate(dates) => {
      record.has(:appointment(named))
        and dates.id == named.id
        and (dates.from is none or dates.from == named.from)
        and (dates.to is none or dates.to == some(named.to))
    }
    :cancel(canceled) => canceled.id == named.id and every each in record { each.id() != named.id }
  }
}

// Whether all that the cause says about its appointment or its amendment is so in this record.
pub spec fn is_true_of(record: [Entry], cause: Named) -> Bool {
  match cause {
    :appointment(corrected) => is_true_of_appointment(record, corrected)
    :amendment(amended) if amended.is_canceled => every each in record { each.id() != cause.id() }
    :amendment(amended) => record.has(:amendment(amended.amendment))
  }
}

// Whether the cause is numbered for a correction to its id, and no later one is to that.
pub spec fn is_last_word(council: Council, cause: Named) -> Bool {
  council.corrections.get(cause.number() - 1) is some(correction)
    and id_of(correction) == cause.id()
    and is_settled(council, cause.id(), cause.number())
}

// The correction that takes an appointment from `was` to `now`. It gives the dates that differ, and
// any that `stated` gives.
fn redating(was: Appointment, now: Appointment, stated: NewDates?) -> Correction {
  :redate(NewDates {
    id: now.id,
    from: if was.from != now.from or (stated is some(dates) and dates.from is not none) {
      now.from
    } else {
      none
    },
    to: if was.to != now.to or (stated is some(dates) and dates.to is not none) {
      some(now.to)
    } else {
      none
    },
  })
}

// One id's corrections since the first `count`, as one. `number` is the last of them, and they take
// it from `before` to `after`. Returns none if they leave it as it was.
pub fn merged(council: Council, count: Int, number: Int, before: Entry?, after: Entry?) -> Named? {
  if before == after { return none }
  appointment = match after else before else panic("the two differ") {
    :appointment(appointment) => appointment
    :amendment(amendment) => {
      return :amendment(Amended { number, amendment, is_canceled: after is none })
    }
  }

  last = council.corrections[number - 1]
  id = id_of(last)
  is_only = council.corrections[count..number - 1].all(earlier => id_of(earlier) != id)
  stated: NewDates? = if is_only and last is :redate(dates) { dates } else { none }
  correction: Correction = match (before, after) {
    (_, none) => :cancel(Cancellation { id })
    // An id that was canceled may have been used again, for another member or role.
    (some(:appointment(was)), _)
        if was.member == appointment.member and was.role == appointment.role => {
      redating(was, appointment, stated)
    }
    else => :add(appointment)
  }

  :appointment(Corrected { number, correction, appointment })
}
