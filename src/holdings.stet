// Works out who holds which post on a day.
import time { Date }
import ./council { Appointment, Council }
import ./places { Holding, Roster }

// The posts that are held on this day, in the scheme's order.
fn holdings_on(council: Council, appointments: [Appointment], day: Date) -> List<Holding> {
  var holdings = List<Holding>()
  for post in council.scheme.posts {
    for appointment in appointments {
      if not (appointment.is_to_post(post.name) and appointment.covers(day)) { continue }
      holdings.push(Holding {
        member: appointment.member,
        post: post.name,
        appointment: appointment.id,
        allowance: post.allowance,
      })
    }
  }

  holdings
}

// Who holds what on this day, and who is paid, if these are the council's appointments.
pub fn roster_on(council: Council, appointments: [Appointment], day: Date) -> Roster {
  claim result.cap == council.scheme.cap

  places.fill_places(holdings_on(council, appointments, day), council.scheme.cap)
}
