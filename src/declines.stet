// Works out what a member gives up by declining amendments.
import time { Date }
import ./amendments { scheme_on }
import ./council { Amendment, Council }
import ./holdings { Day, roster_under }
import ./money { Amount }
import ./records { Entry }

// The record's amendments, or none of them if nobody declines any, which spares looking them up.
pub fn amendments_at_stake(council: Council, record: [Entry]) -> List<Amendment> {
  if council.waivers.all(waiver => waiver.declines is none) { return [] }
  records.amendments_of(council, record)
}

// How much more a year the member earns on the day than they would without what they decline. If
// they'd earn more without it, they give up nothing, and gain nothing.
fn declined_part(council: Council, amendments: [Amendment], day: Day, member: Str) -> Amount {
  accepted = amendments.filter(
    each => not council.waivers.any(
      waiver => waiver.member == member and waiver.covers(day.date) and waiver.declines == each.id
    )
  )
  allowance = day.allowance(member)
  if allowance == 0 or accepted.size == amendments.size { return 0 }

  roster = roster_under(day.roster, scheme_on(council.scheme, accepted, day.date))
  allowance - min(allowance, roster.paid_post(member)?.allowance else 0)
}

// Whether `day` follows `previous`, with the same roster, amendments and waivers in force.
fn is_unchanged(council: Council, amendments: [Amendment], previous: Day, day: Day) -> Bool {
  time.days_between(previous.date, day.date) == 1
    and amendments.all(each => each.from != day.date)
    and council.waivers.all(waiver => waiver.covers(previous.date) == waiver.covers(day.date))
    and previous.roster == day.roster
}

// The yearly amount that the member declines on each of these days. `amendments` are those at stake
// in the record that gave the days.
pub fn declined_parts(
  council: Council,
  amendments: [Amendment],
  days: [Day],
  member: Str,
) -> List<Amount> {
  if council.waivers.all(waiver => waiver.declines is none or waiver.member != member) {
    return List.filled(days.size, 0)
  }

  var parts = List<Amount>()
  for at, day in days {
    parts.push(
      if at > 0 and is_unchanged(council, amendments, days[at - 1], day) {
        parts[at - 1]
      } else {
        declined_part(council, amendments, day, member)
      }
    )
  }

  parts
}
