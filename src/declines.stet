// Works out what a member gives up by declining amendments.
part proofs/declines

import time { Date, epoch_day }
import ./amendments { begun_by, quiet_day_keeps_scheme, scheme_by, scheme_keeps_posts, scheme_on }
import ./clashes { has_shared_post }
import ./council { Amendment, Council, Scheme, Waiver }
import ./days { Day, are_marked }
import ./holdings { allowance_by, allowance_in, places_on, scheme_for }
import ./money { Amount }
import ./records {
  Entry, all_but, amendments_in, appointments_in, has_unique_ids, keeps_posts, leaving_out,
}
import ./repricing { places_under, roster_under }

// The ids that this member's waivers decline on the day.
pub spec fn declined_ids(waivers: [Waiver], member: Str, date: Date) -> [Text] {
  waivers.filter_map(waiver => {
    is_in_force = waiver.member == member and waiver.from <= date and date <= (waiver.to else date)
    if is_in_force { waiver.declines } else { none }
  })
}

// The least yearly allowance that the member would have had on the day, by this record, if none,
// some or all of the amendments with these ids had never been made.
pub spec fn least_by(
  council: Council,
  record: [Entry],
  ids: [Text],
  member: Str,
  date: Date,
) -> Amount {
  claim result <= allowance_by(council, record, member, date)
  decreases ids.size

  last = ids.last() else return allowance_by(council, record, member, date)
  others = ids[..ids.size - 1]
  min(
    least_by(council, record, others, member, date),
    least_by(council, leaving_out(record, [last]), others, member, date),
  )
}

// The yearly allowance that the member keeps on the day, by this record, before any other waiver.
pub spec fn kept_by(council: Council, record: [Entry], member: Str, date: Date) -> Amount {
  least_by(council, record, declined_ids(council.waivers, member, date), member, date)
}

// The record's amendments, or none of them if nobody declines any, which spares looking them up.
pub fn amendments_at_stake(council: Council, record: [Entry]) -> List<Amendment> {
  claim are_at_stake(council, record, result)

  if council.waivers.all(waiver => waiver.declines is none) { return [] }
  records.amendments_of(council, record)
}

// The least that the member would have on the day with none, some or all of the `declined` left out
// of these amendments. `allowance` is what they'd have with none left out.
fn least_allowance(
  original: Scheme,
  amendments: [Amendment],
  declined: [Text],
  day: Day,
  member: Str,
  allowance: Amount,
) -> Amount {
  claim result == least_on(original, amendments, declined, day, member, allowance)
  decreases declined.size

  last = declined.last() else return allowance
  others = declined[..declined.size - 1]
  with_last = least_allowance(original, amendments, others, day, member, allowance)
  if with_last == 0 { return 0 }

  fewer = amendments.filter(each => each.id != last)
  roster = roster_under(day.roster, scheme_on(original, fewer, day.date))
  without = roster.paid_post(member)?.allowance else 0
  min(with_last, least_allowance(original, fewer, others, day, member, without))
}

// How much of the day's yearly allowance the member gives up by what they decline.
fn declined_part(council: Council, amendments: [Amendment], day: Day, member: Str) -> Amount {
  claim result.units
    == day.allowance(member).units - kept_on(council, amendments, day, member).units

  declined = amendments
    .filter(
      each => each.from <= day.date
        and council.waivers.any(
          waiver => waiver.member == member
            and waiver.covers(day.date)
            and waiver.declines == each.id
        )
    )
    .map(each => each.id)
  allowance = day.allowance(member)
  allowance - least_allowance(council.scheme, amendments, declined, day, member, allowance)
}

// Whether `day` follows `previous`, with the same roster, amendments and waivers in force.
fn declines_the_same(council: Council, amendments: [Amendment], previous: Day, day: Day) -> Bool {
  proved require if day.is_repeat { previous.roster.places == day.roster.places }
  claim if result { is_quiet(council, amendments, previous, day) }

  day.is_repeat
    and time.days_between(previous.date, day.date) == 1
    and amendments.all(each => each.from != day.date)
    and council.waivers.all(waiver => waiver.covers(previous.date) == waiver.covers(day.date))
}

// The yearly amount that the member declines on each of these days. `amendments` are those at stake
// in the record that gave the days.
pub fn declined_parts(
  council: Council,
  amendments: [Amendment],
  days: [Day],
  member: Str,
) -> List<Amount> {
  proved require are_marked(days)
  claim result.size == days.size and are_declined(council, amendments, days, member, result)

  if council.waivers.all(waiver => waiver.declines is none or waiver.member != member) {
    prove every day in days {
      kept_on(council, amendments, day, member) == day.allowance(member)
    } by {
      nothing_is_declined(council.waivers, amendments, member, day.date)
    }

    return List.filled(days.size, 0)
  }

  var parts = List<Amount>()
  for at, day in days {
    invariant parts.size == at and are_declined(council, amendments, days, member, parts)

    parts.push(
      if at > 0 and declines_the_same(council, amendments, days[at - 1], day) {
        proof quiet_day_keeps_part(council, amendments, days[at - 1], day, member)
        parts[at - 1]
      } else {
        declined_part(council, amendments, day, member)
      }
    )
  }

  parts
}
