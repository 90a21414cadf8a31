// Why a day's roster and the amendments are enough to tell what a member declines.
part of declines

pub spec fn are_at_stake(council: Council, record: [Entry], amendments: [Amendment]) -> Bool {
  amendments == amendments_in(council, record)
    or every waiver in council.waivers { waiver.declines is none }
}

spec fn accepted_on(
  waivers: [Waiver],
  amendments: [Amendment],
  member: Str,
  date: Date,
) -> [Amendment] {
  all_but(amendments, declined_ids(waivers, member, date))
}

// The same as `kept_by`, from the day's roster.
pub spec fn kept_on(council: Council, amendments: [Amendment], day: Day, member: Str) -> Amount {
  claim result <= day.allowance(member)

  accepted = accepted_on(council.waivers, amendments, member, day.date)
  if accepted.size == amendments.size { return day.allowance(member) }
  scheme = scheme_by(council.scheme, accepted, epoch_day(day.date))
  min(day.allowance(member), allowance_in(places_under(day.roster.places, scheme), member))
}

pub spec fn are_declined(
  council: Council,
  amendments: [Amendment],
  days: [Day],
  member: Str,
  parts: [Amount],
) -> Bool {
  parts.size <= days.size and every i, declined in parts {
    declined.units
      == days[i].allowance(member).units - kept_on(council, amendments, days[i], member).units
  }
}

proof fn nothing_is_declined(waivers: [Waiver], amendments: [Amendment], member: Str, date: Date) {
  require every waiver in waivers { waiver.declines is none or waiver.member != member }
  claim accepted_on(waivers, amendments, member, date) == amendments
}

spec fn is_quiet(council: Council, amendments: [Amendment], previous: Day, day: Day) -> Bool {
  epoch_day(day.date) == epoch_day(previous.date) + 1
    and (every each in amendments { epoch_day(each.from) != epoch_day(day.date) })
    and (every waiver in council.waivers {
      waiver.covers(previous.date) == waiver.covers(day.date)
    })
    and previous.roster.places == day.roster.places
}

proof fn quiet_day_keeps_part(
  council: Council,
  amendments: [Amendment],
  previous: Day,
  day: Day,
  member: Str,
) {
  require is_quiet(council, amendments, previous, day)
  claim previous.allowance(member) == day.allowance(member)
  claim kept_on(council, amendments, previous, member) == kept_on(council, amendments, day, member)

  prove declined_ids(council.waivers, member, previous.date)
    == declined_ids(council.waivers, member, day.date)

  accepted = accepted_on(council.waivers, amendments, member, day.date)
  quiet_day_keeps_scheme(council.scheme, accepted, epoch_day(previous.date))
}

// Given the right roster, `kept_on` gives what the rules do.
pub proof fn kept_follows_record(
  council: Council,
  record: [Entry],
  amendments: [Amendment],
  day: Day,
  member: Str,
) {
  spec date = epoch_day(day.date)

  require keeps_posts(council, record), are_at_stake(council, record, amendments)
  require day.roster.places == places_on(council, record, date)

  claim day.allowance(member) == allowance_by(council, record, member, day.date)
  claim kept_on(council, amendments, day, member) == kept_by(council, record, member, day.date)

  every_one = amendments_in(council, record)
  accepted = accepted_on(council.waivers, every_one, member, day.date)
  records.leaving_out_keeps_the_rest(
    council,
    record,
    declined_ids(council.waivers, member, day.date),
  )
  if amendments != every_one {
    nothing_is_declined(council.waivers, amendments, member, day.date)
  }

  scheme_keeps_posts(council.scheme, every_one, date)
  scheme_keeps_posts(council.scheme, accepted, date)
  holdings.scheme_keeps_holders(
    council,
    appointments_in(record),
    scheme_for(council, record, date),
    scheme_by(council.scheme, accepted, date),
    date,
  )
}

// The order of the entries makes no difference, unless they clash.
pub proof fn order_keeps_declines(
  council: Council,
  other: [Entry],
  record: [Entry],
  member: Str,
  date: Date,
) {
  require has_no_clashes(appointments_in(record)), has_unique_ids(other), has_unique_ids(record)
  require every each: Entry { other.has(each) == record.has(each) }

  claim kept_by(council, other, member, date) == kept_by(council, record, member, date)

  ids = declined_ids(council.waivers, member, date)
  holdings.order_keeps_places(council, other, record, date)
  records.leaving_out_keeps_the_rest(council, record, ids)
  holdings.order_keeps_places(council, leaving_out(other, ids), leaving_out(record, ids), date)
}
