// Gives each of a run of days its roster, and reuses the day before's where nothing has changed.
part proofs/days

import time { Date, epoch_day }
import ./amendments { is_unamended_after, quiet_day_keeps_scheme, scheme_on }
import ./council { Amendment, Appointment, Council, Period, Post, is_in_force, is_in_period }
import ./holdings {
  holders_of, holdings_of, members_of, places_on, roster_on, same_holdings_same_places, scheme_for,
}
import ./money { Amount }
import ./places { Roster }
import ./records { Entry, amendments_in, appointments_in }
import ./vacancies { is_long_vacant, long_vacancy_spreads }

pub data Day {
  date: Date,
  roster: Frozen<Roster>,
  is_repeat: Bool = false,  // It's known to have the roster of the day before it in its list.
}

pub spec fn are_marked(days: [Day]) -> Bool {
  every i in 1..days.size {
    if days[i].is_repeat { days[i].roster.places == days[i - 1].roster.places }
  }
}

// The yearly allowance of the one post that this member is paid for on the day.
pub fn Day.allowance(self, member: Str) -> Amount { @roster.paid_post(member)?.allowance else 0 }

// Whether these are the rosters that the rules give for these dates, by this record.
pub spec fn are_days_by(council: Council, record: [Entry], dates: [Date], days: [Day]) -> Bool {
  days.size == dates.size and every i, day in days {
    day.date == dates[i] and day.roster.places == places_on(council, record, epoch_day(dates[i]))
  }
}

// The roster for each of these dates.
pub fn days_by(council: Council, take record: List<Entry>, dates: [Date]) -> List<Day> {
  claim result.size == dates.size and are_marked(result)
  claim every i, day in result {
    day.date == dates[i]
      and day.roster.cap == scheme_for(council, old record, epoch_day(day.date)).cap
  }

  claim if every date in dates { is_in_period(council.period, date) } {
    are_days_by(council, old record, dates, result)
  }

  spec whole = record
  amendments = records.amendments_of(council, record)
  appointments = records.appointments_of(record)
  var days = List<Day>()
  for at, date in dates {
    // The day before's roster is right, which is what lets it be reused.
    invariant if every each in dates { is_in_period(council.period, each) } {
      are_days_by(council, whole, dates[..at], days)
    }

    // A vacancy is long or short as a whole, so only a start, an end or an amendment can change
    // the roster.
    day = if days.last() is some(previous)
        and has_same_roster(appointments, amendments, previous.date, date) {
      proof quiet_day_keeps_places(council, whole, epoch_day(previous.date))
      Day { date, roster: previous.roster, is_repeat: true }
    } else {
      scheme = scheme_on(council.scheme, amendments, date)
      Day { date, roster: Frozen.of(roster_on(council, appointments, scheme, date)) }
    }

    days.push(day)
  }

  days
}

// Whether `date` is the day after `previous`, with the same appointments and amendments in force.
fn has_same_roster(
  appointments: [Appointment],
  amendments: [Amendment],
  previous: Date,
  date: Date,
) -> Bool {
  claim if result {
    epoch_day(date) == epoch_day(previous) + 1
      and is_quiet_after(appointments, epoch_day(previous))
      and is_unamended_after(amendments, epoch_day(previous))
  }

  time.days_between(previous, date) == 1
    and appointments.all(each => each.from != date and each.to != previous)
    and amendments.all(each => each.from != date)
}
