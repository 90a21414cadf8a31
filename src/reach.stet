// Works out which days a change to one entry can make a difference to. Most changes are to a few of
// a term's months, so this spares working out the others again.
part proofs/reach

import time { Date, YearMonth, epoch_day }
import ./amendments { begun_by, is_among }
import ./council { Council, Post, Scheme, is_in_period }
import ./declines { declined_ids, kept_by, least_by }
import ./holdings { are_alike_on, holdings_of, scheme_for }
import ./pay { due_by }
import ./records {
  Entry, amendments_in, appointment_in, appointments_in, entries_before, entry_for, has_unique_ids,
  keeps_posts, leaving_out, with_entry,
}
import ./vacancies { keeps_vacancies }

// A run of days, by their numbers. It has none if `first` is after `last`.
pub data Reach { first: Int, last: Int }

// This is further from 1970 than any date.
const far = 10_000_000

pub fn Reach.meets(self, month: YearMonth) -> Bool {
  @first <= month.last_day().day_number() and month.first_day().day_number() <= @last
}

// The days on which the entry is in force.
pub fn days_of(entry: Entry?) -> Reach {
  match entry {
    some(:appointment(held)) => {
      Reach { first: held.from.day_number(), last: held.to?.day_number() else far }
    }
    some(:amendment(amendment)) => Reach { first: amendment.from.day_number(), last: far }
    none => Reach { first: far, last: -far }
  }
}

// The days on which the two don't give the same member the same role, or either amends the scheme.
fn changed_days(was: Entry?, now: Entry?) -> Reach {
  before = days_of(was)
  after = days_of(now)
  var days = Reach { first: min(before.first, after.first), last: max(before.last, after.last) }
  if was is some(:appointment(one))
      and now is some(:appointment(other))
      and one.member == other.member
      and one.role == other.role {
    if before.first == after.first { days.first = min(before.last, after.last) + 1 }
    if before.last == after.last { days.last = max(before.first, after.first) - 1 }
  }

  days
}

fn has_deputy(scheme: Scheme, entry: Entry?) -> Bool {
  entry is some(:appointment(held))
    and scheme.posts.any(post => post.deputy is not none and held.is_to_post(post.name))
}

// The days of the period outside which nobody's post or allowance changes, if an entry goes from
// `was` to `now`.
pub fn of_change(council: Council, was: Entry?, now: Entry?) -> Reach {
  days = changed_days(was, now)
  if not (has_deputy(council.scheme, was) or has_deputy(council.scheme, now)) { return days }

  // A vacancy nearby may become long or short. So may one at either end of the period, since a
  // holder who is recorded beyond it shows how long that lasted.
  nearby = council.scheme.long_vacancy_days
  Reach {
    first: min(days.first, council.period.to.day_number() + 1) - nearby,
    last: max(days.last, council.period.from.day_number() - 1) + nearby,
  }
}

// A change to one entry makes no difference to anyone's due for a month that it doesn't reach.
pub proof fn other_months_stay(
  council: Council,
  record: [Entry],
  id: Text,
  now: Entry?,
  member: Str,
  month: YearMonth,
) {
  spec after = with_entry(record, id, now)

  require has_unique_ids(record), if now is some(entry) { entry.id() == id }
  require keeps_posts(council, record)
  require not of_change(council, entry_for(record, id), now).meets(month)

  claim due_by(council, after, member, month) == due_by(council, record, member, month)

  prove every date in council.period.days_of(month) {
    kept_by(council, after, member, date) == kept_by(council, record, member, date)
  } by {
    prove month.first_day() <= date <= month.last_day()
    other_days_stay(council, record, id, now, date)
    alike_keeps_least(
      council,
      record,
      after,
      declined_ids(council.waivers, member, date),
      member,
      date,
    )
  }
}
