// A small council for the tests to vary.
import time { Date, YearMonth }
import ./council {
  Allowances, Amendment, Appointment, Cancellation, Correction, Council, NewDates, Payment, Period,
  Post, Scheme, Uplift, Waiver,
}
import ./money { Amount, Money }

pub fn date(text: Str) -> Date { Date.parse(text) else panic("a test's date is valid") }

pub fn month(text: Str) -> YearMonth { date("{text}-01").year_month() }

// An empty `to` leaves the appointment open.
pub fn appointed(id: Str, member: Str, post: Str, from: Str, to: Str = "") -> Appointment {
  Appointment { id, member, role: :post(post), from: date(from), to: end_date(to) }
}

pub fn joined(id: Str, member: Str, group: Str, from: Str, to: Str = "") -> Appointment {
  Appointment { id, member, role: :group(group), from: date(from), to: end_date(to) }
}

pub fn award(id: Str, from: Str, uplift: Uplift) -> Amendment {
  Amendment { id, from: date(from), uplift }
}

pub fn set_to(id: Str, from: Str, post: Str, amount: Amount) -> Amendment {
  Amendment { id, from: date(from), allowances: Allowances { by_post: [(post, amount)] } }
}

pub fn started(id: Str, day: Str) -> Correction { :redate(NewDates { id, from: date(day) }) }

pub fn ended(id: Str, day: Str) -> Correction { :redate(NewDates { id, to: some(date(day)) }) }

pub fn canceled(id: Str) -> Correction { :cancel(Cancellation { id }) }

pub fn waiver(member: Str, from: Str, to: Str = "", yearly: Amount? = none) -> Waiver {
  Waiver { member, from: date(from), to: end_date(to), yearly }
}

pub fn declining(member: Str, id: Str, from: Str = "2026-04-01", to: Str = "") -> Waiver {
  Waiver { ..waiver(member, from, to), declines: id }
}

pub fn payment(member: Str, for_month: Str, amount: Money) -> Payment {
  Payment { member, month: month(for_month), amount }
}

pub fn end_date(text: Str) -> Date? {
  if text.is_empty() { none } else { date(text) }
}

// Three of its four posts can be paid, at 2,000, 1,000, 500 and 300 a month.
pub fn small_council(take appointments: List<Appointment>) -> Council {
  Council {
    scheme: Scheme {
      cap: 3,
      long_vacancy_days: 28,
      groups: ["Red", "Blue"],
      posts: [
        Post { name: "Leader", allowance: 24_000, deputy: "Deputy" },
        Post { name: "Deputy", allowance: 12_000 },
        Post { name: "Planning", allowance: 6_000 },
        Post { name: "Audit", allowance: 3_600 },
      ],
    },
    period: Period { from: date("2026-04-01"), to: date("2026-06-30") },
    members: ["Ann", "Bo", "Cy", "Di", "Ed"],
    appointments,
  }
}

// Ann, Bo, Cy and Di hold the four posts, in that order, from before the period.
pub fn full_council() -> Council {
  small_council([
    appointed("A", "Ann", "Leader", "2025-05-20"),
    appointed("B", "Bo", "Deputy", "2025-05-20"),
    appointed("C", "Cy", "Planning", "2025-05-20"),
    appointed("D", "Di", "Audit", "2025-05-20"),
  ])
}
