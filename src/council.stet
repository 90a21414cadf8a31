// What the clerk enters. Every `from` and `to` includes that day, and no `to` means "until further
// notice".
import json { Json }
import time { Date, YearMonth, epoch_day }
import ./money { Amount, Money }

pub data Council {
  scheme: Scheme,
  period: Period,
  members: List<Text>,
  appointments: List<Appointment>,     // as they were first recorded
  amendments: List<Amendment> = [],    // those that were recorded in time
  corrections: List<Correction> = [],  // in the order in which they came to light
  waivers: List<Waiver> = [],
  payments: List<Payment> = [],
}

pub Council is Json

// Refuses a field that it doesn't know, since skipping a misspelled "waivers" would pay them out.
pub fn from_json(text: [u8]) -> Council { json.decode_strict<Council>(text) }

pub data Scheme {
  cap: Size,                // how many posts may be paid on one day
  posts: List<Post>,        // in the order in which they take the capped places
  long_vacancy_days: Size,  // a vacancy of at least this many days is long
  groups: List<Text> = [],  // the party groups
}

// A post has one holder at a time.
pub data Post {
  name: Text,
  allowance: Amount,     // for a whole year
  deputy: Text? = none,  // the post whose holder covers a long vacancy in this one
  reserved_for: GroupRule? = none,
}

// A post is only payable while its holder is in this party group, and the group is large enough.
pub data GroupRule { group: Text, min_size: Size = 1 }

// A change to the scheme, which lasts from this day on. What it leaves out stays as it was.
pub data Amendment {
  id: Text,
  from: Date,
  uplift: Uplift? = none,
  allowances: Allowances? = none,  // These override the uplift.
  cap: Size? = none,
  order: List<Text>? = none,  // every post's name, once
}
  where uplift is not none or allowances is not none or cap is not none or order is not none,
    "the amendment gives no uplift, allowances, cap or order"

// The percentage by which every post's allowance changes.
pub type Uplift = Decimal(2) where -100 <= it <= 100

// Posts' names, with their new yearly amounts. It's a list because a proof can't swap one Map for
// an equal one, but in JSON it's an object.
pub data Allowances { by_post: List<(Text, Amount)> }

pub Allowances is StandIn {
  fn stand_in(self) -> Map<Text, Amount> { Map.of_pairs(@by_post) }

  fn from_stand_in(take amounts: Map<Text, Amount>) -> Allowances? {
    Allowances { by_post: amounts.map((post, amount) => (post, amount)) }
  }
}

// The days to work out.
pub data Period {
  from: Date,
  to: Date,
  // A vacancy that's still open is known to have lasted to this day, if that's after `to`.
  known_until: Date? = none,
} where from <= to, "the period ends before it begins"

pub fn Period.months(self) -> List<YearMonth> {
  claim every month: YearMonth {
    result.has(month) == (@from.year_month() <= month <= @to.year_month())
  }

  claim every j in 0..result.size {
    every i in 0..j { result[i] < result[j] }
  }

  months = @from.year_month().through(@to.year_month())
  spec first = month_number(@from.year_month())
  prove months.size == month_number(@to.year_month()) - first + 1
  prove every i, month in months { month_number(month) == first + i }
  prove every month: YearMonth {
    if @from.year_month() <= month <= @to.year_month() { months.has(month) }
  } by {
    prove months[month_number(month) - first] == month
  }

  months
}

spec fn month_number(month: YearMonth) -> Int { 12 * month.year + month.month }

// The days of this month that fall in the period.
pub fn Period.days_of(self, month: YearMonth) -> List<Date> {
  claim every date: Date {
    result.has(date) == (@from <= date <= @to and date.year_month() == month)
  }

  claim every i, date in result { epoch_day(date) == epoch_day(result[0]) + i }

  max(@from, month.first_day()).through(min(@to, month.last_day()))
}

pub spec fn is_in_period(period: Period, date: Date) -> Bool {
  epoch_day(period.from) <= epoch_day(date) <= epoch_day(period.to)
}

pub fn Period.last_known_day(self) -> Date {
  if @known_until is some(day) and day > @to { day } else { @to }
}

// A member's time in a post, or in a party group. The same corrections apply to both.
pub data Appointment { id: Text, member: Text, role: Role, from: Date, to: Date? = none }
  where from <= (to else from), "the appointment ends before it begins"

pub type Role = post(Text) | group(Text)

pub type Correction = add(Appointment) | amend(Amendment) | redate(NewDates) | cancel(Cancellation)

pub Correction is Json { tag = :member("change") }

// A date that's none stays as it was, and a `to` of `some(none)` takes the end away. An
// amendment has no `to`.
pub data NewDates { id: Text, from: Date? = none, to: Date?? = none }
  where from is not none or to is not none, "the correction gives no date"

// The appointment or the amendment never took effect.
pub data Cancellation { id: Text }

// A member's formal notice that they give up their allowance, whichever post it's for. It's
// for all of it unless it has `yearly` or `declines`.
pub data Waiver {
  member: Text,
  from: Date,
  to: Date? = none,
  yearly: Amount? = none,  // how much a year they give up
  declines: Text? = none,  // the id of an amendment whose rise they give up
}
  where from <= (to else from), "the waiver ends before it begins",
    yearly is none or declines is none, "the waiver has both yearly and declines"

pub fn Waiver.covers(self, day: Date) -> Bool { is_within(day, @from, @to) }

// `month` is the one that the money was for, whenever it changed hands. A recovery is negative.
pub data Payment { member: Text, month: YearMonth, amount: Money }

pub fn is_within(day: Date, from: Date, to: Date?) -> Bool { from <= day and day <= (to else day) }

pub fn Appointment.covers(self, day: Date) -> Bool { is_within(day, @from, @to) }

// Whether the appointment includes the day with this number.
pub spec fn is_in_force(appointment: Appointment, day: Int) -> Bool {
  has_ended = appointment.to is some(to) and epoch_day(to) < day
  epoch_day(appointment.from) <= day and not has_ended
}

pub spec fn holds(appointment: Appointment, post: Str, day: Int) -> Bool {
  appointment.role is :post(name) and name == post and is_in_force(appointment, day)
}

pub fn Appointment.is_to_post(self, post: Str) -> Bool { @role is :post(name) and name == post }

pub fn Appointment.is_to_group(self, group: Str) -> Bool { @role is :group(name) and name == group }
