// What the clerk enters. Every `from` and `to` includes that day, and no `to` means "until further
// notice".
import time { Date }
import ./money { Amount }

pub data Council {
  scheme: Scheme,
  period: Period,
  members: List<Text>,
  appointments: List<Appointment>,
}

pub data Scheme {
  cap: Size,          // how many posts may be paid on one day
  posts: List<Post>,  // in the order in which they take the capped places
}

// A post has one holder at a time.
pub data Post {
  name: Text,
  allowance: Amount,  // for a whole year
}

// The days to work out.
pub data Period { from: Date, to: Date } where from <= to, "the period ends before it begins"

pub data Appointment { id: Text, member: Text, role: Role, from: Date, to: Date? = none }

pub type Role = post(Text)

pub fn is_within(day: Date, from: Date, to: Date?) -> Bool { from <= day and day <= (to else day) }

pub fn Appointment.covers(self, day: Date) -> Bool { is_within(day, @from, @to) }

pub fn Appointment.is_to_post(self, post: Str) -> Bool { @role is :post(name) and name == post }
