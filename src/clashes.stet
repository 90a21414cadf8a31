// Which appointments can't be in force together. A clash is a shared post, which has two holders on
// some day, or a member who is in two party groups at once.
import time { epoch_day }
import ./council { Appointment, is_in_force }
import ./problems { Problem }
import ./records { Entry }

spec fn are_exclusive(first: Appointment, second: Appointment) -> Bool {
  match (first.role, second.role) {
    (:post(one), :post(other)) => one == other
    (:group(_), :group(_)) => first.member == second.member
    else => false
  }
}

pub spec fn are_apart(first: Appointment, second: Appointment) -> Bool {
  not are_exclusive(first, second)
    or every day: Int { not (is_in_force(first, day) and is_in_force(second, day)) }
}

// No post is shared, and no member is ever in two groups.
pub spec fn has_no_clashes(record: [Appointment]) -> Bool {
  every j in 0..record.size {
    every i in 0..j { are_apart(record[i], record[j]) }
  }
}

// Whether another appointment in the record has this one's post on any of its days. An amendment
// has no post.
pub spec fn has_rival(record: [Entry], entry: Entry) -> Bool {
  entry is :appointment(own) and own.role is :post(_) and any each in record {
    each is :appointment(other) and other.id != own.id and not are_apart(other, own)
  }
}

// Whether some post has two holders on some day.
pub spec fn has_shared_post(record: [Entry]) -> Bool {
  any each in record { has_rival(record, each) }
}

// A post has one holder at a time, and a member has one group.
pub fn check_no_clashes(appointments: [Appointment]) {
  claim succeeds == has_no_clashes(appointments)

  for at, second in appointments {
    for seen, first in appointments[..at] {
      invariant every i in 0..seen { are_apart(appointments[i], second) }

      day = max(first.from, second.from)
      if not (first.covers(day) and second.covers(day)) { continue }
      prove is_in_force(first, epoch_day(day)) and is_in_force(second, epoch_day(day))
      prove are_apart(appointments[seen], appointments[at]) == not are_exclusive(first, second)
      match (first.role, second.role) {
        (:post(one), :post(other)) if one == other => {
          fail Problem.two_holders(first.id, second.id, day)
        }
        (:group(_), :group(_)) if first.member == second.member => {
          fail Problem.two_groups(first.id, second.id, day)
        }
        else => {}
      }
    }
  }
}

fn are_rivals(other: Appointment, own: Appointment) -> Bool {
  claim result == (own.role is :post(_) and other.id != own.id and not are_apart(other, own))

  if other.role != own.role or own.role is not :post(_) or other.id == own.id { return false }

  day = max(other.from, own.from)
  prove (other.covers(day) and own.covers(day))
    == (is_in_force(other, epoch_day(day)) and is_in_force(own, epoch_day(day)))
  other.covers(day) and own.covers(day)
}

pub fn shares_post(record: [Entry], entry: Entry) -> Bool {
  claim result == has_rival(record, entry)

  :appointment(own) = entry else return false
  record.any(each => each is :appointment(other) and are_rivals(other, own))
}
