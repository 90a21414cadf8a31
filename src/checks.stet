// Refuses entries that are misspelled or that contradict each other, since any answer worked out
// from them would pay the wrong people.
import unicode
import ./corrections
import ./council { Appointment, Council, Scheme }
import ./problems { Kind, Problem }

// Names that differ only in case or outer spaces are one name, or a member could draw under both.
fn check_distinct(kind: Kind, names: [Text]) {
  var seen = Set<Text>()
  for name in names {
    if not seen.add(unicode.name_key(name)) { fail Problem.listed_twice(kind, name) }
  }
}

fn check_listed(kind: Kind, names: [Text], name: Str) {
  if not names.has(name) { fail Problem.unknown(kind, name) }
}

fn check_scheme(scheme: Scheme) {
  post_names = scheme.posts.map(post => post.name)
  check_distinct(:post, post_names)
  check_distinct(:group, scheme.groups)
  for post in scheme.posts {
    if post.deputy is some(deputy) {
      check_listed(:post, post_names, deputy)
      if deputy == post.name { fail Problem.own_deputy(post.name) }
    }

    if post.reserved_for is some(rule) { check_listed(:group, scheme.groups, rule.group) }
  }
}

fn check_appointment(council: Council, appointment: Appointment) {
  check_listed(:member, council.members, appointment.member)
  match appointment.role {
    :post(name) => if not council.scheme.posts.any(post => post.name == name) {
      fail Problem.unknown(:post, name)
    }
    :group(name) => check_listed(:group, council.scheme.groups, name)
  }
}

// A post has one holder at a time, and a member has one group.
fn check_no_clashes(appointments: [Appointment]) {
  for at, second in appointments {
    for first in appointments[..at] {
      day = max(first.from, second.from)
      if not (first.covers(day) and second.covers(day)) { continue }
      match (first.role, second.role) {
        (:post(one), :post(other)) if one == other => {
          fail Problem.two_holders(first.id, second.id, day)
        }
        (:group(_), :group(_)) if first.member == second.member => {
          fail Problem.two_groups(first.id, second.id, day)
        }
        else => {}
      }
    }
  }
}

pub fn check_entries(council: Council) {
  claim if succeeds { corrections.corrected(council) succeeds }

  check_scheme(council.scheme)
  check_distinct(:member, council.members)
  check_distinct(:appointment, council.appointments.map(appointment => appointment.id))
  for appointment in council.appointments { check_appointment(council, appointment) }
  for correction in council.corrections {
    if correction is :add(added) { check_appointment(council, added) }
  }

  for waiver in council.waivers { check_listed(:member, council.members, waiver.member) }

  // Earlier versions of the record may clash, since that's what some corrections are there to mend.
  check_no_clashes(corrections.corrected(council))
}
