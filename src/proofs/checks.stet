// Why it's enough to count what a member declines on the days when their waivers begin.
part of checks

proof fn first_days_are_enough(waivers: [Waiver]) {
  require every waiver in waivers { declined_count(waivers, waiver.member, waiver.from) <= 10 }
  claim declines_few(waivers)

  prove every member: Text {
    every date: Date { declined_count(waivers, member, date) <= 10 }
  } by {
    latest_first_day_is_enough(waivers, member, date)
  }
}

// Of the member's waivers that cover the day.
spec fn last_to_begin(waivers: [Waiver], member: Text, date: Date) -> Waiver? {
  claim if result is some(found) {
    waivers.has(found) and found.member == member and found.covers(date)
  }

  claim every each in waivers {
    if each.member == member and each.covers(date) {
      result is some(found) and each.from <= found.from
    }
  }

  last = waivers.last() else return none
  earlier = last_to_begin(waivers[..waivers.size - 1], member, date)
  is_later =
    last.member == member and last.covers(date) and (earlier?.from else last.from) <= last.from
  if is_later { last } else { earlier }
}

proof fn latest_first_day_is_enough(waivers: [Waiver], member: Text, date: Date) {
  require every waiver in waivers { declined_count(waivers, waiver.member, waiver.from) <= 10 }
  claim declined_count(waivers, member, date) <= 10

  if last_to_begin(waivers, member, date) is some(latest) {
    prove every each in waivers {
      if each.member == member and each.covers(date) { each.covers(latest.from) }
    }

    pigeonhole(
      without_repeats(declined_ids(waivers, member, date)),
      id => id,
      without_repeats(declined_ids(waivers, member, latest.from)),
    )
  }
}
