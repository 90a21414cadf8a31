// What a walk knows at each stage, and why a member with no post is due nothing.
part of walks

spec fn is_walk(council: Council, since: Int, member: Str, month: YearMonth, walk: Walk) -> Bool {
  walk.since == since
    and 0 <= since <= council.corrections.size
    and 0 <= walk.done <= step_count(council, since)
    and walk.stage.pending == pending_after(council, since, walk.done)
    and walk.own_posts.member == member
    and walk.own_posts.month == month
    and has_own_posts(walk.own_posts.ids, caught_up(council, since, walk.done), member, month)
}

// Whether these ids include that of each of the member's posts in the month.
spec fn has_own_posts(ids: [Str], record: [Entry], member: Str, month: YearMonth) -> Bool {
  every entry in record {
    if gives_post(entry, member, month) { ids.has(entry.id()) }
  }
}

proof fn no_post_no_due(council: Council, record: [Entry], member: Str, month: YearMonth) {
  require every entry in record { not gives_post(entry, member, month) }
  claim due_by(council, record, member, month) == 0

  prove every date in council.period.days_of(month) {
    kept_by(council, record, member, date) == 0
  } by {
    prove month.first_day() <= date <= month.last_day()
    prove every place in places_on(council, record, epoch_day(date)) {
      place.holding.member != member
    } by {
      holdings.place_is_from_record(council, record, epoch_day(date), place)
    }
  }
}
