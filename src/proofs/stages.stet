// Why one stage's dues can stand for another's: the same stage of another route, or the next if its
// step doesn't reach the month.
part of counting

// Whether no correction after the first `count`, up to `later`, is to an entry that's pending.
spec fn is_untouched(council: Council, count: Int, later: Int, pending: [Int]) -> Bool {
  count <= later <= council.corrections.size and every i in count..later {
    every number in pending { id_at(council, number) != id_at(council, i + 1) }
  }
}

// Whether a stage of the route from the version `count` can be named by the version `since`.
spec fn names_stage(council: Council, count: Int, since: Int, pending: [Int]) -> Bool {
  opaque

  (0 <= since <= count
      and every number in since + 1..=count { not is_corrected_again(council, number) })
    or (is_untouched(council, count, since, pending)
      and not has_shared_post(put_right(council, count, pending)))
}

proof fn like_has_same_shared_posts(record: [Entry], other: [Entry]) {
  require is_like(record, other)
  claim has_shared_post(record) == has_shared_post(other)

  like_has_the_same(record, other)
}

// A change can only make a post shared through the entry that it's to.
proof fn only_change_shares_post(record: [Entry], id: Text, entry: Entry?) {
  spec after = with_entry(record, id, entry)

  require has_unique_ids(record),
    not has_shared_post(record),
    if entry is some(now) { now.id() == id }

  claim has_shared_post(after) == (entry is some(own) and has_rival(after, own))
  claim if entry is some(own) and has_rival(after, own) { has_rival(record, own) }
}

proof fn only_correction_shares_post(council: Council, count: Int) {
  spec record = record_after(council, count)

  require has_unique_ids(first_record(council)), 0 < count <= council.corrections.size
  require not has_shared_post(record_after(council, count - 1))

  claim has_shared_post(record)
    == (entry_for(record, id_at(council, count)) is some(own) and has_rival(record, own))

  id = id_at(council, count)
  corrections.ids_stay_unique(council, count - 1)
  corrections.correction_changes_one(
    record_after(council, count - 1),
    council.corrections[count - 1],
  )
  only_change_shares_post(record_after(council, count - 1), id, entry_for(record, id))
}

proof fn order_keeps_due(
  council: Council,
  other: [Entry],
  record: [Entry],
  member: Str,
  month: YearMonth,
) {
  require not has_shared_post(record), has_unique_ids(other), has_unique_ids(record)
  require every each: Entry { other.has(each) == record.has(each) }
  claim due_by(council, other, member, month) == due_by(council, record, member, month)

  prove every date in council.period.days_of(month) {
    kept_by(council, other, member, date) == kept_by(council, record, member, date)
  } by {
    declines.order_keeps_declines(council, other, record, member, date)
  }
}

pub proof fn last_stage_pays_as_final(council: Council, since: Int, member: Str, month: YearMonth) {
  require has_unique_ids(first_record(council)),
    has_no_clashes(appointments_in(final_record(council)))
  require 0 <= since <= council.corrections.size

  spec record = caught_up(council, since, step_count(council, since))
  claim due_by(council, record, member, month)
    == due_by(council, final_record(council), member, month)

  route_ends_at_final(council, since)
  corrections.ids_stay_unique(council, council.corrections.size)
  order_keeps_due(council, record, final_record(council), member, month)
}

// At a stage, an entry stands as it finally does unless it's pending.
proof fn entry_at_stage(council: Council, since: Int, pending: [Int], id: Text) {
  require has_unique_ids(first_record(council)), 0 <= since <= council.corrections.size
  require are_left(council, since, pending)

  claim has_unique_ids(put_right(council, since, pending))
  claim entry_for(put_right(council, since, pending), id)
    == if any number in pending { id_at(council, number) == id } {
      entry_for(record_after(council, since), id)
    } else {
      entry_for(final_record(council), id)
    }

  entry_put_right(council, since, pending, council.corrections.size, id)
  if is_settled(council, id, since) {
    corrections.settled_is_final(council, id, since)
  } else {
    last = last_number(council, id, council.corrections.size)
    prove since < last and id_at(council, last) == id and not is_corrected_again(council, last)
  }
}

// The number of the last of the first `count` corrections that's to this id, or 0.
spec fn last_number(council: Council, id: Text, count: Int) -> Int {
  claim result == 0 or (0 < result <= count and id_at(council, result) == id)
  claim every i in result..count { id_at(council, i + 1) != id }
  decreases max(count, 0)

  if count <= 0 { return 0 }
  if id_at(council, count) == id { count } else { last_number(council, id, count - 1) }
}

proof fn untouched_is_like(council: Council, count: Int, later: Int, pending: [Int]) {
  require has_unique_ids(first_record(council)), 0 <= count, are_left(council, count, pending)
  require is_untouched(council, count, later, pending)
  claim is_like(put_right(council, later, pending), put_right(council, count, pending))

  entry_at_stage(council, count, pending, "")
  entry_at_stage(council, later, pending, "")
  prove every id: Text {
    entry_for(put_right(council, later, pending), id)
      == entry_for(put_right(council, count, pending), id)
  } by {
    entry_at_stage(council, count, pending, id)
    entry_at_stage(council, later, pending, id)
    if any number in pending { id_at(council, number) == id } {
      corrections.untouched_stays(council, id, count, later)
    }
  }
}

proof fn name_pays_alike(
  council: Council,
  count: Int,
  since: Int,
  pending: [Int],
  member: Str,
  month: YearMonth,
) {
  spec named = put_right(council, since, pending)
  spec record = put_right(council, count, pending)

  require has_unique_ids(first_record(council)), 0 <= count <= council.corrections.size
  require are_left(council, count, pending), names_stage(council, count, since, pending)

  claim due_by(council, named, member, month) == due_by(council, record, member, month)

  if is_untouched(council, count, since, pending) and not has_shared_post(record) {
    untouched_is_like(council, count, since, pending)
    like_has_the_same(named, record)
    order_keeps_due(council, named, record, member, month)
  } else {
    stages_are_shared(council, since, count, pending, council.corrections.size)
  }
}

// A step changes its own entry in place, and leaves the others in their order. An entry that it
// adds may go anywhere.
proof fn step_keeps_order(council: Council, since: Int, pending: [Int], position: Int, count: Int) {
  require has_unique_ids(first_record(council)), 0 <= since <= count <= council.corrections.size
  require are_left(council, since, pending), 0 <= position < pending.size

  spec id = id_at(council, pending[position])
  spec before = put_right_to(council, since, pending, count)
  spec after = put_right_to(council, since, pending.without(position), count)
  claim if count < pending[position] {
    after == before
  } else if entry_for(record_after(council, since), id) is none {
    before == with_entry(after, id, none)
  } else {
    after == with_entry(before, id, entry_for(final_record(council), id))
  }

  decreases count

  if count > since {
    step_keeps_order(council, since, pending, position, count - 1)
    entry_put_right(council, since, pending, count - 1, id)
    entry_put_right(council, since, pending.without(position), count - 1, id)
    prove not is_counted(council, since, pending, count - 1, id)
    prove pending.without(position).has(count)
      == (pending.has(count) and count != pending[position])
    other_id = id_at(council, count)
    other = entry_for(final_record(council), other_id)
    if count > pending[position] {
      if entry_for(record_after(council, since), id) is none {
        records.changes_commute(
          put_right_to(council, since, pending.without(position), count - 1),
          id,
          none,
          other_id,
          other,
        )
      } else {
        records.changes_commute(
          put_right_to(council, since, pending, count - 1),
          id,
          entry_for(final_record(council), id),
          other_id,
          other,
        )
      }
    }
  }
}

proof fn unreached_step_pays_alike(
  council: Council,
  since: Int,
  pending: [Int],
  position: Int,
  member: Str,
  month: YearMonth,
) {
  require has_unique_ids(first_record(council)), has_full_orders(council)
  require 0 <= since <= council.corrections.size,
    are_left(council, since, pending),
    0 <= position < pending.size

  spec id = id_at(council, pending[position])
  spec was = entry_for(record_after(council, since), id)
  spec now = entry_for(final_record(council), id)
  spec before = put_right(council, since, pending)
  spec after = put_right(council, since, pending.without(position))

  require not reach.of_change(council, was, now).meets(month)

  claim due_by(council, before, member, month) == due_by(council, after, member, month)

  last = council.corrections.size
  step_keeps_order(council, since, pending, position, last)
  if was is none {
    entry_put_right(council, since, pending.without(position), last, id)
    stage_keeps_posts(council, since, pending.without(position), last)
    reach.other_months_stay(council, after, id, none, member, month)
  } else {
    entry_at_stage(council, since, pending, id)
    reach.other_months_stay(council, before, id, now, member, month)
  }
}

// A route's first stage is due what its version is, and so is the next version if its correction
// doesn't reach the month.
pub proof fn version_pays(council: Council, plan: Plan, count: Int, member: Str, month: YearMonth) {
  require is_plan(council, plan), 0 <= count <= council.corrections.size

  spec route = plan.routes[count]
  spec due = due_by(council, record_after(council, count), member, month)
  claim due_by(council, put_right(council, route.first.since, route.first.pending), member, month)
    == due
  claim if count < council.corrections.size and not route.reach.meets(month) {
    due_by(council, record_after(council, count + 1), member, month) == due
  }

  route_starts_at_version(council, count)
  one_fewer_is_pending(council, count, 0)
  stages_are_shared(
    council, route.first.since, count, route.first.pending, council.corrections.size,
  )
  if count < council.corrections.size and not route.reach.meets(month) {
    id = id_at(council, count + 1)
    corrections.ids_stay_unique(council, count)
    corrections.version_keeps_posts(council, count)
    corrections.correction_changes_one(record_after(council, count), council.corrections[count])
    reach.other_months_stay(
      council,
      record_after(council, count),
      id,
      entry_for(record_after(council, count + 1), id),
      member,
      month,
    )
  }
}

// The same for the stage before each step.
pub proof fn step_pays(
  council: Council,
  plan: Plan,
  since: Int,
  done: Int,
  member: Str,
  month: YearMonth,
) {
  require is_plan(council, plan),
    0 <= since <= council.corrections.size,
    0 <= done < step_count(council, since)

  spec step = plan.routes[since].steps[done]
  spec pending = pending_after(council, since, done)
  spec due = due_by(council, caught_up(council, since, done), member, month)
  claim due_by(council, put_right(council, step.since, pending), member, month) == due
  claim if not step.reach.meets(month) {
    due_by(council, caught_up(council, since, done + 1), member, month) == due
  }

  one_fewer_is_pending(council, since, done)
  prove is_step(council, since, done, step)
  name_pays_alike(council, since, step.since, pending, member, month)
  if not step.reach.meets(month) {
    unreached_step_pays_alike(council, since, pending, step.position, member, month)
  }
}

// How to get from the stage after a step to the one before it.
pub proof fn step_is_undone(council: Council, plan: Plan, since: Int, done: Int) {
  require is_plan(council, plan),
    0 <= since <= council.corrections.size,
    0 <= done < step_count(council, since)

  spec step = plan.routes[since].steps[done]
  spec fewer = pending_after(council, since, done + 1)
  claim 0 <= step.position <= fewer.size and 0 < step.number <= council.corrections.size
  claim pending_after(council, since, done)
    == fewer[..step.position] + [step.number] + fewer[step.position..]
  claim every each in caught_up(council, since, done) {
    if each.id() == corrections.id_of(council.corrections[step.number - 1]) {
      step.was == each
    } else {
      caught_up(council, since, done + 1).has(each)
    }
  }

  pending = pending_after(council, since, done)
  one_fewer_is_pending(council, since, done)
  prove is_step(council, since, done, step)
  prove fewer == pending.without(step.position) and pending[step.position] == step.number
  prove every each in caught_up(council, since, done) {
    if each.id() == id_at(council, step.number) {
      step.was == each
    } else {
      caught_up(council, since, done + 1).has(each)
    }
  } by {
    entry_at_stage(council, since, pending, each.id())
    entry_at_stage(council, since, fewer, each.id())
  }
}

pub proof fn nothing_is_left(council: Council, since: Int) {
  require 0 <= since <= council.corrections.size
  claim pending_after(council, since, step_count(council, since)).is_empty()

  one_fewer_is_pending(council, since, step_count(council, since))
}
