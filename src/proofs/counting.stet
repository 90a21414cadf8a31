// Facts about the stages between a version of the record and the final one.
part of counting

pub spec fn are_outcomes(council: Council, outcomes: [Outcome]) -> Bool {
  outcomes.size == council.corrections.size and every i, outcome in outcomes {
    outcome.id == id_at(council, i + 1)
      and outcome.entry == entry_for(final_record(council), outcome.id)
      and outcome.is_last == not is_corrected_again(council, i + 1)
  }
}

pub spec fn is_step(council: Council, since: Int, done: Int, step: Step) -> Bool {
  pending = pending_after(council, since, done)
  step.position == next_position(council, since, pending)
    and step.number == counted_at(council, since, done)
    and step.was == entry_for(record_after(council, since), id_at(council, step.number))
    and step.is_forced == must_wait(council, since, pending, step.number)
}

spec fn are_steps(council: Council, since: Int, steps: [Step]) -> Bool {
  every i, step in steps { is_step(council, since, i, step) }
}

// Whether the route is the one that the rules give from the version `since`.
pub spec fn is_route(council: Council, since: Int, route: Route) -> Bool {
  route.record == record_after(council, since)
    and route.has_shared_post == has_shared_post(route.record)
    and route.steps.size == step_count(council, since)
    and are_steps(council, since, route.steps)
}

pub spec fn are_routes(council: Council, routes: [Route]) -> Bool {
  every since, route in routes { is_route(council, since, route) }
}

// Whether these are the numbers, in order, of last corrections that come after the first `since`.
pub spec fn are_left(council: Council, since: Int, pending: [Int]) -> Bool {
  every j, number in pending {
    since < number <= council.corrections.size
      and not is_corrected_again(council, number)
      and every i in 0..j { pending[i] < number }
  }
}

pub proof fn one_fewer_is_pending(council: Council, since: Int, steps: Int) {
  require 0 <= since <= council.corrections.size, 0 <= steps <= step_count(council, since)
  claim pending_after(council, since, steps).size == step_count(council, since) - steps
  claim are_left(council, since, pending_after(council, since, steps))
  decreases steps

  if steps > 0 { one_fewer_is_pending(council, since, steps - 1) }
}

// Whether the entry's last correction is in `since + 1..=count`, and isn't pending.
spec fn is_counted(council: Council, since: Int, pending: [Int], count: Int, id: Str) -> Bool {
  any number in since + 1..=count {
    id_at(council, number) == id
      and not is_corrected_again(council, number)
      and not pending.has(number)
  }
}

pub proof fn entry_put_right(council: Council, since: Int, pending: [Int], count: Int, id: Text) {
  require has_unique_ids(first_record(council)), 0 <= since <= count <= council.corrections.size

  spec record = put_right_to(council, since, pending, count)
  claim has_unique_ids(record)
  claim entry_for(record, id)
    == if is_counted(council, since, pending, count, id) {
      entry_for(final_record(council), id)
    } else {
      entry_for(record_after(council, since), id)
    }

  claim if pending.is_empty() and is_settled(council, id, count) {
    entry_for(record, id) == entry_for(final_record(council), id)
  }

  decreases count

  if count == since {
    corrections.ids_stay_unique(council, since)
    if is_settled(council, id, count) { corrections.settled_is_final(council, id, count) }
  } else {
    entry_put_right(council, since, pending, count - 1, id)
    last = id_at(council, count)
    records.with_entry_changes_one(
      put_right_to(council, since, pending, count - 1),
      last,
      entry_for(final_record(council), last),
    )
  }
}

pub proof fn stage_keeps_posts(council: Council, since: Int, pending: [Int], count: Int) {
  require has_full_orders(council)
  claim keeps_posts(council, put_right_to(council, since, pending, count))
  decreases max(count - since, 0)

  corrections.version_keeps_posts(council, since)
  if count > since { stage_keeps_posts(council, since, pending, count - 1) }
}

// Whether the two records have the same entries, perhaps in another order.
pub spec fn is_like(record: [Entry], other: [Entry]) -> Bool {
  has_unique_ids(record)
    and has_unique_ids(other)
    and every id: Text { entry_for(record, id) == entry_for(other, id) }
}

pub proof fn like_has_the_same(record: [Entry], other: [Entry]) {
  require is_like(record, other)
  claim every each: Entry { record.has(each) == other.has(each) }

  prove every each: Entry { record.has(each) == other.has(each) } by {
    prove entry_for(record, each.id()) == entry_for(other, each.id())
  }
}

proof fn like_has_same_rivals(record: [Entry], other: [Entry], own: Entry) {
  require is_like(record, other)
  claim has_rival(record, own) == has_rival(other, own)

  like_has_the_same(record, other)
}

proof fn step_changes_one(
  council: Council,
  since: Int,
  pending: [Int],
  position: Int,
  record: [Entry],
) {
  require has_unique_ids(first_record(council)), 0 <= since <= council.corrections.size
  require are_left(council, since, pending), 0 <= position < pending.size
  require is_like(record, put_right(council, since, pending))

  spec id = id_at(council, pending[position])
  spec after = with_entry(record, id, entry_for(final_record(council), id))
  claim is_like(after, put_right(council, since, pending.without(position)))

  last = council.corrections.size
  records.with_entry_changes_one(record, id, entry_for(final_record(council), id))
  entry_put_right(council, since, pending.without(position), last, id)
  prove every other: Text {
    entry_for(after, other)
      == entry_for(put_right(council, since, pending.without(position)), other)
  } by {
    entry_put_right(council, since, pending, last, other)
    entry_put_right(council, since, pending.without(position), last, other)
    prove is_counted(council, since, pending.without(position), last, other)
      == (other == id or is_counted(council, since, pending, last, other))
  }
}

proof fn nothing_is_counted_at_first(council: Council, since: Int, count: Int) {
  require 0 <= since <= count <= council.corrections.size
  claim put_right_to(council, since, left_after(council, since), count)
    == record_after(council, since)
  decreases count

  if count > since {
    nothing_is_counted_at_first(council, since, count - 1)
    prove range_list(since + 1, council.corrections.size + 1)[count - since - 1] == count
  }
}

pub proof fn route_starts_at_version(council: Council, since: Int) {
  require 0 <= since <= council.corrections.size
  claim caught_up(council, since, 0) == record_after(council, since)

  nothing_is_counted_at_first(council, since, council.corrections.size)
}

// Every route ends with the final entries, though perhaps in another order.
pub proof fn route_ends_at_final(council: Council, since: Int) {
  require has_unique_ids(first_record(council)), 0 <= since <= council.corrections.size

  spec record = caught_up(council, since, step_count(council, since))
  claim has_unique_ids(record)
  claim every each: Entry { record.has(each) == final_record(council).has(each) }

  last = council.corrections.size
  pending = pending_after(council, since, step_count(council, since))
  one_fewer_is_pending(council, since, step_count(council, since))
  corrections.ids_stay_unique(council, last)
  entry_put_right(council, since, pending, last, "")
  prove every id: Text {
    entry_for(record, id) == entry_for(final_record(council), id)
  } by {
    entry_put_right(council, since, pending, last, id)
  }

  like_has_the_same(record, final_record(council))
}

proof fn counted_is_not_pending(council: Council, since: Int, step: Int, later: Int) {
  require 0 <= since <= council.corrections.size, 0 <= step < later <= step_count(council, since)
  claim not pending_after(council, since, later).has(counted_at(council, since, step))
  decreases later

  one_fewer_is_pending(council, since, later - 1)
  if later > step + 1 { counted_is_not_pending(council, since, step, later - 1) }
}

// Each step counts an entry's last correction, and no other step counts that.
pub proof fn each_counts_once(council: Council, since: Int, step: Int) {
  require 0 <= since <= council.corrections.size, 0 <= step < step_count(council, since)

  spec number = counted_at(council, since, step)
  claim since < number <= council.corrections.size and not is_corrected_again(council, number)
  claim step_of(council, since, number) == step

  one_fewer_is_pending(council, since, step)
  prove every earlier in 0..step { counted_at(council, since, earlier) != number } by {
    counted_is_not_pending(council, since, earlier, step)
  }

  prove range_list(0, step_count(council, since))[step] == step
}

proof fn undone_keeps_stage(
  council: Council,
  since: Int,
  pending: [Int],
  position: Int,
  count: Int,
) {
  require has_unique_ids(first_record(council)), 0 <= since <= count <= council.corrections.size
  require are_left(council, since, pending), 0 <= position < pending.size

  spec id = id_at(council, pending[position])

  require entry_for(record_after(council, since), id) == entry_for(final_record(council), id)

  claim put_right_to(council, since, pending.without(position), count)
    == put_right_to(council, since, pending, count)

  decreases count

  if count > since {
    undone_keeps_stage(council, since, pending, position, count - 1)
    entry_put_right(council, since, pending, count - 1, id)
  }
}

// Counting a correction changes nothing if its entry ends as it began.
pub proof fn undone_changes_nothing(council: Council, since: Int, cause: Named) {
  spec id = cause.id()
  spec step = step_of(council, since, cause.number())

  require has_unique_ids(first_record(council)), 0 <= since <= council.corrections.size
  require step >= 0, is_last_word(council, cause)

  claim if entry_for(record_after(council, since), id) == entry_for(final_record(council), id) {
    caught_up(council, since, step + 1) == caught_up(council, since, step)
  }

  if entry_for(record_after(council, since), id) == entry_for(final_record(council), id) {
    pending = pending_after(council, since, step)
    one_fewer_is_pending(council, since, step)
    undone_keeps_stage(
      council,
      since,
      pending,
      next_position(council, since, pending),
      council.corrections.size,
    )
  }
}

// An appointment that needn't wait can't come to, as more are put right.
proof fn waiting_ends(council: Council, since: Int, pending: [Int], fewer: [Int], number: Int) {
  require has_unique_ids(first_record(council)),
    has_no_clashes(appointments_in(final_record(council)))
  require 0 <= since <= council.corrections.size
  require every other in since + 1..=council.corrections.size {
    if fewer.has(other) { pending.has(other) }
  }

  claim if must_wait(council, since, fewer, number) { must_wait(council, since, pending, number) }

  last = council.corrections.size
  if entry_for(final_record(council), id_at(council, number)) is some(own) {
    prove every other in put_right(council, since, fewer) {
      final_record(council).has(other) or put_right(council, since, pending).has(other)
    } by {
      entry_put_right(council, since, fewer, last, other.id())
      entry_put_right(council, since, pending, last, other.id())
    }
  }
}

proof fn like_has_same_shared_posts(record: [Entry], other: [Entry]) {
  require is_like(record, other)
  claim has_shared_post(record) == has_shared_post(other)

  like_has_the_same(record, other)
}

// A change can only make a post shared through the entry that it's to.
proof fn only_change_shares_post(record: [Entry], id: Text, entry: Entry?) {
  spec after = with_entry(record, id, entry)

  require has_unique_ids(record),
    not has_shared_post(record),
    if entry is some(now) { now.id() == id }

  claim has_shared_post(after) == (entry is some(own) and has_rival(after, own))
  claim if entry is some(own) and has_rival(after, own) { has_rival(record, own) }
}

proof fn only_correction_shares_post(council: Council, count: Int) {
  spec record = record_after(council, count)

  require has_unique_ids(first_record(council)), 0 < count <= council.corrections.size
  require not has_shared_post(record_after(council, count - 1))

  claim has_shared_post(record)
    == (entry_for(record, id_at(council, count)) is some(own) and has_rival(record, own))

  id = id_at(council, count)
  corrections.ids_stay_unique(council, count - 1)
  corrections.correction_changes_one(
    record_after(council, count - 1),
    council.corrections[count - 1],
  )
  only_change_shares_post(record_after(council, count - 1), id, entry_for(record, id))
}

// A step that isn't forced leaves no post shared, if none was before it.
pub proof fn free_step_shares_no_post(council: Council, since: Int, done: Int, step: Step) {
  require has_unique_ids(first_record(council)), 0 <= since <= council.corrections.size
  require 0 <= done < step_count(council, since), is_step(council, since, done, step)
  claim if not step.is_forced and not has_shared_post(caught_up(council, since, done)) {
    not has_shared_post(caught_up(council, since, done + 1))
  }

  before = caught_up(council, since, done)
  if not step.is_forced and not has_shared_post(before) {
    pending = pending_after(council, since, done)
    id = id_at(council, step.number)
    now = entry_for(final_record(council), id)
    one_fewer_is_pending(council, since, done)
    entry_put_right(council, since, pending, council.corrections.size, id)
    step_changes_one(council, since, pending, step.position, before)
    only_change_shares_post(before, id, now)
    like_has_same_shared_posts(with_entry(before, id, now), caught_up(council, since, done + 1))
  }
}

pub proof fn order_keeps_due(
  council: Council,
  other: [Entry],
  record: [Entry],
  member: Str,
  month: YearMonth,
) {
  require not has_shared_post(record), has_unique_ids(other), has_unique_ids(record)
  require every each: Entry { other.has(each) == record.has(each) }
  claim due_by(council, other, member, month) == due_by(council, record, member, month)

  prove every date in council.period.days_of(month) {
    kept_by(council, other, member, date) == kept_by(council, record, member, date)
  } by {
    declines.order_keeps_declines(council, other, record, member, date)
  }
}

pub proof fn last_stage_pays_as_final(council: Council, since: Int, member: Str, month: YearMonth) {
  require has_unique_ids(first_record(council)),
    has_no_clashes(appointments_in(final_record(council)))
  require 0 <= since <= council.corrections.size

  spec record = caught_up(council, since, step_count(council, since))
  claim due_by(council, record, member, month)
    == due_by(council, final_record(council), member, month)

  route_ends_at_final(council, since)
  corrections.ids_stay_unique(council, council.corrections.size)
  order_keeps_due(council, record, final_record(council), member, month)
}

// At a stage, an entry stands as it finally does unless it's pending.
pub proof fn entry_at_stage(council: Council, since: Int, pending: [Int], id: Text) {
  require has_unique_ids(first_record(council)), 0 <= since <= council.corrections.size
  require are_left(council, since, pending)

  claim has_unique_ids(put_right(council, since, pending))
  claim entry_for(put_right(council, since, pending), id)
    == if any number in pending { id_at(council, number) == id } {
      entry_for(record_after(council, since), id)
    } else {
      entry_for(final_record(council), id)
    }

  entry_put_right(council, since, pending, council.corrections.size, id)
  if is_settled(council, id, since) {
    corrections.settled_is_final(council, id, since)
  } else {
    last = last_number(council, id, council.corrections.size)
    prove since < last and id_at(council, last) == id and not is_corrected_again(council, last)
  }
}

// The number of the last of the first `count` corrections that's to this id, or 0.
spec fn last_number(council: Council, id: Text, count: Int) -> Int {
  claim result == 0 or (0 < result <= count and id_at(council, result) == id)
  claim every i in result..count { id_at(council, i + 1) != id }
  decreases max(count, 0)

  if count <= 0 { return 0 }
  if id_at(council, count) == id { count } else { last_number(council, id, count - 1) }
}

// A step changes its own entry in place, and leaves the others in their order. An entry that it
// adds may go anywhere.
pub proof fn step_keeps_order(
  council: Council,
  since: Int,
  pending: [Int],
  position: Int,
  count: Int,
) {
  require has_unique_ids(first_record(council)), 0 <= since <= count <= council.corrections.size
  require are_left(council, since, pending), 0 <= position < pending.size

  spec id = id_at(council, pending[position])
  spec before = put_right_to(council, since, pending, count)
  spec after = put_right_to(council, since, pending.without(position), count)
  claim if count < pending[position] {
    after == before
  } else if entry_for(record_after(council, since), id) is none {
    before == with_entry(after, id, none)
  } else {
    after == with_entry(before, id, entry_for(final_record(council), id))
  }

  decreases count

  if count > since {
    step_keeps_order(council, since, pending, position, count - 1)
    entry_put_right(council, since, pending, count - 1, id)
    entry_put_right(council, since, pending.without(position), count - 1, id)
    prove not is_counted(council, since, pending, count - 1, id)
    prove pending.without(position).has(count)
      == (pending.has(count) and count != pending[position])
    other_id = id_at(council, count)
    other = entry_for(final_record(council), other_id)
    if count > pending[position] {
      if entry_for(record_after(council, since), id) is none {
        records.changes_commute(
          put_right_to(council, since, pending.without(position), count - 1),
          id,
          none,
          other_id,
          other,
        )
      } else {
        records.changes_commute(
          put_right_to(council, since, pending, count - 1),
          id,
          entry_for(final_record(council), id),
          other_id,
          other,
        )
      }
    }
  }
}

// How to get from the stage after a step to the one before it.
pub proof fn step_is_undone(council: Council, since: Int, done: Int, step: Step) {
  require has_unique_ids(first_record(council)), 0 <= since <= council.corrections.size
  require 0 <= done < step_count(council, since), is_step(council, since, done, step)

  spec fewer = pending_after(council, since, done + 1)
  claim 0 <= step.position <= fewer.size and 0 < step.number <= council.corrections.size
  claim pending_after(council, since, done)
    == fewer[..step.position] + [step.number] + fewer[step.position..]
  claim every each in caught_up(council, since, done) {
    if each.id() == corrections.id_of(council.corrections[step.number - 1]) {
      step.was == each
    } else {
      caught_up(council, since, done + 1).has(each)
    }
  }

  pending = pending_after(council, since, done)
  one_fewer_is_pending(council, since, done)
  prove fewer == pending.without(step.position) and pending[step.position] == step.number
  prove every each in caught_up(council, since, done) {
    if each.id() == id_at(council, step.number) {
      step.was == each
    } else {
      caught_up(council, since, done + 1).has(each)
    }
  } by {
    entry_at_stage(council, since, pending, each.id())
    entry_at_stage(council, since, fewer, each.id())
  }
}

pub proof fn nothing_is_left(council: Council, since: Int) {
  require 0 <= since <= council.corrections.size
  claim pending_after(council, since, step_count(council, since)).is_empty()

  one_fewer_is_pending(council, since, step_count(council, since))
}
