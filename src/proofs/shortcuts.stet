// Why one stage's dues can stand for another's: the same stage with another base, or the next if
// the change between them doesn't reach the month.
part of shortcuts

// Whether no correction after the version `since`, up to `later`, is to an entry that's pending.
spec fn is_untouched(council: Council, since: Int, later: Int, pending: [Int]) -> Bool {
  since <= later <= council.corrections.size and every i in since..later {
    every number in pending { id_at(council, number) != id_at(council, i + 1) }
  }
}

// Whether a stage of the route from the version `since` can be built on the version `base`.
spec fn is_base(council: Council, since: Int, base: Int, pending: [Int]) -> Bool {
  opaque

  (0 <= base <= since
      and every number in base + 1..=since { not is_corrected_again(council, number) })
    or (is_untouched(council, since, base, pending)
      and not has_shared_post(put_right(council, since, pending)))
}

spec fn are_bases(council: Council, since: Int, bases: [Int]) -> Bool {
  every done, base in bases {
    is_base(council, since, base, pending_after(council, since, done))
  }
}

// The days that can differ if this id's entry goes from how it is in one version to another.
spec fn reach_between(council: Council, id: Str, one: Int, other: Int) -> Reach {
  reach.of_change(
    council,
    entry_for(record_after(council, one), id),
    entry_for(record_after(council, other), id),
  )
}

spec fn are_for_route(council: Council, since: Int, along: RouteShortcuts) -> Bool {
  is_base(council, since, along.first_stage.base, left_after(council, since))
    and along.first_stage.pending == left_after(council, since)
    and along.bases.size == step_count(council, since)
    and are_bases(council, since, along.bases)
    and along.reaches.size == step_count(council, since)
    and every done, days in along.reaches {
      id = id_at(council, counted_at(council, since, done))
      days == reach_between(council, id, since, council.corrections.size)
    }
}

pub spec fn are_shortcuts(council: Council, shortcuts: Shortcuts) -> Bool {
  opaque

  shortcuts.by_route.size == council.corrections.size + 1
    and (every since, along in shortcuts.by_route { are_for_route(council, since, along) })
    and shortcuts.correction_reaches.size == council.corrections.size
    and every index, days in shortcuts.correction_reaches {
      days == reach_between(council, id_at(council, index + 1), index, index + 1)
    }
}

// A base further back gives the same stage, unless that takes in a correction that was itself
// corrected.
proof fn earlier_base_is_the_same(
  council: Council,
  base: Int,
  since: Int,
  pending: [Int],
  count: Int,
) {
  require has_unique_ids(first_record(council)),
    0 <= base <= since <= count <= council.corrections.size
  require every number in base + 1..=since { not is_corrected_again(council, number) }
  require every number in pending { number > since }
  claim put_right_to(council, base, pending, count) == put_right_to(council, since, pending, count)
  decreases count

  if count > since {
    earlier_base_is_the_same(council, base, since, pending, count - 1)
  } else if since > base {
    earlier_base_is_the_same(council, base, since - 1, pending, since - 1)
    last = council.corrections[since - 1]
    corrections.settled_is_final(council, corrections.id_of(last), since)
    corrections.ids_stay_unique(council, since - 1)
    corrections.correction_changes_one(record_after(council, since - 1), last)
  }
}

proof fn untouched_is_like(council: Council, since: Int, base: Int, pending: [Int]) {
  require has_unique_ids(first_record(council)), 0 <= since, are_left(council, since, pending)
  require is_untouched(council, since, base, pending)
  claim is_like(put_right(council, base, pending), put_right(council, since, pending))

  counting.entry_at_stage(council, since, pending, "")
  counting.entry_at_stage(council, base, pending, "")
  prove every id: Text {
    entry_for(put_right(council, base, pending), id)
      == entry_for(put_right(council, since, pending), id)
  } by {
    counting.entry_at_stage(council, since, pending, id)
    counting.entry_at_stage(council, base, pending, id)
    if any number in pending { id_at(council, number) == id } {
      corrections.untouched_stays(council, id, since, base)
    }
  }
}

proof fn base_pays_alike(
  council: Council,
  since: Int,
  base: Int,
  pending: [Int],
  member: Str,
  month: YearMonth,
) {
  spec on_base = put_right(council, base, pending)
  spec record = put_right(council, since, pending)

  require has_unique_ids(first_record(council)), 0 <= since <= council.corrections.size
  require are_left(council, since, pending), is_base(council, since, base, pending)

  claim due_by(council, on_base, member, month) == due_by(council, record, member, month)

  if is_untouched(council, since, base, pending) and not has_shared_post(record) {
    untouched_is_like(council, since, base, pending)
    counting.like_has_the_same(on_base, record)
    counting.order_keeps_due(council, on_base, record, member, month)
  } else {
    earlier_base_is_the_same(council, base, since, pending, council.corrections.size)
  }
}

proof fn unreached_step_pays_alike(
  council: Council,
  since: Int,
  pending: [Int],
  position: Int,
  member: Str,
  month: YearMonth,
) {
  require has_unique_ids(first_record(council)), has_full_orders(council)
  require 0 <= since <= council.corrections.size,
    are_left(council, since, pending),
    0 <= position < pending.size

  spec id = id_at(council, pending[position])
  spec was = entry_for(record_after(council, since), id)
  spec now = entry_for(final_record(council), id)
  spec before = put_right(council, since, pending)
  spec after = put_right(council, since, pending.without(position))

  require not reach.of_change(council, was, now).meets(month)

  claim due_by(council, before, member, month) == due_by(council, after, member, month)

  last = council.corrections.size
  counting.step_keeps_order(council, since, pending, position, last)
  if was is none {
    counting.entry_put_right(council, since, pending.without(position), last, id)
    counting.stage_keeps_posts(council, since, pending.without(position), last)
    reach.other_months_stay(council, after, id, none, member, month)
  } else {
    counting.entry_at_stage(council, since, pending, id)
    reach.other_months_stay(council, before, id, now, member, month)
  }
}

// A version's stage is due what the version is, and so is the next version if its correction
// doesn't reach the month.
pub proof fn version_pays(
  council: Council,
  shortcuts: Shortcuts,
  count: Int,
  member: Str,
  month: YearMonth,
) {
  require has_unique_ids(first_record(council)), has_full_orders(council)
  require are_shortcuts(council, shortcuts), 0 <= count <= council.corrections.size

  spec due = due_by(council, record_after(council, count), member, month)
  claim count < shortcuts.by_route.size
    and shortcuts.correction_reaches.size == council.corrections.size

  spec stage = shortcuts.by_route[count].first_stage
  claim due_by(council, put_right(council, stage.base, stage.pending), member, month) == due
  claim if count < council.corrections.size
      and not shortcuts.correction_reaches[count].meets(month) {
    due_by(council, record_after(council, count + 1), member, month) == due
  }

  counting.route_starts_at_version(council, count)
  counting.one_fewer_is_pending(council, count, 0)
  base_pays_alike(council, count, stage.base, stage.pending, member, month)
  if count < council.corrections.size and not shortcuts.correction_reaches[count].meets(month) {
    id = id_at(council, count + 1)
    corrections.ids_stay_unique(council, count)
    corrections.version_keeps_posts(council, count)
    corrections.correction_changes_one(record_after(council, count), council.corrections[count])
    reach.other_months_stay(
      council,
      record_after(council, count),
      id,
      entry_for(record_after(council, count + 1), id),
      member,
      month,
    )
  }
}

// The same for the stage before each step.
pub proof fn step_pays(
  council: Council,
  shortcuts: Shortcuts,
  since: Int,
  done: Int,
  member: Str,
  month: YearMonth,
) {
  require has_unique_ids(first_record(council)), has_full_orders(council)
  require are_shortcuts(council, shortcuts), 0 <= since <= council.corrections.size
  require 0 <= done < step_count(council, since)

  claim since < shortcuts.by_route.size

  spec along = shortcuts.by_route[since]
  spec pending = pending_after(council, since, done)
  spec due = due_by(council, caught_up(council, since, done), member, month)
  claim done < along.bases.size and done < along.reaches.size
  claim due_by(council, put_right(council, along.bases[done], pending), member, month) == due
  claim if not along.reaches[done].meets(month) {
    due_by(council, caught_up(council, since, done + 1), member, month) == due
  }

  counting.one_fewer_is_pending(council, since, done)
  base_pays_alike(council, since, along.bases[done], pending, member, month)
  if not along.reaches[done].meets(month) {
    position = next_position(council, since, pending)
    id = id_at(council, pending[position])
    prove along.reaches[done] == reach_between(council, id, since, council.corrections.size)
    unreached_step_pays_alike(council, since, pending, position, member, month)
  }
}
