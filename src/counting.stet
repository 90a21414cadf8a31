// Decides the order in which corrections count, from each version of the record to the final one.
part proofs/counting, proofs/stages

import time { YearMonth, epoch_day }
import ./amendments { has_full_orders }
import ./causes { Named, is_last_word, is_true_of }
import ./clashes { has_no_clashes, has_rival, has_shared_post, shares_post }
import ./corrections { final_record, is_corrected_again, is_settled, record_after }
import ./council { Council }
import ./declines { kept_by }
import ./pay { due_by }
import ./reach { Reach }
import ./records {
  Entry, appointments_in, entry_for, first_record, has_unique_ids, keeps_posts, with_entry,
}

// The id that the correction with this number, from 1, is to.
spec fn id_at(council: Council, number: Int) -> Str {
  correction = council.corrections.get(number - 1) else return ""
  corrections.id_of(correction)
}

// The numbers of each entry's last correction, if that's after the first `since`.
spec fn left_after(council: Council, since: Int) -> [Int] {
  range_list(since + 1, council.corrections.size + 1)
    .filter(number => not is_corrected_again(council, number))
}

// The record after `since` corrections, except that each entry stands as it finally does if
// its last correction is among the first `count` and isn't pending.
spec fn put_right_to(council: Council, since: Int, pending: [Int], count: Int) -> [Entry] {
  decreases max(count - since, 0)

  if count <= since { return record_after(council, since) }
  before = put_right_to(council, since, pending, count - 1)
  if is_corrected_again(council, count) or pending.has(count) { return before }
  id = id_at(council, count)
  with_entry(before, id, entry_for(final_record(council), id))
}

// The record after `since` corrections, with every entry put right but those that are pending.
pub spec fn put_right(council: Council, since: Int, pending: [Int]) -> [Entry] {
  put_right_to(council, since, pending, council.corrections.size)
}

// Whether this correction's appointment, as it finally stands, would share its post.
spec fn must_wait(council: Council, since: Int, pending: [Int], number: Int) -> Bool {
  entry_for(final_record(council), id_at(council, number)) is some(own)
    and has_rival(put_right(council, since, pending), own)
}

// The next to count is the earliest that needn't wait, or the earliest of all if every one must.
spec fn next_position(council: Council, since: Int, pending: [Int]) -> Int {
  pending.find_where(number => not must_wait(council, since, pending, number)) else 0
}

// The corrections that are still to count after this many steps from the version `since`.
pub spec fn pending_after(council: Council, since: Int, steps: Int) -> [Int] {
  decreases max(steps, 0)

  if steps <= 0 { return left_after(council, since) }
  pending = pending_after(council, since, steps - 1)
  if pending.is_empty() { pending } else { pending.without(next_position(council, since, pending)) }
}

// How many steps lead from the version `since` to the final one.
pub spec fn step_count(council: Council, since: Int) -> Int { left_after(council, since).size }

// The record after this many of those steps.
pub spec fn caught_up(council: Council, since: Int, steps: Int) -> [Entry] {
  put_right(council, since, pending_after(council, since, steps))
}

// The number of the correction that counts at this step, the first of which is 0.
pub spec fn counted_at(council: Council, since: Int, step: Int) -> Int {
  pending = pending_after(council, since, step)
  pending.get(next_position(council, since, pending)) else 0
}

// The step at which the correction with this number counts, or -1 if it doesn't.
pub spec fn step_of(council: Council, since: Int, number: Int) -> Int {
  range_list(0, step_count(council, since))
      .find_where(step => counted_at(council, since, step) == number)
    else -1
}

// Where the corrections can be counted without giving a post a second holder, they are. `order` is
// any such way to count them.
pub proof fn gives_no_second_holder(council: Council, since: Int, order: [Int], step: Int) {
  require has_unique_ids(first_record(council)),
    has_no_clashes(appointments_in(final_record(council)))
  require 0 <= since <= council.corrections.size, 0 <= step < step_count(council, since)
  require every number in left_after(council, since) { order.has(number) }
  require every at, number in order { not must_wait(council, since, order[at..], number) }
  claim not must_wait(
    council,
    since,
    pending_after(council, since, step),
    counted_at(council, since, step),
  )

  // Of those that are pending, the first in `order` needn't wait.
  pending = pending_after(council, since, step)
  one_fewer_is_pending(council, since, step)
  prove every number in pending { order.has(number) } by {
    prove range_list(since + 1, council.corrections.size + 1)[number - since - 1] == number
  }

  prove order.has(pending[0])
  at = order.find_where(number => pending.has(number)) else 0
  waiting_ends(council, since, order[at..], pending, order[at])
}

// How the entry that a correction is to finally stands, and whether it's the last to that one.
data Outcome { id: Text, entry: Entry?, is_last: Bool }

// A record that's partly put right. It's the one after `since` corrections, with each entry
// standing as it finally does unless its last correction is numbered in `pending`.
pub data Stage { since: Int, pending: List<Int> }

// Counts the correction with this number, which is at this position among those that are pending.
pub data Step {
  number: Int,
  position: Int,
  since: Int,   // the version that names the stage before the step
  was: Entry?,  // how its entry stands in that stage
  reach: Reach,
}

// The way from one version of the record to the final one, an entry at a time.
pub data Route {
  record: List<Entry>,  // that version
  has_shared_post: Bool,
  reach: Reach,  // of the next correction
  first: Stage,
  steps: List<Step>,
}

// `routes[count]` starts from the version after that many corrections.
pub type Plan { outcomes: List<Outcome>, pub readonly routes: List<Route> }

fn Outcome.waits(self, record: [Entry]) -> Bool { @entry is some(own) and shares_post(record, own) }

// The version after `count` corrections is a stage of earlier ones too, back to the last correction
// that's corrected again. Naming it by the earliest lets routes share their stages.
fn first_stage(council: Council, outcomes: [Outcome], count: Int) -> Stage {
  proved require are_outcomes(council, outcomes) and 0 <= count <= council.corrections.size
  claim 0 <= result.since <= count and result.pending == left_after(council, count)
  claim every number in result.since + 1..=count { not is_corrected_again(council, number) }

  var pending = List<Int>()
  for number in count + 1..outcomes.size + 1 {
    if outcomes[number - 1].is_last { pending.push(number) }
  }

  superseded = outcomes[..count].find_last_where(outcome => not outcome.is_last)
  Stage { since: if superseded is some(index) { index + 1 } else { 0 }, pending }
}

// The days that the next correction reaches, from `record`, which is the version after `count`.
fn next_reach(council: Council, record: [Entry], count: Int) -> Reach {
  proved require count >= 0 and record == record_after(council, count)
  claim if succeeds { is_next_reach(council, count, result) }

  next = council.corrections.get(count) else return reach.days_of(none)
  id = corrections.id_of(next)
  var after = copy record
  corrections.apply(edit after, next)
  reach.of_change(council, records.entry_of(record, id), records.entry_of(after, id))
}

// The latest version, from `count` on, in which the entries that are pending still stand as they do
// in that one.
fn last_untouched(outcomes: [Outcome], count: Int, pending: [Int]) -> Int {
  claim count <= result <= max(count, outcomes.size)
  claim every i in count..result {
    every number in pending { outcomes[number - 1].id != outcomes[i].id }
  }

  var latest = count
  while latest < outcomes.size
      and pending.all(number => outcomes[number - 1].id != outcomes[latest].id) {
    latest += 1
  }

  latest
}

// The route from the version after `count` corrections. `was_unshared` says that no post had two
// holders in the version before.
fn route_from(council: Council, outcomes: [Outcome], count: Int, was_unshared: Bool) -> Route {
  proved require has_unique_ids(first_record(council)) and are_outcomes(council, outcomes)
  proved require 0 <= count <= council.corrections.size
  proved require if was_unshared {
    count > 0 and not has_shared_post(record_after(council, count - 1))
  }

  claim if succeeds { is_route(council, count, result) }

  record = corrections.version(council, count)
  proof if was_unshared { only_correction_shares_post(council, count) }
  is_shared = if was_unshared {
    records.entry_of(record, outcomes[count - 1].id) is some(own) and shares_post(record, own)
  } else {
    record.any(each => shares_post(record, each))
  }

  prove is_shared == has_shared_post(record)
  earliest = first_stage(council, outcomes, count)
  var so_far = copy record, pending = copy earliest.pending, steps = List<Step>()
  var latest = count, may_share_post = is_shared
  proof route_starts_at_version(council, count)
  proof corrections.ids_stay_unique(council, count)
  while not pending.is_empty() {
    invariant pending == pending_after(council, count, steps.size)
      and are_steps(council, count, steps)

    // Entries may have been added in another order, which makes no difference to who waits.
    invariant is_like(so_far, put_right(council, count, pending))

    invariant may_share_post or not has_shared_post(so_far)
    invariant is_untouched(council, count, latest, pending)

    proof one_fewer_is_pending(council, count, steps.size)
    proof like_has_same_shared_posts(so_far, put_right(council, count, pending))

    // Nor does it to who is paid, unless a post is shared. So routes from different versions
    // can share a stage once they've put right all that those differ in.
    latest = last_untouched(outcomes, latest, pending)
    since = if may_share_post { earliest.since } else { latest }
    prove is_untouched(council, count, latest, pending)

    free = pending.find_where(number => not outcomes[number - 1].waits(so_far))
    if free is none { may_share_post = true }
    position = free else 0
    prove every number in pending {
      outcomes[number - 1].waits(so_far) == must_wait(council, count, pending, number)
    } by {
      if outcomes[number - 1].entry is some(own) {
        like_has_same_rivals(so_far, put_right(council, count, pending), own)
      }
    }

    prove position == next_position(council, count, pending)
    proof step_changes_one(council, count, pending, position, so_far)
    number = pending.remove(position)
    outcome = outcomes[number - 1]
    was = records.entry_of(record, outcome.id)
    proof if not may_share_post { only_change_shares_post(so_far, outcome.id, outcome.entry) }
    records.set_entry(edit so_far, outcome.id, outcome.entry)
    steps.push(Step {
      number,
      position,
      since,
      was,
      reach: reach.of_change(council, was, outcome.entry),
    })
  }

  first = Stage { ..earliest, since: if is_shared { earliest.since } else { count } }
  Route {
    record,
    has_shared_post: is_shared,
    reach: next_reach(council, record, count),
    first,
    steps,
  }
}

fn outcomes_of(council: Council) -> List<Outcome> {
  claim if succeeds { are_outcomes(council, result) }

  latest = corrections.corrected(council)
  var outcomes = List<Outcome>()
  for index, correction in council.corrections {
    id = corrections.id_of(correction)
    outcomes.push(Outcome {
      id,
      entry: records.entry_of(latest, id),
      is_last: not corrections.is_superseded(council, index),
    })
  }

  outcomes
}

pub fn Plan.of(council: Council) -> Plan {
  proved require has_unique_ids(first_record(council)) and has_full_orders(council)
  proved require has_no_clashes(appointments_in(final_record(council)))
  claim if succeeds { is_plan(council, result) }

  outcomes = outcomes_of(council)
  var routes = List<Route>()
  for count in 0..council.corrections.size + 1 {
    was_unshared = count > 0 and not routes[count - 1].has_shared_post
    routes.push(route_from(council, outcomes, count, was_unshared))
  }

  Plan { outcomes, routes }
}

// The record as it stands at this stage.
pub fn Plan.record_at(self, stage: Stage) -> List<Entry> {
  claim every council: Council {
    if is_plan(council, self) { result == put_right(council, stage.since, stage.pending) }
  }

  var record = @routes[stage.since].record
  for index in stage.since..@outcomes.size {
    invariant every council: Council {
      if is_plan(council, self) {
        record == put_right_to(council, stage.since, stage.pending, index)
      }
    }

    outcome = @outcomes[index]
    if outcome.is_last and not stage.pending.has(index + 1) {
      records.set_entry(edit record, outcome.id, outcome.entry)
    }
  }

  record
}

// What the corrections since the version `since` did to the entry whose last one has this number.
// Returns none if they left it as it was.
pub fn Plan.cause(self, council: Council, since: Int, number: Int) -> Named? {
  proved require is_plan(council, self) and not is_corrected_again(council, number)
  claim if result is some(cause) {
    cause.number() == number
      and is_last_word(council, cause)
      and is_true_of(final_record(council), cause)
  }

  outcome = @outcomes[number - 1]
  before = records.entry_of(@routes[since].record, outcome.id)
  causes.merged(council, since, number, before, outcome.entry)
}
