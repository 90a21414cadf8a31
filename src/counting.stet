// Decides the order in which corrections count, from each version of the record to the final one.
//
// A version is the record as it stood after some number of corrections. The route from it puts one
// entry right at each step, and so passes through stages that need not be versions. `since` is
// always the version that a route starts from.
part proofs/counting

import time { YearMonth }
import ./amendments { has_full_orders }
import ./causes { Named, is_last_word }
import ./clashes { has_no_clashes, has_rival, has_shared_post, shares_post }
import ./corrections { final_record, is_corrected_again, is_settled, record_after }
import ./council { Council }
import ./declines { kept_by }
import ./pay { due_by }
import ./records {
  Entry, appointments_in, entry_for, first_record, has_unique_ids, keeps_posts, with_entry,
}

// The id that the correction with this number, from 1, is to.
pub spec fn id_at(council: Council, number: Int) -> Str {
  correction = council.corrections.get(number - 1) else return ""
  corrections.id_of(correction)
}

// The numbers of each entry's last correction, if that's after the first `since`.
pub spec fn left_after(council: Council, since: Int) -> [Int] {
  range_list(since + 1, council.corrections.size + 1)
    .filter(number => not is_corrected_again(council, number))
}

// The record after `since` corrections, except that each entry stands as it finally does if
// its last correction is among the first `count` and isn't pending.
pub spec fn put_right_to(council: Council, since: Int, pending: [Int], count: Int) -> [Entry] {
  decreases max(count - since, 0)

  if count <= since { return record_after(council, since) }
  before = put_right_to(council, since, pending, count - 1)
  if is_corrected_again(council, count) or pending.has(count) { return before }
  id = id_at(council, count)
  with_entry(before, id, entry_for(final_record(council), id))
}

// The record after `since` corrections, with every entry put right but those that are pending.
pub spec fn put_right(council: Council, since: Int, pending: [Int]) -> [Entry] {
  put_right_to(council, since, pending, council.corrections.size)
}

// Whether this correction's appointment, as it finally stands, would share its post.
spec fn must_wait(council: Council, since: Int, pending: [Int], number: Int) -> Bool {
  entry_for(final_record(council), id_at(council, number)) is some(own)
    and has_rival(put_right(council, since, pending), own)
}

// The next to count is the earliest that needn't wait, or the earliest of all if every one must.
pub spec fn next_position(council: Council, since: Int, pending: [Int]) -> Int {
  pending.find_where(number => not must_wait(council, since, pending, number)) else 0
}

// The corrections that are still to count after this many steps from the version `since`.
pub spec fn pending_after(council: Council, since: Int, steps: Int) -> [Int] {
  decreases max(steps, 0)

  if steps <= 0 { return left_after(council, since) }
  pending = pending_after(council, since, steps - 1)
  if pending.is_empty() { pending } else { pending.without(next_position(council, since, pending)) }
}

// How many steps lead from the version `since` to the final one.
pub spec fn step_count(council: Council, since: Int) -> Int { left_after(council, since).size }

// The record after this many of those steps.
pub spec fn caught_up(council: Council, since: Int, steps: Int) -> [Entry] {
  put_right(council, since, pending_after(council, since, steps))
}

// The number of the correction that counts at this step, the first of which is 0.
pub spec fn counted_at(council: Council, since: Int, step: Int) -> Int {
  pending = pending_after(council, since, step)
  pending.get(next_position(council, since, pending)) else 0
}

// The step at which the correction with this number counts, or -1 if it doesn't.
pub spec fn step_of(council: Council, since: Int, number: Int) -> Int {
  range_list(0, step_count(council, since))
      .find_where(step => counted_at(council, since, step) == number)
    else -1
}

// Where the corrections can be counted without giving a post a second holder, they are. `order` is
// any such way to count them.
pub proof fn gives_no_second_holder(council: Council, since: Int, order: [Int], step: Int) {
  require has_unique_ids(first_record(council)),
    has_no_clashes(appointments_in(final_record(council)))
  require 0 <= since <= council.corrections.size, 0 <= step < step_count(council, since)
  require every number in left_after(council, since) { order.has(number) }
  require every at, number in order { not must_wait(council, since, order[at..], number) }
  claim not must_wait(
    council,
    since,
    pending_after(council, since, step),
    counted_at(council, since, step),
  )

  // Of those that are pending, the first in `order` needn't wait.
  pending = pending_after(council, since, step)
  one_fewer_is_pending(council, since, step)
  prove every number in pending { order.has(number) } by {
    prove range_list(since + 1, council.corrections.size + 1)[number - since - 1] == number
  }

  prove order.has(pending[0])
  at = order.find_where(number => pending.has(number)) else 0
  waiting_ends(council, since, order[at..], pending, order[at])
}

// How the entry that a correction is to finally stands, and whether it's the last to that one.
pub data Outcome { id: Text, entry: Entry?, is_last: Bool }

// Puts one entry right, by counting its last correction.
pub data Step {
  number: Int,      // of that correction
  position: Int,    // of that correction among those that are pending
  was: Entry?,      // how the entry stood before the step
  is_forced: Bool,  // Every pending correction had to wait, so this one makes a post shared.
}

// A version of the record, and the way from it to the final one.
pub data Route { record: List<Entry>, has_shared_post: Bool, steps: List<Step> }

pub fn outcomes_of(council: Council) -> List<Outcome> {
  claim if succeeds { are_outcomes(council, result) }

  latest = corrections.corrected(council)
  var outcomes = List<Outcome>()
  for index, correction in council.corrections {
    id = corrections.id_of(correction)
    outcomes.push(Outcome {
      id,
      entry: records.entry_of(latest, id),
      is_last: not corrections.is_superseded(council, index),
    })
  }

  outcomes
}

fn Outcome.waits(self, record: [Entry]) -> Bool { @entry is some(own) and shares_post(record, own) }

// The numbers of the corrections that the route from the version `since` has to count.
pub fn pending_from(council: Council, outcomes: [Outcome], since: Int) -> List<Int> {
  proved require are_outcomes(council, outcomes) and 0 <= since <= council.corrections.size
  claim result == left_after(council, since)

  var pending = List<Int>()
  for number in since + 1..outcomes.size + 1 {
    if outcomes[number - 1].is_last { pending.push(number) }
  }

  pending
}

// The steps from `record`, which is the version `since`.
fn steps_from(council: Council, outcomes: [Outcome], since: Int, record: [Entry]) -> List<Step> {
  proved require has_unique_ids(first_record(council)) and are_outcomes(council, outcomes)
  proved require 0 <= since <= council.corrections.size and record == record_after(council, since)
  claim result.size == step_count(council, since) and are_steps(council, since, result)

  var so_far = copy record, pending = pending_from(council, outcomes, since), steps = List<Step>()
  proof route_starts_at_version(council, since)
  proof corrections.ids_stay_unique(council, since)
  while not pending.is_empty() {
    invariant pending == pending_after(council, since, steps.size)
      and are_steps(council, since, steps)

    // Entries may have been added in another order, which makes no difference to who waits.
    invariant is_like(so_far, put_right(council, since, pending))

    proof one_fewer_is_pending(council, since, steps.size)
    prove every number in pending {
      outcomes[number - 1].waits(so_far) == must_wait(council, since, pending, number)
    } by {
      if outcomes[number - 1].entry is some(own) {
        like_has_same_rivals(so_far, put_right(council, since, pending), own)
      }
    }

    free = pending.find_where(number => not outcomes[number - 1].waits(so_far))
    position = free else 0
    prove position == next_position(council, since, pending)
    proof step_changes_one(council, since, pending, position, so_far)
    number = pending.remove(position)
    outcome = outcomes[number - 1]
    was = records.entry_of(record, outcome.id)
    records.set_entry(edit so_far, outcome.id, outcome.entry)
    steps.push(Step { number, position, was, is_forced: free is none })
  }

  steps
}

// The route from each version, starting with the record as first entered.
pub fn routes_of(council: Council, outcomes: [Outcome]) -> List<Route> {
  proved require has_unique_ids(first_record(council)) and are_outcomes(council, outcomes)
  claim if succeeds {
    result.size == council.corrections.size + 1 and are_routes(council, result)
  }

  var routes = List<Route>()
  for since in 0..council.corrections.size + 1 {
    invariant routes.size == since and are_routes(council, routes)

    record = corrections.version(council, since)
    steps = steps_from(council, outcomes, since, record)
    is_shared = is_any_post_shared(council, record, routes)
    routes.push(Route { record, has_shared_post: is_shared, steps })
  }

  routes
}

// `record` is the version that follows those of the `earlier` routes.
fn is_any_post_shared(council: Council, record: [Entry], earlier: [Route]) -> Bool {
  proved require has_unique_ids(first_record(council)) and are_routes(council, earlier)
  proved require earlier.size <= council.corrections.size
    and record == record_after(council, earlier.size)
  claim result == has_shared_post(record)

  if earlier.is_empty() or earlier[earlier.size - 1].has_shared_post {
    return record.any(each => shares_post(record, each))
  }

  // Shortcut: comparing every pair is slow, and since no post was shared in the version before,
  // only the entry that was just corrected can share one now.
  proof only_correction_shares_post(council, earlier.size)
  id = corrections.id_of(council.corrections[earlier.size - 1])
  records.entry_of(record, id) is some(own) and shares_post(record, own)
}
