// What can be found out once about the routes, so that each month takes less work. None of it
// changes an answer.
//
// Bases. A month is worked out once for each `Stage`, and routes from different versions often pass
// through records that pay alike. Building those on the same base makes them one `Stage`.
//
// Reaches. A change to one entry usually makes a difference to only a few of a term's months. In
// the others, everyone is due what they were before it.
part proofs/shortcuts

import time { YearMonth }
import ./amendments { has_full_orders }
import ./clashes { has_shared_post }
import ./corrections { final_record, is_corrected_again, record_after }
import ./council { Council }
import ./counting {
  Outcome, Route, are_left, are_outcomes, are_routes, caught_up, counted_at, id_at, is_like,
  is_route, left_after, next_position, pending_after, pending_from, put_right, put_right_to,
  step_count,
}
import ./pay { due_by }
import ./reach { Reach }
import ./records { entry_for, first_record, has_unique_ids }

// A record that's partly put right. It's the version `base`, with each entry standing as it finally
// does unless its last correction is numbered in `pending`.
pub data Stage { base: Int, pending: List<Int> }

pub data RouteShortcuts {
  first_stage: Stage,    // the route's own version
  bases: List<Int>,      // of the stage before each step
  reaches: List<Reach>,  // of each step
}

// These are in the order of the routes, and of the council's corrections.
pub data Shortcuts { by_route: List<RouteShortcuts>, correction_reaches: List<Reach> }

pub fn Shortcuts.of(council: Council, outcomes: [Outcome], routes: [Route]) -> Shortcuts {
  proved require has_unique_ids(first_record(council)) and are_outcomes(council, outcomes)
  proved require routes.size == council.corrections.size + 1 and are_routes(council, routes)
  claim are_shortcuts(council, result)

  var by_route = List<RouteShortcuts>()
  for since, route in routes {
    by_route.push(RouteShortcuts.of(council, outcomes, since, route))
  }

  var correction_reaches = List<Reach>()
  for index, outcome in outcomes {
    before = records.entry_of(routes[index].record, outcome.id)
    after = records.entry_of(routes[index + 1].record, outcome.id)
    correction_reaches.push(reach.of_change(council, before, after))
  }

  Shortcuts { by_route, correction_reaches }
}

fn RouteShortcuts.of(
  council: Council,
  outcomes: [Outcome],
  since: Int,
  route: Route,
) -> RouteShortcuts {
  proved require has_unique_ids(first_record(council)) and are_outcomes(council, outcomes)
  proved require 0 <= since <= council.corrections.size and is_route(council, since, route)
  claim are_for_route(council, since, result)

  bases = bases_along(council, outcomes, since, route)
  first_stage = Stage {
    base: bases.first() else since,
    pending: pending_from(council, outcomes, since),
  }

  reaches =
    route.steps.map(step => reach.of_change(council, step.was, outcomes[step.number - 1].entry))
  RouteShortcuts { first_stage, bases, reaches }
}

// The base of the stage before each step. The latest lets the most routes meet, but it may put the
// entries in another order. That changes who is paid if a post is shared, since its holders take
// places in that order. So once one may be, the base is the earliest.
fn bases_along(council: Council, outcomes: [Outcome], since: Int, route: Route) -> List<Int> {
  proved require has_unique_ids(first_record(council)) and are_outcomes(council, outcomes)
  proved require 0 <= since <= council.corrections.size and is_route(council, since, route)
  claim result.size == route.steps.size and are_bases(council, since, result)

  earliest = earliest_base(outcomes, since)
  var latest = since, may_be_shared = route.has_shared_post
  var pending = pending_from(council, outcomes, since), bases = List<Int>()
  proof counting.route_starts_at_version(council, since)
  for done, step in route.steps {
    invariant pending == pending_after(council, since, done)
    invariant bases.size == done and are_bases(council, since, bases)
    invariant may_be_shared or not has_shared_post(caught_up(council, since, done))
    invariant is_untouched(council, since, latest, pending)

    proof counting.one_fewer_is_pending(council, since, done)
    proof counting.free_step_shares_no_post(council, since, done, step)
    latest = latest_base(outcomes, latest, pending)
    prove is_untouched(council, since, latest, pending)
    bases.push(if may_be_shared { earliest } else { latest })
    pending.remove(step.position)
    if step.is_forced { may_be_shared = true }
  }

  bases
}

// Going back from the version `since`, as far as the last correction that's corrected again.
// Putting right the entries in between just repeats their corrections, so it gives the very same
// record.
fn earliest_base(outcomes: [Outcome], since: Int) -> Int {
  proved require 0 <= since <= outcomes.size
  claim 0 <= result <= since and every i in result..since { outcomes[i].is_last }

  superseded = outcomes[..since].find_last_where(outcome => not outcome.is_last) else return 0
  superseded + 1
}

// Going on from the version `base`, as far as the first correction to an entry that's pending.
// Every other entry is put right anyway, so it gives the same entries.
fn latest_base(outcomes: [Outcome], base: Int, pending: [Int]) -> Int {
  claim base <= result <= max(base, outcomes.size)
  claim every i in base..result {
    every number in pending { outcomes[number - 1].id != outcomes[i].id }
  }

  var latest = base
  while latest < outcomes.size
      and pending.all(number => outcomes[number - 1].id != outcomes[latest].id) {
    latest += 1
  }

  latest
}
