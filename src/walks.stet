// Works out what a member would be due for a month at the stages of one route.
//
// The method is to start at the route's end, and undo one step at a time.
part proofs/walks

import time { YearMonth, epoch_day }
import ./corrections
import ./council { Council }
import ./counting { caught_up, pending_after, put_right, step_count }
import ./declines { kept_by }
import ./dues { Dues, are_remembered }
import ./holdings { places_on }
import ./money { Amount }
import ./pay { due_by }
import ./plans { Plan, is_plan }
import ./records { Entry }
import ./shortcuts { Stage }

// What the member is due before the step `first_step`, and then after that and each later one.
pub data Trail { first_step: Size, dues: List<Amount> }

// How far a walk back along the route from the version `since` has got.
data Walk {
  since: Int,
  done: Int,  // how many of the route's steps lead to `stage`
  stage: Stage,
  own_posts: OwnPosts,
}

// The member's dues along the route from the version `since`, as far back as can matter.
pub fn trail_from(
  council: Council,
  plan: Plan,
  edit dues: Dues,
  since: Int,
  seat: Int,
  paid: Amount,
) -> Trail {
  proved require is_plan(council, plan) and are_remembered(council, dues.month, dues)
  proved require 0 <= since <= council.corrections.size and 0 <= seat < council.members.size
  spec steps = step_count(council, since)
  spec member = council.members[seat]
  claim are_remembered(council, old dues.month, dues)
  claim result.first_step <= steps and result.dues.size == steps + 1 - result.first_step
  claim every i, due in result.dues {
    due.units
      == due_by(council, caught_up(council, since, result.first_step + i), member, dues.month)
  }

  claim result.first_step == 0
    or is_far_enough(paid, result.dues[0], result.dues[steps - result.first_step])

  month = dues.month
  finally = dues.by_version(council, plan, council.corrections.size, seat)
  proof counting.last_stage_pays_as_final(council, since, member, month)
  var walk = Walk.at_end(council, plan, since, council.members[seat], month)
  var found: List<Amount> = [finally], due = finally
  while walk.done > 0 and not is_far_enough(paid, due, finally) {
    invariant are_remembered(council, month, dues) and is_walk(council, since, member, month, walk)
    invariant found.size == steps - walk.done + 1
      and found[0] == finally
      and found[found.size - 1] == due

    // The dues so far are those of the stages that have been passed, from the last.
    invariant every i, each in found {
      each.units == due_by(council, caught_up(council, since, steps - i), member, month)
    }

    walk.step_back(council, plan)
    due = walk.obvious_due(council, plan, due) else dues.at(council, plan, walk.stage, seat)
    found.push(due)
  }

  found.reverse()
  Trail { first_step: walk.done, dues: found }
}

fn Walk.at_end(council: Council, plan: Plan, since: Int, member: Str, month: YearMonth) -> Walk {
  proved require is_plan(council, plan) and 0 <= since <= council.corrections.size
  claim is_walk(council, since, member, month, result) and result.done == step_count(council, since)

  proof counting.route_ends_at_final(council, since)
  proof counting.nothing_is_left(council, since)
  Walk {
    since,
    done: plan.routes[since].steps.size,
    stage: Stage { base: since, pending: [] },
    own_posts: OwnPosts.of(plan.routes[council.corrections.size].record, member, month),
  }
}

fn Walk.step_back(edit self, council: Council, plan: Plan) {
  from council
  spec member = (old @own_posts).member
  spec month = (old @own_posts).month
  proved require is_plan(council, plan) and @done > 0
  proved require is_walk(council, @since, @own_posts.member, @own_posts.month, self)
  claim is_walk(council, old @since, member, month, self) and @done == old @done - 1
  claim due_by(council, put_right(council, @stage.base, @stage.pending), member, month)
    == due_by(council, caught_up(council, @since, @done), member, month)

  @done -= 1
  step = plan.routes[@since].steps[@done]
  proof counting.step_is_undone(council, @since, @done, step)
  proof shortcuts.step_pays(council, plan.shortcuts, @since, @done, member, month)
  @stage.pending.insert(step.position, step.number)
  @stage.base = plan.shortcuts.by_route[@since].bases[@done]
  @own_posts.set(corrections.id_of(council.corrections[step.number - 1]), step.was)
  prove has_own_posts(@own_posts.ids, caught_up(council, @since, @done), member, month)
}

// Shortcut: once the due has reached or passed what was paid, the later steps explain the whole
// gap. No earlier one is blamed, so the walk can stop.
pub fn is_far_enough(paid: Amount, due: Amount, finally: Amount) -> Bool {
  min(due, finally) <= paid <= max(due, finally)
}

// Shortcuts: the member's due at the walk's stage, if that's clear without working out the month.
// `next_due` is what they're due one step later.
fn Walk.obvious_due(self, council: Council, plan: Plan, next_due: Amount) -> Amount? {
  spec member = @own_posts.member
  spec month = @own_posts.month
  proved require is_plan(council, plan) and is_walk(council, @since, member, month, self)
  proved require @done < step_count(council, @since)
    and next_due.units == due_by(council, caught_up(council, @since, @done + 1), member, month)
  claim if result is some(due) {
    due.units == due_by(council, caught_up(council, @since, @done), member, month)
  }

  // A step that doesn't reach the month leaves the due as it was.
  proof shortcuts.step_pays(council, plan.shortcuts, @since, @done, member, month)
  if not plan.shortcuts.by_route[@since].reaches[@done].meets(@own_posts.month) { return next_due }

  // A member who has no post that month is due nothing, whatever the others have.
  if @own_posts.ids.is_empty() {
    proof no_post_no_due(council, caught_up(council, @since, @done), member, month)
    return 0
  }

  none
}

// The ids of the appointments that give a member a post in a month. They're updated at each step,
// so that a stage's record needn't be built to find them.
data OwnPosts { member: Str, month: YearMonth, ids: List<Str> }

fn OwnPosts.of(record: [Entry], member: Str, month: YearMonth) -> OwnPosts {
  claim result.member == member and result.month == month
  claim has_own_posts(result.ids, record, member, month)

  var ids = List<Str>()
  for entry in record {
    if gives_post(entry, member, month) { ids.push(entry.id()) }
  }

  OwnPosts { member, month, ids }
}

// Takes note that this id now stands as `entry`.
fn OwnPosts.set(edit self, id: Str, entry: Entry?) {
  from id
  claim @member == old @member and @month == old @month
  claim every other in old @ids { other == id or @ids.has(other) }
  claim if entry is some(now) and gives_post(now, @member, @month) { @ids.has(id) }

  @ids.retain(each => each != id)
  if entry is some(now) and gives_post(now, @member, @month) { @ids.push(id) }
}

// Whether the entry puts this member in a post on some day of the month.
fn gives_post(entry: Entry, member: Str, month: YearMonth) -> Bool {
  entry is :appointment(held)
    and held.member == member
    and held.role is :post(_)
    and held.from <= month.last_day()
    and month.first_day() <= (held.to else month.last_day())
}
