// Works out what members would be due for a month, by each version and stage of the record.
part proofs/dues

import time { YearMonth, epoch_day }
import ./corrections { record_after }
import ./council { Amendment, Council }
import ./counting { caught_up, pending_after, put_right, step_count }
import ./days { Day, are_marked, days_by }
import ./declines { kept_by }
import ./holdings { places_on }
import ./money { Amount }
import ./pay { due_by, due_on }
import ./plans { Plan, is_plan }
import ./records { Entry }
import ./shortcuts { Stage }

// A month's rosters at one stage, the amendments at stake, and what they make due to each member
// who has asked, in the order of the council's list.
data Reckoning { days: List<Day>, amendments: List<Amendment>, dues: List<Amount?> }

// A month is slow to work out, and most routes pass through the same stages. So this remembers each
// stage that it has seen.
pub type Dues { pub readonly month: YearMonth, by_stage: Map<Stage, Reckoning> }

pub fn Dues.new(month: YearMonth) -> Dues { Dues { month, by_stage: Map() } }

fn reckoning_at(council: Council, plan: Plan, month: YearMonth, stage: Stage) -> Reckoning {
  spec whole = put_right(council, stage.base, stage.pending)
  proved require is_plan(council, plan)
  claim is_reckoning(council, whole, month, result)

  record = plan.record_at(stage)
  amendments = declines.amendments_at_stake(council, record)
  days = days_by(council, record, council.period.days_of(month))
  proof counting.stage_keeps_posts(council, stage.base, stage.pending, council.corrections.size)
  prove every member in council.members {
    due_on(council, amendments, month, days, member) == due_by(council, whole, member, month)
  } by {
    pay.pay_follows_record(council, whole, amendments, member, month, days)
  }

  Reckoning { days, amendments, dues: List<Amount?>.filled(council.members.size, none) }
}

// `seat` is the member's position in the council's list.
fn Dues.at(edit self, council: Council, plan: Plan, stage: Stage, seat: Int) -> Amount {
  proved require is_plan(council, plan) and are_remembered(council, @month, self)
  claim are_remembered(council, old @month, self) and 0 <= seat < council.members.size
  claim result.units
    == due_by(council, put_right(council, stage.base, stage.pending), council.members[seat], @month)

  month = @month
  edit reckoning =
    @by_stage.get_or_insert_by(stage, () => reckoning_at(council, plan, month, stage))
  if reckoning.dues[seat] is some(due) { return due }

  due = pay.month_pay(council, reckoning.amendments, month, reckoning.days, council.members[seat])
    .due()
  reckoning.dues[seat] = due
  due
}

// What the member was due by the version after `count` corrections.
pub fn Dues.by_version(edit self, council: Council, plan: Plan, count: Int, seat: Int) -> Amount {
  proved require is_plan(council, plan) and are_remembered(council, @month, self)
  proved require 0 <= count <= council.corrections.size and 0 <= seat < council.members.size
  spec member = council.members[seat]
  claim are_remembered(council, old @month, self)
  claim result.units == due_by(council, record_after(council, count), member, @month)

  proof shortcuts.version_pays(council, plan.shortcuts, count, member, @month)
  @at(council, plan, plan.shortcuts.by_route[count].first_stage, seat)
}

pub fn is_between(paid: Amount, one: Amount, other: Amount) -> Bool {
  min(one, other) <= paid <= max(one, other)
}

// Whether the entry puts this member in a post on some day of the month.
fn gives_post(entry: Entry, member: Str, month: YearMonth) -> Bool {
  entry is :appointment(held)
    and held.member == member
    and held.role is :post(_)
    and held.from <= month.last_day()
    and month.first_day() <= (held.to else month.last_day())
}

// What the member was due at the last stages of the route from the version after `since`
// corrections. It goes back until a due reaches what they were paid, since no step before that is
// blamed, or else to that version.
pub fn Dues.along(
  edit self,
  council: Council,
  plan: Plan,
  since: Int,
  seat: Int,
  paid: Amount,
) -> List<Amount> {
  proved require is_plan(council, plan) and are_remembered(council, @month, self)
  proved require 0 <= since <= council.corrections.size and 0 <= seat < council.members.size
  spec steps = step_count(council, since)
  claim are_remembered(council, old @month, self) and 1 <= result.size <= steps + 1
  claim every i, due in result {
    due.units == due_by(
      council,
      caught_up(council, since, steps + 1 - result.size + i),
      council.members[seat],
      @month,
    )
  }

  claim result.size == steps + 1 or is_between(paid, result[0], result[result.size - 1])

  member = council.members[seat]
  end = plan.routes[council.corrections.size]
  finally = @by_version(council, plan, council.corrections.size, seat)
  var dues: List<Amount> = [finally], due = finally
  var stage = Stage { base: since, pending: [] }

  // A member who has no post that month is due nothing, whatever the others have.
  var own_ids = List<Str>()
  for at, entry in end.record {
    invariant has_own_posts(own_ids, end.record[..at], member, @month)

    if gives_post(entry, member, @month) { own_ids.push(entry.id()) }
  }

  proof counting.last_stage_pays_as_final(council, since, member, @month)
  proof counting.route_ends_at_final(council, since)
  proof counting.nothing_is_left(council, since)
  for done, step in reverse plan.routes[since].steps {
    invariant are_remembered(council, old @month, self)
      and stage.pending == pending_after(council, since, done)
    invariant dues.size == steps - done + 1 and dues[0] == finally and dues[dues.size - 1] == due

    // The dues so far are those of the stages that have been passed, from the last.
    invariant every i, each in dues {
      each.units == due_by(council, caught_up(council, since, steps - i), member, @month)
    }

    invariant has_own_posts(own_ids, caught_up(council, since, done), member, @month)

    if is_between(paid, due, finally) { break }

    proof counting.step_is_undone(council, since, done, step)
    proof shortcuts.step_pays(council, plan.shortcuts, since, done, member, @month)
    id = corrections.id_of(council.corrections[step.number - 1])
    own_ids.retain(each => each != id)
    if step.was is some(was) and gives_post(was, member, @month) { own_ids.push(id) }
    prove has_own_posts(own_ids, caught_up(council, since, done), member, @month)
    proof if own_ids.is_empty() {
      no_post_no_due(council, caught_up(council, since, done), member, @month)
    }

    stage.base = plan.shortcuts.by_route[since].bases[done]
    stage.pending.insert(step.position, step.number)
    if plan.shortcuts.by_route[since].reaches[done].meets(@month) {
      due = if own_ids.is_empty() { 0 } else { @at(council, plan, stage, seat) }
    }

    dues.push(due)
  }

  dues.reverse()
  dues
}
