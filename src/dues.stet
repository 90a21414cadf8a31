// Works out what members would be due for a month, by each version and stage of the record.
part proofs/dues

import time { YearMonth }
import ./corrections { record_after }
import ./council { Amendment, Council }
import ./counting { put_right }
import ./days { Day, are_marked, days_by }
import ./declines
import ./money { Amount }
import ./pay { due_by, due_on }
import ./plans { Plan, is_plan }
import ./records { Entry }
import ./shortcuts { Stage }

// A month's rosters at one stage, the amendments at stake, and what they make due to each member
// who has asked, in the order of the council's list.
data Reckoning { days: List<Day>, amendments: List<Amendment>, dues: List<Amount?> }

// Shortcut: a month is slow to work out, and most routes pass through the same stages. So this
// remembers each stage that it has seen.
pub type Dues { pub readonly month: YearMonth, by_stage: Map<Stage, Reckoning> }

pub fn Dues.new(month: YearMonth) -> Dues { Dues { month, by_stage: Map() } }

fn reckoning_at(council: Council, plan: Plan, month: YearMonth, stage: Stage) -> Reckoning {
  spec whole = put_right(council, stage.base, stage.pending)
  proved require is_plan(council, plan)
  claim is_reckoning(council, whole, month, result)

  record = plan.record_at(stage)
  amendments = declines.amendments_at_stake(council, record)
  days = days_by(council, record, council.period.days_of(month))
  proof counting.stage_keeps_posts(council, stage.base, stage.pending, council.corrections.size)
  prove every member in council.members {
    due_on(council, amendments, month, days, member) == due_by(council, whole, member, month)
  } by {
    pay.pay_follows_record(council, whole, amendments, member, month, days)
  }

  Reckoning { days, amendments, dues: List<Amount?>.filled(council.members.size, none) }
}

// What the member is due at this stage. `seat` is their position in the council's list.
pub fn Dues.at(edit self, council: Council, plan: Plan, stage: Stage, seat: Int) -> Amount {
  proved require is_plan(council, plan) and are_remembered(council, @month, self)
  claim are_remembered(council, old @month, self) and 0 <= seat < council.members.size
  claim result.units
    == due_by(council, put_right(council, stage.base, stage.pending), council.members[seat], @month)

  month = @month
  edit reckoning =
    @by_stage.get_or_insert_by(stage, () => reckoning_at(council, plan, month, stage))
  if reckoning.dues[seat] is some(due) { return due }

  due = pay.month_pay(council, reckoning.amendments, month, reckoning.days, council.members[seat])
    .due()
  reckoning.dues[seat] = due
  due
}

// What the member was due by the version after `count` corrections.
pub fn Dues.by_version(edit self, council: Council, plan: Plan, count: Int, seat: Int) -> Amount {
  proved require is_plan(council, plan) and are_remembered(council, @month, self)
  proved require 0 <= count <= council.corrections.size and 0 <= seat < council.members.size
  spec member = council.members[seat]
  claim are_remembered(council, old @month, self)
  claim result.units == due_by(council, record_after(council, count), member, @month)

  proof shortcuts.version_pays(council, plan.shortcuts, count, member, @month)
  @at(council, plan, plan.shortcuts.by_route[count].first_stage, seat)
}
