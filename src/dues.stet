// Works out what members would be due for a month, by each version and stage of the record.
import time { YearMonth }
import ./causes { Version }
import ./council { Council }
import ./counting { Plan, Stage }
import ./holdings
import ./money { Amount }
import ./pay

// A month's rosters are slow to work out, and most routes pass through the same stages. So this
// keeps every member's due at each stage that it has seen, in the order of the council's list.
pub type Dues { month: YearMonth, by_stage: Map<Stage, List<Amount>> }

pub fn Dues.new(month: YearMonth) -> Dues { Dues { month, by_stage: Map() } }

fn dues_at(council: Council, plan: Plan, month: YearMonth, stage: Stage) -> List<Amount> {
  days = holdings.days_by(council, plan.record_at(stage), council.period.days_of(month))
  council.members.map(member => pay.month_pay(month, days, council.waivers, member).due())
}

// `seat` is the member's place in the council's list.
fn Dues.at(edit self, council: Council, plan: Plan, stage: Stage, seat: Int) -> Amount {
  month = @month
  @by_stage.get_or_insert_by(stage, () => dues_at(council, plan, month, stage))[seat]
}

// What the member was due before any correction, and after each as it was entered.
pub fn Dues.by_version(edit self, council: Council, plan: Plan, seat: Int) -> List<Version> {
  var versions = List<Version>()
  for route in plan.routes {
    due = @at(council, plan, route.first, seat)
    versions.push(Version { due, has_two_holders: route.has_two_holders })
  }

  versions
}

// What the member was due by the version after `since` corrections, and after each step from there.
pub fn Dues.along(edit self, council: Council, plan: Plan, since: Int, seat: Int) -> List<Amount> {
  var stage = plan.routes[since].first
  var dues: List<Amount> = [@at(council, plan, stage, seat)]
  for step in plan.routes[since].steps {
    stage.pending.remove(step.place)
    dues.push(@at(council, plan, stage, seat))
  }

  dues
}
