// Works out what members would be due for a month, by each version and stage of the record.
import time { YearMonth }
import ./causes { Version }
import ./council { Council }
import ./counting { Plan, Stage }
import ./holdings { Day }
import ./money { Amount }
import ./pay

// A month's rosters, and what they make due to each member, in the order of the council's list.
data Reckoning { days: List<Day>, dues: List<Amount> }

// A month is slow to work out, and most routes pass through the same stages. So this keeps every
// member's due at each stage that it has seen.
pub type Dues { month: YearMonth, by_stage: Map<Stage, List<Amount>>, last: Reckoning? }

pub fn Dues.new(month: YearMonth) -> Dues { Dues { month, by_stage: Map(), last: none } }

fn Dues.work_out(edit self, council: Council, plan: Plan, stage: Stage) -> List<Amount> {
  days = holdings.days_by(council, plan.record_at(stage), council.period.days_of(@month))

  // Most corrections make no difference to most months.
  if @last is some(last) and last.days == days { return last.dues }

  dues = council.members.map(member => pay.month_pay(@month, days, council.waivers, member).due())
  @last = Reckoning { days, dues }
  dues
}

// `seat` is the member's place in the council's list.
fn Dues.at(edit self, council: Council, plan: Plan, stage: Stage, seat: Int) -> Amount {
  if @by_stage.get(stage) is some(dues) { return dues[seat] }

  dues = @work_out(council, plan, stage)
  @by_stage[stage] = dues
  dues[seat]
}

// The version that fits what the member was paid, or that comes closest, as a count of corrections.
pub fn Dues.closest_version(
  edit self,
  council: Council,
  plan: Plan,
  seat: Int,
  paid: Amount,
) -> Int {
  // This is how most payments are found, and it spares working out the other versions.
  for count, route in reverse plan.routes {
    if not route.has_two_holders and @at(council, plan, route.first, seat) == paid { return count }
  }

  var versions = List<Version>()
  for route in plan.routes {
    due = @at(council, plan, route.first, seat)
    versions.push(Version { due, has_two_holders: route.has_two_holders })
  }

  causes.latest_closest(paid, versions)
}

// What the member was due by the version after `since` corrections, and after each step from there.
pub fn Dues.along(edit self, council: Council, plan: Plan, since: Int, seat: Int) -> List<Amount> {
  var stage = plan.routes[since].first
  var dues: List<Amount> = [@at(council, plan, stage, seat)]
  for step in plan.routes[since].steps {
    stage.pending.remove(step.place)
    dues.push(@at(council, plan, stage, seat))
  }

  dues
}
