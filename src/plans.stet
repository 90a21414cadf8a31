// All that the search for causes needs to know about the corrections, whichever member and month
// it's for.
import time { YearMonth }
import ./amendments { has_full_orders }
import ./causes { Named, is_last_word, is_true_of }
import ./clashes { has_no_clashes }
import ./corrections { final_record, is_corrected_again, record_after }
import ./council { Council }
import ./counting { Outcome, Route, are_outcomes, are_routes, put_right, put_right_to }
import ./pay { due_by }
import ./records { Entry, appointments_in, first_record, has_unique_ids }
import ./shortcuts { Shortcuts, Stage, are_shortcuts }

// `routes[since]` starts from the version after that many corrections.
pub type Plan {
  outcomes: List<Outcome>,
  pub readonly routes: List<Route>,
  pub readonly shortcuts: Shortcuts,
}

pub spec fn is_plan(council: Council, plan: Plan) -> Bool {
  has_unique_ids(first_record(council))
    and has_full_orders(council)
    and has_no_clashes(appointments_in(final_record(council)))
    and are_outcomes(council, plan.outcomes)
    and plan.routes.size == council.corrections.size + 1
    and are_routes(council, plan.routes)
    and are_shortcuts(council, plan.shortcuts)
}

pub fn Plan.of(council: Council) -> Plan {
  proved require has_unique_ids(first_record(council)) and has_full_orders(council)
  proved require has_no_clashes(appointments_in(final_record(council)))
  claim if succeeds { is_plan(council, result) }

  outcomes = counting.outcomes_of(council)
  routes = counting.routes_of(council, outcomes)
  shortcuts = Shortcuts.of(council, outcomes, routes)
  Plan { outcomes, routes, shortcuts }
}

// The record as it stands at this stage.
pub fn Plan.record_at(self, stage: Stage) -> List<Entry> {
  claim every council: Council {
    if is_plan(council, self) { result == put_right(council, stage.base, stage.pending) }
  }

  var record = @routes[stage.base].record
  for index in stage.base..@outcomes.size {
    invariant every council: Council {
      if is_plan(council, self) {
        record == put_right_to(council, stage.base, stage.pending, index)
      }
    }

    outcome = @outcomes[index]
    if outcome.is_last and not stage.pending.has(index + 1) {
      records.set_entry(edit record, outcome.id, outcome.entry)
    }
  }

  record
}

// What the corrections since the version `since` did to the entry whose last one has this number.
// Returns none if they left it as it was.
pub fn Plan.cause(self, council: Council, since: Int, number: Int) -> Named? {
  proved require is_plan(council, self) and not is_corrected_again(council, number)
  claim if result is some(cause) {
    cause.number() == number
      and is_last_word(council, cause)
      and is_true_of(final_record(council), cause)
  }

  outcome = @outcomes[number - 1]
  before = records.entry_of(@routes[since].record, outcome.id)
  causes.merged(council, since, number, before, outcome.entry)
}

// Whether the version after `count` corrections is sure to pay this month just as the next one
// does, since the correction between them doesn't reach it.
pub fn Plan.pays_as_next(self, council: Council, count: Int, month: YearMonth) -> Bool {
  proved require is_plan(council, self) and 0 <= count < council.corrections.size
  claim every member: Text {
    if result {
      due_by(council, record_after(council, count), member, month)
        == due_by(council, record_after(council, count + 1), member, month)
    }
  } by {
    shortcuts.version_pays(council, @shortcuts, count, member, month)
  }

  not @shortcuts.correction_reaches[count].meets(month)
}
