// Compares what each member was paid with what was due, and says why they differ.
//
// The search for a month's causes has three parts. closest.stet finds the version of the record
// that the payment followed. walks.stet works out the member's due at each stage from there to the
// final version, in the order that counting.stet gives. explanations.stet divides the gap among
// those steps.
part statement_rules, proofs/statement

import time { Date, YearMonth, epoch_day }
import ./amendments { has_full_orders }
import ./causes { Named, is_last_word, is_true_of }
import ./checks { has_clear_ids, has_clear_waivers, is_within_limit }
import ./clashes { has_no_clashes, has_shared_post }
import ./closest { closest_version, is_as_likely, miss_after }
import ./corrections { final_record, record_after }
import ./council { Amendment, Council }
import ./counting { caught_up, step_count, step_of }
import ./days { Day, are_days_by, days_by }
import ./declines { are_at_stake }
import ./dues { Dues, are_remembered }
import ./explanations { Explanation, Share, is_part_of, lasting_gap }
import ./holdings { places_on }
import ./money { Amount, Money }
import ./pay { Pay, due_by, earned_by, has_waived_all, is_pay_for, parts_in, unwaived_by }
import ./payments { Payroll, adds_up, paid_to }
import ./places { Place }
import ./plans { Plan, is_plan }
import ./records { Entry, appointments_in, entry_for, first_record, has_unique_ids }
import ./walks

pub type Cause =
  | correction(Corrected)  // An appointment was recorded late, redated or canceled.
  | amendment(Amended)     // An amendment to the scheme was.
  | payment(Mispaid)

pub type Corrected = causes.Corrected
pub type Amended = causes.Amended

// The payments were wrong in a way that no correction explains.
pub data Mispaid {
  appointments: List<Text>,  // the ids of those that were payable in the month
}

// Arrears are positive, and a recovery is negative.
pub data Difference { amount: Money, cause: Cause }

pub data MonthAccount { month: YearMonth, pay: Pay, paid: Amount, differences: List<Difference> }

// It has the months in which the member earned or was paid anything.
pub data Account { member: Text, months: List<MonthAccount> }

// What the council owes the member.
pub fn Account.arrears(self) -> Money {
  claim if every entry in @months { settles(entry) } {
    result.units == @months.sum(entry => listed_arrears(entry))
  }

  @months.sum(each => max(each.pay.due() - each.paid, 0))
}

// What the member owes the council.
pub fn Account.recoveries(self) -> Money {
  claim if every entry in @months { settles(entry) } {
    result.units == @months.sum(entry => listed_recoveries(entry))
  }

  @months.sum(each => max(each.paid - each.pay.due(), 0))
}

fn payable_appointments(days: [Day], member: Str) -> List<Text> {
  claim are_payable(result, days, member)

  var ids = List<Text>()
  for day in days {
    if day.roster.paid_post(member) is some(holding) { ids.push_unique(holding.appointment) }
  }

  ids
}

// Shares out a member's month among the steps from the version after `since` corrections.
fn explanation_from(
  council: Council,
  plan: Plan,
  edit dues: Dues,
  since: Int,
  seat: Int,
  paid: Amount,
) -> Explanation {
  spec member = council.members[seat]
  proved require is_plan(council, plan) and are_remembered(council, dues.month, dues)
  proved require 0 <= since <= council.corrections.size and 0 <= seat < council.members.size
  proved require paid.units == paid_to(council.payments, member, dues.month)
  claim are_remembered(council, old dues.month, dues)
  claim explains(council, member, dues.month, since, result)

  trail = walks.trail_from(council, plan, edit dues, since, seat, paid)
  proof late_dues_are_enough(
    paid.units,
    dues_from(council, member, dues.month, since),
    trail.dues.map(due => due.units),
  )
  explanations.explain(paid, trail.dues, trail.first_step)
}

// How many corrections a member's payment is taken to have followed, and how the later ones explain
// the gap. A payment that was partly settled may come closest to a version that it never followed,
// so the first record is taken if that leaves less unexplained.
fn best_explanation(
  council: Council,
  plan: Plan,
  edit dues: Dues,
  seat: Int,
  paid: Amount,
) -> (Int, Explanation) {
  spec member = council.members[seat]
  proved require is_plan(council, plan) and are_remembered(council, dues.month, dues)
  proved require 0 <= seat < council.members.size
  proved require paid.units == paid_to(council.payments, member, dues.month)
  claim are_remembered(council, old dues.month, dues)
  claim result.0 == followed(council, member, dues.month)
  claim explains(council, member, dues.month, result.0, result.1)

  closest = closest_version(council, plan, edit dues, seat, paid)
  prove closest == latest_closest(council, member, dues.month, council.corrections.size)
  from_closest = explanation_from(council, plan, edit dues, closest, seat, paid)
  if from_closest.unexplained != 0 {
    from_first = explanation_from(council, plan, edit dues, 0, seat, paid)
    if from_first.unexplained.abs() < from_closest.unexplained.abs() { return (0, from_first) }
  }

  (closest, from_closest)
}

// The lines that give this explanation of a member's month. `days` are its final rosters.
fn differences_for(
  council: Council,
  plan: Plan,
  since: Int,
  explanation: Explanation,
  days: [Day],
  member: Str,
) -> List<Difference> {
  proved require is_plan(council, plan) and 0 <= since <= council.corrections.size
  proved require every share in explanation.shares { share.step < step_count(council, since) }
  claim are_lines_of(council, since, explanation, days, member, result)

  var differences = List<Difference>()
  for share in explanation.shares {
    invariant every i, difference in differences {
      is_line_of(council, since, explanation.shares[i], difference)
    }

    proof counting.each_counts_once(council, since, share.step)
    named = plan.cause(council, since, plan.routes[since].steps[share.step].number)
      else panic("a step that moves someone's pay changes its entry")
    cause: Cause = match take named {
      :appointment(corrected) => :correction(corrected)
      :amendment(amended) => :amendment(amended)
    }

    differences.push(Difference { amount: share.amount, cause })
  }

  if explanation.unexplained != 0 {
    differences.push(Difference {
      amount: explanation.unexplained,
      cause: :payment(Mispaid { appointments: payable_appointments(days, member) }),
    })
  }

  differences
}

// Each member's account for this month, in the order of the council's list.
fn month_accounts(
  council: Council,
  plan: Plan,
  month: YearMonth,
  payroll: Payroll,
) -> List<MonthAccount> {
  proved require is_accepted(council)
    and is_plan(council, plan)
    and adds_up(payroll, council.payments)
  claim result.size == council.members.size and every i, entry in result {
    entry.month == month and is_right(council, council.members[i], entry)
  }

  latest = plan.routes[council.corrections.size].record
  amendments = declines.amendments_at_stake(council, latest)
  days = days_by(council, latest, council.period.days_of(month))
  prove are_days_by(council, final_record(council), council.period.days_of(month), days)
  var entries = List<MonthAccount>(), dues = Dues(month)
  for seat, member in council.members {
    invariant are_remembered(council, month, dues) and entries.size == seat

    // The members so far have accounts that keep every rule.
    invariant every i, entry in entries {
      entry.month == month and is_right(council, council.members[i], entry)
    }

    paid = payroll.paid(member, month)
    (since, explanation) = best_explanation(council, plan, edit dues, seat, paid)
    entry = MonthAccount {
      month,
      pay: pay.month_pay(council, amendments, month, days, member),
      paid,
      differences: differences_for(council, plan, since, explanation, days, member),
    }

    proof account_is_right(council, amendments, member, days, explanation, entry)
    entries.push(entry)
  }

  entries
}

// Returns an account for each member, in the order of the council's list. It fails with a Problem
// if the entries can't be worked out.
pub fn reconcile(council: Council) -> List<Account> {
  claim if succeeds {
    every account in result {
      every entry in account.months {
        settles(entry) and honors_waivers(council, account.member, entry)
      }
    }
  }

  // The record has no clashes, and every payment belongs to some account.
  claim if succeeds {
    has_no_clashes(appointments_in(final_record(council))) and every payment in council.payments {
      council.members.has(payment.member) and council.period.months().has(payment.month)
    }
  }

  claim if succeeds { is_within_limit(council) }

  // A month's payment is never set against part of that month.
  claim if succeeds {
    every month in council.period.months() { is_worked_out_whole(council, month) }
  }

  // No member or month is left out, or listed twice.
  claim if succeeds {
    result.size == council.members.size and every i, account in result {
      account.member == council.members[i]
        and is_complete(council, account.member, account.months, council.period.months())
    }
  }

  // Money that a member waived never comes back as arrears.
  claim if succeeds {
    every account in result {
      every entry in account.months {
        returns_nothing_waived(council, account.member, entry)
          and owes_only_for_unwaived(council, account.member, entry)
      }
    }
  }

  // Nor is a waiver passed over because its member's name, or the id that it declines, is
  // misspelled. None is taken twice.
  claim if succeeds { has_clear_ids(council) and has_clear_waivers(council) }
  claim if succeeds {
    every waiver in council.waivers { council.members.has(waiver.member) }
  }

  // What was earned, waived and paid is what the rules give, after every correction.
  claim if succeeds {
    every account in result {
      every entry in account.months { has_true_amounts(council, account.member, entry) }
    }
  }

  // Whatever a cause says is true of the record after every correction.
  claim if succeeds {
    every account in result {
      every entry in account.months {
        has_true_causes(final_record(council), entry)
          and lists_payable(council, account.member, entry)
      }
    }
  }

  // A difference is only blamed on an appointment or an amendment whose correction moved that
  // member's pay that way.
  claim if succeeds {
    every account in result {
      every entry in account.months { blames_fairly(council, account.member, entry) }
    }
  }

  // A correction that was withdrawn before payroll acted on it is never blamed.
  claim if succeeds {
    every account in result {
      every entry in account.months {
        blames_nothing_withdrawn(council, account.member, entry)
          and trusts_payroll(council, account.member, entry)
      }
    }
  }

  // Settling part of a month's difference never leaves the rest without a cause.
  claim if succeeds {
    every account in result {
      every entry in account.months { explains_part_settled(council, account.member, entry) }
    }
  }

  checks.check_entries(council)
  checks.check_whole_months(council.period)
  payroll = Payroll.of(council)
  plan = Plan.of(council)
  var accounts = council.members.map(member => Account { member, months: [] })
  months = council.period.months()
  for done, month in months {
    invariant every account in accounts {
      every entry in account.months { is_right(council, account.member, entry) }
    }

    invariant every i, account in accounts { account.member == council.members[i] }
    invariant every account in accounts {
      is_complete(council, account.member, account.months, months[..done])
    }

    for at, entry in month_accounts(council, plan, month, payroll) {
      proof one_more_month(council, accounts[at].member, accounts[at].months, months[..done], entry)
      if entry.pay.earned > 0 or entry.paid > 0 { accounts[at].months.push(entry) }
    }
  }

  accounts
}
