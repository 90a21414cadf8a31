// Compares what each member was paid with what was due, and says why they differ.
part statement_rules, proofs/statement

import time { Date, YearMonth, epoch_day }
import ./causes { is_part_of }
import ./checks { has_no_clashes }
import ./corrections {
  are_numbered, caught_up, entry_for, final_record, has_unique_ids, is_corrected_again,
  is_last_word, is_true_of, record_after, replayed,
}
import ./council { Appointment, Council }
import ./holdings { Day, are_days_by, days_by, places_on }
import ./money { Amount, Money }
import ./pay { Pay, due_by, earned_by, has_waived_all, is_pay_for, parts_in, unwaived_by }
import ./payments { Payroll, adds_up, paid_to }
import ./places { Place }

pub type Cause = correction(Corrected) | payment(Mispaid)

pub type Corrected = corrections.Corrected

// The payments were wrong in a way that no correction explains.
pub data Mispaid {
  appointments: List<Text>,  // the ids of those that were payable in the month
}

// Arrears are positive, and a recovery is negative.
pub data Difference { amount: Money, cause: Cause }

pub data MonthAccount { month: YearMonth, pay: Pay, paid: Amount, differences: List<Difference> }

// It has the months in which the member earned or was paid anything.
pub data Account { member: Text, months: List<MonthAccount> }

// What the council owes the member.
pub fn Account.arrears(self) -> Money {
  claim if every entry in @months { settles(entry) } {
    result.units == @months.sum(entry => listed_arrears(entry))
  }

  @months.sum(each => max(each.pay.due() - each.paid, 0))
}

// What the member owes the council.
pub fn Account.recoveries(self) -> Money {
  claim if every entry in @months { settles(entry) } {
    result.units == @months.sum(entry => listed_recoveries(entry))
  }

  @months.sum(each => max(each.paid - each.pay.due(), 0))
}

// A month's rosters by each version of the record. `causes[i]` turned `versions[i]` into the next.
data History { versions: List<List<Day>>, causes: List<Corrected> }
  where versions.size == causes.size + 1

// Makes these changes to the record as it stood after `since` corrections. It leaves out those that
// make no difference to this month.
fn history_of(council: Council, month: YearMonth, since: Int, changes: [Corrected]) -> History {
  proved require are_numbered(changes, since, council.corrections.size)
  claim if succeeds { is_of_month(council, month, result) }
  claim if succeeds {
    every cause in result.causes { changes.has(cause) }
  }

  claim if succeeds { are_numbered(result.causes, since, council.corrections.size) }
  claim if succeeds {
    replays(council, month, since, changes, result.versions, result.causes)
  }

  dates = council.period.days_of(month)
  var appointments = corrections.version(council, since), causes = List<Corrected>()
  var versions: List<List<Day>> = [days_by(council, appointments, dates)]
  for at, change in changes {
    spec done = if at == 0 { since } else { changes[at - 1].number }

    invariant versions.size == causes.size + 1 and are_numbered(causes, since, done)
    invariant appointments == replayed(record_after(council, since), changes[..at], done)
    invariant replays(council, month, since, changes[..at], versions, causes)

    proof corrections.replay_has_ended(
      record_after(council, since),
      changes[..at],
      done,
      change.number,
    )
    change.replay(edit appointments)
    days = days_by(council, appointments, dates)
    proof replays_one_more(council, month, since, changes[..at + 1], versions, causes, days)
    if days != versions[versions.size - 1] {
      versions.push(days)
      causes.push(change)
    }
  }

  History { versions, causes }
}

// How many corrections the record had when the member was paid, given its history as it was
// entered. Payments don't say, so this takes the latest version that comes closest to what was
// paid.
fn corrections_followed(
  council: Council,
  month: YearMonth,
  entered: History,
  member: Str,
  paid: Amount,
) -> Int {
  proved require is_as_entered(council, month, entered)
  proved require paid.units == paid_to(council.payments, member, month)
  claim is_latest_closest(council, member, month, council.corrections.size, result)

  dues = entered.versions.map(days => pay.month_pay(month, days, council.waivers, member).due())
  prove every count in 0..=council.corrections.size {
    dues[causes_up_to(entered.causes, count)].units
      == due_by(council, record_after(council, count), member, month)
  } by {
    days = days_after(entered, count)
    pay.pay_follows_record(
      council,
      record_after(council, count),
      member,
      month,
      days,
      pay.month_pay(month, days, council.waivers, member),
    )
  }

  proof causes_are_counted(entered.causes, council.corrections.size)
  next = entered.causes.get(causes.latest_closest(paid, dues)) else return council.corrections.size
  next.number - 1
}

fn payable_appointments(days: [Day], member: Str) -> List<Text> {
  claim are_payable(result, days, member)

  var ids = List<Text>()
  for day in days {
    if day.roster.paid_post(member) is some(holding) { ids.push_unique(holding.appointment) }
  }

  ids
}

// The first `since` corrections aren't blamed.
fn month_account(
  council: Council,
  month: YearMonth,
  history: History,
  since: Int,
  member: Str,
  paid: Amount,
) -> MonthAccount {
  proved require 0 <= since <= council.corrections.size
    and catches_up(council, month, since, history)
  proved require every cause in history.causes { is_last_word(council, cause) }
  claim result.month == month and result.paid == paid and settles(result)
  claim is_in_order(result.differences)
    and lists_payable_on(history.versions[history.causes.size], member, result)
  claim every difference in result.differences {
    moved_pay(council, member, month, since, difference)
  }

  claim every count in since..=council.corrections.size {
    if due_caught_up(council, member, month, since, count) == paid.units {
      blames_only_after(result, count)
    }
  }

  claim is_pay_for(
    month,
    history.versions[history.causes.size],
    council.waivers,
    member,
    result.pay,
  )
  claim if history.versions[history.causes.size].all(
    day => has_waived_all(council.waivers, member, day.date)
  ) {
    result.pay.due() == 0
  }

  claim every difference in result.differences {
    if difference.cause is :correction(cause) { history.causes.has(cause) }
  }

  first = history.causes.count(cause => cause.number <= since)
  pays = history.versions[first..].map(days => pay.month_pay(month, days, council.waivers, member))
  proof causes_are_counted(history.causes, council.corrections.size)
  prove every count in since..=council.corrections.size {
    first <= causes_up_to(history.causes, count)
      and pays[causes_up_to(history.causes, count) - first].due().units
        == due_caught_up(council, member, month, since, count)
  } by {
    pay.pay_follows_record(
      council,
      caught_up(council, since, count),
      member,
      month,
      days_after(history, count),
      pays[causes_up_to(history.causes, count) - first],
    )
  }

  explanation = causes.explain(paid, pays.map(each => each.due()))
  var differences = explanation.shares.map(share => Difference {
    amount: share.amount,
    cause: :correction(history.causes[first + share.step]),
  })

  prove every i, share in explanation.shares {
    moved_pay(council, member, month, since, differences[i])
  } by {
    cause = history.causes[first + share.step]
    prove since < cause.number <= council.corrections.size
  }

  latest = history.causes.size
  if explanation.unexplained != 0 {
    appointments = payable_appointments(history.versions[latest], member)
    differences.push(Difference {
      amount: explanation.unexplained,
      cause: :payment(Mispaid { appointments }),
    })
  }

  MonthAccount { month, pay: pays[latest - first], paid, differences }
}

// Each member's account for this month, in the order of the council's list.
fn month_accounts(council: Council, month: YearMonth, payroll: Payroll) -> List<MonthAccount> {
  proved require is_accepted(council) and adds_up(payroll, council.payments)
  claim if succeeds {
    result.size == council.members.size and every i, entry in result {
      entry.month == month and is_right(council, council.members[i], entry)
    }
  }

  // If no correction was corrected, none can be out of date, and so all of them are looked at.
  superseded = corrections.superseded(council)
  prove has_repeats(council) == not superseded.is_empty()
  entered: History? = if superseded.is_empty() {
    none
  } else {
    history_of(council, month, 0, corrections.as_entered(council))
  }

  var entries = List<MonthAccount>()
  var histories = Map<Int, History>()  // by how many corrections they start after
  for at, member in council.members {
    invariant every start, history in histories {
      is_of_month(council, month, history)
        and catches_up(council, month, start, history)
        and every cause in history.causes {
          is_true_of(final_record(council), cause) and is_last_word(council, cause)
        }
    }

    invariant entries.size == at

    // The members so far have accounts that keep every rule.
    invariant every i, entry in entries {
      entry.month == month and is_right(council, council.members[i], entry)
    }

    paid = payroll.paid(member, month)
    since = entered.map(each => corrections_followed(council, month, each, member, paid)) else 0
    proof followed_is_found(council, member, month, since)

    // Merging from further back gives the same later steps, unless that takes in a superseded
    // correction. So members can share a history, which is slow to work out.
    start = superseded.last_where(number => number <= since) else 0
    history = histories.get_or_insert_by(
      start,
      () => history_of(council, month, start, corrections.merged_since(council, start)),
    )

    proof history_is_shared(council, month, start, since, history)
    entry = month_account(council, month, history, since, member, paid)
    proof account_is_right(council, member, history, entry)
    entries.push(entry)
  }

  entries
}

// Returns an account for each member, in the order of the council's list. It fails with a Problem
// if the entries can't be worked out.
pub fn reconcile(council: Council) -> List<Account> {
  claim if succeeds {
    every account in result {
      every entry in account.months {
        settles(entry) and honors_waivers(council, account.member, entry)
      }
    }
  }

  // The record has no clashes, and every payment belongs to some account.
  claim if succeeds {
    has_no_clashes(final_record(council)) and every payment in council.payments {
      council.members.has(payment.member) and council.period.months().has(payment.month)
    }
  }

  // A month's payment is never set against part of that month.
  claim if succeeds {
    every month in council.period.months() { is_worked_out_whole(council, month) }
  }

  // No member or month is left out, or listed twice.
  claim if succeeds {
    result.size == council.members.size and every i, account in result {
      account.member == council.members[i]
        and is_complete(council, account.member, account.months, council.period.months())
    }
  }

  // Money that a member waived never comes back as arrears.
  claim if succeeds {
    every account in result {
      every entry in account.months {
        returns_nothing_waived(council, account.member, entry)
          and owes_only_for_unwaived(council, account.member, entry)
      }
    }
  }

  // Nor is a waiver passed over because its member's name is misspelled.
  claim if succeeds {
    every waiver in council.waivers { council.members.has(waiver.member) }
  }

  // What was earned, waived and paid is what the rules give, after every correction.
  claim if succeeds {
    every account in result {
      every entry in account.months { has_true_amounts(council, account.member, entry) }
    }
  }

  // Whatever a cause says about an appointment is true of the record after every correction.
  claim if succeeds {
    every account in result {
      every entry in account.months {
        has_true_causes(final_record(council), entry)
          and lists_payable(council, account.member, entry)
      }
    }
  }

  // A difference is only blamed on an appointment whose correction moved that member's pay that
  // way.
  claim if succeeds {
    every account in result {
      every entry in account.months { blames_fairly(council, account.member, entry) }
    }
  }

  // A correction that was withdrawn before payroll acted on it is never blamed.
  claim if succeeds {
    every account in result {
      every entry in account.months {
        blames_nothing_withdrawn(council, account.member, entry)
          and trusts_payroll(council, account.member, entry)
      }
    }
  }

  checks.check_entries(council)
  checks.check_whole_months(council.period)
  payroll = Payroll.of(council)
  var accounts = council.members.map(member => Account { member, months: [] })
  months = council.period.months()
  for done, month in months {
    invariant every account in accounts {
      every entry in account.months { is_right(council, account.member, entry) }
    }

    invariant every i, account in accounts { account.member == council.members[i] }
    invariant every account in accounts {
      is_complete(council, account.member, account.months, months[..done])
    }

    for at, entry in month_accounts(council, month, payroll) {
      proof one_more_month(council, accounts[at].member, accounts[at].months, months[..done], entry)
      if entry.pay.earned > 0 or entry.paid > 0 { accounts[at].months.push(entry) }
    }
  }

  accounts
}
