// The scheme day by day, after every correction.
import time { Date, epoch_day }
import ./amendments { quiet_day_keeps_scheme, scheme_on }
import ./checks { has_clear_ids, has_clear_waivers, is_within_limit }
import ./corrections { final_record }
import ./council { Council, Scheme }
import ./holdings { scheme_for }
import ./records

// A run of days with the same cap, order and allowances.
pub data Run { from: Date, to: Date, scheme: Scheme }

// Whether the runs cover just these days, one after another, and each differs from the one before.
spec fn are_longest(runs: [Run], first: Int, last: Int) -> Bool {
  runs.size > 0
    and epoch_day(runs[0].from) == first
    and epoch_day(runs[runs.size - 1].to) == last
    and (every run in runs { run.from <= run.to })
    and every i in 1..runs.size {
      epoch_day(runs[i].from) == epoch_day(runs[i - 1].to) + 1
        and runs[i].scheme != runs[i - 1].scheme
    }
}

// Whether each of the run's days has its scheme, after every correction.
spec fn is_final(council: Council, run: Run) -> Bool {
  every day in epoch_day(run.from)..=epoch_day(run.to) {
    run.scheme == scheme_for(council, final_record(council), day)
  }
}

// Returns the period's longest runs, by date. It fails with a Problem if the entries can't be
// worked out.
pub fn runs(council: Council) -> List<Run> {
  spec first = epoch_day(council.period.from)
  claim if succeeds { are_longest(result, first, epoch_day(council.period.to)) }
  claim if succeeds {
    is_within_limit(council) and every run in result { is_final(council, run) }
  }

  claim if succeeds { has_clear_ids(council) and has_clear_waivers(council) }

  checks.check_entries(council)
  amendments = records.amendments_of(council, corrections.corrected(council))
  var found = List<Run>()
  for at, date in council.period.from.through(council.period.to) {
    invariant if at == 0 { found.is_empty() } else { are_longest(found, first, first + at - 1) }
    invariant every run in found { is_final(council, run) }

    if not found.is_empty() and amendments.all(each => each.from != date) {
      proof quiet_day_keeps_scheme(council.scheme, amendments, first + at - 1)
    } else {
      scheme = scheme_on(council.scheme, amendments, date)
      if found.last()?.scheme != scheme { found.push(Run { from: date, to: date, scheme }) }
    }

    prove found[found.size - 1].scheme == scheme_for(council, final_record(council), first + at)
    found[found.size - 1].to = date
  }

  found
}
