// Lays out the library's answers for a clerk to read.
import unicode
import ./council { NewDates }
import ./money { Money }
import ./places { Status }
import ./rates { Run }
import ./schedule { Spell }
import ./statement { Account, Amended, Cause, Corrected }

fn figure(amount: Money) -> Text { amount.text().with_commas() }

fn describe_dates(dates: NewDates) -> Text {
  var parts = List<Text>()
  if dates.from is some(from) { parts.push("began {from}") }
  if dates.to is some(end) {
    parts.push(if end is some(to) { "ended {to}" } else { "hasn't ended" })
  }

  parts.join(" and ")
}

fn describe_correction(corrected: Corrected) -> Text {
  appointment = corrected.appointment
  role = match appointment.role {
    :post(name) => "as {name}"
    :group(name) => "in group {name}"
  }

  change = match corrected.correction {
    :add(added) => "was recorded late, from {added.from}"
    :redate(dates) => describe_dates(dates)
    :cancel(_) => "was canceled"
    :amend(_) => panic("no id is both an appointment's and an amendment's")
  }

  "{appointment.id}: {appointment.member} {role} {change}"
}

fn describe_amendment(amended: Amended) -> Text {
  amendment = amended.amendment
  if amended.is_canceled { return "{amendment.id}: the amendment was canceled" }
  "{amendment.id}: the scheme was amended from {amendment.from}"
}

fn describe_cause(cause: Cause) -> Text {
  match cause {
    :correction(corrected) => describe_correction(corrected)
    :amendment(amended) => describe_amendment(amended)
    :payment(mispaid) if mispaid.appointments.is_empty() => "paid when no post was payable"
    :payment(mispaid) => "{mispaid.appointments.join(", ")}: not paid as recorded"
  }
}

// A table of every difference, and then one of each member's totals.
pub fn statement_text(accounts: [Account]) -> Text {
  var lines: List<List<Text>> = [["Member", "Month", "Arrears", "Recovery", "Cause"]]
  var totals: List<List<Text>> = [
    ["Member", "Earned", "Waived", "Paid", "Arrears", "Recoveries", "Net"],
  ]
  for account in accounts {
    if account.months.is_empty() { continue }
    for entry in account.months {
      for difference in entry.differences {
        size = figure(difference.amount.abs())
        lines.push([
          account.member,
          "{entry.month}",
          if difference.amount > 0 { size } else { "" },
          if difference.amount < 0 { size } else { "" },
          describe_cause(difference.cause),
        ])
      }
    }

    totals.push([
      account.member,
      figure(account.months.sum(entry => entry.pay.earned)),
      figure(account.months.sum(entry => entry.pay.waived)),
      figure(account.months.sum(entry => entry.paid)),
      figure(account.arrears()),
      figure(account.recoveries()),
      figure(account.arrears() - account.recoveries()),
    ])
  }

  differences = if lines.size == 1 {
    "No arrears or recoveries.\n"
  } else {
    unicode.format_table(lines, [:left, :left, :right, :right])
  }

  by_member = unicode.format_table(totals, [:left, :right, :right, :right, :right, :right, :right])
  "{differences}\n{by_member}"
}

table describe_status(status: Status) -> Str {
  :paid           => "payable"
  :outside_cap    => "outside the cap"
  :has_other_post => "another post comes first"
  :not_eligible   => "party group doesn't qualify"
  :no_allowance   => "no allowance"
}

pub fn schedule_text(spells: [Spell]) -> Text {
  var rows: List<List<Text>> = [["Member", "From", "To", "Post", "Appointment", "A year", "Status"]]
  for spell in spells {
    holding = spell.place.holding
    rows.push([
      holding.member,
      "{spell.from}",
      "{spell.to}",
      if holding.is_acting { "{holding.post} (acting)" } else { holding.post },
      holding.appointment,
      figure(holding.allowance),
      describe_status(spell.place.status),
    ])
  }

  unicode.format_table(rows, [:left, :left, :left, :left, :left, :right])
}

pub fn rates_text(runs: [Run]) -> Text {
  var rows: List<List<Text>> = [["From", "To", "Cap", "Post", "A year"]]
  for run in runs {
    for post in run.scheme.posts {
      rows.push(["{run.from}", "{run.to}", "{run.scheme.cap}", post.name, figure(post.allowance)])
    }
  }

  unicode.format_table(rows, [:left, :left, :right, :left, :right])
}
