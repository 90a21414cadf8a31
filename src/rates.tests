import ./council { Amendment }
import ./problems { Problem }
import ./samples { award, canceled, date, full_council, set_to, started }

fn dates_of(sample: Council) -> List<Text> { runs(sample).map(run => "{run.from} {run.to}") }

test "with no amendments, the whole period has the original scheme" {
  sample = full_council()
  expect runs(sample)
    == [Run { from: date("2026-04-01"), to: date("2026-06-30"), scheme: sample.scheme }]
}

test "a new cap, order or allowance begins a run, even for one day" {
  var sample = full_council()
  sample.amendments = [
    set_to("S1", "2026-06-30", "Audit", 1),
    Amendment { id: "S2", from: date("2026-04-02"), cap: 2 },
    Amendment {
      id: "S3",
      from: date("2026-05-01"),
      order: ["Leader", "Deputy", "Audit", "Planning"],
    },
  ]
  expect dates_of(sample) == [
    "2026-04-01 2026-04-01",
    "2026-04-02 2026-04-30",
    "2026-05-01 2026-06-29",
    "2026-06-30 2026-06-30",
  ]
}

test "an amendment that changes nothing, or is outside the period, begins no run" {
  var sample = full_council()
  sample.amendments = [
    award("S1", "2026-05-01", 0),
    award("S2", "2026-06-01", 100),
    award("S3", "2026-06-01", -50),
    award("S4", "2026-07-01", 1),
    award("S5", "0001-01-01", 1),
  ]
  expect dates_of(sample) == ["2026-04-01 2026-06-30"]
  expect runs(sample)[0].scheme.posts[0].allowance == 24_240
}

test "the runs are those after every correction" {
  var sample = full_council()
  sample.amendments = [award("S1", "2026-05-01", 1), award("S2", "2026-06-01", 1)]
  sample.corrections = [started("S1", "2026-05-10"), canceled("S2")]
  expect dates_of(sample) == ["2026-04-01 2026-05-09", "2026-05-10 2026-06-30"]
}

test "the rates take part of a month, and the calendar's last day" {
  var sample = Council { ..full_council(), amendments: [award("S1", "9999-12-31", 1)] }
  sample.period.to = date("9999-12-31")
  sample.period.from = date("9999-12-20")
  expect dates_of(sample) == ["9999-12-20 9999-12-30", "9999-12-31 9999-12-31"]
}

test "the rates check the entries first" {
  expect runs(Council { ..full_council(), members: [] }) fails Problem.unknown(:member, "Ann")
}
