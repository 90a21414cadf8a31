// These tests run the real main on a simulated machine.
import server/scenarios { CommandResult, run_command }
import ./example {
  Entries, add, amend, amendment, begin, cancel, corrected_by, declining, end, example, payment,
  reopen, waiver,
}

const example_statement: Str = embed "../examples/statement.txt"
const example_schedule: Str = embed "../examples/schedule.txt"
const settled_example: Str = embed "../examples/settled.json"
const readme: Str = embed "../README.md"

const award: Text = amend("S1", "2026-04-01", `"uplift": 5`)
const own_corrections: List<Text> = [end("A1", "2026-05-31"), end("G2", "2026-04-30")]
const every_command: List<Text> = ["statement", "schedule", "rates"]

fn with_tool(scene: fn()) {
  scenarios.run(main, autostart: false, files: [("council.json", example().json)], scene)
}

// What the command prints for these entries, which it has to accept.
fn printed(command: Str, entries: Entries) -> Text {
  ran = run_command("{command} -", input: entries.json)
  expect (ran.exit_code, ran.stderr) == (0, "")
  ran.stdout
}

// The lines of the statement's first table.
fn lines_in(entries: Entries) -> List<Text> {
  printed("statement", entries).cut_text("\n\n").0.lines()[1..].map(line => line)
}

// The rows that this command prints, with one space between their words.
fn rows_of(command: Str, entries: Entries) -> List<Text> {
  printed(command, entries).lines()[1..].map(row => row.words().list().join(" "))
}

// A member's lines, and then their earned, waived, paid, arrears, recoveries and net.
fn account_of(member: Str, entries: Entries) -> List<Text> {
  rows_of("statement", entries)
    .filter_map(row => row.strip_prefix("{member} ").map(rest => "{rest}"))
}

fn expect_refused(entries: Entries, message: Str, commands: [Text] = every_command) {
  for command in commands {
    expect run_command("{command} -", input: entries.json)
      == CommandResult { exit_code: 1, stderr: "allowances: {message}\n" }
  }
}

// ---- The command line ----

test "the example's statement and schedule are printed as examples/ has them" with scenarios {
  with_tool(() => {
    expect run_command("statement council.json") == CommandResult { stdout: example_statement }
    expect run_command("schedule -", input: example().json)
      == CommandResult { stdout: example_schedule }
  })
}

test "the README shows the example's statement, and the one that's left once it's settled"
    with scenarios {
  with_tool(() => {
    settled = printed("statement", Entries { json: settled_example })
    expect settled.starts_with("No arrears or recoveries.")
    expect readme.contains(example_statement) and readme.contains(settled)
  })
}

test "a wrong command line or a missing file exits with 2" with scenarios {
  with_tool(() => {
    expect run_command("statement x")
      == CommandResult { exit_code: 2, stderr: "allowances: \"x\": no such file or folder\n" }
    expect run_command("pay council.json").exit_code == 2
    expect run_command("--help").stdout.contains("usage")
  })
}

// ---- Corrections to appointments, and which of them are named ----

test "every kind of correction can be entered" with scenarios {
  more = [reopen("G2"), cancel("A4"), add("A7", "Flo Reid", "Leader", "2026-06-01")]
  with_tool(() => {
    output = printed("statement", corrected_by(own_corrections + more))
    expect not output.contains("G2")
    expect output.contains("500.00  A4: Di Evans as Planning Chair was canceled")
    expect output.contains("A7: Flo Reid as Leader was recorded late, from 2026-06-01")
  })
}

test "an appointment's end that was taken away isn't blamed" with scenarios {
  changes = [end("A4", "2026-04-30"), end("A3", "2026-04-30"), reopen("A4")]
  with_tool(() => {
    expect lines_in(corrected_by(changes)) == [
      "Cy Okafor  2026-05             600.00  A3: Cy Okafor as Opposition Leader ended 2026-04-30",
      "Cy Okafor  2026-06             600.00  A3: Cy Okafor as Opposition Leader ended 2026-04-30",
      "Ed Novak   2026-05   300.00            A3: Cy Okafor as Opposition Leader ended 2026-04-30",
      "Ed Novak   2026-06   300.00            A3: Cy Okafor as Opposition Leader ended 2026-04-30",
    ]
  })
}

test "an appointment's end that was corrected is given by its final date" with scenarios {
  with_tool(() => {
    expect lines_in(corrected_by([end("A1", "2026-05-15"), end("A1", "2026-05-31")])) == [
      "Ann Price  2026-06            2,000.00  A1: Ann Price as Leader ended 2026-05-31",
      "Bo Singh   2026-06  1,000.00            A1: Ann Price as Leader ended 2026-05-31",
      "Ed Novak   2026-06    300.00            A1: Ann Price as Leader ended 2026-05-31",
    ]
  })
}

test "an appointment's corrections count as one, when its last was entered" with scenarios {
  changes = [end("A4", "2026-04-30"), end("A3", "2026-04-30"), end("A4", "2026-05-31")]
  with_tool(() => {
    expect lines_in(corrected_by(changes)) == [
      "Cy Okafor  2026-05             600.00  A3: Cy Okafor as Opposition Leader ended 2026-04-30",
      "Cy Okafor  2026-06             600.00  A3: Cy Okafor as Opposition Leader ended 2026-04-30",
      "Di Evans   2026-06             500.00  A4: Di Evans as Planning Chair ended 2026-05-31",
      "Ed Novak   2026-05   300.00            A3: Cy Okafor as Opposition Leader ended 2026-04-30",
      "Ed Novak   2026-06   300.00            A3: Cy Okafor as Opposition Leader ended 2026-04-30",
      "Flo Reid   2026-06   100.00            A3: Cy Okafor as Opposition Leader ended 2026-04-30",
    ]
  })
}

test "an appointment that was added and then canceled isn't blamed" with scenarios {
  changes: List<Text> = [
    end("A4", "2026-05-31"),
    add("A7", "Flo Reid", "Planning Chair", "2026-05-20"),
    add("A8", "Flo Reid", "Planning Chair", "2026-06-01"),
    cancel("A7"),
  ]
  with_tool(() => {
    expect lines_in(corrected_by(changes)) == [
      "Di Evans  2026-06             500.00  A4: Di Evans as Planning Chair ended 2026-05-31",
      "Flo Reid  2026-06   400.00            A8: Flo Reid as Planning Chair was recorded late, from 2026-06-01",
    ]
  })
}

test "an appointment that was added and then redated is given by its final first day"
    with scenarios {
  changes: List<Text> = [
    end("A4", "2026-05-31"),
    add("A7", "Flo Reid", "Planning Chair", "2026-05-20"),
    begin("A7", "2026-06-01"),
  ]
  with_tool(() => {
    expect lines_in(corrected_by(changes)) == [
      "Di Evans  2026-06             500.00  A4: Di Evans as Planning Chair ended 2026-05-31",
      "Flo Reid  2026-06   400.00            A7: Flo Reid as Planning Chair was recorded late, from 2026-06-01",
    ]
  })
}

test "if payroll followed a mistaken correction, its undoing is blamed" with scenarios {
  entries = corrected_by([end("A4", "2026-05-31"), reopen("A4")]).with_more_payments([
    payment("Di Evans", "2026-06", "-500.00"),
    payment("Ed Novak", "2026-06", "300.00"),
  ])
  with_tool(() => {
    expect lines_in(entries) == [
      "Di Evans  2026-06   500.00            A4: Di Evans as Planning Chair hasn't ended",
      "Ed Novak  2026-06             300.00  A4: Di Evans as Planning Chair hasn't ended",
    ]
  })
}

test "a reshuffle that's entered from the minutes names each half of a handover" with scenarios {
  var changes: List<Text> = [
    add("A7", "Flo Reid", "Planning Chair", "2026-06-01"),
    add("A8", "Ed Novak", "Leader", "2026-06-01"),
    end("A4", "2026-05-31"),
    end("A1", "2026-05-31"),
  ]
  if each(false, true) {
    changes.extend([end("A3", "2026-09-30"), end("A3", "2026-10-31")])
  }

  with_tool(() => {
    expect lines_in(corrected_by(changes)) == [
      "Ann Price  2026-06            2,000.00  A1: Ann Price as Leader ended 2026-05-31",
      "Di Evans   2026-06              500.00  A4: Di Evans as Planning Chair ended 2026-05-31",
      "Ed Novak   2026-06    300.00            A1: Ann Price as Leader ended 2026-05-31",
      "Ed Novak   2026-06  1,700.00            A8: Ed Novak as Leader was recorded late, from 2026-06-01",
      "Flo Reid   2026-06    400.00            A7: Flo Reid as Planning Chair was recorded late, from 2026-06-01",
    ]
  })
}

test "a successor who is entered early isn't blamed for someone else's resignation" with scenarios {
  changes: List<Text> = [
    add("A7", "Gil Shaw", "Leader", "2026-06-01"),
    end("A4", "2026-05-31"),
    end("A1", "2026-05-31"),
  ]
  with_tool(() => {
    expect lines_in(corrected_by(changes).with_member("Gil Shaw")) == [
      "Ann Price  2026-06            2,000.00  A1: Ann Price as Leader ended 2026-05-31",
      "Di Evans   2026-06              500.00  A4: Di Evans as Planning Chair ended 2026-05-31",
      "Ed Novak   2026-06    300.00            A4: Di Evans as Planning Chair ended 2026-05-31",
      "Gil Shaw   2026-06  2,000.00            A7: Gil Shaw as Leader was recorded late, from 2026-06-01",
    ]
  })
}

test "a payment is matched to a version with a shared post if no other fits" with scenarios {
  entries = corrected_by([add("A7", "Gil Shaw", "Leader", "2026-06-01"), cancel("A7")])
    .with_member("Gil Shaw")
    .with_more_payments([payment("Gil Shaw", "2026-06", "2000.00")])
  with_tool(() => {
    expect lines_in(entries)
      == ["Gil Shaw  2026-06           2,000.00  A7: Gil Shaw as Leader was canceled"]
  })
}

test "what's left of a recovery keeps its cause when someone else is corrected twice"
    with scenarios {
  changes = [end("A4", "2026-05-31"), end("A6", "2026-09-30"), end("A6", "2026-10-31")]
  entries = corrected_by(changes).with_more_payments([payment("Di Evans", "2026-06", "-400.00")])
  with_tool(() => {
    expect lines_in(entries) == [
      "Di Evans  2026-06             100.00  A4: Di Evans as Planning Chair ended 2026-05-31",
      "Ed Novak  2026-06   300.00            A4: Di Evans as Planning Chair ended 2026-05-31",
    ]
  })
}

test "what's left of a recovery keeps its cause when its own end was corrected twice"
    with scenarios {
  changes = [end("A1", "2026-05-15"), end("A1", "2026-05-31")]
  entries = corrected_by(changes).with_more_payments([payment("Ann Price", "2026-06", "-1500.00")])
  with_tool(() => {
    expect lines_in(entries) == [
      "Ann Price  2026-06              500.00  A1: Ann Price as Leader ended 2026-05-31",
      "Bo Singh   2026-06  1,000.00            A1: Ann Price as Leader ended 2026-05-31",
      "Ed Novak   2026-06    300.00            A1: Ann Price as Leader ended 2026-05-31",
    ]
  })
}

test "an id that's canceled and added again leaves a version that payroll may be taken to have followed"
    with scenarios {
  again = add("A5", "Ed Novak", "Audit Chair", "2025-05-20")
  with_tool(() => {
    expect lines_in(corrected_by([end("A4", "2026-05-31"), cancel("A5"), again])) == [
      "Di Evans  2026-06             500.00  A4: Di Evans as Planning Chair ended 2026-05-31",
      "Ed Novak  2026-06   300.00            A5: Ed Novak as Audit Chair was recorded late, from 2025-05-20",
    ]
  })
}

test "a payment doesn't say which line it settles, so it comes off the earliest" with scenarios {
  entries = corrected_by(own_corrections + [award])
    .with_more_payments([payment("Bo Singh", "2026-06", "100.00")])
  with_tool(() => {
    expect account_of("Bo Singh", entries).filter(line => line.starts_with("2026-06")) == [
      "2026-06 900.00 A1: Ann Price as Leader ended 2026-05-31",
      "2026-06 100.00 S1: the scheme was amended from 2026-04-01",
    ]
  })
}

// ---- Deputies ----

test "a deputy draws nothing if they cover a better-paid post that misses the cap" with scenarios {
  entries = corrected_by([end("A6", "2026-05-31")])
    .replacing(`"allowance": 2400}`, `"allowance": 9000, "deputy": "Planning Chair"}`)
  with_tool(() => {
    expect lines_in(entries) == [
      "Di Evans  2026-06             500.00  A6: Flo Reid as Licensing Chair ended 2026-05-31",
      "Ed Novak  2026-06   300.00            A6: Flo Reid as Licensing Chair ended 2026-05-31",
    ]
    expect rows_of("schedule", entries)
      .has("Di Evans 2026-06-01 2026-06-30 Licensing Chair (acting) A4 9,000.00 outside the cap")
  })
}

// The example with a Mayor, whose post is created on 2026-06-01 and filled three days later.
fn with_new_mayor() -> Entries {
  changes = [
    amend("S1", "2026-06-01", `"allowances": {"Mayor": 30000}`),
    add("A7", "Flo Reid", "Mayor", "2026-06-04"),
  ]
  corrected_by(changes)
    .with_more("posts", [`{"name": "Mayor", "allowance": 0, "deputy": "Deputy Leader"}`])
}

test "a post was vacant before it was created, so its deputy is paid for a short gap"
    with scenarios {
  with_tool(() => {
    expect lines_in(with_new_mayor()) == [
      "Bo Singh  2026-06    150.00            S1: the scheme was amended from 2026-06-01",
      "Di Evans  2026-06              450.00  A7: Flo Reid as Mayor was recorded late, from 2026-06-04",
      "Flo Reid  2026-06  2,160.00            A7: Flo Reid as Mayor was recorded late, from 2026-06-04",
    ]
  })
}

test "a holder on the day before a post is created keeps its deputy from being paid for the gap"
    with scenarios {
  entries = with_new_mayor().with_more("appointments", [
    `{"id": "A0", "member": "Flo Reid", "role": {"post": "Mayor"}, "from": "2026-05-31", "to": "2026-05-31"}`,
  ])
  with_tool(() => {
    expect lines_in(entries) == [
      "Di Evans  2026-06              450.00  A7: Flo Reid as Mayor was recorded late, from 2026-06-04",
      "Flo Reid  2026-06  2,160.00            A7: Flo Reid as Mayor was recorded late, from 2026-06-04",
    ]
  })
}

// ---- Amendments ----

test "a backdated award is named beside the corrections to appointments" with scenarios {
  a1 = "A1: Ann Price as Leader ended 2026-05-31"
  g2 = "G2: Ed Novak in group Green ended 2026-04-30"
  s1 = "S1: the scheme was amended from 2026-04-01"
  with_tool(() => {
    expect lines_in(corrected_by(own_corrections + [award])) == [
      "Ann Price  2026-04    100.00            {s1}",
      "Ann Price  2026-05    100.00            {s1}",
      "Ann Price  2026-06            2,000.00  {a1}",
      "Bo Singh   2026-04     50.00            {s1}",
      "Bo Singh   2026-05     50.00            {s1}",
      "Bo Singh   2026-06  1,000.00            {a1}",
      "Bo Singh   2026-06    100.00            {s1}",
      "Cy Okafor  2026-04     30.00            {s1}",
      "Cy Okafor  2026-05              600.00  {g2}",
      "Cy Okafor  2026-06              600.00  {g2}",
      "Di Evans   2026-04     25.00            {s1}",
      "Di Evans   2026-05     25.00            {s1}",
      "Di Evans   2026-06     25.00            {s1}",
      "Ed Novak   2026-05    300.00            {g2}",
      "Ed Novak   2026-05     15.00            {s1}",
      "Ed Novak   2026-06    300.00            {a1}",
      "Ed Novak   2026-06     15.00            {s1}",
      "Flo Reid   2026-06    100.00            {g2}",
      "Flo Reid   2026-06     10.00            {s1}",
    ]
  })
}

test "the scheme can change inside a month, and is only named if it was learned late"
    with scenarios {
  fields = `"cap": 3, "allowances": {"Leader": 27000}`
  late = corrected_by([amend("S1", "2026-06-16", fields)])
  in_time = corrected_by([]).with_amendments([amendment("S1", "2026-06-16", fields)])
  with_tool(() => {
    expect lines_in(late) == [
      "Ann Price  2026-06   125.00            S1: the scheme was amended from 2026-06-16",
      "Di Evans   2026-06             250.00  S1: the scheme was amended from 2026-06-16",
    ]
    expect rows_of("schedule", late) == [
      "Ann Price 2026-04-01 2026-06-15 Leader A1 24,000.00 payable",
      "Ann Price 2026-06-16 2026-06-30 Leader A1 27,000.00 payable",
      "Bo Singh 2026-04-01 2026-06-30 Deputy Leader A2 12,000.00 payable",
      "Cy Okafor 2026-04-01 2026-06-30 Opposition Leader A3 7,200.00 payable",
      "Di Evans 2026-04-01 2026-06-15 Planning Chair A4 6,000.00 payable",
      "Di Evans 2026-06-16 2026-06-30 Planning Chair A4 6,000.00 outside the cap",
      "Ed Novak 2026-04-01 2026-06-30 Audit Chair A5 3,600.00 outside the cap",
      "Flo Reid 2026-04-01 2026-06-30 Licensing Chair A6 2,400.00 outside the cap",
    ]
    expect lines_in(in_time) == [
      "Ann Price  2026-06   125.00            A1: not paid as recorded",
      "Di Evans   2026-06             250.00  A4: not paid as recorded",
    ]
  })
}

// An `order` that begins with the example's three leaders, and goes on with these chairs.
fn order_with(chairs: [Str]) -> Text {
  rest = chairs.map(chair => "\"{chair} Chair\"").join(", ")
  `"order": ["Leader", "Deputy Leader", "Opposition Leader", ` + rest + "]"
}

test "an amendment can change which of a member's posts they draw" with scenarios {
  fields =
    `"allowances": {"Licensing Chair": 9000}, ` + order_with(["Licensing", "Planning", "Audit"])
  entries = corrected_by([amend("S1", "2026-06-01", fields)])
    .replacing(`"A6", "member": "Flo Reid"`, `"A6", "member": "Di Evans"`)
  with_tool(() => {
    expect lines_in(entries)
      == ["Di Evans  2026-06   250.00            S1: the scheme was amended from 2026-06-01"]
    expect rows_of("schedule", entries).filter(row => row.starts_with("Di Evans 2026-06-01")) == [
      "Di Evans 2026-06-01 2026-06-30 Licensing Chair A6 9,000.00 payable",
      "Di Evans 2026-06-01 2026-06-30 Planning Chair A4 6,000.00 another post comes first",
    ]
  })
}

// The example where the Leader's rise from May was recorded in time, and paid.
fn with_paid_rise(changes: [Text]) -> Entries {
  corrected_by(changes)
    .with_amendments([amendment("S1", "2026-05-01", `"allowances": {"Leader": 30000}`)])
    .replacing(`"2026-05", "amount": 2000.00`, `"2026-05", "amount": 2500.00`)
    .replacing(`"2026-06", "amount": 2000.00`, `"2026-06", "amount": 2500.00`)
}

test "an amendment that was paid can be redated or canceled" with scenarios {
  with_tool(() => {
    expect printed("statement", with_paid_rise([])).starts_with("No arrears or recoveries.")
    expect lines_in(with_paid_rise([begin("S1", "2026-06-01")]))
      == ["Ann Price  2026-05             500.00  S1: the scheme was amended from 2026-06-01"]
    expect lines_in(with_paid_rise([cancel("S1")])) == [
      "Ann Price  2026-05             500.00  S1: the amendment was canceled",
      "Ann Price  2026-06             500.00  S1: the amendment was canceled",
    ]
  })
}

test "an amendment that's entered again keeps its turn on its day, and counts last" with scenarios {
  entries = corrected_by([
    amend("S1", "2026-06-01", `"allowances": {"Leader": 3000}`),
    amend("S2", "2026-06-01", `"uplift": 10`),
    cancel("S1"),
    amend("S1", "2026-06-01", `"allowances": {"Leader": 30000}`),
  ])
  with_tool(() => {
    expect rows_of("schedule", entries)[1]
      == "Ann Price 2026-06-01 2026-06-30 Leader A1 33,000.00 payable"
    expect lines_in(entries) == [
      "Ann Price  2026-06   200.00            S2: the scheme was amended from 2026-06-01",
      "Ann Price  2026-06   550.00            S1: the scheme was amended from 2026-06-01",
      "Bo Singh   2026-06   100.00            S2: the scheme was amended from 2026-06-01",
      "Cy Okafor  2026-06    60.00            S2: the scheme was amended from 2026-06-01",
      "Di Evans   2026-06    50.00            S2: the scheme was amended from 2026-06-01",
    ]
  })
}

test "an amendment with only empty allowances changes no report" with scenarios {
  entries = corrected_by(own_corrections + [amend("S1", "2026-05-01", `"allowances": {}`)])
  with_tool(() => {
    for command in every_command {
      expect printed(command, entries) == printed(command, example())
    }
  })
}

// ---- Full and yearly waivers ----

test "a full waiver covers a rise, and a yearly one stays its amount" with scenarios {
  s1 = amend("S1", "2026-06-01", `"uplift": 10, "allowances": {"Opposition Leader": 0}`)
  entries = corrected_by([s1])
    .with_more_waivers([
      `{"member": "Ann Price", "from": "2026-06-01"}`,
      waiver("Bo Singh", `"yearly": 12000`, from: "2026-06-01"),
    ])
    .without_payment("Ann Price", "2026-06", "2000.00")
    .without_payment("Bo Singh", "2026-06", "1000.00")
  with_tool(() => {
    expect lines_in(entries) == [
      "Bo Singh   2026-06   100.00            S1: the scheme was amended from 2026-06-01",
      "Cy Okafor  2026-06             600.00  S1: the scheme was amended from 2026-06-01",
      "Di Evans   2026-06    50.00            S1: the scheme was amended from 2026-06-01",
      "Ed Novak   2026-06   330.00            S1: the scheme was amended from 2026-06-01",
    ]
  })
}

test "yearly waivers of different amounts add up" with scenarios {
  entries = example().with_more_waivers([waiver("Flo Reid", `"yearly": 600`)])
  with_tool(() => {
    expect account_of("Flo Reid", entries) == [
      "2026-06 50.00 G2: Ed Novak in group Green ended 2026-04-30",
      "200.00 150.00 0.00 50.00 0.00 50.00",
    ]
  })
}

test "a waiver's null field counts as left out" with scenarios {
  only_declines = waiver("Bo Singh", `"yearly": null, "declines": "S1"`)
  full = waiver("Bo Singh", `"declines": null`)
  with_tool(() => {
    expect account_of("Bo Singh", corrected_by([award]).with_more_waivers([only_declines]))
      == ["3,150.00 150.00 3,000.00 0.00 0.00 0.00"]
    expect account_of("Bo Singh", corrected_by([award]).with_more_waivers([full]))[3..]
      == ["3,150.00 3,150.00 3,000.00 0.00 3,000.00 -3,000.00"]
  })
}

// ---- Declining amendments ----

test "a member who declines an award has no arrears from it, and nothing else changes"
    with scenarios {
  entries = corrected_by([award]).with_more_waivers([declining("Bo Singh", "S1")])
  s1 = "S1: the scheme was amended from 2026-04-01"
  with_tool(() => {
    expect lines_in(entries) == [
      "Ann Price  2026-04   100.00            {s1}",
      "Ann Price  2026-05   100.00            {s1}",
      "Ann Price  2026-06   100.00            {s1}",
      "Cy Okafor  2026-04    30.00            {s1}",
      "Cy Okafor  2026-05    30.00            {s1}",
      "Cy Okafor  2026-06    30.00            {s1}",
      "Di Evans   2026-04    25.00            {s1}",
      "Di Evans   2026-05    25.00            {s1}",
      "Di Evans   2026-06    25.00            {s1}",
    ]
    expect account_of("Bo Singh", entries) == ["3,150.00 150.00 3,000.00 0.00 0.00 0.00"]
    expect rows_of("schedule", entries)[1]
      == "Bo Singh 2026-04-01 2026-06-30 Deputy Leader A2 12,600.00 payable"
    for command in ["schedule", "rates"] {
      expect rows_of(command, entries) == rows_of(command, corrected_by([award]))
    }
  })
}

test "a declined rise stays declined in the post that a correction moves a member to"
    with scenarios {
  changes = own_corrections + [award]
  entries = corrected_by(changes).with_more_waivers([declining("Bo Singh", "S1")])
  with_tool(() => {
    expect account_of("Bo Singh", entries) == [
      "2026-06 1,000.00 A1: Ann Price as Leader ended 2026-05-31",
      "4,200.00 200.00 3,000.00 1,000.00 0.00 1,000.00",
    ]
    expect rows_of("statement", entries).filter(row => not row.starts_with("Bo Singh"))
      == rows_of("statement", corrected_by(changes)).filter(row => not row.starts_with("Bo Singh"))
  })
}

test "a rise can be declined for part of a month" with scenarios {
  in_may = waiver("Ann Price", `"to": "2026-05-31", "declines": "S1"`, from: "2026-05-16")
  s1 = "S1: the scheme was amended from 2026-04-01"
  with_tool(() => {
    expect account_of("Ann Price", corrected_by([award]).with_more_waivers([in_may])) == [
      "2026-04 100.00 {s1}",
      "2026-05 48.39 {s1}",
      "2026-06 100.00 {s1}",
      "6,300.00 51.61 6,000.00 248.39 0.00 248.39",
    ]
  })
}

test "an uplift after a declined rise builds on the old rate, unless it's declined too"
    with scenarios {
  changes = [award, amend("S2", "2026-06-01", `"uplift": 10`)]
  waivers = [declining("Ann Price", "S1"), declining("Ann Price", "S2")]
  with_tool(() => {
    expect account_of("Ann Price", corrected_by(changes).with_more_waivers(waivers[..1])) == [
      "2026-06 200.00 S2: the scheme was amended from 2026-06-01",
      "6,510.00 310.00 6,000.00 200.00 0.00 200.00",
    ]
    expect account_of("Ann Price", corrected_by(changes).with_more_waivers(waivers))
      == ["6,510.00 510.00 6,000.00 0.00 0.00 0.00"]
  })
}

test "a yearly waiver comes off what's left once a rise is declined" with scenarios {
  yearly = waiver("Bo Singh", `"yearly": 1200`, from: "2026-06-01")
  with_tool(() => {
    expect account_of("Bo Singh", corrected_by([award])
        .with_more_waivers([declining("Bo Singh", "S1"), yearly]))
      == ["2026-06 100.00 A2: not paid as recorded", "3,150.00 250.00 3,000.00 0.00 100.00 -100.00"]
  })
}

test "a member can decline the place that a higher cap gives them" with scenarios {
  entries = corrected_by([amend("S1", "2026-06-01", `"cap": 5`)])
    .with_more_waivers([declining("Ed Novak", "S1")])
  with_tool(() => {
    expect printed("statement", entries).starts_with("No arrears or recoveries.")
    expect account_of("Ed Novak", entries) == ["300.00 300.00 0.00 0.00 0.00 0.00"]
  })
}

test "a waiver follows an id that's canceled, entered again or redated" with scenarios {
  waivers = [declining("Bo Singh", "S1")]
  canceled = corrected_by([award, cancel("S1")]).with_more_waivers(waivers)
  again = corrected_by([award, cancel("S1"), amend("S1", "2026-05-01", `"uplift": 10`)])
    .with_more_waivers(waivers)
  redated = corrected_by([award, begin("S1", "2026-06-01")]).with_more_waivers(waivers)
  with_tool(() => {
    expect printed("statement", canceled).starts_with("No arrears or recoveries.")
    expect account_of("Bo Singh", canceled) == ["3,000.00 0.00 3,000.00 0.00 0.00 0.00"]
    expect account_of("Bo Singh", again) == ["3,200.00 200.00 3,000.00 0.00 0.00 0.00"]
    expect account_of("Bo Singh", redated) == ["3,050.00 50.00 3,000.00 0.00 0.00 0.00"]
  })
}

test "a rise that's entered again under just the same id stays declined" with scenarios {
  entries =
    corrected_by([award, cancel("S1"), award]).with_more_waivers([declining("Bo Singh", "S1")])
  with_tool(() => {
    expect account_of("Bo Singh", entries) == ["3,150.00 150.00 3,000.00 0.00 0.00 0.00"]
  })
}

test "a declined rise is due again if a later amendment's allowances include it" with scenarios {
  restated = amend("S2", "2026-06-01", `"allowances": {"Deputy Leader": 12600}`)
  entries = corrected_by([award, restated]).with_more_waivers([declining("Bo Singh", "S1")])
  with_tool(() => {
    expect account_of("Bo Singh", entries) == [
      "2026-06 50.00 S2: the scheme was amended from 2026-06-01",
      "3,150.00 100.00 3,000.00 50.00 0.00 50.00",
    ]
  })
}

test "a member draws nothing if a rise that they decline makes a post outside the cap their best-paid"
    with scenarios {
  entries = corrected_by([amend("S1", "2026-06-01", `"allowances": {"Licensing Chair": 9000}`)])
    .replacing(`"A6", "member": "Flo Reid"`, `"A6", "member": "Di Evans"`)
    .with_more_waivers([declining("Di Evans", "S1")])
  with_tool(() => {
    expect lines_in(entries) == [
      "Di Evans  2026-06             500.00  S1: the scheme was amended from 2026-06-01",
      "Ed Novak  2026-06   300.00            S1: the scheme was amended from 2026-06-01",
    ]
    expect account_of("Di Evans", entries).last() == "1,000.00 0.00 1,500.00 0.00 500.00 -500.00"
  })
}

// The example where a cut of 10%, S0, was recorded in time and paid. Bo Singh declines these ids.
fn after_cut(changes: [Text], ids: [Str]) -> Entries {
  monthly = [
    ("Ann Price", "1800.00"),
    ("Bo Singh", "900.00"),
    ("Cy Okafor", "540.00"),
    ("Di Evans", "450.00"),
  ]
  payments = ["2026-04", "2026-05", "2026-06"].flat_map(
    month => monthly.map(((member, amount)) => payment(member, month, amount))
  )
  corrected_by(changes)
    .with_amendments([amendment("S0", "2026-04-01", `"uplift": -10`)])
    .with_more_waivers(ids.map(id => declining("Bo Singh", id)))
    .with_only("payments", payments)
}

test "declining a cut as well as a rise doesn't pay the rise" with scenarios {
  s1 = "S1: the scheme was amended from 2026-04-01"
  with_tool(() => {
    no_line: List<Text> = ["2,835.00 135.00 2,700.00 0.00 0.00 0.00"]
    expect account_of("Bo Singh", after_cut([award], ["S1"])) == no_line
    expect account_of("Bo Singh", after_cut([award], ["S0", "S1"])) == no_line
    expect account_of("Bo Singh", after_cut([award], ["S0"])) == [
      "2026-04 45.00 {s1}",
      "2026-05 45.00 {s1}",
      "2026-06 45.00 {s1}",
      "2,835.00 0.00 2,700.00 135.00 0.00 135.00",
    ]
  })
}

test "a member who declines three amendments is due the least, even if that's without two"
    with scenarios {
  changes = [award, amend("S2", "2026-06-01", `"allowances": {"Deputy Leader": 11400}`)]
  with_tool(() => {
    expect account_of("Bo Singh", after_cut(changes, ["S0", "S1", "S2"]))
      == ["2,840.00 140.00 2,700.00 0.00 0.00 0.00"]
  })
}

test "declining a lower cap as well as a higher one doesn't pay for the place" with scenarios {
  entries = corrected_by([amend("S1", "2026-06-01", `"cap": 4`)])
    .with_amendments([amendment("S0", "2026-06-01", `"cap": 3`)])
    .with_more_waivers([declining("Di Evans", "S0"), declining("Di Evans", "S1")])
    .without_payment("Di Evans", "2026-06", "500.00")
  with_tool(() => {
    expect printed("statement", entries).starts_with("No arrears or recoveries.")
    expect account_of("Di Evans", entries) == ["1,500.00 500.00 1,000.00 0.00 0.00 0.00"]
  })
}

test "a member may decline ten amendments on one day, and every command refuses eleven"
    with scenarios {
  changes = List.filled_by(11, at => amend("S{at + 1}", "2026-04-01", `"uplift": 1`))
  waivers = List.filled_by(11, at => declining("Bo Singh", "S{at + 1}"))
  s11 = "S11: the scheme was amended from 2026-04-01"
  with_tool(() => {
    expect account_of("Bo Singh", corrected_by(changes).with_more_waivers(waivers[..10])) == [
      "2026-04 10.00 {s11}",
      "2026-05 10.00 {s11}",
      "2026-06 10.00 {s11}",
      "3,347.01 317.01 3,000.00 30.00 0.00 30.00",
    ]
    expect_refused(
      corrected_by(changes).with_more_waivers(waivers),
      `"Bo Singh" declines more than ten amendments on 2026-04-01`,
    )
  })
}

// ---- The schedule and the rates ----

test "a schedule's row isn't split where a post with no allowance stops meeting its group's rule"
    with scenarios {
  entries = example().replacing("7200", "0")
  with_tool(() => {
    expect rows_of("schedule", entries).filter(row => row.starts_with("Cy"))
      == ["Cy Okafor 2026-04-01 2026-06-30 Opposition Leader A3 0.00 no allowance"]
  })
}

test "the rates list every post for each run of days" with scenarios {
  s2 = amend("S2", "2026-01-01", `"uplift": 3.33, "allowances": {"Leader": 25000}`)
  entries = corrected_by([s2]).with_amendments([amendment("S1", "2026-05-16", `"uplift": 2.5`)])
  with_tool(() => {
    expect printed("rates", entries).lines() == [
      "From        To          Cap  Post                  A year",
      "2026-04-01  2026-05-15    4  Leader             25,000.00",
      "2026-04-01  2026-05-15    4  Deputy Leader      12,399.60",
      "2026-04-01  2026-05-15    4  Opposition Leader   7,439.76",
      "2026-04-01  2026-05-15    4  Planning Chair      6,199.80",
      "2026-04-01  2026-05-15    4  Audit Chair         3,719.88",
      "2026-04-01  2026-05-15    4  Licensing Chair     2,479.92",
      "2026-05-16  2026-06-30    4  Leader             25,625.00",
      "2026-05-16  2026-06-30    4  Deputy Leader      12,709.59",
      "2026-05-16  2026-06-30    4  Opposition Leader   7,625.75",
      "2026-05-16  2026-06-30    4  Planning Chair      6,354.80",
      "2026-05-16  2026-06-30    4  Audit Chair         3,812.88",
      "2026-05-16  2026-06-30    4  Licensing Chair     2,541.92",
    ]
  })
}

// ---- Refusals ----

test "a mistake in the entries exits with 1, and prints no report" with scenarios {
  (text, mistake, message) = each(
    ("waivers", "wavers", "line 31: wavers isn't allowed here. Did you mean waivers?"),
    ("24000", "-1", `"scheme.posts[0].allowance": must be 0 to 100000000000`),
    ("2026-06-30", "2026-03-30", `"period": the period ends before it begins`),
    (`, "to": "2026-05-31"`, "", `"corrections[0]": the correction gives no date`),
    (`"G2", "to"`, `"G9", "to"`, `there's no appointment "G9"`),
    (`"yearly"`, `"to": "2026-03-31", "yearly"`, `"waivers[0]": the waiver ends before it begins`),
  )
  with_tool(() => expect_refused(example().replacing(text, mistake), message))
}

test "a refusal says which appointments contradict each other" with scenarios {
  (correction, message) = each(
    (end("A1", "2020-01-01"), `a correction makes "A1" end before it begins`),
    (
      add("A7", "Flo Reid", "Planning Chair", "2026-05-20"),
      `appointments "A4" and "A7" both fill one post on 2026-05-20`,
    ),
    (
      `{"change": "add", "id": "G9", "member": "Ed Novak", "role": {"group": "Green"}, "from": "2026-04-30"}`,
      `appointments "G2" and "G9" both put one member in a group on 2026-04-30`,
    ),
  )
  with_tool(() => expect_refused(corrected_by([correction] + own_corrections), message))
}

test "every command refuses an amendment's id that's entered again in another spelling"
    with scenarios {
  id = each("s1", "S1 ")
  changes = [award, cancel("S1"), amend(id, "2026-04-01", `"uplift": 5`)]
  with_tool(() => {
    for entries in [
      corrected_by(changes).with_more_waivers([declining("Bo Singh", "S1")]),
      corrected_by(changes),
    ] {
      expect_refused(entries, "the ids \"S1\" and \"{id}\" differ only in case or outer spaces")
    }
  })
}

test "every command refuses an appointment's id that's entered again in another spelling"
    with scenarios {
  with_tool(() => {
    expect_refused(
      corrected_by([cancel("A5"), add("a5", "Ed Novak", "Audit Chair", "2025-05-20")]),
      `the ids "A5" and "a5" differ only in case or outer spaces`,
    )
  })
}

test "every command refuses an amendment that gives none of its four changes" with scenarios {
  with_tool(
    () => expect_refused(
      corrected_by([`{"change": "amend", "id": "S1", "from": "2026-06-01"}`]),
      `"corrections[0]": the amendment gives no uplift, allowances, cap or order`,
    )
  )
}

test "every command refuses a mistake in an amendment's fields" with scenarios {
  (fields, message) = each(
    (`"allowances": {"leader": 1}`, `there's no post "leader"`),
    (order_with(["Planning", "Licensing"]), `the order in "S1" leaves out "Audit Chair"`),
    (
      order_with(["Planning", "Audit", "Licensing", "Audit"]),
      `the post "Audit Chair" is listed twice`,
    ),
    (`"uplift": 100.01`, `"corrections[0].uplift": must be -100 to 100`),
    (`"uplift": -100.01`, `"corrections[0].uplift": must be -100 to 100`),
    (`"uplift": 2.125`, `"corrections[0].uplift": must have at most 2 digits after the point`),
    (
      `"allowances": {"Leader": 100000000000.01}`,
      `"corrections[0].allowances.*, line 27": must be 0 to 100000000000`,
    ),
    (
      `"allowances": {"Leader": 1, "Leader": 2}`,
      `"corrections[0].allowances.*, line 27": appears twice`,
    ),
  )
  with_tool(() => expect_refused(corrected_by([amend("S1", "2026-06-01", fields)]), message))
}

fn small_rise(id: Str) -> Text { amend(id, "2026-06-01", `"uplift": 1`) }

test "every command refuses an amendment that contradicts the other entries" with scenarios {
  largest = amend("S2", "2026-05-01", `"allowances": {"Leader": 100000000000}`)
  with_tool(() => {
    expect_refused(
      corrected_by([small_rise("a1")]),
      `the ids "A1" and "a1" differ only in case or outer spaces`,
    )
    expect_refused(
      corrected_by([cancel("A1"), small_rise("A1")]),
      `the id "A1" is used for both an appointment and an amendment`,
    )
    expect_refused(
      corrected_by([small_rise("S1"), end("S1", "2026-06-30")]),
      `a correction gives the amendment "S1" a "to"`,
    )
    expect_refused(
      corrected_by([small_rise("S1"), largest]),
      `"S1" takes the allowance of "Leader" over 100 billion`,
    )
  })
}

test "every command refuses a waiver that declines no amendment, or has a yearly too"
    with scenarios {
  with_tool(() => {
    for yearly in [600, 0] {
      both = waiver("Bo Singh", `"declines": "S1", "yearly": ` + "{yearly}")
      expect_refused(
        corrected_by([award]).with_more_waivers([both]),
        `"waivers[0]": the waiver has both yearly and declines`,
      )
    }

    for id in ["S9", "s1", "A1", "S1 ", ""] {
      expect_refused(
        corrected_by([award]).with_more_waivers([declining("Bo Singh", id)]),
        "there's no amendment \"{id}\"",
      )
    }
  })
}

test "every command refuses a yearly waiver that's entered twice" with scenarios {
  with_tool(() => {
    for fields in [`"yearly": 1200`, `"to": null, "yearly": 1200`, `"yearly": 1200.00`] {
      expect_refused(
        example().with_more_waivers([waiver("Flo Reid", fields)]),
        `a yearly waiver by "Flo Reid" from 2026-04-01 is listed twice, so if both are meant, enter their sum`,
      )
    }
  })
}

test "a statement's refusal says which payment is impossible" with scenarios {
  (month, amount, message) = each(
    ("2026-07", "1", `a payment to "Ann Price" is for 2026-07, which is outside the period`),
    ("2026-04", "-2000.01", `more was recovered from "Ann Price" for 2026-04 than was paid`),
    ("2026-04", "100000000000", `the payments to "Ann Price" for 2026-04 come to over 100 billion`),
  )
  entries = example().with_more_payments([payment("Ann Price", month, amount)])
  with_tool(() => expect_refused(entries, message, ["statement"]))
}

test "a payment to an unlisted member is refused by a statement, and ignored by the other commands"
    with scenarios {
  entries = example().with_more_payments([payment("Gil Shaw", "2026-07", "1.00")])
  with_tool(() => {
    expect_refused(entries, `there's no member "Gil Shaw"`, ["statement"])
    for command in ["schedule", "rates"] {
      expect printed(command, entries) == printed(command, example())
    }
  })
}

test "a statement refuses part of a month, and a schedule takes it" with scenarios {
  (from, to) = each(("2026-04-16", "2026-06-30"), ("2026-04-01", "2026-06-15"))
  entries = corrected_by([]).with_period(from, to)
  message = "a statement needs whole months, so make the period run from 2026-04-01 to 2026-06-30"
  with_tool(() => {
    expect_refused(entries, message, ["statement"])
    expect printed("schedule", entries).contains("Ann Price  {from}  {to}  Leader")
  })
}

test "a statement refuses a leap February without its 29th" with scenarios {
  unpaid = corrected_by([]).with_only("payments", [])
  message = "a statement needs whole months, so make the period run from 2028-02-01 to 2028-02-29"
  with_tool(() => {
    expect_refused(unpaid.with_period("2028-02-01", "2028-02-28"), message, ["statement"])
    expect lines_in(unpaid.with_period("2028-02-01", "2028-02-29"))[0]
      == "Ann Price  2028-02  2,000.00            A1: not paid as recorded"
  })
}
