// These tests run the real main on a simulated machine.
import server/scenarios { CommandResult, run_command }

const example: Str = embed "../examples/council.json"
const example_statement: Str = embed "../examples/statement.txt"
const example_schedule: Str = embed "../examples/schedule.txt"

fn with_tool(scene: fn()) {
  scenarios.run(main, autostart: false, files: [("council.json", example)], scene)
}

test "the example's reports" with scenarios {
  with_tool(() => {
    expect run_command("statement council.json") == CommandResult { stdout: example_statement }
    expect run_command("schedule -", input: example) == CommandResult { stdout: example_schedule }
  })
}

test "a wrong command line or a missing file exits with 2" with scenarios {
  with_tool(() => {
    expect run_command("statement x")
      == CommandResult { exit_code: 2, stderr: "allowances: \"x\": no such file or folder\n" }
    expect run_command("pay council.json").exit_code == 2
    expect run_command("--help").stdout.contains("usage")
  })
}

// Expects the example to be refused once this text in it is replaced.
fn expect_refusal(text: Str, replacement: Str, message: Str) {
  expect run_command("statement -", input: example.replace(text, replacement))
    == CommandResult { exit_code: 1, stderr: "allowances: {message}\n" }
}

test "a mistake in the entries exits with 1, and prints no report" with scenarios {
  with_tool(() => {
    expect_refusal("waivers", "wavers", "line 31: wavers isn't allowed here. Did you mean waivers?")
    expect_refusal("24000", "-1", `"scheme.posts[0].allowance": must be 0 to 100000000000`)
    expect_refusal("2026-06-30", "2026-03-30", `"period": the period ends before it begins`)
    expect_refusal(`, "to": "2026-05-31"`, "", `"corrections[0]": the correction gives no date`)
    expect_refusal(`"G2", "to"`, `"G9", "to"`, `there's no appointment "G9"`)
    expect_refusal(
      `"yearly"`,
      `"to": "2026-03-31", "yearly"`,
      `"waivers[0]": the waiver ends before it begins`,
    )
  })
}

test "every kind of correction can be entered" with scenarios {
  more = """
    "2026-04-30"},
    \{"change": "redate", "id": "G2", "to": null},
    \{"change": "cancel", "id": "A4"},
    \{"change": "add", "id": "A7", "member": "Flo Reid", "role": \{"post": "Leader"},
      "from": "2026-06-01"}
    """
  with_tool(() => {
    printed = run_command("statement -", input: example.replace(`"2026-04-30"}`, more)).stdout
    expect not printed.contains("G2")
    expect printed.contains("500.00  A4: Di Evans as Planning Chair was canceled")
    expect printed.contains("A7: Flo Reid as Leader was recorded late, from 2026-06-01")
  })
}
