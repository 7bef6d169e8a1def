// These tests run the real main on a simulated machine.
import server/scenarios { CommandResult, run_command }
import ./assessment { Assessment }

const readme: Str = embed "../README.md"
const bulbs: Str = embed "../examples/bulbs.json"
const routers: Str = embed "../examples/routers.json"
const lamps: Str = embed "../examples/lamps.json"
const packs: Str = embed "../examples/packs.json"
const routers_statement: Str = embed "../examples/routers.txt"

fn with_tool(scene: fn()) {
  scenarios.run(main, autostart: false, files: [("routers.json", routers)], scene)
}

// Runs the example with one piece of its text replaced.
fn run_changed(from_text: Str, to_text: Str) -> CommandResult {
  run_command("-", input: routers.replace(from_text, to_text))
}

fn refusal(message: Str) -> CommandResult {
  CommandResult { exit_code: 1, stderr: "liability: {message}\n" }
}

test "README.md's first example runs as shown" with scenarios {
  with_tool(() => {
    printed = run_command("-", input: bulbs).stdout
    expect readme.contains("```json\n{bulbs}```")
    expect readme.contains("$ tmp/main examples/bulbs.json\n{printed}```")
  })
}

test "the example prints the same from a file and from standard input" with scenarios {
  with_tool(() => {
    expect run_command("routers.json") == CommandResult { stdout: routers_statement }
    expect run_command("-", input: routers) == CommandResult { stdout: routers_statement }
  })
}

test "--json prints the library's answer" with scenarios {
  with_tool(() => {
    printed = json.decode_strict<Assessment>(run_command("--json routers.json").stdout)
    expect printed == assess(json.decode<Cancellation>(routers)) and printed.payment == 22_873
  })
}

test "--json keeps the names that other programs read" with scenarios {
  with_tool(() => {
    printed = run_command("--json routers.json").stdout.words().list().join("")
    expect printed.starts_with(`{"payment":22873.00,"lines":[{"part":"router",`)
    expect printed.contains(
      [
        `{"part":"chip","claimed":2200,"rejected":{"after_cut":0,"beyond_forecast":0,`,
        `"too_early":600,"inside_assemblies":400,"paid_before":100,"still_needed":150,`,
        `"other_use":0,"returnable":200,"not_cut":0},"payable":750,"price":12.500000,`,
        `"charge":9375.00,"credited":0,"credit":0.00}`,
      ].join("")
    )
  })
}

test "a credit has a table of its own" with scenarios {
  with_tool(() => {
    printed = run_changed(`"paid_before": [`, `"paid_before": [{"part": "board", "quantity": 30},`)
    expect printed.stdout.contains("""
      Paid before, now in assemblies  Units  Price     Amount
      board                              30  45.00  -1,350.00
      """)
    expect printed.stdout.ends_with("Justified payment: 21,523.00\n")
  })
}

test "a lot can be marked as built in" with scenarios {
  with_tool(() => {
    // The rejected routers hold 1,500 resistors, which other products will use.
    printed = run_changed(`"quantity": 9000`, `"quantity": 9000, "built_in": true`).stdout
    expect printed.contains("resistor     7,500  already counted inside assemblies")
    expect printed.ends_with("Justified payment: 22,862.50\n")
  })
}

test "a mistake in the case is refused, and nothing is printed" with scenarios {
  with_tool(() => {
    expect run_changed("9000", "2.5") == refusal(`"claimed[5].quantity": must be a whole number`)
    expect run_changed("9000", "-1") == refusal(`"claimed[5].quantity": must be at least 0`)
    expect run_changed("5000", "0") == refusal(`"parts[5].pack_size": must be at least 1`)
    expect run_changed("paid_before", "paid")
      == refusal("line 34: the name at column 3 isn't allowed here. Did you mean paid_before?")
    expect run_changed(`"name": "chip"`, `"name": "ship"`)
      == refusal(`"chip" isn't among the parts`)
    expect run_changed(`"cut_on": "2027-03-01"`, `"cut_on": "2027-03-02"`)
      == refusal("no forecast was issued on 2027-03-02, the day of the cut")
    expect run_changed("9000", "{Int.max_value()}").exit_code == 0
    expect run_changed("1200", "{Int.max_value()}")
      == refusal("a quantity or an amount is too large to work out exactly")
  })
}

test "a field that could be misread is refused, and not rounded or skipped" with scenarios {
  with_tool(() => {
    expect run_changed(`"returns"`, `"paid_before"`) == refusal(`"paid_before": appears twice`)
    expect run_changed("0.0015", "0.0000015")
      == refusal(`"parts[5].price": must have at most 6 digits after the point`)
    expect run_changed("0.0015", "-1") == refusal(`"parts[5].price": must be at least 0`)
    expect run_changed(`"lead_days": 60`, `"lead_days": 65536`)
      == refusal(`"parts[4].lead_days": must be 0 to 65535`)
    expect run_changed(`"firm_days": 21`, `"firm_days": 65536`)
      == refusal(`"parts[0].firm_days": must be 0 to 65535`)
    expect run_changed(`"firm_days"`, `"firm_day"`)
      == refusal(`"parts[0]": line 4: firm_day isn't allowed here. Did you mean firm_days?`)
    expect run_changed(`"delivered": [{"part": "router", "quantity": 200}],`, "")
      == refusal(`"delivered": is needed`)
  })
}

test "a case that contradicts itself is refused with the part, and the day or the numbers"
    with scenarios {
  with_tool(() => {
    expect run_changed(`"name": "modem"`, `"name": "chip"`)
      == refusal(`"chip" is among the parts twice`)
    expect run_changed(`"product": "modem"`, `"product": "router"`)
      == refusal(`"router" has two forecasts issued on 2026-11-02`)
    expect run_changed(`"cut_on": "2027-03-01"`, `"cut_on": "2027-02-28"`)
      == refusal(`the forecast for "router" issued on 2027-03-01 is later than the cut`)
    expect run_changed(
      `"returns"`,
      `"removed": [{"part": "chip", "quantity": 200, "cut_on": "2027-03-01"}], "returns"`,
    ) == refusal(`"chip" was removed under a cut on 2027-03-01, which isn't before this one`)
    expect run_command("-", input: packs.replace("500", "501")) == refusal(
      `"lamp" has 501 delivered, but a demand of only 500, past and future: `
        + "forecasts must include delivered units"
    )
    expect run_changed("2027-08-01", "2026-11-01") == refusal(
      `the forecast for "modem" issued on 2026-11-02 has demand that's due before that day`
    )
  })
}

fn run_lamps(from_text: Str, to_text: Str) -> CommandResult {
  run_command("-", input: lamps.replace(from_text, to_text))
}

test "the example with orders prints its tables" with scenarios {
  with_tool(() => {
    expect run_command("-", input: lamps) == CommandResult {
      stdout: """
        Part  Claimed  Rejected  Payable  Price  Amount
        bulb      280        60      220   1.50  330.00

        Part  Rejected  Reason
        bulb        60  needed for the remaining forecasts

        Justified payment: 330.00

        """,
    }
  })
}

test "the example with summed-up history pays for the pack only if it was in time" with scenarios {
  with_tool(() => {
    expect run_command("-", input: packs).stdout.ends_with("Justified payment: 1,500.00\n")
    early = packs.replace("2026-04-05", "2026-03-06")
    expect run_command("-", input: early).stdout.ends_with("Justified payment: 0.00\n")
  })
}

test "a case can list closed days, which have to be dates" with scenarios {
  with_tool(() => {
    // The bulbs that fall due on Sunday 5 April are ordered on the Friday before.
    friday = lamps.replace("2026-04-05", "2026-04-03")
    expect run_command("-", input: friday).stdout.ends_with("Justified payment: 30.00\n")
    closed = friday.replace(`"claimed"`, `"closed_days": ["2026-04-04", "2026-04-05"], "claimed"`)
    expect run_command("-", input: closed).stdout.ends_with("Justified payment: 330.00\n")
    expect run_command("-", input: closed.replace("2026-04-04", "2026-04-31"))
      == refusal(`"closed_days[0]": must be a date, such as 2026-01-02`)
  })
}

test "an order that can't be right is refused with its product" with scenarios {
  with_tool(() => {
    expect run_lamps(`"by_order": true`, `"by_order": false`)
      == refusal(`"lamp" has an order, but doesn't go by order`)
    expect run_lamps(`"placed": "2026-03-20"`, `"placed": "2026-04-01"`)
      == refusal(`the order for "lamp" placed on 2026-04-01 is due before that day`)
    expect run_lamps(`"placed": "2026-04-01"`, `"placed": "2026-04-11"`)
      == refusal(`the order for "lamp" placed on 2026-04-11 is later than the cut`)
    expect run_lamps(`"canceled_on": "2026-04-10"`, `"canceled_on": "2026-03-19"`)
      == refusal(`the order for "lamp" placed on 2026-03-20 was canceled before that day`)
    expect run_lamps(`"canceled_on": "2026-04-10"`, `"canceled_on": "2026-04-11"`)
      == refusal(`the order for "lamp" placed on 2026-03-20 was canceled after the cut`)
    expect run_lamps(`"lamp", "quantity": 60`, `"lamp", "quantity": 91`)
      == refusal(`"lamp" has 91 delivered, but only 90 on orders that stand`)
    expect run_lamps("canceled_on", "cancelled_on").exit_code == 1
  })
}

test "a file that can't be read, or none, exits with 2" with scenarios {
  with_tool(() => {
    expect run_command("x")
      == CommandResult { exit_code: 2, stderr: "liability: \"x\": no such file or folder\n" }
    expect run_command("").exit_code == 2
  })
}
