// These tests run the real main on a simulated machine.
import server/scenarios { CommandResult, run_command, start_command }

const example: Str = embed "../../examples/inventory.json"

fn with_tool(scene: fn()) {
  scenarios.run(main, autostart: false, files: [("in", example)], scene)
}

fn lone_root(not_after: Str) -> Text {
  `{"kinds": {"root": {"lead_time": "1d", "lifetime": "2d"}}, "certificates": [`
    + `{"name": "root", "kind": "root", "not_before": "0000-01-01", "not_after": "`
    + not_after
    + `"}]}`
}

test "the example's plan has a late renewal, so it exits with 1" with scenarios {
  expected = """
    RENEW AT              CERTIFICATE  ISSUER  VALID UNTIL           REASON
    2027-01-07T00:00:00Z  east         root    2029-01-05T23:59:59Z  due
    2027-01-07T00:00:00Z  billing      east    2027-04-06T23:59:59Z  due
    2027-01-07T00:00:00Z  api          east    2027-04-06T23:59:59Z  issuer reissued
    2027-01-25T00:00:00Z  mail         west    2027-04-15T00:00:00Z  due

    warning: billing expires at 2027-01-05T00:00:00Z, before its renewal at 2027-01-07T00:00:00Z
    warning: mail gets 80d1s instead of 90d, to end with its issuer

    """
  with_tool(() => {
    expect run_command("in --from 2027-01-07 --ahead 30d")
      == CommandResult { exit_code: 1, stdout: expected }
  })
}

test "a plan without warnings is just the table, and an empty one says so" with scenarios {
  expected = """
    RENEW AT              CERTIFICATE  ISSUER  VALID UNTIL           REASON
    2026-12-16T00:00:00Z  billing      east    2027-03-01T00:00:00Z  due

    """
  with_tool(() => {
    expect run_command("- --from 2026-12-16", input: example.replace(`"90d"`, `"75d1s"`))
      == CommandResult { stdout: expected }
    expect run_command("in --from 2026-12-15T23:59:59Z")
      == CommandResult { stdout: "Nothing is due.\n" }
  })
}

test "other warnings leave the exit code at 0" with scenarios {
  expected = """
    RENEW AT              CERTIFICATE  ISSUER  VALID UNTIL           REASON
    9999-12-31T00:00:00Z  root         -       9999-12-31T23:59:59Z  due

    warning: root gets 1d instead of 2d, to end with the year 9999
    warning: root will be due again within the period of this plan

    """
  with_tool(() => {
    expect run_command("- --from 9999-12-31", input: lone_root("9999-12-31"))
      == CommandResult { stdout: expected }
  })
}

test "a plan starts now unless it's told otherwise" with scenarios {
  with_tool(() => {
    started = now()
    expect run_command("-", input: lone_root("0000-01-01")).stdout.lines()[1].words().first()
        is some(word)
      and Time.read(word) is some(at)
      and started <= at <= now()
  })
}

fn refusal(message: Str) -> CommandResult {
  CommandResult { exit_code: 2, stderr: "cascade: {message}\n" }
}

test "bad input exits with 2, and prints no plan" with scenarios {
  with_tool(() => {
    expect run_command("x") == refusal(`"x": no such file or folder`)
    expect run_command("-", input: example.replace(`"name": "west"`, `"name": "north"`))
      == refusal("the issuer of mail isn't in the inventory")
    expect run_command("-", input: lone_root("soon")) == refusal(
      `"certificates[0].not_after": must be a date, or a time in whole seconds such as `
        + "2027-03-01T09:30:00Z"
    )
    expect run_command(each("", "in --from soon", "in --ahead 30", "in --ahead=-1d"))
      is CommandResult { exit_code: 2, stdout: "", .. }
  })
}

test "a reader that goes away ends the tool with 141" with scenarios {
  with_tool(() => {
    process = start_command("in")
    process.close_output()
    expect process.wait_for_exit(1m) == 141
  })
}

test "an issuer that ends in a leap second doesn't let a certificate outlive it" with scenarios {
  input = example.replace("2027-04-15", "2027-06-30T23:59:60Z").replace(`"90d"`, `"1y"`)
  with_tool(() => {
    expect run_command("- --from 2027-01-25", input: input)
      is CommandResult { exit_code: 2, stdout: "", .. }
  })
}
