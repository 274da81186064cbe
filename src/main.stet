// The command: reads an inventory, and prints its renewal plan.
must be proved

import cli
import io
import system
import ./inventory_file
import ./planner { Period }
import ./report
import ./times { Seconds, Time }

// Prints a dated plan for renewing the certificates in a JSON inventory. Exits with 1 if a renewal
// falls past an expiry.
data Options {
  inventory: cli.FileOrDash,  // the inventory, or - for standard input
  from: Time?,                // when the plan starts, if not now, such as 2027-03-01
  ahead: Seconds = 0,         // also plan what comes due within this time, such as 30d
}

Options is cli.Cli {
  inventory as "INVENTORY", from as "--from TIME", ahead as "--ahead LENGTH"
}

fn now() -> Time {
  Time.of(Clock.now().seconds()) else panic("the clock is within the years 0 to 9999")
}

fn report_error(exit_code: u8, message: Str) -> u8 {
  io.report(exit_code, "cascade: {system.unquoted_line(message)}")
}

fn main() -> u8 {
  options = cli.read<Options>("cascade") catch e { return cli.report(e) }
  inventory = inventory_file.parse(
    io.reader_or_stdin(options.inventory.path()).read_all()
  ) catch e {
    return report_error(2, "{e}")
  }

  plan = planner.plan(inventory, Period { start: options.from else now(), ahead: options.ahead })
  io.with_stdout(add => add(report.text(plan))) catch e {
    return report_error(3, "the plan is incomplete: {e}")
  }

  if plan.renewals.any(renewal => renewal.is_late()) { 1 } else { 0 }
}
