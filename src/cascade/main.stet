// The command: reads an inventory, and prints its renewal plan.
must be proved

import cascade { Period }
import cli
import io
import system
import cascade/inventory_file
import cascade/report
import cascade/times { Seconds, Time }

// Prints a dated plan for renewing the certificates in a JSON inventory. Exits with 1 if a renewal
// falls past an expiry.
data Options {
  inventory: cli.FileOrDash,  // the inventory, or - for standard input
  from: Time?,                // when the plan starts, if not now, such as 2027-03-01
  ahead: Seconds = 0,         // also plan what comes due within this time, such as 30d
}

Options is cli.Cli {
  inventory as "INVENTORY", from as "--from TIME", ahead as "--ahead LENGTH"
}

fn now() -> Time {
  Time.of(Clock.now().seconds()) else panic("the clock is within the years 0 to 9999")
}

fn report_error(exit_code: u8, message: Str) -> u8 {
  io.report(exit_code, "cascade: {system.unquoted_line(message)}")
}

fn main() -> u8 {
  // The plan is for the inventory that was read, and the period that was asked for.
  claim before cascade.plan(_, period) {
    last cli.read<Options>(_, _, _, _, _) returned options
      and period.ahead == options.ahead
      and if options.from is some(from) {
        period.start == from
      } else {
        last now returned at and period.start == at
      }
  }

  claim before cascade.plan(inventory, _) {
    last inventory_file.parse returned parsed and identical(inventory, parsed)
  }

  claim before inventory_file.parse(source) {
    last io.Reader.read_all returned contents and source == contents
  }

  // The input is parsed, unless the options are bad or it can't be read.
  claim cli.read<Options> failed _
    or inventory_file.parse called
    or (result == 2 and (io.reader_or_stdin failed _ or io.Reader.read_all failed _))

  // An inventory that's accepted is planned once, and any other ends the run with 2.
  claim if inventory_file.parse returned _ { cascade.plan.calls.size == 1 }
  claim if inventory_file.parse failed _ { result == 2 and cascade.plan never called }

  // Unless the output is lost, it's that plan's report and nothing else, and the exit code says
  // whether a renewal is late.
  claim if io.with_stdout failed _ { result == 3 }
  claim if cascade.plan called and io.with_stdout never failed {
    any cascade.plan returned plan {
      io.printed() == report.text(plan).bytes
        and result == if plan.renewals.any(renewal => renewal.is_late()) { 1 } else { 0 }
    }
  }

  options = cli.read<Options>("cascade") catch e { return cli.report(e) }
  inventory = inventory_file.parse(
    io.reader_or_stdin(options.inventory.path()).read_all()
  ) catch e {
    return report_error(2, "{e}")
  }

  plan = cascade.plan(inventory, Period { start: options.from else now(), ahead: options.ahead })
  io.with_stdout(add => add(report.text(plan))) catch e {
    return report_error(3, "the plan is incomplete: {e}")
  }

  if plan.renewals.any(renewal => renewal.is_late()) { 1 } else { 0 }
}
