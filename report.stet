// Writes a plan for people to read: a table of the renewals in order, and then their warnings.
pub module

import unicode
import ./cascade { Plan, Reason, Renewal, Warning }
import ./inventory { Inventory }

pub fn text(plan: Plan) -> Text {
  // Laying the rows out is left to `format_table`, which is only tested.
  claim if plan.renewals.is_empty() {
    result == "Nothing is due.\n"
  } else {
    layout = unicode.format_table(rows(plan), [])
    if every renewal in plan.renewals { renewal.warnings.is_empty() } {
      result == layout
    } else {
      result == "{layout}\n{warning_lines(plan)}"
    }
  }

  if plan.renewals.is_empty() { return "Nothing is due.\n" }

  renewals = unicode.format_table(rows(plan), [])
  warnings = warning_lines(plan)
  if warnings.is_empty() { renewals } else { "{renewals}\n{warnings}" }
}

fn rows(plan: Plan) -> List<List<Text>> {
  // After the heading, each renewal has one row, in the plan's order.
  claim result.size == 1 + plan.renewals.size
  claim result[0] == ["RENEW AT", "CERTIFICATE", "ISSUER", "VALID UNTIL", "REASON"]
  claim every i, renewal in plan.renewals { shows(result[i + 1], renewal, plan.outcome) }

  var rows: List<List<Text>> = [["RENEW AT", "CERTIFICATE", "ISSUER", "VALID UNTIL", "REASON"]]
  for renewal in plan.renewals { rows.push(row(renewal, plan.outcome)) }
  rows
}

spec fn shows(cells: [Text], renewal: Renewal, inventory: Inventory) -> Bool {
  [renew_at, name, issuer_name, valid_until, reason] = cells else return false
  certificate = inventory.get(renewal.id) else return false
  renew_at == "{renewal.window.not_before}"
    and name == certificate.name
    and (if certificate.issuer is some(issuer) {
      issuer_name == inventory.at(issuer).name
    } else {
      issuer_name == "-"
    })
    and valid_until == "{renewal.window.not_after}"
    and (if renewal.reason is :due { reason == "due" } else { reason == "issuer reissued" })
}

fn warning_lines(plan: Plan) -> Text {
  // Each warning has one line, in the plan's order.
  claim result.bytes == plan.renewals.flat_map(
    renewal => renewal.warnings.flat_map(
      warning => "warning: {explain(warning, renewal, plan.outcome)}\n".bytes
    )
  )
  claim result.is_empty() == every renewal in plan.renewals { renewal.warnings.is_empty() }

  var lines = ""
  for renewal in plan.renewals {
    for warning in renewal.warnings {
      lines.add("warning: {explain(warning, renewal, plan.outcome)}\n")
    }
  }

  lines
}

fn row(renewal: Renewal, inventory: Inventory) -> List<Text> {
  certificate = inventory.at(renewal.id)
  [
    "{renewal.window.not_before}",
    certificate.name,
    if certificate.issuer is some(issuer) { inventory.at(issuer).name } else { "-" },
    "{renewal.window.not_after}",
    describe(renewal.reason),
  ]
}

table describe(reason: Reason) -> Str {
  :due             => "due"
  :issuer_reissued => "issuer reissued"
}

fn explain(warning: Warning, renewal: Renewal, inventory: Inventory) -> Text {
  certificate = inventory.at(renewal.id)
  name = certificate.name
  match warning {
    :late(expiry) => "{name} expires at {expiry}, before its renewal at {renewal.window.not_before}"
    :cut_short(wanted) => {
      limit = if certificate.issuer is none { "the year 9999" } else { "its issuer" }
      "{name} gets {renewal.window.length()} instead of {wanted}, to end with {limit}"
    }
    :due_again => "{name} will be due again within the period of this plan"
  }
}
