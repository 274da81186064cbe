// Writes a plan for people to read: a table of the renewals in order, and then their warnings.
import unicode
import ./inventory { Inventory }
import ./planner { Plan, Reason, Renewal, Warning }

pub fn text(plan: Plan) -> Text {
  if plan.renewals.is_empty() { return "Nothing is due.\n" }

  var rows: List<List<Text>> = [["RENEW AT", "CERTIFICATE", "ISSUER", "VALID UNTIL", "REASON"]]
  var warnings = ""
  for renewal in plan.renewals {
    rows.push(row(renewal, plan.outcome))
    for warning in renewal.warnings {
      warnings.add("warning: {explain(warning, renewal, plan.outcome)}\n")
    }
  }

  renewals = unicode.format_table(rows, [])
  if warnings.is_empty() { renewals } else { "{renewals}\n{warnings}" }
}

fn row(renewal: Renewal, inventory: Inventory) -> List<Text> {
  certificate = inventory.at(renewal.id)
  [
    "{renewal.window.not_before}",
    certificate.name,
    if certificate.issuer is some(issuer) { inventory.at(issuer).name } else { "-" },
    "{renewal.window.not_after}",
    describe(renewal.reason),
  ]
}

table describe(reason: Reason) -> Str {
  :due             => "due"
  :issuer_reissued => "issuer reissued"
}

fn explain(warning: Warning, renewal: Renewal, inventory: Inventory) -> Text {
  certificate = inventory.at(renewal.id)
  name = certificate.name
  match warning {
    :late(expiry) => "{name} expires at {expiry}, before its renewal at {renewal.window.not_before}"
    :cut_short(wanted) => {
      limit = if certificate.issuer is none { "the year 9999" } else { "its issuer" }
      "{name} gets {renewal.window.length()} instead of {wanted}, to end with {limit}"
    }
    :due_again => "{name} will be due again within the period of this plan"
  }
}
