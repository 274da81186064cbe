// Reads the printed table back, since the proofs stop where its rows are laid out.
import ./cascade { Period }
import ./inventory { Certificate, Kind, Name }
import ./times { Window }

// Plans a chain in which each name issues the next, and only the root is due.
fn plan_of_chain(names: [Name]) -> Plan {
  var inventory = Inventory.new()
  for name in names {
    if inventory.find(name) is not none { continue }
    issuer = inventory.ids().last()
    _ = inventory.add(Certificate {
      name,
      kind: Kind { lead_time: 10, lifetime: 60 },
      issuer,
      window: Window { not_before: 0, not_after: if issuer is none { 5 } else { 900 } },
    })
  }

  cascade.plan(inventory, Period { start: 0 })
}

test "each renewal has one line, in order, whatever its name" (root: Name, below: List<Name>) {
  names = Set.of([root] + below).keys()
  lines = text(plan_of_chain(names)).lines()
  expect lines.size == 1 + names.size
  for i, name in names {
    (issuer, reason) = if i == 0 { ("-", "due") } else { (names[i - 1][..], "issuer reissued") }
    expect lines[i + 1].strip_prefix("1970-01-01T00:00:00Z  {name}  ") is some(rest)
      and rest.strip_suffix("  1970-01-01T00:00:59Z  {reason}") is some(middle)
      and middle.trim_chars(" ") == issuer.trim_chars(" ")
  }
}

test "wide and long names are printed whole, and the columns line up" {
  expected = """
    RENEW AT              CERTIFICATE            ISSUER    VALID UNTIL           REASON
    1970-01-01T00:00:00Z  根证书 A               -         1970-01-01T00:00:59Z  due
    1970-01-01T00:00:00Z  *.café.eu.example.com  根证书 A  1970-01-01T00:00:59Z  issuer reissued

    """
  expect text(plan_of_chain(["根证书 A", "*.café.eu.example.com"])) == expected
}
