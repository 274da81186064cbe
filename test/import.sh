#!/bin/sh
# Adds the library to a project of its own, as a user would, and plans with it there.
set -eu
library=$(cd "$(dirname "$0")/.." && pwd)
work=$(mktemp -d)
trap 'rm -rf "$work"' EXIT

stet new "$work/user" tool empty
cd "$work/user"
stet add "$library" team/cascade

cat > src/main.stet <<'END'
import team/cascade { Period }
import team/cascade/inventory { Certificate, Inventory, Kind }
import team/cascade/report
import team/cascade/times { Window }

fn main() {
  var inventory = Inventory.new()
  kind = Kind { lead_time: 10, lifetime: 60 }
  window = Window { not_before: 0, not_after: 5 }
  root = inventory.add(Certificate { name: "root", kind, window })
  _ = inventory.add(Certificate { name: "api", kind, issuer: root, window })
  Console.print(report.text(cascade.plan(inventory, Period { start: 0 })).trim_end())
}
END
cat > expected <<'END'
RENEW AT              CERTIFICATE  ISSUER  VALID UNTIL           REASON
1970-01-01T00:00:00Z  root         -       1970-01-01T00:00:59Z  due
1970-01-01T00:00:00Z  api          root    1970-01-01T00:00:59Z  due
END
stet run > out
diff expected out
