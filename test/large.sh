#!/bin/sh
# Plans a wide inventory and a deep one, each of 100,000 certificates that are listed before their
# issuers. Only the root is due, so every other renewal comes from the cascade.
set -eu
work=$(mktemp -d)
trap 'rm -rf "$work"' EXIT
cd "$work"

count=100000

# Each issuer signs $1 certificates.
write_inventory() {
  awk -v count=$count -v fanout="$1" 'BEGIN {
    print "{\"kinds\": {\"any\": {\"lead_time\": \"30d\", \"lifetime\": \"90d\"}}, \"certificates\": ["
    entry = "{\"name\": \"c%d\", \"kind\": \"any\", \"issuer\": \"c%d\", "
    entry = entry "\"not_before\": \"2026-01-01\", \"not_after\": \"%s\"}%s\n"
    for (i = count - 1; i > 0; i--) printf entry, i, int((i - 1) / fanout), "2028-01-01", ","
    printf entry, 0, 0, "2027-01-20", "]}"
  }'
}

for fanout in 1000 1; do
  write_inventory $fanout > in
  "$PROGRAM" in --from 2027-01-07 > out
  awk -v count=$count 'NR > 1 {
    if ($2 in seen) { print $2 " appears twice"; exit 1 }
    if ($3 != "-" && !($3 in seen)) { print $2 " comes before its issuer"; exit 1 }
    if ($4 != "2027-04-06T23:59:59Z") { print $2 " ends at " $4; exit 1 }
    seen[$2] = 1
  }
  END { if (NR != count + 1) { print "the plan has " NR " lines"; exit 1 } }' out
done
