#!/bin/sh
# Tests the output and exit codes of the built program, $PROGRAM.
set -eu
work=$(mktemp -d)
trap 'rm -rf "$work"' EXIT
cd "$work"

# Runs a command, saves what it prints in the files out and err, and checks its exit code.
expect_exit() {
  expected_code=$1
  shift
  code=0
  "$@" > out 2> err || code=$?
  if [ "$code" != "$expected_code" ]; then
    echo "$*: expected exit code $expected_code, but got $code: $(cat err)"
    exit 1
  fi
}

expect_text() {
  grep -qF -- "$2" "$1" || { echo "expected '$2' in $1, but got: $(cat "$1")"; exit 1; }
}

cat > in <<'END'
{"kinds": {"any": {"lead_time": "10d", "lifetime": "30d"}}, "certificates": [
  {"name": "api", "kind": "any", "issuer": "root", "not_before": "2027-01-01", "not_after": "2027-02-01"},
  {"name": "root", "kind": "any", "not_before": "2027-01-01", "not_after": "2027-01-15"}]}
END
cat > expected <<'END'
RENEW AT              CERTIFICATE  ISSUER  VALID UNTIL           REASON
2027-01-07T00:00:00Z  root         -       2027-02-05T23:59:59Z  due
2027-01-07T00:00:00Z  api          root    2027-02-05T23:59:59Z  issuer reissued
END
expect_exit 0 "$PROGRAM" in --from 2027-01-07
diff expected out

expect_exit 1 "$PROGRAM" - --from 2027-01-16 < in
expect_text out 'warning: root expires at 2027-01-15T00:00:00Z'

expect_exit 2 "$PROGRAM" missing
expect_text err 'no such file or folder'

expect_exit 3 sh -c '"$PROGRAM" in > /dev/full'
expect_text err 'the plan is incomplete'

expect_exit 0 "$PROGRAM" --help
expect_text out usage
