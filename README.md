# Certificate Renewal Cascade

A Stet library, and a small command, that plans renewals across a chain of certificate issuers. When
an issuer renews, everything below it is reissued after it, and no certificate is scheduled to outlive
its issuer. It only plans: it doesn't read or sign real certificates.

## The command

    stet build src/cascade/main.stet -o tmp/cascade
    tmp/cascade examples/inventory.json --from 2027-01-07 --ahead 30d

prints

    RENEW AT              CERTIFICATE  ISSUER  VALID UNTIL           REASON
    2027-01-07T00:00:00Z  east         root    2029-01-05T23:59:59Z  due
    2027-01-07T00:00:00Z  billing      east    2027-04-06T23:59:59Z  due
    2027-01-07T00:00:00Z  api          east    2027-04-06T23:59:59Z  issuer reissued
    2027-01-25T00:00:00Z  mail         west    2027-04-15T00:00:00Z  due

    warning: billing expires at 2027-01-05T00:00:00Z, before its renewal at 2027-01-07T00:00:00Z
    warning: mail gets 80d1s instead of 90d, to end with its issuer

Do the rows from top to bottom. The plan starts now, or at `--from`. It holds what's within its lead
time by then, or will be within `--ahead`, and everything below that.

The exit code is 0 for a plan, 1 for a plan in which a renewal falls past an expiry, 2 for bad input,
and 3 if the plan couldn't be written. A reader that closes the pipe early ends it with 141.

The inventory is a JSON file, or `-` for standard input. Certificates may be in any order, and a root
has no `issuer`. Times are dates or RFC 3339 timestamps, in whole seconds. Lengths are written as
`90d` or `1d12h`, in `y`, `w`, `d`, `h`, `m` and `s`. `m` is minutes, and there's no unit for months.

```json
{
  "kinds": {
    "root": {"lead_time": "1y", "lifetime": "10y"},
    "leaf": {"lead_time": "20d", "lifetime": "90d"}
  },
  "certificates": [
    {"name": "root", "kind": "root", "not_before": "2020-01-01", "not_after": "2030-01-01"},
    {"name": "api", "kind": "leaf", "issuer": "root",
     "not_before": "2026-10-20T09:30:00Z", "not_after": "2027-01-18T09:29:59Z"}
  ]
}
```

## The library

In your own project, run `stet add DIR team/cascade`, where DIR is this folder and `team` is any scope
that you like. [examples/policy.stet](examples/policy.stet) is a whole program to start from. Put your
scope in front of its imports, as in `import team/cascade/inventory`.

| Module | Has |
|-|-|
| cascade/inventory | `Inventory.new`, `add`, `find`, `at` and `reissue`. Ids and issuer links stay valid when a certificate is reissued |
| cascade/inventory_file | `parse`, which reads the JSON above |
| cascade | `plan(inventory, period)`, which returns the renewals in order, each with its warnings, and the inventory as it'll be afterward |
| | `plan_with_policy(inventory, period, policy)`, where your function chooses each lifetime. It can look up issuers, but can't change anything |
| cascade/report | `text(plan)`, which is what the command prints |
| cascade/times | `Time`, `Seconds`, `Lifetime` and `Window`, all in whole seconds |
| cascade/rules | `all_hold`, the rules below, for your own claims |

## What's proved

**The plan.** For every inventory and period, the plan that `plan` returns keeps these rules, which
are written out in [rules.stet](rules.stet):

- Each new certificate's validity lies inside that of the issuer that signs it: the new one if that
  issuer is renewed too.
- A certificate is in the plan exactly when it comes within its lead time during the period, or its
  issuer is in the plan. So a renewal reaches every descendant.
- No certificate is in the plan twice.
- The renewals are in order of time, and an issuer's comes before those of what it issued.
- No renewal is dated before the start. Each has its whole lead time left, or else is at its first
  chance: the start, or when the issuer that signs the top of its own cascade becomes valid.
- A cascade is done in one second, and not until some certificate in it is due. When a plan looks
  ahead, that can be long before the issuer at its top is due.
- If a certificate expires before its renewal, it would in any plan that kept the first two rules and
  dated nothing before the start.
- Each new certificate gets exactly its kind's lifetime. Or else it's shorter, and ends in the same
  second as its issuer, or for a root, as the year 9999.
- A renewal has a warning exactly when it falls past the old certificate's expiry, is cut short, or
  leaves the certificate due again. The warning has the right expiry or lifetime, and is given once.
- A renewal's reason is `due` exactly when that certificate is due itself.

`plan` can't panic. `plan_with_policy` keeps the same rules, with the lifetime that the policy chooses
when it's shown the issuer's new window. But that proof only covers the policies in this project. To
prove the rules for yours, put `claim rules.all_hold(inventory, period, result)` on the function that
calls it.

**The inventory.** Its issuer links never dangle or form a cycle, and each name finds its own
certificate. Once the JSON has been decoded, each of its entries arrives with its own name, kind,
window and issuer, and nothing else does. That step always ends, can't panic, and refuses a file only
if it repeats a name or no inventory could hold its entries. The proof starts from the decoded
entries, and not from the file's text.

**The report.** It has one row for each renewal, in the plan's order, with that renewal's date, name,
issuer, end and reason. Each warning follows, once and in order. The proof stops where the rows are
handed to `unicode.format_table` to be lined up.

**The command.** It plans the inventory that it read, for the period in its options. Unless the
output is lost, it then prints that plan's report and nothing else, and exits with 1 if a renewal is
late, or else 0. An inventory that's unreadable or refused gives 2, and a failed write gives 3,
apart from a closed pipe.

The proofs rely on Stet's libraries, and on `Inventory`'s one-line accessors, such as `at` and `find`,
which both the code and the claims use.

**Only tested:**
- Which chain goes first within one second, against a slow model that checks the whole plan.
- Policies other than those in this project.
- Opening the right file, decoding JSON and the options, and the exit code for bad options.
- Reading and writing times and lengths.
- Lining up the table, and the text of warnings and errors, with the names and dates in it.
- Speed: 100,000 certificates, both wide and deep, are planned in under a second.

**Checked at run time:** the limits on each name, time, length and window that you make, and that an
id you pass in finds a certificate. Nothing checks which inventory an id came from, and one from
another inventory may find an unrelated certificate. Use `find` to go from one inventory to another.
