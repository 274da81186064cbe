# Notes

## Open questions about the spec
- **Does a plan look ahead?** The spec asks for a dated plan, but only says what's due now. By default
  a plan holds just that. A caller can ask it to look ahead, and it then holds what comes due by then.
- **What if a certificate comes due before its issuer does, in the same plan?** It may appear only
  once, and only after its issuer, so waiting for the issuer's own date could let it expire. The
  issuer's renewal is brought forward instead, with everything below it.
- **Should an issuer renew early so that a child can have its full lifetime?** No. That would reissue
  everything below it unasked. The child is cut short, with a warning.
- **How long does a new certificate last?** The spec doesn't say. Each kind has a lifetime beside its
  lead time, and a caller of the library can pass a policy of its own.
- **Should it be an error when a new certificate expires within the period?** With `--ahead 1y`, a
  90-day certificate is renewed once, and then runs out. It may appear only once, so it gets the
  warning that it will be due again, and the exit code stays 0. It could have a warning of its own,
  and exit with 1.
- **Should a new certificate end with the earliest of all its issuers?** It's only held to the one
  that signs it. If an intermediate already outlives the root, a new leaf may too, with no warning.
- **Should `m` be refused in a length?** It means minutes, so `--ahead 3m` and a lifetime of `1y6m`
  are accepted, and are far shorter than someone who meant months would expect. Requiring `min` would
  catch that, but refuse lengths that work today.
- **Should names that are hard to tell apart be refused?** A name may be blank, or have spaces or
  invisible characters. So `api` with and without a space after it look like one certificate that's
  listed twice, and what an issuer named `-` signs looks like a root. Refusing them would reject
  inventories that work today.

## Rules that must always hold
1. No certificate is scheduled to outlive its issuer, even by a second.
2. When an issuer is reissued, so is every certificate below it.
3. An issuer is renewed before anything below it: no later in time, and higher up in the plan.
4. Every certificate that expires within its lead time is in the plan, and nothing is there without
   a reason.
5. No certificate is in the plan twice.
6. The plan never lets a certificate of the inventory expire if it could have been renewed in time,
   and warns of every renewal that falls past an expiry.

## Other rules
- A window includes both of its ends, as in X.509. So a lifetime of 90 days from midnight ends at
  23:59:59, and a renewal in the very second of `not_after` isn't late.
- A date alone means midnight UTC at its start, even for `not_after`. A day is 24 hours, and a year
  is 365 days. A fraction of a second is refused, and so is a leap second, such as 23:59:60.
- A certificate is due from the second at which it has exactly its lead time left. One that has
  already expired is due too.
- A whole cascade is dated in the same second as the renewal at its top. The plan allows no time for
  a new issuer to be rolled out.
- Within one second, what expires first goes first, after the issuers that it needs. Ties keep the
  inventory's order. That's the file's order, except that an issuer is moved up to just before the
  first certificate below it, if that's listed earlier.
- A renewal waits until its issuer's validity starts, even if that makes it late or dates it past the
  end of the period.
- There are three warnings: a renewal is late, a lifetime was cut short, or the new certificate will
  be due again within the period. That second renewal belongs to a later plan.
- A root's validity can't go past the year 9999. It's cut short there, with a warning.
- A certificate that already outlives its issuer is accepted, and isn't renewed just for that.
- A certificate that names itself as its issuer is a root.
- The whole inventory is refused for a repeated name, an unknown kind, issuer or field, a cycle of
  issuers, a window that ends before it starts, a lifetime of 0, or a name that's empty or has control
  characters. Names are compared exactly as they're written.
