# Notes

## Open questions about the spec
- **Does a plan look ahead?** The spec asks for a dated plan, but only says what's due now. By default
  a plan holds just that. A caller can ask it to look ahead, and it then holds what comes due by then.
- **What if a certificate comes due before its issuer does, in the same plan?** It may appear only
  once, and only after its issuer, so waiting for the issuer's own date could let it expire. The
  issuer's renewal is brought forward instead, with everything below it.
- **Should an issuer renew early so that a child can have its full lifetime?** No. That would reissue
  everything below it unasked. The child is cut short, with a warning.
- **How long does a new certificate last?** The spec doesn't say. Each kind has a lifetime beside its
  lead time, and a caller of the library can pass a policy of its own.

## Rules that must always hold
1. No certificate is scheduled to outlive its issuer, even by a second.
2. When an issuer is reissued, so is every certificate below it.
3. An issuer is renewed before anything below it: no later in time, and higher up in the plan.
4. Every certificate that expires within its lead time is in the plan, and nothing is there without
   a reason.
5. No certificate is in the plan twice.
6. The plan never lets a certificate expire if it could have been renewed in time, and warns of every
   renewal that falls past an expiry.
