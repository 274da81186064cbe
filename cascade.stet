// Works out which certificates to renew, when, and for how long.
pub module
must be proved

import ./inventory { Certificate, CertificateId, Inventory }
import ./rules
import ./times { Lifetime, Seconds, Time, Window, all_time }

// A plan begins at `start`, and covers what's due by then or within `ahead` after it.
pub data Period { start: Time, ahead: Seconds = 0 }

// A certificate that's both due and below a reissued issuer counts as due.
pub type Reason = due | issuer_reissued

pub type Warning =
  | late(expiry: Time)           // the old certificate expires before it's renewed
  | cut_short(wanted: Lifetime)  // the issuer, or for a root the calendar, ends too soon
  | due_again                    // the new certificate is due too, but can't be in the plan twice

// The new window starts at the time of the renewal.
pub data Renewal { id: CertificateId, reason: Reason, window: Window, warnings: List<Warning> }

pub fn Renewal.is_late(self) -> Bool {
  claim result == any warning in @warnings { warning is :late(_) }

  @warnings.any(warning => warning is :late(_))
}

pub data Plan {
  renewals: List<Renewal>,  // in the order to carry them out
  outcome: Inventory,       // the inventory once they've all been done, with the same ids
}

// A certificate that's about to be renewed, and when.
pub data Request { certificate: Certificate, at: Time }

// Plans renewals that last for their kind's lifetime.
pub fn plan(inventory: Inventory, period: Period) -> Plan {
  claim rules.all_hold(inventory, period, result)
  claim every renewal in result.renewals {
    rules.gets_lifetime(renewal, inventory.at(renewal.id).kind.lifetime, result.outcome)
  }

  claim never panics

  plan_with_policy(inventory, period, (request, _) => request.certificate.kind.lifetime)
}

// Plans renewals that last for as long as `policy` says, unless the issuer ends sooner. The policy
// is asked once for each renewal, and is given an inventory in which that certificate's issuers
// already have their new windows. If it fails, so does the plan.
pub fn plan_with_policy<E>(
  inventory: Inventory,
  period: Period,
  policy: readonly fn(Request, Inventory) -> Lifetime fails E,
) -> Plan fails E {
  claim if succeeds { rules.all_hold(inventory, period, result) }

  // Each lifetime is the policy's answer for that renewal, when it's shown the issuer's final
  // window.
  claim if succeeds {
    every renewal in result.renewals {
      request = Request { certificate: inventory.at(renewal.id), at: renewal.window.not_before }
      any seen: Inventory {
        rules.agrees_on_issuer(seen, result.outcome, request.certificate)
          and policy(request, seen) returns wanted
          and rules.gets_lifetime(renewal, wanted, result.outcome)
      }
    }
  }

  first_due = earliest_at_or_below(inventory, due_time)
  var draft = Plan { renewals: [], outcome: inventory }, renewed = Set<CertificateId>()

  // Each certificate is visited once, and after its issuer, so a cascade needs no search.
  for position in 0..inventory.size() {
    invariant rules.outcome_is_exact(inventory, draft)
    invariant rules.stays_within_issuers(draft) and rules.renews_nothing_twice(draft)
    invariant every id: CertificateId { renewed.has(id) == rules.renews(draft, id) }
    invariant every id: CertificateId {
      if inventory.has(id) {
        is_visited = inventory.position_of(id) < position
        renewed.has(id) == (is_visited and rules.needs_renewal(inventory.at(id), period, draft))
      }
    }

    invariant rules.warns_of_lapses(inventory, draft)
    invariant rules.explains_itself(inventory, period, draft)
    invariant every renewal in draft.renewals {
      request = Request { certificate: inventory.at(renewal.id), at: renewal.window.not_before }
      any seen: Inventory {
        rules.agrees_on_issuer(seen, draft.outcome, request.certificate)
          and policy(request, seen) returns wanted
          and rules.gets_lifetime(renewal, wanted, draft.outcome)
      }
    }

    invariant rules.renews_nothing_early(inventory, period, draft)
    invariant every id: CertificateId {
      if inventory.has(id) and inventory.position_of(id) < position {
        renewed.has(id) == rules.is_in_a_cascade(inventory, period, id)
      }
    }

    invariant every renewal in draft.renewals {
      done_at = renewal.window.not_before
      chance = rules.first_chance(inventory, period, renewal.id)
      chance <= done_at
        and Int(done_at) <= max(first_due[inventory.position_of(renewal.id)], Int(chance))
    }

    id = inventory.id_at(position)
    certificate = inventory.at(id)
    is_triggered = certificate.issuer is some(issuer) and renewed.has(issuer)
    if not is_due(certificate, period) and not is_triggered { continue }

    // Nothing below a renewed certificate can go before it, so it goes when the first of them is
    // due. An issuer can't sign before its own window starts.
    limit = issuer_window(draft.outcome, certificate)
    at = if is_triggered {
      limit.not_before
    } else {
      Time(max(first_due[position], Int(max(period.start, limit.not_before))))
    }

    lifetime = policy(Request { certificate, at }, draft.outcome)
    window = window_within(limit, at, lifetime)
    draft.outcome.reissue(id, window)
    renewed.add(id)
    draft.renewals.push(Renewal {
      id,
      reason: if is_due(certificate, period) { :due } else { :issuer_reissued },
      window,
      warnings: warnings_for(certificate, window, lifetime, period),
    })
  }

  sort_by_urgency(edit draft.renewals, inventory)
  draft
}

fn warnings_for(
  certificate: Certificate,
  window: Window,
  wanted: Lifetime,
  period: Period,
) -> List<Warning> {
  var warnings = List<Warning>()
  expiry = certificate.window.not_after
  if window.not_before > expiry { warnings.push(:late(expiry)) }
  if window.length() < wanted { warnings.push(:cut_short(wanted)) }
  if is_due(Certificate { ..certificate, window }, period) { warnings.push(:due_again) }
  warnings
}

// Orders renewals by time. Among those in the same second, what expires first goes first, after the
// issuers that it needs.
fn sort_by_urgency(edit renewals: List<Renewal>, inventory: Inventory) {
  proved require every renewal in renewals { inventory.has(renewal.id) }

  first_expiry = earliest_at_or_below(inventory, certificate => Int(certificate.window.not_after))
  renewals.sort_by(renewal => {
    position = inventory.position_of(renewal.id)
    (renewal.window.not_before, first_expiry[position], position)
  })
}

// For each position, the earliest of the times of that certificate and all those below it.
fn earliest_at_or_below(inventory: Inventory, time_of: fn(Certificate) -> Int) -> List<Int> {
  claim result.size == inventory.size()
  claim every id: CertificateId {
    if inventory.has(id) {
      result[inventory.position_of(id)] <= time_of(inventory.at(id))
    }
  }

  claim every id: CertificateId {
    if inventory.has(id) and inventory.at(id).issuer is some(issuer) {
      result[inventory.position_of(issuer)] <= result[inventory.position_of(id)]
    }
  }

  claim every top: CertificateId {
    if inventory.has(top) {
      any id: CertificateId {
        rules.is_at_or_below(inventory, id, top)
          and time_of(inventory.at(id)) == result[inventory.position_of(top)]
      }
    }
  }

  var earliest = List.filled(inventory.size(), Int.max_value())
  for position in reverse 0..inventory.size() {
    invariant earliest.size == inventory.size()
    invariant every id: CertificateId {
      if inventory.has(id) and inventory.position_of(id) >= position {
        earliest[inventory.position_of(id)] <= time_of(inventory.at(id))
          and if inventory.at(id).issuer is some(issuer) {
            earliest[inventory.position_of(issuer)] <= earliest[inventory.position_of(id)]
          }
      }
    }

    invariant every top: CertificateId {
      if inventory.has(top) {
        so_far = earliest[inventory.position_of(top)]
        (inventory.position_of(top) < position and so_far == Int.max_value())
          or any id: CertificateId {
            rules.is_at_or_below(inventory, id, top) and time_of(inventory.at(id)) == so_far
          }
      }
    }

    certificate = inventory.at(inventory.id_at(position))
    earliest[position] = min(earliest[position], time_of(certificate))
    spec visited = inventory.id_at(position)
    prove rules.is_at_or_below(inventory, visited, visited)
    if certificate.issuer is some(issuer) {
      prove every id: CertificateId {
        if rules.is_at_or_below(inventory, id, visited) {
          rules.is_at_or_below(inventory, id, issuer)
        }
      } by {
        rules.is_below_the_issuer_too(inventory, id, visited)
      }

      above = inventory.position_of(issuer)
      earliest[above] = min(earliest[above], earliest[position])
    }
  }

  earliest
}

fn is_due(certificate: Certificate, period: Period) -> Bool {
  due_time(certificate) <= Int(period.start) + Int(period.ahead)
}

// When a certificate's lead time begins. This isn't a Time, since it may be before the year 0.
fn due_time(certificate: Certificate) -> Int {
  Int(certificate.window.not_after) - Int(certificate.kind.lead_time)
}

// The window that a certificate has to stay within. A root is only limited by the calendar.
fn issuer_window(inventory: Inventory, certificate: Certificate) -> Window {
  proved require if certificate.issuer is some(issuer) { inventory.has(issuer) }

  if certificate.issuer is some(issuer) { inventory.at(issuer).window } else { all_time }
}

// The window that lasts for `lifetime` from `start`, or else for as long as `limit` allows.
fn window_within(limit: Window, start: Time, lifetime: Lifetime) -> Window {
  require limit.not_before <= start <= limit.not_after

  last_second = min(Int(start) + Int(lifetime) - 1, Int(limit.not_after))
  Window { not_before: start, not_after: Time(last_second) }
}
