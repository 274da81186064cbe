// Works out which certificates to renew, when, and for how long.
import ./inventory { Certificate, CertificateId, Inventory }
import ./times { Lifetime, Time, Window, all_time }

// A certificate that's both due and below a reissued issuer counts as due.
pub type Reason = due | issuer_reissued

// The new window starts at the time of the renewal.
pub data Renewal { id: CertificateId, reason: Reason, window: Window }

pub data Plan {
  renewals: List<Renewal>,  // in the order to carry them out
  outcome: Inventory,       // the inventory once they've all been done, with the same ids
}

pub fn plan(inventory: Inventory, start: Time) -> Plan {
  var outcome = inventory, renewals = List<Renewal>(), renewed = Set<CertificateId>()

  // Each certificate is visited once, and after its issuer, so a cascade needs no search.
  for id in inventory.ids() {
    certificate = inventory.at(id)
    is_due = due_time(certificate) <= Int(start)
    is_triggered = certificate.issuer is some(issuer) and renewed.has(issuer)
    if not is_due and not is_triggered { continue }

    // An issuer can't sign before its own window starts.
    limit = issuer_window(outcome, certificate)
    window = window_within(limit, max(start, limit.not_before), certificate.kind.lifetime)
    outcome.reissue(id, window)
    renewed.add(id)
    renewals.push(Renewal { id, reason: if is_due { :due } else { :issuer_reissued }, window })
  }

  renewals.sort_by(renewal => renewal.window.not_before)
  Plan { renewals, outcome }
}

// When a certificate's lead time begins. This isn't a Time, since it may be before the year 0.
fn due_time(certificate: Certificate) -> Int {
  Int(certificate.window.not_after) - Int(certificate.kind.lead_time)
}

// The window that a certificate has to stay within. A root is only limited by the calendar.
fn issuer_window(inventory: Inventory, certificate: Certificate) -> Window {
  if certificate.issuer is some(issuer) { inventory.at(issuer).window } else { all_time }
}

// The window that lasts for `lifetime` from `start`, or else for as long as `limit` allows.
fn window_within(limit: Window, start: Time, lifetime: Lifetime) -> Window {
  require limit.not_before <= start <= limit.not_after

  last_second = min(Int(start) + Int(lifetime) - 1, Int(limit.not_after))
  Window { not_before: start, not_after: Time(last_second) }
}
