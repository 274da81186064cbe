// The rules that a plan is proved to keep. They share no helpers with the planner, so that a slip
// there can't change both.
import ./inventory { Certificate, CertificateId, Inventory }
import ./planner { Period, Plan }
import ./times { Time }

pub spec fn all_hold(inventory: Inventory, period: Period, plan: Plan) -> Bool {
  outcome_is_exact(inventory, plan)
    and stays_within_issuers(plan)
    and renews_what_it_should(inventory, period, plan)
    and renews_nothing_twice(plan)
    and is_in_order(inventory, plan)
    and avoids_lapses(inventory, period, plan)
    and warns_of_lapses(inventory, plan)
}

pub spec fn renews(plan: Plan, id: CertificateId) -> Bool {
  any renewal in plan.renewals { renewal.id == id }
}

// The outcome is the inventory with the renewals' windows, and no other change.
pub spec fn outcome_is_exact(inventory: Inventory, plan: Plan) -> Bool {
  has_same_ids = every id: CertificateId { plan.outcome.has(id) == inventory.has(id) }
  has_new_windows = every renewal in plan.renewals {
    inventory.has(renewal.id)
      and plan.outcome.get(renewal.id)
        == Certificate { ..inventory.at(renewal.id), window: renewal.window }
  }

  keeps_the_rest = every id: CertificateId {
    renews(plan, id) or plan.outcome.get(id) == inventory.get(id)
  }

  has_same_ids and has_new_windows and keeps_the_rest
}

// Each new window is inside the one that its issuer has once the plan is carried out.
pub spec fn stays_within_issuers(plan: Plan) -> Bool {
  every renewal in plan.renewals {
    if plan.outcome.get(renewal.id)?.issuer is some(issuer) {
      limit = plan.outcome.at(issuer).window
      limit.not_before <= renewal.window.not_before and renewal.window.not_after <= limit.not_after
    }
  }
}

pub spec fn needs_renewal(certificate: Certificate, period: Period, plan: Plan) -> Bool {
  time_left = Int(certificate.window.not_after) - (Int(period.start) + Int(period.ahead))
  time_left <= Int(certificate.kind.lead_time)
    or (certificate.issuer is some(issuer) and renews(plan, issuer))
}

// A certificate is renewed exactly when it expires within its lead time or its issuer is renewed.
spec fn renews_what_it_should(inventory: Inventory, period: Period, plan: Plan) -> Bool {
  every id: CertificateId {
    if inventory.has(id) {
      renews(plan, id) == needs_renewal(inventory.at(id), period, plan)
    }
  }
}

pub spec fn renews_nothing_twice(plan: Plan) -> Bool {
  every j in 0..plan.renewals.size {
    every i in 0..j { plan.renewals[i].id != plan.renewals[j].id }
  }
}

// Time never goes backward down the list, and no issuer is listed after what it issued.
spec fn is_in_order(inventory: Inventory, plan: Plan) -> Bool {
  every j in 0..plan.renewals.size {
    every i in 0..j {
      earlier = plan.renewals[i]
      later = plan.renewals[j]
      earlier.window.not_before <= later.window.not_before
        and inventory.get(earlier.id)?.issuer != later.id
    }
  }
}

pub spec fn issuers_have_started(inventory: Inventory, start: Time) -> Bool {
  every id: CertificateId {
    if inventory.get(id)?.issuer is some(issuer) { inventory.at(issuer).window.not_before <= start }
  }
}

// No renewal is dated in the past. Unless an issuer isn't valid yet, none is put off either: it's
// done at once, or with its whole lead time still left. So the plan doesn't let a valid certificate
// expire.
spec fn avoids_lapses(inventory: Inventory, period: Period, plan: Plan) -> Bool {
  every renewal in plan.renewals {
    at = renewal.window.not_before
    at >= period.start
      and if issuers_have_started(inventory, period.start) and at > period.start {
        inventory.get(renewal.id) is some(certificate)
          and Int(certificate.window.not_after) - Int(at) >= Int(certificate.kind.lead_time)
      }
  }
}

// A renewal is marked late exactly when it falls past the old certificate's expiry.
pub spec fn warns_of_lapses(inventory: Inventory, plan: Plan) -> Bool {
  every renewal in plan.renewals {
    inventory.get(renewal.id) is some(certificate)
      and renewal.is_late() == (renewal.window.not_before > certificate.window.not_after)
  }
}
