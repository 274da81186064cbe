// The rules that a plan is proved to keep. They share no helpers with the planner, so that a slip
// there can't change both.
pub module

import ./cascade { Period, Plan, Renewal }
import ./inventory { Certificate, CertificateId, Inventory }
import ./times { Lifetime, Time }

const end_of_9999 = 253_402_300_799

pub spec fn all_hold(inventory: Inventory, period: Period, plan: Plan) -> Bool {
  outcome_is_exact(inventory, plan)
    and stays_within_issuers(plan)
    and renews_what_it_should(inventory, period, plan)
    and renews_nothing_twice(plan)
    and is_in_order(inventory, plan)
    and avoids_lapses(inventory, period, plan)
    and renews_nothing_early(inventory, period, plan)
    and warns_of_lapses(inventory, plan)
    and explains_itself(inventory, period, plan)
}

pub spec fn renews(plan: Plan, id: CertificateId) -> Bool {
  any renewal in plan.renewals { renewal.id == id }
}

// The outcome is the inventory with the renewals' windows, and no other change.
pub spec fn outcome_is_exact(inventory: Inventory, plan: Plan) -> Bool {
  has_same_ids = every id: CertificateId { plan.outcome.has(id) == inventory.has(id) }
  has_new_windows = every renewal in plan.renewals {
    inventory.has(renewal.id)
      and plan.outcome.get(renewal.id)
        == Certificate { ..inventory.at(renewal.id), window: renewal.window }
  }

  keeps_the_rest = every id: CertificateId {
    renews(plan, id) or plan.outcome.get(id) == inventory.get(id)
  }

  has_same_ids and has_new_windows and keeps_the_rest
}

// Each new window is inside the one that its issuer has once the plan is carried out.
pub spec fn stays_within_issuers(plan: Plan) -> Bool {
  every renewal in plan.renewals {
    if plan.outcome.get(renewal.id)?.issuer is some(issuer) {
      limit = plan.outcome.at(issuer).window
      limit.not_before <= renewal.window.not_before and renewal.window.not_after <= limit.not_after
    }
  }
}

pub spec fn is_due_at(certificate: Certificate, at: Int) -> Bool {
  Int(certificate.window.not_after) - at <= Int(certificate.kind.lead_time)
}

pub spec fn is_due(certificate: Certificate, period: Period) -> Bool {
  is_due_at(certificate, Int(period.start) + Int(period.ahead))
}

pub spec fn needs_renewal(certificate: Certificate, period: Period, plan: Plan) -> Bool {
  is_due(certificate, period) or (certificate.issuer is some(issuer) and renews(plan, issuer))
}

// A certificate is renewed exactly when it expires within its lead time or its issuer is renewed.
spec fn renews_what_it_should(inventory: Inventory, period: Period, plan: Plan) -> Bool {
  every id: CertificateId {
    if inventory.has(id) {
      renews(plan, id) == needs_renewal(inventory.at(id), period, plan)
    }
  }
}

pub spec fn renews_nothing_twice(plan: Plan) -> Bool {
  every j in 0..plan.renewals.size {
    every i in 0..j { plan.renewals[i].id != plan.renewals[j].id }
  }
}

// Time never goes backward down the list, and no issuer is listed after what it issued.
spec fn is_in_order(inventory: Inventory, plan: Plan) -> Bool {
  every j in 0..plan.renewals.size {
    every i in 0..j {
      earlier = plan.renewals[i]
      later = plan.renewals[j]
      earlier.window.not_before <= later.window.not_before
        and inventory.get(earlier.id)?.issuer != later.id
    }
  }
}

// Whether this certificate or any above it is due.
pub spec fn is_in_a_cascade(inventory: Inventory, period: Period, id: CertificateId) -> Bool {
  decreases if inventory.has(id) { inventory.position_of(id) } else { 0 }

  certificate = inventory.get(id) else return false
  is_due(certificate, period)
    or (certificate.issuer is some(issuer) and is_in_a_cascade(inventory, period, issuer))
}

// The first second at which a certificate can be renewed. That's the start of the period, unless
// the issuer that has to sign the top of its own cascade isn't valid yet.
pub spec fn first_chance(inventory: Inventory, period: Period, id: CertificateId) -> Time {
  decreases if inventory.has(id) { inventory.position_of(id) } else { 0 }
  claim result >= period.start

  issuer = inventory.get(id)?.issuer else return period.start
  if is_in_a_cascade(inventory, period, issuer) { return first_chance(inventory, period, issuer) }
  max(period.start, inventory.at(issuer).window.not_before)
}

// No renewal is dated in the past, and none is put off: it's done at its first chance, or with its
// whole lead time still left.
spec fn avoids_lapses(inventory: Inventory, period: Period, plan: Plan) -> Bool {
  every renewal in plan.renewals {
    at = renewal.window.not_before
    at >= period.start
      and if at != first_chance(inventory, period, renewal.id) {
        inventory.get(renewal.id) is some(certificate)
          and Int(certificate.window.not_after) - Int(at) >= Int(certificate.kind.lead_time)
      }
  }
}

pub spec fn is_at_or_below(inventory: Inventory, id: CertificateId, top: CertificateId) -> Bool {
  decreases if inventory.has(id) { inventory.position_of(id) } else { 0 }
  claim if result { inventory.has(id) }

  certificate = inventory.get(id) else return false
  id == top or (certificate.issuer is some(issuer) and is_at_or_below(inventory, issuer, top))
}

// A cascade is done in one second. It doesn't begin until some certificate in it is due.
pub spec fn renews_nothing_early(inventory: Inventory, period: Period, plan: Plan) -> Bool {
  every renewal in plan.renewals {
    at = renewal.window.not_before
    if inventory.get(renewal.id)?.issuer is some(issuer)
        and is_in_a_cascade(inventory, period, issuer) {
      plan.outcome.get(issuer)?.window.not_before == at
    } else {
      has_work_due(inventory, renewal.id, Int(at))
    }
  }
}

// Whether this certificate or any below it is due at that time.
pub spec fn has_work_due(inventory: Inventory, top: CertificateId, at: Int) -> Bool {
  any id: CertificateId {
    is_at_or_below(inventory, id, top) and is_due_at(inventory.at(id), at)
  }
}

// A renewal is marked late exactly when it falls past the old certificate's expiry.
pub spec fn warns_of_lapses(inventory: Inventory, plan: Plan) -> Bool {
  every renewal in plan.renewals {
    inventory.get(renewal.id) is some(certificate)
      and renewal.is_late() == (renewal.window.not_before > certificate.window.not_after)
  }
}

// Each renewal has the right reason, gives the old expiry if it's late, and warns exactly when the
// new certificate is due too. No warning is given twice.
pub spec fn explains_itself(inventory: Inventory, period: Period, plan: Plan) -> Bool {
  every renewal in plan.renewals {
    inventory.get(renewal.id) is some(certificate) and is_explained(renewal, certificate, period)
  }
}

pub spec fn is_explained(renewal: Renewal, certificate: Certificate, period: Period) -> Bool {
  Renewal { reason, window, warnings, .. } = renewal
  has_its_reason = (reason is :due) == is_due(certificate, period)
  names_the_expiry = every warning in warnings {
    if warning is :late(expiry) { expiry == certificate.window.not_after }
  }

  warns_if_due_again =
    warnings.has(:due_again) == is_due(Certificate { ..certificate, window }, period)
  repeats_nothing = every j in 0..warnings.size {
    every i in 0..j { warnings[i] != warnings[j] }
  }

  has_its_reason and names_the_expiry and warns_if_due_again and repeats_nothing
}

// A new certificate lasts for exactly the lifetime that's wanted. Or else it's shorter, ends in the
// same second as its issuer, and has a warning that says what was wanted.
pub spec fn gets_lifetime(renewal: Renewal, wanted: Lifetime, outcome: Inventory) -> Bool {
  Renewal { id, window, warnings, .. } = renewal
  seconds = Int(window.not_after) + 1 - Int(window.not_before)
  last_allowed = if outcome.get(id)?.issuer is some(issuer) {
    Int(outcome.at(issuer).window.not_after)
  } else {
    end_of_9999
  }

  is_short = seconds < Int(wanted) and Int(window.not_after) == last_allowed
  (seconds == Int(wanted) or is_short)
    and warnings.has(:cut_short(wanted)) == is_short
    and every warning in warnings {
      if warning is :cut_short(said) { said == wanted }
    }
}

pub spec fn agrees_on_issuer(a: Inventory, b: Inventory, certificate: Certificate) -> Bool {
  if certificate.issuer is some(issuer) { a.get(issuer) == b.get(issuer) }
}

// The least that any plan has to do, however it's made: renew the right certificates, each within
// its issuer's validity, and none in the past.
spec fn is_allowed(inventory: Inventory, period: Period, plan: Plan) -> Bool {
  outcome_is_exact(inventory, plan)
    and stays_within_issuers(plan)
    and renews_what_it_should(inventory, period, plan)
    and every renewal in plan.renewals { renewal.window.not_before >= period.start }
}

// The harm that rule 6 is about. If a certificate expires before its renewal, then it does so in
// every other plan too. This doesn't rely on `first_chance` being the right definition.
pub proof fn no_other_plan_is_in_time(
  inventory: Inventory,
  period: Period,
  plan: Plan,
  other: Plan,
  id: CertificateId,
) {
  require all_hold(inventory, period, plan) and is_allowed(inventory, period, other)
  require inventory.has(id)
  claim if lets_expire(inventory, plan, id) { lets_expire(inventory, other, id) }

  is_never_before_first_chance(inventory, period, plan, id)
  is_never_before_first_chance(inventory, period, other, id)
}

spec fn lets_expire(inventory: Inventory, plan: Plan, id: CertificateId) -> Bool {
  inventory.get(id) is some(certificate) and any renewal in plan.renewals {
    renewal.id == id and renewal.window.not_before > certificate.window.not_after
  }
}

proof fn is_never_before_first_chance(
  inventory: Inventory,
  period: Period,
  plan: Plan,
  id: CertificateId,
) {
  require is_allowed(inventory, period, plan) and inventory.has(id)
  decreases inventory.position_of(id)
  claim renews(plan, id) == is_in_a_cascade(inventory, period, id)
  claim if renews(plan, id) {
    plan.outcome.at(id).window.not_before >= first_chance(inventory, period, id)
  }

  if inventory.at(id).issuer is some(issuer) {
    is_never_before_first_chance(inventory, period, plan, issuer)
  }
}

pub proof fn is_below_the_issuer_too(inventory: Inventory, id: CertificateId, top: CertificateId) {
  require inventory.has(id) and is_at_or_below(inventory, id, top)
  decreases inventory.position_of(id)
  claim if inventory.get(top)?.issuer is some(issuer) { is_at_or_below(inventory, id, issuer) }

  if id != top and inventory.at(id).issuer is some(issuer) {
    is_below_the_issuer_too(inventory, issuer, top)
  }
}
