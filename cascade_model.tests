// Compares the planner with a slow model that's written from SPEC.md and NOTES.md. The times are
// small, so that ties, expired certificates and issuers that aren't valid yet are all common.
import ./cascade { Period, Renewal, Warning }
import ./inventory { Certificate, Inventory, Kind }
import ./report
import ./times { Lifetime, Seconds, Time, Window }

type Small = Int where 0 <= it <= 24
data Sample { issuer: u8, from: Small, length: Small, lead_time: Small, extra_life: Small }

type Model { samples: List<Sample>, start: Int, end: Int }

fn Model.issuer(self, i: Int) -> Int? {
  pick = Int(@samples[i].issuer) % (i + 1)
  if pick == i { none } else { pick }
}

fn Model.expiry(self, i: Int) -> Int { @samples[i].from + @samples[i].length }
fn Model.due(self, i: Int) -> Int { @expiry(i) - @samples[i].lead_time }
fn Model.lifetime(self, i: Int) -> Int { @samples[i].extra_life + 1 }

// A certificate and its issuers, from the root down.
fn Model.chain(self, i: Int) -> List<Int> {
  if @issuer(i) is some(issuer) { @chain(issuer) + [i] } else { [i] }
}

fn Model.family(self, top: Int) -> List<Int> {
  List.filled_by(@samples.size, i => Int(i)).filter(i => @chain(i).has(top))
}

// A whole cascade is done at the first second at which any of it is due and its top can be signed.
fn Model.renewal_time(self, i: Int) -> Int? {
  top = try @chain(i).first_where(above => @due(above) <= @end)
  var at = @start
  while not @family(top).any(below => @due(below) <= at)
      or (@issuer(top) is some(issuer) and at < @samples[issuer].from) {
    at += 1
  }

  at
}

fn Model.new_expiry(self, i: Int) -> Int {
  at = @renewal_time(i) else return @expiry(i)
  wanted = at + @lifetime(i) - 1
  if @issuer(i) is some(issuer) { min(wanted, @new_expiry(issuer)) } else { wanted }
}

fn Model.warnings(self, i: Int, at: Int) -> List<Warning> {
  var warnings = List<Warning>()
  if @expiry(i) < at { warnings.push(:late(Time(@expiry(i)))) }
  if @new_expiry(i) != at + @lifetime(i) - 1 { warnings.push(:cut_short(Lifetime(@lifetime(i)))) }
  if @new_expiry(i) - @end <= @samples[i].lead_time { warnings.push(:due_again) }
  warnings
}

fn window(from: Int, until: Int) -> Window {
  Window { not_before: Time(from), not_after: Time(until) }
}

fn Model.inventory(self) -> Inventory {
  var inventory = Inventory.new()
  for i, sample in @samples {
    _ = inventory.add(Certificate {
      name: "c{i}",
      kind: Kind { lead_time: Seconds(sample.lead_time), lifetime: Lifetime(@lifetime(i)) },
      issuer: @issuer(i).map(issuer => inventory.ids()[issuer]),
      window: window(sample.from, @expiry(i)),
    })
  }

  inventory
}

fn Model.check(self) {
  inventory = @inventory()
  plan = cascade.plan(inventory, Period { start: Time(@start), ahead: Seconds(@end - @start) })
  var expected = List<((Int, Int, Int), Renewal)>()
  for i, id in inventory.ids() {
    at = @renewal_time(i) else {
      expect plan.outcome.at(id) == inventory.at(id)
      continue
    }

    renewal = Renewal {
      id,
      reason: if @due(i) <= @end { :due } else { :issuer_reissued },
      window: window(at, @new_expiry(i)),
      warnings: @warnings(i, at),
    }

    expect plan.outcome.at(id) == Certificate { ..inventory.at(id), window: renewal.window }
    first_expiry = @family(i).map(below => @expiry(below)).min() else panic("a family has its top")
    expected.push(((at, first_expiry, i), renewal))
  }

  expect plan.renewals == expected.sorted_by(pair => pair.0).map(pair => pair.1)
}

test "a plan matches the model" (samples: List<Sample>, start: Small, ahead: Small) {
  Model { samples, start, end: start + ahead }.check()
}

test "every small chain of three matches the model" {
  var samples = List<Sample>()
  for issuer in [u8(0), 0, 1] {
    samples.push(Sample {
      issuer,
      from: each(0, 3),
      length: each(1, 3, 6),
      lead_time: 1,
      extra_life: each(1, 9),
    })
  }

  for start in 0..5 { Model { samples, start, end: start + 2 }.check() }
}

// The proofs only cover the policies in this project. This one may answer anything, and its plan
// has to be the one for an inventory whose kinds have those lifetimes.
test "any policy's plan is that of its lifetimes" (
  samples: List<Sample>,
  start: Small,
  ahead: Small,
  answers: [Lifetime; 3],
) {
  inventory = Model { samples, start, end: start + ahead }.inventory()
  var answered = Inventory.new()
  for i, id in inventory.ids() {
    certificate = inventory.at(id)
    _ = answered.add(Certificate {
      ..certificate,
      kind: Kind { ..certificate.kind, lifetime: answers[i % answers.size] },
      issuer: certificate.issuer.map(issuer => answered.id_at(inventory.position_of(issuer))),
    })
  }

  period = Period { start: Time(start), ahead: Seconds(ahead) }
  plan = cascade.plan_with_policy(inventory, period, (request, _) => {
    id = answered.find(request.certificate.name) else panic("both have the same names")
    answered.at(id).kind.lifetime
  })

  expect report.text(plan) == report.text(cascade.plan(answered, period))
}
