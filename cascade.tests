import ./inventory { Kind, Name }

// Adds a certificate that's valid until `end`, and is due 10 seconds before that.
fn Inventory.put(
  edit self,
  name: Name,
  issuer: Str?,
  end: Time,
  from: Time = 0,
  lead_time: Seconds = 10,
  lifetime: Lifetime = 100,
) {
  _ = @add(Certificate {
    name,
    kind: Kind { lead_time, lifetime },
    issuer: issuer.map(known => @find(known) else panic("a test adds issuers first")),
    window: Window { not_before: from, not_after: end },
  })
}

fn Inventory.plan_from(self, start: Time, ahead: Seconds = 0) -> Plan {
  plan(self, Period { start, ahead })
}

fn Plan.summary(self) -> List<Text> {
  @renewals.map(renewal => {
    Window { not_before, not_after } = renewal.window
    "{@outcome.at(renewal.id).name} {renewal.reason.name} {Int(not_before)}..{Int(not_after)}"
  })
}

test "an empty inventory has an empty plan" {
  expect Inventory.new().plan_from(0).renewals.is_empty()
}

test "a certificate is due from the first second of its lead time" {
  var inventory = Inventory.new()
  inventory.put("root", none, 1000)
  inventory.put("leaf", "root", 60)
  expect inventory.plan_from(49).renewals.is_empty()
  expect inventory.plan_from(50).summary() == ["leaf due 50..149"]
}

test "renewing an issuer reissues all that's below it, and nothing else" {
  var inventory = Inventory.new()
  inventory.put("root", none, 1000)
  inventory.put("east", "root", 60, lifetime: 500)
  inventory.put("west", "root", 900)
  inventory.put("team", "east", 900, lifetime: 200)
  inventory.put("api", "team", 900)
  inventory.put("web", "west", 900)
  expect inventory.plan_from(50).summary()
    == ["east due 50..549", "team issuer_reissued 50..249", "api issuer_reissued 50..149"]
}

test "a certificate that three renewals reach appears once" {
  var inventory = Inventory.new()
  inventory.put("root", none, 55)
  inventory.put("east", "root", 55)
  inventory.put("api", "east", 55)
  expect inventory.plan_from(50).summary()
    == ["root due 50..149", "east due 50..149", "api due 50..149"]
}

test "a certificate ends with its issuer, whether or not that is renewed" {
  var inventory = Inventory.new()
  inventory.put("root", none, 80)
  inventory.put("east", "root", 55)
  inventory.put("api", "east", 900)
  expect inventory.plan_from(50).summary() == ["east due 50..80", "api issuer_reissued 50..80"]
}

test "a renewal waits for an issuer that isn't valid yet" {
  var inventory = Inventory.new()
  inventory.put("next", none, 1000, from: 70)
  inventory.put("api", "next", 55)
  inventory.put("old", none, 55)
  expect inventory.plan_from(50).summary() == ["old due 50..149", "api due 70..169"]
}

test "a cascade waits for the issuer that signs its top, and for no other" {
  var inventory = Inventory.new()
  inventory.put("next", none, 1000, from: 70)
  inventory.put("east", "next", 55)
  inventory.put("api", "east", 52)
  inventory.put("west", "next", 900)
  inventory.put("web", "west", 55)
  expect inventory.plan_from(50).summary()
    == ["web due 50..149", "east due 70..169", "api due 70..169"]
}

test "nothing waits for an issuer that isn't valid yet but is itself replaced" {
  var inventory = Inventory.new()
  inventory.put("next", none, 80, from: 70, lead_time: 30)
  inventory.put("api", "next", 55)
  expect inventory.plan_from(50).summary() == ["next due 50..149", "api due 50..149"]
}

test "the longest lead time and lifetime stay within the calendar" {
  var inventory = Inventory.new()
  first = all_time.not_before
  inventory.put("root", none, first, first, lead_time: 315_569_520_000, lifetime: 315_569_520_000)
  start = each(first, all_time.not_after)
  expect inventory.plan_from(start).renewals.map(renewal => renewal.window)
    == [Window { not_before: start, not_after: all_time.not_after }]
}

test "looking ahead dates each renewal at the start of its lead time" {
  var inventory = Inventory.new()
  inventory.put("root", none, 1000)
  inventory.put("later", "root", 81)
  inventory.put("last", "root", 80)
  inventory.put("east", "root", 70)
  inventory.put("api", "east", 900)
  expect inventory.plan_from(50, ahead: 20).summary()
    == ["east due 60..159", "api issuer_reissued 60..159", "last due 70..169"]
}

test "an issuer's renewal is brought forward for the first certificate that's due below it" {
  var inventory = Inventory.new()
  inventory.put("root", none, 100)
  inventory.put("east", "root", 900)
  inventory.put("api", "east", 70)
  expect inventory.plan_from(50, ahead: 40).summary()
    == ["root due 60..159", "east issuer_reissued 60..159", "api due 60..159"]
  expect inventory.plan_from(50, ahead: 39).summary() == ["api due 60..159"]
}

test "within one second, the chain that expires first goes first" {
  var inventory = Inventory.new()
  inventory.put("root", none, 60)
  inventory.put("east", "root", 58)
  inventory.put("west", "root", 900)
  inventory.put("api", "east", 900)
  inventory.put("web", "west", 51)
  expect inventory.plan_from(50).renewals.map(renewal => inventory.at(renewal.id).name)
    == ["root", "west", "web", "east", "api"]
}

fn chain_of_three() -> Inventory {
  var inventory = Inventory.new()
  inventory.put("root", none, 55)
  inventory.put("east", "root", 900)
  inventory.put("api", "east", 900)
  inventory
}

fn half_of_what_the_issuer_has_left(request: Request, inventory: Inventory) -> Lifetime {
  issuer = request.certificate.issuer else return 400
  Lifetime((Int(inventory.at(issuer).window.not_after - request.at) + 1) / 2)
}

test "a policy sees the issuers as they'll be at the renewal" {
  expect plan_with_policy(chain_of_three(), Period { start: 50 }, half_of_what_the_issuer_has_left)
      .summary()
    == ["root due 50..449", "east issuer_reissued 50..249", "api issuer_reissued 50..149"]
}

test "a policy can't make a certificate outlive its issuer" {
  greedy = plan_with_policy(chain_of_three(), Period { start: 50 }, (request, _) => {
    if request.certificate.issuer is none { 1 } else { 5000 }
  })

  expect greedy.summary()
    == ["root due 50..50", "east issuer_reissued 50..50", "api issuer_reissued 50..50"]
}

data Retired { name: Text }

test "a policy's failure reaches the caller" {
  expect plan_with_policy(chain_of_three(), Period { start: 50 }, (request, _) => {
    if request.certificate.name == "east" { fail Retired { name: request.certificate.name } }
    100
  }) fails Retired { name: "east" }
}

fn Plan.only_warnings(self) -> List<Warning> {
  [renewal] = @renewals else panic("the plan should have one renewal")
  renewal.warnings
}

test "a renewal is late from the second after the expiry" {
  var inventory = Inventory.new()
  inventory.put("root", none, 55)
  expect inventory.plan_from(55).only_warnings() == []
  expect inventory.plan_from(56).only_warnings() == [:late(55)]
}

test "a renewal that has to wait for its issuer can be late" {
  var inventory = Inventory.new()
  inventory.put("next", none, 1000, from: 56)
  inventory.put("api", "next", 55)
  expect inventory.plan_from(50).only_warnings() == [:late(55)]
}

test "losing even a second to the issuer's end is a warning" {
  var inventory = Inventory.new()
  inventory.put("root", none, 149)
  inventory.put("api", "root", 55)
  expect inventory.plan_from(50).only_warnings() == []
  expect inventory.plan_from(51).only_warnings() == [:cut_short(100)]
}

test "a certificate that would need a second renewal gets a warning in its place" {
  var inventory = Inventory.new()
  inventory.put("root", none, 55)
  expect inventory.plan_from(50, ahead: 88).only_warnings() == []
  expect inventory.plan_from(50, ahead: 89).only_warnings() == [:due_again]
}

test "a renewal that gains nothing says so" {
  var inventory = Inventory.new()
  inventory.put("root", none, 70)
  inventory.put("api", "root", 70, lead_time: 30)
  expect inventory.plan_from(50).only_warnings() == [:cut_short(100), :due_again]
}
