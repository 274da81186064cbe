// Uses the library with a policy of its own: what `east` signs lasts for at most 30 days.
import cascade { Period, Request }
import cascade/inventory { Inventory }
import cascade/inventory_file
import cascade/report
import cascade/times { Lifetime, Time }

const source: [u8] = embed "inventory.json"
const thirty_days: Lifetime = 2_592_000

fn short_under_east(request: Request, inventory: Inventory) -> Lifetime {
  usual = request.certificate.kind.lifetime
  issuer = request.certificate.issuer else return usual
  if inventory.at(issuer).name == "east" { min(usual, thirty_days) } else { usual }
}

fn demo() -> Text {
  start = Time.read("2027-01-01") else panic("that's a date")
  plan = cascade.plan_with_policy(inventory_file.parse(source), Period { start }, short_under_east)
  report.text(plan)
}

fn main() { Console.print(demo().trim_end()) }

expect demo().contains("billing      east    2027-01-30T23:59:59Z")
