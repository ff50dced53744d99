import ./faults { Corruption, Cut, Outage, Period }
import ./roster { Seat, ServerId, SiteCount }
import ./script
import ./simulation

expect waits([3s, 1s, 2s]) == "The median wait was 2.000s, and the longest was 3.000s."
expect waits([4s, 1s, 3s, 2s]) == "The median wait was 2.000s, and the longest was 4.000s."

type SiteIndex = Int where 0 <= it < 5

// Each of these lasts from 1s on.
type Fault = stop(SiteIndex, Seat?) | silence(SiteIndex, Seat) | separate(SiteIndex, SiteIndex)

fn plan_with(sites: SiteCount, faults: [Fault]) -> Plan {
  period = Period { from: 1s }
  var liars = Set<ServerId>(), outages = List<Outage>(), cuts = List<Cut>()
  for fault in faults {
    match fault {
      :stop(site, seat) => outages.push(Outage { site: site % sites, seat, period })
      :silence(site, seat) => liars.add(ServerId { site: site % sites, seat })
      :separate(one, other) => cuts.push(Cut { sites: [one % sites, other % sites], period })
    }
  }

  Plan {
    sites,
    liars: liars.map(server => Corruption { server, strategy: :silent }),
    outages,
    cuts,
  }
}

// How many requests are no longer waiting.
fn settled(plan: Plan, outcome: Outcome) -> Int {
  if plan.script is none { return outcome.order.size }
  outcome.exchanges.count(each => each.receipt is not none)
}

test "a report points to --patience just when more of it would settle another request" (
  last_site: SiteIndex,
  first: Fault,
  others: List<Fault>,
  home: SiteIndex?,
) {
  set_time_limit(120s)
  sites = last_site + 1
  base = Plan { ..plan_with(sites, [first] + others), requests: 2, interval: 2s }
  plan = Plan {
    ..base,
    script: home.map(site => script.parse("2s ann {site % sites + 1} book mon", sites)),
  }

  // The last request is sent at 2s, and this doesn't give it time to get anywhere.
  hasty = Plan { ..plan, patience: 0s }
  patient = Plan { ..plan, patience: 1m }
  (early, late) = (simulation.run(hasty), simulation.run(patient))
  expect of(hasty, early).contains("--patience") == (settled(plan, late) > settled(plan, early))
  expect not of(patient, late).contains("--patience")
}
