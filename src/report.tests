import ./runs/plans { LastingFault, SiteIndex, with_lasting_faults }
import ./script
import ./simulation { run }

expect waits([3s, 1s, 2s]) == "The median wait was 2.000s, and the longest was 3.000s."
expect waits([4s, 1s, 3s, 2s]) == "The median wait was 2.000s, and the longest was 4.000s."

// How many requests are no longer waiting.
fn settled(plan: Plan, outcome: Outcome) -> Int {
  if plan.script is none { return outcome.order.size }
  outcome.exchanges.count(each => each.receipt is not none)
}

test "a report points to --patience just when more of it would settle another request" (
  last_site: SiteIndex,
  first: LastingFault,
  others: List<LastingFault>,
  home: SiteIndex?,
) {
  set_time_limit(120s)
  sites = last_site + 1
  base = Plan { ..with_lasting_faults(sites, [first] + others), requests: 2, interval: 2s }
  plan = Plan {
    ..base,
    script: home.map(site => script.parse("2s ann {site % sites + 1} book mon", sites)),
  }

  // The last request is sent at 2s, and this doesn't give it time to get anywhere.
  hasty = Plan { ..plan, patience: 0s }
  patient = Plan { ..plan, patience: 1m }
  (early, late) = (run(hasty), run(patient))
  expect of(hasty, early).contains("--patience") == (settled(plan, late) > settled(plan, early))
  expect not of(patient, late).contains("--patience")
}
