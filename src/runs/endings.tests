// When a run finishes or gives up, and what it says about --patience.
import /src/faults { Cut, Outage, Period }
import /src/outcome { Outcome }
import /src/plan { Plan }
import /src/report
import /src/simulation { run }
import ./outcomes { committed_by_site, timing }
import ./plans { LastingFault, SiteIndex, generated, scripted, with_lasting_faults }

test "a run with no requests is over at once" {
  outcome = run(Plan { workload: generated(0) })
  expect outcome.ending is :finished and outcome.ended_at == 0s
}

test "an empty script is over at once" {
  outcome = run(scripted(""))
  expect outcome.ending is :finished and outcome.ended_at == 0s
}

test "a run isn't finished until every request is answered" {
  // The client's home is lost once it has forwarded the request, and the client is cut off with it.
  period = Period { from: 2010ms }
  stranded = Plan {
    outages: [Outage { site: 1, period }],
    cuts: [Cut { sites: [1], period: Period { from: 2110ms } }],
    patience: 5s,
  }

  outcome = run(scripted("2s ann 2 book mon", stranded))
  expect outcome.ending is :stalled(_) and committed_by_site(outcome) == [1, 0, 1]
}

test "a run gives up when its patience runs out" {
  outcome = run(Plan { workload: generated(1), patience: 50ms })
  expect outcome.ending is :stalled(_) and outcome.ended_at == 50ms and outcome.order.is_empty()
}

test "patience counts from the last change in a fault" {
  period = each(Period { from: 10s }, Period { from: 1s, until: 10s })
  stuck = Plan { outages: [Outage { site: 1 }, Outage { site: 2 }], patience: 2s }
  expect run(Plan { ..stuck, cuts: [Cut { sites: [0], period }] }).ended_at == 12s
  expect run(Plan { ..stuck, outages: stuck.outages + [Outage { site: 0, period }] }).ended_at
    == 12s
}

test "patience counts from the last commit" {
  outcome = run(Plan { workload: generated(1), cuts: [Cut { sites: [2] }], patience: 2s })

  // The second site hears of the commit one trip after the first makes it.
  expect outcome.order is [only] and 2040ms < outcome.ended_at - only.at < 2070ms
}

test "patience counts from the latest time in the script, even if that line is never sent" {
  stuck = Plan { cuts: [Cut { sites: [0] }], patience: 2s }
  expect run(scripted("0s ann 1 who mon", stuck)).ended_at == 2s
  expect run(scripted("0s ann 1 who mon\n9s ann 1 who mon\n1s ann 1 who mon", stuck)).ended_at
    == 11s
}

test "patience counts from the last answer" {
  // Only site 2 gives the client an answer, and site 3 never catches up.
  faults = Plan {
    outages: [Outage { site: 0, period: Period { until: 1ms } }],
    cuts: [Cut { sites: [2] }],
    patience: 3s,
  }

  outcome = run(scripted("0s ann 1 who mon", faults))
  expect outcome.transcript.exchanges.map(timing) is [(_, at, 1)] and outcome.ended_at == at + 3s
}

// How many requests are no longer waiting.
fn settled(plan: Plan, outcome: Outcome) -> Int {
  if plan.workload is :generated(_) { return outcome.order.size }
  outcome.transcript.exchanges.count(each => each.receipt is not none)
}

test "a report points to --patience just when more of it would settle another request" (
  last_site: SiteIndex,
  first: LastingFault,
  others: List<LastingFault>,
  home: SiteIndex?,
) {
  set_time_limit(120s)
  sites = last_site + 1
  base = Plan { ..with_lasting_faults(sites, [first] + others), workload: generated(2, 2s) }
  plan = if home is some(site) {
    scripted("2s ann {site % sites + 1} book mon", base)
  } else {
    base
  }

  // The last request is sent at 2s, and this doesn't give it time to get anywhere.
  hasty = Plan { ..plan, patience: 0s }
  patient = Plan { ..plan, patience: 1m }
  (early, late) = (run(hasty), run(patient))
  expect report.of(hasty, early).contains("--patience")
    == (settled(plan, late) > settled(plan, early))
  expect not report.of(patient, late).contains("--patience")
}
