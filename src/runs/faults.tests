// Whole runs with outages, cuts and lost messages.
import /src/faults { Cut, Outage, Period }
import /src/plan { Plan }
import /src/simulation { run }
import ./outcomes { committed_by_site, expect_complete }
import ./plans { Millis, PassingFault, SiteIndex, generated, liar, with_passing_faults }

test "the others carry on without any one site" {
  plan = Plan {
    outages: [Outage { site: each(0..3), period: Period { from: each(0s, 250ms, 500ms) } }],
  }

  expect_complete(plan, run(plan))
}

test "a site carries on without any one server" {
  plan = Plan {
    sites: 2,
    outages: [Outage { site: 0, seat: each(0..4) }, Outage { site: 1, seat: each(0..4) }],
  }

  expect_complete(plan, run(plan))
}

test "a site does nothing while it's down, and picks up its work as soon as it's back" {
  expect run(Plan { sites: 1, outages: [Outage { site: 0 }] }).local.sent == 0

  outage = Outage { site: 0, period: Period { until: 300ms } }
  outcome = run(Plan { workload: generated(1), outages: [outage], trace: true })
  expect outcome.departures is [first, ..] and 300ms < first.at < 305ms
}

test "a site with two servers down has no vote" {
  outages = [Outage { site: 1 }, Outage { site: 2, seat: 0 }, Outage { site: 2, seat: 2 }]
  outcome = run(Plan { outages: copy outages[..], patience: 10s })
  expect outcome.ending is :stalled(_) and outcome.order.is_empty()
}

test "a minority commits nothing new, even if it has the leader" {
  cut = Cut { sites: [0, 1], period: Period { from: 1500ms } }
  outcome = run(Plan { sites: 5, workload: generated(interval: 1s), cuts: [cut], patience: 10s })
  expect committed_by_site(outcome) == [2, 2, 6, 6, 6]
}

test "nothing is committed while the sites are evenly split, and all of it is afterward" {
  plan = Plan { sites: 4, cuts: [Cut { sites: [0, 3], period: Period { until: 10s } }] }
  outcome = run(plan)
  expect_complete(plan, outcome)
  expect outcome.order.all(each => each.at > 10s)
}

test "lost messages only slow things down" {
  plan = Plan { loss: 30, seed: each(1..=5) }
  outcome = run(plan)
  expect_complete(plan, outcome)
  expect outcome.local.lost > 0 and outcome.long_distance.lost > 0
}

// When a lost vote cost a whole round, this run committed nothing in 30 seconds.
test "heavy loss is survived even when every vote is needed" {
  liars = [
    liar(0, 1, :staller),
    liar(1, 1, :silent),
    liar(2, 1, :two_faced),
    liar(3, 3, :two_faced),
  ]
  plan = Plan {
    sites: 4,
    workload: generated(10, 300ms),
    loss: 30,
    liars: copy liars[..],
    seed: 48,
  }

  expect_complete(plan, run(plan))
}

test "with any passing faults and one liar per site, every request is committed in one order" (
  last_site: SiteIndex,
  faults: List<PassingFault>,
  seed: Int,
) {
  set_time_limit(120s)
  plan = with_passing_faults(last_site + 1, faults, seed)
  expect_complete(plan, run(plan))
}

test "whatever else goes wrong, a minority commits nothing that was sent after it was cut off" (
  minority: (SiteIndex, SiteIndex),
  from: Millis,
  faults: List<PassingFault>,
  seed: Int,
) {
  set_time_limit(120s)
  cut = Cut { sites: [minority.0, minority.1], period: Period { from: 1ms * from } }
  base = with_passing_faults(5, faults, seed)
  plan = Plan { ..base, cuts: base.cuts + [cut], patience: 5s }
  outcome = run(plan)
  expect outcome.ending is not :broken(_)
  for server in outcome.servers.filter(each => cut.sites.has(each.id.site)) {
    expect outcome.order[..server.committed].all(
      each => plan.workload.first_sent_at(each.request) < cut.period.from
    )
  }
}
