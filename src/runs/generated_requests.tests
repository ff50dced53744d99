// Where and when generated requests are sent.
import /src/faults { Outage, Period }
import /src/plan { Plan }
import /src/request { Request }
import /src/simulation { run, run_and_inspect }
import ./outcomes { numbers }
import ./plans { generated }

test "requests that are far apart keep their order" {
  expect numbers(run(Plan { workload: generated(interval: 1s) })) == [1, 2, 3, 4, 5, 6]
}

test "a site that's down misses a generated request, which then goes to the next site" {
  outage = Outage { site: 0, period: Period { until: 1ms } }
  outcome = run(Plan { workload: generated(1), outages: [outage] })
  expect outcome.order is [only] and 2s < only.at < 2200ms
}

test "a generated request isn't sent again once it's committed" {
  (outcome, servers) = run_and_inspect(Plan { workload: generated(2, 10s) })
  expect outcome.ending is :finished
  asked = servers.filter(server => server.replica.site.has_seen(:request(Request.issue(1))))
  expect asked.map(server => server.id().site) == [0, 0, 0, 0]
}
