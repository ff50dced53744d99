// Where and when generated requests are sent.
import /src/faults { Outage, Period }
import /src/plan { Plan }
import /src/request { Request }
import /src/roster { Seat, ServerId, seats }
import /src/simulation { attempts_made, run, run_and_inspect }
import ./outcomes { numbers }
import ./plans { SiteIndex, generated }

test "requests that are far apart keep their order" {
  expect numbers(run(Plan { workload: generated(interval: 1s) })) == [1, 2, 3, 4, 5, 6]
}

test "a site that's down misses a generated request, which then goes to the next site" {
  outage = Outage { site: 0, period: Period { until: 1ms } }
  outcome = run(Plan { workload: generated(1), outages: [outage] })
  expect outcome.order is [only] and 2s < only.at < 2200ms
}

test "a generated request isn't sent again once it's committed" {
  (outcome, servers) = run_and_inspect(Plan { workload: generated(2, 10s) })
  expect outcome.ending is :finished
  asked = servers.filter(server => server.replica.site.has_seen(:request(Request.issue(1))))
  expect asked.map(server => server.id().site) == [0, 0, 0, 0]
}

// The first of these attempts that finds each server running, where the first goes to site 1.
fn first_contacts(plan: Plan, sent_at: Duration, attempts: [Size]) -> Map<ServerId, Size> {
  var contacts = Map<ServerId, Size>()
  for attempt in attempts {
    for seat in seats {
      id = ServerId { site: attempt % plan.sites, seat }
      if not plan.is_down(id, sent_at + 2s * attempt) { _ = contacts.get_or_insert(id, attempt) }
    }
  }

  contacts
}

test "a generated request reaches each server as soon as it would by trying every 2 s" (
  last_site: SiteIndex,
  stops: List<(SiteIndex, Seat?, u8, u8)>,
  start: u8,
) {
  sites = last_site + 1
  outages = stops.map(((site, seat, from, length)) => Outage {
    site: site % sites,
    seat,
    period: Period { from: 500ms * (from % 16), until: 500ms * (Int(from % 16) + length + 1) },
  })

  plan = Plan { sites, outages }
  sent_at = 500ms * start
  made = attempts_made(plan, sent_at)
  expect made.size <= sites * (outages.size + 1)
  expect first_contacts(plan, sent_at, made)
    == first_contacts(plan, sent_at, List.filled_by(100, at => Size(at)))
}
