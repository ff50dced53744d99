// Whole runs with clients from a file.
import /src/faults { Cut, Outage, Period }
import /src/network { Traffic }
import /src/plan { Plan }
import /src/simulation { run }
import ./model { Visits, expect_truthful, with_visits }
import ./outcomes { expect_complete, timing }
import ./plans { Millis, PassingFault, SiteIndex, scripted, with_passing_faults }

test "a client sends each line at its time, or when the one before is answered" {
  outcome = run(scripted("1s ann 2 book mon\n0s ann 2 who mon\n5s ann 2 who mon"))
  expect outcome.ending is :finished
  expect outcome.transcript.exchanges.map(timing)
      is [(first, answered, 1), (second, _, 1), (third, _, 1)]
    and first == 1s
    and second == answered
    and third == 5s

  // Each request goes to four servers once, and each of them answers.
  expect outcome.client_traffic == Traffic { sent: 3 * 8 }
}

test "a client tries the next site every 2 s, and stays with the one that it believed" {
  outages = [Outage { site: 3 }, Outage { site: 4, period: Period { until: 10s } }]
  outcome = run(scripted("1s ann 4 book mon\n20s ann 4 who mon", Plan { sites: 5, outages }))
  expect outcome.transcript.exchanges.map(timing) is [(sent, first, 0), (_, second, 0)]
    and sent == 1s
    and 5s < first < 5300ms
    and second < 20300ms
}

test "a client from a file goes on asking until it's answered, even once its request is committed" {
  // Its home is cut off once it has forwarded the request, and hears of the commit at the next
  // heartbeat after 4.1s. By then the client has turned to site 3, which is down.
  cut = Cut { sites: [1], period: Period { from: 2110ms, until: 4100ms } }
  outage = Outage { site: 2, period: Period { from: 3s } }
  outcome = run(scripted("2s ann 2 book mon", Plan { cuts: [cut], outages: [outage] }))
  expect outcome.order is [only] and only.at < 2200ms
  expect outcome.transcript.exchanges.map(timing) is [(_, at, 1)] and 4100ms < at < 6s
  expect outcome.client_traffic == Traffic { sent: 3 * 4, lost: 4 }
}

test "with any passing faults and one liar per site, every client is told the truth" (
  last_site: SiteIndex,
  visits: Visits,
  faults: List<PassingFault>,
  seed: Int,
) {
  set_time_limit(120s)
  plan = with_visits(visits, with_passing_faults(last_site + 1, faults, seed))
  outcome = run(plan)
  expect_complete(plan, outcome)
  expect_truthful(visits, plan, outcome)

  var ready_at = [0s; 3]
  for at, visit in visits {
    (sent_at, answered_at, _) = timing(outcome.transcript.exchanges[at])
    expect sent_at == max(1ms * visit.at, ready_at[Int(visit.person)])
    ready_at[Int(visit.person)] = answered_at
  }
}

test "a client that can reach a working majority is answered, though other sites are lost for good" (
  lost: (SiteIndex, SiteIndex),
  from: Millis,
  visits: Visits,
  faults: List<PassingFault>,
  seed: Int,
) {
  set_time_limit(120s)
  period = Period { from: 1ms * from }
  base = with_passing_faults(5, faults, seed)
  plan = Plan {
    ..with_visits(visits, base),
    cuts: base.cuts + [Cut { sites: [lost.0], period }],
    outages: base.outages + [Outage { site: lost.1, period }],
    patience: 1m,
  }

  outcome = run(plan)
  expect outcome.ending is not :broken(_)
  expect_truthful(visits, plan, outcome)
  for exchange in outcome.transcript.exchanges {
    if exchange.line.home != lost.0 {
      expect exchange.receipt is not none
    } else if exchange.sent_at is some(sent_at) and sent_at >= period.from {
      expect exchange.receipt is none
    }
  }
}
