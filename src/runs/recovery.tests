// Whole runs in which servers or sites come back.
import /src/faults { Outage, Period }
import /src/plan { Plan }
import /src/roster { Seat }
import /src/simulation { run }
import ./outcomes { expect_complete }
import ./plans { scripted }

test "a site or a server that comes back catches up" {
  outage = Outage {
    site: each(0, 2),
    seat: each(none, some(1)),
    period: Period { from: 300ms, until: 8s },
  }

  plan = Plan { outages: [outage] }
  outcome = run(plan)
  expect_complete(plan, outcome)
  expect outcome.servers.all(each => each.committed == 6)
}

test "a generated request is committed in the end, though every site was down for a year" {
  period = Period { until: 24h * 365 }
  plan = Plan {
    outages: [Outage { site: 0, period }, Outage { site: 1, period }, Outage { site: 2 }],
  }

  outcome = run(plan)
  expect_complete(plan, outcome)
  expect outcome.ended_at < 24h * 365 + 7s
}

// A stretch of time for which some of a site's servers are down.
data Shift { down: List<Seat>, length: Length }
type Shifts = List<Shift> where it.size <= 3

table Length | time: Duration {
  blink      | 3ms
  brief      | 40ms
  short      | 5s
  long       | 20m
}

test "whichever servers were away, and for however long, a site works within 5 s of having three" (
  shifts: Shifts,
  lost: Seat,
  seed: Int,
) {
  set_time_limit(120s)
  var outages = List<Outage>(), now = 1s
  for shift in shifts {
    period = Period { from: now, until: now + shift.length.time }
    outages.append(shift.down.map(seat => Outage { site: 0, seat, period }))
    now += shift.length.time
  }

  outages.push(Outage { site: 0, seat: lost, period: Period { from: now } })
  plan = scripted("{now} ann 1 book mon", Plan { sites: 1, outages, patience: 5s, seed })
  expect run(plan).transcript.exchanges[0].receipt is some(receipt) and receipt.at <= now + 5s
}
