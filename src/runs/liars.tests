// Whole runs with liars: what they can do to the order, and then to clients.
import /src/faults { Corruption, Cut, Outage, Period, Strategy }
import /src/plan { Plan }
import /src/roster { ServerId }
import /src/simulation { run, run_deafened }
import ./model { Visits, expect_truthful, with_visits }
import ./outcomes { answers, expect_complete, numbers, timing }
import ./plans { Gang, SiteIndex, generated, liar, scripted }

test "a liar in every site and the loss of the leading site stop nothing" {
  strategy = each(Strategy.all)
  seat = each(0..4)
  plan = Plan {
    liars: List.filled_by(3, site => liar(site, (seat + site) % 4, strategy)),
    outages: [Outage { site: 0, period: Period { from: 450ms } }],
  }

  expect_complete(plan, run(plan))
}

// This shows that the liars are dangerous, and that the audit would see a failure.
test "two liars in one site can split it" {
  outcome =
    run(Plan { liars: [liar(0, 0, :two_faced), liar(0, 1, :two_faced)], workload: generated(30) })
  expect outcome.ending is :broken(:different_steps(_, _, _))
}

test "forgers get nowhere, even if they pool their keys and two share a site" {
  plan = Plan {
    liars: [liar(0, 0, :forger), liar(1, 2, :forger), liar(2, 0, :forger), liar(2, 1, :forger)],
  }

  outcome = run(plan)
  expect_complete(plan, outcome)
  expect outcome.forgeries_refused > 0
}

test "three forgers speak for their site, and can corrupt the order" {
  outcome = run(Plan { liars: [liar(0, 0, :forger), liar(0, 1, :forger), liar(0, 2, :forger)] })
  expect outcome.ending is :broken(_)
}

test "a site that a liar has made deaf doesn't hold up the others" {
  deaf_from = each(0s, 300ms)  // Before it's elected, and after.
  plan = Plan { outages: [Outage { site: 0, seat: 3 }] }
  expect run_deafened(plan, deaf_from).order.size == 6
}

test "however many liars there are, a run that reports no broken rule has no minority's commit" (
  minority: (SiteIndex, SiteIndex),
  gang: Gang,
  seed: Int,
) {
  set_time_limit(120s)
  cut = Cut { sites: [minority.0, minority.1] }
  liars = gang.liars(5)
  plan = Plan { sites: 5, workload: generated(each(1, 2)), liars, cuts: [cut], patience: 5s, seed }
  outcome = run(plan)
  if outcome.ending is :broken(_) {
    expect gang.size > 1
    return
  }

  expect outcome.servers.all(each => each.committed == 0 or not cut.sites.has(each.id.site))
  expect outcome.order.all(each => not each.accepted_by.any(site => cut.sites.has(site)))
}

test "a forged commit is reported even if the majority has committed the same request" {
  liars = List.filled_by(4, seat => liar(0, seat, :erratic))
  outcome =
    run(Plan { sites: 5, workload: generated(1), liars, cuts: [Cut { sites: [0, 4] }], seed: 4 })
  expect numbers(outcome) == [1]
  expect outcome.ending is :broken(:no_majority(_, ServerId { site: 4, .. }))
}

test "three forgers in one site make a client believe a wrong answer, and the run stops there" {
  site = each(0..3)
  liars = List.filled_by(3, seat => liar(site, seat, :forger))
  outcome = run(scripted("0s ann {site + 1} book mon", Plan { liars }))
  expect outcome.ending is :broken(:wrong_answer(reply)) and reply.answer == :taken_by("ann")
  expect outcome.transcript.exchanges.map(timing) is [(_, at, _)] and at == outcome.ended_at
}

test "forgers in three sites, or two in one, fool no client" {
  liars: List<Corruption> = each(
    List.filled_by(3, site => liar(site, site, :forger)),
    List.filled_by(2, seat => liar(1, seat, :forger)),
  )

  outcome = run(scripted("0s ann 2 book mon", Plan { liars }))
  expect outcome.ending is :finished
  expect outcome.transcript.exchanges[0].receipt?.certificate.statement.answer == :booked
}

test "a true answer from liars that no honest server has caught up with breaks no rule" {
  // With this seed they forge nothing, and they answer before site 2 hears of the commit.
  liars = List.filled_by(4, seat => liar(0, seat, :erratic))
  outcome = run(scripted("0s ann 1 book mon", Plan { sites: 2, liars, seed: 91 }))
  expect outcome.ending is :finished
  expect outcome.transcript.exchanges.map(timing) is [(_, at, 0)] and at < outcome.order[0].at
}

test "a client is answered even if a liar has made its home deaf" {
  deaf_from = each(0s, 300ms)
  plan =
    scripted("1s ann 1 book mon\n1s ann 1 who mon", Plan { outages: [Outage { site: 0, seat: 3 }] })
  expect answers(run_deafened(plan, deaf_from)) == ["booked", "held by ann"]
}

test "however many liars there are, a run that reports no broken rule has fooled no client" (
  gang: Gang,
  visits: Visits,
  seed: Int,
) {
  set_time_limit(120s)
  liars = gang.liars(3)
  plan = with_visits(visits, Plan { liars, patience: 3s, seed })
  outcome = run(plan)
  if outcome.ending is :broken(_) {
    expect gang.size > 1
  } else {
    expect_truthful(visits, plan, outcome)
  }
}
