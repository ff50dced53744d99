// When a hold's time starts and runs out, in whole runs.
import random
import /src/faults { Cut, Outage, Period }
import /src/plan { Plan }
import /src/roster { Seat, ServerId, SiteId, seats }
import /src/simulation { run, run_and_inspect, run_backdated }
import ./model { Person, Visit, Visits, expect_truthful, with_visits }
import ./outcomes { answers }
import ./plans { PassingFault, SiteIndex, scripted, with_passing_faults }

test "a hold that a new leader carries on with has the same time at every site" {
  // Site 1 commits the hold and answers, and is cut off before the others hear that it's decided.
  text = "2s ann 1 hold mon\n6.5s bob 2 who mon\n7.5s cy 3 who mon"
  cut = Cut { sites: [0], period: Period { from: 2230ms, until: 9s } }
  outcome = run(scripted(text, Plan { hold: 5s, cuts: [cut] }))
  expect outcome.order[0].at < cut.period.from
  expect outcome.ending is :finished and answers(outcome) == ["on hold", "held by ann", "free"]
}

test "a hold that waits for a cut to end has its whole time afterward" {
  home = each(0..2)  // The first site is the leader, whose roll calls the cut keeps unanswered.
  text = "2s ann {home + 1} hold mon\n29s bob 1 who mon\n33s bob 1 who mon"
  cut = Cut { sites: [home], period: Period { from: 1s, until: 20s } }
  plan = scripted(text, Plan { sites: each(2, 3, 5), cuts: [cut] })
  expect answers(run(plan)) == ["on hold", "held by ann", "free"]
}

test "a request that waits for a majority to come back finds a hold lapsed" {
  period = Period { from: 1s, until: each(6s, 20s) }
  plan = Plan { hold: 5s, outages: [Outage { site: 1, period }, Outage { site: 2, period }] }
  outcome = run(scripted("0s ann 1 hold mon\n2s bob 1 book mon", plan))
  expect answers(outcome) == ["on hold", "booked"]
}

// True if the site has three servers running, and can reach the other one.
fn can_take_part(plan: Plan, site: SiteId, other: SiteId, now: Duration) -> Bool {
  seats.count(seat => not plan.is_down(ServerId { site, seat }, now)) >= 3
    and plan.can_reach(site, other, now)
}

// True if some site could have been in touch with a majority between these times. It goes by the
// plan's faults alone.
fn had_majority(plan: Plan, from: Duration, until: Duration) -> Bool {
  periods = plan.outages.map(each => each.period) + plan.cuts.map(each => each.period)
  changes = periods.map(each => each.from) + periods.filter_map(each => each.until)
  moments = (changes + [from]).filter(each => from <= each <= until)
  sites = List.filled_by(plan.sites, site => Size(site))
  sites.any(
    hub => sites.count(site => moments.any(now => can_take_part(plan, site, hub, now))) * 2
      > plan.sites
  )
}

test "with no liars, a hold's time starts only when a majority has just been within reach" (
  last_site: SiteIndex,
  faults: List<PassingFault>,
  seed: Int,
) {
  set_time_limit(120s)
  base = Plan { ..with_passing_faults(last_site + 1, faults, seed), liars: [] }
  lines = List.filled_by(16, at => "{at * 450}ms c{at} {at % base.sites + 1} hold a{at}")
  plan = scripted(lines.join("\n"), base)
  (outcome, servers) = run_and_inspect(plan)
  expect outcome.ending is :finished

  for decision in servers[0].decisions() {
    batch = decision.proposal.batch
    for request in batch.requests {
      sent_at =
        outcome.transcript.exchanges[request.number - 1].sent_at else panic("it wasn't sent")
      expect had_majority(plan, max(sent_at, batch.time - 500ms), batch.time)
    }
  }
}

test "a liar that backdates its steps neither cuts a hold short nor keeps it standing" {
  // The heartbeats at about 1s and 1.5s are all that would move the site's clock otherwise.
  text = "1.2s ann 1 hold mon\n1.35s bob 1 who mon\n1.45s bob 1 who mon"
  outcome = run_backdated(scripted(text, Plan { sites: 1, hold: 200ms }), each(0..4))
  expect answers(outcome) == ["on hold", "held by ann", "free"]
}

test "with a liar that backdates its steps in every site, every client is told the truth" (
  last_site: SiteIndex,
  seat: Seat,
  visits: Visits,
  faults: List<PassingFault>,
  seed: Int,
) {
  set_time_limit(120s)
  plan = with_visits(visits, Plan { ..with_passing_faults(last_site + 1, faults, seed), liars: [] })
  expect_truthful(visits, plan, run_backdated(plan, seat))
}

// Generated visits seldom come close to a lapse. These do so all the time.
test "holds that keep lapsing are timed truly, though a liar backdates its steps" {
  seed = each(1..=8)
  var rng = random.new(seed)
  visits = List.filled_by(30, at => Visit {
    at: 200 * at + rng.below(100),
    person: Person.all[at % 3],
    action: if rng.chance(0.7) { :hold } else { :who },
    day: :mon,
  })

  plan = Plan { ..with_visits(visits, Plan { sites: each(1, 3), seed }), hold: 400ms }
  expect_truthful(visits, plan, run_backdated(plan, seed % 4))
}
