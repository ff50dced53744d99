import ./agreement { Offer }
import ./faults { Cut, Outage, Period }
import ./roster { Seat }
import ./runs/outcomes { committed_by_site, expect_complete, numbers, timing }
import ./runs/plans { SiteIndex, scripted }
import ./site { Step }

test "with no faults, every server commits every request" {
  plan = Plan { sites: each(1..=5), interval: each(0s, 30ms, 3s) }
  outcome = run(plan)
  expect_complete(plan, outcome)
  expect outcome.servers.size == plan.sites * 4
  expect outcome.servers.all(each => each.committed == 6)
}

test "requests that are far apart keep their order" {
  expect numbers(run(Plan { interval: 1s })) == [1, 2, 3, 4, 5, 6]
}

test "a seed gives the same run each time, and another seed gives another" {
  expect run(Plan { seed: 5 }) == run(Plan { seed: 5 })
  expect run(Plan { seed: 5 }) != run(Plan { seed: 6 })
}

test "one site alone sends nothing long-distance" {
  outcome = run(Plan { sites: 1, requests: 1 })
  expect outcome.long_distance.sent == 0

  // It takes a step to elect itself and a step to commit. Each has an offer to 3 peers, and two
  // votes from each of 4 servers to 3 peers.
  expect outcome.local.sent == 2 * (3 + 2 * 4 * 3)
}

test "a run with no requests is over at once" {
  outcome = run(Plan { requests: 0 })
  expect outcome.ending is :finished and outcome.ended_at == 0s
}

test "a run gives up when its patience runs out" {
  outcome = run(Plan { requests: 1, patience: 50ms })
  expect outcome.ending is :stalled and outcome.ended_at == 50ms and outcome.order.is_empty()
}

test "a site that's down misses a generated request, which then goes to the next site" {
  outage = Outage { site: 0, period: Period { until: 1ms } }
  outcome = run(Plan { requests: 1, outages: [outage] })
  expect outcome.order is [only] and 2s < only.at < 2200ms
}

test "a generated request isn't sent again once it's committed" {
  (outcome, servers) = run_and_inspect(Plan { requests: 2, interval: 10s })
  expect outcome.ending is :finished
  asked = servers.filter(server => server.replica.site.has_seen(:request(Request.issue(1))))
  expect asked.map(server => server.id().site) == [0, 0, 0, 0]
}

// The first of these attempts that finds each server running, where the first goes to site 1.
fn first_contacts(plan: Plan, sent_at: Duration, attempts: [Size]) -> Map<ServerId, Size> {
  var contacts = Map<ServerId, Size>()
  for attempt in attempts {
    for seat in seats {
      id = ServerId { site: attempt % plan.sites, seat }
      if not plan.is_down(id, sent_at + 2s * attempt) { _ = contacts.get_or_insert(id, attempt) }
    }
  }

  contacts
}

test "a generated request reaches each server as soon as it would by trying every 2 s" (
  last_site: SiteIndex,
  stops: List<(SiteIndex, Seat?, u8, u8)>,
  start: u8,
) {
  sites = last_site + 1
  outages = stops.map(((site, seat, from, length)) => Outage {
    site: site % sites,
    seat,
    period: Period { from: 500ms * (from % 16), until: 500ms * (Int(from % 16) + length + 1) },
  })

  plan = Plan { sites, outages }
  sent_at = 500ms * start
  var made: List<Size> = [0]
  while next_attempt(plan, sent_at, made[made.size - 1]) is some(next) { made.push(next) }

  expect made.size <= sites * (outages.size + 1)
  expect first_contacts(plan, sent_at, made)
    == first_contacts(plan, sent_at, List.filled_by(100, at => Size(at)))
}

test "patience counts from the last change in a fault" {
  period = each(Period { from: 10s }, Period { from: 1s, until: 10s })
  stuck = Plan { outages: [Outage { site: 1 }, Outage { site: 2 }], patience: 2s }
  expect run(Plan { ..stuck, cuts: [Cut { sites: [0], period }] }).ended_at == 12s
  expect run(Plan { ..stuck, outages: stuck.outages + [Outage { site: 0, period }] }).ended_at
    == 12s
}

test "patience counts from the last commit" {
  outcome = run(Plan { requests: 1, cuts: [Cut { sites: [2] }], patience: 2s })

  // The second site hears of the commit one trip after the first makes it.
  expect outcome.order is [only] and 2040ms < outcome.ended_at - only.at < 2070ms
}

// True if the message brings an input, or offers a step that has one.
fn brings_input(message: Message) -> Bool {
  match message {
    :carry(_) | :relay(_) => true
    :agreement(:offer(offer)) => offer.step.inputs.any(input => input is :dispatch(_))
    else => false
  }
}

// With one server down, each of its site's steps needs the liar's vote. The liar here is server
// 1.1. It backs no step that has news from another site, so its site goes on talking but stops
// listening. That site never catches up, so this only waits for every commit and answer.
pub fn run_deafened(plan: Plan, deaf_from: Duration) -> Outcome {
  var simulation = Simulation(plan)
  while simulation.audit.order.size < plan.request_count()
      or simulation.answered < simulation.exchanges.size {
    expect simulation.now < 60s
    is_ignored = simulation.queue.peek() is some(next)
      and next.at >= deaf_from
      and next.event is :arrival(_, packet)
      and packet.to == ServerId { site: 0, seat: 0 }
      and brings_input(packet.message)

    if is_ignored { _ = simulation.queue.pop(is_earlier) } else { simulation.handle_next_event() }
  }

  simulation.outcome(:finished)
}

// Also returns the servers, as they stood at the end.
pub fn run_and_inspect(plan: Plan) -> (Outcome, List<Server>) {
  var simulation = Simulation(plan)
  ending = simulation.run_to_end() catch breach { Ending.broken(breach) }
  (simulation.outcome(ending), simulation.nodes.map(node => node.server))
}

test "a run isn't finished until every request is answered" {
  // The client's home is lost once it has forwarded the request, and the client is cut off with it.
  period = Period { from: 2010ms }
  stranded = Plan {
    outages: [Outage { site: 1, period }],
    cuts: [Cut { sites: [1], period: Period { from: 2110ms } }],
    patience: 5s,
  }

  outcome = run(scripted("2s ann 2 book mon", stranded))
  expect outcome.ending is :stalled and committed_by_site(outcome) == [1, 0, 1]
}

test "patience counts from the latest time in the script, even if that line is never sent" {
  stuck = Plan { cuts: [Cut { sites: [0] }], patience: 2s }
  expect run(scripted("0s ann 1 who mon", stuck)).ended_at == 2s
  expect run(scripted("0s ann 1 who mon\n9s ann 1 who mon\n1s ann 1 who mon", stuck)).ended_at
    == 11s
}

test "patience counts from the last answer" {
  // Only site 2 gives the client an answer, and site 3 never catches up.
  faults = Plan {
    outages: [Outage { site: 0, period: Period { until: 1ms } }],
    cuts: [Cut { sites: [2] }],
    patience: 3s,
  }

  outcome = run(scripted("0s ann 1 who mon", faults))
  expect outcome.exchanges.map(timing) is [(_, at, 1)] and outcome.ended_at == at + 3s
}

test "an empty script is over at once" {
  outcome = run(scripted(""))
  expect outcome.ending is :finished and outcome.ended_at == 0s
}

// The server in this seat of each site offers its true inputs, but dates each step at 0s. None of
// the command's own liars does that.
pub fn run_backdated(plan: Plan, seat: Seat) -> Outcome {
  var simulation = Simulation(plan)
  while not simulation.is_finished() {
    expect simulation.now < 5m
    next = simulation.queue.pop(is_earlier) else panic("no event is due")
    var event = copy next.event
    if next.event is :arrival(from, packet)
        and from.seat == seat
        and packet.message is :agreement(:offer(offer)) {
      step = Frozen.of(Step { ..offer.step.value, time: 0s })
      event =
        :arrival(from, Packet { ..packet, message: :agreement(:offer(Offer { ..offer, step })) })
    }

    simulation.queue.push(Scheduled { ..next, event }, is_earlier)
    simulation.handle_next_event()
  }

  simulation.outcome(:finished)
}

// How many inputs, messages and requests an event has its server go through.
fn work_in(event: Event) -> Int {
  :arrival(_, packet) = event else return 1
  1 + match packet.message {
    :relay(inputs) => inputs.size
    :agreement(:offer(offer)) => offer.step.inputs.size
    :carry(certificate) => certificate.statement.messages.sum(
      each => if each is :forward(requests) { requests.size } else { 1 }
    )
    else => 0
  }
}

// Runs the plan to each of these times in turn, and returns the work that each stretch took. That's
// a measure of the cost that no machine affects.
pub fn work_until(plan: Plan, ends: [Duration]) -> List<Int> {
  var simulation = Simulation(plan)
  ends.map(end => {
    var work = 0
    while simulation.queue.peek() is some(next) and next.at < end {
      work += work_in(next.event)
      simulation.handle_next_event()
    }

    work
  })
}
