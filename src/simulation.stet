// Runs a plan, one event at a time. This file has the queue of events and the servers, and each of
// the two kinds of workload has a part of its own.
part simulation/generated, simulation/scripted

import random
import ./audit { Audit }
import ./client { Client }
import ./diary { Reply }
import ./ending { Ending, Umpire }
import ./endorsement { Endorsement, Key }
import ./liar { Liar }
import ./network { Network }
import ./outcome { Outcome, Standing }
import ./plan { Plan, Series }
import ./request { Operation, Request }
import ./roster { ServerId, SiteId, seats, servers_per_site }
import ./script { Line }
import ./server { Packet, Server }
import ./trace { Trace }
import ./transcript { Transcript }

// A request of either kind is tried at the next site after this long.
const retry_interval = 2s

type Event =
  | generated(Series, GeneratedEvent)
  | scripted(ScriptedEvent)
  | arrival(from: ServerId, Packet)
  | alarm(ServerId)
  | outage_ends(SiteId)

// Events at the same time happen in the order in which they were scheduled.
data Scheduled { at: Duration, serial: Size, event: Event }

fn is_earlier(one: Scheduled, other: Scheduled) -> Bool {
  (one.at, one.serial) < (other.at, other.serial)
}

// `alarm` is the earliest time for which it has an alarm in the queue.
data Node { server: Server, liar: Liar? = none, alarm: Duration? = none }

type Simulation {
  plan: Plan,
  nodes: List<Node>,
  network: Network,
  audit: Audit,
  umpire: Umpire,
  scripted_clients: Map<Text, ScriptedClient> = Map(),
  transcript: Transcript = Transcript([]),
  now: Duration = 0s,
  queue: Heap<Scheduled> = Heap(),
  scheduled: Size = 0,
  trace: Trace = Trace(),
}
  // Each server has its own key, and knows how many sites there are and how long a hold stands, as
  // safety.stet requires.
  claim every at, node in @nodes {
    index_of(node.server.id()) == at
      and node.server.replica.site.voter.member.site_count == @plan.sites
      and node.server.clerk.diary.hold_length == @plan.hold
  }

pub fn run(plan: Plan) -> Outcome {
  var simulation = Simulation(plan)
  ending = simulation.run_to_end() catch breach { Ending.broken(breach) }
  simulation.outcome(ending)
}

fn index_of(id: ServerId) -> Size { id.site * servers_per_site + id.seat }

fn Simulation.new(plan: Plan) -> Simulation {
  var simulation = Simulation {
    plan,
    nodes: [],
    network: Network(plan),
    audit: Audit(plan.sites, plan.hold),
    umpire: Umpire(plan),
  }

  for site in 0..plan.sites {
    invariant simulation.nodes.size == site * servers_per_site and simulation.plan == plan

    for seat in 0..servers_per_site {
      invariant simulation.nodes.size == site * servers_per_site + seat and simulation.plan == plan

      id = ServerId { site, seat }
      simulation.nodes.push(Node { server: Server(Key.issue(id), plan.sites, plan.hold) })
      simulation.set_alarm(id, 0s)
    }
  }

  gang = plan.liars.map(each => Key.issue(each.server))
  for at, each in plan.liars {
    // The network draws from the seed's first stream.
    liar = Liar(each.strategy, gang[at], gang, plan.sites, random.stream(plan.seed, at + 1))
    simulation.nodes[index_of(each.server)].liar = liar
  }

  for outage in plan.outages {
    if outage.period.until is some(end) { simulation.schedule(end, :outage_ends(outage.site)) }
  }

  match plan.workload {
    :generated(series) => simulation.start_generated(series)
    :scripted(lines) => simulation.start_scripted(lines)
  }

  simulation
}

fn Simulation.run_to_end(edit self) -> Ending {
  while not @is_finished() {
    give_up_at = @umpire.gives_up_at(@plan, @audit, @transcript)
    if @queue.peek() is some(next) and next.at <= give_up_at {
      @handle_next_event()
    } else {
      @now = give_up_at
      @audit.check_end()
      return :stalled(@umpire.stall(@plan, @audit, @transcript, @now))
    }
  }

  :finished
}

fn Simulation.is_finished(edit self) -> Bool {
  @umpire.undone(@plan, @audit, @transcript, @now) is none
}

fn Simulation.schedule(edit self, at: Duration, take event: Event) {
  @queue.push(Scheduled { at, serial: @scheduled, event }, is_earlier)
  @scheduled += 1
}

fn Simulation.set_alarm(edit self, id: ServerId, at: Duration) {
  edit node = @nodes[index_of(id)]
  if node.alarm is some(earlier) and earlier <= at { return }
  node.alarm = at
  @schedule(at, :alarm(id))
}

fn Simulation.handle_next_event(edit self) {
  next = @queue.pop(is_earlier) else panic("no event is due")
  @now = next.at
  match next.event {
    :generated(series, event) => @handle_generated(series, event)
    :scripted(event) => @handle_scripted(event)
    :arrival(from, packet) => {
      edit node = @nodes[index_of(packet.to)]
      if edit node.liar is some(liar) { liar.overhear(from, packet.message) }
      node.server.hear(from, packet.message)
      @act(packet.to)
    }
    :alarm(id) => if @nodes[index_of(id)].alarm == @now {
      @nodes[index_of(id)].alarm = none
      @act(id)
    }
    :outage_ends(site) => for seat in seats { @act(ServerId { site, seat }) }
  }
}

// Gives a server a request of either kind.
fn Simulation.hand_over(edit self, id: ServerId, request: Request) {
  edit node = @nodes[index_of(id)]
  if edit node.liar is some(liar) { liar.overhear_request(request) }
  node.server.submit(request)
  @act(id)
}

fn Simulation.act(edit self, id: ServerId) {
  if @plan.is_down(id, @now) { return }
  edit node = @nodes[index_of(id)]
  var packets = node.server.act(@now)
  var answers = node.server.answer()

  // A liar's Server counts here too. It's true to its site, and the honest ones may lag behind.
  for each in node.server.accepted()[@audit.progress_of(id).acceptances..] {
    @audit.note_acceptance(id, each)
  }

  if edit node.liar is some(liar) {
    packets = liar.distort(node.server, packets)
    answers = liar.mislead(node.server, answers)
  } else {
    inspect(edit @audit, node.server, @now)
  }

  @set_alarm(id, node.server.deadline())
  for packet in take packets {
    if @plan.trace { @trace.note_sent(packet.message, @now) }
    if @network.send(id, packet.to, @now) is some(at) { @schedule(at, :arrival(id, packet)) }
  }

  for answer in take answers { @send_answer(id, answer) }
}

// Shows the audit whatever the server has done since it last looked.
fn inspect(edit audit: Audit, server: Server, now: Duration) {
  checked = audit.progress_of(server.id())
  for each in server.agreement.endorser.log[checked.steps..] {
    audit.check_step(server.id(), each.statement.step)
  }

  for each in server.decisions()[checked.slots..] { audit.check_decision(server.id(), each, now) }
}

fn Simulation.standing(self, id: ServerId) -> Standing {
  Standing {
    id,
    committed: @audit.progress_of(id).requests,
    is_down: @plan.is_down(id, @now),
    liar: @nodes[index_of(id)].liar?.strategy,
  }
}

fn Simulation.outcome(self, ending: Ending) -> Outcome {
  Outcome {
    ending,
    ended_at: @now,
    order: @audit.order,
    transcript: @transcript,
    servers: @nodes.map(node => @standing(node.server.id())),
    departures: @trace.departures(),
    local: @network.traffic_on(:local),
    long_distance: @network.traffic_on(:long_distance),
    client_traffic: @network.client_traffic,
    forgeries_refused: @nodes.sum(node => if node.liar is none {
      node.server.forgeries_refused
    } else {
      0
    }),
  }
}
