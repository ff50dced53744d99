// Helpers that reach inside the simulator, for the tests in runs/.
import ./agreement { Offer }
import ./roster { Seat }
import ./server { Message }
import ./site { Step }

// Also returns the servers, as they stood at the end.
pub fn run_and_inspect(plan: Plan) -> (Outcome, List<Server>) {
  var simulation = Simulation(plan)
  ending = simulation.run_to_end() catch breach { Ending.broken(breach) }
  (simulation.outcome(ending), simulation.nodes.map(node => node.server))
}

// True if the message brings an input, or offers a step that has one.
fn brings_input(message: Message) -> Bool {
  match message {
    :carry(_) | :relay(_) => true
    :agreement(:offer(offer)) => offer.step.inputs.any(input => input is :dispatch(_))
    else => false
  }
}

// With one server down, each of its site's steps needs the liar's vote. The liar here is server
// 1.1. It backs no step that has news from another site, so its site goes on talking but stops
// listening. That site never catches up, so this only waits for every commit and answer.
pub fn run_deafened(plan: Plan, deaf_from: Duration) -> Outcome {
  var simulation = Simulation(plan)
  while simulation.audit.order.size < plan.workload.request_count()
      or not simulation.transcript.is_all_answered() {
    expect simulation.now < 60s
    is_ignored = simulation.queue.peek() is some(next)
      and next.at >= deaf_from
      and next.event is :arrival(_, packet)
      and packet.to == ServerId { site: 0, seat: 0 }
      and brings_input(packet.message)

    if is_ignored { _ = simulation.queue.pop(is_earlier) } else { simulation.handle_next_event() }
  }

  simulation.outcome(:finished)
}

// The server in this seat of each site offers its true inputs, but dates each step at 0s. None of
// the command's own liars does that.
pub fn run_backdated(plan: Plan, seat: Seat) -> Outcome {
  var simulation = Simulation(plan)
  while not simulation.is_finished() {
    expect simulation.now < 5m
    next = simulation.queue.pop(is_earlier) else panic("no event is due")
    var event = copy next.event
    if next.event is :arrival(from, packet)
        and from.seat == seat
        and packet.message is :agreement(:offer(offer)) {
      step = Frozen.of(Step { ..offer.step.value, time: 0s })
      event =
        :arrival(from, Packet { ..packet, message: :agreement(:offer(Offer { ..offer, step })) })
    }

    simulation.queue.push(Scheduled { ..next, event }, is_earlier)
    simulation.handle_next_event()
  }

  simulation.outcome(:finished)
}

// How many inputs, messages and requests an event has its server go through.
fn work_in(event: Event) -> Int {
  :arrival(_, packet) = event else return 1
  1 + match packet.message {
    :relay(inputs) => inputs.size
    :agreement(:offer(offer)) => offer.step.inputs.size
    :carry(certificate) => certificate.statement.messages.sum(
      each => if each is :forward(requests) { requests.size } else { 1 }
    )
    else => 0
  }
}

// Runs the plan to each of these times in turn, and returns the work that each stretch took. That's
// a measure of the cost that no machine affects.
pub fn work_until(plan: Plan, ends: [Duration]) -> List<Int> {
  var simulation = Simulation(plan)
  ends.map(end => {
    var work = 0
    while simulation.queue.peek() is some(next) and next.at < end {
      work += work_in(next.event)
      simulation.handle_next_event()
    }

    work
  })
}

// The attempts that are made to hand over a generated request which is never committed.
pub fn attempts_made(plan: Plan, sent_at: Duration) -> List<Size> {
  var made: List<Size> = [0]
  while next_attempt(plan, sent_at, made[made.size - 1]) is some(next) { made.push(next) }
  made
}
