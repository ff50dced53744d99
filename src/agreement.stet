// How a site's four servers get each step decided: who proposes it, and when they give up on a
// round.
//
// The lead passes to the next seat with each step and each round, so a liar can't hold anything
// back for long. A server that times out asks for the next round. It joins any two that ask, since
// one of them is honest, and moves on with three.
import ./endorsement { Certificate, Endorsement, Key, Tally }
import ./endorser { Endorser, Vote, attests }
import ./roster { Seat, quorum, seats, servers_per_site }
import ./site { Step }

// While a step is undecided, a server repeats itself at every tick, in case anything was lost.
// After a few ticks it gives up on the round. Each time that it does, its *backoff* grows by one,
// which makes its ticks longer by this much.
const base_tick = 4ms
const ticks_per_round = 4

// A site has to work within 5 s of its third server's return. The other two may take their longest
// tick to notice, and then two rounds to find a leader that's running. So a new round starts with
// no more backoff than this, which keeps the round just under 1 s, at 4 ticks of 244 ms. That makes
// 4 s in all, and leaves 1 s for catching up.
const longest_tick = 2s
const most_backoff_carried = 60

// Backing off this far takes about 2 s, which is longer than other sites wait for a reply.
const backoff_when_stuck = 16

fn tick_length(backoff: Size) -> Duration { min(base_tick * (backoff + 1), longest_tick) }

expect longest_tick + tick_length(most_backoff_carried) * ticks_per_round * 2 <= 4s

// After a failed round, the leader waits this long for the last complaints. One of them may report
// a lock, and its server would refuse any other step.
const complaint_grace = 2ms

// A complaint gets this many steps in reply, or twice as many as its server has gained since its
// last. So a server that's far behind soon catches up, but a liar can't ask for the whole log over
// and over. A server that's still behind will complain again.
const catch_up_steps = 256

// `grounds` is why a server that's locked on another step may prepare this one.
pub data Offer { number: Size, round: Size, step: Frozen<Step>, grounds: Certificate<Vote>? }

// Says that a step is taking too long, and which round the server wants, which may be the current
// one. From a server that has fallen behind, it also asks for what it missed.
pub data Complaint { number: Size, round: Size, lock: Certificate<Vote>? }

pub type Message =
  | offer(Offer)
  | vote(Endorsement<Vote>)
  | complain(Complaint)
  | decided(List<Certificate<Vote>>)

pub data Outgoing { to: Seat, message: Message }

pub fn leader(number: Size, round: Size) -> Seat { (number + round) % servers_per_site }

// What a server knows of the step that's being decided.
type Attempt {
  round: Size = 0,
  wanted: [Size; 4] = [0; 4],  // The highest round that each server has asked for.
  best_lock: Certificate<Vote>? = none,  // The most recent lock that any complaint has reported.
  offer_at: Duration? = 0s,  // When this round's leader may make its offer, until it has.
  said: List<Message> = [],  // Its own offer and votes in this round.
  tick_at: Duration? = none,
  ticks: Size = 0,    // in this round
  backoff: Size = 0,  // It grows with each timeout, and a new round may cut it.
}

// Only each server's latest offer and votes are kept. They may be for a step that we haven't
// reached.
pub type Agreement {
  pub readonly endorser: Endorser,
  attempt: Attempt = Attempt {},
  offers: [Offer?; 4] = [none, none, none, none],
  preparations: Tally<Vote>,
  confirmations: Tally<Vote>,
  reached: [Size; 4] = [0; 4],  // The latest step that each server has complained about.
  outbox: List<Outgoing> = [],

  // The latest time that its own clock has shown when it prepared a step.
  pub readonly clock: ProofOnly<Duration> = proof_only(0s),
}
  // It prepares no step from the future.
  claim @endorser.prepared_nothing_after(@clock)

  // A leader only takes up a reported lock if three servers really prepared it, for this step.
  claim if @attempt.best_lock is some(lock) {
    attests(lock, @endorser.key.owner.site, :prepare, @endorser.log.size)
  }

  // It never takes back a vote or a step.
  claim every method { @endorser.continues(old @endorser) }

pub fn Agreement.new(key: Key) -> Agreement {
  site = key.owner.site
  Agreement {
    endorser: Endorser(key),
    preparations: Tally<Vote>(site),
    confirmations: Tally<Vote>(site),
  }
}

fn Agreement.seat(self) -> Seat { @endorser.key.owner.seat }

// The number of the step that's being decided.
pub fn Agreement.number(self) -> Size { @endorser.log.size }

// True if the step has taken so long that the site probably lacks a third working server.
pub fn Agreement.is_stuck(self) -> Bool { @attempt.backoff >= backoff_when_stuck }

fn Agreement.is_leader(self) -> Bool { leader(@number(), @attempt.round) == @seat() }

// Takes note of a message. Call `advance` to act on it.
pub fn Agreement.hear(edit self, from: Seat, message: Message) {
  match message {
    :offer(offer) => if offer.number >= @number() { @offers[from] = offer }
    :vote(vote) => {
      // A liar could otherwise replace another server's vote with an old one.
      if vote.signer.seat != from or vote.statement.number < @number() { return }
      match vote.statement.phase {
        :prepare => @preparations.add(vote)
        :confirm => @confirmations.add(vote)
      }
    }
    :complain(complaint) => @hear_complaint(from, complaint)
    :decided(certificates) => for certificate in certificates { @decide(certificate) }
  }
}

fn Agreement.hear_complaint(edit self, from: Seat, complaint: Complaint) {
  gained = max(complaint.number - @reached[from], 0)
  @reached[from] += gained
  if complaint.number < @number() {
    missed = @endorser.log[complaint.number..].first_items(max(catch_up_steps, 2 * gained))
    @outbox.push(Outgoing { to: from, message: :decided(copy missed) })
  }

  if complaint.number != @number() { return }
  @attempt.wanted[from] = max(@attempt.wanted[from], complaint.round)

  some(lock) = complaint.lock else return
  if @attempt.best_lock is some(best) and best.statement.round >= lock.statement.round { return }
  if @endorser.is_current(lock, :prepare) { @attempt.best_lock = lock }
}

// Does all that it can toward the current step. `fresh` gives a step for it to offer, and is only
// called if `has_work`, or if an earlier round has failed.
pub fn Agreement.advance(edit self, now: Duration, has_work: Bool, fresh: fn() -> Step) {
  claim @clock <= max(old @clock, now)

  @follow_complaints(now)
  if has_work and @attempt.tick_at is none { @start_timer(now) }

  round = @attempt.round
  if @is_leader() and (has_work or round > 0) and @attempt.offer_at is some(at) and at <= now {
    grounds = copy @attempt.best_lock
    step = grounds?.statement.step else Frozen.of(fresh())
    @attempt.offer_at = none
    @say(:offer(Offer { number: @number(), round, step, grounds }))
  }

  @prepare(now)
  @confirm()
  if @confirmations.certificate() is some(confirmed) { @decide(confirmed) }
}

// Repeats itself if a tick is due, and returns whether one was.
pub fn Agreement.check_timer(edit self, now: Duration) -> Bool {
  some(tick_at) = @attempt.tick_at else return false
  if now < tick_at { return false }

  var wanted = @attempt.wanted[@seat()]
  @attempt.ticks += 1
  if @attempt.ticks % ticks_per_round == 0 {
    @attempt.backoff += 1
    wanted = max(wanted, @attempt.round + 1)
  }

  for message in copy @attempt.said { @broadcast(message) }
  @complain(wanted)
  @start_timer(now)
  true
}

// When it next has to act, even if nothing arrives.
pub fn Agreement.deadline(self) -> Duration? {
  if @is_leader() and @attempt.round > 0 and @attempt.offer_at is some(at) { return at }
  @attempt.tick_at
}

pub fn Agreement.take_outbox(edit self) -> List<Outgoing> { replace(edit @outbox, []) }

fn Agreement.broadcast(edit self, message: Message) {
  for seat in seats {
    if seat == @seat() {
      @hear(seat, message)
    } else {
      @outbox.push(Outgoing { to: seat, message })
    }
  }
}

fn Agreement.say(edit self, take message: Message) {
  @broadcast(message)
  @attempt.said.push(message)
}

fn Agreement.start_timer(edit self, now: Duration) {
  @attempt.tick_at = now + tick_length(@attempt.backoff)
}

fn Agreement.complain(edit self, round: Size) {
  @broadcast(:complain(Complaint { number: @number(), round, lock: @endorser.lock }))
}

// The highest round that at least this many servers have asked for.
fn Agreement.round_wanted_by(self, servers: Int) -> Size {
  var rounds = copy @attempt.wanted
  rounds.sort()
  rounds[servers_per_site - servers]
}

fn Agreement.follow_complaints(edit self, now: Duration) {
  if @round_wanted_by(2) > @attempt.wanted[@seat()] { @complain(@round_wanted_by(2)) }

  round = @round_wanted_by(quorum)
  if round <= @attempt.round { return }
  @attempt.round = round
  @attempt.said.clear()
  @attempt.ticks = 0

  // The time that it spent waiting for a third server says nothing about how long a round needs.
  @attempt.backoff = min(@attempt.backoff, min(round, most_backoff_carried))
  @attempt.offer_at = now + complaint_grace
  @start_timer(now)
}

// A step from the future is refused, or a liar could make its site's voter time out at will, and
// holds lapse early.
fn Agreement.prepare(edit self, now: Duration) {
  claim @clock <= max(old @clock, now)

  some(offer) = @offers[leader(@number(), @attempt.round)] else return
  if offer.number != @number() or offer.round != @attempt.round or offer.step.time > now { return }
  @clock = proof_only(max(@clock, now))
  if @endorser.prepare(offer.round, offer.step, offer.grounds) is some(vote) { @say(:vote(vote)) }
}

// It takes no lock in a round that it has given up on, since the next leader wouldn't hear of it.
fn Agreement.confirm(edit self) {
  claim before Endorser.confirm(_, prepared) {
    prepared.statement.round >= old @attempt.wanted[@seat()]
  }

  prepared = @preparations.certificate() else return
  if prepared.statement.round < @attempt.wanted[@seat()] { return }
  if @endorser.confirm(prepared) is some(vote) { @say(:vote(vote)) }
}

fn Agreement.decide(edit self, confirmed: Certificate<Vote>) {
  if @endorser.decide(confirmed) { @attempt = Attempt {} }
}
