// An honest server. It collects inputs, agrees on steps with its peers, takes those steps, and
// endorses what its site has to say, to other sites and to clients.
import ./agreement { Agreement }
import ./clerk { Clerk }
import ./diary { HoldLength, Reply }
import ./endorsement { Certificate, Endorsement, Key, Tally }
import ./paxos { Decision, Proposal }
import ./replica { Replica }
import ./request { Request }
import ./roster { Seat, ServerId, SiteCount, SiteId, seats }
import ./site { Dispatch, Input, InputId, Step, is_valid_for }

// Each of these servers carries its site's certificates to the same seat at the other site. A liar
// at each end can stop two of the three copies, but not the third.
pub const couriers: [Seat; 3] = [0, 1, 2]

// A server that's stuck on a step may stay so for hours, so it passes on only this many inputs.
const inputs_while_stuck = 8

pub type Message =
  | agreement(agreement.Message)
  | relay(List<Input>)                            // inputs that the peers may not have
  | endorse(List<Endorsement<Frozen<Dispatch>>>)  // for a courier to make certificates of
  | carry(Certificate<Frozen<Dispatch>>)          // the only message that passes between sites

pub data Packet { to: ServerId, message: Message }

pub type Server {
  pub readonly replica: Replica,
  pub readonly agreement: Agreement,
  pub readonly clerk: Clerk,
  pub readonly forgeries_refused: Size = 0,
  inbox: Map<InputId, Input> = Map(),  // Genuine inputs that no step has included yet.

  // A courier's work, by each dispatch's step and destination.
  gathering: Map<(Size, SiteId), Tally<Frozen<Dispatch>>> = Map(),
  carried: Set<(Size, SiteId)> = Set(),

  outbox: List<Packet> = [],
}
  // It takes the steps that its site has decided on, in order, and no others.
  claim @agreement.endorser.key.owner == @replica.key.owner
  claim @replica.steps.size <= @agreement.endorser.log.size
    and every number, step in @replica.steps {
      step == @agreement.endorser.log[number].statement.step.value
    }

  // It never takes back a vote, a step or a commit, or forgets what it has endorsed.
  claim every method {
    @agreement.endorser.continues(old @agreement.endorser) and @replica.continues(old @replica)
  }

  // It answers from what it has committed, under its own key, and forgets no answer.
  claim @clerk.key.owner == @replica.key.owner
    and @clerk.log.is_prefix_of(@replica.site.voter.member.log)
  claim every method { (old @clerk.endorsed).is_prefix_of(@clerk.endorsed) }

  // However an input arrived, a forged one never takes a real one's place in the inbox.
  claim every id, input in @inbox { id == input.id() and is_valid_for(input, @replica.site.id) }

pub fn Server.new(key: Key, site_count: SiteCount, hold_length: HoldLength) -> Server {
  Server {
    replica: Replica(key, site_count),
    agreement: Agreement(key),
    clerk: Clerk(key, hold_length),
  }
}

pub fn Server.id(self) -> ServerId { @replica.key.owner }

// What it has committed. Its order of requests is these batches, one after another.
pub fn Server.decisions(self) -> [Decision] { @replica.site.voter.member.log }

// The proposals that its copy of the site has accepted.
pub fn Server.accepted(self) -> [Proposal] { @replica.site.voter.member.accepted }

// Takes a request from a client. Call `act` afterward.
pub fn Server.submit(edit self, request: Request) {
  @clerk.ask(request)
  _ = @admit(:request(request))
}

// Takes a message, whose sender the network vouches for. Call `act` afterward.
pub fn Server.hear(edit self, from: ServerId, message: Message) {
  if from.site != @id().site and message is not :carry(_) { return }
  match message {
    :agreement(inner) => @agreement.hear(from.seat, inner)
    :relay(inputs) => for input in inputs { _ = @admit(input) }
    :endorse(endorsements) => for each in endorsements { @gather(each) }
    :carry(certificate) => if @admit(:dispatch(certificate)) {
      @tell_peers(:relay([:dispatch(certificate)]))
    }
  }
}

// Does all that it can for now, and returns the packets to send.
pub fn Server.act(edit self, now: Duration) -> List<Packet> {
  claim @agreement.clock <= max(old @agreement.clock, now)

  @take_steps()

  // The leader may have nothing to offer because it never got these inputs.
  if @agreement.check_timer(now) and not @inbox.is_empty() {
    @tell_peers(:relay(oldest(@inbox, @inputs_at_once())))
  }

  loop {
    has_work = not @inbox.is_empty() or now >= @replica.site.voter.deadline()
    count = @inputs_at_once()
    @agreement.advance(now, has_work, () => Step { time: now, inputs: oldest(@inbox, count) })
    if @agreement.number() == @replica.site.steps_taken { break }
    @take_steps()
  }

  for each in @agreement.take_outbox() { @tell(each.to, :agreement(each.message)) }
  replace(edit @outbox, [])
}

// Returns the answers to send, each to its request's client. Call it after `act`.
pub fn Server.answer(edit self) -> List<Endorsement<Reply>> {
  @clerk.serve(@replica.site.voter.member.log)
}

// When it next has to act, even if nothing arrives.
pub fn Server.deadline(self) -> Duration {
  @agreement.deadline() else @replica.site.voter.deadline()
}

fn Server.tell(edit self, seat: Seat, take message: Message) {
  @outbox.push(Packet { to: ServerId { site: @id().site, seat }, message })
}

fn Server.tell_peers(edit self, message: Message) {
  for seat in seats {
    if seat != @id().seat { @tell(seat, message) }
  }
}

// How many of its inputs it relays or offers at once.
fn Server.inputs_at_once(self) -> Size {
  if @agreement.is_stuck() { min(@inbox.size, inputs_while_stuck) } else { @inbox.size }
}

fn oldest(inbox: Map<InputId, Input>, count: Size) -> List<Input> {
  List.filled_by(count, at => inbox.value_at(at))
}

// Adds an input to the inbox, and returns true, if it's genuine and new, and not bound to go stale.
fn Server.admit(edit self, input: Input) -> Bool {
  if not @replica.site.is_genuine(input) {
    @forgeries_refused += 1
    return false
  }

  // Like one that's down, a server that's stuck misses what other sites say. They'll say it again
  // if it still matters.
  if input is :dispatch(_) and @agreement.is_stuck() { return false }

  id = input.id()
  if @replica.site.has_seen(id) or @inbox.has(id) { return false }
  @inbox[id] = input
  true
}

// Takes each step that has been decided, and endorses the dispatches that come of it.
fn Server.take_steps(edit self) {
  if @replica.site.steps_taken == @agreement.number() { return }

  var endorsements = List<Endorsement<Frozen<Dispatch>>>()
  for decided in @agreement.endorser.log[@replica.site.steps_taken..] {
    endorsements.append(@replica.take_step(decided.statement.step.value))
  }

  @inbox.retain((id, _) => not @replica.site.has_seen(id))
  if endorsements.is_empty() { return }
  for courier in couriers {
    if courier == @id().seat {
      for each in endorsements { @gather(each) }
    } else {
      @tell(courier, :endorse(endorsements))
    }
  }
}

// Sends a dispatch on its way once three servers have endorsed it.
fn Server.gather(edit self, endorsement: Endorsement<Frozen<Dispatch>>) {
  id = (endorsement.statement.step, endorsement.statement.to)
  if @carried.has(id) { return }

  edit tally = @gathering.get_or_insert(id, Tally<Frozen<Dispatch>>(@id().site))
  tally.add(endorsement)
  certificate = tally.certificate() else return

  @gathering.swap_remove(id)
  @carried.add(id)
  counterpart = ServerId { site: certificate.statement.to, seat: @id().seat }
  @outbox.push(Packet { to: counterpart, message: :carry(certificate) })
}
