// A corrupted server. It runs an honest Server to follow what's going on, and then changes what
// that would have sent. It can endorse anything with the liars' keys, but has no honest server's.
import random
import ./agreement { Complaint, Offer }
import ./counterfeit { Mint }
import ./diary { Reply }
import ./endorsement { Endorsement, Key }
import ./endorser { Phase, Vote }
import ./faults { Strategy }
import ./request { Request }
import ./roster { Seat, ServerId, SiteCount }
import ./server { Message, Packet, Server }
import ./site { Dispatch, Step }

// How many old messages a liar keeps to replay.
const memory_size = 64

pub type Liar {
  pub readonly strategy: Strategy,
  tactic: Strategy,  // What it's doing now. While that's `erratic`, it passes for honest.
  key: Key,
  gang: List<Key>,  // The keys of all the liars in every site, including its own.
  rng: random.Rng,
  mint: Mint,
  first_request: Request? = none,                       // Its fakes commit this one over and over.
  overheard: List<Endorsement<Frozen<Dispatch>>> = [],  // Each peer's latest endorsement.
  // So that two liars don't echo each other forever.
  echoed: Set<(Seat, Phase, Size, Size)> = Set(),
  memory: List<Message> = [],
  asked: List<Request> = [],  // What clients have sent it since it last acted.
  last_answers: Map<Text, Endorsement<Reply>> = Map(),  // Its Server's latest for each client.
  outbox: List<Packet> = [],
}

pub fn Liar.new(
  strategy: Strategy,
  key: Key,
  gang: [Key],
  site_count: SiteCount,
  take rng: random.Rng,
) -> Liar {
  Liar { strategy, tactic: strategy, key, gang: copy gang, rng, mint: Mint(site_count) }
}

pub fn Liar.overhear_request(edit self, request: Request) {
  @first_request = @first_request else request
  @asked.push(request)
}

// Sees a message on its way to the liar's Server.
pub fn Liar.overhear(edit self, from: ServerId, message: Message) {
  @remember(message)
  if @tactic is :two_faced and message is :agreement(:vote(vote)) { @echo(from, vote.statement) }
  if message is :endorse([first, ..]) {
    @overheard.retain(each => each.signer != first.signer)
    @overheard.push(first)
  }
}

// Returns what it sends in place of its Server's packets.
pub fn Liar.distort(edit self, inner: Server, packets: [Packet]) -> List<Packet> {
  if @strategy is :erratic and @rng.chance(0.05) {
    @tactic = Strategy.all[@rng.below(Strategy.all.size)]
  }

  match @tactic {
    :silent => {}
    :two_faced => for packet in packets { @equivocate(packet) }
    :forger => for packet in packets { @forge(inner, packet) }
    :staller => for packet in packets { @stall(packet) }
    :erratic => @outbox.extend(packets)
  }

  replace(edit @outbox, [])
}

// Returns what it sends to clients in place of its Server's answers.
pub fn Liar.mislead(
  edit self,
  inner: Server,
  answers: [Endorsement<Reply>],
) -> List<Endorsement<Reply>> {
  asked = replace(edit @asked, [])
  stale = answers.filter_map(each => @last_answers.put(each.statement.request.client(), each))
  match @tactic {
    :silent => []
    :two_faced => answers.map(each => if @rng.chance(0.5) {
      @key.endorse(counterfeit.opposite(each.statement))
    } else {
      each
    })
    :forger => asked.flat_map(request => @forge_answer(inner, request))
    :staller => stale
    :erratic => copy answers
  }
}

// It doesn't wait for a commit, so that its lie gets there first.
fn Liar.forge_answer(self, inner: Server, request: Request) -> List<Endorsement<Reply>> {
  some(operation) = request.operation else return []
  diary = inner.clerk.diary
  answer = diary.answer_to(request) else diary.preview(operation.value, operation.sent_at)
  counterfeit.certificate(counterfeit.opposite(Reply { request, answer }), @gang, []).endorsements
}

fn Liar.send(edit self, to: ServerId, take message: Message) {
  @outbox.push(Packet { to, message })
}

// Backs most of a peer's votes, but only to that peer. So each may see a quorum that others don't.
fn Liar.echo(edit self, peer: ServerId, vote: Vote) {
  if @echoed.add((peer.seat, vote.phase, vote.number, vote.round)) and @rng.chance(0.75) {
    @send(peer, :agreement(:vote(@key.endorse(vote))))
  }
}

// Tells each peer either the truth or another story, and reports no lock.
fn Liar.equivocate(edit self, packet: Packet) {
  is_lying = @rng.chance(0.5)
  match packet.message {
    :agreement(:vote(_)) => {}
    :agreement(:offer(offer)) if is_lying => {
      step = Step { time: offer.step.time - 1us, inputs: offer.step.inputs.reversed() }
      @send(packet.to, :agreement(:offer(Offer { ..offer, step: Frozen.of(step) })))
    }
    :agreement(:complain(complaint)) if is_lying =>
      @send(packet.to, :agreement(:complain(Complaint { ..complaint, lock: none })))
    :endorse(endorsements) if is_lying => {
      gutted = endorsements.map(each => Dispatch { ..each.statement.value, messages: [] })
      @send(packet.to, :endorse(gutted.map(each => @key.endorse(Frozen.of(each)))))
    }
    else => @outbox.push(packet)
  }
}

// Tries to pass off a made-up decision, as its own site's message or as another's. It also offers
// steps from the future, and says that steps are decided which only liars have confirmed.
fn Liar.forge(edit self, inner: Server, packet: Packet) {
  match packet.message {
    :endorse(endorsements) => for each in endorsements {
      fake = @fake_dispatch(inner, each.statement.value) else continue
      @send(packet.to, :endorse([@key.endorse(fake)]))
      far_end = ServerId { site: fake.to, seat: packet.to.seat }
      @send(far_end, :carry(counterfeit.certificate(fake, @gang, @overheard)))
    }
    :carry(_) => {}
    :agreement(:offer(offer)) => {
      var step = copy offer.step.value
      if @rng.chance(0.25) { step.time += 1h }
      from = @rng.below(inner.replica.site.voter.member.site_count)
      model = Dispatch {
        from,
        to: inner.replica.site.id,
        step: inner.replica.site.steps_taken,
        messages: [],
      }

      if @fake_dispatch(inner, model) is some(fake) {
        step.inputs.insert(0, :dispatch(counterfeit.certificate(fake, @gang, @overheard)))
      }

      @send(packet.to, :agreement(:offer(Offer { ..offer, step: Frozen.of(step) })))
    }
    :agreement(:vote(vote)) if @rng.chance(0.02) => {
      fake = Vote {
        ..vote.statement,
        phase: :confirm,
        step: Frozen.of(Step { time: 1h, inputs: [] }),
      }

      @send(packet.to, :agreement(:decided([counterfeit.certificate(fake, @gang, [vote])])))
    }
    else => @outbox.push(packet)
  }
}

fn Liar.fake_dispatch(edit self, inner: Server, model: Dispatch) -> Frozen<Dispatch>? {
  decision = @mint.decision_after(inner.decisions(), try @first_request)
  Frozen.of(Dispatch { ..model, messages: [:decided(decision)] })
}

fn Liar.remember(edit self, message: Message) {
  if @memory.size < memory_size {
    @memory.push(message)
  } else if @rng.chance(0.1) {
    @memory[@rng.below(memory_size)] = message
  }
}

// Leaves everything out of its steps, calls for a far-off round, and otherwise replays old
// messages.
fn Liar.stall(edit self, packet: Packet) {
  match packet.message {
    :agreement(:offer(offer)) => {
      empty = Frozen.of(Step { time: 0s, inputs: [] })
      @send(packet.to, :agreement(:offer(Offer { ..offer, step: empty })))
    }
    :agreement(:vote(vote)) if vote.statement.phase is :prepare => {
      complaint = Complaint {
        number: vote.statement.number,
        round: vote.statement.round + 1000,
        lock: none,
      }

      @send(packet.to, :agreement(:complain(complaint)))
    }
    else => if @rng.choice(@memory) is some(stale) { @send(packet.to, stale) }
  }
}
