// A corrupted server. It runs an honest Server to follow what's going on, and then changes what
// that would have sent. It can endorse anything with its own key, but has no honest server's.
import random
import ./agreement { Offer }
import ./endorsement { Key }
import ./endorser { Phase, Vote }
import ./faults { Strategy }
import ./roster { Seat, ServerId }
import ./server { Message, Packet }
import ./site { Dispatch, Step }

pub type Liar {
  pub readonly strategy: Strategy,
  key: Key,
  rng: random.Rng,
  // So that two liars don't echo each other forever.
  echoed: Set<(Seat, Phase, Size, Size)> = Set(),
  outbox: List<Packet> = [],
}

pub fn Liar.new(strategy: Strategy, key: Key, take rng: random.Rng) -> Liar {
  Liar { strategy, key, rng }
}

// Sees a message on its way to the liar's Server.
pub fn Liar.overhear(edit self, from: ServerId, message: Message) {
  if @strategy is :two_faced and message is :agreement(:vote(vote)) { @echo(from, vote.statement) }
}

// Returns what it sends in place of its Server's packets.
pub fn Liar.distort(edit self, packets: [Packet]) -> List<Packet> {
  match @strategy {
    :silent => {}
    :two_faced => for packet in packets { @equivocate(packet) }
  }

  replace(edit @outbox, [])
}

fn Liar.send(edit self, to: ServerId, take message: Message) {
  @outbox.push(Packet { to, message })
}

// Backs most of a peer's votes, but only to that peer. So each may see a quorum that others don't.
fn Liar.echo(edit self, peer: ServerId, vote: Vote) {
  if @echoed.add((peer.seat, vote.phase, vote.number, vote.round)) and @rng.chance(0.75) {
    @send(peer, :agreement(:vote(@key.endorse(vote))))
  }
}

// Tells each peer either the truth or another story, and reports no lock.
fn Liar.equivocate(edit self, packet: Packet) {
  is_lying = @rng.chance(0.5)
  match packet.message {
    :agreement(:vote(_)) => {}
    :agreement(:offer(offer)) if is_lying => {
      step = Step { time: offer.step.time - 1us, inputs: offer.step.inputs.reversed() }
      @send(packet.to, :agreement(:offer(Offer { ..offer, step: Frozen.of(step) })))
    }
    :agreement(:complain(complaint)) if is_lying =>
      @send(packet.to, :agreement(:complain(agreement.Complaint { ..complaint, lock: none })))
    :endorse(endorsements) if is_lying => {
      gutted = endorsements.map(each => Dispatch { ..each.statement.value, messages: [] })
      @send(packet.to, :endorse(gutted.map(each => @key.endorse(Frozen.of(each)))))
    }
    else => @outbox.push(packet)
  }
}
