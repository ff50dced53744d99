// The steps that a site takes. A step feeds requests and certified messages to the site's voter,
// and yields the dispatches that its servers then endorse.
import ./endorsement { Certificate }
import ./paxos { Member }
import ./request { Request }
import ./roster { SiteCount, SiteId }
import ./voter { Message, Voter, is_true_of }

// All that one site says to another in one step.
pub data Dispatch { from: SiteId, to: SiteId, step: Size, messages: List<Message> }

pub type Input = request(Request) | dispatch(Certificate<Frozen<Dispatch>>)

// Two certificates for one dispatch may hold different endorsements, but they have the same id.
pub type InputId = request(Request) | dispatch(from: SiteId, step: Size)

pub fn Input.id(self) -> InputId {
  match self {
    :request(request) => :request(request)
    :dispatch(certificate) => :dispatch(certificate.statement.from, certificate.statement.step)
  }
}

// The time is part of the step, so that the servers' voters all time out together.
pub data Step { time: Duration, inputs: List<Input> }

pub type Site {
  pub readonly id: SiteId,
  pub readonly voter: Voter,
  pub readonly steps_taken: Size = 0,
  // Without this, a liar could keep a dead leader in office by replaying one of its heartbeats.
  seen: Set<InputId> = Set(),
}
  claim @voter.member.site == @id

pub fn Site.new(id: SiteId, site_count: SiteCount) -> Site {
  Site { id, voter: Voter(id, site_count) }
}

pub fn Site.has_seen(self, input: InputId) -> Bool { @seen.has(input) }

pub spec fn is_valid_for(input: Input, site: SiteId) -> Bool {
  if input is :dispatch(certificate) {
    certificate.statement.to == site and certificate.speaks_for(certificate.statement.from)
  } else {
    true
  }
}

pub fn Site.is_genuine(self, input: Input) -> Bool {
  claim result == is_valid_for(input, @id)

  match input {
    :request(_) => true
    :dispatch(certificate) =>
      certificate.statement.to == @id and certificate.is_from(certificate.statement.from)
  }
}

// True if the input is a certified dispatch with this message in it.
pub spec fn carries(input: Input, message: Message) -> Bool {
  input is :dispatch(certificate)
    and certificate.speaks_for(certificate.statement.from)
    and certificate.statement.messages.has(message)
}

pub spec fn delivers(step: Step, message: Message) -> Bool {
  any input in step.inputs { carries(input, message) }
}

// True if the dispatch names the member's site and this step, and reports only what the member did.
pub spec fn is_truthful(dispatch: Dispatch, member: Member, step: Int) -> Bool {
  dispatch.from == member.site
    and dispatch.step == step
    and every message in dispatch.messages { is_true_of(member, message) }
}

pub spec fn has_one_per_destination(dispatches: [Dispatch]) -> Bool {
  every one in dispatches {
    every other in dispatches { one.to != other.to or one == other }
  }
}

// A liar may have proposed the step, so it skips any input that's forged or repeated.
pub fn Site.take_step(edit self, step: Step) -> List<Dispatch> {
  // A site's message counts only with three distinct endorsements from its own servers.
  claim before Voter.hear(_, from, message) {
    any input in step.inputs {
      input is :dispatch(certificate)
        and certificate.speaks_for(from)
        and certificate.statement.messages.has(message)
    }
  }

  claim every message in @voter.heard { (old @voter.heard).has(message) or delivers(step, message) }

  claim every dispatch in result { is_truthful(dispatch, @voter.member, old @steps_taken) }
  claim has_one_per_destination(result)
  claim @voter.member.continues(old @voter.member) and @steps_taken == old @steps_taken + 1
  claim @voter.now == max(old @voter.now, step.time)

  @voter.start_step(step.time)
  for input in step.inputs {
    if not @is_genuine(input) or not @seen.add(input.id()) { continue }
    match input {
      :request(request) => @voter.submit(request)
      :dispatch(certificate) => for message in certificate.statement.messages {
        @voter.hear(certificate.statement.from, message)
      }
    }
  }

  var dispatches = Map<SiteId, Dispatch>()
  for outgoing in @voter.finish_step() {
    invariant every to, dispatch in dispatches {
      dispatch.to == to and is_truthful(dispatch, @voter.member, @steps_taken)
    }

    empty = Dispatch { from: @id, to: outgoing.to, step: @steps_taken, messages: [] }
    dispatches.get_or_insert(outgoing.to, empty).messages.push(outgoing.message)
  }

  @steps_taken += 1
  dispatches.values()
}
