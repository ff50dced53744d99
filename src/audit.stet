// Watches the honest servers and the clients from outside, and notices if a rule ever breaks.
import ./diary { Diary, HoldLength, Reply }
import ./paxos { Decision, Proposal }
import ./request { Entry, Request }
import ./roster { ServerId, SiteCount, SiteId }
import ./site { Step }

// The first time that any honest server committed a request at some position.
pub data Commit { request: Request, server: ServerId, at: Duration, accepted_by: List<SiteId> }

// Positions and steps count from 0.
pub type Breach =
  | different_steps(step: Size, one: ServerId, other: ServerId)
  | different_requests(position: Size, one: ServerId, other: ServerId)
  | committed_twice(Request)
  | no_majority(Request, ServerId)
  | wrong_answer(Reply)
  | future_time(Request)

pub Breach is Shown {
  fn text(self) -> Text {
    match self {
      :different_steps(step, one, other) =>
        "servers {one} and {other} disagree on their site's step {step + 1}"
      :different_requests(position, one, other) =>
        "servers {one} and {other} committed different requests at position {position + 1}"
      :committed_twice(request) => "request {request.number} was committed twice"
      :no_majority(request, server) =>
        "server {server} committed request {request.number} on a forged majority"
      :wrong_answer(reply) =>
        "a client believed a wrong answer to request {reply.request.number} ({reply.answer})"
      :future_time(request) => "request {request.number} was taken up at a time that hadn't come"
    }
  }
}

// How much of one server's work has been checked.
pub data Progress { steps: Size = 0, acceptances: Size = 0, slots: Size = 0, requests: Size = 0 }

data Belief { reply: Reply, at: Duration }

pub type Audit {
  pub readonly order: List<Commit> = [],
  pub readonly last_commit_at: Duration = 0s,
  site_count: SiteCount,
  committed: Set<Request> = Set(),
  acceptors: Map<Proposal, Set<SiteId>> = Map(),  // The sites that really accepted each proposal.
  // Each site's steps, and who was first to take each.
  steps: List<List<(ServerId, Frozen<Step>)>>,
  progress: Map<ServerId, Progress> = Map(),
  diary: Diary,                         // What comes of the order.
  early: Map<Request, Belief> = Map(),  // Answers that were believed before they could be checked.
}

pub fn Audit.new(site_count: SiteCount, hold_length: HoldLength) -> Audit {
  Audit { site_count, steps: List.filled_by(site_count, _ => []), diary: Diary(hold_length) }
}

pub fn Audit.is_committed(self, request: Request) -> Bool { @committed.has(request) }

pub fn Audit.progress_of(self, server: ServerId) -> Progress {
  @progress.get(server) else Progress {}
}

// Checks the server's next step.
pub fn Audit.check_step(edit self, server: ServerId, step: Frozen<Step>) {
  edit progress = @progress.get_or_insert(server, Progress {})
  edit steps = @steps[server.site]
  if steps.get(progress.steps) is some((first, taken)) {
    if taken != step { fail Breach.different_steps(progress.steps, first, server) }
  } else {
    steps.push((server, step))
  }

  progress.steps += 1
}

// Notes the next proposal that the server's copy of its site has accepted.
pub fn Audit.note_acceptance(edit self, server: ServerId, proposal: Proposal) {
  @acceptors.get_or_insert(proposal, Set()).add(server.site)
  @progress.get_or_insert(server, Progress {}).acceptances += 1
}

// Checks the server's next decision. Enough liars can forge its list of acceptances.
pub fn Audit.check_decision(edit self, server: ServerId, decision: Decision, now: Duration) {
  acceptors = @acceptors.get_or_insert(decision.proposal, Set())
  edit progress = @progress.get_or_insert(server, Progress {})
  batch = decision.proposal.batch
  for request in batch.requests {
    if acceptors.size * 2 <= @site_count { fail Breach.no_majority(request, server) }
    if @order.get(progress.requests) is some(first) {
      if first.request != request {
        fail Breach.different_requests(progress.requests, first.server, server)
      }
    } else {
      // A time from the future would cut one hold short, and let another stand too long.
      early = @early.swap_remove(request)
      if batch.time > (early?.at else now) { fail Breach.future_time(request) }
      if not @committed.add(request) { fail Breach.committed_twice(request) }
      named = decision.acceptances.map(each => each.site)
      accepted_by = if named.all(site => acceptors.has(site)) { named } else { acceptors.keys() }
      @order.push(Commit { request, server, at: now, accepted_by: accepted_by.sorted() })
      @diary.carry_out(Entry { request, time: batch.time })
      if early is some(belief) { check_against(@diary, belief.reply) }
    }

    progress.requests += 1
  }

  progress.slots += 1
  @last_commit_at = now
}

// Checks an answer that a client has just believed. Three liars can pass on a true one before any
// honest server has committed its request, so if a majority has accepted that, the check waits.
pub fn Audit.check_answer(edit self, reply: Reply, now: Duration) {
  if not @is_committed(reply.request) and @is_accepted(reply.request) {
    @early[reply.request] = Belief { reply, at: now }
  } else {
    check_against(@diary, reply)
  }
}

// Call this if the run gives up. The order then has no answer for any check that's still waiting.
pub fn Audit.check_end(self) {
  for _, belief in @early { check_against(@diary, belief.reply) }
}

fn Audit.is_accepted(self, request: Request) -> Bool {
  @acceptors.any(
    (proposal, sites) => sites.size * 2 > @site_count and proposal.batch.requests.has(request)
  )
}

fn check_against(diary: Diary, reply: Reply) {
  if diary.answer_to(reply.request) != reply.answer { fail Breach.wrong_answer(reply) }
}
