// A site as a single voter: when it campaigns, whom it follows, and what it says to other sites.
//
// Every server runs its own copy, and feeds it the steps that its site has agreed on. So a Voter
// has no clock and no randomness: the same calls always give the same messages.
part proofs/voter

import ./backlog { Backlog }
import ./paxos { Acceptance, Ballot, Decision, Member, Promise, Proposal }
import ./request { Request }
import ./roster { SiteCount, SiteId }
import ./timekeeper { Timekeeper }

const heartbeat_interval = 500ms

// A site campaigns if it hears from no leader for this long. Each site waits a little longer than
// the one before it, and that gap is more than a round trip, so two seldom campaign at once.
const election_timeout = 1500ms
const election_stagger = 300ms

// Hearing from a leader doesn't show that it works. A liar whose site has a server down can keep
// that site talking and stop it from listening. So the sites also take turns by the clock. In its
// turn, a site with an overdue request campaigns whatever it hears, and no other can outbid it.
const overdue_after = 10s
const turn_length = 5s

pub type Message =
  | forward(List<Request>)  // requests for the leader to propose
  // asks for a promise, and for the decisions from `slot` on
  | campaign(ballot: Ballot, slot: Size)
  | promise(Promise)
  | propose(Proposal)
  | accept(Acceptance)
  | decided(Decision)
  | heartbeat(ballot: Ballot, slot: Size)  // the leader is alive, and `slot` is its next
  | fetch(slot: Size)                      // asks for the decisions from `slot` on
  | roll_call(at: Duration)                // asks for a sign of life (see timekeeper.stet)
  | present(at: Duration)                  // answers the roll call that was made at that time

pub data Outgoing { to: SiteId, message: Message }

// A site's own attempt to lead.
type Campaign {
  ballot: Ballot,
  promises: List<Promise> = [],
  is_won: Bool = false,
  timekeeper: Timekeeper,

  // Its proposal for the next slot, and who has accepted it so far.
  open: Decision? = none,
  acceptances_before_own: Size = 0,
}

pub type Voter {
  pub readonly member: Member,
  timer: Duration,  // When it next campaigns, or if it leads, sends a heartbeat.
  pub readonly now: Duration = 0s,
  // The highest ballot that it has seen, whose leader it follows.
  highest: Ballot = paxos.no_ballot,
  campaign: Campaign? = none,
  backlog: Backlog = Backlog(),
  outbox: List<Outgoing> = [],

  pub readonly heard: ProofOnly<List<Message>> = proof_only([]),  // All that it has ever heard.
}
  // It relies only on what it has heard, and on what it has done itself.
  claim relies_only_on(@member, @heard)
  claim if @campaign is some(campaign) {
    every promise in campaign.promises { knows(@member, @heard, :promise(promise)) }
  }
  claim if @campaign?.open is some(open) { has_gathered(@member, @heard, open) }

  // It tells other sites only of what it has done itself.
  claim every each in @outbox { is_true_of(@member, each.message) }
  claim every method { @member.continues(old @member) }

  // It never proposes a request that it has committed, unless an earlier ballot forces it to.
  claim @member.proposes_no_repeats()
  claim every decision in @member.log {
    every request in decision.proposal.batch.requests { @backlog.has_committed(request) }
  }

  // Its clock never goes back, whatever time a liar puts in a step.
  claim every method { @now >= old @now }

  // It gives no batch a time that its clock hasn't reached.
  claim @now >= 0s and @member.dated_nothing_after(@now)

// True if the member really made the promise, proposal, acceptance or commit that the message
// reports.
pub spec fn is_true_of(member: Member, message: Message) -> Bool {
  match message {
    :promise(promise) => promise.site == member.site and member.promises.has(promise)
    :propose(proposal) => any bid in member.bids { bid.proposal == proposal }
    :accept(acceptance) => acceptance.site == member.site and any proposal in member.accepted {
      proposal.ballot == acceptance.ballot and proposal.slot == acceptance.slot
    }
    :decided(decision) => member.log.has(decision)
    :forward(_) | :campaign(_, _) | :heartbeat(_, _) | :fetch(_) => true
    :roll_call(_) | :present(_) => true
  }
}

// The first site campaigns at once.
pub fn Voter.new(site: SiteId, site_count: SiteCount) -> Voter {
  Voter {
    member: Member(site, site_count),
    timer: if site == 0 { 0s } else { election_delay(site) },
  }
}

fn election_delay(site: SiteId) -> Duration { election_timeout + election_stagger * site }

// Turns count from 1, so a ballot whose turn is 0 comes before them all.
fn turn_at(time: Duration) -> Int { time / turn_length + 1 }

fn Voter.holder_of(self, turn: Int) -> Int { (turn - 1) % @member.site_count }

// When it next has to act, even if nothing arrives.
pub fn Voter.deadline(self) -> Duration { min(@timer, @takeover_at() else @timer) }

// The next time that it has both an overdue request and a turn that it hasn't used.
fn Voter.takeover_at(self) -> Duration? {
  oldest = try @backlog.oldest()
  earliest = max(@now, oldest.since + overdue_after)
  unused = max(turn_at(earliest), @highest.turn + 1)
  own = unused + (@member.site - @holder_of(unused)).floor_mod(@member.site_count)
  max(earliest, turn_length * (own - 1))
}

// True if the message would let another site lead in a turn that's in use, before that turn ends.
fn Voter.is_out_of_turn(self, message: Message) -> Bool {
  ballot = match message {
    :campaign(ballot, _) | :heartbeat(ballot, _) => ballot
    :propose(proposal) => proposal.ballot
    else => return false
  }

  ballot.turn >= turn_at(@now) and ballot.leader != @holder_of(ballot.turn)
}

// A step is `start_step`, any number of calls of `hear`, and then `finish_step`.
pub fn Voter.start_step(edit self, time: Duration) { @now = max(@now, time) }

pub fn Voter.hear(edit self, from: SiteId, message: Message) {
  claim @heard == old @heard + [message]

  @heard = proof_only(@heard + [message])
  if @is_out_of_turn(message) { return }
  match message {
    :forward(requests) => for request in requests { _ = @backlog.add(request, @now) }
    :campaign(ballot, slot) => {
      @follow(ballot)
      if @member.promise(ballot) is some(promise) {
        @send_decisions(from, slot)
        @send(from, :promise(promise))
      }
    }
    :promise(promise) => if edit @campaign is some(campaign) { campaign.promises.push(promise) }
    :propose(proposal) => {
      @follow(proposal.ballot)
      if @member.accept(proposal) is some(acceptance) { @send(from, :accept(acceptance)) }
    }
    :accept(acceptance) => {
      @count(acceptance)
      @accept_own()
    }
    :decided(decision) => _ = @commit(decision)
    :heartbeat(ballot, slot) => {
      @follow(ballot)
      if slot > @member.log.size { @send(from, :fetch(@member.log.size)) }
      if slot < @member.log.size { @send_decisions(from, slot) }
      @forward(@backlog.pending().map(each => each.request))
    }
    :fetch(slot) => @send_decisions(from, slot)
    :roll_call(at) => @send(from, :present(at))
    :present(at) => if edit @campaign is some(campaign) {
      campaign.timekeeper.mark_present(from, at)
    }
  }
}

// Takes a request from a client.
pub fn Voter.submit(edit self, request: Request) {
  if @backlog.add(request, @now) { @forward([request]) }
}

// Acts on what it has heard and on the time, and returns all that it has to say in this step.
pub fn Voter.finish_step(edit self) -> List<Outgoing> {
  claim every each in result { is_true_of(@member, each.message) }
  claim @heard == old @heard

  if @take_office() { @timer = @now }
  if @takeover_at() == @now {
    @start_campaign(turn_at(@now))
  } else if @now >= @timer {
    if @campaign is some(campaign) and campaign.is_won {
      @send_heartbeat(campaign)
    } else {
      @start_campaign(@highest.turn)
    }
  }

  @propose()
  replace(edit @outbox, [])
}

fn Voter.send(edit self, to: SiteId, take message: Message) {
  proved require is_true_of(@member, message)

  @outbox.push(Outgoing { to, message })
}

fn Voter.broadcast(edit self, message: Message) {
  proved require is_true_of(@member, message)

  for site in 0..@member.site_count {
    if site != @member.site { @send(site, message) }
  }
}

fn Voter.send_decisions(edit self, to: SiteId, first_slot: Size) {
  for slot in first_slot..@member.log.size { @send(to, :decided(@member.log[slot])) }
}

fn Voter.forward(edit self, take requests: List<Request>) {
  if @highest != paxos.no_ballot and @highest.leader != @member.site and requests.size > 0 {
    @send(@highest.leader, :forward(requests))
  }
}

// Gives way to another site's ballot, unless it has seen a higher one.
fn Voter.follow(edit self, ballot: Ballot) {
  if ballot < @highest { return }
  @highest = ballot
  @campaign = none
  @timer = @now + election_delay(@member.site)
}

fn Voter.start_campaign(edit self, turn: Size) {
  ballot = Ballot { turn, number: @highest.number + 1, leader: @member.site }
  own = @member.promise(ballot)
    else panic("a voter promises nothing above the highest ballot it has seen")
  @highest = ballot
  @campaign = Campaign {
    ballot,
    promises: [own],
    timekeeper: Timekeeper(@member.site, @member.site_count),
  }

  @timer = @now + election_delay(@member.site)
  @broadcast(:campaign(ballot, @member.log.size))
}

// The open proposal goes out again too, in case it or its acceptances were lost.
fn Voter.send_heartbeat(edit self, campaign: Campaign) {
  proved require @campaign == campaign

  @broadcast(:heartbeat(campaign.ballot, @member.log.size))
  if campaign.open is some(open) { @broadcast(:propose(open.proposal)) }
  @timer = @now + heartbeat_interval
}

// Returns true if its campaign has just been won.
fn Voter.take_office(edit self) -> Bool {
  edit campaign = @campaign else return false
  if campaign.is_won { return false }
  campaign.is_won = @member.is_elected(campaign.ballot, campaign.promises)
  campaign.is_won
}

fn Voter.can_propose(self) -> Bool {
  @campaign is some(campaign)
    and campaign.open is none
    and @member.is_elected(campaign.ballot, campaign.promises)
}

fn Voter.propose(edit self) {
  if not @can_propose() { return }
  pending = @backlog.pending()
  draft = @campaign?.timekeeper.draft(pending, @backlog.has_hold(), @now) else return
  match draft.follow_up {
    some(:call_roll) => @broadcast(:roll_call(@now))
    some(:take_step) => @timer = @now
    none => {}
  }

  edit campaign = @campaign else return
  proposal = @member.propose(campaign.ballot, campaign.promises, draft.batch) else return
  campaign.open = Decision { proposal, acceptances: [] }
  campaign.acceptances_before_own = draft.acceptances_before_own
  @broadcast(:propose(proposal))
  @accept_own()
}

fn Voter.accept_own(edit self) {
  some(campaign) = @campaign else return
  some(open) = campaign.open else return
  if open.acceptances.any(each => each.site == @member.site) { return }
  if open.acceptances.size < campaign.acceptances_before_own { return }
  if @member.accept(open.proposal) is some(own) { @count(own) }
}

fn Voter.count(edit self, acceptance: Acceptance) {
  proved require knows(@member, @heard, :accept(acceptance))

  edit campaign = @campaign else return
  edit open = campaign.open else return
  if acceptance.ballot != open.proposal.ballot or acceptance.slot != open.proposal.slot { return }
  open.acceptances.push_unique(acceptance)

  decision = copy open
  if @commit(decision) { @broadcast(:decided(decision)) }
}

fn Voter.commit(edit self, decision: Decision) -> Bool {
  proved require is_founded(@member, @heard, decision)

  if not @member.commit(decision) { return false }
  @backlog.commit(decision.proposal.batch.requests)
  if edit @campaign is some(campaign) { campaign.open = none }
  true
}
