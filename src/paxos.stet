// What a site may promise, propose, accept and commit in the majority protocol, which is Paxos.
//
// These rules alone keep the sites in agreement. When to use them is up to voter.stet. Each site is
// taken at its word here, since its servers have already outvoted any liar.
//
// Sites fill the log one slot at a time, and each slot holds a batch of requests. A promise covers
// every slot that its site hasn't committed, so a leader only has to ask for promises once.
part proofs/paxos

import ./request { Entry, Request }
import ./roster { SiteCount, SiteId }

// One site's attempt to lead. A later `turn` outranks any number (see voter.stet).
pub data Ballot { turn: Size = 0, number: Size, leader: SiteId }

pub Ballot is Ordered

// This is below every ballot that can be promised.
pub const no_ballot = Ballot { number: 0, leader: 0 }

// The time is agreed on with the requests, so that every site finds the same holds lapsed. A leader
// that carries on with an earlier ballot's batch keeps its time. timekeeper.stet says how it's
// chosen.
pub data Batch { time: Duration, requests: List<Request> }

pub spec fn Batch.entries(self) -> [Entry] {
  @requests.map(request => Entry { request, time: @time })
}

// The batch is shared, since a site that has accepted it cites it in every promise until it
// commits.
pub type Proposal {
  pub readonly ballot: Ballot,
  pub readonly slot: Size,
  pub readonly batch: Frozen<Batch>,
}

// The site will accept nothing below this ballot. `slot` is the first that it hasn't committed, and
// `vote` is the last proposal that it accepted there.
pub type Promise {
  pub readonly site: SiteId,
  pub readonly ballot: Ballot,
  pub readonly slot: Size,
  pub readonly vote: Proposal?,
}

pub type Acceptance {
  pub readonly site: SiteId,
  pub readonly ballot: Ballot,
  pub readonly slot: Size,
}

// A proposal, with the evidence that lets any site commit it.
pub data Decision { proposal: Proposal, acceptances: List<Acceptance> }

fn Decision.acceptors(self) -> Set<SiteId> {
  claim every site: SiteId { result.has(site) == has_accepted(self, site) }

  matching =
    @acceptances.filter(each => each.ballot == @proposal.ballot and each.slot == @proposal.slot)
  Set.of(matching.map(each => each.site))
}

pub spec fn has_accepted(decision: Decision, site: Int) -> Bool {
  any each in decision.acceptances {
    each.site == site
      and each.ballot == decision.proposal.ballot
      and each.slot == decision.proposal.slot
  }
}

pub spec fn has_majority(decision: Decision, site_count: Int) -> Bool {
  range_list(0, site_count).count(site => has_accepted(decision, site)) * 2 > site_count
}

inline fn is_majority(site_count: SiteCount, sites: Set<SiteId>) -> Bool {
  var in_favor = 0
  for site in 0..site_count {
    if sites.has(site) { in_favor += 1 }
  }

  in_favor * 2 > site_count
}

// One site's part in the protocol.
pub type Member {
  pub readonly site: SiteId,
  pub readonly site_count: SiteCount,
  pub readonly promised: Ballot = no_ballot,
  pub readonly log: List<Decision> = [],
  vote: Proposal? = none,        // The last proposal that it accepted for the slot after the log.
  proposed: Ballot = no_ballot,  // The last ballot in which it proposed something for that slot.

  // All that it has ever said. The audit reads what it has accepted.
  pub readonly promises: ProofOnly<List<Promise>> = proof_only([]),
  pub readonly accepted: List<Proposal> = [],
  pub readonly bids: ProofOnly<List<Bid>> = proof_only([]),
}
  // A minority of sites commits nothing.
  claim every slot, decision in @log {
    decision.proposal.slot == slot and has_majority(decision, @site_count)
  }

  // Its promises tell the truth about what it accepted, and it keeps them.
  claim every promise in @promises {
    promise.ballot <= @promised and cites_own_vote(promise, @accepted)
  }
  claim every promise in @promises {
    every proposal in @accepted { accounts_for(promise, proposal) }
  }
  claim every proposal in @accepted {
    proposal.ballot <= @promised and is_covered(proposal, @log.size, @vote)
  }
  claim if @vote is some(vote) { vote.slot == @log.size and @accepted.has(vote) }

  // It proposes only what a majority's promises allow, and once for each ballot and slot.
  claim every bid in @bids {
    bid.proposal.ballot.leader == @site and is_justified(bid, @site_count)
  }
  claim every bid in @bids {
    bid.proposal.slot < @log.size
      or (bid.proposal.slot == @log.size and bid.proposal.ballot <= @proposed)
  }
  claim every one in @bids {
    every other in @bids { not is_rival(one.proposal, other.proposal) }
  }

  // It never takes back anything that it has said or committed.
  claim every method { @continues(old self) }

pub spec fn Member.continues(self, earlier: Member) -> Bool {
  @site == earlier.site
    and @site_count == earlier.site_count
    and earlier.log.is_prefix_of(@log)
    and earlier.promises.is_prefix_of(@promises)
    and earlier.accepted.is_prefix_of(@accepted)
    and earlier.bids.is_prefix_of(@bids)
}

pub fn Member.new(site: SiteId, site_count: SiteCount) -> Member { Member { site, site_count } }

pub fn Member.promise(edit self, ballot: Ballot) -> Promise? {
  claim (result is not none) == (ballot > old @promised)
  claim if result is some(promise) {
    promise.site == @site and @promises == old @promises + [promise]
  }

  if ballot <= @promised { return none }
  promise = Promise { site: @site, ballot, slot: @log.size, vote: @vote }
  @promised = ballot
  @promises = proof_only(@promises + [promise])
  promise
}

// True if a majority has promised this ballot. A promise from a site whose log is longer doesn't
// count yet, since it doesn't say what that site accepted for our next slot.
pub fn Member.is_elected(self, ballot: Ballot, promises: [Promise]) -> Bool {
  claim result == has_mandate(promises, ballot, @log.size, @site_count)

  usable = promises.filter(each => each.ballot == ballot and each.slot <= @log.size)
  sites = Set.of(usable.map(each => each.site))
  prove every site: SiteId {
    sites.has(site) == has_promised(promises, ballot, @log.size, site)
  }

  is_majority(@site_count, sites)
}

// Proposes a batch for the next slot, at most once in each ballot. If an earlier ballot may have
// decided that slot, it proposes that ballot's batch in place of `fresh`.
pub fn Member.propose(edit self, ballot: Ballot, promises: [Promise], fresh: Batch) -> Proposal? {
  claim if result is some(proposal) { @bids == old @bids + [Bid { proposal, promises }] }
  claim if result is some(proposal) {
    proposal.batch.value == fresh or is_carried_on(proposal, promises)
  }

  if ballot.leader != @site or ballot <= @proposed or not @is_elected(ballot, promises) {
    return none
  }

  earlier = highest_vote(promises, ballot, @log.size)
  batch = if earlier is some(vote) { vote.batch } else { Frozen.of(fresh) }
  if batch.requests.is_empty() { return none }

  proposal = Proposal { ballot, slot: @log.size, batch }
  @proposed = ballot
  @bids = proof_only(@bids + [Bid { proposal, promises }])
  proposal
}

fn highest_vote(promises: [Promise], ballot: Ballot, slot: Size) -> Proposal? {
  claim is_highest_vote(result, promises, ballot, slot)

  var highest: Proposal? = none
  for promise in promises {
    if promise.ballot != ballot or promise.slot != slot { continue }
    some(vote) = promise.vote else continue
    if highest is some(best) and vote.ballot <= best.ballot { continue }
    highest = vote
  }

  highest
}

pub fn Member.accept(edit self, proposal: Proposal) -> Acceptance? {
  claim (result is not none) == (proposal.ballot >= old @promised and proposal.slot == @log.size)
  claim if result is some(acceptance) {
    acceptance == Acceptance { site: @site, ballot: proposal.ballot, slot: proposal.slot }
      and @accepted == old @accepted + [proposal]
  }

  if proposal.ballot < @promised or proposal.slot != @log.size { return none }
  @promised = proposal.ballot
  @vote = proposal
  @accepted.push(proposal)
  Acceptance { site: @site, ballot: proposal.ballot, slot: proposal.slot }
}

// Adds the decision to the log, if it's for the next slot and a majority accepted it.
pub fn Member.commit(edit self, decision: Decision) -> Bool {
  claim result
    == (decision.proposal.slot == (old @log).size and has_majority(decision, @site_count))
  claim @log == if result { old @log + [decision] } else { old @log }

  if decision.proposal.slot != @log.size { return false }
  if not is_majority(@site_count, decision.acceptors()) { return false }
  @log.push(decision)
  @vote = none
  @proposed = no_ballot
  true
}

// True if these are all of the sites, and each proposal, promise and acceptance that they have
// relied on came from the site that it names.
pub spec fn is_federation(members: [Member]) -> Bool {
  every site, member in members {
    member.site == site
      and member.site_count == members.size
      and has_genuine_inputs(members, member)
  }
}

// The requests that a log commits, in order, with their times.
pub spec fn order_of(log: [Decision]) -> [Entry] {
  log.flat_map(each => each.proposal.batch.entries())
}

pub proof fn order_continues(shorter: [Decision], longer: [Decision]) {
  require shorter.is_prefix_of(longer)
  claim order_of(shorter).is_prefix_of(order_of(longer))
}

// Sites never commit different requests at one position, whatever is lost, repeated or reordered.
// `one` and `other` may be any copies of the members, such as those of servers that lag behind.
pub proof fn orders_agree(members: [Member], one: Member, other: Member) {
  require is_federation(members)
  require one.site_count == members.size, other.site_count == members.size
  require every decision in one.log { is_genuine(members, decision) }
  require every decision in other.log { is_genuine(members, decision) }
  require one.log.size <= other.log.size
  claim order_of(one.log).is_prefix_of(order_of(other.log))

  prove every slot in 0..one.log.size {
    one.log[slot].proposal.batch == other.log[slot].proposal.batch
  } by {
    decisions_agree(members, one.log[slot], other.log[slot])
  }

  same_batches_give_same_order(one.log, other.log)
}

// True if each batch that it has proposed was an earlier ballot's, or else was new to its log.
pub spec fn Member.proposes_no_repeats(self) -> Bool {
  every bid in @bids {
    is_carried_on(bid.proposal, bid.promises)
      or is_new(bid.proposal.batch.requests, @log, bid.proposal.slot)
  }
}

// No site commits a request twice, whatever is lost, repeated or reordered.
pub proof fn order_has_no_repeats(members: [Member], one: Member) {
  require is_federation(members), one.site_count == members.size
  require every member in members {
    member.proposes_no_repeats() and every decision in member.log { is_genuine(members, decision) }
  }

  require every decision in one.log { is_genuine(members, decision) }
  claim has_no_repeats(order_of(one.log).map(each => each.request))

  prove every slot in 0..one.log.size {
    is_new(one.log[slot].proposal.batch.requests, one.log, slot)
  } by {
    proposal_is_new(members, one, one.log[slot].proposal)
  }

  new_batches_give_no_repeats(one.log)
}

pub spec fn has_no_repeats(requests: [Request]) -> Bool {
  every later in 0..requests.size {
    every earlier in 0..later { requests[earlier] != requests[later] }
  }
}

// True if each batch that it has proposed was an earlier ballot's, or else has no later time.
pub spec fn Member.dated_nothing_after(self, time: Duration) -> Bool {
  every bid in @bids {
    is_carried_on(bid.proposal, bid.promises) or bid.proposal.batch.time <= time
  }
}

// Every batch's time goes back to the leader that first proposed it.
pub proof fn proposal_is_past(members: [Member], proposal: Proposal, now: Duration) {
  require is_federation(members), was_proposed(members, proposal)
  require every member in members { member.dated_nothing_after(now) }
  decreases (proposal.ballot.turn, proposal.ballot.number, proposal.ballot.leader)
  claim proposal.batch.time <= now

  if members[proposal.ballot.leader].bids.first_where(each => each.proposal == proposal)
      is some(bid) {
    if bid.promises.first_where(each => carries_on(proposal, each, no_ballot)) is some(source) {
      if source.vote is some(vote) {
        prove was_promised(members, source)
        prove members[source.site].accepted.has(vote)
        proposal_is_past(members, vote, now)
      }
    }
  }
}
