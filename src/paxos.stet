// What a site may promise, propose, accept and commit in the majority protocol, which is Paxos.
//
// These rules alone keep the sites in agreement. When to use them is up to voter.stet. Each site is
// taken at its word here, since its servers have already outvoted any liar.
//
// Sites fill the log one slot at a time, and each slot holds a batch of requests. A promise covers
// every slot that its site hasn't committed, so a leader only has to ask for promises once.
import ./request { Request }
import ./roster { SiteCount, SiteId }

// One site's attempt to lead.
pub data Ballot { number: Size, leader: SiteId }

pub Ballot is Ordered

// This is below every ballot that can be promised.
pub const no_ballot = Ballot { number: 0, leader: 0 }

pub type Proposal {
  pub readonly ballot: Ballot,
  pub readonly slot: Size,
  pub readonly batch: List<Request>,
}

// The site will accept nothing below this ballot. `slot` is the first that it hasn't committed, and
// `vote` is the last proposal that it accepted there.
pub type Promise {
  pub readonly site: SiteId,
  pub readonly ballot: Ballot,
  pub readonly slot: Size,
  pub readonly vote: Proposal?,
}

pub type Acceptance {
  pub readonly site: SiteId,
  pub readonly ballot: Ballot,
  pub readonly slot: Size,
}

// A proposal, with the evidence that lets any site commit it.
pub data Decision { proposal: Proposal, acceptances: List<Acceptance> }

pub fn Decision.is_accepted_by(self, site: SiteId) -> Bool {
  @acceptances.any(
    each => each.site == site and each.ballot == @proposal.ballot and each.slot == @proposal.slot
  )
}

fn is_majority(site_count: SiteCount, is_in_favor: fn(SiteId) -> Bool) -> Bool {
  var in_favor = 0
  for site in 0..site_count {
    if is_in_favor(site) { in_favor += 1 }
  }

  in_favor * 2 > site_count
}

// One site's part in the protocol.
pub type Member {
  pub readonly site: SiteId,
  pub readonly site_count: SiteCount,
  pub readonly promised: Ballot = no_ballot,
  pub readonly log: List<Decision> = [],
  vote: Proposal? = none,        // The last proposal that it accepted for the slot after the log.
  proposed: Ballot = no_ballot,  // The last ballot in which it proposed something for that slot.
}

pub fn Member.new(site: SiteId, site_count: SiteCount) -> Member { Member { site, site_count } }

pub fn Member.promise(edit self, ballot: Ballot) -> Promise? {
  if ballot <= @promised { return none }
  @promised = ballot
  Promise { site: @site, ballot, slot: @log.size, vote: @vote }
}

// True if a majority has promised this ballot. A promise from a site whose log is longer doesn't
// count yet, since it doesn't say what that site accepted for our next slot.
pub fn Member.is_elected(self, ballot: Ballot, promises: [Promise]) -> Bool {
  is_majority(
    @site_count,
    site => promises.any(
      each => each.site == site and each.ballot == ballot and each.slot <= @log.size
    ),
  )
}

// Proposes a batch for the next slot, at most once in each ballot. If an earlier ballot may have
// decided that slot, it proposes that ballot's batch in place of `fresh`.
pub fn Member.propose(
  edit self,
  ballot: Ballot,
  promises: [Promise],
  fresh: [Request],
) -> Proposal? {
  if ballot.leader != @site or ballot <= @proposed or not @is_elected(ballot, promises) {
    return none
  }

  batch = if highest_vote(promises, ballot, @log.size) is some(vote) {
    vote.batch
  } else {
    copy fresh
  }

  if batch.is_empty() { return none }
  @proposed = ballot
  Proposal { ballot, slot: @log.size, batch }
}

fn highest_vote(promises: [Promise], ballot: Ballot, slot: Size) -> Proposal? {
  var highest: Proposal? = none
  for promise in promises {
    if promise.ballot != ballot or promise.slot != slot { continue }
    some(vote) = promise.vote else continue
    if highest is some(best) and vote.ballot <= best.ballot { continue }
    highest = vote
  }

  highest
}

pub fn Member.accept(edit self, proposal: Proposal) -> Acceptance? {
  if proposal.ballot < @promised or proposal.slot != @log.size { return none }
  @promised = proposal.ballot
  @vote = proposal
  Acceptance { site: @site, ballot: proposal.ballot, slot: proposal.slot }
}

// Adds the decision to the log, if it's for the next slot and a majority accepted it.
pub fn Member.commit(edit self, decision: Decision) -> Bool {
  if decision.proposal.slot != @log.size { return false }
  if not is_majority(@site_count, site => decision.is_accepted_by(site)) { return false }
  @log.push(decision)
  @vote = none
  @proposed = no_ballot
  true
}
