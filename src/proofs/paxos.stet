// Why the sites agree: once a majority has accepted a batch, every higher ballot proposes it again.
part of paxos

// A proposal, and the promises that its leader had when it made it.
pub spec data Bid { proposal: Proposal, promises: List<Promise> }

spec fn is_rival(one: Proposal, other: Proposal) -> Bool {
  one.ballot == other.ballot and one.slot == other.slot and one.batch != other.batch
}

// True if a site that has reached `slot`, with `vote` there, hasn't lost track of the proposal.
spec fn is_covered(proposal: Proposal, slot: Int, vote: Proposal?) -> Bool {
  proposal.slot < slot
    or (proposal.slot == slot and vote is some(last) and proposal.ballot <= last.ballot)
}

spec fn accounts_for(promise: Promise, proposal: Proposal) -> Bool {
  proposal.ballot >= promise.ballot or is_covered(proposal, promise.slot, promise.vote)
}

spec fn cites_own_vote(promise: Promise, accepted: [Proposal]) -> Bool {
  if promise.vote is some(vote) {
    vote.slot == promise.slot and vote.ballot < promise.ballot and accepted.has(vote)
  } else {
    true
  }
}

spec fn has_promised(promises: [Promise], ballot: Ballot, slot: Int, site: Int) -> Bool {
  any each in promises {
    each.site == site and each.ballot == ballot and each.slot <= slot
  }
}

spec fn has_mandate(promises: [Promise], ballot: Ballot, slot: Int, site_count: Int) -> Bool {
  range_list(0, site_count).count(site => has_promised(promises, ballot, slot, site)) * 2
    > site_count
}

spec fn is_highest_vote(
  highest: Proposal?,
  promises: [Promise],
  ballot: Ballot,
  slot: Int,
) -> Bool {
  (highest is none or any each in promises {
    each.ballot == ballot and each.slot == slot and each.vote == highest
  })
    and every each in promises {
      if each.ballot == ballot and each.slot == slot and each.vote is some(vote) {
        highest is some(best) and vote.ballot <= best.ballot
      }
    }
}

// Each vote that the promises report is matched or outranked by one for the proposal's batch.
spec fn is_justified(bid: Bid, site_count: Int) -> Bool {
  has_mandate(bid.promises, bid.proposal.ballot, bid.proposal.slot, site_count)
    and every each in bid.promises {
      if each.ballot == bid.proposal.ballot
          and each.slot == bid.proposal.slot
          and each.vote is some(vote) {
        any source in bid.promises { carries_on(bid.proposal, source, vote.ballot) }
      }
    }
}

spec fn carries_on(proposal: Proposal, source: Promise, at_least: Ballot) -> Bool {
  source.ballot == proposal.ballot
    and source.slot == proposal.slot
    and source.vote is some(vote)
    and vote.ballot >= at_least
    and vote.batch == proposal.batch
}

pub spec fn was_proposed(members: [Member], proposal: Proposal) -> Bool {
  proposal.ballot.leader < members.size
    and any bid in members[proposal.ballot.leader].bids { bid.proposal == proposal }
}

pub spec fn was_promised(members: [Member], promise: Promise) -> Bool {
  promise.site < members.size and members[promise.site].promises.has(promise)
}

pub spec fn was_accepted(members: [Member], acceptance: Acceptance) -> Bool {
  acceptance.site < members.size and any proposal in members[acceptance.site].accepted {
    proposal.ballot == acceptance.ballot and proposal.slot == acceptance.slot
  }
}

pub spec fn has_genuine_inputs(members: [Member], member: Member) -> Bool {
  (every proposal in member.accepted { was_proposed(members, proposal) })
    and every bid in member.bids {
      every promise in bid.promises { was_promised(members, promise) }
    }
}

pub spec fn is_genuine(members: [Member], decision: Decision) -> Bool {
  was_proposed(members, decision.proposal)
    and every acceptance in decision.acceptances { was_accepted(members, acceptance) }
}

proof fn same_batches_give_same_order(shorter: [Decision], longer: [Decision]) {
  require shorter.size <= longer.size
  require every slot in 0..shorter.size {
    shorter[slot].proposal.batch == longer[slot].proposal.batch
  }

  claim order_of(shorter).is_prefix_of(order_of(longer))

  if shorter.size > 0 { same_batches_give_same_order(shorter[1..], longer[1..]) }
}

proof fn decisions_agree(members: [Member], one: Decision, other: Decision) {
  require is_federation(members), one.proposal.slot == other.proposal.slot
  require is_genuine(members, one), has_majority(one, members.size)
  require is_genuine(members, other), has_majority(other, members.size)
  claim one.proposal.batch == other.proposal.batch

  if one.proposal.ballot <= other.proposal.ballot {
    decision_stands(members, one, other.proposal)
  } else {
    decision_stands(members, other, one.proposal)
  }
}

proof fn decision_stands(members: [Member], decision: Decision, later: Proposal) {
  require is_federation(members),
    is_genuine(members, decision),
    has_majority(decision, members.size)
  require was_proposed(members, later)
  require later.slot == decision.proposal.slot, later.ballot >= decision.proposal.ballot
  decreases (later.ballot.turn, later.ballot.number, later.ballot.leader)
  claim later.batch == decision.proposal.batch

  if later.ballot == decision.proposal.ballot { return }
  if members[later.ballot.leader].bids.first_where(each => each.proposal == later) is some(bid) {
    majorities_meet(members, decision, bid)
    if bid.promises.first_where(each => carries_on(later, each, decision.proposal.ballot))
        is some(source) {
      if source.vote is some(vote) {
        prove was_promised(members, source)
        prove members[source.site].accepted.has(vote)
        decision_stands(members, decision, vote)
      }
    }
  }
}

// Some site both accepted the decision and promised the later ballot, so its leader heard of it.
proof fn majorities_meet(members: [Member], decision: Decision, bid: Bid) {
  require is_genuine(members, decision), has_majority(decision, members.size)
  require is_justified(bid, members.size)
  require every promise in bid.promises { was_promised(members, promise) }
  require bid.proposal.slot == decision.proposal.slot,
    bid.proposal.ballot > decision.proposal.ballot
  claim any source in bid.promises { carries_on(bid.proposal, source, decision.proposal.ballot) }

  counts_overlap(
    range_list(0, members.size),
    site => has_accepted(decision, site),
    site => has_promised(bid.promises, bid.proposal.ballot, bid.proposal.slot, site),
  )
}

// True if the batch repeats no request, and has none that the log commits before this slot.
spec fn is_new(batch: [Request], log: [Decision], slot: Int) -> Bool {
  has_no_repeats(batch) and every at, decision in log {
    at >= slot or every request in batch { not decision.proposal.batch.requests.has(request) }
  }
}

spec fn is_carried_on(proposal: Proposal, promises: [Promise]) -> Bool {
  any source in promises { carries_on(proposal, source, no_ballot) }
}

// Every batch goes back to a leader that found it new, and that leader's log agrees with any other.
proof fn proposal_is_new(members: [Member], one: Member, proposal: Proposal) {
  require is_federation(members), one.site_count == members.size
  require every member in members {
    member.proposes_no_repeats() and every decision in member.log { is_genuine(members, decision) }
  }

  require every decision in one.log { is_genuine(members, decision) }
  require was_proposed(members, proposal)
  decreases (proposal.ballot.turn, proposal.ballot.number, proposal.ballot.leader)
  claim is_new(proposal.batch.requests, one.log, proposal.slot)

  leader = members[proposal.ballot.leader]
  if leader.bids.first_where(each => each.proposal == proposal) is some(bid) {
    if bid.promises.first_where(each => carries_on(proposal, each, no_ballot)) is some(source) {
      if source.vote is some(vote) {
        prove was_promised(members, source)
        prove members[source.site].accepted.has(vote)
        proposal_is_new(members, one, vote)
      }
    } else {
      prove every slot in 0..min(proposal.slot, one.log.size) {
        one.log[slot].proposal.batch == leader.log[slot].proposal.batch
      } by {
        decisions_agree(members, one.log[slot], leader.log[slot])
      }
    }
  }
}

proof fn new_batches_give_no_repeats(log: [Decision]) {
  require every slot, decision in log { is_new(decision.proposal.batch.requests, log, slot) }
  decreases log.size
  claim has_no_repeats(order_of(log).map(each => each.request))
  claim every entry in order_of(log) {
    any each in log { each.proposal.batch.requests.has(entry.request) }
  }

  if log.size > 0 { new_batches_give_no_repeats(log[..log.size - 1]) }
}

// An acceptance names only a ballot and a slot, but those have just one proposal.
pub proof fn acceptance_is_real(members: [Member], decision: Decision, site: Int) {
  require is_federation(members), is_genuine(members, decision), has_accepted(decision, site)
  claim 0 <= site < members.size and members[site].accepted.has(decision.proposal)
}
