// The best fakes that the liars can make, with all of their keys and whatever they have overheard.
import ./diary { Answer, Reply }
import ./endorsement { Certificate, Endorsement, Key }
import ./paxos { Ballot, Batch, Decision, Member }
import ./request { Request }
import ./roster { SiteCount }

// Returns a certificate that's padded out in every way: with the liars' endorsements twice over,
// whichever site they're from, and with honest endorsements of some other statement.
pub fn certificate<T: Copy>(
  statement: T,
  keys: [Key],
  overheard: [Endorsement<T>],
) -> Certificate<T> {
  own = keys.map(key => key.endorse(statement))
  Certificate { statement, endorsements: own + own + overheard }
}

// Returns another answer that the request could have had.
pub fn opposite(reply: Reply) -> Reply {
  answer: Answer = match reply.answer {
    :booked | :on_hold => :taken_by(reply.request.client())
    :taken_by(_) => if reply.request.is_hold() { :on_hold } else { :booked }
    :cancelled => :not_yours
    :not_yours => :cancelled
    :free => :held_by(reply.request.client())
    :held_by(_) => :free
  }

  Reply { ..reply, answer }
}

// Makes up decisions, by playing the parts of a majority of sites. Nothing but a certificate stands
// between one of these and another site's log.
pub type Mint { puppets: List<Member>, latest: Decision? = none }

pub fn Mint.new(site_count: SiteCount) -> Mint {
  Mint { puppets: List.filled_by(site_count / 2 + 1, site => Member(site, site_count)) }
}

// Returns a decision for the slot after this log.
pub fn Mint.decision_after(edit self, log: [Decision], request: Request) -> Decision {
  if @latest is some(made) and made.proposal.slot == log.size { return made }
  for edit puppet in @puppets {
    for decision in log[puppet.log.size..] { _ = puppet.commit(decision) }
  }

  ballot = Ballot { number: @puppets[0].promised.number + 1, leader: 0 }
  promises = @puppets.map(puppet => puppet.site).filter_map(site => @puppets[site].promise(ballot))
  batch = Batch { time: 0s, requests: [request] }
  proposal = @puppets[0].propose(ballot, promises, batch) else panic("the puppets are a majority")

  var made = Decision { proposal, acceptances: [] }
  for edit puppet in @puppets {
    made.acceptances.push(puppet.accept(proposal) else panic("the puppet promised this ballot"))
  }

  @latest = made
  made
}
